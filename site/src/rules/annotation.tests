import ./essay { Passage }
import ./helpers { category_worth, mistake }
import ./rubric { CommentId }

const text = "One two three four.\nFive six."

// Each mark is a comment's id, which is 2 or 3, and the words that it's on, if any.
fn annotated(marks: [(Int, Str)]) -> Annotated {
  var class = Assignment("Essay 1", category_worth(1, 20))
  for _ in 0..2 { class.add_comment(mistake(0, 1, 1, 5)) }
  id = class.add_essay("Ada", text)
  for (comment, quote) in marks {
    start = text.find_bytes(quote) else panic("the quote is in the text")
    passage = if quote.is_empty() { none } else { some(Passage { start, end: start + quote.size }) }
    class.add_mark(id, Mark { comment: CommentId(comment), passage })
  }

  annotate(class, class.essays[0])
}

test "notes are numbered in reading order, whatever order they were made in" {
  page = annotated([(3, ""), (2, "six."), (3, "three"), (2, "One")])
  expect page.paragraphs.map(it => it.text()) == ["One [1] two three [2] four.", "Five six. [3]"]
  expect page.paragraphs[1].notes.map(note => note.occurrence) == [2]
  expect page.whole_essay_notes.map(note => note.number) == [4]
}

test "highlights can overlap, and cross from one paragraph to the next" {
  page = annotated([(2, "two three four.\nFive"), (3, "three")])
  runs = page.paragraphs.flat_map(it => it.runs)
  expect runs.map(run => "{run.text()}: {run.notes.size}")
    == ["One: 0", "two: 1", "three: 2", "four.: 1", "Five: 1", "six.: 0"]
  expect page.paragraphs.map(it => it.text()) == ["One two three [1] four.", "Five [2] six."]
}
