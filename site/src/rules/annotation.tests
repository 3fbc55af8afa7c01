import ./drawn { DrawnMark, Piece, Placed, marked, typed }
import ./excerpt
import ./helpers { empty_class, mistake, strength }
import ./rubric { CommentId }

const text = "One two three four.\nFive six."

// Each mark is a comment's id, which is 2 or 3, and the words that it's on, if any.
fn annotated(marks: [(Int, Str)]) -> Annotated {
  var class = empty_class()
  for _ in 0..2 { class.add_comment(mistake(0, 1, 1, 5)) }
  id = class.add_essay("Ada", text)
  for (comment, quote) in marks {
    start = text.find_bytes(quote) else panic("the quote is in the text")
    passage = if quote.is_empty() { none } else { some(Passage { start, end: start + quote.size }) }
    class.add_mark(id, Mark { comment: CommentId(comment), passage })
  }

  annotate(class, class.essays[0])
}

test "notes are numbered in reading order, whatever order they were made in" {
  page = annotated([(3, ""), (2, "six."), (3, "three"), (2, "One")])
  expect page.paragraphs.map(it => it.text()) == ["One [1] two three [2] four.", "Five six. [3]"]
  expect page.paragraphs[1].notes.map(note => note.occurrence) == [2]
  expect page.whole_essay_notes.map(note => note.number) == [4]
}

test "highlights can overlap, and cross from one paragraph to the next" {
  page = annotated([(2, "two three four.\nFive"), (3, "three")])
  runs = page.paragraphs.flat_map(it => it.runs)
  expect runs.map(run => "{run.text()}: {run.notes.size}")
    == ["One: 0", "two: 1", "three: 2", "four.: 1", "Five: 1", "six.: 0"]
  expect page.paragraphs.map(it => it.text()) == ["One two three [1] four.", "Five [2] six."]
}

test "a note goes beside its passage's first word, unless an earlier note is further on" {
  page = annotated([(2, "One two three"), (3, "two"), (3, "four.\nFive"), (2, "")])
  runs = page.paragraphs.flat_map(it => it.runs)
  expect runs.flat_map(run => run.beside.map(note => "{run.text()} {note.number}"))
    == ["two 1", "two 2", "four. 3"]
}

test "a mark from a file that was edited by hand is still shown, if it's on no word" {
  var class = marked([:plain], []).0
  class.add_mark(class.essays[0].id, Mark {
    comment: class.bank[0].id,
    passage: Passage { start: 3, end: 99 },
  })

  page = annotate(class, class.essays[0])
  expect page.paragraphs.map(it => it.text()) == ["the"] and page.whole_essay_notes.size == 1
  expect excerpt.first_in(class.essays[0], class.bank[0].id) is none
}

test "a copy has the essay's words and paragraphs, however it's marked" (
  first: Piece,
  rest: List<Piece>,
  marks: List<DrawnMark>,
) {
  pieces = [first] + rest
  (class, _) = marked(pieces, marks)
  paragraphs = annotate(class, class.essays[0]).paragraphs.map(paragraph => {
    "{paragraph.runs.map(run => run.text() + run.gap()).join("").trim_end()}"
  })

  expect paragraphs.join("\n")
    == pieces.map(piece => "{piece.word}{piece.shown}").join("").trim_end()
}

test "a copy shows every mark once, on the words that it was put on" (
  first: Piece,
  rest: List<Piece>,
  marks: List<DrawnMark>,
) {
  (class, placed) = marked([first] + rest, marks)
  page = annotate(class, class.essays[0])
  runs = page.paragraphs.flat_map(paragraph => paragraph.runs)
  notes = page.paragraphs.flat_map(paragraph => paragraph.notes) + page.whole_essay_notes
  expect notes.map(note => note.number) == List.filled_by(placed.size, at => at + 1)

  for Placed { mark, words } in placed {
    expect notes.count(it => it.mark == mark) == 1
    note = notes.first_where(it => it.mark == mark) else panic("it was just counted")
    expect note.comment.id == mark.comment
    expect note.occurrence == notes[..note.number].count(it => it.comment == note.comment)
    expect page.whole_essay_notes.has(note) == words.is_empty()

    // Its words are highlighted, and its number follows the last of them.
    highlighted = runs.filter(run => run.notes.has(note)).flat_map(run => run.words)
    expect highlighted.map(word => word.index) == words
    numbered = runs.filter(run => run.ending.has(note)).map(run => run.start + run.words.size - 1)
    expect numbered == words.last_items(1)
  }

  for paragraph in page.paragraphs {
    expect paragraph.notes == paragraph.runs.flat_map(run => run.ending)
  }
}

test "a mistake is quoted by the first words that have it" (
  first: Piece,
  rest: List<Piece>,
  marks: List<DrawnMark>,
) {
  pieces = [first] + rest
  (class, placed) = marked(pieces, marks)
  for comment in class.bank {
    earliest = placed
      .filter(it => it.mark.comment == comment.id and not it.words.is_empty())
      .min_by(it => it.words[0])
    expected = earliest.map(it => {
      last = it.words[it.words.size - 1]
      "{typed(pieces[it.words[0]..last])}{pieces[last].word}"
    })

    expect excerpt.first_in(class.essays[0], comment.id)?.marked == expected
  }
}

type Spot = Int where 0 <= it < 3

// With no words, it's on the whole essay. Some of the sample's marks leave out a word's stop or
// quote, as one that `is_trimmed` does.
data Laid { is_praise: Bool, words: (Spot, Spot)?, is_trimmed: Bool }

fn Laid.first(self) -> Int { @words.map(((from, to)) => Int(min(from, to))) else -1 }

fn Laid.last(self) -> Int { @words.map(((from, to)) => Int(max(from, to))) else -1 }

// Whether it's numbered before one that was attached earlier.
fn Laid.overtakes(self, earlier: Laid) -> Bool {
  if @words is none { return false }
  if earlier.words is none { return true }
  if @last() != earlier.last() { return @last() < earlier.last() }
  if @first() != earlier.first() { return @first() > earlier.first() }
  earlier.is_praise and not @is_praise
}

test "notes go by last word, shortness, mistake before praise, and then as they were attached" (
  marks: List<Laid>,
) {
  var class = empty_class()
  id = class.add_essay("Ada", "(a) (b) (c)")
  for laid in marks {
    trim = if laid.is_trimmed { 1 } else { 0 }
    comment =
      class.add_comment(if laid.is_praise { strength(0, 1, 1, 5) } else { mistake(0, 1, 1, 5) })
    passage = laid.words.map(_ => Passage {
      start: 4 * laid.first() + trim,
      end: 4 * laid.last() + 3 - trim,
    })

    class.add_mark(id, Mark { comment, passage })
  }

  page = annotate(class, class.essays[0])
  notes = page.paragraphs[0].notes + page.whole_essay_notes
  numbers = class.bank.map(comment => {
    notes.first_where(note => note.comment == comment)?.number else panic("each mark has a note")
  })

  for later, laid in marks {
    for earlier in 0..later {
      expect (numbers[later] < numbers[earlier]) == laid.overtakes(marks[earlier])
    }
  }

  // Words take the look of their run's first note.
  for run in page.paragraphs[0].runs {
    expect run.notes.first()?.number == run.notes.map(note => note.number).min()
  }
}
