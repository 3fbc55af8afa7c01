// Quotes a marked passage inside its sentence, since "there" by itself teaches nothing.
import ./essay { Essay, Passage }
import ./prose { Word }
import ./rubric { CommentId }
import ./selection { Selection }

pub data Excerpt { before: Text, marked: Text, after: Text }

// The first place in the essay that has this comment. It's none if no passage has it.
pub fn first_in(essay: Essay, comment: CommentId) -> Excerpt? {
  passage = try passages_with(essay, comment).first()
  quote(essay, prose.words(essay.text), passage)
}

pub fn all_in(essay: Essay, comment: CommentId) -> List<Excerpt> {
  words = prose.words(essay.text)
  passages_with(essay, comment).filter_map(passage => quote(essay, words, passage))
}

fn passages_with(essay: Essay, comment: CommentId) -> List<Passage> {
  passages = essay.marks.filter(mark => mark.comment == comment).filter_map(mark => mark.passage)
  passages.sorted_by(passage => passage.start)
}

fn quote(essay: Essay, words: [Word], passage: Passage) -> Excerpt? {
  selected = Selection {
    anchor: try words.find_where(word => word.passage.overlaps(passage)),
    focus: try words.find_last_where(word => word.passage.overlaps(passage)),
  }

  (inner, outer) = (selected.passage(words), selected.whole_sentences(words).passage(words))
  Excerpt {
    before: essay.text[outer.start..inner.start],
    marked: essay.text[inner.start..inner.end],
    after: essay.text[inner.end..outer.end],
  }
}

// Takes at most one from each essay, so that no student is made the example.
pub fn from_several(essays: [Essay], comment: CommentId, limit: Size) -> List<Excerpt> {
  var found = List<Excerpt>()
  for essay in essays {
    if found.size < limit and first_in(essay, comment) is some(quoted) { found.push(quoted) }
  }

  found
}
