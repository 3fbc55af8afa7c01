// Lays an essay's marks over its text, as highlights and numbered notes for the margin.
import ./assignment { Assignment }
import ./essay { Essay, Mark, MarkId, Passage }
import ./prose { Word }
import ./rubric { Color, Comment }

// A mark with its comment. `occurrence` is 1 for the essay's first use of that comment. Its key
// isn't its number, since that changes as other marks come and go.
pub data Note {
  key id: MarkId,
  number: Int,
  mark: Mark,
  comment: Comment,
  color: Color,
  occurrence: Int,
}

// Neighboring words that are all under the same notes. A note's number is shown where it ends.
// The notes `beside` it go in the margin, level with its first word.
pub data Run {
  key start: Int,
  words: List<Word>,
  notes: List<Note>,
  ending: List<Note>,
  beside: List<Note>,
}

// Its notes are those that end in it.
pub data Paragraph { key index: Int, runs: List<Run>, notes: List<Note> }

pub data Annotated {
  paragraphs: List<Paragraph>,
  whole_essay_notes: List<Note>,
  has_right_to_left: Bool = false,
}

pub fn annotate(class: Assignment, essay: Essay) -> Annotated {
  words = prose.words(essay.text)
  notes = numbered_notes(class, essay, words)
  margin = notes_by_word(words, notes)
  paragraphs = words.chunks_by(word => word.paragraph).map(part => {
    runs = part.chunks_by(word => notes.map(note => note.covers(word))).map(run => {
      run_of(run, words.get(run[0].index + run.size), notes, margin)
    })

    Paragraph { index: part[0].paragraph, runs, notes: runs.flat_map(run => run.ending) }
  })

  Annotated {
    paragraphs,
    whole_essay_notes: notes.filter(note => not words.any(word => note.covers(word))),
    has_right_to_left: prose.has_right_to_left(essay.text),
  }
}

// Notes are numbered in the order that a reader meets their numbers. Those on the whole essay come
// last, and a tie keeps the order in which they were attached.
fn numbered_notes(class: Assignment, essay: Essay, words: [Word]) -> List<Note> {
  marks = essay.marks.sorted_by(mark => {
    rank = mark.passage.map(passage => rank_of(passage, comment_of(class, mark), words))
    (rank is none, rank else (0, 0, false))
  })

  List.filled_by(marks.size, at => {
    comment = comment_of(class, marks[at])
    Note {
      id: marks[at].id(),
      number: at + 1,
      mark: marks[at],
      comment,
      color: class.category_of(comment).color,
      occurrence: marks[..at + 1].count(mark => mark.comment == comment.id),
    }
  })
}

// Words take the look of their first note. So of passages that end on one word, the shorter comes
// first, and on the same words, a mistake. It goes by words, since a passage may leave out a stop.
fn rank_of(passage: Passage, comment: Comment, words: [Word]) -> (Int, Int, Bool) {
  start = words.partition_point(word => word.passage.end <= passage.start)
  end = words.partition_point(word => word.passage.start < passage.end)
  (end, end - start, comment.kind == :praise)
}

fn comment_of(class: Assignment, mark: Mark) -> Comment {
  class.comment(mark.comment) else panic("every mark's comment is in the bank")
}

// A note goes beside its passage's first word. Notes keep their order, so one whose passage has
// another inside it waits for that one's note.
fn notes_by_word(words: [Word], notes: [Note]) -> Map<Int, List<Note>> {
  var margin = Map<Int, List<Note>>(), reached = 0
  for note in notes {
    reached = max(reached, words.find_where(word => note.covers(word)) else continue)
    margin.get_or_insert(reached, []).push(note)
  }

  margin
}

fn run_of(words: [Word], next: read Word?, all_notes: [Note], margin: Map<Int, List<Note>>) -> Run {
  notes = all_notes.filter(note => note.covers(words[0]))
  ending = notes.filter(note => not (next is some(word) and note.covers(word)))
  Run { start: words[0].index, words, notes, ending, beside: margin.get(words[0].index) else [] }
}

pub fn Note.is_serious(self) -> Bool { @mark.is_serious_use_of(@comment) }

fn Note.covers(self, word: Word) -> Bool {
  @mark.passage is some(passage) and passage.overlaps(word.passage)
}

// The run's words, without the gap after the last.
pub fn Run.text(self) -> Text { @words.map(word => word.text + word.gap).join("").trim_end() }

pub fn Run.gap(self) -> Text { @words[@words.size - 1].gap }

// Whether a highlight goes on into the next run, and so covers the gap too.
pub fn Run.continues(self) -> Bool { @ending.size < @notes.size }

// The paragraph as plain text, with each note's number after its passage, as in "their [2]".
pub fn Paragraph.text(self) -> Text {
  pieces = @runs.map(run => {
    run.text() + run.ending.map(note => " [{note.number}]").join("") + run.gap()
  })

  pieces.join("").trim_end()
}
