// Generated essays and marks, for the tests of what a student's copy shows.
import ./assignment { Assignment }
import ./essay { Mark }
import ./helpers { empty_class, mistake }
import ./prose
import ./selection { Selection }

// A word, what's typed after it, and how that should be shown.
pub table Piece | word: Str | typed: Str  | shown: Str {
  plain         | "the"     | " "         | " "
  spaced        | "café"    | " \u{a0}\t" | " "
  sentence      | "end."    | " "         | " "
  dash          | "so—"     | ""          | ""
  chinese       | "好"      | ""          | ""
  paragraph     | "Done."   | "\r\n\n "   | "\n"
}

pub type Place = Int where 0 <= it < 12
pub type Choice = Int where 0 <= it < 3

// With no words, it's on the whole essay.
pub data DrawnMark { comment: Choice, words: (Place, Place)?, is_flagged: Bool = false }

// A mark, and the positions of the words that it was put on.
pub data Placed { mark: Mark, words: List<Int> }

pub fn typed(pieces: [Piece]) -> Text { pieces.map(piece => "{piece.word}{piece.typed}").join("") }

// Marks an essay as the page does, by selecting its words. A repeat is refused, and is left out.
pub fn marked(pieces: [Piece], drawn: [DrawnMark]) -> (Assignment, List<Placed>) {
  var class = empty_class(), placed = List<Placed>()
  for _ in 0..3 { class.add_comment(mistake(0, 1, 1, 5)) }
  id = class.add_essay("Ada", typed(pieces))
  words = prose.words(typed(pieces))
  for at, next in drawn {
    selected = next.words.map(((from, to)) => Selection {
      anchor: from % pieces.size,
      focus: to % pieces.size,
    })

    mark = Mark {
      comment: class.bank[next.comment].id,
      passage: selected?.passage(words),
      note: "Note {at}",
      is_flagged: next.is_flagged,
    }

    class.add_mark(id, mark) catch :repeated { continue }
    positions = List.filled_by(pieces.size, index => Int(index))
    placed.push(Placed { mark, words: positions.filter(index => selected?.has(index) else false) })
  }

  (class, placed)
}
