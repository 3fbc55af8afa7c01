// The words that the teacher is pointing at. A selection is always of whole words, so a quick,
// rough drag still makes a tidy highlight.
import ./essay { Passage }
import ./prose { Word }

// These are positions in the essay's words. It was begun at `anchor`, and `focus` is the end that
// moves.
pub data Selection { anchor: Int, focus: Int }

pub type Move = previous_word | next_word | previous_sentence | next_sentence

pub fn word_at(index: Int) -> Selection { Selection { anchor: index, focus: index } }

pub fn Selection.first(self) -> Int { min(@anchor, @focus) }

pub fn Selection.last(self) -> Int { max(@anchor, @focus) }

pub fn Selection.has(self, index: Int) -> Bool { @first() <= index <= @last() }

pub fn Selection.passage(self, words: [Word]) -> Passage {
  Passage { start: words[@first()].passage.start, end: words[@last()].passage.end }
}

pub fn Selection.whole_sentences(self, words: [Word]) -> Selection {
  Selection {
    anchor: words.partition_point(word => word.sentence < words[@first()].sentence),
    focus: words.partition_point(word => word.sentence <= words[@last()].sentence) - 1,
  }
}

// Selects the neighboring word or sentence, and stops at either end of the essay.
pub fn Selection.moved(self, move: Move, words: [Word]) -> Selection {
  before = word_at(max(@first() - 1, 0))
  after = word_at(min(@last() + 1, words.size - 1))
  match move {
    :previous_word => before
    :next_word => after
    :previous_sentence => before.whole_sentences(words)
    :next_sentence => after.whole_sentences(words)
  }
}

pub fn Selection.extended(self, move: Move, words: [Word]) -> Selection {
  reached = word_at(@focus).moved(move, words)
  Selection {
    ..self,
    focus: if move == :previous_sentence { reached.first() } else { reached.last() },
  }
}
