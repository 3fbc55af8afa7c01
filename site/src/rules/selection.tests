const text = "One two. Three four five.\nSix."
const words = prose.words(text)

fn quoted(selected: Selection) -> Text { prose.quote(text, selected.passage(words)) }

test "a selection can be made backward, and grown to whole sentences" {
  backward = Selection { anchor: 3, focus: 1 }
  expect quoted(backward) == "two. Three four"
  expect quoted(backward.whole_sentences(words)) == "One two. Three four five."
}

test "it moves and extends by words and by sentences" {
  expect quoted(word_at(1).moved(:next_sentence, words)) == "Three four five."
  expect quoted(word_at(2).moved(:previous_word, words)) == "two."
  expect quoted(word_at(2).extended(:previous_sentence, words)) == "One two. Three"
  expect quoted(word_at(4).extended(:next_word, words)) == "five.\nSix."
}

test "no keys take it off the essay" (moves: List<(Move, Bool)>) {
  var selected = word_at(0)
  for (move, extends) in moves {
    selected = if extends { selected.extended(move, words) } else { selected.moved(move, words) }
    expect not quoted(selected).is_empty()
  }
}
