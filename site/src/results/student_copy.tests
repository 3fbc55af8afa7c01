import json
import test_tabs { BrowserTab, open_tab }
import ../rules/assignment { Assignment }
import ../rules/drawn { DrawnMark, Piece, marked }
import ../steps { open_sample, save_from_elsewhere, shown }

with test_tabs

// An essay with no marks has a copy only once it's done.
fn open_copy(take class: Assignment) -> BrowserTab {
  class.set_done(class.essays[0].id, class.essays[0].marks.is_empty())
  tab = open_tab("/copies")
  save_from_elsewhere(tab, json.encode(class))
  tab.type("Whose copy", class.essays[0].student)
  tab
}

test "the page draws every word, and each mark's highlight, number and note" (
  first: Piece,
  rest: List<Piece>,
  marks: List<DrawnMark>,
) {
  set_time_limit(120s)
  pieces = [first] + rest
  (class, placed) = marked(pieces, marks)
  tab = open_copy(class)

  in_order = placed.sorted_by(it => (it.words.last() else pieces.size, it.words.size))
  for width in [1280, 390] {
    tab.resize(width, 800)
    expect shown(tab, ".aside") == in_order.map(it => it.mark.note)
    expect shown(tab, ".note:has(.serious) .aside")
      == in_order.filter(it => it.mark.is_flagged).map(it => it.mark.note)
    expect shown(tab, ".note-number") == List.filled_by(placed.size, at => "{at + 1}")
  }

  // At a phone's width, the paragraphs hold no notes.
  var essay = "", highlighted = ""
  for index, piece in pieces {
    var word: Text = piece.word
    for at, it in in_order {
      if it.words.last() == index { word.add("{at + 1}") }
    }

    essay.add("{word}{piece.shown}")
    if placed.any(it => it.words.has(index)) { highlighted.add(word) }
  }

  expect shown(tab, ".prose").join("\n") == essay.trim_end()
  expect shown(tab, ".prose mark").join("").replace(" ", "") == highlighted
}

test "a copy has three priorities, each with the student's own words, and accounts for the rest" {
  tab = open_sample()
  tab.click("Hand back")
  tab.type("Whose copy", "Maya Okafor")
  expect shown(tab, ".priorities .title")
    == ["Comma splice", "Claim needs evidence", "Abrupt transition"]
  expect shown(tab, ".priorities .cost") == ["−3 (5 × 1, capped at 3)", "−2 (once)", "−1 (once)"]
  expect shown(tab, ".priorities mark")[0] == "not lazy, their bodies"
  expect shown(tab, ".remarks .cost strong") == ["0", "+1", "+0.5", "−0.5"]
  expect shown(tab, ".earned") == ["10 / 10", "14 / 15", "9 / 10", "8 / 8", "4 / 7"]
  expect shown(tab, ".note").size == 11
  expect shown(tab, ".closing")[0].starts_with("Your opening image")
}
