import test_tabs { BrowserTab, css, open_tab }
import ../steps { attach, shown, word }

with test_tabs

fn open_long_paragraph() -> BrowserTab {
  tab = open_tab("/")
  tab.click("Paste your essays")
  tab.type("Pasted essays", "Ada King\n{"Every word counts here ".repeat(40)}")
  tab.click("Add 1 essay")
  tab
}

type Place = marking | handed_back | printed

fn go_to(tab: BrowserTab, place: Place) {
  if place != :marking { tab.click("Student's copy") }
  if place == :printed { tab.set_printing(true) }
}

// In pixels. A line of an essay is over three times this high, even in print.
const slack = 8.0

test "a note on a long paragraph's last word is level with it" {
  set_time_limit(120s)
  tab = open_long_paragraph()
  tab.click(word(159))
  attach(tab, "comma")
  go_to(tab, each(Place.all))
  expect (tab.bounding_box(css(".note")).y - tab.bounding_box(css(".prose mark")).y).abs() < slack
}

test "three notes on one word follow one another, and a phone has them under the paragraph" {
  set_time_limit(120s)
  tab = open_long_paragraph()
  for comment in ["comma", "vague", "informal"] {
    tab.click(word(0))
    attach(tab, comment)
  }

  go_to(tab, each(Place.marking, Place.handed_back))
  notes = tab.bounding_boxes(css(".note"))
  expect notes.size == 3 and (notes[0].y - tab.bounding_box(css(".prose mark")).y).abs() < slack
  for at in 1..3 {
    expect -0.1 < notes[at].y - (notes[at - 1].y + notes[at - 1].height) < slack
  }

  tab.resize(390, 800)
  paragraph = tab.bounding_box(css(".prose"))
  expect shown(tab, ".note-title") == ["Comma splice", "Vague wording", "Too informal"]
  expect tab.bounding_boxes(css(".note")).all(note => note.y >= paragraph.y + paragraph.height)
}
