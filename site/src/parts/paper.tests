import json
import random
import test_tabs { BrowserTab, css, open_tab }
import ../presets/starter
import ../rules/assignment { Assignment }
import ../rules/essay { Mark }
import ../rules/prose
import ../rules/selection { Selection }
import ../steps { mark_word, save_from_elsewhere, shown }

with test_tabs

fn open_long_paragraph() -> BrowserTab {
  tab = open_tab("/")
  tab.click("Paste your essays")
  tab.paste("Pasted essays", "Ada King\n{"Every word counts here ".repeat(40)}")
  tab.click("Add 1 essay")
  tab
}

type Place = marking | handed_back | printed

fn go_to(tab: BrowserTab, place: Place) {
  if place != :marking { tab.click("Student's copy") }
  if place == :printed { tab.set_printing(true) }
}

// In pixels.
const line_height = 33.0
const slack = 8.0

test "a note on a long paragraph's last word is level with it" {
  set_time_limit(120s)
  tab = open_long_paragraph()
  mark_word(tab, 159, "comma")
  go_to(tab, each(Place.all))
  expect (tab.bounding_box(css(".note")).y - tab.bounding_box(css(".prose mark")).y).abs() < slack
}

test "a note can be opened where it stands, in either direction of writing" {
  set_time_limit(120s)
  tab = open_tab("/")
  save_from_elsewhere(tab, json.encode(scattered(1, each("word", "كلمة")).0))
  before = shown(tab, ".note").size
  note = tab.bounding_box(css(".note-number", text: "1"))
  tab.click(css(".note-number", text: "1"))
  expect (tab.bounding_box(css(".details")).y - note.y).abs() < 200.0
  tab.click("Remove comment")
  expect shown(tab, ".note").size == before - 1
}

test "three notes on one word follow one another, and a phone has them under the paragraph" {
  set_time_limit(120s)
  tab = open_long_paragraph()
  for comment in ["comma", "vague", "informal"] { mark_word(tab, 0, comment) }

  go_to(tab, each(Place.marking, Place.handed_back))
  notes = tab.bounding_boxes(css(".note"))
  expect notes.size == 3 and (notes[0].y - tab.bounding_box(css(".prose mark")).y).abs() < slack
  for at in 1..3 {
    expect -0.1 < notes[at].y - (notes[at - 1].y + notes[at - 1].height) < slack
  }

  tab.resize(390, 800)
  paragraph = tab.bounding_box(css(".prose"))
  expect shown(tab, ".note-title") == ["Comma splice", "Vague wording", "Too informal"]
  expect tab.bounding_boxes(css(".note")).all(note => note.y >= paragraph.y + paragraph.height)
}

// The positions of a passage's first and last words.
data Span { first: Int, last: Int }

const word_count = 400

// Each word holds its own position, as in "word12x". Some of the passages are inside others or
// cross a paragraph's end, and some of the notes are tall.
fn scattered(seed: Int, stem: Str) -> (Assignment, List<Span>) {
  var rng = random.new(seed), class = starter.blank, spans = List<Span>()
  text = List.filled_by(word_count, at => "{stem}{at}x{if at % 90 == 89 { "\n" } else { " " }}")
  id = class.add_essay("Ada", text.join(""))
  words = prose.words(class.essays[0].text)
  for _ in 0..30 {
    first = rng.below(word_count)
    last = min(first + rng.below(if rng.below(5) == 0 { 60 } else { 4 }), word_count - 1)
    mark = Mark {
      comment: class.bank[rng.below(class.bank.size)].id,
      passage: Selection { anchor: first, focus: last }.passage(words),
      note: if rng.below(5) == 0 { "Look at this again. ".repeat(3) } else { "" },
      is_flagged: first % 3 == 0,
    }

    class.add_mark(id, mark) catch :repeated { continue }
    spans.push(Span { first, last })
  }

  class.add_mark(id, Mark { comment: class.bank[0].id, passage: none })
  (class, spans.sorted_by(span => (span.last, span.last - span.first)))
}

test "each note is level with its highlight's start, or just below the last, and covers nothing" {
  set_time_limit(120s)
  (seed, stem) = each((1, "word"), (2, "well-to-do"), (3, "كلمة"))
  (class, spans) = scattered(seed, stem)
  tab = open_tab("/")
  save_from_elsewhere(tab, json.encode(class))
  go_to(tab, each(Place.all))

  for width in [641, 700, 830, 1000, 1280] {
    tab.resize(width, 800)
    (notes, marks) = (tab.bounding_boxes(css(".note")), tab.bounding_boxes(css(".prose mark")))
    (marked, paragraphs) = (shown(tab, ".prose mark"), tab.bounding_boxes(css(".prose")))
    expect shown(tab, ".note-number") == List.filled_by(spans.size + 1, at => "{at + 1}")
    expect notes.all(note => not paragraphs.any(paragraph => note.overlaps(paragraph)))
    expect not tab.overflows_horizontally(css("html"))

    var taken = notes[0].y - 1000.0
    for at, note in notes {
      expect note.y > taken - 0.1
      if spans.get(at) is some(span) {
        start = marked.find_where(text => text.starts_with("{stem}{span.first}x"))
          else panic("a highlight starts there")
        if taken < marks[start].y - 1.0 {
          expect (note.y - marks[start].y).abs() < slack
        } else {
          // If the last note reaches into this one's line, the browser starts it at the next.
          expect note.y - taken < line_height
        }
      }

      taken = note.y + note.height
    }
  }
}
