import test_tabs { BrowserTab, css }
import ./steps { mark_word, open_essay, open_sample, shown, word }

with test_tabs

// Only a real browser has its own undo for typing, and asking about layout moves a test to one.
fn open_in_chromium() -> BrowserTab {
  tab = open_sample()
  _ = tab.bounding_box("Closing note")
  tab
}

fn open_omar_with_note_and_mark() -> BrowserTab {
  tab = open_in_chromium()
  open_essay(tab, "Omar Haddad")
  tab.type("Closing note", "Well argued.")
  mark_word(tab, 0, "comma")
  expect shown(tab, ".total") == ["49 / 50"]
  tab
}

test "in the picker's empty search, the keys are the page's Undo and Redo" {
  tab = open_omar_with_note_and_mark()
  tab.click(word(3))
  tab.press("ctrl+z")
  expect tab.value("Closing note") == "Well argued." and shown(tab, ".total") == ["50 / 50"]
  expect tab.is_visible("Undid adding a comment to Omar Haddad's essay.")
  tab.press("ctrl+shift+z")
  expect tab.is_visible("Redid adding a comment to Omar Haddad's essay.")
  expect shown(tab, ".total") == ["49 / 50"]
  tab.press("ctrl+z")
  tab.reload()
  expect tab.value("Closing note") == "Well argued." and shown(tab, ".total") == ["50 / 50"]
}

test "Ctrl+Z in the student's name or a mark's note leaves the closing note" {
  set_time_limit(120s)
  tab = open_omar_with_note_and_mark()
  field = each("Student's name", "Add a word of your own")
  if field != "Student's name" { tab.click(css(".note-title")) }
  tab.press_in(field, "ctrl+z")
  expect tab.value("Closing note") == "Well argued." and shown(tab, ".total") == ["49 / 50"]
}

// Each kind of field on Mark, and what has to be pressed to show it.
table Place    | label: Str               | opener: Str? {
  title        | "Assignment's title"     | none
  name         | "Student's name"         | none
  closing_note | "Closing note"           | none
  marks_note   | "Add a word of your own" | "Missing citation"
  search       | "Find a comment"         | "Comment on the whole essay"
  in_dialog    | "Pasted essays"          | "Add essays"
}

fn go_to(tab: BrowserTab, place: Place) {
  if place.opener is some(opener) {
    tab.click(if place == :marks_note { css(".note-title", text: opener) } else { opener })
  }

  tab.focus(place.label)
}

fn fields_besides(tab: BrowserTab, place: Place) -> List<Text> {
  Place.all.filter(it => it != place and it.opener is none).map(it => tab.value(it.label))
}

test "the undo and redo keys reach the typing in their own field, and in no other" {
  set_time_limit(120s)
  (earlier, place) = (each(Place.name, Place.closing_note), each(Place.all))
  if earlier == place { return }
  tab = open_in_chromium()

  // This leaves the browser something to undo there, and something to redo.
  tab.type(earlier.label, "One")
  for key in ["left", "x", "ctrl+z"] { tab.press(key) }
  go_to(tab, place)
  (others, own) = (fields_besides(tab, place), tab.value(place.label))
  expect others.has("One")
  if place != :search {
    for key in ["ctrl+shift+z", "ctrl+y", "ctrl+z"] {
      tab.press(key)
      expect fields_besides(tab, place) == others and tab.value(place.label) == own
    }
  }

  tab.press("q")
  typed = tab.value(place.label)
  expect typed != own
  tab.press("ctrl+z")
  expect fields_besides(tab, place) == others and tab.value(place.label) == own

  // By now the search is empty, and this is the page's Redo, which has nothing to bring back.
  tab.press("ctrl+shift+z")
  expect tab.value(place.label) == if place == :search { own } else { typed }
  expect fields_besides(tab, place) == others and tab.is_focused(place.label)
}

test "nor do they reach a field from a button, where the page's shortcuts leave them alone" {
  tab = open_in_chromium()
  tab.type("Closing note", "One")
  if each(true, false) {
    for key in ["left", "x", "ctrl+z"] { tab.press(key) }
    tab.press_in("Delete essay", "ctrl+y")
  } else {
    tab.click("Add essays")
    tab.press_in("Cancel", "ctrl+z")
    tab.click("Cancel")
  }

  expect tab.value("Closing note") == "One"
}
