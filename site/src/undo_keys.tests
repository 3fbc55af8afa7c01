import test_tabs { BrowserTab, css }
import ./steps { mark_word, open_essay, open_sample, shown, word }

with test_tabs

// The picker needs layout, so these run in Chromium, which has an undo of its own for typing.
fn open_omar_with_note_and_mark() -> BrowserTab {
  tab = open_sample()
  open_essay(tab, "Omar Haddad")
  tab.type("Closing note", "Well argued.")
  mark_word(tab, 0, "comma")
  expect shown(tab, ".total") == ["49 / 50"]
  tab
}

test "in the picker's empty search, the keys are the page's Undo and Redo" {
  tab = open_omar_with_note_and_mark()
  tab.click(word(3))
  tab.press("ctrl+z")
  expect tab.value("Closing note") == "Well argued." and shown(tab, ".total") == ["50 / 50"]
  expect tab.is_visible("Undid adding a comment to Omar Haddad's essay.")
  tab.press("ctrl+shift+z")
  expect tab.is_visible("Redid adding a comment to Omar Haddad's essay.")
  expect shown(tab, ".total") == ["49 / 50"]
  tab.press("ctrl+z")
  tab.reload()
  expect tab.value("Closing note") == "Well argued." and shown(tab, ".total") == ["50 / 50"]
}

test "Ctrl+Z in the student's name or a mark's note leaves the closing note" {
  set_time_limit(120s)
  tab = open_omar_with_note_and_mark()
  field = each("Student's name", "Add a word of your own")
  if field != "Student's name" { tab.click(css(".note-title")) }
  tab.press_in(field, "ctrl+z")
  expect tab.value("Closing note") == "Well argued." and shown(tab, ".total") == ["49 / 50"]
}
