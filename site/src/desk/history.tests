import test_tabs { css, open_tab }
import ../steps { mark_word, open_essay, open_sample, rename_omar_elsewhere, shown }

with test_tabs

test "a deleted essay comes back with its marks" {
  tab = open_sample()
  tab.click("Delete essay")
  tab.click("Undo")
  expect tab.is_visible("Undid deleting Hana Sato's essay.")
  expect shown(tab, ".roster .points") == ["45", "35", "49", "34", "47.5"]
  tab.press("ctrl+shift+z")
  expect tab.is_visible("4 of 6 marked") and tab.is_disabled("Redo")
}

test "a run of typing is one step to undo" {
  tab = open_sample()
  for text in ["G", "Go", "Good"] { tab.type("Closing note", text) }
  tab.click("Undo")
  expect tab.value("Closing note") == ""
  tab.type("Closing note", "Fine")
  expect tab.is_disabled("Redo")
}

test "a run of typing is its own step to undo, even if its first key changed nothing" {
  tab = open_sample()
  tab.type("Closing note", "G")
  mark_word(tab, 0, "comma")
  for text in ["G", "Good"] { tab.type("Closing note", text) }
  tab.click("Undo")
  expect tab.value("Closing note") == "G" and shown(tab, ".total") == ["46.5 / 50"]
}

test "undoing one student's note leaves that of another with the same name" {
  tab = open_tab("/")
  tab.click("Paste your essays")
  tab.type("Pasted essays", "Sam\nOne.\n---\nSam\nTwo.")
  tab.click("Add 2 essays")
  tab.type("Closing note", "For the first.")
  tab.click(css(".roster li:last-child a"))
  tab.type("Closing note", "For the second.")
  tab.click("Undo")
  expect tab.value("Closing note") == ""
  tab.click(css(".roster li:first-child a"))
  expect tab.value("Closing note") == "For the first."
}

test "undo goes back a hundred changes" {
  set_time_limit(120s)
  tab = open_sample()
  for number in 0..=100 {
    tab.type("Assignment's title", "Draft {number}")
    tab.press("enter")
  }

  for _ in 0..100 { tab.click("Undo") }
  expect tab.value("Assignment's title") == "Draft 0" and tab.is_disabled("Undo")
}

test "two tabs keep each other's changes, and neither can undo the other's" {
  first = open_sample()
  second = open_tab("/")
  open_essay(second, "Omar Haddad")
  first.click("Done with this essay")
  second.click("Done with this essay")
  expect first.is_visible("6 of 7 marked") and second.is_visible("6 of 7 marked")
  expect first.is_disabled("Undo")
  second.click("Undo")
  expect first.is_visible("5 of 7 marked") and second.is_disabled("Undo")
}

test "Undo keeps what another tab saved while this one was frozen, and says so" {
  tab = open_sample()
  tab.type("Closing note", "Mine.")
  rename_omar_elsewhere(tab, is_heard: false)
  tab.click("Undo")
  expect tab.is_visible("Another tab has made a change since, so there's nothing to undo or redo.")
  expect tab.value("Closing note") == "Mine." and tab.is_disabled("Undo")
  expect shown(tab, ".roster .student")[5] == "Omar H."
  tab.reload()
  expect shown(tab, ".roster .student")[5] == "Omar H."
}
