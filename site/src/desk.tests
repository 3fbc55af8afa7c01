import test_tabs { open_tab }
import ./steps { open_essay, open_sample, shown }

with test_tabs

test "a deleted essay comes back with its marks" {
  tab = open_sample()
  tab.click("Delete essay")
  tab.click("Undo")
  expect tab.is_visible("Undid deleting Hana Sato's essay.")
  expect shown(tab, ".roster .points") == ["45", "35", "49", "34", "47.5"]
  tab.press("ctrl+shift+z")
  expect tab.is_visible("4 of 6 marked") and tab.is_disabled("Redo")
}

test "a run of typing is one step to undo" {
  tab = open_sample()
  for text in ["G", "Go", "Good"] { tab.type("Closing note", text) }
  tab.click("Undo")
  expect tab.value("Closing note") == ""
  tab.type("Closing note", "Fine")
  expect tab.is_disabled("Redo")
}

test "two tabs keep each other's changes, and neither can undo the other's" {
  first = open_sample()
  second = open_tab("/")
  open_essay(second, "Omar Haddad")
  first.click("Done with this essay")
  second.click("Done with this essay")
  expect first.is_visible("6 of 7 marked") and second.is_visible("6 of 7 marked")
  expect first.is_disabled("Undo")
  second.click("Undo")
  expect first.is_visible("5 of 7 marked") and second.is_disabled("Undo")
}

test "the page says so if it can't read what's saved" {
  tab = open_sample()
  expect shown(tab, ".storage-alert").is_empty()
  tab.store(:unsent, "assignment", "damaged")
  expect shown(tab, ".storage-alert")[0].starts_with("The work that was saved")
}

test "when storage is full, the page says so, and a backup still has the work" {
  tab = open_sample()
  tab.set_storage_full(true)
  tab.type("Closing note", "Keep this")
  tab.click("Done with this essay")
  expect shown(tab, ".storage-alert")[0].starts_with("This browser couldn't save")
  tab.click("Assignment")
  tab.click("Save a backup")
  expect tab.downloads()[0].text().contains("Keep this")
}

test "a change that another tab saved a moment before survives a regrade and its undoing" {
  tab = open_sample()
  with_hana = tab.stored(:unsent, "assignment")
  tab.click("Delete essay")
  tab.click("Bank")
  tab.store(:unsent, "assignment", with_hana, is_heard: false)
  tab.type("Cap for Comma splice", "4")
  tab.press("enter")
  expect tab.is_visible("1 grade changed: Maya Okafor 45 → 44.")
  tab.press("tab")
  tab.press("ctrl+z")
  tab.click("Mark")
  expect tab.is_visible("4 of 7 marked")
}
