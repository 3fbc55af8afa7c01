import test_tabs { open_tab }
import ./steps { backup_of, choose_backup, save_from_elsewhere, saved_work, shown }

with test_tabs

// The sample class, as the page saved and exported it before a student could have several drafts.
const old_backup: [u8] = embed "../../test/old_work/backup_before_drafts.json"
const old_grades: [u8] = embed "../../test/old_work/grades.csv"
const old_copies: [u8] = embed "../../test/old_work/copies.txt"

// The same class, as it was saved before a mark could be flagged. It had the same exports then.
const backup_before_flags: [u8] = embed "../../test/old_work/backup_before_flags.json"

test "a backup carries the work to another browser" {
  backup = backup_of(steps.open_sample())
  home = open_tab("/", browser: "home")
  choose_backup(home, backup)
  expect shown(home, ".roster .points") == ["45", "35", "49", "34", "47.5"]
}

test "work from before there were drafts or flags opens, and gives the same CSV and copies" {
  set_time_limit(120s)
  saved = each(old_backup.utf8_lossy(), backup_before_flags.utf8_lossy())
  tab = open_tab("/")
  if each(true, false) { choose_backup(tab, saved) } else { save_from_elsewhere(tab, saved) }

  expect tab.is_visible("4 of 7 marked") and shown(tab, ".roster .student").size == 7
  tab.click("Hand back")
  expect shown(tab, ".serious").is_empty()
  var copies = List<Text>()
  for student in ["Maya Okafor", "Daniel Reyes", "Priya Raman", "Tyler Brandt", "Hana Sato"] {
    tab.type("Whose copy", student)
    tab.click("Copy as text for {student}")
    copies.push(tab.copied() else "")
  }

  expect copies.join("\n=====\n") == old_copies.utf8_lossy()
  tab.click("Grades")
  tab.click("Download CSV")
  expect tab.downloads()[0].text() == old_grades.utf8_lossy()
}

test "a backup that's opened and saved again is the same file" {
  tab = steps.open_sample()
  backup = backup_of(tab)
  steps.open_backup(tab, backup)
  expect backup_of(tab) == backup
}

test "a file that isn't a backup changes nothing" {
  tab = steps.open_sample()
  choose_backup(tab, `{"title": "Shopping"}`)
  expect tab.is_visible("That file isn't a backup from this page, so nothing has changed.")
  expect tab.is_visible("4 of 7 marked")
}

test "the next assignment keeps the bank, which the sample doesn't replace unasked" {
  tab = steps.open_sample()
  tab.click("Bank")
  tab.type("Points for Comma splice", "2")
  tab.click("Assignment")
  tab.click("Start the next assignment")
  expect tab.is_visible("Clear 7 essays?")
  tab.click("Go ahead")
  tab.click("Try a sample class")
  tab.click("Cancel")
  tab.click("Bank")
  expect tab.value("Points for Comma splice") == "2"
}

test "the sample class says how to clear it" {
  tab = steps.open_sample()
  tab.click("Clear them, and add your own")
  tab.click("Go ahead")
  expect tab.is_visible("Paste your essays")
}

test "the sample doesn't replace saved work unasked, just because it can't be read" {
  tab = open_tab("/")
  save_from_elsewhere(tab, "damaged")
  tab.click("Try a sample class")
  expect saved_work(tab) == "damaged"
}

type Replacement = sample | backup | next

test "saved work is never replaced unasked, even in a tab that looks empty" {
  set_time_limit(120s)
  other = steps.open_sample()
  backup = saved_work(other)
  other.click("Done with this essay")
  saved = each(saved_work(other), "damaged")

  tab = open_tab("/", browser: "home")
  save_from_elsewhere(tab, saved, is_heard: false)
  replacement = each(Replacement.all)
  match replacement {
    :sample => tab.click("Try a sample class")
    :backup => choose_backup(tab, backup)
    :next => for button in ["Assignment", "Start the next assignment"] { tab.click(button) }
  }

  expect saved_work(tab) == saved
  if saved == "damaged" {
    // The assignment after a blank one is the same, so there's nothing to save.
    tab.click("Go ahead")
    expect (saved_work(tab) == saved) == (replacement == :next)
  } else {
    expect tab.is_visible("5 of 7 marked")
  }
}

test "a reload and a backup keep the drafts and which counts, and the next assignment the choice" {
  set_time_limit(120s)
  school = steps.open_priyas_revision()
  school.click("Grades")
  school.type("Which draft counts", "Best finished draft")
  school.click("Mark")
  backup = backup_of(school)
  home = open_tab("/", browser: "home")
  choose_backup(home, backup)
  school.reload()
  for tab in [school, home] {
    steps.open_essay(tab, "Priya Raman")
    expect shown(tab, ".drafts a") == ["Draft 1 counts", "Draft 2"]
    expect shown(tab, ".total") == ["48 / 50"] and shown(tab, ".roster .points")[2] == "49"
  }

  for button in ["Assignment", "Start the next assignment", "Go ahead", "Grades"] {
    home.click(button)
  }

  expect home.value("Which draft counts") == "best"
}
