import test_tabs { css, open_tab }
import ../steps { add_revision, open_draft, open_essay, open_mayas_revision, open_sample, shown }

with test_tabs

test "finishing an essay opens the next that's waiting, round to the top of the stack" {
  tab = open_sample()
  open_essay(tab, "Omar Haddad")
  tab.click("Done with this essay")
  expect tab.value("Student's name") == "Lucía Fernández"
  tab.click("Done with this essay")
  expect tab.value("Student's name") == "Hana Sato" and tab.is_visible("6 of 7 marked")
  open_essay(tab, "Omar Haddad")
  tab.click("Mark as not done")
  expect tab.is_visible("5 of 7 marked")
}

test "a double click finishes or deletes only one essay" {
  (button, progress) =
    each(("Done with this essay", "5 of 7 marked"), ("Delete essay", "4 of 6 marked"))
  tab = open_sample()
  tab.double_click(button)
  expect tab.is_visible(progress)
}

test "a half-written closing note is kept, and stays with its own essay" {
  tab = open_sample()
  tab.type("Closing note", "A lovely ope")
  tab.reload()
  expect tab.value("Closing note") == "A lovely ope"
  open_essay(tab, "Omar Haddad")
  expect tab.value("Closing note") == ""
}

test "a student can be renamed, but not to nothing" {
  tab = open_sample()
  for name in [" Hana S. ", " "] {
    tab.type("Student's name", name)
    tab.press("enter")
    expect shown(tab, ".roster [aria-current] .student") == ["Hana S."]
  }
}

test "an earlier draft can be opened and changed, and each is graded alone" {
  set_time_limit(120s)
  tab = open_mayas_revision()
  expect shown(tab, ".drafts a") == ["Draft 1 counts", "Draft 2 not done"]
  expect shown(tab, ".total") == ["46 / 50"]
  open_draft(tab, 1)
  expect shown(tab, ".total") == ["45 / 50"] and tab.value("Closing note").starts_with("Your open")
  expect shown(tab, ".roster [aria-current] .student") == ["Maya Okafor"]

  tab.click(css(".note-title", text: "Abrupt transition"))
  tab.click("Remove comment")
  tab.type("Student's name", "Maya O.")
  tab.press("enter")
  expect shown(tab, ".roster .points")[0] == "46"
  open_draft(tab, 2)
  expect tab.value("Student's name") == "Maya O." and shown(tab, ".note").size == 4
}

test "only the newest draft can be deleted, and then the one before it counts again" {
  set_time_limit(120s)
  tab = open_mayas_revision()
  tab.click("Done with this essay")
  add_revision(tab, "Maya Okafor")
  tab.click("Done with this essay")
  open_essay(tab, "Maya Okafor")
  expect shown(tab, ".total") == ["50 / 50"] and shown(tab, ".roster .points")[0] == "50"
  for number in [1, 2] {
    open_draft(tab, number)
    expect not tab.screen().contains("Delete")
    expect tab.is_visible("Only the newest draft can be deleted.")
  }

  open_draft(tab, 3)
  tab.double_click("Delete draft 3")
  expect shown(tab, ".drafts a") == ["Draft 1", "Draft 2 counts"]
  expect shown(tab, ".total") == ["46 / 50"] and shown(tab, ".roster .points")[0] == "46"
  tab.click("Undo")
  expect tab.is_visible("Undid deleting Maya Okafor's draft 3.") and shown(tab, ".draft").size == 3
}

test "a revision that's open can be undone, or deleted in another tab" {
  tab = open_sample()
  add_revision(tab, "Maya Okafor")
  if each(true, false) {
    tab.click("Undo")
  } else {
    open_tab(tab.address()).click("Delete draft 2")
  }

  expect tab.is_visible("4 of 7 marked") and shown(tab, ".draft").is_empty()
}
