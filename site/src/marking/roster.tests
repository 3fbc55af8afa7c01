import test_tabs
import ../steps { open_essay, open_sample, paste_revisions, revised_text, shown }

with test_tabs

test "the stack opens at the first essay that's waiting, and has no grade for an unread one" {
  tab = open_sample()
  expect shown(tab, ".roster [aria-current] .student") == ["Hana Sato"]
  expect tab.is_visible("4 of 7 marked")
  expect shown(tab, ".roster .points") == ["45", "35", "49", "34", "47.5"]
}

test "the assignment can be given a title" {
  tab = open_sample()
  tab.type("Assignment's title", "Period 3: Bells")
  tab.press("enter")
  tab.reload()
  expect tab.value("Assignment's title") == "Period 3: Bells"
}

test "a blank title is put back, and isn't a step to undo" {
  tab = open_sample()
  tab.type("Assignment's title", " ")
  tab.press("enter")
  expect tab.value("Assignment's title") == "Should school start later?"
  tab.click("Undo")
  expect tab.is_visible("Undid starting “Should school start later?”.")
  tab.click("Try a sample class")
  expect tab.is_visible("4 of 7 marked") and not tab.is_visible("Go ahead")
}

test "a row opens the newest draft, and finishing goes on in the stack's order" {
  tab = open_sample()
  paste_revisions(tab, ["Tyler Brandt", "Maya Okafor"])
  tab.click("Add 2 essays")
  open_essay(tab, "Maya Okafor")
  expect shown(tab, ".prose") == [revised_text]
  for next in ["Tyler Brandt", "Hana Sato"] {
    tab.click("Done with this essay")
    expect tab.value("Student's name") == next
  }

  expect shown(tab, ".roster .points") == ["50", "35", "49", "50", "47.5"]
}
