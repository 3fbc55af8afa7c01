import test_tabs { css }
import ../steps { choose_for, open_sample, paste_revisions, revised_text, saved_work, shown }

with test_tabs

test "a revision joins its student's row, and changes no grade until it's done" {
  tab = open_sample()
  paste_revisions(tab, ["maya okafor"])
  expect shown(tab, ".pairings strong") == ["maya okafor"] and shown(tab, ".obstacle").is_empty()
  tab.click("Add 1 essay")
  expect tab.value("Student's name") == "Maya Okafor" and tab.value("Closing note") == ""
  expect shown(tab, ".prose") == [revised_text] and shown(tab, ".note").is_empty()
  expect shown(tab, ".roster .student").size == 7 and tab.is_visible("3 of 7 marked")
  expect shown(tab, ".roster [aria-current] .student") == ["Maya Okafor"]
  expect shown(tab, ".roster .points") == ["45", "35", "49", "34", "47.5"]
  tab.click("Grades")
  expect shown(tab, ".total") == ["42.1 / 50"]
  tab.click("Undo")
  tab.click("Mark")
  expect tab.is_visible("4 of 7 marked")
}

test "nothing is added until each revision is settled, and one Undo takes the stack back" {
  set_time_limit(120s)
  tab = open_sample()
  tab.click("Add essays")
  tab.type("Pasted essays", "Daniel Reyes\nI am the other one.")
  tab.click("Add 1 essay")
  before = saved_work(tab)

  paste_revisions(tab, ["Daniel Reyes", "Zed Quill", "Hana Sato", "Tyler Brandt", "Tyler Brandt"])
  expect shown(tab, ".obstacle") == [
    "More than one student has this name. Choose whose it is.",
    "No student has this name. Choose whose it is.",
    "This student's newest draft isn't done, so it can't have a revision yet.",
    "This student has more than one revision here, and can only be given one.",
    "This student has more than one revision here, and can only be given one.",
  ]
  expect tab.is_visible("Settle 5 essays above before any can be added.")

  choose_for(tab, 1, "Daniel Reyes", "Daniel Reyes, 8th in the stack: “I am the other one.”")
  expect shown(tab, ".obstacle")[0].contains("isn't done")
  choose_for(
    tab,
    1,
    "Daniel Reyes",
    "Daniel Reyes, 2nd in the stack: “There are many opinions about when…”",
  )
  choose_for(tab, 2, "Zed Quill", "Make it a new student")
  choose_for(tab, 3, "Hana Sato", "Leave it out")
  expect tab.is_disabled("Add 4 essays")
  choose_for(tab, 5, "Tyler Brandt", "Leave it out")
  tab.click("Add 3 essays")

  expect shown(tab, ".roster .student")[6..] == ["Lucía Fernández", "Daniel Reyes", "Zed Quill"]
  expect tab.is_visible("2 of 9 marked")
  expect shown(tab, ".roster .done .student") == ["Maya Okafor", "Priya Raman"]
  tab.click("Undo")
  expect saved_work(tab) == before and tab.is_visible("4 of 8 marked")
}

test "dropped files can be revisions, and one can be given to a student of another name" {
  tab = open_sample()
  tab.click("Add essays")
  tab.click("These are revisions")
  for name in ["priya_raman.txt", "final.txt"] { tab.add_file(name, "text/plain", "Again.".bytes) }
  tab.drop_files(css("#pasted"), ["priya_raman.txt", "final.txt"])
  choose_for(tab, 2, "final", "Tyler Brandt")
  tab.click("Add 2 essays")
  expect shown(tab, ".roster .done .student") == ["Maya Okafor", "Daniel Reyes"]
  expect shown(tab, ".roster .student").size == 7
}
