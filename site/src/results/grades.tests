import csv
import test_tabs { BrowserTab, css, open_tab }
import ../steps {
  add_revision, mark_word, open_draft, open_essay, open_mayas_revision, open_priyas_revision,
  open_sample, shown,
}

with test_tabs

test "the averages and the table leave out essays that haven't been read" {
  tab = open_sample()
  tab.click("Grades")
  expect shown(tab, ".total") == ["42.1 / 50"]
  expect shown(tab, ".earned") == ["8.9 / 10", "12.4 / 15", "8.6 / 10", "7.6 / 8", "4.6 / 7"]
  expect shown(tab, ".percent") == ["90%", "70%", "98%", "68%", "95%"]
  expect tab.is_visible("Comma splice · Claim needs evidence · Abrupt transition")
  tab.click("Points")
  expect shown(tab, "td strong") == ["34", "35", "45", "47.5", "49"]
}

test "the CSV has a row for each student, and no grade for an unread essay" {
  tab = open_sample()
  tab.click("Grades")
  tab.click("Download CSV")
  rows = csv.rows(tab.downloads()[0].text(), ',').map(row => row.join("|"))
  expect rows.size == 8
  expect rows[0]
    == "Student|Status|Total (50)|Percent|Thesis (10)|Evidence (15)|Organization (10)|Style (8)|Conventions (7)|Fix first"
  expect rows[2]
    == "Daniel Reyes|Done|35|70|4.5|11.5|7.5|7.5|4|Thesis takes no side; Conclusion only repeats; Claim needs evidence"
  expect rows[5].starts_with("Hana Sato|In progress|47.5|")
  expect rows[7] == "Lucía Fernández|Waiting||||||||"
}

test "there are no grades before any marking" {
  expect open_tab("/grades").is_disabled("Download CSV")
}

fn csv_rows(tab: BrowserTab) -> List<Text> {
  tab.click("Grades")
  tab.click("Download CSV")
  csv.rows(tab.downloads().last()?.text() else "", ',').map(row => row.join(","))
}

test "a revision counts once it's done, and the table and the CSV say which draft does" {
  set_time_limit(120s)
  tab = open_mayas_revision()
  expect csv_rows(tab)[1].starts_with("Maya Okafor,Done,45,")
    and csv_rows(tab)[1].ends_with(",1,45")
  expect shown(tab, ".total") == ["42.1 / 50"]

  for button in ["Mark", "Done with this essay"] { tab.click(button) }
  rows = csv_rows(tab)
  expect shown(tab, ".total") == ["42.3 / 50"] and tab.is_visible("5 essays read so far")
  expect rows.size == 8 and rows[0].ends_with(",Fix first,Draft,First draft")
  expect rows[1] == "Maya Okafor,Done,46,92,10,15,9,8,4,Comma splice; Abrupt transition,2,45"
  expect rows[2].ends_with(",1,35") and rows[6] == "Omar Haddad,Waiting,,,,,,,,,,"
  expect shown(tab, "th")[5..] == ["Draft", "First draft"]
  expect shown(tab, "td:nth-child(6)") == ["2", "1", "1", "1", "1", "", ""]
  expect shown(tab, "td:nth-child(7)") == ["45", "35", "49", "34", "47.5", "", ""]

  tab.click("Mark")
  add_revision(tab, "Maya Okafor")
  tab.click("Done with this essay")
  expect csv_rows(tab)[1].ends_with(",3,45") and shown(tab, ".total") == ["43.1 / 50"]
}

test "the columns for drafts go with the last revision, even if the table is sorted by one" {
  tab = open_sample()
  add_revision(tab, "Maya Okafor")
  for button in ["Grades", "First draft", "Undo"] { tab.click(button) }
  expect shown(tab, "th").size == 5 and shown(tab, ".percent").size == 5
}

test "she can count the best draft, which the notice of a regrade follows" {
  set_time_limit(120s)
  tab = open_priyas_revision()
  expect csv_rows(tab)[3].starts_with("Priya Raman,Done,48,")
    and shown(tab, ".total") == ["41.9 / 50"]
  tab.type("Which draft counts", "Best finished draft")
  expect shown(tab, "td strong")[2] == "49" and shown(tab, ".total") == ["42.1 / 50"]

  tab.click("Bank")
  tab.type("Points for Claim needs evidence", "1")
  tab.press("enter")
  expect tab.is_visible(
    "3 grades changed: Maya Okafor 45 → 46, Daniel Reyes 35 → 36, Tyler Brandt 34 → 36."
  )
  expect csv_rows(tab)[3] == "Priya Raman,Done,49,98,10,14,10,8,7,Claim needs evidence,2,49"

  tab.click("Bank")
  tab.type("Points for Claim needs evidence", "0.5")
  tab.press("enter")
  expect tab.screen().contains("Priya Raman 49 → 49.5")
}

test "a tablet shows the last column without scrolling" {
  tab = open_sample()
  add_revision(tab, "Maya Okafor")
  tab.resize(820, 1000)
  tab.click("Grades")
  last = tab.bounding_box(css("th:last-child"))
  expect last.width > 0 and last.x + last.width <= 800
}

test "a first draft that's unread again leaves its cell blank, in the table and in the CSV" {
  set_time_limit(120s)
  tab = open_sample()
  open_essay(tab, "Omar Haddad")
  tab.click("Done with this essay")
  add_revision(tab, "Omar Haddad")
  expect tab.is_visible("No mistakes are marked on that draft.")
  mark_word(tab, 0, "Comma splice")
  tab.click("Done with this essay")
  open_essay(tab, "Omar Haddad")
  open_draft(tab, 1)
  tab.click("Mark as not done")

  expect csv_rows(tab)[6] == "Omar Haddad,Done,49,98,10,15,10,8,6,Comma splice,2,"
  expect [1, 2, 3, 4, 5, 6, 7].map(column => shown(tab, "td:nth-child({column})")[5])
    == ["Omar Haddad", "Done", "Comma splice", "49", "98%", "2", ""]
  expect shown(tab, ".total") == ["43.25 / 50"]
}
