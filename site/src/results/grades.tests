import csv
import test_tabs { open_tab }
import ../steps { open_sample, shown }

with test_tabs

test "the averages and the table leave out essays that haven't been read" {
  tab = open_sample()
  tab.click("Grades")
  expect shown(tab, ".total") == ["42.1 / 50"]
  expect shown(tab, ".earned") == ["8.9 / 10", "12.4 / 15", "8.6 / 10", "7.6 / 8", "4.6 / 7"]
  expect shown(tab, ".percent") == ["90%", "70%", "98%", "68%", "95%"]
  expect tab.is_visible("Comma splice · Claim needs evidence · Abrupt transition")
  tab.click("Points")
  expect shown(tab, "td strong") == ["34", "35", "45", "47.5", "49"]
}

test "the CSV has a row for each student, and no grade for an unread essay" {
  tab = open_sample()
  tab.click("Grades")
  tab.click("Download CSV")
  rows = csv.rows(tab.downloads()[0].text(), ',').map(row => row.join("|"))
  expect rows.size == 8
  expect rows[0]
    == "Student|Status|Total (50)|Percent|Thesis (10)|Evidence (15)|Organization (10)|Style (8)|Conventions (7)|Fix first"
  expect rows[2]
    == "Daniel Reyes|Done|35|70|4.5|11.5|7.5|7.5|4|Thesis takes no side; Conclusion only repeats; Claim needs evidence"
  expect rows[5].starts_with("Hana Sato|In progress|47.5|")
  expect rows[7] == "Lucía Fernández|Waiting||||||||"
}

test "there are no grades before any marking" {
  expect open_tab("/grades").is_disabled("Download CSV")
}
