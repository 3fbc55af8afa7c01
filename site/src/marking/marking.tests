import test_tabs { css }
import ../steps { open_essay, open_sample, shown }

with test_tabs

test "an essay shows its grade, its priorities and how each cost was reached" {
  tab = open_sample()
  open_essay(tab, "Tyler Brandt")
  tab.reload()
  expect shown(tab, ".total") == ["34 / 50"]
  expect shown(tab, ".earned") == ["10 / 10", "9 / 15", "6.5 / 10", "6.5 / 8", "2 / 7"]
  expect (tab.attribute(css("[data-color=blue] .fill"), "style") else "").contains("60%")
  expect shown(tab, ".priorities .title")
    == ["Claim needs evidence", "Conclusion only repeats", "Spelling or wrong word"]
  expect shown(tab, ".priorities small") == ["4 × 2, capped at 6", "once", "5 × 0.5, capped at 2"]
  expect shown(tab, ".priorities .cost") == ["−6", "−2.5", "−2"]
  expect shown(tab, ".others .cost") == ["−2", "−1.5", "−1", "−1"]
}

test "the address of an essay that's gone leads to one that's there" {
  tab = open_sample()
  tab.visit("/essays/999")
  expect shown(tab, ".roster [aria-current] .student") == ["Hana Sato"]
}

test "a visit to another screen comes back to the same essay" {
  tab = open_sample()
  open_essay(tab, "Omar Haddad")
  tab.click("Bank")
  tab.click("Mark")
  expect tab.value("Student's name") == "Omar Haddad"
}

test "praise shows what it won back" {
  tab = open_sample()
  open_essay(tab, "Priya Raman")
  expect shown(tab, ".strengths .title")
    == ["Clear, arguable claim", "Well-chosen evidence", "Answers the other side"]
  expect shown(tab, ".strengths .cost") == ["0", "+1", "0"]
}
