import test_tabs { css, open_tab }
import ../steps { attach, open_essay, open_sample, shown, word }

with test_tabs

test "finishing an essay opens the next that's waiting, round to the top of the stack" {
  tab = open_sample()
  open_essay(tab, "Omar Haddad")
  tab.click("Done with this essay")
  expect tab.value("Student's name") == "Lucía Fernández"
  tab.click("Done with this essay")
  expect tab.value("Student's name") == "Hana Sato" and tab.is_visible("6 of 7 marked")
  open_essay(tab, "Omar Haddad")
  tab.click("Mark as not done")
  expect tab.is_visible("5 of 7 marked")
}

test "a double click finishes or deletes only one essay" {
  (button, progress) =
    each(("Done with this essay", "5 of 7 marked"), ("Delete essay", "4 of 6 marked"))
  tab = open_sample()
  tab.double_click(button)
  expect tab.is_visible(progress)
}

test "a half-written closing note is kept, and stays with its own essay" {
  tab = open_sample()
  tab.type("Closing note", "A lovely ope")
  tab.reload()
  expect tab.value("Closing note") == "A lovely ope"
  open_essay(tab, "Omar Haddad")
  expect tab.value("Closing note") == ""
}

test "a student can be renamed, but not to nothing" {
  tab = open_sample()
  for name in [" Hana S. ", " "] {
    tab.type("Student's name", name)
    tab.press("enter")
    expect shown(tab, ".roster [aria-current] .student") == ["Hana S."]
  }
}

test "a note in the margin takes the teacher's own words, and can be removed" {
  tab = open_sample()
  tab.click(css(".note-title", text: "Missing citation"))
  tab.type("Add a word of your own", "Is this from the CDC?")
  expect shown(tab, ".aside") == ["Is this from the CDC?"]
  tab.click("Remove comment")
  expect shown(tab, ".note-title") == ["Quote isn't explained"]
  expect not tab.is_visible("Remove comment") and shown(tab, ".aside").is_empty()
  expect shown(tab, ".total") == ["48.5 / 50"]
}

test "a note that's open stays on its own mark when Undo renumbers it" {
  tab = open_sample()
  tab.click(css(".note-title", text: "Missing citation"))
  tab.click("Remove comment")
  tab.click(css(".note-title", text: "Quote isn't explained"))
  tab.focus("Close")
  tab.press("ctrl+z")
  tab.click("Remove comment")
  expect shown(tab, ".note-title") == ["Missing citation"]
}

test "what's typed in a note goes on its own mark, wherever another is added meanwhile" {
  set_time_limit(120s)
  tab = open_sample()
  open_essay(tab, "Omar Haddad")
  tab.click(word(5))
  attach(tab, "vague")
  tab.click(css(".note-title"))

  other = open_tab(tab.address())
  other.click(word(each(0, 5, 9, 90)))
  attach(other, each("vague", "comma"))
  tab.type("Add a word of your own", "Which?")

  number = shown(tab, "mark:has(#word-5) sup")[0]
  expect shown(tab, ".note:has(.aside) .note-number") == [number]
}
