import test_tabs { css, open_tab }
import ../steps { mark_word, open_essay, open_sample, shown }

with test_tabs

test "a note in the margin takes the teacher's own words, and can be removed" {
  tab = open_sample()
  tab.click(css(".note-title", text: "Missing citation"))
  tab.type("Add a word of your own", "Is this from the CDC?")
  expect shown(tab, ".aside") == ["Is this from the CDC?"]
  tab.click("Remove comment")
  expect shown(tab, ".note-title") == ["Quote isn't explained"]
  expect not tab.is_visible("Remove comment") and shown(tab, ".aside").is_empty()
  expect shown(tab, ".total") == ["48.5 / 50"]
}

test "a note that's open stays on its own mark when Undo renumbers it" {
  tab = open_sample()
  tab.click(css(".note-title", text: "Missing citation"))
  tab.click("Remove comment")
  tab.click(css(".note-title", text: "Quote isn't explained"))
  tab.focus("Close")
  tab.press("ctrl+z")
  tab.click("Remove comment")
  expect shown(tab, ".note-title") == ["Missing citation"]
}

test "what's typed in a note goes on its own mark, wherever another is added meanwhile" {
  set_time_limit(120s)
  tab = open_sample()
  open_essay(tab, "Omar Haddad")
  mark_word(tab, 5, "vague")
  tab.click(css(".note-title"))

  other = open_tab(tab.address())
  mark_word(other, each(0, 5, 9, 90), each("vague", "comma"))
  tab.type("Add a word of your own", "Which?")

  number = shown(tab, "mark:has(#word-5) sup")[0]
  expect shown(tab, ".note:has(.aside) .note-number") == [number]
}
