import test_tabs { BrowserTab }
import ../steps { open_sample, shown }

with test_tabs

fn open_bank() -> BrowserTab {
  tab = open_sample()
  tab.click("Bank")
  tab
}

fn enter(tab: BrowserTab, field: Str, text: Str) {
  tab.type(field, text)
  tab.press("enter")
}

fn grades(tab: BrowserTab) -> List<Text> {
  tab.click("Mark")
  shown(tab, ".roster .points")
}

test "new points regrade every essay that uses the comment, up to its cap" {
  tab = open_bank()
  enter(tab, "Points for Comma splice", "2")
  expect tab.is_visible(
    "3 grades changed: Daniel Reyes 35 → 34, Priya Raman 49 → 48, Tyler Brandt 34 → 33."
  )
  expect grades(tab) == ["45", "34", "48", "33", "47.5"]
  tab.click("Undo")
  expect grades(tab) == ["45", "35", "49", "34", "47.5"]
}

test "a new cap regrades the essays that were over it" {
  tab = open_bank()
  enter(tab, "Cap for Comma splice", "4,5")
  expect tab.is_visible("1 grade changed: Maya Okafor 45 → 43.5.")
}

test "points that go over the cap take it with them, and the page says so" {
  tab = open_bank()
  enter(tab, "Points for Thesis takes no side", "20")
  expect tab.is_visible("Its cap rose to 20 too. 1 grade changed: Daniel Reyes 35 → 30.5.")
  expect tab.value("Cap for Thesis takes no side") == "20"
}

test "an entry that can't be used is explained, and put back" {
  (typed, advice) = each(
    ("lots", "Points have to be a number from 0 to 1000, such as 2 or 0.25."),
    ("", "Points have to be a number from 0 to 1000, such as 2 or 0.25."),
    ("0.5", "The cap can't be less than the points for one use."),
  )
  tab = open_bank()
  enter(tab, "Cap for Comma splice", typed)
  expect tab.is_visible(advice) and tab.value("Cap for Comma splice") == "3"
}

test "a comment shows how many essays use it" {
  tab = open_bank()
  enter(tab, "Search comments", "conventions")
  expect shown(tab, ".wording strong")
    == ["Comma splice", "Sentence fragment", "Spelling or wrong word"]
  expect shown(tab, ".essays") == ["4", "2", "2"]
}
