import json
import test_tabs { BrowserTab, css, open_tab }
import ../presets/sample
import ../rules/assignment { Assignment }
import ../steps {
  add_flat_voice, add_revision, mark_word, open_draft, open_essay, open_sample, save_from_elsewhere,
  saved_work, shown, word,
}

with test_tabs

fn open_bank() -> BrowserTab {
  tab = open_sample()
  tab.click("Bank")
  tab
}

fn enter(tab: BrowserTab, field: Str, text: Str) {
  tab.type(field, text)
  tab.press("enter")
}

fn grades(tab: BrowserTab) -> List<Text> {
  tab.click("Mark")
  shown(tab, ".roster .points")
}

test "new points regrade every essay that uses the comment, up to its cap" {
  tab = open_bank()
  enter(tab, "Points for Comma splice", "2")
  expect tab.is_visible(
    "3 grades changed: Daniel Reyes 35 → 34, Priya Raman 49 → 48, Tyler Brandt 34 → 33."
  )
  expect grades(tab) == ["45", "34", "48", "33", "47.5"]
  tab.click("Undo")
  expect grades(tab) == ["45", "35", "49", "34", "47.5"]
}

test "a new cap regrades the essays that were over it" {
  tab = open_bank()
  enter(tab, "Cap for Comma splice", "4,5")
  expect tab.is_visible("1 grade changed: Maya Okafor 45 → 43.5.")
}

test "points above the cap are refused, and change nothing" {
  tab = open_bank()
  tab.reload()
  enter(tab, "Points for Comma splice", "11")
  expect tab.value("Points for Comma splice") == "1" and tab.value("Cap for Comma splice") == "3"
  expect tab.is_visible("The points can't be more than the cap of 3. Raise the cap first.")
  expect tab.is_disabled("Undo") and grades(tab) == ["45", "35", "49", "34", "47.5"]

  tab.click("Bank")
  enter(tab, "Points for Comma splice", "3")
  expect tab.value("Cap for Comma splice") == "3" and tab.is_enabled("Undo")
  expect grades(tab) == ["45", "33", "47", "32", "47.5"]
}

test "points can follow a cap that's been raised" {
  tab = open_bank()
  enter(tab, "Cap for Comma splice", "4")
  enter(tab, "Points for Comma splice", "4")
  expect grades(tab) == ["44", "32", "46", "32", "47.5"]
}

test "an entry that can't be used is explained, and put back" {
  (typed, advice) = each(
    ("lots", "Points have to be a number from 0 to 1000, such as 2 or 0.25."),
    ("", "Points have to be a number from 0 to 1000, such as 2 or 0.25."),
    ("0.5", "The cap can't be less than the points for one use."),
  )
  tab = open_bank()
  enter(tab, "Cap for Comma splice", typed)
  expect tab.is_visible(advice) and tab.value("Cap for Comma splice") == "3"
}

test "a comment shows how many essays use it" {
  tab = open_bank()
  enter(tab, "Search comments", "conventions")
  expect shown(tab, ".wording strong")
    == ["Comma splice", "Sentence fragment", "Spelling or wrong word"]
  expect shown(tab, ".essays") == ["4", "2", "2"]
}

test "a half-filled comment is refused until it's mended" {
  tab = open_bank()
  tab.click("New comment")
  tab.click("Save comment")
  expect tab.is_visible("Give the comment a short name.")
  tab.type("Name", "Passive voice")
  enter(tab, "Points each time", "4")
  expect tab.is_visible("The cap can't be less than the points for one use.")
  enter(tab, "Cap in one essay", "8")
  expect tab.value("Points for Passive voice") == "4" and tab.value("Cap for Passive voice") == "8"
}

test "a comment that's moved to another category takes its cost along" {
  tab = open_bank()
  tab.click("Edit Missing citation")
  tab.type("Rubric category", "Conventions")
  tab.click("Save comment")

  // Praise in Evidence had been winning this point back for Priya.
  expect tab.is_visible("1 grade changed: Priya Raman 49 → 48.")
  tab.click("Mark")
  expect shown(tab, ".earned") == ["10 / 10", "13.5 / 15", "10 / 10", "8 / 8", "6 / 7"]
}

test "a comment that's in use is deleted only after a warning" {
  (answer, expected) = each(("Cancel", "45 35 49 34 47.5"), ("Delete", "48 36 50 35 47.5"))
  tab = open_bank()
  tab.click("Delete Comma splice")
  expect tab.is_visible("It will be taken off 4 essays, which will be regraded.")
  tab.click(answer)
  expect grades(tab).join(" ") == expected
}

test "a comment that another tab has deleted isn't brought back by a form that was open" {
  tab = open_bank()
  tab.click("Edit Vague wording")
  other = open_tab("/bank")
  other.click("Delete Vague wording")
  other.click("Delete")
  tab.click("Save comment")
  expect tab.is_visible("That has been deleted, perhaps in another tab.")
}

test "a category that shrinks stops at zero, and the priorities follow" {
  tab = open_bank()
  tab.click("Edit Evidence")
  enter(tab, "Points it's worth", "0")
  expect tab.is_visible("A category has to be worth more than 0.")
  enter(tab, "Points it's worth", "1")
  tab.click("Mark")
  open_essay(tab, "Tyler Brandt")
  expect shown(tab, ".total") == ["25 / 36"] and shown(tab, ".earned")[1] == "0 / 1"
  expect shown(tab, ".priorities .title")
    == ["Conclusion only repeats", "Spelling or wrong word", "Sentence fragment"]
}

test "a category can be added, and deleted unless it has comments" {
  tab = open_bank()
  tab.click("New category")
  enter(tab, "Name", "Voice")
  expect tab.is_visible("60 points")
  tab.click("Edit Voice")
  expect tab.value("Highlighter") == "green"
  tab.click("Delete category")
  expect shown(tab, ".categories strong") == ["10", "15", "10", "8", "7"]
  tab.click("Edit Style")
  tab.click("Delete category")
  expect tab.is_visible("Move this category's comments, or delete them, before you delete it.")
}

test "a comment's advice and effect can be rewritten" {
  tab = open_bank()
  tab.click("Edit Comma splice")
  tab.type("What the student should know", "How bold.")
  tab.type("Effect", "Wins points back")
  tab.click("Save comment")
  expect tab.is_visible("How bold.")
  expect tab.is_visible(
    "4 grades changed: Maya Okafor 45 → 48, Daniel Reyes 35 → 37, Priya Raman 49 → 50 and 1 more."
  )
}

test "a form that was left open doesn't put back the points that another tab has changed" {
  tab = open_bank()
  tab.click("Edit Comma splice")
  other = open_tab("/bank")
  enter(other, "Points for Comma splice", "2")
  enter(tab, "Name", "Splice")
  expect grades(other) == ["45", "34", "48", "33", "47.5"]
}

// Each way to edit the bank or the rubric: the button that opens its form, if any, and a field.
const comment_edits: List<(Text?, Text)> = [
  (none, "Points for Comma splice"),
  (none, "Cap for Comma splice"),
  ("Edit Comma splice", "Name"),
  ("Edit Comma splice", "Points each time"),
]

const category_edits: List<(Text?, Text)> = [
  ("Edit Evidence", "Name"),
  ("Edit Evidence", "Points it's worth"),
]

test "no edit is saved over a version that the teacher hasn't seen" {
  set_time_limit(120s)
  edits = each(comment_edits, category_edits)
  (ours, theirs) = (each(edits), each(edits))
  tab = open_bank()
  if ours.0 is some(button) { tab.click(button) }

  other = open_tab("/bank", browser: "other")
  save_from_elsewhere(other, saved_work(tab))
  if theirs.0 is some(button) { other.click(button) }
  enter(other, theirs.1, "2")
  newest = saved_work(other)

  // A form keeps the version that it opened with. The table is behind only if its tab was frozen.
  save_from_elsewhere(tab, newest, is_heard: ours.0 is not none)
  enter(tab, ours.1, "2.5")
  expect saved_work(tab) == newest
  expect tab.screen().contains("Another tab has changed that")
  if ours.0 is not none { expect tab.value(ours.1) == "2.5" }
}

test "no edit moves a cap, unless it's typed in that cap's own field" {
  set_time_limit(120s)
  (button, field) = each((comment_edits + category_edits).filter(it => not it.1.starts_with("Cap")))
  tab = open_bank()
  for typed in ["0", "3", "3.01", "1000", "1"] {
    if button is some(opener) and not tab.is_visible("Cancel") { tab.click(opener) }
    enter(tab, field, typed)
    saved = json.decode<Assignment>(saved_work(tab))
    expect saved.bank.map(it => it.effect.cap) == sample.class.bank.map(it => it.effect.cap)

    // A new name would change the button's label.
    if field == "Name" { tab.click("Undo") }
  }
}

test "Escape asks before it drops a comment that's half written" {
  tab = open_bank()
  tab.click("New comment")
  tab.type("What the student should know", "Say who did it.")
  tab.press("escape")
  tab.click("Keep editing")
  expect tab.value("What the student should know") == "Say who did it."
  tab.press("escape")
  tab.click("Discard")
  expect not tab.is_visible("Save comment")
}

test "a category's new highlighter reaches each place that shows one of its comments" {
  set_time_limit(120s)
  conventions: List<Text> = ["Comma splice", "Sentence fragment", "Spelling or wrong word"]
  tab = open_bank()
  tab.click("Edit Conventions")
  tab.type("Highlighter", "green")
  for button in ["Save", "Reteach"] { tab.click(button) }
  expect shown(tab, ".lesson[data-color=green] h2") == conventions

  tab.click("Mark")
  open_essay(tab, "Maya Okafor")
  expect shown(tab, ".priorities [data-color=green] .title") == ["Comma splice"]
  tab.click("Student's copy")
  expect shown(tab, ".priorities [data-color=green] .title") == ["Comma splice"]

  tab.click("Mark")
  add_revision(tab, "Maya Okafor")
  expect tab.is_visible("Asked for on draft 1")
  expect shown(tab, ".since [data-color=green] .title") == ["Comma splice"]
  tab.click(word(0))
  expect shown(tab, ".offer[data-color=green] .title").sorted() == conventions

  for _ in 0..2 { tab.click("Undo") }
  expect tab.is_visible("Undid editing Conventions.")
}

test "a comment that's not in use is deleted unasked, and Undo brings it back" {
  tab = open_bank()
  tab.click("New comment")
  enter(tab, "Name", "Passive voice")
  tab.click("Delete Passive voice")
  expect tab.is_visible("Deleted. No grade changed.") and not tab.is_visible("Cancel")
  expect not shown(tab, ".wording strong").has("Passive voice")
  tab.click("Undo")
  expect tab.value("Points for Passive voice") == "1" and tab.value("Cap for Passive voice") == "3"
}

test "a category with no name is refused" {
  tab = open_bank()
  for button in ["New category", "Save"] { tab.click(button) }
  expect tab.is_visible("Give the category a name.") and tab.is_visible("50 points")
}

test "each screen that shows a comment outlasts its category, when another tab takes both away" {
  set_time_limit(120s)
  tab = open_sample()
  add_revision(tab, "Maya Okafor")
  earlier = saved_work(tab)
  add_flat_voice(tab)
  open_essay(tab, "Daniel Reyes")
  mark_word(tab, 0, "Flat voice")
  open_essay(tab, "Maya Okafor")
  open_draft(tab, 1)
  for at in 0..3 { mark_word(tab, at, "Flat voice") }

  tab.click(each("Mark", css(".draft", text: "Draft 2"), "Hand back", "Reteach"))
  expect tab.screen().contains("Flat voice")
  save_from_elsewhere(tab, earlier)
  expect tab.screen().contains("Comma splice") and not tab.screen().contains("Flat voice")
}
