// Serious marks, from the checkbox in a note to each screen that the flag reaches.
import csv
import test_tabs { BrowserTab, css, open_tab }
import ../steps {
  add_revision, attach, backup_of, choose_backup, mark_word, open_draft, open_essay, open_sample,
  save_from_elsewhere, saved_work, shown, toggle_flag, word,
}

with test_tabs

const checkbox = css(".details [type=checkbox]")

// The titles of the notes that say "Serious".
fn serious(tab: BrowserTab) -> List<Text> { shown(tab, ".note:has(.serious) .note-title") }

// Her seventh note is her one claim that needs evidence.
fn flag_mayas_claim() -> BrowserTab {
  tab = open_sample()
  open_essay(tab, "Maya Okafor")
  toggle_flag(tab, 7)
  tab
}

fn set_effect(tab: BrowserTab, title: Str, effect: Str) {
  for button in ["Bank", "Edit {title}"] { tab.click(button) }
  tab.type("Effect", effect)
  for button in ["Save comment", "Mark"] { tab.click(button) }
}

test "a serious mark costs twice on Mark, Grades, the CSV and Reteach, until it's undone" {
  set_time_limit(120s)
  tab = flag_mayas_claim()
  expect serious(tab) == ["Claim needs evidence"] and shown(tab, ".serious") == ["Serious"]
  expect shown(tab, ".priorities .cost") == ["−4", "−3", "−1"]
  expect shown(tab, ".priorities small")[0] == "1 serious mark at double points: 1 × 4"

  for button in ["Grades", "Download CSV"] { tab.click(button) }
  rows = csv.rows(tab.downloads()[0].text(), ',')
  expect rows[0].size == 10
  expect rows[1].join(",")
    == "Maya Okafor,Done,43,86,10,12,9,8,4,Claim needs evidence; Comma splice; Abrupt transition"
  expect shown(tab, ".total") == ["41.7 / 50"]

  tab.click("Reteach")
  expect shown(tab, ".lesson h2")[1] == "Claim needs evidence"
  expect shown(tab, ".count")[1] == "3 of 5" and shown(tab, ".cost")[1] == "Points lost: 12"

  for button in ["Undo", "Mark"] { tab.click(button) }
  open_essay(tab, "Maya Okafor")
  expect shown(tab, ".total") == ["45 / 50"] and serious(tab).is_empty()
  expect shown(tab, ".priorities .title")[0] == "Comma splice"
}

test "a serious mark follows a regrade, and counts as one mark in a tie" {
  set_time_limit(120s)
  tab = flag_mayas_claim()
  tab.click("Bank")
  tab.type("Points for Claim needs evidence", "1.5")
  tab.click("Mark")
  open_essay(tab, "Maya Okafor")
  expect shown(tab, ".total") == ["44 / 50"]
  expect shown(tab, ".priorities .title")[..2] == ["Comma splice", "Claim needs evidence"]
  expect shown(tab, ".priorities .cost")[..2] == ["−3", "−3"]
}

test "a mark on the whole essay can be flagged, and isn't serious when it's attached again" {
  set_time_limit(120s)
  tab = open_sample()
  open_essay(tab, "Omar Haddad")
  tab.click("Comment on the whole essay")
  attach(tab, "drifts")
  toggle_flag(tab, 1)
  expect shown(tab, ".total") == ["47 / 50"] and shown(tab, ".earned")[0] == "7 / 10"
  expect serious(tab) == ["Drifts from the thesis"]

  for button in [css(".note-title"), "Remove comment", "Comment on the whole essay"] {
    tab.click(button)
  }

  attach(tab, "drifts")
  expect shown(tab, ".total") == ["48.5 / 50"] and serious(tab).is_empty()
}

test "praise offers no flag, and a mistake's flags rest while it's praise" {
  set_time_limit(120s)
  tab = open_sample()
  open_essay(tab, "Priya Raman")
  toggle_flag(tab, 5)
  expect shown(tab, ".total") == ["48 / 50"]
  expect shown(tab, ".priorities .title")[0] == "Comma splice"
  tab.click(css(".note-title", text: "Well-chosen evidence"))
  expect tab.is_visible("Remove comment") and tab.count(checkbox) == 0
  tab.press("escape")

  set_effect(tab, "Comma splice", "Wins points back")
  open_essay(tab, "Priya Raman")
  expect shown(tab, ".total") == ["50 / 50"] and not tab.screen().lower_ascii().contains("serious")

  set_effect(tab, "Comma splice", "Costs points")
  open_essay(tab, "Priya Raman")
  expect shown(tab, ".total") == ["48 / 50"] and serious(tab) == ["Comma splice"]
  tab.click(css(".note-title", text: "Comma splice"))
  expect tab.is_checked(checkbox)
}

test "a serious mark on a revision is one mark in its progress, and leaves the first draft alone" {
  set_time_limit(120s)
  tab = open_sample()
  add_revision(tab, "Maya Okafor")
  mark_word(tab, 0, "abrupt")
  toggle_flag(tab, 1)
  tab.click("Done with this essay")
  open_essay(tab, "Maya Okafor")
  expect shown(tab, ".total") == ["48 / 50"]
  expect shown(tab, ".since .title")[2] == "Abrupt transition"
  expect shown(tab, ".counts")[2] == "1 mark then, 1 now"
  expect shown(tab, ".verdict")[2] == "Still to fix"
  open_draft(tab, 1)
  expect shown(tab, ".total") == ["45 / 50"] and serious(tab).is_empty()

  // Nor does a flag on the earlier mark make the same mistake look better.
  toggle_flag(tab, 6)
  expect serious(tab) == ["Abrupt transition"]
  open_draft(tab, 2)
  toggle_flag(tab, 1)
  expect shown(tab, ".since .title")[2] == "Abrupt transition"
  expect shown(tab, ".counts")[2] == "1 mark then, 1 now"
  expect shown(tab, ".verdict")[2] == "Still to fix"
}

test "flagging and unflagging are each a step to undo, apart from the typing round them" {
  set_time_limit(120s)
  tab = open_sample()
  tab.click(css(".note-title", text: "Missing citation"))
  tab.type("Add a word of your own", "Who")
  for _ in 0..2 { tab.click(checkbox) }
  tab.type("Add a word of your own", "Who says?")
  tab.press("enter")
  for (total, words) in [("47.5", "Who"), ("46.5", "Who"), ("47.5", "Who")] {
    tab.click("Undo")
    expect shown(tab, ".total") == ["{total} / 50"] and shown(tab, ".aside") == [words]
  }

  expect tab.is_visible("Undid flagging a mark on Hana Sato's essay.")
}

test "a serious mark counts toward the cap that the bank shows, and never passes it" {
  set_time_limit(120s)
  tab = open_sample()
  open_essay(tab, "Omar Haddad")
  for at in 0..2 {
    tab.click(word(at))
    expect not tab.is_visible("at cap")
    attach(tab, "comma")
  }

  for number in 1..=2 {
    toggle_flag(tab, number)
    expect shown(tab, ".total") == ["47 / 50"]
    tab.click(word(5))
    expect shown(tab, ".offer .effect")[0] == "at cap"
    tab.press("escape")
  }

  expect shown(tab, ".priorities small") == ["2 serious marks at double points: 2 × 2, capped at 3"]
}

test "a flag isn't put on a comment that another tab has just turned into praise" {
  set_time_limit(120s)
  other = open_sample()
  tab = open_tab("/", browser: "home")
  save_from_elsewhere(tab, saved_work(other))
  tab.click(css(".note-title", text: "Missing citation"))
  set_effect(other, "Missing citation", "Wins points back")
  save_from_elsewhere(tab, saved_work(other), is_heard: false)
  tab.click(checkbox)
  expect tab.is_visible("That comment is praise now, so it can't be flagged as serious.")
  expect saved_work(tab) == saved_work(other)
  expect tab.count(css(".details :checked")) == 0
}

test "a reload and a backup keep a flag, on Mark and on the copy, until it's taken off" {
  set_time_limit(120s)
  school = open_sample()
  open_essay(school, "Daniel Reyes")
  priorities = shown(school, ".priorities .title")

  // His fifth note is on "there", and his ninth on "loose".
  toggle_flag(school, 9)
  backup = backup_of(school)
  home = open_tab("/", browser: "home")
  choose_backup(home, backup)
  school.reload()
  working = "2 marks, 1 serious at double points: 1 × 0.5 + 1 × 1"
  for tab in [school, home] {
    open_essay(tab, "Daniel Reyes")
    expect shown(tab, ".others .group").has("Spelling or wrong word {working} −1.5")
    for is_on_copy in [false, true] {
      if is_on_copy { tab.click("Student's copy") }
      expect shown(tab, ".total") == ["34.5 / 50"] and shown(tab, ".earned")[4] == "3.5 / 7"
      expect shown(tab, ".priorities .title") == priorities
      expect shown(tab, ".note:has(.serious) .note-number") == ["9"]
    }

    expect shown(tab, ".remarks .cost").has("−1.5 ({working})")
    tab.click("Copy as text for Daniel Reyes")
    text = tab.copied() else ""
    expect text.contains("put there [5] heads") and text.contains("might loose [9] hours")
    expect text.contains("Spelling or wrong word: −1.5 ({working}).")
    expect text.lines().has("[5] Spelling or wrong word")
    expect text.lines().has("[9] Spelling or wrong word (Serious)")

    tab.click("Mark")
    open_essay(tab, "Daniel Reyes")
    toggle_flag(tab, 9)
    expect shown(tab, ".total") == ["35 / 50"] and shown(tab, ".serious").is_empty()
  }
}
