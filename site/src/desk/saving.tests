import test_tabs { BrowserTab, css, open_tab }
import ../steps {
  attach, backup_of, choose_backup, mark_word, open_essay, open_sample, rename_omar_elsewhere,
  save_from_elsewhere, saved_work, shown, word,
}

with test_tabs

test "when storage is full, the page says so, and a backup still has the work" {
  tab = open_sample()
  tab.set_storage_full(true)
  tab.type("Closing note", "Keep this")
  tab.click("Done with this essay")
  expect shown(tab, ".storage-alert")[0].starts_with("This browser couldn't save")
  expect backup_of(tab).contains("Keep this")
}

test "a change that another tab saved a moment before survives a regrade and its undoing" {
  tab = open_sample()
  with_hana = saved_work(tab)
  tab.click("Delete essay")
  tab.click("Bank")
  save_from_elsewhere(tab, with_hana, is_heard: false)
  tab.type("Cap for Comma splice", "4")
  tab.press("enter")
  expect tab.is_visible("1 grade changed: Maya Okafor 45 → 44.")
  tab.press("tab")
  tab.press("ctrl+z")
  tab.click("Mark")
  expect tab.is_visible("4 of 7 marked")
}

test "two tabs that mark at the same moment keep both marks, but charge one slip once" {
  set_time_limit(120s)
  (other_word, total) = each((1, "45.5 / 50"), (0, "46.5 / 50"))
  other = open_tab("/", browser: "other")
  other.click("Try a sample class")
  mark_word(other, other_word, "comma")

  tab = open_sample()
  tab.click(word(0))
  save_from_elsewhere(tab, saved_work(other), is_heard: false)
  attach(tab, "comma")
  tab.reload()
  expect shown(tab, ".total") == [total]
}

// Each way in which the desk writes to storage.
type Write = change | typing | undo | redo

fn make(tab: BrowserTab, write: Write, text: Str) {
  match write {
    :change => {
      tab.type("Assignment's title", text)
      tab.press("enter")
    }
    :typing => tab.type("Closing note", text)
    :undo => if tab.is_enabled("Undo") { tab.click("Undo") }
    :redo => if tab.is_enabled("Redo") { tab.click("Redo") }
  }
}

test "no write erases another tab's work, whatever came before it" {
  set_time_limit(120s)
  tab = open_sample()
  make(tab, :change, "One")
  make(tab, each(Write.all), "Two")
  rename_omar_elsewhere(tab, is_heard: false)
  make(tab, each(Write.all), "Three")
  expect saved_work(tab).contains("Omar H.")
  for _ in 0..2 { make(tab, :undo, "") }
  tab.reload()
  expect shown(tab, ".roster .student")[5] == "Omar H."
}

test "a reload asks before it drops work that the browser had no room for" {
  tab = open_sample()
  tab.set_storage_full(true)
  tab.type("Closing note", "Keep this")
  tab.reload()
  expect tab.browser_messages() == ["Leave site?"]
}

const other_tab_warning = "This browser couldn't save your last change, and another tab has saved changes since. A backup from here won't have them. Reloading shows them, and drops what's unsaved here."

test "after a failed save, Undo and Redo leave what another tab has saved, and the page says so" {
  set_time_limit(120s)
  first = open_sample()
  first.set_storage_full(true)
  mark_word(first, 0, "comma")
  expect shown(first, ".total") == ["46.5 / 50"]
  expect shown(first, ".storage-alert")
    == ["This browser couldn't save your last change. Save a backup before you close the page."]
  first.set_storage_full(false)

  second = open_tab("/")
  open_essay(second, "Omar Haddad")
  mark_word(second, 0, "comma")
  mark_word(second, 1, "claim needs")
  second.type("Closing note", "Well argued.")
  second.click("Done with this essay")
  warnings = shown(first, ".storage-alert")

  for (button, keys) in [("Undo", "ctrl+z"), ("Redo", "ctrl+shift+z")] {
    if first.is_enabled(button) { first.click(button) }
    first.press(keys)
    expect shown(second, ".roster .points").last_items(2) == ["47.5", "47"]
    expect shown(first, ".roster .points").last_items(2) == ["34", "46.5"]
  }

  expect warnings == [other_tab_warning] and shown(first, ".storage-alert") == warnings
  for tab in [second, open_tab("/")] {
    open_essay(tab, "Omar Haddad")
    expect shown(tab, ".total") == ["47 / 50"] and tab.value("Closing note") == "Well argued."
  }

  backup = backup_of(first)
  home = open_tab("/", browser: "home")
  choose_backup(home, backup)
  expect shown(home, ".roster .points").last_items(2) == ["34", "46.5"]

  first.reload()
  expect first.browser_messages() == ["Leave site?"]
  expect shown(first, ".roster .points").last_items(2) == ["47.5", "47"]
  expect shown(first, ".storage-alert").is_empty()
}

test "with one tab, a failed save is made good once there's room, and both changes can be undone" {
  tab = open_sample()
  tab.set_storage_full(true)
  mark_word(tab, 0, "comma")
  tab.set_storage_full(false)
  mark_word(tab, 1, "vague")
  expect shown(tab, ".storage-alert").is_empty() and shown(open_tab("/"), ".total") == ["46 / 50"]
  for _ in 0..2 { tab.click("Undo") }
  expect shown(tab, ".total") == ["47.5 / 50"]
}

test "a tab that can't undo doesn't promise to bring an essay back" {
  tab = open_sample()
  tab.click("Delete essay")
  expect tab.is_visible("Deleted Hana Sato's essay. Undo brings it back.")
  tab.set_storage_full(true)
  tab.type("Closing note", "Keep this")
  tab.set_storage_full(false)
  open_tab("/").click("Done with this essay")
  tab.click("Delete essay")
  expect tab.is_visible("Deleted Omar Haddad's essay.") and tab.is_disabled("Undo")
}

// A frozen tab misses another's save.
type Rival = idle | heard | missed

data Turn { is_full: Bool, rival: Rival, write: Write }

fn typed_so_far(tab: BrowserTab) -> (Text, Text) {
  (tab.value("Assignment's title"), tab.value("Closing note"))
}

test "whichever saves fail, each tab keeps its work, and she's told when they differ" (
  turns: [Turn; 4],
) {
  set_time_limit(120s)
  tab = open_tab("/")
  tab.click("Paste your essays")
  tab.type("Pasted essays", "Ada\nOne.")
  tab.click("Add 1 essay")
  for title in ["A", "B", "C", "D", "E"] { make(tab, :change, title) }
  tab.click("Undo")

  // The other tab renames the student. Each of this tab's changes is longer, and so needs room.
  var name = "Ada", have_parted = false
  for at, turn in turns {
    if turn.rival != :idle {
      have_parted = not shown(tab, ".storage-alert").is_empty()
      theirs = saved_work(tab).replace(name, "{name}!")
      tab.set_storage_full(false)
      save_from_elsewhere(tab, theirs, is_heard: turn.rival == :heard)
      name.add("!")
      if turn.rival == :heard {
        expect shown(tab, ".storage-alert").has(other_tab_warning) == have_parted
      }
    }

    (before, text) = (typed_so_far(tab), "Mine".repeat(at + 1))
    tab.set_storage_full(turn.is_full)
    make(tab, turn.write, text)
    kept = saved_work(tab)
    expect kept.contains(`"student":"` + name + `"`)

    match turn.write {
      :change => expect typed_so_far(tab) == (text, before.1)
      :typing => expect typed_so_far(tab) == (before.0, text)
      :undo | :redo => if have_parted { expect typed_so_far(tab) == before }
    }

    if turn.write is :change | :typing {
      expect kept.contains(text) == (not turn.is_full and not have_parted)
      expect shown(tab, ".storage-alert").is_empty() == kept.contains(text)
      expect shown(tab, ".storage-alert").has(other_tab_warning) == have_parted
    }

    if shown(tab, ".storage-alert").has(other_tab_warning) {
      expect have_parted and tab.is_disabled("Undo") and tab.is_disabled("Redo")
    }
  }
}

test "a tab that's behind catches up if she takes back by hand all that it couldn't save" {
  set_time_limit(120s)
  (write, original) = each((Write.typing, ""), (Write.change, "Should school start later?"))
  tab = open_sample()
  tab.set_storage_full(true)
  make(tab, write, "Mine")
  tab.set_storage_full(false)
  theirs = rename_omar_elsewhere(tab, is_heard: each(true, false))
  make(tab, write, original)
  expect shown(tab, ".storage-alert").is_empty() and shown(tab, ".roster .student")[5] == "Omar H."
  tab.press_in("Delete essay", "ctrl+z")
  expect saved_work(tab) == theirs and tab.is_disabled("Undo")
}

test "the warning of another tab's work covers nothing, even on a phone" {
  tab = open_sample()
  tab.resize(each(390, 1280), 800)
  tab.set_storage_full(true)
  make(tab, :change, "Mine")
  tab.set_storage_full(false)
  open_tab("/").click("Done with this essay")
  expect shown(tab, ".storage-alert") == [other_tab_warning]
  expect not tab.bounding_box(css(".storage-alert")).overlaps(tab.bounding_box(css(".workspace")))
}
