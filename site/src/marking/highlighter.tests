import test_tabs { BrowserTab, css, open_blank_tab }
import ../steps { attach, mark_word, open_essay, open_unmarked, shown, word }

with test_tabs

fn drag(tab: BrowserTab, from: Str, to: Str) {
  tab.point_at(from, 3.0, 12.0)
  tab.pointer_down()
  tab.point_at(to, 3.0, 12.0)
}

test "a passage that's dragged across, in either direction, takes a comment" {
  (from, to) = each((2, 5), (5, 2))
  tab = open_unmarked()
  drag(tab, word(from), word(to))
  expect not tab.is_visible("Find a comment")
  tab.pointer_up()
  expect tab.is_focused("Find a comment")
  attach(tab, "vague")
  expect shown(tab, "mark") == ["I set four alarms,1"]
  expect shown(tab, ".note-title") == ["Vague wording"]
  expect tab.attribute(css("mark"), "data-color") == "pink"
  expect shown(tab, ".total") == ["49.5 / 50"]
}

test "a drag that's let go outside the essay ends there" {
  tab = open_unmarked()
  drag(tab, word(0), word(1))
  tab.point_at(css(".roster"), 3.0, 3.0)
  tab.pointer_up()
  tab.point_at(word(4), 3.0, 12.0)
  expect shown(tab, ".picker q") == ["Every morning"]
}

test "a category stops at zero" {
  set_time_limit(120s)
  tab = open_unmarked()
  for typed in ["comma", "fragment", "spelling"] {
    for at in 0..4 { mark_word(tab, at, typed) }
  }

  expect shown(tab, ".earned").last() == "0 / 7"
  expect shown(tab, ".total") == ["43 / 50"]
  expect shown(tab, ".priorities .cost") == ["−3", "−3", "−1"]
}

test "the same comment isn't charged twice for the same words" {
  tab = open_unmarked()
  mark_word(tab, 3, "comma")
  tab.double_click(word(1))
  expect shown(tab, ".picker q")
    == ["Every morning I set four alarms, and every morning I sleep through three."]
  attach(tab, "comma")
  expect tab.is_visible("That comment is already there, so it wasn't added again.")
  expect shown(tab, ".total") == ["49 / 50"]
}

test "an essay can be marked with the keys alone" {
  tab = open_unmarked()
  tab.focus("Essay text")
  for key in ["down", "right", "shift+right", "enter"] { tab.press(key) }
  attach(tab, "informal")
  expect shown(tab, "mark") == ["School should1"]
  tab.press("right")
  expect shown(tab, ".selected") == ["start"]
}

test "Escape, a press elsewhere or another essay puts the bank away, and attaches nothing" {
  tab = open_unmarked()
  tab.click(word(3))
  match each(0..3) {
    0 => tab.press("escape")
    1 => tab.click(css(".total"))
    else => open_essay(tab, "Lucía Fernández")
  }

  expect not tab.is_visible("Find a comment") and tab.count(css("mark, .selected")) == 0
}

test "a comment can be on the whole essay" {
  tab = open_unmarked()
  tab.click("Comment on the whole essay")
  attach(tab, "no side")
  expect tab.is_visible("On the whole essay") and tab.count(css("mark")) == 0
  expect shown(tab, ".total") == ["46 / 50"]
}

fn open_on_phone() -> BrowserTab {
  tab = open_blank_tab()
  tab.add_touch_screen()
  tab.resize(390, 800)
  tab.visit("/")
  tab.tap("Try a sample class")
  tab
}

test "on a phone, two taps select a passage" {
  tab = open_on_phone()
  tab.tap(word(1))
  tab.tap(word(7))
  expect shown(tab, ".picker q") == ["grandmother says that the morning has gold"]
  expect not tab.is_focused("Find a comment")
  tab.tap(css(".offer .title", text: "Comma splice"))
  expect shown(tab, ".total") == ["46.5 / 50"]
}

test "a tap where the bank is about to open doesn't pick from it" {
  tab = open_on_phone()
  tab.tap(word(45))
  expect shown(tab, ".picker q") == ["less"]
  expect shown(tab, ".total") == ["47.5 / 50"]
}

test "Shift and a click extend a selection, and a button widens it to its sentence" {
  tab = open_unmarked()
  tab.click(word(1))
  tab.key_down("shift")
  tab.click(word(3))
  tab.key_up("shift")
  expect shown(tab, ".picker q") == ["morning I set"]
  tab.click("Whole sentence")
  expect tab.count(css(".selected")) == 13 and tab.is_focused("Find a comment")
}

test "one highlight inside another leaves the words as they were" {
  tab = open_unmarked()
  mark_word(tab, 3, "spelling")
  tab.double_click(word(1))
  attach(tab, "vivid")

  // On a phone, the paragraph holds no notes.
  tab.resize(390, 800)
  expect shown(tab, ".prose")[0].starts_with(
    "Every morning I set1 four alarms, and every morning I sleep through three.2 School"
  )
}

// His second sentence is words 13 to 25, and ends with "there biology."
fn mark_from(tab: BrowserTab, first: Int, typed: Str) {
  drag(tab, word(first), word(25))
  tab.pointer_up()
  attach(tab, typed)
}

// Checks Mark, and then his copy on the screen, in print and as text.
fn expect_drawn(tab: BrowserTab, titles: [Text], color: Str, highlighted: Str) {
  for place in 0..3 {
    if place == 1 { tab.click("Student's copy") }
    if place == 2 {
      tab.click("Copy as text for Omar Haddad")
      tab.set_printing(true)
    }

    expect shown(tab, ".note-title") == titles and shown(tab, ".note-number") == ["1", "2"]
    expect shown(tab, ".prose mark[data-color={color}]:not(.praised)")
        .map(it => it.replace(" ", ""))
      == ["{highlighted.replace(" ", "")}12"]
  }

  text = tab.copied() else ""
  expect text.contains("biology. [1] [2]") and text.ends_with("[1] {titles[0]}\n[2] {titles[1]}")
}

test "a mistake at the end of a longer passage comes first, and has its own look" {
  set_time_limit(120s)
  (longer, total) = each(("Clear, arguable claim", "49.5"), ("Drifts from the thesis", "48"))
  tab = open_unmarked()
  marks = [(13, longer), (24, "Spelling or wrong word")]
  for at in each([0, 1], [1, 0]) { mark_from(tab, marks[at].0, marks[at].1) }
  expect shown(tab, ".total") == ["{total} / 50"]
  expect_drawn(tab, ["Spelling or wrong word", longer], "yellow", "there biology.")
}

test "on the very same words, a mistake comes before praise, and gives the look" {
  set_time_limit(120s)
  tab = open_unmarked()
  for title in ["Clear, arguable claim", "Vague wording"] { mark_from(tab, 13, title) }
  expect shown(tab, ".total") == ["49.5 / 50"]
  sentence =
    "School should start later because the current schedule punishes students for there biology."
  expect_drawn(tab, ["Vague wording", "Clear, arguable claim"], "pink", sentence)
}
