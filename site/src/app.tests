import test_tabs { BrowserTab, css, open_tab }
import ./steps {
  attach, mark_word, open_essay, open_mayas_revision, open_sample, paste_revisions, shown,
  toggle_flag, word,
}

with test_tabs

test "the example in README.md runs as it's shown" {
  set_time_limit(120s)
  tab = open_tab("/")
  tab.click("Paste your essays")
  tab.type(
    "Pasted essays",
    """
      Ada King
      School should start later, we are tired. Everyone agrees. Its a big problem.
      """,
  )
  tab.click("Add 1 essay")
  mark_word(tab, 3, "comma")
  tab.double_click(word(7))
  attach(tab, "claim needs")
  mark_word(tab, 9, "spelling")
  tab.click("Done with this essay")

  expect shown(tab, "article h2") == ["Ada King"] and shown(tab, ".total") == ["46.5 / 50"]
  expect shown(tab, ".priorities .title")
    == ["Claim needs evidence", "Comma splice", "Spelling or wrong word"]
  expect shown(tab, ".priorities .cost") == ["−2 (once)", "−1 (once)", "−0.5 (once)"]
  expect shown(tab, ".priorities mark") == ["Everyone agrees.", "later,", "Its"]
}

test "an unknown address leads back to the essays" {
  tab = open_tab("/nowhere")
  tab.click("Go to the essays")
  expect tab.is_visible("Try a sample class")
}

test "every screen fits a phone and a tablet" {
  set_time_limit(120s)
  tab = open_sample()
  tab.resize(each(360, 820), 800)
  for screen in ["Mark", "Bank", "Hand back", "Reteach", "Grades"] {
    tab.click(screen)
    expect not tab.overflows_horizontally(css("html"))
  }
}

test "the parts for revisions fit a phone and a tablet" {
  set_time_limit(120s)
  tab = open_mayas_revision()
  tab.click("Done with this essay")
  tab.resize(each(360, 820), 800)
  for screen in ["Hand back", "Grades", "Mark"] {
    tab.click(screen)
    expect not tab.overflows_horizontally(css("html"))
  }

  open_essay(tab, "Maya Okafor")
  expect not tab.overflows_horizontally(css("html"))
  expect tab.texts(css(".essay .verdict")) == ["Better", "Fixed", "Still to fix"]
  expect tab.texts(css(".verdict")).size == 3
  paste_revisions(tab, ["Zed Quill", "Hana Sato"])
  expect not tab.overflows_horizontally(css("dialog.paste"))
}

test "a serious mark and its working fit a phone and a tablet" {
  set_time_limit(120s)
  tab = open_sample()
  tab.resize(each(360, 820), 800)
  open_essay(tab, "Maya Okafor")
  toggle_flag(tab, 3)
  for is_on_copy in [false, true] {
    if is_on_copy { tab.click("Student's copy") }
    expect tab.texts(css(".serious")) == ["Serious"]
    expect tab.texts(css(".priorities small"))[0].contains("5 marks, 1 serious")
    expect not tab.overflows_horizontally(css("html"))
  }
}

test "no screen breaks under random use of a class with a revision" {
  set_time_limit(120s)
  tab = open_mayas_revision()
  tab.click(each("Mark", "Hand back", "Grades"))
  tab.run_random_steps(40)
}

test "no screen breaks under random use" {
  set_time_limit(120s)
  tab = open_sample()
  tab.click(each("Mark", "Bank", "Hand back"))
  tab.run_random_steps(40)
}

// The fields that aren't saved key by key, with the screen and the button that lead to each.
table Entry     | screen: Str | button: Str?        | label: Str {
  student       | "Mark"      | none                | "Student's name"
  title         | "Mark"      | none                | "Assignment's title"
  stack         | "Mark"      | "Add essays"        | "Pasted essays"
  points        | "Bank"      | none                | "Points for Comma splice"
  cap           | "Bank"      | none                | "Cap for Comma splice"
  new_name      | "Bank"      | "New comment"       | "Name"
  new_advice    | "Bank"      | "New comment"       | "What the student should know"
  edited_points | "Bank"      | "Edit Comma splice" | "Points each time"
  edited_cap    | "Bank"      | "Edit Comma splice" | "Cap in one essay"
  category      | "Bank"      | "New category"      | "Name"
  worth         | "Bank"      | "Edit Evidence"     | "Points it's worth"
}

fn open_at(entry: Entry) -> BrowserTab {
  tab = open_sample()
  for screen in ["Reteach", entry.screen] { tab.click(screen) }
  if entry.button is some(button) { tab.click(button) }
  tab
}

test "nothing that's been typed is dropped unasked" {
  set_time_limit(120s)
  entry = each(Entry.all)
  tab = open_at(entry)
  tab.type(entry.label, "2.5")
  tab.back()
  expect tab.browser_messages().size == 1 and tab.value(entry.label) == "2.5"

  tab.press("escape")
  if tab.is_visible("Keep editing") {
    tab.click("Keep editing")
  } else if entry.button is some(button) {
    tab.click(button)
  }

  expect tab.value(entry.label) == "2.5"
  tab.reload()
  expect tab.browser_messages()[1..] == ["Leave site?"]
}

test "nothing is asked when there's nothing to lose" {
  set_time_limit(120s)
  entry = each(Entry.all)
  tab = open_at(entry)

  // A field that's not in a dialog is saved as the focus leaves it.
  if entry.button is none { tab.type(entry.label, "2.5") } else { tab.press("escape") }
  tab.click("Reteach")
  tab.reload()
  expect tab.browser_messages().is_empty()
}
