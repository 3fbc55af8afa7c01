import test_tabs { BrowserTab, open_tab }
import ../steps {
  add_revision, backup_of, choose_for, open_backup, open_essay, open_sample, paste_revisions,
  revised_text, save_from_elsewhere, saved_work, shown, two_essays,
}

with test_tabs

test "closing the dialog by accident loses nothing" {
  tab = open_sample()
  tab.click("Add essays")
  tab.type("Pasted essays", two_essays)
  tab.press("escape")
  tab.click("Add essays")
  expect tab.value("Pasted essays") == two_essays
}

test "a reload asks before it drops a stack that hasn't been added" {
  tab = open_sample()
  tab.click("Add essays")
  tab.type("Pasted essays", two_essays)
  tab.reload()
  expect tab.browser_messages() == ["Leave site?"]
}

test "a stack that Escape has put away is asked about at a reload, and not between screens" {
  tab = open_sample()
  tab.click("Add essays")
  tab.type("Pasted essays", "Ada King\nOne two.")
  tab.press("escape")
  for link in ["Bank", "Mark", "Add essays"] { tab.click(link) }
  expect tab.value("Pasted essays") == "Ada King\nOne two." and tab.browser_messages().is_empty()
  tab.press("escape")
  tab.reload()
  expect tab.browser_messages() == ["Leave site?"]
}

test "Cancel throws the stack away" {
  tab = open_sample()
  tab.click("Add essays")
  tab.type("Pasted essays", "Ada King\nOne two.")
  for button in ["Cancel", "Add essays"] { tab.click(button) }
  expect tab.value("Pasted essays") == ""
  tab.reload()
  expect tab.browser_messages().is_empty()
}

type Ending = left_open | escaped | canceled | added

test "leaving the page asks exactly when essays are waiting, wherever she has gone since" {
  set_time_limit(120s)
  (tab, opener) = if each(true, false) {
    (open_sample(), "Add essays")
  } else {
    (open_tab("/"), "Paste your essays")
  }

  tab.click(opener)
  tab.type("Pasted essays", two_essays)
  ending = each(Ending.all)
  match ending {
    :left_open => {}
    :escaped => tab.press("escape")
    :canceled => tab.click("Cancel")
    :added => tab.click("Add 2 essays")
  }

  if ending != :left_open {
    for screen in ["Bank", "Hand back", "Reteach"] { tab.click(screen) }
    tab.back()
    tab.click(each("Mark", "Bank"))
  }

  expect tab.browser_messages().is_empty()
  tab.reload()
  is_waiting = ending is :left_open | :escaped
  expect tab.browser_messages().size == if is_waiting { 1 } else { 0 }
}

test "Escape keeps her choices, a reload asks, and Cancel forgets them" {
  tab = open_sample()
  add_revision(tab, "Maya Okafor")

  // As an ordinary essay, this would be a repeat, with nothing to lose.
  paste_revisions(tab, ["Maya Okafor"])
  choose_for(tab, 1, "Maya Okafor", "Priya Raman")
  tab.press("escape")
  tab.click("Add essays")
  expect tab.is_checked("These are revisions") and tab.is_enabled("Add 1 essay")
  if each(true, false) {
    tab.press("escape")
    tab.reload()
    expect tab.browser_messages() == ["Leave site?"]
  } else {
    tab.click("Cancel")
    paste_revisions(tab, ["Maya Okafor"])
    expect tab.is_disabled("Add 1 essay") and shown(tab, ".obstacle").size == 1
  }
}

test "her choices last while These are revisions is unticked, and only count while it's ticked" {
  set_time_limit(120s)
  tab = open_sample()
  tab.click("Add essays")
  tab.type("Pasted essays", "Maya Okafor\nOne two.\n---\nZed Quill\nThree four.")
  tab.click("These are revisions")
  choose_for(tab, 2, "Zed Quill", "Leave it out")
  expect tab.is_enabled("Add 1 essay")

  tab.click("These are revisions")
  expect shown(tab, ".found li") == ["Maya Okafor · 2 words", "Zed Quill · 2 words"]
  expect tab.is_enabled("Add 2 essays")

  tab.click("These are revisions")
  expect shown(tab, ".left-out strong") == ["Zed Quill"]
  choose_for(tab, 1, "Maya Okafor", "Leave it out")
  expect tab.is_disabled("Add 0 essays")

  for button in ["These are revisions", "Add 2 essays"] { tab.click(button) }
  expect shown(tab, ".roster .student")[7..] == ["Maya Okafor", "Zed Quill"]
  expect tab.is_visible("4 of 9 marked")
  tab.click("Undo")
  expect tab.is_visible("Undid adding 2 essays.")
}

test "if another tab has just revised one of the students, none is added and none is lost" {
  tab = open_sample()
  add_revision(tab, "Priya Raman")
  revised = saved_work(tab)
  tab.click("Undo")
  paste_revisions(tab, ["Maya Okafor", "Priya Raman"])
  save_from_elsewhere(tab, revised, is_heard: false)
  tab.click("Add 2 essays")
  expect saved_work(tab) == revised and shown(tab, ".obstacle").size == 1
  choose_for(tab, 2, "Priya Raman", "Leave it out")
  tab.click("Add 1 essay")
  expect tab.is_visible("2 of 7 marked")
}

const no_match = "No student has this name. Choose whose it is."

// Pastes an essay for each into an empty stack, and finishes them.
fn add_class(tab: BrowserTab, names: [Text], text: Str = "My essay.") {
  tab.click("Paste your essays")
  tab.type("Pasted essays", names.map(name => "{name}\n{text}").join("\n---\n"))
  tab.click("Add {names.size.with_noun("essay", "essays")}")
  for _ in names { tab.click("Done with this essay") }
  tab.click("Mark")
}

test "once a backup is opened, a waiting revision is paired afresh" {
  set_time_limit(120s)
  tab = open_tab("/", browser: "home")
  add_class(tab, ["Ada", "Ben"])
  heading = each("Benjamin", "Maya Okafor")
  paste_revisions(tab, [heading])
  choose_for(tab, 1, heading, "Ben")
  tab.press("escape")
  open_backup(tab, backup_of(open_sample()))
  tab.click("Add essays")
  expect tab.value("Pasted essays") == "{heading}\n{revised_text}"
  if heading == "Benjamin" {
    expect tab.value("Student for essay 1, Benjamin") == "" and tab.is_disabled("Add 1 essay")
    expect shown(tab, ".obstacle") == [no_match]
  } else {
    tab.click("Add 1 essay")
    expect tab.value("Student's name") == "Maya Okafor" and shown(tab, ".draft").size == 2
  }
}

// What may happen to Ada and Ben's class while a revision waits, headed "Ada" and with Ben chosen.
// `outcome` is whose draft it then becomes, or why it can't be added.
table Event       | outcome: Str {
  renamed         | "Benny"
  deleted         | "The student that you chose has been deleted. Choose again."
  brought_back    | "Ben"
  own_backup      | "Ada"
  other_backup    | "Ada"
  backup_undone   | "Ada"
  sample          | no_match
  next_assignment | "Ada"
  added_over      | "Ada"
}

// Where it happens. A frozen tab learns only how it ended, and only as it saves.
type Scene = this_tab | other_tab | while_frozen

// Cy always takes Ben's id, and has his words too, unless `text` differs.
fn bring_about(tab: BrowserTab, event: Event, text: Str) {
  match event {
    :renamed => {
      open_essay(tab, "Ben")
      tab.type("Student's name", "Benny")
      tab.press("enter")
    }
    :deleted | :brought_back => {
      open_essay(tab, "Ben")
      tab.click("Delete essay")
    }
    :own_backup => open_backup(tab, backup_of(tab))
    :other_backup | :backup_undone => {
      elsewhere = open_tab("/", browser: "elsewhere")
      add_class(elsewhere, ["Ada", "Cy"])
      open_backup(tab, backup_of(elsewhere))
    }
    :sample | :next_assignment => {
      for button in ["Assignment", "Start the next assignment", "Go ahead"] { tab.click(button) }
      if event == :next_assignment { return add_class(tab, ["Ada", "Cy"]) }
      for button in ["Try a sample class", "Go ahead"] { tab.click(button) }
    }
    :added_over => {
      while tab.is_enabled("Undo") { tab.click("Undo") }
      add_class(tab, ["Ada", "Cy"], text: text)
    }
  }

  if event is :brought_back | :backup_undone { tab.click("Undo") }
}

test "whatever becomes of the class, a revision goes to the student she chose, or else by name" {
  set_time_limit(120s)
  (event, scene) = (each(Event.all), each(Scene.all))

  // This tab can't paste a class while the revision is waiting in its dialog.
  if scene == :this_tab and event is :next_assignment | :added_over { return }
  actor = open_tab("/")
  add_class(actor, ["Ada", "Ben"])
  tab = match scene {
    :this_tab => actor
    :other_tab => open_tab("/")
    :while_frozen => open_tab("/", browser: "frozen")
  }

  is_frozen = scene == :while_frozen
  if is_frozen { save_from_elsewhere(tab, saved_work(actor)) }

  paste_revisions(tab, ["Ada"])
  choose_for(tab, 1, "Ada", "Ben")
  if not is_frozen { tab.press("escape") }

  // To a frozen tab, Cy with Ben's id and words would be Ben renamed.
  bring_about(actor, event, if is_frozen { "Other words." } else { "My essay." })
  if is_frozen {
    save_from_elsewhere(tab, saved_work(actor), is_heard: false)
    tab.click("Add 1 essay")
  }

  // The dialog also closes if the essay behind it has gone.
  if shown(tab, ".draft").is_empty() {
    if not tab.is_visible("Add 1 essay") { tab.click("Add essays") }
    if tab.is_enabled("Add 1 essay") { tab.click("Add 1 essay") }
  }

  is_added = shown(tab, ".prose") == [revised_text] and shown(tab, ".draft").size == 2
  outcome = if is_added { tab.value("Student's name") } else { shown(tab, ".obstacle").join("") }
  expect outcome == if is_frozen and event == :backup_undone { "Ben" } else { event.outcome }
}

test "a new class forgets that an essay was to be left out or be a new student's" {
  tab = open_sample()
  paste_revisions(tab, ["Maya Okafor", "Priya Raman"])
  choose_for(tab, 1, "Maya Okafor", "Leave it out")
  choose_for(tab, 2, "Priya Raman", "Make it a new student")
  tab.press("escape")
  open_backup(tab, backup_of(tab))
  for button in ["Add essays", "Add 2 essays"] { tab.click(button) }
  expect tab.is_visible("2 of 7 marked")
}
