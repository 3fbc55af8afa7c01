// Steps and questions that the page tests share.
import test_tabs { BrowserTab, css, open_tab }

// Opens the sample class at Hana's essay, which is the first that's waiting.
pub fn open_sample() -> BrowserTab {
  tab = open_tab("/")
  tab.click("Try a sample class")
  tab
}

pub fn open_essay(tab: BrowserTab, student: Str) {
  tab.click(css(".roster .student", text: student))
}

// Omar's essay begins "Every morning I set four alarms, and every morning I sleep through three."
pub fn open_unmarked() -> BrowserTab {
  tab = open_sample()
  open_essay(tab, "Omar Haddad")
  tab
}

pub fn shown(tab: BrowserTab, selector: Str) -> List<Text> { tab.texts(css(selector)) }

// A word of the open essay, counted from 0.
pub fn word(index: Int) -> Text { css("#word-{index}") }

// Attaches the first comment that the open bank finds.
pub fn attach(tab: BrowserTab, typed: Str) {
  tab.type("Find a comment", typed)
  tab.press("enter")
}

pub fn mark_word(tab: BrowserTab, index: Int, typed: Str) {
  tab.click(word(index))
  attach(tab, typed)
}

// Flags the open essay's note of that number, or takes its flag off.
pub fn toggle_flag(tab: BrowserTab, number: Int) {
  tab.click(css(".note-number", text: "{number}"))
  tab.click(css(".details [type=checkbox]"))
  tab.press("escape")
}

// Adds the category Voice, worth 10, with the comment Flat voice at 1 point, and goes back to Mark.
pub fn add_flat_voice(tab: BrowserTab) {
  for button in ["Bank", "New category"] { tab.click(button) }
  tab.type("Name", "Voice")
  for button in ["Save", "New comment"] { tab.click(button) }
  tab.type("Name", "Flat voice")
  tab.type("Rubric category", "Voice")
  for button in ["Save comment", "Mark"] { tab.click(button) }
}

pub const slot_key = "assignment"

// The text that this tab's browser has saved.
pub fn saved_work(tab: BrowserTab) -> Text {
  tab.stored(:unsent, slot_key) else panic("the test has saved something by now")
}

// Saves as another tab would. A tab that's frozen doesn't hear of it.
pub fn save_from_elsewhere(tab: BrowserTab, text: Str, is_heard: Bool = true) {
  tab.store(:unsent, slot_key, text, is_heard: is_heard)
}

// Another tab renames Omar, who's sixth in the sample class, to "Omar H.". Gives what it saved.
pub fn rename_omar_elsewhere(tab: BrowserTab, is_heard: Bool) -> ignorable Text {
  theirs = saved_work(tab).replace("Omar Haddad", "Omar H.")
  save_from_elsewhere(tab, theirs, is_heard: is_heard)
  theirs
}

// Saves a backup, and gives what's in the file.
pub fn backup_of(tab: BrowserTab) -> Text {
  earlier = tab.downloads().size
  for button in ["Assignment", "Save a backup"] { tab.click(button) }
  tab.downloads()[earlier].text()
}

pub fn choose_backup(tab: BrowserTab, contents: Str) {
  tab.add_file("backup.json", "application/json", contents.bytes)
  tab.click("Assignment")
  tab.type(css("input[type=file]"), "backup.json")
}

// This is for a tab that has work already, and so asks first.
pub fn open_backup(tab: BrowserTab, contents: Str) {
  choose_backup(tab, contents)
  tab.click("Go ahead")
}

pub const two_essays = "Ada King\nOne two three.\n---\nNo name is given here."

pub const revised_text = "One two three four five six."

// Leaves the preview open, with a revision under each of these names.
pub fn paste_revisions(tab: BrowserTab, names: [Text]) {
  tab.click("Add essays")
  tab.type("Pasted essays", names.map(name => "{name}\n{revised_text}").join("\n---\n"))
  tab.click("These are revisions")
}

// Settles one essay in the preview of revisions.
pub fn choose_for(tab: BrowserTab, number: Int, name: Str, choice: Str) {
  tab.type("Student for essay {number}, {name}", choice)
}

pub fn add_revision(tab: BrowserTab, name: Text) {
  paste_revisions(tab, [name])
  tab.click("Add 1 essay")
}

pub fn open_draft(tab: BrowserTab, number: Int) { tab.click(css(".draft", text: "Draft {number}")) }

// Maya's second draft has three comma splices and an abrupt transition, and isn't done.
pub fn open_mayas_revision() -> BrowserTab {
  tab = open_sample()
  add_revision(tab, "maya okafor")
  for at, typed in ["comma", "comma", "comma", "abrupt"] { mark_word(tab, at, typed) }

  tab
}

// Priya's second draft is done, and has one claim that needs evidence.
pub fn open_priyas_revision() -> BrowserTab {
  tab = open_sample()
  add_revision(tab, "Priya Raman")
  mark_word(tab, 0, "claim needs")
  tab.click("Done with this essay")
  tab
}
