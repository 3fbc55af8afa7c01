// Steps and questions that the page tests share.
import test_tabs { BrowserTab, css, open_tab }

// Opens the sample class at Hana's essay, which is the first that's waiting.
pub fn open_sample() -> BrowserTab {
  tab = open_tab("/")
  tab.click("Try a sample class")
  tab
}

pub fn open_essay(tab: BrowserTab, student: Str) {
  tab.click(css(".roster .student", text: student))
}

pub fn shown(tab: BrowserTab, selector: Str) -> List<Text> { tab.texts(css(selector)) }

// A word of the open essay, counted from 0.
pub fn word(index: Int) -> Text { css("#word-{index}") }

// Attaches the first comment that the open bank finds.
pub fn attach(tab: BrowserTab, typed: Str) {
  tab.type("Find a comment", typed)
  tab.press("enter")
}

pub fn mark_word(tab: BrowserTab, index: Int, typed: Str) {
  tab.click(word(index))
  attach(tab, typed)
}

// Flags the open essay's note of that number, or takes its flag off.
pub fn toggle_flag(tab: BrowserTab, number: Int) {
  tab.click(css(".note-number", text: "{number}"))
  tab.click(css(".details [type=checkbox]"))
  tab.press("escape")
}

pub fn choose_backup(tab: BrowserTab, contents: Str) {
  tab.add_file("backup.json", "application/json", contents.bytes)
  tab.click("Assignment")
  tab.type(css("input[type=file]"), "backup.json")
}

pub const revised_text = "One two three four five six."

// Leaves the preview open, with a revision under each of these names.
pub fn paste_revisions(tab: BrowserTab, names: [Text]) {
  tab.click("Add essays")
  tab.type("Pasted essays", names.map(name => "{name}\n{revised_text}").join("\n---\n"))
  tab.click("These are revisions")
}

pub fn add_revision(tab: BrowserTab, name: Text) {
  paste_revisions(tab, [name])
  tab.click("Add 1 essay")
}

pub fn open_draft(tab: BrowserTab, number: Int) { tab.click(css(".draft", text: "Draft {number}")) }

// Maya's second draft has three comma splices and an abrupt transition, and isn't done.
pub fn open_mayas_revision() -> BrowserTab {
  tab = open_sample()
  add_revision(tab, "maya okafor")
  for at, typed in ["comma", "comma", "comma", "abrupt"] {
    tab.click(word(at))
    attach(tab, typed)
  }

  tab
}

// Priya's second draft is done, and has one claim that needs evidence.
pub fn open_priyas_revision() -> BrowserTab {
  tab = open_sample()
  add_revision(tab, "Priya Raman")
  tab.click(word(0))
  attach(tab, "claim needs")
  tab.click("Done with this essay")
  tab
}
