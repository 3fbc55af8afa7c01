// Steps and questions that the page tests share.
import test_tabs { BrowserTab, css, open_tab }

// Opens the sample class at Hana's essay, which is the first that's waiting.
pub fn open_sample() -> BrowserTab {
  tab = open_tab("/")
  tab.click("Try a sample class")
  tab
}

pub fn open_essay(tab: BrowserTab, student: Str) {
  tab.click(css(".roster .student", text: student))
}

pub fn shown(tab: BrowserTab, selector: Str) -> List<Text> { tab.texts(css(selector)) }

// A word of the open essay, counted from 0.
pub fn word(index: Int) -> Text { css("#word-{index}") }

// Attaches the first comment that the open bank finds.
pub fn attach(tab: BrowserTab, typed: Str) {
  tab.type("Find a comment", typed)
  tab.press("enter")
}
