import test_tabs { BrowserTab, open_tab }
import ./steps { shown }

with test_tabs

fn is_warned(tab: BrowserTab) -> Bool {
  shown(tab, ".storage-alert").any(text => text.contains("can't be read"))
}

test "saved work that can't be read is offered as a file, until she discards it" {
  tab = open_tab("/")
  tab.store(:unsent, "assignment", "damaged")
  tab.reload()
  tab.click("Paste your essays")
  tab.type("Pasted essays", "Ada King\nOne two.")
  tab.click("Add 1 essay")
  tab.reload()
  expect is_warned(tab) and shown(tab, ".roster .student") == ["Ada King"]
  tab.click("Download it")
  expect tab.downloads().map(file => file.text()) == ["damaged"]

  for button in ["Discard it", "Keep it", "Download it"] { tab.click(button) }
  expect is_warned(tab) and tab.downloads().map(file => file.text()) == ["damaged", "damaged"]

  for button in ["Discard it", "Discard for good"] { tab.click(button) }
  expect not is_warned(tab)
  tab.reload()
  expect not is_warned(tab) and shown(tab, ".roster .student") == ["Ada King"]
}
