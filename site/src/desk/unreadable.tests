import test_tabs { BrowserTab, css, open_tab, wait }
import ../steps { open_sample, save_from_elsewhere, shown, slot_key }

with test_tabs

fn is_warned(tab: BrowserTab) -> Bool {
  shown(tab, ".storage-alert").any(text => text.contains("can't be read"))
}

test "saved work that can't be read is offered as a file, until she discards it" {
  tab = open_tab("/")
  save_from_elsewhere(tab, "damaged")
  tab.reload()
  tab.click("Paste your essays")
  tab.type("Pasted essays", "Ada King\nOne two.")
  tab.click("Add 1 essay")
  tab.reload()
  expect is_warned(tab) and shown(tab, ".roster .student") == ["Ada King"]
  tab.click("Download it")
  expect tab.downloads().map(file => file.text()) == ["damaged"]

  for button in ["Discard it", "Keep it", "Download it"] { tab.click(button) }
  expect is_warned(tab) and tab.downloads().map(file => file.text()) == ["damaged", "damaged"]

  for button in ["Discard it", "Discard for good"] { tab.click(button) }
  expect not is_warned(tab)
  tab.reload()
  expect not is_warned(tab) and shown(tab, ".roster .student") == ["Ada King"]
}

test "work that was set aside before the page opened is offered too, once, and isn't printed" {
  tab = open_tab("/")
  for key in [slot_key, "{slot_key}.unread"] { tab.store(:unsent, key, "damaged") }
  tab.store(:unsent, "{slot_key}.unread.2", "older")
  tab.reload()
  expect offered(tab) == ["damaged", "older"]
  tab.set_printing(true)
  expect not is_warned(tab)
}

test "with no room to set it aside, it's still offered, and discarding it keeps the new work" {
  tab = open_tab("/bank")
  save_from_elsewhere(tab, "damaged")
  tab.set_storage_full(true)
  add_category(tab)
  expect tab.count(css(".storage-alert")) == 2
  tab.click("Download it")
  expect tab.downloads()[0].text() == "damaged"

  tab.set_storage_full(false)
  for button in ["Discard it", "Discard for good"] { tab.click(button) }
  expect shown(tab, ".storage-alert").is_empty()
  tab.reload()
  expect shown(tab, ".storage-alert").is_empty() and tab.is_visible("60 points")
}

test "a discard takes only what she was asked about, whatever another tab saves meanwhile" {
  tab = open_tab("/bank")
  save_from_elsewhere(tab, "damaged")
  other = open_tab("/bank")
  tab.click("Discard it")
  add_category(other)
  other.store(:unsent, "{slot_key}.unread.2", "newer")
  tab.click("Discard for good")
  expect offered(tab) == ["newer"] and offered(other) == ["newer"]
  tab.reload()
  expect tab.is_visible("60 points")
}

// What may happen while there's work that can't be read.
type Event =
  | damage
  | missed_damage
  | change
  | undo
  | redo
  | reload
  | other_tab_saves
  | say_no
  | discard

fn add_category(tab: BrowserTab) {
  tab.click("New category")
  tab.type("Name", "Voice")
  tab.press("enter")
}

fn button_for(at: Int, label: Str) -> Text {
  css(".storage-alert:nth-child({at + 1} of .storage-alert) button", text: label)
}

// Downloads all that's on offer.
fn offered(tab: BrowserTab) -> List<Text> {
  earlier = tab.downloads().size
  for at in 0..tab.count(css(".storage-alert")) { tab.click(button_for(at, "Download it")) }
  wait(2s)
  tab.downloads()[earlier..].map(file => file.text())
}

test "whatever happens, she's offered just the unreadable work that she hasn't discarded" {
  set_time_limit(120s)
  tab = open_tab("/bank")
  var kept = List<Text>()
  for number, event in [Event.damage, each(Event.all), each(Event.all)] {
    text = "\u{feff} \{\"title\": \"Café {number}\r\n"
    match event {
      :damage | :missed_damage => {
        // This saves first, since the page can't keep what's overwritten behind its back.
        add_category(tab)
        save_from_elsewhere(tab, text, is_heard: event == :damage)
        if event == :missed_damage { add_category(tab) }
        kept.push(text)
      }
      :change => add_category(tab)
      :undo => if tab.is_enabled("Undo") { tab.click("Undo") }
      :redo => if tab.is_enabled("Redo") { tab.click("Redo") }
      :reload => tab.reload()
      :other_tab_saves => {
        other = open_tab("/bank")
        add_category(other)
        other.close()
      }
      :say_no | :discard => {
        if kept.is_empty() { continue }
        (chosen, rubric) = (offered(tab)[number % kept.size], shown(tab, ".categories .name"))
        tab.click(button_for(number % kept.size, "Discard it"))
        tab.click(if event == :discard { "Discard for good" } else { "Keep it" })
        if event == :discard { kept.retain(it => it != chosen) }
        expect shown(tab, ".categories .name") == rubric
      }
    }

    expect tab.count(css(".storage-alert")) == kept.size
  }

  tab.reload()
  expect offered(tab).sorted() == kept.sorted()
}

test "the page says so if it can't read what's saved" {
  tab = open_sample()
  expect shown(tab, ".storage-alert").is_empty()
  save_from_elsewhere(tab, "damaged")
  expect shown(tab, ".storage-alert")[0].starts_with("The work that was saved")
}
