import test_tabs { css, open_tab }
import ../steps { open_sample, shown }

with test_tabs

const stack = "Ada King\nOne two three.\n---\nNo name is given here."

test "a pasted stack is previewed, added and opened" {
  tab = open_tab("/")
  tab.click("Paste your essays")
  expect tab.is_disabled("Add 0 essays")
  tab.type("Pasted essays", stack)
  expect shown(tab, ".found li") == ["Ada King · 3 words", "Unnamed student · 5 words"]
  tab.click("Add 2 essays")
  expect shown(tab, ".roster .student") == ["Ada King", "Unnamed student"]
  expect shown(tab, ".prose") == ["One two three."]
}

test "an essay that's pasted again is left out" {
  tab = open_tab("/")
  tab.click("Paste your essays")
  tab.type("Pasted essays", stack)
  tab.click("Add 2 essays")
  tab.click("Add essays")
  tab.type("Pasted essays", "{stack}\n---\nCy\nOne two three.\n---\nCy\nOne two three.")
  expect shown(tab, ".found li") == ["Cy · 3 words", "3 repeats left out"]
  tab.click("Add 1 essay")
  expect tab.value("Student's name") == "Cy"
}

test "closing the dialog by accident loses nothing" {
  tab = open_sample()
  tab.click("Add essays")
  tab.type("Pasted essays", stack)
  tab.press("escape")
  tab.click("Add essays")
  expect tab.value("Pasted essays") == stack
}

test "dropped text files become essays, and other files are refused" {
  tab = open_sample()
  tab.click("Add essays")
  tab.add_file("Ben_Okri.txt", "text/plain", "Four five.".bytes)
  tab.add_file("Cy.rtf", "text/rtf", "\{\\rtf1}".bytes)
  tab.drop_files(css("#pasted"), ["Ben_Okri.txt", "Cy.rtf"])
  expect shown(tab, ".found li") == ["Ben Okri · 2 words"]
  expect tab.is_visible("Cy.rtf has no plain text to read. Open it, and paste its essay instead.")
}

test "a reload asks before it drops a stack that hasn't been added" {
  tab = open_sample()
  tab.click("Add essays")
  tab.type("Pasted essays", stack)
  tab.reload()
  expect tab.browser_messages() == ["Leave site?"]
}

test "a stack that Escape has put away is asked about at a reload, and not between screens" {
  tab = open_sample()
  tab.click("Add essays")
  tab.type("Pasted essays", "Ada King\nOne two.")
  tab.press("escape")
  for link in ["Bank", "Mark", "Add essays"] { tab.click(link) }
  expect tab.value("Pasted essays") == "Ada King\nOne two." and tab.browser_messages().is_empty()
  tab.press("escape")
  tab.reload()
  expect tab.browser_messages() == ["Leave site?"]
}

test "Cancel throws the stack away" {
  tab = open_sample()
  tab.click("Add essays")
  tab.type("Pasted essays", "Ada King\nOne two.")
  for button in ["Cancel", "Add essays"] { tab.click(button) }
  expect tab.value("Pasted essays") == ""
  tab.reload()
  expect tab.browser_messages().is_empty()
}

type Ending = left_open | escaped | canceled | added

test "leaving the page asks exactly when essays are waiting, wherever she has gone since" {
  set_time_limit(120s)
  (tab, opener) = if each(true, false) {
    (open_sample(), "Add essays")
  } else {
    (open_tab("/"), "Paste your essays")
  }

  tab.click(opener)
  tab.type("Pasted essays", stack)
  ending = each(Ending.all)
  match ending {
    :left_open => {}
    :escaped => tab.press("escape")
    :canceled => tab.click("Cancel")
    :added => tab.click("Add 2 essays")
  }

  if ending != :left_open {
    for screen in ["Bank", "Hand back", "Reteach"] { tab.click(screen) }
    tab.back()
    tab.click(each("Mark", "Bank"))
  }

  expect tab.browser_messages().is_empty()
  tab.reload()
  is_waiting = ending is :left_open | :escaped
  expect tab.browser_messages().size == if is_waiting { 1 } else { 0 }
}

test "her choices last while These are revisions is unticked, and only count while it's ticked" {
  set_time_limit(120s)
  tab = open_sample()
  tab.click("Add essays")
  tab.type("Pasted essays", "Maya Okafor\nOne two.\n---\nZed Quill\nThree four.")
  tab.click("These are revisions")
  tab.type("Student for essay 2, Zed Quill", "Leave it out")
  expect tab.is_enabled("Add 1 essay")

  tab.click("These are revisions")
  expect shown(tab, ".found li") == ["Maya Okafor · 2 words", "Zed Quill · 2 words"]
  expect tab.is_enabled("Add 2 essays")

  tab.click("These are revisions")
  expect shown(tab, ".left-out strong") == ["Zed Quill"]
  tab.type("Student for essay 1, Maya Okafor", "Leave it out")
  expect tab.is_disabled("Add 0 essays")

  for button in ["These are revisions", "Add 2 essays"] { tab.click(button) }
  expect shown(tab, ".roster .student")[7..] == ["Maya Okafor", "Zed Quill"]
  expect tab.is_visible("4 of 9 marked")
  tab.click("Undo")
  expect tab.is_visible("Undid adding 2 essays.")
}

test "a file's ending may be in capitals, its name may have a stop, and a blank one is refused" {
  tab = open_sample()
  tab.click("Add essays")
  tab.add_file("Al_Wu.MD", "text/markdown", "One two three.".bytes)
  tab.add_file("Bo_Li.txt", "text/plain", " \n".bytes)
  tab.add_file("Cy.B.txt", "text/plain", "Four five.".bytes)
  tab.drop_files(css("#pasted"), ["Al_Wu.MD", "Bo_Li.txt", "Cy.B.txt"])
  expect shown(tab, ".found li") == ["Al Wu · 3 words", "Cy.B · 2 words"]
  expect tab.is_visible(
    "Bo_Li.txt has no plain text to read. Open it, and paste its essay instead."
  )
}
