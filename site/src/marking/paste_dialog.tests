import test_tabs { css, open_tab }
import ../steps { open_sample, shown, two_essays }

with test_tabs

test "a pasted stack is previewed, added and opened" {
  tab = open_tab("/")
  tab.click("Paste your essays")
  expect tab.is_disabled("Add 0 essays")
  tab.type("Pasted essays", two_essays)
  expect shown(tab, ".found li") == ["Ada King · 3 words", "Unnamed student · 5 words"]
  tab.click("Add 2 essays")
  expect shown(tab, ".roster .student") == ["Ada King", "Unnamed student"]
  expect shown(tab, ".prose") == ["One two three."]
}

test "an essay that's pasted again is left out" {
  tab = open_tab("/")
  tab.click("Paste your essays")
  tab.type("Pasted essays", two_essays)
  tab.click("Add 2 essays")
  tab.click("Add essays")
  tab.type("Pasted essays", "{two_essays}\n---\nCy\nOne two three.\n---\nCy\nOne two three.")
  expect shown(tab, ".found li") == ["Cy · 3 words", "3 repeats left out"]
  tab.click("Add 1 essay")
  expect tab.value("Student's name") == "Cy"
}

test "dropped text files become essays, and other files are refused" {
  tab = open_sample()
  tab.click("Add essays")
  tab.add_file("Ben_Okri.txt", "text/plain", "Four five.".bytes)
  tab.add_file("Cy.rtf", "text/rtf", "\{\\rtf1}".bytes)
  tab.drop_files(css("#pasted"), ["Ben_Okri.txt", "Cy.rtf"])
  expect shown(tab, ".found li") == ["Ben Okri · 2 words"]
  expect tab.is_visible("Cy.rtf has no plain text to read. Open it, and paste its essay instead.")
}

test "a file's ending may be in capitals, its name may have a stop, and a blank one is refused" {
  tab = open_sample()
  tab.click("Add essays")
  tab.add_file("Al_Wu.MD", "text/markdown", "One two three.".bytes)
  tab.add_file("Bo_Li.txt", "text/plain", " \n".bytes)
  tab.add_file("Cy.B.txt", "text/plain", "Four five.".bytes)
  tab.drop_files(css("#pasted"), ["Al_Wu.MD", "Bo_Li.txt", "Cy.B.txt"])
  expect shown(tab, ".found li") == ["Al Wu · 3 words", "Cy.B · 2 words"]
  expect tab.is_visible(
    "Bo_Li.txt has no plain text to read. Open it, and paste its essay instead."
  )
}
