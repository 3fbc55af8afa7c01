import test_tabs { css, open_tab }
import ../steps {
  add_revision, open_essay, open_mayas_revision, open_priyas_revision, open_sample, shown,
}

with test_tabs

test "only finished essays are handed back together" {
  tab = open_sample()
  tab.click("Hand back")
  expect shown(tab, "article h2") == ["Maya Okafor", "Daniel Reyes", "Priya Raman", "Tyler Brandt"]
  expect shown(tab, ".total") == ["45 / 50", "35 / 50", "49 / 50", "34 / 50"]
  expect tab.is_enabled("Print 4 copies")
}

test "a printed copy has none of the teacher's controls, and no other student's name" {
  tab = open_sample()
  tab.click("Student's copy")
  expect tab.is_visible("You haven't finished this essay") and tab.is_visible("Whose copy")
  tab.set_printing(true)
  expect not tab.is_visible("Whose copy") and not tab.is_visible("Hand back")
  expect tab.screen().contains("Hana") and not tab.screen().contains("Maya")
}

test "a copy can be taken as plain text" {
  tab = open_sample()
  tab.click(css(".note-title", text: "Missing citation"))
  tab.type("Add a word of your own", "The CDC?")
  tab.press("enter")
  tab.type("Closing note", "Nice.")
  tab.click("Student's copy")
  tab.click("Copy as text for Hana Sato")
  text = tab.copied() else ""
  expect text.starts_with("""
    Should school start later?
    Hana Sato: 47.5 / 50

    Nice.

    FIX FIRST
    1. Quote isn't explained: −1.5 (once). After a quotation, add a sentence of your own that says what it proves.
    2. Missing citation: −1 (once). Name the source, so that a reader could find it.

    RUBRIC
    Thesis: 10 / 10
    Evidence: 12.5 / 15
    """)
  expect text.contains("less than eight hours. [1] A counselor")
  expect text.ends_with("NOTES\n[1] Missing citation: The CDC?\n[2] Quote isn't explained")
}

test "finishing the last essay leads to the copies" {
  tab = open_sample()
  for _ in 0..3 { tab.click("Done with this essay") }
  expect tab.is_enabled("Print 7 copies")
}

test "there's nothing to print before any marking" {
  expect open_tab("/copies").is_disabled("Print 0 copies")
}

test "the address of a copy that's gone shows the rest" {
  tab = open_sample()
  tab.visit("/copies?essay=999")
  expect tab.is_enabled("Print 4 copies")
}

test "an essay that hasn't been read has no copy, however it's reached" {
  set_time_limit(120s)
  tab = open_sample()
  open_essay(tab, "Omar Haddad")
  address = tab.attribute("Student's copy", "href") else ""
  match each("list", "address", "link") {
    "list" => {
      tab.click("Hand back")
      tab.type("Whose copy", "Omar Haddad")
    }
    "address" => tab.visit(address)
    else => tab.click("Student's copy")
  }

  expect not tab.screen().contains("/ 50") and not tab.screen().contains("Copy as text")
  expect tab.is_visible("Omar Haddad's essay hasn't been marked, so it has no copy yet.")
  expect tab.is_disabled("Print 0 copies")
  tab.set_printing(true)
  expect not tab.screen().contains("/ 50")
  tab.set_printing(false)

  tab.type("Whose copy", "Hana Sato")
  expect tab.screen().contains("/ 50") and tab.screen().contains("Copy as text")
  expect shown(tab, ".total") == ["47.5 / 50"] and tab.is_visible("You haven't finished this essay")
}

test "an essay that's done has a copy, even with no comments" {
  tab = open_sample()
  open_essay(tab, "Omar Haddad")
  tab.click("Done with this essay")
  tab.click("Hand back")
  expect shown(tab, ".total") == ["45 / 50", "35 / 50", "49 / 50", "34 / 50", "50 / 50"]
  expect shown(tab, "article h2")[4] == "Omar Haddad"
  tab.click("Undo")
  expect tab.is_enabled("Print 4 copies") and tab.count(css("article")) == 4
}

test "a revision that's unread has no copy, and the draft before it is handed back" {
  tab = open_sample()
  add_revision(tab, "maya okafor")
  tab.click("Hand back")
  expect shown(tab, ".total") == ["45 / 50", "35 / 50", "49 / 50", "34 / 50"]
  expect shown(tab, ".which-draft") == ["Draft 1"] and shown(tab, ".since").is_empty()
  tab.click("Revisions only")
  expect tab.is_visible("A revision's copy appears here when you're done with it.")
  tab.type("Whose copy", "Maya Okafor, draft 2")
  expect tab.is_visible("Maya Okafor's draft 2 hasn't been marked, so it has no copy yet.")
  expect tab.is_disabled("Print 0 copies")
}

test "a finished revision takes its first draft's place, and can be handed back alone" {
  set_time_limit(120s)
  tab = open_mayas_revision()
  for button in ["Done with this essay", "Hand back"] { tab.click(button) }
  expect shown(tab, ".total") == ["46 / 50", "35 / 50", "49 / 50", "34 / 50"]
  tab.click("Revisions only")
  expect shown(tab, ".total") == ["46 / 50"] and tab.is_enabled("Print 1 copy")
  tab.type("Whose copy", "Maya Okafor, draft 1")
  expect shown(tab, ".total") == ["45 / 50"]
  expect shown(tab, ".which-draft") == ["Draft 1. Draft 2 counts, with 46 / 50."]
}

test "an unfinished revision's copy says which draft counts, and has no verdicts" {
  set_time_limit(120s)
  tab = open_mayas_revision()
  tab.click("Student's copy")
  expect tab.is_visible("You haven't finished this essay") and shown(tab, ".total") == ["46 / 50"]
  expect shown(tab, ".which-draft") == ["Draft 2. Draft 1 counts, with 45 / 50."]
  expect shown(tab, ".counts").size == 3 and shown(tab, ".verdict").is_empty()
  tab.click("Copy as text for Maya Okafor")
  expect (tab.copied() else "").contains("""
    Draft 2. Draft 1 counts, with 45 / 50.

    SINCE YOUR LAST DRAFT
    Draft 1 had 45 / 50.
    Comma splice: 5 marks then, 3 now.
    Claim needs evidence: 1 mark then, 0 now.
    Abrupt transition: 1 mark then, 1 now.

    FIX FIRST
    """)
}

test "a revision's copy has its progress since the draft before, printed and as text" {
  set_time_limit(120s)
  tab = open_mayas_revision()
  for button in ["Done with this essay", "Hand back", "Revisions only"] { tab.click(button) }
  tab.set_printing(true)
  expect shown(tab, ".which-draft") == ["Draft 2"]
    and shown(tab, ".since p") == ["Draft 1 had 45 / 50."]
  expect shown(tab, "h3") == ["Since your last draft", "Fix first", "Your essay"]
  expect shown(tab, ".since strong")
    == ["Comma splice", "Claim needs evidence", "Abrupt transition"]
  expect shown(tab, ".verdict") == ["Better", "Fixed", "Still to fix"]
  expect not tab.screen().contains("not lazy") and not tab.is_visible("Revisions only")
  tab.set_printing(false)
  tab.click("Copy as text for Maya Okafor")
  expect (tab.copied() else "").starts_with("""
    Should school start later?
    Maya Okafor: 46 / 50

    Draft 2

    SINCE YOUR LAST DRAFT
    Draft 1 had 45 / 50.
    Comma splice: 5 marks then, 3 now. Better.
    Claim needs evidence: 1 mark then, 0 now. Fixed.
    Abrupt transition: 1 mark then, 1 now. Still to fix.

    FIX FIRST
    1. Comma splice: −3
    """)

  tab.click("Mark")
  add_revision(tab, "Maya Okafor")
  for button in ["Done with this essay", "Hand back", "Revisions only"] { tab.click(button) }
  expect shown(tab, ".total") == ["50 / 50"] and shown(tab, ".since p") == ["Draft 2 had 46 / 50."]
  expect shown(tab, ".counts") == ["3 marks then, 0 now", "1 mark then, 0 now"]
  expect shown(tab, ".verdict") == ["Fixed", "Fixed"]
}

test "the latest draft is handed back even if a better one counts, and says so" {
  set_time_limit(120s)
  tab = open_priyas_revision()
  tab.click("Grades")
  tab.type("Which draft counts", "Best finished draft")
  tab.click("Hand back")
  expect shown(tab, ".total") == ["45 / 50", "35 / 50", "48 / 50", "34 / 50"]
  expect shown(tab, ".which-draft") == ["Draft 2. Draft 1 counts, with 49 / 50."]
}
