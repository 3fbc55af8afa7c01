import test_tabs
import ../steps {
  add_revision, attach, open_draft, open_essay, open_mayas_revision, open_sample, shown,
}

with test_tabs

test "a revision has the priorities of the draft just before, and verdicts once it's done" {
  set_time_limit(120s)
  tab = open_mayas_revision()
  expect shown(tab, ".since .title")
    == ["Comma splice", "Claim needs evidence", "Abrupt transition"]
  expect shown(tab, ".counts")
    == ["5 marks then, 3 now", "1 mark then, 0 now", "1 mark then, 1 now"]
  expect shown(tab, ".since mark") == [
    "not lazy, their bodies",
    "went up, they",
    "to school, he",
    "fair concern, our field",
    "bus schedule, it",
    "Most accidents near our school are caused by tired students.",
    "Driving is dangerous.",
  ]
  expect shown(tab, ".verdict").is_empty()

  tab.click("Done with this essay")
  open_essay(tab, "Maya Okafor")
  expect shown(tab, ".verdict") == ["Better", "Fixed", "Still to fix"]

  add_revision(tab, "Maya Okafor")
  tab.click("Done with this essay")
  open_essay(tab, "Maya Okafor")
  expect shown(tab, ".since .title") == ["Comma splice", "Abrupt transition"]
  expect shown(tab, ".counts") == ["3 marks then, 0 now", "1 mark then, 0 now"]
  expect shown(tab, ".verdict") == ["Fixed", "Fixed"]
  tab.click("Mark as not done")
  expect shown(tab, ".verdict").is_empty()
  open_draft(tab, 1)
  expect shown(tab, ".since").is_empty()
}

test "a mark on the whole essay counts, then and now" {
  set_time_limit(120s)
  tab = open_sample()
  open_essay(tab, "Omar Haddad")
  for draft in 1..=2 {
    if draft == 2 { add_revision(tab, "Omar Haddad") }
    tab.click("Comment on the whole essay")
    attach(tab, "drifts")
    tab.click("Done with this essay")
  }

  open_essay(tab, "Omar Haddad")
  expect shown(tab, ".since small") == ["1 mark then, 1 now", "On the whole essay"]
  expect shown(tab, ".verdict") == ["Still to fix"]
}
