import test_tabs
import ../steps {
  add_flat_voice, attach, mark_word, open_essay, open_sample, open_unmarked, save_from_elsewhere,
  saved_work, shown, word,
}

with test_tabs

test "the most used comments are offered first, but a title beats a match in the advice" {
  tab = open_unmarked()
  tab.click(word(0))
  expect shown(tab, ".offer .title")[..2] == ["Comma splice", "Spelling or wrong word"]
  expect shown(tab, ".offer .effect")[..2] == ["−1", "−0.5"]
  tab.type("Find a comment", "sentence")
  expect shown(tab, ".offer .title")[..2] == ["Sentence fragment", "Comma splice"]
}

test "a repeated mistake stops costing at its cap, and the bank says so" {
  tab = open_unmarked()
  for at, total in ["49", "48", "47", "47"] {
    tab.click(word(at))
    expect tab.is_visible("at cap") == (at == 3)
    attach(tab, "comma")
    expect shown(tab, ".total") == ["{total} / 50"]
  }

  expect shown(tab, ".priorities small") == ["4 × 1, capped at 3"]
  expect shown(tab, ".repeat") == ["2nd", "3rd", "4th"]
}

test "a comment that isn't in the bank can be written on the spot, and used again" {
  tab = open_unmarked()
  mark_word(tab, 0, "Cliché")
  expect tab.value("Name") == "Cliché"
  tab.type("Rubric category", "Style")
  tab.click("Save comment")
  mark_word(tab, 7, "cliche")
  expect shown(tab, "mark") == ["Every1", "every2"]
  expect shown(tab, ".earned")[3] == "6 / 8"
}

test "the open picker outlasts a category that another tab takes away with its comment" {
  set_time_limit(120s)
  tab = open_sample()
  untouched = saved_work(tab)
  add_flat_voice(tab)
  open_essay(tab, "Omar Haddad")
  mark_word(tab, 0, "Flat voice")
  tab.click(word(1))
  expect shown(tab, ".total") == ["59 / 60"] and shown(tab, ".offer .tag").has("Voice")

  save_from_elsewhere(tab, untouched)
  expect tab.value("Student's name") == "Omar Haddad" and shown(tab, ".total") == ["50 / 50"]
  expect shown(tab, ".offer .title").size == 16 and not tab.screen().contains("Voice")
}
