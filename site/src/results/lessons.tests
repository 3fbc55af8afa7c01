import test_tabs { BrowserTab, css, open_tab }
import ../steps { open_mayas_revision, open_priyas_revision, open_sample, shown }

with test_tabs

test "the most widespread mistake comes first, with its cost and examples but no names" {
  tab = open_sample()
  tab.click("Reteach")
  expect tab.is_visible("Mistakes that at least 2 students made, with 5 essays read so far.")
  expect shown(tab, ".lesson h2")[..2] == ["Comma splice", "Claim needs evidence"]
  expect shown(tab, ".count") == [4, 3, 2, 2, 2, 2, 2, 2, 2].map(count => "{count} of 5")
  expect shown(tab, ".cost")[..2] == ["Points lost: 6", "Points lost: 10"]
  expect shown(tab, "blockquote")[0]
    == "Teenagers are not lazy, their bodies simply run on a later clock."
  expect shown(tab, "article:first-of-type mark")
    == ["not lazy, their bodies", "after school, they", "us awake, three"]
  expect not tab.is_visible("Priya Raman")
  tab.click(css("article:first-of-type summary"))
  expect shown(tab, "details a") == ["Maya Okafor", "Daniel Reyes", "Priya Raman", "Tyler Brandt"]
}

test "a stricter threshold shortens the list, and is remembered" {
  tab = open_sample()
  tab.click("Reteach")
  tab.type("How common", "In half of essays")
  tab.reload()
  expect shown(tab, ".lesson h2") == ["Comma splice", "Claim needs evidence"]
  expect tab.count(css(".pips span")) == 10 and tab.count(css(".pips .filled")) == 7
}

test "there's nothing to reteach before any marking" {
  expect open_tab("/reteach").is_visible("No mistake is that common yet.")
}

fn reach_of(tab: BrowserTab, title: Str) -> Text? {
  shown(tab, ".count")[try shown(tab, ".lesson h2").find_where(it => it == title)]
}

test "a revision changes nothing until it's done, and then takes its first draft's place" {
  set_time_limit(120s)
  sample = open_tab("/", browser: "other")
  for button in ["Try a sample class", "Reteach"] { sample.click(button) }
  tab = open_mayas_revision()
  tab.click("Reteach")
  expect shown(tab, "main") == shown(sample, "main")
  expect reach_of(tab, "Claim needs evidence") == "3 of 5"
    and reach_of(tab, "Vague wording") == "2 of 5"

  for button in ["Mark", "Done with this essay", "Reteach"] { tab.click(button) }
  expect reach_of(tab, "Comma splice") == "4 of 5"
    and reach_of(tab, "Claim needs evidence") == "2 of 5"
  expect reach_of(tab, "Vague wording") is none
  expect shown(tab, "article:first-of-type mark")
    == ["One", "after school, they", "us awake, three"]
}

test "it goes by the best draft if that's the one that counts" {
  set_time_limit(120s)
  tab = open_priyas_revision()
  tab.click("Reteach")
  expect reach_of(tab, "Missing citation") is none
  tab.click("Grades")
  tab.type("Which draft counts", "Best finished draft")
  tab.click("Reteach")
  expect reach_of(tab, "Missing citation") == "2 of 5"
}
