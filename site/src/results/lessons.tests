import test_tabs { css, open_tab }
import ../steps { open_sample, shown }

with test_tabs

test "the most widespread mistake comes first, with its cost and examples but no names" {
  tab = open_sample()
  tab.click("Reteach")
  expect tab.is_visible("Mistakes that at least 2 students made, with 5 essays read so far.")
  expect shown(tab, ".lesson h2")[..2] == ["Comma splice", "Claim needs evidence"]
  expect shown(tab, ".count") == [4, 3, 2, 2, 2, 2, 2, 2, 2].map(count => "{count} of 5")
  expect shown(tab, ".cost")[..2] == ["Points lost: 6", "Points lost: 10"]
  expect shown(tab, "blockquote")[0]
    == "Teenagers are not lazy, their bodies simply run on a later clock."
  expect shown(tab, "article:first-of-type mark")
    == ["not lazy, their bodies", "after school, they", "us awake, three"]
  expect not tab.is_visible("Priya Raman")
  tab.click(css("article:first-of-type summary"))
  expect shown(tab, "details a") == ["Maya Okafor", "Daniel Reyes", "Priya Raman", "Tyler Brandt"]
}

test "a stricter threshold shortens the list, and is remembered" {
  tab = open_sample()
  tab.click("Reteach")
  tab.type("How common", "In half of essays")
  tab.reload()
  expect shown(tab, ".lesson h2") == ["Comma splice", "Claim needs evidence"]
  expect tab.count(css(".pips span")) == 10 and tab.count(css(".pips .filled")) == 7
}

test "there's nothing to reteach before any marking" {
  expect open_tab("/reteach").is_visible("No mistake is that common yet.")
}
