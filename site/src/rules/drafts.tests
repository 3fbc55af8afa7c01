import ./essay { Mark, Passage }
import ./helpers { empty_class, mistake }
import ./statistics

const slip = mistake(2, 1, 1, 9)

// Each of Ada's drafts loses a point for each of its marks, and is done or not.
fn ada_with(drafts: [(Int, Bool)], counting: Counting) -> Assignment {
  var class = empty_class()
  class.add_comment(slip)
  class.counting = counting
  for at, (marks, _) in drafts {
    id = if at == 0 {
      class.add_essay("Ada", "1")
    } else {
      class.add_revision(class.essays[0].author(), "{at + 1}")
    }

    for start in 0..marks {
      class.add_mark(id, Mark { comment: slip.id, passage: Passage { start, end: start + 1 } })
    }

    class.set_done(id, true)
  }

  for at, (_, is_done) in drafts { class.set_done(class.essays[at].id, is_done) }
  class
}

// The number of the draft that counts as the latest, and of the one that counts as the best.
fn which_count(drafts: [(Int, Bool)]) -> Text {
  Counting.all
    .flat_map(counting => counted(ada_with(drafts, counting)))
    .map(it => it.text)
    .join(" ")
}

expect which_count([(3, true), (1, true), (2, true)]) == "3 2"
expect which_count([(1, true), (1, true), (2, true)]) == "3 2"
expect which_count([(1, true), (2, true), (0, false)]) == "2 1"
expect which_count([(0, false), (2, true), (1, false)]) == "2 2"
expect which_count([(2, false), (1, false)]) == "1 1"
expect which_count([(0, false), (1, false)]) == "1 1"
expect which_count([]) == ""

test "the class's figures have one draft of each student" {
  class = ada_with([(1, true), (2, true), (4, false)], :latest)
  expect statistics.read_drafts(class).size == 1 and statistics.mean_total(class) == 18
  expect statistics.mean_in(class, class.categories[0]) == 18
  expect statistics.cost_to_class(class, slip.id) == 2

  // Deleting the comment would take it off all three.
  expect statistics.essays_using(class, slip.id) == 3
}

test "the notice of a regrade follows the draft that counts" {
  (counting, notice) =
    each((Counting.latest, "1 grade changed: Ada 18 → 16."), (Counting.best, "No grade changed."))
  before = ada_with([(0, true), (2, true), (4, false)], counting)
  var after = copy before
  after.change_comment(slip, mistake(2, 1, 2, 9))
  expect statistics.describe_regrade(before, after) == notice
}
