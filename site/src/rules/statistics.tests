import ./essay { Mark }
import ./helpers { category_worth, mistake }

test "an essay that loses its only mark is said to have no grade, and not full points" {
  var before = Assignment("Essay 1", category_worth(1, 20))
  comment = before.add_comment(mistake(0, 1, 1, 5))
  ada = before.add_essay("Ada", "Words.")
  before.add_mark(ada, Mark { comment, passage: none })
  var after = copy before
  after.remove_comment(comment)
  expect describe_regrade(before, after) == "1 grade changed: Ada 19 → no grade."
}
