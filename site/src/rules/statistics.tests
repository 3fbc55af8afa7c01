import csv
import ./drawn { Choice, DrawnMark, marked }
import ./essay { Mark }
import ./gradebook
import ./helpers { empty_class, mistake }
import ./rubric { Comment, Effect }

test "an essay that loses its only mark is said to have no grade, and not full points" {
  var before = empty_class()
  comment = before.add_comment(mistake(0, 1, 1, 5))
  ada = before.add_essay("Ada", "Words.")
  before.add_mark(ada, Mark { comment, passage: none })
  var after = copy before
  after.remove_comment(comment)
  expect describe_regrade(before, after) == "1 grade changed: Ada 19 → no grade."
}

fn total_in_csv(class: Assignment) -> Text {
  total = csv.rows(gradebook.grades_csv(class), ',')[1][2]
  if total.is_empty() { "no grade" } else { total }
}

// With no effect, the comment is deleted.
test "the notice after a change to the bank agrees with the grades that are handed in" (
  marks: List<DrawnMark>,
  is_done: Bool,
  chosen: Choice,
  new_effect: Effect?,
) {
  var before = marked([:plain, :sentence], marks).0
  before.set_done(before.essays[0].id, is_done)
  comment = before.bank[chosen]
  var after = copy before
  match new_effect {
    some(effect) => after.change_comment(comment, Comment { ..comment, effect })
    none => after.remove_comment(comment.id)
  }

  (was, now) = (total_in_csv(before), total_in_csv(after))
  notice: Text = if was == now {
    "No grade changed."
  } else {
    "1 grade changed: Ada {was} → {now}."
  }

  expect describe_regrade(before, after) == notice
}
