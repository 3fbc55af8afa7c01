import ./helpers { category_worth, marked_with, mistake, strength }

fn priority_ids(categories: [Category], bank: [Comment], marks: [Int]) -> List<Int> {
  grade(categories, bank, marked_with(marks)).priorities.map(group => Int(group.comment.id))
}

const roomy = [category_worth(1, 50), category_worth(2, 50)]

test "priorities go by capped cost, and not by count or by uncapped cost" {
  bank = [mistake(1, 1, 1, 2), mistake(2, 1, 3, 3), mistake(3, 2, 2, 9), mistake(4, 2, 5, 5)]
  marks = [1, 1, 1, 1, 1, 1, 1, 2, 3, 3, 4]
  expect priority_ids(roomy, bank, marks) == [4, 3, 2]
  expect grade(roomy, bank, marked_with(marks)).earned() == 86
}

test "a mistake is ranked by what it really took from its category" {
  categories = [category_worth(1, 5), category_worth(2, 20)]
  bank = [mistake(1, 1, 10, 10), mistake(2, 1, 9, 9), mistake(3, 2, 6, 6), mistake(4, 2, 1, 1)]
  expect priority_ids(categories, bank, [1, 2, 3, 4]) == [3, 1, 4]
}

test "a mistake is listed once, even when it ties with another and its category runs out" {
  bank = [mistake(1, 1, 1, 3), mistake(2, 1, 1, 3), mistake(3, 1, 1, 2)]
  graded = grade([category_worth(1, 7)], bank, marked_with([1, 2, 3].repeat(4)))
  expect graded.mistakes().map(group => (Int(group.comment.id), group.points))
    == [(1, 3), (2, 3), (3, 1)]
  expect graded.priorities == graded.mistakes()
}

test "a tie goes to the more frequent mistake, and then to the rubric's order" {
  bank = [mistake(1, 2, 2, 2), mistake(2, 1, 2, 2), mistake(3, 2, 1, 2)]
  expect priority_ids(roomy, bank, [1, 2, 3, 3]) == [3, 2, 1]
}

test "praise is never a priority, and a short list isn't padded" {
  bank = [strength(1, 1, 9, 9), mistake(2, 1, 1, 1), mistake(3, 1, 5, 5)]
  expect priority_ids(roomy, bank, [1, 2]) == [2]
  expect priority_ids(roomy, bank, []).is_empty()
}

type Pick = Int where 1 <= it <= 5

test "one more mistake never raises a grade, and more praise never lowers it" (
  picks: List<Pick>,
  added: Pick,
) {
  categories = [category_worth(1, 5), category_worth(2, 8)]
  bank = [
    mistake(1, 1, 1.5, 4), mistake(2, 1, 2, 6), mistake(3, 2, 0.25, 1),
    strength(4, 1, 1, 2), strength(5, 2, 2, 2),
  ]
  marks = picks.map(pick => Int(pick))
  before = grade(categories, bank, marked_with(marks)).earned()
  after = grade(categories, bank, marked_with(marks + [Int(added)])).earned()
  expect if added <= 3 { after <= before } else { after >= before }
}
