import ./helpers { mistake, strength }
import ./points { Points }

test "the working says which limit held a group back" {
  splice = mistake(1, 1, 1, 3)
  expect working(Group { comment: splice, count: 3, points: 3 }) == "3 × 1"
  expect working(Group { comment: splice, count: 4, points: 3 }) == "4 × 1, capped at 3"
  expect working(Group { comment: splice, count: 4, points: 0.5 })
    == "4 × 1, capped at 3, with only 0.5 left to lose"
  expect working(Group { comment: strength(1, 1, 1, 3), count: 1, points: 0 })
    == "once, with nothing left to win back"
  expect working(Group { comment: mistake(1, 1, 0, 0), count: 2, points: 0 }) == "2 times"
}

test "the working says how many marks are serious, and gives a sum that comes to the cost" {
  (count, serious, cost, expected) = each(
    (1, 1, 2, "1 serious mark at double points: 1 × 2"),
    (2, 2, 4, "2 serious marks at double points: 2 × 2"),
    (4, 1, 5, "4 marks, 1 serious at double points: 3 × 1 + 1 × 2"),
    (4, 3, 5, "4 marks, 3 serious at double points: 1 × 1 + 3 × 2, capped at 5"),
    (1, 1, 1, "1 serious mark at double points: 1 × 2, with only 1 left to lose"),
  )
  group = Group { comment: mistake(1, 1, 1, 5), count, serious, points: Points.units(cost * 100) }
  expect working(group) == expected
}

expect working(Group { comment: mistake(1, 1, 0, 0), count: 2, serious: 1, points: 0 })
  == "2 marks, 1 serious"

expect [2, 3, 4, 12, 21].map(ordinal) == ["2nd", "3rd", "4th", "12th", "21st"]
