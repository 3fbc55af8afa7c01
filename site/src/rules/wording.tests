import ./helpers { mistake, strength }

test "the working says which limit held a group back" {
  splice = mistake(1, 1, 1, 3)
  expect working(Group { comment: splice, count: 3, points: 3 }) == "3 × 1"
  expect working(Group { comment: splice, count: 4, points: 3 }) == "4 × 1, capped at 3"
  expect working(Group { comment: splice, count: 4, points: 0.5 })
    == "4 × 1, capped at 3, with only 0.5 left to lose"
  expect working(Group { comment: strength(1, 1, 1, 3), count: 1, points: 0 })
    == "once, with nothing left to win back"
  expect working(Group { comment: mistake(1, 1, 0, 0), count: 2, points: 0 }) == "2 times"
}

expect [2, 3, 4, 12, 21].map(ordinal) == ["2nd", "3rd", "4th", "12th", "21st"]
