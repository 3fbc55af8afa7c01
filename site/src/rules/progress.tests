import ./helpers { empty_class, marked_with, mistake, strength }
import ./points { Amount }

// Comments 2 to 5 cost 4, 3, 2 and 1 points, however often they're used. Comment 6 is praise.
fn small_class() -> Assignment {
  var class = empty_class()
  costs: List<Amount> = [4, 3, 2, 1]
  for cost in costs { class.add_comment(mistake(0, 1, cost, cost)) }
  class.add_comment(strength(0, 1, 1, 1))
  class
}

fn told(
  then: [Int],
  now: [Int],
  is_done: Bool = true,
  class: Assignment = small_class(),
) -> List<Text> {
  since(class, marked_with(then), Essay { ..marked_with(now), is_done }).map(outcome => {
    "{Int(outcome.comment.id)}: {outcome.counts()}, {outcome.verdict?.label else "no verdict"}"
  })
}

test "fewer marks are better, even if they cost the same" {
  expect told([2, 2, 2, 3, 4, 5, 6], [2, 2, 4, 5]) == [
    "2: 3 marks then, 2 now, Better",
    "3: 1 mark then, 0 now, Fixed",
    "4: 1 mark then, 1 now, Still to fix",
  ]
}

expect told([2], [2, 2, 3]) == ["2: 1 mark then, 2 now, Still to fix"]
expect told([2], [], is_done: false) == ["2: 1 mark then, 0 now, no verdict"]
expect told([6], [2]).is_empty() and told([], []).is_empty()

test "a regrade can change which priorities are followed" {
  var class = small_class()
  class.change_comment(small_class().bank[3], mistake(5, 1, 5, 5))
  expect told([2, 3, 4, 5], [], class: class).map(line => line[..1]) == ["5", "2", "3"]
}
