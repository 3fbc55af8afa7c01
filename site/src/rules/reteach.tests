import ./helpers { marked_with, mistake, strength }

const bank = [mistake(1, 1, 1, 3), mistake(2, 1, 1, 3), strength(3, 1, 1, 3)]

fn common(marks: [List<Int>], threshold: Threshold) -> List<(Int, Int)> {
  found = problems(bank, marks.map(it => marked_with(it)), threshold)
  found.map(problem => (Int(problem.comment.id), Int(problem.students)))
}

test "students are counted, and not marks, and praise isn't a problem" {
  expect common([[1, 1, 1, 1, 3], [2, 3], [2, 3]], :quarter) == [(2, 2)]
}

test "exactly the threshold is enough, and the most widespread comes first" {
  marks: List<List<Int>> = [[1], [1], [2], [2], [2], [3]]
  expect common(marks, :third) == [(2, 3), (1, 2)]
  expect common(marks, :half) == [(2, 3)]
  expect common(marks + [[3]], :third) == [(2, 3)]
}

test "essays that are still waiting don't water a problem down, but clean ones do" {
  waiting = [marked_with([1]), marked_with([1])] + [marked_with([])].repeat(28)
  expect problems(bank, waiting, :half).size == 1
  expect problems(bank, waiting.map(essay => Essay { ..essay, is_done: true }), :half).is_empty()
}

expect common([], :third).is_empty() and common([[1]], :third).is_empty()

// The claims take each share from the same table as the code, so they can't tell if it's wrong.
test "each share is the one that its label says" {
  expect Threshold.all.map(share => "{share.label}: {students_needed(30, share)}")
    == ["a quarter: 8", "a third: 10", "half: 15"]
}
