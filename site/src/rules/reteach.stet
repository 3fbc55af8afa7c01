// Finds the mistakes that enough students made to be worth a lesson.
import json { Json }
import ./essay { Essay }
import ./rubric { Comment }

pub table Threshold | one_in: u8 | label: Str {
  quarter           | 4          | "a quarter"
  third             | 3          | "a third"
  half              | 2          | "half"
}

pub Threshold is Json

// A student counts once, however often they made the mistake.
pub data Problem { comment: Comment, students: Size }

// The most widespread problem comes first.
pub fn problems(bank: [Comment], essays: [Essay], threshold: Threshold) -> List<Problem> {
  proved require bank.all_distinct(comment => comment.id)

  // No student counts twice, for two of their drafts.
  proved require essays.all_distinct(essay => essay.author())
  claim result.all_distinct(problem => problem.comment.id)
  claim every problem in result {
    bank.has(problem.comment) and problem.students == students_with(problem.comment, essays)
  }

  claim every comment in bank {
    students = students_with(comment, essays)
    read_count = essays.count(essay => essay.is_done or essay.marks.size > 0)
    is_common = students >= 2 and students * threshold.one_in >= read_count
    result.any(problem => problem.comment == comment) == (comment.kind == :mistake and is_common)
  }

  claim every i in 1..result.size { result[i - 1].students >= result[i].students }

  needed = students_needed(essays.count(essay => essay.is_read()), threshold)
  var found = List<Problem>()
  for comment in bank {
    students = essays.count(essay => essay.uses(comment.id) > 0)
    if comment.kind == :mistake and students >= needed { found.push(Problem { comment, students }) }
  }

  found.sort_by(problem => -problem.students)
  found
}

spec fn students_with(comment: Comment, essays: [Essay]) -> Int {
  essays.count(essay => essay.marks.any(mark => mark.comment == comment.id))
}

// One student's problem is never the class's, however few essays have been marked.
pub fn students_needed(read_count: Size, threshold: Threshold) -> Int {
  claim every students: Size {
    (students >= result) == (students >= 2 and students * threshold.one_in >= read_count)
  }

  max(read_count.ceil_div(threshold.one_in), 2)
}
