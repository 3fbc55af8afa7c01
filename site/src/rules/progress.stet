// Says how a revision did on the priorities of the draft before it.
import ./assignment { Assignment }
import ./essay { Essay }
import ./rubric { Comment }

pub table Verdict | label: Str {
  fixed           | "Fixed"
  better          | "Better"
  still_to_fix    | "Still to fix"
}

// It goes by marks and not by points, since a cap can hide progress.
pub data Outcome { comment: Comment, marks_then: Int, marks_now: Int, verdict: Verdict? }

pub fn since(class: Assignment, earlier: Essay, revision: Essay) -> List<Outcome> {
  claim result.map(outcome => outcome.comment)
    == class.grade(earlier).priorities.map(group => group.comment)
  claim every outcome in result {
    outcome.marks_then == earlier.marks.count(mark => mark.comment == outcome.comment.id)
      and outcome.marks_now == revision.marks.count(mark => mark.comment == outcome.comment.id)
  }

  claim every outcome in result {
    match outcome.verdict {
      none => not revision.is_done
      some(:fixed) => outcome.marks_now == 0
      some(:better) => 0 < outcome.marks_now < outcome.marks_then
      some(:still_to_fix) => outcome.marks_now > 0 and outcome.marks_now >= outcome.marks_then
    }
  }

  // Nobody is given a verdict before she has finished, or told that a marked mistake is fixed.
  claim revision.is_done or result.all(outcome => outcome.verdict is none)
  claim every mark in revision.marks {
    result.all(outcome => outcome.comment.id != mark.comment or outcome.verdict != :fixed)
  }

  class.grade(earlier).priorities.map(group => {
    (marks_then, marks_now) = (earlier.uses(group.comment.id), revision.uses(group.comment.id))
    verdict = if revision.is_done { some(judge(marks_then, marks_now)) } else { none }
    Outcome { comment: group.comment, marks_then, marks_now, verdict }
  })
}

fn judge(marks_then: Int, marks_now: Int) -> Verdict {
  if marks_now == 0 { :fixed } else if marks_now < marks_then { :better } else { :still_to_fix }
}

// Gives, for example, "5 marks then, 3 now".
pub fn Outcome.counts(self) -> Text {
  "{@marks_then.with_noun("mark", "marks")} then, {@marks_now} now"
}
