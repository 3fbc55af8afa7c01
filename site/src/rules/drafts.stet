// Picks out one of a student's drafts, such as the one that gives their grade.
import json { Json }
import ./assignment { Assignment }
import ./essay { Essay, StudentId }
import ./scoring

part proofs/drafts

pub table Counting | label: Str {
  latest           | "Latest finished draft"
  best             | "Best finished draft"
}

pub Counting is Json

// The first draft is number 1.
pub fn number(class: Assignment, essay: Essay) -> Int {
  at = class.drafts_by(essay.author()).find_where(draft => draft.id == essay.id)
  (at else panic("the essay is in the class")) + 1
}

// The same student's draft that came just before this one.
pub fn previous(class: Assignment, essay: Essay) -> Essay? {
  spec theirs = class.drafts_by(essay.author())
  claim every at, draft in theirs {
    draft.id != essay.id or result == if at == 0 { none } else { some(theirs[at - 1]) }
  }

  class.drafts_by(essay.author()).get(number(class, essay) - 2)
}

pub fn has_several(class: Assignment, student: StudentId) -> Bool {
  class.essays.any(essay => essay.revised_by == student)
}

// Gives "draft 2", or just "essay" if the student has only one.
pub fn noun(class: Assignment, essay: Essay) -> Text {
  if has_several(class, essay.author()) { "draft {number(class, essay)}" } else { "essay" }
}

pub fn has_revisions(class: Assignment) -> Bool { class.essays.any(essay => essay.is_revision()) }

pub fn first_beside(class: Assignment, essay: Essay) -> Essay { class.drafts_by(essay.author())[0] }

// The drafts that give the students their grades, in the stack's order.
pub fn counted(class: Assignment) -> List<Essay> {
  claim result.size == class.first_drafts().size
  claim every i, first in class.first_drafts() { counts_for(first, result[i], class) }

  // Each student counts once, and never by a revision that isn't finished.
  claim result.all_distinct(draft => draft.author())
  claim every essay in class.essays { result.any(draft => draft.author() == essay.author()) }
  claim every draft in result { draft.is_done or not draft.is_revision() }

  class.first_drafts().map(first => counted_for(class, first))
}

// The draft that counts for this essay's student.
pub fn counted_beside(class: Assignment, essay: Essay) -> Essay {
  counted_for(class, first_beside(class, essay))
}

fn counted_for(class: Assignment, first: Essay) -> Essay {
  claim counts_for(first, result, class)
  claim result.author() == first.author() and (result.is_done or result == first)

  done = finished(class, first.author())
  if class.counting == :latest or done.size < 2 { return done.last() else first }

  // max_by takes the first of a tie.
  done.reversed().max_by(draft => class.grade(draft).earned().units) else panic("there are several")
}

// It's the latest finished draft, or the best with a tie going to the later, or else the first.
spec fn counts_for(first: Essay, draft: Essay, class: Assignment) -> Bool {
  done = class.essays.filter(essay => essay.author() == first.author() and essay.is_done)
  if done.is_empty() { return draft == first }
  if class.counting == :latest { return draft == done[done.size - 1] }
  any at in 0..done.size {
    draft == done[at]
      and every earlier in 0..at { due(class, done[earlier]) <= due(class, draft) }
      and every later in at + 1..done.size { due(class, done[later]) < due(class, draft) }
  }
}

spec fn due(class: Assignment, essay: Essay) -> Int {
  class.categories.sum(category => scoring.due(category, class.bank, essay))
}

// Those of the students who have one, in the stack's order.
pub fn latest_finished(class: Assignment) -> List<Essay> {
  class.first_drafts().filter_map(first => finished(class, first.author()).last())
}

fn finished(class: Assignment, student: StudentId) -> List<Essay> {
  class.essays.filter(essay => essay.author() == student and essay.is_done)
}
