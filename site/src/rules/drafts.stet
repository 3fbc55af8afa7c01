// Every question about a student's drafts, such as which is the newest and which gives their grade.
// An Assignment itself knows its essays only as one list, by their ids.
import json { Json }
import ./assignment { Assignment }
import ./essay { Essay, EssayId, StudentId }
import ./scoring

part proofs/drafts

pub table Counting | label: Str {
  latest           | "Latest finished draft"
  best             | "Best finished draft"
}

pub Counting is Json

// Each student's first draft, in the stack's order.
pub fn firsts(class: Assignment) -> List<Essay> {
  claim result.all_distinct(first => first.author())
  claim every essay in class.essays { result.any(first => first.author() == essay.author()) }

  class.essays.filter(essay => not essay.is_revision())
}

// The first draft comes first.
pub fn all_of(class: Assignment, student: StudentId) -> List<Essay> {
  class.essays.filter(essay => essay.author() == student)
}

pub fn first_of(class: Assignment, student: StudentId) -> Essay { all_of(class, student)[0] }

pub fn newest_of(class: Assignment, student: StudentId) -> Essay? {
  claim result == all_of(class, student).last()

  class.essays.last_where(essay => essay.author() == student)
}

pub fn is_newest(class: Assignment, essay: Essay) -> Bool {
  newest_of(class, essay.author())?.id == essay.id
}

// Each student's newest draft, in the stack's order.
pub fn stack(class: Assignment) -> List<Essay> {
  firsts(class).map(first => newest_of(class, first.author()) else panic("it's one of the drafts"))
}

// The next essay in the stack that isn't done, going round to the top if need be.
pub fn next_waiting(class: Assignment, after: StudentId? = none) -> EssayId? {
  newest = stack(class)
  start = (newest.find_where(essay => some(essay.author()) == after) else -1) + 1
  newest[start..].first_where(essay => not essay.is_done)?.id
    else newest[..start].first_where(essay => not essay.is_done)?.id
}

// The first draft is number 1.
pub fn number(class: Assignment, essay: Essay) -> Int {
  at = all_of(class, essay.author()).find_where(draft => draft.id == essay.id)
  (at else panic("the essay is in the class")) + 1
}

// The same student's draft that came just before this one.
pub fn previous(class: Assignment, essay: Essay) -> Essay? {
  spec theirs = all_of(class, essay.author())
  claim every at, draft in theirs {
    draft.id != essay.id or result == if at == 0 { none } else { some(theirs[at - 1]) }
  }

  all_of(class, essay.author()).get(number(class, essay) - 2)
}

pub fn has_several(class: Assignment, student: StudentId) -> Bool {
  class.essays.any(essay => essay.revised_by == student)
}

// Gives "draft 2", or just "essay" if the student has only one.
pub fn noun(class: Assignment, essay: Essay) -> Text {
  if has_several(class, essay.author()) { "draft {number(class, essay)}" } else { "essay" }
}

pub fn has_revisions(class: Assignment) -> Bool { class.essays.any(essay => essay.is_revision()) }

// The drafts that give the students their grades, in the stack's order.
pub fn counted(class: Assignment) -> List<Essay> {
  claim result.size == firsts(class).size
  claim every i, first in firsts(class) { counts_for(first, result[i], class) }

  // Each student counts once, and never by a revision that isn't finished.
  claim result.all_distinct(draft => draft.author())
  claim every essay in class.essays { result.any(draft => draft.author() == essay.author()) }
  claim every draft in result { draft.is_done or not draft.is_revision() }

  firsts(class).map(first => pick_counted(class, first))
}

pub fn counted_of(class: Assignment, student: StudentId) -> Essay {
  pick_counted(class, first_of(class, student))
}

fn pick_counted(class: Assignment, first: Essay) -> Essay {
  claim counts_for(first, result, class)
  claim result.author() == first.author() and (result.is_done or result == first)

  done = finished(class, first.author())
  if class.counting == :latest or done.size < 2 { return done.last() else first }

  // max_by takes the first of a tie.
  done.reversed().max_by(draft => class.grade(draft).earned().units) else panic("there are several")
}

// It's the latest finished draft, or the best with a tie going to the later, or else the first.
spec fn counts_for(first: Essay, draft: Essay, class: Assignment) -> Bool {
  done = class.essays.filter(essay => essay.author() == first.author() and essay.is_done)
  if done.is_empty() { return draft == first }
  if class.counting == :latest { return draft == done[done.size - 1] }
  any at in 0..done.size {
    draft == done[at]
      and every earlier in 0..at { due(class, done[earlier]) <= due(class, draft) }
      and every later in at + 1..done.size { due(class, done[later]) < due(class, draft) }
  }
}

spec fn due(class: Assignment, essay: Essay) -> Int {
  class.categories.sum(category => scoring.due(category, class.bank, essay))
}

// Those of the students who have one, in the stack's order.
pub fn latest_finished(class: Assignment) -> List<Essay> {
  firsts(class).filter_map(first => finished(class, first.author()).last())
}

fn finished(class: Assignment, student: StudentId) -> List<Essay> {
  class.essays.filter(essay => essay.author() == student and essay.is_done)
}
