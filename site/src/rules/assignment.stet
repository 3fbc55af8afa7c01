// Everything that the teacher has entered, and what always holds of it. No grade is kept here.
// Grades are always worked out from the marks and the bank, so they can't go stale.
import json { Json }
import ./drafts { Counting }
import ./essay { Essay, EssayId, Mark, MarkId, StudentId }
import ./grading { Grade }
import ./points { Points }
import ./reteach { Threshold }
import ./rubric { Category, CategoryId, Comment, CommentId }
import ./scoring

part assignment/questions, assignment/bank_changes, assignment/essay_changes, proofs/assignment

pub table Refusal | message: Str {
  gone            | "That has been deleted, perhaps in another tab."
  outdated        | "Another tab has changed that, so this wasn't saved. Start your edit again."
  repeated        | "That comment is already there, so it wasn't added again."
  last_category   | "A rubric needs at least one category."
  has_comments    | "Move this category's comments, or delete them, before you delete it."
  unfinished      | "That student's newest draft isn't done, so it can't have a revision yet."
  has_revision    | "Only a student's newest draft can be deleted."
  praise          | "That comment is praise now, so it can't be flagged as serious."
}

pub type Assignment {
  pub title: Text,
  pub reteach_at: Threshold = :third,
  pub counting: Counting = :latest,
  pub readonly categories: List<Category>,
  pub readonly bank: List<Comment> = [],
  // Every draft of every student, in the order that they were added.
  pub readonly essays: List<Essay> = [],
  next_id: Int,
  // This is new whenever one assignment takes another's place, so that every tab can tell that from
  // an edit. An id means the same student only under the same stamp.
  pub stamp: Text? = none,
}
  claim not @categories.is_empty()
  // No student is charged twice for one slip.
  claim every essay in @essays { essay.has_no_repeats() }
  // Every comment is tied to a category and every mark to a comment, so no mark goes uncounted.
  // allow(slow-guard): A rubric has only a few categories.
  claim every comment in @bank { @categories.any(category => category.id == comment.category) }
  // allow(slow-guard): A bank has some dozens of comments.
  claim every essay in @essays {
    every mark in essay.marks { @bank.any(comment => comment.id == mark.comment) }
  }
  // Every revision comes after its student's first draft, and has the same name on it.
  // allow(slow-guard): A class has some dozens of students.
  claim every at, essay in @essays {
    not essay.is_revision() or any earlier in 0..at { is_first_draft_of(essay, @essays[earlier]) }
  }
  // Nothing shares an id, so no mark is counted twice.
  claim are_issued(@categories.map(category => Int(category.id)), @next_id)
  claim are_issued(@bank.map(comment => Int(comment.id)), @next_id)
  claim are_issued(@essays.map(essay => Int(essay.id)), @next_id)
  // No method gives out a deleted essay's id again. Undo or a backup can, as it swaps in a whole
  // assignment.
  claim every method { @next_id >= old @next_id }

pub Assignment is Json

// This doesn't use `all_distinct`, since a claim that calls that isn't checked when a file is read.
fn are_issued(ids: [Int], next_id: Int) -> Bool {
  every i, id in ids {
    id < next_id and every j in 0..i { ids[j] != id }
  }
}

fn is_first_draft_of(revision: Essay, first: Essay) -> Bool {
  not first.is_revision()
    and first.author() == revision.author()
    and first.student == revision.student
}

// The first category keeps its id. Anything that's added later is given a new one.
pub fn Assignment.new(title: Str, first: Category) -> Assignment {
  Assignment { title, categories: [first], next_id: Int(first.id) + 1 }
}

// The next assignment has the same rubric and bank, and no essays.
pub fn Assignment.successor(self, title: Str) -> Assignment {
  claim result.categories == @categories
    and result.bank == @bank
    and result.reteach_at == @reteach_at
    and result.counting == @counting
  claim result.title == title and result.essays.is_empty()
  claim result.next_id >= @next_id

  Assignment { ..self, title, essays: [] }
}

// The stamp isn't part of her work, so a backup leaves it out.
pub fn Assignment.unstamped(self) -> Assignment { Assignment { ..self, stamp: none } }
