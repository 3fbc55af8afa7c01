// Everything that the teacher has entered, and each way to change it. No grade is kept here. Grades
// are always worked out from the marks and the bank, so they can't go stale.
import json { Json }
import ./drafts { Counting }
import ./essay { Essay, EssayId, Mark, MarkId, StudentId }
import ./grading { Grade }
import ./points { Points }
import ./reteach { Threshold }
import ./rubric { Category, CategoryId, Comment, CommentId }
import ./scoring

part proofs/assignment

pub table Refusal | message: Str {
  gone            | "That has been deleted, perhaps in another tab."
  outdated        | "Another tab has changed that, so this wasn't saved. Start your edit again."
  repeated        | "That comment is already there, so it wasn't added again."
  last_category   | "A rubric needs at least one category."
  has_comments    | "Move this category's comments, or delete them, before you delete it."
  unfinished      | "That student's newest draft isn't done, so it can't have a revision yet."
  has_revision    | "Only a student's newest draft can be deleted."
  praise          | "That comment is praise now, so it can't be flagged as serious."
}

pub type Assignment {
  pub title: Text,
  pub reteach_at: Threshold = :third,
  pub counting: Counting = :latest,
  pub readonly categories: List<Category>,
  pub readonly bank: List<Comment> = [],
  // Every draft of every student, in the order that they were added.
  pub readonly essays: List<Essay> = [],
  next_id: Int,
  // This is new whenever one assignment takes another's place, so that every tab can tell that from
  // an edit. An id means the same student only under the same stamp.
  pub stamp: Text? = none,
}
  claim not @categories.is_empty()
  // No student is charged twice for one slip.
  claim every essay in @essays { essay.has_no_repeats() }
  // Every comment is tied to a category and every mark to a comment, so no mark goes uncounted.
  // allow(slow-guard): A rubric has only a few categories.
  claim every comment in @bank { @categories.any(category => category.id == comment.category) }
  // allow(slow-guard): A bank has some dozens of comments.
  claim every essay in @essays {
    every mark in essay.marks { @bank.any(comment => comment.id == mark.comment) }
  }
  // Every revision comes after its student's first draft, and has the same name on it.
  // allow(slow-guard): A class has some dozens of students.
  claim every at, essay in @essays {
    not essay.is_revision() or any earlier in 0..at { is_first_draft_of(essay, @essays[earlier]) }
  }
  // Nothing shares an id, so no mark is counted twice.
  claim are_issued(@categories.map(category => Int(category.id)), @next_id)
  claim are_issued(@bank.map(comment => Int(comment.id)), @next_id)
  claim are_issued(@essays.map(essay => Int(essay.id)), @next_id)
  // No method gives out a deleted essay's id again. Undo or a backup can, as it swaps in a whole
  // assignment.
  claim every method { @next_id >= old @next_id }

pub Assignment is Json

// This doesn't use `all_distinct`, since a claim that calls that isn't checked when a file is read.
fn are_issued(ids: [Int], next_id: Int) -> Bool {
  every i, id in ids {
    id < next_id and every j in 0..i { ids[j] != id }
  }
}

fn is_first_draft_of(revision: Essay, first: Essay) -> Bool {
  not first.is_revision()
    and first.author() == revision.author()
    and first.student == revision.student
}

// The first category keeps its id. Anything that's added later is given a new one.
pub fn Assignment.new(title: Str, first: Category) -> Assignment {
  Assignment { title, categories: [first], next_id: Int(first.id) + 1 }
}

// The next assignment has the same rubric and bank, and no essays.
pub fn Assignment.successor(self, title: Str) -> Assignment {
  claim result.categories == @categories
    and result.bank == @bank
    and result.reteach_at == @reteach_at
    and result.counting == @counting
  claim result.title == title and result.essays.is_empty()
  claim result.next_id >= @next_id

  Assignment { ..self, title, essays: [] }
}

// The stamp isn't part of her work, so a backup leaves it out.
pub fn Assignment.unstamped(self) -> Assignment { Assignment { ..self, stamp: none } }

pub fn Assignment.category(self, id: CategoryId) -> Category? {
  claim every category in @categories { category.id != id or result == category }
  claim if result is some(found) { found.id == id and @categories.has(found) }

  @categories.first_where(category => category.id == id)
}

pub fn Assignment.category_of(self, comment: Comment) -> Category {
  @category(comment.category) else panic("every comment's category is in the rubric")
}

pub fn Assignment.comment(self, id: CommentId) -> Comment? {
  claim every comment in @bank { comment.id != id or result == comment }
  claim if result is some(found) { found.id == id and @bank.has(found) }

  @bank.first_where(comment => comment.id == id)
}

pub fn Assignment.essay(self, id: EssayId) -> Essay? {
  claim every essay in @essays { essay.id != id or result == essay }
  claim if result is some(found) { found.id == id and @essays.has(found) }

  @essays.first_where(essay => essay.id == id)
}

pub fn Assignment.worth(self) -> Points {
  claim result.units == @categories.sum(category => category.worth.units)
  claim result > 0

  @categories.sum(category => category.worth)
}

// The screens get every grade from here, so these claims are about what a student is given.
pub fn Assignment.grade(self, essay: Essay) -> Grade {
  claim result.scores == @categories.map(category => scoring.score(category, @bank, essay))

  claim result.is_fair_to(essay, @bank)
  claim every comment in @bank { essay.uses(comment.id) == 0 or result.lists(comment) }

  // Over the whole grade, no mistake takes more than its cap.
  claim every comment in @bank {
    scoring.cost_of(comment.id, result.mistakes()) <= comment.effect.cap.units
  } by {
    grading.no_cap_is_passed(result, essay, @bank, comment)
  }

  // The total is what the rubric and the bank say now, and the listed costs account for all of it.
  spec lost = scoring.hundredths(result.mistakes()) - scoring.hundredths(result.praise())
  claim result.earned().units == @categories.sum(category => scoring.due(category, @bank, essay))
  claim result.earned().units == @worth().units - lost
  claim 0 <= result.earned() <= @worth()
  claim if essay.marks.is_empty() { result.earned() == @worth() }

  graded = grading.grade(@categories, @bank, essay)
  proof grading.scores_add_up(graded.scores)
  prove graded.scores.sum(score => score.category.worth.units)
    == @categories.sum(category => category.worth.units)
  graded
}

// An essay that hasn't been read has no total.
pub fn Assignment.total(self, essay: Essay) -> Points? {
  claim (result is none) == (not essay.is_done and essay.marks.is_empty())
  claim if result is some(earned) {
    earned.units == @categories.sum(category => scoring.due(category, @bank, essay))
  }

  if essay.is_started() { @grade(essay).earned() } else { none }
}

pub fn Assignment.add_category(edit self, category: Category) -> ignorable CategoryId {
  claim identical(self, Assignment { ..old self, categories: @categories, next_id: @next_id })
  claim @categories == old @categories + [Category { ..category, id: result }]

  id = CategoryId(@next_id)
  @categories.push(Category { ..category, id })
  @next_id += 1
  id
}

// `seen` is the version that was edited. A newer one is never written over.
pub fn Assignment.change_category(edit self, seen: Category, changed: Category) {
  claim succeeds == (old @category(changed.id) == seen)
  claim identical(self, Assignment { ..old self, categories: @categories })
  claim if fails { identical(self, old self) }
  claim if succeeds {
    @categories == (old @categories).map(it => if it.id == changed.id { changed } else { it })
  }

  at = @categories.find_where(category => category.id == changed.id) else fail Refusal.gone
  if @categories[at] != seen { fail Refusal.outdated }
  @categories[at] = changed
}

pub fn Assignment.remove_category(edit self, id: CategoryId) {
  spec is_needed = old @categories.size == 1 or (old @bank).any(comment => comment.category == id)
  claim fails == (old @category(id) is none or is_needed)
  claim identical(self, Assignment { ..old self, categories: @categories })
  claim if fails { identical(self, old self) }
  claim if succeeds {
    @categories == (old @categories).filter(category => category.id != id)
  }

  at = @categories.find_where(category => category.id == id) else fail Refusal.gone
  if @categories.size == 1 { fail Refusal.last_category }
  if @bank.any(comment => comment.category == id) { fail Refusal.has_comments }
  proof removing_is_filtering(@categories, at, category => category.id != id)
  _ = @categories.remove(at)
}

pub fn Assignment.add_comment(edit self, comment: Comment) -> ignorable CommentId {
  claim fails == (old @category(comment.category) is none)
  claim identical(self, Assignment { ..old self, bank: @bank, next_id: @next_id })
  claim if fails { identical(self, old self) }
  claim if succeeds { @bank == old @bank + [Comment { ..comment, id: result }] }

  if not @categories.any(category => category.id == comment.category) { fail Refusal.gone }
  id = CommentId(@next_id)
  @bank.push(Comment { ..comment, id })
  @next_id += 1
  id
}

// `seen` is the version that was edited. A newer one is never written over.
pub fn Assignment.change_comment(edit self, seen: Comment, changed: Comment) {
  claim succeeds == (old @comment(changed.id) == seen and @category(changed.category) is not none)
  claim identical(self, Assignment { ..old self, bank: @bank })
  claim if fails { identical(self, old self) }
  claim if succeeds {
    @bank == (old @bank).map(comment => if comment.id == changed.id { changed } else { comment })
  }

  at = @bank.find_where(comment => comment.id == changed.id) else fail Refusal.gone
  if @bank[at] != seen { fail Refusal.outdated }
  if not @categories.any(category => category.id == changed.category) { fail Refusal.gone }
  @bank[at] = changed
}

pub fn Assignment.remove_comment(edit self, id: CommentId) {
  claim fails == (old @comment(id) is none)
  claim identical(self, Assignment { ..old self, bank: @bank, essays: @essays })
  claim if fails { identical(self, old self) }
  claim @bank == (old @bank).filter(comment => comment.id != id)

  // Its marks go too, and every other mark stays.
  claim @essays.size == old @essays.size
  claim if succeeds {
    every i, was in old @essays {
      now = @essays[i]
      now == Essay { ..was, marks: now.marks }
        and now.marks == was.marks.filter(mark => mark.comment != id)
    }
  }

  at = @bank.find_where(comment => comment.id == id) else fail Refusal.gone
  for edit essay in @essays { essay.marks.retain(mark => mark.comment != id) }
  proof removing_is_filtering(@bank, at, comment => comment.id != id)
  _ = @bank.remove(at)
}

pub fn Assignment.add_essay(edit self, student: Str, text: Str) -> ignorable EssayId {
  claim identical(self, Assignment { ..old self, essays: @essays, next_id: @next_id })
  claim @essays == old @essays + [Essay { id: result, student, text, marks: [], is_done: false }]
  claim Int(result) >= old @next_id

  id = EssayId(@next_id)
  @essays.push(Essay { id, student, text })
  @next_id += 1
  id
}

pub fn Assignment.add_revision(edit self, student: StudentId, text: Str) -> ignorable EssayId {
  claim succeeds == (drafts.newest_of(old self, student) is some(newest) and newest.is_done)
  claim identical(self, Assignment { ..old self, essays: @essays, next_id: @next_id })
  claim if fails { identical(self, old self) }
  claim if succeeds and drafts.newest_of(old self, student) is some(newest) {
    blank = Essay { id: result, student: newest.student, text, marks: [], closing_note: "" }
    @essays == old @essays + [Essay { ..blank, is_done: false, revised_by: student }]
  }

  claim if succeeds { Int(result) >= old @next_id }

  newest = drafts.newest_of(self, student) else fail Refusal.gone
  if not newest.is_done { fail Refusal.unfinished }
  id = EssayId(@next_id)
  @essays.push(Essay { id, student: newest.student, text, revised_by: student })
  @next_id += 1
  id
}

pub fn Assignment.remove_essay(edit self, id: EssayId) {
  claim succeeds == (old @essay(id) is some(was) and drafts.is_newest(old self, was))
  claim identical(self, Assignment { ..old self, essays: @essays })
  claim if fails { identical(self, old self) }
  claim if succeeds { @essays == (old @essays).filter(essay => essay.id != id) }

  at = @position(id)
  if not drafts.is_newest(self, @essays[at]) { fail Refusal.has_revision }
  proof removing_is_filtering(@essays, at, essay => essay.id != id)
  _ = @essays.remove(at)
}

pub fn Assignment.rename_student(edit self, id: EssayId, student: Str) {
  claim fails == (old @essay(id) is none)
  claim identical(self, Assignment { ..old self, essays: @essays })
  claim if fails { identical(self, old self) }

  // All of that student's drafts get the name, and nobody else's does.
  claim @essays.size == old @essays.size
  claim if old @essay(id) is some(named) {
    every i, was in old @essays {
      @essays[i] == if was.author() == named.author() { Essay { ..was, student } } else { was }
    }
  }

  author = @essays[@position(id)].author()
  for edit essay in @essays {
    if essay.author() == author { essay.student = student }
  }
}

pub fn Assignment.set_closing_note(edit self, id: EssayId, note: Str) {
  claim fails == (old @essay(id) is none)
  claim only_essay_differs(id, old self, self)
  claim if old @essay(id) is some(was) { @essay(id) == Essay { ..was, closing_note: note } }

  @essays[@position(id)].closing_note = note
}

pub fn Assignment.set_done(edit self, id: EssayId, is_done: Bool) {
  claim fails == (old @essay(id) is none)
  claim only_essay_differs(id, old self, self)
  claim if old @essay(id) is some(was) { @essay(id) == Essay { ..was, is_done } }

  @essays[@position(id)].is_done = is_done
}

pub fn Assignment.add_mark(edit self, id: EssayId, mark: Mark) {
  spec is_repeat = (old self).marks_on(id).any(earlier => earlier.repeats(mark))
  claim fails == (old @essay(id) is none or old @comment(mark.comment) is none or is_repeat)
  claim only_marks_differ(id, old self, self)
  claim if fails { identical(self, old self) }
  claim if succeeds { @marks_on(id) == (old self).marks_on(id) + [mark] }

  at = @position(id)
  if not @bank.any(comment => comment.id == mark.comment) { fail Refusal.gone }
  if @essays[at].marks.any(earlier => earlier.repeats(mark)) { fail Refusal.repeated }
  @essays[at].marks.push(mark)
}

pub fn Assignment.remove_mark(edit self, id: EssayId, removed: MarkId) {
  claim fails == (old @essay(id) is none)
  claim only_marks_differ(id, old self, self)
  claim @marks_on(id) == (old self).marks_on(id).filter(mark => mark.id() != removed)

  @essays[@position(id)].marks.retain(mark => mark.id() != removed)
}

pub fn Assignment.set_mark_note(edit self, id: EssayId, noted: MarkId, note: Str) {
  spec before = (old self).marks_on(id)
  claim succeeds == before.any(mark => mark.id() == noted)
  claim only_marks_differ(id, old self, self)
  claim @marks_on(id)
    == before.map(mark => if mark.id() == noted { Mark { ..mark, note } } else { mark })

  edit marks = @essays[@position(id)].marks
  at = marks.find_where(mark => mark.id() == noted) else fail Refusal.gone
  marks[at].note = note
}

pub fn Assignment.set_mark_flag(edit self, id: EssayId, flagged: MarkId, is_flagged: Bool) {
  spec before = (old self).marks_on(id)
  spec is_praise =
    (old @bank).any(comment => comment.id == flagged.comment and comment.kind == :praise)
  claim succeeds == (before.any(mark => mark.id() == flagged) and not (is_flagged and is_praise))
  claim only_marks_differ(id, old self, self)
  claim if fails { identical(self, old self) }
  claim if succeeds {
    @marks_on(id)
      == before.map(mark => if mark.id() == flagged { Mark { ..mark, is_flagged } } else { mark })
  }

  comment = @comment(flagged.comment) else fail Refusal.gone
  if is_flagged and comment.kind == :praise { fail Refusal.praise }
  edit marks = @essays[@position(id)].marks
  at = marks.find_where(mark => mark.id() == flagged) else fail Refusal.gone
  marks[at].is_flagged = is_flagged
}

// Every other essay is as it was, even that student's other drafts, and so are the bank, the rubric
// and the stack's order.
spec fn only_essay_differs(id: EssayId, before: Assignment, after: Assignment) -> Bool {
  identical(after, Assignment { ..before, essays: after.essays })
    and after.essays.size == before.essays.size
    and every i, was in before.essays { was.id == id or after.essays[i] == was }
}

spec fn only_marks_differ(id: EssayId, before: Assignment, after: Assignment) -> Bool {
  only_essay_differs(id, before, after)
    and every i, now in after.essays { now == Essay { ..before.essays[i], marks: now.marks } }
}

spec fn Assignment.marks_on(self, id: EssayId) -> [Mark] {
  if @essay(id) is some(essay) { essay.marks } else { [] }
}

fn Assignment.position(self, id: EssayId) -> Int {
  @essays.find_where(essay => essay.id == id) else fail Refusal.gone
}

// Once a comment has changed, each essay that uses it is charged for it as it is now, and no essay
// is charged for it as it was.
pub proof fn a_change_regrades(before: Assignment, changed: Comment, at: Size, category: Category) {
  require at < before.essays.size
  claim if with_change(before, changed) is some(after) {
    mistakes = scoring.score(category, after.bank, after.essays[at]).mistakes
    is_charged = changed.kind == :mistake
      and changed.category == category.id
      and before.essays[at].uses(changed.id) > 0
    mistakes.any(group => group.comment == changed) == is_charged
      and mistakes.all(group => group.comment.id != changed.id or group.comment == changed)
  }
}

spec fn with_change(before: Assignment, changed: Comment) -> Assignment? {
  var after = before
  after.change_comment(try before.comment(changed.id), changed) catch _ { return none }
  after
}

// Flagging or unflagging a mark changes no other draft's total.
pub proof fn a_flag_stays_on_its_draft(
  before: Assignment,
  id: EssayId,
  flagged: MarkId,
  is_flagged: Bool,
  at: Size,
) {
  require at < before.essays.size and before.essays[at].id != id
  claim if with_flag(before, id, flagged, is_flagged) is some(after) {
    after.total(after.essays[at]) == before.total(before.essays[at])
  }
}

spec fn with_flag(
  before: Assignment,
  id: EssayId,
  flagged: MarkId,
  is_flagged: Bool,
) -> Assignment? {
  var after = before
  after.set_mark_flag(id, flagged, is_flagged) catch _ { return none }
  after
}
