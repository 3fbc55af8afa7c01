// One draft of a student's essay, and the marks on it.
import json { Json }
import ./rubric { Comment, CommentId }

pub type EssayId = distinct Int

// Two students may have the same name, so each is known by the id of their first draft.
pub type StudentId = distinct Int

// A stretch of an essay's text, as offsets in bytes.
pub data Passage is Json { start: Size, end: Size } where start < end

pub fn Passage.overlaps(self, other: Passage) -> Bool {
  claim result == (max(@start, other.start) < min(@end, other.end))

  @start < other.end and other.start < @end
}

// One use of a bank comment. It names the comment and holds none of its points, which is why a
// change to the bank reaches every essay. A mark with no passage is about the whole essay.
pub data Mark is Json {
  comment: CommentId,
  passage: Passage?,
  note: Text = "",
  is_flagged: Bool = false,
}

// A flag stays on a mark whose comment is turned into praise, but does nothing while it's praise.
pub fn Mark.is_serious_use_of(self, comment: Comment) -> Bool {
  @comment == comment.id and @is_flagged and comment.kind == :mistake
}

// No two marks on an essay have both the same comment and the same passage.
pub data MarkId { comment: CommentId, passage: Passage? }

pub fn Mark.id(self) -> MarkId { MarkId { comment: @comment, passage: @passage } }

pub proof fn an_id_names_one_mark(a: Mark, b: Mark) {
  claim (a.id() == b.id()) == (a.comment == b.comment and a.passage == b.passage)
}

// Whether the two would charge a student twice for one slip.
pub fn Mark.repeats(self, other: Mark) -> Bool {
  claim if result {
    @comment == other.comment and (@passage is none) == (other.passage is none)
  }

  claim if @id() == other.id() { result }
  claim if @comment == other.comment and @passage is some(a) and other.passage is some(b) {
    result == (max(a.start, b.start) < min(a.end, b.end))
  }

  is_same_place = match (@passage, other.passage) {
    (some(ours), some(theirs)) => ours.overlaps(theirs)
    (none, none) => true
    else => false
  }

  @comment == other.comment and is_same_place
}

pub data Essay is Json {
  key id: EssayId,
  student: Text,
  text: Text,
  marks: List<Mark> = [],
  closing_note: Text = "",
  is_done: Bool = false,
  // This is none for a first draft.
  revised_by: StudentId? = none,
}

pub fn Essay.is_revision(self) -> Bool { @revised_by is not none }

pub fn Essay.author(self) -> StudentId { @revised_by else StudentId(Int(@id)) }

pub fn Essay.has_no_repeats(self) -> Bool {
  every later, mark in @marks {
    every earlier in 0..later { not @marks[earlier].repeats(mark) }
  }
}

pub fn Essay.uses(self, comment: CommentId) -> Int {
  claim (result > 0) == @marks.any(mark => mark.comment == comment)

  @marks.count(mark => mark.comment == comment)
}

pub fn Essay.serious_uses(self, comment: Comment) -> Int {
  @marks.count(mark => mark.is_serious_use_of(comment))
}

// An essay that hasn't been read would have full points, so it's given no grade.
pub fn Essay.is_read(self) -> Bool { @is_done or not @marks.is_empty() }

// A student's copy takes one of these, so it can't give a grade to an essay that hasn't been read.
pub type ReadEssay = Essay where it.is_done or it.marks.size > 0

pub fn Essay.status(self) -> Text {
  if @is_done { "Done" } else if @is_read() { "In progress" } else { "Waiting" }
}
