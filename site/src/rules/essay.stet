import json { Json }
import ./rubric { CommentId }

pub type EssayId = distinct Int
pub type MarkId = distinct Int

// A stretch of an essay's text, as offsets in bytes.
pub data Passage is Json { start: Size, end: Size } where start < end

// One use of a bank comment. It names the comment and holds none of its points, which is why a
// change to the bank reaches every essay. A mark with no passage is about the whole essay.
pub data Mark is Json { key id: MarkId, comment: CommentId, passage: Passage?, note: Text = "" }

pub data Essay is Json {
  key id: EssayId,
  student: Text,
  text: Text,
  marks: List<Mark> = [],
  closing_note: Text = "",
  is_done: Bool = false,
}

pub fn Essay.uses(self, comment: CommentId) -> Int { @marks.count(mark => mark.comment == comment) }
