import ./drawn { DrawnMark, Piece, marked }
import ./essay { Passage }
import ./helpers { category_worth, empty_class, mistake }

const splice = CommentId(2)
const spelling = CommentId(3)
const ada = EssayId(4)
const ben = EssayId(5)

fn mark_at(comment: CommentId, start: Size, end: Size) -> Mark {
  Mark { comment, passage: Passage { start, end } }
}

// Ada has two comma splices, Ben has one and a spelling mistake, and Cy has no marks.
fn marked_class() -> Assignment {
  var class = empty_class()
  class.add_comment(mistake(0, 1, 1, 5))
  class.add_comment(mistake(0, 1, 0.5, 5))
  for student in ["Ada", "Ben", "Cy"] { class.add_essay(student, "One two three.") }
  class.add_mark(ada, mark_at(splice, 0, 3))
  class.add_mark(ada, mark_at(splice, 4, 7))
  class.add_mark(ben, mark_at(splice, 0, 3))
  class.add_mark(ben, mark_at(spelling, 0, 3))
  class
}

fn grades(class: Assignment) -> List<Text> {
  class.essays.map(essay => points.plain(class.grade(essay).earned()))
}

test "changing a comment's points regrades just the essays that use it" {
  var class = marked_class()
  expect grades(class) == ["18", "18.5", "20"]
  class.change_comment(marked_class().bank[0], mistake(Int(splice), 1, 3, 5))
  expect grades(class) == ["15", "16.5", "20"]
}

test "deleting a comment takes its marks away, and no others" {
  var class = marked_class()
  class.remove_comment(splice)
  expect grades(class) == ["20", "19.5", "20"]
  expect class.add_mark(ada, mark_at(splice, 0, 3)) fails Refusal.gone
}

test "a comment can't go on the same words twice" {
  var class = marked_class()
  expect class.add_mark(ada, mark_at(splice, 2, 14)) fails Refusal.repeated
  class.add_mark(ada, mark_at(splice, 7, 14))
  class.add_mark(ada, Mark { comment: splice, passage: none })
  expect class.add_mark(ada, Mark { comment: splice, passage: none }) fails Refusal.repeated
}

test "a flag is on one mark, and can't go on praise or on a mark that has gone" {
  var class = marked_class()
  second = mark_at(splice, 4, 7).id()
  class.set_mark_flag(ada, second, true)
  expect class.essays[0].marks.map(mark => mark.is_flagged) == [false, true]
  expect grades(class) == ["17", "18.5", "20"]
  expect json.try_decode<Assignment>(json.encode(class)) == class
  expect class.set_mark_flag(ben, second, true) fails Refusal.gone
  class.set_mark_flag(ada, second, false)
  expect class == marked_class()

  class.change_comment(marked_class().bank[0], Comment { ..marked_class().bank[0], kind: :praise })
  expect class.set_mark_flag(ada, second, true) fails Refusal.praise
}

test "a category can go only when it's empty and isn't the last" {
  var class = marked_class()
  expect class.remove_category(CategoryId(1)) fails Refusal.last_category
  added = class.add_category(category_worth(0, 5))
  expect class.worth() == 25
  expect class.remove_category(CategoryId(1)) fails Refusal.has_comments
  class.remove_category(added)
  expect class.worth() == 20
}

test "an assignment reads back from JSON" {
  expect json.try_decode<Assignment>(json.encode(marked_class())) == marked_class()
}

test "JSON that breaks a rule isn't read" {
  (sound, broken) = each(
    (`"comment":3`, `"comment":9`),
    (`"category":1`, `"category":9`),
    (`"id":5`, `"id":4`),
    (`"points":0.50`, `"points":-0.50`),
    (`"points":0.50`, `"points":6`),
    (`"worth":20.00`, `"worth":0`),
    (`"start":4`, `"start":1`),
  )
  expect json.try_decode<Assignment>(json.encode(marked_class()).replace(sound, broken)) is none
}

// The proofs about grades take it as given that ids differ, and only the reader checks a file's.
test "JSON in which two comments or two categories share an id isn't read" {
  var class = marked_class()
  (added, taken) = if each(true, false) {
    (Int(class.add_comment(mistake(0, 1, 1, 5))), Int(splice))
  } else {
    (Int(class.add_category(category_worth(0, 5))), 1)
  }

  sound = json.encode(class)
  expect json.try_decode<Assignment>(sound) == class
  expect json.try_decode<Assignment>(sound.replace("\"id\":{added}", "\"id\":{taken}")) is none
}

test "a backup keeps whatever was typed and marked" (
  first: Piece,
  rest: List<Piece>,
  marks: List<DrawnMark>,
  typed: Text,
  threshold: Threshold,
) {
  var class = marked([first] + rest, marks).0
  (class.title, class.reteach_at) = (typed, threshold)
  id = class.add_essay(typed, typed)
  class.set_closing_note(id, typed)
  class.set_done(id, true)
  expect json.try_decode<Assignment>(json.encode(class)) == class
}

// Ada's second draft is done, and her third has just come in.
fn revised_class() -> Assignment {
  var class = marked_class()
  class.set_done(ada, true)
  second = class.add_revision(class.essays[0].author(), "Four five.")
  class.set_closing_note(second, "Better.")
  class.set_done(second, true)
  class.add_revision(class.essays[0].author(), "Six.")
  class
}

test "a revision has its student's name, and nothing else of the draft before" {
  class = revised_class()
  student = class.essays[0].author()
  expect drafts.all_of(class, student).map(it => it.text)
    == ["One two three.", "Four five.", "Six."]
  expect drafts.newest_of(class, student)
    == Essay { id: class.essays[4].id, student: "Ada", text: "Six.", revised_by: student }
  expect drafts.firsts(class).map(it => it.student) == ["Ada", "Ben", "Cy"]
  expect grades(class) == ["18", "18.5", "20", "20", "20"]
}

test "a revision is refused until the newest draft is done" {
  var class = revised_class()
  for first in drafts.firsts(class) {
    expect class.add_revision(first.author(), "Seven.") fails Refusal.unfinished
  }

  expect class.add_revision(StudentId(99), "Seven.") fails Refusal.gone
}

test "only the newest draft can be deleted" {
  var class = revised_class()
  (second, third) = (class.essays[3].id, class.essays[4].id)
  for id in [ada, second] { expect class.remove_essay(id) fails Refusal.has_revision }
  for id in [third, second, ada] { class.remove_essay(id) }
  expect class.essays == marked_class().essays[1..]
}

test "renaming covers all of a student's drafts, and nobody else of that name" {
  var class = revised_class()
  class.rename_student(ben, "Ada")
  class.rename_student(class.essays[each(0, 3, 4)].id, "Ada K.")
  expect class.essays.map(it => it.student) == ["Ada K.", "Ada", "Cy", "Ada K.", "Ada K."]
}

test "a backup keeps the drafts, and isn't read if a revision isn't its student's" {
  sound = json.encode(revised_class())
  expect json.try_decode<Assignment>(sound) == revised_class()

  // These are Ben, Ada's own second draft, and nobody.
  other = each(5, 7, 99)
  expect json.try_decode<Assignment>(sound.replace(`"revised_by":4`, "\"revised_by\":{other}"))
    is none
}
