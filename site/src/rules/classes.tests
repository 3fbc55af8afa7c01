// Small marked classes, which the tests of the text copy and of the CSV share.
import ./assignment { Assignment }
import ./essay { Mark, Passage }
import ./helpers { empty_class, mistake, strength }
import ./rubric { Comment }

// Ada has four kinds of mistake and some praise. Ben has a mark and a note of his own.
pub fn marked_class() -> Assignment {
  var class = empty_class()
  splice = class.add_comment(Comment { ..mistake(0, 1, 2, 3), title: "Splice", advice: "Stop." })
  vague = class.add_comment(Comment { ..mistake(0, 1, 0.5, 3), title: "Vague" })
  thesis = class.add_comment(Comment { ..mistake(0, 1, 4, 4), title: "Thesis" })
  source = class.add_comment(Comment { ..mistake(0, 1, 1, 3), title: "Source" })
  vivid = class.add_comment(Comment { ..strength(0, 1, 1, 1), title: "Vivid" })

  ada = class.add_essay("Ada", "One two six.\nTen men.")
  for (comment, start, end) in [
    (splice, 13, 16),
    (vague, 4, 7),
    (splice, 0, 7),
    (source, 8, 16),
    (vivid, 17, 21),
  ] {
    class.add_mark(ada, Mark { comment, passage: Passage { start, end } })
  }

  class.add_mark(ada, Mark { comment: thesis, passage: none, note: "Which side?" })
  ben = class.add_essay("Okri, \"Ben\"", "Other words.")
  class.add_mark(ben, Mark { comment: vague, passage: none, note: "For Ben." })
  class.set_closing_note(ben, "See me.")
  class
}

// Ada's first draft has been reopened, and has no marks.
pub fn with_unread_first_draft(is_second_done: Bool) -> Assignment {
  var class = empty_class()
  splice = class.add_comment(Comment { ..mistake(0, 1, 2, 3), title: "Splice" })
  first = class.add_essay("Ada", "One.")
  class.set_done(first, true)
  second = class.add_revision(class.essays[0].author(), "Two.")
  class.add_mark(second, Mark { comment: splice, passage: none })
  class.set_done(second, is_second_done)
  class.set_done(first, false)
  class
}
