// A made-up class that's partly marked, for trying the page out. In sample.txt, a mark is written
// as [the passage|the comment's title].
import ../rules/assignment { Assignment }
import ../rules/essay { Essay, Mark, Passage }
import ../rules/intake { Submission }
import ./starter

const source: [u8] = embed "sample.txt"

const closing_notes: List<Text> = [
  "Your opening image is the best in the class, Maya. Tame those commas and this is ready for the school board.",
  "You've noticed real problems, Daniel. Now pick a side.",
  "Running your own survey was a wonderful idea.",
  "Your voice comes through, Tyler. Let's find some sources together on Tuesday.",
]

pub const class = build() catch _ { panic("the sample's marks are all allowed") }

pub fn includes(essay: Essay) -> Bool { class.essays.any(it => it.text == essay.text) }

fn build() -> Assignment {
  var built = starter.blank
  built.title = "Should school start later?"
  for submission in intake.split(source.utf8_lossy()) { add_marked(edit built, submission) }
  for at, note in closing_notes {
    id = built.essays[at].id
    built.set_closing_note(id, note)
    built.set_done(id, true)
  }

  built
}

fn add_marked(edit built: Assignment, submission: Submission) {
  var text = "", marks = List<Mark>()
  for part in submission.text.split(']') {
    (plain, marked) = part.cut('[')
    text.add(plain)
    (quote, some(title)) = (marked else "").cut('|') else continue
    comment = built.bank.first_where(it => it.title == title) else panic("it's in the starter bank")
    passage = Passage { start: text.size, end: text.size + quote.size }
    marks.push(Mark { comment: comment.id, passage })
    text.add(quote)
  }

  id = built.add_essay(submission.student, text)
  for mark in marks { built.add_mark(id, mark) }
}

// These were worked out by hand from sample.txt and the starter bank.
test "the sample's grades" {
  expect class.worth() == 50
  expect class.essays.map(essay => class.grade(essay).earned()) == [45, 35, 49, 34, 47.5, 50, 50]
}
