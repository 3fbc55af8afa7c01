// What leaves the page as plain text.
import ./annotation { Note }
import ./assignment { Assignment }
import ./essay { Essay }
import ./points
import ./scoring { Group }
import ./wording

// A student's whole copy, for an email or for the feedback box of a school's own system.
pub fn feedback_text(class: Assignment, essay: Essay) -> Text {
  grade = class.grade(essay)
  page = annotation.annotate(class, essay)
  scores = grade.scores.map(score => {
    "{score.category.name}: {points.plain(score.earned)} / {points.plain(score.category.worth)}"
  })

  priorities =
    List.filled_by(grade.priorities.size, at => "{at + 1}. {group_line(grade.priorities[at])}")
  notes = page.paragraphs.flat_map(paragraph => paragraph.notes) + page.whole_essay_notes

  sections: List<Text> = [
    "{class.title}\n{essay.student}: {points.plain(grade.earned())} / {points.plain(class.worth())}",
    essay.closing_note.trim(),
    section("FIX FIRST", priorities),
    section("WHAT'S WORKING", grade.praise().map(group_line)),
    section("FOR LATER", grade.lesser_mistakes().map(group_line)),
    section("RUBRIC", scores),
    section("YOUR ESSAY", page.paragraphs.map(paragraph => paragraph.text())),
    section("NOTES", notes.map(note_line)),
  ]
  sections.filter(text => not text.is_empty()).join("\n\n")
}

fn section(heading: Str, lines: [Text]) -> Text {
  if lines.is_empty() { "" } else { "{heading}\n{lines.join("\n")}" }
}

fn group_line(group: Group) -> Text {
  cost = "{wording.signed(group)} ({wording.working(group)})"
  "{group.comment.title}: {cost}. {group.comment.advice}".trim_end()
}

fn note_line(note: Note) -> Text {
  line = "[{note.number}] {note.comment.title}"
  if note.mark.note.is_blank() { line } else { "{line}: {note.mark.note.trim()}" }
}
