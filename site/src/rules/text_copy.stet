// A student's whole copy as plain text, for an email or for a school's own feedback box.
import ./annotation { Note }
import ./assignment { Assignment }
import ./draft_wording
import ./drafts
import ./essay { Essay, ReadEssay }
import ./points
import ./progress { Outcome }
import ./scoring { Group }
import ./wording

pub fn feedback_text(class: Assignment, essay: ReadEssay) -> Text {
  grade = class.grade(essay)
  page = annotation.annotate(class, essay)
  scores = grade.scores.map(score => {
    "{score.category.name}: {points.out_of(score.earned, score.category.worth)}"
  })

  priorities =
    List.filled_by(grade.priorities.size, at => "{at + 1}. {group_line(grade.priorities[at])}")
  notes = page.paragraphs.flat_map(paragraph => paragraph.notes) + page.whole_essay_notes

  sections: List<Text> = [
    "{class.title}\n{essay.student}: {points.out_of(grade.earned(), class.worth())}",
    draft_wording.which_draft(class, essay) else "",
    essay.closing_note.trim(),
    section("SINCE YOUR LAST DRAFT", progress_lines(class, essay)),
    section("FIX FIRST", priorities),
    section("WHAT'S WORKING", grade.praise().map(group_line)),
    section("FOR LATER", grade.lesser_mistakes().map(group_line)),
    section("RUBRIC", scores),
    section("YOUR ESSAY", page.paragraphs.map(paragraph => paragraph.text())),
    section("NOTES", notes.map(note_line)),
  ]
  sections.filter(text => not text.is_empty()).join("\n\n")
}

fn section(heading: Str, lines: [Text]) -> Text {
  if lines.is_empty() { "" } else { "{heading}\n{lines.join("\n")}" }
}

fn progress_lines(class: Assignment, essay: Essay) -> List<Text> {
  earlier = drafts.previous(class, essay) else return []
  [draft_wording.earlier_total(class, earlier)]
    + progress.since(class, earlier, essay).map(outcome_line)
}

fn outcome_line(outcome: Outcome) -> Text {
  line = "{outcome.comment.title}: {outcome.counts()}."
  if outcome.verdict is some(verdict) { "{line} {verdict.label}." } else { line }
}

fn group_line(group: Group) -> Text {
  cost = "{wording.signed(group)} ({wording.working(group)})"
  "{group.comment.title}: {cost}. {group.comment.advice}".trim_end()
}

fn note_line(note: Note) -> Text {
  line = "[{note.number}] {note.comment.title}{if note.is_serious() { " (Serious)" } else { "" }}"
  if note.mark.note.is_blank() { line } else { "{line}: {note.mark.note.trim()}" }
}
