// What leaves the page: whose copies are handed back, and each export as plain text.
import csv
import ./annotation { Note }
import ./assignment { Assignment }
import ./drafts
import ./essay { Essay, EssayId, ReadEssay }
import ./points
import ./progress { Outcome }
import ./scoring { Group }
import ./wording

// The chosen draft, or else each student's latest finished one, whichever counts.
pub fn to_hand_back(class: Assignment, chosen: EssayId?, only_revisions: Bool) -> List<ReadEssay> {
  claim every essay in result {
    class.essays.has(essay) and (chosen is none or essay.id == chosen)
  }

  claim every essay in class.essays {
    latest = class.essays.filter(it => it.author() == essay.author() and it.is_done).last()
    is_due = if chosen is none {
      latest == essay and (essay.is_revision() or not only_revisions)
    } else {
      essay.id == chosen and essay.is_started()
    }

    result.any(it => it.id == essay.id) == is_due
  }

  wanted = match chosen {
    some(id) => class.essays.filter(essay => essay.id == id)
    none => drafts.latest_finished(class).filter(essay => essay.is_revision() or not only_revisions)
  }

  wanted.filter_map(essay => ReadEssay.of(essay))
}

// Says which draft a copy is of, if its student has several, and which counts if another does.
pub fn draft_notice(class: Assignment, essay: Essay) -> Text? {
  if not drafts.has_several(class, essay.author()) { return none }
  (own, counted) = ("Draft {drafts.number(class, essay)}", drafts.counted_beside(class, essay))
  if counted.id == essay.id { return own }
  standing: Text = if out_of(class, counted) is some(total) {
    "with {total}"
  } else {
    "and hasn't been marked"
  }

  "{own}. Draft {drafts.number(class, counted)} counts, {standing}."
}

pub fn earlier_total(class: Assignment, earlier: Essay) -> Text {
  draft = "Draft {drafts.number(class, earlier)}"
  if out_of(class, earlier) is some(total) {
    "{draft} had {total}."
  } else {
    "{draft} hasn't been marked."
  }
}

fn out_of(class: Assignment, essay: Essay) -> Text? {
  "{points.plain(try class.total(essay))} / {points.plain(class.worth())}"
}

// A student's whole copy, for an email or for the feedback box of a school's own system.
pub fn feedback_text(class: Assignment, essay: ReadEssay) -> Text {
  grade = class.grade(essay)
  page = annotation.annotate(class, essay)
  scores = grade.scores.map(score => {
    "{score.category.name}: {points.plain(score.earned)} / {points.plain(score.category.worth)}"
  })

  priorities =
    List.filled_by(grade.priorities.size, at => "{at + 1}. {group_line(grade.priorities[at])}")
  notes = page.paragraphs.flat_map(paragraph => paragraph.notes) + page.whole_essay_notes

  sections: List<Text> = [
    "{class.title}\n{essay.student}: {points.plain(grade.earned())} / {points.plain(class.worth())}",
    draft_notice(class, essay) else "",
    essay.closing_note.trim(),
    section("SINCE YOUR LAST DRAFT", progress_lines(class, essay)),
    section("FIX FIRST", priorities),
    section("WHAT'S WORKING", grade.praise().map(group_line)),
    section("FOR LATER", grade.lesser_mistakes().map(group_line)),
    section("RUBRIC", scores),
    section("YOUR ESSAY", page.paragraphs.map(paragraph => paragraph.text())),
    section("NOTES", notes.map(note_line)),
  ]
  sections.filter(text => not text.is_empty()).join("\n\n")
}

fn section(heading: Str, lines: [Text]) -> Text {
  if lines.is_empty() { "" } else { "{heading}\n{lines.join("\n")}" }
}

fn progress_lines(class: Assignment, essay: Essay) -> List<Text> {
  earlier = drafts.previous(class, essay) else return []
  [earlier_total(class, earlier)] + progress.since(class, earlier, essay).map(outcome_line)
}

fn outcome_line(outcome: Outcome) -> Text {
  line = "{outcome.comment.title}: {outcome.counts()}."
  if outcome.verdict is some(verdict) { "{line} {verdict.label}." } else { line }
}

fn group_line(group: Group) -> Text {
  cost = "{wording.signed(group)} ({wording.working(group)})"
  "{group.comment.title}: {cost}. {group.comment.advice}".trim_end()
}

fn note_line(note: Note) -> Text {
  line = "[{note.number}] {note.comment.title}{if note.is_serious() { " (Serious)" } else { "" }}"
  if note.mark.note.is_blank() { line } else { "{line}: {note.mark.note.trim()}" }
}

pub fn grades_csv(class: Assignment) -> Text {
  var header: List<Text> = ["Student", "Status", "Total ({points.plain(class.worth())})", "Percent"]
  for category in class.categories {
    header.push("{category.name} ({points.plain(category.worth)})")
  }

  header.push("Fix first")
  (width, has_revisions) = (header.size, drafts.has_revisions(class))
  if has_revisions { header.extend(["Draft", "First draft"]) }

  var writer = csv.Writer.for_people(',')
  writer.write_row(header)
  for essay in drafts.counted(class) {
    var cells: List<Text> = [essay.student, essay.status()]
    if essay.is_started() { cells.append(grade_cells(class, essay)) }
    cells.grow_by(width - cells.size, "")
    if has_revisions { cells.append(draft_cells(class, essay)) }
    writer.write_row(cells)
  }

  // Excel needs this mark to read accents.
  "\u{feff}{writer.take_text()}"
}

fn grade_cells(class: Assignment, essay: Essay) -> List<Text> {
  grade = class.grade(essay)
  var cells: List<Text> = [
    points.plain(grade.earned()),
    "{points.percent(grade.earned(), class.worth())}",
  ]
  for score in grade.scores { cells.push(points.plain(score.earned)) }
  cells.push(grade.priorities.map(group => group.comment.title).join("; "))
  cells
}

fn draft_cells(class: Assignment, essay: Essay) -> List<Text> {
  [
    if essay.is_started() { "{drafts.number(class, essay)}" } else { "" },
    class.total(drafts.first_beside(class, essay)).map(points.plain) else "",
  ]
}
