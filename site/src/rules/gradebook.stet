// Each student's row of grades, which both the table on Grades and the CSV show.
import csv
import ./assignment { Assignment }
import ./drafts
import ./essay { Essay, EssayId }
import ./points { Points }

// It's about the draft that counts. If that hasn't been read, it has no figures, so it can't be
// mistaken for a perfect one.
pub data Row { essay: EssayId, student: Text, status: Text, figures: Figures? }

pub data Figures {
  earned: Points,
  percent: Int,
  by_category: List<Points>,
  priorities: List<Text>,
  draft_number: Int,
  // This is none if the first draft hasn't been read.
  first_draft_total: Points?,
}

// They're in the stack's order.
pub fn rows(class: Assignment) -> List<Row> {
  drafts.counted(class).map(essay => Row {
    essay: essay.id,
    student: essay.student,
    status: essay.status(),
    figures: figures_for(class, essay),
  })
}

fn figures_for(class: Assignment, essay: Essay) -> Figures? {
  if not essay.is_read() { return none }
  grade = class.grade(essay)
  earned = grade.earned()
  first_draft_total = if essay.is_revision() {
    class.total(drafts.first_of(class, essay.author()))
  } else {
    some(earned)
  }

  Figures {
    earned,
    percent: points.percent(earned, class.worth()),
    by_category: grade.scores.map(score => score.earned),
    priorities: grade.priorities.map(group => group.comment.title),
    draft_number: drafts.number(class, essay),
    first_draft_total,
  }
}

pub fn grades_csv(class: Assignment) -> Text {
  var header: List<Text> = ["Student", "Status", "Total ({points.plain(class.worth())})", "Percent"]
  for category in class.categories {
    header.push("{category.name} ({points.plain(category.worth)})")
  }

  header.push("Fix first")
  has_revisions = drafts.has_revisions(class)
  if has_revisions { header.extend(["Draft", "First draft"]) }

  var writer = csv.Writer.for_people(',')
  writer.write_row(header)
  for row in rows(class) {
    var cells: List<Text> = [row.student, row.status]
    if row.figures is some(figures) { cells.append(figures.cells(has_revisions)) }
    cells.grow_by(header.size - cells.size, "")
    writer.write_row(cells)
  }

  // Excel needs this mark to read accents.
  "\u{feff}{writer.take_text()}"
}

fn Figures.cells(self, has_revisions: Bool) -> List<Text> {
  var cells: List<Text> = [points.plain(@earned), "{@percent}"]
  cells.append(@by_category.map(points.plain))
  cells.push(@priorities.join("; "))
  if has_revisions {
    cells.push("{@draft_number}")
    cells.push(@first_draft_total.map(points.plain) else "")
  }

  cells
}
