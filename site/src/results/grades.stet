// The screen that has the whole class's grades.
import browser
import fields
import icons { Icon }
import extra/data_table
import ../desk/desk
import ../frame { Frame }
import ../parts/figures { CategoryBar, Total }
import ../parts/nothing_yet { NothingYet }
import ../rules/drafts { Counting }
import ../rules/essay { Essay }
import ../rules/exports
import ../rules/points { Points }
import ../rules/statistics

// An essay that hasn't been read has no points, so it can't be mistaken for a perfect one.
data Row {
  id: Int,
  student: Text,
  status: Text,
  earned: Points? = none,
  percent: Int? = none,
  priorities: Text = "",
  draft: Int? = none,
  first_draft: Points? = none,
}

pub Row is fields.Fields

const columns: List<data_table.Column> = [
  data_table.column("student", "Student", width: 220),
  data_table.column("status", "Status", width: 120),
  data_table.column("priorities", "Fix first", cell_class: "wrap"),
  data_table.column("earned", "Points", width: 90),
  data_table.column("percent", "Percent", width: 100),
]

// At their usual widths, seven columns wouldn't fit a tablet.
const with_drafts: List<data_table.Column> = [
  data_table.column("student", "Student", width: 150, cell_class: "wrap"),
  data_table.column("status", "Status", width: 100),
  data_table.column("priorities", "Fix first", cell_class: "wrap"),
  data_table.column("earned", "Points", width: 80),
  data_table.column("percent", "Percent", width: 90),
  data_table.column("draft", "Draft", width: 72),
  data_table.column("first_draft", "First draft", width: 104),
]

fn row_for(essay: Essay) -> Row {
  unread = Row { id: Int(essay.id), student: essay.student, status: essay.status() }
  if not essay.is_started() { return unread }

  grade = desk.work.grade(essay)
  Row {
    ..unread,
    earned: grade.earned(),
    percent: points.percent(grade.earned(), desk.work.worth()),
    priorities: grade.priorities.map(group => group.comment.title).join(" · "),
    draft: drafts.number(desk.work, essay),
    first_draft: desk.work.total(drafts.first_beside(desk.work, essay)),
  }
}

fn download() {
  Files.download(File([exports.grades_csv(desk.work)], "{desk.work.title}.csv"))
}

view Grades() at "/grades" in Frame {
  live average = statistics.mean_total(desk.work)

  <title>"Grades · Essay Feedback Marker"</title>
  <main class="screen">
    <header>
      <hgroup><h1>"Grades"</h1><p>{desk.work.title}</p></hgroup>
      <div class="row controls screen-only">
        <CountingField/>
        <button class="raised" disabled={@average is none} on.click={download()}>
          <Icon name={icons.download}/>"Download CSV"
        </button>
      </div>
    </header>
    if @average is some(earned) {
      <Averages earned={earned}/>
      <GradeTable/>
    } else {
      <NothingYet>"Grades appear here as you mark."</NothingYet>
    }
  </main>
}

view CountingField() {
  <label>
    "Which draft counts"
    <select
      value={desk.work.counting}
      on.change={desk.change("changing which draft counts", work => work.counting = value)}
    >
      for counting in Counting.all { <option value={counting.name}>{counting.label}</option> }
    </select>
  </label>
}

view Averages(earned: Points) {
  <section class="sheet averages">
    <Total earned={earned} worth={desk.work.worth()}/>
    <div>
      <h2>"Class average"</h2>
      <small class="muted">
        "{statistics.started(desk.work).size.with_noun("essay", "essays")} read so far"
      </small>
    </div>
    <ul class="bare-list">
      for category in desk.work.categories {
        mean = statistics.mean_in(desk.work, category) else continue
        <CategoryBar category={category} earned={mean}/>
      }
    </ul>
  </section>
}

view GradeTable() {
  live rows = drafts.counted(desk.work).map(essay => row_for(essay))
  live wanted = if drafts.has_revisions(desk.work) { with_drafts } else { columns }
  live table = data_table.table(@rows, row => "{row.id}", @wanted, is_paged: false)

  <section class="sheet">
    <data_table.Table table={@table} label="Grades">
      view cell(row, field) {
        match field {
          "student" => <a class="row-link" href="/essays/{row.id}">{row.student}</a>
          "earned" => if row.earned is some(earned) { <strong>{points.plain(earned)}</strong> }
          "percent" => if row.percent is some(percent) { <span class="percent">"{percent}%"</span> }
          "first_draft" => if row.first_draft is some(total) { {points.plain(total)} }
          else => "{@table.cell_text(row, field)}"
        }
      }
    </data_table.Table>
  </section>
}
