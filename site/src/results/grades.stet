// The screen that has the whole class's grades.
import browser
import fields
import icons { Icon }
import extra/data_table
import ../addresses
import ../desk/desk
import ../frame { Frame }
import ../parts/figures { CategoryBar, Total }
import ../parts/nothing_yet { NothingYet }
import ../rules/drafts { Counting }
import ../rules/essay { EssayId }
import ../rules/gradebook
import ../rules/points { Points }
import ../rules/statistics

// A row of the gradebook, with a field for each column that the table can sort by.
data TableRow {
  id: Int,
  student: Text,
  status: Text,
  earned: Points?,
  percent: Int?,
  priorities: Text,
  draft: Int?,
  first_draft: Points?,
}

pub TableRow is fields.Fields

const columns: List<data_table.Column> = [
  data_table.column("student", "Student", width: 220),
  data_table.column("status", "Status", width: 120),
  data_table.column("priorities", "Fix first", cell_class: "wrap"),
  data_table.column("earned", "Points", width: 90),
  data_table.column("percent", "Percent", width: 100),
]

// At their usual widths, seven columns wouldn't fit a tablet.
const with_drafts: List<data_table.Column> = [
  data_table.column("student", "Student", width: 150, cell_class: "wrap"),
  data_table.column("status", "Status", width: 100),
  data_table.column("priorities", "Fix first", cell_class: "wrap"),
  data_table.column("earned", "Points", width: 80),
  data_table.column("percent", "Percent", width: 90),
  data_table.column("draft", "Draft", width: 72),
  data_table.column("first_draft", "First draft", width: 104),
]

fn table_row(row: gradebook.Row) -> TableRow {
  TableRow {
    id: Int(row.essay),
    student: row.student,
    status: row.status,
    earned: row.figures?.earned,
    percent: row.figures?.percent,
    priorities: row.figures?.priorities.join(" · ") else "",
    draft: row.figures?.draft_number,
    first_draft: row.figures?.first_draft_total,
  }
}

fn download() {
  Files.download(File([gradebook.grades_csv(desk.work)], "{desk.work.title}.csv"))
}

view Grades() at "/grades" in Frame {
  live average = statistics.mean_total(desk.work)

  <title>"Grades · Essay Feedback Marker"</title>
  <main class="screen">
    <header>
      <hgroup><h1>"Grades"</h1><p>{desk.work.title}</p></hgroup>
      <div class="row controls screen-only">
        <CountingField/>
        <button class="raised" disabled={@average is none} on.click={download()}>
          <Icon name={icons.download}/>"Download CSV"
        </button>
      </div>
    </header>
    if @average is some(earned) {
      <Averages earned={earned}/>
      <GradeTable/>
    } else {
      <NothingYet>"Grades appear here as you mark."</NothingYet>
    }
  </main>
}

view CountingField() {
  <label>
    "Which draft counts"
    <select
      value={desk.work.counting}
      on.change={desk.change("changing which draft counts", work => work.counting = value)}
    >
      for counting in Counting.all { <option value={counting.name}>{counting.label}</option> }
    </select>
  </label>
}

view Averages(earned: Points) {
  <section class="sheet averages">
    <Total earned={earned} worth={desk.work.worth()}/>
    <div>
      <h2>"Class average"</h2>
      <small class="muted">
        "{statistics.read_drafts(desk.work).size.with_noun("essay", "essays")} read so far"
      </small>
    </div>
    <ul class="bare-list">
      for category in desk.work.categories {
        mean = statistics.mean_in(desk.work, category) else continue
        <CategoryBar category={category} earned={mean}/>
      }
    </ul>
  </section>
}

view GradeTable() {
  live rows = gradebook.rows(desk.work).map(table_row)
  live wanted = if drafts.has_revisions(desk.work) { with_drafts } else { columns }
  live table = data_table.table(@rows, row => "{row.id}", @wanted, is_paged: false)

  <section class="sheet">
    <data_table.Table table={@table} label="Grades">
      view cell(row, field) {
        match field {
          "student" => <a class="row-link" href={addresses.of_essay(EssayId(row.id))}>
            {row.student}
          </a>
          "earned" => if row.earned is some(earned) { <strong>{points.plain(earned)}</strong> }
          "percent" => if row.percent is some(percent) { <span class="percent">"{percent}%"</span> }
          "first_draft" => if row.first_draft is some(total) { {points.plain(total)} }
          else => "{@table.cell_text(row, field)}"
        }
      }
    </data_table.Table>
  </section>
}
