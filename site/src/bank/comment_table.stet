// The bank's comments, whose points and caps can be changed in place.
import fields
import icons { Icon }
import extra/data_table
import widgets/toasts
import ../desk/desk
import ../parts/unsaved { InPlaceField }
import ../rules/points { Points }
import ../rules/rubric { Comment, CommentId, Effect }
import ../rules/statistics
import ./changes
import ./comment_form { EditComment, NewComment }

data Row {
  id: Int,
  title: Text,
  advice: Text,
  category: Text,
  each_time: Points,
  cap: Points,
  essays: Int,
}

pub Row is fields.Fields

const columns = [
  data_table.column("title", "Comment", cell_class: "wrap", also_shows: ["advice"]),
  data_table.column("category", "Category"),
  data_table.column("each_time", "Each time"),
  data_table.column("cap", "Cap per essay"),
  data_table.column("essays", "Essays"),
  data_table.actions_column("Actions", width: 88),
]

// They're in the rubric's order until the teacher sorts them.
live rows = desk.work.categories.flat_map(category => {
  desk.work.bank.filter(comment => comment.category == category.id).map(comment => Row {
    id: Int(comment.id),
    title: comment.title,
    advice: comment.advice,
    category: category.name,
    each_time: comment.effect.points,
    cap: comment.effect.cap,
    essays: statistics.essays_using(desk.work, comment.id),
  })
})

pub view CommentTable() {
  var is_writing = false
  var editing: Comment? = none
  live table = data_table.table(@rows, row => "{row.id}", columns)

  <section class="sheet stack" aria-label="Comments">
    <div class="row">
      <data_table.Search table={@table} label="Search comments"/>
      <button class="primary end" on.click={@is_writing = true}>
        <Icon name={icons.plus}/>"New comment"
      </button>
    </div>
    <data_table.Table table={@table} label="Comments" empty="The bank has no comments yet.">
      view cell(row, field) {
        comment = desk.work.comment(CommentId(row.id)) else return
        match field {
          "title" => <div class="wording">
            <strong>{row.title}</strong><small class="muted">{row.advice}</small>
          </div>
          "category" => <span class="tag" data-color={desk.work.category_of(comment).color}>
            {row.category}
          </span>
          "each_time" => <AmountField
            comment={comment}
            label="Points"
            amount={row.each_time}
            on.change={set_points(comment, value)}
          />
          "cap" => <AmountField
            comment={comment}
            label="Cap"
            amount={row.cap}
            on.change={set_cap(comment, value)}
          />
          "essays" => <span class="essays">{row.essays}</span>
          else => <RowButtons comment={comment} on.open={@editing = comment}/>
        }
      }
    </data_table.Table>
    if @table.page_count > 1 { <data_table.Footer table={@table}/> }
  </section>
  if @is_writing {
    <NewComment on.added={@is_writing = false} on.close={@is_writing = false}/>
  }
  if @editing is some(comment) {
    <EditComment comment={comment} key={comment.id} on.close={@editing = none}/>
  }
}

view RowButtons(comment: Comment, on.open) {
  <span class="buttons">
    <button class="ghost icon small" aria-label="Edit {comment.title}" on.click={on.open()}>
      <Icon name={icons.pencil}/>
    </button>
    <button
      class="ghost icon small"
      aria-label="Delete {comment.title}"
      on.click={changes.delete_comment(comment)}
    >
      <Icon name={icons.trash}/>
    </button>
  </span>
}

view AmountField(comment: Comment, label: Str, amount: Points, on.change: Text) {
  <span class="amount" class.success={comment.kind == :praise}>
    if comment.kind == :praise { "+" } else { "−" }
    <InPlaceField
      inputmode="decimal"
      aria-label="{label} for {comment.title}"
      saved={points.plain(amount)}
      on.save={on.change(value)}
    />
  </span>
}

fn set_points(comment: Comment, typed: Str) {
  each_time = points.parse(typed) else return toasts.show(points.advice, kind: :warning)
  cap = comment.effect.cap
  if each_time > cap {
    advice = "The points can't be more than the cap of {points.plain(cap)}. Raise the cap first."
    return toasts.show(advice, kind: :warning)
  }

  changes.save_comment(comment, Comment { ..comment, effect: Effect { points: each_time, cap } })
}

fn set_cap(comment: Comment, typed: Str) {
  cap = points.parse(typed) else return toasts.show(points.advice, kind: :warning)
  if cap < comment.effect.points { return toasts.show(rubric.low_cap_advice, kind: :warning) }
  effect = Effect { points: comment.effect.points, cap }
  changes.save_comment(comment, Comment { ..comment, effect })
}
