// The comment bank as it opens beside a highlighted passage.
import icons { Icon }
import widgets/combobox
import ../desk/desk
import ../rules/essay { Essay }
import ../rules/rubric { Comment, CommentId }
import ../rules/scoring
import ../rules/search
import ../undo_keys

type Choice = from_bank(Comment) | write_new

// `quote` is none for a comment on the whole essay. On a touch screen the field doesn't take the
// focus, since the keyboard would cover the essay.
pub view Picker(
  essay: Essay,
  quote: Text?,
  takes_focus: Bool,
  on.pick: CommentId,
  on.write: Text,
  on.widen,
  on.close,
) {
  var typed = ""
  live choices =
    search.comments(desk.work, @typed).map(it => Choice.from_bank(it)) + [Choice.write_new]

  fn pick(choice: Choice) {
    match choice {
      :from_bank(comment) => on.pick(comment.id)
      :write_new => on.write(@typed.trim())
    }
  }

  fn widen() {
    on.widen()
    if takes_focus { Window.focus("find-comment") }
  }

  <div class="picker" on.keydown.escape={on.close()}>
    <header>
      if quote is some(words) {
        <q>{words}</q>
        <button class="ghost small" on.click={widen()}>"Whole sentence"</button>
      } else {
        <span>"On the whole essay"</span>
      }
      <button class="ghost small icon" aria-label="Close" on.click={on.close()}>
        <Icon name={icons.x}/>
      </button>
    </header>
    <combobox.Combobox
      id="find-comment"
      aria-label="Find a comment"
      placeholder="Find a comment, or name a new one"
      autofocus={takes_focus}
      mode={:always_open}
      text={@typed}
      options={@choices}
      on.input={@typed = value}
      on.pick={pick(value)}
      on.keydown={if @typed.is_empty() { undo_keys.press_in_empty_field(event) }}
    >
      view row(choice) {
        match choice {
          :from_bank(comment) => <Offer comment={comment} essay={essay}/>
          :write_new => <span class="offer"><Icon name={icons.plus}/>"Write a new comment…"</span>
        }
      }
    </combobox.Combobox>
  </div>
}

view Offer(comment: Comment, essay: Essay) {
  live category = desk.work.category_of(comment)
  live so_far = scoring.capped(comment, essay.uses(comment.id), essay.serious_uses(comment))
  live is_at_cap = 0 < @so_far and @so_far == comment.effect.cap

  <span class="offer" data-color={@category.color}>
    <span class="title">{comment.title}</span>
    <span class="tag">{@category.name}</span>
    <span class="effect" class.success={comment.kind == :praise}>
      if @is_at_cap { "at cap" } else { {comment.kind.signed(comment.effect.points)} }
    </span>
  </span>
}
