// The dialogs for writing a comment, and for rewriting one.
import ../desk/desk
import ../parts/unsaved { FormDialog }
import ../rules/points
import ../rules/rubric { CategoryId, Comment, CommentId, Effect }
import ./changes

pub view NewComment(title: Str = "", on.added: CommentId, on.close) {
  live blank = Comment {
    id: CommentId(0),
    category: desk.work.categories[0].id,
    kind: :mistake,
    title,
    advice: "",
    effect: Effect { points: 1, cap: 3 },
  }

  fn add(comment: Comment) {
    if changes.add_comment(comment) is some(id) { on.added(id) }
  }

  <CommentForm
    heading="New comment"
    initial={@blank}
    key="new"
    on.save={add(value)}
    on.close={on.close()}
  />
}

pub view EditComment(comment: Comment, on.close) {
  <CommentForm
    heading="Edit comment"
    initial={comment}
    on.save={if changes.save_comment(comment, value) { on.close() }}
    on.close={on.close()}
  />
}

view CommentForm(heading: Str, initial: Comment, on.save: Comment, on.close) {
  var title = initial.title
  var advice = initial.advice
  var category = Int(initial.category)
  var kind = initial.kind
  var typed_points = points.plain(initial.effect.points)
  var typed_cap = points.plain(initial.effect.cap)
  var problem: Text? = none

  fn refuse(reason: Str) { @problem = reason }

  fn submit() {
    if @title.is_blank() { return refuse("Give the comment a short name.") }
    each_time = points.parse(@typed_points) else return refuse(points.advice)
    cap = points.parse(@typed_cap) else return refuse(points.advice)
    if cap < each_time { return refuse(rubric.low_cap_advice) }

    on.save(Comment {
      id: initial.id,
      category: CategoryId(@category),
      kind: @kind,
      title: @title.trim(),
      advice: @advice.trim(),
      effect: Effect { points: each_time, cap },
    })
  }

  <FormDialog heading={heading} on.close={on.close()}>
    <form on.submit={submit()}>
      <h2>{heading}</h2>
      <label>"Name" <input autofocus placeholder="Comma splice" value={edit @title}/></label>
      <label>
        "What the student should know" <textarea rows="2" value={edit @advice}></textarea>
      </label>
      <div class="pair">
        <label>
          "Rubric category"
          <select value={edit @category}>
            for choice in desk.work.categories {
              <option value="{Int(choice.id)}">{choice.name}</option>
            }
          </select>
        </label>
        <label>
          "Effect"
          <select value={edit @kind}>
            <option value="mistake">"Costs points"</option>
            <option value="praise">"Wins points back"</option>
          </select>
        </label>
        <label>"Points each time" <input inputmode="decimal" value={edit @typed_points}/></label>
        <label>"Cap in one essay" <input inputmode="decimal" value={edit @typed_cap}/></label>
      </div>
      if @problem is some(reason) { <p class="alert danger" role="alert">{reason}</p> }
      <footer>
        <button type="button" on.click={on.close()}>"Cancel"</button>
        <button class="primary">"Save comment"</button>
      </footer>
    </form>
  </FormDialog>
}
