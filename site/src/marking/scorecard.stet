// The open essay's grade, which follows each mark as it's made.
import ../desk/desk
import ../parts/figures { CategoryBar }
import ../rules/grading { Grade }
import ../rules/scoring { Group }
import ../rules/wording

pub view Scorecard(grade: Grade) {
  live others = grade.lesser_mistakes()

  <aside class="scorecard" aria-label="Grade">
    <section>
      <h2 class="eyebrow">"Rubric"</h2>
      <ul class="bare-list">
        for score in grade.scores key score.category.id {
          <CategoryBar category={score.category} earned={score.earned}/>
        }
      </ul>
    </section>
    <section class="priorities">
      <h2 class="eyebrow">"Fix first"</h2>
      if grade.priorities.is_empty() {
        <p class="muted">"The three costliest mistakes will be listed here as you mark."</p>
      }
      <Groups groups={grade.priorities} is_ranked={true}/>
    </section>
    if not @others.is_empty() {
      <section class="others">
        <h2 class="eyebrow">"Also marked"</h2><Groups groups={@others}/>
      </section>
    }
    if not grade.praise().is_empty() {
      <section class="strengths">
        <h2 class="eyebrow">"Strengths"</h2><Groups groups={grade.praise()}/>
      </section>
    }
  </aside>
}

view Groups(groups: [Group], is_ranked: Bool = false) {
  <ol class="bare-list">
    for at, group in groups key group.comment.id {
      <li class="group" data-color={desk.work.category_of(group.comment).color}>
        if is_ranked { <span class="rank">{at + 1}</span> } else { <span class="dot"></span> }
        <span>
          <span class="title">{group.comment.title}</span><small>{wording.working(group)}</small>
        </span>
        <span class="cost">{wording.signed(group)}</span>
      </li>
    }
  </ol>
}
