// What the teacher asked for on the draft before, and how the open revision is doing on it.
import ../desk/desk
import ../parts/figures { VerdictBadge }
import ../parts/paper { Quotation }
import ../rules/drafts
import ../rules/essay { Essay }
import ../rules/excerpt
import ../rules/progress
import ../rules/rubric { CommentId }

pub view ProgressCard(earlier: Essay, revision: Essay) {
  live outcomes = progress.since(desk.work, earlier, revision)

  <aside class="since" aria-label="Progress">
    <h2 class="eyebrow">"Asked for on draft {drafts.number(desk.work, earlier)}"</h2>
    if @outcomes.is_empty() { <p class="muted">"No mistakes are marked on that draft."</p> }
    <ol class="bare-list">
      for outcome in @outcomes key outcome.comment.id {
        <li data-color={desk.work.category_of(outcome.comment).color}>
          <div class="asked">
            <span class="title">{outcome.comment.title}</span>
            <VerdictBadge verdict={outcome.verdict}/>
          </div>
          <small class="counts muted">{outcome.counts()}</small>
          <Passages essay={earlier} comment={outcome.comment.id}/>
        </li>
      }
    </ol>
  </aside>
}

view Passages(essay: Essay, comment: CommentId) {
  live passages = excerpt.all_in(essay, comment)

  for at, quoted in @passages key at { <Quotation quoted={quoted}/> }
  if essay.marks.any(mark => mark.comment == comment and mark.passage is none) {
    <small class="whole muted">"On the whole essay"</small>
  }
}
