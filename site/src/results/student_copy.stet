// What a student gets back. It leads with what to fix, and then accounts for every point.
import ../desk/desk
import ../parts/figures { CategoryBar, Total, VerdictBadge }
import ../parts/paper { NoteText, Paper, Quotation }
import ../rules/annotation
import ../rules/draft_wording
import ../rules/drafts
import ../rules/essay { Essay, ReadEssay }
import ../rules/excerpt
import ../rules/progress
import ../rules/scoring { Group }
import ../rules/wording

pub view StudentCopy(essay: ReadEssay) {
  live grade = desk.work.grade(essay)

  <article class="sheet">
    <header>
      <div>
        <p class="eyebrow">{desk.work.title}</p>
        <h2>{essay.student}</h2>
        if draft_wording.which_draft(desk.work, essay) is some(notice) {
          <p class="which-draft">{notice}</p>
        }
      </div>
      <Total earned={@grade.earned()} worth={desk.work.worth()}/>
    </header>
    if not essay.closing_note.is_blank() { <p class="closing">{essay.closing_note}</p> }
    <ul class="rubric bare-list">
      for score in @grade.scores key score.category.id {
        <CategoryBar category={score.category} earned={score.earned}/>
      }
    </ul>
    if drafts.previous(desk.work, essay) is some(earlier) {
      <Since earlier={earlier} revision={essay}/>
    }
    if not @grade.priorities.is_empty() {
      <h3 class="eyebrow urgent">"Fix first"</h3>
      <ol class="priorities bare-list">
        for at, group in @grade.priorities key group.comment.id {
          <Priority rank={at + 1} group={group} essay={essay}/>
        }
      </ol>
    }
    <h3 class="eyebrow">"Your essay"</h3>
    <Paper page={annotation.annotate(desk.work, essay)}>
      view words(run) { {run.text()} }
      view margin_note(note) { <NoteText note={note}/> }
    </Paper>
    <Remarks heading="What's working" groups={@grade.praise()}/>
    <Remarks heading="For later" groups={@grade.lesser_mistakes()}/>
  </article>
}

view Since(earlier: Essay, revision: Essay) {
  <section class="since">
    <h3 class="eyebrow">"Since your last draft"</h3>
    <p>{draft_wording.earlier_total(desk.work, earlier)}</p>
    <ul class="bare-list">
      for outcome in progress.since(desk.work, earlier, revision) key outcome.comment.id {
        <li>
          <span>
            <strong>{outcome.comment.title}</strong>" "
            <small class="counts muted">{outcome.counts()}</small>
          </span>
          <VerdictBadge verdict={outcome.verdict}/>
        </li>
      }
    </ul>
  </section>
}

view Priority(rank: Int, group: Group, essay: Essay) {
  <li data-color={desk.work.category_of(group.comment).color}>
    <h4><span class="rank">{rank}</span><span class="title">{group.comment.title}</span></h4>
    <p>{group.comment.advice}</p>
    if excerpt.first_in(essay, group.comment.id) is some(quoted) { <Quotation quoted={quoted}/> }
    <Cost group={group}/>
  </li>
}

view Remarks(heading: Str, groups: [Group]) {
  if groups.is_empty() { return }
  <h3 class="eyebrow">{heading}</h3>
  <ul class="remarks bare-list">
    for group in groups key group.comment.id {
      <li>
        <span><strong>{group.comment.title}</strong>" {group.comment.advice}"</span>
        <Cost group={group}/>
      </li>
    }
  </ul>
}

view Cost(group: Group) {
  <small class="cost muted">
    <strong>{wording.signed(group)}</strong>" ({wording.working(group)})"
  </small>
}
