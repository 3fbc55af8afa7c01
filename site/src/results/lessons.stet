// The screen that lists what to reteach. Names stay folded away, so it can go on a projector.
import icons { Icon }
import ../addresses
import ../desk/desk
import ../frame { Frame }
import ../parts/nothing_yet { NothingYet }
import ../parts/paper { Quotation }
import ../rules/drafts
import ../rules/essay { Essay }
import ../rules/excerpt
import ../rules/points
import ../rules/reteach { Problem, Threshold }
import ../rules/statistics

view Lessons() at "/reteach" in Frame {
  live read_count = statistics.read_drafts(desk.work).size
  live counted = drafts.counted(desk.work)
  live problems = reteach.problems(desk.work.bank, @counted, desk.work.reteach_at)
  live needed = reteach.students_needed(@read_count, desk.work.reteach_at)

  <title>"Reteach · Essay Feedback Marker"</title>
  <main class="screen">
    <header>
      <hgroup>
        <h1>"Worth reteaching"</h1>
        <p>
          "Mistakes that at least {@needed} students made, with {@read_count.with_noun("essay", "essays")} read so far."
        </p>
      </hgroup>
      <div class="row screen-only">
        <ThresholdField/>
        <button class="raised" disabled={@problems.is_empty()} on.click={Window.print()}>
          <Icon name={icons.printer}/>"Print"
        </button>
      </div>
    </header>
    if @problems.is_empty() { <NothingYet>"No mistake is that common yet."</NothingYet> }
    for problem in @problems key problem.comment.id {
      <Lesson problem={problem} counted={@counted} read_count={@read_count}/>
    }
  </main>
}

view ThresholdField() {
  <select
    aria-label="How common"
    value={desk.work.reteach_at}
    on.change={desk.change("changing what's common", work => work.reteach_at = value)}
  >
    for threshold in Threshold.all {
      <option value={threshold.name}>"In {threshold.label} of essays"</option>
    }
  </select>
}

view Lesson(problem: Problem, counted: [Essay], read_count: Int) {
  live comment = problem.comment
  live category = desk.work.category_of(@comment)
  live essays = counted.filter(essay => essay.uses(@comment.id) > 0)
  live cost = statistics.cost_to_class(desk.work, @comment.id)

  <article class="sheet lesson" data-color={@category.color}>
    <div class="reach">
      <p class="count"><strong>{problem.students}</strong>" of {read_count}"</p>
      <div class="pips" aria-hidden="true">
        for at in 0..read_count { <span class.filled={at < problem.students}></span> }
      </div>
      <small class="muted cost">"Points lost: {points.plain(@cost)}"</small>
    </div>
    <div class="topic">
      <span class="tag">{@category.name}</span>
      <h2>{@comment.title}</h2>
      <p class="muted">{@comment.advice}</p>
      <details class="screen-only">
        <summary>"Who needs it"</summary>
        <div class="row">
          for essay in @essays {
            <a href={addresses.of_essay(essay.id)}>{essay.student}</a>
          }
        </div>
      </details>
    </div>
    <div class="examples">
      examples = excerpt.from_several(@essays, @comment.id, 3)
      if not examples.is_empty() { <h3 class="eyebrow">"To fix together"</h3> }
      for at, example in examples key at { <Quotation quoted={example}/> }
    </div>
  </article>
}
