// The stack of essays, and how far the marking has got.
import icons { Icon }
import ../desk
import ../rules/essay { Essay, EssayId }
import ../rules/points

pub view Roster(open: EssayId) {
  live essays = desk.work.essays
  live done = @essays.count(essay => essay.is_done)

  <section class="roster" aria-label="Essays">
    <h2>{desk.work.title}</h2>
    <label class="progress">
      <small>"{@done} of {@essays.size} marked"</small>
      <progress value={@done} max={@essays.size}></progress>
    </label>
    <ul class="bare-list">
      for essay in @essays { <RosterRow essay={essay} is_open={essay.id == open}/> }
    </ul>
  </section>
}

view RosterRow(essay: Essay, is_open: Bool) {
  <li>
    <a
      href="/essays/{Int(essay.id)}"
      aria-current={if is_open { "page" }}
      class.done={essay.is_done}
    >
      <Icon name={if essay.is_done { icons.circle_check } else { icons.circle_dashed }}/>
      <span class="student">{essay.student}</span>
      if essay.is_started() {
        <span class="points">{points.plain(desk.work.grade(essay).earned())}</span>
      }
      if essay.is_done { <span class="sr-only">"Marked"</span> }
    </a>
  </li>
}
