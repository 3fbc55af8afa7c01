// The stack of essays, with a row for each student, and how far the marking has got.
import icons { Icon }
import ../addresses
import ../assignment_menu
import ../desk/desk
import ../parts/unsaved { InPlaceField }
import ../presets/sample
import ../rules/drafts
import ../rules/essay { Essay, StudentId }
import ../rules/points
import ./paste_dialog { PasteDialog }

fn retitle(typed: Str) {
  if not typed.is_blank() {
    desk.change("renaming the assignment", work => work.title = typed.trim())
  }
}

pub view Roster(open: StudentId) {
  var is_pasting = false
  live essays = drafts.stack(desk.work)
  live counted = drafts.counted(desk.work)
  live done = @essays.count(essay => essay.is_done)

  // Each essay's screen draws the list afresh, so a long one has to be scrolled back to its place.
  task show_open_essay { Window.scroll_into_view("essay-{Int(open)}") }

  <section class="roster" aria-label="Essays">
    <h2>
      <InPlaceField
        class="in-place"
        aria-label="Assignment's title"
        saved={desk.work.title}
        on.save={retitle(value)}
      />
    </h2>
    <label class="progress">
      <small>"{@done} of {@essays.size} marked"</small>
      <progress value={@done} max={@essays.size}></progress>
    </label>
    <button class="raised" on.click={@is_pasting = true}>
      <Icon name={icons.plus}/>"Add essays"
    </button>
    <ul class="bare-list">
      for at, essay in @essays key essay.author() {
        <RosterRow essay={essay} counted={@counted[at]} is_open={essay.author() == open}/>
      }
    </ul>
    if desk.work.essays.all(essay => sample.includes(essay)) {
      <small class="muted sample">
        "These essays are made up. "
        <button class="link" on.click={assignment_menu.start_next()}>
          "Clear them, and add your own"
        </button>
      </small>
    }
  </section>
  if @is_pasting { <PasteDialog on.close={@is_pasting = false}/> }
}

// It opens the student's newest draft, and has the grade of the one that counts.
view RosterRow(essay: Essay, counted: Essay, is_open: Bool) {
  <li id="essay-{Int(essay.author())}">
    <a
      href={addresses.of_essay(essay.id)}
      aria-current={if is_open { "page" }}
      class.done={essay.is_done}
    >
      <Icon name={if essay.is_done { icons.circle_check } else { icons.circle_dashed }}/>
      <span class="student">{essay.student}</span>
      if desk.work.total(counted) is some(total) {
        <span class="points">{points.plain(total)}</span>
      }
      if essay.is_done { <span class="sr-only">"Marked"</span> }
    </a>
  </li>
}
