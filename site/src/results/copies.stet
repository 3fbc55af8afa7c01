// The screen that has the students' copies, to print or to paste into a message.
import icons { Icon }
import widgets/toasts
import ../desk/desk
import ../frame { Frame }
import ../parts/nothing_yet { NothingYet }
import ../rules/drafts
import ../rules/essay { EssayId, ReadEssay }
import ../rules/handing_back
import ../rules/text_copy
import ./student_copy { StudentCopy }

view Copies(edit essay: Int? = none, edit revisions: Bool = false) at "/copies" in Frame {
  live chosen = handing_back.to_hand_back(desk.work, @essay.map(id => EssayId(id)), @revisions)
  live has_revisions = drafts.has_revisions(desk.work)
  live named = desk.work.essays.first_where(it => some(Int(it.id)) == @essay)

  task forget_missing_essay {
    run while @essay is not none and @named is none

    @essay = none
  }

  <title>"Hand back · Essay Feedback Marker"</title>
  <main class="screen copies">
    <header class="screen-only">
      <hgroup>
        <h1>"Hand back"</h1>
        <p>"Print on one side, and each copy gets sheets of its own."</p>
      </hgroup>
      <div class="row">
        if @essay is none and (@has_revisions or @revisions) {
          <label><input type="checkbox" checked={edit @revisions}/>"Revisions only"</label>
        }
        <select aria-label="Whose copy" value={edit @essay}>
          <option value="">
            if @has_revisions { "Latest finished drafts" } else { "Every finished essay" }
          </option>
          for first in drafts.firsts(desk.work) {
            theirs = drafts.all_of(desk.work, first.author())
            for at, draft in theirs {
              <option value="{Int(draft.id)}">
                if theirs.size > 1 { "{draft.student}, draft {at + 1}" } else { {draft.student} }
              </option>
            }
          }
        </select>
        <button class="primary" disabled={@chosen.is_empty()} on.click={Window.print()}>
          <Icon name={icons.printer}/>"Print {@chosen.size.with_noun("copy", "copies")}"
        </button>
      </div>
    </header>
    if @chosen.is_empty() {
      <NothingYet>
        if @named is some(unread) {
          "{unread.student}'s {drafts.noun(desk.work, unread)} hasn't been marked, so it has no copy yet."
        } else if @revisions {
          "A revision's copy appears here when you're done with it."
        } else {
          "A student's copy appears here when you're done with their essay."
        }
      </NothingYet>
    }
    for shown in @chosen {
      <div class="copy">
        <div class="row screen-only">
          if not shown.is_done {
            <span class="badge warning">"You haven't finished this essay"</span>
          }
          <button
            class="ghost small end"
            aria-label="Copy as text for {shown.student}"
            on.click={copy_as_text(shown)}
          >
            <Icon name={icons.clipboard_copy}/>"Copy as text"
          </button>
        </div>
        <StudentCopy essay={shown}/>
      </div>
    }
  </main>
}

action copy_as_text(essay: ReadEssay) {
  queue if running

  if await Clipboard.write(text_copy.feedback_text(desk.work, essay)) {
    toasts.show("Copied {essay.student}'s feedback.", kind: :success)
  } else {
    toasts.show("This browser wouldn't copy it.", kind: :error)
  }
}
