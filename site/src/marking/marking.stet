// The screen for marking: the stack of essays, the one that's open, and its grade.
import router
import ../addresses
import ../desk/desk
import ../frame { Frame }
import ../rules/drafts
import ../rules/essay { Essay, EssayId }
import ./essay_sheet { EssaySheet }
import ./progress_card { ProgressCard }
import ./roster { Roster }
import ./scorecard { Scorecard }
import ./welcome { Welcome }

var last_opened: EssayId? = none

// Goes on to the essay that was open last, or else to the first that's waiting, so that the address
// always names the one that's open.
view Home() at "/" in Frame {
  live resumed = desk.work.essays.first_where(essay => some(essay.id) == @last_opened)?.id
  live first = @resumed else drafts.next_waiting(desk.work) else drafts.stack(desk.work).first()?.id

  task open_first {
    restart on @first

    if @first is some(id) { router.replace(addresses.of_essay(id)) }
  }

  <title>"Essay Feedback Marker"</title>
  if @first is none { <Welcome/> }
}

view Marking(id: Int) at "/essays/{id}" in Frame {
  live opened = desk.work.essay(EssayId(id))

  task remember { @last_opened = @opened?.id }

  task leave_missing_essay {
    run while @opened is none

    router.replace("/")
  }

  if @opened is some(essay) { <Workspace essay={essay}/> }
}

view Workspace(essay: Essay) {
  live grade = desk.work.grade(essay)
  live earlier = drafts.previous(desk.work, essay)

  <title>"{essay.student} · Essay Feedback Marker"</title>
  <main class="workspace">
    <div class="stack-column"><Roster open={essay.author()}/></div>
    // With one column, what she asked for would otherwise come after the button that finishes.
    <EssaySheet essay={essay} grade={@grade}>
      if @earlier is some(earlier) {
        <div class="above-text"><ProgressCard earlier={earlier} revision={essay}/></div>
      }
    </EssaySheet>
    <div class="grade-column">
      <div>
        if @earlier is some(earlier) {
          <div class="beside-text"><ProgressCard earlier={earlier} revision={essay}/></div>
        }
        <Scorecard grade={@grade}/>
      </div>
    </div>
  </main>
}
