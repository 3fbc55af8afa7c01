import calls { CallError }
import widgets/dialog
import ./assignment_menu
import ./bank/bank
import ./desk/unreadable
import ./frame { Frame }
import ./marking/marking
import ./results/copies
import ./results/grades
import ./results/lessons

// The teacher's work is never replaced unless she has said yes.
claim before assignment_menu.replace_assignment(_) {
  dialog.confirm returned true or assignment_menu.is_untouched returned true
}

// Nor is work that can't be read ever discarded.
claim before unreadable.discard(_) { dialog.confirm returned true }

view NotFound(error: CallError) at else in Frame {
  <title>"Not found"</title>
  <main class="flow">
    <div class="empty">
      <h1>{error.message}</h1>
      <a class="button" href="/">"Go to the essays"</a>
    </div>
  </main>
}
