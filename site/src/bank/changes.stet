// Changes to the bank, each of which tells the teacher whose grades it moved.
import widgets/dialog
import widgets/toasts
import ../desk/desk
import ../rules/assignment { Assignment, Refusal }
import ../rules/rubric { Comment, CommentId }
import ../rules/statistics

pub fn save_comment(seen: Comment, changed: Comment) -> ignorable Bool {
  regrade("editing “{changed.title}”", "", work => work.change_comment(seen, changed))
}

pub fn add_comment(comment: Comment) -> CommentId? {
  if not desk.change("writing “{comment.title}”", work => work.add_comment(comment)) { return none }

  desk.work.bank.last()?.id
}

pub action delete_comment(comment: Comment) {
  skip if running

  essays = statistics.essays_using(desk.work, comment.id)
  is_wanted = essays == 0
    or await dialog.confirm(
      "Delete “{comment.title}”?",
      detail: "It will be taken off {essays.with_noun("essay", "essays")}, which will be regraded.",
      accept: "Delete",
      is_destructive: true,
    )
  if is_wanted {
    regrade("deleting “{comment.title}”", "Deleted. ", work => work.remove_comment(comment.id))
  }
}

fn regrade(
  name: Str,
  remark: Str,
  make_change: pure fn(edit Assignment) fails Refusal,
) -> ignorable Bool {
  before = copy desk.work
  if not desk.change(name, make_change) { return false }
  toasts.show("{remark}{statistics.describe_regrade(before, desk.work)}", duration: 8s)
  true
}
