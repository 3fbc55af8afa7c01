// Changes to the bank, each of which tells the teacher whose grades it moved.
import widgets/toasts
import ../desk
import ../rules/rubric { Comment }
import ../rules/statistics

pub fn save_comment(comment: Comment, remark: Str = "") -> ignorable Bool {
  before = copy desk.work
  if not desk.change("editing “{comment.title}”", work => work.change_comment(comment)) {
    return false
  }

  toasts.show(
    "{remark}{statistics.describe_regrade(before, desk.work)}",
    kind: :success,
    duration: 8s,
  )
  true
}
