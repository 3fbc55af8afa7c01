part of assignment

// Once a comment has changed, each essay that uses it is charged for it as it is now, and no essay
// is charged for it as it was.
pub proof fn a_change_regrades(before: Assignment, changed: Comment, at: Size, category: Category) {
  require at < before.essays.size
  claim if with_change(before, changed) is some(after) {
    mistakes = scoring.score(category, after.bank, after.essays[at]).mistakes
    is_charged = changed.kind == :mistake
      and changed.category == category.id
      and before.essays[at].uses(changed.id) > 0
    mistakes.any(group => group.comment == changed) == is_charged
      and mistakes.all(group => group.comment.id != changed.id or group.comment == changed)
  }
}

spec fn with_change(before: Assignment, changed: Comment) -> Assignment? {
  var after = before
  after.change_comment(try before.comment(changed.id), changed) catch _ { return none }
  after
}

// Flagging or unflagging a mark changes no other draft's total.
pub proof fn a_flag_stays_on_its_draft(
  before: Assignment,
  id: EssayId,
  flagged: MarkId,
  is_flagged: Bool,
  at: Size,
) {
  require at < before.essays.size and before.essays[at].id != id
  claim if with_flag(before, id, flagged, is_flagged) is some(after) {
    after.total(after.essays[at]) == before.total(before.essays[at])
  }
}

spec fn with_flag(
  before: Assignment,
  id: EssayId,
  flagged: MarkId,
  is_flagged: Bool,
) -> Assignment? {
  var after = before
  after.set_mark_flag(id, flagged, is_flagged) catch _ { return none }
  after
}

// If just one item fails a test, then removing it leaves those that pass.
proof fn removing_is_filtering<T: Exact>(items: [T], at: Int, is_kept: fn(T) -> Bool) {
  require 0 <= at < items.size
  require every i, item in items { is_kept(item) == (i != at) }
  claim identical(items.without(at), items.filter(is_kept))

  if at < items.size - 1 { removing_is_filtering(items[..items.size - 1], at, is_kept) }
}
