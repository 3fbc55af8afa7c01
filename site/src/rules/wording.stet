// Says in words how a group of marks came to its points.
import ./points
import ./scoring { Group }

// Gives "−3" for a mistake and "+1" for praise.
pub fn signed(group: Group) -> Text { group.comment.kind.signed(group.points) }

// Gives, for example, "5 × 1, capped at 3".
pub fn working(group: Group) -> Text {
  effect = group.comment.effect
  if effect.points == 0 {
    return "{group.count.with_noun("time", "times")}, for no points"
  }

  var text = "{group.count} × {points.plain(effect.points)}"
  if effect.points * group.count > effect.cap { text.add(", capped at {points.plain(effect.cap)}") }
  if group.points < scoring.capped(group.comment, group.count) {
    left = if group.points == 0 { "nothing" } else { "only {points.plain(group.points)}" }
    purpose = if group.comment.kind == :mistake { "lose" } else { "win back" }
    text.add(", with {left} left to {purpose}")
  }

  text
}
