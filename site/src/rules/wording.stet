// Says in words how a group of marks came to its points.
import ./points
import ./scoring { Group }

// Gives "−3" for a mistake and "+1" for praise.
pub fn signed(group: Group) -> Text { group.comment.kind.signed(group.points) }

// Gives, for example, "5 × 1, capped at 3".
pub fn working(group: Group) -> Text {
  effect = group.comment.effect
  var text = match group.count {
    1 => "once"
    count if effect.points == 0 => "{count} times"
    count => "{count} × {points.plain(effect.points)}"
  }

  if effect.points * group.count > effect.cap { text.add(", capped at {points.plain(effect.cap)}") }
  if group.points < scoring.capped(group.comment, group.count) {
    left = if group.points == 0 { "nothing" } else { "only {points.plain(group.points)}" }
    purpose = if group.comment.kind == :mistake { "lose" } else { "win back" }
    text.add(", with {left} left to {purpose}")
  }

  text
}

pub fn ordinal(number: Int) -> Text { "{number}{ordinal_suffix(number % 100, number % 10)}" }

table ordinal_suffix(last_two_digits: Int, last_digit: Int) -> Str {
  11..=13 | _ => "th"
  _       | 1 => "st"
  _       | 2 => "nd"
  _       | 3 => "rd"
  _       | _ => "th"
}
