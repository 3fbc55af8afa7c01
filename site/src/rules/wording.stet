// Says in words how a group of marks came to its points.
import ./points
import ./scoring { Group }

// Gives "−3" for a mistake and "+1" for praise.
pub fn signed(group: Group) -> Text { group.comment.kind.signed(group.points) }

// Gives, for example, "5 × 1, capped at 3".
pub fn working(group: Group) -> Text {
  effect = group.comment.effect
  var text = match group.count {
    _ if group.serious > 0 => with_serious_marks(group)
    1 => "once"
    count if effect.points == 0 => "{count} times"
    count => "{count} × {points.plain(effect.points)}"
  }

  if scoring.uncapped(group.comment, group.count, group.serious) > effect.cap {
    text.add(", capped at {points.plain(effect.cap)}")
  }

  if group.points < scoring.capped(group.comment, group.count, group.serious) {
    left = if group.points == 0 { "nothing" } else { "only {points.plain(group.points)}" }
    purpose = if group.comment.kind == :mistake { "lose" } else { "win back" }
    text.add(", with {left} left to {purpose}")
  }

  text
}

// Gives, for example, "3 marks, 1 serious at double points: 2 × 1 + 1 × 2".
fn with_serious_marks(group: Group) -> Text {
  (each_time, ordinary) = (group.comment.effect.points, group.count - group.serious)
  tally = if ordinary == 0 {
    group.serious.with_noun("serious mark", "serious marks")
  } else {
    "{group.count} marks, {group.serious} serious"
  }

  if each_time == 0 { return tally }
  doubled = "{group.serious} × {points.plain(each_time * 2)}"
  sum = if ordinary == 0 { doubled } else { "{ordinary} × {points.plain(each_time)} + {doubled}" }
  "{tally} at double points: {sum}"
}

pub fn ordinal(number: Int) -> Text { "{number}{ordinal_suffix(number % 100, number % 10)}" }

table ordinal_suffix(last_two_digits: Int, last_digit: Int) -> Str {
  11..=13 | _ => "th"
  _       | 1 => "st"
  _       | 2 => "nd"
  _       | 3 => "rd"
  _       | _ => "th"
}
