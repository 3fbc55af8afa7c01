// Points are exact decimals, so quarters and halves always add up.
pub type Points = Decimal(2)

pub const max_amount = 1000

// A number of points that the teacher has chosen, such as a cap.
pub type Amount = Points where 0 <= it <= max_amount

pub const advice = "Points have to be a number from 0 to {max_amount}, such as 2 or 0.25."

// Reads an amount as it's typed, such as "2", ".5" or "1,25". A sign is ignored, since the page
// shows a mistake's points as "−2", and it's a comment's kind that says which way they go.
pub fn parse(typed: Str) -> Amount? {
  text = typed.trim()
  digits = text.strip_prefix("-") else text.strip_prefix("−") else text.trim_prefix("+")
  if not digits.bytes.any(byte => byte.is_digit()) { return none }

  // Three places are refused, or else "1,000" would be read as one.
  number = "0{digits.replace(",", ".")}"
  if number.cut('.').1 is some(places) and places.size > 2 { return none }
  Amount.of(try Points.read(number))
}

pub fn plain(points: Points) -> Text { "{points}".without_trailing_zeros() }

// Gives, for example, "45 / 50".
pub fn out_of(earned: Points, worth: Points) -> Text { "{plain(earned)} / {plain(worth)}" }

// Rounds to the nearest whole percent.
pub fn percent(part: Points, whole: Points) -> Int {
  require whole > 0

  // It's never more than half a percent out, and exactly a half goes up.
  spec excess = result * whole.units - part.units * 100
  claim if part >= 0 { -whole.units < excess * 2 <= whole.units }
  claim if 0 <= part <= whole { 0 <= result <= 100 }

  (part.units * 200 + whole.units) / (whole.units * 2)
}
