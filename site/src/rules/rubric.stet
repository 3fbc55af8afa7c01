// The categories that essays are graded on, and the reusable comments that belong to them.
import json { Json }
import ./points { Amount, Points }

pub type CategoryId = distinct Int
pub type CommentId = distinct Int

// The highlighter that a category's comments are drawn in.
pub type Color = violet | blue | green | yellow | pink | orange
pub Color is Json

pub type Worth = Amount where it > 0

pub data Category is Json { key id: CategoryId, name: Text, worth: Worth, color: Color }

// A mistake takes points from its category, and praise wins back points that were lost there.
pub type Kind = mistake | praise
pub Kind is Json

pub fn Kind.signed(self, amount: Points) -> Text {
  sign = if amount == 0 { "" } else if self == :mistake { "−" } else { "+" }
  "{sign}{points.plain(amount)}"
}

// What a comment is worth each time that it's used, and the most that it's worth in one essay.
pub data Effect is Json { points: Amount, cap: Amount } where points <= cap

pub const low_cap_advice = "The cap can't be less than the points for one use."

pub data Comment is Json {
  key id: CommentId,
  category: CategoryId,
  kind: Kind,
  title: Text,
  advice: Text,
  effect: Effect,
}
