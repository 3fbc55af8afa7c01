// The rubric and comment bank that a teacher begins with. She can change all of it.
import ../rules/assignment { Assignment }
import ../rules/points { Amount }
import ../rules/rubric { Category, CategoryId, Color, Comment, CommentId, Effect, Kind, Worth }

table Area     | label: Str     | worth: Worth | color: Color {
  thesis       | "Thesis"       | 10           | :violet
  evidence     | "Evidence"     | 15           | :blue
  organization | "Organization" | 10           | :orange
  style        | "Style"        | 8            | :pink
  conventions  | "Conventions"  | 7            | :yellow
}

table Remark    | area: Area    | kind: Kind | points: Amount | cap: Amount | title: Str {
  no_position   | :thesis       | :mistake   | 4              | 4           | "Thesis takes no side"
  off_topic     | :thesis       | :mistake   | 1.5            | 4.5         | "Drifts from the thesis"
  clear_claim   | :thesis       | :praise    | 0              | 0           | "Clear, arguable claim"
  unsupported   | :evidence     | :mistake   | 2              | 6           | "Claim needs evidence"
  dropped_quote | :evidence     | :mistake   | 1.5            | 4.5         | "Quote isn't explained"
  no_citation   | :evidence     | :mistake   | 1              | 3           | "Missing citation"
  good_evidence | :evidence     | :praise    | 1              | 2           | "Well-chosen evidence"
  no_transition | :organization | :mistake   | 1              | 3           | "Abrupt transition"
  flat_ending   | :organization | :mistake   | 2.5            | 2.5         | "Conclusion only repeats"
  other_side    | :organization | :praise    | 1              | 1           | "Answers the other side"
  vague         | :style        | :mistake   | 0.5            | 2           | "Vague wording"
  informal      | :style        | :mistake   | 0.5            | 2           | "Too informal"
  vivid         | :style        | :praise    | 0.5            | 1           | "Vivid phrasing"
  splice        | :conventions  | :mistake   | 1              | 3           | "Comma splice"
  fragment      | :conventions  | :mistake   | 1              | 3           | "Sentence fragment"
  spelling      | :conventions  | :mistake   | 0.5            | 2           | "Spelling or wrong word"
}

table advice(remark: Remark) -> Str {
  :no_position   => "Say what you believe in one sentence that a reader could disagree with."
  :off_topic     => "Ask how this helps to prove your thesis. If it doesn't, cut it."
  :clear_claim   => "I know exactly what you're arguing, and why it matters."
  :unsupported   => "How do you know? Back this up with a fact, an example or a quotation."
  :dropped_quote => "After a quotation, add a sentence of your own that says what it proves."
  :no_citation   => "Name the source, so that a reader could find it."
  :good_evidence => "This is specific, and it proves just the point that you need."
  :no_transition => "Open the paragraph by linking its idea to the one before."
  :flat_ending   => "End by answering “so what?” instead of listing your points again."
  :other_side    => "Taking an objection seriously makes your own case stronger."
  :vague         => "Replace words like “things” and “a lot” with exactly what you mean."
  :informal      => "Write for a reader you haven't met. Leave out slang and chat."
  :vivid         => "I can picture this. Keep writing sentences like it."
  :splice        => "A comma can't join two sentences. Use a period, or add “and”, “but” or “so”."
  :fragment      => "This can't stand alone. Join it to the sentence next to it."
  :spelling      => "Check this word. Reading your draft aloud, slowly, will catch most of these."
}

pub const blank = build()

fn build() -> Assignment {
  categories = Area.all.map(area => {
    Category { id: CategoryId(Int(area)), name: area.label, worth: area.worth, color: area.color }
  })

  var class = Assignment("Untitled assignment", categories[0])
  for category in categories[1..] { class.add_category(category) }
  for remark in Remark.all {
    comment = Comment {
      id: CommentId(0),
      category: class.categories[Int(remark.area)].id,
      kind: remark.kind,
      title: remark.title,
      advice: advice(remark),
      effect: Effect { points: remark.points, cap: remark.cap },
    }

    class.add_comment(comment) catch _ { panic("its category has been added") }
  }

  class
}
