// The sentences about a student's drafts that a copy has, both on the screen and as text.
import ./assignment { Assignment }
import ./drafts
import ./essay { Essay }
import ./points

// Says which draft a copy is of, if its student has several, and which counts if another does.
pub fn which_draft(class: Assignment, essay: Essay) -> Text? {
  if not drafts.has_several(class, essay.author()) { return none }
  (own, counted) = ("Draft {drafts.number(class, essay)}", drafts.counted_of(class, essay.author()))
  if counted.id == essay.id { return own }
  standing: Text = if total_of(class, counted) is some(total) {
    "with {total}"
  } else {
    "and hasn't been marked"
  }

  "{own}. Draft {drafts.number(class, counted)} counts, {standing}."
}

pub fn earlier_total(class: Assignment, earlier: Essay) -> Text {
  draft = "Draft {drafts.number(class, earlier)}"
  if total_of(class, earlier) is some(total) {
    "{draft} had {total}."
  } else {
    "{draft} hasn't been marked."
  }
}

fn total_of(class: Assignment, essay: Essay) -> Text? {
  points.out_of(try class.total(essay), class.worth())
}
