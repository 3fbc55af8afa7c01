// What the teacher has chosen for the revisions that are waiting. A choice names a student by id,
// and a backup or Undo can give that id to someone else, so each is checked against the class.
import ./assignment { Assignment }
import ./essay { Essay }
import ./pairing { Choice, Pasted }

// `student` is the first draft of the one who was chosen, as it was last seen in the class.
data Made { pasted: Pasted, choice: Choice, student: Essay?, is_missing: Bool = false }

pub type Choices { stamp: Text? = none, made: List<Made> = [] }

pub fn Choices.new() -> Choices { Choices {} }

pub fn Choices.choose(edit self, class: Assignment, pasted: Pasted, choice: Choice) {
  self = @carried_to(class)
  @made.retain(it => it.pasted != pasted)
  @made.push(Made { pasted, choice, student: first_draft(class, choice) })
}

// The choices that still mean in this class what they meant when she made them.
pub fn Choices.held_in(self, class: Assignment) -> Map<Pasted, Choice> {
  claim if class.stamp != @stamp { result.is_empty() }

  // A choice never leads to anyone but the writer of the first draft that she saw.
  claim every pasted, choice in result {
    @made.any(it => {
      it.pasted == pasted and it.choice == choice and every first in class.first_drafts() {
        choice != Choice.student(first.author()) or it.student?.text == first.text
      }
    })
  }

  Map.of(@carried_to(class).made, it => (it.pasted, it.choice))
}

// Forgets the rest for good, and notes who has been renamed or has gone missing.
pub fn Choices.carried_to(self, class: Assignment) -> Choices {
  made = if class.stamp == @stamp { @made.filter_map(it => it.carried_to(class)) } else { [] }
  Choices { stamp: class.stamp, made }
}

// A student who's missing may be brought back, but can't have been renamed meanwhile.
fn Made.carried_to(self, class: Assignment) -> Made? {
  now = first_draft(class, @choice) else return Made { ..self, is_missing: true }
  seen = try @student
  if now.text != seen.text or (@is_missing and now.student != seen.student) { return none }
  Made { ..self, student: now, is_missing: false }
}

fn first_draft(class: Assignment, choice: Choice) -> Essay? {
  class.essays.first_where(it => not it.is_revision() and choice == Choice.student(it.author()))
}
