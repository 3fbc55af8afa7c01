// What the teacher has chosen for the revisions that are waiting. A choice names a student by id,
// and a backup or Undo can give that id to someone else, so each is checked against the class.
import ./assignment { Assignment }
import ./drafts
import ./essay { Essay }
import ./pairing { Choice, Pasted }

// A choice for one essay, with what's needed to tell later whether it still means the same student.
// `student` is their first draft as it was last seen, and `is_missing` says that it has since gone.
data RecordedChoice { pasted: Pasted, choice: Choice, student: Essay?, is_missing: Bool = false }

pub type Choices { stamp: Text? = none, recorded: List<RecordedChoice> = [] }

pub fn Choices.new() -> Choices { Choices {} }

pub fn Choices.choose(edit self, class: Assignment, pasted: Pasted, choice: Choice) {
  self = @rechecked_against(class)
  @recorded.retain(it => it.pasted != pasted)
  @recorded.push(RecordedChoice { pasted, choice, student: first_draft(class, choice) })
}

// The choices that still mean in this class what they meant when she made them.
pub fn Choices.valid_in(self, class: Assignment) -> Map<Pasted, Choice> {
  claim if class.stamp != @stamp { result.is_empty() }

  // A choice never leads to anyone but the writer of the first draft that she saw.
  claim every pasted, choice in result {
    @recorded.any(it => {
      it.pasted == pasted and it.choice == choice and every first in drafts.firsts(class) {
        choice != Choice.student(first.author()) or it.student?.text == first.text
      }
    })
  }

  Map.of(@rechecked_against(class).recorded, it => (it.pasted, it.choice))
}

// Forgets the choices that aren't valid there, and notes who has been renamed or has gone missing.
pub fn Choices.rechecked_against(self, class: Assignment) -> Choices {
  recorded = if class.stamp == @stamp {
    @recorded.filter_map(it => it.rechecked_against(class))
  } else {
    []
  }

  Choices { stamp: class.stamp, recorded }
}

// A student who's missing may be brought back, but can't have been renamed meanwhile.
fn RecordedChoice.rechecked_against(self, class: Assignment) -> RecordedChoice? {
  now = first_draft(class, @choice) else return RecordedChoice { ..self, is_missing: true }
  seen = try @student
  if now.text != seen.text or (@is_missing and now.student != seen.student) { return none }
  RecordedChoice { ..self, student: now, is_missing: false }
}

fn first_draft(class: Assignment, choice: Choice) -> Essay? {
  class.essays.first_where(it => not it.is_revision() and choice == Choice.student(it.author()))
}
