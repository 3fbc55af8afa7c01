// What adding the pasted essays would do to a class, and the change that does it.
import ./assignment { Assignment, Refusal }
import ./choices { Choices }
import ./intake { Submission }
import ./pairing { Line }

// `repeats` counts the essays that are left out since they're there already.
pub type Batch = essays(fresh: List<Submission>, repeats: Int) | revisions(lines: List<Line>)

pub fn of_essays(class: Assignment, found: [Submission]) -> Batch {
  fresh = intake.without_repeats(found, class.essays)
  repeats = found.size - fresh.size
  :essays(fresh, repeats)
}

// No revision is left out as a repeat, since a student may hand in the same words again.
pub fn of_revisions(class: Assignment, found: [Submission], choices: Choices) -> Batch {
  :revisions(pairing.preview(class, found, choices.valid_in(class)))
}

// Whether dropping it would lose nothing. A revision that she has left out may still be wanted.
pub fn Batch.is_empty(self) -> Bool {
  match self {
    :essays(fresh, _) => fresh.is_empty()
    :revisions(lines) => lines.is_empty()
  }
}

pub fn Batch.count_to_add(self) -> Int {
  match self {
    :essays(fresh, _) => fresh.size
    :revisions(lines) => lines.count(line => line.choice != :left_out)
  }
}

pub fn Batch.can_be_added(self) -> Bool {
  has_obstacle = self is :revisions(lines) and lines.any(line => line.obstacle is not none)
  @count_to_add() > 0 and not has_obstacle
}

// Another tab may have changed the class since she saw the batch. If that has changed whose the
// revisions are, they're refused.
pub fn Batch.add_to(self, edit class: Assignment, choices: Choices) {
  match self {
    :essays(fresh, _) => for essay in fresh { class.add_essay(essay.student, essay.text) }
    :revisions(lines) => {
      now = pairing.preview(class, lines.map(it => it.pasted.submission), choices.valid_in(class))
      if now.map(it => it.choice) != lines.map(it => it.choice) { fail Refusal.outdated }
      pairing.add_all(edit class, lines)
    }
  }
}
