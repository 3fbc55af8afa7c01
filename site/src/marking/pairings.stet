// The preview of a stack of revisions, where the teacher settles whose each one is.
import ../desk/desk
import ../rules/essay { StudentId }
import ../rules/pairing { Candidate, Choice, Line, Pasted }
import ../rules/prose

pub view Pairings(lines: [Line], on.choose: (Pasted, Choice)) {
  live students = pairing.candidates(desk.work)
  live unsettled = lines.count(line => line.obstacle is not none)

  <ol class="pairings bare-list" aria-label="Revisions found">
    for at, line in lines key at {
      <Pairing
        number={at + 1}
        line={line}
        students={@students}
        on.choose={on.choose((line.pasted, value))}
      />
    }
  </ol>
  <p class="unsettled" role="status">
    if @unsettled > 0 {
      "Settle {@unsettled.with_noun("essay", "essays")} above before any can be added."
    }
  </p>
}

view Pairing(number: Int, line: Line, students: [Candidate], on.choose: Choice) {
  live submission = line.pasted.submission

  <li class.left-out={line.choice == :left_out}>
    <span class="essay">
      <strong>{@submission.student}</strong>
      <small class="muted">
        "{prose.word_count(@submission.text).with_noun("word", "words")} · {prose.opening(@submission.text)}"
      </small>
    </span>
    <select
      aria-label="Student for essay {number}, {@submission.student}"
      aria-invalid={line.obstacle is not none}
      aria-describedby={if line.obstacle is not none { "obstacle-{number}" }}
      value={if line.obstacle == :gone { "" } else { option_for(line.choice) }}
      on.change={if choice_for(value) is some(choice) { on.choose(choice) }}
    >
      <option value="" disabled>"Choose…"</option>
      <option value={option_for(:new_student)}>"Make it a new student"</option>
      <option value={option_for(:left_out)}>"Leave it out"</option>
      <optgroup label="A revision by">
        for student in students {
          <option value={option_for(:student(student.id))}>{student.label}</option>
        }
      </optgroup>
    </select>
    if line.obstacle is some(obstacle) {
      <small id="obstacle-{number}" class="obstacle danger">{obstacle.message}</small>
    }
  </li>
}

fn option_for(choice: Choice?) -> Text {
  match choice {
    none => ""
    some(:new_student) => "new"
    some(:left_out) => "out"
    some(:student(id)) => "{Int(id)}"
  }
}

fn choice_for(option: Str) -> Choice? {
  match option {
    "new" => :new_student
    "out" => :left_out
    else => :student(StudentId(try option.to_int()))
  }
}
