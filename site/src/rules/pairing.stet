// Works out whose revision each pasted essay is, and what's in the way of adding them.
import unicode
import ./assignment { Assignment }
import ./drafts
import ./essay { StudentId }
import ./intake { Submission }
import ./prose
import ./wording

pub type Choice = student(StudentId) | new_student | left_out

pub table Obstacle | message: Str {
  no_match         | "No student has this name. Choose whose it is."
  several_match    | "More than one student has this name. Choose whose it is."
  gone             | "The student that you chose has been deleted. Choose again."
  unfinished       | "This student's newest draft isn't done, so it can't have a revision yet."
  doubled          | "This student has more than one revision here, and can only be given one."
}

// Her choices go by this and not by position, so none slips to another essay as she edits the
// stack. `twins_before` counts the earlier essays that have the same name and the same words.
pub data Pasted { submission: Submission, twins_before: Int }

pub data Line { pasted: Pasted, choice: Choice?, obstacle: Obstacle? }

// An essay goes where she has chosen, or else to the one student who has its name.
pub fn preview(class: Assignment, found: [Submission], chosen: Map<Pasted, Choice>) -> List<Line> {
  claim result.size == found.size
  claim every at, line in result {
    line.pasted.submission == found[at]
      and line.choice == (chosen.get(line.pasted) else match_for(class, found[at].student))
  }

  // A line is settled once it has a choice, unless that's a student who can't have the revision.
  claim every line in result {
    (line.obstacle is none) == match line.choice {
      none => false
      some(:student(id)) => result.count(other => other.choice == line.choice) == 1
        and drafts.newest_of(class, id)?.is_done == true
      some(_) => true
    }
  }

  paired = List.filled_by(found.size, at => {
    pasted = Pasted {
      submission: found[at],
      twins_before: found[..at].count(it => it == found[at]),
    }

    choice = chosen.get(pasted) else match_for(class, found[at].student)
    Line { pasted, choice, obstacle: none }
  })

  paired.map(line => Line { ..line, obstacle: obstacle_to(line, paired, class) })
}

fn match_for(class: Assignment, name: Str) -> Choice? {
  spec matching = drafts.firsts(class).filter(first => name_key(first.student) == name_key(name))
  claim (result is none) == (matching.size != 1 or name == intake.unnamed)
  claim result is none or result == Choice.student(matching[0].author())

  [student] = students_named(class, name) else return none
  :student(student)
}

// Two essays that came with no name needn't be by the same student.
fn students_named(class: Assignment, name: Str) -> List<StudentId> {
  if name == intake.unnamed { return [] }
  wanted = name_key(name)
  drafts.firsts(class).filter(first => name_key(first.student) == wanted).map(it => it.author())
}

fn name_key(name: Str) -> Text {
  unicode.name_key(prose.words(name).map(word => "{word.text}{word.gap}").join(""))
}

fn obstacle_to(line: Line, lines: [Line], class: Assignment) -> Obstacle? {
  match line.choice {
    none if students_named(class, line.pasted.submission.student).is_empty() => :no_match
    none => :several_match
    some(:student(id)) => {
      newest = drafts.newest_of(class, id) else return :gone
      if not newest.is_done { return :unfinished }
      if lines.count(other => other.choice == line.choice) > 1 { :doubled } else { none }
    }
    some(_) => none
  }
}

// The rules may still refuse one, if another tab has changed its student since the preview.
pub fn add_all(edit class: Assignment, lines: [Line]) {
  require lines.all(line => line.obstacle is none and line.choice is not none)

  // No draft that was there is changed, and each essay that isn't left out is added.
  claim class.essays.size >= old class.essays.size
  claim every i, was in old class.essays { class.essays[i] == was }
  claim class.bank == old class.bank and class.categories == old class.categories
  claim if succeeds {
    class.essays.size == old class.essays.size + lines.count(line => line.choice != :left_out)
  }

  for line in lines {
    submission = line.pasted.submission
    match line.choice {
      some(:student(id)) => class.add_revision(id, submission.text)
      some(:new_student) => class.add_essay(submission.student, submission.text)
      else => {}
    }
  }
}

pub data Candidate { key id: StudentId, label: Text }

// The students to choose from. Those who share a name are told apart by place and by first words.
pub fn candidates(class: Assignment) -> List<Candidate> {
  firsts = drafts.firsts(class)
  keys = firsts.map(first => name_key(first.student))
  List.filled_by(firsts.size, at => {
    var label = copy firsts[at].student
    if keys.count(key => key == keys[at]) > 1 {
      label.add(", {wording.ordinal(at + 1)} in the stack: “{prose.opening(firsts[at].text)}”")
    }

    Candidate { id: firsts[at].author(), label }
  })
}
