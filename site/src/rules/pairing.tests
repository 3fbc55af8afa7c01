import ./helpers { empty_class }

// Their ids are 2 to 6. Only Cy's essay isn't done.
fn small_class() -> Assignment {
  var class = empty_class()
  for student in ["Zoë  King", "Ben", "Cy", "ben", intake.unnamed] {
    class.set_done(class.add_essay(student, "One two three four five six seven."), student != "Cy")
  }

  class
}

fn headed(name: Str, text: Str = "Again.") -> Submission { Submission { student: name, text } }

fn outcomes(found: [Submission], chosen: Map<Pasted, Choice> = Map()) -> List<Text> {
  preview(small_class(), found, chosen).map(line => match (line.obstacle, line.choice) {
    (some(obstacle), _) => "{obstacle.name}"
    (_, some(:student(id))) => "{Int(id)}"
    (_, choice) => if choice == :new_student { "new" } else { "out" }
  })
}

fn choosing(submission: Submission, choice: Choice, twins_before: Int = 0) -> Map<Pasted, Choice> {
  Map.of([choice], it => (Pasted { submission, twins_before }, it))
}

test "a name is matched whatever its case and spacing, and no more loosely" {
  for name in ["Zoë King", "ZOË KING", " zoe\u{308} \t\u{a0}king "] {
    expect outcomes([headed(name)]) == ["2"]
  }

  for name in ["Zoë", "ZoëKing", "Zoe King", "King Zoë", intake.unnamed] {
    expect outcomes([headed(name)]) == ["no_match"]
  }
}

test "each essay that can't be added has its reason" {
  found = ["Ben", "Cy", "Di", "Zoë King", "Zoë King"].map(name => headed(name))
  expect outcomes(found) == ["several_match", "unfinished", "no_match", "doubled", "doubled"]
  expect outcomes(found, choosing(found[3], :left_out, twins_before: 1))[3..] == ["2", "out"]
  expect outcomes(found[..4], choosing(found[2], :student(StudentId(2))))[2..]
    == ["doubled", "doubled"]
  expect outcomes(found, choosing(found[0], :student(StudentId(5))))[0] == "5"
  expect outcomes(found, choosing(found[0], :student(StudentId(99))))[0] == "gone"
  expect outcomes(found, choosing(found[1], :new_student))[1] == "new"
}

test "a choice stays with its essay when the one above is taken out" {
  (first, second) = (headed("Ben", text: "First."), headed("Ben", text: "Second."))
  expect outcomes([second], choosing(first, :left_out)) == ["several_match"]
  expect outcomes([second], choosing(second, :left_out)) == ["out"]
}

test "a student with several drafts is one match" {
  var class = small_class()
  for _ in 0..2 {
    add_all(edit class, preview(class, [headed("zoë king")], Map()))
    class.set_done(class.essays[class.essays.size - 1].id, true)
  }

  expect drafts.all_of(class, StudentId(2)).map(it => it.student) == List.filled(3, "Zoë  King")
}

expect candidates(small_class())[..4].map(it => it.label) == [
  "Zoë  King",
  "Ben, 2nd in the stack: “One two three four five six…”",
  "Cy",
  "ben, 4th in the stack: “One two three four five six…”",
]

type Place = Int where 0 <= it < 7

// A choice is of a student's id, or else 0 for a new student and 1 to leave the essay out.
test "a stack that's settled is added whole, each essay to the student that was chosen" (
  places: List<Place>,
) {
  before = small_class()
  found = List.filled_by(places.size, at => headed("Zoë King", text: "{at}"))
  var chosen = Map<Pasted, Choice>(), expected = List<Text>()
  for at, place in places {
    chosen[Pasted { submission: found[at], twins_before: 0 }] = match place {
      0 => :new_student
      1 => :left_out
      id => :student(StudentId(id))
    }

    if place != 1 { expected.push("{at} by {place}") }
  }

  lines = preview(before, found, chosen)
  is_allowed = not places.has(4) and places.all(id => id < 2 or places.count(it => it == id) == 1)
  expect lines.all(line => line.obstacle is none) == is_allowed
  if not is_allowed { return }

  var after = copy before
  add_all(edit after, lines)
  expect after.essays[..5] == before.essays
  expect after.essays[5..].map(it => "{it.text} by {Int(it.revised_by else StudentId(0))}")
    == expected
}
