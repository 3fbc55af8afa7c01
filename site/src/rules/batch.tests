import ./helpers { empty_class }

fn with_ada_done() -> Assignment {
  var class = empty_class()
  class.set_done(class.add_essay("Ada", "Words."), true)
  class
}

const adas_words = [Submission { student: "Ada", text: "Words." }]

test "the same words again are left out as an essay, and added as a revision" {
  var class = with_ada_done()
  as_essays = of_essays(class, adas_words)
  expect as_essays.is_empty() and not as_essays.can_be_added()

  as_revisions = of_revisions(class, adas_words, Choices())
  expect as_revisions.count_to_add() == 1 and as_revisions.can_be_added()
  as_revisions.add_to(edit class, Choices())
  expect class.essays.map(essay => essay.is_revision()) == [false, true]
}

test "revisions are refused if they no longer pair as she saw them" {
  var class = with_ada_done()
  seen = of_revisions(class, adas_words, Choices())
  class.add_essay("Ada", "I am the other one.")
  expect seen.add_to(edit class, Choices()) fails Refusal.outdated
}
