// Figures about the whole class. They have the one draft that counts for each student, and leave
// out those that haven't been read yet.
import ./assignment { Assignment }
import ./drafts
import ./essay { Essay }
import ./points { Points }
import ./rubric { Category, CommentId }
import ./scoring

pub fn read_drafts(class: Assignment) -> List<Essay> {
  claim result == drafts.counted(class).filter(essay => essay.is_done or essay.marks.size > 0)

  drafts.counted(class).filter(essay => essay.is_read())
}

// This has every draft, since deleting the comment takes it off them all.
pub fn essays_using(class: Assignment, comment: CommentId) -> Int {
  claim result == class.essays.count(essay => essay.marks.any(mark => mark.comment == comment))

  class.essays.count(essay => essay.uses(comment) > 0)
}

pub fn cost_to_class(class: Assignment, comment: CommentId) -> Points {
  mistakes = read_drafts(class).flat_map(essay => class.grade(essay).mistakes())
  mistakes.filter(group => group.comment.id == comment).sum(group => group.points)
}

pub fn mean_total(class: Assignment) -> Points? {
  claim is_mean(result, totals(class))

  mean(totals(class))
}

fn totals(class: Assignment) -> List<Points> {
  claim result.size == read_drafts(class).size
  claim every i, essay in read_drafts(class) {
    result[i].units == class.categories.sum(category => scoring.due(category, class.bank, essay))
  }

  read_drafts(class).map(essay => class.grade(essay).earned())
}

pub fn mean_in(class: Assignment, category: Category) -> Points? {
  claim is_mean(
    result,
    read_drafts(class).map(essay => scoring.score(category, class.bank, essay).earned),
  )

  mean(read_drafts(class).map(essay => scoring.score(category, class.bank, essay).earned))
}

// There's a mean if there are any values, and it's right to the nearest hundredth.
spec fn is_mean(found: Points?, values: [Points]) -> Bool {
  average = found else return values.is_empty()
  excess = average.units * values.size - values.sum(value => value.units)
  values.size > 0 and -values.size <= excess * 2 <= values.size
}

fn mean(values: [Points]) -> Points? {
  claim is_mean(result, values)

  if values.is_empty() { none } else { values.sum().div(values.size, :half_up) }
}

// Says what a change to the bank did to the grades.
pub fn describe_regrade(before: Assignment, after: Assignment) -> Text {
  var changes = List<Text>()
  counted_before = drafts.counted(before)
  for essay in drafts.counted(after) {
    earlier = counted_before.first_where(draft => draft.author() == essay.author()) else continue
    (was, now) = (standing(before, earlier), standing(after, essay))
    if was != now { changes.push("{essay.student} {was} → {now}") }
  }

  if changes.is_empty() { return "No grade changed." }
  rest = if changes.size > 3 { " and {changes.size - 3} more" } else { "" }
  "{changes.size.with_noun("grade", "grades")} changed: {changes.first_items(3).join(", ")}{rest}."
}

// An unfinished essay that loses its last mark is waiting again.
fn standing(class: Assignment, essay: Essay) -> Text {
  class.total(essay).map(points.plain) else "no grade"
}
