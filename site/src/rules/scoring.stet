// Scores one essay in one category of the rubric.
import ./essay { Essay, Mark }
import ./points { Points }
import ./rubric { Category, CategoryId, Comment, CommentId, Kind }

part proofs/scoring

// All the uses of one comment in one essay, and the points that they really took or won back.
// `count` has every mark once, and `serious` is how many of those are serious.
pub data Group { comment: Comment, count: Int, serious: Int = 0, points: Points }

pub data Score { category: Category, mistakes: List<Group>, praise: List<Group>, earned: Points }

// Each of the `count` marks takes the comment's points, and each serious one takes them again.
pub fn uncapped(comment: Comment, count: Int, serious: Int) -> Points {
  comment.effect.points * (count + serious)
}

// What those marks are worth, if their category has the points to spare.
pub fn capped(comment: Comment, count: Int, serious: Int) -> Points {
  claim result.units
    == min(comment.effect.points.units * (count + serious), comment.effect.cap.units)

  min(uncapped(comment, count, serious), comment.effect.cap)
}

pub fn score(category: Category, bank: [Comment], essay: Essay) -> Score {
  proved require bank.all_distinct(comment => comment.id)
  claim result.category == category

  // No category falls below zero, or rises above what it's worth.
  claim 0 <= result.earned <= category.worth
  claim if essay.marks.is_empty() { result.earned == category.worth }

  // A repeated mistake is one group, which never costs more than its cap. Praise is the same.
  claim has_each_comment_once(result.mistakes) and has_each_comment_once(result.praise)
  claim every group in result.mistakes { is_fair(group, category.id, :mistake, bank, essay) }
  claim every group in result.praise { is_fair(group, category.id, :praise, bank, essay) }

  // A mistake costs all of its capped points, unless its category has run out. Then the largest
  // mistakes are charged first.
  claim hundredths(result.mistakes) == category.worth.units or result.mistakes.all(is_in_full)
  claim is_largest_first(result.mistakes)

  // The score is exactly what the bank says.
  claim result.earned.units == due(category, bank, essay)

  // Every comment that was used is listed, and the lists account for every point.
  claim every comment in bank {
    if comment.category == category.id and essay.uses(comment.id) > 0 {
      listed = if comment.kind == :mistake { result.mistakes } else { result.praise }
      listed.any(group => group.comment == comment)
    }
  }

  spec lost = hundredths(result.mistakes) - hundredths(result.praise)
  claim result.earned.units == category.worth.units - lost

  mistakes = within(category.worth, groups(category.id, :mistake, bank, essay))
  praise = within(total(mistakes), groups(category.id, :praise, bank, essay))
  Score { category, mistakes, praise, earned: category.worth - total(mistakes) + total(praise) }
}

pub spec fn has_each_comment_once(found: [Group]) -> Bool {
  found.all_distinct(group => group.comment.id)
}

// The group counts every mark of a comment as the bank has it now, and comes to no more than the
// comment's cap, or than its points for each ordinary mark and twice that for each serious one.
pub spec fn is_fair(
  group: Group,
  category: CategoryId,
  kind: Kind,
  bank: [Comment],
  essay: Essay,
) -> Bool {
  comment = group.comment
  bank.has(comment)
    and comment.category == category
    and comment.kind == kind
    and group.count == essay.marks.count(mark => mark.comment == comment.id)
    and group.count > 0
    and group.serious == flags_on(comment, essay.marks)
    and 0 <= group.points <= comment.effect.cap
    and group.points.units <= before_cap(comment, essay.marks)
}

spec fn flags_on(comment: Comment, marks: [Mark]) -> Int {
  if comment.kind == :praise { return 0 }
  marks.count(mark => mark.comment == comment.id and mark.is_flagged)
}

// What a comment's marks come to, one by one, in hundredths of a point.
spec fn before_cap(comment: Comment, marks: [Mark]) -> Int {
  marks.sum(mark => {
    once = comment.effect.points.units
    if mark.comment != comment.id { return 0 }
    if mark.is_flagged and comment.kind == :mistake { 2 * once } else { once }
  })
}

// What an essay should earn in a category, in hundredths of a point.
pub spec fn due(category: Category, bank: [Comment], essay: Essay) -> Int {
  left = max(category.worth.units - asked(category.id, :mistake, bank, essay), 0)
  won_back = asked(category.id, :praise, bank, essay)
  min(left + won_back, category.worth.units)
}

// What a category's mistakes, or its praise, add up to once each comment has been capped.
spec fn asked(category: CategoryId, kind: Kind, bank: [Comment], essay: Essay) -> Int {
  bank.sum(comment => {
    if comment.category != category or comment.kind != kind { return 0 }
    min(before_cap(comment, essay.marks), comment.effect.cap.units)
  })
}

// With no flag on a mistake, each mark comes to its comment's points just once, flagged praise too.
pub proof fn only_a_mistakes_flag_counts(category: Category, bank: [Comment], essay: Essay) {
  require every comment in bank {
    comment.kind == :praise or essay.marks.all(it => it.comment != comment.id or not it.is_flagged)
  }

  spec left =
    max(category.worth.units - asked_at_plain_points(category.id, :mistake, bank, essay), 0)
  spec won_back = asked_at_plain_points(category.id, :praise, bank, essay)
  claim due(category, bank, essay) == min(left + won_back, category.worth.units)

  prove every comment in bank {
    before_cap(comment, essay.marks)
      == comment.effect.points.units * essay.marks.count(mark => mark.comment == comment.id)
  } by {
    marks_add_up(comment, essay.marks)
  }
}

spec fn asked_at_plain_points(
  category: CategoryId,
  kind: Kind,
  bank: [Comment],
  essay: Essay,
) -> Int {
  bank.sum(comment => {
    count = essay.marks.count(mark => mark.comment == comment.id)
    if comment.category != category or comment.kind != kind { return 0 }
    min(comment.effect.points.units * count, comment.effect.cap.units)
  })
}

// Calling marks serious never raises a score.
pub proof fn flags_never_help(category: Category, bank: [Comment], before: Essay, after: Essay) {
  require after.marks.size == before.marks.size
  require every i, was in before.marks {
    after.marks[i].comment == was.comment and (after.marks[i].is_flagged or not was.is_flagged)
  }

  claim due(category, bank, after) <= due(category, bank, before)
}

spec fn is_in_full(group: Group) -> Bool {
  group.points == capped(group.comment, group.count, group.serious)
}

spec fn is_largest_first(found: [Group]) -> Bool {
  every i in 1..found.size {
    (larger, smaller) = (found[i - 1], found[i])
    capped(larger.comment, larger.count, larger.serious)
        >= capped(smaller.comment, smaller.count, smaller.serious)
      and (is_in_full(larger) or smaller.points == 0)
  }
}

// A claim adds up in hundredths of a point, where nothing can overflow.
pub spec fn hundredths(found: [Group]) -> Int { found.sum(group => group.points.units) }

// All that these groups charge for one comment, however many of them have it.
pub spec fn cost_of(comment: CommentId, found: [Group]) -> Int {
  found.sum(group => if group.comment.id == comment { group.points.units } else { 0 })
}

fn total(found: [Group]) -> Points {
  claim result.units == hundredths(found)

  found.sum(group => group.points)
}

// Gathers repeated marks into capped groups, with the largest first.
fn groups(category: CategoryId, kind: Kind, bank: [Comment], essay: Essay) -> List<Group> {
  proved require bank.all_distinct(comment => comment.id)
  claim has_each_comment_once(result)
  claim every group in result {
    is_fair(group, category, kind, bank, essay) and is_in_full(group)
  }

  claim every i in 1..result.size { result[i - 1].points >= result[i].points }
  claim hundredths(result) == asked(category, kind, bank, essay)
  claim every comment in bank {
    if comment.category == category and comment.kind == kind and essay.uses(comment.id) > 0 {
      result.any(group => group.comment == comment)
    }
  }

  var found = List<Group>()
  for comment in bank {
    proof marks_add_up(comment, essay.marks)
    count = essay.uses(comment.id)
    if comment.category == category and comment.kind == kind and count > 0 {
      serious = essay.serious_uses(comment)
      found.push(Group { comment, count, serious, points: capped(comment, count, serious) })
    }
  }

  found.sort_by(group => (-group.points.units, -group.count))
  found
}

// Gives each group its points in turn, until the budget runs out.
fn within(budget: Points, wanted: [Group]) -> List<Group> {
  proved require budget >= 0 and wanted.all(group => group.points >= 0)
  claim result.size == wanted.size
  claim every i, group in result { is_part_of(group, wanted[i]) }
  claim every i in 1..result.size { result[i - 1] == wanted[i - 1] or result[i].points == 0 }
  claim hundredths(result) == min(hundredths(wanted), budget.units)
  claim hundredths(result) == budget.units or result == wanted

  var left = budget, given = List<Group>()
  for at, group in wanted {
    invariant hundredths(given) == min(hundredths(wanted[..at]), budget.units)
    invariant left.units == budget.units - hundredths(given)
    invariant left == 0 or given == wanted[..at]

    points = min(group.points, left)
    given.push(Group { ..group, points })
    left -= points
  }

  given
}

spec fn is_part_of(part: Group, whole: Group) -> Bool {
  part == Group { ..whole, points: part.points } and 0 <= part.points <= whole.points
}
