// The lemmas that carry a category's claims over to a whole grade.
part of grading

// A comment belongs to one category, so joining the categories' lists can't repeat it.
proof fn categories_share_no_comment(
  bank: [Comment],
  scores: [Score],
  listed: fn(Score) -> List<Group>,
) {
  require bank.all_distinct(comment => comment.id)
  require scores.all_distinct(score => score.category.id)
  require every score in scores {
    has_each_comment_once(listed(score)) and every group in listed(score) {
      bank.has(group.comment) and group.comment.category == score.category.id
    }
  }

  claim has_each_comment_once(scores.flat_map(listed))

  if scores.size > 0 {
    categories_share_no_comment(bank, scores[..scores.size - 1], listed)
  }
}

// If each category's lists account for its score, then all the lists account for the total.
pub proof fn scores_add_up(scores: [Score]) {
  require every score in scores {
    score.earned.units
      == score.category.worth.units - hundredths(score.mistakes) + hundredths(score.praise)
  }

  claim scores.sum(score => score.earned.units)
    == scores.sum(score => score.category.worth.units)
      - hundredths(scores.flat_map(score => score.mistakes))
      + hundredths(scores.flat_map(score => score.praise))

  if scores.size > 0 { scores_add_up(scores[..scores.size - 1]) }
}

pub proof fn no_cap_is_passed(graded: Grade, essay: Essay, bank: [Comment], comment: Comment) {
  require bank.all_distinct(it => it.id) and bank.has(comment) and graded.is_fair_to(essay, bank)
  claim scoring.cost_of(comment.id, graded.mistakes()) <= comment.effect.cap.units

  one_group_keeps_the_cap(graded.mistakes(), comment)
}

// A comment that has one group costs just what that group does.
proof fn one_group_keeps_the_cap(found: [Group], comment: Comment) {
  require has_each_comment_once(found)
  require every group in found {
    group.comment.id != comment.id or group.points <= comment.effect.cap
  }

  claim scoring.cost_of(comment.id, found) <= comment.effect.cap.units
  claim if found.all(group => group.comment.id != comment.id) {
    scoring.cost_of(comment.id, found) == 0
  }

  if found.size > 0 { one_group_keeps_the_cap(found[..found.size - 1], comment) }
}
