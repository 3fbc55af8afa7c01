// Grades a whole essay, and picks what its student should fix first.
import ./essay { Essay }
import ./points { Points }
import ./rubric { Category, Comment }
import ./scoring { Group, Score, has_each_comment_once, hundredths }

part proofs/grading

pub type Grade { pub readonly scores: List<Score>, pub readonly priorities: List<Group> }
  claim are_costliest(@priorities, @scores.flat_map(score => score.mistakes))
  // No comment is counted in two places, or takes up two of the priorities.
  claim has_each_comment_once(@scores.flat_map(score => score.mistakes))
  claim has_each_comment_once(@scores.flat_map(score => score.praise))
  claim has_each_comment_once(@priorities)

pub fn grade(categories: [Category], bank: [Comment], essay: Essay) -> Grade {
  proved require categories.all_distinct(category => category.id)
  proved require bank.all_distinct(comment => comment.id)
  claim result.scores == categories.map(category => scoring.score(category, bank, essay))
  claim result.is_fair_to(essay, bank)
  claim every category in categories {
    every comment in bank {
      if comment.category == category.id and essay.uses(comment.id) > 0 { result.lists(comment) }
    }
  }

  scores = categories.map(category => scoring.score(category, bank, essay))
  proof categories_share_no_comment(bank, scores, score => score.mistakes)
  proof categories_share_no_comment(bank, scores, score => score.praise)
  priorities = costliest(scores.flat_map(score => score.mistakes))
  Grade { scores, priorities }
}

// Every group is of a comment that's on this essay, as the bank has it now.
pub spec fn Grade.is_fair_to(self, essay: Essay, bank: [Comment]) -> Bool {
  every score in @scores {
    score.mistakes.all(group => scoring.is_fair(group, score.category.id, :mistake, bank, essay))
      and score.praise.all(group => scoring.is_fair(group, score.category.id, :praise, bank, essay))
  }
}

pub spec fn Grade.lists(self, comment: Comment) -> Bool {
  any score in @scores {
    listed = if comment.kind == :mistake { score.mistakes } else { score.praise }
    listed.any(group => group.comment == comment)
  }
}

// Three of the mistakes are chosen if there are that many, with none chosen twice and the costliest
// first. No mistake that's left out cost more than one that's chosen.
spec fn are_costliest(chosen: [Group], mistakes: [Group]) -> Bool {
  is_drawn_from_them = every group in chosen {
    mistakes.has(group) and chosen.count(it => it == group) <= mistakes.count(it => it == group)
  }

  is_in_order = every i in 1..chosen.size { may_go_before(chosen[i - 1], chosen[i]) }
  misses_none = every other in mistakes {
    chosen.has(other) or every group in chosen { may_go_before(group, other) }
  }

  chosen.size == min(mistakes.size, 3) and is_drawn_from_them and is_in_order and misses_none
}

// Of two mistakes that cost the same, the more frequent is the habit to break first.
spec fn may_go_before(first: Group, second: Group) -> Bool {
  first.points > second.points or (first.points == second.points and first.count >= second.count)
}

fn costliest(mistakes: [Group]) -> List<Group> {
  proved require has_each_comment_once(mistakes)
  claim has_each_comment_once(result)
  claim are_costliest(result, mistakes)

  ranked = mistakes.sorted_by(group => (-group.points.units, -group.count))
  ranked.first_items(3).list()
}

pub fn Grade.earned(self) -> Points {
  claim result.units == @scores.sum(score => score.earned.units)

  @scores.sum(score => score.earned)
}

pub fn Grade.mistakes(self) -> List<Group> {
  claim has_each_comment_once(result)
  claim every group: Group {
    result.has(group) == @scores.any(score => score.mistakes.has(group))
  }

  @scores.flat_map(score => score.mistakes)
}

// The mistakes that aren't priorities, with the costliest first.
pub fn Grade.lesser_mistakes(self) -> List<Group> {
  // Between the two lists, a student is shown each mistake exactly once, and nothing else.
  spec shown = @priorities + result
  claim has_each_comment_once(shown)
  claim every group in @mistakes() { shown.has(group) }
  claim every group in shown { @mistakes().has(group) }

  claim every i in 1..result.size { result[i - 1].points >= result[i].points }
  claim every lesser in result { @priorities.all(group => group.points >= lesser.points) }

  rest = @mistakes().filter(group => not @priorities.has(group))
  prove has_each_comment_once(rest)
  ranked = rest.sorted_by(group => -group.points.units)
  prove has_each_comment_once(ranked)
  prove every lesser in ranked { @mistakes().has(lesser) and not @priorities.has(lesser) }
  prove every lesser in ranked {
    @priorities.all(group => group.comment.id != lesser.comment.id)
  }

  ranked
}

pub fn Grade.praise(self) -> List<Group> {
  claim has_each_comment_once(result)
  claim every group: Group {
    result.has(group) == @scores.any(score => score.praise.has(group))
  }

  @scores.flat_map(score => score.praise)
}
