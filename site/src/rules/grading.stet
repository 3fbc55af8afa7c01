// Grades a whole essay, and picks what its student should fix first.
import ./essay { Essay }
import ./points { Points }
import ./rubric { Category, Comment }
import ./scoring { Group, Score }

pub data Grade { scores: List<Score>, priorities: List<Group> }

pub fn grade(categories: [Category], bank: [Comment], essay: Essay) -> Grade {
  claim result.scores == categories.map(category => scoring.score(category, bank, essay))
  claim are_costliest(result.priorities, result.scores.flat_map(score => score.mistakes))

  scores = categories.map(category => scoring.score(category, bank, essay))
  priorities = costliest(scores.flat_map(score => score.mistakes))
  Grade { scores, priorities }
}

// Three of the mistakes are chosen if there are that many, with none chosen twice and the costliest
// first. No mistake that's left out cost more than one that's chosen.
spec fn are_costliest(chosen: [Group], mistakes: [Group]) -> Bool {
  is_drawn_from_them = every group in chosen {
    mistakes.has(group) and chosen.count(it => it == group) <= mistakes.count(it => it == group)
  }

  is_in_order = every i in 1..chosen.size { chosen[i - 1].points >= chosen[i].points }
  misses_none = every other in mistakes {
    chosen.has(other) or every group in chosen { group.points >= other.points }
  }

  chosen.size == min(mistakes.size, 3) and is_drawn_from_them and is_in_order and misses_none
}

// Of two mistakes that cost the same, the more frequent is the habit to break first.
fn costliest(mistakes: [Group]) -> List<Group> {
  claim are_costliest(result, mistakes)

  ranked = mistakes.sorted_by(group => (-group.points.units, -group.count))
  ranked.first_items(3).list()
}

pub fn Grade.earned(self) -> Points { @scores.sum(score => score.earned) }

pub fn Grade.mistakes(self) -> List<Group> { @scores.flat_map(score => score.mistakes) }

// The mistakes that aren't priorities, with the costliest first.
pub fn Grade.lesser_mistakes(self) -> List<Group> {
  @mistakes().filter(group => not @priorities.has(group)).sorted_by(group => -group.points.units)
}

pub fn Grade.praise(self) -> List<Group> { @scores.flat_map(score => score.praise) }
