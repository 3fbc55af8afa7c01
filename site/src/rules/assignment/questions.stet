// Looks things up by id, and grades an essay. The questions about drafts are in drafts.stet.
part of assignment

fn Assignment.category(self, id: CategoryId) -> Category? {
  claim every category in @categories { category.id != id or result == category }
  claim if result is some(found) { found.id == id and @categories.has(found) }

  @categories.first_where(category => category.id == id)
}

// The comment has to be one of this assignment's. A view may rely on that, since it's drawn only
// after its parent has passed it a comment from the work as it is now.
pub fn Assignment.category_of(self, comment: Comment) -> Category {
  @category(comment.category) else panic("every comment's category is in the rubric")
}

pub fn Assignment.comment(self, id: CommentId) -> Comment? {
  claim every comment in @bank { comment.id != id or result == comment }
  claim if result is some(found) { found.id == id and @bank.has(found) }

  @bank.first_where(comment => comment.id == id)
}

pub fn Assignment.essay(self, id: EssayId) -> Essay? {
  claim every essay in @essays { essay.id != id or result == essay }
  claim if result is some(found) { found.id == id and @essays.has(found) }

  @essays.first_where(essay => essay.id == id)
}

pub fn Assignment.worth(self) -> Points {
  claim result.units == @categories.sum(category => category.worth.units)
  claim result > 0

  @categories.sum(category => category.worth)
}

// The screens get every grade from here, so these claims are about what a student is given.
pub fn Assignment.grade(self, essay: Essay) -> Grade {
  claim result.scores == @categories.map(category => scoring.score(category, @bank, essay))

  claim result.is_fair_to(essay, @bank)
  claim every comment in @bank { essay.uses(comment.id) == 0 or result.lists(comment) }

  // Over the whole grade, no mistake takes more than its cap.
  claim every comment in @bank {
    scoring.cost_of(comment.id, result.mistakes()) <= comment.effect.cap.units
  } by {
    grading.no_cap_is_passed(result, essay, @bank, comment)
  }

  // The total is what the rubric and the bank say now, and the listed costs account for all of it.
  spec lost = scoring.hundredths(result.mistakes()) - scoring.hundredths(result.praise())
  claim result.earned().units == @categories.sum(category => scoring.due(category, @bank, essay))
  claim result.earned().units == @worth().units - lost
  claim 0 <= result.earned() <= @worth()
  claim if essay.marks.is_empty() { result.earned() == @worth() }

  graded = grading.grade(@categories, @bank, essay)
  proof grading.scores_add_up(graded.scores)
  prove graded.scores.sum(score => score.category.worth.units)
    == @categories.sum(category => category.worth.units)
  graded
}

// An essay that hasn't been read has no total.
pub fn Assignment.total(self, essay: Essay) -> Points? {
  claim (result is none) == (not essay.is_done and essay.marks.is_empty())
  claim if result is some(earned) {
    earned.units == @categories.sum(category => scoring.due(category, @bank, essay))
  }

  if essay.is_read() { @grade(essay).earned() } else { none }
}
