// Each way to change the rubric and the bank.
part of assignment

pub fn Assignment.add_category(edit self, category: Category) -> ignorable CategoryId {
  claim identical(self, Assignment { ..old self, categories: @categories, next_id: @next_id })
  claim @categories == old @categories + [Category { ..category, id: result }]

  id = CategoryId(@next_id)
  @categories.push(Category { ..category, id })
  @next_id += 1
  id
}

// `seen` is the version that was edited. A newer one is never written over.
pub fn Assignment.change_category(edit self, seen: Category, changed: Category) {
  claim succeeds == (old @category(changed.id) == seen)
  claim identical(self, Assignment { ..old self, categories: @categories })
  claim if fails { identical(self, old self) }
  claim if succeeds {
    @categories == (old @categories).map(it => if it.id == changed.id { changed } else { it })
  }

  at = @categories.find_where(category => category.id == changed.id) else fail Refusal.gone
  if @categories[at] != seen { fail Refusal.outdated }
  @categories[at] = changed
}

pub fn Assignment.remove_category(edit self, id: CategoryId) {
  spec is_needed = old @categories.size == 1 or (old @bank).any(comment => comment.category == id)
  claim fails == (old @category(id) is none or is_needed)
  claim identical(self, Assignment { ..old self, categories: @categories })
  claim if fails { identical(self, old self) }
  claim if succeeds {
    @categories == (old @categories).filter(category => category.id != id)
  }

  at = @categories.find_where(category => category.id == id) else fail Refusal.gone
  if @categories.size == 1 { fail Refusal.last_category }
  if @bank.any(comment => comment.category == id) { fail Refusal.has_comments }
  proof removing_is_filtering(@categories, at, category => category.id != id)
  _ = @categories.remove(at)
}

pub fn Assignment.add_comment(edit self, comment: Comment) -> ignorable CommentId {
  claim fails == (old @category(comment.category) is none)
  claim identical(self, Assignment { ..old self, bank: @bank, next_id: @next_id })
  claim if fails { identical(self, old self) }
  claim if succeeds { @bank == old @bank + [Comment { ..comment, id: result }] }

  if not @categories.any(category => category.id == comment.category) { fail Refusal.gone }
  id = CommentId(@next_id)
  @bank.push(Comment { ..comment, id })
  @next_id += 1
  id
}

// `seen` is the version that was edited. A newer one is never written over.
pub fn Assignment.change_comment(edit self, seen: Comment, changed: Comment) {
  claim succeeds == (old @comment(changed.id) == seen and @category(changed.category) is not none)
  claim identical(self, Assignment { ..old self, bank: @bank })
  claim if fails { identical(self, old self) }
  claim if succeeds {
    @bank == (old @bank).map(comment => if comment.id == changed.id { changed } else { comment })
  }

  at = @bank.find_where(comment => comment.id == changed.id) else fail Refusal.gone
  if @bank[at] != seen { fail Refusal.outdated }
  if not @categories.any(category => category.id == changed.category) { fail Refusal.gone }
  @bank[at] = changed
}

pub fn Assignment.remove_comment(edit self, id: CommentId) {
  claim fails == (old @comment(id) is none)
  claim identical(self, Assignment { ..old self, bank: @bank, essays: @essays })
  claim if fails { identical(self, old self) }
  claim @bank == (old @bank).filter(comment => comment.id != id)

  // Its marks go too, and every other mark stays.
  claim @essays.size == old @essays.size
  claim if succeeds {
    every i, was in old @essays {
      now = @essays[i]
      now == Essay { ..was, marks: now.marks }
        and now.marks == was.marks.filter(mark => mark.comment != id)
    }
  }

  at = @bank.find_where(comment => comment.id == id) else fail Refusal.gone
  for edit essay in @essays { essay.marks.retain(mark => mark.comment != id) }
  proof removing_is_filtering(@bank, at, comment => comment.id != id)
  _ = @bank.remove(at)
}
