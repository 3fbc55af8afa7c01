// Finds comments in the bank as the teacher types.
import text_search
import ./assignment { Assignment }
import ./rubric { Comment }

// Each typed word has to be in a comment's title, category or advice. A title with a word that
// starts as typed comes first, since Enter attaches the first. The most used come next.
pub fn comments(class: Assignment, typed: Str) -> List<Comment> {
  found = class.bank.filter(comment => {
    text = "{comment.title} {class.category_of(comment).name} {comment.advice}"
    typed.words().all(word => text_search.contains(text, word))
  })

  uses = Map.of(found, comment => (comment.id, class.essays.sum(essay => essay.uses(comment.id))))
  found.sorted_by(comment => {
    (
      not text_search.contains(" {comment.title}", " {typed.trim()}"),
      -(uses.get(comment.id) else 0),
    )
  })
}
