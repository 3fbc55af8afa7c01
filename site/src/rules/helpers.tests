// Short ways to build the values that the rules' tests need.
import ./assignment { Assignment }
import ./essay { Essay, EssayId, Mark, Passage }
import ./points { Amount }
import ./rubric { Category, CategoryId, Comment, CommentId, Effect, Worth }

pub fn category_worth(id: Int, worth: Worth) -> Category {
  Category { id: CategoryId(id), name: "Category {id}", worth, color: :blue }
}

// It has one category, whose id is 1. Whatever is added to it gets the ids from 2 up.
pub fn empty_class(worth: Worth = 20) -> Assignment {
  Assignment("Essay 1", category_worth(1, worth))
}

pub fn mistake(id: Int, category: Int, each_time: Amount, cap: Amount) -> Comment {
  Comment {
    id: CommentId(id),
    category: CategoryId(category),
    kind: :mistake,
    title: "Comment {id}",
    advice: "",
    effect: Effect { points: each_time, cap },
  }
}

pub fn strength(id: Int, category: Int, each_time: Amount, cap: Amount) -> Comment {
  Comment { ..mistake(id, category, each_time, cap), kind: :praise }
}

// An essay with a mark for each of these comments. `flagged` has positions in that list.
pub fn marked_with(comments: [Int], flagged: [Int] = []) -> Essay {
  marks = List.filled_by(comments.size, i => {
    passage = Passage { start: i, end: i + 1 }
    Mark { comment: CommentId(comments[i]), passage, is_flagged: flagged.has(i) }
  })

  Essay { id: EssayId(0), student: "Ada", text: "Words.", marks }
}
