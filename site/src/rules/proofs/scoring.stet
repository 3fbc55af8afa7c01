part of scoring

// Adding up the marks one by one comes to the same as multiplying by their counts.
proof fn marks_add_up(comment: Comment, marks: [Mark]) {
  spec count = marks.count(mark => mark.comment == comment.id)
  claim before_cap(comment, marks)
    == comment.effect.points.units * (count + flags_on(comment, marks))
  claim flags_on(comment, marks) == marks.count(mark => mark.is_serious_use_of(comment))

  if marks.size > 0 { marks_add_up(comment, marks[..marks.size - 1]) }
}
