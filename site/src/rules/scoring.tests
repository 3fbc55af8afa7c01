import ./helpers { category_worth, marked_with, mistake, strength }
import ./points

fn summary(found: [Group]) -> List<Text> {
  found.map(group => "{group.comment.title} ×{group.count} = {points.plain(group.points)}")
}

test "a repeated mistake is one group, which stops growing at its cap" {
  (count, cost) = each((1, "1.5"), (2, "3"), (3, "4"), (40, "4"))
  scored = score(category_worth(1, 10), [mistake(1, 1, 1.5, 4)], marked_with([1].repeat(count)))
  expect summary(scored.mistakes) == ["Comment 1 ×{count} = {cost}"]
}

test "when a category runs out, its largest mistakes are charged first" {
  bank = [mistake(1, 1, 1, 1), mistake(2, 1, 2, 2), mistake(3, 1, 2, 4)]
  scored = score(category_worth(1, 5), bank, marked_with([1, 2, 3, 3]))
  expect summary(scored.mistakes) == ["Comment 3 ×2 = 4", "Comment 2 ×1 = 1", "Comment 1 ×1 = 0"]
  expect scored.earned == 0
}

test "praise wins back only what was lost" {
  bank = [mistake(1, 1, 1, 20), strength(2, 1, 2, 3)]
  category = category_worth(1, 5)
  expect score(category, bank, marked_with([2])).earned == 5
  expect summary(score(category, bank, marked_with([1, 2])).praise) == ["Comment 2 ×1 = 1"]
  expect score(category, bank, marked_with([1].repeat(9) + [2, 2])).earned == 3
}

test "another category's comments, and unused ones, count for nothing" {
  bank = [mistake(1, 1, 1, 1), mistake(2, 2, 3, 3)]
  scored = score(category_worth(1, 5), bank, marked_with([2]))
  expect scored.mistakes.is_empty() and scored.earned == 5
}

test "of two equal mistakes, the more frequent is charged first" {
  bank = [mistake(1, 1, 2, 2), mistake(2, 1, 1, 2)]
  scored = score(category_worth(1, 3), bank, marked_with([1, 2, 2]))
  expect summary(scored.mistakes) == ["Comment 2 ×2 = 2", "Comment 1 ×1 = 1"]
}

test "a serious mark takes twice the points, is still one mark, and stops at the cap" {
  (count, serious, cost) = each((1, 1, "3"), (2, 1, "4.5"), (2, 2, "5"), (9, 1, "5"))
  essay = marked_with([1].repeat(count), flagged: [0, 1][..serious])
  scored = score(category_worth(1, 10), [mistake(1, 1, 1.5, 5)], essay)
  expect summary(scored.mistakes) == ["Comment 1 ×{count} = {cost}"]
  expect scored.mistakes[0].serious == serious
}

test "a serious mark can make its mistake the largest, but takes no category below zero" {
  bank = [mistake(1, 1, 3, 3), mistake(2, 1, 2, 6)]
  scored = score(category_worth(1, 5), bank, marked_with([1, 2], flagged: [1]))
  expect summary(scored.mistakes) == ["Comment 2 ×1 = 4", "Comment 1 ×1 = 1"]
  expect scored.earned == 0
}

test "a flag on praise does nothing" {
  (category, bank) = (category_worth(1, 10), [mistake(1, 1, 5, 5), strength(2, 1, 1, 4)])
  expect score(category, bank, marked_with([1, 2], flagged: [1]))
    == score(category, bank, marked_with([1, 2]))
}
