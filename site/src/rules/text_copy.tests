import ./classes { marked_class, with_unread_first_draft }
import ./essay { Mark, Passage }
import ./helpers { empty_class, mistake, strength }
import ./points { Points }
import ./rubric { Comment }

test "a text copy has each mistake and each mark once, and nothing of another student's" {
  class = marked_class()
  expect feedback_text(class, class.essays[0]) == """
    Essay 1
    Ada: 12.5 / 20

    FIX FIRST
    1. Thesis: −4 (once).
    2. Splice: −3 (2 × 2, capped at 3). Stop.
    3. Source: −1 (once).

    WHAT'S WORKING
    Vivid: +1 (once).

    FOR LATER
    Vague: −0.5 (once).

    RUBRIC
    Category 1: 12.5 / 20

    YOUR ESSAY
    One two [1] [2] six.
    Ten [3] [4] men. [5]

    NOTES
    [1] Vague
    [2] Splice
    [3] Splice
    [4] Source
    [5] Vivid
    [6] Thesis: Which side?
    """
}

test "a text copy says which marks are serious, unless their comment is praise" {
  var class = marked_class()
  (ada, splice) = (marked_class().essays[0], marked_class().bank[0])
  for at in [0, 5] { class.set_mark_flag(ada.id, ada.marks[at].id(), true) }
  text = feedback_text(class, class.essays[0])
  expect text.contains("""
    FIX FIRST
    1. Thesis: −4 (1 serious mark at double points: 1 × 8, capped at 4).
    2. Splice: −3 (2 marks, 1 serious at double points: 1 × 2 + 1 × 4, capped at 3). Stop.
    """)
  expect text.ends_with("""
    [2] Splice
    [3] Splice (Serious)
    [4] Source
    [5] Vivid
    [6] Thesis (Serious): Which side?
    """)

  class.change_comment(splice, Comment { ..splice, kind: :praise })
  as_praise = feedback_text(class, class.essays[0])
  expect as_praise.contains("Splice: +3 (2 × 2, capped at 3).")
    and as_praise.contains("[3] Splice\n")
}

test "a revision's copy gives no total for a draft that's unread" {
  class = with_unread_first_draft(false)
  expect feedback_text(class, class.essays[1]).starts_with("""
    Essay 1
    Ada: 18 / 20

    Draft 2. Draft 1 counts, and hasn't been marked.

    SINCE YOUR LAST DRAFT
    Draft 1 hasn't been marked.

    FIX FIRST
    """)
}

type Pick = Int where 0 <= it < 5

fn number(text: Str) -> Points { Points.read(text) else panic("the copy has a number there") }

// Works out "… 2 × 1 + 1 × 2, capped at 3, with only 1 left to lose" as a student would.
fn follow(working: Str, each_time: Points) -> Points {
  parts = (working.cut(':').1 else working).trim().split_text(", ").list()
  var cost = each_time
  if parts[0] != "once" {
    cost = parts[0].split_text(" + ").list().sum(term => {
      factors = term.split_text(" × ").list()
      number(factors[1]) * (factors[0].to_int() else panic("it's a count"))
    })
  }

  for limit in parts[1..] {
    lower = if limit.contains("nothing") { 0 } else { number(limit.words().list()[2]) }
    expect lower < cost
    cost = lower
  }

  cost
}

test "each working in a text copy comes to its cost, and the costs to the total" (
  marks: List<(Pick, Bool)>,
) {
  var class = empty_class(worth: 9)
  for at, comment in [
    mistake(0, 1, 0.25, 3), mistake(0, 1, 1, 5), mistake(0, 1, 1.5, 2), mistake(0, 1, 4, 4),
    strength(0, 1, 1, 3),
  ] {
    class.add_comment(Comment { ..comment, title: "Remark {at}" })
  }

  id = class.add_essay("Ada", "Words.")
  class.set_done(id, true)
  for at, (pick, is_flagged) in marks {
    passage = Passage { start: at, end: at + 1 }
    class.add_mark(id, Mark { comment: class.bank[pick].id, passage, is_flagged })
  }

  lines = feedback_text(class, class.essays[0]).lines()
  var total: Points = 9
  for at, comment in class.bank {
    line = lines.first_where(it => it.contains("Remark {at}: ")) else continue
    cost = follow((line.cut('(').1 else "").trim_suffix(")."), comment.effect.points)
    expect line.contains("Remark {at}: {comment.kind.signed(cost)} (")
    total += if comment.kind == :praise { cost } else { -cost }

    serious = if comment.kind == :praise { 0 } else { marks.count(it => it.0 == at and it.1) }
    expect lines.count(it => it.ends_with("Remark {at} (Serious)")) == serious
    expect line.contains(if serious > 0 { "{serious} serious" } else { "serious" }) == (serious > 0)
  }

  expect lines[1] == "Ada: {points.plain(total)} / 9"
}
