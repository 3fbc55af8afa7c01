// Generated runs of adding, marking, flagging, finishing and deleting drafts, beside a plain model.
import csv
import json
import ./assignment { Assignment }
import ./drafts { Counting }
import ./essay { EssayId, Mark, MarkId, Passage }
import ./gradebook
import ./handing_back
import ./helpers { empty_class, mistake }
import ./reteach
import ./statistics

type Pick = Int where 0 <= it < 3

// Most steps pick a student, and then a draft, counting back from the newest.
type Step =
  | enroll
  | revise(Pick)
  | mark(Pick, Pick)
  | toggle_flag(Pick, Pick)
  | toggle_done(Pick, Pick)
  | delete(Pick, Pick)
  | count(Counting)

// Each mark costs a point, and a serious one two, up to the cap of 2.
const splice = mistake(2, 1, 1, 2)

// Only its first mark is ever flagged.
data Draft { id: EssayId, marks: Int = 0, has_flag: Bool = false, is_done: Bool = false }

fn Draft.lost(self) -> Int {
  if @has_flag { 2 } else { min(@marks, 2) }
}

fn Draft.total(self) -> Text {
  if @is_done or @marks > 0 { "{20 - @lost()}" } else { "" }
}

fn counting_at(theirs: [Draft], counting: Counting) -> Int {
  var found: Int? = none
  for at, draft in theirs {
    is_worse = found is some(best) and draft.lost() > theirs[best].lost()
    if draft.is_done and (counting == :latest or not is_worse) { found = at }
  }

  found else 0
}

fn take_step(step: Step, edit class: Assignment, edit model: List<List<Draft>>) {
  match step {
    :enroll => model.push([Draft { id: class.add_essay("Ada", "Words.") }])
    :count(counting) => class.counting = counting
    _ if model.is_empty() => {}
    :revise(student) => {
      edit theirs = model[student % model.size]
      author = drafts.firsts(class)[student % drafts.firsts(class).size].author()
      class.set_done(theirs[theirs.size - 1].id, true)
      theirs[theirs.size - 1].is_done = true
      theirs.push(Draft { id: class.add_revision(author, "Words.") })
    }
    :mark(student, back)
        | :toggle_flag(student, back)
        | :toggle_done(student, back)
        | :delete(student, back) => {
      row = student % model.size
      at = model[row].size - 1 - back % model[row].size
      edit draft = model[row][at]
      if step is :mark(_, _) {
        passage = Passage { start: draft.marks, end: draft.marks + 1 }
        class.add_mark(draft.id, Mark { comment: splice.id, passage })
        draft.marks += 1
      } else if step is :toggle_flag(_, _) {
        if draft.marks == 0 { return }
        draft.has_flag = not draft.has_flag
        first_mark = MarkId { comment: splice.id, passage: Passage { start: 0, end: 1 } }
        class.set_mark_flag(draft.id, first_mark, draft.has_flag)
      } else if step is :toggle_done(_, _) {
        draft.is_done = not draft.is_done
        class.set_done(draft.id, draft.is_done)
      } else {
        class.remove_essay(draft.id) catch :has_revision { return }
        _ = model[row].pop()
        model.retain(theirs => not theirs.is_empty())
      }
    }
  }
}

test "the CSV, Reteach and Hand back agree with a plain model" (steps: List<Step>) {
  set_time_limit(120s)
  var class = empty_class(), model = List<List<Draft>>()
  class.add_comment(splice)
  for step in [Step.enroll, Step.enroll] + steps {
    take_step(step, edit class, edit model)
    rows = csv.rows(gradebook.grades_csv(class), ',')[1..]
    expect rows.size == model.size
    var counted = List<Draft>()
    for i, theirs in model {
      at = counting_at(theirs, class.counting)
      counted.push(theirs[at])
      number = if theirs[at].total() == "" { "" } else { "{at + 1}" }
      added: List<Text> = if model.any(it => it.size > 1) {
        [number, theirs[0].total()]
      } else {
        []
      }

      expect rows[i][2] == theirs[at].total() and rows[i][6..] == added
    }

    (read, marked) = (counted.count(it => it.total() != ""), counted.count(it => it.marks > 0))
    problems = reteach.problems(class.bank, drafts.counted(class), :third)
    expect statistics.read_drafts(class).size == read
    expect statistics.cost_to_class(class, splice.id).units == counted.sum(it => it.lost()) * 100
    expect problems.first()?.students
      == if marked >= 2 and marked * 3 >= read { some(marked) } else { none }

    expect drafts.stack(class).map(it => it.id) == model.filter_map(theirs => theirs.last()?.id)
    for skipped in [0, 1] {
      expect handing_back.to_hand_back(class, none, skipped == 1).map(it => it.id)
        == model.filter_map(theirs => theirs[skipped..].last_where(it => it.is_done)?.id)
    }
  }

  expect json.try_decode<Assignment>(json.encode(class)) == class
}
