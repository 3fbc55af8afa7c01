// Each way to change the essays and their marks.
part of assignment

pub fn Assignment.add_essay(edit self, student: Str, text: Str) -> ignorable EssayId {
  claim identical(self, Assignment { ..old self, essays: @essays, next_id: @next_id })
  claim @essays == old @essays + [Essay { id: result, student, text, marks: [], is_done: false }]
  claim Int(result) >= old @next_id

  id = EssayId(@next_id)
  @essays.push(Essay { id, student, text })
  @next_id += 1
  id
}

pub fn Assignment.add_revision(edit self, student: StudentId, text: Str) -> ignorable EssayId {
  claim succeeds == (drafts.newest_of(old self, student) is some(newest) and newest.is_done)
  claim identical(self, Assignment { ..old self, essays: @essays, next_id: @next_id })
  claim if fails { identical(self, old self) }
  claim if succeeds and drafts.newest_of(old self, student) is some(newest) {
    blank = Essay { id: result, student: newest.student, text, marks: [], closing_note: "" }
    @essays == old @essays + [Essay { ..blank, is_done: false, revised_by: student }]
  }

  claim if succeeds { Int(result) >= old @next_id }

  newest = drafts.newest_of(self, student) else fail Refusal.gone
  if not newest.is_done { fail Refusal.unfinished }
  id = EssayId(@next_id)
  @essays.push(Essay { id, student: newest.student, text, revised_by: student })
  @next_id += 1
  id
}

pub fn Assignment.remove_essay(edit self, id: EssayId) {
  claim succeeds == (old @essay(id) is some(was) and drafts.is_newest(old self, was))
  claim identical(self, Assignment { ..old self, essays: @essays })
  claim if fails { identical(self, old self) }
  claim if succeeds { @essays == (old @essays).filter(essay => essay.id != id) }

  at = @position(id)
  if not drafts.is_newest(self, @essays[at]) { fail Refusal.has_revision }
  proof removing_is_filtering(@essays, at, essay => essay.id != id)
  _ = @essays.remove(at)
}

pub fn Assignment.rename_student(edit self, id: EssayId, student: Str) {
  claim fails == (old @essay(id) is none)
  claim identical(self, Assignment { ..old self, essays: @essays })
  claim if fails { identical(self, old self) }

  // All of that student's drafts get the name, and nobody else's does.
  claim @essays.size == old @essays.size
  claim if old @essay(id) is some(named) {
    every i, was in old @essays {
      @essays[i] == if was.author() == named.author() { Essay { ..was, student } } else { was }
    }
  }

  author = @essays[@position(id)].author()
  for edit essay in @essays {
    if essay.author() == author { essay.student = student }
  }
}

pub fn Assignment.set_closing_note(edit self, id: EssayId, note: Str) {
  claim fails == (old @essay(id) is none)
  claim only_essay_differs(id, old self, self)
  claim if old @essay(id) is some(was) { @essay(id) == Essay { ..was, closing_note: note } }

  @essays[@position(id)].closing_note = note
}

pub fn Assignment.set_done(edit self, id: EssayId, is_done: Bool) {
  claim fails == (old @essay(id) is none)
  claim only_essay_differs(id, old self, self)
  claim if old @essay(id) is some(was) { @essay(id) == Essay { ..was, is_done } }

  @essays[@position(id)].is_done = is_done
}

pub fn Assignment.add_mark(edit self, id: EssayId, mark: Mark) {
  spec is_repeat = (old self).marks_on(id).any(earlier => earlier.repeats(mark))
  claim fails == (old @essay(id) is none or old @comment(mark.comment) is none or is_repeat)
  claim only_marks_differ(id, old self, self)
  claim if fails { identical(self, old self) }
  claim if succeeds { @marks_on(id) == (old self).marks_on(id) + [mark] }

  at = @position(id)
  if not @bank.any(comment => comment.id == mark.comment) { fail Refusal.gone }
  if @essays[at].marks.any(earlier => earlier.repeats(mark)) { fail Refusal.repeated }
  @essays[at].marks.push(mark)
}

pub fn Assignment.remove_mark(edit self, id: EssayId, removed: MarkId) {
  claim fails == (old @essay(id) is none)
  claim only_marks_differ(id, old self, self)
  claim @marks_on(id) == (old self).marks_on(id).filter(mark => mark.id() != removed)

  @essays[@position(id)].marks.retain(mark => mark.id() != removed)
}

pub fn Assignment.set_mark_note(edit self, id: EssayId, noted: MarkId, note: Str) {
  spec before = (old self).marks_on(id)
  claim succeeds == before.any(mark => mark.id() == noted)
  claim only_marks_differ(id, old self, self)
  claim @marks_on(id)
    == before.map(mark => if mark.id() == noted { Mark { ..mark, note } } else { mark })

  edit marks = @essays[@position(id)].marks
  at = marks.find_where(mark => mark.id() == noted) else fail Refusal.gone
  marks[at].note = note
}

pub fn Assignment.set_mark_flag(edit self, id: EssayId, flagged: MarkId, is_flagged: Bool) {
  spec before = (old self).marks_on(id)
  spec is_praise =
    (old @bank).any(comment => comment.id == flagged.comment and comment.kind == :praise)
  claim succeeds == (before.any(mark => mark.id() == flagged) and not (is_flagged and is_praise))
  claim only_marks_differ(id, old self, self)
  claim if fails { identical(self, old self) }
  claim if succeeds {
    @marks_on(id)
      == before.map(mark => if mark.id() == flagged { Mark { ..mark, is_flagged } } else { mark })
  }

  comment = @comment(flagged.comment) else fail Refusal.gone
  if is_flagged and comment.kind == :praise { fail Refusal.praise }
  edit marks = @essays[@position(id)].marks
  at = marks.find_where(mark => mark.id() == flagged) else fail Refusal.gone
  marks[at].is_flagged = is_flagged
}

// Every other essay is as it was, even that student's other drafts, and so are the bank, the rubric
// and the stack's order.
spec fn only_essay_differs(id: EssayId, before: Assignment, after: Assignment) -> Bool {
  identical(after, Assignment { ..before, essays: after.essays })
    and after.essays.size == before.essays.size
    and every i, was in before.essays { was.id == id or after.essays[i] == was }
}

spec fn only_marks_differ(id: EssayId, before: Assignment, after: Assignment) -> Bool {
  only_essay_differs(id, before, after)
    and every i, now in after.essays { now == Essay { ..before.essays[i], marks: now.marks } }
}

spec fn Assignment.marks_on(self, id: EssayId) -> [Mark] {
  if @essay(id) is some(essay) { essay.marks } else { [] }
}

fn Assignment.position(self, id: EssayId) -> Int {
  @essays.find_where(essay => essay.id == id) else fail Refusal.gone
}
