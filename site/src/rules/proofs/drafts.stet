part of drafts

// If two assignments differ only in revisions that aren't finished, the same drafts count in both.
// So adding, marking or deleting one moves no grade, no average and nothing on Reteach.
pub proof fn unfinished_revisions_change_nothing(a: Assignment, b: Assignment) {
  require a.categories == b.categories and a.bank == b.bank and a.counting == b.counting
  require a.essays.filter(may_count) == b.essays.filter(may_count)
  claim counted(a) == counted(b)

  // Both have the same first drafts, since those are among the drafts that may count.
  narrowing(a.essays, may_count, essay => not essay.is_revision())
  narrowing(b.essays, may_count, essay => not essay.is_revision())
  prove firsts(a) == firsts(b)
  prove every i, first in firsts(a) { counted(a)[i] == counted(b)[i] } by {
    same_draft_counts(a, b, first, counted(a)[i], counted(b)[i])
  }
}

proof fn same_draft_counts(a: Assignment, b: Assignment, first: Essay, in_a: Essay, in_b: Essay) {
  require a.categories == b.categories and a.bank == b.bank and a.counting == b.counting
  require a.essays.filter(may_count) == b.essays.filter(may_count)
  require counts_for(first, in_a, a) and counts_for(first, in_b, b)
  claim in_a == in_b

  // The student has the same finished drafts in both, and the rule picks just one of them.
  narrowing(a.essays, may_count, essay => essay.author() == first.author() and essay.is_done)
  narrowing(b.essays, may_count, essay => essay.author() == first.author() and essay.is_done)
}

// Filtering by a wider test first makes no difference.
proof fn narrowing(essays: [Essay], wide: fn(Essay) -> Bool, narrow: fn(Essay) -> Bool) {
  require every essay in essays { wide(essay) or not narrow(essay) }
  claim essays.filter(wide).filter(narrow) == essays.filter(narrow)

  if essays.size > 0 { narrowing(essays[..essays.size - 1], wide, narrow) }
}

spec fn may_count(essay: Essay) -> Bool { essay.is_done or not essay.is_revision() }
