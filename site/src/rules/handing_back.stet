// Decides who gets a copy, and of which draft.
import ./assignment { Assignment }
import ./drafts
import ./essay { EssayId, ReadEssay }

// The chosen draft, or else each student's latest finished one, whichever counts.
pub fn to_hand_back(class: Assignment, chosen: EssayId?, only_revisions: Bool) -> List<ReadEssay> {
  claim every essay in result {
    class.essays.has(essay) and (chosen is none or essay.id == chosen)
  }

  claim every essay in class.essays {
    latest = class.essays.filter(it => it.author() == essay.author() and it.is_done).last()
    is_due = if chosen is none {
      latest == essay and (essay.is_revision() or not only_revisions)
    } else {
      essay.id == chosen and essay.is_read()
    }

    result.any(it => it.id == essay.id) == is_due
  }

  wanted = match chosen {
    some(id) => class.essays.filter(essay => essay.id == id)
    none => drafts.latest_finished(class).filter(essay => essay.is_revision() or not only_revisions)
  }

  wanted.filter_map(essay => ReadEssay.of(essay))
}
