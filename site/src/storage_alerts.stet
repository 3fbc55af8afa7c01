// The warnings that a save has failed, and that saved work can't be read.
import browser
import widgets/dialog
import ./desk/saving
import ./desk/unreadable
import ./parts/unsaved { Unsaved }

pub view StorageAlerts() {
  if saving.has_save_failed {
    <p class="alert danger storage-alert screen-only" class.behind={saving.is_behind} role="alert">
      if saving.is_behind {
        "This browser couldn't save your last change, and another tab has saved changes since. A backup from here won't have them. Reloading shows them, and drops what's unsaved here."
      } else {
        "This browser couldn't save your last change. Save a backup before you close the page."
      }
    </p>
    <Unsaved question="Your work isn't saved, and closing the page will lose it. Go on?"/>
  }
  for at, text in unreadable.pieces key at {
    which = if unreadable.pieces.size > 1 { " ({at + 1} of {unreadable.pieces.size})" } else { "" }
    <div class="alert danger storage-alert unreadable screen-only" role="alert">
      <p>
        "The work that was saved in this browser earlier{which} can't be read. Someone may be able to rescue it from a file. Open a backup, if you have one."
      </p>
      <button class="small" on.click={Files.download(File([text], "Unreadable work{which}.json"))}>
        "Download it"
      </button>
      <button class="small" on.click={ask_to_discard(text)}>"Discard it"</button>
    </div>
  }
}

action ask_to_discard(text: Text) {
  skip if running

  is_sure = await dialog.confirm(
    "Discard the work that can't be read?",
    detail: "Undo won't bring it back, so download it first if you may want it. The essays that you can see stay.",
    accept: "Discard for good",
    decline: "Keep it",
    is_destructive: true,
  )
  if is_sure { unreadable.discard(text) }
}
