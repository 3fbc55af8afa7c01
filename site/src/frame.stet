// The bar that goes above every screen.
import browser
import icons { Icon }
import router
import widgets/dialog
import widgets/toasts
import widgets/tooltips
import ./assignment_menu { AssignmentMenu }
import ./desk
import ./parts/unsaved { Unsaved }
import ./undo_keys

pub view Frame(children: view()) {
  <div class="shell" on.keydown={undo_keys.press(event)}>
    <header>
      <a class="brand" href="/"><Icon name={icons.pen_line}/>"Essay Marker"</a>
      <Screens/>
      <div class="row tools">
        <button
          class="ghost icon"
          aria-label="Undo"
          data-tip="Undo"
          disabled={not desk.can_undo}
          on.click={desk.undo_change()}
        >
          <Icon name={icons.undo_2}/>
        </button>
        <button
          class="ghost icon"
          aria-label="Redo"
          data-tip="Redo"
          disabled={not desk.can_redo}
          on.click={desk.redo_change()}
        >
          <Icon name={icons.redo_2}/>
        </button>
        <AssignmentMenu/>
      </div>
    </header>
    <StorageAlerts/>
    children()
    <dialog.ConfirmDialog/>
    <toasts.ToastList/>
    <tooltips.Tooltips/>
  </div>
}

view Screens() {
  live current = router.segments().first() else "essays"

  <nav>
    <a href="/" aria-current={if @current == "essays" { "page" }}>
      <Icon name={icons.highlighter}/>"Mark"
    </a>
    <a href="/bank" aria-current={if @current == "bank" { "page" }}>
      <Icon name={icons.messages_square}/>"Bank"
    </a>
    <a href="/copies" aria-current={if @current == "copies" { "page" }}>
      <Icon name={icons.files}/>"Hand back"
    </a>
    <a href="/reteach" aria-current={if @current == "reteach" { "page" }}>
      <Icon name={icons.presentation}/>"Reteach"
    </a>
    <a href="/grades" aria-current={if @current == "grades" { "page" }}>
      <Icon name={icons.graduation_cap}/>"Grades"
    </a>
  </nav>
}

view StorageAlerts() {
  if desk.has_save_failed {
    <p class="alert danger storage-alert screen-only" class.behind={desk.is_behind} role="alert">
      if desk.is_behind {
        "This browser couldn't save your last change, and another tab has saved changes since. A backup from here won't have them. Reloading shows them, and drops what's unsaved here."
      } else {
        "This browser couldn't save your last change. Save a backup before you close the page."
      }
    </p>
    <Unsaved question="Your work isn't saved, and closing the page will lose it. Go on?"/>
  }
  for at, text in desk.unreadable key at {
    which = if desk.unreadable.size > 1 { " ({at + 1} of {desk.unreadable.size})" } else { "" }
    <div class="alert danger storage-alert unreadable screen-only" role="alert">
      <p>
        "The work that was saved in this browser earlier{which} can't be read. Someone may be able to rescue it from a file. Open a backup, if you have one."
      </p>
      <button class="small" on.click={Files.download(File([text], "Unreadable work{which}.json"))}>
        "Download it"
      </button>
      <button class="small" on.click={ask_to_discard(text)}>"Discard it"</button>
    </div>
  }
}

action ask_to_discard(text: Text) {
  skip if running

  is_sure = await dialog.confirm(
    "Discard the work that can't be read?",
    detail: "Undo won't bring it back, so download it first if you may want it. The essays that you can see stay.",
    accept: "Discard for good",
    decline: "Keep it",
    is_destructive: true,
  )
  if is_sure { desk.discard_unreadable(text) }
}
