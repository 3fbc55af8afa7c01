// What goes round every screen: the bar at the top, and a place for warnings and notices.
import icons { Icon }
import router
import widgets/dialog
import widgets/toasts
import widgets/tooltips
import ./assignment_menu { AssignmentMenu }
import ./desk/desk
import ./desk/history
import ./storage_alerts { StorageAlerts }
import ./undo_keys

pub view Frame(children: view()) {
  <div class="shell" on.keydown={undo_keys.press(event)}>
    <header>
      <a class="brand" href="/"><Icon name={icons.pen_line}/>"Essay Marker"</a>
      <Screens/>
      <div class="row tools">
        <button
          class="ghost icon"
          aria-label="Undo"
          data-tip="Undo"
          disabled={not history.can_undo}
          on.click={desk.undo_change()}
        >
          <Icon name={icons.undo_2}/>
        </button>
        <button
          class="ghost icon"
          aria-label="Redo"
          data-tip="Redo"
          disabled={not history.can_redo}
          on.click={desk.redo_change()}
        >
          <Icon name={icons.redo_2}/>
        </button>
        <AssignmentMenu/>
      </div>
    </header>
    <StorageAlerts/>
    children()
    <dialog.ConfirmDialog/>
    <toasts.ToastList/>
    <tooltips.Tooltips/>
  </div>
}

view Screens() {
  live current = router.segments().first() else "essays"

  <nav>
    <a href="/" aria-current={if @current == "essays" { "page" }}>
      <Icon name={icons.highlighter}/>"Mark"
    </a>
    <a href="/bank" aria-current={if @current == "bank" { "page" }}>
      <Icon name={icons.messages_square}/>"Bank"
    </a>
    <a href="/copies" aria-current={if @current == "copies" { "page" }}>
      <Icon name={icons.files}/>"Hand back"
    </a>
    <a href="/reteach" aria-current={if @current == "reteach" { "page" }}>
      <Icon name={icons.presentation}/>"Reteach"
    </a>
    <a href="/grades" aria-current={if @current == "grades" { "page" }}>
      <Icon name={icons.graduation_cap}/>"Grades"
    </a>
  </nav>
}
