// The bar that goes above every screen.
import icons { Icon }
import router
import widgets/dialog
import widgets/shortcuts
import widgets/toasts
import widgets/tooltips
import ./desk

type Action = undo | redo

const commands = [
  shortcuts.Command { id: Action.undo, label: "Undo", keys: "mod+z" },
  shortcuts.Command { id: Action.redo, label: "Redo", keys: "mod+shift+z" },
]

pub view Frame(children: view()) {
  live section = router.segments().first() else "essays"
  var listener = shortcuts.Listener()

  fn press(key: KeyEvent) {
    match @listener.press(key, commands) else return {
      :undo => desk.undo_change()
      :redo => desk.redo_change()
    }
  }

  <div class="shell" on.keydown={press(event)}>
    <header>
      <a class="brand" href="/"><Icon name={icons.pen_line}/>"Essay Marker"</a>
      <nav>
        <a href="/" aria-current={if @section == "essays" { "page" }}>
          <Icon name={icons.highlighter}/>"Mark"
        </a>
        <a href="/bank" aria-current={if @section == "bank" { "page" }}>
          <Icon name={icons.messages_square}/>"Bank"
        </a>
      </nav>
      <div class="row tools">
        <button
          class="ghost icon"
          aria-label="Undo"
          data-tip="Undo"
          disabled={not desk.can_undo}
          on.click={desk.undo_change()}
        >
          <Icon name={icons.undo_2}/>
        </button>
        <button
          class="ghost icon"
          aria-label="Redo"
          data-tip="Redo"
          disabled={not desk.can_redo}
          on.click={desk.redo_change()}
        >
          <Icon name={icons.redo_2}/>
        </button>
      </div>
    </header>
    children()
    <dialog.ConfirmDialog/>
    <toasts.ToastList/>
    <tooltips.Tooltips/>
  </div>
}
