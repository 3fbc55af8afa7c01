// The keys for Undo and Redo, which the page shares with the browser's own undo for typing.
import browser
import widgets/shortcuts
import ./desk/desk

type Action = undo | redo

const commands = [
  shortcuts.Command { id: Action.undo, label: "Undo", keys: "mod+z" },
  shortcuts.Command { id: Action.redo, label: "Redo", keys: "mod+shift+z" },
]

var listener = shortcuts.Listener()

// In a text field, this leaves the keys to the browser.
pub fn press(key: KeyEvent) {
  match @listener.press(key, commands) else return {
    :undo => desk.undo_change()
    :redo => desk.redo_change()
  }
}

// This is for a field that has no typing to take back.
pub fn press_in_empty_field(key: KeyEvent) { press(KeyEvent { ..key, in_text_field: false }) }

// Chromium has one history of typing for the whole page, and undoes the latest wherever the focus
// is. It first tells the field that it's about to change.
task keep_typing_to_its_field {
  window.on_beforeinput(event => {
    is_focused = event.target_element == document.active_element
    if event.input_type is "historyUndo" | "historyRedo" and not is_focused {
      event.prevent_default()
    }
  })

  await until false
}
