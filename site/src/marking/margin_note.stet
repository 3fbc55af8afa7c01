// A note in the teacher's margin. It opens, so that she can add words of her own, flag it as
// serious or take it off.
import icons { Icon }
import widgets/menus
import ../desk/desk
import ../parts/paper { NoteText }
import ../rules/annotation { Note }
import ../rules/essay { Essay }

pub view MarginNote(essay: Essay, note: Note) {
  fn write(text: Str) {
    (id, mark) = (essay.id, note.mark.id())
    desk.type_in(
      id,
      "note {note.number} for {essay.student}",
      work => work.set_mark_note(id, mark, text),
    )
  }

  fn flag(is_flagged: Bool) {
    (id, mark) = (essay.id, note.mark.id())
    verb = if is_flagged { "flagging" } else { "unflagging" }
    desk.change(
      "{verb} a mark on {essay.student}'s essay",
      work => work.set_mark_flag(id, mark, is_flagged),
    )
  }

  fn remove() {
    (id, mark) = (essay.id, note.mark.id())
    menus.close_popover()
    desk.change(
      "removing a comment from {essay.student}'s essay",
      work => work.remove_mark(id, mark),
    )
  }

  <menus.Popover class="plain opener" popup_label={note.comment.title}>
    view label() { <NoteText note={note}/> }
    <form class="details" on.submit={menus.close_popover()}>
      if not note.comment.advice.is_empty() { <p>{note.comment.advice}</p> }
      <label>
        "Add a word of your own"
        <input value={note.mark.note} on.input={write(value)}/>
      </label>
      if note.comment.kind == :mistake {
        <label>
          <input type="checkbox" checked={note.is_serious()} on.change={flag(checked)}/>
          "Flag as serious"
          <small>"It takes twice the points, up to the cap."</small>
        </label>
      }
      <div class="row">
        <button type="button" class="ghost small" on.click={remove()}>
          <Icon name={icons.eraser}/>"Remove comment"
        </button>
        <button class="small end">"Close"</button>
      </div>
    </form>
  </menus.Popover>
}
