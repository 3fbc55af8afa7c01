// Turns the pointer and the keys into a selection of words that's waiting for a comment.
import ../rules/prose { Word }
import ../rules/selection { Move, Selection }

type Stage =
  | away
  | dragging(Selection)
  | resting(Selection)   // The arrow keys are moving it.
  | picking(Selection?)  // The bank is open. With no selection, the comment is for the whole essay.

pub helper pen(words: [Word]) {
  var stage = Stage.away

  // The arrow keys go on from the last passage, and not from the top.
  var last_used: Selection? = none
  pub var is_by_touch = false

  pub live is_picking = @stage is :picking(_)

  pub live selected: Selection? = match @stage {
    :away => none
    :dragging(current) | :resting(current) => current
    :picking(current) => current
  }

  // The button may be let go anywhere, even outside the window.
  task finish_drag {
    run while @stage is :dragging(_)

    await Window.wait_for(["pointerup", "pointercancel", "blur"])
    @stage = :picking(@selected)
  }

  // A finger that goes down may be about to scroll, so it selects nothing until its click.
  pub fn press_word(index: Int, pointer: PointerEvent) {
    @is_by_touch = pointer.touch or pointer.pen
    if not @is_by_touch and pointer.button == 0 {
      @stage = :dragging(reaching(index, pointer.shift))
    }
  }

  pub fn enter_word(index: Int) {
    if @stage is :dragging(_) { @stage = :dragging(reaching(index, true)) }
  }

  pub fn click_word(index: Int) {
    if not @is_by_touch { return }
    @stage = :picking(reaching(index, true))
    Window.scroll_into_view("word-{index}")
  }

  pub fn select_sentences() {
    if @selected is some(current) { @stage = :picking(current.whole_sentences(words)) }
  }

  pub fn select_essay() { @stage = :picking(none) }

  pub fn lift() {
    @last_used = @selected else @last_used
    @stage = :away
  }

  pub fn press_key(key: KeyEvent) {
    if key.ctrl or key.meta or key.alt { return }
    match key.key {
      "ArrowLeft" => step(:previous_word, key.shift)
      "ArrowRight" => step(:next_word, key.shift)
      "ArrowUp" => step(:previous_sentence, key.shift)
      "ArrowDown" => step(:next_sentence, key.shift)
      "Enter" if @selected is not none => @stage = :picking(@selected)
      "Escape" => lift()
      else => return
    }

    @is_by_touch = false
    key.prevent_default()
  }

  fn step(move: Move, extends: Bool) {
    next = match @selected else @last_used {
      some(current) if extends => current.extended(move, words)
      some(current) => current.moved(move, words)
      none if move == :next_sentence => selection.word_at(0).whole_sentences(words)
      none => selection.word_at(0)
    }

    @stage = :resting(next)
    Window.scroll_into_view("word-{next.focus}")
  }

  fn reaching(index: Int, extends: Bool) -> Selection {
    Selection { anchor: if extends { @selected?.anchor else index } else { index }, focus: index }
  }
}
