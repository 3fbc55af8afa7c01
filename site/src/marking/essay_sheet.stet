// The open essay, from its student's name down to the button that finishes it.
import icons { Icon }
import router
import widgets/toasts
import ../desk
import ../parts/figures { Total }
import ../parts/unsaved { InPlaceField }
import ../rules/essay { Essay }
import ../rules/grading { Grade }
import ../rules/prose
import ./highlighter { Highlighter }

pub view EssaySheet(essay: Essay, grade: Grade) {
  fn rename(typed: Str) {
    id = essay.id
    if typed.is_blank() { return }
    desk.change("renaming {essay.student}", work => work.rename_student(id, typed.trim()))
  }

  <article class="sheet essay">
    <header>
      <div class="heading">
        <h1>
          <InPlaceField
            class="in-place"
            aria-label="Student's name"
            saved={essay.student}
            on.save={rename(value)}
          />
        </h1>
        <p class="muted">{prose.word_count(essay.text).with_noun("word", "words")}</p>
      </div>
      <Total earned={grade.earned()} worth={desk.work.worth()}/>
    </header>
    // A selection is of one text's words, so it mustn't outlive that text.
    <Highlighter essay={essay} key={essay.text}/>
    <Ending essay={essay}/>
  </article>
}

view Ending(essay: Essay) {
  fn write(note: Str) {
    id = essay.id
    desk.type_in(id, "the closing note to {essay.student}", work => work.set_closing_note(id, note))
  }

  fn finish() {
    (id, author) = (essay.id, essay.author())
    desk.change("finishing {essay.student}'s essay", work => work.set_done(id, true))
    if desk.work.next_waiting(after: author) is some(next) { return router.push("/essays/{Int(next)}") }
    toasts.show("That's the whole stack marked.", kind: :success)
    router.push("/copies")
  }

  fn reopen() {
    id = essay.id
    desk.change("reopening {essay.student}'s essay", work => work.set_done(id, false))
  }

  fn delete() {
    id = essay.id
    if desk.change("deleting {essay.student}'s essay", work => work.remove_essay(id)) {
      toasts.show("Deleted {essay.student}'s essay. Undo brings it back.")
    }
  }

  <footer>
    <label>
      "Closing note"
      <textarea
        placeholder="Anything that only you could say…"
        value={essay.closing_note}
        on.input={write(value)}
      ></textarea>
    </label>
    <div class="row">
      <button class="ghost" on.click={delete()}>
        <Icon name={icons.trash}/>"Delete essay"
      </button>
      <a class="button ghost end" href="/copies?essay={Int(essay.id)}">"Student's copy"</a>
      if essay.is_done {
        <button on.click={reopen()}>"Mark as not done"</button>
      } else {
        <button class="primary" on.click={finish()}>
          <Icon name={icons.check}/>"Done with this essay"
        </button>
      }
    </div>
  </footer>
}
