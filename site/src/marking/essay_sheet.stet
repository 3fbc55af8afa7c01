// The open essay, from its student's name down to the button that finishes it.
import icons { Icon }
import router
import widgets/toasts
import ../addresses
import ../desk/desk
import ../desk/history
import ../parts/figures { Total }
import ../parts/unsaved { InPlaceField }
import ../rules/drafts
import ../rules/essay { Essay }
import ../rules/grading { Grade }
import ../rules/prose
import ./highlighter { Highlighter }

// `children` go just above the text.
pub view EssaySheet(essay: Essay, grade: Grade, children: view()) {
  fn rename(typed: Str) {
    id = essay.id
    if typed.is_blank() { return }
    desk.change("renaming {essay.student}", work => work.rename_student(id, typed.trim()))
  }

  <article class="sheet essay">
    <header>
      <div class="heading">
        <h1>
          <InPlaceField
            class="in-place"
            aria-label="Student's name"
            saved={essay.student}
            on.save={rename(value)}
          />
        </h1>
        <p class="muted">{prose.word_count(essay.text).with_noun("word", "words")}</p>
      </div>
      <Total earned={grade.earned()} worth={desk.work.worth()}/>
    </header>
    if drafts.has_several(desk.work, essay.author()) { <DraftLinks open={essay}/> }
    children()
    // A selection is of one text's words, so it mustn't outlive that text.
    <Highlighter essay={essay} key={essay.text}/>
    <Ending essay={essay}/>
  </article>
}

view DraftLinks(open: Essay) {
  live counted = drafts.counted_of(desk.work, open.author()).id

  <div class="drafts row" role="navigation" aria-label="Drafts">
    for at, draft in drafts.all_of(desk.work, open.author()) {
      <a href={addresses.of_essay(draft.id)} aria-current={if draft.id == open.id { "page" }}>
        <span class="draft">"Draft {at + 1}"</span>
        if draft.id == @counted { " " <span class="badge success">"counts"</span> }
        if not draft.is_done { " " <span class="badge">"not done"</span> }
      </a>
    }
  </div>
}

view Ending(essay: Essay) {
  live is_newest = drafts.is_newest(desk.work, essay)
  live noun = drafts.noun(desk.work, essay)

  fn write(note: Str) {
    id = essay.id
    desk.type_in(id, "the closing note to {essay.student}", work => work.set_closing_note(id, note))
  }

  fn finish() {
    (id, author) = (essay.id, essay.author())
    desk.change("finishing {essay.student}'s {@noun}", work => work.set_done(id, true))
    if drafts.next_waiting(desk.work, after: author) is some(next) {
      return router.push(addresses.of_essay(next))
    }

    toasts.show("That's the whole stack marked.", kind: :success)
    router.push("/copies")
  }

  fn reopen() {
    id = essay.id
    desk.change("reopening {essay.student}'s {@noun}", work => work.set_done(id, false))
  }

  fn delete() {
    (id, name) = (essay.id, "{essay.student}'s {@noun}")
    earlier = drafts.previous(desk.work, essay)?.id
    if not desk.change("deleting {name}", work => work.remove_essay(id)) { return }
    toasts.show("Deleted {name}.{if history.can_undo { " Undo brings it back." } else { "" }}")
    if earlier is some(next) { router.replace(addresses.of_essay(next)) }
  }

  <footer>
    <label>
      "Closing note"
      <textarea
        placeholder="Anything that only you could say…"
        value={essay.closing_note}
        on.input={write(value)}
      ></textarea>
    </label>
    <div class="row">
      if @is_newest {
        <button class="ghost" on.click={delete()}>
          <Icon name={icons.trash}/>"Delete {@noun}"
        </button>
      } else {
        <small class="muted">"Only the newest draft can be deleted."</small>
      }
      <a class="button ghost end" href={addresses.of_copy(essay.id)}>"Student's copy"</a>
      if essay.is_done {
        <button on.click={reopen()}>"Mark as not done"</button>
      } else {
        <button class="primary" on.click={finish()}>
          <Icon name={icons.check}/>"Done with this essay"
        </button>
      }
    </div>
  </footer>
}
