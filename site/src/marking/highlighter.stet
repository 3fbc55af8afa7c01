// The essay as the teacher sees it, where she highlights passages and attaches comments.
import icons { Icon }
import widgets/floating
import ../bank/comment_form { NewComment }
import ../desk/desk
import ../parts/paper { Paper }
import ../rules/annotation
import ../rules/essay { Essay, Mark, Passage }
import ../rules/prose { Word }
import ../rules/rubric { CommentId }
import ./margin_note { MarginNote }
import ./pen { pen }
import ./picker { Picker }

// A comment that's being written for the bank, and the passage that it will go on.
data Unwritten { title: Text, passage: Passage? }

pub view Highlighter(essay: Essay) {
  var writing: Unwritten? = none
  live text = essay.text
  live all_words = prose.words(@text)
  live page = annotation.annotate(desk.work, essay)
  live hand = pen(@all_words)
  live passage = @hand.selected?.passage(@all_words)
  live quote = @passage.map(it => prose.quote(@text, it))

  task close_at_press_outside {
    run while @hand.is_picking or @hand.selected is not none

    await Window.wait_for_press_outside("[id^=word-], #picker")
    @hand.lift()
  }

  fn attach(comment: CommentId, target: Passage?) {
    (id, mark) = (essay.id, Mark { comment, passage: target })
    desk.change("adding a comment to {essay.student}'s essay", work => work.add_mark(id, mark))
    close()
  }

  fn write(title: Str) {
    @writing = Unwritten { title, passage: @passage }
    @hand.lift()
  }

  fn close() {
    @writing = none
    @hand.lift()
    Window.focus("essay-text")
  }

  <div
    id="essay-text"
    role="group"
    aria-label="Essay text"
    aria-describedby="how-to-mark"
    tabindex="0"
    on.keydown={if event.target_is_self { @hand.press_key(event) }}
  >
    <p id="how-to-mark">
      <span class="with-mouse">
        "Drag across a passage, double-click a sentence, or use the arrow keys and Enter. Click a note to change it."
      </span>
      <span class="with-finger">"Tap a passage's first word, and then its last."</span>
    </p>
    <Paper page={@page}>
      view words(run) {
        for at, word in run.words {
          <Target word={word} hand={@hand} has_gap={at + 1 < run.words.size}/>
        }
      }
      view margin_note(note) { <MarginNote essay={essay} note={note}/> }
    </Paper>
    <p class="sr-only" role="status">{@quote else ""}</p>
  </div>
  <button id="whole-essay" class="ghost small" on.click={@hand.select_essay()}>
    <Icon name={icons.message_square_plus}/>"Comment on the whole essay"
  </button>
  if @hand.is_picking {
    <floating.Panel
      id="picker"
      anchor={picker_anchor(@hand.selected?.last())}
      popup_class="picker-panel"
    >
      <Picker
        essay={essay}
        quote={@quote}
        takes_focus={not @hand.is_by_touch}
        on.pick={attach(value, @passage)}
        on.write={write(value)}
        on.widen={@hand.select_sentences()}
        on.close={close()}
      />
    </floating.Panel>
  }
  if @writing is some(draft) {
    <NewComment title={draft.title} on.added={attach(value, draft.passage)} on.close={close()}/>
  }
}

fn picker_anchor(last_word: Int?) -> floating.Anchor {
  :element(if last_word is some(index) { "#word-{index}" } else { "#whole-essay" })
}

view Target(word: Word, hand: pen, has_gap: Bool) {
  <span
    id="word-{word.index}"
    class="word"
    role="presentation"
    class.selected={hand.selected?.has(word.index) else false}
    class.trimmed={has_gap and hand.selected?.last() == word.index}
    on.pointerdown={hand.press_word(word.index, event)}
    on.pointerenter={hand.enter_word(word.index)}
    on.click={hand.click_word(word.index)}
    on.dblclick={hand.select_sentences()}
  >
    {if has_gap { word.text + word.gap } else { word.text }}
  </span>
}
