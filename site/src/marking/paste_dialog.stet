// Takes a stack of essays, and shows how it will be divided before any is added.
import icons { Icon }
import router
import uploads
import widgets/dialog
import ../addresses
import ../desk/desk
import ../parts/unsaved { Unsaved }
import ../rules/intake { Submission }
import ../rules/prose
import ./pairings { Pairings }
import ./waiting

const example = "Ada King\nThe first essay goes here.\n---\nBen Okri\nThe second goes here."

pub view PasteDialog(on.close) {
  fn cancel() {
    waiting.discard()
    on.close()
  }

  fn submit() {
    first = desk.work.essays.size
    if not waiting.add() { return }
    on.close()
    if desk.work.essays.get(first) is some(essay) { router.push(addresses.of_essay(essay.id)) }
  }

  <dialog.AlertDialog class="paste" aria-label="Add essays to the stack" on.close={on.close()}>
    <form on.submit={submit()}>
      <h2>"Add essays"</h2>
      <uploads.DropZone on.files={for file in value { waiting.read_file(file) }}>
        <label for="pasted">
          "Start each essay with its student's name, and put a line of --- between essays."
        </label>
        <textarea
          id="pasted"
          aria-label="Pasted essays"
          autofocus
          placeholder={example}
          value={waiting.text}
          on.input={waiting.set_text(value)}
        ></textarea>
      </uploads.DropZone>
      <label class="revisions">
        <input
          type="checkbox"
          checked={waiting.are_revisions}
          on.change={waiting.set_revisions(checked)}
        />
        "These are revisions"
      </label>
      match waiting.preview {
        :essays(fresh, repeats) => <Found fresh={fresh} repeats={repeats}/>
        :revisions(lines) => <Pairings lines={lines} on.choose={waiting.choose(value.0, value.1)}/>
      }
      <footer>
        <uploads.FileButton
          class="ghost files"
          accept=".txt,.md"
          on.files={for file in value { waiting.read_file(file) }}
        >
          <Icon name={icons.file_up}/>"Choose or drop text files"
        </uploads.FileButton>
        <button type="button" on.click={cancel()}>"Cancel"</button>
        <button class="primary" disabled={not waiting.preview.can_be_added()}>
          "Add {waiting.preview.count_to_add().with_noun("essay", "essays")}"
        </button>
      </footer>
    </form>
  </dialog.AlertDialog>
  if not waiting.preview.is_empty() { <Unsaved/> }
}

view Found(fresh: [Submission], repeats: Int) {
  <ul class="found bare-list" aria-label="Essays found">
    for at, submission in fresh key at {
      <li class="badge" class.warning={submission.student == intake.unnamed}>
        "{submission.student} · {prose.word_count(submission.text).with_noun("word", "words")}"
      </li>
    }
    if repeats > 0 {
      <li class="badge warning">"{repeats.with_noun("repeat", "repeats")} left out"</li>
    }
  </ul>
}
