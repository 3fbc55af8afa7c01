// Takes a stack of essays, and shows how it will be divided before any is added.
import browser
import icons { Icon }
import router
import uploads
import widgets/dialog
import widgets/toasts
import ../desk
import ../parts/unsaved { Unsaved }
import ../rules/assignment { Refusal }
import ../rules/choices { Choices }
import ../rules/intake { Submission }
import ../rules/pairing
import ../rules/prose
import ./pairings { Pairings }

const example = "Ada King\nThe first essay goes here.\n---\nBen Okri\nThe second goes here."

// These outlast the dialog, so that a stray Escape doesn't lose thirty essays.
var pasted = ""
var are_revisions = false
var chosen = Choices()

live held = @chosen.held_in(desk.work)
live found = intake.split(@pasted)
live fresh = intake.without_repeats(@found, desk.work.essays)

// No revision is left out as a repeat, since a student may hand in the same words again.
live lines = if @are_revisions { pairing.preview(desk.work, @found, @held) } else { [] }

live has_essays = not @fresh.is_empty() or not @lines.is_empty()
live to_add = if @are_revisions { @lines.count(it => it.choice != :left_out) } else { @fresh.size }
live can_add = @to_add > 0 and @lines.all(line => line.obstacle is none)

// A choice that has been forgotten stays so, even if Undo brings its class back.
live carried = @chosen.carried_to(desk.work)

task follow_class {
  restart on @carried

  @chosen = @carried
}

// `Unsaved` would ask at each link too, and moving within the page loses nothing.
task ask_before_unloading {
  run while @has_essays

  window.on_beforeunload(event => event.prevent_default())
  await until false
}

action read_file(file: File) {
  queue if running

  name = Files.name(file)
  is_plain = name.lower_ascii().ends_with(".txt") or name.lower_ascii().ends_with(".md")
  if is_plain and await Files.read_text(file) is some(text) and not text.is_blank() {
    @pasted = intake.with_file(@pasted, name, text)
  } else {
    toasts.show(
      "{name} has no plain text to read. Open it, and paste its essay instead.",
      kind: :error,
    )
  }
}

fn clear() { (@pasted, @are_revisions, @chosen) = ("", false, Choices()) }

pub view PasteDialog(on.close) {
  fn cancel() {
    read_file.stop()
    clear()
    on.close()
  }

  fn add_all() {
    if not @can_add { return }
    (added, paired, are_paired) = (copy @fresh, copy @lines, @are_revisions)
    (submissions, made) = (copy @found, copy @chosen)
    first = desk.work.essays.size
    is_added = desk.change("adding {@to_add.with_noun("essay", "essays")}", work => {
      if are_paired {
        // Another tab may have only just changed whose they are.
        now = pairing.preview(work, submissions, made.held_in(work))
        if now.map(it => it.choice) != paired.map(it => it.choice) { fail Refusal.outdated }
        return pairing.add_all(edit work, paired)
      }

      for submission in added { work.add_essay(submission.student, submission.text) }
    })

    if not is_added { return desk.catch_up() }
    clear()
    on.close()
    if desk.work.essays.get(first) is some(essay) { router.push("/essays/{Int(essay.id)}") }
  }

  <dialog.AlertDialog class="paste" aria-label="Add essays to the stack" on.close={on.close()}>
    <form on.submit={add_all()}>
      <h2>"Add essays"</h2>
      <uploads.DropZone on.files={for file in value { read_file(file) }}>
        <label for="pasted">
          "Start each essay with its student's name, and put a line of --- between essays."
        </label>
        <textarea
          id="pasted"
          aria-label="Pasted essays"
          autofocus
          placeholder={example}
          value={edit @pasted}
        ></textarea>
      </uploads.DropZone>
      <label class="revisions">
        <input type="checkbox" checked={edit @are_revisions}/>"These are revisions"
      </label>
      if @are_revisions {
        <Pairings lines={@lines} on.choose={@chosen.choose(desk.work, value.0, value.1)}/>
      } else {
        <Found fresh={@fresh} repeats={@found.size - @fresh.size}/>
      }
      <footer>
        <uploads.FileButton
          class="ghost files"
          accept=".txt,.md"
          on.files={for file in value { read_file(file) }}
        >
          <Icon name={icons.file_up}/>"Choose or drop text files"
        </uploads.FileButton>
        <button type="button" on.click={cancel()}>"Cancel"</button>
        <button class="primary" disabled={not @can_add}>
          "Add {@to_add.with_noun("essay", "essays")}"
        </button>
      </footer>
    </form>
  </dialog.AlertDialog>
  if @has_essays { <Unsaved/> }
}

view Found(fresh: [Submission], repeats: Int) {
  <ul class="found bare-list" aria-label="Essays found">
    for at, submission in fresh key at {
      <li class="badge" class.warning={submission.student == intake.unnamed}>
        "{submission.student} · {prose.word_count(submission.text).with_noun("word", "words")}"
      </li>
    }
    if repeats > 0 {
      <li class="badge warning">"{repeats.with_noun("repeat", "repeats")} left out"</li>
    }
  </ul>
}
