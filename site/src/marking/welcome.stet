// What the page shows until it has an essay.
import icons { Icon }
import ../assignment_menu
import ../parts/figures { Total }
import ../parts/paper { NoteText, Paper }
import ../presets/sample
import ../rules/annotation { Annotated }
import ../rules/wording
import ./paste_dialog { PasteDialog }

pub view Welcome() {
  var is_pasting = false

  <main class="welcome">
    <div class="pitch">
      <h1>"Write the comment " <mark data-color="yellow">"once."</mark></h1>
      <p class="lead">
        "Thirty essays, and the same dozen remarks. Keep them in a bank, and spend your evening on the ones that only you can write."
      </p>
      <ol>
        <li>
          <strong>"Highlight a passage"</strong>
          " and attach a comment. Repeats are grouped, and their cost is capped."
        </li>
        <li>
          <strong>"Hand back a copy"</strong>
          " that tells each student the three things to fix first."
        </li>
        <li><strong>"See what to reteach,"</strong>" with examples from your own class."</li>
      </ol>
      <div class="row">
        <button class="primary" on.click={@is_pasting = true}>
          <Icon name={icons.clipboard_paste}/>"Paste your essays"
        </button>
        <button class="raised" on.click={assignment_menu.open_sample()}>
          "Try a sample class"
        </button>
      </div>
      <small class="muted">"Essays are saved in this browser, and are never sent anywhere."</small>
    </div>
    <Preview/>
  </main>
  if @is_pasting { <PasteDialog on.close={@is_pasting = false}/> }
}

// The top of a sample essay, as the real rules grade it.
view Preview() {
  live essay = sample.class.essays[0]
  live grade = sample.class.grade(@essay)
  live paragraphs = annotation.annotate(sample.class, @essay).paragraphs

  <figure class="sheet preview" aria-label="An example of a marked essay">
    <header>
      <h2>{@essay.student}</h2>
      <Total earned={@grade.earned()} worth={sample.class.worth()}/>
    </header>
    <Paper page={Annotated { paragraphs: @paragraphs[..2], whole_essay_notes: [] }}>
      view words(run) { {run.text()} }
      view margin_note(note) { <NoteText note={note}/> }
    </Paper>
    <figcaption data-color="yellow">
      <p class="eyebrow">"Fix first"</p>
      <ol>
        for group in @grade.priorities key group.comment.id {
          <li><strong>{group.comment.title}</strong>" {wording.signed(group)}"</li>
        }
      </ol>
    </figcaption>
  </figure>
}
