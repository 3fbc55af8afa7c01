// An essay with its highlights, and its notes in the margin. The teacher's and the student's copies
// are both drawn by this, and differ in how they draw the words and the notes.
import icons { Icon }
import ../rules/annotation { Annotated, Note, Run }
import ../rules/excerpt { Excerpt }
import ../rules/wording

// A note floats out to the margin from its place in the text, so the browser keeps it level at any
// width, and on paper. A phone has no margin, and shows the list under each paragraph instead.
pub view Paper(page: Annotated, words: view(Run), margin_note: view(Note)) {
  <div class.anchored={page.has_right_to_left}>
    for paragraph in page.paragraphs {
      <div class="paragraph">
        <p class="prose" dir="auto">
          for run in paragraph.runs {
            if run.beside.first() is some(first) {
              <span class="pin" style.--pin="--pin-{first.number}">
                <span class="beside" role="note" dir="ltr">
                  for note in run.beside { <span data-color={note.color}>margin_note(note)</span> }
                </span>
              </span>
            }
            if run.notes.first() is some(innermost) {
              <mark
                data-color={innermost.color}
                class.praised={innermost.comment.kind == :praise}
                class.layered={run.notes.size > 1}
              >
                words(run)
                for note in run.ending { <sup data-color={note.color}>{note.number}</sup> }
                if run.continues() { {run.gap()} }
              </mark>
            } else {
              words(run)
            }
            if not run.continues() { {run.gap()} }
          }
        </p>
        <ul class="margin under bare-list">
          for note in paragraph.notes {
            <li data-color={note.color} style.--pin="--pin-{note.number}">margin_note(note)</li>
          }
        </ul>
      </div>
    }
  </div>
  if not page.whole_essay_notes.is_empty() {
    <div class="paragraph">
      <p class="eyebrow whole">"On the whole essay"</p>
      <ul class="margin bare-list">
        for note in page.whole_essay_notes { <li data-color={note.color}>margin_note(note)</li> }
      </ul>
    </div>
  }
}

pub view NoteText(note: Note) {
  <span class="note">
    <span class="note-number">{note.number}</span>
    <span>
      <span class="note-title">{note.comment.title}</span>
      if note.comment.kind == :praise { <Icon name={icons.star} class="star"/> }
      if note.occurrence > 1 {
        " " <small class="repeat">{wording.ordinal(note.occurrence)}</small>
      }
      if note.is_serious() { " " <strong class="serious">"Serious"</strong> }
      if not note.mark.note.is_blank() { <em class="aside">{note.mark.note}</em> }
    </span>
  </span>
}

pub view Quotation(quoted: Excerpt) {
  <blockquote>{quoted.before}<mark>{quoted.marked}</mark>{quoted.after}</blockquote>
}
