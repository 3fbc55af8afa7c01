# Essay Feedback Marker

This is a web page for a teacher who has thirty essays to mark, and keeps writing the same remarks.
She attaches comments from a bank to passages, and each comment is tied to a rubric category and
some points. Each student gets an annotated copy with a grade and three things to fix first, and she
gets a list of what to reteach. There's no server, so the essays stay in her browser.

## Marking a first essay

The page is written in Stet, whose pages are experimental, and it has been tried only in Chromium.
Run this in the project's folder, and open http://127.0.0.1:8080. It needs Node 22.15 or later.

    stet run --watch

1. Press **Paste your essays**, paste these two lines, and press **Add 1 essay**.

   ```
   Ada King
   School should start later, we are tired. Everyone agrees. Its a big problem.
   ```

2. Click the word "later", type `comma` and press Enter. That attaches the comment Comma splice.
3. Double-click "Everyone" to select its sentence, type `claim needs` and press Enter.
4. Click "Its", type `spelling` and press Enter.
5. Press **Done with this essay**. It's the last in the stack, so Ada's copy opens.

Her copy has a total of **46.5 / 50**, and lists these priorities under "Fix first":

1. Claim needs evidence, −2 (once)
2. Comma splice, −1 (once)
3. Spelling or wrong word, −0.5 (once)

To paste several essays, put a line of `---` between them, or drop their text files. To look around
without any, press **Try a sample class** on the first screen. The bar at the top has five screens:

- **Mark** has the stack of essays, and the one that's open.
- **Bank** has the rubric and the comments.
- **Hand back** has the students' copies, to print or to copy as text.
- **Reteach** lists the common mistakes, with sentences from the class and the names folded away.
- **Grades** has the averages, and a table to download as CSV.

## What's proved, and what's only tested

The proofs cover working out grades and making one change. The rest of the page is only tested, so
nothing proves that her work is kept.

### Proved

These hold for any rubric, bank and marks. The proofs don't rule out a panic, and they trust Stet's
model of a page.

- **Grades.** No mistake costs more than its cap, and a serious mark comes to twice its points
  before the cap. Each category's score and the total are exactly what the bank says now, and no
  score is below zero or above its worth. The mistakes and praise that a grade lists account for
  every point. A flag never raises a score, or changes another draft's total.
- **Priorities** are the student's three costliest mistakes, or all of them if there are fewer, with
  a tie going to the more frequent. With the lesser mistakes, they have each mistake exactly once.
- **The class's figures.** Each student counts once, by the draft that the rules name, and never by
  an unfinished revision. Averages and percentages are rounded correctly, and a mistake is listed
  for reteaching, once, exactly when enough students made it.
- **Progress** on a revision has the right counts of marks, and the right verdicts once it's done.
- **Handing back** picks just the drafts that are due a copy.
- **Pairing.** The preview gives a revision to the student that she chose, or else to the only one
  whose name matches, and accepts it exactly when the rules allow. A recorded choice counts only in
  the class that it's recorded for, and only for a student whose first draft has the recorded words.
- **Changes.** One change to a mark, a note, a flag, a student's name, an essay, a revision, a
  comment or a category does just that, or is refused for a listed reason and changes nothing. None
  leaves a mark without a comment or a comment without a category, or puts one comment on
  overlapping passages. The next assignment keeps her bank, rubric and settings.
- **Asking first.** The function that replaces her work is called only after she has said yes, or
  the page has found nothing of hers saved. The one that discards unreadable work is called only
  after a yes.

### Only tested

- **The screens, copies and CSV.** Tests check that each takes the right draft and shows the figures
  that were worked out. Generated runs of changes to drafts are compared with a plain model. On
  generated essays, a copy has every word and every mark once and in its place, and its costs come
  to its total.
- **The finer points of a grade.** Examples cover ties that go by the rubric's order, which of two
  equal mistakes gets a category's last points, how surplus praise is shared out, what a mistake
  cost the class, the size of each share for reteaching, and that no other edit moves a cap.
- **What she types, pastes and selects.** On generated input, pasting keeps every word in order
  under its own student, and first lines are taken for names by the rules.
- **The steps around pairing.** Examples cover which names match, recording and keeping her choices,
  noticing that the class was replaced, and telling apart two students with the same words. They
  also cover a draft's number, finding which is the newest, and that a stack is either added as its
  preview says or refused whole, as when another tab changes the pairing.
- **Saving, Undo and two tabs at once.** Tests cover backups, older saved work, asking before typing
  is dropped, finding what's saved, discarding the right unreadable piece, and generated runs of
  full storage. No proof stops new code from going round the two functions that need her yes.
- **Layout, printing and keys.** Chromium measures where each note is, at several widths and in both
  directions of writing, and presses the undo keys in each kind of field. It also prints to PDF,
  where each copy starts its own sheet, thirty essays lose no word on Letter or A4, and each note
  starts on its highlight's line and sheet.

## The rules

### Rules that always hold

- A repeated mistake never costs more than its cap, even if its marks are serious.
- No category falls below zero, or rises above what it's worth.
- Changing a comment regrades every essay that uses it. No grade is stored, so none can go stale.
- A student's priorities are the mistakes that cost them the most, and their copy accounts for every
  point.
- An essay that hasn't been read has no grade and no copy. It's read once it has a mark or is done.
- Every mark has a comment, and every comment a category. One comment is never on two passages that
  overlap.
- A cap changes only when she changes that cap, and is never less than the points for one use.
- A change does only what it says, and one that's refused changes nothing. So flagging a mark
  changes no other mark, and adding, marking, flagging or deleting a draft leaves the student's
  other drafts with the same text, marks and totals.
- A revision goes only to the student that she chose, or to the one whose name matches.
- Each student counts once, by one draft. An unfinished revision changes no grade that counts, no
  average and nothing on Reteach.
- Nobody is told that a mistake is fixed while it's marked on that revision, or before she has
  finished it.
- No Undo or Redo erases what another tab has saved, whether or not a save has failed.
- A backup, the sample or the next assignment replaces her work only after she has said yes, unless
  nothing of hers is saved. Work that can't be read is discarded only after she has said yes.
- Work and backups that an older version saved still open. If they have no drafts or flags, each
  essay is a first draft and no mark is serious.

### How a grade is worked out

1. All of an essay's marks with the same comment are counted together, as one mistake or one piece
   of praise. It comes to the comment's points for each mark, or twice that for a serious one, up to
   its cap.
2. A category starts at its worth, and loses its mistakes down to zero. If it runs out, the largest
   are charged first, and the rest cost what's left. A mistake's cost is what it really took.
3. Praise then wins back points that were lost in its own category. It's never extra credit.
4. The total is the sum of the categories' scores, out of the sum of what they're worth.
5. The priorities are the three costliest mistakes, or all of them if there are fewer. They go by
   the cost before any praise, since good evidence in one place doesn't mend a mistake in another. A
   tie goes to the more frequent mistake, and then to the rubric's order.

### Adding essays

Names and dividers are guessed, so a preview shows what was found before any essay is added. An
essay's text can't be edited afterward, so that no highlight can slip. She has to delete it and
paste it again.

- **The first line** is the name if it follows "Name:", in any case of letters. Without that label
  it has to have at most six words. If it ends in a stop, its last word also has to be one capital
  letter, "Jr." or "Sr.", and no word may start in lower case. So "Ana de la C." and "Ben Ng." need
  the label, and a short title or greeting with no name above it is taken for one, and is left out
  of the essay.
- **Essays are divided** only by a line of three or more hyphens, or the dash that they're
  autocorrected to. `___` and `- - -` don't divide, and hyphens under a heading do.
- **A pasted line is joined** to the one just above if it starts in lower case, unless that one is
  blank or ends in a stop. So verse and lists can run together, a line that starts with a capital
  begins a paragraph even in mid-sentence, and a word that was hyphenated across lines stays split.
- **Files** have to be .txt or .md, in UTF-8. Others are refused, including Windows-1252 and UTF-16.
- **A repeat** of both a name and its words is left out, unless it's a revision. A new essay under a
  name that's in the stack makes a second student, with no warning, unless she ticks These are
  revisions.
- **Pasted essays wait** until she adds them or presses Cancel, even if Escape has closed their
  dialog. Meanwhile a reload or closing the tab asks first. With the dialog closed, moving between
  screens doesn't.

### Marking

- **To select a passage,** she drags across it, double-clicks a sentence, or taps its first and last
  words. The arrow keys, Shift and Enter do the same. Then she picks a comment, or writes a new one.
- **A note in the margin** opens when it's clicked, so that she can add her own words, flag it or
  remove it.
- **Notes are numbered** in the order in which their passages end, so the note on a long passage
  comes after those on any inside it. Of passages that end on the same word, the shorter is first,
  and on the very same words, a mistake comes before praise. Otherwise they keep the order in which
  she attached them, as do notes on the whole essay, which come last. Words under several notes take
  the look of the first.
- **Each note starts level** with the line where its highlight starts, on Mark, on a copy and in
  print. If the note before it is in the way, it starts below that one, and no more than a line
  below. A phone has the notes under the paragraph.

### Serious marks

- **A mistake can be flagged as serious,** on a passage or on the whole essay, and a new mark isn't.
  Flagging and unflagging are each one step of Undo, and saved work and backups keep the flags.
- **A flag never raises a score.** It costs nothing more once its comment is at the cap, or if the
  cap is the points for one use. Every figure follows that cost, including the points lost on
  Reteach.
- **A serious mark is still one mark** wherever marks are counted, so it changes no verdict on the
  same mistake.
- **Its note says "Serious"** on Mark and on the copy, printed or as text. The working of a cost
  says how many marks are serious, as in "2 marks, 1 serious at double points: 1 × 0.5 + 1 × 1".
- **Praise can't be flagged.** If a mistake is turned into praise, its flags are kept, but do
  nothing and aren't shown until it's turned back.

### The bank

- When she changes a comment, a notice says whose grades moved.
- Points above a comment's cap are refused, in the table as in the form, until she raises the cap.
- Deleting a comment takes its marks off every draft. So the bank counts each draft as an essay, in
  its Essays column and when it asks before deleting.

### Revisions

A student can have any number of drafts. Each is graded alone, with its own caps, by the one bank
and rubric.

- **To add revisions,** she ticks These are revisions as she pastes or drops them. They're one step
  of Undo. A new draft has no marks or closing note, and isn't done.
- **Each is paired** with the student of that name, unless none or several match, or it came with no
  name. Names match if they differ only in case or spacing. An accent or another kind of apostrophe
  makes a different name, and Turkish İ and ı don't pair with i and I.
- **For any essay she can choose** a student, make it a new student or leave it out. Students who
  share a name are listed with their place in the stack and their first words. Nothing is added
  until each essay is settled, and a student can be given only one, once their newest draft is done.
- **A choice follows** a student who's renamed, and waits for one who's deleted. It's forgotten if
  she edits that pasted essay, or if Undo takes the student away and someone who's added later takes
  their place.
- **All her choices are forgotten,** including a new student or leaving one out, when a backup, the
  sample or the next assignment replaces the class in any tab, or Undo or Redo swaps it back. The
  pasted essays keep waiting, and their names are paired afresh.
- **The stack has one row for each student,** which opens their newest draft and is marked when
  that's done. She can switch to an earlier draft, and still change it. Renaming covers all their
  drafts.
- **The draft that counts** is the latest finished one, unless on Grades she chooses the best
  finished one, with a tie going to the later. If none is finished, the first counts. That draft
  gives the student's grade in the stack, Grades, the averages, Reteach, the CSV and the bank's
  notice.
- **Progress** is shown beside a revision. It has the priorities of the draft just before, with the
  passages that she marked then, and how many marks each had then and has now. Once the revision is
  done, each is "Fixed" with no marks now, "Better" with fewer, and otherwise "Still to fix". That
  goes by marks, since a cap can hide progress. A regrade, or a flag on the earlier draft, can
  change those priorities, so they may differ from the ones that the student was handed.

### Copies, Reteach and Grades

- **Hand back has each student's latest finished draft,** whichever counts. She can narrow that to
  revisions, or pick any draft that she has read. An unfinished one comes with a warning on the
  screen.
- **Where a student has several drafts,** a copy gives its number, and if another counts, it says
  which, with that total. A revision's copy has "Since your last draft" above its own priorities,
  with the earlier total and the progress, but not the passages. A copy never gives a total for a
  draft that's unread.
- **Copies are for printing on one side,** as the page says. On both sides, one can start on the
  back of another student's.
- **A text copy's numbers look like citations,** so its "[2]" can't be told from one that the
  student wrote.
- **Reteach lists a mistake** if at least two students made it, and they're at least her chosen
  share of those whose essay has been read.
- **Averages** leave out unread essays, and are to the nearest hundredth. A percentage is to the
  nearest whole one.
- **A student's status and link on Grades** are those of the draft that counts, so they say "Done"
  while the stack shows a revision waiting.
- **Once anyone has a revision,** the table and the CSV end with "Draft", the number of the one that
  counts, and "First draft", the first one's total. Each is blank if its draft is unread.

### Changes that are refused

Once a form has accepted what she typed, a change is refused only if it:

- is to something that has been deleted;
- repeats a mark, or flags praise;
- edits a comment or a category that has changed since she saw it;
- deletes the last category, or one that has comments;
- revises a draft that isn't done, or deletes a draft that isn't the student's newest;
- or adds revisions that another tab has just caused to pair differently.

### Saving and Undo

- **The page holds one assignment at a time.** The folder button saves or opens a backup, or starts
  the next assignment, which has the same bank, rubric, share for reteaching and choice of draft,
  and no essays.
- **Notes are saved key by key.** The page asks before Escape, Back or a reload drops a name, points
  or a comment that's still being typed.
- **Undo goes back 100 changes,** until the page is reloaded or another tab makes a change.
- **In a field, the undo and redo keys** take back or restore typing in that field, and never in
  another. They do nothing there if the latest typing was in another field. In the picker's search,
  while it's empty, Ctrl+Z and Ctrl+Shift+Z are the page's Undo and Redo.
- **If the browser has no room to save,** a warning says so, her work stays on the screen, and the
  next change tries again.
- **If another tab saves while this one's work is unsaved,** this one stops saving, and its Undo and
  Redo do nothing. Its warning then says that a backup from here won't have the other tab's changes,
  and that reloading shows them and drops what's unsaved here. The two aren't merged, but if she
  takes back by hand all that's unsaved, the tab catches up.
- **A backup or saved work is checked as it's read.** It's refused if a mark has no comment, a
  comment has no category, or one comment is on overlapping passages. It's also refused if two
  essays, comments or categories share an id, if a revision doesn't follow a first draft with the
  same student's name, or if points are out of range. It isn't checked that an essay has words, or
  that a passage fits its essay, which only editing the file by hand could break.
- **If saved work can't be read,** a warning stays at the top of every screen, and offers it as a
  file, exactly as it was saved. She can go on marking. The warning ends only when she discards that
  work, which Undo can't take back. Each such piece of work has its own warning. If the browser has
  no room for both that and her new work, it keeps the old, and says that it couldn't save.

## The code

    stet test --scripts   # needs Chromium
    stet prove
    stet release          # writes site/dist, whose host has to serve index.html for unknown paths

These are in site/src:

- **rules/** has the types and pure functions with their claims, and the theorems are mostly in
  rules/proofs/. The two claims about asking first are in app.stet.
- **desk/** has the saved assignment. The screens read and change it through desk.stet, which uses
  history.stet for Undo, saving.stet for storage, and unreadable.stet for work that can't be read.
- **marking/, bank/ and results/** have the screens, and **parts/** has what they share. frame.stet
  goes round them all.
- **presets/** has the starter bank and the sample class.

Tests are in .tests files beside what they test. Outside site/src, test/printing.mjs prints to PDF,
and test/old_work has what older versions saved and exported.

An index or a sum that isn't proved safe is checked as the page runs, and panics if it's out of
range. So does any attempt to make a copy of an essay that hasn't been read.

The page uses Stet's look, data_table, undo, uploads, icons, dialog, toasts, menus, tooltips,
shortcuts, floating and combobox. It leaves out tabs, since each screen and each draft is a link
with its own address; panes, since the essay scrolls with the page and its columns stack on a phone;
and sortable, since the bank orders itself by use. The preview of revisions is a form with a plain
select for each essay, and not a data_table or a combobox, since there's nothing to sort and a class
is short enough to scroll through.
