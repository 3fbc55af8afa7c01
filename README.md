# Essay Feedback Marker

A web page for a teacher with thirty essays to mark. She attaches reusable comments to passages, each
tied to a rubric category and some points. Each student gets an annotated copy with three things to
fix first, and she gets a list of what to reteach. There's no server, and the essays stay in her
browser.

It's written in Stet. Stet's pages are experimental, and this one has been tried only in Chromium.

    stet run --watch      # serves it at http://127.0.0.1:8080
    stet test --scripts   # needs Node 22.15 or later, and Chromium
    stet prove
    stet release          # writes site/dist, whose host has to serve index.html for unknown paths

## Using it

Choose **Try a sample class** to look around, or paste in your own essays, or drop their text files.

- **Mark.** Drag across a passage, double-click a sentence, or tap its first and last words. The arrow
  keys, Shift and Enter do the same. Then pick a comment, or write a new one. Click a note in the
  margin to add your own words, to flag it as serious or to remove it.
- **Bank** has the rubric and the comments. Change a comment's points, and it says whose grades moved.
- **Hand back** has the students' copies, to print or to copy as text.
- **Reteach** lists the common mistakes, with sentences from the class and the names folded away.
- **Grades** has the averages and a table to download as CSV.

Undo goes back 100 changes, until the page is reloaded or another tab makes a change. The page holds
one assignment at a time. The folder button saves or opens a backup, or starts the next assignment
with the same bank. Notes are saved key by key, and the page asks before Escape, Back or a reload
drops a name, points or a comment that's still being typed. Pasted essays wait until she adds them or
presses Cancel, even if Escape has closed their dialog. Meanwhile a reload or closing the tab asks
first, and with the dialog closed, moving between screens doesn't.

In a field, the undo and redo keys take back or restore typing in that field, and never in another. They
do nothing there if the latest typing was in another field. In the picker's search, while it's empty,
Ctrl+Z and Ctrl+Shift+Z are the page's Undo and Redo.

If the browser has no room to save, a warning says so, her work stays on the screen, and the next change
tries again. If another tab saves first, this tab stops saving, and its Undo and Redo do nothing. Its
warning then says that a backup from here won't have the other tab's changes, and that reloading shows
them and drops what's unsaved here. The two aren't merged, but if she takes back by hand all that's
unsaved, the tab catches up. **No Undo or Redo erases what another tab has saved, whether or not a
save has failed.**

If work that was saved in the browser can't be read, a warning stays at the top of every screen, and
offers it as a file, exactly as it was saved. She can go on marking. The warning ends only when she
discards that work and confirms it, which Undo can't take back. If it happens twice, each piece of
work has its own warning. If the browser has no room for both that and her new work, it keeps the old,
and says that it couldn't save.

A note in the margin starts level with the line where its highlight starts, on Mark, on a copy and in
print. If the note before it is in the way, it starts below that one, and no more than a line below.
Notes keep the order of their numbers, which is the order in which their passages end, so the note
on a long passage comes after those on any inside it. Of passages that end on the same word, the
shorter is first, and on the very same words, a mistake comes before praise. Otherwise they keep the
order in which she attached them, as do notes on the whole essay, which come last. Words under several
notes take the look of the first. A phone has the notes under the paragraph.

## Revisions

A student can have any number of drafts. Each is graded alone, with its own caps, by the one bank and
rubric. Work that was saved before there were drafts opens with every essay as a first draft.

- **Adding.** She ticks **These are revisions** as she pastes or drops essays. Each is paired with the
  student of that name, ignoring case and extra spaces, unless none or several match. For any essay
  she can choose a student, make it a new student or leave it out, and nothing is added until each is
  settled. Two revisions for one student are refused, and so is one for a student whose newest draft
  isn't done. The stack is one step of Undo. A new draft has no marks or closing note, and isn't done.
- **Waiting.** When a backup, the sample or the next assignment replaces the class, in any tab, or Undo
  or Redo swaps it back, the pasted essays keep waiting, and names are paired afresh. All her choices
  for them are forgotten, including a new student or leaving one out. A choice follows a student who's
  renamed, and waits for one who's deleted. It's forgotten if Undo takes that student away, and someone
  who's added later takes their place.
- **Marking.** The stack has one row for each student, which opens their newest draft and is marked
  when that's done. She can switch to an earlier draft, and still change it. Renaming covers all their
  drafts, and only the newest can be deleted.
- **Which draft counts.** On Grades she chooses the latest finished draft, which is the default, or the
  best finished one, with a tie going to the later. If none is finished, the first counts. That draft
  gives the student's grade in the stack, Grades, the averages, Reteach, the CSV and the bank's notice.
  The next assignment keeps her choice.
- **Progress.** Beside a revision, Mark lists the priorities of the draft just before, with the passages
  that she marked then, and how many marks each had then and has now. Once the revision is done, each
  is "Fixed" with no marks now, "Better" with fewer, and otherwise "Still to fix". That goes by marks,
  since a cap can hide progress. **Those priorities follow the bank as it is now, so a regrade can
  change them,** and they may then differ from the ones on the copy that the student was handed.
- **Handing back.** Hand back has each student's latest finished draft, whichever counts, and she can
  narrow that to revisions, or pick any draft that she has read. Where a student has several drafts, a
  copy gives its number, and if another counts, it says which, with that total. A revision's copy has
  "Since your last draft" above its own priorities: the earlier total, if she has read that draft, and
  the progress, without the passages.
- **Grades.** Once anyone has a revision, the table and the CSV end with "Draft", the number of the one
  that counts, and "First draft", the first one's total. Each is blank if its draft is unread.

These always hold:

- A revision goes only to the student that she chose, or to the one whose name matches.
- Each student counts once, by one draft. An unfinished revision changes no grade that counts, no
  average and nothing on Reteach.
- Nobody is told that a mistake is fixed while it's marked on that revision, or before she has
  finished it.
- Adding, marking or deleting a revision leaves the earlier drafts' text, marks and totals as they were.

## Serious marks

In a mistake's note on Mark, she can flag that mark as serious or take the flag off, on a passage or
on the whole essay. Each is one step of Undo, and a new mark isn't serious. Saved work and backups keep
the flags, and older ones open with none.

- **Cost.** A serious mark takes twice its comment's points. Totals, priorities, averages, the points
  lost on Reteach and the CSV follow from that. **The cap stays as it is,** so a flag costs nothing more
  once its comment is at the cap, or if the cap is the points for one use.
- **Counting.** It's still one mark wherever marks are counted, so it changes no verdict on the same
  mistake. A flag on an earlier draft can change which mistakes were its priorities, as a regrade can.
- **Showing.** Its note says "Serious" on Mark and on the copy, printed or as text. The working of a cost
  says how many of its marks are serious, as in "2 marks, 1 serious at double points: 1 × 0.5 + 1 × 1".
- **Praise** can't be flagged. If a mistake is turned into praise, its flags are kept, but do nothing and
  aren't shown until it's turned back.

These always hold:

- With no mark flagged, every grade, copy and CSV is as it would be if there were no flags.
- Flagging or unflagging a mark changes no other mark, and no other draft's total.
- A student's copy accounts for every point.

## The rules

### Proved

These hold for any rubric, bank and marks. The claims are in site/src/rules and site/src/app.stet.

**The proofs cover working out a grade and making one change, and not the rest of the page.** Reading
what she types or pastes, saving, Undo and two tabs at once are only tested, so nothing here proves that
her work is kept. It's also only tested that each screen, copy and CSV takes the right draft, and shows
the figures that were worked out. The proofs don't rule out a panic, and they trust Stet's model of a
page.

- **Caps.** All of an essay's marks with the same comment are counted together, as one mistake or one
  piece of praise. A mistake never costs more than its cap.
- **Categories.** None falls below zero, or rises above what it's worth. Its score is exactly its
  worth, less its capped mistakes down to zero, plus its capped praise up to its worth.
- **Totals.** A student's total is the sum of those scores, out of the sum of what they're worth. The
  mistakes and praise that are listed account for every point.
- **Serious marks.** Before its cap, a mistake comes to its points for each ordinary mark, and twice
  that for each serious one, which still counts as one mark. A flag never raises a score, and with no
  mistake flagged, each score is what it was before there were flags. Flagging or unflagging changes no
  other mark, and no other draft's total.
- **Regrading.** Once a comment has changed, every essay that uses it is charged for it as it is now.
  No grade is stored, so none can go stale.
- **Priorities.** They're three different mistakes of that student's, or all of them if there are
  fewer, with the costliest first, and then the most frequent. None that's left out ranks above one
  that's chosen. The priorities and the lesser mistakes together have each mistake exactly once.
- **The draft that counts.** Each student has exactly one: their latest finished draft or their best,
  as she chooses, or the first if none is finished. Adding, marking or deleting an unfinished revision
  never changes it.
- **Reteaching.** A mistake is listed, once, exactly when at least two students made it, and they're
  at least the chosen share of those whose essay has a mark or is done. No student is counted twice.
- **Averages** are of the drafts that count, if they have a mark or are done, to the nearest hundredth.
  A percentage is to the nearest whole one.
- **Progress** has the priorities of the draft just before, with their marks then and now. Once the
  revision is done, and not before, each is "Fixed" with no marks now, "Better" with fewer, and otherwise
  "Still to fix".
- **Pairing.** A revision goes where she chose, or else to the one student whose name matches, if
  there's just one. The preview accepts it exactly when it's left out, is a new student's, or is the
  only one for a student whose newest draft is done. Which names match, and that each essay is then
  added as the preview says, are only tested.
- **Her choice of student** counts only in the class that it's recorded for, and only for a student whose
  first draft has the words that are recorded with it. Recording those, telling that the class has been
  replaced, telling apart two students with the same words, and that a choice is otherwise kept, are
  only tested.
- **Who gets a copy.** Hand back has each student's latest finished draft, or just those that are
  revisions. If she picks one draft, it has that one, so long as it has a mark or is done.
- **Changes.** Adding, changing or removing a mark, a note, a flag, a student's name, an essay, a
  revision, a comment or a category does just that, and leaves all else alone, including the student's
  other drafts. A name covers all of its student's drafts, and a comment's marks go with it. The next
  assignment has the same bank, rubric, share for reteaching and choice of draft, and no essays.
- **Refusals.** A change that's refused changes nothing, though for a whole stack of revisions that's
  only tested. Once a form has accepted what she typed, a change is refused only if it:
  - is to something that has been deleted;
  - repeats a mark, or flags praise;
  - edits a comment or a category that has changed since she saw it;
  - adds revisions that another tab has just caused to pair differently, which is only tested;
  - deletes the last category, or one that has comments;
  - revises a draft that isn't done;
  - or deletes a draft that isn't the newest. The check for which is the newest is only tested.
- **Marks.** Every mark has a comment, and every comment a category. One comment is never on two
  passages that overlap.
- **Asking first.** A backup, the sample or the next assignment replaces her work only after she has
  said yes, or the page has found that nothing of hers is saved. Work that can't be read is discarded
  only after she has said yes. Finding what's saved, and discarding just the right piece, are only
  tested. This is proved of the two functions that do those jobs, and new code could go round them.

### Checked as the page runs

A backup, or the work that's saved in the browser, is refused as it's read if it breaks the rule about
marks, gives two essays, comments or categories the same id, has a revision that doesn't follow a
first draft with the same student's name, or has points that are out of range. It isn't checked that
an essay has words, or that a passage fits its essay, which only editing the file by hand could break.
An index or a sum that isn't proved safe is checked, and panics if it's out of range. So does any
attempt to make a copy, printed or as text, of an essay that has no mark and isn't done.

### Only tested

- **On generated input:** pasting keeps every word, in order and under its own student. A student's
  copy shows every word, and every mark once, on the words that it was put on, with "Serious" on just
  the serious ones. In a text copy, each working comes to its cost, and the costs to the total. A
  backup reads back the same. The notice of a student's new grade agrees with the CSV. As drafts are
  added, marked, flagged, finished and deleted, the CSV, Reteach, the stack's rows and Hand back agree
  with a plain model. Which first lines are names, and the order of notes, follow the rules here. As
  storage fills and another tab saves, each tab keeps its work, and the warning says when they differ.
- **By printing to PDF in Chromium:** each copy starts on a sheet of its own, a class of thirty loses
  no word on Letter or A4, a note starts on its highlight's line and sheet, and a serious one says so.
  That's test/printing.mjs.
- **By measuring in Chromium:** where each note is, at several widths and in both directions of writing.
- **By pressing keys in Chromium:** the undo and redo keys change no field but the one with the focus.
- **By examples:** ties that go by the rubric's order, which of two equal mistakes gets a category's
  last points, how praise is shared out when there's too much, what a mistake cost the class, the
  size of each share for reteaching, that no other edit moves a cap, selecting words, saving, keeping
  and offering work that can't be read, asking before typing or a pasted stack is dropped, undo, two
  tabs at once, that a backup from before drafts or flags gives the same CSV and copies as it did, a
  draft's number, a waiting revision as its class changes in this tab or another, the text and CSV
  exports, and the rest of what the page draws.

## Where the brief was silent

- **A mistake's cost is what it really took.** When a category runs out, its largest mistakes are
  charged first, and the rest cost what's left. Priorities go by that cost, before any praise, since
  good evidence in one place doesn't mend a mistake in another. A tie goes to the more frequent
  mistake, and then to the rubric's order.
- **A point effect can be positive.** Praise wins back points that were lost in its own category, up to
  its own cap. It's never extra credit.
- **A cap changes only when she changes that cap,** and is never less than the points for one use.
  Points above it are refused, in the bank's table as in the comment's form, until she raises it.
- **An essay that hasn't been read has no grade** in the stack, the averages or the CSV, and has no
  copy. It counts as read once it has a mark or is done. An unfinished one that has marks has a copy
  if she picks it by name, with a warning on the screen.
- **Names and dividers are guessed,** so the page shows what it found before it adds any essay. The
  rules are under Limits, and the preview is where she catches a wrong guess.
- **A revision is never left out as a repeat,** even if its words haven't changed, and one that came with
  no name is never paired by itself. Students who share a name are listed with their place in the stack
  and their first words. If she edits a pasted essay, her choice for it is forgotten.
- **A student's status and link on Grades are those of the draft that counts,** so they say "Done" while
  the stack shows a revision waiting. A copy never gives a total for another draft that's unread.
- **The bank counts every draft as an essay,** in its Essays column and when it asks before deleting a
  comment, since the comment comes off them all.
- **Copies are for printing on one side,** as the page says. On both sides, a copy can start on the
  back of another student's.
- **An essay's text can't be edited,** so a highlight can't slip. Delete it and paste it again.

## Limits

- **The first line** is the name if it follows "Name:", in any case of letters. Without that label it has
  to have at most six words. If it ends in a stop, its last word also has to be one capital letter, "Jr."
  or "Sr.", and no word may start in lower case. So "Ana de la C." and "Ben Ng." need the label, and a
  short title or greeting with no name above it is taken for one, and is left out of the essay.
- **Essays are divided** only by a line of three or more hyphens, or the dash that they're autocorrected
  to. `___` and `- - -` don't divide, and hyphens under a heading do.
- **A pasted line is joined** to the one just above if it starts in lower case, unless that one is blank
  or ends in a stop. So verse and lists can run together, a line that starts with a capital begins a
  paragraph even in mid-sentence, and a word that was hyphenated across lines stays split.
- **Files** have to be .txt or .md, in UTF-8. Others are refused, including Windows-1252 and UTF-16.
- **Names pair** if they differ only in case or spacing. An accent or another kind of apostrophe makes a
  different name, and Turkish İ and ı don't pair with i and I. She can choose by hand.
- **A repeated name gets no warning.** Unless she ticks These are revisions, a new essay under a name
  that's in the stack makes a second student.
- **A text copy's numbers look like citations.** Its "[2]" can't be told from one that the student wrote.

## The code

In site/src, rules/ has the types and pure functions, with their lemmas in rules/proofs/. desk.stet
has the saved state and its history, and presets/ has the starter bank and the sample class.
before_drafts/ has what the page saved and exported before there were drafts, and before_flags/ what it
saved before there were flags, for a test. The screens are in marking/, bank/ and results/, and what
they share is in parts/.

It uses Stet's look, data_table, undo, uploads, icons, dialog, toasts, menus, tooltips, shortcuts,
floating and combobox. It leaves out tabs, since each screen and each draft is a link with its own
address; panes, since the essay scrolls with the page and its columns stack on a phone; and sortable,
since the bank orders itself by use. The preview of revisions is a form with a plain select for each
essay, and not a data_table or a combobox, since there's nothing to sort and a class is short enough to
scroll through.
