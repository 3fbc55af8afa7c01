# Essay Feedback Marker

A web page for a teacher with thirty essays to mark. She attaches reusable comments to passages, each
tied to a rubric category and some points. Each student gets an annotated copy with three things to
fix first, and she gets a list of what to reteach. There's no server, and the essays stay in her
browser.

It's written in Stet. Stet's pages are experimental, and this one has been tried only in Chromium.

    stet run --watch    # serves it at http://127.0.0.1:8080
    stet test           # needs Node 22.15 or later, and Chromium
    stet prove
    stet release        # writes site/dist, whose host has to serve index.html for unknown paths

## Using it

Choose **Try a sample class** to look around, or paste in your own essays, or drop their text files.

- **Mark.** Drag across a passage, double-click a sentence, or tap its first and last words. The arrow
  keys, Shift and Enter do the same. Then pick a comment, or write a new one. Click a note in the
  margin to add your own words or to remove it.
- **Bank** has the rubric and the comments. Change a comment's points, and it says whose grades moved.
- **Hand back** has the students' copies, to print or to copy as text.
- **Reteach** lists the common mistakes, with sentences from the class and the names folded away.
- **Grades** has the averages and a table to download as CSV.

Undo goes back 100 changes, until the page is reloaded or another tab makes a change. The page holds
one assignment at a time. The folder button saves or opens a backup, or starts the next assignment
with the same bank.

## The rules

These are **proved**, for any rubric, bank and marks. The claims are in site/src/rules.

- A repeated mistake is one group that counts all its marks, and never costs more than its cap.
- No category falls below zero, or rises above what it's worth. Its score is exactly its worth, less
  its capped mistakes down to zero, plus its capped praise. The costs that are listed add up to it.
- Changing a comment changes nothing else, and afterward every essay that uses the mistake is charged
  for it as it is now. No grade is stored, so none can go stale.
- The priorities are three of the student's mistakes, or all of them if there are fewer, with the
  costliest first. No mistake that's left out cost more than one that's chosen.
- A mistake is listed for reteaching exactly when at least two students made it, and they're at least
  the chosen share of the essays that have a mark or are done.
- A new mark goes on just the essay that it's given to. Every mark has a comment, and every comment a
  category. One comment is never on two passages that overlap.

It's also proved that the function which swaps in a backup, the sample or the next assignment runs
only after the teacher has said yes, or after a check that she hasn't changed anything.

Everything else is **only tested**: adding the categories into a total, percentages and averages, how
ties are broken, splitting pasted essays, selecting and highlighting words, saving, undo, two tabs at
once, backups, the text and CSV exports, and all that the page draws. Page breaks on paper have no
test.

## Where the brief was silent

- **A mistake's cost is what it really took.** When a category runs out, its largest mistakes are
  charged first, and the rest cost what's left. Priorities go by that cost, before any praise. A tie
  goes to the more frequent mistake, and then to the rubric's order.
- **A point effect can be positive.** Praise wins back points that were lost in its own category, up to
  its own cap. It's never extra credit.
- **A cap is never less than the points for one use.** Raising the points past it in the bank's table
  raises the cap too, and the page says so.
- **An essay that hasn't been read has no grade** in the stack, the averages or the CSV.
- **An essay's text can't be edited,** so a highlight can't slip. Delete it and paste it again.

## The code

In site/src, rules/ has the types and pure functions, desk.stet has the saved state and its history,
and presets/ has the starter bank and the sample class. The screens are in marking/, bank/ and
results/, and what they share is in parts/.

It uses Stet's look, data_table, undo, uploads, icons, dialog, toasts, menus, tooltips, shortcuts,
floating and combobox. It leaves out tabs, since each screen is a link with its own address; panes,
since the essay scrolls with the page and its columns stack on a phone; and sortable, since the bank
orders itself by use.
