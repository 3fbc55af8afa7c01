# Reviews

## 2027-01-08, of fb4bc50

I read the code and the claims, and drove the released page in Chromium with its mouse and keys. I
tried flags with caps, revisions, Undo, Reteach, the CSV and text copies; nested highlights; odd
names, dividers, points and file encodings; double clicks and repeated Escapes; backups that were cut
short or opened twice; two tabs with storage full; a phone's width; and printing, with crowded notes
in both directions of writing. I found no wrong grade. With 30 essays of 5,000 words and 150 marks
each, a mark takes about 2 seconds and Hand back about 13.

### Bugs, worst first

**1. After a save has failed, Undo erases what another tab has saved since, with no warning.**

- Input: open the sample class in tab A, and add more than the browser has room for. I pasted 170
  essays of 4,800 words. A says that it couldn't save. Open tab B, which has the seven saved essays.
  There, put two marks on Omar's essay, write a closing note and press "Done with this essay", so that
  he has 47.5. Go back to A, and press Undo.
- Right: Omar's marking stays. README.md says that Undo goes back only "until … another tab makes a
  change". With a stack that fits, A's Undo is disabled at this point.
- Seen: A says "Undid adding 170 essays.", and its warning goes. Omar has no marks, note or grade, in
  storage and in B. B says nothing, and its Undo is disabled. Neither Redo in A nor a reload of B
  brings the marking back. Undo also erased B's marks when other data had filled the storage, and the
  change that A couldn't save was a single mark.

**2. A mistake at the end of a praised passage is drawn as praise, and their notes are out of order.**

- Input: in the sample, attach Clear, arguable claim to Omar's sentence "School should start later …
  for there biology." Then attach Spelling or wrong word to "there biology." Open his copy.
- Right: the spelling note is 1 and the praise is 2, since README.md says that "the note on a long
  passage comes after those on any inside it". "there biology." is highlighted as a mistake, in yellow.
  That's what the same two marks give when they're attached in the other order.
- Seen: the praise is 1 and the spelling is 2. "there biology." has no highlight, and is underlined in
  the praise's violet, though it cost him half a point. Likewise a mistake on the last word of a longer
  mistake is numbered after it, and takes its color.

**3. A short opening sentence can be taken for a name, and left out of the essay.**

- Input: paste the two lines `I am 16.` and `I am tired every day.`, with no name above them.
  `So am I.` as the first line does the same.
- Right: an unnamed student's essay of 8 words. README.md says that a first line is the name only if it
  "isn't a sentence".
- Seen: the preview has a student called "I am 16.", with an essay of 5 words.

### For the owner to decide

- **Should a serious mark pass the cap?** Flagging Daniel's Thesis takes no side leaves him at 35, with
  "1 × 8, capped at 4". The ticket says that it takes twice the points, and SPEC.md that nothing passes
  its cap. README.md chose the cap, so with the starter bank a flag on that comment, or on Conclusion
  only repeats, never costs anything.
- **Should a revision's progress keep the priorities that the student was handed?** They follow later
  changes, as README.md says. Maya's first copy leads with Comma splice. After a flag on that draft,
  her revision's copy leads with Claim needs evidence, and says that draft 1 had 43, and not 45.
- **Should a text copy number its notes differently from citations?** An essay that says
  `Sleep helps memory [2] and mood [1] in teens.`, marked on its first and last words, is copied as
  `Sleep [1] helps memory [2] and mood [1] in teens. [2]`. The student can't tell which were marked.
- **Should the preview warn of a name that's already in the stack?** If she forgets to tick These are
  revisions, Maya's revision is added as a second Maya Okafor, with no warning.
- **Should pasting join lines that were meant to be apart?** A line that starts in lower case joins
  the one before, unless that ends in a stop. So verse and lists run together, as in "roses are red
  violets are blue a) first b) second". README.md doesn't say so, and the text can't be edited.
- **Should more dividers be guessed, or fewer?** `___` or `- - -` between two essays makes them one
  student's, and a heading that's underlined with hyphens cuts an essay in two. The preview shows both.
- **Should text files that aren't UTF-8 be read?** A Windows-1252 file with curly quotes, or a UTF-16
  one, is refused as having "no plain text to read".

## 2027-01-08, of ebd7885

I looked where the review above didn't, again in Chromium, and found one small bug. The code hasn't
changed since, so those three bugs stand.

On 200 random classes with drafts, flags and points from 0 to 1000, the released page's CSV, class
average and Reteach agreed with a model that I wrote for this. Another tab put each class in place,
often under an open picker, note or form, and nothing panicked. I also tried a killed browser, a
frozen tab, Back from another page, no storage, no network, saved work that can't be read, a backup of
6.7 MB, touch, an input method, leaving a half-typed name or points, a bank of 126 comments, and
control characters and formulas in pasted text. In print I tried Grades, Reteach, dark mode, and notes
that run over several sheets. With 150 students, each with three drafts of 800 words, a key in a note
takes about 0.2 seconds and Hand back about 4.

### Bugs

**1. After a backup is opened, a waiting revision can go to a student whom she never chose.**

- Input: in a new browser, paste essays for Ada and then Ben, and finish both. Paste `Benjamin` and
  `Revised words.` as a revision, choose Ben for it, and press Escape. Open a backup of the sample
  class, and press Add essays.
- Right: the essay is unsettled, since Ben is gone and nobody has its name. README.md says that a
  revision "goes where she chose, or else to the one student whose name matches".
- Seen: the preview has Daniel Reyes chosen, with no warning, and "Add 1 essay" makes it Daniel's
  second draft. His name does show in the preview, and Undo takes the essay off again.

### For the owner to decide

- **Should a tab whose save has failed say when another tab has moved on?** With storage full, mark
  Lucía in tab A, which warns that it couldn't save. In tab B, delete Tyler's essay and mark Omar's.
  A never shows those changes, and saves no further mark even once there's room, as it does with one
  tab. Its warning only tells her to save a backup. That backup has none of Omar's marking, so she
  can keep one tab's work or the other's, and nothing tells her that they differ.
- **Should Ctrl+Z with the picker open reach the closing note?** Type a closing note for Omar, attach
  a comment, click another word and press Ctrl+Z. The mark stays, and the closing note is emptied and
  saved that way, with no "Undid …" notice. That's Chromium's own undo for typing. The focus moves to
  the note, and the Undo button brings the words back.
- **Should pasting mend more of a PDF's line breaks?** A line that starts with a capital begins a new
  paragraph, even in mid-sentence. So `… according to the` and `American Academy of Pediatrics, they
  said so in 2014.` are split on the copy, and Fix first quotes only the second half. `adoles-` and
  `cents` become "adoles- cents". The preview shows neither, and the text can't be edited.
- **Should pairing allow for more ways of typing one name?** `Pat O’Neil` isn't paired with
  `Pat O'Neil`. Nor is `İPEK YILMAZ` with `İpek Yılmaz`, though README.md says that case is ignored.
  She's told "No student has this name", and can choose by hand.
