# Reviews

## 2027-01-08, of 82a0967
One bug. Positions below are top left corners, in millimeters, on a 305 by 305 page.

### Bug: with `--answers` given twice, the first file is ignored without warning, and can be overwritten
**Input.** README.md's two sample pages, with a form filled in for each:

    main seaside.scb --form | sed '/1998/s/$/ title/; /castle" =/s/$/ 2/' > sea.txt
    main garden.scb --form | sed '/new lawn/s/$/ none/' > gar.txt
    main seaside.scb garden.scb --answers sea.txt --answers gar.txt --out album.html

**The right answer** is to follow both files, or to write nothing and say why. Rule 8 in NOTES.md is "Every
answer is followed exactly, or nothing is written", and nothing says that only the last file counts.

**What it did.** It exited with 0, printed the usual summary, and followed only gar.txt. "Tom & Zoë's
castle" is under photo 1 though it was answered `2`, and "Whitby, August 1998" isn't a title. With `--form`,
the new form, which README.md says to use from then on, lacks both answers. With `--out sea.txt`, it exits
with 0 and the album replaces that file, where an `--out` that names the answers should exit with 2.

### For the owner to decide
Each of these was seen. The rules allow them, but they could hurt. The worst is first.
1. **A photo behind a see-through picture counts as hidden.** Put a baby photo 100x80 at (30,30), a PNG
   frame with a clear middle 120x100 over it at (20,20), and a caption 60x10 at (50,123). The empty frame
   gets the caption, and `--skip-hidden` leaves the baby out. If the old program drew clear parts as clear,
   that's against the point of rule 9. Until now, no document said that every picture counts as solid.
2. **An album replaces a filled-in form that isn't being read.** Forget `--form` in
   `--answers answers.txt --form --out answers-2.txt`, and any answers in answers-2.txt are gone, with
   exit code 0. A page is known by its first bytes and spared, but a form isn't.
3. **Adding background paper can move a caption from its picture to a bare mat, without a question.** Put a
   mat 220x90 at (20,20), pictures 100x80 on it at (25,25) and (135,25), and a caption 60x10 at (45,108),
   3 mm beneath the left one. That picture gets it. Add a photo that fills the page behind them, and the mat
   does. README.md warns that such a mat can keep a caption, but its step 5 says that one just beneath a
   smaller photo still goes to that photo.
4. **Other captions go to the wrong thing without a question,** by README.md's steps. A mat with a 25 mm
   border keeps the one beneath it. Background paper takes one that's 16 mm beneath a picture, or just 2 mm
   if the picture overhangs the paper by 1 mm. A reject that sticks out 8 mm below its replacement takes it
   too. A real photo loses its caption to an inset that leaves a 10 mm border.
5. **Answers can go stale unnoticed if photos share a name.** Answer `1` on a page with two photos called
   "photo", and then swap them on the page. The answers are accepted, and the caption is under the other one.
6. **A reject stays in the family's copy, with no warning on standard error,** if a caption is grouped with
   it alone, even an empty one (the open question in NOTES.md). One that's wholly under a sticker stays too,
   and has no "completely hidden" remark to search for.

### Tried, and found right
- The 16 examples and the ticket's 6 cases give their output and exit codes.
- 2,000 random pages, with groups, mats, backdrops, ties and photos off the edge, against a separate model of
  README.md's steps that counts square millimeters. Each form was filled in at random and carried over, and
  the album was read back with `--skip-hidden` and without. Names and text looked like HTML and form lines.
- A page cut short at every byte, and 1,500 with bytes changed. None caused a panic or a disagreement.
- Answers that were empty, doubled, cut short, in UTF-16, or had only carriage returns. Odd file names.
- Pages and answers from pipes, the program piped into itself, links and odd paths at `--out`, a full disk,
  closed streams, and a page that arrives at `--out` while the answers are being read.
- 10,000 pages (0.2 s), 65,535 photos in one pile (7 s), 65,533 nested groups, a text of 25 MB, and one page
  with 2.3 GB of pictures (16 s, and nearly four times that much memory).

There's no browser here, so the album wasn't seen drawn. The slow pages that README.md lists weren't rerun.

## 2027-01-08, second review, of a4f136c
No new bug. The one above, with `--answers` given twice, is still there. Positions are given as above.

### For the owner to decide
Each of these was seen, with exit code 0 and no warning. None is in the list above. The worst is first.
1. **A reject's caption goes to its replacement, even if the caption was covered up too.** Put a reject 80x60
   at (30,30) with "Uncle Bob, blinking" 80x10 at (30,92), and a better photo 120x100 over both at (20,20).
   Those words, which can't be seen on the page, are under the better photo, with no question or remark. With
   `--skip-hidden` the reject is gone, and they stay. Rule 1 has to keep them, but they could be by themselves.
2. **An answer can move to the wrong photo if the photo lines are left out,** as README.md allows. Put Ann and
   Bob, each 100x80, at (20,50) and (160,50). Keep just the page line and `text 1 "Bob at 5" = 2`. Then add a
   photo 40x30 at (20,5). The answers are accepted, and "Bob at 5" is under Ann.
3. **A TIFF or WebP picture is dropped, and only its own figure says so.** Standard error doesn't count it,
   and only NOTES.md gives the rule. If it covers a reject, `--skip-hidden` leaves neither picture.
4. **An answer that's typed in the comment is ignored.** In the form for seaside.scb, put `2` after
   `# Question: photo 1 or photo 2?`, and change `# With photo 1` to `# With photo 2`. The album is the same
   as with no answers. A text line that gets joined to the comment above it is ignored too. Comments of
   one's own aren't carried over to a new form, which README.md says to use from then on.
5. **A group keeps a caption from a replacement that wasn't added to it.** Group a mat 112x92 at (10,10), a
   picture 100x80 at (16,16) and a caption 80x10 at (26,105). Drop a new picture exactly on the old one, and
   the bare mat gets the caption. If the group's other photo is at the far corner of the page, that one does.
6. **Two more ordinary layouts give a caption to the wrong photo, without a question.**
   - A photo 100x80 at (20,20), a strip of paper 90x16 saved as a photo at (25,103), and a caption 80x10 on
     it at (30,106). The strip gets it, even if all three are grouped.
   - A photo 60x80 at (20,20), its caption 68x10 beneath it at (20,108), and a tall photo 100x160 at (90,20).
     The tall one gets it.
7. **README.md's step 5 doesn't say that a backdrop needs a photo on it that can be seen.** Put paper 200x150
   at (20,20), a reject 100x80 on it at (20,30), a photo 101x80 over that at (19,30), and a caption 80x10 at
   (30,112). As worded, the step asks a question. The program gives the caption to the paper, as it does
   without the reject. The tests' model goes only by photos that can be seen too, so this looks like a slip
   in the wording.

### Tried, and found right
- The C module by itself, under the address and undefined-behavior sanitizers: 300,000 random pages offered
  to `sb_save`, and each one that it saved loaded back, whole and then damaged.
- 5,000 random pages get the same pairings when mirrored, flipped along the diagonal, saved in another order,
  wrapped in groups with large offsets and layers, or given more hidden photos and a sticker over everything.
- Every Unicode character but zero, in a text, through form, answers and album. Pictures come out byte for
  byte. File names in other scripts, in Latin-1, and 3,000 bytes long. Answers with 2,000,000 digits.
- Mistyped options, `--out` paths that reach a page indirectly, an empty environment, and running by a link.
- A run that's interrupted, killed or stopped by a file size limit leaves the old album whole. Ctrl-C can
  leave a hidden part-written file beside it, which the next save removes. Killing the old loader's process
  gives a panic, and nothing is written.
- A run suspended for 35 s, a slow reader of the output, four albums saved to one name at once, and a page
  being rewritten while it's read. Two forms saved to one new name at once can both exit with 0, which is the
  limit that README.md gives for rule 6.
- A mosaic of 10,000 photos (0.6 s), the farthest positions that a file can hold, and slow/fullest_pages.sh,
  which passes in 3.5 minutes.

There's still no browser here, so the album wasn't seen drawn.
