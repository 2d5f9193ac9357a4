# Reviews

## 2027-01-08, of 82a0967
One bug. Positions below are top left corners, in millimeters, on a 305 by 305 page.

### Bug: with `--answers` given twice, the first file is ignored without warning, and can be overwritten
**Input.** README.md's two sample pages, with a form filled in for each:

    main seaside.scb --form | sed '/1998/s/$/ title/; /castle" =/s/$/ 2/' > sea.txt
    main garden.scb --form | sed '/new lawn/s/$/ none/' > gar.txt
    main seaside.scb garden.scb --answers sea.txt --answers gar.txt --out album.html

**The right answer** is to follow both files, or to write nothing and say why. Rule 8 in NOTES.md is "Every
answer is followed exactly, or nothing is written", and nothing says that only the last file counts.

**What it did.** It exited with 0, printed the usual summary, and followed only gar.txt. "Tom & Zoë's
castle" is under photo 1 though it was answered `2`, and "Whitby, August 1998" isn't a title. With `--form`,
the new form, which README.md says to use from then on, lacks both answers. With `--out sea.txt`, it exits
with 0 and the album replaces that file, where an `--out` that names the answers should exit with 2.

### For the owner to decide
Each of these was seen. The rules allow them, but they could hurt. The worst is first.
1. **A photo behind a see-through picture counts as hidden.** Put a baby photo 100x80 at (30,30), a PNG
   frame with a clear middle 120x100 over it at (20,20), and a caption 60x10 at (50,123). The empty frame
   gets the caption, and `--skip-hidden` leaves the baby out. If the old program drew clear parts as clear,
   that's against the point of rule 9. Until now, no document said that every picture counts as solid.
2. **An album replaces a filled-in form that isn't being read.** Forget `--form` in
   `--answers answers.txt --form --out answers-2.txt`, and any answers in answers-2.txt are gone, with
   exit code 0. A page is known by its first bytes and spared, but a form isn't.
3. **Adding background paper can move a caption from its picture to a bare mat, without a question.** Put a
   mat 220x90 at (20,20), pictures 100x80 on it at (25,25) and (135,25), and a caption 60x10 at (45,108),
   3 mm beneath the left one. That picture gets it. Add a photo that fills the page behind them, and the mat
   does. README.md warns that such a mat can keep a caption, but its step 5 says that one just beneath a
   smaller photo still goes to that photo.
4. **Other captions go to the wrong thing without a question,** by README.md's steps. A mat with a 25 mm
   border keeps the one beneath it. Background paper takes one that's 16 mm beneath a picture, or just 2 mm
   if the picture overhangs the paper by 1 mm. A reject that sticks out 8 mm below its replacement takes it
   too. A real photo loses its caption to an inset that leaves a 10 mm border.
5. **Answers can go stale unnoticed if photos share a name.** Answer `1` on a page with two photos called
   "photo", and then swap them on the page. The answers are accepted, and the caption is under the other one.
6. **A reject stays in the family's copy, with no warning on standard error,** if a caption is grouped with
   it alone, even an empty one (the open question in NOTES.md). One that's wholly under a sticker stays too,
   and has no "completely hidden" remark to search for.

### Tried, and found right
- The 16 examples and the ticket's 6 cases give their output and exit codes.
- 2,000 random pages, with groups, mats, backdrops, ties and photos off the edge, against a separate model of
  README.md's steps that counts square millimeters. Each form was filled in at random and carried over, and
  the album was read back with `--skip-hidden` and without. Names and text looked like HTML and form lines.
- A page cut short at every byte, and 1,500 with bytes changed. None caused a panic or a disagreement.
- Answers that were empty, doubled, cut short, in UTF-16, or had only carriage returns. Odd file names.
- Pages and answers from pipes, the program piped into itself, links and odd paths at `--out`, a full disk,
  closed streams, and a page that arrives at `--out` while the answers are being read.
- 10,000 pages (0.2 s), 65,535 photos in one pile (7 s), 65,533 nested groups, a text of 25 MB, and one page
  with 2.3 GB of pictures (16 s, and nearly four times that much memory).

There's no browser here, so the album wasn't seen drawn. The slow pages that README.md lists weren't rerun.
