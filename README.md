# Scrapbook Caption Rescue
Turns saved scrapbook pages into an album with each caption beside its photo. Where a caption could
describe more than one photo, the album asks, and you can answer in a form. The album is a single web
page, with the pictures inside it.

The pages come from an older program, whose C module is in legacy/. Its header describes the format.
This command has its own loader, and checks every object against the old one, which runs in a sandbox.

## Running it
Build it with `stet build`, which needs a C compiler. Keep tmp/main.foreign beside tmp/main. Then make
two sample pages, turn them into an album, and open tmp/album.html in a browser:

    cc -Ilegacy sample/make_sample.c legacy/scrapbook.c -o tmp/make_sample
    (cd tmp && ./make_sample)
    tmp/main tmp/seaside.scb tmp/garden.scb --out tmp/album.html

Without `--out`, it prints the album. It exits with 1 if a page or the answers can't be used, with 2
for a wrong command line, and with 3 if the album or the form can't be written.

An album only replaces a file that's empty or begins with `<!doctype html>`, as an earlier album does. If
`--out` names any other, such as your form, it exits with 2 and changes nothing. Pipes and devices will do.

The album can show JPEG, PNG, GIF and BMP pictures. Any other, such as a TIFF or a WebP, is replaced by a
note, and keeps its captions. Once the album is written, standard error names each such photo that's in it,
before the summary:

    caption-rescue: p1.scb: photo 1 (scan.tif) can't be shown

## Answering questions and correcting pairings
Write a form, to a file that doesn't exist yet:

    tmp/main tmp/seaside.scb --form --out tmp/answers.txt

Open it in a text editor, put your answers after the `=` signs, and save it as UTF-8. The comment above
each text says where it goes without an answer. This one has two filled in:

    # After each = put photo numbers, title or none, or leave it empty.

    page "tmp/seaside.scb"
    photo 1 "sandcastle.bmp"
    photo 2 "sunset.bmp"
    # By itself
    text 1 "Whitby, August 1998" = title
    # With photo 1
    text 2 "Tom & Zoë's castle" =
    # Question: photo 1 or photo 2?
    text 3 "The best day\nof the whole summer" = 1 2

| After the `=` | The text |
|-|-|
| nothing | goes where the comment says |
| `2` | is that photo's caption. Any photo on the page will do |
| `1 2` or `2, 1` | appears once, after the photos, under "About photo 1 and photo 2:" |
| `title` | is a heading above the page's photos |
| `none` | is listed by itself |

A caption that's grouped with a single photo can't be moved. Then make the album:

    tmp/main tmp/seaside.scb --answers tmp/answers.txt --out tmp/album.html

To add pages later, write a new form that carries your answers over. Fill that in, and use it from then on:

    tmp/main tmp/seaside.scb tmp/garden.scb --answers tmp/answers.txt --form --out tmp/answers-2.txt
    tmp/main tmp/seaside.scb tmp/garden.scb --answers tmp/answers-2.txt --out tmp/album.html

You can leave out or reorder pages and lines, and add comments that begin with `#`. Leave what's before
each `=` as it is, since it's checked against the page. Every page in the file has to be named on the
command line, in the same way: `./tmp/seaside.scb` isn't `tmp/seaside.scb`. If any line is bad, each is
reported by its number, with the reason, and nothing is written.

Answers only count after the `=` on the text's own line. So a line is bad if it begins with a comment that
the form writes above a text, and has more than spaces or tabs after it, as in
`# Question: photo 1 or photo 2? 2`. Other comments are free, even a text's line with `#` put before it.
Comments aren't compared with the page, so **changing only a comment's number does nothing.**

A run reads one answers file. Giving `--answers` more than once is a wrong command line, even for the same
file, and so is repeating `--out` or `-o`.

`--out` can't be the answers that are being read, and a form never replaces a file. Use `--out`, and not
the shell's `>`: **`> tmp/answers.txt` empties that file before this command starts.**

## Leaving out hidden photos
A photo is *hidden* if none of it shows on the page, since other photos cover it or it's off the edge.
The album has it anyway, with a remark. For a copy without those photos, add `--skip-hidden`:

    tmp/main tmp/seaside.scb tmp/garden.scb --skip-hidden --out tmp/family.html

Each page that lost photos ends with a note, such as "Left out: photo 1 (blurry.bmp)", and the summary on
standard error counts them. The other photos keep their numbers, so the same answers work with the option
and without it. With `--form`, it changes nothing.

**A hidden photo stays if some text belongs to it,** and keeps its remark. To find any, search the album
for "completely hidden".

| It stays if | To leave it out |
|-|-|
| your answer gives it a caption, or a share of one | change that answer |
| a question offers it, as when all the photos in a caption's group are hidden | answer the question without naming it |
| a caption, even a blank one, is grouped with it alone | ungroup them on the page, since no answer can move that caption |

## How a caption finds its photo
These steps are for text that has no answer. Whatever part of a photo hangs over the page's edge is
left out of all that's measured here.
1. **Grouping.** A caption that's grouped with one photo goes to it. If it's grouped with several, only
   those compete, at any distance.
2. **Reach.** Other text that's more than 40 mm from every photo that can be seen is listed by itself.
   So is any that has no area on the page, even if it touches the edge, and any that's blank: empty, or
   only spaces, tabs, carriage returns and line feeds. So is *covered* text, all of whose part on the page
   is behind photos, even several. Stickers and text cover nothing, and text that partly shows is measured
   whole.
3. **Position.** Each photo that can be seen gets a cost, measured on its visible part: the gap in
   millimeters (across plus down), up to 20 more for not lining up with the caption, and up to 20 more
   for the share of the caption that isn't on it. The lowest cost wins.
4. **Questions.** If another photo's cost is within 5 of the lowest, the caption appears in a question.
5. **Backdrops.** A photo with another lying wholly on it is a backdrop. If steps 3 and 4 pick a backdrop
   that the text is on, it's compared again with just the photos on top of it, and this time the text
   counts as 10 mm off it. So a caption just beneath a smaller photo still goes to that one. A photo
   that's only partly on the backdrop can join it in a question, but can't rule it out.
6. **Mats.** A photo *frames* another if that one can be seen, lies wholly on it, and leaves a border of
   0 to 15 mm on each side. A photo that frames another is a mat. If the steps above pick a mat, the
   photos that it frames take its place, and so on through a double mat. If one photo is left, it gets
   the caption, and otherwise the question offers each once. For a grouped caption, only photos in its
   group count as framed. Mats are still listed as photos.

A page doesn't say what's a mat, so step 6 has a limit: it only goes by borders. A real photo counts as
a mat if one on top of it comes within 15 mm of all four edges, and then loses its caption to that one.
A real mat doesn't count if its picture sticks out or any border is wider, as one usually is when two
pictures lie side by side, so it can keep the caption. In both cases, a caption that's grouped with just
the right photo stays there, and an answer can put any other where it belongs.

## What's proved
The numbers are those of the rules in NOTES.md. The proofs are about what a run writes. They don't say
that a run finishes, or that it accepts a page or an answer.

They all take a photo to be a solid rectangle, whatever its picture is. **So a photo that you can only see
through a clear part of another, such as a PNG frame, counts as hidden, and can be left out.** Text behind
such a frame counts as covered.

Where text and photos go, whatever you answer (src/album.stet):
- **1.** Every piece of text on a page appears exactly once, with its wording unchanged.
- **2.** A caption grouped with a single photo is with that photo.
- **8.** Text that has an answer is just where that says, and is in no question. No other text is a title
  or is shared by several photos. Reading the answers from their file is only tested.
- Every photo is listed once, and is called hidden exactly when nothing of it shows.

Where text goes if it has no answer:
- **2.** A caption grouped with several photos is with one of those, or in a question that offers no
  others.
- **3.** A hidden photo has no caption, except one that's grouped with it alone. A question only offers it
  for a caption in its group.
- **4.** A caption is with a photo only if, by the six steps above, it could describe no other. If it could
  describe several, its question offers exactly those, once each. The measuring that those steps rely on
  is only tested: the gaps, the costs and which photos are backdrops.
- **7.** A mat, as step 6 defines one, never keeps a caption or is offered for one, unless the caption is
  grouped with it and with none of the pictures that it frames.
- **8.** Where it goes depends on the page alone, so no answer moves it.
- **12.** Text that's covered, is blank or has no area on the page is listed by itself, unless it's grouped
  with a photo.

Which photos are left out:
- **9.** Only hidden photos are.
- **11.** Without `--skip-hidden`, none is. With it, every hidden photo is, unless it has a caption, shares
  one or is offered in a question. Those always stay, so no text loses its photo.

What the album's HTML holds (src/render.stet, src/contents.stet):
- **1 to 3.** It has each text just where the rules above put it: as a title, under its photo's name, as
  a shared caption, in a question or by itself. Characters such as `<` and `&` decode to what was written.
- **10.** A photo that's left out has its number and name in its page's note, in order of number, and
  has no figure. Every other photo has a figure, with the same number as when none is left out, and isn't
  in the note. A page that lost none has no note.
- These two are proved of a small reader (src/reading.stet), which finds just the text, the figures and
  that note. It's not a browser. The rest is only tested, including that a figure has the right picture,
  which photos a question or a shared caption names, and each page's heading.

Which files are read and written (src/main.stet):
- **5.** A page gets into the album or the form only if both loaders read it the same way. That's checked
  on every run, and the proof is that no page gets around the check.
- Every page that you name is in the album, though a file that's named twice needn't be there twice.
  That the pages are in the order that you name them is only tested.
- **8.** With `--answers`, an album is only written if that file was read and accepted, and it's made with
  all the answers that were found there. Without it, there are none. That a second `--answers` is refused
  is only tested.
- **6.** The album or the form is the only file that's written. Every run checks, before it saves, that
  `--out` isn't the answers file or a scrapbook page, that a form would replace no regular file, and that
  an album would replace none but one that's empty or begins with `<!doctype html>`. Another program could
  still put a file there during the save. Nothing checks where printed output goes, so the shell's `>` or
  `>>` can still ruin a page or your answers. An album at `--out /dev/stdout` or `/dev/stderr` can be
  added to a form in that way too.

## What's only tested
- The gaps and costs, and what counts as a backdrop, against a slow model. Also that for text written on
  a photo, steps 1 to 5 only pick that photo, or one on top of it, unless the text is grouped.
- What the form says, what each line of the answers means, and that every bad line is reported. One test
  fills in the forms of generated pages, and reads back the album and the next form. Two more type an
  answer on the wrong line, or join a text's line to the one above.
- That each place keeps reading order.
- The rest of the HTML: each photo's picture, in each of the four formats, the links that name the photos
  of a question or a shared caption, the pages' headings, the list of pages that have questions, and the
  stickers. The tests read it with an HTML tokenizer, but not in a browser.
- That `--skip-hidden` takes a photo's picture out with its figure, and changes nothing else in the album
  but the note. Also its count on standard error, and that it changes nothing with `--form`.
- That standard error names just the photos in the album that can't be shown, in order.
- The C module, and that sound pages are accepted and read correctly.
- That pages are in the order that they're named, and that a file that's named twice appears only once,
  in its first place.
- That the album's bytes, and no others, reach the output, and that the old album is left whole if saving
  fails.
- Size. 500 pages with 500 MB of pictures took 3 seconds and about 500 MB of memory. The time for one
  page grows with at least the square of its objects. Five pages with the format's maximum of 65,535
  took up to about 80 seconds each, and a sixth, which is one mat 32,767 layers deep, took 4 minutes
  (slow/fullest_pages.sh). Those aren't the worst. If photos cross like a lattice, it grows with the
  cube, and 2,000 of them took 10 seconds. A form takes about as long as its album.
