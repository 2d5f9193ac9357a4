# Scrapbook Caption Rescue
This command rescues scrapbook pages that an older program saved. Those pages say where each photo and
piece of text lies, but not which caption belongs to which photo. The command works that out, and makes an
album with each caption beside its photo. Where a caption could describe more than one photo, the album
asks, and you can answer in a form. The album is a single web page, with the pictures inside it.

The older program's C module is in legacy/, and its header describes the format. This command has its own
loader, and checks every object against the old one, which runs in a sandbox.

## Making an album
You need Stet and a C compiler. From the top of the project, these lines build the command, make two sample
pages and turn them into an album:

    stet build
    cc -Ilegacy sample/make_sample.c legacy/scrapbook.c -o tmp/make_sample
    (cd tmp && ./make_sample)
    tmp/main tmp/seaside.scb tmp/garden.scb --out tmp/album.html

The last line prints this summary on standard error:

    The old loader agrees about 12 objects on 2 pages. The album has 1 question.

Open tmp/album.html in a browser to see the result. For your own album, name your pages in the order that
you want them. If you move tmp/main, keep tmp/main.foreign beside it.

Without `--out`, the command prints the album. It exits with 1 if a page or the answers can't be used, with 2
for a wrong command line, and with 3 if the album or the form can't be written.

An album only replaces a file that's empty or begins with `<!doctype html>`, as an earlier album does. If
`--out` names any other, such as your form, it exits with 2 and changes nothing. Pipes and devices will do.

The album can show JPEG, PNG, GIF and BMP pictures. Any other, such as a TIFF or a WebP, is replaced by a
note, and keeps its captions. Once the album is written, standard error names each such photo that's in it,
before the summary:

    caption-rescue: p1.scb: photo 1 (scan.tif) can't be shown

## Answering questions and correcting pairings
Write a form, to a file that doesn't exist yet:

    tmp/main tmp/seaside.scb --form --out tmp/answers.txt

Open it in a text editor, put your answers after the `=` signs, and save it as UTF-8. The comment above
each text says where it goes without an answer. This one has two filled in:

    # After each = put photo numbers, title or none, or leave it empty.

    page "tmp/seaside.scb"
    photo 1 "sandcastle.bmp"
    photo 2 "sunset.bmp"
    # By itself
    text 1 "Whitby, August 1998" = title
    # With photo 1
    text 2 "Tom & Zoë's castle" =
    # Question: photo 1 or photo 2?
    text 3 "The best day\nof the whole summer" = 1 2

| After the `=` | The text |
|-|-|
| nothing | goes where the comment says |
| `2` | is that photo's caption. Any photo on the page will do |
| `1 2` or `2, 1` | appears once, after the photos, under "About photo 1 and photo 2:" |
| `title` | is a heading above the page's photos |
| `none` | is listed by itself |

A caption that's grouped with a single photo can't be moved. Then make the album:

    tmp/main tmp/seaside.scb --answers tmp/answers.txt --out tmp/album.html

To add pages later, write a new form that carries your answers over. Fill that in, and use it from then on:

    tmp/main tmp/seaside.scb tmp/garden.scb --answers tmp/answers.txt --form --out tmp/answers-2.txt
    tmp/main tmp/seaside.scb tmp/garden.scb --answers tmp/answers-2.txt --out tmp/album.html

You can leave out or reorder pages and lines, and add comments that begin with `#`. Leave what's before
each `=` as it is, since it's checked against the page. Every page in the file has to be named on the
command line, in the same way: `./tmp/seaside.scb` isn't `tmp/seaside.scb`. If any line is bad, each is
reported by its number, with the reason, and nothing is written.

**Keep the photo lines,** since they're what catches a page that has changed. Without them, or if photos
share a name, an answer can move to another photo. Comments of your own aren't carried over to a new form.

Answers only count after the `=` on the text's own line. So a line is bad if it begins with a comment that
the form writes above a text, and has more than spaces or tabs after it, as in
`# Question: photo 1 or photo 2? 2`. Other comments are free, even a text's line with `#` put before it.
Comments aren't compared with the page, so **changing only a comment's number does nothing.**

A run reads one answers file. Giving `--answers` more than once is a wrong command line, even for the same
file, and so is repeating `--out` or `-o`.

`--out` can't be the answers that are being read, and a form never replaces a file. Use `--out`, and not
the shell's `>`: **`> tmp/answers.txt` empties that file before this command starts.** Nothing checks
where printed output goes, so `>` or `>>` can ruin a page or your answers, and an album at `--out /dev/stdout`
or `/dev/stderr` can be added to a form in that way too. A file that another program puts at `--out` during
the save itself can still be replaced.

## Leaving out hidden photos
A photo is *hidden* if none of it shows on the page, since other photos cover it or it's off the edge.
The album has it anyway, with a remark. For a copy without those photos, add `--skip-hidden`:

    tmp/main tmp/seaside.scb tmp/garden.scb --skip-hidden --out tmp/family.html

Each page that lost photos ends with a note, such as "Left out: photo 1 (blurry.bmp)", and the summary on
standard error counts them. The other photos keep their numbers, so the same answers work with the option
and without it. With `--form`, it changes nothing.

Every photo counts as a solid rectangle, whatever its picture is. **So a photo that you can only see through
a clear part of another, such as a PNG frame, counts as hidden, and can be left out.** Text behind such a
frame counts as covered.

**A hidden photo stays if some text belongs to it,** and keeps its remark. To find any, search the album
for "completely hidden".

| It stays if | To leave it out |
|-|-|
| your answer gives it a caption, or a share of one | change that answer |
| a question offers it, as when all the photos in a caption's group are hidden | answer the question without naming it |
| a caption, even a blank one, is grouped with it alone | ungroup them on the page, since no answer can move that caption |

## How a caption finds its photo
These steps are for text that has no answer. Whatever part of a photo hangs over the page's edge is
left out of all that's measured here.
1. **Grouping.** A caption that's grouped with one photo goes to it. If it's grouped with several, only
   those compete, at any distance.
2. **Reach.** Other text that's more than 40 mm from every photo that can be seen is listed by itself.
   So is any that has no area on the page, even if it touches the edge, and any that's blank: empty, or
   only spaces, tabs, carriage returns and line feeds. So is *covered* text, all of whose part on the page
   is behind photos, even several. Stickers and text cover nothing, and text that partly shows is measured
   whole.
3. **Position.** Each photo that can be seen gets a cost, measured on its visible part: the gap in
   millimeters (across plus down), up to 20 more for not lining up with the caption, and up to 20 more
   for the share of the caption that isn't on it. The lowest cost wins.
4. **Questions.** If another photo's cost is within 5 of the lowest, the caption appears in a question.
5. **Backdrops.** A photo is a backdrop if another that can be seen lies wholly on it. If steps 3 and 4 pick
   a backdrop that the text is on, it's compared again with just the photos on top of it, and this time the
   text counts as 10 mm off it. That gives a smaller photo a chance at a caption just beneath it. A photo
   that's only partly on the backdrop can join it in a question, but can't rule it out.
6. **Mats.** A photo *frames* another if that one can be seen, lies wholly on it, and leaves a border of
   0 to 15 mm on each side. A photo that frames another is a mat. If the steps above pick a mat, the
   photos that it frames take its place, and so on through a double mat. If one photo is left, it gets
   the caption, and otherwise the question offers each once. For a grouped caption, only photos in its
   group count as framed. Mats are still listed as photos.

### Where those steps go wrong
**Position is a guess, so read the album through, even if it asks nothing.** A strip of paper that was saved
as a photo, a reject that sticks out from behind its replacement, or a tall neighbor can take a caption
without a question. A group keeps a caption from a replacement photo that isn't in it.

A page doesn't say what's a mat, so step 6 only goes by borders. A real photo counts as a mat if one on top
of it comes within 15 mm of all four edges, and then loses its caption to that one. A real mat doesn't count
if its picture sticks out or any border is wider, as one usually is when two pictures lie side by side, so it
can keep the caption. Step 5 doesn't always mend that: on background paper, a mat under two pictures takes a
caption from just beneath one of them.

A caption that's grouped with a single photo always stays there, and an answer can put any other where it
belongs.

## What's proved
`stet prove` proves these things for every page and every set of answers. The proofs are about what a run
writes. They don't say that a run finishes, or that it accepts a page or an answer, and they take every photo
to be a solid rectangle.

**No text is lost.** Every piece of text on a page appears exactly once, with its wording unchanged.

**Groups and answers are followed.** A caption grouped with a single photo is with that photo, whatever you
answer. Text that has an answer is just where that says, and no answer moves any other text. Only an answer
makes a title or a shared caption. With `--answers`, an album is only written if that file was accepted, and
it follows all the answers that were found there. Finding them in the file is only tested.

**Text with no answer goes by the six steps.** It's with a photo only if the steps leave no other. If they
leave several, its question offers exactly those, once each. The measuring in those steps is only tested. But
however that comes out, these hold for text with no answer:
- A caption grouped with several photos is with one of those, or in a question that offers no others.
- A hidden photo only gets a caption that's grouped with it alone, and is only offered for one in its group.
- A mat, as step 6 defines one, never keeps a caption or is offered for one, unless the caption is grouped
  with it and with none of the pictures that it frames.
- Text that's covered, blank or off the page is listed by itself, unless it's grouped with a photo.

**Every photo is accounted for.** Each is either in the album or named in its page's "Left out" note, just
once, and has the same number either way. It's called hidden exactly when nothing of it shows. Without
`--skip-hidden`, none is left out. With it, the photos that are left out are just the hidden ones that have no
caption, share none and are offered in no question.

**All of that reaches the album's HTML,** and characters such as `<` and `&` decode to what was written. This
is proved of a small reader that finds just the text, each photo's label and the note. It isn't a browser.

**Every page that you name is in the album, and has been checked.** Each run checks that both loaders read a
page the same way. The proof is that no page gets into the album or the form without passing.

**The album or the form is the only file that's written.** Each run checks, before it saves, that `--out`
isn't the answers file or a scrapbook page, that a form would replace no regular file, and that an album would
only replace one that's empty or begins with `<!doctype html>`. The proof is that no save gets around those
checks. It doesn't cover the shell's `>` and `>>`, or a file that arrives during the save.

## What's only tested
`stet test --scripts` runs the tests.

**The measuring** of gaps and costs, and what counts as a backdrop, are compared with a slow model on
generated pages. Another test checks that for ungrouped text written on a photo, steps 1 to 5 only pick that
photo or one on top of it.

**The form and the answers** are tested for what the form says, what each line of the answers means, and that
every bad line is reported and a second `--answers` is refused. Some tests fill in the forms of generated
pages, rightly or on the wrong line, and read back what happens.

**The rest of the HTML** is read with an HTML tokenizer, but not in a browser. That covers each photo's
picture, which photos a question or a shared caption names, the pages' headings, the list of pages that have
questions, and the stickers. It's also only tested that photos and text keep reading order, and that
`--skip-hidden` takes a picture out with its photo and changes nothing else in the album but the note, and
nothing in the form.

**Loading and saving** are tested with the real C module. The tests check that sound pages are accepted and
read correctly, that they're in the order that you name them, and that one named twice appears once. They also
check that just the album's bytes reach the output, and that the old album is left whole if saving fails.

**The messages** are only tested, including the summary's counts and the list of pictures that can't be shown.

**Size** was tried by hand and by slow/fullest_pages.sh. 500 pages with 500 MB of pictures took 3 seconds and
about 500 MB of memory. The time for one page grows with at least the square of its objects. Five pages with
the format's maximum of 65,535 took up to about 80 seconds each, and a sixth, which is one mat 32,767 layers
deep, took 4 minutes. Those aren't the worst. If photos cross like a lattice, it grows with the cube, and 2,000
of them took 10 seconds. A form takes about as long as its album.

## Finding your way in the code
NOTES.md has the rules that must always hold. The code is in src/, with its tests in the .tests files.

| To see how | Start at | Which uses |
|-|-|-|
| a run goes | main.stet | input.stet, output.stet, messages.stet |
| a page is loaded | cross_check.stet | loader.stet, old_program.stet, page.stet |
| a caption finds its photo | pairing.stet | grouping.stet, visibility.stet, fit.stet, mats.stet |
| a page is arranged for the album | chapter.stet | sheet.stet, answer.stet, numbering.stet |
| the album is written | render.stet | contents.stet and reading.stet, for its claims |
| the form is written and read | form.stet, answers_file.stet | form_wording.stet |
