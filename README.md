# Scrapbook Caption Rescue
Turns saved scrapbook pages into an album with each caption beside its photo. Where a caption could
describe more than one photo, the album asks. It's a single web page, with the pictures inside it.

The pages come from an older program, whose C module is in legacy/. Its header describes the format.
This command has its own loader, and checks every object against the old one, which runs in a sandbox.

## Running it
Build it with `stet build`, which needs a C compiler. Keep tmp/main.foreign beside tmp/main. Then make
two sample pages, turn them into an album, and open tmp/album.html in a browser:

    cc -Ilegacy sample/make_sample.c legacy/scrapbook.c -o tmp/make_sample
    (cd tmp && ./make_sample)
    tmp/main tmp/seaside.scb tmp/garden.scb --out tmp/album.html

Without `--out`, it prints the album. It exits with 1 if a page can't be used, with 2 for a wrong
command line, and with 3 if the album can't be written.

## How a caption finds its photo
Whatever part of a photo hangs over the page's edge is left out of all that's measured here.
1. **Grouping.** A caption that's grouped with one photo goes to it. If it's grouped with several, only
   those compete, at any distance.
2. **Reach.** Other text that's more than 40 mm from every photo that can be seen is listed by itself.
3. **Position.** Each photo that can be seen gets a cost, measured on its visible part: the gap in
   millimeters (across plus down), up to 20 more for not lining up with the caption, and up to 20 more
   for the share of the caption that isn't on it. The lowest cost wins.
4. **Backdrops.** A photo with another lying wholly on it is a backdrop. Text on a backdrop counts as
   10 mm off it, so that a caption just beneath the smaller photo still goes to that one.
5. **Questions.** If another photo's cost is within 5 of the lowest, the caption appears in a question.

## What's proved
The first three are about the *sheet* that each loaded page is sorted into, before it becomes HTML.
- Every piece of text on the page is on its sheet exactly once, with its wording unchanged.
- A caption grouped with a single photo is with that photo.
- A completely hidden photo has no caption, except one that's grouped with it alone.
- The check passes a page only if the old loader returned exactly the same page for the same bytes.
- Given the photos' costs, one wins only if no other is within the margin. Otherwise the question
  offers all that are.
- The album is saved only after the test for whether `--out` names a scrapbook page has said no.

## What's only tested
- Writing the sheets as HTML. The tests read it back, and find each text once, unchanged and in place.
- The costs, the reach, the margin's size and which photos compete, against a slow model.
- The C module, and that sound pages are accepted and read correctly. The loaders are also compared on
  every run.
- Recognizing a page at `--out`, passing every named page through the check and into the album, and
  leaving the old album whole if saving fails.
- Size. 500 pages with 500 MB of pictures took 3 seconds and about 500 MB of memory. The time for one
  page grows with at least the square of its objects, and pages with the format's maximum of 65,535
  took up to about 30 seconds (slow/fullest_pages.sh).
