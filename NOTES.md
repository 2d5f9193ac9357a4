# Notes

## Rules that must always hold
1. Every piece of text, even blank or off the page, appears exactly once in the album, with its wording
   unchanged.
2. A caption grouped with a single photo always stays with that photo.
3. A photo completely hidden behind another never wins a caption merely by being near it.
4. If a caption could describe either of two pictures, I'm asked, and nothing is guessed.
5. No page gets into the album unless the old loader agrees about where every object is.
6. My scrapbook pages are never overwritten. That has two limits, which README.md warns of: the shell
   can send a printed album over a page, and a page can arrive at `--out` during a save.
7. A mat never keeps a caption, or is offered for one, when a picture that it frames may have it.

## Other rules
- If any page is missing, damaged or read differently by the two loaders, each such page is named and
  no album is written.
- No page is refused for being slow or for making a large album.
- Pages appear in the order that they're named. A file that's named twice appears once.
- Photos and captions are listed by their top edge, and then from left to right.
- Two pieces of text with the same wording both appear.
- A caption's group is the innermost one around it that holds any photo, counting its subgroups.
- Once any photo is within 40 mm of a caption, one that's farther off may win it.
- A question offers every photo that fits, even three or more.
- Several photos can hide one between them. Stickers and text hide nothing. A photo that's wholly off
  the page is hidden.
- A hidden photo is still in the album, with a remark that it was hidden.
- If a caption's group has several photos and all of them are hidden, its question offers them all.
- A picture that isn't a JPEG, PNG, GIF or BMP is replaced by a note, and keeps its captions.
- Stickers are listed by name, and never take a caption.
- `--out` replaces an existing file, unless that begins as a scrapbook page does.
