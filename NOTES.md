# Notes

## Rules that must always hold
1. Every piece of text, even blank or off the page, appears exactly once in the album, with its wording
   unchanged, whatever I answer. Two with the same wording both appear.
2. A caption grouped with a single photo always stays with that photo, whatever I answer.
3. What can't be seen is never paired merely by being near: a completely hidden photo wins no caption
   that way, and completely covered text goes to no photo.
4. If a caption could describe either of two pictures, I'm asked until I answer, and nothing is guessed.
5. No page gets into the album unless the old loader agrees about where every object is.
6. Neither my scrapbook pages nor the answers being read are ever overwritten, and an album never
   replaces a form. That has two limits, which README.md warns of: the shell can send what's printed
   over one of them, and one can arrive at `--out` during a save.
7. A mat never keeps a caption, or is offered for one, when a picture that it frames may have it, unless
   my answer puts it there.
8. Every answer is followed exactly, or nothing is written, so no answers file that I name is ever
   ignored. No answer moves any other text, so an untouched form changes nothing.
9. Every photo is either in the album or named in its page's "Left out" note, and never both. One of which
   any part shows is never left out.

## Other rules
- If any page is missing, damaged or read differently by the two loaders, each such page is named and
  no album or form is written. The answers aren't checked then.
- No page is refused for being slow or for making a large album.
- Photos and captions are listed by their top edge, then from left to right, and then in saved order.
- A caption's group is the innermost one around it that holds any photo, counting its subgroups.
- Once any photo is within 40 mm of a caption, one that's farther off may win it.
- Covered text has no remark that it was covered.
- A page's "Left out" note comes after any stickers, and names the photos in order of number. A page that
  lost all its photos is still in the album.
- Only with `--skip-hidden` does an album's summary count the photos that were left out, and then it does
  even if that's 0.
- If a caption's group has several photos and all of them are hidden, its question offers them all.
- A picture's format goes by its first bytes, and not its name. One that's damaged after those gets no note,
  and no line on standard error.
- On standard error, a line break in a name is escaped, as in `\x0a`.
- Stickers are listed by name, and never take a caption.
- A wrong `--out` is refused before any page is read, and checked again before the save. If the file there
  can't be read, an album leaves it alone, and exits with 3.
- An album can go to `--out /dev/stdout` or `/dev/stderr` even if the shell adds that to a file that isn't
  an album, since nothing is replaced. So it can by their names in /dev/fd and /proc/self/fd.
- `--form` and `--skip-hidden` may be repeated.
- With `--form`, the summary counts the questions that the album would have.
- In the answers, everything up to the `=` is spaced and escaped just as the form writes it, and `title`
  and `none` are in lower case.
- Any run of spaces and commas can separate two numbers, but an answer can't begin or end with a comma.
  A number may have leading zeros.
- The lines under a repeated page line are still checked. Those under a mistyped one, such as
  `page p0.scb`, aren't, since it names no page in this run.
- A line of the answers that isn't UTF-8 is bad, unless it's a comment.
- A comment counts as the form's if it's spelled and spaced just as the form writes one, so a question has
  to offer two photos or more. More after one is bad anywhere in the file, even if the line is indented.
- A carriage return by itself doesn't end a line. A comment is bad if a text line follows one inside it,
  since that answer would be lost.
