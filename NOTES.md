# Notes

## Rules that must always hold
1. Every piece of text, even blank or off the page, appears exactly once in the album, with its wording
   unchanged, whatever I answer.
2. A caption grouped with a single photo always stays with that photo, whatever I answer.
3. A photo completely hidden behind another never wins a caption merely by being near it.
4. If a caption could describe either of two pictures, I'm asked until I answer, and nothing is guessed.
5. No page gets into the album unless the old loader agrees about where every object is.
6. Neither my scrapbook pages nor the answers being read are ever overwritten, and an album never
   replaces a form. That has two limits, which README.md warns of: the shell can send what's printed
   over one of them, and one can arrive at `--out` during a save.
7. A mat never keeps a caption, or is offered for one, when a picture that it frames may have it, unless
   my answer puts it there.
8. Every answer is followed exactly, or nothing is written, so no answers file that I name is ever
   ignored. No answer moves any other text, so an untouched form changes nothing.
9. A photo of which any part shows is never left out.
10. Every photo is either in the album or named in its page's "Left out" note, and never both.
11. Without `--skip-hidden`, nothing is left out, and neither the album nor the messages speak of it.
    The form and its messages are the same with the option and without it.
12. Text that's completely covered never goes to a photo merely by being near it.

## Other rules
- If any page is missing, damaged or read differently by the two loaders, each such page is named and
  no album or form is written. The answers aren't checked then.
- No page is refused for being slow or for making a large album.
- Pages appear in the order that they're named. A file that's named twice appears once.
- Photos and captions are listed by their top edge, then from left to right, and then in saved order.
- Two pieces of text with the same wording both appear.
- A caption's group is the innermost one around it that holds any photo, counting its subgroups.
- Once any photo is within 40 mm of a caption, one that's farther off may win it.
- A question offers every photo that fits, even three or more.
- Several photos can hide one between them. Stickers and text hide nothing. A photo that's wholly off
  the page is hidden.
- A hidden photo that's in the album has a remark that it was hidden. Covered text has none.
- `--skip-hidden` leaves out each hidden photo that no text belongs to. One stays if it has a caption, even
  a blank one, shares one or is offered in a question. No text moves, and the photos that stay keep their
  order and their numbers.
- A page that lost photos ends with one note, after any stickers, that names them in order of number. It's
  still in the album if it lost them all.
- With `--skip-hidden`, an album's summary ends by counting the photos that were left out, even if that's
  0. It doesn't count hidden photos that stayed.
- If a caption's group has several photos and all of them are hidden, its question offers them all.
- A picture's format goes by its first bytes, and not its name. One that's damaged after those gets no note,
  and no line on standard error.
- On standard error, a line break in a name is escaped, as in `\x0a`.
- Stickers are listed by name, and never take a caption.
- A form replaces no regular file, even an empty one.
- A wrong `--out` is refused before any page is read, and checked again before the save. If the file there
  can't be read, an album leaves it alone, and exits with 3.
- An album can go to `--out /dev/stdout` or `/dev/stderr` even if the shell adds that to a file that isn't
  an album, since nothing is replaced. So it can by their names in /dev/fd and /proc/self/fd.
- `--form` and `--skip-hidden` may be repeated.
- With `--form`, standard error still counts the questions that the album would have.
- In the answers, everything up to the `=` is spaced and escaped just as the form writes it, and `title`
  and `none` are in lower case.
- Any run of spaces and commas can separate two numbers, but an answer can't begin or end with a comma.
  A number may have leading zeros.
- The lines under a repeated page line are still checked. Those under a mistyped one, such as
  `page p0.scb`, aren't, since it names no page in this run.
- A line of the answers that isn't UTF-8 is bad, unless it's a comment.
- A comment counts as the form's if it's spelled and spaced just as the form writes one, so a question has
  to offer two photos or more. More after one is bad anywhere in the file, even if the line is indented.
- A carriage return by itself doesn't end a line. A comment is bad if a text line follows one inside it,
  since that answer would be lost.
