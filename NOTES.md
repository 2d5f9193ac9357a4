# Notes

## Open questions
- **What does "grouped with a single photo" mean when groups nest?** Here a caption's group is the
  innermost one around it that holds any photo, and photos in its subgroups count. So a caption that
  shares a group with one photo and with a subgroup that holds another is grouped with two, and
  goes to the subgroup's photo if that's nearer. The alternative is to prefer the photo beside it in its
  own group.
- **Can anything but one photo hide a photo?** Here several photos can hide one between them.
  Stickers and text hide nothing, since their rectangles may be mostly clear.
- **Does what lies beyond the page's edge count?** Here that part of a photo can't be seen, so a photo
  that's wholly off the page counts as hidden. Text out there is still in the album, and a caption just
  beneath such a photo can go to one on the page that's within 40 mm. The alternative is to let photos
  off the page compete.
- **What if a caption fits three or more photos equally well?** Here its question offers them all.
- **Can a photo that's more than 40 mm away win a caption?** Here it can, if some other photo is within
  40 mm: one that's 45 mm straight above beats one that's 36 mm off a corner. By itself it would get
  nothing. The alternative is to ask.
- **Are mats and background papers saved as photos?** Here every photo competes. So a caption just
  beneath a 6 mm mat goes to the mat, and not to the picture on it. And a paper only counts as a backdrop
  if some photo is wholly on it. The alternative is to ask whenever the winner has a photo on top.
- **Is an empty text box a piece of text?** Here it is, so it can raise a question with no words in it.
  The alternative is to leave it out.
- **Should the album ever be printed?** Here it is without `--out`, and then the shell can send it over a
  page. The alternative is to require `--out`.

## Rules that must always hold
1. Every piece of text appears exactly once in the album, with its wording unchanged.
2. A caption grouped with a single photo always stays with that photo.
3. A photo completely hidden behind another never wins a caption merely by being near it.
4. If a caption could describe either of two pictures, I'm asked, and nothing is guessed.
5. No page gets into the album unless the old loader agrees about where every object is.
6. My scrapbook pages are never overwritten.

## Other rules
- If any page is missing, damaged or read differently by the two loaders, each such page is named and
  no album is written.
- Pages appear in the order that they're named. A file that's named twice appears once.
- Photos and captions are listed by their top edge, and then from left to right.
- Two pieces of text with the same wording both appear.
- A hidden photo is still in the album, with a remark that it was hidden.
- If a caption's group has several photos and all of them are hidden, its question offers them all.
- A picture that isn't a JPEG, PNG, GIF or BMP is replaced by a note, and keeps its captions.
- Stickers are listed by name, and never take a caption.
- `--out` replaces an existing file, unless that begins as a scrapbook page does.
