# Notes

## Open questions
- **What does "grouped with a single photo" mean when groups nest?** Here a caption's group is the
  innermost one around it that holds any photo, and photos in its subgroups count. So a caption that
  shares a group with one photo and with a subgroup that holds another is grouped with two.
- **Can anything but one photo hide a photo?** Here several photos can hide one between them.
  Stickers and text hide nothing, since their rectangles may be mostly clear.
- **What if a caption fits three or more photos equally well?** Here its question offers them all.

## Rules that must always hold
1. Every piece of text appears exactly once in the album, with its wording unchanged.
2. A caption grouped with a single photo always stays with that photo.
3. A photo completely hidden behind another never wins a caption merely by being near it.
4. If a caption could describe either of two pictures, I'm asked, and nothing is guessed.
5. No page gets into the album unless the old loader agrees about where every object is.
6. My scrapbook pages are never overwritten.
