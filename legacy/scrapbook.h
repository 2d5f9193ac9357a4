/* Saves and loads scrapbook pages: photos, stickers and text, as layered, grouped rectangles.
 *
 * A file holds one page. Numbers are little-endian, and lengths are in millimeters.
 *
 *   file    "SCRP", u16 version (1), u16 width, u16 height, u16 count, then that many objects
 *   object  i16 x, i16 y, i16 layer, u16 width, u16 height, u8 kind, then by its kind:
 *             0 group    u16 members
 *             1 photo    string name, blob picture
 *             2 sticker  string name
 *             3 text     string wording
 *   blob    u32 size, then that many bytes
 *   string  a blob of UTF-8 with no zero byte
 *
 * A group holds the next `members` objects, counting those in its subgroups, and has to end within
 * the group around it. In the file, an object's x, y and layer are relative to those of its
 * innermost group. In memory they are relative to the page, whose top left corner is 0, 0.
 *
 * A higher layer is in front. Within a layer, the later object is in front. No width or height is 0.
 */
#ifndef SCRAPBOOK_H
#define SCRAPBOOK_H

#include <stdint.h>
#include <stdio.h>

#define SB_MAX_OBJECTS UINT16_MAX

typedef enum { SB_GROUP, SB_PHOTO, SB_STICKER, SB_TEXT } sb_kind;

typedef struct {
  sb_kind kind;
  int32_t x, y, layer;
  uint16_t width, height;
  uint16_t members;       /* Only for a group. */
  const char *label;      /* The name of a photo or a sticker, or the wording of a text. */
  const uint8_t *picture; /* Only for a photo: its image file, such as a JPEG. */
  uint32_t picture_size;
} sb_object;

typedef struct {
  uint16_t width, height;
  uint16_t count;
  sb_object *objects;
} sb_page;

/* These two return NULL if they succeed, and otherwise a constant message. */

/* If it fails, part of the page may have been written. */
const char *sb_save(const sb_page *page, FILE *out);

/* If it succeeds, release the page with sb_free. Its pictures point into `file`. */
const char *sb_load(const uint8_t *file, size_t size, sb_page *page);

void sb_free(sb_page *page);

#endif
