#include "scrapbook.h"

#include <stdbool.h>
#include <stdlib.h>
#include <string.h>

#define MAGIC "SCRP"
#define VERSION 1

static const char out_of_memory[] = "out of memory";
static const char cut_short[] = "the file ends too soon";
static const char no_size[] = "a width or a height is 0";
static const char unknown_kind[] = "an object is of an unknown kind";
static const char bad_text[] = "a name or a text isn't valid";
static const char bad_group[] = "a group runs past the end of what holds it";

/* Groups */

/* An open group: where its members are measured from, and the index just past the last of them. */
typedef struct {
  int32_t x, y, layer;
  int end;
} scope;

/* Returns a stack of open groups, with the page itself at the bottom. */
static scope *new_scopes(int count) {
  scope *scopes = calloc(count + 1, sizeof *scopes);
  if (scopes) scopes[0].end = count;
  return scopes;
}

static scope *close_groups(scope *top, int index) {
  while (top->end <= index) top--;
  return top;
}

/* Returns the new top of the stack, or NULL if the group doesn't fit in the one around it. */
static scope *open_group(scope *top, const sb_object *group, int index) {
  int end = index + 1 + group->members;
  if (end > top->end) return NULL;
  top[1] = (scope){group->x, group->y, group->layer, end};
  return top + 1;
}

/* Text */

static bool is_utf8(const char *text) {
  static const uint32_t lowest[] = {0, 0x80, 0x800, 0x10000};
  const uint8_t *next = (const uint8_t *)text;
  while (*next) {
    uint32_t code = *next++;
    if (code < 0x80) continue;
    if (code < 0xc0 || code >= 0xf8) return false;

    int more = code >= 0xf0 ? 3 : code >= 0xe0 ? 2 : 1;
    code &= 0x3f >> more;
    for (int i = 0; i < more; i++) {
      if ((*next & 0xc0) != 0x80) return false;
      code = code << 6 | (*next++ & 0x3f);
    }
    if (code < lowest[more] || code > 0x10ffff || (code >= 0xd800 && code < 0xe000)) return false;
  }
  return true;
}

/* Saving */

static void put_number(FILE *out, uint32_t value, int size) {
  for (int i = 0; i < size; i++) fputc(value >> 8 * i & 0xff, out);
}

static bool put_offset(FILE *out, int32_t value, int32_t origin) {
  int64_t offset = (int64_t)value - origin;
  if (offset < INT16_MIN || offset > INT16_MAX) return false;
  put_number(out, (uint16_t)offset, 2);
  return true;
}

static void put_blob(FILE *out, const void *bytes, uint32_t size) {
  put_number(out, size, 4);
  if (size > 0) fwrite(bytes, 1, size, out);
}

static const char *put_object(FILE *out, const sb_object *object, const scope *group) {
  if (object->width == 0 || object->height == 0) return no_size;
  if (object->kind > SB_TEXT) return unknown_kind;
  if (!put_offset(out, object->x, group->x) || !put_offset(out, object->y, group->y) ||
      !put_offset(out, object->layer, group->layer))
    return "an object is too far from its group";
  put_number(out, object->width, 2);
  put_number(out, object->height, 2);
  put_number(out, object->kind, 1);

  if (object->kind == SB_GROUP) {
    put_number(out, object->members, 2);
    return NULL;
  }

  size_t label_size = strlen(object->label);
  if (label_size > UINT32_MAX || !is_utf8(object->label)) return bad_text;
  put_blob(out, object->label, label_size);
  if (object->kind == SB_PHOTO) put_blob(out, object->picture, object->picture_size);
  return NULL;
}

const char *sb_save(const sb_page *page, FILE *out) {
  if (page->width == 0 || page->height == 0) return no_size;
  scope *scopes = new_scopes(page->count), *top = scopes;
  if (!scopes) return out_of_memory;

  fputs(MAGIC, out);
  put_number(out, VERSION, 2);
  put_number(out, page->width, 2);
  put_number(out, page->height, 2);
  put_number(out, page->count, 2);

  const char *problem = NULL;
  for (int i = 0; i < page->count && !problem; i++) {
    const sb_object *object = &page->objects[i];
    top = close_groups(top, i);
    problem = put_object(out, object, top);
    if (!problem && object->kind == SB_GROUP && !(top = open_group(top, object, i)))
      problem = bad_group;
  }

  free(scopes);
  if (!problem && (fflush(out) != 0 || ferror(out))) problem = "the file couldn't be written";
  return problem;
}

/* Loading */

/* After a read that runs past the end, is_short stays set, and numbers read as 0. */
typedef struct {
  const uint8_t *next;
  size_t left;
  bool is_short;
} reader;

static const uint8_t *get_bytes(reader *in, size_t size) {
  if (size > in->left) in->is_short = true;
  if (in->is_short) return NULL;
  in->next += size;
  in->left -= size;
  return in->next - size;
}

static uint32_t get_number(reader *in, int size) {
  const uint8_t *bytes = get_bytes(in, size);
  uint32_t value = 0;
  for (int i = 0; bytes && i < size; i++) value |= (uint32_t)bytes[i] << 8 * i;
  return value;
}

static const char *get_label(reader *in, sb_object *object) {
  size_t size = get_number(in, 4);
  const uint8_t *bytes = get_bytes(in, size);
  if (!bytes) return cut_short;

  char *label = calloc(size + 1, 1);
  if (!label) return out_of_memory;
  object->label = memcpy(label, bytes, size);
  return strlen(label) == size && is_utf8(label) ? NULL : bad_text;
}

static const char *get_object(reader *in, sb_object *object, const scope *group) {
  /* At most 65,535 offsets of 16 bits are added up, so these fit in 32 bits. */
  object->x = group->x + (int16_t)get_number(in, 2);
  object->y = group->y + (int16_t)get_number(in, 2);
  object->layer = group->layer + (int16_t)get_number(in, 2);
  object->width = get_number(in, 2);
  object->height = get_number(in, 2);
  object->kind = get_number(in, 1);
  if (in->is_short) return cut_short;
  if (object->width == 0 || object->height == 0) return no_size;
  if (object->kind > SB_TEXT) return unknown_kind;

  if (object->kind == SB_GROUP) {
    object->members = get_number(in, 2);
  } else {
    const char *problem = get_label(in, object);
    if (problem) return problem;
  }

  if (object->kind == SB_PHOTO) {
    object->picture_size = get_number(in, 4);
    object->picture = get_bytes(in, object->picture_size);
  }
  return in->is_short ? cut_short : NULL;
}

static const char *get_objects(reader *in, sb_page *page) {
  scope *scopes = new_scopes(page->count), *top = scopes;
  if (!scopes) return out_of_memory;

  const char *problem = NULL;
  for (int i = 0; i < page->count && !problem; i++) {
    sb_object *object = &page->objects[i];
    top = close_groups(top, i);
    problem = get_object(in, object, top);
    if (!problem && object->kind == SB_GROUP && !(top = open_group(top, object, i)))
      problem = bad_group;
  }

  free(scopes);
  return problem;
}

const char *sb_load(const uint8_t *file, size_t size, sb_page *page) {
  reader in = {file, size, false};
  const uint8_t *magic = get_bytes(&in, strlen(MAGIC));
  if (!magic || memcmp(magic, MAGIC, strlen(MAGIC)) != 0) return "it isn't a scrapbook page";

  uint32_t version = get_number(&in, 2);
  page->width = get_number(&in, 2);
  page->height = get_number(&in, 2);
  page->count = get_number(&in, 2);
  if (in.is_short) return cut_short;
  if (version != VERSION) return "it's from an unknown version of the program";
  if (page->width == 0 || page->height == 0) return no_size;

  page->objects = calloc(page->count, sizeof *page->objects);
  if (!page->objects && page->count > 0) return out_of_memory;

  const char *problem = get_objects(&in, page);
  if (!problem && in.left > 0) problem = "there's more after the last object";
  if (problem) sb_free(page);
  return problem;
}

void sb_free(sb_page *page) {
  for (int i = 0; i < page->count; i++) free((char *)page->objects[i].label);
  free(page->objects);
  *page = (sb_page){0};
}
