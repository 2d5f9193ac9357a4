// Converts between Stet's Page and the C module's sb_page.
// files: legacy
// cc: -Ilegacy legacy/scrapbook.c
#include <stdlib.h>
#include <string.h>
#include "scrapbook.h"
#include "stet.h"

// Returns false if the C module can't hold the object's content.
static bool to_old(const Object *object, sb_object *old) {
  *old = (sb_object){
    .x = object->frame.x, .y = object->frame.y, .layer = object->layer,
    .width = object->frame.width, .height = object->frame.height,
  };

  const Content *content = &object->content;
  Text label = {"", 0};
  switch (content->kind) {
    case Content_group: old->kind = SB_GROUP; old->members = content->group; break;
    case Content_sticker: old->kind = SB_STICKER; label = content->sticker; break;
    case Content_text: old->kind = SB_TEXT; label = content->text; break;
    case Content_photo:
      if (content->photo.picture.size > UINT32_MAX) return false;
      old->kind = SB_PHOTO;
      old->picture = content->photo.picture.data;
      old->picture_size = content->photo.picture.size;
      label = content->photo.name;
      break;
  }

  old->label = label.data;
  return strlen(label.data) == label.size;
}

static Content content_of(const sb_object *old) {
  switch (old->kind) {
    case SB_GROUP: return (Content){Content_group, .group = old->members};
    case SB_STICKER: return (Content){Content_sticker, .sticker = stet_string(old->label)};
    case SB_TEXT: return (Content){Content_text, .text = stet_string(old->label)};
    case SB_PHOTO:
      return (Content){
        Content_photo, .photo = {stet_string(old->label), {old->picture, old->picture_size}},
      };
  }
  abort();
}

static StetOutcome old_program_save(Page page, StetOutcome ok(Bytes result)) {
  size_t count = page.objects.size;
  if (count > SB_MAX_OBJECTS) return stet_fail("the page has too many objects");

  sb_page old = {page.width, page.height, count, stet_allocate(count * sizeof(sb_object))};
  for (size_t i = 0; i < count; i++) {
    if (!to_old(&page.objects.data[i], &old.objects[i]))
      return stet_fail("an object has a zero byte in its text, or too large a picture");
  }

  char *bytes;
  size_t size;
  FILE *out = open_memstream(&bytes, &size);
  if (!out) abort();
  const char *problem = sb_save(&old, out);
  if (fclose(out) != 0) abort();

  Bytes file = stet_bytes(bytes, size);
  free(bytes);
  return problem ? stet_fail("%s", problem) : ok(file);
}

static StetOutcome old_program_load(Bytes file, StetOutcome ok(Page result)) {
  sb_page old;
  const char *problem = sb_load(file.data, file.size, &old);
  if (problem) return stet_fail("%s", problem);

  Page page = {.width = old.width, .height = old.height};
  for (int i = 0; i < old.count; i++) {
    const sb_object *object = &old.objects[i];
    Rect frame = {object->x, object->y, object->width, object->height};
    stet_push(&page.objects, (Object){frame, object->layer, content_of(object)});
  }

  sb_free(&old);
  return ok(page);
}
