/* make_large SHAPE prints a large page, for test/years.sh and slow/fullest_pages.sh. */
#include <stdlib.h>
#include <string.h>
#include "scrapbook.h"

static uint8_t picture[250000] = {0xff, 0xd8, 0xff};

static sb_object photo(int x, int y, int width, int height) {
  return (sb_object){SB_PHOTO, x, y, 0, width, height, .label = "snap"};
}

static sb_object caption(int x, int y) {
  return (sb_object){SB_TEXT, x, y, 0, 80, 10, .label = "words"};
}

/* Rows of photos, each with a caption beneath it. */
static sb_object rows(int i) {
  int x = i / 2 % 200 * 150, y = i / 2 / 200 * 150;
  return i % 2 == 0 ? photo(x, y, 100, 80) : caption(x, y + 83);
}

static sb_object pictures(int i) {
  sb_object object = rows(i);
  object.picture = picture;
  object.picture_size = sizeof picture;
  return object;
}

/* Photos and captions dropped anywhere on one page, so that most of the photos are hidden. */
static sb_object pile(int i) {
  int x = rand() % 300, y = rand() % 300;
  return i % 2 == 0 ? photo(x, y, 100, 80) : caption(x, y);
}

/* A third of the objects are photos, and a third are captions inside all of the other third. */
static sb_object nested(int i) {
  int third = SB_MAX_OBJECTS / 3;
  if (i < third) return rows(2 * i);
  if (i < 2 * third) return (sb_object){SB_GROUP, 0, 0, 0, 1, 1, .members = SB_MAX_OBJECTS - 1 - i};
  return rows(2 * (i - 2 * third) + 1);
}

/* The same rows, on one photo that they cut into many parts. */
static sb_object backdrop(int i) { return i == 0 ? photo(-9, -9, 40000, 40000) : rows(i - 1); }

/* Each photo is a mat for the next, and each caption has to pass through them all. */
static sb_object mats(int i) {
  int inset = i / 2;
  return i % 2 == 0 ? photo(inset, inset, 40000 - inset, 40000 - inset) : caption(0, -9);
}

/* A hundred large texts, behind a mosaic that needs 62,500 of its tiles to cover them. */
static sb_object buried(int i) {
  if (i < 100) return (sb_object){SB_TEXT, 0, 0, 0, 2500, 2500, .label = "words"};
  return photo((i - 100) % 250 * 10, (i - 100) / 250 * 10, 10, 10);
}

static const struct {
  const char *name;
  sb_object (*object)(int);
  int count;
} shapes[] = {
  {"pictures", pictures, 8},
  {"rows", rows, SB_MAX_OBJECTS},
  {"pile", pile, SB_MAX_OBJECTS},
  {"nested", nested, SB_MAX_OBJECTS},
  {"backdrop", backdrop, SB_MAX_OBJECTS},
  {"mats", mats, SB_MAX_OBJECTS},
  {"buried", buried, SB_MAX_OBJECTS},
};

int main(int argc, char **argv) {
  static sb_object objects[SB_MAX_OBJECTS];
  for (size_t s = 0; argc == 2 && s < sizeof shapes / sizeof *shapes; s++) {
    if (strcmp(argv[1], shapes[s].name) != 0) continue;
    for (int i = 0; i < shapes[s].count; i++) objects[i] = shapes[s].object(i);
    return sb_save(&(sb_page){40000, 40000, shapes[s].count, objects}, stdout) != NULL;
  }
  return 2;
}
