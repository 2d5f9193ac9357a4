/* Saves two sample pages, seaside.scb and garden.scb, in the working folder. */
#include <stdlib.h>
#include <string.h>
#include "scrapbook.h"

enum { WIDTH = 120, HEIGHT = 90, HEADER_SIZE = 54, BMP_SIZE = HEADER_SIZE + 3 * WIDTH * HEIGHT };

/* Draws a sun above a hill, as a BMP file. */
static const uint8_t *landscape(uint32_t sky, uint32_t ground, int sun_x) {
  static const uint8_t header[HEADER_SIZE] = {
    'B', 'M', BMP_SIZE & 0xff, BMP_SIZE >> 8,
    [10] = HEADER_SIZE, [14] = 40, [18] = WIDTH, [22] = HEIGHT, [26] = 1, [28] = 24,
  };
  uint8_t *file = malloc(BMP_SIZE);
  if (!file) abort();
  memcpy(file, header, HEADER_SIZE);

  uint8_t *next = file + HEADER_SIZE;
  for (int y = 0; y < HEIGHT; y++) {
    for (int x = 0; x < WIDTH; x++) {
      uint32_t color = (x - sun_x) * (x - sun_x) + (y - 65) * (y - 65) < 100 ? 0xffe066 : sky;
      if (y < 36 - (x - 60) * (x - 60) / 300) color = ground;
      for (int shift = 0; shift < 24; shift += 8) *next++ = color >> shift;
    }
  }
  return file;
}

static sb_object photo(const char *name, int x, int y, const uint8_t *picture) {
  return (sb_object){SB_PHOTO, x, y, 0, WIDTH, HEIGHT, 0, name, picture, BMP_SIZE};
}

static sb_object text(const char *wording, int x, int y) {
  return (sb_object){SB_TEXT, x, y, 1, 80, 12, .label = wording};
}

static sb_object sticker(const char *name, int x, int y) {
  return (sb_object){SB_STICKER, x, y, 2, 25, 25, .label = name};
}

static sb_object group(int members, int x, int y, int width, int height) {
  return (sb_object){SB_GROUP, x, y, 0, width, height, .members = members};
}

static void save(const char *name, sb_object *objects, int count) {
  FILE *out = fopen(name, "wb");
  const char *problem = out ? sb_save(&(sb_page){305, 305, count, objects}, out) : "can't open it";
  if (!problem && fclose(out) != 0) problem = "can't close it";
  if (problem) {
    fprintf(stderr, "%s: %s\n", name, problem);
    exit(1);
  }
}

int main(void) {
  sb_object seaside[] = {
    text("Whitby, August 1998", 110, 10),
    photo("sandcastle.bmp", 20, 90, landscape(0x9ad4f5, 0xe8cf94, 25)),
    photo("sunset.bmp", 160, 90, landscape(0xf5a173, 0x35577a, 90)),
    text("Tom & Zoë's castle", 40, 184),
    text("The best day\nof the whole summer", 110, 200),
    sticker("starfish", 10, 80),
  };
  save("seaside.scb", seaside, sizeof seaside / sizeof *seaside);

  sb_object garden[] = {
    photo("blurry.bmp", 20, 20, landscape(0xcccccc, 0x999999, 60)),
    photo("lawn.bmp", 20, 20, landscape(0xb8e2f8, 0x5da84e, 60)),
    text("Grandad's new lawn", 40, 114),
    group(2, 40, 130, 240, 140),
    photo("snow.bmp", 160, 180, landscape(0x8fa6c4, 0xf4f7fa, 30)),
    text("The same spot at Christmas", 40, 130),
  };
  save("garden.scb", garden, sizeof garden / sizeof *garden);
}
