import ./test_pages { at, group, photo, sticker, text }

const snap = photo("snap", at(0, 0, 9, 9))
const note = text("note", at(0, 0, 9, 9))
const banner = sticker("banner", at(0, 0, 9, 9))

test "a caption outside any group has no photos" {
  expect photos_grouped_with([snap, note], 1) == []
  expect photos_grouped_with([group(1), snap, note], 2) == []
}

test "photos just outside its group don't count" {
  expect photos_grouped_with([snap, group(1), note, snap], 2) == []
  expect photos_grouped_with([snap, group(2), note, snap, snap], 2) == [3]
}

test "a caption on a banner looks to the group around that" {
  expect photos_grouped_with([group(4), snap, group(2), banner, note], 4) == [1]
}

test "the innermost group with a photo decides, and its subgroups' photos count" {
  objects = [group(5), snap, note, group(2), snap, note]
  expect photos_grouped_with(objects, 5) == [4]
  expect photos_grouped_with(objects, 2) == [1, 4]
}
