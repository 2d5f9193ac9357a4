// How well a caption's position suits a photo. Costs are in millimeters, and the lower the better.
import ./rect { Patch, Span }
import ./visibility { VisiblePhoto }

// What it costs not to line up with the photo at all, and not to lie on it at all.
const misalignment_cost = 20
const off_photo_cost = 20

// Text has to lie on a backdrop even if it's about a photo on top. So against those photos, and no
// others, it's treated as this far off.
const backdrop_gap = 10

pub data Fit {
  photo: Int,
  gap: Int,
  cost: Int,
  backdrop_cost: Int?,  // if the caption is on a backdrop, its cost against the photos on top
}

// Only the parts of the photo that can be seen count.
pub fn Fit.of(caption: Patch, photo: VisiblePhoto) -> Fit {
  claim result.photo == photo.index

  var gap = Int.max_value(), shared_area = 0
  for part in photo.parts {
    gap = min(gap, caption.gap(part))
    shared_area += caption.shared_area(part)
  }

  off_photo = off_photo_cost * (caption.area() - shared_area) / caption.area()
  out_of_line = min(
    misalignment(caption.across, photo.outline.across),
    misalignment(caption.down, photo.outline.down),
  )
  backdrop_cost = if photo.is_backdrop and shared_area > 0 {
    some(backdrop_gap + off_photo_cost + out_of_line)
  } else {
    none
  }

  Fit { photo: photo.index, gap, cost: gap + off_photo + out_of_line, backdrop_cost }
}

// Two spans line up fully if the shorter is within the longer.
fn misalignment(caption: Span, photo: Span) -> Int {
  shorter = min(caption.length(), photo.length())
  misalignment_cost * (shorter - caption.overlap(photo)) / shorter
}
