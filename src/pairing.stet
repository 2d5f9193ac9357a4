// Decides where each caption belongs. Objects are named by their index on the page.
import ./fit { Fit }
import ./grouping {
  groups_allow, is_allowed, is_group_of, is_grouped, is_grouped_with_only, photos_grouped_with,
  share_a_group,
}
import ./mats { Mats, is_mat_for, passes_to }
import ./page { Object, Page, groups_nest, is_photo }
import ./visibility {
  VisiblePhoto, is_hidden, compute_is_on_top, compute_is_out_of_sight, compute_is_within,
  is_out_of_sight, is_on_top, is_within,
}

// An ungrouped text that's more than this many millimeters from every photo isn't a caption.
const reach = 40

// Two costs that are this close are too close to call.
const margin = 5

// Blank text has only these. Str.is_blank would count other kinds of space too.
const blank_characters = ascii_set(" \t\r\n")

pub type Home =
  | grouped_with(photo: Int)
  | near(photo: Int)
  | one_of(photos: List<Int>)  // The album has to ask.
  | no_photo

pub spec fn Home.names(self, photo: Int) -> Bool {
  match self {
    :grouped_with(chosen) | :near(chosen) => chosen == photo
    :one_of(photos) => photos.has(photo)
    :no_photo => false
  }
}

// Whether the caption could describe this photo, by the steps in README.md.
pub spec fn could_describe(page: Page, visible: [VisiblePhoto], caption: Int, photo: Int) -> Bool {
  opaque

  any first: Int {
    is_picked(page, visible, caption, first) and passes_to(page, caption, first, photo)
  }
}

// Whether the steps before the one for mats pick this photo. The gaps and costs are whatever Fit.of
// measures. The reach and the margin are written out, to catch a slip in either.
spec fn is_picked(page: Page, visible: [VisiblePhoto], caption: Int, photo: Int) -> Bool {
  opaque
  objects = page.objects
  if not 0 <= caption < objects.size or not groups_allow(objects, caption, photo) { return false }
  if is_grouped_with_only(objects, caption, photo) { return true }

  rivals = rivals_among(objects, fits_of(page, visible, caption), caption)
  if is_grouped(objects, caption) {
    is_a_contender(page, rivals, photo) or rivals.is_empty()
  } else {
    not is_stray(page, caption)
      and is_a_contender(page, rivals, photo)
      and rivals.any(fit => fit.gap <= 40)
  }
}

// Text that's off the page, covered up or blank is stray. Only a group can tie it to a photo.
pub spec fn is_stray(page: Page, text: Int) -> Bool {
  opaque

  object = page.objects.get(text) else return false
  is_out_of_sight(page, text)
    or (object.content is :text(wording)
      and every byte in wording.bytes { byte is ' ' | '\t' | '\r' | '\n' })
}

fn compute_is_stray(page: Page, text: Int) -> Bool {
  proved require 0 <= text < page.objects.size
  claim result == is_stray(page, text)

  compute_is_out_of_sight(page, text)
    or (page.objects[text].content is :text(wording)
      and wording.bytes.all(byte => blank_characters.has(byte)))
}

spec fn rivals_among(objects: [Object], fits: [Fit], caption: Int) -> [Fit] {
  fits.filter(fit => groups_allow(objects, caption, fit.photo))
}

spec fn is_a_contender(page: Page, fits: [Fit], photo: Int) -> Bool {
  opaque

  any leader in fits {
    is_among_the_best(fits, leader) and contends_through(page, fits, leader, photo)
  }
}

spec fn is_among_the_best(fits: [Fit], fit: Fit) -> Bool {
  fits.has(fit) and every other in fits { fit.cost <= other.cost + 5 }
}

// One of the best photos stands for itself. But if it's a backdrop with the caption on it, it's
// compared again with the photos on top of it.
spec fn contends_through(page: Page, fits: [Fit], leader: Fit, photo: Int) -> Bool {
  opaque

  cost = leader.backdrop_cost else return photo == leader.photo
  (photo == leader.photo and every fit in fits {
    if is_on_top(page.objects, fit.photo, photo) and is_within(page, fit.photo, photo) {
      cost <= fit.cost + 5
    }
  })
    or any fit in fits {
      fit.photo == photo
        and is_on_top(page.objects, photo, leader.photo)
        and fit.cost <= cost + 5
        and every other in fits {
          if is_on_top(page.objects, other.photo, leader.photo) { fit.cost <= other.cost + 5 }
        }
    }
}

pub fn home_of(page: Page, visible: [VisiblePhoto], mats: Mats, caption: Int) -> Home {
  proved require groups_nest(page.objects), 0 <= caption < page.objects.size, mats.are_of(page)
  proved require every photo in visible { not is_hidden(page, photo.index) }

  claim every photo: Int {
    (result is :grouped_with(chosen) and chosen == photo)
      == is_grouped_with_only(page.objects, caption, photo)
  }

  claim if result is :near(photo) { not is_hidden(page, photo) }
  claim if result is :one_of(photos) {
    every photo in photos {
      not is_hidden(page, photo) or share_a_group(page.objects, caption, photo)
    }
  }

  // It names every photo that the caption could describe, and no other.
  claim every photo: Int {
    result.names(photo) == could_describe(page, visible, caption, photo)
  }

  claim if result is :one_of(photos) { photos.size >= 2 }
  claim if result is :one_of(photos) {
    every photo: Int { photos.count_of(photo) <= 1 }
  }

  claim every photo: Int {
    if result.names(photo) { not is_mat_for(page, caption, photo) }
  }

  // A grouped caption stays within its group.
  claim every photo: Int {
    if result.names(photo) { groups_allow(page.objects, caption, photo) }
  }

  claim if result is :no_photo { not is_grouped(page.objects, caption) }
  claim if is_stray(page, caption) and not is_grouped(page.objects, caption) { result is :no_photo }

  grouped = photos_grouped_with(page.objects, caption)
  if grouped is [only] { return :grouped_with(only) }

  picked = pick(page, visible, caption, grouped)
  var photos = mats.replace(page, caption, grouped, picked)
  prove every photo: Int {
    photos.has(photo) == could_describe(page, visible, caption, photo)
  }

  // A hidden photo is only picked along with the rest of its group, so it's never the one that's
  // left.
  prove every photo in photos {
    if is_hidden(page, photo) { picked == grouped and grouped.has(photo) }
  }

  prove every photo in photos {
    if is_hidden(page, photo) { photos.size >= 2 }
  } by {
    spec other = if picked[0] == photo { picked[1] } else { picked[0] }
    prove other != photo and picked.has(other)
    prove any last in photos { passes_to(page, caption, other, last) and last != photo }
  }

  photos.sort()
  match photos {
    [] => :no_photo
    [only] => :near(only)
    else => :one_of(photos)
  }
}

// Returns the photos that the caption could describe, if a mat were like any other photo.
fn pick(page: Page, visible: [VisiblePhoto], caption: Int, grouped: [Int]) -> List<Int> {
  proved require groups_nest(page.objects), 0 <= caption < page.objects.size
  proved require every photo in visible { not is_hidden(page, photo.index) }
  proved require is_group_of(page.objects, caption, grouped)

  claim every photo: Int {
    result.has(photo) == is_picked(page, visible, caption, photo)
  }

  claim every photo in result { groups_allow(page.objects, caption, photo) }
  claim result == grouped or every photo in result { not is_hidden(page, photo) }
  claim if result.is_empty() { grouped.is_empty() }

  if grouped.is_empty() and compute_is_stray(page, caption) { return [] }

  fits = fits_of(page, visible, caption)
  prove every fit in fits {
    not is_hidden(page, fit.photo) and is_photo(page.objects, fit.photo)
  }

  if grouped.is_empty() {
    prove fits == rivals_among(page.objects, fits, caption)
    return if fits.any(fit => fit.gap <= reach) { choose(page, fits) } else { [] }
  }

  // A caption stays within its group at any distance. If all of the group's photos are hidden,
  // position can't choose among them.
  within_group = fits.filter(fit => is_allowed(grouped, fit.photo))
  if within_group.is_empty() { return grouped }

  photos = choose(page, within_group)

  // So if the group has just one photo, that's the one chosen.
  prove groups_allow(page.objects, caption, photos[0])
  photos
}

fn fits_of(page: Page, visible: [VisiblePhoto], caption: Int) -> List<Fit> {
  // could_describe calls this too, so only this claim says that no photo is left out, and that each
  // is measured against the whole caption.
  claim result.size == visible.size
  claim every at, photo in visible {
    result[at] == Fit.of(page.objects[caption].frame.patch(), photo)
  }

  claim every fit in result { visible.any(photo => photo.index == fit.photo) }

  patch = page.objects[caption].frame.patch()
  visible.map(photo => Fit.of(patch, photo))
}

fn choose(page: Page, fits: [Fit]) -> List<Int> {
  proved require not fits.is_empty(), every fit in fits { is_photo(page.objects, fit.photo) }

  // A photo wins only if no other comes close. Otherwise, the question offers all that do.
  claim every photo: Int { result.has(photo) == is_a_contender(page, fits, photo) }
  claim not result.is_empty() and every photo in result { fits.any(fit => fit.photo == photo) }

  // Whatever backdrops there are, a caption only passes from one of the best photos to one on top.
  claim every photo: Int {
    if result.has(photo) {
      any fit in fits {
        is_among_the_best(fits, fit)
          and (fit.photo == photo or is_on_top(page.objects, photo, fit.photo))
      }
    }
  }

  claim every fit in fits {
    if is_among_the_best(fits, fit) and not result.has(fit.photo) {
      any other in fits {
        result.has(other.photo) and is_on_top(page.objects, other.photo, fit.photo)
      }
    }
  }

  leaders = best_of(fits)
  var contenders = List<Int>()
  for at, leader in leaders {
    invariant every photo: Int {
      contenders.has(photo)
        == any done in leaders[..at] { contends_through(page, fits, done, photo) }
    }

    contenders.append(contenders_from(page, fits, leader))
  }

  contenders
}

// Returns the fit with the lowest cost, and all that are too close to call.
fn best_of(fits: [Fit]) -> List<Fit> {
  claim every fit: Fit { result.has(fit) == is_among_the_best(fits, fit) }
  claim result.is_empty() == fits.is_empty()

  best = fits.min_by(fit => fit.cost) else return []
  fits.filter(fit => fit.cost <= best.cost + margin)
}

// Text on a backdrop may be about a photo on top of it, so those get a second chance. Only one
// that's wholly on it can rule it out, since any other may be a neighbor that overlaps it a little.
fn contenders_from(page: Page, fits: [Fit], leader: Fit) -> List<Int> {
  proved require fits.has(leader), every fit in fits { is_photo(page.objects, fit.photo) }
  claim every photo: Int {
    result.has(photo) == contends_through(page, fits, leader, photo)
  }

  claim not result.is_empty() and every photo in result { fits.any(fit => fit.photo == photo) }

  claim result.has(leader.photo) or any other in fits {
    result.has(other.photo) and is_on_top(page.objects, other.photo, leader.photo)
  }

  cost = leader.backdrop_cost else return [leader.photo]
  on_top = fits.filter(
    fit => fit.cost <= cost + margin and compute_is_on_top(page.objects, fit.photo, leader.photo)
  )
  prove every fit: Fit {
    on_top.has(fit)
      == (fits.has(fit)
        and fit.cost <= cost + 5
        and is_on_top(page.objects, fit.photo, leader.photo))
  }

  is_ruled_out =
    on_top.any(fit => fit.cost + margin < cost and compute_is_within(page, fit.photo, leader.photo))

  var photos = best_of(on_top).map(fit => fit.photo)
  prove every photo: Int {
    photos.has(photo) == any fit in on_top { fit.photo == photo and is_among_the_best(on_top, fit) }
  }

  prove every fit in on_top {
    is_among_the_best(on_top, fit) == every other in fits {
      if is_on_top(page.objects, other.photo, leader.photo) { fit.cost <= other.cost + 5 }
    }
  }

  if not is_ruled_out { photos.push(leader.photo) }
  photos
}
