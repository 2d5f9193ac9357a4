// Decides where each caption belongs. Objects are named by their index on the page.
import ./fit { Fit }
import ./grouping {
  groups_allow, is_grouped, is_grouped_with_only, photos_grouped_with, share_a_group,
}
import ./page { Object, Page, groups_nest, is_photo }
import ./visibility { VisiblePhoto, is_hidden }

// An ungrouped text that's more than this many millimeters from every photo isn't a caption.
const reach = 40

// Two costs that are this close are too close to call.
const margin = 5

pub type Home =
  | grouped_with(photo: Int)
  | near(photo: Int)
  | one_of(photos: List<Int>)  // The album has to ask.
  | no_photo

pub spec fn Home.names(self, photo: Int) -> Bool {
  match self {
    :grouped_with(chosen) | :near(chosen) => chosen == photo
    :one_of(photos) => photos.has(photo)
    :no_photo => false
  }
}

// Whether the caption could describe this photo, by the steps in README.md. The gaps and costs are
// whatever Fit.of measures. The reach and the margin are written out, to catch a slip in either.
pub spec fn could_describe(page: Page, visible: [VisiblePhoto], caption: Int, photo: Int) -> Bool {
  opaque
  objects = page.objects
  if not 0 <= caption < objects.size or not groups_allow(objects, caption, photo) { return false }
  if is_grouped_with_only(objects, caption, photo) { return true }

  rivals = rivals_among(objects, fits_of(page, visible, caption), caption)
  if is_grouped(objects, caption) {
    is_among_the_best(rivals, photo) or rivals.is_empty()
  } else {
    is_among_the_best(rivals, photo) and rivals.any(fit => fit.gap <= 40)
  }
}

spec fn rivals_among(objects: [Object], fits: [Fit], caption: Int) -> [Fit] {
  fits.filter(fit => groups_allow(objects, caption, fit.photo))
}

spec fn is_among_the_best(fits: [Fit], photo: Int) -> Bool {
  opaque

  any fit in fits {
    fit.photo == photo and every other in fits { fit.cost <= other.cost + 5 }
  }
}

pub fn home_of(page: Page, visible: [VisiblePhoto], caption: Int) -> Home {
  proved require groups_nest(page.objects), 0 <= caption < page.objects.size
  proved require every photo in visible { not is_hidden(page, photo.index) }

  claim every photo: Int {
    (result is :grouped_with(chosen) and chosen == photo)
      == is_grouped_with_only(page.objects, caption, photo)
  }

  claim if result is :near(photo) { not is_hidden(page, photo) }
  claim if result is :one_of(photos) {
    every photo in photos {
      not is_hidden(page, photo) or share_a_group(page.objects, caption, photo)
    }
  }

  // It names every photo that the caption could describe, and no other.
  claim every photo: Int {
    result.names(photo) == could_describe(page, visible, caption, photo)
  }

  claim if result is :one_of(photos) { photos.size >= 2 }

  // A grouped caption stays within its group.
  claim every photo: Int {
    if result.names(photo) { groups_allow(page.objects, caption, photo) }
  }

  claim if result is :no_photo { not is_grouped(page.objects, caption) }

  grouped = photos_grouped_with(page.objects, caption)
  if grouped is [only] { return :grouped_with(only) }

  fits = fits_of(page, visible, caption)
  prove every fit in fits {
    not is_hidden(page, fit.photo) and is_photo(page.objects, fit.photo)
  }

  if grouped.is_empty() {
    prove fits == rivals_among(page.objects, fits, caption)
    return if fits.any(fit => fit.gap <= reach) { choose(fits) } else { :no_photo }
  }

  // A caption stays within its group at any distance. If all of the group's photos are hidden,
  // position can't choose among them.
  within_group = fits.filter(fit => grouped[0] <= fit.photo <= grouped[grouped.size - 1])

  // A group's photos are consecutive, so that range has just the ones that it allows.
  prove within_group == rivals_among(page.objects, fits, caption)
  if within_group.is_empty() { :one_of(grouped) } else { choose(within_group) }
}

fn fits_of(page: Page, visible: [VisiblePhoto], caption: Int) -> List<Fit> {
  claim every fit in result { visible.any(photo => photo.index == fit.photo) }

  patch = page.objects[caption].frame.patch()
  visible.map(photo => Fit.of(patch, photo))
}

fn choose(fits: [Fit]) -> Home {
  proved require not fits.is_empty()

  // A photo wins only if no other comes close. Otherwise, the question offers all that do.
  claim every photo: Int { result.names(photo) == is_among_the_best(fits, photo) }
  claim match result {
    :near(photo) => fits.any(fit => fit.photo == photo)
    :one_of(photos) => photos.size >= 2
      and every photo in photos { fits.any(fit => fit.photo == photo) }
    :grouped_with(_) | :no_photo => false
  }

  best = fits.min_by(fit => fit.cost) else panic("there's at least one fit")
  contenders = fits.filter(fit => fit.cost <= best.cost + margin).map(fit => fit.photo)
  if contenders is [only] { :near(only) } else { :one_of(contenders) }
}
