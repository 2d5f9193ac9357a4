// Decides where each caption belongs. Objects are named by their index on the page.
import ./fit { Fit }
import ./grouping { is_grouped_with_only, photos_grouped_with, share_a_group }
import ./page { Page, groups_nest }
import ./visibility { VisiblePhoto, is_hidden }

// An ungrouped text that's more than this many millimeters from every photo isn't a caption.
const reach = 40

// Two costs that are this close are too close to call.
const margin = 5

pub type Home =
  | grouped_with(photo: Int)
  | near(photo: Int)
  | one_of(photos: List<Int>)  // The album has to ask.
  | no_photo

pub fn home_of(page: Page, visible: [VisiblePhoto], caption: Int) -> Home {
  proved require groups_nest(page.objects), 0 <= caption < page.objects.size
  proved require every photo in visible { not is_hidden(page, photo.index) }

  claim every photo: Int {
    (result is :grouped_with(chosen) and chosen == photo)
      == is_grouped_with_only(page.objects, caption, photo)
  }

  claim if result is :near(photo) { not is_hidden(page, photo) }
  claim if result is :one_of(photos) {
    every photo in photos {
      not is_hidden(page, photo) or share_a_group(page.objects, caption, photo)
    }
  }

  grouped = photos_grouped_with(page.objects, caption)
  if grouped is [only] { return :grouped_with(only) }

  patch = page.objects[caption].frame.patch()
  fits = visible.map(photo => Fit.of(patch, photo))
  if grouped.is_empty() {
    return if fits.any(fit => fit.gap <= reach) { choose(fits) } else { :no_photo }
  }

  // A caption stays within its group at any distance. If all of the group's photos are hidden,
  // position can't choose among them.
  within_group = fits.filter(fit => grouped[0] <= fit.photo <= grouped[grouped.size - 1])
  if within_group.is_empty() { :one_of(grouped) } else { choose(within_group) }
}

spec fn is_contender(fits: [Fit], fit: Fit) -> Bool {
  every other in fits { fit.cost <= other.cost + margin }
}

fn choose(fits: [Fit]) -> Home {
  proved require not fits.is_empty()

  // A photo wins only if no other comes close. Otherwise, the question offers all that do.
  claim match result {
    :near(photo) => fits.any(fit => fit.photo == photo) and every fit in fits {
      if is_contender(fits, fit) { fit.photo == photo }
    }
    :one_of(photos) => photos.size >= 2 and every photo: Int {
      photos.has(photo) == fits.any(fit => fit.photo == photo and is_contender(fits, fit))
    }
    :grouped_with(_) | :no_photo => false
  }

  best = fits.min_by(fit => fit.cost) else panic("there's at least one fit")
  contenders = fits.filter(fit => fit.cost <= best.cost + margin).map(fit => fit.photo)
  if contenders is [only] { :near(only) } else { :one_of(contenders) }
}
