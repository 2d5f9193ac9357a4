// The numbers that the album, the form and the answers all use for a page's photos.
import ./page { Object, photos_between }

pub fn reading_order(object: Object) -> (Int, Int) { (object.frame.y, object.frame.x) }

pub fn photos_in_order(objects: [Object]) -> List<Int> {
  photos_between(objects, 0, objects.size).sorted_by(photo => reading_order(objects[photo]))
}

// Leads from a photo's number to its index on the page, and back.
pub type Numbering {
  pub readonly photos: List<Int>,  // the index of photo 1, of photo 2 and so on
  numbers: List<Int?>,             // each object's number, if it's a photo
}
  claim every at, photo in @photos { 0 <= photo < @numbers.size and @numbers[photo] == at + 1 }

pub fn Numbering.of(objects: [Object]) -> Numbering {
  claim result.photos == photos_in_order(objects)

  photos = photos_in_order(objects)
  var numbers = List<Int?>.filled(objects.size, none)
  for at, photo in photos { numbers[photo] = at + 1 }
  Numbering { photos, numbers }
}

pub fn Numbering.number_of(self, photo: Int) -> Int {
  @numbers[photo] else panic("only a photo has a number")
}

pub fn Numbering.sorted_numbers_of(self, photos: [Int]) -> List<Int> {
  photos.map(photo => @number_of(photo)).sorted()
}
