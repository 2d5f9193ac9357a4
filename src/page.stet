// A scrapbook page, as both loaders return it.
import ./rect { Coordinate, Length, Rect }

pub data Photo { name: Text, picture: List<u8> }

pub type Content =
  | group(members: u16)  // It holds the next `members` objects, counting those in its subgroups.
  | photo(Photo)
  | sticker(name: Text)
  | text(wording: Text)

// The frame and the layer are relative to the page, even for an object in a group.
pub data Object { frame: Rect, layer: Coordinate, content: Content }

pub data Page { width: Length, height: Length, objects: List<Object> }
