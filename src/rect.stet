// Rectangles, in millimeters from the top left corner of the page.

pub type Coordinate = Int where -(1 << 31) <= it < (1 << 31)
pub type Length = Int where 1 <= it <= 65_535

pub data Rect { x: Coordinate, y: Coordinate, width: Length, height: Length }
