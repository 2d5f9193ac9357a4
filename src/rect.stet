// Rectangles, in millimeters from the top left corner of the page.

pub type Coordinate = Int where -(1 << 31) <= it < (1 << 31)
pub type Length = Int where 1 <= it <= 65_535

pub data Rect { x: Coordinate, y: Coordinate, width: Length, height: Length }

pub spec fn Rect.has(self, x: Int, y: Int) -> Bool {
  @x <= x < @x + @width and @y <= y < @y + @height
}

// A Coordinate, or one with a Length added.
pub type Edge = Int where -(1 << 32) <= it <= 1 << 32

pub data Span { start: Edge, end: Edge } where start < end

// A rectangle given by its edges, which is easier to cut up and measure.
pub data Patch { across: Span, down: Span }

pub fn Rect.patch(self) -> Patch {
  Patch {
    across: Span { start: @x, end: @x + @width },
    down: Span { start: @y, end: @y + @height },
  }
}

pub fn Span.length(self) -> Int { @end - @start }

pub fn Span.gap(self, other: Span) -> Int {
  max(0, max(@start, other.start) - min(@end, other.end))
}

fn Span.stretched_over(self, other: Span) -> Span {
  Span { start: min(@start, other.start), end: max(@end, other.end) }
}

pub fn Span.overlap(self, other: Span) -> Int {
  max(0, min(@end, other.end) - max(@start, other.start))
}

fn Span.shared_with(self, other: Span) -> Span {
  require @overlap(other) > 0

  Span { start: max(@start, other.start), end: min(@end, other.end) }
}

pub spec fn Patch.has(self, x: Int, y: Int) -> Bool {
  @across.start <= x < @across.end and @down.start <= y < @down.end
}

pub fn Patch.area(self) -> Int { @across.length() * @down.length() }

pub fn Patch.shared_area(self, other: Patch) -> Int {
  @across.overlap(other.across) * @down.overlap(other.down)
}

// The distance across plus the distance down, from edge to edge.
pub fn Patch.gap(self, other: Patch) -> Int { @across.gap(other.across) + @down.gap(other.down) }

pub fn Patch.stretched_over(self, other: Patch) -> Patch {
  Patch { across: @across.stretched_over(other.across), down: @down.stretched_over(other.down) }
}

pub fn Patch.contains(self, other: Patch) -> Bool { @stretched_over(other) == self }

pub fn Patch.overlaps(self, other: Patch) -> Bool {
  @across.overlap(other.across) > 0 and @down.overlap(other.down) > 0
}

// Returns the part that's in both patches, if there is one.
pub fn Patch.shared_with(self, other: Patch) -> Patch? {
  if not @overlaps(other) { return none }
  Patch { across: @across.shared_with(other.across), down: @down.shared_with(other.down) }
}

// Returns what's left of this patch around the hole, as patches that don't overlap each other.
pub fn Patch.without(self, hole: Patch) -> List<Patch> {
  claim every x: Int, y: Int {
    result.any(part => part.has(x, y)) == (@has(x, y) and not hole.has(x, y))
  }

  if not @overlaps(hole) { return [self] }

  var parts = List<Patch>()
  if @down.start < hole.down.start {
    parts.push(Patch { across: @across, down: Span { start: @down.start, end: hole.down.start } })
  }

  if hole.down.end < @down.end {
    parts.push(Patch { across: @across, down: Span { start: hole.down.end, end: @down.end } })
  }

  down = Span { start: max(@down.start, hole.down.start), end: min(@down.end, hole.down.end) }
  if @across.start < hole.across.start {
    parts.push(Patch { across: Span { start: @across.start, end: hole.across.start }, down })
  }

  if hole.across.end < @across.end {
    parts.push(Patch { across: Span { start: hole.across.end, end: @across.end }, down })
  }

  parts
}
