// The shape of a pyramid: its levels, their tiles, and the pixels that a window depends on.
//
// Level 0 is the scan. Each level above is half as wide and high, rounded up, and the top one is
// the first that fits in a single tile.

pub const tile_side = 64

// The largest power of two at which a picture's size in bytes still fits a file offset.
pub const max_side = 1 << 30
pub const max_levels = 25
pub const max_columns = max_side / tile_side

// A strip is as wide as its picture, so this caps a command's memory.
pub const max_width = 131_072

pub type Side = Int where 1 <= it <= max_side
pub type Coordinate = Int where 0 <= it < max_side

// The size of a picture, in pixels.
pub data Extent { width: Side, height: Side }

pub data Rect { x: Coordinate, y: Coordinate, width: Side, height: Side }

// This is how the command line and `info` spell an area.
pub Rect is Shown {
  fn text(self) -> Text { "{@x},{@y},{@width},{@height}" }
}

pub fn Extent.halved(self) -> Extent {
  Extent { width: (@width + 1) / 2, height: (@height + 1) / 2 }
}

pub fn Extent.whole(self) -> Rect { Rect { x: 0, y: 0, width: @width, height: @height } }
pub fn Extent.columns(self) -> Size { @width.ceil_div(tile_side) }
pub fn Extent.rows(self) -> Size { @height.ceil_div(tile_side) }

pub spec fn Extent.at_level(self, level: Int) -> Extent {
  if level <= 0 { self } else { @at_level(level - 1).halved() }
}

pub spec fn Extent.top_level(self) -> Int {
  decreases @width + @height
  claim result >= 0

  if max(@width, @height) <= tile_side { 0 } else { 1 + @halved().top_level() }
}

pub spec fn Extent.all_levels(self) -> [Extent] {
  opaque

  claim result.size == @top_level() + 1 and every i, level in result { level == @at_level(i) }

  range_list(0, @top_level() + 1).map(level => @at_level(level))
}

// Returns the size of each level, starting with this one.
pub fn Extent.levels(self) -> List<Extent> {
  claim result == @all_levels() and result.size <= max_levels
  claim never panics

  var level = self, levels: List<Extent> = [self]
  while max(level.width, level.height) > tile_side {
    invariant 1 <= levels.size <= max_levels and level == @at_level(levels.size - 1)
    invariant max(level.width, level.height) <= max_side >> (levels.size - 1)
    invariant levels.size + level.top_level() == @top_level() + 1

    level = level.halved()
    levels.push(level)
  }

  levels
}

// Returns a tile's pixels. Tiles at the right and bottom edges may be cut short.
pub fn Extent.tile(self, column: Int, row: Int) -> Rect {
  require 0 <= column < @columns(), 0 <= row < @rows()

  (x, y) = (column * tile_side, row * tile_side)
  Rect { x, y, width: min(tile_side, @width - x), height: min(tile_side, @height - y) }
}

pub fn Rect.right(self) -> Int { @x + @width }
pub fn Rect.bottom(self) -> Int { @y + @height }

// These give the tiles that a rectangle touches.
pub fn Rect.first_column(self) -> Size { @x / tile_side }
pub fn Rect.columns(self) -> Size { @right().ceil_div(tile_side) - @first_column() }
pub fn Rect.first_row(self) -> Size { @y / tile_side }
pub fn Rect.last_row(self) -> Size { (@bottom() - 1) / tile_side }

// Returns the part that's in one row of tiles.
pub fn Rect.part_in(self, row: Int) -> Rect {
  require @first_row() <= row <= @last_row(), @bottom() <= max_side

  y = max(@y, row * tile_side)
  Rect { ..self, y, height: min(@bottom(), (row + 1) * tile_side) - y }
}

pub fn Rect.has(self, x: Int, y: Int) -> Bool { @x <= x < @right() and @y <= y < @bottom() }

pub fn Rect.contains(self, other: Rect) -> Bool {
  @has(other.x, other.y) and @has(other.right() - 1, other.bottom() - 1)
}

pub fn Rect.overlaps(self, other: Rect) -> Bool {
  @x < other.right() and other.x < @right() and @y < other.bottom() and other.y < @bottom()
}

// Returns the pixels of the next level up that these are averaged into.
pub fn Rect.halved(self) -> Rect {
  (x, y) = (@x / 2, @y / 2)
  Rect { x, y, width: (@right() + 1) / 2 - x, height: (@bottom() + 1) / 2 - y }
}

// The row or column of a level that one of the scan's is averaged into.
pub spec fn zoomed_out(at: Int, level: Int) -> Int {
  claim if at >= 0 { 0 <= result <= at }

  if level <= 0 { at } else { zoomed_out(at, level - 1) / 2 }
}

pub proof fn zooming_out_stays_inside(extent: Extent, level: Int) {
  claim every x in 0..extent.width { zoomed_out(x, level) < extent.at_level(level).width }
  claim every y in 0..extent.height { zoomed_out(y, level) < extent.at_level(level).height }

  if level > 0 { zooming_out_stays_inside(extent, level - 1) }
}

// Whether a pixel of a level is among those that these pixels of the scan are averaged into.
pub spec fn Rect.reaches(self, level: Int, x: Int, y: Int) -> Bool {
  zoomed_out(@x, level) <= x <= zoomed_out(@right() - 1, level)
    and zoomed_out(@y, level) <= y <= zoomed_out(@bottom() - 1, level)
}

// Returns the pixels of a level that these pixels of the scan are averaged into.
pub fn Rect.at_level(self, level: Size) -> Rect {
  claim every x: Int, y: Int { result.has(x, y) == @reaches(level, x, y) }
  claim every x: Coordinate, y: Coordinate {
    if @has(x, y) { result.has(zoomed_out(x, level), zoomed_out(y, level)) }
  }

  var rect = self
  for done in 0..level {
    invariant rect.x == zoomed_out(@x, done) and rect.right() - 1 == zoomed_out(@right() - 1, done)
    invariant rect.y == zoomed_out(@y, done)
      and rect.bottom() - 1 == zoomed_out(@bottom() - 1, done)

    rect = rect.halved()
  }

  rect
}

// Whether these pixels of a level include all that it takes to predict `below`.
pub spec fn Rect.has_sources_of(self, below: Rect, level: Extent) -> Bool {
  @x <= max(below.x / 2 - 1, 0)
    and @y <= max(below.y / 2 - 1, 0)
    and @right() >= min((below.right() + 1) / 2 + 1, level.width)
    and @bottom() >= min((below.bottom() + 1) / 2 + 1, level.height)
}

// Returns the pixels of the level above that it takes to predict these: each one's parent, and the
// parent's eight neighbors.
pub fn Rect.sources(self, above: Extent) -> Rect {
  require above.whole().contains(@halved())
  claim above.whole().contains(result) and result.has_sources_of(self, above)
  claim every x in @x..@right(), y in @y..@bottom(), dx in -1..=1, dy in -1..=1 {
    if above.whole().has(x / 2 + dx, y / 2 + dy) { result.has(x / 2 + dx, y / 2 + dy) }
  }

  parents = @halved()
  (x, y) = (max(parents.x - 1, 0), max(parents.y - 1, 0))
  width = min(parents.right() + 1, above.width) - x
  height = min(parents.bottom() + 1, above.height) - y
  Rect { x, y, width, height }
}
