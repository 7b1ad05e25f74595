// The whole sheet that a file holds, as a plain definition of each pixel at each zoom. It knows
// nothing of windows or strips, so every window that's proved to match it matches every other.
import /src/geometry { Rect, tile_side }
import /src/resample { child, from_children }
import /src/sheet { Stored }
import /src/tile { Tile, channels }
import /src/tile_codec

pub type Channel = Int where 0 <= it < channels

// One channel of one pixel: its prediction, as its tile's stream corrects it.
pub spec fn sample(file: Stored, level: Size, x: Int, y: Int, channel: Channel) -> u8 {
  opaque

  decreases (max(file.header.extent.top_level() - level, 0), 2)

  (column, row) = (x / tile_side, y / tile_side)
  limit = file.header.limits.of_tile(file.contents(level, row, column), level)
  at = y % tile_side * tile_side + x % tile_side
  predicted = prediction(file, level, x, y, channel)
  tile_codec.decoded(file.stream(level, row, column), limit, channel, at, predicted)
}

// The top level is predicted as paper, and each other as an enlargement of the one above.
pub spec fn prediction(file: Stored, level: Size, x: Int, y: Int, channel: Channel) -> u8 {
  opaque

  decreases (max(file.header.extent.top_level() - level, 0), 1)

  if level >= min(file.header.extent.top_level(), geometry.max_levels) {
    return file.header.classifier.paper[channel]
  }

  upper = widened(file, level + 1, x, y / 2 - 1, channel)
  middle = widened(file, level + 1, x, y / 2, channel)
  lower = widened(file, level + 1, x, y / 2 + 1, channel)
  from_children(child(upper, middle, lower, y))
}

// Column `x` of one of a level's rows, once that has been doubled in width.
pub spec fn widened(file: Stored, level: Size, x: Int, y: Int, channel: Channel) -> Int {
  decreases (max(file.header.extent.top_level() - level, 0), 4)

  left = nearest(file, level, x / 2 - 1, y, channel)
  right = nearest(file, level, x / 2 + 1, y, channel)
  child(left, nearest(file, level, x / 2, y, channel), right, x)
}

// Beyond a level's edge, the nearest pixel repeats.
pub spec fn nearest(file: Stored, level: Size, x: Int, y: Int, channel: Channel) -> u8 {
  decreases (max(file.header.extent.top_level() - level, 0), 3)

  extent = file.header.extent.at_level(level)
  sample(file, level, x.clamp(0, extent.width - 1), y.clamp(0, extent.height - 1), channel)
}

// Whether these RGB rows are exactly an area of the whole sheet.
pub spec fn has_area(file: Stored, level: Size, area: Rect, rgb: [u8]) -> Bool {
  rgb.size == area.height * area.width * channels
    and every y in 0..area.height, x in 0..area.width, channel in 0..channels {
      rgb.get((y * area.width + x) * channels + channel)
        == sample(file, level, area.x + x, area.y + y, channel)
    }
}

// Where a tile is, and which of its level's pixels matter.
pub data Spot { level: Size, column: Size, row: Size, window: Rect }

pub spec fn has_tile(file: Stored, spot: Spot, pixels: Tile) -> Bool {
  opaque

  (left, top) = (spot.column * tile_side, spot.row * tile_side)
  every channel in 0..channels, y in 0..tile_side, x in 0..tile_side {
    if spot.window.has(left + x, top + y) {
      pixels.planes[channel][y * tile_side + x]
        == sample(file, spot.level, left + x, top + y, channel)
    }
  }
}

pub spec fn predicts_plane(file: Stored, spot: Spot, channel: Channel, plane: tile.Plane) -> Bool {
  opaque

  (left, top) = (spot.column * tile_side, spot.row * tile_side)
  every y in 0..tile_side, x in 0..tile_side {
    if spot.window.has(left + x, top + y) {
      plane[y * tile_side + x] == prediction(file, spot.level, left + x, top + y, channel)
    }
  }
}

pub spec fn predicts(file: Stored, spot: Spot, pixels: Tile) -> Bool {
  opaque

  every channel in 0..channels { predicts_plane(file, spot, channel, pixels.planes[channel]) }
}

// Whether the file's tile at this spot turns `before` into `after`.
pub spec fn corrects(file: Stored, spot: Spot, before: Tile, after: Tile) -> Bool {
  limit = file.header.limits.of_tile(file.contents(spot.level, spot.row, spot.column), spot.level)
  tile_codec.decodes_to(file.stream(spot.level, spot.row, spot.column), limit, before, after)
}

pub proof fn correction_gives_tile(file: Stored, spot: Spot, before: Tile, after: Tile) {
  require predicts(file, spot, before), corrects(file, spot, before, after)
  claim has_tile(file, spot, after)
}

// Whether a row of tiles has nothing that a reader would refuse.
pub spec fn is_row_intact(file: Stored, level: Int, row: Int) -> Bool {
  opaque

  file.is_record_sound(level, row)
    and every column in 0..file.header.extent.at_level(level).columns() {
      file.is_tile_sound(level, row, column)
        and tile_codec.is_well_formed(file.stream(level, row, column))
    }
}

pub spec fn is_intact(file: Stored) -> Bool {
  opaque

  every level in 0..=file.header.extent.top_level(), row in 0..file.header.extent.at_level(level)
      .rows() {
    is_row_intact(file, level, row)
  }
}
