// What it means for a Descent's strips to be parts of the whole sheet, and why they stay so.
part of pyramid

// Whether every pixel that it holds, and may rely on, is the whole sheet's.
pub spec fn Descent.shows(self, file: Stored) -> Bool {
  file.header.extent == @sheet
    and file.header.classifier.paper == @paper
    and every i, band in @bands { band.shows(file, @zoom + i) }
}

spec fn Band.shows(self, file: Stored, level: Size) -> Bool {
  opaque

  every row in 0..@next_row {
    if @holds(row) {
      every i, pixels in @strips[row % 2] {
        whole.has_tile(file, @spot(level, @window.first_column() + i, row), pixels)
      }
    }
  }
}

spec fn Band.spot(self, level: Size, column: Size, row: Size) -> Spot {
  Spot { level, column, row, window: @window }
}

pub spec fn Descent.spot(self, strip: Strip, i: Int) -> Spot {
  require @is_due(strip), 0 <= i < strip.columns

  @bands[strip.level - @zoom].spot(strip.level, strip.first_column + i, strip.row)
}

pub spec fn Descent.is_strip_of(self, file: Stored, strip: Strip, tiles: [Tile]) -> Bool {
  @is_due(strip)
    and tiles.size == strip.columns
    and every i, pixels in tiles { whole.has_tile(file, @spot(strip, i), pixels) }
}

// The tiles of a strip that it holds.
pub spec fn Descent.tiles(self, strip: Strip) -> [Tile] {
  band = @bands.get(strip.level - @zoom) else return []
  band.strips[strip.row % 2]
}

// Whether what a band is predicted from, which is the band above or the paper, is this file's.
spec fn is_predicted_by(file: Stored, level: Size, bands: [Band], band: Int, paper: Color) -> Bool {
  top = file.header.extent.top_level()
  above = bands.get(band + 1) else return level == top and paper == file.header.classifier.paper
  level < top < geometry.max_levels
    and above.extent == file.header.extent.at_level(level + 1)
    and above.shows(file, level + 1)
}

// A sample in a row of tiles, counting from the first one's corner.
spec fn sample_in(tiles: [Tile], x: Int, y: Int, channel: Channel) -> u8 {
  pixels = tiles.get(x / tile_side) else return 0
  pixels.planes[channel].get(y * tile_side + x % tile_side) else 0
}

spec fn Band.sample(self, x: Int, y: Size, channel: Channel) -> u8 {
  sample_in(
    @strips[y / tile_side % 2],
    x - @window.first_column() * tile_side,
    y % tile_side,
    channel,
  )
}

// Whether this is a line of a patch. Only the pixels in the window, and next to it, matter.
spec fn Band.has_line(self, line: [u8; patch_side], left: Int, y: Int, channel: Channel) -> Bool {
  opaque

  every i in 0..patch_side {
    x = left + i - 1
    if i == 0 or @window.x <= x <= @window.right() {
      line[i] == @sample(x.clamp(@window.x, @window.right() - 1), @nearest_y(y), channel)
    }
  }
}

spec fn is_line(tiles: [Tile], left: Int, y: Int, line: [u8]) -> Bool {
  opaque

  every at, value in line {
    value == sample_in(tiles, left + at / channels, y, at % channels)
  }
}

proof fn band_has_sample(
  file: Stored,
  level: Size,
  band: Band,
  x: Size,
  y: Size,
  channel: Channel,
) {
  require band.is_sound(), band.shows(file, level), band.window.has(x, y), band.holds(y / tile_side)
  claim band.sample(x, y, channel) == whole.sample(file, level, x, y, channel)
}

// A patch repeats the window's edge, and the whole sheet repeats the picture's. For the parents of
// a pixel that matters, and their neighbors, those are the same.
proof fn patch_predicts(
  file: Stored,
  spot: Spot,
  above: Band,
  channel: Channel,
  patch: Patch,
  plane: tile.Plane,
) {
  spec left = spot.column * half_side
  spec top = spot.row * half_side

  require spot.level < file.header.extent.top_level() < geometry.max_levels
  require above.extent == file.header.extent.at_level(spot.level + 1)
  require above.is_sound(), above.shows(file, spot.level + 1)
  require spot.window.right() <= 2 * above.extent.width,
    spot.window.bottom() <= 2 * above.extent.height
  require above.window.has_sources_of(spot.window, above.extent)
  require above.holds(above.nearest_y(top - 1) / tile_side)
  require above.holds(above.nearest_y(top + half_side) / tile_side)
  require every line in 0..patch_side { above.has_line(patch[line], left, top + line - 1, channel) }
  require every y in 0..tile_side, x in 0..tile_side {
    plane[y * tile_side + x] == resample.enlarged(patch, x, y)
  }

  claim whole.predicts_plane(file, spot, channel, plane)

  prove every y in 0..tile_side, x in 0..tile_side {
    if spot.window.has(2 * left + x, 2 * top + y) {
      resample.enlarged(patch, x, y)
        == whole.prediction(file, spot.level, 2 * left + x, 2 * top + y, channel)
    }
  } by {
    prove every line in y / 2..y / 2 + 3, i in x / 2..x / 2 + 3 {
      patch[line][i] == whole.nearest(file, spot.level + 1, left + i - 1, top + line - 1, channel)
    } by {
      parent_x = (left + i - 1).clamp(0, above.extent.width - 1)
      parent_y = (top + line - 1).clamp(0, above.extent.height - 1)

      // The nearest pixel of the picture is in the window, so it's the nearest there too.
      prove above.window.has(parent_x, parent_y) and parent_y == above.nearest_y(top + line - 1)
      band_has_sample(file, spot.level + 1, above, parent_x, parent_y, channel)
    }
  }
}

proof fn lines_are_area(file: Stored, level: Size, band: Band, rgb: [u8]) {
  spec row = band.next_row - 1
  spec part = band.window.part_in(row)
  spec line_size = part.width * channels

  require band.is_sound(),
    band.shows(file, level),
    band.holds(row),
    rgb.size == part.height * line_size
  require every y in 0..part.height {
    is_line(
      band.strips[row % 2],
      part.x % tile_side,
      part.y % tile_side + y,
      rgb[y * line_size..(y + 1) * line_size],
    )
  }

  claim whole.has_area(file, level, part, rgb)

  prove every y in 0..part.height, x in 0..part.width, channel in 0..channels {
    rgb.get((y * part.width + x) * channels + channel)
      == whole.sample(file, level, part.x + x, part.y + y, channel)
  } by {
    band_has_sample(file, level, band, part.x + x, part.y + y, channel)
  }
}

// A descent through the whole of level 0 leaves out no strip of any level.
pub proof fn passes_every_strip(descent: Descent) {
  require descent.zoom == 0, descent.window == descent.sheet.whole(), descent.is_done()
  claim every level in 0..=descent.sheet.top_level(), row in 0..descent.sheet.at_level(level)
      .rows() {
    descent.has_passed(level, row)
  }

  prove every level in 0..descent.bands.size {
    descent.bands[level].next_row == descent.sheet.at_level(level).rows()
  }
}
