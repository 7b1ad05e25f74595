// Rebuilds a window from the top of the pyramid down, a strip of tiles at a time. Each level keeps
// only its last two strips, and only the columns that the window depends on.
//
// Packing and extracting both walk the pyramid through a Descent, and differ only in how they
// correct each prediction. So the packer predicts from exactly the pixels that a reader will have.
import parallel
import ./geometry { Extent, Rect, tile_side }
import ./proofs/whole { Channel, Spot }
import ./resample { Patch, half_side, patch_side }
import ./sheet { Stored }
import ./tile { Color, Tile, channels }

part proofs/pyramid

// One row of a level's tiles, or the part of it that's needed.
pub data Strip { level: Size, row: Size, first_column: Size, columns: Size }

pub spec fn Strip.is_in(self, sheet: Extent) -> Bool {
  extent = sheet.at_level(@level)
  @level <= sheet.top_level()
    and @row < extent.rows()
    and @first_column < @first_column + @columns <= extent.columns()
}

pub spec fn Strip.spans(self, sheet: Extent) -> Bool {
  @is_in(sheet) and @first_column == 0 and @columns == sheet.at_level(@level).columns()
}

// The part of one level that's needed. It holds the two rows of tiles before `next_row`, with row r
// in `strips[r % 2]`. Pixels outside `window` aren't to be relied on, since what they're predicted
// from may not have been read.
type Band { extent: Extent, window: Rect, next_row: Size, strips: [List<Tile>; 2] }

// `bands` starts at the level `zoom`, and ends at the top, which is predicted as plain paper.
pub type Descent {
  pub readonly sheet: Extent,
  pub readonly paper: Color,
  pub readonly zoom: Size,
  pub readonly window: Rect,
  bands: List<Band>,
}
  claim @bands.size > 0 and @bands[0].window == @window
  claim @zoom + @bands.size == @sheet.top_level() + 1 <= geometry.max_levels
  claim every i, band in @bands {
    band.extent == @sheet.at_level(@zoom + i) and band.is_sound()
  }
  // The two strips that each level keeps are enough for the level below.
  claim every i in 1..@bands.size { @bands[i].can_serve(@bands[i - 1]) }
  claim if @window == @bands[0].extent.whole() {
    every band in @bands { band.window == band.extent.whole() }
  }
  claim every method { @has_view_of(old self) }

pub spec fn Descent.has_view_of(self, other: Descent) -> Bool {
  (@sheet, @paper, @zoom, @window) == (other.sheet, other.paper, other.zoom, other.window)
}

spec fn Band.holds(self, row: Int) -> Bool {
  max(@window.first_row(), @next_row - 2) <= row < @next_row
}

spec fn Band.is_sound(self) -> Bool {
  @extent.whole().contains(@window)
    and @window.first_row() <= @next_row <= @window.last_row() + 1
    and @strips[0].size <= @window.columns()
    and @strips[1].size <= @window.columns()
    and every row in @next_row - 2..@next_row {
      if @holds(row) { @strips[row % 2].size == @window.columns() }
    }
}

// Whether it covers what the level below depends on, hasn't dropped a row that's still needed, and
// hasn't fallen behind.
spec fn Band.can_serve(self, below: Band) -> Bool {
  @window.has_sources_of(below.window, @extent)
    and @next_row <= (below.next_row + 1) / 2 + 1
    and (below.next_row <= below.window.first_row() or not @is_awaited_by(below.next_row - 1))
}

// Whether this row of the level below is predicted from a row that's still to be rebuilt.
fn Band.is_awaited_by(self, row: Size) -> Bool {
  @next_row <= min((row + 1) / 2, @window.last_row())
}

pub fn Descent.new(sheet: Extent, paper: Color, zoom: Size, window: Rect) -> Descent {
  proved require zoom <= sheet.top_level() and sheet.at_level(zoom).whole().contains(window)
  claim every file: Stored {
    if file.header.extent == sheet and file.header.classifier.paper == paper { result.shows(file) }
  }

  claim every level: Size, row: Size { not result.has_passed(level, row) }
  claim result.sheet == sheet and result.paper == paper
  claim result.zoom == zoom and result.window == window and result.next_row() == window.first_row()
  claim never panics

  var bands = List<Band>(), needed = window
  levels = sheet.levels()
  for level in zoom..levels.size {
    invariant bands.size == level - zoom
    invariant if level == zoom {
      needed == window
    } else {
      bands[0].window == window and bands[bands.size - 1].window == needed
    }

    invariant every i, band in bands {
      band.extent == sheet.at_level(zoom + i)
        and band.is_sound()
        and band.next_row == band.window.first_row()
    }

    invariant if window == sheet.at_level(zoom).whole() {
      every band in bands { band.window == band.extent.whole() }
    }

    extent = levels[level]
    if level > zoom { needed = needed.sources(extent) }
    bands.push(Band { extent, window: needed, next_row: needed.first_row(), strips: [[], []] })
  }

  Descent { sheet, paper, zoom, window, bands }
}

// The first row of the window's own tiles that hasn't been rebuilt.
pub fn Descent.next_row(self) -> Size { @bands[0].next_row }

// Whether it has come past this row of a level's tiles.
pub spec fn Descent.has_passed(self, level: Int, row: Int) -> Bool {
  @bands.get(level - @zoom) is some(band) and band.window.first_row() <= row < band.next_row
}

pub spec fn Descent.follows(self, before: Descent, strip: Strip) -> Bool {
  @has_view_of(before) and every level: Size, row: Size {
    @has_passed(level, row)
      == (before.has_passed(level, row) or (level == strip.level and row == strip.row))
  }
}

pub fn Descent.is_done(self) -> Bool { @next_row() > @window.last_row() }

fn Band.next_strip(self, level: Size) -> Strip {
  Strip { level, row: @next_row, first_column: @window.first_column(), columns: @window.columns() }
}

// Whether a strip is its level's next, has what it needs above, and is needed below.
pub spec fn Descent.is_due(self, strip: Strip) -> Bool {
  band = strip.level - @zoom
  0 <= band < @bands.size
    and strip == @bands[band].next_strip(strip.level)
    and (band + 1 == @bands.size or not @bands[band + 1].is_awaited_by(strip.row))
    and if band == 0 {
      not @is_done()
    } else {
      @bands[band].is_awaited_by(@bands[band - 1].next_row)
    }
}

// Returns the strip to rebuild now. Each comes just before the first one that needs it.
pub fn Descent.next_strip(self) -> Strip {
  require not @is_done()
  claim @is_due(result) and result.is_in(@sheet) and not @has_passed(result.level, result.row)
  claim if @window == @sheet.at_level(@zoom).whole() { result.spans(@sheet) }
  claim never panics

  var band: Size = 0
  while band + 1 < @bands.size and @bands[band + 1].is_awaited_by(@bands[band].next_row) {
    band += 1
  }

  @bands[band].next_strip(@zoom + band)
}

// Rebuilds the next strip, on all cores. `correct` is given each tile's position in the strip and
// its prediction, and what it returns is collected in order.
pub inline fn Descent.rebuild<R: Owned>(
  edit self,
  strip: Strip,
  correct: pure fn(Int, edit Tile) -> R,
) -> List<R> {
  proved require @is_due(strip)
  claim result.size == strip.columns and @tiles(strip).size == strip.columns
  claim every file: Stored {
    if (old self).shows(file) and (old self).is_strip_of(file, strip, @tiles(strip)) {
      @shows(file)
    }
  }

  claim @follows(old self, strip)
  claim @next_row() == (old self).next_row() + Int(strip.level == @zoom)

  band = strip.level - @zoom
  var tiles = replace(edit @bands[band].strips[strip.row % 2], [])
  tiles.grow_to(strip.columns, Tile {})
  prove every file: Stored {
    if (old self).shows(file) { is_predicted_by(file, strip.level, @bands, band, @paper) }
  }

  results = parallel.map_parts(
    edit tiles,
    List.filled_by(tiles.size + 1, i => i),
    (i, edit one) => {
      predict(@bands, band, @paper, strip.first_column + i, edit one[0])
      correct(i, edit one[0])
    },
  )

  @bands[band].strips[strip.row % 2] = tiles
  @bands[band].next_row += 1
  prove every file: Stored {
    if (old self).shows(file) and (old self).is_strip_of(file, strip, @tiles(strip)) {
      @bands[band].shows(file, strip.level)
    }
  } by {
    prove (old @bands)[band].shows(file, strip.level)
  }

  results
}

// Whether a tile in a band's next row is in its window, and the band above holds what it needs.
spec fn can_predict(bands: [Band], band: Int, column: Int) -> Bool {
  below = bands.get(band) else return false
  window = below.window
  below.extent.whole().contains(window)
    and window.first_column() <= column < window.first_column() + window.columns()
    and window.first_row() <= below.next_row <= window.last_row()
    and if bands.get(band + 1) is some(above) {
      above.is_sound()
        and above.extent == below.extent.halved()
        and above.can_serve(below)
        and not above.is_awaited_by(below.next_row)
    }
}

// Predicts a tile in a band's next row.
fn predict(bands: [Band], band: Int, paper: Color, column: Size, edit predicted: Tile) {
  proved require can_predict(bands, band, column)
  claim every file: Stored, level: Size {
    if is_predicted_by(file, level, bands, band, paper) {
      whole.predicts(file, bands[band].spot(level, column, bands[band].next_row), predicted)
    }
  }

  claim never panics

  row = bands[band].next_row
  place = bands[band].extent.tile(column, row)
  (predicted.width, predicted.height) = (place.width, place.height)
  above = bands.get(band + 1) else return predicted.fill(paper)
  for channel, patch in above.patches(column * half_side, row * half_side) {
    resample.enlarge(patch, edit predicted.planes[channel])
    prove every file: Stored, level: Size {
      if is_predicted_by(file, level, bands, band, paper) {
        whole.predicts_plane(
          file,
          bands[band].spot(level, column, row),
          channel,
          predicted.planes[channel],
        )
      }
    } by {
      patch_predicts(
        file,
        bands[band].spot(level, column, row),
        above,
        channel,
        patch,
        predicted.planes[channel],
      )
    }
  }
}

spec fn Band.nearest_y(self, y: Int) -> Int { y.clamp(@window.y, @window.bottom() - 1) }

// Returns the 32 by 32 pixels at (left, top) and their border, which comes from up to three other
// tiles. The window's edge repeats outward, which is right wherever that's the picture's edge too.
fn Band.patches(self, left: Int, top: Int) -> [Patch; channels] {
  proved require @is_sound() and 0 <= top < geometry.max_side
  proved require left % half_side == 0 and @window.x - half_side < left < @window.right()
  proved require @holds(@nearest_y(top - 1) / tile_side)
  proved require @holds(@nearest_y(top + half_side) / tile_side)
  claim every channel in 0..channels, line in 0..patch_side {
    @has_line(result[channel][line], left, top + line - 1, channel)
  }

  claim never panics

  width = min(half_side, @window.right() - left)
  (before, after) = (max(left - 1, @window.x), min(left + width, @window.right() - 1))
  origin = @window.first_column()
  var patches: [Patch; channels] = [[[0; patch_side]; patch_side]; channels]
  for line in 0..patch_side {
    y = (top + line - 1).clamp(@window.y, @window.bottom() - 1)
    tiles = @strips[y / tile_side % 2]
    start = y % tile_side * tile_side
    for channel in 0..channels {
      invariant every other in 0..channels, earlier in 0..patch_side {
        if earlier < line or (earlier == line and other < channel) {
          @has_line(patches[other][earlier], left, top + earlier - 1, other)
        }
      }

      edit out = patches[channel][line]
      middle = tiles[left / tile_side - origin].planes[channel]
      out[1..1 + half_side].copy_from(middle[start + left % tile_side..][..half_side])
      out[0] = tiles[before / tile_side - origin].planes[channel][start + before % tile_side]
      out[1 + width] = tiles[after / tile_side - origin].planes[channel][start + after % tile_side]
      prove @has_line(out, left, top + line - 1, channel)
    }
  }

  patches
}

// Replaces `rgb` with the window's pixels in the last of its own strips to be rebuilt.
pub fn Descent.read_pixels(self, edit rgb: List<u8>) {
  require @next_row() > @window.first_row()
  claim rgb.size == @window.part_in(@next_row() - 1).height * @window.width * channels
  claim every file: Stored {
    if @shows(file) {
      whole.has_area(file, @zoom, @window.part_in(@next_row() - 1), rgb)
    }
  }

  claim never panics

  row = @next_row() - 1
  (part, tiles) = (@window.part_in(row), @bands[0].strips[row % 2][..])
  line_size = part.width * channels
  rgb.grow_to(part.height * line_size, 0)
  rgb.truncate(part.height * line_size)
  parallel.each_index(part.height, y => {
    read_line(tiles, part.x % tile_side, part.y % tile_side + y, edit rgb.chunk(y, line_size))
  })

  prove every y in 0..part.height {
    is_line(
      tiles,
      part.x % tile_side,
      part.y % tile_side + y,
      rgb[y * line_size..(y + 1) * line_size],
    )
  }

  prove every file: Stored {
    if @shows(file) { whole.has_area(file, @zoom, part, rgb) }
  } by {
    lines_are_area(file, @zoom, @bands[0], rgb)
  }
}

// Fills `line` with the pixels of a row of tiles, starting at (left, y) in the first.
fn read_line(tiles: [Tile], left: Int, y: Int, edit line: [u8]) {
  require 0 <= left < tile_side, 0 <= y < tile_side
  proved require left * channels + line.size <= tiles.size * tile_side * channels
  claim is_line(tiles, left, y, line)
  claim never panics

  var at = 0, skipped = left * channels
  for done, pixels in tiles {
    invariant skipped == if done == 0 { left * channels } else { 0 }
    invariant at == ((done * tile_side - left) * channels).clamp(0, line.size)
    invariant every earlier in 0..at {
      line[earlier] == sample_in(tiles, left + earlier / channels, y, earlier % channels)
    }

    size = min(tile_side * channels - skipped, line.size - at)
    line[at..at + size].copy_from(pixels.row(y)[skipped..skipped + size])
    (at, skipped) = (at + size, 0)
  }
}
