// Rebuilds a window from the top of the pyramid down, a strip of tiles at a time. Each level keeps
// only its last two strips, and only the columns that the window depends on.
//
// Packing and extracting both walk the pyramid through a Descent, and differ only in how they
// correct each prediction. So the packer predicts from exactly the pixels that a reader will have.
import parallel
import ./geometry { Extent, Rect, tile_side }
import ./resample { Patch, half_side, patch_side }
import ./tile { Color, Tile, channels }

// One row of a level's tiles, or the part of it that's needed.
pub data Strip { level: Size, row: Size, first_column: Size, columns: Size }

// The part of one level that's needed, with row r of its tiles in `strips[r % 2]`. Pixels outside
// `window` aren't to be relied on, since what they're predicted from may not have been read.
type Band { extent: Extent, window: Rect, strips: [List<Tile>; 2] }

// `bands` starts at the level `zoom`, and ends at the top, which is predicted as plain paper.
pub type Descent { zoom: Size, paper: Color, bands: List<Band> }

pub fn Descent.new(sheet: Extent, paper: Color, zoom: Size, window: Rect) -> Descent {
  require sheet.levels()[zoom].whole().contains(window)

  var bands = List<Band>(), needed = window
  for extent in sheet.levels()[zoom..] {
    if not bands.is_empty() { needed = needed.sources(extent) }
    strip = List.filled(needed.columns(), Tile {})
    bands.push(Band { extent, window: needed, strips: [strip, strip] })
  }

  Descent { zoom, paper, bands }
}

// Returns the strips in the order to rebuild them: each just before the first one that needs it.
pub fn Descent.plan(self) -> List<Strip> {
  var plan = List<Strip>(), next_rows = @bands.map(band => band.window.first_row())
  @plan_through(0, @bands[0].window.last_row(), edit next_rows, edit plan)
  plan
}

fn Descent.plan_through(
  self,
  band: Size,
  last: Size,
  edit next_rows: [Size],
  edit plan: List<Strip>,
) {
  window = @bands[band].window
  for row in next_rows[band]..=min(last, window.last_row()) {
    if band + 1 < @bands.size {
      @plan_through(band + 1, (row + 1) / 2, edit next_rows, edit plan)
    }

    (first_column, columns) = (window.first_column(), window.columns())
    plan.push(Strip { level: @zoom + band, row, first_column, columns })
    next_rows[band] = row + 1
  }
}

// Rebuilds the plan's next strip, on all cores. `correct` is given each tile's position in the
// strip and its prediction, and what it returns is collected in order.
pub inline fn Descent.rebuild<R: Owned, E>(
  edit self,
  strip: Strip,
  correct: pure fn(Int, edit Tile) -> R fails E,
) -> List<R> {
  band = strip.level - @zoom
  var tiles = replace(edit @bands[band].strips[strip.row % 2], [])
  results = parallel.map_parts(
    edit tiles,
    List.filled_by(tiles.size + 1, i => i),
    (i, edit one) => {
      @predict(band, strip.first_column + i, strip.row, edit one[0])
      correct(i, edit one[0])
    },
  )

  @bands[band].strips[strip.row % 2] = tiles
  results
}

fn Descent.predict(self, band: Int, column: Int, row: Int, edit predicted: Tile) {
  place = @bands[band].extent.tile(column, row)
  (predicted.width, predicted.height) = (place.width, place.height)
  above = @bands.get(band + 1) else return predicted.fill(@paper)
  for channel, patch in above.patches(column * half_side, row * half_side) {
    resample.enlarge(patch, edit predicted.planes[channel])
  }
}

// Returns the 32 by 32 pixels at (left, top) and their border, which comes from up to three other
// tiles. The window's edge repeats outward, which is right wherever that's the picture's edge too.
fn Band.patches(self, left: Int, top: Int) -> [Patch; channels] {
  width = min(half_side, @window.right() - left)
  (before, after) = (max(left - 1, @window.x), min(left + width, @window.right() - 1))
  origin = @window.first_column()
  var patches: [Patch; channels] = [[[0; patch_side]; patch_side]; channels]
  for line in 0..patch_side {
    y = (top + line - 1).clamp(@window.y, @window.bottom() - 1)
    tiles = @strips[y / tile_side % 2]
    start = y % tile_side * tile_side
    for channel in 0..channels {
      edit out = patches[channel][line]
      middle = tiles[left / tile_side - origin].planes[channel]
      out[1..1 + half_side].copy_from(middle[start + left % tile_side..][..half_side])
      out[0] = tiles[before / tile_side - origin].planes[channel][start + before % tile_side]
      out[1 + width] = tiles[after / tile_side - origin].planes[channel][start + after % tile_side]
    }
  }

  patches
}

// Replaces `rgb` with the window's pixels in a strip of the level `zoom` that was just rebuilt.
pub fn Descent.read_pixels(self, strip: Strip, edit rgb: List<u8>) {
  require strip.level == @zoom

  window = @bands[0].window
  tiles = @bands[0].strips[strip.row % 2]
  top = strip.row * tile_side
  (first, end) = (max(window.y - top, 0), min(window.bottom() - top, tile_side))
  row_size = window.width * channels
  rgb.grow_to((end - first) * row_size, 0)
  rgb.truncate((end - first) * row_size)
  rgb.parallel_chunks(row_size, (start, edit row) => {
    var at = 0, skipped = window.x % tile_side * channels
    for pixels in tiles {
      size = min(tile_side * channels - skipped, row.size - at)
      row[at..at + size].copy_from(pixels.row(first + start / row_size)[skipped..skipped + size])
      (at, skipped) = (at + size, 0)
    }
  })
}
