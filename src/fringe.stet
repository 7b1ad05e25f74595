// Finds the pixels that are near solid plant, which is where paper becomes fringe.
import parallel
import ./classes { Classifier }
import ./geometry { Extent, tile_side }
import ./ppm { Scan }
import ./tile { channels }

// A flag for each pixel in one of the scan's rows.
type Row = List<Bool>

// Goes down a scan a strip at a time. It has to read as far ahead as the fringe is wide, but keeps
// only a number for each column, so a wider fringe takes no more memory.
pub type Sweep {
  pub readonly classifier: Classifier,
  pub readonly extent: Extent,
  rows_seen: Size,
  // For each column, the first row that the squares seen so far don't reach.
  reach: List<u32>,
  // For each row of the last strip read, the columns that are near a square that ends in that row.
  near_columns: List<Row>,
  // The plant's pixels in that strip's last two rows.
  last_plants: List<Row>,
}

pub fn Sweep.new(classifier: Classifier, extent: Extent) -> Sweep {
  Sweep {
    classifier,
    extent,
    rows_seen: 0,
    reach: List.filled(extent.width, u32(0)),
    near_columns: [],
    last_plants: List.filled(2, List.filled(extent.width, false)),
  }
}

// Returns which of a row's pixels are near solid plant. Ask for the rows in order. Each strip that
// it reads is passed to `inspect`.
pub fn Sweep.row<E>(edit self, scan: Scan, y: Size, inspect: fn(Int, [u8]) fails E) -> Row {
  if @classifier.fringe == 0 { return List.filled(@extent.width, false) }

  // A square's top row is two above the one that it ends in.
  while @rows_seen <= min(y + @classifier.fringe + 2, @extent.height - 1) {
    if @rows_seen % tile_side == 0 {
      var rgb = List<u8>()
      scan.raster.read_strip(scan.file, @rows_seen / tile_side, edit rgb)
      inspect(@rows_seen / tile_side, rgb)
      @add_strip(rgb)
    }

    end = u32(@rows_seen + @classifier.fringe + 1)
    extend_reach(@near_columns[@rows_seen % tile_side], end, edit @reach)
    @rows_seen += 1
  }

  reached(@reach, u32(y))
}

fn Sweep.add_strip(edit self, rgb: [u8]) {
  part = @extent.whole().part_in(@rows_seen / tile_side)
  var plants = replace(edit @last_plants, [])
  plants.append(parallel.filled_by(part.height, y => {
    @classifier.plants_in_row(rgb.chunk(y, part.width * channels), part.y + y)
  }))

  @near_columns = parallel.filled_by(part.height, y => {
    columns_near_squares(plants[y], plants[y + 1], plants[y + 2], @classifier.fringe)
  })

  @last_plants = plants.split_off(part.height)
}

// Returns the columns within `distance` of a square of plant in these three rows.
fn columns_near_squares(
  upper: [Bool],
  middle: [Bool],
  lower: [Bool],
  distance: classes.Fringe,
) -> Row {
  require upper.size == middle.size == lower.size

  var near = List.filled(upper.size, false), run = 0, filled = 0
  for x in 0..upper.size {
    run = if upper[x] and middle[x] and lower[x] { run + 1 } else { 0 }
    if run >= 3 {
      end = min(x + distance + 1, near.size)
      near[max(x - 2 - distance, filled)..end].fill(true)
      filled = end
    }
  }

  near
}

simd fn extend_reach(columns: [Bool], end: u32, edit reach: [u32]) {
  require columns.size == reach.size

  for x in 0..reach.size {
    reach[x] = if columns[x] { end } else { reach[x] }
  }
}

simd fn reached(reach: [u32], y: u32) -> Row { reach.map(end => y < end) }
