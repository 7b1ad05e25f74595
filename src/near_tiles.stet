// Which tiles have a pixel that's near solid plant. A tile has just one limit, so that's all that
// packing needs to know of the fringe.
import io
import ./classes { Classifier }
import ./fringe { Sweep, is_specimen_of }
import ./geometry { Extent, tile_side, zoomed_out }
import ./ppm { Scan }
import ./proofs/solid { Specimen }

// A flag for each tile of a level. It's held by columns, since there can be millions of rows.
type Grid { columns: List<List<Bool>> }

// It has none if there's no fringe.
pub type NearTiles { levels: List<Grid>? }

// Whether it has the tile that each near pixel of the scan's first `rows` rows is averaged into.
spec fn Grid.covers(self, specimen: Specimen, level: Int, rows: Size) -> Bool {
  opaque

  every y in 0..rows, x in 0..specimen.raster.extent.width {
    if specimen.is_near(x, y) {
      @has(zoomed_out(x, level) / tile_side, zoomed_out(y, level) / tile_side)
    }
  }
}

pub spec fn NearTiles.covers(self, specimen: Specimen) -> Bool {
  opaque

  every level: Size, x: Size, y: Size {
    if level <= specimen.raster.extent.top_level() and specimen.is_near_at(level, x, y) {
      @has(level, x / tile_side, y / tile_side)
    }
  }
}

// Reads the scan if there's a fringe, and passes each strip to `inspect`.
pub fn NearTiles.find(
  scan: Scan,
  classifier: Classifier,
  inspect: fn(Int, [u8]) fails io.Error,
) -> NearTiles {
  claim every specimen: Specimen {
    if succeeds and is_specimen_of(specimen, scan, classifier) { result.covers(specimen) }
  }

  first = at_full_zoom(scan, classifier, inspect) else return NearTiles { levels: none }
  var levels: List<Grid> = [first]
  for below, extent in scan.raster.extent.levels()[1..] {
    invariant levels.size == below + 1
    invariant every level in 0..levels.size, specimen: Specimen {
      if is_specimen_of(specimen, scan, classifier) {
        levels[level].covers(specimen, level, scan.raster.extent.height)
      }
    }

    levels.push(levels[below].halved(extent))
  }

  NearTiles { levels }
}

pub fn NearTiles.has(self, level: Int, column: Int, row: Int) -> Bool {
  @levels is some(levels) and levels.get(level) is some(grid) and grid.has(column, row)
}

fn at_full_zoom(
  scan: Scan,
  classifier: Classifier,
  inspect: fn(Int, [u8]) fails io.Error,
) -> Grid? {
  extent = scan.raster.extent
  var sweep = try Sweep.start(classifier, extent), rgb = List<u8>()
  var grid = Grid { columns: List.filled(extent.columns(), List.filled(extent.rows(), false)) }
  for y in 0..extent.height {
    invariant sweep.rows_returned == y
    invariant every specimen: Specimen {
      if is_specimen_of(specimen, scan, classifier) {
        sweep.shows(specimen) and grid.covers(specimen, 0, y)
      }
    }

    while sweep.wanted_strip() is some(strip) {
      invariant every specimen: Specimen {
        if is_specimen_of(specimen, scan, classifier) { sweep.shows(specimen) }
      }

      scan.raster.read_strip(scan.file, strip, edit rgb)
      inspect(strip, rgb)
      sweep.add_strip(rgb)
    }

    grid.add(y / tile_side, sweep.next_row())
  }

  grid
}

// Marks the tiles of a row that have any of this line's pixels.
fn Grid.add(edit self, row: Size, line: [Bool]) {
  proved require @columns.size == line.size.ceil_div(tile_side)
  claim @columns.size == old @columns.size
  claim every x, flag in line {
    if flag { @has(x / tile_side, row) }
  }

  claim every x: Size, y: Size {
    if (old self).has(x, y) { @has(x, y) }
  }

  for column in 0..@columns.size {
    part = line[column * tile_side..min((column + 1) * tile_side, line.size)]
    if not @columns[column][row] and part.has(true) { @columns[column][row] = true }
  }
}

fn Grid.has(self, column: Int, row: Int) -> Bool {
  @columns.get(column) is some(flags) and flags.get(row) == true
}

// Returns the grid of the level above, each of whose tiles is made from four of these.
fn Grid.halved(self, above: Extent) -> Grid {
  claim every specimen: Specimen, level: Size {
    extent = specimen.raster.extent
    if above == extent.at_level(level + 1) and @covers(specimen, level, extent.height) {
      result.covers(specimen, level + 1, extent.height)
    }
  } by {
    geometry.zooming_out_stays_inside(specimen.raster.extent, level + 1)
  }

  columns = List.filled_by(above.columns(), x => List.filled_by(above.rows(), y => {
    @has(2 * x, 2 * y)
      or @has(2 * x + 1, 2 * y)
      or @has(2 * x, 2 * y + 1)
      or @has(2 * x + 1, 2 * y + 1)
  }))

  Grid { columns }
}
