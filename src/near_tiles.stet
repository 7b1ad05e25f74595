// Which tiles have a pixel that's near solid plant. A tile has just one limit, so that's all that
// packing needs to know of the fringe.
import io
import ./classes { Classifier }
import ./fringe { Sweep }
import ./geometry { Extent, tile_side }
import ./ppm { Scan }

// A flag for each tile of a level. It's held by columns, since there can be millions of rows.
type Grid { columns: List<List<Bool>> }

pub type NearTiles { levels: List<Grid> }

// Reads the scan if there's a fringe, and passes each strip to `inspect`.
pub fn NearTiles.find(
  scan: Scan,
  classifier: Classifier,
  inspect: fn(Int, [u8]) fails io.Error,
) -> NearTiles {
  if classifier.fringe == 0 { return NearTiles { levels: [] } }

  var levels: List<Grid> = [at_full_zoom(scan, classifier, inspect)]
  for below, extent in scan.raster.extent.levels()[1..] {
    levels.push(levels[below].halved(extent))
  }

  NearTiles { levels }
}

pub fn NearTiles.has(self, level: Int, column: Int, row: Int) -> Bool {
  @levels.get(level) is some(grid) and grid.has(column, row)
}

fn at_full_zoom(scan: Scan, classifier: Classifier, inspect: fn(Int, [u8]) fails io.Error) -> Grid {
  extent = scan.raster.extent
  var sweep = Sweep.new(classifier, extent)
  var grid = Grid { columns: List.filled(extent.columns(), List.filled(extent.rows(), false)) }
  for y in 0..extent.height { grid.add(y / tile_side, sweep.row(scan, y, inspect)) }
  grid
}

// Marks the tiles of a row that have any of this line's pixels.
fn Grid.add(edit self, row: Size, line: [Bool]) {
  for column in 0..@columns.size {
    part = line[column * tile_side..min((column + 1) * tile_side, line.size)]
    if not @columns[column][row] and part.has(true) { @columns[column][row] = true }
  }
}

fn Grid.has(self, column: Int, row: Int) -> Bool {
  @columns.get(column) is some(flags) and flags.get(row) == true
}

// Returns the grid of the level above, each of whose tiles is made from four of these.
fn Grid.halved(self, above: Extent) -> Grid {
  columns = List.filled_by(above.columns(), x => List.filled_by(above.rows(), y => {
    @has(2 * x, 2 * y)
      or @has(2 * x + 1, 2 * y)
      or @has(2 * x, 2 * y + 1)
      or @has(2 * x + 1, 2 * y + 1)
  }))

  Grid { columns }
}
