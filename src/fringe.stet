// Finds the pixels that are near solid plant, which is where paper becomes fringe.
import io
import parallel
import ./classes { Classifier, Fringe }
import ./geometry { Extent, tile_side }
import ./ppm { Scan }
import ./proofs/solid { Specimen }
import ./tile { channels }

part proofs/fringe

// A flag for each pixel in one of the scan's rows.
pub type Row = List<Bool>

// Goes down a scan a row at a time. Before each `next_row`, pass `add_strip` any strips that
// `wanted_strip` asks for. It has to look as far ahead as the fringe is wide, but keeps only a
// number for each column, so a wider fringe takes no more memory.
pub type Sweep {
  pub readonly classifier: Classifier,
  pub readonly extent: Extent,
  pub readonly rows_returned: Size = 0,
  rows_seen: Size = 0,
  pub readonly rows_read: Size = 0,
  // For each column, the first row that's beyond the squares in the rows seen.
  reach: List<u32>,
  // For each row of the last strip read, the columns that are near a square that ends in that row.
  near_columns: List<Row> = [],
  // The plant's pixels in the last two rows read.
  last_plants: List<Row>,
}
  claim @classifier.fringe > 0
  claim @rows_seen <= @rows_read <= @extent.height
  claim @rows_seen <= @rows_returned + @classifier.fringe + 2
  claim @rows_read % tile_side == 0 or @rows_read == @extent.height
  claim every y in @rows_seen..@rows_read { y % tile_side < @near_columns.size }
  claim @reach.size == @extent.width and every row in @near_columns { row.size == @extent.width }
  claim @last_plants.size == 2 and every row in @last_plants { row.size == @extent.width }
  claim every method {
    identical(@classifier, old @classifier) and @extent == old @extent
  }

// Returns none if there's no fringe.
pub fn Sweep.start(classifier: Classifier, extent: Extent) -> Sweep? {
  claim (result is none) == (classifier.fringe == 0)
  claim if result is some(sweep) {
    identical(sweep.classifier, classifier) and sweep.extent == extent and sweep.rows_returned == 0
  }

  claim every specimen: Specimen {
    if result is some(sweep) and specimen.raster.extent == extent { sweep.shows(specimen) }
  }

  if not classifier.has_fringe() { return none }
  last_plants = List.filled(2, List.filled(extent.width, false))
  Sweep { classifier, extent, reach: List.filled(extent.width, u32(0)), last_plants }
}

// How many of the scan's rows the next row depends on. A square's top row is two above the one that
// it ends in.
fn Sweep.rows_needed(self) -> Int { min(@rows_returned + @classifier.fringe + 3, @extent.height) }

pub fn Sweep.wanted_strip(self) -> Size? {
  if @rows_read < @rows_needed() { @rows_read / tile_side } else { none }
}

// Returns which of the next row's pixels are near solid plant.
pub fn Sweep.next_row(edit self) -> Row {
  proved require @rows_returned < @extent.height and @wanted_strip() is none
  claim result.size == @extent.width and @rows_returned == old @rows_returned + 1
  claim every specimen: Specimen {
    if (old self).is_about(specimen) and (old self).shows(specimen) {
      @shows(specimen)
        and every x, flag in result { flag == specimen.is_near(x, old @rows_returned) }
    }
  }

  (y, needed) = (@rows_returned, @rows_needed())
  @rows_returned += 1
  @see_rows(needed)
  prove every x in 0..@extent.width, specimen: Specimen {
    if @is_about(specimen) and @shows(specimen) { (y < @reach[x]) == specimen.is_near(x, y) }
  } by {
    reached_is_near(specimen, x, y, @rows_seen)
  }

  reached(@reach, u32(y))
}

// Takes the pixels of the strip that it wants.
pub fn Sweep.add_strip(edit self, rgb: [u8]) {
  proved require @wanted_strip() is not none
  proved require rgb.size == min(tile_side, @extent.height - @rows_read) * @extent.width * channels
  claim @rows_returned == old @rows_returned and old @rows_read < @rows_read
  claim every specimen: Specimen {
    if (old self).comes_to(specimen, rgb) { @shows(specimen) }
  }

  claim never panics

  @see_rows(@rows_read)  // The last strip's rows are about to be dropped.
  part = @extent.whole().part_in(@rows_read / tile_side)
  var plants = copy @last_plants
  plants.append(plants_in_strip(rgb, part, @classifier))
  @near_columns = parallel.filled_by(part.height, y => {
    columns_near_squares(plants[y], plants[y + 1], plants[y + 2], @classifier.fringe)
  })

  @last_plants = plants.split_off(part.height)
  @rows_read += part.height
}

fn plants_in_strip(rgb: [u8], part: geometry.Rect, classifier: Classifier) -> List<Row> {
  require rgb.size == part.height * part.width * channels
  proved require part.y % tile_side == 0 and part.height <= tile_side
  claim result.size == part.height and every row in result { row.size == part.width }
  claim every y in 0..part.height, specimen: Specimen {
    if is_strip_of(specimen, classifier, part, rgb) { are_plants(specimen, part.y + y, result[y]) }
  }

  claim never panics

  parallel.filled_by(part.height, y => {
    line = rgb.chunk(y, part.width * channels)
    row = classifier.plants_in_row(line, part.y + y)
    prove every specimen: Specimen {
      if is_strip_of(specimen, classifier, part, rgb) { are_plants(specimen, part.y + y, row) }
    }

    row
  })
}

// Returns the columns within `distance` of a square of plant in these three rows.
fn columns_near_squares(upper: [Bool], middle: [Bool], lower: [Bool], distance: Fringe) -> Row {
  require upper.size == middle.size == lower.size
  claim result.size == upper.size
  claim every specimen: Specimen, y: Size {
    if specimen.classifier.fringe == distance
        and are_plants(specimen, y - 2, upper)
        and are_plants(specimen, y - 1, middle)
        and are_plants(specimen, y, lower) {
      are_beside(specimen, y, result)
    }
  } by {
    prove every right: Int {
      ends_square(upper, middle, lower, right) == specimen.has_square(right, y)
    }
  }

  claim never panics

  // No column is filled twice, so the distance doesn't add to the time.
  var near = List.filled(upper.size, false), run = 0, filled = 0
  for x in 0..upper.size {
    invariant near.size == upper.size
      and 0 <= run <= x
      and 0 <= filled <= min(x + distance, near.size)
    invariant (run >= 1) == is_thick(upper, middle, lower, x - 1)
    invariant (run >= 2) == (run >= 1 and is_thick(upper, middle, lower, x - 2))
    invariant every column in max(x - 2 - distance, 0)..filled { near[column] }
    invariant every column, flag in near {
      flag == any right in column - distance..min(column + distance + 3, x) {
        ends_square(upper, middle, lower, right)
      }
    }

    run = if upper[x] and middle[x] and lower[x] { run + 1 } else { 0 }
    if run >= 3 {
      end = min(x + distance + 1, near.size)
      near[max(x - 2 - distance, filled)..end].fill(true)
      filled = end
    }
  }

  near
}

// Extends the reach by the squares that end in the scan's first `count` rows.
fn Sweep.see_rows(edit self, count: Int) {
  proved require @rows_seen <= count <= min(@rows_read, @rows_returned + @classifier.fringe + 2)
  claim @rows_returned == old @rows_returned and @rows_read == old @rows_read
  claim @rows_seen == count
  claim every specimen: Specimen {
    if specimen.classifier.fringe == @classifier.fringe and (old self).shows(specimen) {
      @shows(specimen)
    }
  }

  claim never panics

  while @rows_seen < count {
    end = u32(@rows_seen + @classifier.fringe + 1)
    extend_reach(@near_columns[@rows_seen % tile_side], end, edit @reach)
    @rows_seen += 1
  }
}

simd fn extend_reach(columns: [Bool], end: u32, edit reach: [u32]) {
  require columns.size == reach.size
  claim every x in 0..reach.size {
    reach[x] == if columns[x] { end } else { (old reach)[x] }
  }

  for x in 0..reach.size {
    reach[x] = if columns[x] { end } else { reach[x] }
  }
}

simd fn reached(reach: [u32], y: u32) -> Row { reach.map(end => y < end) }
