// What a Sweep knows of a scan partway down it.
part of fringe

// Whether this is the open scan, classed in this way.
pub spec fn is_specimen_of(specimen: Specimen, scan: Scan, classifier: Classifier) -> Bool {
  identical(specimen.classifier, classifier)
    and specimen.raster == scan.raster
    and io.holds(scan.file.name, specimen.bytes)
}

// Whether a column is within the distance of a square that ends in the row `bottom`.
spec fn is_beside(specimen: Specimen, x: Int, bottom: Int) -> Bool {
  opaque

  distance = specimen.classifier.fringe
  any right in x - distance..=x + distance + 2 { specimen.has_square(right, bottom) }
}

// Whether a square that ends in one of the first `rows` rows reaches this far down a column.
spec fn is_reached(specimen: Specimen, x: Int, y: Int, rows: Int) -> Bool {
  opaque

  any bottom in max(y - specimen.classifier.fringe, 0)..rows { is_beside(specimen, x, bottom) }
}

spec fn are_plants(specimen: Specimen, y: Int, row: [Bool]) -> Bool {
  opaque

  row.size == specimen.raster.extent.width
    and every x, flag in row { flag == specimen.is_plant(x, y) }
}

spec fn are_beside(specimen: Specimen, bottom: Int, row: [Bool]) -> Bool {
  opaque

  every x, flag in row { flag == is_beside(specimen, x, bottom) }
}

spec fn is_reach(specimen: Specimen, rows: Int, reach: [u32]) -> Bool {
  opaque

  every x in 0..reach.size, y: Size { (y < reach[x]) == is_reached(specimen, x, y, rows) }
}

// Whether all that it holds is true of this scan.
pub spec fn Sweep.shows(self, specimen: Specimen) -> Bool {
  is_reach(specimen, @rows_seen, @reach)
    and are_plants(specimen, @rows_read - 2, @last_plants[0])
    and are_plants(specimen, @rows_read - 1, @last_plants[1])
    and every y in @rows_seen..@rows_read { are_beside(specimen, y, @near_columns[y % tile_side]) }
}

spec fn is_strip_of(
  specimen: Specimen,
  classifier: Classifier,
  part: geometry.Rect,
  rgb: [u8],
) -> Bool {
  identical(specimen.classifier, classifier)
    and part.width == specimen.raster.extent.width
    and part.bottom() <= specimen.raster.extent.height
    and specimen.raster.has_strip(specimen.bytes, part.y / tile_side, rgb)
}

// Whether this scan has its size and its classes.
pub spec fn Sweep.is_about(self, specimen: Specimen) -> Bool {
  identical(specimen.classifier, @classifier) and specimen.raster.extent == @extent
}

// Whether it shows this scan, whose next strip is `rgb`.
pub spec fn Sweep.comes_to(self, specimen: Specimen, rgb: [u8]) -> Bool {
  @shows(specimen)
    and @is_about(specimen)
    and specimen.raster.has_strip(specimen.bytes, @rows_read / tile_side, rgb)
}

spec fn is_thick(upper: [Bool], middle: [Bool], lower: [Bool], x: Int) -> Bool {
  upper.get(x) == true and middle.get(x) == true and lower.get(x) == true
}

spec fn ends_square(upper: [Bool], middle: [Bool], lower: [Bool], right: Int) -> Bool {
  opaque

  is_thick(upper, middle, lower, right - 2)
    and is_thick(upper, middle, lower, right - 1)
    and is_thick(upper, middle, lower, right)
}

// Once the rows far enough below a pixel have been seen, being reached is being near.
proof fn reached_is_near(specimen: Specimen, x: Int, y: Int, rows: Int) {
  spec distance = specimen.classifier.fringe

  require distance > 0, rows == min(y + distance + 3, specimen.raster.extent.height)

  claim is_reached(specimen, x, y, rows) == specimen.is_near(x, y)

  // Each holds just if a square ends in this box.
  prove every right in x - distance..=x + distance + 2, bottom in y - distance..=y + distance + 2 {
    if specimen.has_square(right, bottom) {
      is_reached(specimen, x, y, rows) and specimen.is_near(x, y)
    }
  } by {
    // The square reaches down this column.
    prove specimen.is_plant(right, bottom) and is_beside(specimen, x, bottom)

    // Its nearest pixel is solid, and within the distance.
    prove specimen.is_solid(x.clamp(right - 2, right), y.clamp(bottom - 2, bottom))
  }
}
