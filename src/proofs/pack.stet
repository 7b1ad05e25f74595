// What it means for a sheet's file to be a good copy of a scan.
part of pack

// Whether a pixel of the whole sheet is within its limits of the color that it should be.
spec fn is_close(file: Stored, level: Size, x: Size, y: Size, color: Color) -> Bool {
  class = file.header.classifier.class_at(level, color, x, y)
  every channel in 0..3 {
    error = (Int(whole.sample(file, level, x, y, channel)) - color[channel]).abs()
    error <= file.header.limits.of_class(class) and error <= classes.promised_at(level)
  }
}

// Whether it's close, and its tile isn't stored as blank if it clearly differs from the paper.
// If it's paper that's near solid plant, it has to be kept as fringe too.
spec fn keeps_pixel(
  file: Stored,
  level: Size,
  x: Size,
  y: Size,
  color: Color,
  is_near: Bool,
) -> Bool {
  opaque

  Classifier { paper, tolerance, .. } = file.header.classifier
  differs = any channel in 0..3 { (Int(color[channel]) - paper[channel]).abs() > tolerance }
  is_close(file, level, x, y, color)
    and not (differs and file.contents(level, y / tile_side, x / tile_side).is_blank())
    and if is_near and file.header.classifier.class_at(level, color, x, y) is :paper {
      keeps_fringe(file, level, x, y, color)
    }
}

// This is besides the paper's limit, so a fringe never loosens that.
spec fn keeps_fringe(file: Stored, level: Size, x: Size, y: Size, color: Color) -> Bool {
  not file.contents(level, y / tile_side, x / tile_side).is_blank() and every channel in 0..3 {
    (Int(whole.sample(file, level, x, y, channel)) - color[channel]).abs()
      <= file.header.limits.plant
  }
}

// Whether a pixel is kept, if every pixel of these tiles is taken to be near.
spec fn keeps_by_tile(
  file: Stored,
  near: NearTiles,
  level: Size,
  x: Size,
  y: Size,
  color: Color,
) -> Bool {
  keeps_pixel(file, level, x, y, color, near.has(level, x / tile_side, y / tile_side))
}

// Whether a level keeps every pixel of the picture that's at `raster` in the bytes `source`.
pub spec fn keeps_level(
  file: Stored,
  specimen: Specimen,
  level: Size,
  raster: Raster,
  source: [u8],
) -> Bool {
  opaque

  raster.extent == file.header.extent.at_level(level)
    and every y in 0..raster.extent.height, x in 0..raster.extent.width {
      keeps_pixel(file, level, x, y, raster.color(source, x, y), specimen.is_near_at(level, x, y))
    }
}

spec fn keeps_row(
  file: Stored,
  near: NearTiles,
  level: Size,
  row: Int,
  raster: Raster,
  source: [u8],
) -> Bool {
  opaque

  every y in 0..raster.extent.height, x in 0..raster.extent.width {
    if y / tile_side == row {
      keeps_by_tile(file, near, level, x, y, raster.color(source, x, y))
    }
  }
}

// Whether a tile keeps its part of a strip's pixels, which are `rgb`.
spec fn keeps_tile(file: Stored, near: NearTiles, strip: Strip, column: Int, rgb: [u8]) -> Bool {
  opaque

  extent = file.header.extent.at_level(strip.level)
  every y in 0..extent.height, x in 0..extent.width {
    if y / tile_side == strip.row and x / tile_side == column {
      keeps_by_tile(
        file,
        near,
        strip.level,
        x,
        y,
        tile.color_in(rgb, extent.width, x, y % tile_side),
      )
    }
  }
}

spec fn keeps_strip(file: Stored, near: NearTiles, strip: Strip, rgb: [u8]) -> Bool {
  opaque

  every column in 0..strip.columns { keeps_tile(file, near, strip, column, rgb) }
}

proof fn strip_is_row(
  file: Stored,
  near: NearTiles,
  strip: Strip,
  rgb: [u8],
  raster: Raster,
  source: [u8],
) {
  require strip.spans(file.header.extent), raster.extent == file.header.extent.at_level(strip.level)
  require keeps_strip(file, near, strip, rgb), raster.has_strip(source, strip.row, rgb)
  claim keeps_row(file, near, strip.level, strip.row, raster, source)

  prove every y in 0..raster.extent.height, x in 0..raster.extent.width {
    if y / tile_side == strip.row {
      keeps_by_tile(file, near, strip.level, x, y, raster.color(source, x, y))
    }
  } by {
    prove keeps_tile(file, near, strip, x / tile_side, rgb)
  }
}

spec fn spot_of(level: Extent, strip: Strip, column: Size) -> Spot {
  Spot { level: strip.level, column, row: strip.row, window: level.whole() }
}

spec fn is_readable(coded: CodedTile) -> Bool {
  coded.contents != Contents {} and tile_codec.is_well_formed(coded.stream)
}

// Whether these are the size, the classes and the limits that the file's header gives a level.
spec fn is_packed_by(
  file: Stored,
  level: Size,
  extent: Extent,
  classifier: Classifier,
  limits: Limits,
) -> Bool {
  opaque

  extent == file.header.extent.at_level(level)
    and limits == file.header.limits
    and classifier.paper == file.header.classifier.paper
    and classifier.tolerance == file.header.classifier.tolerance
    and every color: Color, x: Int, y: Int {
      classifier.class_of(color, x, y) == file.header.classifier.class_at(level, color, x, y)
    }
}

// Whether each read of the file that a level's pixels come from has agreed with these bytes.
spec fn is_source(bytes: [u8], level: Int, scan: Scan, scratch: io.File) -> Bool {
  if level == 0 { io.holds(scan.file.name, bytes) } else { io.holds(scratch.name, bytes) }
}

spec fn is_whole(descent: Descent, header: Header) -> Bool {
  descent.sheet == header.extent and descent.zoom == 0 and descent.window == header.extent.whole()
}

// Whether the strips that have been rebuilt are the ones that have been written.
spec fn are_in_step(header: Header, descent: Descent, writer: sheet.Writer, written: [u8]) -> Bool {
  is_whole(descent, header)
    and writer.levels == header.extent.all_levels()
    and writer.stamp == header.stamp
    and writer.position == written.size
    and every level: Size, row: Size {
      writer.has_added(level, row) == descent.has_passed(level, row)
    }
}

spec fn are_levels(levels: [Raster], sheet: geometry.Extent) -> Bool {
  levels.size == sheet.top_level() + 1
    and every i, level in levels { level.extent == sheet.at_level(i) }
}

// Whether the finished file could be this one, given what has been written.
spec fn could_be(file: Stored, header: Header, writer: sheet.Writer, written: [u8]) -> Bool {
  opaque

  identical(file.header, header) and file.has_bytes(0, written) and writer.leads_to(file)
}

proof fn row_is_intact(file: Stored, strip: Strip, tiles: [CodedTile]) {
  require strip.spans(file.header.extent), tiles.size == strip.columns
  require file.is_strip_sound(strip), file.has_tiles(strip, tiles)
  require every coded in tiles { is_readable(coded) }
  claim whole.is_row_intact(file, strip.level, strip.row)
}

proof fn rows_are_level(
  file: Stored,
  specimen: Specimen,
  near: NearTiles,
  level: Size,
  raster: Raster,
  source: [u8],
) {
  require raster.extent == file.header.extent.at_level(level)
  require every row in 0..raster.extent.rows() { keeps_row(file, near, level, row, raster, source) }
  require near.covers(specimen), level <= specimen.raster.extent.top_level()
  claim keeps_level(file, specimen, level, raster, source)

  prove every y in 0..raster.extent.height, x in 0..raster.extent.width {
    keeps_pixel(file, level, x, y, raster.color(source, x, y), specimen.is_near_at(level, x, y))
  } by {
    prove keeps_row(file, near, level, y / tile_side, raster, source)
  }
}
