// Packs a scan in two passes. The first goes up, and halves the scan into a scratch file until it
// fits one tile. The second comes down, and stores what each level's prediction gets wrong. A
// fringe takes one more read of the scan between them, since the top level already depends on it.
import cores
import crc
import file_changes
import io
import ./classes { Classifier, Contents, Limits }
import ./core_limits
import ./fringe { is_specimen_of }
import ./geometry { Extent, Rect, tile_side }
import ./near_tiles { NearTiles }
import ./ppm { Scan }
import ./proofs/solid { Specimen }
import ./proofs/whole { Spot }
import ./pyramid { Descent, Strip }
import ./raster { Raster }
import ./resample
import ./sheet { CodedTile, Header, Stored }
import ./tile { Color, Tile }
import ./tile_codec

part proofs/pack

// A job halves its strips in turn, so that they share one buffer.
const min_strips_per_job = 8

// For its claims, it returns the header, and all the bytes that it has passed to `write`.
pub fn pack(
  scan: Scan,
  classifier: Classifier,
  limits: Limits,
  write: fn([u8]) fails io.Error,
) -> (Header, ProofOnly<List<u8>>) {
  spec wanted = Header { extent: scan.raster.extent, classifier, limits, stamp: 0 }
  claim if succeeds {
    result.0.stamp is some(stamp) and identical(result.0, Header { ..wanted, stamp })
  }

  // A reader accepts the file, and finds every pixel of the scan there within its limit.
  claim every file: Stored {
    if succeeds and identical(file.header, result.0) and file.bytes == result.1 {
      file.has_header() and whole.is_intact(file) and every specimen: Specimen {
        if is_specimen_of(specimen, scan, classifier) {
          keeps_level(file, specimen, 0, scan.raster, specimen.bytes)
        }
      }
    }
  }

  // A sheet gets its index, without which it's refused, only if the scan was found unchanged after
  // the last read.
  claim before sheet.Writer.finish(_) {
    after Raster.read(_, _, _, _) returned _ { Scan.fail_if_metadata_changed returned _ }
  }

  scratch = file_changes.create_unnamed(io.temp_folder())
  levels = place_levels(scan)
  checksums = build_levels(scan, scratch, levels)
  header = Header.new(scan.raster.extent, classifier, limits, checksums[0])
  written = write_sheet(scan, scratch, levels, checksums, header, write)
  (header, written)
}

// The second pass.
fn write_sheet(
  scan: Scan,
  scratch: io.File,
  levels: [Raster],
  checksums: [List<u32>],
  header: Header,
  write: fn([u8]) fails io.Error,
) -> ProofOnly<List<u8>> {
  proved require are_levels(levels, header.extent) and header.is_within_caps()
  proved require header.extent == scan.raster.extent
  claim every file: Stored {
    if succeeds and identical(file.header, header) and file.bytes == result {
      file.has_header() and whole.is_intact(file)
    }
  }

  // Level 0 keeps the pixels of the scan, and each other level its pixels in the scratch file.
  claim every file: Stored, specimen: Specimen, level: Size, source: List<u8> {
    if succeeds
        and identical(file.header, header)
        and file.bytes == result
        and level < levels.size
        and is_source(source, level, scan, scratch)
        and is_specimen_of(specimen, scan, header.classifier) {
      keeps_level(file, specimen, level, levels[level], source)
    }
  }

  near = NearTiles.find(scan, header.classifier, (row, pixels) => {
    fail_if_pixels_changed(scan.file, pixels, checksums[0][row])
  })

  var (writer, first_bytes) = sheet.Writer.start(header)
  var written: ProofOnly<List<u8>> = proof_only([])
  put(first_bytes, write, edit written)

  var descent = Descent.new(header.extent, header.classifier.paper, 0, header.extent.whole())
  var rgb = List<u8>()
  while not descent.is_done() {
    invariant are_in_step(header, descent, writer, written)
    invariant every specimen: Specimen {
      if is_specimen_of(specimen, scan, header.classifier) { near.covers(specimen) }
    }

    invariant every file: Stored {
      if could_be(file, header, writer, written) { file.has_header() and descent.shows(file) }
    }

    invariant every file: Stored, level: Size, row: Size {
      if could_be(file, header, writer, written) and descent.has_passed(level, row) {
        whole.is_row_intact(file, level, row)
      }
    }

    invariant every file: Stored, level: Size, row: Size, source: List<u8> {
      if could_be(file, header, writer, written)
          and descent.has_passed(level, row)
          and is_source(source, level, scan, scratch) {
        keeps_row(file, near, level, row, levels[level], source)
      }
    }

    strip = descent.next_strip()
    raster = levels[strip.level]
    input = if strip.level == 0 { scan.file } else { scratch }
    raster.read_strip(input, strip.row, edit rgb)
    fail_if_pixels_changed(input, rgb, checksums[strip.level][strip.row])
    write_strip(rgb, strip, header, near, write, edit descent, edit writer, edit written)
    prove every file: Stored, source: List<u8> {
      if could_be(file, header, writer, written) and is_source(source, strip.level, scan, scratch) {
        keeps_row(file, near, strip.level, strip.row, raster, source)
      }
    } by {
      strip_is_row(file, near, strip, rgb, raster, source)
    }
  }

  scan.fail_if_metadata_changed()
  proof pyramid.passes_every_strip(descent)
  spec before_index = written
  put(writer.finish(), write, edit written)
  prove every file: Stored {
    if identical(file.header, header) and file.bytes == written {
      could_be(file, header, writer, before_index)
    }
  }

  prove every file: Stored, specimen: Specimen, level: Size, source: List<u8> {
    if could_be(file, header, writer, before_index)
        and level < levels.size
        and is_source(source, level, scan, scratch)
        and is_specimen_of(specimen, scan, header.classifier) {
      keeps_level(file, specimen, level, levels[level], source)
    }
  } by {
    prove every row in 0..levels[level].extent.rows() {
      keeps_row(file, near, level, row, levels[level], source)
    } by {
      prove descent.has_passed(level, row)
    }

    rows_are_level(file, specimen, near, level, levels[level], source)
  }

  written
}

// A file's times don't show every change, so a strip's pixels have to match the first pass's too.
fn fail_if_pixels_changed(input: io.File, rgb: [u8], checksum: u32) {
  if crc.crc32(0, rgb) != checksum { fail input.error(:changed) }
}

// Every write goes through here, so that `written` is what the file holds.
fn put(bytes: [u8], write: fn([u8]) fails io.Error, edit written: ProofOnly<List<u8>>) {
  claim if succeeds { written == old written + bytes }

  write(bytes)
  written = proof_only(written + bytes)
}

// Packs and writes a strip, whose pixels are `rgb`.
fn write_strip(
  rgb: [u8],
  strip: Strip,
  header: Header,
  near: NearTiles,
  write: fn([u8]) fails io.Error,
  edit descent: Descent,
  edit writer: sheet.Writer,
  edit written: ProofOnly<List<u8>>,
) {
  proved require are_in_step(header, descent, writer, written)
  proved require descent.is_due(strip) and strip.spans(header.extent)
  claim if succeeds {
    are_in_step(header, descent, writer, written) and descent.follows(old descent, strip)
  }

  claim every file: Stored {
    if succeeds and could_be(file, header, writer, written) {
      could_be(file, header, old writer, old written)
        and whole.is_row_intact(file, strip.level, strip.row)
        and if (old descent).shows(file) {
          descent.shows(file) and keeps_strip(file, near, strip, rgb)
        }
    }
  }

  tiles = pack_strip(rgb, strip, header, near, edit descent)
  bytes = writer.add_strip(strip, tiles)
  put(bytes, write, edit written)
  prove every file: Stored {
    if file.header.extent == header.extent
        and file.is_strip_sound(strip)
        and file.has_tiles(strip, tiles) {
      whole.is_row_intact(file, strip.level, strip.row)
    }
  } by {
    row_is_intact(file, strip, tiles)
  }
}

// Returns what's stored for a strip.
fn pack_strip(
  rgb: [u8],
  strip: Strip,
  header: Header,
  near: NearTiles,
  edit descent: Descent,
) -> List<CodedTile> {
  proved require descent.is_due(strip) and is_whole(descent, header)
  claim descent.follows(old descent, strip) and result.size == strip.columns
  claim every coded in result { is_readable(coded) }
  claim every file: Stored {
    if identical(file.header, header)
        and (old descent).shows(file)
        and file.has_tiles(strip, result) {
      descent.shows(file) and keeps_strip(file, near, strip, rgb)
    }
  }

  extent = header.extent.levels()[strip.level]
  classifier = header.classifier.at_level(strip.level)
  prove strip.first_column == 0
    and every i in 0..strip.columns { descent.spot(strip, i) == spot_of(extent, strip, i) }
  prove every file: Stored {
    if identical(file.header, header) {
      is_packed_by(file, strip.level, extent, classifier, header.limits)
    }
  }

  spec before = descent
  tiles = descent.rebuild(strip, (column, edit predicted) => {
    coded = pack_column(rgb, strip, column, extent, classifier, header.limits, near, edit predicted)

    // These steps, and the same ones after the loop, carry each pass's facts out of it.
    prove is_readable(coded)
    prove every file: Stored {
      if identical(file.header, header)
          and before.shows(file)
          and file.has_tile(strip.level, strip.row, column, coded) {
        whole.has_tile(file, spot_of(extent, strip, column), predicted)
          and keeps_tile(file, near, strip, column, rgb)
      }
    }

    coded
  })

  prove every i in 0..strip.columns, file: Stored {
    if identical(file.header, header)
        and (old descent).shows(file)
        and file.has_tiles(strip, tiles) {
      whole.has_tile(file, spot_of(extent, strip, i), descent.tiles(strip)[i])
        and keeps_tile(file, near, strip, i, rgb)
    }
  }

  tiles
}

// Cuts one tile out of a strip, and packs it.
fn pack_column(
  rgb: [u8],
  strip: Strip,
  column: Size,
  extent: Extent,
  classifier: Classifier,
  limits: Limits,
  near: NearTiles,
  edit predicted: Tile,
) -> CodedTile {
  spec spot = spot_of(extent, strip, column)
  claim is_readable(result)
  claim every file: Stored {
    if is_packed_by(file, strip.level, extent, classifier, limits)
        and whole.predicts(file, spot, old predicted)
        and file.has_tile(strip.level, strip.row, column, result) {
      whole.has_tile(file, spot, predicted) and keeps_tile(file, near, strip, column, rgb)
    }
  }

  actual = Tile.from_strip(rgb, extent.width, column)
  place = extent.tile(column, strip.row)
  is_near = near.has(strip.level, column, strip.row)
  coded = pack_tile(actual, place, strip.level, classifier, limits, is_near, edit predicted)
  prove every file: Stored {
    if is_packed_by(file, strip.level, extent, classifier, limits)
        and whole.predicts(file, spot, old predicted)
        and file.has_tile(strip.level, strip.row, column, coded) {
      whole.has_tile(file, spot, predicted) and keeps_tile(file, near, strip, column, rgb)
    }
  } by {
    whole.correction_gives_tile(file, spot, old predicted, predicted)
    prove every y in place.y..place.bottom(), x in place.x..place.right() {
      keeps_by_tile(
        file,
        near,
        strip.level,
        x,
        y,
        tile.color_in(rgb, extent.width, x, y % tile_side),
      )
    } by {
      // A reader gets the packer's own copy of the pixel.
      prove every channel in 0..3 {
        whole.sample(file, strip.level, x, y, channel)
          == predicted.pixel(x - place.x, y - place.y)[channel]
      }
    }
  }

  coded
}

// Returns what's stored for a tile, and turns its prediction into what a reader will see.
fn pack_tile(
  actual: Tile,
  place: Rect,
  level: Size,
  classifier: Classifier,
  limits: Limits,
  is_near: Bool,
  edit predicted: Tile,
) -> CodedTile {
  require place.width == actual.width, place.height == actual.height

  // Every pixel meets the limit for its class, and the one for its zoom.
  claim every y in 0..actual.height, x in 0..actual.width, channel in 0..3 {
    class = classifier.class_of(actual.pixel(x, y), place.x + x, place.y + y)
    error = Int(predicted.pixel(x, y)[channel]) - actual.pixel(x, y)[channel]
    error.abs() <= limits.of_class(class) and error.abs() <= classes.promised_at(level)
  }

  claim every y in 0..actual.height, x in 0..actual.width, channel in 0..3 {
    if (Int(actual.pixel(x, y)[channel]) - classifier.paper[channel]).abs() > classifier.tolerance {
      not result.contents.is_blank()
    }
  }

  // Near solid plant, paper meets the plant's limit too, and isn't stored as blank.
  claim every y in 0..actual.height, x in 0..actual.width, channel in 0..3 {
    class = classifier.class_of(actual.pixel(x, y), place.x + x, place.y + y)
    error = Int(predicted.pixel(x, y)[channel]) - actual.pixel(x, y)[channel]
    if is_near and class is :paper {
      error.abs() <= limits.plant and not result.contents.is_blank()
    }
  }

  // What's stored decodes to those same pixels, by the limit that a reader works out from it.
  spec limit = limits.of_tile(result.contents, level)
  claim is_readable(result)
  claim tile_codec.decodes_to(result.stream, limit, old predicted, predicted)

  var contents = classifier.contents(actual, place)

  // Fringe is stored as both paper and plant, which gives its tile the stricter of their limits.
  if is_near and contents.paper { contents.add(:plant) }
  stream = tile_codec.encode(actual, limits.of_tile(contents, level), edit predicted)
  CodedTile { contents, stream }
}

// Returns where each level is: the first in the scan's file, and the others in the scratch file.
fn place_levels(scan: Scan) -> List<Raster> {
  claim result.size > 0 and result[0] == scan.raster and are_levels(result, scan.raster.extent)

  var levels: List<Raster> = [scan.raster], start = 0
  for extent in scan.raster.extent.levels()[1..] {
    level = Raster { start, extent }
    levels.push(level)
    start = level.end()
  }

  levels
}

// The first pass. For each level, it returns the checksum of each strip's pixels.
fn build_levels(scan: Scan, scratch: io.File, levels: [Raster]) -> List<List<u32>> {
  var checksums = List<List<u32>>()
  for level, source in levels {
    rows = List.filled_by(source.extent.rows(), row => row)
    strips_per_job = max(rows.size.ceil_div(core_limits.first_pass_jobs()), min_strips_per_job)
    by_job = cores.map(rows.chunks(strips_per_job).list(), job => {
      var rgb = List<u8>(), sums = List<u32>()
      for row in job {
        source.read_strip(if level == 0 { scan.file } else { scratch }, row, edit rgb)
        sums.push(crc.crc32(0, rgb))
        if levels.get(level + 1) is some(target) {
          halved = resample.halve(rgb, source.extent.width)
          scratch.write_at(target.offset(0, row * resample.half_side), halved)
        }
      }

      sums
    })

    checksums.push(by_job.flat_map(sums => sums))
  }

  checksums
}
