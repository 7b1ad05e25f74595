// Packs a scan in two passes. The first goes up, and halves the scan into a scratch file until it
// fits one tile. The second comes down, and stores what each level's prediction gets wrong.
import cores
import file_changes
import io
import ./classes { Classifier, Contents, Limits }
import ./geometry { Rect }
import ./ppm { Scan }
import ./pyramid { Descent, Strip }
import ./raster { Raster }
import ./resample
import ./sheet { CodedTile, Header }
import ./tile { Tile }
import ./tile_codec

// A job halves this many strips in turn, so that they share one buffer.
const strips_per_job = 8

pub fn pack(scan: Scan, classifier: Classifier, limits: Limits, write: fn([u8]) fails io.Error) {
  // A sheet gets its index, without which it's refused, only if the scan was found unchanged after
  // the last read.
  claim before sheet.Writer.finish(_) {
    after Raster.read(_, _, _, _) returned _ { Scan.fail_if_changed returned _ }
  }

  scratch = file_changes.create_unnamed(io.temp_folder())
  levels = build_levels(scan, scratch)

  extent = scan.raster.extent
  header = Header { extent, classifier, limits }
  var (writer, first_bytes) = sheet.Writer.start(header)
  write(first_bytes)

  var descent = Descent.new(extent, classifier.paper, 0, extent.whole()), rgb = List<u8>()
  while not descent.is_done() {
    invariant descent.sheet == extent and descent.zoom == 0 and descent.window == extent.whole()
    invariant writer.levels == extent.all_levels()
    invariant every number: Size, row: Size {
      writer.has_added(number, row) == descent.has_passed(number, row)
    }

    strip = descent.next_strip()
    level = levels[strip.level]
    level.read_strip(if strip.level == 0 { scan.file } else { scratch }, strip.row, edit rgb)
    tiles = pack_strip(rgb, strip, header, edit descent)
    write(writer.add_strip(strip, tiles))
  }

  scan.fail_if_changed()
  write(writer.finish())
}

// Returns what's stored for a strip, whose pixels are `rgb`.
fn pack_strip(rgb: [u8], strip: Strip, header: Header, edit descent: Descent) -> List<CodedTile> {
  proved require descent.is_due(strip)
  claim descent.follows(old descent, strip) and result.size == strip.columns
  claim every coded in result { coded.contents != Contents {} }

  extent = header.extent.levels()[strip.level]
  classifier = header.classifier.at_level(strip.level)
  descent.rebuild(strip, (column, edit predicted) => {
    actual = Tile.from_strip(rgb, extent.width, column)
    place = extent.tile(column, strip.row)
    pack_tile(actual, place, strip.level, classifier, header.limits, edit predicted)
  })
}

// Returns what's stored for a tile, and turns its prediction into what a reader will see.
fn pack_tile(
  actual: Tile,
  place: Rect,
  level: Size,
  classifier: Classifier,
  limits: Limits,
  edit predicted: Tile,
) -> CodedTile {
  // Every pixel meets the limit for its class, and the one for its zoom.
  claim every y in 0..actual.height, x in 0..actual.width, channel in 0..3 {
    class = classifier.class_of(actual.pixel(x, y), place.x + x, place.y + y)
    error = Int(predicted.pixel(x, y)[channel]) - actual.pixel(x, y)[channel]
    error.abs() <= limits.of_class(class) and error.abs() <= classes.promised_at(level)
  }

  // What's stored decodes to those same pixels, by the limit that a reader works out from it.
  spec limit = limits.of_tile(result.contents, level)
  claim result.contents != Contents {} and tile_codec.is_well_formed(result.stream)
  claim tile_codec.decodes_to(result.stream, limit, old predicted, predicted)

  contents = classifier.contents(actual, place)
  stream = tile_codec.encode(actual, limits.of_tile(contents, level), edit predicted)
  CodedTile { contents, stream }
}

// Returns where each level is: the first in the scan's file, and the others in the scratch file.
fn build_levels(scan: Scan, scratch: io.File) -> List<Raster> {
  var levels: List<Raster> = [scan.raster], start = 0
  for below, extent in scan.raster.extent.levels()[1..] {
    (source, target) = (levels[below], Raster { start, extent })
    rows = List.filled_by(source.extent.rows(), row => row)
    _ = cores.map(rows.chunks(strips_per_job).list(), job => {
      var rgb = List<u8>()
      for row in job {
        source.read_strip(if below == 0 { scan.file } else { scratch }, row, edit rgb)
        halved = resample.halve(rgb, source.extent.width)
        scratch.write_at(target.offset(0, row * resample.half_side), halved)
      }
    })

    levels.push(target)
    start = target.end()
  }

  levels
}
