// Compares a sheet at full zoom with its scan. It classifies each pixel afresh, and doesn't trust
// what the sheet says of its tiles.
import parallel
import ./classes { Class, Classifier, Limits }
import ./extract
import ./fringe { Row, Sweep, is_specimen_of }
import ./geometry { Rect }
import ./ppm { Scan }
import ./proofs/solid { Specimen }
import ./pyramid { Descent }
import ./quantize { Limit, distance }
import ./sheet { Sheet }
import ./tile { channels }

// What a pixel is counted as: its class, or fringe if it's paper that's near solid plant.
type Group = paper | plant | label | fringe

table group_of(class: Class) -> Group {
  :paper => :paper
  :plant => :plant
  :label => :label
}

fn Group.limit(self, limits: Limits) -> Limit {
  match self {
    :paper => limits.paper
    :plant => limits.plant
    :label => limits.label
    :fringe => min(limits.paper, limits.plant)
  }
}

// For each group: how many pixels it has, and the most that any of their channels is off by.
pub type Findings { pixels: [Int; 4] = [0; 4], worst: [u8; 4] = [0; 4] }

pub fn compare(edit packed: Sheet, scan: Scan) -> Findings {
  require packed.header.extent == scan.raster.extent
  claim never panics

  (whole, classifier) = (scan.raster.extent.whole(), packed.header.classifier)
  var descent = Descent.new(scan.raster.extent, classifier.paper, 0, whole)
  var sweep = Sweep.start(classifier, scan.raster.extent)
  var findings = Findings {}, actual = List<u8>(), decoded = List<u8>()
  for strip in 0..scan.raster.extent.rows() {
    invariant descent.next_row() == strip and findings.fits_rows(strip * geometry.tile_side)
    invariant if sweep is some(started) {
      started.extent == scan.raster.extent
        and started.rows_returned == min(strip * geometry.tile_side, whole.height)
    }

    extract.read_strip(edit packed, edit descent, edit decoded)
    part = whole.part_in(strip)

    // The sweep is ahead of this strip, and reads its own into `actual` before that's filled. A
    // buffer of its own would take 25 MB more at the widest.
    near: List<Row>? = if edit sweep is some(started) {
      near_rows(edit started, scan, part.height, edit actual)
    } else {
      none
    }

    scan.raster.read(scan.file, part, edit actual)
    findings.add(compare_strip(actual, decoded, near, classifier.within(part), part))
  }

  scan.fail_if_metadata_changed()
  findings
}

// Returns which pixels of the next `count` rows are near solid plant. It overwrites `buffer`.
fn near_rows(edit sweep: Sweep, scan: Scan, count: Size, edit buffer: List<u8>) -> List<Row> {
  proved require sweep.extent == scan.raster.extent
  proved require sweep.rows_returned + count <= sweep.extent.height
  claim if succeeds {
    sweep.rows_returned == old sweep.rows_returned + count
      and result.size == count
      and every row in result { row.size == sweep.extent.width }
  }

  claim every specimen: Specimen {
    if succeeds
        and is_specimen_of(specimen, scan, sweep.classifier)
        and (old sweep).shows(specimen) {
      sweep.shows(specimen) and every i, row in result {
        every x, flag in row { flag == specimen.is_near(x, old sweep.rows_returned + i) }
      }
    }
  }

  var rows = List<Row>()
  while rows.size < count {
    invariant rows.size <= count and sweep.rows_returned == old sweep.rows_returned + rows.size
    invariant every specimen: Specimen {
      if is_specimen_of(specimen, scan, sweep.classifier) and (old sweep).shows(specimen) {
        sweep.shows(specimen) and every i, row in rows {
          every x, flag in row { flag == specimen.is_near(x, old sweep.rows_returned + i) }
        }
      }
    }

    if sweep.wanted_strip() is some(strip) {
      scan.raster.read_strip(scan.file, strip, edit buffer)
      sweep.add_strip(buffer)
    } else {
      rows.push(sweep.next_row())
    }
  }

  rows
}

// `near` has each row's pixels that are near solid plant, or is none if there's no fringe.
fn compare_strip(
  actual: [u8],
  decoded: [u8],
  near: List<Row>?,
  classifier: Classifier,
  part: Rect,
) -> Findings {
  require decoded.size == actual.size == part.height * part.width * channels
  proved require if near is some(rows) {
    rows.size == part.height and every row in rows { row.size == part.width }
  }

  claim result.fits_rows(part.height)
  claim never panics

  row_size = part.width * channels
  rows = parallel.filled_by(part.height, y => {
    compare_row(
      actual.chunk(y, row_size),
      decoded.chunk(y, row_size),
      if near is some(flags) { flags[y] } else { none },
      classifier,
      part.y + y,
    )
  })

  var findings = Findings {}
  for y, row in rows {
    invariant findings.fits_rows(y)

    findings.add(row)
  }

  findings
}

// Whether this many of the widest rows could have its counts, which shows that they don't overflow.
spec fn Findings.fits_rows(self, rows: Int) -> Bool {
  every count in @pixels { 0 <= count <= rows * geometry.max_side }
}

fn compare_row(
  actual: [u8],
  decoded: [u8],
  near: read Row?,
  classifier: Classifier,
  y: Int,
) -> Findings {
  require decoded.size == actual.size <= channels * geometry.max_side
  require if near is some(flags) { flags.size == actual.size / channels }
  claim result.fits_rows(1)
  claim never panics

  var findings = Findings {}
  for x in 0..actual.size / channels {
    invariant every count in findings.pixels { 0 <= count <= x }

    color = [actual[3 * x], actual[3 * x + 1], actual[3 * x + 2]]
    var error = u8(0)
    for channel in 0..channels {
      error = max(error, distance(color[channel], decoded[3 * x + channel]))
    }

    class = classifier.class_of(color, x, y)
    is_fringe = class is :paper and near is some(flags) and flags[x]
    group = Int(if is_fringe { Group.fringe } else { group_of(class) })
    findings.pixels[group] += 1
    findings.worst[group] = max(findings.worst[group], error)
  }

  findings
}

fn Findings.add(edit self, other: Findings) {
  for group in 0..Group.all.size {
    @pixels[group] += other.pixels[group]
    @worst[group] = max(@worst[group], other.worst[group])
  }
}

pub fn Findings.meet(self, limits: Limits) -> Bool {
  Group.all.all(group => @worst[Int(group)] <= group.limit(limits))
}

pub fn Findings.report(self, limits: Limits, has_fringe: Bool) -> Text {
  var report = ""
  for at, group in Group.all {
    if group is :fringe and not has_fringe { continue }
    report.add("{group.name}: {@pixels[at].with_noun("pixel", "pixels")}, ")
    report.add("worst error {@worst[at]}, limit {group.limit(limits)}\n")
  }

  report
}
