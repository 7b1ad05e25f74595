// Compares a sheet at full zoom with its scan. It classifies each pixel afresh, and doesn't trust
// what the sheet says of its tiles.
import parallel
import ./classes { Class, Classifier, Limits }
import ./extract
import ./geometry
import ./ppm { Scan }
import ./quantize { distance }
import ./sheet { Sheet }
import ./tile { channels }

// For each class: how many pixels it has, and the most that any of their channels is off by.
pub type Findings { pixels: [Int; 3] = [0; 3], worst: [u8; 3] = [0; 3] }

pub fn compare(edit packed: Sheet, scan: Scan) -> Findings {
  require packed.header.extent == scan.raster.extent

  (whole, classifier) = (scan.raster.extent.whole(), packed.header.classifier)
  row_size = whole.width * channels
  var findings = Findings {}, actual = List<u8>(), strip = 0
  extract.extract(edit packed, 0, whole, decoded => {
    scan.raster.read_strip(scan.file, strip, edit actual)
    top = strip * geometry.tile_side
    rows = parallel.filled_by(actual.size / row_size, y => {
      compare_row(actual.chunk(y, row_size), decoded.chunk(y, row_size), classifier, top + y)
    })

    for row in rows { findings.add(row) }
    strip += 1
  })

  findings
}

fn compare_row(actual: [u8], decoded: [u8], classifier: Classifier, y: Int) -> Findings {
  require decoded.size == actual.size

  var findings = Findings {}
  for x in 0..actual.size / channels {
    color = [actual[3 * x], actual[3 * x + 1], actual[3 * x + 2]]
    var error = u8(0)
    for channel in 0..channels {
      error = max(error, distance(color[channel], decoded[3 * x + channel]))
    }

    class = Int(classifier.class_of(color, x, y))
    findings.pixels[class] += 1
    findings.worst[class] = max(findings.worst[class], error)
  }

  findings
}

fn Findings.add(edit self, other: Findings) {
  for class in 0..Class.all.size {
    @pixels[class] += other.pixels[class]
    @worst[class] = max(@worst[class], other.worst[class])
  }
}

pub fn Findings.meet(self, limits: Limits) -> Bool {
  Class.all.all(class => @worst[Int(class)] <= limits.of_class(class))
}

pub fn Findings.report(self, limits: Limits) -> Text {
  var report = ""
  for at, class in Class.all {
    report.add("{class.name}: {@pixels[at].with_noun("pixel", "pixels")}, ")
    report.add("worst error {@worst[at]}, limit {limits.of_class(class)}\n")
  }

  report
}
