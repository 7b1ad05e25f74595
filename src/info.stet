// Describes a sheet from its header and index, without reading any tile.
import ./geometry { max_columns }
import ./sheet { Header, Sheet }

pub fn describe(take packed: Sheet) -> Text {
  claim never panics

  Header { extent, classifier, limits, .. } = copy packed.header
  [red, green, blue] = classifier.paper
  var text = "{extent.width} x {extent.height} pixels in {packed.size.with_commas()} bytes\n"
  text.add("paper color {red},{green},{blue}, tolerance {classifier.tolerance}\n")
  text.add("limits: paper {limits.paper}, plant {limits.plant}, label {limits.label}\n")
  for label in classifier.labels { text.add("marked label {label}\n") }
  for plant in classifier.plants { text.add("marked plant {plant}\n") }
  if classifier.has_fringe() { text.add("fringe {classifier.fringe}\n") }
  text.add(table_row("zoom", [
    "width", "height", "blank tiles", "plant tiles", "label tiles", "bytes",
  ]))
  for level in 0..packed.levels.size { text.add(describe_level(edit packed, level)) }
  text
}

// A tile with both plant and label in it is counted as a label's.
fn describe_level(edit packed: Sheet, level: Size) -> Text {
  require level < packed.levels.size
  claim packed.levels == old packed.levels
  claim never panics

  extent = packed.levels[level]
  var blank = 0, plant = 0, label = 0, bytes = 0
  for row in 0..extent.rows() {
    for column, entry in packed.entries(level, row) {
      // No count is more than the tiles so far, so none overflows.
      invariant blank >= 0
        and plant >= 0
        and label >= 0
        and blank + plant + label <= row * max_columns + column

      bytes = bytes.checked_add(entry.size) else fail sheet.Problem.damaged
      if entry.contents.is_blank() {
        blank += 1
      } else if entry.contents.label {
        label += 1
      } else {
        plant += 1
      }
    }
  }

  numbers = [Int(extent.width), extent.height, blank, plant, label, bytes]
  table_row("{level}", numbers.map(number => number.with_commas()))
}

fn table_row(zoom: Str, cells: [Text]) -> Text {
  "{zoom.pad_start(4)} {cells.map(cell => cell.pad_start(11)).join("  ")}\n"
}
