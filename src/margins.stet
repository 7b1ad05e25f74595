// Learns the paper's color from a scan's margins.
import ./geometry { Extent, Rect, tile_side }
import ./ppm { Scan }
import ./tile { Color, channels }

// The margins are the shorter side divided by this.
const margin_divisor = 32

// Margins whose red, green and blue are all below this are taken for a backdrop.
const darkest_paper = 100

type Histogram = [Int; 256]

// Returns each channel's median, so that a stem, a label or a ruler in the margins doesn't tint it.
pub fn learn_paper(scan: Scan) -> Color {
  var histograms: [Histogram; channels] = [[0; 256]; channels], rgb = List<u8>()
  for margin in margins(scan.raster.extent) {
    for y in margin.y..margin.bottom() by tile_side {
      part = Rect { ..margin, y, height: min(tile_side, margin.bottom() - y) }
      scan.raster.read(scan.file, part, edit rgb)
      for at in 0..rgb.size by channels {
        for channel in 0..channels { histograms[channel][rgb[at + channel]] += 1 }
      }
    }
  }

  [median(histograms[0]), median(histograms[1]), median(histograms[2])]
}

pub fn could_be_paper(color: Color) -> Bool { color.any(sample => sample >= darkest_paper) }

fn margins(extent: Extent) -> List<Rect> {
  Extent { width, height } = extent
  depth = min(width, height).ceil_div(margin_divisor)
  if 2 * depth >= min(width, height) { return [extent.whole()] }

  top = Rect { x: 0, y: 0, width, height: depth }
  left = Rect { x: 0, y: depth, width: depth, height: height - 2 * depth }
  [top, Rect { ..top, y: height - depth }, left, Rect { ..left, x: width - depth }]
}

// Of two middle values, returns the lighter, which is likelier to be paper.
fn median(histogram: Histogram) -> u8 {
  var darker = histogram.sum() / 2
  for value, count in histogram {
    if darker < count { return u8(value) }
    darker -= count
  }

  panic("every scan has a margin")
}
