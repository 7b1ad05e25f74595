// A picture that's left in its file, as rows of RGB bytes, and read a part at a time.
import io
import ./geometry { Extent, Rect, tile_side }
import ./tile { Color, channels, color_in }

// `start` is the first pixel's offset in the file.
pub data Raster { start: Int, extent: Extent } where 0 <= start <= 1 << 62

pub fn Raster.offset(self, x: Int, y: Int) -> Int { @start + (y * @extent.width + x) * channels }
pub fn Raster.end(self) -> Int { @offset(0, @extent.height) }

// One of its pixels, if its file holds these bytes.
pub spec fn Raster.color(self, bytes: [u8], x: Int, y: Int) -> Color {
  color_in(bytes[min(@start, bytes.size)..], @extent.width, x, y)
}

// Whether `rgb` is the pixels of one of its rows of tiles.
pub spec fn Raster.has_strip(self, bytes: [u8], row: Int, rgb: [u8]) -> Bool {
  opaque

  every y in 0..@extent.height, x in 0..@extent.width {
    if y / tile_side == row {
      color_in(rgb, @extent.width, x, y % tile_side) == @color(bytes, x, y)
    }
  }
}

// Replaces `rgb` with the pixels of an area.
pub fn Raster.read(self, file: io.File, area: Rect, edit rgb: List<u8>) {
  require @extent.whole().contains(area)
  claim if succeeds { rgb.size == area.height * area.width * channels }
  claim every bytes: List<u8> {
    if succeeds and area.width == @extent.width and io.holds(file.name, bytes) {
      appears_at(bytes, rgb, @start + area.y * @extent.width * channels)
    }
  }

  claim never panics

  row_size = area.width * channels
  rgb.grow_to(area.height * row_size, 0)
  rgb.truncate(area.height * row_size)
  if area.width == @extent.width { return read_bytes(file, @offset(0, area.y), edit rgb) }
  for y in 0..area.height {
    read_bytes(file, @offset(area.x, area.y + y), edit rgb.chunk(y, row_size))
  }
}

fn read_bytes(file: io.File, at: Int, edit into: [u8]) {
  count = file.read_at(at, edit into)

  // The file was long enough when it was opened.
  if count < into.size { fail file.error(:changed) }
}

// Replaces `rgb` with the pixels of a row of tiles.
pub fn Raster.read_strip(self, file: io.File, row: Int, edit rgb: List<u8>) {
  claim every bytes: List<u8> {
    if succeeds and io.holds(file.name, bytes) { @has_strip(bytes, row, rgb) }
  }

  @read(file, @extent.whole().part_in(row), edit rgb)
}
