// A picture that's left in its file, as rows of RGB bytes, and read a part at a time.
import io
import ./geometry { Extent, Rect, tile_side }
import ./tile { channels }

// `start` is the first pixel's offset in the file.
pub data Raster { start: Int, extent: Extent } where 0 <= start <= 1 << 62

pub fn Raster.offset(self, x: Int, y: Int) -> Int { @start + (y * @extent.width + x) * channels }
pub fn Raster.end(self) -> Int { @offset(0, @extent.height) }

// Replaces `rgb` with the pixels of an area.
pub fn Raster.read(self, file: io.File, area: Rect, edit rgb: List<u8>) {
  require @extent.whole().contains(area)
  claim if succeeds { rgb.size == area.height * area.width * channels }
  claim never panics

  row_size = area.width * channels
  rgb.grow_to(area.height * row_size, 0)
  rgb.truncate(area.height * row_size)
  rows_at_once = if area.width == @extent.width { area.height } else { 1 }
  for y in 0..area.height by rows_at_once {
    edit rows = rgb[y * row_size..(y + rows_at_once) * row_size]
    count = file.read_at(@offset(area.x, area.y + y), edit rows)

    // The file was long enough when it was opened.
    if count < rows.size { fail file.error(:changed) }
  }
}

// Replaces `rgb` with the pixels of a row of tiles.
pub fn Raster.read_strip(self, file: io.File, row: Int, edit rgb: List<u8>) {
  @read(file, Rect { ..@extent.tile(0, row), width: @extent.width }, edit rgb)
}
