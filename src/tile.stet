// A square of pixels, held as one plane for each channel so that loops over it use whole vectors.
import ./geometry { tile_side }

pub const channels = 3
pub const plane_size = tile_side * tile_side

pub type Color = [u8; channels]  // red, green and blue
pub type Plane = [u8; plane_size]
pub type TileSide = Int where 1 <= it <= tile_side

// The planes are always full size. What lies beyond `width` and `height` means nothing.
pub data Tile {
  width: TileSide = tile_side,
  height: TileSide = tile_side,
  planes: [Plane; channels] = [[0; plane_size]; channels],
}

pub fn Tile.fill(edit self, color: Color) {
  for channel in 0..channels { @planes[channel].fill(color[channel]) }
}

pub fn Tile.pixel(self, x: Int, y: Int) -> Color {
  require 0 <= x < tile_side, 0 <= y < tile_side

  at = y * tile_side + x
  [@planes[0][at], @planes[1][at], @planes[2][at]]
}

// The pixel at (x, y) in some rows of `width` RGB pixels.
pub spec fn color_in(rgb: [u8], width: Int, x: Int, y: Int) -> Color {
  at = (y * width + x) * channels
  [rgb.get(at) else 0, rgb.get(at + 1) else 0, rgb.get(at + 2) else 0]
}

// Cuts a tile out of a strip, which is up to 64 rows of `strip_width` RGB pixels.
pub fn Tile.from_strip(strip: [u8], strip_width: geometry.Side, column: Int) -> Tile {
  claim every y in 0..result.height, x in 0..result.width {
    result.pixel(x, y) == color_in(strip, strip_width, column * tile_side + x, y)
  }

  left = column * tile_side
  var tile = Tile {
    width: min(tile_side, strip_width - left),
    height: strip.size / (strip_width * channels),
  }

  var padded = [u8(0); tile_side * channels]
  for y in 0..tile.height {
    row = strip[(y * strip_width + left) * channels..][..tile.width * channels]
    if tile.width == tile_side {
      tile.set_row(y, row)
    } else {
      padded[..row.size].copy_from(row)
      tile.set_row(y, padded)
    }
  }

  tile
}

simd fn Tile.set_row(edit self, y: Int, rgb: [u8]) {
  require 0 <= y < tile_side, rgb.size == tile_side * channels
  claim every row in 0..tile_side, x in 0..tile_side {
    @pixel(x, row)
      == if row == y { color_in(rgb, tile_side, x, 0) } else { (old self).pixel(x, row) }
  }

  // Going through local rows lets the compiler use shuffles.
  var red = [u8(0); tile_side], green = [u8(0); tile_side], blue = [u8(0); tile_side]
  for x in 0..tile_side {
    (red[x], green[x], blue[x]) = (rgb[3 * x], rgb[3 * x + 1], rgb[3 * x + 2])
  }

  for x in 0..tile_side { @planes[0][y * tile_side + x] = red[x] }
  for x in 0..tile_side { @planes[1][y * tile_side + x] = green[x] }
  for x in 0..tile_side { @planes[2][y * tile_side + x] = blue[x] }
}

// Returns a full row as RGB pixels.
pub simd fn Tile.row(self, y: Int) -> [u8; tile_side * channels] {
  require 0 <= y < tile_side
  claim every at in 0..tile_side * channels {
    result[at] == @planes[at % channels][y * tile_side + at / channels]
  }

  var rgb = [u8(0); tile_side * channels]
  for x in 0..tile_side {
    rgb[3 * x] = @planes[0][y * tile_side + x]
    rgb[3 * x + 1] = @planes[1][y * tile_side + x]
    rgb[3 * x + 2] = @planes[2][y * tile_side + x]
  }

  rgb
}
