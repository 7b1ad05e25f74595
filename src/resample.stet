// Moves between levels: halving by the average of four pixels, and enlarging as a prediction.
import ./geometry { tile_side }
import ./tile { Plane, channels }

pub const half_side = tile_side / 2

// A tile's parents, with a border of one pixel.
pub const patch_side = half_side + 2
pub type Patch = [[u8; patch_side]; patch_side]

// One channel of the pixel at `x` in the row that two rows are halved into.
spec fn averaged(upper: [u8], lower: [u8], x: Int, channel: Int) -> Int {
  (left, right) =
    (2 * x * channels + channel, min(2 * x + 1, upper.size / channels - 1) * channels + channel)
  top = Int(upper.get(left) else 0) + (upper.get(right) else 0)
  (top + (lower.get(left) else 0) + (lower.get(right) else 0) + 2) / 4
}

spec fn is_halved(upper: [u8], lower: [u8], out: [u8]) -> Bool {
  opaque

  every at, value in out {
    value == averaged(upper, lower, at / channels, at % channels)
  }
}

spec fn line_of(rows: [u8], width: Int, y: Int) -> [u8] {
  (start, size) = (y * (width * channels), width * channels)
  if 0 <= start <= start + size <= rows.size { rows[start..start + size] } else { [] }
}

// Whether row `y` of `halved` is the average of the two rows below it.
spec fn is_row_halved(rows: [u8], width: geometry.Side, halved: [u8], y: Int) -> Bool {
  lower = line_of(rows, width, min(2 * y + 1, rows.size / (width * channels) - 1))
  is_halved(line_of(rows, width, 2 * y), lower, line_of(halved, (width + 1) / 2, y))
}

// Halves rows of `width` RGB pixels. A last row or column with no partner is paired with itself.
pub fn halve(rows: [u8], width: geometry.Side) -> List<u8> {
  spec half_height = (rows.size / (width * channels) + 1) / 2
  claim result.size == half_height * ((width + 1) / 2 * channels)
  claim every y in 0..half_height { is_row_halved(rows, width, result, y) }

  (row_size, half_size) = (width * channels, (width + 1) / 2 * channels)
  height = rows.size / row_size
  var halved = List.filled((height + 1) / 2 * half_size, u8(0))
  for y in 0..(height + 1) / 2 {
    invariant every done in 0..y { is_row_halved(rows, width, halved, done) }

    lower = rows.chunk(min(2 * y + 1, height - 1), row_size)
    halve_pair(rows.chunk(2 * y, row_size), lower, edit halved.chunk(y, half_size))
  }

  halved
}

simd fn halve_pair(upper: [u8], lower: [u8], edit out: [u8]) {
  require lower.size == upper.size, 2 * out.size >= upper.size
  proved require upper.size % channels == 0
    and out.size == (upper.size / channels + 1) / 2 * channels
  claim is_halved(upper, lower, out)

  pairs = upper.size / 6
  for x in 0..pairs {
    invariant every at in 0..3 * x {
      out[at] == averaged(upper, lower, at / channels, at % channels)
    }

    out[3 * x] = average(upper, lower, 6 * x, 6 * x + 3)
    out[3 * x + 1] = average(upper, lower, 6 * x + 1, 6 * x + 4)
    out[3 * x + 2] = average(upper, lower, 6 * x + 2, 6 * x + 5)
  }

  for at in 6 * pairs..upper.size { out[at - 3 * pairs] = average(upper, lower, at, at) }
}

inline fn average(upper: [u8], lower: [u8], left: Size, right: Size) -> u8 {
  require left <= right < upper.size, lower.size == upper.size

  u8((u16(upper[left]) + u16(upper[right]) + u16(lower[left]) + u16(lower[right]) + 2) >> 2)
}

// Eight times the child at `at`, from its parent and the parent's neighbors along one axis.
pub spec fn child(before: Int, parent: Int, after: Int, at: Int) -> Int {
  8 * parent + if at % 2 == 0 { before - after } else { after - before }
}

// The sample for a child along both axes.
pub spec fn from_children(value: Int) -> u8 { u8((value + 32).floor_div(64).clamp(0, 255)) }

pub spec fn widened(line: [u8; patch_side], x: Int) -> Int {
  require 0 <= x < tile_side

  child(line[x / 2], line[x / 2 + 1], line[x / 2 + 2], x)
}

pub spec fn enlarged(patch: Patch, x: Int, y: Int) -> u8 {
  require 0 <= x < tile_side, 0 <= y < tile_side

  (upper, lower) = (widened(patch[y / 2], x), widened(patch[y / 2 + 2], x))
  from_children(child(upper, widened(patch[y / 2 + 1], x), lower, y))
}

// Doubles a patch. Along each axis, a parent's two children lie an eighth of the difference between
// its neighbors to either side of it. Unlike bilinear enlargement, that keeps the parent's average,
// so it leaves less to correct.
pub simd fn enlarge(patch: Patch, edit plane: Plane) {
  claim every y in 0..tile_side, x in 0..tile_side {
    plane[y * tile_side + x] == enlarged(patch, x, y)
  }

  var wide = [[Eighths(0); tile_side]; patch_side]
  for y in 0..patch_side {
    for x in 0..half_side {
      invariant every row in 0..patch_side, column in 0..tile_side {
        if row < y or (row == y and column < 2 * x) {
          wide[row][column] == widened(patch[row], column)
        }
      }

      center = 8 * i16(patch[y][x + 1])
      slope = i16(patch[y][x + 2]) - i16(patch[y][x])
      wide[y][2 * x] = center - slope
      wide[y][2 * x + 1] = center + slope
    }
  }

  for y in 0..half_side {
    for x in 0..tile_side {
      invariant every row in 0..tile_side, column in 0..tile_side {
        if row / 2 < y or (row / 2 == y and column < x) {
          plane[row * tile_side + column] == enlarged(patch, column, row)
        }
      }

      center = 8 * wide[y + 1][x]
      slope = wide[y + 2][x] - wide[y][x]
      plane[2 * y * tile_side + x] = from_sixty_fourths(center - slope)
      plane[(2 * y + 1) * tile_side + x] = from_sixty_fourths(center + slope)
    }
  }
}

type Eighths = i16 where -255 <= it <= 9 * 255

// A sharp edge overshoots, so the result is clamped.
inline fn from_sixty_fourths(value: i16) -> u8 {
  require value < 32_000

  u8(((value + 32) >> 6).clamp(0, 255))
}
