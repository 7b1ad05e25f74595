// Stores what a tile's prediction gets wrong. If it's already within the limit, that's no bytes.
//
// Otherwise, each plane of corrections is cut into 64 blocks of 8 by 8, and each block is coded
// with the distribution that suits it. The stream has green, red and then blue, and for each:
//
//   1 bit      whether green's corrections were subtracted from it, as channels often err together
//   4 bits     the distribution of the next block
//   1 block    how each block's distribution differs from the one before, starting from 0
//   64 blocks  the corrections, in reading order
import ./distributions { Block, Distribution, block_size, magnitude }
import ./entropy
import ./geometry { tile_side }
import ./quantize { Limit, distance }
import ./tile { Plane, Tile, channels, plane_size }

const green = 1
const stream_order = [green, 0, 2]
const block_side = 8
const distribution_bits = 4

type BlockNumber = Int where 0 <= it < block_size

pub type Malformed {}

// Returns the bytes for a tile, and turns its prediction into what `decode` will make of them.
pub fn encode(actual: Tile, limit: Limit, edit predicted: Tile) -> List<u8> {
  claim every channel in 0..channels {
    is_close(actual, actual.planes[channel], predicted.planes[channel], limit)
  }

  if is_within(actual, predicted, limit) { return [] }

  var corrections = Tile { width: actual.width, height: actual.height }
  for channel in 0..channels {
    correct(
      actual,
      channel,
      limit,
      edit predicted.planes[channel],
      edit corrections.planes[channel],
    )
  }

  var writer = entropy.Writer.new(channels * (plane_size + block_size + 2))
  for channel in reverse stream_order {
    var plane = copy corrections.planes[channel]
    is_relative = channel != green and subtract_if_smaller(corrections.planes[green], edit plane)
    write_plane(plane, edit writer)
    writer.put_bits(Int(is_relative), 1)
  }

  writer.finish()
}

// Corrects a prediction in place.
pub fn decode(stream: [u8], limit: Limit, edit predicted: Tile) {
  if stream.is_empty() { return }

  var reader = entropy.Reader.new(stream), greens: Plane = [0; plane_size]
  for channel in stream_order {
    is_relative = reader.bits(1) == 1
    var plane = read_plane(edit reader)
    if is_relative { add(greens, edit plane) }
    if channel == green { greens = plane }
    quantize.apply(plane, limit, edit predicted.planes[channel])
  }

  if not reader.is_finished() { fail Malformed {} }
}

spec fn is_close(size: Tile, a: Plane, b: Plane, limit: Limit) -> Bool {
  every y in 0..size.height, x in 0..size.width {
    distance(a[y * tile_side + x], b[y * tile_side + x]) <= limit
  }
}

fn correct(actual: Tile, channel: Size, limit: Limit, edit plane: Plane, edit corrections: Plane) {
  require channel < channels
  claim is_close(actual, actual.planes[channel], plane, limit)

  quantize.quantize(actual.planes[channel], plane, limit, edit corrections)
  clear_outside(actual.width, actual.height, edit corrections)
  quantize.apply(corrections, limit, edit plane)
}

simd fn is_within(actual: Tile, predicted: Tile, limit: Limit) -> Bool {
  claim if result {
    every channel in 0..channels {
      is_close(actual, actual.planes[channel], predicted.planes[channel], limit)
    }
  }

  for channel in 0..channels {
    var worst = u8(0)
    for y in 0..actual.height {
      for at in y * tile_side..y * tile_side + actual.width {
        worst = max(worst, distance(actual.planes[channel][at], predicted.planes[channel][at]))
      }
    }

    if worst > limit { return false }
  }

  true
}

fn clear_outside(width: tile.TileSide, height: tile.TileSide, edit plane: Plane) {
  claim every y in 0..height, x in 0..width {
    plane[y * tile_side + x] == (old plane)[y * tile_side + x]
  }

  for y in 0..height { plane[y * tile_side + width..(y + 1) * tile_side].fill(0) }
  plane[height * tile_side..].fill(0)
}

simd fn subtract_if_smaller(other: Plane, edit plane: Plane) -> Bool {
  var alone = u32(0), relative = u32(0)
  for at in 0..plane_size {
    alone += magnitude(plane[at])
    relative += magnitude(plane[at] -% other[at])
  }

  if relative >= alone { return false }
  for at in 0..plane_size { plane[at] = plane[at] -% other[at] }
  true
}

simd fn add(other: Plane, edit plane: Plane) {
  for at in 0..plane_size { plane[at] = plane[at] +% other[at] }
}

simd fn write_plane(plane: Plane, edit writer: entropy.Writer) {
  var chosen: Block = [0; block_size]
  for number in reverse 0..block_size {
    var block: Block = [0; block_size]
    for y in 0..block_side {
      block.store_le64(y * block_side, plane.load_le64(row_at(number, y)))
    }

    distribution = distributions.choose(block)
    writer.put_block(block, distribution)
    chosen[number] = u8(distribution)
  }

  var changes = copy chosen
  for number in 1..block_size { changes[number] = chosen[number] -% chosen[number - 1] }
  distribution = distributions.choose(changes)
  writer.put_block(changes, distribution)
  writer.put_bits(distribution, distribution_bits)
}

simd fn read_plane(edit reader: entropy.Reader) -> Plane {
  of_changes = reader.bits(distribution_bits)
  changes = reader.block(of_changes)
  var plane: Plane = [0; plane_size], chosen = u8(0)
  for number in 0..block_size {
    chosen = chosen +% changes[number]
    distribution = Distribution.of(chosen) else fail Malformed {}
    block = reader.block(distribution)
    for y in 0..block_side {
      plane.store_le64(row_at(number, y), block.load_le64(y * block_side))
    }
  }

  plane
}

// Returns where one of a block's rows starts in its plane.
inline fn row_at(number: BlockNumber, y: Size) -> Size {
  require y < block_side

  (number / block_side * block_side + y) * tile_side + number % block_side * block_side
}
