// Stores what a tile's prediction gets wrong. If it's already within the limit, that's no bytes.
//
// Otherwise, each plane of corrections is cut into 64 blocks of 8 by 8, and each block is coded
// with the distribution that suits it. The stream has green, red and then blue, and for each:
//
//   1 bit      whether green's corrections were subtracted from it, as channels often err together
//   4 bits     the distribution of the next block
//   1 block    how each block's distribution differs from the one before, starting from 0
//   64 blocks  the corrections, in reading order
import ./distributions { Block, Distribution, block_size, magnitude }
import ./entropy { Stack }
import ./geometry { tile_side }
import ./quantize { Limit, distance }
import ./tile { Plane, Tile, channels, plane_size }

part proofs/tile_codec

const green = 1
const stream_order = [green, 0, 2]
const block_side = 8
const distribution_bits = 4

// The most bits that a block can take, and a plane with all that comes before its blocks.
const block_bits = block_size * distributions.precision
const plane_bits = 1 + distribution_bits + (1 + block_size) * block_bits

type BlockNumber = Int where 0 <= it < block_size

pub type Malformed {}

// Returns the bytes for a tile, and turns its prediction into what `decode` will make of them.
pub fn encode(actual: Tile, limit: Limit, edit predicted: Tile) -> List<u8> {
  claim every channel in 0..channels {
    is_close(actual, actual.planes[channel], predicted.planes[channel], limit)
  }

  claim is_well_formed(result) and decodes_to(result, limit, old predicted, predicted)
  claim never panics

  if is_within(actual, predicted, limit) { return [] }

  var corrections = Tile { width: actual.width, height: actual.height }
  for channel in 0..channels {
    invariant every done in 0..channel, at in 0..plane_size {
      predicted.planes[done][at]
        == quantize.corrected((old predicted).planes[done][at], corrections.planes[done][at], limit)
    }

    correct(
      actual,
      channel,
      limit,
      edit predicted.planes[channel],
      edit corrections.planes[channel],
    )
  }

  write_planes(corrections.planes)
}

fn write_planes(corrections: [Plane; channels]) -> List<u8> {
  spec in_order = [corrections[green], corrections[0], corrections[2]]
  claim result.size > 0 and corrections_in(result) is some(planes) and planes == in_order

  var writer = entropy.Writer.new(channels * (plane_size + block_size + 2))
  for turn, channel in reverse stream_order {
    invariant writer.room() >= turn * plane_bits + entropy.closing_bits
    invariant planes_in(
      writer.stack(),
      turn,
      if turn == 0 { [0; plane_size] } else { corrections[green] },
    ) is some(planes) and planes == in_order[turn..]

    var plane = copy corrections[channel]
    is_relative = channel != green and subtract_if_smaller(corrections[green], edit plane)
    write_plane(plane, edit writer)
    writer.put_bits(Int(is_relative), 1)
  }

  writer.finish()
}

// Corrects a prediction in place.
pub fn decode(stream: [u8], limit: Limit, edit predicted: Tile) {
  claim succeeds == is_well_formed(stream)
  claim if succeeds { decodes_to(stream, limit, old predicted, predicted) }
  claim never panics

  if stream.is_empty() { return }

  var reader = entropy.Reader.new(stream), greens: Plane = [0; plane_size]
  spec var read: List<Plane> = []
  for turn, channel in stream_order {
    invariant match planes_in(reader.stack(), turn, greens) {
      some(rest) => corrections_in(stream) is some(all) and all == read + rest
      none => corrections_in(stream) is none
    }

    invariant every other in 0..channels, at in 0..plane_size {
      before = (old predicted).planes[other][at]
      predicted.planes[other][at]
        == if turn_of(other) < turn {
          quantize.corrected(before, read[turn_of(other)][at], limit)
        } else {
          before
        }
    }

    is_relative = reader.bits(1) == 1
    var plane = read_plane(edit reader)
    if is_relative { add(greens, edit plane) }
    if channel == green { greens = plane }
    quantize.apply(plane, limit, edit predicted.planes[channel])
    spec read = read + [plane]
  }

  if not reader.is_finished() { fail Malformed {} }
}

spec fn is_close(size: Tile, a: Plane, b: Plane, limit: Limit) -> Bool {
  every y in 0..size.height, x in 0..size.width {
    distance(a[y * tile_side + x], b[y * tile_side + x]) <= limit
  }
}

fn correct(actual: Tile, channel: Size, limit: Limit, edit plane: Plane, edit corrections: Plane) {
  require channel < channels
  claim is_close(actual, actual.planes[channel], plane, limit)
  claim every at in 0..plane_size {
    plane[at] == quantize.corrected((old plane)[at], corrections[at], limit)
  }

  quantize.quantize(actual.planes[channel], plane, limit, edit corrections)
  clear_outside(actual.width, actual.height, edit corrections)
  quantize.apply(corrections, limit, edit plane)
}

simd fn is_within(actual: Tile, predicted: Tile, limit: Limit) -> Bool {
  claim if result {
    every channel in 0..channels {
      is_close(actual, actual.planes[channel], predicted.planes[channel], limit)
    }
  }

  for channel in 0..channels {
    var worst = u8(0)
    for y in 0..actual.height {
      for at in y * tile_side..y * tile_side + actual.width {
        worst = max(worst, distance(actual.planes[channel][at], predicted.planes[channel][at]))
      }
    }

    if worst > limit { return false }
  }

  true
}

fn clear_outside(width: tile.TileSide, height: tile.TileSide, edit plane: Plane) {
  claim every y in 0..height, x in 0..width {
    plane[y * tile_side + x] == (old plane)[y * tile_side + x]
  }

  for y in 0..height { plane[y * tile_side + width..(y + 1) * tile_side].fill(0) }
  plane[height * tile_side..].fill(0)
}

simd fn subtract_if_smaller(other: Plane, edit plane: Plane) -> Bool {
  claim old plane == if result { sum_of(plane, other) } else { plane }

  var alone = u32(0), relative = u32(0)
  for at in 0..plane_size {
    alone += magnitude(plane[at])
    relative += magnitude(plane[at] -% other[at])
  }

  if relative >= alone { return false }
  for at in 0..plane_size { plane[at] = plane[at] -% other[at] }
  true
}

simd fn add(other: Plane, edit plane: Plane) {
  claim plane == sum_of(old plane, other)

  for at in 0..plane_size { plane[at] = plane[at] +% other[at] }
}

simd fn write_plane(plane: Plane, edit writer: entropy.Writer) {
  proved require writer.room() >= plane_bits
  claim writer.room() > (old writer).room() - plane_bits
  claim never panics
  claim plane_in(writer.stack()) == ParsedPlane { plane, rest: (old writer).stack() }

  var chosen: Block = [0; block_size]
  for number in reverse 0..block_size {
    invariant writer.room() >= (old writer).room() - (block_size - number) * block_bits
    invariant blocks_in(writer.stack(), chosen[number..]) is some(parsed)
      and parsed.rest == (old writer).stack()
      and every later in number..block_size {
        has_block(plane, later, parsed.blocks[later - number])
      }

    block = get_block(plane, number)
    distribution = distributions.choose(block)
    writer.put_block(block, distribution)
    chosen[number] = u8(distribution)
  }

  prove blocks_in(writer.stack(), chosen) is some(parsed) and joined(parsed.blocks) == plane
  var changes = copy chosen
  for number in 1..block_size { changes[number] = chosen[number] -% chosen[number - 1] }
  prove every number in 0..block_size { running_totals(changes)[number] == chosen[number] }
  prove running_totals(changes) == chosen
  distribution = distributions.choose(changes)
  writer.put_block(changes, distribution)
  writer.put_bits(distribution, distribution_bits)
}

simd fn read_plane(edit reader: entropy.Reader) -> Plane {
  proved require reader.position <= 1 << 20
  claim reader.position < old reader.position + plane_bits
  claim never panics
  claim succeeds == (plane_in((old reader).stack()) is not none)
  claim if succeeds {
    plane_in((old reader).stack()) == ParsedPlane { plane: result, rest: reader.stack() }
  }

  of_changes = reader.bits(distribution_bits)
  changes = reader.block(of_changes)
  var plane: Plane = [0; plane_size], chosen = u8(0)
  spec totals = running_totals(changes)
  spec whole = blocks_in(reader.stack(), totals)
  for number in 0..block_size {
    invariant reader.position <= old reader.position + distribution_bits + (1 + number) * block_bits
    invariant chosen == if number == 0 { 0 } else { totals[number - 1] }
    invariant match blocks_in(reader.stack(), totals[number..]) {
      some(later) =>
        whole is some(all) and all.rest == later.rest and all.blocks[number..] == later.blocks
      none => whole is none
    }

    invariant if whole is some(all) {
      every at in 0..plane_size {
        if block_of(at) < number { plane[at] == sample_in(all.blocks, at) }
      }
    }

    chosen = chosen +% changes[number]
    prove totals[number..][0] == chosen and totals[number..][1..] == totals[number + 1..]
    distribution = Distribution.of(chosen) else fail Malformed {}
    set_block(edit plane, number, reader.block(distribution))
  }

  prove whole is some(all) and plane == joined(all.blocks)
  plane
}

inline fn get_block(plane: Plane, number: BlockNumber) -> Block {
  claim has_block(plane, number, result)

  var block: Block = [0; block_size]
  for y in 0..block_side {
    invariant every at in 0..plane_size {
      if block_of(at) == number and place_in_block(at) < y * block_side {
        plane[at] == block[place_in_block(at)]
      }
    }

    block.store_le64(y * block_side, plane.load_le64(row_at(number, y)))
  }

  block
}

inline fn set_block(edit plane: Plane, number: BlockNumber, block: Block) {
  claim every at in 0..plane_size {
    plane[at] == if block_of(at) == number { block[place_in_block(at)] } else { (old plane)[at] }
  }

  for y in 0..block_side {
    invariant every at in 0..plane_size {
      is_done = block_of(at) == number and place_in_block(at) < y * block_side
      plane[at] == if is_done { block[place_in_block(at)] } else { (old plane)[at] }
    }

    plane.store_le64(row_at(number, y), block.load_le64(y * block_side))
  }
}

// Returns where one of a block's rows starts in its plane.
inline fn row_at(number: BlockNumber, y: Size) -> Size {
  require y < block_side

  (number / block_side * block_side + y) * tile_side + number % block_side * block_side
}
