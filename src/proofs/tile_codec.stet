// What a tile's stream means, as a plain decoder. `decode` is proved to follow it on any bytes, and
// `encode` to write bytes that mean its own corrections.
part of tile_codec

pub spec fn is_well_formed(stream: [u8]) -> Bool {
  opaque

  stream.size == 0 or corrections_in(stream) is not none
}

// What a stream makes of the predicted sample at one place in one plane.
pub spec fn decoded(stream: [u8], limit: Limit, channel: Int, at: Int, predicted: u8) -> u8 {
  opaque

  if stream.size == 0 or not (0 <= channel < channels and 0 <= at < plane_size) { return predicted }
  planes = corrections_in(stream) else return predicted
  quantize.corrected(predicted, planes[turn_of(channel)][at], limit)
}

// Whether a stream turns the prediction `before` into `after`.
pub spec fn decodes_to(stream: [u8], limit: Limit, before: Tile, after: Tile) -> Bool {
  every channel in 0..channels, at in 0..plane_size {
    after.planes[channel][at] == decoded(stream, limit, channel, at, before.planes[channel][at])
  }
}

// A channel's position in the stream.
spec fn turn_of(channel: Int) -> Int {
  if channel == green { 0 } else { max(channel, 1) }
}

spec fn corrections_in(stream: [u8]) -> List<Plane>? {
  planes_in(Stack.of_stream(stream), 0, [0; plane_size])
}

// The planes that are left once `done` have been read. Nothing may follow them.
spec fn planes_in(stack: Stack, done: Int, greens: Plane) -> List<Plane>? {
  require 0 <= done <= channels
  decreases channels - done
  claim if result is some(planes) { planes.size == channels - done }

  if done == channels {
    return if stack == Stack.empty() { [] } else { none }
  }

  stored = try plane_in(stack.after_number(1))
  plane = if stack.number(1) == 1 { sum_of(stored.plane, greens) } else { stored.plane }
  rest = try planes_in(stored.rest, done + 1, if done == 0 { plane } else { greens })
  [plane] + rest
}

spec fn sum_of(a: Plane, b: Plane) -> Plane {
  opaque

  claim every at in 0..plane_size { result[at] == a[at] +% b[at] }

  var sum = a
  for at in 0..plane_size { sum[at] = a[at] +% b[at] }
  sum
}

spec data ParsedPlane { plane: Plane, rest: Stack }
spec data ParsedBlocks { blocks: List<List<u8>>, rest: Stack }

spec fn plane_in(stack: Stack) -> ParsedPlane? {
  opaque

  of_changes = stack.number(distribution_bits) % distributions.count
  start = stack.after_number(distribution_bits)
  parsed = try blocks_in(start.after_block(of_changes), running_totals(start.block(of_changes)))
  ParsedPlane { plane: joined(parsed.blocks), rest: parsed.rest }
}

spec fn running_totals(changes: [u8]) -> [u8] {
  claim result.size == changes.size
  claim every i in 0..changes.size {
    result[i] == if i == 0 { changes[0] } else { result[i - 1] +% changes[i] }
  }

  if changes.size <= 1 { return changes }
  earlier = running_totals(changes[..changes.size - 1])
  earlier + [earlier[changes.size - 2] +% changes[changes.size - 1]]
}

// A block for each of these distributions.
spec fn blocks_in(stack: Stack, chosen: [u8]) -> ParsedBlocks? {
  decreases chosen.size
  claim if result is some(parsed) {
    parsed.blocks.size == chosen.size and every block in parsed.blocks { block.size == block_size }
  }

  if chosen.size == 0 { return ParsedBlocks { blocks: [], rest: stack } }
  if chosen[0] >= distributions.count { return none }
  later = try blocks_in(stack.after_block(chosen[0]), chosen[1..])
  ParsedBlocks { blocks: [stack.block(chosen[0])] + later.blocks, rest: later.rest }
}

// Which block a place in a plane is in, and where in that block.
spec fn block_of(at: Int) -> Int { at / 512 * 8 + at % 64 / 8 }
spec fn place_in_block(at: Int) -> Int { at % 512 / 64 * 8 + at % 8 }

spec fn sample_in(blocks: [List<u8>], at: Int) -> u8 {
  block = blocks.get(block_of(at)) else return 0
  block.get(place_in_block(at)) else 0
}

spec fn joined(blocks: [List<u8>]) -> Plane {
  opaque

  claim every at in 0..plane_size { result[at] == sample_in(blocks, at) }

  var plane: Plane = [0; plane_size]
  for at in 0..plane_size { plane[at] = sample_in(blocks, at) }
  plane
}

// Whether these values are one of a plane's blocks.
spec fn has_block(plane: Plane, number: Int, block: [u8]) -> Bool {
  block.size == block_size and every at in 0..plane_size {
    if block_of(at) == number { plane[at] == block[place_in_block(at)] }
  }
}
