// Codes blocks of bytes with tabled asymmetric numeral systems (tANS), which can spend less than a
// bit on a value, and takes one lookup to decode it.
//
// Four states take turns, so that their lookups overlap. The coder is a stack: a Reader gets back
// what a Writer was given in reverse order. A stream is read lowest bit first, and holds up to
// seven zeros, a one, the four states, and then the bits that each value needs.
import cursor/low_bits
import ./distributions { Block, Distribution, block_size, precision, total_frequency }

const lanes = 4

type State = u16 where it < total_frequency
type BitCount = u8 where it <= precision

// From one state: the value that it stands for, and how to get the next state.
data Decoding { value: u8, bits: BitCount, base: State }

// For one value: a state sheds `(state + bias) >> 12` bits. What's left of it, plus `offset`, is
// the next state's position in `states`.
data Encoding { bias: u16, offset: i16 }

data Table {
  decodings: [Decoding; total_frequency],
  encodings: [Encoding; 256],
  states: [State; total_frequency],
}

const tables = List.filled_by(distributions.count, distribution => build_table(distribution))

fn build_table(distribution: Distribution) -> Table {
  var built = Table {
    decodings: [Decoding { value: 0, bits: 0, base: 0 }; total_frequency],
    encodings: [Encoding { bias: 0, offset: 0 }; 256],
    states: [0; total_frequency],
  }

  frequencies = distributions.frequencies(distribution)
  var slots = List<(Int, Int)>()
  for value, frequency in frequencies {
    if frequency == 0 { continue }

    // States below `frequency << most_bits` shed one bit fewer.
    most_bits = precision + 1 - frequency.bit_width()
    built.encodings[value] = Encoding {
      bias: u16((most_bits << 12) + total_frequency - (frequency << most_bits)),
      offset: i16(slots.size - frequency),
    }

    for rank in frequency..2 * frequency { slots.push((value, rank)) }
  }

  // Each value's states are spread evenly among the others'.
  slots.sort_by_int(((value, rank)) => ((2 * rank + 1) << 16) / frequencies[value])
  for state, (value, rank) in slots {
    bits = precision + 1 - rank.bit_width()
    base = u16((rank << bits) - total_frequency)
    built.decodings[state] = Decoding { value: u8(value), bits: u8(bits), base }
    built.states[rank + built.encodings[value].offset] = u16(state)
  }

  built
}

// Fills its buffer from the end. `pending` holds the `count` bits that come before `buffer[start]`.
pub type Writer {
  buffer: List<u8>,
  start: Int,
  pending: u64 = 0,
  count: Int = 0,
  states: [State; lanes] = [0; lanes],
}

// Makes room for this many values, in blocks or alone.
pub fn Writer.new(max_values: Size) -> Writer {
  size = ((max_values + lanes) * precision + 1).ceil_div(8) + 8
  Writer { buffer: List.filled(size, u8(0)), start: size }
}

// Writes a value as it is.
pub fn Writer.put_bits(edit self, value: Size, bits: BitCount) {
  require value < 1 << bits

  @pending = (@pending <<% bits) | u64(value)
  @count += bits
  flush(edit @buffer, edit @start, @pending, edit @count)
}

inline fn flush(edit buffer: [u8], edit start: Int, pending: u64, edit count: Int) {
  buffer.store_le64(start - 8, pending.rotate_right(count))
  start -= count >> 3
  count &= 7
}

// The distribution has to be one that can code the block, as `distributions.choose` returns.
pub simd fn Writer.put_block(edit self, block: Block, distribution: Distribution) {
  if distribution == 0 { return }
  coder = tables[distribution]
  var start = @start, pending = @pending, count = @count

  // In an array, the states would be kept in a vector, which is slower here.
  var [a, b, c, d] = @states
  for group in reverse 0..block_size / lanes {
    d = coder.put(block[group * lanes + 3], d, edit pending, edit count)
    c = coder.put(block[group * lanes + 2], c, edit pending, edit count)
    b = coder.put(block[group * lanes + 1], b, edit pending, edit count)
    a = coder.put(block[group * lanes], a, edit pending, edit count)
    flush(edit @buffer, edit start, pending, edit count)
  }

  (@start, @pending, @count, @states) = (start, pending, count, [a, b, c, d])
}

// Returns the next state.
inline fn Table.put(self, value: u8, state: State, edit pending: u64, edit count: Int) -> State {
  encoding = @encodings[value]
  bits = (Int(state) + encoding.bias) >> 12
  pending = (pending <<% bits) | (u64(state) & ((u64(1) << bits) - 1))
  count += bits
  @states[((Int(state) + total_frequency) >> bits) + encoding.offset]
}

pub fn Writer.finish(edit self) -> List<u8> {
  for lane in reverse 0..lanes { @put_bits(@states[lane], precision) }
  @put_bits(1, 1)
  @put_bits(0, u8((8 - @count) % 8))
  copy @buffer[@start..]
}

// Past the end of its stream, a Reader gets zeros. Ask `is_finished` before trusting what it read.
pub type Reader { stream: [u8], position: Int, states: [State; lanes] = [0; lanes] }

pub fn Reader.new(stream: [u8]) -> Reader {
  var reader = Reader { stream, position: low_bits.peek_at(stream, 0).trailing_zeros() + 1 }
  for lane in 0..lanes { reader.states[lane] = u16(reader.bits(precision)) }
  reader
}

pub fn Reader.bits(edit self, bits: BitCount) -> Int {
  value = low_bits.peek_at(@stream, @position) & ((u64(1) << bits) - 1)
  @position += bits
  Int(value)
}

pub simd fn Reader.block(edit self, distribution: Distribution) -> Block {
  var block: Block = [0; block_size]
  if distribution == 0 { return block }
  coder = tables[distribution]
  var position = @position, states = @states
  for group in 0..block_size / lanes {
    var word = low_bits.peek_at(@stream, position), used = 0
    for lane in 0..lanes {
      decoding = coder.decodings[states[lane]]
      block[group * lanes + lane] = decoding.value
      states[lane] = decoding.base | u16(word & ((u64(1) << decoding.bits) - 1))
      word >>= decoding.bits
      used += decoding.bits
    }

    position += used
  }

  (@position, @states) = (position, states)
  block
}

// Whether it has read exactly what a Writer wrote.
pub fn Reader.is_finished(self) -> Bool {
  @position == 8 * @stream.size and @states.all(state => state == 0)
}
