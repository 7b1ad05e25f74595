// Codes blocks of bytes with tabled asymmetric numeral systems (tANS), which can spend less than a
// bit on a value, and takes one lookup to decode it.
//
// Four states take turns, so that their lookups overlap. The coder is a stack: a Reader gets back
// what a Writer was given in reverse order. A stream is read lowest bit first, and holds up to
// seven zeros, a one, the four states, and then the bits that each value needs.
import cursor/low_bits
import ./distributions { Block, Distribution, block_size, precision, total_frequency }
import ./proofs/bit_list

part proofs/entropy

const lanes = 4

type State = u16 where it < total_frequency
type BitCount = u8 where it <= precision

// From one state: the value that it stands for, and how to get the next state.
data Decoding { value: u8, bits: BitCount, base: State }

// For one value: a state sheds `(state + bias) >> 12` bits. What's left of it, plus `offset`, is
// the next state's position in `states`.
data Encoding { bias: u16, offset: i16 }

data Table {
  decodings: [Decoding; total_frequency],
  encodings: [Encoding; 256],
  states: [State; total_frequency],
}

type Tables { all: List<Table> } where all.size == distributions.count
  // Decoding undoes encoding, for every value and state. Distribution 0 needs no table.
  claim every distribution: Distribution, value: u8 {
    if distribution > 0 and distributions.can_code(distribution, value) {
      @all[distribution].undoes(value)
    }
  }

const tables = build_tables()

// Nothing is proved of how a table is made. A proved check stops the build if one is wrong.
fn build_tables() -> Tables {
  all = List.filled_by(distributions.count, distribution => build_table(distribution))
  if not are_sound(all) { panic("a table doesn't decode what it encodes") }
  Tables { all }
}

fn build_table(distribution: Distribution) -> Table {
  var built = Table {
    decodings: [Decoding { value: 0, bits: 0, base: 0 }; total_frequency],
    encodings: [Encoding { bias: 0, offset: 0 }; 256],
    states: [0; total_frequency],
  }

  frequencies = distributions.frequencies(distribution)
  var slots = List<(Int, Int)>()
  for value, frequency in frequencies {
    if frequency == 0 { continue }

    // States below `frequency << most_bits` shed one bit fewer.
    most_bits = precision + 1 - frequency.bit_width()
    built.encodings[value] = Encoding {
      bias: u16((most_bits << 12) + total_frequency - (frequency << most_bits)),
      offset: i16(slots.size - frequency),
    }

    for rank in frequency..2 * frequency { slots.push((value, rank)) }
  }

  // Each value's states are spread evenly among the others'.
  slots.sort_by_int(((value, rank)) => ((2 * rank + 1) << 16) / frequencies[value])
  for state, (value, rank) in slots {
    bits = precision + 1 - rank.bit_width()
    base = u16((rank << bits) - total_frequency)
    built.decodings[state] = Decoding { value: u8(value), bits: u8(bits), base }
    built.states[rank + built.encodings[value].offset] = u16(state)
  }

  built
}

// Fills its buffer from the end. `pending` holds the `count` bits that come before `buffer[start]`.
pub type Writer {
  buffer: List<u8>,
  start: Int,
  pending: u64 = 0,
  count: Int = 0,
  states: [State; lanes] = [0; lanes],
}
  claim 0 <= @count < 8 and 0 <= @start <= @buffer.size

// How many more bits it can take.
pub spec fn Writer.room(self) -> Int { 8 * (@start - 8) - @count }

// The most that `finish` adds, apart from its padding.
pub const closing_bits = lanes * precision + 1

// Makes room for this many values, in blocks or alone.
pub fn Writer.new(max_values: Size) -> Writer {
  claim result.stack() == Stack.empty() and result.room() >= max_values * precision + closing_bits

  size = (max_values * precision + closing_bits).ceil_div(8) + 8
  Writer { buffer: List.filled(size, u8(0)), start: size }
}

// Writes a value as it is.
pub fn Writer.put_bits(edit self, value: Size, bits: BitCount) {
  require value < 1 << bits
  proved require @room() >= 0
  claim @stack().number(bits) == value and @stack().after_number(bits) == (old self).stack()
  claim @count == (old @count + bits) % 8 and @room() == (old self).room() - bits
  claim never panics

  proof bit_list.shift_prepends(@pending, @count, u64(value), bits)
  proof bit_list.word_is_read(u64(value), bits, @stack().bits)
  @pending = (@pending <<% bits) | u64(value)
  @count += bits
  flush(edit @buffer, edit @start, @pending, edit @count)
}

inline fn flush(edit buffer: [u8], edit start: Int, pending: u64, edit count: Int) {
  proved require 0 <= count < 64
  claim written_bits(buffer, start, pending, count)
    == written_bits(old buffer, old start, pending, old count)
  claim count == old count % 8 and start == old start - old count / 8 and 0 <= start <= buffer.size

  buffer.store_le64(start - 8, pending.rotate_right(count))
  proof bit_list.store_keeps_bits(old buffer, buffer, start, pending, count)
  start -= count >> 3
  count &= 7
}

pub simd fn Writer.put_block(edit self, block: Block, distribution: Distribution) {
  proved require every value in block { distributions.can_code(distribution, value) }
  proved require @room() >= block_size * precision
  claim @room() >= (old self).room() - block_size * precision
  claim never panics
  claim @stack().block(distribution) == block
  claim @stack().after_block(distribution) == (old self).stack()

  if distribution == 0 { return }
  coder = tables.all[distribution]
  var start = @start, pending = @pending, count = @count
  spec goal = Goal { block, distribution, below: @stack() }

  // In an array, the states would be kept in a vector, which is slower here.
  var [a, b, c, d] = @states
  for group in reverse 0..block_size / lanes {
    invariant 0 <= count < 8 and 0 <= start <= @buffer.size
    invariant 8 * (start - 8) - count
      >= (old self).room() - (block_size - group * lanes) * precision
    invariant gives(
      stack_of(written_bits(@buffer, start, pending, count), [a, b, c, d]),
      goal,
      group * lanes,
    )

    spec rest = bit_list.from_bytes(@buffer, 8 * start)
    proof put_is_undone(goal, group * lanes + 3, [a, b, c, d], pending, count, rest)
    d = coder.put(block[group * lanes + 3], d, edit pending, edit count)
    proof put_is_undone(goal, group * lanes + 2, [a, b, c, d], pending, count, rest)
    c = coder.put(block[group * lanes + 2], c, edit pending, edit count)
    proof put_is_undone(goal, group * lanes + 1, [a, b, c, d], pending, count, rest)
    b = coder.put(block[group * lanes + 1], b, edit pending, edit count)
    proof put_is_undone(goal, group * lanes, [a, b, c, d], pending, count, rest)
    a = coder.put(block[group * lanes], a, edit pending, edit count)
    flush(edit @buffer, edit start, pending, edit count)
  }

  (@start, @pending, @count, @states) = (start, pending, count, [a, b, c, d])
}

// Returns the next state.
inline fn Table.put(self, value: u8, state: State, edit pending: u64, edit count: Int) -> State {
  encoding = @encodings[value]
  bits = (Int(state) + encoding.bias) >> 12
  pending = (pending <<% bits) | (u64(state) & ((u64(1) << bits) - 1))
  count += bits
  @states[((Int(state) + total_frequency) >> bits) + encoding.offset]
}

pub fn Writer.finish(edit self) -> List<u8> {
  proved require @room() >= closing_bits
  claim never panics
  claim Stack.of_stream(result) == (old self).stack() and result.size > 0

  for lane in reverse 0..lanes {
    invariant @room() > lane * precision
    invariant @states == old @states and has_states(@stack(), lane, (old self).stack())

    @put_bits(@states[lane], precision)
  }

  @put_bits(1, 1)
  padding = u8((8 - @count) % 8)
  @put_bits(0, padding)
  proof bit_list.slice_has_same_bits(@buffer, @start)
  proof start_is_read(@buffer[@start..], padding, (old self).stack())
  copy @buffer[@start..]
}

// Past the end of its stream, a Reader gets zeros. Ask `is_finished` before trusting what it read.
pub type Reader { stream: [u8], pub readonly position: Int, states: [State; lanes] = [0; lanes] }
  claim @position >= 0

pub fn Reader.new(stream: [u8]) -> Reader {
  claim result.stack() == Stack.of_stream(stream) and result.position <= 65 + lanes * precision

  var reader = Reader { stream, position: low_bits.peek_at(stream, 0).trailing_zeros() + 1 }
  spec start = reader.position
  for lane in 0..lanes {
    invariant reader.stream == stream and reader.position == start + lane * precision
    invariant every done in 0..lane { reader.states[done] == state_at(stream, start, done) }

    proof bit_list.bytes_are_read(stream, reader.position, precision)
    reader.states[lane] = u16(reader.bits(precision))
  }

  reader
}

pub fn Reader.bits(edit self, bits: BitCount) -> Int {
  claim result == (old self).stack().number(bits)
    and @stack() == (old self).stack().after_number(bits)
  claim 0 <= result < 1 << bits and @position == old @position + bits

  proof bit_list.bytes_are_read(@stream, @position, bits)
  proof low_bits.buffer_has_number(
    low_bits.peek_at(@stream, @position),
    @stream,
    @position,
    64 - (@position & 7),
    bits,
  )
  value = low_bits.peek_at(@stream, @position) & ((u64(1) << bits) - 1)
  @position += bits
  Int(value)
}

pub simd fn Reader.block(edit self, distribution: Distribution) -> Block {
  proved require @position <= 1 << 60
  claim @position <= old @position + block_size * precision
  claim never panics
  claim result == (old self).stack().block(distribution)
  claim @stack() == (old self).stack().after_block(distribution)

  var block: Block = [0; block_size]
  if distribution == 0 { return block }
  coder = tables.all[distribution]
  var position = @position, states = @states
  for group in 0..block_size / lanes {
    invariant 0 <= position <= @position + group * lanes * precision
    invariant has_read(
      @stack(),
      distribution,
      block,
      group * lanes,
      unread(@stream, position, states),
    )

    var word = low_bits.peek_at(@stream, position), used = 0
    spec peeked = 64 - (position & 7)
    for lane in 0..lanes {
      invariant 0 <= used <= lane * precision
      invariant low_bits.is_buffer_at(word, @stream, position + used, peeked - used)
      invariant has_read(
        @stack(),
        distribution,
        block,
        group * lanes + lane,
        unread(@stream, position + used, states),
      )

      decoding = coder.decodings[states[lane]]
      proof bit_list.bytes_are_read(@stream, position + used, decoding.bits)
      proof low_bits.buffer_has_number(word, @stream, position + used, peeked - used, decoding.bits)
      proof low_bits.shift_keeps_buffer(
        word,
        @stream,
        position + used,
        peeked - used,
        decoding.bits,
      )
      block[group * lanes + lane] = decoding.value
      states[lane] = decoding.base | u16(word & ((u64(1) << decoding.bits) - 1))
      word >>= decoding.bits
      used += decoding.bits
    }

    position += used
  }

  (@position, @states) = (position, states)
  block
}

// Whether it has read exactly what a Writer wrote.
pub fn Reader.is_finished(self) -> Bool {
  claim result == (@stack() == Stack.empty())

  @position == 8 * @stream.size and @states.all(state => state == 0)
}
