// The coder as a plain stack of bits, which the Writer and the Reader are both proved to follow.
part of entropy

// All that's left to read. `size` counts the bits, and goes below 0 after a read past the end.
pub spec data Stack { bits: List<Bool>, size: Int, states: [State; lanes] }

pub spec fn Stack.empty() -> Stack { Stack { bits: [], size: 0, states: [0; lanes] } }

pub spec fn Stack.number(self, count: Int) -> Int { bit_list.number(@bits, count) }

pub spec fn Stack.after_number(self, count: Int) -> Stack {
  Stack { bits: bit_list.skip(@bits, count), size: @size - count, states: @states }
}

// A whole stream, once its padding and its states have been read.
pub spec fn Stack.of_stream(stream: [u8]) -> Stack {
  opaque

  start = low_bits.word_at(stream, 0).trailing_zeros() + 1
  states = [
    state_at(stream, start, 0),
    state_at(stream, start, 1),
    state_at(stream, start, 2),
    state_at(stream, start, 3),
  ]
  unread(stream, start + lanes * precision, states)
}

spec fn state_at(stream: [u8], start: Int, lane: Int) -> State {
  u16(low_bits.number_at(stream, start + lane * precision, precision))
}

spec fn unread(stream: [u8], position: Int, states: [State; lanes]) -> Stack {
  Stack { bits: bit_list.from_bytes(stream, position), size: 8 * stream.size - position, states }
}

spec fn written_bits(buffer: [u8], start: Int, pending: u64, count: Int) -> [Bool] {
  bit_list.from_word(pending, count) + bit_list.from_bytes(buffer, 8 * start)
}

spec fn stack_of(bits: [Bool], states: [State; lanes]) -> Stack {
  Stack { bits, size: bits.size, states }
}

pub spec fn Reader.stack(self) -> Stack { unread(@stream, @position, @states) }

pub spec fn Writer.stack(self) -> Stack {
  stack_of(written_bits(@buffer, @start, @pending, @count), @states)
}

// What's left after one lane has given its value.
spec fn Stack.after_value(self, distribution: Distribution, lane: Int) -> Stack {
  require 0 <= lane < lanes

  decoding = tables.all[distribution].decodings[@states[lane]]
  next = decoding.base | u16(@number(decoding.bits) % total_frequency)
  Stack { ..@after_number(decoding.bits), states: with_state(@states, lane, next) }
}

spec fn with_state(states: [State; lanes], lane: Int, state: State) -> [State; lanes] {
  require 0 <= lane < lanes

  var changed = states
  changed[lane] = state
  changed
}

pub spec fn Stack.block(self, distribution: Distribution) -> [u8] { @values(distribution, 0) }

pub spec fn Stack.after_block(self, distribution: Distribution) -> Stack {
  @after_values(distribution, 0)
}

// The rest of a block's values, once the first `done` have been read.
spec fn Stack.values(self, distribution: Distribution, done: Int) -> [u8] {
  require 0 <= done <= block_size
  decreases block_size - done
  claim result.size == block_size - done

  if done == block_size { return [] }
  if distribution == 0 { return repeated_byte(0, block_size - done) }
  value = tables.all[distribution].decodings[@states[done % lanes]].value
  [value] + @after_value(distribution, done % lanes).values(distribution, done + 1)
}

spec fn Stack.after_values(self, distribution: Distribution, done: Int) -> Stack {
  require 0 <= done <= block_size
  decreases block_size - done

  if done == block_size or distribution == 0 { return self }
  @after_value(distribution, done % lanes).after_values(distribution, done + 1)
}

fn are_sound(all: [Table]) -> Bool {
  require all.size == distributions.count
  claim every distribution: Distribution, value: u8 {
    if result and distribution > 0 and distributions.can_code(distribution, value) {
      all[distribution].undoes(value)
    }
  }

  for distribution in 1..distributions.count {
    for value in 0..256 {
      invariant every earlier: Distribution, byte: u8 {
        if earlier > 0
            and 256 * earlier + byte < 256 * distribution + value
            and distributions.can_code(earlier, byte) {
          all[earlier].undoes(byte)
        }
      }

      if not distributions.can_code(distribution, u8(value)) { continue }
      if not all[distribution].is_sound(u8(value)) { return false }
    }
  }

  true
}

// States that differ only in the bits that they shed have the same rank, and so the same next
// state. Trying each rank therefore covers every state.
fn Table.is_sound(self, value: u8) -> Bool {
  claim if result { @undoes(value) }

  bias = Int(@encodings[value].bias)
  for bits in (bias >> 12)..((bias + total_frequency - 1) >> 12) + 1 {
    invariant every state: State {
      if (Int(state) + bias) >> 12 < bits { @undoes_at(value, state) }
    }

    if bits > precision { return false }
    first = (max(bits * 4096 - bias, 0) + total_frequency) >> bits
    last = (min((bits + 1) * 4096 - bias, total_frequency) - 1 + total_frequency) >> bits
    for rank in first..last + 1 {
      invariant every state: State {
        if (Int(state) + bias) >> 12 == bits
            and first <= (Int(state) + total_frequency) >> bits < rank {
          @undoes_at(value, state)
        }
      }

      next = @states.get(rank + @encodings[value].offset) else return false
      decoding = @decodings[next]
      if decoding.value != value or decoding.bits != bits { return false }
      if Int(decoding.base) + total_frequency != rank << bits { return false }
      prove every state: State {
        if (Int(state) + bias) >> 12 == bits and (Int(state) + total_frequency) >> bits == rank {
          @undoes_at(value, state)
        }
      } by {
        state_is_rejoined(state, bits, decoding.base)
      }
    }
  }

  true
}

// What `Table.put` does with a value: it sheds some of the state's bits, and moves to another.
spec data Step { bits: Int, shed: u64, next: State }

spec fn Table.step(self, value: u8, state: State) -> Step? {
  encoding = @encodings[value]
  bits = (Int(state) + encoding.bias) >> 12
  next = try @states.get(((Int(state) + total_frequency) >> bits) + encoding.offset)
  Step { bits, shed: u64(state) & low_bits.low_mask(bits), next }
}

// Whether the state that a value leads to decodes as that value, and leads back to this state.
spec fn Table.undoes_at(self, value: u8, state: State) -> Bool {
  step = @step(value, state) else return false
  decoding = @decodings[step.next]
  decoding.value == value
    and decoding.bits == step.bits
    and (decoding.base | u16.wrap(step.shed)) == state
}

spec fn Table.undoes(self, value: u8) -> Bool {
  opaque

  every state: State { @undoes_at(value, state) }
}

proof fn state_is_rejoined(state: State, bits: Int, base: State) {
  require 0 <= bits <= precision
  require Int(base) + total_frequency == ((Int(state) + total_frequency) >> bits) << bits
  claim (base | u16.wrap(u64(state) & low_bits.low_mask(bits))) == state
}

// A block that's being written on top of a stack.
spec data Goal { block: Block, distribution: Distribution, below: Stack }

// Whether a stack gives the block's values from `at` on, and then what was below them.
spec fn gives(stack: Stack, goal: Goal, at: Int) -> Bool {
  opaque

  0 <= at <= block_size
    and stack.values(goal.distribution, at) == goal.block[at..]
    and stack.after_values(goal.distribution, at) == goal.below
}

proof fn put_is_undone(
  goal: Goal,
  at: Int,
  states: [State; lanes],
  pending: u64,
  count: Int,
  rest: [Bool],
) {
  require 0 <= at < block_size, 0 <= count <= 64 - precision
  require goal.distribution > 0, distributions.can_code(goal.distribution, goal.block[at])
  require gives(stack_of(bit_list.from_word(pending, count) + rest, states), goal, at + 1)
  claim tables.all[goal.distribution].step(goal.block[at], states[at % lanes]) is some(step)
    and step.bits <= precision
    and gives(
      stack_of(
        bit_list.from_word((pending <<% step.bits) | step.shed, count + step.bits) + rest,
        with_state(states, at % lanes, step.next),
      ),
      goal,
      at,
    )

  prove tables.all[goal.distribution].undoes_at(goal.block[at], states[at % lanes])

  if tables.all[goal.distribution].step(goal.block[at], states[at % lanes]) is some(step) {
    before = bit_list.from_word(pending, count) + rest
    after = bit_list.from_word((pending <<% step.bits) | step.shed, count + step.bits) + rest
    bit_list.shift_prepends(pending, count, step.shed, step.bits)
    prove after == bit_list.from_word(step.shed, step.bits) + before
    bit_list.word_is_read(step.shed, step.bits, before)
    prove stack_of(after, with_state(states, at % lanes, step.next))
        .after_value(goal.distribution, at % lanes)
      == stack_of(before, states)
  }
}

// Whether reading a block's first `done` values from `whole` gives these, and leaves `left`.
spec fn has_read(
  whole: Stack,
  distribution: Distribution,
  block: Block,
  done: Int,
  left: Stack,
) -> Bool {
  0 <= done <= block_size
    and block[..done] + left.values(distribution, done) == whole.block(distribution)
    and left.after_values(distribution, done) == whole.after_block(distribution)
}

// Whether a stack has the states of `below` from this lane on, and then is `below`.
spec fn has_states(stack: Stack, lane: Int, below: Stack) -> Bool {
  decreases lanes - lane

  if not (0 <= lane < lanes) { return stack == below }
  stack.number(precision) == below.states[lane]
    and has_states(stack.after_number(precision), lane + 1, below)
}

proof fn start_is_read(stream: [u8], padding: Int, below: Stack) {
  require 0 <= padding < 8
  require unread(stream, 0, below.states).number(padding) == 0
  require unread(stream, 0, below.states).after_number(padding).number(1) == 1
  require has_states(
    unread(stream, 0, below.states).after_number(padding).after_number(1),
    0,
    below,
  )
  claim Stack.of_stream(stream) == below and stream.size > 0

  word = low_bits.word_at(stream, 0)
  bit_list.bytes_are_read(stream, 0, padding)
  bit_list.bytes_are_read(stream, padding, 1)
  low_bits.word_at_matches(stream, 0)
  low_bits.field_is_number(word, stream, 0, 0, padding)
  prove word.trailing_zeros() == padding
  prove every lane in 0..=lanes {
    has_states(unread(stream, padding + 1 + lane * precision, below.states), lane, below)
  } by {
    if lane > 0 {
      bit_list.bytes_are_read(stream, padding + 1 + (lane - 1) * precision, precision)
    }
  }

  prove every lane in 0..lanes { state_at(stream, padding + 1, lane) == below.states[lane] } by {
    prove has_states(unread(stream, padding + 1 + lane * precision, below.states), lane, below)
    bit_list.bytes_are_read(stream, padding + 1 + lane * precision, precision)
  }
}
