// A stream as a list of bits in reading order, for proofs. That hides which of them are in a buffer
// and which in a word, and where the bytes begin.
import cursor/low_bits { bit_at, number_at }

// The bits of `data` from a position on.
pub spec fn from_bytes(data: [u8], position: Int) -> [Bool] {
  opaque

  claim result.size == max(8 * data.size - position, 0)
  claim every i in 0..result.size { result[i] == (bit_at(data, position + i) == 1) }

  range_list(0, max(8 * data.size - position, 0)).map(i => bit_at(data, position + i) == 1)
}

// The lowest `count` bits of a word.
pub spec fn from_word(word: u64, count: Int) -> [Bool] {
  opaque

  claim result.size == count.clamp(0, 64)
  claim every i in 0..result.size { result[i] == has_bit(word, i) }

  range_list(0, count.clamp(0, 64)).map(i => has_bit(word, i))
}

// The number in the first `count` bits. Past the end, there are zeros.
pub spec fn number(bits: [Bool], count: Int) -> Int {
  claim result >= 0

  if count <= 0 or bits.size == 0 { 0 } else { Int(bits[0]) + 2 * number(bits[1..], count - 1) }
}

pub spec fn skip(bits: [Bool], count: Int) -> [Bool] { bits[count.clamp(0, bits.size)..] }

pub proof fn bytes_are_read(data: [u8], position: Int, count: Int) {
  require position >= 0, count >= 0
  decreases count
  claim number(from_bytes(data, position), count) == number_at(data, position, count)
  claim skip(from_bytes(data, position), count) == from_bytes(data, position + count)

  if count > 0 { bytes_are_read(data, position + 1, count - 1) }
}

pub proof fn word_is_read(word: u64, count: Int, rest: [Bool]) {
  require 0 <= count <= 11, word < 1 << count
  decreases count
  claim number(from_word(word, count) + rest, count) == word
  claim skip(from_word(word, count) + rest, count) == rest

  if count > 0 {
    word_is_read(word >> 1, count - 1, rest)
    prove (from_word(word, count) + rest)[1..] == from_word(word >> 1, count - 1) + rest
  }
}

// What's shifted into the low end of a word comes before what was there.
pub proof fn shift_prepends(word: u64, count: Int, value: u64, added: Int) {
  require 0 <= added <= 11, 0 <= count <= 64 - added, value < 1 << added
  claim from_word((word <<% added) | value, count + added)
    == from_word(value, added) + from_word(word, count)

  prove every i in added..64 {
    has_bit((word <<% added) | value, i) == has_bit(word, i - added)
  }
}

// If a word is stored so that its `count` bits end at byte `start`, its whole bytes can be dropped.
pub proof fn store_keeps_bits(before: [u8], after: [u8], start: Int, word: u64, count: Int) {
  require 8 <= start <= before.size, after.size == before.size, 0 <= count < 64
  require after[start..] == before[start..], has_le64(after, start - 8, word.rotate_right(count))
  claim from_word(word, count % 8) + from_bytes(after, 8 * (start - count / 8))
    == from_word(word, count) + from_bytes(before, 8 * start)

  low_bits.stored_word_matches(word.rotate_right(count), after, start - 8)
  prove every i in 0..count {
    has_bit(word, i) == (bit_at(after, 8 * start - count + i) == 1)
  } by {
    prove has_bit(word, i) == has_bit(word.rotate_right(count), 64 - count + i)
  }
}

pub proof fn slice_has_same_bits(data: [u8], start: Int) {
  require 0 <= start <= data.size
  claim from_bytes(data[start..], 0) == from_bytes(data, 8 * start)
}
