// The fixed distributions that blocks of signed bytes are coded with, from all zeros to very noisy.
// They're part of the file format, so they're worked out in integers.

pub const block_size = 64
pub const count = 16

// Each distribution's frequencies add up to 2 to this power.
pub const precision = 11
pub const total_frequency = 1 << precision

pub type Block = [u8; block_size]
pub type Distribution = Int where 0 <= it < count

// Each distribution is for blocks whose magnitudes add up to no more than this.
const max_totals = [0, 2, 5, 10, 18, 30, 48, 76, 120, 192, 320, 560, 1024, 1900, 3400, 8192]

const by_total = List.filled_by(8193, total => u8(max_totals.count(most => most < total)))
const by_largest = List.filled_by(129, size => u8(max_totals.count(most => reach(most) < size)))

// The largest magnitude that a distribution can code. Rarer ones would only waste frequency.
fn reach(max_total: Int) -> Int { min(min(max_total, max_total / 4 + 3), 128) }

pub inline fn magnitude(value: u8) -> u8 { min(value, u8(0) -% value) }

pub fn can_code(distribution: Distribution, value: u8) -> Bool {
  magnitude(value) <= reach(max_totals[distribution])
}

// Returns the distribution that suits a block.
pub inline fn choose(block: Block) -> Distribution {
  claim every value in block { can_code(result, value) }

  var total = u16(0), largest = u8(0)
  for value in block {
    total += magnitude(value)
    largest = max(largest, magnitude(value))
  }

  max(by_total[total], by_largest[largest])
}

// Returns how often each byte is expected. That falls off geometrically with its magnitude.
pub fn frequencies(distribution: Distribution) -> List<Int> {
  if distribution == 0 {
    return List.filled_by(256, value => Int(value == 0) * total_frequency)
  }

  // This ratio, in 65,536ths, gives blocks whose total is in the middle of the distribution's
  // range.
  mean = (max_totals[distribution - 1] + 1 + max_totals[distribution]) / 2
  ratio = (((block_size * block_size + mean * mean) << 32).isqrt() - (block_size << 16)) / mean
  var powers: List<Int> = [1 << 30]
  for i in 0..reach(max_totals[distribution]) { powers.push((powers[i] * ratio) >> 16) }

  // Each value within reach gets 1, and its share of the rest. Zero takes up the rounding errors.
  weights = List.filled_by(256, value => powers.get(magnitude(u8(value))))
  whole = weights.sum(weight => weight else 0)
  spare = total_frequency - weights.count(weight => weight is not none)
  var shares = weights.map(weight => weight.map(w => 1 + (w * spare + whole / 2) / whole) else 0)
  shares[0] += total_frequency - shares.sum()
  shares
}
