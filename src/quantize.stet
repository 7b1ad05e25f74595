// Turns what a prediction gets wrong into corrections, which are as coarse as a limit allows.
//
// A correction counts steps of 2 * limit + 1, so the nearest count is never off by more than the
// limit. It's a signed byte. With a limit of 0 there can be 255 steps either way, so there it
// wraps.
import ./tile { Plane, plane_size }

// The most that red, green or blue may be off by.
pub type Limit = u8

pub inline fn distance(a: u8, b: u8) -> u8 {
  claim result == (Int(a) - Int(b)).abs()

  max(a, b) - min(a, b)
}

inline fn nearest_steps(gap: u8, limit: Limit) -> u8 {
  claim gap - limit <= result * (2 * limit + 1) <= gap + limit

  // Vectors can't divide. With 20 bits, this gives the exact quotient for any gap and limit.
  reciprocal = u32((1 << 20) / (2 * Int(limit) + 1) + 1)
  prove 1 << 20 < reciprocal * (2 * limit + 1) <= (1 << 20) + 511
  u8.wrap(((u32(gap) + limit) * reciprocal) >> 20)
}

inline fn correction(actual: u8, predicted: u8, limit: Limit) -> u8 {
  claim distance(corrected(predicted, result, limit), actual) <= limit

  steps = nearest_steps(distance(actual, predicted), limit)
  if actual < predicted { u8(0) -% steps } else { steps }
}

pub inline fn corrected(predicted: u8, steps: u8, limit: Limit) -> u8 {
  claim if limit > 0 {
    result == (predicted + i8.wrap(steps) * (2 * limit + 1)).clamp(0, 255)
  }

  if limit == 0 { return predicted +% steps }

  // A correction of over 255 in all gives black or white whatever the prediction was. Cutting it
  // short there changes nothing, and lets the product fit 16-bit lanes.
  step = 2 * i16(limit) + 1
  most = 255 / step + 1
  u8((i16(predicted) +% i16(i8.wrap(steps)).clamp(-most, most) *% step).clamp(0, 255))
}

pub simd fn quantize(actual: Plane, predicted: Plane, limit: Limit, edit corrections: Plane) {
  claim every at in 0..plane_size {
    distance(corrected(predicted[at], corrections[at], limit), actual[at]) <= limit
  }

  for at in 0..plane_size {
    corrections[at] = correction(actual[at], predicted[at], limit)
  }
}

// Corrects a prediction in place.
pub simd fn apply(corrections: Plane, limit: Limit, edit plane: Plane) {
  claim every at in 0..plane_size {
    plane[at] == corrected((old plane)[at], corrections[at], limit)
  }

  for at in 0..plane_size { plane[at] = corrected(plane[at], corrections[at], limit) }
}
