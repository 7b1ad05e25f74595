// Turns what a prediction gets wrong into corrections, which are as coarse as a limit allows.
//
// A correction counts steps of 2 * limit + 1, so the nearest count is never off by more than the
// limit. It's a signed byte. With a limit of 0 there can be 255 steps either way, so there it
// wraps.
import ./tile { Plane, plane_size }

// The most that red, green or blue may be off by.
pub type Limit = u8

pub inline fn distance(a: u8, b: u8) -> u8 {
  claim result == (Int(a) - Int(b)).abs()

  max(a, b) - min(a, b)
}

pub simd fn quantize(actual: Plane, predicted: Plane, limit: Limit, edit corrections: Plane) {
  // Vectors can't divide. With 20 bits, this gives the exact quotient for any distance and limit.
  reciprocal = u32((1 << 20) / (2 * Int(limit) + 1) + 1)
  for at in 0..plane_size {
    steps = u8.wrap(((u32(distance(actual[at], predicted[at])) + limit) * reciprocal) >> 20)
    corrections[at] = if actual[at] < predicted[at] { u8(0) -% steps } else { steps }
  }
}

// Corrects a prediction in place.
pub simd fn apply(corrections: Plane, limit: Limit, edit plane: Plane) {
  if limit == 0 {
    for at in 0..plane_size { plane[at] = plane[at] +% corrections[at] }
    return
  }

  // A correction of over 255 in all gives black or white whatever the prediction was. Cutting it
  // short there changes nothing, and lets the product fit 16-bit lanes.
  step = 2 * i16(limit) + 1
  most = 255 / step + 1
  for at in 0..plane_size {
    steps = i16(i8.wrap(corrections[at])).clamp(-most, most)
    plane[at] = u8((i16(plane[at]) +% steps *% step).clamp(0, 255))
  }
}
