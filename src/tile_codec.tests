import ./samples { noisy_tile }
import ./tile { TileSide }

test "a decoded tile is the encoder's, and is within the limit" (
  width: TileSide,
  height: TileSide,
  limit: Limit,
  seeds: (u32, u32),
) {
  set_time_limit(120s)  // With --coverage, each run also tries the claims.
  actual = noisy_tile(width, height, seeds.0)
  var encoded = noisy_tile(width, height, seeds.1), decoded = copy encoded
  stream = encode(actual, limit, edit encoded)
  decode(stream, limit, edit decoded)
  expect decoded == encoded
  for y in 0..height {
    for x in 0..width {
      (got, wanted) = (decoded.pixel(x, y), actual.pixel(x, y))
      for channel in 0..3 { expect (Int(got[channel]) - wanted[channel]).abs() <= limit }
    }
  }
}

test "a good prediction costs nothing, and a single speck costs little" {
  var actual = Tile {}, predicted = Tile {}
  actual.planes[each(0..3)][4095] = 13
  expect encode(actual, 13, edit predicted) == []
  expect 0 < encode(actual, 12, edit predicted).size < 16
}

test "gray noise costs about as much as one channel does" {
  var gray = noisy_tile(64, 64, 1), encoded = Tile {}, decoded = Tile {}
  gray.planes = [gray.planes[0]; 3]
  stream = encode(gray, 0, edit encoded)
  expect stream.size < plane_size * 11 / 10

  decode(stream, 0, edit decoded)
  expect decoded == gray
}

test "arbitrary bytes are refused" (size: u8, seed: u32, limit: Limit) {
  var predicted = Tile {}
  expect decode(samples.noise(Int(size) + 1, seed), limit, edit predicted) fails Malformed {}
}
