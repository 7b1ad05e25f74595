import ./samples

test "a strip's tiles hold its pixels, and give its rows back" (extra: TileSide, seed: u32) {
  width = 64 + extra
  strip = samples.noise(width * 2 * 3, seed)
  (full, last) = (Tile.from_strip(strip, width, 0), Tile.from_strip(strip, width, 1))
  expect (full.width, last.width, last.height) == (64, extra, 2)
  expect last.pixel(extra - 1, 1)[..] == strip.last_items(3)
  for y in 0..2 {
    expect concat([full.row(y)[..], last.row(y)[..extra * 3]]) == strip.chunk(y, width * 3)
  }
}
