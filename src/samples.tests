// Pictures for the tests of several modules.
import random
import ./tile { Tile, TileSide }

pub fn noise(size: Size, seed: u32) -> List<u8> {
  var rng = random.new(seed)
  List.filled_by(size, _ => u8(rng.below(256)))
}

pub fn noisy_tile(width: TileSide, height: TileSide, seed: u32) -> Tile {
  Tile.from_strip(noise(width * height * 3, seed), width, 0)
}
