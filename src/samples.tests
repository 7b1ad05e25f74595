// Pictures for the tests of several modules.
import random
import ./plain { Picture }
import ./tile { Tile, TileSide }

pub fn noise(size: Size, seed: u32) -> List<u8> {
  var rng = random.new(seed)
  List.filled_by(size, _ => u8(rng.below(256)))
}

pub fn noisy_tile(width: TileSide, height: TileSide, seed: u32) -> Tile {
  Tile.from_strip(noise(width * height * 3, seed), width, 0)
}

// Grainy cream paper, with a leaf, a faint hair that's one pixel wide, and a label with writing.
pub fn specimen(width: Size, height: Size, seed: u32) -> Picture {
  grain = noise(width * height * 3, seed)
  Picture.drawn(width, height, (x, y, channel) => {
    color = if 8 * x > 6 * width and 8 * y > 6 * height {
      if x % 5 == 0 and y % 7 < 4 { [20, 20, 30] } else { [249, 249, 249] }
    } else if width < 8 * x < 3 * width and height < 8 * y < 3 * height {
      [90 + x % 9 * 4, 110, 50]
    } else if x == width / 4 and 8 * y < 7 * height {
      [215, 200, 165]
    } else {
      [230, 220, 195]
    }

    color[channel] + grain[(y * width + x) * 3 + channel] % 13 - 6
  })
}
