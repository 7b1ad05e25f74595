// A slow, obvious model that works on whole pictures, and shares no code with the program.

pub data Picture { width: Int, height: Int, rgb: List<u8> }

pub fn Picture.drawn(width: Int, height: Int, sample: fn(Int, Int, Int) -> Int) -> Picture {
  rgb = List.filled_by(width * height * 3, at => u8(sample(at / 3 % width, at / 3 / width, at % 3)))
  Picture { width, height, rgb }
}

// Beyond an edge, the nearest pixel repeats.
pub fn Picture.at(self, x: Int, y: Int, channel: Int) -> Int {
  @rgb[(y.clamp(0, @height - 1) * @width + x.clamp(0, @width - 1)) * 3 + channel]
}

pub fn Picture.halved(self) -> Picture {
  Picture.drawn((@width + 1) / 2, (@height + 1) / 2, (x, y, channel) => {
    upper = @at(2 * x, 2 * y, channel) + @at(2 * x + 1, 2 * y, channel)
    lower = @at(2 * x, 2 * y + 1, channel) + @at(2 * x + 1, 2 * y + 1, channel)
    (upper + lower + 2) / 4
  })
}

pub fn Picture.enlarged(self, width: Int, height: Int) -> Picture {
  Picture.drawn(width, height, (x, y, channel) => {
    var total = 0
    for dy in -1..=1 {
      for dx in -1..=1 {
        total += weight(x, dx) * weight(y, dy) * @at(x / 2 + dx, y / 2 + dy, channel)
      }
    }

    (total + 32).floor_div(64).clamp(0, 255)
  })
}

// A child takes 8 eighths of its parent, 1 of the nearer neighbor and -1 of the farther one.
fn weight(child: Int, offset: Int) -> Int {
  if offset == 0 { 8 } else if child % 2 == 0 { -offset } else { offset }
}

pub fn Picture.cropped(self, left: Int, top: Int, width: Int, height: Int) -> Picture {
  Picture.drawn(width, height, (x, y, channel) => @at(left + x, top + y, channel))
}

pub fn Picture.ppm(self) -> List<u8> { concat(["P6\n{@width} {@height}\n255\n", @rgb]) }

// A set of a picture's pixels.
pub data Mask { width: Int, height: Int, flags: List<Bool> }

pub fn Mask.drawn(width: Int, height: Int, has: fn(Int, Int) -> Bool) -> Mask {
  Mask { width, height, flags: List.filled_by(width * height, at => has(at % width, at / width)) }
}

pub fn Mask.has(self, x: Int, y: Int) -> Bool {
  0 <= x < @width and 0 <= y < @height and @flags[y * @width + x]
}

fn Mask.count_around(self, x: Int, y: Int, distance: Int) -> Int {
  var count = 0
  for row in max(y - distance, 0)..min(y + distance + 1, @height) {
    for column in max(x - distance, 0)..min(x + distance + 1, @width) {
      count += Int(@has(column, row))
    }
  }

  count
}

// The pixels that are at most `distance` columns and rows from one of these.
fn Mask.grown(self, distance: Int) -> Mask {
  Mask.drawn(@width, @height, (x, y) => @count_around(x, y, distance) > 0)
}

// Where paper is fringe, if these are the plant's pixels.
pub fn Mask.near_solid(self, distance: Int) -> Mask {
  if distance == 0 { return Mask.drawn(@width, @height, (_, _) => false) }
  solid = Mask.drawn(@width, @height, (x, y) => @count_around(x, y, 1) == 9).grown(1)
  solid.grown(distance)
}

// The pixels of the next zoom that are made from any of these.
pub fn Mask.halved(self) -> Mask {
  Mask.drawn((@width + 1) / 2, (@height + 1) / 2, (x, y) => {
    [0, 1, 2, 3].any(child => @has(2 * x + child % 2, 2 * y + child / 2))
  })
}
