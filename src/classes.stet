// Tells paper, plant and label apart, and chooses each tile's error limit.
import ./geometry { Rect }
import ./quantize { Limit, distance }
import ./tile { Color, Tile }

// What a pixel's own color and place make it. Paper that's near solid plant is fringe as well.
pub type Class = paper | plant | label

// The classes whose limits a tile has to meet.
pub data Contents { paper: Bool = false, plant: Bool = false, label: Bool = false }

pub data Limits { paper: Limit, plant: Limit, label: Limit }

pub const max_labels = 256
pub const max_plants = 256
pub const max_fringe = 256

// A distance in the scan's pixels. With 0 there's no fringe.
pub type Fringe = Int where 0 <= it <= max_fringe

pub data Classifier {
  paper: Color,
  // A pixel clearly differs from the paper if some channel is off by more than this.
  tolerance: u8,
  labels: List<Rect> = [],  // Every pixel in these is a label's, whatever its color.
  plants: List<Rect> = [],  // Every other pixel in these is a plant's.
  fringe: Fringe = 0,
} where labels.size <= max_labels and plants.size <= max_plants

pub fn Classifier.has_fringe(self) -> Bool { @fringe > 0 }

// Dried plants are green, yellow, red or brown. Ink and label stock are neutral or blue, which
// means that neither red nor green is more than this above blue.
const max_label_warmth = 10

// An error in one level is inherited by those below, where it would stain wide patches of paper,
// and push their grain over the limit. The upper levels are small, so it costs little to keep them
// closer. A reader works out each tile's limit from this too, so it's part of the file format.
table loosest_limit(level: Size) -> Limit {
  0    => 255
  1    => 6
  2    => 3
  3    => 1
  else => 0
}

// The most that README.md lets any pixel be off by at a zoom. It's apart from the table, so that
// one slip can't change both.
pub spec fn promised_at(zoom: Int) -> Int { [255, 6, 3, 1].get(zoom) else 0 }

inline fn differs(color: Color, paper: Color, tolerance: u8) -> Bool {
  red = distance(color[0], paper[0])
  max(red, max(distance(color[1], paper[1]), distance(color[2], paper[2]))) > tolerance
}

inline fn is_warm(color: Color) -> Bool {
  max(color[0], color[1]).saturating_sub(color[2]) > max_label_warmth
}

// A pixel's class at any level, by the words of README.md.
pub spec fn Classifier.class_at(self, level: Int, color: Color, x: Int, y: Int) -> Class {
  opaque

  if any label in @labels { label.reaches(level, x, y) } { return :label }
  if any plant in @plants { plant.reaches(level, x, y) } { return :plant }
  if every channel in 0..3 { (Int(color[channel]) - @paper[channel]).abs() <= @tolerance } {
    return :paper
  }

  [red, green, blue] = color
  if red > blue + 10 or green > blue + 10 { :plant } else { :label }
}

pub fn Classifier.class_of(self, color: Color, x: Int, y: Int) -> Class {
  if @labels.any(label => label.has(x, y)) { return :label }
  if @plants.any(plant => plant.has(x, y)) { return :plant }
  class_by_color(color, @paper, @tolerance)
}

fn class_by_color(color: Color, paper: Color, tolerance: u8) -> Class {
  if not differs(color, paper, tolerance) { return :paper }
  if is_warm(color) { :plant } else { :label }
}

// Returns which pixels are a plant's in row `y`, whose colors are `rgb`.
pub fn Classifier.plants_in_row(self, rgb: [u8], y: Int) -> List<Bool> {
  claim result.size == rgb.size / 3 and every x, is_plant in result {
    is_plant == (@class_at(0, tile.color_in(rgb, 0, x, 0), x, y) is :plant)
  }

  claim never panics

  var row = plants_by_color(rgb, @paper, @tolerance)
  paint(@plants, y, true, edit row)
  paint(@labels, y, false, edit row)
  row
}

simd fn plants_by_color(rgb: [u8], paper: Color, tolerance: u8) -> List<Bool> {
  claim result.size == rgb.size / 3 and every x, is_plant in result {
    is_plant == (class_by_color(tile.color_in(rgb, 0, x, 0), paper, tolerance) is :plant)
  }

  var row = List.filled(rgb.size / 3, false)
  for x in 0..row.size {
    color = [rgb[3 * x], rgb[3 * x + 1], rgb[3 * x + 2]]
    row[x] = differs(color, paper, tolerance) and is_warm(color)
  }

  row
}

// Sets the pixels of row `y` that are in these areas. A forged sheet's may reach past the picture.
fn paint(areas: [Rect], y: Int, value: Bool, edit row: [Bool]) {
  claim every x in 0..row.size {
    row[x] == if any area in areas { area.has(x, y) } { value } else { (old row)[x] }
  }

  for area in areas {
    if area.y <= y < area.bottom() and area.x < row.size {
      row[area.x..min(area.right(), row.size)].fill(value)
    }
  }
}

// Returns the classes in a tile whose pixels are at `place`.
pub fn Classifier.contents(self, pixels: Tile, place: Rect) -> Contents {
  require place.width == pixels.width, place.height == pixels.height

  // No pixel's class is left out.
  claim every y in 0..pixels.height, x in 0..pixels.width {
    result.has(@class_of(pixels.pixel(x, y), place.x + x, place.y + y))
  }

  // A tile with any pixel that clearly differs from the paper is never blank.
  claim every y in 0..pixels.height, x in 0..pixels.width, channel in 0..3 {
    if (Int(pixels.pixel(x, y)[channel]) - @paper[channel]).abs() > @tolerance {
      not result.is_blank()
    }
  }

  if @labels.any(label => label.contains(place)) { return Contents { label: true } }
  if @plants.any(plant => plant.overlaps(place)) {
    return @within(place).contents_by_pixel(pixels, place)
  }

  by_color = contents_by_color(pixels, @paper, @tolerance)
  Contents { ..by_color, label: by_color.label or @labels.any(label => label.overlaps(place)) }
}

// Leaves out the marked areas that miss `place`, so that its pixels are quicker to class.
pub fn Classifier.within(self, place: Rect) -> Classifier {
  claim every color: Color, x: Int, y: Int {
    if place.has(x, y) { result.class_of(color, x, y) == @class_of(color, x, y) }
  }

  Classifier {
    ..self,
    labels: @labels.filter(label => label.overlaps(place)),
    plants: @plants.filter(plant => plant.overlaps(place)),
  }
}

// This is slower than going by color, which would take a marked blue petal for a label.
fn Classifier.contents_by_pixel(self, pixels: Tile, place: Rect) -> Contents {
  claim every y in 0..pixels.height, x in 0..pixels.width {
    result.has(@class_of(pixels.pixel(x, y), place.x + x, place.y + y))
  }

  var seen = Contents {}
  for y in 0..pixels.height {
    for x in 0..pixels.width {
      seen.add(@class_of(pixels.pixel(x, y), place.x + x, place.y + y))
    }
  }

  seen
}

simd fn contents_by_color(pixels: Tile, paper: Color, tolerance: u8) -> Contents {
  claim every y in 0..pixels.height, x in 0..pixels.width {
    result.has(class_by_color(pixels.pixel(x, y), paper, tolerance))
  }

  var seen = u8(0)
  for y in 0..pixels.height {
    for x in 0..pixels.width {
      invariant every row in 0..y, column in 0..pixels.width {
        Contents.from_bits(seen).has(class_by_color(pixels.pixel(column, row), paper, tolerance))
      }

      invariant every column in 0..x {
        Contents.from_bits(seen).has(class_by_color(pixels.pixel(column, y), paper, tolerance))
      }

      color = pixels.pixel(x, y)
      if_different = if is_warm(color) { u8(2) } else { u8(4) }
      seen |= if differs(color, paper, tolerance) { if_different } else { 1 }
    }
  }

  Contents.from_bits(seen)
}

// Returns the classifier for a level, whose pixels are larger than the scan's.
pub fn Classifier.at_level(self, level: Size) -> Classifier {
  claim result.paper == @paper and result.tolerance == @tolerance
  claim every color: Color, x: Int, y: Int {
    result.class_of(color, x, y) == @class_at(level, color, x, y)
  }

  Classifier {
    ..self,
    labels: @labels.map(label => label.at_level(level)),
    plants: @plants.map(plant => plant.at_level(level)),
  }
}

// Paper is 1, plant is 2 and label is 4.
pub fn Contents.from_bits(bits: u8) -> Contents {
  Contents { paper: (bits & 1) != 0, plant: (bits & 2) != 0, label: (bits & 4) != 0 }
}

pub fn Contents.bits(self) -> u8 { u8(Int(@paper) + 2 * Int(@plant) + 4 * Int(@label)) }

pub fn Contents.has(self, class: Class) -> Bool {
  match class {
    :paper => @paper
    :plant => @plant
    :label => @label
  }
}

pub fn Contents.add(edit self, class: Class) {
  match class {
    :paper => @paper = true
    :plant => @plant = true
    :label => @label = true
  }
}

pub fn Contents.is_blank(self) -> Bool { not @plant and not @label }

pub spec fn Limits.of_class(self, class: Class) -> Limit {
  match class {
    :paper => @paper
    :plant => @plant
    :label => @label
  }
}

// A tile takes the strictest limit of any class in it.
pub fn Limits.of_tile(self, contents: Contents, level: Size) -> Limit {
  claim if contents.paper { result <= @paper }
  claim if contents.plant { result <= @plant }
  claim if contents.label { result <= @label }
  claim result <= promised_at(level)

  var limit = loosest_limit(level)
  if contents.paper { limit = min(limit, @paper) }
  if contents.plant { limit = min(limit, @plant) }
  if contents.label { limit = min(limit, @label) }
  limit
}
