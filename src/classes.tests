import ./tile { TileSide }

const cream: Color = [230, 220, 195]
const by_color = Classifier { paper: cream, tolerance: 20 }

type Offset = Int where 0 <= it < 64

fn blank(width: TileSide, height: TileSide) -> Tile {
  Tile.from_strip(cream.repeat(width * height), width, 0)
}

test "leaves are plant, ink and white stock are label, and grain is paper" {
  expect by_color.class_of([250, 200, 215], 0, 0) == :paper
  expect by_color.class_of([80, 100, 50], 0, 0) == :plant
  expect by_color.class_of([60, 40, 25], 0, 0) == :plant
  expect by_color.class_of([25, 25, 22], 0, 0) == :label
  expect by_color.class_of([30, 40, 140], 0, 0) == :label
  expect by_color.class_of([250, 250, 246], 0, 0) == :label
}

test "one pixel just past the tolerance, in any corner and channel, stops a tile being blank" {
  (width, height) = each((64, 64), (37, 5))
  (x, y, channel) = (each(0, width - 1), each(0, height - 1), each(0..3))
  change = each(-21, -20, 20, 21)
  var pixels = blank(width, height)
  pixels.planes[channel][y * 64 + x] = u8(Int(cream[channel]) + change)
  contents = by_color.contents(pixels, Rect { x: 0, y: 0, width, height })
  expect contents.is_blank() == (change.abs() == 20)
}

test "a tile's contents are the classes of its pixels" (
  width: TileSide,
  height: TileSide,
  specks: List<(Offset, Offset, Color)>,
) {
  var pixels = blank(width, height), found = Set<Class>()
  for (x, y, color) in specks {
    for channel in 0..3 { pixels.planes[channel][y * 64 + x] = color[channel] }
  }

  for y in 0..height {
    for x in 0..width { found.add(by_color.class_of(pixels.pixel(x, y), x, y)) }
  }

  contents = by_color.contents(pixels, Rect { x: 0, y: 0, width, height })
  for class in [Class.paper, :plant, :label] { expect contents.has(class) == found.has(class) }
}

test "a marked label counts in every tile that it touches, at every level" {
  marked = Classifier { ..by_color, labels: [Rect { x: 63, y: 0, width: 65, height: 64 }] }
  contents = [0, 64, 128].map(x => {
    marked.contents(blank(64, 64), Rect { x, y: 0, width: 64, height: 64 })
  })

  expect contents[0] == Contents { paper: true, label: true }
  expect contents[1] == Contents { label: true }
  expect contents[2] == Contents { paper: true }
  expect marked.at_level(2).labels == [Rect { x: 15, y: 0, width: 17, height: 16 }]
}

test "a marked plant area takes any color, but gives way to a marked label" {
  area = Rect { x: 3, y: 0, width: 6, height: 1 }
  marked = Classifier { ..by_color, plants: [area], labels: [Rect { ..area, x: 7, width: 1 }] }
  color: Color = each(cream, [30, 40, 140], [80, 100, 50])
  expect marked.class_of(color, each(3, 6, 8), 0) == :plant
  expect marked.class_of(color, 7, 0) == :label
  expect marked.class_of(color, each(2, 9), 0) == by_color.class_of(color, 0, 0)
  expect [0, 1, 2].map(x => marked.at_level(2).class_of(color, x, 0)) == [:plant, :label, :plant]
}

test "a blue petal leaves no label in its tile once all of it is marked as plant" {
  var pixels = blank(64, 64)
  for x in 0..2 { pixels.planes[2][x] = 255 }
  width: geometry.Side = each(1, 2)
  marked = Classifier { ..by_color, plants: [Rect { x: 64, y: 128, width, height: 1 }] }
  expect marked.contents(pixels, Rect { x: 64, y: 128, width: 64, height: 64 })
    == Contents { paper: true, plant: true, label: width == 1 }
}

test "a tile takes its strictest limit, whichever class has it" {
  limits = Limits { paper: 24, plant: 0, label: 5 }
  expect limits.of_tile(Contents { paper: true, label: true }, 0) == 5
  expect limits.of_tile(Contents { plant: true, label: true }, each(0, 9)) == 0
}

test "limits tighten as the zoom goes out" {
  limits = Limits { paper: 24, plant: 3, label: 2 }
  by_level = [0, 1, 2, 3, 4, 24].map(level => limits.of_tile(Contents { paper: true }, level))
  expect by_level == [24, 6, 3, 1, 0, 0]
}
