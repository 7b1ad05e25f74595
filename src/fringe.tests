import ./geometry { Rect }
import ./plain { Mask, Picture }
import ./samples

const by_color = Classifier { paper: [230, 220, 195], tolerance: 20 }

fn swept(green: Mask, classifier: Classifier) -> Mask {
  Mask { width, height, .. } = green
  picture = Picture.drawn(width, height, (x, y, channel) => {
    if green.has(x, y) { [80, 100, 50][channel] } else { Int(by_color.paper[channel]) }
  })

  var sweep = Sweep.start(classifier, Extent { width, height })
    else return Mask.drawn(width, height, (_, _) => false)

  var flags = List<Bool>()
  for _ in 0..height {
    while sweep.wanted_strip() is some(strip) {
      sweep.add_strip(picture.cropped(0, 64 * strip, width, min(64, height - 64 * strip)).rgb)
    }

    flags.append(sweep.next_row())
  }

  Mask { ..green, flags }
}

test "one square reaches just as far as the distance, each way and across strips" {
  (top, fringe) = (each(0, 61, 62, 63, 64, 319, 597), Fringe(each(1, 61, 62, 63, 256)))
  is_tall = each(true, false)
  (width, height) = if is_tall { (3, 600) } else { (600, 3) }
  green = Mask.drawn(width, height, (x, y) => top <= (if is_tall { y } else { x }) < top + 3)
  expect swept(green, Classifier { ..by_color, fringe }) == Mask.drawn(width, height, (x, y) => {
    top - fringe <= (if is_tall { y } else { x }) < top + 3 + fringe
  })
}

test "plant that's two pixels thick isn't solid, even along an edge" {
  frame = Mask.drawn(9, 70, (x, y) => not (2 <= x < 7 and 2 <= y < 68))
  expect not swept(frame, Classifier { ..by_color, fringe: 5 }).flags.has(true)
}

type Few = Int where 0 <= it <= 9
type Tall = Int where 1 <= it <= 140

fn areas(corners: [(Few, Tall)]) -> List<Rect> {
  corners.map(((x, y)) => Rect { x, y: y - 1, width: 1 + y % 4, height: 1 + x })
}

test "the sweep finds what the plain model does" (
  width: Few,
  height: Tall,
  fringe: Few,
  seed: u32,
  corners: [(Few, Tall); 6],
) {
  noise = samples.noise(20 * height, seed)
  green = Mask.drawn(1 + 2 * width, height, (x, y) => noise[20 * y + x] < 150)
  (labels, plants) = (areas(corners[..3]), areas(corners[3..]))
  plant = Mask.drawn(green.width, height, (x, y) => {
    not labels.any(area => area.has(x, y))
      and (green.has(x, y) or plants.any(area => area.has(x, y)))
  })

  expect swept(green, Classifier { ..by_color, labels, plants, fringe }) == plant.near_solid(fringe)
}
