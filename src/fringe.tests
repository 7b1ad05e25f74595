import system { FakeDisk }
import ./geometry { Rect }
import ./plain { Mask, Picture }
import ./samples

with Fs, Disk, FileInfo, FileControl = FakeDisk.new()

const by_color = Classifier { paper: [230, 220, 195], tolerance: 20 }

fn scan_of(green: Mask) -> Scan {
  picture = Picture.drawn(green.width, green.height, (x, y, channel) => {
    if green.has(x, y) { [80, 100, 50][channel] } else { Int(by_color.paper[channel]) }
  })

  io.save("scan", picture.ppm())
  Scan.open("scan")
}

fn swept(green: Mask, classifier: Classifier) -> Mask {
  scan = scan_of(green)
  var sweep = Sweep.new(classifier, scan.raster.extent), rgb = List<u8>(), flags = List<Bool>()
  for _ in 0..green.height {
    flags.append(sweep.next_row(scan, edit rgb, (_, _) => {}))
  }

  Mask { ..green, flags }
}

test "one square reaches just as far as the distance, each way and across strips" {
  (top, fringe) = (each(0, 61, 62, 63, 64, 319, 597), Fringe(each(1, 61, 62, 63, 256)))
  is_tall = each(true, false)
  (width, height) = if is_tall { (3, 600) } else { (600, 3) }
  green = Mask.drawn(width, height, (x, y) => top <= (if is_tall { y } else { x }) < top + 3)
  expect swept(green, Classifier { ..by_color, fringe }) == Mask.drawn(width, height, (x, y) => {
    top - fringe <= (if is_tall { y } else { x }) < top + 3 + fringe
  })
}

test "plant that's two pixels thick isn't solid, even along an edge" {
  frame = Mask.drawn(9, 70, (x, y) => not (2 <= x < 7 and 2 <= y < 68))
  expect not swept(frame, Classifier { ..by_color, fringe: 5 }).flags.has(true)
}

type Few = Int where 0 <= it <= 9
type Tall = Int where 1 <= it <= 140

fn areas(corners: [(Few, Tall)]) -> List<Rect> {
  corners.map(((x, y)) => Rect { x, y: y - 1, width: 1 + y % 4, height: 1 + x })
}

test "the sweep finds what the plain model does" (
  width: Few,
  height: Tall,
  fringe: Few,
  seed: u32,
  corners: [(Few, Tall); 6],
) {
  noise = samples.noise(20 * height, seed)
  green = Mask.drawn(1 + 2 * width, height, (x, y) => noise[20 * y + x] < 150)
  (labels, plants) = (areas(corners[..3]), areas(corners[3..]))
  plant = Mask.drawn(green.width, height, (x, y) => {
    not labels.any(area => area.has(x, y))
      and (green.has(x, y) or plants.any(area => area.has(x, y)))
  })

  expect swept(green, Classifier { ..by_color, labels, plants, fringe }) == plant.near_solid(fringe)
}
