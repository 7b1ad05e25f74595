import ./plain { Picture }

const gray: Color = [120, 130, 140]

// Stands in for a stored correction, and differs from each pixel to the next.
fn nudge(level: Int, x: Int, y: Int, channel: Int) -> u8 {
  u8((7 * x * x + 13 * y * y + x * y + 5 * level + 3 * channel) % 61)
}

fn rebuilt(sheet: Extent, zoom: Size, window: Rect) -> List<u8> {
  var descent = Descent.new(sheet, gray, zoom, window), all = List<u8>(), rgb = List<u8>()
  while not descent.is_done() {
    strip = descent.next_strip()
    _ = descent.rebuild(strip, (i, edit pixels) => {
      (left, top) = (64 * (strip.first_column + i), 64 * strip.row)
      for channel, edit plane in pixels.planes {
        for y in 0..pixels.height {
          for x in 0..pixels.width {
            plane[64 * y + x] = plane[64 * y + x] +% nudge(strip.level, left + x, top + y, channel)
          }
        }
      }

      i
    })

    if strip.level == zoom {
      descent.read_pixels(edit rgb)
      all.extend(rgb)
    }
  }

  all
}

fn modeled(width: Int, height: Int, level: Int) -> Picture {
  predicted = if width <= 64 and height <= 64 {
    Picture.drawn(width, height, (_, _, channel) => gray[channel])
  } else {
    modeled((width + 1) / 2, (height + 1) / 2, level + 1).enlarged(width, height)
  }

  Picture.drawn(width, height, (x, y, c) => (predicted.at(x, y, c) + nudge(level, x, y, c)) % 256)
}

test "strip by strip, a whole level comes out as the plain model's does" {
  (width, height) = each((1, 1), (64, 65), (131, 129), (577, 3), (2, 640))
  sheet = Extent { width, height }
  for zoom, level in sheet.levels() {
    expect rebuilt(sheet, zoom, level.whole()) == modeled(level.width, level.height, zoom).rgb
  }
}

test "windows that start or end near a seam match the plain model" {
  (width, height) = each((521, 3), (3, 521))
  whole = modeled(width, height, 0)
  for start in [0, 63, 64, 125, 126, 128, 129, 130, 249, 250, 255, 256, 261, 262, 511, 512, 520] {
    for size in [1, min(70, 521 - start)] {
      (x, y, w, h) = if width > height { (start, 1, size, 2) } else { (1, start, 2, size) }
      expect rebuilt(Extent { width, height }, 0, Rect { x, y, width: w, height: h })
        == whole.cropped(x, y, w, h).rgb
    }
  }
}

test "single pixels around a corner where four parents meet match the plain model" {
  whole = modeled(135, 134, 0)
  for y in 125..=130 {
    for x in 125..=130 {
      expect rebuilt(Extent { width: 135, height: 134 }, 0, Rect { x, y, width: 1, height: 1 })
        == whole.cropped(x, y, 1, 1).rgb
    }
  }
}

test "one pixel of the largest sheet needs at most four tiles of each level" (
  x: geometry.Coordinate,
  y: geometry.Coordinate,
) {
  sheet = Extent { width: geometry.max_side, height: geometry.max_side }
  var descent = Descent.new(sheet, gray, 0, Rect { x, y, width: 1, height: 1 })
  var plan = List<Strip>()
  while not descent.is_done() {
    strip = descent.next_strip()
    _ = descent.rebuild(strip, (i, edit _) => i)
    plan.push(strip)
  }

  for level in 0..25 {
    expect 1 <= plan.filter(strip => strip.level == level).sum(strip => strip.columns) <= 4
  }
}
