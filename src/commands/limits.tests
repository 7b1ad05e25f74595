// Each class's limit at each zoom, and the paper that the classes are measured against.
import server/scenarios { CommandResult, run_command, write_file }
import /src/plain { Picture }
import /src/samples { specimen }
import ./helpers { Small, all_files, contents_of, extracted, old_sheet, too_dark, with_scan }

// A pixel's class by the words of README.md, as a position among paper, plant and label.
fn plain_class(picture: Picture, x: Int, y: Int, tolerance: Int) -> Int {
  (red, green, blue) = (picture.at(x, y, 0), picture.at(x, y, 1), picture.at(x, y, 2))
  if [red - 230, green - 220, blue - 195].all(off => off.abs() <= tolerance) { return 0 }
  if red > blue + 10 or green > blue + 10 { 1 } else { 2 }
}

// The most that any pixel may be off by at a zoom, by the words of README.md.
fn zoom_limit(zoom: Int) -> Int { [255, 6, 3, 1].get(zoom) else 0 }

// Checks this zoom, and all that are further out.
fn expect_within(picture: Picture, zoom: Int, limits: [u8; 3], tolerance: Int) {
  decoded = extracted("--zoom {zoom}", picture.width, picture.height)
  for at, sample in decoded.rgb {
    class = plain_class(picture, at / 3 % picture.width, at / 3 / picture.width, tolerance)
    error = (Int(sample) - picture.rgb[at]).abs()
    expect error <= limits[class] and error <= zoom_limit(zoom)
  }

  if max(picture.width, picture.height) > 64 {
    expect_within(picture.halved(), zoom + 1, limits, tolerance)
  }
}

test "at every zoom, every pixel meets the limit for its class" (
  width: Small,
  height: Small,
  limits: [u8; 3],
  tolerance: u8,
  is_noise: Bool,
) with scenarios {
  var picture = specimen(width, height, 1)
  if is_noise { picture.rgb = samples.noise(width * height * 3, 2) }
  options = "--paper-limit {limits[0]} --plant-limit {limits[1]} --label-limit {limits[2]}"
  with_scan(picture, () => {
    expect run_command(
      "pack scan sheet {options} --tolerance {tolerance} --paper-color 230,220,195"
    ) == CommandResult {}
    expect_within(picture, 0, limits, tolerance)
  })
}

test "however loose the limits are, they tighten to nothing over six zooms" with scenarios {
  (width, height) = each((1100, 5), (5, 1100))
  picture = Picture { width, height, rgb: samples.noise(width * height * 3, 8) }
  with_scan(picture, () => {
    expect run_command("pack scan sheet --paper-limit 255 --plant-limit 255 --label-limit 255")
      == CommandResult {}
    expect_within(picture, 0, [255; 3], 20)
  })
}

test "with no options, a specimen meets the default limits in a fraction of the size"
    with scenarios {
  picture = specimen(270, 259, 3)
  with_scan(picture, () => {
    expect run_command("pack scan sheet") == CommandResult {}
    expect_within(picture, 0, [12, 3, 2], 20)
    expect contents_of("sheet").size < picture.rgb.size / 5
  })
}

test "a marked label keeps even its grain" with scenarios {
  picture = specimen(200, 70, 4)
  with_scan(picture, () => {
    expect run_command("pack scan sheet --label-limit 0 --label 120,2,9,5") == CommandResult {}
    expect extracted("-w 120,2,9,5", 9, 5) == picture.cropped(120, 2, 9, 5)
  })
}

test "a marked area keeps its limit when zoomed out, where it falls in other tiles" with scenarios {
  // The grain is all paper, so only the mark makes the area exact.
  class = each("label", "plant")
  (width, height, x, y) = each((600, 8, 530, 1), (8, 600, 1, 530))
  grain = samples.noise(width * height * 3, 9).map(sample => 200 + sample % 16)
  with_scan(Picture { width, height, rgb: grain }, () => {
    expect run_command("pack scan sheet --{class}-limit 0 --{class} {x},{y},7,7")
      == CommandResult {}
    var picture = Picture { width, height, rgb: grain }
    for zoom in 0..=4 {
      (left, top) = (x >> zoom, y >> zoom)
      (w, h) = (((x + 6) >> zoom) - left + 1, ((y + 6) >> zoom) - top + 1)
      expect extracted("-z {zoom} -w {left},{top},{w},{h}", w, h)
        == picture.cropped(left, top, w, h)
      picture = picture.halved()
    }
  })
}

test "blank paper packs to no more than a header and an index" with scenarios {
  with_scan(Picture.drawn(130, 70, (x, y, _) => 200 + (x * y) % 9), () => {
    expect run_command("pack scan sheet") == CommandResult {}
    expect contents_of("sheet").size == 35 + 2 * 21 + 18 + 15
  })
}

test "one speck that clearly differs from the paper keeps its tile from being blank"
    with scenarios {
  // Both specks are in tiles of their own, and only the second is past the tolerance.
  picture = Picture.drawn(130, 70, (x, y, channel) => {
    darker = if (x, y) == (70, 9) { 20 } else if (x, y) == (129, 69) { 21 } else { 0 }
    [230, 220, 195 - darker][channel]
  })

  with_scan(picture, () => {
    expect run_command("pack scan sheet --label 0,0,5,5") == CommandResult {}
    expect run_command("info sheet").stdout == """
      130 x 70 pixels in 189 bytes
      paper color 230,220,195, tolerance 20
      limits: paper 12, plant 3, label 2
      marked label 0,0,5,5
      zoom       width       height  blank tiles  plant tiles  label tiles        bytes
         0         130           70            4            1            1           33
         1          65           35            1            0            1           15
         2          33           18            0            0            1           15

      """
  })
}

test "a dark leaf on a black backdrop is refused, or keeps its veins if the paper is given"
    with scenarios {
  picture = Picture.drawn(512, 512, (x, y, channel) => {
    depth = min(min(x, 511 - x), min(y, 511 - y))
    if depth < 16 { return [18, 18, 20][channel] }
    if depth < 128 { return [228, 218, 192][channel] }
    if x % 16 == 0 { [38, 34, 22][channel] } else { [27, 24, 12][channel] }
  })

  with_scan(picture, () => {
    expect run_command("pack scan sheet") == too_dark("18,18,20")
    expect run_command("pack scan sheet --paper-color 228,218,192") == CommandResult {}
    vein = extracted("-w 240,256,1,1", 1, 1)
    for channel, sample in [38, 34, 22] { expect (vein.at(0, 0, channel) - sample).abs() <= 3 }
  })
}

test "learned paper is refused just when its red, green and blue are all below 100" with scenarios {
  color = [each(99, 100), each(99, 100), each(0, 99, 100)]
  output = each("sheet", "-", "old --force")
  with_scan(Picture.drawn(2, 2, (_, _, channel) => color[channel]), () => {
    write_file("old", old_sheet)
    ended = run_command("pack scan {output}")
    if color.has(100) {
      expect ended.exit_code == 0
    } else {
      expect ended == too_dark("99,99,{color[2]}")
      expect all_files() == ["old", "scan"] and contents_of("old") == old_sheet.bytes
    }
  })
}

test "paper that's given is accepted however dark it is, and its sheet opens" with scenarios {
  picture = Picture.drawn(2, 2, (_, _, _) => 0)
  with_scan(picture, () => {
    expect run_command("pack scan sheet --paper-color 0,0,0") == CommandResult {}
    expect extracted("", 2, 2) == picture
  })
}
