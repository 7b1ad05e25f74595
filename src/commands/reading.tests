// What `extract`, `verify` and `info` give for a sound sheet.
import server/scenarios { CommandResult, run_command, write_file }
import /src/plain { Picture }
import /src/samples { specimen }
import ./helpers { Small, contents_of, extracted, packed, refusal, sketched, with_scan }

test "a window alone is exactly that part of the whole sheet" (
  size: (Small, Small),
  windows: [(u8, u16, u16, u16, u16); 4],
) with scenarios {
  (width, height) = (128 + size.0, size.1)
  with_scan(specimen(width, height, 5), () => {
    expect run_command("pack scan sheet") == CommandResult {}
    for (choice, a, b, c, d) in windows {
      zoom = Int(choice % 3)
      whole = extracted("-z {zoom}", width.ceil_div(1 << zoom), height.ceil_div(1 << zoom))
      (x, y) = (Int(a) % whole.width, Int(b) % whole.height)
      (w, h) = (1 + Int(c) % (whole.width - x), 1 + Int(d) % (whole.height - y))
      expect extracted("-z {zoom} -w {x},{y},{w},{h}", w, h) == whole.cropped(x, y, w, h)
    }
  })
}

test "an exact sheet's odd last row and column are halved on their own" with scenarios {
  dark = "(((".repeat(62)
  rgb = concat([dark, "PF(QF)Z<2", dark, "PG)QF)]<3", dark, "22Z52[cba"])
  with_scan(Picture { width: 65, height: 3, rgb }, () => {
    exact = "--paper-limit 0 --plant-limit 0 --label-limit 0"
    expect run_command("pack scan sheet --paper-color 40,40,40 {exact}") == CommandResult {}
    expect run_command("extract sheet - --zoom 1 --window 30,0,3,2")
      == CommandResult { stdout: "P6\n3 2\n255\n(((QF)\\<3(((42[cba" }
    expect run_command("extract sheet - --zoom 1 --window 30,0,4,2")
      == refusal(2, "--window 30,0,4,2 doesn't fit in 33 x 2 pixels")

    write_file("other", sketched([".".repeat(200)[..]; 3]).ppm())
    expect run_command("verify sheet other")
      == refusal(1, "the sheet and the scan are different sizes")
  })
}

test "a small window reads a small part of the sheet" with scenarios {
  with_scan(Picture { width: 2000, height: 8, rgb: samples.noise(48_000, 1) }, () => {
    expect run_command("pack scan sheet") == CommandResult {}
    stats = run_command("extract sheet out -w 80,0,9,8 --stats").stderr.replace(",", "")
    [bytes_read, size] = stats.words().filter_map(word => word.to_int()) else panic("no counts")
    expect size == contents_of("sheet").size and 0 < bytes_read < size / 8
  })
}

test "an extract that can't be done says why" with scenarios {
  with_scan(specimen(100, 10, 1), () => {
    expect run_command("pack scan sheet") == CommandResult {}
    expect run_command("extract scan out") == refusal(1, "this isn't a packed sheet")
    expect run_command("extract sheet sheet") == refusal(2, "the output would overwrite the input")
    expect run_command("extract sheet out -z 2")
      == refusal(2, "--zoom must be from 0 to 1 for this sheet")
    expect run_command("extract sheet out -z 1 -w 0,0,51,5")
      == refusal(2, "--window 0,0,51,5 doesn't fit in 50 x 5 pixels")
  })
}

test "verify reports each class, and fails on one pixel that's off by one too many" with scenarios {
  var picture = Picture.drawn(3, 70, (_, _, _) => 200)
  picture.rgb.last_items(6).copy_from([90, 100, 50, 0, 0, 0])
  with_scan(picture, () => {
    expect run_command("pack scan sheet --plant-limit 0 --label-limit 0 --label 0,65,2,1")
      == CommandResult {}
    report = """
      paper: 206 pixels, worst error 0, limit 12
      plant: 1 pixel, worst error 0, limit 0
      label: 3 pixels, worst error 0, limit 0

      """
    expect run_command("verify sheet scan") == CommandResult { stdout: report }

    var changed = copy picture
    changed.rgb[3 * 70 * 3 - 1] = 1
    write_file("other", changed.ppm())
    expect run_command("verify sheet other") == CommandResult {
      ..refusal(1, "some pixels are outside their limits"),
      stdout: report.replace("3 pixels, worst error 0", "3 pixels, worst error 1"),
    }

    write_file("other", specimen(70, 3, 1).ppm())
    expect run_command("verify sheet other")
      == refusal(1, "the sheet and the scan are different sizes")
  })
}

test "info and --stats give a flat sheet's marked areas, tiles and bytes exactly" with scenarios {
  with_scan(sketched([".".repeat(200)[..]; 3]), () => {
    marks = "--label 0,0,2,2 --plant 124,0,3,3"
    expect run_command("pack scan sheet {marks} --fringe 2 --tolerance 9 --label-limit 1")
      == CommandResult {}
    expect run_command("info sheet").stdout == """
      200 x 3 pixels in 132 bytes
      paper color 126,120,110, tolerance 9
      limits: paper 12, plant 3, label 1
      marked label 0,0,2,2
      marked plant 124,0,3,3
      fringe 2
      zoom       width       height  blank tiles  plant tiles  label tiles        bytes
         0         200            3            1            2            1            0
         1         100            2            0            1            1            0
         2          50            1            0            0            1            0

      """
    expect run_command("extract sheet - --zoom 2 --window 48,0,2,1 --stats")
      == CommandResult { stdout: "P6\n2 1\n255\n~xn~xn", stderr: "read 117 of 132 bytes\n" }
    expect run_command("extract sheet - --zoom 3")
      == refusal(2, "--zoom must be from 0 to 2 for this sheet")
  })
}
