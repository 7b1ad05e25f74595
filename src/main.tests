// These tests run the real main on a simulated machine.
import codec
import sha256
import server/scenarios { CommandResult, read_file_bytes, run_command, write_file }
import ./classes { Contents, Limits }
import ./plain { Picture }
import ./pyramid { Strip }
import ./samples { specimen }
import ./sheet { CodedTile, Header }
import ./commands/helpers {
  Small, all_files, contents_of, extracted, packed, refusal, sketched, specks, with_scan,
}

test "pack takes a fringe of 256 and no more, which is reported even if it's empty" with scenarios {
  with_scan(sketched(["..", ".."]), () => {
    for distance in ["257", "65536", "-1", "99999999999999999999"] {
      refused = run_command("pack scan - --fringe {distance}")
      expect refused.exit_code == 2 and refused.stdout == "" and refused.stderr.contains("256")
    }

    expect run_command("pack scan sheet --fringe 256 --plant 1,0,1,1 --plant 0,0,1,2")
      == CommandResult {}
    expect run_command("info sheet").stdout
      .contains("\nmarked plant 1,0,1,1\nmarked plant 0,0,1,2\nfringe 256\nzoom")
    expect run_command("verify sheet scan").stdout
      .ends_with("\nfringe: 0 pixels, worst error 0, limit 3\n")
  })
}

test "a window alone is exactly that part of the whole sheet" (
  size: (Small, Small),
  windows: [(u8, u16, u16, u16, u16); 4],
) with scenarios {
  (width, height) = (128 + size.0, size.1)
  with_scan(specimen(width, height, 5), () => {
    expect run_command("pack scan sheet") == CommandResult {}
    for (choice, a, b, c, d) in windows {
      zoom = Int(choice % 3)
      whole = extracted("-z {zoom}", width.ceil_div(1 << zoom), height.ceil_div(1 << zoom))
      (x, y) = (Int(a) % whole.width, Int(b) % whole.height)
      (w, h) = (1 + Int(c) % (whole.width - x), 1 + Int(d) % (whole.height - y))
      expect extracted("-z {zoom} -w {x},{y},{w},{h}", w, h) == whole.cropped(x, y, w, h)
    }
  })
}

test "damage stops the windows that depend on it, and no others" with scenarios {
  with_scan(specimen(400, 40, 6), () => {
    expect run_command("pack scan sheet") == CommandResult {}
    left = extracted("-w 0,0,300,40", 300, 40)

    // The index takes 90 bytes, and the rightmost tile of level 0 comes just before it.
    var bytes = contents_of("sheet")
    bytes[bytes.size - 100] ^= 1
    write_file("sheet", bytes)
    expect extracted("-w 0,0,300,40", 300, 40) == left
    expect run_command("extract sheet all") == refusal(1, "the sheet is damaged or cut short")
    expect read_file_bytes("all") is none
  })
}

test "a download that's resumed after the sheet was packed again is refused" with scenarios {
  picture = specimen(130, 20, 1)
  with_scan(picture, () => {
    write_file("sheet", packed(picture, "--plant-limit 5")[..64] + packed(picture)[64..])
    expect run_command("extract sheet out") == refusal(1, "the sheet is damaged or cut short")
  })
}

test "a file that has parts of two sheets is refused, wherever they meet" with scenarios {
  (width, height) = each((70, 2), (6, 66))
  (left, options) = each(
    (3, ""),
    (2, "--paper-limit 11"),
    (2, "--plant-limit 4"),
    (2, "--label-limit 1"),
    (2, "--tolerance 30"),
    (2, "--paper-color 230,220,196"),
    (2, "--label 0,0,1,1"),
  )

  picture = specks(width, height, 2)
  with_scan(picture, () => {
    (first, second) = (packed(picture), packed(specks(width, height, left), options))
    for cut in 0..min(first.size, second.size) {
      mixed = first[..cut] + second[cut..]
      if mixed == first or mixed == second { continue }
      write_file("sheet", mixed)
      expect run_command("extract sheet out") == refusal(1, "the sheet is damaged or cut short")
    }
  })
}

test "a header is refused on tiles that had another fringe or other plant areas" with scenarios {
  picture = specks(70, 2, 2)
  other = each("--fringe 2 --plant 0,0,1,1", "--fringe 1 --plant 1,0,1,1")
  with_scan(picture, () => {
    header = packed(picture, "--fringe 1 --plant 0,0,1,1")[..59]
    write_file("sheet", header + packed(picture, other)[59..])
    expect run_command("extract sheet out") == refusal(1, "the sheet is damaged or cut short")
  })
}

// A sheet of one tile whose checksums are all good, whatever its stream is.
fn sheet_with(stream: [u8]) -> List<u8> {
  var (writer, bytes) = sheet.Writer.start(Header {
    extent: Extent { width: 9, height: 9 },
    classifier: Classifier { paper: [0; 3], tolerance: 0 },
    limits: Limits { paper: 0, plant: 0, label: 0 },
    stamp: 1,
  })

  strip = Strip { level: 0, row: 0, first_column: 0, columns: 1 }
  bytes += writer.add_strip(strip, [CodedTile { contents: Contents { paper: true }, stream }])
  bytes + writer.finish()
}

test "a malformed tile is refused even under a good checksum" (size: u8, seed: u32) with scenarios {
  with_scan(Picture.drawn(9, 9, (_, _, _) => 0), () => {
    write_file("sheet", sheet_with([]))
    expect run_command("verify sheet scan").exit_code == 0

    write_file("sheet", sheet_with(samples.noise(Int(size) + 1, seed)))
    for command in ["extract sheet out", "verify sheet scan"] {
      expect run_command(command) == refusal(1, "the sheet is damaged or cut short")
    }

    expect all_files() == ["scan", "sheet"]
  })
}

test "every command refuses a file that's past a cap, and writes nothing" with scenarios {
  with_scan(specks(2, 2, 0), () => {
    expect run_command("pack scan sheet") == CommandResult {}
    write_file("huge", "P6\n131073 1\n255\nxxx")
    for command in ["pack huge out", "pack huge -", "verify sheet huge"] {
      expect run_command(command) == refusal(1, "the scan is more than 131,072 pixels wide")
    }

    (at, number, problem) = each(
      (8, 131_073, "is more than 131,072 pixels wide"),
      (23, 257, "has more than 256 marked labels"),
    )

    var bytes = contents_of("sheet")
    bytes.store_le32(at, u32(number))
    write_file("huge", bytes)
    for command in ["extract huge out", "verify huge scan", "info huge"] {
      expect run_command(command) == refusal(1, "the sheet {problem}, or its header is damaged")
    }

    expect all_files() == ["huge", "scan", "sheet"]
  })
}

test "every command refuses a sheet with too many plant areas or too wide a fringe" with scenarios {
  (at, problem) =
    each((27, "more than 256 marked plant areas"), (31, "a fringe of more than 256 pixels"))
  with_scan(specks(2, 2, 0), () => {
    var bytes = packed(specks(2, 2, 0), "--fringe 1")
    bytes.store_le32(at, 257)
    write_file("sheet", bytes)
    for command in ["extract sheet out", "verify sheet scan", "info sheet"] {
      expect run_command(command) == refusal(1, "the sheet has {problem}, or its header is damaged")
    }
  })
}

test "pack takes 256 marked labels, and no more" with scenarios {
  label = " --label 0,0,1,1"
  with_scan(specks(2, 2, 0), () => {
    expect run_command("pack scan sheet{label.repeat(257)}")
      == refusal(2, "a sheet can have at most 256 marked labels")
    expect all_files() == ["scan"]
    expect run_command("pack scan sheet{label.repeat(256)}") == CommandResult {}
    expect run_command("info sheet").stdout.count("marked label") == 256
  })
}

test "pack takes 256 marked plant areas besides the labels, and no more" with scenarios {
  both = " --plant 1,0,1,2 --label 0,0,1,1".repeat(256)
  with_scan(specks(2, 2, 0), () => {
    expect run_command("pack scan sheet{both} --plant 0,0,1,1")
      == refusal(2, "a sheet can have at most 256 marked plant areas")
    expect all_files() == ["scan"]
    expect run_command("pack scan sheet{both}") == CommandResult {}
    expect run_command("info sheet").stdout.contains(
      "marked label 0,0,1,1\n".repeat(256) + "marked plant 1,0,1,2\n".repeat(256) + "zoom"
    )
  })
}

test "an extract that can't be done says why" with scenarios {
  with_scan(specimen(100, 10, 1), () => {
    expect run_command("pack scan sheet") == CommandResult {}
    expect run_command("extract scan out") == refusal(1, "this isn't a packed sheet")
    expect run_command("extract sheet sheet") == refusal(2, "the output would overwrite the input")
    expect run_command("extract sheet out -z 2")
      == refusal(2, "--zoom must be from 0 to 1 for this sheet")
    expect run_command("extract sheet out -z 1 -w 0,0,51,5")
      == refusal(2, "--window 0,0,51,5 doesn't fit in 50 x 5 pixels")
  })
}

test "verify reports each class, and fails on one pixel that's off by one too many" with scenarios {
  var picture = Picture.drawn(3, 70, (_, _, _) => 200)
  picture.rgb.last_items(6).copy_from([90, 100, 50, 0, 0, 0])
  with_scan(picture, () => {
    expect run_command("pack scan sheet --plant-limit 0 --label-limit 0 --label 0,65,2,1")
      == CommandResult {}
    report = """
      paper: 206 pixels, worst error 0, limit 12
      plant: 1 pixel, worst error 0, limit 0
      label: 3 pixels, worst error 0, limit 0

      """
    expect run_command("verify sheet scan") == CommandResult { stdout: report }

    var changed = copy picture
    changed.rgb[3 * 70 * 3 - 1] = 1
    write_file("other", changed.ppm())
    expect run_command("verify sheet other") == CommandResult {
      ..refusal(1, "some pixels are outside their limits"),
      stdout: report.replace("3 pixels, worst error 0", "3 pixels, worst error 1"),
    }

    write_file("other", specimen(70, 3, 1).ppm())
    expect run_command("verify sheet other")
      == refusal(1, "the sheet and the scan are different sizes")
  })
}

test "a small window reads a small part of the sheet" with scenarios {
  with_scan(Picture { width: 2000, height: 8, rgb: samples.noise(48_000, 1) }, () => {
    expect run_command("pack scan sheet") == CommandResult {}
    stats = run_command("extract sheet out -w 80,0,9,8 --stats").stderr.replace(",", "")
    [bytes_read, size] = stats.words().filter_map(word => word.to_int()) else panic("no counts")
    expect size == contents_of("sheet").size and 0 < bytes_read < size / 8
  })
}

// If this fails, check that old sheets still decode as they did, or give the format a new version.
test "a specimen packs to the same bytes as it always has" with scenarios {
  no_fringe = each("", "--fringe 0")
  with_scan(specimen(600, 70, 7), () => {
    expect run_command("pack scan sheet --label 1,2,3,4 {no_fringe}") == CommandResult {}
    expect (contents_of("sheet").size, codec.hex(sha256.sha256(contents_of("sheet"))[..8]))
      == (30_078, "d89074a1475c4a78")
  })
}

test "a specimen with a fringe and a plant area packs to the same bytes as it always has"
    with scenarios {
  with_scan(specimen(600, 70, 7), () => {
    bytes = packed(specimen(600, 70, 7), "--label 1,2,3,4 --plant 500,6,7,8 --fringe 9")
    expect (bytes.size, codec.hex(sha256.sha256(bytes)[..8])) == (30_102, "4de76f2cafd019d0")
  })
}

test "info and --stats give a flat sheet's marked areas, tiles and bytes exactly" with scenarios {
  with_scan(sketched([".".repeat(200)[..]; 3]), () => {
    marks = "--label 0,0,2,2 --plant 124,0,3,3"
    expect run_command("pack scan sheet {marks} --fringe 2 --tolerance 9 --label-limit 1")
      == CommandResult {}
    expect run_command("info sheet").stdout == """
      200 x 3 pixels in 132 bytes
      paper color 126,120,110, tolerance 9
      limits: paper 12, plant 3, label 1
      marked label 0,0,2,2
      marked plant 124,0,3,3
      fringe 2
      zoom       width       height  blank tiles  plant tiles  label tiles        bytes
         0         200            3            1            2            1            0
         1         100            2            0            1            1            0
         2          50            1            0            0            1            0

      """
    expect run_command("extract sheet - --zoom 2 --window 48,0,2,1 --stats")
      == CommandResult { stdout: "P6\n2 1\n255\n~xn~xn", stderr: "read 117 of 132 bytes\n" }
    expect run_command("extract sheet - --zoom 3")
      == refusal(2, "--zoom must be from 0 to 2 for this sheet")
  })
}

test "an exact sheet's odd last row and column are halved on their own" with scenarios {
  dark = "(((".repeat(62)
  rgb = concat([dark, "PF(QF)Z<2", dark, "PG)QF)]<3", dark, "22Z52[cba"])
  with_scan(Picture { width: 65, height: 3, rgb }, () => {
    exact = "--paper-limit 0 --plant-limit 0 --label-limit 0"
    expect run_command("pack scan sheet --paper-color 40,40,40 {exact}") == CommandResult {}
    expect run_command("extract sheet - --zoom 1 --window 30,0,3,2")
      == CommandResult { stdout: "P6\n3 2\n255\n(((QF)\\<3(((42[cba" }
    expect run_command("extract sheet - --zoom 1 --window 30,0,4,2")
      == refusal(2, "--window 30,0,4,2 doesn't fit in 33 x 2 pixels")

    write_file("other", sketched([".".repeat(200)[..]; 3]).ppm())
    expect run_command("verify sheet other")
      == refusal(1, "the sheet and the scan are different sizes")
  })
}

test "a sheet in version 1 of the format is still read" with scenarios {
  hex = """
    48455242505952014600000002000000e6dcc3140c00020100000000000000000000000100000001000000cea1ca502c
    4f1d60042302a20a1e0f76087633062b60ff04b8993b28fbd8e707789c2d762d6bf0b46db656fd3fc03f40d5abaaaa42
    08c8cb165160ff04b8993b28fbd8e707789c2d762d6bf0b46db656fd3fc03f40d5abaaaa4208d219c9d4400000000000
    00000725000325003d45d73f2f000000000000000511009548fcf8
    """
  picture = specks(70, 2, 2)
  with_scan(picture, () => {
    write_file("sheet", codec.from_hex(hex.replace("\n", "")) else panic("that isn't hex"))
    expect extracted("", 70, 2) == picture
  })
}
