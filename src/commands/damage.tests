// Sheets that are damaged, mixed or forged.
import server/scenarios { CommandResult, read_file_bytes, run_command, write_file }
import /src/classes { Classifier, Contents, Limits }
import /src/geometry { Extent }
import /src/plain { Picture }
import /src/pyramid { Strip }
import /src/samples { specimen }
import /src/sheet { CodedTile, Header }
import ./helpers { all_files, contents_of, extracted, packed, refusal, specks, with_scan }

// A sheet of one tile whose checksums are all good, whatever its stream is.
fn sheet_with(stream: [u8]) -> List<u8> {
  var (writer, bytes) = sheet.Writer.start(Header {
    extent: Extent { width: 9, height: 9 },
    classifier: Classifier { paper: [0; 3], tolerance: 0 },
    limits: Limits { paper: 0, plant: 0, label: 0 },
    stamp: 1,
  })

  strip = Strip { level: 0, row: 0, first_column: 0, columns: 1 }
  bytes += writer.add_strip(strip, [CodedTile { contents: Contents { paper: true }, stream }])
  bytes + writer.finish()
}

test "damage stops the windows that depend on it, and no others" with scenarios {
  with_scan(specimen(400, 40, 6), () => {
    expect run_command("pack scan sheet") == CommandResult {}
    left = extracted("-w 0,0,300,40", 300, 40)

    // The index takes 90 bytes, and the rightmost tile of level 0 comes just before it.
    var bytes = contents_of("sheet")
    bytes[bytes.size - 100] ^= 1
    write_file("sheet", bytes)
    expect extracted("-w 0,0,300,40", 300, 40) == left
    expect run_command("extract sheet all") == refusal(1, "the sheet is damaged or cut short")
    expect read_file_bytes("all") is none
  })
}

test "a download that's resumed after the sheet was packed again is refused" with scenarios {
  picture = specimen(130, 20, 1)
  with_scan(picture, () => {
    write_file("sheet", packed(picture, "--plant-limit 5")[..64] + packed(picture)[64..])
    expect run_command("extract sheet out") == refusal(1, "the sheet is damaged or cut short")
  })
}

test "a file that has parts of two sheets is refused, wherever they meet" with scenarios {
  (width, height) = each((70, 2), (6, 66))
  (left, options) = each(
    (3, ""),
    (2, "--paper-limit 11"),
    (2, "--plant-limit 4"),
    (2, "--label-limit 1"),
    (2, "--tolerance 30"),
    (2, "--paper-color 230,220,196"),
    (2, "--label 0,0,1,1"),
  )

  picture = specks(width, height, 2)
  with_scan(picture, () => {
    (first, second) = (packed(picture), packed(specks(width, height, left), options))
    for cut in 0..min(first.size, second.size) {
      mixed = first[..cut] + second[cut..]
      if mixed == first or mixed == second { continue }
      write_file("sheet", mixed)
      expect run_command("extract sheet out") == refusal(1, "the sheet is damaged or cut short")
    }
  })
}

test "a header is refused on tiles that had another fringe or other plant areas" with scenarios {
  picture = specks(70, 2, 2)
  other = each("--fringe 2 --plant 0,0,1,1", "--fringe 1 --plant 1,0,1,1")
  with_scan(picture, () => {
    header = packed(picture, "--fringe 1 --plant 0,0,1,1")[..59]
    write_file("sheet", header + packed(picture, other)[59..])
    expect run_command("extract sheet out") == refusal(1, "the sheet is damaged or cut short")
  })
}

test "a malformed tile is refused even under a good checksum" (size: u8, seed: u32) with scenarios {
  with_scan(Picture.drawn(9, 9, (_, _, _) => 0), () => {
    write_file("sheet", sheet_with([]))
    expect run_command("verify sheet scan").exit_code == 0

    write_file("sheet", sheet_with(samples.noise(Int(size) + 1, seed)))
    for command in ["extract sheet out", "verify sheet scan"] {
      expect run_command(command) == refusal(1, "the sheet is damaged or cut short")
    }

    expect all_files() == ["scan", "sheet"]
  })
}
