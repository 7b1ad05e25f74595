import file_details
import system { FakeDisk, FakeStdin }
import ./geometry { Rect }

with Fs, Disk, FileInfo, FileControl = FakeDisk.new()

fn opened(contents: [u8]) -> Scan {
  io.save("scan", contents)
  Scan.open("scan")
}

fn pixels(scan: Scan, area: Rect) -> List<u8> {
  var rgb = List.filled(7, u8(9))
  scan.raster.read(scan.file, area, edit rgb)
  rgb
}

test "any area of a scan can be read" {
  scan = opened(header(2, 3) + "aaabbbcccdddeeefff")
  expect pixels(scan, Rect { x: 0, y: 1, width: 2, height: 2 }) == "cccdddeeefff".bytes
  expect pixels(scan, Rect { x: 1, y: 1, width: 1, height: 2 }) == "dddfff".bytes
}

test "a header may have comments, and pixels may look like spaces or comments" {
  scan = opened("P6 # Bogotá 600 dpi\r\n1\t#\n 1\n255\n\n# ")
  expect pixels(scan, scan.raster.extent.whole()) == "\n# ".bytes
}

test "what isn't a whole 8-bit PPM is refused" {
  expect opened(each("", "II*", "P5 1 1 255 a", "P6 1 x 255 abc")) fails Problem.not_ppm
  expect opened(
    each("P6 0 1 255 ", "P6 1 0 255 ", "P6 1 99999999999999999999 255 ")
  ) fails Problem.bad_size
  expect opened("P6 1 1 65535 aabbcc") fails Problem.not_8_bit
  expect opened(each("P6 1 1 #", "P6 131072 1073741824 255 ab")) fails Problem.cut_short
  expect opened("P6 1 1 255\r\nabc") fails Problem.extra_bytes
}

test "a scan that's too wide is refused as that, however wide or short it is" {
  width = each("131073", "1073741824", "1073741825", "99999999999999999999")
  expect opened("P6 {width} {each(1, 1_073_741_824)} 255 ab") fails Problem.too_wide
}

test "a scan that shrinks or grows after it was opened is refused" {
  scan = opened(header(1, 2) + "aaabbb")
  expect scan.fail_if_metadata_changed() succeeds

  io.open_to_write("scan").add("c")
  expect scan.fail_if_metadata_changed() fails io.Error { reason: :changed, .. }

  io.open_to_write("scan").resize(scan.raster.end() - 1)
  expect scan.fail_if_metadata_changed() fails io.Error { reason: :changed, .. }
  expect pixels(scan, scan.raster.extent.whole()) fails io.Error { reason: :changed, .. }
}

test "a scan that's rewritten and given its old modification time is refused" {
  scan = opened(header(1, 2) + "aaabbb")
  modified = scan.file.stat().modified
  io.open_to_write("scan").write_at(scan.raster.start, "ccc")
  file_details.set_times("scan", modified, modified)
  expect scan.fail_if_metadata_changed() fails io.Error { reason: :changed, .. }
}

// Opens a scan that arrives in pieces of this size, an hour apart.
fn piped(contents: [u8], piece_size: Size, stays_open: Bool = false) -> Scan {
  var pipe = FakeStdin { input: [], stays_open }
  for hour, piece in contents.chunks(piece_size) { pipe.after(1h * (hour + 1), piece) }
  with Stdin = take pipe { Scan.open_stdin() }
}

type Outcome = accepted(Extent, List<u8>) | refused(Problem)

fn outcome_of(open: fn() -> Scan fails Problem | io.Error) -> Outcome {
  scan = open() catch Problem(problem) { return :refused(problem) }
  :accepted(scan.raster.extent, pixels(scan, scan.raster.extent.whole()))
}

test "a pipe gives the same pixels or refusal as a file, wherever it pauses or ends" {
  source: Str = each(
    "P6 # Bogotá\r\n2\t#\n 2\n255\n\n# aaabbbcccP6 1 1 255 ddd",
    "P5 1 1 255 a",
    "P6 1 x 255 abc",
    "P6 1 0 255 ",
    "P6 1 1 65535 aabbcc",
    "P6 1 1 255\r\nabc",
    "P6 131073 1 255 ab",
    "P6 131072 1073741824 255 ab",
  )

  for size in 0..=source.size {
    contents = source.bytes[..size]
    from_file = outcome_of(() => opened(contents))
    for piece_size in 1..=size + 1 {
      expect outcome_of(() => piped(contents, piece_size)) == from_file
    }
  }
}

test "a bad header or an extra byte is refused without waiting for the pipe to end" {
  expect piped("P6 131073", 1, stays_open: true) fails Problem.too_wide
  expect piped("P6 1 1 255 abcd", 1, stays_open: true) fails Problem.extra_bytes
}

test "a piped scan doesn't share its name with a scratch file" {
  expect piped("P6 1 1 255 abc", 99).file.name != file_changes.create_unnamed(io.temp_folder()).name
}
