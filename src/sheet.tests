import system { FakeDisk }

with Fs, Disk, FileInfo, FileControl = FakeDisk.new()

const header = Header {
  extent: Extent { width: 100, height: 10 },
  classifier: Classifier {
    paper: [1, 2, 3],
    tolerance: 4,
    labels: [Rect { x: 5, y: 6, width: 7, height: 3 }],
  },
  limits: Limits { paper: 12, plant: 8, label: 0 },
  stamp: 0x1234_5678,
}

const top = Strip { level: 1, row: 0, first_column: 0, columns: 1 }
const bottom = Strip { level: 0, row: 0, first_column: 0, columns: 2 }

const tiles: List<CodedTile> = [
  CodedTile { contents: Contents { paper: true, plant: true }, stream: [1, 2, 3] },
  CodedTile { contents: Contents { paper: true }, stream: [] },
  CodedTile { contents: Contents { label: true }, stream: [4] },
]

fn written() -> List<u8> {
  var (writer, bytes) = Writer.start(header)
  bytes += writer.add_strip(top, tiles[..1])
  bytes += writer.add_strip(bottom, tiles[1..])
  bytes + writer.finish()
}

fn opened(bytes: [u8]) -> Sheet {
  io.save("sheet", bytes)
  Sheet.open("sheet")
}

fn all_tiles(bytes: [u8]) -> List<CodedTile> {
  var sheet = opened(bytes)
  [top, bottom].flat_map(strip => sheet.tiles(strip))
}

test "a sheet gives back its header and its tiles, together or alone" {
  var sheet = opened(written())
  expect sheet.header == header
  expect sheet.tiles(Strip { ..bottom, first_column: 1, columns: 1 }) == tiles[2..]
  expect all_tiles(written()) == tiles
}

test "a flipped bit anywhere is caught" {
  for at in 0..written().size {
    expected: Problem = if at < 7 {
      :not_a_sheet
    } else if at == 7 {
      :unknown_version
    } else {
      :damaged
    }

    for bit in 0..8 {
      var bytes = written()
      bytes[at] ^= u8(1) << bit
      expect all_tiles(bytes) fails Problem(problem) and problem == expected
    }
  }
}

test "a sheet that's cut short anywhere, or has lost or gained a byte, is refused" {
  bytes = written()
  for at in 8..bytes.size {
    expect all_tiles(bytes[..at]) fails Problem.damaged
    expect all_tiles(bytes[..at] + bytes[at + 1..]) fails Problem.damaged
    expect all_tiles(bytes[..at + 1] + bytes[at..]) fails Problem.damaged
  }
}

// Changes a byte, and mends the checksum of the part from `start` to `end` that it's in.
fn forged(at: Int, byte: u8, start: Int, end: Int) -> List<u8> {
  var bytes = written()
  bytes[at] = byte
  sum = checksum(bytes[start..end - 4], start, if start == 0 { none } else { header.stamp })
  bytes.store_le32(end - 4, sum)
  bytes
}

test "impossible numbers are refused even under a good checksum" {
  // Possible ones are accepted, which shows that the checksums are good.
  end = written().size
  expect all_tiles(forged(16, 9, 0, 51)) succeeds
  expect all_tiles(forged(end - 7, 7, end - 15, end)) succeeds

  // In the header: a width of 0, a width past the largest, and a height that the file can't hold.
  for (at, byte) in [(8, 0), (11, 255), (15, 63)] {
    expect all_tiles(forged(at, u8(byte), 0, 51)) fails Problem.damaged
  }

  // In a marked label: a corner that's too far out, and a side of 0 or past the largest.
  for (at, byte) in [(30, 64), (34, 64), (35, 0), (42, 255)] {
    expect all_tiles(forged(at, u8(byte), 0, 51)) fails Problem.damaged
  }

  // In the last record: two offsets past the end, no class, an unknown class and two wrong sizes.
  for (at, byte) in [(7, 255), (2, 1), (8, 0), (8, 8), (9, 3), (10, 255)] {
    expect all_tiles(forged(end - 15 + at, u8(byte), end - 15, end)) fails Problem.damaged
  }
}

test "a sheet that's cut short after it was opened is refused" {
  var sheet = opened(written())
  io.open_to_write("sheet").resize(written().size - 1)
  expect sheet.tiles(top) fails Problem.damaged
}
