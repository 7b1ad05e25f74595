import system { FakeDisk }

with Fs, Disk, FileInfo, FileControl = FakeDisk.new()

const header = Header {
  extent: Extent { width: 100, height: 10 },
  classifier: Classifier {
    paper: [1, 2, 3],
    tolerance: 4,
    labels: [Rect { x: 5, y: 6, width: 7, height: 3 }],
  },
  limits: Limits { paper: 12, plant: 8, label: 0 },
  stamp: 0x1234_5678,
}

// This one needs version 4.
const fringed = Header {
  ..header,
  classifier: Classifier {
    ..header.classifier,
    plants: [Rect { x: 9, y: 1, width: 2, height: 8 }],
    fringe: 40,
  },
}

const top = Strip { level: 1, row: 0, first_column: 0, columns: 1 }
const bottom = Strip { level: 0, row: 0, first_column: 0, columns: 2 }

const tiles: List<CodedTile> = [
  CodedTile { contents: Contents { paper: true, plant: true }, stream: [1, 2, 3] },
  CodedTile { contents: Contents { paper: true }, stream: [] },
  CodedTile { contents: Contents { label: true }, stream: [4] },
]

fn written(start: Header = header) -> List<u8> {
  var (writer, bytes) = Writer.start(start)
  bytes += writer.add_strip(top, tiles[..1])
  bytes += writer.add_strip(bottom, tiles[1..])
  bytes + writer.finish()
}

fn opened(bytes: [u8]) -> Sheet {
  io.save("sheet", bytes)
  Sheet.open("sheet")
}

fn all_tiles(bytes: [u8]) -> List<CodedTile> {
  var sheet = opened(bytes)
  [top, bottom].flat_map(strip => sheet.tiles(strip))
}

test "a sheet gives back its header and its tiles, together or alone" {
  start = each(header, fringed)
  var sheet = opened(written(start))
  expect sheet.header == start
  expect sheet.tiles(Strip { ..bottom, first_column: 1, columns: 1 }) == tiles[2..]
  expect all_tiles(written(start)) == tiles
}

// How a damaged sheet is refused, if its first 8 bytes are sound.
fn problem_with(damaged: [u8]) -> Problem {
  if damaged.le32(8) is some(width) and width > 131_072 { return :too_wide }
  if damaged.le32(23) is some(labels) and labels > 256 { return :too_many_labels }
  if damaged[7] != 4 or damaged.size < 35 { return :damaged }
  if damaged.load_le32(27) > 256 { return :too_many_plants }
  if damaged.load_le32(31) > 256 { :fringe_too_wide } else { :damaged }
}

test "a flipped bit anywhere is caught" {
  sound = written(each(header, fringed))
  for at in 0..sound.size {
    for bit in 0..8 {
      var bytes = copy sound
      bytes[at] ^= u8(1) << bit
      expected: Problem = if at < 7 {
        :not_a_sheet
      } else if at == 7 {
        :unknown_version
      } else {
        problem_with(bytes)
      }

      expect all_tiles(bytes) fails Problem(problem) and problem == expected
    }
  }
}

test "a sheet that's cut short anywhere, or has lost or gained a byte, is refused" {
  bytes = written(each(header, fringed))
  for at in 8..bytes.size {
    expect all_tiles(bytes[..at]) fails Problem.damaged
    for shifted in [bytes[..at] + bytes[at + 1..], bytes[..at + 1] + bytes[at..]] {
      expect all_tiles(shifted) fails Problem(problem) and problem == problem_with(shifted)
    }
  }
}

// A header with a good checksum, and room for its index. A Header can't hold too many labels.
fn sized(version: Version, width: Side, label_count: Size) -> List<u8> {
  sample = written()
  var bytes = copy sample[..27]
  bytes[7] = version.number
  bytes.store_le32(8, u32(width))
  bytes.store_le32(23, u32(label_count))
  for _ in 0..label_count { bytes.extend(sample[27..43]) }
  if version is :v2 { bytes.put_le32(1) }
  bytes.put_le32(checksum(bytes, 0, none))
  bytes + List.filled(index_size(Extent { ..header.extent, width }.levels()), u8(0))
}

test "a sheet of version 1 or 2 opens at the caps, and its first bytes refuse it past them" {
  version: Version = each(:v1, :v2)
  expect opened(sized(version, 131_072, 256)) succeeds

  (wide, marked) = (sized(version, 131_073, 1), sized(version, 100, 257))
  for bytes in [wide[..], wide[..27]] { expect opened(bytes) fails Problem.too_wide }
  for bytes in [marked[..], marked[..27]] { expect opened(bytes) fails Problem.too_many_labels }
}

test "a sheet opens with the most plant areas and fringe, and its first bytes refuse any more" {
  areas = List.filled_by(256, x => Rect { x, y: 0, width: 1, height: 1 })
  classifier = Classifier {
    ..header.classifier,
    labels: areas,
    plants: areas.reversed(),
    fringe: 256,
  }

  var bytes = written(Header { ..header, classifier })
  expect opened(bytes).header.classifier == classifier

  (at, expected) = each((27, Problem.too_many_plants), (31, :fringe_too_wide))
  bytes.store_le32(at, each(257, u32.max_value()))
  for part in [bytes[..], bytes[..35]] {
    expect opened(part) fails Problem(problem) and problem == expected
  }
}

// Changes a byte, and mends the checksum of the part from `start` to `end` that it's in.
fn forged(at: Int, byte: u8, start: Int, end: Int) -> List<u8> {
  var bytes = written()
  bytes[at] = byte
  sum = checksum(bytes[start..end - 4], start, if start == 0 { none } else { header.stamp })
  bytes.store_le32(end - 4, sum)
  bytes
}

test "impossible numbers are refused even under a good checksum" {
  // Possible ones are accepted, which shows that the checksums are good.
  end = written().size
  expect all_tiles(forged(16, 9, 0, 51)) succeeds
  expect all_tiles(forged(end - 7, 7, end - 15, end)) succeeds

  // In the header: a width past the largest, a width of 0, a height that the file can't hold, and
  // one past the largest.
  expect all_tiles(forged(11, 255, 0, 51)) fails Problem.too_wide
  for (at, byte) in [(8, 0), (15, 63), (15, 255)] {
    expect all_tiles(forged(at, u8(byte), 0, 51)) fails Problem.damaged
  }

  // In a marked label: a corner that's too far out, and a side of 0 or past the largest.
  for (at, byte) in [(30, 64), (34, 64), (35, 0), (42, 255)] {
    expect all_tiles(forged(at, u8(byte), 0, 51)) fails Problem.damaged
  }

  // In the last record: two offsets past the end, no class, an unknown class and two wrong sizes.
  for (at, byte) in [(7, 255), (2, 1), (8, 0), (8, 8), (9, 3), (10, 255)] {
    expect all_tiles(forged(end - 15 + at, u8(byte), end - 15, end)) fails Problem.damaged
  }
}

test "a sheet that's cut short after it was opened is refused" {
  var sheet = opened(written())
  io.open_to_write("sheet").resize(written().size - 1)
  expect sheet.tiles(top) fails Problem.damaged
}
