// What a file's bytes mean, by the format at the top of sheet.stet.
part of sheet

// All that a sheet's file holds, and the header that it's read by. Only proofs have one.
pub data Stored { header: Header, bytes: List<u8> }

spec fn Stored.index_start(self) -> Int { @bytes.size - index_bytes(@header.extent.all_levels()) }

spec fn record_place(levels: [Extent], level: Int, row: Int) -> Int {
  extent = levels.get(level) else return 0
  index_bytes(levels[..level]) + row * record_size(extent)
}

spec fn Stored.record_start(self, level: Int, row: Int) -> Int {
  @index_start() + record_place(@header.extent.all_levels(), level, row)
}

// Some of the file's bytes, without the checksum that they end with.
spec fn Stored.body(self, at: Int, size: Int) -> [u8] {
  if at >= 0 and checksum_size <= size <= @bytes.size - at {
    @bytes[at..at + size - checksum_size]
  } else {
    []
  }
}

pub spec fn Stored.has_bytes(self, at: Int, part: [u8]) -> Bool {
  0 <= at <= @bytes.size - part.size and @bytes[at..at + part.size] == part
}

// Whether a part ends with the right checksum for this offset and stamp.
spec fn is_sealed_at(part: [u8], at: Int, stamp: u32?) -> Bool {
  end = part.size - checksum_size
  end >= 0
    and 0 <= at <= Int.max_value()
    and part.load_le32(end) == checksum(part[..end], at, stamp)
}

spec fn Stored.is_sealed_with(self, at: Int, size: Int, stamp: u32?) -> Bool {
  0 <= at <= at + size <= @bytes.size and is_sealed_at(@bytes[at..at + size], at, stamp)
}

// Whether a tile or a record ends with the right checksum for its place in this sheet.
spec fn Stored.is_sealed(self, at: Int, size: Int) -> Bool {
  @is_sealed_with(at, size, @header.stamp)
}

spec fn number_at(bytes: [u8], at: Int) -> Int {
  if 0 <= at <= bytes.size - 4 { little_endian(bytes[at..at + 4]) } else { -1 }
}

spec fn spells_fields(bytes: [u8], header: Header) -> Bool {
  Header { extent, classifier, limits, .. } = header
  bytes.size >= common_fields_size
    and bytes[..7] == magic.bytes
    and bytes[7] == header.version().number
    and number_at(bytes, 8) == extent.width
    and number_at(bytes, 12) == extent.height
    and bytes[16..19] == classifier.paper
    and bytes[19..23] == [classifier.tolerance, limits.paper, limits.plant, limits.label]
    and number_at(bytes, 23) == classifier.labels.size
    and if header.version() is :v4 {
      number_at(bytes, 27) == classifier.plants.size and number_at(bytes, 31) == classifier.fringe
    }
}

// Whether these bytes begin with this front.
spec fn spells_front(bytes: [u8], front: Front) -> Bool {
  Front { version, limits, .. } = front
  bytes.size >= version.areas_start()
    and bytes[..7] == magic.bytes
    and bytes[7] == version.number
    and number_at(bytes, 8) == front.width
    and number_at(bytes, 12) == front.height
    and bytes[16..19] == front.paper
    and bytes[19..23] == [front.tolerance, limits.paper, limits.plant, limits.label]
    and number_at(bytes, 23) == front.label_count
    and if version is :v4 {
      number_at(bytes, 27) == front.plant_count and number_at(bytes, 31) == front.fringe
    } else {
      front.plant_count == 0 and front.fringe == 0
    }
}

spec fn spells_area(bytes: [u8], i: Int, area: Rect) -> Bool {
  at = i * area_size
  number_at(bytes, at) == area.x
    and number_at(bytes, at + 4) == area.y
    and number_at(bytes, at + 8) == area.width
    and number_at(bytes, at + 12) == area.height
}

spec fn spells_areas(bytes: [u8], areas: [Rect]) -> Bool {
  opaque

  areas.size == bytes.size / area_size and every i, area in areas { spells_area(bytes, i, area) }
}

// Whether these bytes are this header, without its checksum.
spec fn spells(bytes: [u8], header: Header) -> Bool {
  Classifier { labels, plants, .. } = header.classifier
  start = header.version().areas_start()
  labels_end = start + labels.size * area_size
  plants_end = labels_end + plants.size * area_size
  bytes.size == plants_end + header.version().stamp_size()
    and spells_fields(bytes, header)
    and spells_areas(bytes[start..labels_end], labels)
    and spells_areas(bytes[labels_end..plants_end], plants)
    and if header.stamp is some(stamp) { number_at(bytes, plants_end) == stamp }
}

// The caps that README.md gives. They're apart from the code's constants, so that one slip can't
// change both.
pub spec fn Header.is_within_caps(self) -> Bool {
  @extent.width <= 131_072
    and @classifier.labels.size <= 256
    and @classifier.plants.size <= 256
    and @classifier.fringe <= 256
}

// Whether the file starts with the header that it's read by, which is within the caps, and has room
// for that header's index.
pub spec fn Stored.has_header(self) -> Bool {
  opaque

  size = @header.version().areas_start()
    + (@header.classifier.labels.size + @header.classifier.plants.size) * area_size
    + @header.version().stamp_size()
    + checksum_size
  @header.is_within_caps()
    and size <= @index_start()
    and @is_sealed_with(0, size, none)
    and spells(@body(0, size), @header)
}

spec fn Stored.record(self, level: Int, row: Int) -> [u8] {
  @body(@record_start(level, row), record_size(@header.extent.at_level(level)))
}

spec fn classes_in(record: [u8], column: Int) -> u8 { record.get(8 + 3 * column) else 0 }

spec fn size_in(record: [u8], column: Int) -> Int {
  Int(record.get(9 + 3 * column) else 0) + 256 * Int(record.get(10 + 3 * column) else 0)
}

spec fn offset_in(record: [u8], column: Int) -> Int {
  claim result >= first_offset(record)

  if column <= 0 { return first_offset(record) }
  offset_in(record, column - 1) + size_in(record, column - 1)
}

spec fn first_offset(record: [u8]) -> Int {
  if record.size < 8 { 0 } else { Int(record[..8].load_le64(0)) }
}

pub spec fn Stored.is_record_sound(self, level: Int, row: Int) -> Bool {
  extent = @header.extent.at_level(level)
  @is_sealed(@record_start(level, row), record_size(extent))
    and offset_in(@record(level, row), extent.columns()) <= @index_start()
    and every column in 0..extent.columns() { classes_in(@record(level, row), column) is 1..=7 }
}

pub spec fn Stored.is_tile_sound(self, level: Int, row: Int, column: Int) -> Bool {
  record = @record(level, row)
  size_in(record, column) == 0 or @is_sealed(offset_in(record, column), size_in(record, column))
}

pub spec fn Stored.is_strip_sound(self, strip: Strip) -> Bool {
  @is_record_sound(strip.level, strip.row) and every i in 0..strip.columns {
    @is_tile_sound(strip.level, strip.row, strip.first_column + i)
  }
}

pub spec fn Stored.contents(self, level: Int, row: Int, column: Int) -> Contents {
  Contents.from_bits(classes_in(@record(level, row), column))
}

pub spec fn Stored.stream(self, level: Int, row: Int, column: Int) -> [u8] {
  @body(offset_in(@record(level, row), column), size_in(@record(level, row), column))
}

pub spec fn Stored.has_tile(self, level: Int, row: Int, column: Int, coded: CodedTile) -> Bool {
  opaque

  coded.contents == @contents(level, row, column) and coded.stream == @stream(level, row, column)
}

pub spec fn Stored.has_tiles(self, strip: Strip, tiles: [CodedTile]) -> Bool {
  every i, coded in tiles {
    @has_tile(strip.level, strip.row, strip.first_column + i, coded)
  }
}

spec fn are_listed(entries: [Entry], record: [u8]) -> Bool {
  every column, entry in entries {
    entry.contents == Contents.from_bits(classes_in(record, column))
      and entry.offset == offset_in(record, column)
      and entry.size == size_in(record, column)
  }
}

pub spec fn Sheet.name(self) -> Str { @file.name }

pub spec fn Sheet.is_same_as(self, other: Sheet) -> Bool {
  identical(@header, other.header)
    and @levels == other.levels
    and @size == other.size
    and @name() == other.name()
}

// Whether this is the open sheet's header, and each read of its file has agreed with these bytes.
pub spec fn Sheet.holds(self, stored: Stored) -> Bool {
  identical(@header, stored.header)
    and @size == stored.bytes.size
    and io.holds(@name(), stored.bytes)
}
