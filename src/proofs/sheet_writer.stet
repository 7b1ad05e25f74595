// Why the bytes that a Writer returns mean the tiles that it was given.
part of sheet

pub spec fn Writer.has_added(self, level: Int, row: Int) -> Bool {
  any strip in @added { strip.level == level and strip.row == row }
}

// A record's part of an index, including its checksum.
spec fn slot(index: [u8], levels: [Extent], level: Int, row: Int) -> [u8] {
  extent = levels.get(level) else return []
  (start, size) = (record_place(levels, level, row), record_size(extent))
  if 0 <= start <= index.size - size { index[start..start + size] } else { [] }
}

spec fn unsealed(part: [u8]) -> [u8] { part[..max(part.size - checksum_size, 0)] }

spec fn Writer.record(self, level: Int, row: Int) -> [u8] {
  unsealed(slot(@index, @levels, level, row))
}

// Whether the finished file could be this one: its index comes later, and has the records so far.
pub spec fn Writer.leads_to(self, stored: Stored) -> Bool {
  opaque

  stored.header.extent.all_levels() == @levels
    and stored.header.stamp == @stamp
    and @position <= stored.index_start()
    and every level in 0..@levels.size, row in 0..@levels[level].rows() {
      if @has_added(level, row) {
        stored.record(level, row) == @record(level, row)
          and stored.is_sealed(stored.record_start(level, row), record_size(@levels[level]))
      }
    }
}

spec fn Writer.is_record_in(self, index: [u8], level: Int, row: Int, is_sealed: Bool) -> Bool {
  part = slot(index, @levels, level, row)
  unsealed(part) == @record(level, row)
    and if is_sealed {
      is_sealed_at(part, @position + record_place(@levels, level, row), @stamp)
    }
}

proof fn record_is_in_its_level(levels: [Extent], level: Int, row: Int, later: Int) {
  require 0 <= level < later <= levels.size, 0 <= row < levels[level].rows()
  claim record_place(levels, level, row) + record_size(levels[level])
    <= index_bytes(levels[..later])
}

proof fn records_are_apart(levels: [Extent], level: Int, row: Int, other: Int, other_row: Int) {
  require 0 <= level < levels.size, 0 <= row < levels[level].rows()
  require 0 <= other < levels.size, 0 <= other_row
  claim if level < other or (level == other and row < other_row) {
    record_place(levels, level, row) + record_size(levels[level])
      <= record_place(levels, other, other_row)
  }

  if level < other { record_is_in_its_level(levels, level, row, other) }
}

// Whether a record leads to this tile, in a strip's bytes that are at `position` in the file.
spec fn is_laid_out(
  coded: CodedTile,
  column: Int,
  position: Int,
  stamp: u32?,
  bytes: [u8],
  record: [u8],
) -> Bool {
  (start, size) = (offset_in(record, column) - position, size_in(record, column))
  classes_in(record, column) == coded.contents.bits()
    and 0 <= start <= bytes.size - size
    and unsealed(bytes[start..start + size]) == coded.stream
    and (size == 0 or is_sealed_at(bytes[start..start + size], position + start, stamp))
}

spec fn is_layout(
  tiles: [CodedTile],
  position: Int,
  stamp: u32?,
  bytes: [u8],
  record: [u8],
) -> Bool {
  record.size == 8 + 3 * tiles.size
    and offset_in(record, tiles.size) == position + bytes.size
    and every column, coded in tiles { is_laid_out(coded, column, position, stamp, bytes, record) }
}

proof fn strip_reads_back(
  stored: Stored,
  strip: Strip,
  tiles: [CodedTile],
  position: Int,
  bytes: [u8],
  record: [u8],
) {
  spec extent = stored.header.extent.at_level(strip.level)

  require strip.first_column == 0, tiles.size == strip.columns == extent.columns()
  require every coded in tiles { coded.contents != Contents {} }
  require is_layout(tiles, position, stored.header.stamp, bytes, record),
    stored.record(strip.level, strip.row) == record
  require stored.has_bytes(position, bytes), position + bytes.size <= stored.index_start()
  require stored.is_sealed(stored.record_start(strip.level, strip.row), record_size(extent))

  claim stored.is_strip_sound(strip) and stored.has_tiles(strip, tiles)

  prove every column in 0..tiles.size {
    stored.is_tile_sound(strip.level, strip.row, column)
      and stored.has_tile(strip.level, strip.row, column, tiles[column])
      and classes_in(record, column) is 1..=7
  }
}
