// Lays out a sheet as a stream of bytes.
part of sheet

// Pass it each strip once, and write out all that its methods return, in order.
pub type Writer {
  pub readonly levels: List<Extent>,
  pub readonly position: Int,
  pub readonly stamp: u32?,
  index: List<u8>,
  pub readonly added: ProofOnly<List<Strip>> = proof_only([]),
}
  claim @position >= 0
    and @levels.size <= geometry.max_levels
    and @index.size == index_bytes(@levels)

// Also returns the file's first bytes.
pub fn Writer.start(header: Header) -> (Writer, List<u8>) {
  proved require header.is_within_caps()
  claim result.0.levels == header.extent.all_levels() and result.0.position == result.1.size
  claim result.0.added == [] and result.0.stamp == header.stamp
  claim every stored: Stored {
    if stored.header == header and stored.has_bytes(0, result.1) and result.0.leads_to(stored) {
      stored.has_header()
    }
  }

  bytes = encode_header(header)
  levels = header.extent.levels()
  index = List.filled(index_size(levels), u8(0))
  (Writer { levels, position: bytes.size, stamp: header.stamp, index }, bytes)
}

pub fn Writer.add_strip(edit self, strip: Strip, tiles: [CodedTile]) -> List<u8> {
  proved require strip.level < @levels.size and not @has_added(strip.level, strip.row)
  proved require strip.first_column == 0
    and tiles.size == strip.columns == @levels[strip.level].columns()
  proved require every coded in tiles { coded.contents != Contents {} }
  claim @levels == old @levels and @position == old @position + result.size
  claim @added == old @added + [strip] and @stamp == old @stamp

  // A file that has these bytes here, and ends with this Writer's index, has these tiles.
  claim every stored: Stored {
    if @leads_to(stored) and stored.has_bytes(old @position, result) {
      (old self).leads_to(stored)
        and stored.is_strip_sound(strip)
        and stored.has_tiles(strip, tiles)
    }
  }

  (bytes, record) = lay_out(tiles, @position, @stamp)
  start = record_offset(@levels, strip.level, strip.row)
  @index[start..start + record.size].copy_from(record)
  @position += bytes.size
  @added = proof_only(@added + [strip])
  prove @record(strip.level, strip.row) == record
  prove every level in 0..@levels.size, row in 0..@levels[level].rows() {
    if (old self).has_added(level, row) { @record(level, row) == (old self).record(level, row) }
  } by {
    records_are_apart(@levels, level, row, strip.level, strip.row)
    records_are_apart(@levels, strip.level, strip.row, level, row)
  }

  prove every stored: Stored {
    if @leads_to(stored) and stored.has_bytes(old @position, bytes) {
      stored.is_strip_sound(strip) and stored.has_tiles(strip, tiles)
    }
  } by {
    prove @has_added(strip.level, strip.row)
    strip_reads_back(stored, strip, tiles, old @position, bytes, record)
  }

  bytes
}

// Returns a strip's bytes for this position in the file, and its record without the checksum.
fn lay_out(tiles: [CodedTile], position: Int, stamp: u32?) -> (List<u8>, List<u8>) {
  claim is_layout(tiles, position, stamp, result.0, result.1)

  var bytes = List<u8>(), record = List<u8>()
  record.put_le64(u64(position))
  for done, coded in tiles {
    invariant is_layout(tiles[..done], position, stamp, bytes, record)

    start = bytes.size
    if not coded.stream.is_empty() {
      bytes.extend(coded.stream)
      bytes.put_le32(checksum(coded.stream, position + start, stamp))
    }

    record.push(coded.contents.bits())
    record.put_le16(u16(bytes.size - start))
  }

  (bytes, record)
}

// Returns the index, whose checksums had to wait until its offset was known.
pub fn Writer.finish(self) -> List<u8> {
  claim every stored: Stored {
    if stored.header.extent.all_levels() == @levels
        and stored.header.stamp == @stamp
        and stored.has_bytes(@position, result)
        and stored.bytes.size == @position + result.size {
      @leads_to(stored)
    }
  }

  var index = copy @index
  for level, extent in @levels {
    for row in 0..extent.rows() {
      invariant index.size == @index.size
      invariant every other in 0..@levels.size, other_row in 0..@levels[other].rows() {
        is_done = other < level or (other == level and other_row < row)
        @is_record_in(index, other, other_row, is_done)
      }

      spec before = index
      start = record_offset(@levels, level, row)
      end = start + record_size(extent) - checksum_size
      sum = checksum(index[start..end], @position + start, @stamp)
      index.store_le32(end, sum)
      prove @is_record_in(before, level, row, false)
      prove @is_record_in(index, level, row, true)
      prove every other in 0..@levels.size, other_row in 0..@levels[other].rows() {
        if other != level or other_row != row {
          slot(index, @levels, other, other_row) == slot(before, @levels, other, other_row)
        }
      } by {
        records_are_apart(@levels, level, row, other, other_row)
        records_are_apart(@levels, other, other_row, level, row)
      }
    }
  }

  index
}
