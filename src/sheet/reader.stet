// Reads the parts of a sheet that are asked for, and checks each one.
part of sheet

// What the index says of a tile. `size` includes the checksum.
pub data Entry { contents: Contents, offset: Int, size: u16 }

spec fn are_in_order(entries: [Entry]) -> Bool {
  (every entry in entries { 0 <= entry.offset <= 1 << 57 })
    and every later in 0..entries.size, earlier in 0..later {
      entries[earlier].offset + entries[earlier].size <= entries[later].offset
    }
}

// An open sheet, which reads only what it's asked for.
pub type Sheet {
  pub readonly header: Header,
  pub readonly levels: List<Extent>,
  pub readonly size: Size,
  pub readonly bytes_read: Int,
  file: io.File,
  index_start: Int,
}
  claim @levels == @header.extent.all_levels() and @levels.size <= geometry.max_levels
  claim @index_start >= 0 and @index_start + index_bytes(@levels) == @size
  claim @header.is_within_caps()
  claim every method { @is_same_as(old self) }

pub fn Sheet.open(path: Path) -> Sheet {
  // It gives the file's own header if that's sound, and only then.
  claim every stored: Stored {
    if succeeds and result.holds(stored) { stored.has_header() }
  }

  claim every stored: Stored {
    if io.holds(path.display(), stored.bytes) and stored.has_header() {
      fails io.Error or (succeeds and result.holds(stored))
    }
  }

  // Whatever the header says, no read is larger than a header with 512 marked areas.
  claim before io.File.read_exact(_, _, wanted) { wanted <= 8235 }
  claim never uses files except [io.open, io.File.size, io.File.read_exact]
  claim never panics

  file = io.open(path)
  size = file.size()
  (header, header_size) = read_header(file, size) catch cursor.Error(_) { fail Problem.damaged }
  levels = header.extent.levels()
  index_start = size - index_size(levels)
  if index_start < header_size { fail Problem.damaged }

  // The common fields are read twice, and --stats counts that.
  Sheet { header, levels, size, bytes_read: common_fields_size + header_size, file, index_start }
}

// Returns what the index says of a whole row of tiles.
pub fn Sheet.entries(edit self, level: Size, row: Size) -> List<Entry> {
  proved require level < @levels.size and row < @levels[level].rows()
  claim if succeeds {
    result.size == @levels[level].columns() and are_in_order(result)
  }

  claim if succeeds {
    every entry in result { entry.offset + entry.size <= @size }
  }

  claim every stored: Stored {
    if @holds(stored) and succeeds {
      stored.is_record_sound(level, row) and are_listed(result, stored.record(level, row))
    }
  }

  claim every stored: Stored {
    if @holds(stored) and stored.is_record_sound(level, row) { never fails Problem }
  }

  claim never panics

  at = @index_start + record_offset(@levels, level, row)
  bytes = @read(at, record_size(@levels[level]))
  prove every stored: Stored {
    if @holds(stored) { at == stored.record_start(level, row) }
  }

  record = checked(bytes, at, @header.stamp)
  prove every stored: Stored {
    if @holds(stored) { record == stored.record(level, row) }
  }

  var offset: Int = Size.of(record.load_le64(0)) else fail Problem.damaged
  var entries = List<Entry>()
  for column in 0..@levels[level].columns() {
    invariant entries.size == column and are_in_order(entries) and are_listed(entries, record)
    invariant offset == offset_in(record, column)
    invariant every done in 0..column { classes_in(record, done) is 1..=7 }

    field = record[8 + 3 * column..]
    entry = Entry { contents: decode_contents(field[0]), offset, size: field.load_le16(1) }
    entries.push(entry)
    offset += entry.size
  }

  if offset > @index_start { fail Problem.damaged }
  entries
}

pub fn Sheet.tiles(edit self, strip: Strip) -> List<CodedTile> {
  proved require strip.is_in(@header.extent)
  claim if succeeds { result.size == strip.columns }

  // It gives the file's own tiles if their checksums and their record are good, and only then.
  claim every stored: Stored {
    if @holds(stored) and succeeds {
      stored.is_strip_sound(strip) and stored.has_tiles(strip, result)
    }
  }

  claim every stored: Stored {
    if @holds(stored) and stored.is_strip_sound(strip) { never fails Problem }
  }

  claim never panics

  row = @entries(strip.level, strip.row)
  wanted = row[strip.first_column..][..strip.columns]
  (start, last) = (wanted[0].offset, wanted[wanted.size - 1])
  bytes = @read(start, last.offset + last.size - start)
  var tiles = List<CodedTile>()
  for i, entry in wanted {
    invariant tiles.size == i
    invariant every stored: Stored {
      if @holds(stored) {
        stored.has_tiles(strip, tiles) and every done in 0..i {
          stored.is_tile_sound(strip.level, strip.row, strip.first_column + done)
        }
      }
    }

    sealed = bytes[entry.offset - start..][..entry.size]

    stream = if sealed.is_empty() { sealed } else { checked(sealed, entry.offset, @header.stamp) }
    tiles.push(CodedTile { contents: entry.contents, stream })
  }

  tiles
}

fn Sheet.read(edit self, at: Int, size: Int) -> List<u8> {
  proved require 0 <= at <= at + size <= @size
  claim if succeeds { result.size == size }
  claim every stored: Stored {
    if @holds(stored) and succeeds { stored.has_bytes(at, result) }
  }

  claim every stored: Stored {
    if @holds(stored) { never fails Problem }
  }

  claim never panics

  // Reads this small may never wait, so without a yield, a long extract wouldn't notice Ctrl-C.
  if not tasks.yield_now() { fail @file.error(:canceled) }

  @bytes_read = @bytes_read.saturating_add(size)  // It's only for --stats.
  @file.read_exact(at, size) else fail Problem.damaged
}

fn decode_contents(byte: u8) -> Contents {
  if byte is not 1..=7 { fail Problem.damaged }
  Contents.from_bits(byte)
}
