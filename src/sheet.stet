// The file that a pyramid is stored in. Numbers are little-endian.
//
//   header  "HERBPYR", a version byte, width and height (4 bytes each), the paper's red, green and
//           blue, the tolerance, the limits for paper, plant and label (1 each), a count of marked
//           labels (4), each one's x, y, width and height (4 each), and the sheet's stamp (4)
//   tiles   each strip's tiles from left to right, as tile_codec writes them. Strips may be in any
//           order, and a tile that needs no correction is left out
//   index   a record for each strip, from level 0 up and from the top row down: its first tile's
//           offset (8), and for each tile its classes (1) and its size (2)
//
// The index comes last so that a sheet can be written as a stream. Its size follows from the
// header, so a reader can go straight to any record.
//
// The header, each stored tile and each record end with a CRC-32 (4). It starts from their offset,
// so that sound bytes in the wrong place are caught too. For a tile or a record, the offset is
// XORed with the stamp, which catches sound bytes from another sheet.
//
// That's version 2. Version 1 is the same without a stamp. Version 4 is only for a sheet with
// marked plant areas or a fringe. It has a count of those areas (4) and the fringe's distance (4)
// after the count of labels, and the areas after the labels. There's no version 3, so that one
// flipped bit can't turn a version into another. The width is at most 131,072, and each count and
// the distance at most 256.
import crc
import cursor
import io
import sha256
import tasks
import ./classes { Classifier, Contents, Fringe, Limits }
import ./geometry { Coordinate, Extent, Rect, Side }
import ./pyramid { Strip }

part proofs/sheet, proofs/sheet_writer

const magic = "HERBPYR"
const fixed_header_size = 27
const area_size = 16
const checksum_size = 4

type Version = u8 where it is 1 | 2 | 4

pub table Problem | message: LogLine {
  not_a_sheet     | "this isn't a packed sheet"
  unknown_version | "the sheet's format is a version that this program doesn't know"
  damaged         | "the sheet is damaged or cut short"
  too_wide        | "the sheet is more than 131,072 pixels wide, or its header is damaged"
  too_many_labels | "the sheet has more than 256 marked labels, or its header is damaged"
  too_many_plants | "the sheet has more than 256 marked plant areas, or its header is damaged"
  fringe_too_wide | "the sheet has a fringe of more than 256 pixels, or its header is damaged"
}

pub data Header { extent: Extent, classifier: Classifier, limits: Limits, stamp: u32? }
  where stamp is not none or not needs_version_4(classifier)

fn needs_version_4(classifier: Classifier) -> Bool {
  classifier.plants.size > 0 or classifier.fringe > 0
}

// The stamp is a hash of the settings and the scan, so packing them again gives the same sheet.
pub fn Header.new(
  extent: Extent,
  classifier: Classifier,
  limits: Limits,
  scan_checksums: [u32],
) -> Header {
  placeholder: u32? = if needs_version_4(classifier) { 0 } else { none }
  unstamped = Header { extent, classifier, limits, stamp: placeholder }
  var bytes = encode_header(unstamped)
  for sum in scan_checksums { bytes.put_le32(sum) }
  Header { ..unstamped, stamp: sha256.sha256(bytes).load_le32(0) }
}

fn Header.version(self) -> Version {
  if @stamp is none { 1 } else if needs_version_4(@classifier) { 4 } else { 2 }
}

// Where the marked areas start.
fn areas_start(version: Version) -> Size {
  if version == 4 { fixed_header_size + 8 } else { fixed_header_size }
}

fn stamp_size(version: Version) -> Size {
  if version == 1 { 0 } else { 4 }
}

pub data CodedTile { contents: Contents, stream: List<u8> }

// What the index says of a tile. `size` includes the checksum.
pub data Entry { contents: Contents, offset: Int, size: u16 }

spec fn are_in_order(entries: [Entry]) -> Bool {
  (every entry in entries { 0 <= entry.offset <= 1 << 57 })
    and every later in 0..entries.size, earlier in 0..later {
      entries[earlier].offset + entries[earlier].size <= entries[later].offset
    }
}

// Pass it each strip once, and write out all that its methods return, in order.
pub type Writer {
  pub readonly levels: List<Extent>,
  pub readonly position: Int,
  pub readonly stamp: u32?,
  index: List<u8>,
  pub readonly added: ProofOnly<List<Strip>> = proof_only([]),
}
  claim @position >= 0
    and @levels.size <= geometry.max_levels
    and @index.size == index_bytes(@levels)

// Also returns the file's first bytes.
pub fn Writer.start(header: Header) -> (Writer, List<u8>) {
  proved require header.is_within_caps()
  claim result.0.levels == header.extent.all_levels() and result.0.position == result.1.size
  claim result.0.added == [] and result.0.stamp == header.stamp
  claim every stored: Stored {
    if stored.header == header and stored.has_bytes(0, result.1) and result.0.leads_to(stored) {
      stored.has_header()
    }
  }

  bytes = encode_header(header)
  levels = header.extent.levels()
  index = List.filled(index_size(levels), u8(0))
  (Writer { levels, position: bytes.size, stamp: header.stamp, index }, bytes)
}

pub fn Writer.add_strip(edit self, strip: Strip, tiles: [CodedTile]) -> List<u8> {
  proved require strip.level < @levels.size and not @has_added(strip.level, strip.row)
  proved require strip.first_column == 0
    and tiles.size == strip.columns == @levels[strip.level].columns()
  proved require every coded in tiles { coded.contents != Contents {} }
  claim @levels == old @levels and @position == old @position + result.size
  claim @added == old @added + [strip] and @stamp == old @stamp

  // A file that has these bytes here, and ends with this Writer's index, has these tiles.
  claim every stored: Stored {
    if @leads_to(stored) and stored.has_bytes(old @position, result) {
      (old self).leads_to(stored)
        and stored.is_strip_sound(strip)
        and stored.has_tiles(strip, tiles)
    }
  }

  (bytes, record) = lay_out(tiles, @position, @stamp)
  start = record_offset(@levels, strip.level, strip.row)
  @index[start..start + record.size].copy_from(record)
  @position += bytes.size
  @added = proof_only(@added + [strip])
  prove @record(strip.level, strip.row) == record
  prove every level in 0..@levels.size, row in 0..@levels[level].rows() {
    if (old self).has_added(level, row) { @record(level, row) == (old self).record(level, row) }
  } by {
    records_are_apart(@levels, level, row, strip.level, strip.row)
    records_are_apart(@levels, strip.level, strip.row, level, row)
  }

  prove every stored: Stored {
    if @leads_to(stored) and stored.has_bytes(old @position, bytes) {
      stored.is_strip_sound(strip) and stored.has_tiles(strip, tiles)
    }
  } by {
    prove @has_added(strip.level, strip.row)
    strip_reads_back(stored, strip, tiles, old @position, bytes, record)
  }

  bytes
}

// Returns a strip's bytes for this position in the file, and its record without the checksum.
fn lay_out(tiles: [CodedTile], position: Int, stamp: u32?) -> (List<u8>, List<u8>) {
  claim is_layout(tiles, position, stamp, result.0, result.1)

  var bytes = List<u8>(), record = List<u8>()
  record.put_le64(u64(position))
  for done, coded in tiles {
    invariant is_layout(tiles[..done], position, stamp, bytes, record)

    start = bytes.size
    if not coded.stream.is_empty() {
      bytes.extend(coded.stream)
      bytes.put_le32(checksum(coded.stream, position + start, stamp))
    }

    record.push(coded.contents.bits())
    record.put_le16(u16(bytes.size - start))
  }

  (bytes, record)
}

// Returns the index, whose checksums had to wait until its offset was known.
pub fn Writer.finish(self) -> List<u8> {
  claim every stored: Stored {
    if stored.header.extent.all_levels() == @levels
        and stored.header.stamp == @stamp
        and stored.has_bytes(@position, result)
        and stored.bytes.size == @position + result.size {
      @leads_to(stored)
    }
  }

  var index = copy @index
  for level, extent in @levels {
    for row in 0..extent.rows() {
      invariant index.size == @index.size
      invariant every other in 0..@levels.size, other_row in 0..@levels[other].rows() {
        is_done = other < level or (other == level and other_row < row)
        @is_record_in(index, other, other_row, is_done)
      }

      spec before = index
      start = record_offset(@levels, level, row)
      end = start + record_size(extent) - checksum_size
      sum = checksum(index[start..end], @position + start, @stamp)
      index.store_le32(end, sum)
      prove @is_record_in(before, level, row, false)
      prove @is_record_in(index, level, row, true)
      prove every other in 0..@levels.size, other_row in 0..@levels[other].rows() {
        if other != level or other_row != row {
          slot(index, @levels, other, other_row) == slot(before, @levels, other, other_row)
        }
      } by {
        records_are_apart(@levels, level, row, other, other_row)
        records_are_apart(@levels, other, other_row, level, row)
      }
    }
  }

  index
}

// Whether a file begins as every sheet does, whatever the rest of it is like.
pub fn has_magic(path: Path) -> Bool {
  // This avoids `read_exact`, which the claims on extracting keep for the sheet that's being read.
  var start = List<u8>()
  io.open(path).read_more(0, edit start) and start.starts_with(magic)
}

// An open sheet, which reads only what it's asked for.
pub type Sheet {
  pub readonly header: Header,
  pub readonly levels: List<Extent>,
  pub readonly size: Size,
  pub readonly bytes_read: Int,
  file: io.File,
  index_start: Int,
}
  claim @levels == @header.extent.all_levels() and @levels.size <= geometry.max_levels
  claim @index_start >= 0 and @index_start + index_bytes(@levels) == @size
  claim @header.is_within_caps()
  claim every method { @is_same_as(old self) }

pub fn Sheet.open(path: Path) -> Sheet {
  // It gives the file's own header if that's sound, and only then.
  claim every stored: Stored {
    if succeeds and result.holds(stored) { stored.has_header() }
  }

  claim every stored: Stored {
    if io.holds(path.display(), stored.bytes) and stored.has_header() {
      fails io.Error or (succeeds and result.holds(stored))
    }
  }

  // Whatever the header says, no read is larger than a header with 512 marked areas.
  claim before io.File.read_exact(_, _, wanted) { wanted <= 8235 }
  claim never uses files except [io.open, io.File.size, io.File.read_exact]
  claim never panics

  file = io.open(path)
  size = file.size()
  fixed = file.read_exact(0, min(size, fixed_header_size)) else fail Problem.damaged
  if not fixed.starts_with(magic) { fail Problem.not_a_sheet }
  version_byte = fixed.get(magic.size) else fail Problem.damaged
  version = Version.of(version_byte) else fail Problem.unknown_version

  // The caps come before the checksum, which is past the areas, so damage can trip them too.
  width = fixed.le32(magic.size + 1) else fail Problem.damaged
  if width > geometry.max_width { fail Problem.too_wide }
  label_count = fixed.le32(fixed_header_size - 4) else fail Problem.damaged
  if label_count > classes.max_labels { fail Problem.too_many_labels }
  (plant_fields, plant_count) = if version == 4 { read_plant_fields(file) } else { (List<u8>(), 0) }

  areas_size = (Int(label_count) + plant_count) * area_size
  header_size = areas_start(version) + areas_size + stamp_size(version) + checksum_size
  if header_size > size { fail Problem.damaged }
  bytes = file.read_exact(0, header_size) else fail Problem.damaged

  // A file that changed between the reads could otherwise get past the caps.
  if not bytes.starts_with(fixed + plant_fields) { fail file.error(:changed) }
  header = decode_header(checked(bytes, 0, none), version) catch cursor.Error(_) {
    fail Problem.damaged
  }

  levels = header.extent.levels()
  index_start = size - index_size(levels)
  if index_start < header_size { fail Problem.damaged }
  Sheet { header, levels, size, bytes_read: fixed.size + header_size, file, index_start }
}

// Returns the bytes that version 4 has before its areas, and its count of plant areas.
fn read_plant_fields(file: io.File) -> (List<u8>, Int) {
  fields = file.read_exact(fixed_header_size, 8) else fail Problem.damaged
  count = fields.load_le32(0)
  if count > classes.max_plants { fail Problem.too_many_plants }
  if fields.load_le32(4) > classes.max_fringe { fail Problem.fringe_too_wide }
  (fields, Int(count))
}

// Returns what the index says of a whole row of tiles.
pub fn Sheet.entries(edit self, level: Size, row: Size) -> List<Entry> {
  proved require level < @levels.size and row < @levels[level].rows()
  claim if succeeds {
    result.size == @levels[level].columns() and are_in_order(result)
  }

  claim if succeeds {
    every entry in result { entry.offset + entry.size <= @size }
  }

  claim every stored: Stored {
    if @holds(stored) and succeeds {
      stored.is_record_sound(level, row) and are_listed(result, stored.record(level, row))
    }
  }

  claim every stored: Stored {
    if @holds(stored) and stored.is_record_sound(level, row) { never fails Problem }
  }

  claim never panics

  at = @index_start + record_offset(@levels, level, row)
  bytes = @read(at, record_size(@levels[level]))
  prove every stored: Stored {
    if @holds(stored) { at == stored.record_start(level, row) }
  }

  record = checked(bytes, at, @header.stamp)
  prove every stored: Stored {
    if @holds(stored) { record == stored.record(level, row) }
  }

  var offset: Int = Size.of(record.load_le64(0)) else fail Problem.damaged
  var entries = List<Entry>()
  for column in 0..@levels[level].columns() {
    invariant entries.size == column and are_in_order(entries) and are_listed(entries, record)
    invariant offset == offset_in(record, column)
    invariant every done in 0..column { classes_in(record, done) is 1..=7 }

    field = record[8 + 3 * column..]
    entry = Entry { contents: decode_contents(field[0]), offset, size: field.load_le16(1) }
    entries.push(entry)
    offset += entry.size
  }

  if offset > @index_start { fail Problem.damaged }
  entries
}

pub fn Sheet.tiles(edit self, strip: Strip) -> List<CodedTile> {
  proved require strip.is_in(@header.extent)
  claim if succeeds { result.size == strip.columns }

  // It gives the file's own tiles if their checksums and their record are good, and only then.
  claim every stored: Stored {
    if @holds(stored) and succeeds {
      stored.is_strip_sound(strip) and stored.has_tiles(strip, result)
    }
  }

  claim every stored: Stored {
    if @holds(stored) and stored.is_strip_sound(strip) { never fails Problem }
  }

  claim never panics

  row = @entries(strip.level, strip.row)
  wanted = row[strip.first_column..][..strip.columns]
  (start, last) = (wanted[0].offset, wanted[wanted.size - 1])
  bytes = @read(start, last.offset + last.size - start)
  var tiles = List<CodedTile>()
  for i, entry in wanted {
    invariant tiles.size == i
    invariant every stored: Stored {
      if @holds(stored) {
        stored.has_tiles(strip, tiles) and every done in 0..i {
          stored.is_tile_sound(strip.level, strip.row, strip.first_column + done)
        }
      }
    }

    sealed = bytes[entry.offset - start..][..entry.size]

    stream = if sealed.is_empty() { sealed } else { checked(sealed, entry.offset, @header.stamp) }
    tiles.push(CodedTile { contents: entry.contents, stream })
  }

  tiles
}

fn Sheet.read(edit self, at: Int, size: Int) -> List<u8> {
  proved require 0 <= at <= at + size <= @size
  claim if succeeds { result.size == size }
  claim every stored: Stored {
    if @holds(stored) and succeeds { stored.has_bytes(at, result) }
  }

  claim every stored: Stored {
    if @holds(stored) { never fails Problem }
  }

  claim never panics

  // Reads this small may never wait, so without a yield, a long extract wouldn't notice Ctrl-C.
  if not tasks.yield_now() { fail @file.error(:canceled) }

  @bytes_read = @bytes_read.saturating_add(size)  // It's only for --stats.
  @file.read_exact(at, size) else fail Problem.damaged
}

fn record_size(level: Extent) -> Int { 8 + 3 * level.columns() + checksum_size }

spec fn level_bytes(level: Extent) -> Int {
  claim 0 <= result <= 1 << 51

  level.rows() * record_size(level)
}

spec fn index_bytes(levels: [Extent]) -> Int {
  claim 0 <= result <= levels.size * (1 << 51)

  last = levels.last() else return 0
  index_bytes(levels[..levels.size - 1]) + level_bytes(last)
}

fn index_size(levels: [Extent]) -> Int {
  require levels.size <= geometry.max_levels
  claim result == index_bytes(levels)
  claim never panics

  levels.sum(level => level.rows() * record_size(level))
}

fn record_offset(levels: [Extent], level: Size, row: Size) -> Int {
  require level < levels.size <= geometry.max_levels, row < levels[level].rows()
  claim result == record_place(levels, level, row)
  claim 0 <= result and result + record_size(levels[level]) <= index_bytes(levels)
  claim never panics

  index_size(levels[..level]) + row * record_size(levels[level])
}

fn checksum(bytes: [u8], offset: Int, stamp: u32?) -> u32 {
  crc.crc32(u32.wrap(offset) ^ (stamp else 0), bytes)
}

// Returns the bytes without their checksum, if it's right.
fn checked(bytes: [u8], offset: Int, stamp: u32?) -> [u8] {
  claim every stored: Stored {
    if stored.has_bytes(offset, bytes) {
      succeeds == stored.is_sealed_with(offset, bytes.size, stamp)
        and if succeeds { result == stored.body(offset, bytes.size) }
    }
  }

  body = bytes.slice(0, bytes.size - checksum_size) else fail Problem.damaged
  if bytes.le32(body.size) != checksum(body, offset, stamp) { fail Problem.damaged }
  body
}

fn decode_contents(byte: u8) -> Contents {
  if byte is not 1..=7 { fail Problem.damaged }
  Contents.from_bits(byte)
}

fn encode_header(header: Header) -> List<u8> {
  claim result.size >= checksum_size and spells(result[..result.size - checksum_size], header)
  claim is_sealed_at(result, 0, none)

  Header { extent, classifier, limits, .. } = header
  var bytes = copy magic.bytes
  bytes.push(header.version())
  for side in [extent.width, extent.height] { bytes.put_le32(u32(side)) }
  bytes.extend(classifier.paper)
  bytes.extend([classifier.tolerance, limits.paper, limits.plant, limits.label])
  bytes.put_le32(u32(classifier.labels.size))
  if header.version() == 4 {
    bytes.put_le32(u32(classifier.plants.size))
    bytes.put_le32(u32(classifier.fringe))
  }

  bytes.extend(encode_areas(classifier.labels))
  bytes.extend(encode_areas(classifier.plants))
  if header.stamp is some(stamp) { bytes.put_le32(stamp) }
  bytes.put_le32(checksum(bytes, 0, none))
  bytes
}

fn encode_areas(areas: [Rect]) -> List<u8> {
  claim result.size == areas.size * area_size and spells_areas(result, areas)

  var bytes = List<u8>()
  for done, area in areas {
    invariant bytes.size == done * area_size

    for number in [Int(area.x), area.y, area.width, area.height] { bytes.put_le32(u32(number)) }
  }

  bytes
}

fn decode_header(bytes: [u8], version: Version) -> Header {
  spec area_count = number_at(bytes, 23) + if version == 4 { number_at(bytes, 27) } else { 0 }
  spec is_framed = bytes.starts_with(magic)
    and bytes.get(magic.size) == version
    and bytes.size == areas_start(version) + area_count * area_size + stamp_size(version)
  claim if succeeds and is_framed { spells(bytes, result) }
  claim every header: Header {
    if spells(bytes, header) and header.version() == version { succeeds and result == header }
  }

  var input = cursor.new(bytes[magic.size + 1..])
  extent = Extent { width: to_side(input.le32()), height: to_side(input.le32()) }
  paper = [input.u8(), input.u8(), input.u8()]
  tolerance = input.u8()
  limits = Limits { paper: input.u8(), plant: input.u8(), label: input.u8() }
  label_count = Int(input.le32())
  plant_count = if version == 4 { Int(input.le32()) } else { 0 }
  fringe = Fringe.of(if version == 4 { input.le32() } else { 0 }) else fail Problem.damaged
  labels = decode_areas(input.bytes(label_count * area_size))
  plants = decode_areas(input.bytes(plant_count * area_size))
  classifier = Classifier { paper, tolerance, labels, plants, fringe }
  if version == 4 and not needs_version_4(classifier) { fail Problem.damaged }

  stamp: u32? = if version == 1 { none } else { input.le32() }
  Header { extent, classifier, limits, stamp }
}

fn decode_areas(bytes: [u8]) -> List<Rect> {
  claim if succeeds {
    result.size == bytes.size / area_size and spells_areas(bytes, result)
  }

  claim every spelled: List<Rect> {
    if spells_areas(bytes, spelled) { succeeds and result == spelled }
  }

  var input = cursor.new(bytes), areas = List<Rect>()
  for done in 0..bytes.size / area_size {
    invariant areas.size == done and input.rest == bytes[done * area_size..]

    x = Coordinate.of(input.le32()) else fail Problem.damaged
    y = Coordinate.of(input.le32()) else fail Problem.damaged
    areas.push(Rect { x, y, width: to_side(input.le32()), height: to_side(input.le32()) })
  }

  areas
}

fn to_side(number: u32) -> Side { Side.of(number) else fail Problem.damaged }
