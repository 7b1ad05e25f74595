// Binary PPM (P6), which is a short text header and then raw RGB rows.
import file_changes
import file_details
import io
import system
import unix
import ./geometry { Extent, Side, max_side, max_width }
import ./raster { Raster }

pub table Problem | message: LogLine {
  not_ppm         | "the scan isn't a binary PPM (P6) file"
  bad_size        | "the scan's width must be 1 to 131,072, and its height 1 to 1,073,741,824"
  too_wide        | "the scan is more than 131,072 pixels wide"
  not_8_bit       | "the scan must have 8 bits a channel (a maximum value of 255)"
  cut_short       | "the scan is cut short"
  extra_bytes     | "the scan has more bytes than its width and height call for"
}

pub type Scan {
  pub readonly file: io.File,
  pub readonly raster: Raster,
  when_opened: unix.Metadata,
}
  claim @raster.extent.width <= 131_072

pub fn Scan.open(path: Path) -> Scan { Scan.from_file(io.open(path)) }

pub fn Scan.open_stdin() -> Scan {
  if io.open_stdin() is some(file) { Scan.from_file(file) } else { Scan.from_stream(io.stdin()) }
}

fn Scan.from_file(take file: io.File) -> Scan {
  when_opened = file_details.metadata_of(file)
  var reader = file.reader()
  extent = read_header(edit reader)
  pixels = Raster { start: reader.position(), extent }
  size = file.size()
  if size < pixels.end() { fail Problem.cut_short }
  if size > pixels.end() { fail Problem.extra_bytes }
  Scan { file, raster: pixels, when_opened }
}

// A scan is read several times and out of order, so a stream's pixels go into a temporary file.
fn Scan.from_stream(take reader: io.Reader) -> Scan {
  pixels = Raster { start: 0, extent: read_header(edit reader) }
  file = create_spool()
  copy_pixels(edit reader, pixels.end(), file)
  when_opened = file_details.metadata_of(file)
  Scan { file, raster: pixels, when_opened }
}

// An unnamed file goes by its folder's name, and claims tell files apart by name. So this one gets
// its own, or pack's claims would take it for the scratch file, and say nothing of a piped scan.
fn create_spool() -> io.File {
  folder = io.temp_folder()
  handle = file_changes.create_unnamed(folder).into_handle()
  io.File.of(handle, "{folder.display()} (the copy of the scan)")
}

// Copies the rest of a stream, which has to be exactly `size` bytes.
pub fn copy_pixels(edit reader: io.Reader, size: Int, spool: io.File) {
  require size > 0, reader.end == system.no_limit

  // Each write puts some of the stream's bytes in their own place.
  claim before io.File.write_at(file, at, bytes) {
    file.name == spool.name and every stream: List<u8> {
      if io.holds(old reader.name, stream) {
        appears_at(stream, bytes, (old reader).position() + at)
      }
    }
  }

  // The writes leave nothing out.
  claim if succeeds {
    every offset in 0..size {
      any io.File.write_at(_, at, bytes) returned _ { at <= offset < at + bytes.size }
    }
  }

  // A stream that's shorter or longer is refused.
  claim every stream: List<u8> {
    if succeeds and io.holds(reader.name, stream) { stream.size == (old reader).position() + size }
  }

  spec start = reader.position()
  var copied = 0
  while reader.fill(1) > 0 {
    invariant reader.name == old reader.name and reader.end == system.no_limit
    invariant 0 <= copied <= size and reader.position() == start + copied
    invariant every stream: List<u8> {
      if copied > 0 and io.holds(reader.name, stream) { reader.position() <= stream.size }
    }

    invariant every offset in 0..copied {
      any io.File.write_at(_, at, bytes) returned _ { at <= offset < at + bytes.size }
    }

    count = reader.buffered().size
    if count > size - copied { fail Problem.extra_bytes }
    spool.write_at(copied, reader.buffered())
    reader.skip(count)
    copied += count
  }

  if copied < size { fail Problem.cut_short }
}

// Fails if the file's size or times aren't what they were before its header was read. A program can
// put `modified` back, but not `changed`.
pub fn Scan.fail_if_metadata_changed(self) {
  (then, now) = (@when_opened, file_details.metadata_of(@file))
  if now.size != then.size or now.modified != then.modified or now.changed != then.changed {
    fail @file.error(:changed)
  }
}

pub fn header(width: Side, height: Side) -> Text { "P6\n{width} {height}\n255\n" }

fn read_header(edit reader: io.Reader) -> Extent {
  if reader.fill(2) < 2 or not reader.buffered().starts_with("P6") { fail Problem.not_ppm }
  reader.skip(2)
  width = Side.of(read_number(edit reader, max_width, :too_wide)) else fail Problem.bad_size
  height = Side.of(read_number(edit reader)) else fail Problem.bad_size
  if read_number(edit reader) != 255 { fail Problem.not_8_bit }
  Extent { width, height }
}

// Reads any spaces, a number, and exactly one space after it, since the pixels may come next.
fn read_number(edit reader: io.Reader, most: Side = max_side, if_more: Problem = :bad_size) -> Int {
  var byte = read_byte(edit reader), number = 0
  while is_space(byte) { byte = read_byte(edit reader) }
  while not is_space(byte) {
    digit = byte.to_digit(10) else fail Problem.not_ppm
    number = 10 * number + digit
    if number > most { fail if_more }
    byte = read_byte(edit reader)
  }

  number
}

fn is_space(byte: u8) -> Bool { byte is ' ' | '\t'..='\r' }

// A comment reads as the line break that ends it.
fn read_byte(edit reader: io.Reader) -> u8 {
  var in_comment = false
  loop {
    if reader.fill(1) == 0 { fail Problem.cut_short }
    byte = reader.buffered()[0]
    reader.skip(1)
    if byte == '#' { in_comment = true }
    if not in_comment or byte is '\n' | '\r' { return byte }
  }
}
