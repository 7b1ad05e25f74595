// The file that a pyramid is stored in. Numbers are little-endian.
//
//   header  "HERBPYR", a version byte, width and height (4 bytes each), the paper's red, green and
//           blue, the tolerance, the limits for paper, plant and label (1 each), a count of marked
//           labels (4), each one's x, y, width and height (4 each), and the sheet's stamp (4)
//   tiles   each strip's tiles from left to right, as tile_codec writes them. Strips may be in any
//           order, and a tile that needs no correction is left out
//   index   a record for each strip, from level 0 up and from the top row down: its first tile's
//           offset (8), and for each tile its classes (1) and its size (2)
//
// The index comes last so that a sheet can be written as a stream. Its size follows from the
// header, so a reader can go straight to any record.
//
// The header, each stored tile and each record end with a CRC-32 (4). It starts from their offset,
// so that sound bytes in the wrong place are caught too. For a tile or a record, the offset is
// XORed with the stamp, which catches sound bytes from another sheet.
//
// That's version 2. Version 1 is the same without a stamp. Version 4 is only for a sheet with
// marked plant areas or a fringe. It has a count of those areas (4) and the fringe's distance (4)
// after the count of labels, and the areas after the labels. There's no version 3, so that one
// flipped bit can't turn a version into another. The width is at most 131,072, and each count and
// the distance at most 256.
import crc
import cursor
import io
import sha256
import tasks
import ./classes { Classifier, Contents, Fringe, Limits }
import ./geometry { Coordinate, Extent, Rect, Side }
import ./pyramid { Strip }
import ./tile { Color }

part sheet/header, sheet/writer, sheet/reader
part proofs/sheet, proofs/sheet_writer

const checksum_size = 4

pub table Problem | message: LogLine {
  not_a_sheet     | "this isn't a packed sheet"
  unknown_version | "the sheet's format is a version that this program doesn't know"
  damaged         | "the sheet is damaged or cut short"
  too_wide        | "the sheet is more than 131,072 pixels wide, or its header is damaged"
  too_many_labels | "the sheet has more than 256 marked labels, or its header is damaged"
  too_many_plants | "the sheet has more than 256 marked plant areas, or its header is damaged"
  fringe_too_wide | "the sheet has a fringe of more than 256 pixels, or its header is damaged"
}

pub data CodedTile { contents: Contents, stream: List<u8> }

fn record_size(level: Extent) -> Int { 8 + 3 * level.columns() + checksum_size }

spec fn level_bytes(level: Extent) -> Int {
  claim 0 <= result <= 1 << 51

  level.rows() * record_size(level)
}

spec fn index_bytes(levels: [Extent]) -> Int {
  claim 0 <= result <= levels.size * (1 << 51)

  last = levels.last() else return 0
  index_bytes(levels[..levels.size - 1]) + level_bytes(last)
}

fn index_size(levels: [Extent]) -> Int {
  require levels.size <= geometry.max_levels
  claim result == index_bytes(levels)
  claim never panics

  levels.sum(level => level.rows() * record_size(level))
}

fn record_offset(levels: [Extent], level: Size, row: Size) -> Int {
  require level < levels.size <= geometry.max_levels, row < levels[level].rows()
  claim result == record_place(levels, level, row)
  claim 0 <= result and result + record_size(levels[level]) <= index_bytes(levels)
  claim never panics

  index_size(levels[..level]) + row * record_size(levels[level])
}

fn checksum(bytes: [u8], offset: Int, stamp: u32?) -> u32 {
  crc.crc32(u32.wrap(offset) ^ (stamp else 0), bytes)
}

// Returns the bytes without their checksum, if it's right.
fn checked(bytes: [u8], offset: Int, stamp: u32?) -> [u8] {
  claim every stored: Stored {
    if stored.has_bytes(offset, bytes) {
      succeeds == stored.is_sealed_with(offset, bytes.size, stamp)
        and if succeeds { result == stored.body(offset, bytes.size) }
    }
  }

  body = bytes.slice(0, bytes.size - checksum_size) else fail Problem.damaged
  if bytes.le32(body.size) != checksum(body, offset, stamp) { fail Problem.damaged }
  body
}
