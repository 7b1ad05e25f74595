// Decodes a window of a sheet, reading only the tiles that it depends on.
import ./classes { Limits }
import ./geometry { Rect }
import ./proofs/whole { Spot }
import ./pyramid { Descent, Strip }
import ./sheet { CodedTile, Sheet, Stored }
import ./tile { Tile, channels }
import ./tile_codec

// Passes the window's RGB rows to `emit`, a strip at a time. It's given in the pixels of its level.
pub fn extract<E>(edit packed: Sheet, zoom: Size, window: Rect, emit: fn([u8]) fails E) {
  require zoom < packed.levels.size, packed.levels[zoom].whole().contains(window)

  // Each strip is the next part of the window, exactly as it is in the whole sheet.
  claim before deliver(rgb, _) {
    row = window.first_row() + deliver.calls.size
    row <= window.last_row() and every file: Stored {
      if (old packed).holds(file) { whole.has_area(file, zoom, window.part_in(row), rgb) }
    }
  }

  claim if succeeds {
    window.first_row() + deliver.calls.size == window.last_row() + 1
  }

  claim every file: Stored {
    if (old packed).holds(file) and whole.is_intact(file) { never fails sheet.Problem }
  }

  var descent = Descent.new(packed.header.extent, packed.header.classifier.paper, zoom, window)
  var rgb = List<u8>()
  while not descent.is_done() {
    invariant descent.next_row() == window.first_row() + deliver.calls.size
    invariant every file: Stored {
      if (old packed).holds(file) { descent.shows(file) }
    }

    read_strip(edit packed, edit descent, edit rgb)
    deliver(rgb, emit)
  }
}

// A claim can name this function's calls, though not a parameter's.
fn deliver<E>(rgb: [u8], emit: fn([u8]) fails E) { emit(rgb) }

// Replaces `rgb` with the window's pixels in its next row of tiles.
pub fn read_strip(edit packed: Sheet, edit descent: Descent, edit rgb: List<u8>) {
  proved require descent.sheet == packed.header.extent and not descent.is_done()
  claim packed.is_same_as(old packed) and descent.has_view_of(old descent)
  claim every file: Stored {
    if succeeds and packed.holds(file) and (old descent).shows(file) {
      descent.shows(file)
        and whole.has_area(
          file,
          descent.zoom,
          descent.window.part_in((old descent).next_row()),
          rgb,
        )
    }
  }

  claim if succeeds {
    descent.next_row() == (old descent).next_row() + 1
      and rgb.size
        == descent.window.part_in((old descent).next_row()).height * descent.window.width * channels
  }

  claim every file: Stored {
    if packed.holds(file) and whole.is_intact(file) { never fails sheet.Problem }
  }

  claim never panics

  loop {
    invariant packed.is_same_as(old packed) and descent.has_view_of(old descent)
    invariant every file: Stored {
      if packed.holds(file) and (old descent).shows(file) { descent.shows(file) }
    }

    invariant descent.next_row() == (old descent).next_row()

    strip = descent.next_strip()
    prove every file: Stored {
      if file.header.extent == descent.sheet and whole.is_intact(file) {
        whole.is_row_intact(file, strip.level, strip.row) and file.is_strip_sound(strip)
      }
    }

    unpack_strip(packed.tiles(strip), strip, packed.header.limits, edit descent)
    if strip.level == descent.zoom { return descent.read_pixels(edit rgb) }
  }
}

fn unpack_strip(tiles: [CodedTile], strip: Strip, limits: Limits, edit descent: Descent) {
  proved require descent.is_due(strip) and tiles.size == strip.columns
  claim descent.has_view_of(old descent)
  claim succeeds == every coded in tiles { tile_codec.is_well_formed(coded.stream) }
  claim descent.next_row() == (old descent).next_row() + Int(strip.level == descent.zoom)
  claim every file: Stored {
    if succeeds
        and (old descent).shows(file)
        and file.header.limits == limits
        and file.has_tiles(strip, tiles) {
      descent.shows(file)
    }
  }

  claim never panics

  // A proof can't follow a parallel pass that fails, so each one reports how it went.
  are_sound = descent.rebuild(strip, (i, edit predicted) => {
    unpack_tile(tiles[i], strip.level, limits, edit predicted)
  })

  prove every i in 0..strip.columns { are_sound[i] == tile_codec.is_well_formed(tiles[i].stream) }
  prove every i in 0..strip.columns, file: Stored {
    if are_sound[i]
        and (old descent).shows(file)
        and file.header.limits == limits
        and file.has_tiles(strip, tiles) {
      whole.has_tile(file, (old descent).spot(strip, i), descent.tiles(strip)[i])
    }
  }

  if are_sound.has(false) { fail sheet.Problem.damaged }
}

// Corrects a prediction in place. Returns false if the tile's stream is malformed.
fn unpack_tile(coded: CodedTile, level: Size, limits: Limits, edit predicted: Tile) -> Bool {
  claim result == tile_codec.is_well_formed(coded.stream)
  claim every file: Stored, spot: Spot {
    if result
        and spot.level == level
        and file.header.limits == limits
        and file.has_tile(level, spot.row, spot.column, coded)
        and whole.predicts(file, spot, old predicted) {
      whole.has_tile(file, spot, predicted)
    }
  } by {
    whole.correction_gives_tile(file, spot, old predicted, predicted)
  }

  limit = limits.of_tile(coded.contents, level)
  tile_codec.decode(coded.stream, limit, edit predicted) catch tile_codec.Malformed(_) {
    return false
  }

  true
}
