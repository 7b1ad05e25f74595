// Decodes a window of a sheet, reading only the tiles that it depends on.
import ./classes { Limits }
import ./geometry { Rect }
import ./pyramid { Descent, Strip }
import ./sheet { CodedTile, Sheet }
import ./tile { Tile, channels }
import ./tile_codec

// Passes the window's RGB rows to `emit`, a strip at a time. It's given in the pixels of its level.
pub fn extract<E>(edit packed: Sheet, zoom: Size, window: Rect, emit: fn([u8]) fails E) {
  require zoom < packed.levels.size, packed.levels[zoom].whole().contains(window)

  var descent = Descent.new(packed.header.extent, packed.header.classifier.paper, zoom, window)
  var rgb = List<u8>()
  while not descent.is_done() {
    invariant descent.sheet == packed.header.extent

    read_strip(edit packed, edit descent, edit rgb)
    emit(rgb)
  }
}

// Replaces `rgb` with the window's pixels in its next row of tiles.
pub fn read_strip(edit packed: Sheet, edit descent: Descent, edit rgb: List<u8>) {
  proved require descent.sheet == packed.header.extent and not descent.is_done()
  claim packed.header == old packed.header and descent.has_view_of(old descent)
  claim if succeeds {
    descent.next_row() == (old descent).next_row() + 1
      and rgb.size
        == descent.window.part_in((old descent).next_row()).height * descent.window.width * channels
  }

  claim never panics

  loop {
    invariant packed.header == old packed.header and descent.has_view_of(old descent)
    invariant descent.next_row() == (old descent).next_row()

    strip = descent.next_strip()
    unpack_strip(packed.tiles(strip), strip, packed.header.limits, edit descent)
    if strip.level == descent.zoom { return descent.read_pixels(edit rgb) }
  }
}

fn unpack_strip(tiles: [CodedTile], strip: Strip, limits: Limits, edit descent: Descent) {
  proved require descent.is_due(strip) and tiles.size == strip.columns
  claim descent.has_view_of(old descent)
  claim descent.next_row() == (old descent).next_row() + Int(strip.level == descent.zoom)
  claim never panics

  // A proof can't follow a parallel pass that fails, so each one reports how it went.
  are_sound = descent.rebuild(strip, (i, edit predicted) => {
    unpack_tile(tiles[i], strip.level, limits, edit predicted)
  })

  if are_sound.has(false) { fail sheet.Problem.damaged }
}

// Corrects a prediction in place. Returns false if the tile's stream is malformed.
fn unpack_tile(coded: CodedTile, level: Size, limits: Limits, edit predicted: Tile) -> Bool {
  limit = limits.of_tile(coded.contents, level)
  tile_codec.decode(coded.stream, limit, edit predicted) catch tile_codec.Malformed(_) {
    return false
  }

  true
}
