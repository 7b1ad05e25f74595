// Decodes a window of a sheet, reading only the tiles that it depends on.
import ./geometry { Rect }
import ./pyramid { Descent }
import ./sheet { Sheet }
import ./tile_codec

// Passes the window's RGB rows to `emit`, a strip at a time. It's given in the pixels of its level.
pub fn extract<E>(edit packed: Sheet, zoom: Size, window: Rect, emit: fn([u8]) fails E) {
  limits = packed.header.limits
  var descent = Descent.new(packed.header.extent, packed.header.classifier.paper, zoom, window)
  var rgb = List<u8>()
  for strip in descent.plan() {
    tiles = packed.tiles(strip)
    _ = descent.rebuild(strip, (i, edit predicted) => {
      limit = limits.of_tile(tiles[i].contents, strip.level)
      tile_codec.decode(tiles[i].stream, limit, edit predicted)
    }) catch tile_codec.Malformed(_) {
      fail sheet.Problem.damaged
    }

    if strip.level == zoom {
      descent.read_pixels(strip, edit rgb)
      emit(rgb)
    }
  }
}
