// The command line. The comments on its types and fields are the text of --help.
import cli
import ./classes { Fringe, Limits }
import ./geometry { Coordinate, Rect, Side }
import ./quantize { Limit }
import ./tile { Color }

// Stores giant scans of pressed plants so that any window can be read at any zoom.
// For a TIFF: tifftopnm scan.tif | herbarium pack - sheet.herb
pub type Command =
  // pack a PPM scan into a sheet; a SCAN of - is standard input
  | pack(scan: cli.FileOrDash, sheet: cli.FileOrDash, Pack)
  | extract(sheet: cli.File, out: cli.FileOrDash, Extract)  // write a sheet, or part of it, as PPM
  // check each pixel of a sheet against its scan; a SCAN of - is standard input
  | verify(sheet: cli.File, scan: cli.FileOrDash)
  | info(sheet: cli.File)  // print a sheet's paper color, limits and zooms

pub data Pack {
  paper_limit: Limit = 12,  // the most that a channel of blank paper may be off by
  plant_limit: Limit = 3,   // the same for the plant
  label_limit: Limit = 2,   // the same for labels
  tolerance: u8 = 20,       // a pixel further than this from the paper's color isn't paper
  fringe: Distance?,        // keep paper as fine as the plant within N pixels of solid plant
  paper_color: Rgb?,        // the paper's color, if the margins aren't mostly paper
  labels: List<Area>,       // treat this area as a label, whatever its colors
  plants: List<Area>,       // treat this area as plant, except where it's a marked label
  force: Bool,              // replace the output if it's a packed sheet already
}

pub data Extract {
  zoom: Size = 0,  // how many times to halve the sheet; 0 is full zoom
  window: Area?,   // the part to write, in the pixels of that zoom
  stats: Bool,     // say how much of the sheet was read
  force: Bool,     // replace the output even if it has something in it
}

pub Command is cli.Cli
pub Extract is cli.Cli { zoom as "-z --zoom", window as "-w --window X,Y,W,H" }

pub Pack is cli.Cli {
  paper_color as "--paper-color R,G,B",
  labels as "--label X,Y,W,H",
  plants as "--plant X,Y,W,H",
  fringe as "--fringe N"
}

pub fn Pack.limits(self) -> Limits {
  Limits { paper: @paper_limit, plant: @plant_limit, label: @label_limit }
}

pub data Area { rect: Rect }

pub Area is Shown {
  fn text(self) -> Text { "{@rect}" }
}

pub Area is FromText {
  misfit = "must be X,Y,WIDTH,HEIGHT, such as 0,0,800,600"

  fn read(text: Str) -> Area? {
    [some(x), some(y), some(width), some(height)] = numbers(text) else return none
    rect = Rect {
      x: try Coordinate.of(x),
      y: try Coordinate.of(y),
      width: try Side.of(width),
      height: try Side.of(height),
    }

    Area { rect }
  }
}

pub data Rgb { color: Color }

pub Rgb is Shown {
  fn text(self) -> Text { "{@color[0]},{@color[1]},{@color[2]}" }
}

pub Rgb is FromText {
  misfit = "must be RED,GREEN,BLUE, each from 0 to 255"

  fn read(text: Str) -> Rgb? {
    [some(red), some(green), some(blue)] = numbers(text) else return none
    Rgb { color: [try u8.of(red), try u8.of(green), try u8.of(blue)] }
  }
}

// As a plain number, one that's too large for an Int would be refused without giving the limit.
pub data Distance { pixels: Fringe }

pub Distance is Shown {
  fn text(self) -> Text { "{@pixels}" }
}

pub Distance is FromText {
  misfit = "must be a number of pixels from 0 to 256"

  fn read(text: Str) -> Distance? { Distance { pixels: try Fringe.of(try text.to_int()) } }
}

fn numbers(text: Str) -> List<Int?> { text.split(',').map(part => part.to_int()) }

expect Area.read("1,2,3,4") == Area { rect: Rect { x: 1, y: 2, width: 3, height: 4 } }
expect Area.read(each("", "1,2,3", "1,2,3,4,", "-1,2,3,4", "1,2,0,4", "1,2,3,x")) is none
expect Rgb.read("0,9,255") == Rgb { color: [0, 9, 255] }
expect Rgb.read(each("0,9", "0,9,256")) is none
