// What each of the four commands does.
import io
import ./classes { Classifier }
import ./core_limits
import ./extract
import ./geometry { Extent, Rect }
import ./info
import ./margins
import ./options { Area, Command, Extract, Pack, Rgb }
import ./outputs { Destination, Input, Output }
import ./pack
import ./ppm { Scan }
import ./sheet { Sheet }
import ./tile { Color }
import ./verify

// A command line that's well formed, but doesn't suit the files that it names.
pub data Misuse { message: Text }

// A sheet that fails `verify`.
pub table Mismatch | message: LogLine {
  size             | "the sheet and the scan are different sizes"
  pixels           | "some pixels are outside their limits"
}

pub fn run(command: Command) {
  outputs.protect_inputs(inputs_of(command), output_of(command))
  match command {
    :pack(scan, output, settings) => run_pack(Input(scan), Output(output), settings)
    :extract(packed, output, view) => run_extract(packed.path(), Output(output), view)
    :verify(packed, scan) => run_verify(packed.path(), Input(scan))
    :info(packed) => run_info(packed.path())
  }
}

fn inputs_of(command: Command) -> List<Input> {
  match command {
    :pack(scan, _, _) => [Input(scan)]
    :extract(packed, _, _) | :info(packed) => [:file(packed.path())]
    :verify(packed, scan) => [:file(packed.path()), Input(scan)]
  }
}

fn output_of(command: Command) -> Output {
  match command {
    :pack(_, output, _) | :extract(_, output, _) => Output(output)
    :verify(_, _) | :info(_) => :stdout
  }
}

fn run_pack(input: Input, output: Output, settings: Pack) {
  destination = Destination(input, output, settings.force, replaces_only_sheets: true)
  if settings.labels.size > classes.max_labels {
    fail Misuse { message: "a sheet can have at most {classes.max_labels} marked labels" }
  }

  if settings.plants.size > classes.max_plants {
    fail Misuse { message: "a sheet can have at most {classes.max_plants} marked plant areas" }
  }

  scan = open_scan(input)
  core_limits.limit_by_width(scan.raster.extent.width)
  labels = settings.labels.map(label => inside(scan.raster.extent, label, "--label"))
  plants = settings.plants.map(plant => inside(scan.raster.extent, plant, "--plant"))
  paper = settings.paper_color?.color else paper_from_margins(scan)
  classifier = Classifier {
    paper,
    tolerance: settings.tolerance,
    labels,
    plants,
    fringe: settings.fringe?.pixels else 0,
  }

  destination.save(write => { _ = pack.pack(scan, classifier, settings.limits(), write) })
}

fn open_scan(input: Input) -> Scan {
  if input is :file(path) { Scan.open(path) } else { Scan.open_stdin() }
}

fn paper_from_margins(scan: Scan) -> Color {
  learned = Rgb { color: margins.learn_paper(scan) }
  if margins.could_be_paper(learned.color) { return learned.color }
  fail Misuse {
    message: "the margins are {learned}, too dark to be paper; give its color with --paper-color",
  }
}

fn run_extract(input: Path, output: Output, view: Extract) {
  claim never panics

  destination = Destination(:file(input), output, view.force, replaces_only_sheets: false)
  var packed = Sheet.open(input)
  level = packed.levels.get(view.zoom)
    else fail Misuse { message: "--zoom must be from 0 to {packed.levels.size - 1} for this sheet" }

  window = if view.window is some(area) { inside(level, area, "--window") } else { level.whole() }
  core_limits.limit_by_width(window.width)
  destination.save(write => {
    write(ppm.header(window.width, window.height))
    extract.extract(edit packed, view.zoom, window, write)
  })

  if view.stats {
    io.print_error("read {packed.bytes_read.with_commas()} of {packed.size.with_commas()} bytes")
  }
}

fn run_verify(packed: Path, scan: Input) { report_differences(Sheet.open(packed), open_scan(scan)) }

fn report_differences(take packed: Sheet, scan: Scan) {
  claim never panics

  if packed.header.extent != scan.raster.extent { fail Mismatch.size }
  core_limits.limit_by_width(scan.raster.extent.width)
  findings = verify.compare(edit packed, scan)
  io.write_stdout(findings.report(packed.header.limits, packed.header.classifier.has_fringe()))
  if not findings.meet(packed.header.limits) { fail Mismatch.pixels }
}

fn run_info(input: Path) { io.write_stdout(info.describe(Sheet.open(input))) }

fn inside(picture: Extent, area: Area, option: Str) -> Rect {
  if picture.whole().contains(area.rect) { return area.rect }
  fail Misuse {
    message: "{option} {area} doesn't fit in {picture.width} x {picture.height} pixels",
  }
}
