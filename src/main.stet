// The herbarium command. It exits with 1 if the work fails, and 2 if the command line is wrong.
import cli
import file_changes
import io
import sockets
import system
import ./classes { Classifier }
import ./extract
import ./geometry { Extent, Rect }
import ./info
import ./margins
import ./options { Area, Command, Extract, Pack, Rgb }
import ./pack
import ./ppm { Scan }
import ./sheet { Sheet }
import ./tile { Color }
import ./verify

const stdin_path: Path = "/dev/stdin"

// A command line that's well formed, but doesn't suit the files that it names.
type Misuse { message: Text }

// A sheet that fails `verify`.
table Mismatch | message: LogLine {
  size         | "the sheet and the scan are different sizes"
  pixels       | "some pixels are outside their limits"
}

// Apart from the scratch file and a piped scan's copy, nothing is written but by a save that's all
// or nothing.
claim never uses files except [
  files.read,
  io.save_or_print,
  file_changes.create_unnamed,
  pack.build_levels,
  ppm.copy_pixels,
]

// Each input is compared with another file before it's opened. Tests show that that's the output.
claim before Scan.open(input) { io.is_same_file(input, _) returned false }
claim before Sheet.open(input) { io.is_same_file(input, _) returned false }

claim before Scan.open_stdin() {
  io.is_same_file(stdin_path, _) returned false or is_stdin_two_way returned true
}

// Without --force, nothing is saved over a file that had anything in it.
claim before io.save_or_print(output, _) {
  if output is some(path) { was_forced() or was_found_vacant(path) }
}

spec fn was_forced() -> Bool {
  any cli.read<Command>(_, _, _, _, _) returned command {
    match command {
      :pack(_, _, settings) => settings.force
      :extract(_, _, view) => view.force
      else => false
    }
  }
}

spec fn was_found_vacant(output: Path) -> Bool {
  any io.stat(path) returned found {
    path == output and if found is some(stat) { stat.kind is not :file or stat.size <= 0 }
  }
}

// Whatever its options are, `pack` saves over nothing but an empty file or a sheet.
claim before io.save_or_print(output, _) {
  if is_packing() and output is some(path) { was_found_vacant(path) or was_found_a_sheet(path) }
}

spec fn is_packing() -> Bool {
  any cli.read<Command>(_, _, _, _, _) returned command { command is :pack(_, _, _) }
}

spec fn was_found_a_sheet(output: Path) -> Bool {
  any io.File.read_exact(file, at, _) returned some(bytes) {
    file.name == output.display() and at == 0 and bytes == "HERBPYR".bytes
  }
}

// No sheet is packed against dark paper, unless that color was on the command line.
claim before pack.pack(_, classifier, _, _) {
  was_given(classifier.paper) or any sample in classifier.paper { sample >= 100 }
}

spec fn was_given(paper: Color) -> Bool {
  any cli.read<Command>(_, _, _, _, _) returned command {
    command is :pack(_, _, settings) and settings.paper_color?.color == paper
  }
}

fn main() -> u8 {
  command = cli.read<Command>("herbarium") catch e { return cli.report(e) }

  // A signal cancels the work, so that a huge, half-written temporary file is removed.
  (exit_code, received) =
    sockets.until_signal([:int, :term, :hup], 5s, () => run_and_report(command))
  if received is some(signal) { Signals.exit_with_signal(signal) }
  exit_code
}

fn run_and_report(command: Command) -> u8 {
  run(command) catch e {
    return match e {
      Misuse(misuse) => io.report(2, "herbarium: {system.unquoted_line(misuse.message)}")
      Mismatch(mismatch) => io.report(1, "herbarium: {mismatch.message}")
      ppm.Problem(problem) => io.report(1, "herbarium: {problem.message}")
      sheet.Problem(problem) => io.report(1, "herbarium: {problem.message}")
      io.Error(error) => io.report(1, "herbarium: {error}")
    }
  }

  0
}

fn run(command: Command) {
  match command {
    :pack(scan, output, settings) => run_pack(scan.path(), output.path(), settings)
    :extract(packed, output, view) => run_extract(packed.path(), output.path(), view)
    :verify(packed, scan) => run_verify(packed.path(), scan.path())
    :info(packed) => run_info(packed.path())
  }
}

fn run_pack(input: Path?, output: Path?, settings: Pack) {
  claim before io.save_or_print(saved, _) { refuse_to_overwrite(input, saved) returned _ }

  refuse_to_overwrite(input, output)
  refuse_to_replace(output, settings.force, only_a_sheet: true)
  if settings.labels.size > classes.max_labels {
    fail Misuse { message: "a sheet can have at most {classes.max_labels} marked labels" }
  }

  if settings.plants.size > classes.max_plants {
    fail Misuse { message: "a sheet can have at most {classes.max_plants} marked plant areas" }
  }

  scan = open_scan(input)
  labels = settings.labels.map(label => inside(scan.raster.extent, label, "--label"))
  plants = settings.plants.map(plant => inside(scan.raster.extent, plant, "--plant"))
  paper = settings.paper_color?.color else paper_from_margins(scan)
  classifier = Classifier {
    paper,
    tolerance: settings.tolerance,
    labels,
    plants,
    fringe: settings.fringe?.pixels else 0,
  }

  io.save_or_print(output, write => { _ = pack.pack(scan, classifier, settings.limits(), write) })
}

fn open_scan(input: Path?) -> Scan {
  if input is some(path) { Scan.open(path) } else { Scan.open_stdin() }
}

fn paper_from_margins(scan: Scan) -> Color {
  learned = Rgb { color: margins.learn_paper(scan) }
  if margins.could_be_paper(learned.color) { return learned.color }
  fail Misuse {
    message: "the margins are {learned}, too dark to be paper; give its color with --paper-color",
  }
}

fn run_extract(input: Path, output: Path?, view: Extract) {
  claim before io.save_or_print(saved, _) { refuse_to_overwrite(input, saved) returned _ }
  claim never panics

  refuse_to_overwrite(input, output)
  refuse_to_replace(output, view.force, only_a_sheet: false)
  var packed = Sheet.open(input)
  level = packed.levels.get(view.zoom)
    else fail Misuse { message: "--zoom must be from 0 to {packed.levels.size - 1} for this sheet" }

  window = if view.window is some(area) { inside(level, area, "--window") } else { level.whole() }
  io.save_or_print(output, write => {
    write(ppm.header(window.width, window.height))
    extract.extract(edit packed, view.zoom, window, write)
  })

  if view.stats {
    io.print_error("read {packed.bytes_read.with_commas()} of {packed.size.with_commas()} bytes")
  }
}

fn run_verify(packed: Path, scan: Path?) {
  refuse_to_overwrite(packed, none)
  refuse_to_overwrite(scan, none)
  report_differences(Sheet.open(packed), open_scan(scan))
}

fn report_differences(take packed: Sheet, scan: Scan) {
  claim never panics

  if packed.header.extent != scan.raster.extent { fail Mismatch.size }
  findings = verify.compare(edit packed, scan)
  io.write_stdout(findings.report(packed.header.limits, packed.header.classifier.fringe > 0))
  if not findings.meet(packed.header.limits) { fail Mismatch.pixels }
}

fn run_info(input: Path) {
  refuse_to_overwrite(input, none)
  io.write_stdout(info.describe(Sheet.open(input)))
}

// None is standard input or output, which a shell may have opened on any file.
fn refuse_to_overwrite(input: Path?, output: Path?) {
  if input is none and is_stdin_two_way() { return }
  if io.is_same_file(input else stdin_path, output else "/dev/stdout") {
    fail Misuse { message: "the output would overwrite the input" }
  }
}

// A terminal or a socket is often the output too, and writing to it doesn't change what's read.
fn is_stdin_two_way() -> Bool { io.stat(stdin_path)?.kind is some(:char_device | :socket) }

fn refuse_to_replace(output: Path?, is_forced: Bool, only_a_sheet: Bool) {
  path = output else return
  found = io.stat(path) else return
  if found.kind is not :file or found.size <= 0 { return }
  if only_a_sheet and not sheet.has_magic(path) {
    fail Misuse {
      message: "\"{path.display()}\" isn't a packed sheet, and --force won't replace it",
    }
  }

  if not is_forced {
    fail Misuse { message: "\"{path.display()}\" already exists; use --force to replace it" }
  }
}

fn inside(picture: Extent, area: Area, option: Str) -> Rect {
  if picture.whole().contains(area.rect) { return area.rect }
  fail Misuse {
    message: "{option} {area} doesn't fit in {picture.width} x {picture.height} pixels",
  }
}
