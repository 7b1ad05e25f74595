// The herbarium command. It exits with 1 if the work fails, and 2 if the command line is wrong.
import cli
import cores
import file_changes
import io
import sockets
import system
import ./classes { Classifier }
import ./extract
import ./geometry { Extent, Rect }
import ./info
import ./margins
import ./options { Area, Command, Extract, Pack, Rgb }
import ./outputs { refuse_if_stderr, refuse_to_overwrite, stderr_path, stdin_path }
import ./pack
import ./ppm { Scan }
import ./sheet { Sheet }
import ./tile { Color }
import ./verify

// Each core takes a little memory of its own, and the widest scans have room for only this many.
const cores_at_max_width = 4

// A command line that's well formed, but doesn't suit the files that it names.
type Misuse { message: Text }

// A sheet that fails `verify`.
table Mismatch | message: LogLine {
  size         | "the sheet and the scan are different sizes"
  pixels       | "some pixels are outside their limits"
}

// Apart from the scratch file and a piped scan's copy, nothing is written but by a save that's all
// or nothing.
claim never uses files except [
  files.read,
  io.save_or_print,
  file_changes.save_by_writer,
  file_changes.Writer.add,
  file_changes.Writer.sync,
  io.sync_parent,
  file_changes.create_unnamed,
  pack.build_levels,
  ppm.copy_pixels,
]

// Each input is compared with another file before it's opened. Tests show that that's the output.
claim before Scan.open(input) { refuse_to_overwrite(input, _) returned _ }
claim before Sheet.open(input) { refuse_to_overwrite(input, _) returned _ }
claim before Scan.open_stdin() { refuse_to_overwrite(none, _) returned _ }

// No save begins unless its file may be replaced. `save_by_rename` claims the same of the rename.
claim before file_changes.save_by_writer(path, _, _) { may_be_replaced(path) }

claim before io.save_or_print(output, _) {
  if output is some(path) { may_be_replaced(path) }
}

// A file that has anything in it needs --force. For `pack`, it has to be a sheet too.
spec fn may_be_replaced(path: Path) -> Bool {
  outputs.was_found_vacant(path)
    or (was_forced() and (not is_packing() or outputs.was_found_a_sheet(path)))
}

spec fn was_forced() -> Bool {
  any cli.read<Command>(_, _, _, _, _) returned command {
    match command {
      :pack(_, _, settings) => settings.force
      :extract(_, _, view) => view.force
      else => false
    }
  }
}

spec fn is_packing() -> Bool {
  any cli.read<Command>(_, _, _, _, _) returned command { command is :pack(_, _, _) }
}

// No sheet is packed against dark paper, unless that color was on the command line.
claim before pack.pack(_, classifier, _, _) {
  was_given(classifier.paper) or any sample in classifier.paper { sample >= 100 }
}

spec fn was_given(paper: Color) -> Bool {
  any cli.read<Command>(_, _, _, _, _) returned command {
    command is :pack(_, _, settings) and settings.paper_color?.color == paper
  }
}

fn main() -> u8 {
  command = cli.read<Command>("herbarium") catch e { return cli.report(e) }

  // A signal cancels the work, so that a huge, half-written temporary file is removed.
  (exit_code, received) =
    sockets.until_signal([:int, :term, :hup], 5s, () => run_and_report(command))
  if received is some(signal) { Signals.exit_with_signal(signal) }
  exit_code
}

fn run_and_report(command: Command) -> u8 {
  // No message is printed until each of the command's inputs has been compared with standard error.
  claim before io.report(_, _) { are_inputs_safe_from_messages(command) }
  claim before io.print_error(_) { are_inputs_safe_from_messages(command) }

  run(command) catch e {
    return match e {
      Misuse(misuse) => io.report(2, "herbarium: {system.unquoted_line(misuse.message)}")
      outputs.Refusal(refusal) => {
        message = refusal.message() else return 2
        io.report(2, "herbarium: {system.unquoted_line(message)}")
      }
      Mismatch(mismatch) => io.report(1, "herbarium: {mismatch.message}")
      ppm.Problem(problem) => io.report(1, "herbarium: {problem.message}")
      sheet.Problem(problem) => io.report(1, "herbarium: {problem.message}")
      io.Error(error) => io.report(1, "herbarium: {error}")
    }
  }

  0
}

spec fn are_inputs_safe_from_messages(command: Command) -> Bool {
  match command {
    :pack(scan, _, _) => is_safe_from_messages(scan.path() else stdin_path)
    :extract(packed, _, _) | :info(packed) => is_safe_from_messages(packed.path())
    :verify(packed, scan) =>
      is_safe_from_messages(packed.path()) and is_safe_from_messages(scan.path() else stdin_path)
  }
}

spec fn is_safe_from_messages(input: Path) -> Bool {
  io.is_same_file(input, stderr_path) returned false
    or io.is_same_file(input, stderr_path) failed _
    or (io.is_same_file(stdin_path, stderr_path) returned true
      and outputs.is_stdin_two_way returned true)
}

fn run(command: Command) {
  match command {
    :pack(scan, output, settings) => run_pack(scan.path(), output.path(), settings)
    :extract(packed, output, view) => run_extract(packed.path(), output.path(), view)
    :verify(packed, scan) => run_verify(packed.path(), scan.path())
    :info(packed) => run_info(packed.path())
  }
}

fn run_pack(input: Path?, output: Path?, settings: Pack) {
  claim before io.save_or_print(saved, _) { refuse_to_overwrite(input, saved) returned _ }
  claim before file_changes.save_by_writer(saved, _, _) {
    refuse_to_overwrite(input, saved) returned _
  }

  refuse_if_stderr(input)
  rules = outputs.Rules(input, settings.force, replaces_only_sheets: true)
  rules.judge(output)
  if settings.labels.size > classes.max_labels {
    fail Misuse { message: "a sheet can have at most {classes.max_labels} marked labels" }
  }

  if settings.plants.size > classes.max_plants {
    fail Misuse { message: "a sheet can have at most {classes.max_plants} marked plant areas" }
  }

  scan = open_scan(input)
  labels = settings.labels.map(label => inside(scan.raster.extent, label, "--label"))
  plants = settings.plants.map(plant => inside(scan.raster.extent, plant, "--plant"))
  paper = settings.paper_color?.color else paper_from_margins(scan)
  classifier = Classifier {
    paper,
    tolerance: settings.tolerance,
    labels,
    plants,
    fringe: settings.fringe?.pixels else 0,
  }

  rules.save(output, write => { _ = pack.pack(scan, classifier, settings.limits(), write) })
}

fn open_scan(input: Path?) -> Scan {
  scan = if input is some(path) { Scan.open(path) } else { Scan.open_stdin() }
  limit_cores(scan.raster.extent.width)
  scan
}

fn limit_cores(width: geometry.Side) {
  cores.at_most((cores_at_max_width * geometry.max_width).ceil_div(width))
}

fn paper_from_margins(scan: Scan) -> Color {
  learned = Rgb { color: margins.learn_paper(scan) }
  if margins.could_be_paper(learned.color) { return learned.color }
  fail Misuse {
    message: "the margins are {learned}, too dark to be paper; give its color with --paper-color",
  }
}

fn run_extract(input: Path, output: Path?, view: Extract) {
  claim before io.save_or_print(saved, _) { refuse_to_overwrite(input, saved) returned _ }
  claim before file_changes.save_by_writer(saved, _, _) {
    refuse_to_overwrite(input, saved) returned _
  }

  claim never panics

  refuse_if_stderr(input)
  rules = outputs.Rules(input, view.force, replaces_only_sheets: false)
  rules.judge(output)
  var packed = Sheet.open(input)
  level = packed.levels.get(view.zoom)
    else fail Misuse { message: "--zoom must be from 0 to {packed.levels.size - 1} for this sheet" }

  window = if view.window is some(area) { inside(level, area, "--window") } else { level.whole() }
  limit_cores(window.width)
  rules.save(output, write => {
    write(ppm.header(window.width, window.height))
    extract.extract(edit packed, view.zoom, window, write)
  })

  if view.stats {
    io.print_error("read {packed.bytes_read.with_commas()} of {packed.size.with_commas()} bytes")
  }
}

fn run_verify(packed: Path, scan: Path?) {
  refuse_if_stderr(packed)
  refuse_if_stderr(scan)
  refuse_to_overwrite(packed, none)
  refuse_to_overwrite(scan, none)
  report_differences(Sheet.open(packed), open_scan(scan))
}

fn report_differences(take packed: Sheet, scan: Scan) {
  claim never panics

  if packed.header.extent != scan.raster.extent { fail Mismatch.size }
  findings = verify.compare(edit packed, scan)
  io.write_stdout(findings.report(packed.header.limits, packed.header.classifier.fringe > 0))
  if not findings.meet(packed.header.limits) { fail Mismatch.pixels }
}

fn run_info(input: Path) {
  refuse_if_stderr(input)
  refuse_to_overwrite(input, none)
  io.write_stdout(info.describe(Sheet.open(input)))
}

fn inside(picture: Extent, area: Area, option: Str) -> Rect {
  if picture.whole().contains(area.rect) { return area.rect }
  fail Misuse {
    message: "{option} {area} doesn't fit in {picture.width} x {picture.height} pixels",
  }
}
