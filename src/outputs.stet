// Where a command may write, and what it may replace there.
import cli
import file_changes
import io
import system { Disk }
import ./sheet

pub const stdin_path: Path = "/dev/stdin"
const stdout_path: Path = "/dev/stdout"
pub const stderr_path: Path = "/dev/stderr"

// A shell may have opened a standard stream on any file, so those are compared by their paths too.
pub type Input = stdin | file(Path)
pub type Output = stdout | file(Path)

pub fn Input.new(operand: cli.FileOrDash) -> Input {
  if operand.path() is some(path) { :file(path) } else { :stdin }
}

pub fn Output.new(operand: cli.FileOrDash) -> Output {
  if operand.path() is some(path) { :file(path) } else { :stdout }
}

fn Input.path(self) -> Path {
  if self is :file(path) { path } else { stdin_path }
}

fn Output.path(self) -> Path {
  if self is :file(path) { path } else { stdout_path }
}

pub type Refusal =
  | output_is_input
  | exists(name: Text)
  | not_a_sheet(name: Text)
  | stderr_is_input
  | stderr_is_refused_output

// There's no message if it would go into the file that's being protected.
pub fn Refusal.message(self) -> Text? {
  match self {
    :output_is_input => "the output would overwrite the input"
    :exists(name) => "\"{name}\" already exists; use --force to replace it"
    :not_a_sheet(name) => "\"{name}\" isn't a packed sheet, and --force won't replace it"
    :stderr_is_input | :stderr_is_refused_output => none
  }
}

// Fails if a command's messages or its output would go into one of its inputs.
pub fn protect_inputs(inputs: [Input], output: Output) {
  claim if succeeds {
    every input in inputs { refuse_to_overwrite(input, output) returned _ }
  }

  claim never panics

  // Any other failure is printed, so every input is compared with standard error first.
  for input in inputs { refuse_if_stderr(input) }
  for input in inputs { refuse_to_overwrite(input, output) }
}

fn refuse_if_stderr(input: Input) {
  if not is_stderr(input.path()) { return }
  if is_stderr(stdin_path) and (is_stdin_two_way() catch _ { false }) { return }
  fail Refusal.stderr_is_input
}

fn refuse_to_overwrite(input: Input, output: Output) {
  spec source = if input is :file(path) { path } else { stdin_path }
  spec target = if output is :file(path) { path } else { stdout_path }
  claim if succeeds {
    io.is_same_file(source, target) returned false
      or (input is :stdin and is_stdin_two_way returned true)
  }

  if input is :stdin and is_stdin_two_way() { return }
  if io.is_same_file(input.path(), output.path()) { fail Refusal.output_is_input }
}

// A path that can't be looked up can't be opened either, and that's reported in its turn.
fn is_stderr(path: Path) -> Bool {
  io.is_same_file(path, stderr_path) catch _ { false }
}

// A terminal or a socket is often the output too, and writing to it doesn't change what's read.
fn is_stdin_two_way() -> Bool { io.stat(stdin_path)?.kind is some(:char_device | :socket) }

// The output of `pack` or `extract`, and what it may replace. It's judged as it's made, so that a
// refusal comes before any work, and again as it's saved.
pub type Destination {
  input: Input,
  input_at_first: io.Stat?,
  output: Output,
  is_forced: Bool,
  replaces_only_sheets: Bool,
}

pub fn Destination.new(
  input: Input,
  output: Output,
  is_forced: Bool,
  replaces_only_sheets: Bool,
) -> Destination {
  input_at_first = io.stat(input.path())
  destination = Destination { input, input_at_first, output, is_forced, replaces_only_sheets }
  destination.judge()
  destination
}

// Fails if the output may not be written, as it is now.
fn Destination.judge(self) {
  match @output {
    :stdout => refuse_to_overwrite(@input, :stdout)
    :file(path) => @judge_file(path)
  }
}

// The file is compared with the input in two ways. Going by the input's name covers any kind of
// file, and whichever one has that name by now. But an input that's been renamed to the output has
// lost its name, and only the identity that it had at first gives it away.
fn Destination.judge_file(self, path: Path) {
  refuse_to_overwrite(@input, :file(path))
  found = io.stat(path) else return
  if found.kind is not :file or found.size <= 0 { return }
  if @input_at_first is some(input) and input.is_same_file(found) { fail Refusal.output_is_input }

  can_be_forced = not @replaces_only_sheets or sheet.has_magic(path)
  if can_be_forced and @is_forced { return }
  if is_stderr(path) { fail Refusal.stderr_is_refused_output }
  if can_be_forced { fail Refusal.exists(path.display()) }
  fail Refusal.not_a_sheet(path.display())
}

// Writes what `fill` adds, and judges the output as late as it can. A file that's saved by a rename
// is all or nothing. Anything else, such as a pipe, keeps what was written before a failure.
pub fn Destination.save<E>(self, fill: fn(fn([u8]) fails io.Error) fails E | io.Error) {
  if @output is :file(path) and is_saved_by_rename(path) { return @save_by_rename(path, fill) }
  @judge()  // Any later, it would find this run's own writing.
  io.save_or_print(if @output is :file(path) { path } else { none }, fill)
}

// A sync can take many seconds, so the output is judged after it. A durable save would sync again
// before the rename, but it's the only way to sync the folder that a link leads to.
fn Destination.save_by_rename<E>(
  self,
  path: Path,
  fill: fn(fn([u8]) fails io.Error) fails E | io.Error,
) {
  target = Disk.save_target(path)
  is_link = target is :other(_)
  file_changes.save_by_writer(path, durable: is_link, (edit writer) => {
    // The file takes its name only if this closure succeeds.
    claim if succeeds {
      file_changes.Writer.sync returned _ and after file_changes.Writer.sync(_) returned _ {
        was_found_vacant(path)
          or (@is_forced and (not @replaces_only_sheets or was_found_a_sheet(path)))
      }
    }

    fill(bytes => writer.add(bytes))
    writer.sync()
    @judge_file(path)

    // If a link has changed, the file that was judged isn't the one that would be replaced.
    if is_link and Disk.save_target(path) != target { fail io.error(path, :changed) }
  })

  if not is_link { io.sync_parent(path) }
}

// A pipe or a device is written where it is, and so is a link to an open file, such as /dev/fd/3.
fn is_saved_by_rename(path: Path) -> Bool {
  if io.stat(path) is some(found) and found.kind is not :file { return false }
  io.stat_no_follow(path)?.kind is not some(:link) or Disk.save_target(path) is :other(_)
}

pub spec fn was_found_vacant(output: Path) -> Bool {
  any io.stat(path) returned found {
    path == output and if found is some(stat) { stat.kind is not :file or stat.size <= 0 }
  }
}

pub spec fn was_found_a_sheet(output: Path) -> Bool {
  any io.File.read_more(file, at, bytes) returned _ {
    file.name == output.display() and at == 0 and bytes.starts_with("HERBPYR")
  }
}
