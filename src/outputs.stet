// Where a command may write, and what it may replace there.
import file_changes
import io
import system { Disk }
import ./sheet

pub const stdin_path: Path = "/dev/stdin"
const stdout_path: Path = "/dev/stdout"
pub const stderr_path: Path = "/dev/stderr"

pub type Refusal = is_input | exists(name: Text) | not_a_sheet(name: Text) | is_stderr

pub fn Refusal.message(self) -> Text? {
  match self {
    :is_input => "the output would overwrite the input"
    :exists(name) => "\"{name}\" already exists; use --force to replace it"
    :not_a_sheet(name) => "\"{name}\" isn't a packed sheet, and --force won't replace it"
    :is_stderr => none  // It would go into the file that's being protected.
  }
}

// What the output of `pack` or `extract` may replace. A path of none is a standard stream.
pub type Rules {
  input: Path?,
  // This identifies the input even after it's renamed.
  input_at_first: io.Stat?,
  is_forced: Bool,
  replaces_only_sheets: Bool,
}

pub fn Rules.new(input: Path?, is_forced: Bool, replaces_only_sheets: Bool) -> Rules {
  Rules { input, input_at_first: io.stat(input else stdin_path), is_forced, replaces_only_sheets }
}

// Fails if the output may not be replaced, as it is now.
pub fn Rules.judge(self, output: Path?) {
  refuse_to_overwrite(@input, output)
  path = output else return
  found = io.stat(path) else return
  if found.kind is not :file or found.size <= 0 { return }
  if @input_at_first is some(input) and input.is_same_file(found) { fail Refusal.is_input }

  can_be_forced = not @replaces_only_sheets or sheet.has_magic(path)
  if can_be_forced and @is_forced { return }
  if is_stderr(path) { fail Refusal.is_stderr }
  if can_be_forced { fail Refusal.exists(path.display()) }
  fail Refusal.not_a_sheet(path.display())
}

// Writes what `fill` adds, and judges the output as late as it can.
pub fn Rules.save<E>(self, output: Path?, fill: fn(fn([u8]) fails io.Error) fails E | io.Error) {
  if output is some(path) and is_saved_by_rename(path) { return @save_by_rename(path, fill) }
  @judge(output)  // Any later, it would find this run's own writing.
  io.save_or_print(output, fill)
}

// A sync can take many seconds, so the output is judged after it. A durable save would sync again
// before the rename, but it's the only way to sync the folder that a link leads to.
fn Rules.save_by_rename<E>(self, path: Path, fill: fn(fn([u8]) fails io.Error) fails E | io.Error) {
  target = Disk.save_target(path)
  is_link = target is :other(_)
  file_changes.save_by_writer(path, durable: is_link, (edit writer) => {
    // The file takes its name only if this closure succeeds.
    claim if succeeds {
      file_changes.Writer.sync returned _ and after file_changes.Writer.sync(_) returned _ {
        was_found_vacant(path)
          or (@is_forced and (not @replaces_only_sheets or was_found_a_sheet(path)))
      }
    }

    fill(bytes => writer.add(bytes))
    writer.sync()
    @judge(path)

    // If a link has changed, the file that was judged isn't the one that would be replaced.
    if is_link and Disk.save_target(path) != target { fail io.error(path, :changed) }
  })

  if not is_link { io.sync_parent(path) }
}

// A pipe or a device is written where it is, and so is a link to an open file, such as /dev/fd/3.
fn is_saved_by_rename(path: Path) -> Bool {
  if io.stat(path) is some(found) and found.kind is not :file { return false }
  io.stat_no_follow(path)?.kind is not some(:link) or Disk.save_target(path) is :other(_)
}

pub spec fn was_found_vacant(output: Path) -> Bool {
  any io.stat(path) returned found {
    path == output and if found is some(stat) { stat.kind is not :file or stat.size <= 0 }
  }
}

pub spec fn was_found_a_sheet(output: Path) -> Bool {
  any io.File.read_more(file, at, bytes) returned _ {
    file.name == output.display() and at == 0 and bytes.starts_with("HERBPYR")
  }
}

// None is standard input or output, which a shell may have opened on any file.
pub fn refuse_to_overwrite(input: Path?, output: Path?) {
  claim if succeeds {
    io.is_same_file(input else stdin_path, output else stdout_path) returned false
      or (input is none and is_stdin_two_way returned true)
  }

  if input is none and is_stdin_two_way() { return }
  if io.is_same_file(input else stdin_path, output else stdout_path) { fail Refusal.is_input }
}

// Call this for every input before anything else can fail. None is standard input.
pub fn refuse_if_stderr(input: Path?) {
  if not is_stderr(input else stdin_path) { return }
  if is_stderr(stdin_path) and (is_stdin_two_way() catch _ { false }) { return }
  fail Refusal.is_stderr
}

// A path that can't be looked up can't be opened either, and that's reported in its turn.
fn is_stderr(path: Path) -> Bool {
  io.is_same_file(path, stderr_path) catch _ { false }
}

// A terminal or a socket is often the output too, and writing to it doesn't change what's read.
fn is_stdin_two_way() -> Bool { io.stat(stdin_path)?.kind is some(:char_device | :socket) }
