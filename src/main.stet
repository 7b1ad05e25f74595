// The herbarium command. It exits with 1 if the work fails, and 2 if the command line is wrong.
//
// The claims about every run have to be in this file. The four commands are in commands.stet.
import cli
import file_changes
import io
import sockets
import system
import ./commands
import ./options { Command }
import ./outputs { Input, Output, stderr_path, stdin_path }
import ./pack
import ./ppm { Scan }
import ./sheet { Sheet }
import ./tile { Color }

// Apart from the scratch file and a piped scan's copy, nothing is written but by the calls that
// `Destination.save` makes.
claim never uses files except [
  files.read,
  io.save_or_print,
  file_changes.save_by_writer,
  file_changes.Writer.add,
  file_changes.Writer.sync,
  io.sync_parent,
  file_changes.create_unnamed,
  pack.build_levels,
  ppm.copy_pixels,
]

// Each input is compared with another file before it's opened. Tests show that that's the output.
claim before Scan.open(path) { outputs.refuse_to_overwrite(:file(path), _) returned _ }
claim before Sheet.open(path) { outputs.refuse_to_overwrite(:file(path), _) returned _ }
claim before Scan.open_stdin() { outputs.refuse_to_overwrite(:stdin, _) returned _ }

// No save begins unless its file may be replaced. `save_by_rename` claims the same of the rename.
claim before file_changes.save_by_writer(path, _, _) { may_be_replaced(path) }

claim before io.save_or_print(output, _) {
  if output is some(path) { may_be_replaced(path) }
}

// A file that has anything in it needs --force. For `pack`, it has to be a sheet too.
spec fn may_be_replaced(path: Path) -> Bool {
  outputs.was_found_vacant(path)
    or (was_forced() and (not is_packing() or outputs.was_found_a_sheet(path)))
}

spec fn was_forced() -> Bool {
  any cli.read<Command>(_, _, _, _, _) returned command {
    match command {
      :pack(_, _, settings) => settings.force
      :extract(_, _, view) => view.force
      else => false
    }
  }
}

spec fn is_packing() -> Bool {
  any cli.read<Command>(_, _, _, _, _) returned command { command is :pack(_, _, _) }
}

// No sheet is packed against dark paper, unless that color was on the command line.
claim before pack.pack(_, classifier, _, _) {
  was_given(classifier.paper) or any sample in classifier.paper { sample >= 100 }
}

spec fn was_given(paper: Color) -> Bool {
  any cli.read<Command>(_, _, _, _, _) returned command {
    command is :pack(_, _, settings) and settings.paper_color?.color == paper
  }
}

fn main() -> u8 {
  command = cli.read<Command>("herbarium") catch e { return cli.report(e) }

  // A signal cancels the work, so that a huge, half-written temporary file is removed.
  (exit_code, received) =
    sockets.until_signal([:int, :term, :hup], 5s, () => run_and_report(command))
  if received is some(signal) { Signals.exit_with_signal(signal) }
  exit_code
}

fn run_and_report(command: Command) -> u8 {
  // No message is printed until each of the command's inputs has been compared with standard error.
  claim before io.report(_, _) { are_inputs_safe_from_messages(command) }
  claim before io.print_error(_) { are_inputs_safe_from_messages(command) }

  // No save begins until its output has been compared with the command's input.
  claim before file_changes.save_by_writer(path, _, _) { is_input_safe_from(command, :file(path)) }
  claim before io.save_or_print(named, _) {
    is_input_safe_from(command, if named is some(path) { :file(path) } else { :stdout })
  }

  commands.run(command) catch e {
    return match e {
      commands.Misuse(misuse) => io.report(2, "herbarium: {system.unquoted_line(misuse.message)}")
      outputs.Refusal(refusal) => {
        message = refusal.message() else return 2
        io.report(2, "herbarium: {system.unquoted_line(message)}")
      }
      commands.Mismatch(mismatch) => io.report(1, "herbarium: {mismatch.message}")
      ppm.Problem(problem) => io.report(1, "herbarium: {problem.message}")
      sheet.Problem(problem) => io.report(1, "herbarium: {problem.message}")
      io.Error(error) => io.report(1, "herbarium: {error}")
    }
  }

  0
}

spec fn are_inputs_safe_from_messages(command: Command) -> Bool {
  match command {
    :pack(scan, _, _) => is_safe_from_messages(scan.path() else stdin_path)
    :extract(packed, _, _) | :info(packed) => is_safe_from_messages(packed.path())
    :verify(packed, scan) =>
      is_safe_from_messages(packed.path()) and is_safe_from_messages(scan.path() else stdin_path)
  }
}

spec fn is_safe_from_messages(input: Path) -> Bool {
  io.is_same_file(input, stderr_path) returned false
    or io.is_same_file(input, stderr_path) failed _
    or (io.is_same_file(stdin_path, stderr_path) returned true
      and outputs.is_stdin_two_way returned true)
}

spec fn is_input_safe_from(command: Command, output: Output) -> Bool {
  match command {
    :pack(scan, _, _) => outputs.refuse_to_overwrite(Input(scan), output) returned _
    :extract(packed, _, _) => outputs.refuse_to_overwrite(:file(packed.path()), output) returned _
    :verify(_, _) | :info(_) => false  // These save nothing.
  }
}
