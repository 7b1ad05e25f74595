// Disturbs a command before each of its file operations in turn.
import io
import sim
import server/scenarios { CommandResult, HostProcess, read_file_bytes, start_command }
import ./helpers { all_files }

// More file operations than any command makes on these tests' small pictures.
const many_operations = 60

pub data Run<T> {
  ended: CommandResult,
  noted: T?,          // What `disturb` returned, or none if the command ended first.
  out: List<u8>?,     // What was left in the file "out".
  files: List<Text>,  // All the files that were left.
}

// Each run begins by removing "out" and calling `prepare`, and is paused for `disturb` one file
// operation later than the run before. The last one ends before its pause.
pub fn disturbed_runs<T>(
  command: Str,
  prepare: fn(),
  disturb: concurrent fn(HostProcess) -> T,
) -> List<Run<T>> {
  var runs = List<Run<T>>()
  for operation in 1..=many_operations {
    scenarios.main_host().run_function(() => io.remove("out"))
    prepare()
    process = start_command(command, piped_input: [])
    (exit_code, noted) = sim.pause_at_file_operation(
      operation,
      1m,
      () => process.wait_for_exit(1m),
      _ => disturb(process),
    )

    ended = CommandResult {
      exit_code: exit_code else panic("the command never ended"),
      stdout: process.stdout(),
      stderr: process.stderr(),
    }

    is_last = noted is none
    runs.push(Run { ended, noted, out: read_file_bytes("out"), files: all_files() })
    if is_last { return runs }
  }

  panic("the command has more file operations than were tried")
}
