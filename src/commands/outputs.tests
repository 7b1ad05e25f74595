// What a command may replace, with and without --force, and when it judges that.
import file_details
import io
import server/scenarios { CommandResult, read_file_bytes, run_command, start_command, write_file }
import /src/samples { specimen }
import ./disturb { disturbed_runs }
import ./helpers {
  all_files, contents_of, needs_force, not_a_sheet, old_sheet, packed, refusal, sketched, specks,
  with_scan,
}

// What "out" held just before and after a file arrived there, and all the files at that moment.
data Arrival { before: List<u8>?, after: List<u8>, files: List<Text> }

// Has a file arrive at "out" before each of a command's file operations in turn, until the output
// has taken that name. Returns how each run ended, and whether the file was left alone.
fn race_for_output(
  command: Str,
  prepare: fn(),
  arrive: concurrent fn(),
) -> List<(CommandResult, Bool)> {
  runs = disturbed_runs(command, prepare, _ => {
    before = read_file_bytes("out")
    arrive()
    Arrival { before, after: contents_of("out"), files: all_files() }
  })

  at_first = runs[0].noted?.before
  var outcomes = List<(CommandResult, Bool)>()
  for run in runs {
    arrival = run.noted else break
    if arrival.before != at_first { return outcomes }
    expect run.files == arrival.files.filter(name => name is "out" | "scan" | "sheet")
    outcomes.push((run.ended, run.out == arrival.after))
  }

  panic("the output was never saved")
}

test "a pack that's refused leaves the scan alone, and writes nothing" with scenarios {
  picture = specimen(20, 10, 1)
  with_scan(picture, () => {
    write_file("short", picture.ppm()[..100])
    expect run_command("pack short sheet") == refusal(1, "the scan is cut short")
    expect run_command("pack lost sheet") == refusal(1, "\"lost\": no such file or folder")
    expect run_command("pack scan ./scan") == refusal(2, "the output would overwrite the input")
    expect run_command("pack scan sheet --label 15,0,6,1")
      == refusal(2, "--label 15,0,6,1 doesn't fit in 20 x 10 pixels")
    expect run_command("pack scan sheet --plant 0,5,1,6")
      == refusal(2, "--plant 0,5,1,6 doesn't fit in 20 x 10 pixels")
    expect run_command("pack scan sheet --plant-limit 256").exit_code == 2
    expect contents_of("scan") == picture.ppm() and read_file_bytes("sheet") is none
  })
}

test "a scan that's named as the output by a slip is left alone" with scenarios {
  (command, refused) = each(
    ("pack scan master", not_a_sheet("master")),
    ("pack scan master --force", not_a_sheet("master")),
    ("extract sheet master -z 2", needs_force("master")),
  )

  master = specimen(130, 2, 2).ppm()
  with_scan(specimen(130, 2, 1), () => {
    write_file("master", master)
    expect run_command("pack scan sheet") == CommandResult {}
    expect run_command(command) == refused
    expect contents_of("master") == master
  })
}

test "--force doesn't replace the scan that feeds a pipe" with scenarios {
  picture = specks(2, 2, 0)
  with_scan(picture, () => {
    expect run_command("pack - scan --force", picture.ppm()) == not_a_sheet("scan")
    expect contents_of("scan") == picture.ppm()
  })
}

test "pack refuses any file that isn't a sheet, without waiting for the scan" with scenarios {
  contents = each("x", "HERBPY", "HERBPYr\n", " HERBPYR", "II*a master scan, HERBPYR")
  force = each("", "--force")
  with_scan(specks(2, 2, 0), () => {
    write_file("out", contents)
    process = start_command("pack - out {force}")
    expect process.wait_for_exit(1m) == 2 and process.stderr() == not_a_sheet("out").stderr
    expect contents_of("out") == contents.bytes
  })
}

test "pack replaces even a damaged sheet, but only with --force" with scenarios {
  report = """
    paper: 4 pixels, worst error 0, limit 0
    plant: 0 pixels, worst error 0, limit 3
    label: 0 pixels, worst error 0, limit 2

    """
  with_scan(sketched(["..", ".."]), () => {
    write_file("sheet", "HERBPYR")
    expect run_command("pack scan sheet") == needs_force("sheet")
    expect run_command("pack scan sheet --force --paper-limit 0") == CommandResult {}
    expect run_command("verify sheet scan") == CommandResult { stdout: report }

    // A sound sheet is replaced too, here from a pipe.
    other = specks(2, 2, 0)
    expect run_command("pack - sheet --force", other.ppm()) == CommandResult {}
    expect run_command("pack - fresh", other.ppm()) == CommandResult {}
    expect contents_of("sheet") == contents_of("fresh")
  })
}

test "a sheet that's saved while pack waits for a converter is left alone" with scenarios {
  with_scan(specks(2, 2, 0), () => {
    waiting = start_command("pack - sheet")
    expect waiting.wait_for_exit(1m) is none
    expect run_command("pack scan sheet") == CommandResult {}
    saved = contents_of("sheet")

    waiting.type_bytes(specks(2, 2, 1).ppm())
    waiting.close_input()
    expect waiting.wait_for_exit(1m) == 2 and waiting.stderr() == needs_force("sheet").stderr
    expect contents_of("sheet") == saved and all_files() == ["scan", "sheet"]
  })
}

test "a file that appears as the output is refused until the last instant" with scenarios {
  (command, at_first, arrival, refused): (Str, Str?, Str, CommandResult) = each(
    ("pack scan out", none, old_sheet, needs_force("out")),
    ("pack scan out", "", old_sheet, needs_force("out")),
    ("pack scan out --force", none, "P6 a master scan", not_a_sheet("out")),
    ("pack scan out --force", old_sheet, "P6 a master scan", not_a_sheet("out")),
    ("extract sheet out", none, "x", needs_force("out")),
    ("extract sheet out", "", "x", needs_force("out")),
  )

  with_scan(specimen(66, 2, 1), () => {
    expect run_command("pack scan sheet") == CommandResult {}
    outcomes = race_for_output(
      command,
      () => if at_first is some(contents) { write_file("out", contents) },
      () => scenarios.main_host().run_function(() => io.open_to_write("out").write_at(0, arrival)),
    )

    // The last operation is the rename.
    expect outcomes.size > 1 and outcomes[..outcomes.size - 1].all(one => one == (refused, true))
  })
}

test "an input that's renamed to the output is left alone until the last instant" with scenarios {
  picture = specimen(66, 2, 1)
  with_scan(picture, () => {
    bytes = packed(picture)
    outcomes = race_for_output(
      "extract sheet out --force",
      () => write_file("sheet", bytes),
      () => scenarios.main_host().run_function(() => io.rename("sheet", "out")),
    )

    // The earliest runs find their input missing, and the last one is already renaming.
    in_time = outcomes[..outcomes.size - 1]
    expect in_time.all(((_, is_kept)) => is_kept)
    expect in_time.last() == (refusal(2, "the output would overwrite the input"), true)
  })
}

test "a save through a link is given up if the link no longer leads to its file" with scenarios {
  with_scan(specimen(66, 2, 1), () => {
    host = scenarios.main_host()
    runs = disturbed_runs(
      "pack scan link",
      () => {
        host.run_function(() => {
          io.remove("link")
          file_details.make_symlink("out", "link")
        })

        write_file("out", "")
      },
      _ => {
        if not all_files().any(name => name.starts_with(".out")) { return false }
        host.run_function(() => io.remove("link"))
        write_file("out", old_sheet)
        true
      },
    )

    run = runs.first_where(one => one.noted == true) else panic("the save never began")
    expect run.ended == refusal(1, "\"link\": it has changed since it was read")
    expect run.out == old_sheet.bytes and run.files == ["out", "scan"]
  })
}
