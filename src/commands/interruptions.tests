// What's left when a run fails, is signaled, or has its files changed under it.
import file_details
import io
import unix
import server/scenarios {
  CommandResult, check_all_or_nothing, read_file_bytes, run_command, start_command, write_file,
}
import /src/plain { Picture }
import /src/samples { specimen }
import ./disturb { disturbed_runs }
import ./helpers { all_files, contents_of, old_sheet, refusal, specks, with_scan }

// A write through a memory mapping may change none of a file's times.
type Rewrite = ordinary | time_put_back | mapped

fn rewrite_scan(picture: Picture, how: Rewrite) {
  host = scenarios.main_host()
  match how {
    :ordinary => write_file("scan", picture.ppm())
    :mapped => host.edit_disk(disk => { disk.files["scan"] = picture.ppm() })
    :time_put_back => host.run_function(() => {
      file = io.open_to_write("scan")
      modified = file.stat().modified
      file.write_at(0, picture.ppm())
      file_details.set_times("scan", modified, modified)
    })
  }
}

// Changes the scan before each of a command's file operations in turn. The command has to act as if
// it had only one scan or the other, unless the change comes while that's being read.
fn expect_change_refused(command: Str, before: Picture, after: Picture, how: Rewrite) {
  undisturbed = [before, after].map(picture => {
    write_file("scan", picture.ppm())
    write_file("out", old_sheet)
    (run_command(command), contents_of("out"))
  })

  files = all_files()
  runs = disturbed_runs(
    command,
    () => {
      write_file("scan", before.ppm())
      write_file("out", old_sheet)
    },
    _ => rewrite_scan(after, how),
  )

  expect runs.all(run => run.files == files)
  var outcomes = runs.map(run => (run.ended, run.out else panic("out is missing")))
  outcomes.dedup()
  refused = refusal(1, "\"scan\": it has changed since it was read")
  expect outcomes.map(outcome => outcome.0) == [undisturbed[1].0, refused, undisturbed[0].0]
  expect outcomes.map(outcome => outcome.1)
    == [undisturbed[1].1, copy old_sheet.bytes, undisturbed[0].1]
}

test "a scan that changes between any two of pack's reads is refused" with scenarios {
  // The new scan is as many bytes, and has other paper and perhaps another shape. So it shows if
  // a sheet mixes one's header or margins with the other's pixels.
  (width, height) = each((66, 2), (2, 66))
  how = each(Rewrite.ordinary, :time_put_back)
  (before, after) = (specimen(66, 2, 1), Picture.drawn(width, height, (x, _, _) => 100 + x))
  with_scan(before, () => expect_change_refused("pack scan out --force", before, after, how))
}

test "pack never mixes two scans' pixels, even if the file's times don't change" with scenarios {
  (before, after) = (specks(2, 66, 0), specks(2, 66, 1))
  with_scan(before, () => expect_change_refused("pack scan out --force", before, after, :mapped))
}

test "a scan that changes between any two of verify's reads is refused" with scenarios {
  how = each(Rewrite.ordinary, :time_put_back)
  (before, after) = (specks(2, 66, 0), specks(2, 66, 1))
  with_scan(before, () => {
    expect run_command("pack scan sheet") == CommandResult {}
    expect_change_refused("verify sheet scan", before, after, how)
  })
}

test "a signal at any point leaves the whole output or no file at all" with scenarios {
  (signal, number) = each((unix.SignalKind.int, 2), (:term, 15), (:hup, 1))
  command = each("pack scan out", "extract sheet out")
  with_scan(specimen(66, 2, 1), () => {
    expect run_command("pack scan sheet") == CommandResult {}
    expect run_command(command) == CommandResult {}
    whole = contents_of("out")

    runs = disturbed_runs(
      command,
      () => {},
      process => {
        is_writing = all_files().size > 2
        process.signal(signal)
        is_writing
      },
    )

    for run in runs {
      if run.out is some(out) {
        expect out == whole and run.files == ["out", "scan", "sheet"]
      } else {
        expect run.ended.exit_code == 128 + number and run.files == ["scan", "sheet"]
      }
    }

    // Some run was stopped while it had a temporary file.
    expect runs.any(run => run.out is none and run.noted == true)
  })
}

test "whatever fails, the sheet is the old one or the new one" with scenarios {
  with_scan(specimen(66, 2, 1), () => {
    write_file("sheet", old_sheet)
    check_all_or_nothing("pack scan sheet --force")
  })
}

test "a sheet can be extracted while it's being packed again" (is_pack_first: Bool) with scenarios {
  (repack, view) = ("pack scan sheet --force --plant-limit 0", "extract sheet out")
  with_scan(specimen(66, 2, 1), () => {
    expect run_command("pack scan sheet") == CommandResult {}
    (first, second) = if is_pack_first { (repack, view) } else { (view, repack) }
    scenarios.check_concurrent(first, second)
  })
}
