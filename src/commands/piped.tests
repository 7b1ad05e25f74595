// Scans from standard input.
import unix
import server/scenarios {
  CommandResult, check_all_or_nothing, run_command, start_command, write_file,
}
import /src/plain { Picture }
import /src/samples { specimen }
import ./helpers {
  Small, all_files, contents_of, needs_force, not_a_sheet, old_sheet, packed, refusal, sketched,
  specks, too_dark, with_scan,
}

// Runs a command whose input pauses for an hour after this many bytes, and again before it ends.
fn run_slowly(command: Str, input: [u8], pause_at: Int) -> scenarios.HostProcess {
  process = start_command(command)
  for piece in [input[..pause_at], input[pause_at..]] {
    process.type_bytes(piece)
    expect process.wait_for_exit(1h) is none and process.stdout_bytes().is_empty()
  }

  process.close_input()
  expect process.wait_for_exit(1m) == 0
  process
}

test "a piped scan is packed and verified" with scenarios {
  var leaf = sketched(["#######", "###....", "###-...", ".....*.", ".......", "......."])
  leaf.rgb[93..96].copy_from([10, 10, 10])
  scan = concat(["P6\n# from a TIFF\n7 6\n255\n", leaf.rgb])
  report = """
    paper: 21 pixels, worst error 0, limit 12
    plant: 13 pixels, worst error 0, limit 0
    label: 2 pixels, worst error 0, limit 2
    fringe: 6 pixels, worst error 0, limit 0

    """
  with_scan(leaf, () => {
    expect run_command("pack - sheet --fringe 1 --plant-limit 0", scan) == CommandResult {}
    expect run_command("verify sheet -", scan) == CommandResult { stdout: report }
    expect run_command("extract sheet - --window 2,2,4,3")
      == CommandResult { stdout: "P6\n4 3\n255\nPF(smc~xn~xn~xn~xn~xn((P~xn\n\n\n~xn~xn" }

    var changed = copy leaf
    changed.rgb[1] += 5
    expect run_command("verify sheet -", changed.ppm()) == CommandResult {
      ..refusal(1, "some pixels are outside their limits"),
      stdout: report.replace("13 pixels, worst error 0", "13 pixels, worst error 5"),
    }

    expect all_files() == ["scan", "sheet"]
  })
}

test "a piped scan gives the same sheet and report as a named one" (
  size: (Small, Small),
  is_given: [Bool; 8],
  pause: u32,
) with scenarios {
  every_option = [
    "--paper-limit 5",
    "--plant-limit 1",
    "--label-limit 0",
    "--tolerance 9",
    "--fringe 7",
    "--paper-color 225,225,190",
    "--label 0,0,1,{size.1}",
    "--plant 0,0,{size.0},1",
  ]

  var options = ""
  for at, option in every_option {
    if is_given[at] { options.add(" {option}") }
  }

  picture = specimen(size.0, size.1, 1)
  scan = picture.ppm()
  pause_at = Int(pause) % scan.size
  with_scan(picture, () => {
    expect run_slowly("pack - -{options}", scan, pause_at).stdout_bytes()
      == packed(picture, options)
    expect run_slowly("verify sheet -", scan, pause_at).stdout()
      == run_command("verify sheet scan").stdout
  })
}

test "a bad scan is refused from a pipe as from a file, and nothing is written" with scenarios {
  (scan, message): (Str, Str) = each(
    ("", "the scan isn't a binary PPM (P6) file"),
    ("P6\n2 1\n255\n~xn~x", "the scan is cut short"),
    ("P6\n131073 1\n255\n~xn", "the scan is more than 131,072 pixels wide"),
    (
      "P6\n2 1\n255\n~xn~xnP6\n2 1\n255\n~xn~xn",
      "the scan has more bytes than its width and height call for",
    ),
  )

  with_scan(specks(2, 2, 0), () => {
    expect run_command("pack scan sheet") == CommandResult {}
    write_file("scan", scan)
    for command in [
      "pack scan out",
      "pack scan -",
      "pack scan out --label 9,9,9,9",
      "verify sheet scan",
    ] {
      expect run_command(command) == refusal(1, message)
      expect run_command(command.replace("scan", "-"), scan) == refusal(1, message)
    }

    expect all_files() == ["scan", "sheet"]
  })
}

test "a piped scan still needs --force, light paper and areas that fit" with scenarios {
  picture = Picture.drawn(2, 2, (_, _, _) => 99)
  with_scan(picture, () => {
    write_file("old", old_sheet)
    expect run_command("pack - old", picture.ppm()) == needs_force("old")
    expect run_command("pack - scan", picture.ppm()) == not_a_sheet("scan")
    expect run_command("pack - sheet", picture.ppm()) == too_dark("99,99,99")
    expect run_command("pack - sheet --plant 0,0,3,1", picture.ppm())
      == refusal(2, "--plant 0,0,3,1 doesn't fit in 2 x 2 pixels")
    expect all_files() == ["old", "scan"] and contents_of("scan") == picture.ppm()
    expect contents_of("old") == old_sheet.bytes
  })
}

test "a sheet isn't read from standard input, and ./- is a file" with scenarios {
  picture = specks(2, 2, 0)
  with_scan(picture, () => {
    bytes = packed(picture)
    for command in ["extract - out", "verify - scan", "verify - -", "info -"] {
      refused = run_command(command, bytes)
      expect refused.exit_code == 2 and refused.stdout == ""
    }

    write_file("-", picture.ppm())
    expect run_command("pack ./- out") == CommandResult {} and contents_of("out") == bytes
    expect run_command("verify sheet ./-").exit_code == 0
  })
}

test "whatever fails as a piped scan is packed, the sheet is the old one or the new one"
    with scenarios {
  picture = specimen(66, 2, 1)
  with_scan(picture, () => {
    write_file("sheet", old_sheet)
    check_all_or_nothing("pack - sheet --force", picture.ppm())
  })
}

test "a signal ends the wait for a converter at once, and leaves no file" with scenarios {
  (signal, number) = each((unix.SignalKind.int, 2), (:term, 15), (:hup, 1), (:kill, 9))
  command = each("pack - out", "verify sheet -")
  sent = each(0, 5, 15, 23)
  picture = specks(2, 2, 0)
  with_scan(picture, () => {
    expect run_command("pack scan sheet") == CommandResult {}
    process = start_command(command)
    process.type_bytes(picture.ppm()[..sent])
    expect process.wait_for_exit(1m) is none
    process.signal(signal)
    expect process.wait_for_exit(1s) == 128 + number and all_files() == ["scan", "sheet"]
  })
}

test "two scans that are piped at the same time don't mix" with scenarios {
  (first, second) = (specimen(66, 2, 1), specimen(66, 2, 2))
  with_scan(first, () => {
    paused = start_command("pack - first")
    paused.type_bytes(first.ppm()[..200])
    expect paused.wait_for_exit(1m) is none
    expect run_command("pack - second", second.ppm()) == CommandResult {}
    paused.type_bytes(first.ppm()[200..])
    paused.close_input()
    expect paused.wait_for_exit(1m) == 0
    expect contents_of("first") == packed(first) and contents_of("second") == packed(second)
  })
}
