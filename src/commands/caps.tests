// The caps on a picture's width, its marked areas and its fringe.
import server/scenarios { CommandResult, run_command, write_file }
import ./helpers { all_files, contents_of, packed, refusal, sketched, specks, with_scan }

test "pack and verify refuse a scan that's too wide, and write nothing" with scenarios {
  with_scan(specks(2, 2, 0), () => {
    expect run_command("pack scan sheet") == CommandResult {}
    write_file("huge", "P6\n131073 1\n255\nxxx")
    for command in ["pack huge out", "pack huge -", "verify sheet huge"] {
      expect run_command(command) == refusal(1, "the scan is more than 131,072 pixels wide")
    }

    expect all_files() == ["huge", "scan", "sheet"]
  })
}

test "every command refuses a sheet that's past a cap, and writes nothing" with scenarios {
  // Each case puts a number at an offset in the header. A fringe gives that its last two fields.
  (options, at, number, problem) = each(
    ("", 8, 131_073, "is more than 131,072 pixels wide"),
    ("", 23, 257, "has more than 256 marked labels"),
    ("--fringe 1", 27, 257, "has more than 256 marked plant areas"),
    ("--fringe 1", 31, 257, "has a fringe of more than 256 pixels"),
  )

  picture = specks(2, 2, 0)
  with_scan(picture, () => {
    var bytes = packed(picture, options)
    bytes.store_le32(at, u32(number))
    write_file("sheet", bytes)
    for command in ["extract sheet out", "verify sheet scan", "info sheet"] {
      expect run_command(command) == refusal(1, "the sheet {problem}, or its header is damaged")
    }

    expect all_files() == ["scan", "sheet"]
  })
}

test "pack takes 256 marked labels, and no more" with scenarios {
  label = " --label 0,0,1,1"
  with_scan(specks(2, 2, 0), () => {
    expect run_command("pack scan sheet{label.repeat(257)}")
      == refusal(2, "a sheet can have at most 256 marked labels")
    expect all_files() == ["scan"]
    expect run_command("pack scan sheet{label.repeat(256)}") == CommandResult {}
    expect run_command("info sheet").stdout.count("marked label") == 256
  })
}

test "pack takes 256 marked plant areas besides the labels, and no more" with scenarios {
  both = " --plant 1,0,1,2 --label 0,0,1,1".repeat(256)
  with_scan(specks(2, 2, 0), () => {
    expect run_command("pack scan sheet{both} --plant 0,0,1,1")
      == refusal(2, "a sheet can have at most 256 marked plant areas")
    expect all_files() == ["scan"]
    expect run_command("pack scan sheet{both}") == CommandResult {}
    expect run_command("info sheet").stdout.contains(
      "marked label 0,0,1,1\n".repeat(256) + "marked plant 1,0,1,2\n".repeat(256) + "zoom"
    )
  })
}

test "pack takes a fringe of 256 and no more, which is reported even if it's empty" with scenarios {
  with_scan(sketched(["..", ".."]), () => {
    for distance in ["257", "65536", "-1", "99999999999999999999"] {
      refused = run_command("pack scan - --fringe {distance}")
      expect refused.exit_code == 2 and refused.stdout == "" and refused.stderr.contains("256")
    }

    expect run_command("pack scan sheet --fringe 256 --plant 1,0,1,1 --plant 0,0,1,2")
      == CommandResult {}
    expect run_command("info sheet").stdout
      .contains("\nmarked plant 1,0,1,1\nmarked plant 0,0,1,2\nfringe 256\nzoom")
    expect run_command("verify sheet scan").stdout
      .ends_with("\nfringe: 0 pixels, worst error 0, limit 3\n")
  })
}
