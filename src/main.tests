// These tests run the real main on a simulated machine.
import server/scenarios {
  CommandResult, check_all_or_nothing, read_file_bytes, run_command, write_file,
}
import ./plain { Picture }
import ./samples { specimen }

fn with_scan(picture: Picture, scene: fn()) {
  scenarios.run(main, autostart: false, () => {
    write_file("scan", picture.ppm())
    scene()
  })
}

fn contents_of(name: Str) -> List<u8> { read_file_bytes(name) else panic("{name} is missing") }

fn refusal(exit_code: Int, message: Str) -> CommandResult {
  CommandResult { exit_code, stderr: "herbarium: {message}\n" }
}

test "blank paper packs to no more than a header and an index" with scenarios {
  with_scan(Picture.drawn(130, 70, (x, y, _) => 200 + (x * y) % 9), () => {
    expect run_command("pack scan sheet") == CommandResult {}
    expect contents_of("sheet").size == 31 + 2 * 21 + 18 + 15
  })
}

test "a pack that's refused leaves the scan alone, and writes nothing" with scenarios {
  picture = specimen(20, 10, 1)
  with_scan(picture, () => {
    write_file("short", picture.ppm()[..100])
    expect run_command("pack short sheet") == refusal(1, "the scan is cut short")
    expect run_command("pack lost sheet") == refusal(1, "\"lost\": no such file or folder")
    expect run_command("pack scan ./scan") == refusal(2, "the output would overwrite the input")
    expect run_command("pack scan sheet --label 15,0,6,1")
      == refusal(2, "--label 15,0,6,1 doesn't fit in 20 x 10 pixels")
    expect run_command("pack scan sheet --plant-limit 256").exit_code == 2
    expect contents_of("scan") == picture.ppm() and read_file_bytes("sheet") is none
  })
}

test "whatever fails, the sheet is the old one or the new one" with scenarios {
  with_scan(specimen(66, 2, 1), () => {
    write_file("sheet", "old")
    check_all_or_nothing("pack scan sheet")
  })
}
