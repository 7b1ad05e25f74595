// The tests in this folder run the real main on a simulated machine. These helpers are for all of
// them.
import io
import server/scenarios { CommandResult, read_file_bytes, run_command, write_file }
import /src/main
import /src/plain { Picture }

pub type Small = Int where 1 <= it <= 150

// Something that `pack --force` may replace.
pub const old_sheet = "HERBPYR old"

// A picture in which . is paper, # is leaf and * is ink. - is a hair that's 11 darker than the
// paper, and , is one that's only 6 darker.
pub fn sketched(rows: [Str]) -> Picture {
  Picture.drawn(rows[0].size, rows.size, (x, y, channel) => {
    color = match rows[y][x] {
      '#' => [80, 70, 40]
      '-' => [115, 109, 99]
      ',' => [120, 114, 104]
      '*' => [40, 40, 80]
      else => [126, 120, 110]
    }

    color[channel]
  })
}

// Plain paper with a speck in each tile. Moving them seldom changes a tile's size, so two such
// sheets have their parts at the same offsets.
pub fn specks(width: Int, height: Int, left: Int) -> Picture {
  Picture.drawn(width, height, (x, y, channel) => {
    [230, 220, 195][channel] - if (x % 64, y % 64) == (left, 0) { 30 } else { 0 }
  })
}

pub fn with_scan(picture: Picture, scene: fn()) {
  scenarios.run(main.main, autostart: false, () => {
    write_file("scan", picture.ppm())
    scene()
  })
}

pub fn contents_of(name: Str) -> List<u8> { read_file_bytes(name) else panic("{name} is missing") }

// The names of all the machine's files, including hidden and temporary ones.
pub fn all_files() -> List<Text> {
  // The fake disk lists an unnamed file that was dropped until the next file is opened.
  scenarios.main_host().run_function(() => { _ = io.open("scan") })
  scenarios.main_host().edit_disk(disk => disk.files.keys().sorted())
}

pub fn packed(picture: Picture, options: Str = "") -> List<u8> {
  write_file("scan", picture.ppm())
  expect run_command("pack scan sheet --force {options}") == CommandResult {}
  contents_of("sheet")
}

pub fn extracted(options: Str, width: Int, height: Int) -> Picture {
  expect run_command("extract sheet out --force {options}") == CommandResult {}
  ppm = contents_of("out")
  rgb = ppm.strip_prefix("P6\n{width} {height}\n255\n") else panic("the header is wrong")
  expect rgb.size == width * height * 3
  Picture { width, height, rgb }
}

pub fn refusal(exit_code: Int, message: Str) -> CommandResult {
  CommandResult { exit_code, stderr: "herbarium: {message}\n" }
}

pub fn needs_force(output: Str) -> CommandResult {
  refusal(2, "\"{output}\" already exists; use --force to replace it")
}

pub fn not_a_sheet(output: Str) -> CommandResult {
  refusal(2, "\"{output}\" isn't a packed sheet, and --force won't replace it")
}

pub fn too_dark(color: Str) -> CommandResult {
  refusal(2, "the margins are {color}, too dark to be paper; give its color with --paper-color")
}
