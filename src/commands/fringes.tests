// Where --fringe keeps the paper fine, and what `verify` and `info` say of it.
import server/scenarios { CommandResult, run_command, write_file }
import /src/classes
import /src/plain { Mask, Picture }
import /src/samples
import ./helpers { extracted, sketched, with_scan }

fn expect_report(picture: Picture, options: Str, report: Str) {
  with_scan(picture, () => {
    expect run_command("pack scan sheet {options}") == CommandResult {}
    expect run_command("verify sheet scan") == CommandResult { stdout: "{report}\n" }
  })
}

test "solid plant gets a fringe, which passes over ink, and thin plant gets none" with scenarios {
  leaf = sketched([
    "............",
    ".###----....",
    ".###*.......",
    ".###........",
    "........###.",
    "........###.",
    "............",
  ])

  expect_report(
    leaf,
    "--fringe 2 --plant-limit 0",
    """
      paper: 42 pixels, worst error 0, limit 12
      plant: 15 pixels, worst error 0, limit 0
      label: 1 pixel, worst error 0, limit 2
      fringe: 26 pixels, worst error 0, limit 0
      """,
  )
}

test "a fringe crosses strips, and takes the paper's limit if that's stricter" with scenarios {
  tall = sketched(List.filled_by(70, y => if 62 <= y < 65 { "###"[..] } else { "..."[..] }))
  expect_report(
    tall,
    "--fringe 4 --paper-limit 0",
    """
      paper: 177 pixels, worst error 0, limit 0
      plant: 9 pixels, worst error 0, limit 3
      label: 0 pixels, worst error 0, limit 2
      fringe: 24 pixels, worst error 0, limit 0
      """,
  )
}

test "a marked plant area is solid, except where a label or its shape makes it thin"
    with scenarios {
  flower = sketched(["..........", ".**.......", "..........", "..........", ".........."])
  marks = "--plant 8,0,2,5 --label 3,0,2,2 --plant 0,0,4,3"
  expect_report(
    flower,
    "{marks} --fringe 1 --plant-limit 0",
    """
      paper: 22 pixels, worst error 0, limit 12
      plant: 20 pixels, worst error 0, limit 0
      label: 4 pixels, worst error 0, limit 2
      fringe: 4 pixels, worst error 0, limit 0
      """,
  )
}

test "a plant limit of 0 keeps even a faint hair in the fringe exactly" with scenarios {
  leaf = sketched(["........", "###,,,..", "###.....", "###,,,..", "........"])
  with_scan(leaf, () => {
    expect run_command("pack - sheet --fringe 3 --plant-limit 0", leaf.ppm()) == CommandResult {}
    expect extracted("--window 2,1,5,3", 5, 3) == sketched(["#,,,.", "#....", "#,,,."])
  })
}

test "verify fails on a lost hair just if it's in the fringe" with scenarios {
  (hairy, exit_code) = each(("###.-.", 1), ("###..-", 0))
  with_scan(sketched(["###...", "###...", "###..."]), () => {
    expect run_command("pack scan sheet --fringe 2") == CommandResult {}
    write_file("other", sketched(["###...", hairy, "###..."]).ppm())
    expect run_command("verify sheet other").exit_code == exit_code
  })
}

test "a tile is blank until the fringe enters it, from any side and at any zoom" with scenarios {
  // The square is 63 pixels from 127 and from 255, so a fringe of 64 also reaches 256.
  (width, height) = each((400, 3), (3, 400))
  (fringe, plant_tiles) = each((62, "2 1 1 1"), (63, "3 2 1 1"), (64, "4 3 2 1"))
  picture = Picture.drawn(width, height, (x, y, channel) => {
    if 190 <= max(x, y) <= 192 { [80, 100, 50][channel] } else { 200 }
  })

  with_scan(picture, () => {
    expect run_command("pack scan sheet --fringe {fringe}") == CommandResult {}
    table_rows = run_command("info sheet").stdout
    expect table_rows.lines().last_items(4).filter_map(row => row.words().get(4)).join(" ")
      == plant_tiles
  })
}

test "at every zoom, the fringe meets the stricter of the plant's and the paper's limits" (
  corner: (u16, u16),
  fringe: classes.Fringe,
  shape: u8,
  is_plant_stricter: Bool,
) with scenarios {
  // The grain is all paper, so only the marked square is plant.
  (width, height) = [(140, 70), (600, 5), (5, 600)][shape % 3]
  (left, top) = (Int(corner.0) % (width - 2), Int(corner.1) % (height - 2))
  grain = samples.noise(width * height * 3, 9).map(sample => 200 + sample % 16)
  exact = if is_plant_stricter { "--plant-limit 0" } else { "--paper-limit 0 --plant-limit 9" }
  with_scan(Picture { width, height, rgb: grain }, () => {
    expect run_command("pack scan sheet {exact} --plant {left},{top},3,3 --fringe {fringe}")
      == CommandResult {}
    expect run_command("verify sheet scan").exit_code == 0

    var picture = Picture { width, height, rgb: grain }
    var plant = Mask.drawn(width, height, (x, y) => left <= x < left + 3 and top <= y < top + 3)
    var near = Mask.drawn(width, height, (x, y) => {
      max((x - left - 1).abs(), (y - top - 1).abs()) <= fringe + 1
    })

    for zoom in 0..=(if width == 140 { 2 } else { 4 }) {
      for at, sample in extracted("-z {zoom}", picture.width, picture.height).rgb {
        if near.flags[at / 3] and not plant.flags[at / 3] { expect sample == picture.rgb[at] }
      }

      (picture, plant, near) = (picture.halved(), plant.halved(), near.halved())
    }
  })
}
