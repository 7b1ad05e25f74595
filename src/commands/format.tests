// Sheets keep their bytes, and old ones are still read.
import codec
import sha256
import server/scenarios { CommandResult, run_command, write_file }
import /src/samples { specimen }
import ./helpers { contents_of, extracted, packed, specks, with_scan }

// If this fails, check that old sheets still decode as they did, or give the format a new version.
test "a specimen packs to the same bytes as it always has" with scenarios {
  no_fringe = each("", "--fringe 0")
  with_scan(specimen(600, 70, 7), () => {
    expect run_command("pack scan sheet --label 1,2,3,4 {no_fringe}") == CommandResult {}
    expect (contents_of("sheet").size, codec.hex(sha256.sha256(contents_of("sheet"))[..8]))
      == (30_078, "d89074a1475c4a78")
  })
}

test "a specimen with a fringe and a plant area packs to the same bytes as it always has"
    with scenarios {
  with_scan(specimen(600, 70, 7), () => {
    bytes = packed(specimen(600, 70, 7), "--label 1,2,3,4 --plant 500,6,7,8 --fringe 9")
    expect (bytes.size, codec.hex(sha256.sha256(bytes)[..8])) == (30_102, "4de76f2cafd019d0")
  })
}

test "a sheet in version 1 of the format is still read" with scenarios {
  hex = """
    48455242505952014600000002000000e6dcc3140c00020100000000000000000000000100000001000000cea1ca502c
    4f1d60042302a20a1e0f76087633062b60ff04b8993b28fbd8e707789c2d762d6bf0b46db656fd3fc03f40d5abaaaa42
    08c8cb165160ff04b8993b28fbd8e707789c2d762d6bf0b46db656fd3fc03f40d5abaaaa4208d219c9d4400000000000
    00000725000325003d45d73f2f000000000000000511009548fcf8
    """
  picture = specks(70, 2, 2)
  with_scan(picture, () => {
    write_file("sheet", codec.from_hex(hex.replace("\n", "")) else panic("that isn't hex"))
    expect extracted("", 70, 2) == picture
  })
}
