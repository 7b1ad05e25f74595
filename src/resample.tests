import ./plain { Picture }
import ./samples
import ./tile { TileSide, plane_size }

test "halving rounds to the nearest, and pairs an odd column with itself" {
  rows: List<u8> = [0, 0, 255, 1, 0, 255, 9, 9, 9, 1, 1, 255, 0, 0, 255, 20, 9, 0]
  expect halve(rows, 3) == [1, 0, 255, 15, 9, 5]
}

test "halving matches the plain model" (a: TileSide, b: TileSide, height: TileSide, seed: u32) {
  picture = Picture { width: a + b - 1, height, rgb: samples.noise((a + b - 1) * height * 3, seed) }
  expect halve(picture.rgb, picture.width) == picture.halved().rgb
}

test "enlarging matches the plain model, even where black meets white" {
  is_stark = each(false, true)
  rgb = samples.noise(34 * 34 * 3, 1)
    .map(sample => if is_stark { sample % 2 * 255 } else { sample })
  picture = Picture { width: 34, height: 34, rgb }
  var patch: Patch = [[0; patch_side]; patch_side], plane: Plane = [0; plane_size]
  for at in 0..34 * 34 { patch[at / 34][at % 34] = picture.rgb[3 * at] }

  enlarge(patch, edit plane)
  expected = picture.enlarged(68, 68).cropped(2, 2, 64, 64)
  for at in 0..plane_size { expect plane[at] == expected.rgb[3 * at] }
}
