import io
import system { FakeDisk }
import ./plain { Picture }

with Fs, Disk, FileInfo, FileControl = FakeDisk.new()

fn learned(picture: Picture) -> Color {
  io.save("scan", picture.ppm())
  learn_paper(Scan.open("scan"))
}

test "the paper is learned though a plant fills the middle and one whole margin" {
  expect learned(Picture.drawn(70, 150, (x, y, channel) => {
    if x < 67 and 3 <= y < 147 { 60 } else { 230 - 10 * channel }
  })) == [230, 220, 210]
}

test "a scan that's all margin has a paper color too" {
  expect learned(Picture { width: 1, height: 1, rgb: [1, 2, 3] }) == [1, 2, 3]
  expect learned(Picture { width: 2, height: 1, rgb: [0, 0, 0, 255, 255, 255] }) == [255; 3]
}

test "the margins cover each pixel near an edge once, and no other" {
  all = margins(Extent { width: 40, height: 33 })
  for y in 0..33 {
    for x in 0..40 {
      expect all.count(margin => margin.has(x, y)) == Int(not (2 <= x < 38 and 2 <= y < 31))
    }
  }
}
