import system { FakeDisk }
import ./samples { specimen }

with Fs, Disk, FileInfo, FileControl = FakeDisk.new()

// The scan could change back before the second pass, so that pass's own check isn't enough.
test "the fringe is never taken from other pixels than the first pass saw" {
  io.save("scan", specimen(9, 9, 1).ppm())
  scan = Scan.open("scan")
  classifier = Classifier { paper: [230, 220, 195], tolerance: 20, fringe: 1 }
  header = Header.new(scan.raster.extent, classifier, Limits { paper: 9, plant: 3, label: 2 }, [])
  other_checksums: List<List<u32>> = [[0]]
  var writes = 0
  expect write_sheet(scan, scan.file, [scan.raster], other_checksums, header, _ => {
    writes += 1
  }) fails io.Error { reason: :changed, .. }

  expect writes == 0
}
