// A sheet's header, and its bytes in each version of the format.
part of sheet

const magic = "HERBPYR"
const fixed_header_size = 27
const area_size = 16

type Version = u8 where it is 1 | 2 | 4

pub data Header { extent: Extent, classifier: Classifier, limits: Limits, stamp: u32? }
  where stamp is not none or not needs_version_4(classifier)

fn needs_version_4(classifier: Classifier) -> Bool {
  classifier.plants.size > 0 or classifier.fringe > 0
}

// The stamp is a hash of the settings and the scan, so packing them again gives the same sheet.
pub fn Header.new(
  extent: Extent,
  classifier: Classifier,
  limits: Limits,
  scan_checksums: [u32],
) -> Header {
  placeholder: u32? = if needs_version_4(classifier) { 0 } else { none }
  unstamped = Header { extent, classifier, limits, stamp: placeholder }
  var bytes = encode_header(unstamped)
  for sum in scan_checksums { bytes.put_le32(sum) }
  Header { ..unstamped, stamp: sha256.sha256(bytes).load_le32(0) }
}

fn Header.version(self) -> Version {
  if @stamp is none { 1 } else if needs_version_4(@classifier) { 4 } else { 2 }
}

// Where the marked areas start.
fn areas_start(version: Version) -> Size {
  if version == 4 { fixed_header_size + 8 } else { fixed_header_size }
}

fn stamp_size(version: Version) -> Size {
  if version == 1 { 0 } else { 4 }
}

// Whether a file begins as every sheet does, whatever the rest of it is like.
pub fn has_magic(path: Path) -> Bool {
  // This avoids `read_exact`, which the claims on extracting keep for the sheet that's being read.
  var start = List<u8>()
  io.open(path).read_more(0, edit start) and start.starts_with(magic)
}

fn encode_header(header: Header) -> List<u8> {
  claim result.size >= checksum_size and spells(result[..result.size - checksum_size], header)
  claim is_sealed_at(result, 0, none)

  Header { extent, classifier, limits, .. } = header
  var bytes = copy magic.bytes
  bytes.push(header.version())
  for side in [extent.width, extent.height] { bytes.put_le32(u32(side)) }
  bytes.extend(classifier.paper)
  bytes.extend([classifier.tolerance, limits.paper, limits.plant, limits.label])
  bytes.put_le32(u32(classifier.labels.size))
  if header.version() == 4 {
    bytes.put_le32(u32(classifier.plants.size))
    bytes.put_le32(u32(classifier.fringe))
  }

  bytes.extend(encode_areas(classifier.labels))
  bytes.extend(encode_areas(classifier.plants))
  if header.stamp is some(stamp) { bytes.put_le32(stamp) }
  bytes.put_le32(checksum(bytes, 0, none))
  bytes
}

fn encode_areas(areas: [Rect]) -> List<u8> {
  claim result.size == areas.size * area_size and spells_areas(result, areas)

  var bytes = List<u8>()
  for done, area in areas {
    invariant bytes.size == done * area_size

    for number in [Int(area.x), area.y, area.width, area.height] { bytes.put_le32(u32(number)) }
  }

  bytes
}

fn decode_header(bytes: [u8], version: Version) -> Header {
  spec area_count = number_at(bytes, 23) + if version == 4 { number_at(bytes, 27) } else { 0 }
  spec is_framed = bytes.starts_with(magic)
    and bytes.get(magic.size) == version
    and bytes.size == areas_start(version) + area_count * area_size + stamp_size(version)
  claim if succeeds and is_framed { spells(bytes, result) }
  claim every header: Header {
    if spells(bytes, header) and header.version() == version { succeeds and result == header }
  }

  var input = cursor.new(bytes[magic.size + 1..])
  extent = Extent { width: to_side(input.le32()), height: to_side(input.le32()) }
  paper = [input.u8(), input.u8(), input.u8()]
  tolerance = input.u8()
  limits = Limits { paper: input.u8(), plant: input.u8(), label: input.u8() }
  label_count = Int(input.le32())
  plant_count = if version == 4 { Int(input.le32()) } else { 0 }
  fringe = Fringe.of(if version == 4 { input.le32() } else { 0 }) else fail Problem.damaged
  labels = decode_areas(input.bytes(label_count * area_size))
  plants = decode_areas(input.bytes(plant_count * area_size))
  classifier = Classifier { paper, tolerance, labels, plants, fringe }
  if version == 4 and not needs_version_4(classifier) { fail Problem.damaged }

  stamp: u32? = if version == 1 { none } else { input.le32() }
  Header { extent, classifier, limits, stamp }
}

fn decode_areas(bytes: [u8]) -> List<Rect> {
  claim if succeeds {
    result.size == bytes.size / area_size and spells_areas(bytes, result)
  }

  claim every spelled: List<Rect> {
    if spells_areas(bytes, spelled) { succeeds and result == spelled }
  }

  var input = cursor.new(bytes), areas = List<Rect>()
  for done in 0..bytes.size / area_size {
    invariant areas.size == done and input.rest == bytes[done * area_size..]

    x = Coordinate.of(input.le32()) else fail Problem.damaged
    y = Coordinate.of(input.le32()) else fail Problem.damaged
    areas.push(Rect { x, y, width: to_side(input.le32()), height: to_side(input.le32()) })
  }

  areas
}

fn to_side(number: u32) -> Side { Side.of(number) else fail Problem.damaged }
