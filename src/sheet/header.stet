// A sheet's header, and its bytes in each version of the format.
part of sheet

const magic = "HERBPYR"
const common_fields_size = 27  // Every version has these, up to the count of labels.
const plants_and_fringe_size = 8
const area_size = 16

table Version | number: u8 | has_stamp: Bool | has_plants_and_fringe: Bool {
  v1          | 1          | false           | false
  v2          | 2          | true            | false
  v4          | 4          | true            | true
}

// Where the marked areas start.
fn Version.areas_start(self) -> Size {
  common_fields_size + if @has_plants_and_fringe { plants_and_fringe_size } else { 0 }
}

fn Version.stamp_size(self) -> Size {
  if @has_stamp { 4 } else { 0 }
}

pub data Header { extent: Extent, classifier: Classifier, limits: Limits, stamp: u32? }
  where stamp is not none or not has_plants_or_fringe(classifier)

fn has_plants_or_fringe(classifier: Classifier) -> Bool {
  classifier.plants.size > 0 or classifier.fringe > 0
}

// The stamp is a hash of the settings and the scan, so packing them again gives the same sheet.
pub fn Header.new(
  extent: Extent,
  classifier: Classifier,
  limits: Limits,
  scan_checksums: [u32],
) -> Header {
  // The stamp can't be part of its own hash, so the header is hashed as version 1, which has none.
  // That has no room for plant areas or a fringe, so a header with those gets a stamp of 0 instead.
  // Doing either another way would change the bytes that a scan packs to.
  placeholder: u32? = if has_plants_or_fringe(classifier) { 0 } else { none }
  unstamped = Header { extent, classifier, limits, stamp: placeholder }
  var bytes = encode_header(unstamped)
  for sum in scan_checksums { bytes.put_le32(sum) }
  Header { ..unstamped, stamp: sha256.sha256(bytes).load_le32(0) }
}

fn Header.version(self) -> Version {
  if @stamp is none { :v1 } else if has_plants_or_fringe(@classifier) { :v4 } else { :v2 }
}

// Whether a file begins as every sheet does, whatever the rest of it is like.
pub fn has_magic(path: Path) -> Bool {
  // This avoids `read_exact`, which the claims on extracting keep for the sheet that's being read.
  var start = List<u8>()
  io.open(path).read_more(0, edit start) and start.starts_with(magic)
}

fn encode_header(header: Header) -> List<u8> {
  claim result.size >= checksum_size and spells(result[..result.size - checksum_size], header)
  claim is_sealed_at(result, 0, none)

  Header { extent, classifier, limits, .. } = header
  var bytes = copy magic.bytes
  bytes.push(header.version().number)
  for side in [extent.width, extent.height] { bytes.put_le32(u32(side)) }
  bytes.extend(classifier.paper)
  bytes.extend([classifier.tolerance, limits.paper, limits.plant, limits.label])
  bytes.put_le32(u32(classifier.labels.size))
  if header.version().has_plants_and_fringe {
    bytes.put_le32(u32(classifier.plants.size))
    bytes.put_le32(u32(classifier.fringe))
  }

  bytes.extend(encode_areas(classifier.labels))
  bytes.extend(encode_areas(classifier.plants))
  if header.stamp is some(stamp) { bytes.put_le32(stamp) }
  bytes.put_le32(checksum(bytes, 0, none))
  bytes
}

fn encode_areas(areas: [Rect]) -> List<u8> {
  claim result.size == areas.size * area_size and spells_areas(result, areas)

  var bytes = List<u8>()
  for done, area in areas {
    invariant bytes.size == done * area_size

    for number in [Int(area.x), area.y, area.width, area.height] { bytes.put_le32(u32(number)) }
  }

  bytes
}

// The fields before the marked areas, which say how long the whole header is.
data Front {
  version: Version,
  width: u32,
  height: u32,
  paper: Color,
  tolerance: u8,
  limits: Limits,
  label_count: u32,
  plant_count: u32 = 0,
  fringe: Fringe = 0,
}

fn Front.header_size(self) -> Size {
  areas_size = (Int(@label_count) + @plant_count) * area_size
  @version.areas_start() + areas_size + @version.stamp_size() + checksum_size
}

// Returns a file's header, and how many bytes that takes.
fn read_header(file: io.File, file_size: Size) -> (Header, Size) {
  var start = file.read_exact(0, min(file_size, common_fields_size)) else fail Problem.damaged
  var front = decode_common_fields(start)
  if front.version.has_plants_and_fringe {
    more = file.read_exact(common_fields_size, plants_and_fringe_size) else fail Problem.damaged
    (front.plant_count, front.fringe) = decode_plants_and_fringe(more)
    start.extend(more)
  }

  size = front.header_size()
  if size > file_size { fail Problem.damaged }
  bytes = file.read_exact(0, size) else fail Problem.damaged

  // The checksum has to cover the same bytes that the front was decoded from.
  if not bytes.starts_with(start) { fail file.error(:changed) }
  (decode_header(front, checked(bytes, 0, none)), size)
}

// The caps are judged as the front is decoded, so that no more is read of a sheet that's past one.
// That's before the checksum, so damage can trip them too.
fn decode_common_fields(bytes: [u8]) -> Front {
  if not bytes.starts_with(magic) { fail Problem.not_a_sheet }
  var input = cursor.new(bytes[magic.size..])
  number = input.u8()
  version =
    Version.all.first_where(known => known.number == number) else fail Problem.unknown_version

  width = input.le32()
  if width > geometry.max_width { fail Problem.too_wide }
  height = input.le32()
  paper = [input.u8(), input.u8(), input.u8()]
  tolerance = input.u8()
  limits = Limits { paper: input.u8(), plant: input.u8(), label: input.u8() }
  label_count = input.le32()
  if label_count > classes.max_labels { fail Problem.too_many_labels }
  Front { version, width, height, paper, tolerance, limits, label_count }
}

fn decode_plants_and_fringe(bytes: [u8]) -> (u32, Fringe) {
  var input = cursor.new(bytes)
  plant_count = input.le32()
  if plant_count > classes.max_plants { fail Problem.too_many_plants }
  fringe = Fringe.of(input.le32()) else fail Problem.fringe_too_wide
  (plant_count, fringe)
}

// Decodes the rest of the header whose bytes begin with this front.
fn decode_header(front: Front, bytes: [u8]) -> Header {
  proved require spells_front(bytes, front) and bytes.size == front.header_size() - checksum_size
  proved require front.label_count <= classes.max_labels and front.plant_count <= classes.max_plants
  claim if succeeds { spells(bytes, result) }
  claim every header: Header {
    if spells(bytes, header) { succeeds and result == header }
  }

  Front { version, paper, tolerance, limits, fringe, .. } = front
  extent = Extent { width: to_side(front.width), height: to_side(front.height) }
  var input = cursor.new(bytes[version.areas_start()..])
  labels = decode_areas(input.bytes(Int(front.label_count) * area_size))
  plants = decode_areas(input.bytes(Int(front.plant_count) * area_size))
  classifier = Classifier { paper, tolerance, labels, plants, fringe }
  if version.has_plants_and_fringe and not has_plants_or_fringe(classifier) { fail Problem.damaged }

  stamp: u32? = if version.has_stamp { input.le32() } else { none }
  Header { extent, classifier, limits, stamp }
}

fn decode_areas(bytes: [u8]) -> List<Rect> {
  claim if succeeds {
    result.size == bytes.size / area_size and spells_areas(bytes, result)
  }

  claim every spelled: List<Rect> {
    if spells_areas(bytes, spelled) { succeeds and result == spelled }
  }

  var input = cursor.new(bytes), areas = List<Rect>()
  for done in 0..bytes.size / area_size {
    invariant areas.size == done and input.rest == bytes[done * area_size..]

    x = Coordinate.of(input.le32()) else fail Problem.damaged
    y = Coordinate.of(input.le32()) else fail Problem.damaged
    areas.push(Rect { x, y, width: to_side(input.le32()), height: to_side(input.le32()) })
  }

  areas
}

fn to_side(number: u32) -> Side { Side.of(number) else fail Problem.damaged }
