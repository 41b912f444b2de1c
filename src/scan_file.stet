// Reads the readings in a scan's file. They're never scaled, not even by a PGM's maximum value.
import ./grid { Extent, Grid }
import ./pgm_header { header_of }

pub type Problem =
  | not_pgm
  | bad_header
  | bad_reading(Size)
  | wrong_amount(views: Extent, detectors: Extent)
  | partial_view(detectors: Extent)

Problem is Shown {
  fn text(self) -> LogLine {
    match self {
      :not_pgm => "it isn't a PGM file. If it has no header, give its width with --raw"
      :bad_header => "its header needs a width, a height and a maximum from 1 to 65535"
      :bad_reading(index) => "reading {index + 1} isn't a whole number from 0 to 65535"
      :wrong_amount(views, detectors) => {
        "it doesn't hold the {views} views of {detectors} readings that its header gives"
      }
      :partial_view(detectors) => "it doesn't hold a whole number of views of {detectors} readings"
    }
  }
}

pub table Encoding | size: Extent {
  byte             | 1
  big_endian       | 2
  little_endian    | 2
}

// The integer that's stored at this position, counted in readings.
spec fn stored(bytes: [u8], encoding: Encoding, index: Int) -> Int {
  match encoding {
    :byte => Int(bytes[index])
    :big_endian => 256 * Int(bytes[2 * index]) + Int(bytes[2 * index + 1])
    :little_endian => Int(bytes[2 * index]) + 256 * Int(bytes[2 * index + 1])
  }
}

// Whether the scan is these bytes, view after view, with none left over.
spec fn holds(scan: Grid, bytes: [u8], encoding: Encoding) -> Bool {
  scan.rows.size * scan.width * encoding.size == bytes.size and every view in 0..scan.rows.size {
    every detector in 0..scan.width {
      scan.rows[view][detector] == stored(bytes, encoding, view * scan.width + detector)
    }
  }
}

// Whether the scan is these numbers, view after view, with none left over.
spec fn spells(scan: Grid, words: [List<u8>]) -> Bool {
  scan.rows.size * scan.width == words.size and every view in 0..scan.rows.size {
    every detector in 0..scan.width {
      words[view * scan.width + detector].parse_digits(10) == some(Int(scan.rows[view][detector]))
    }
  }
}

// Returns none unless the bytes are one or more whole views.
fn unpack(bytes: [u8], encoding: Encoding, detectors: Extent) -> Grid? {
  claim (result is not none) == (bytes.size > 0 and bytes.size % (detectors * encoding.size) == 0)
  claim if result is some(scan) { scan.width == detectors and holds(scan, bytes, encoding) }

  view_size = detectors * encoding.size
  if bytes.is_empty() or bytes.size % view_size != 0 { return none }
  Grid.new(detectors, List.filled_by(bytes.size / view_size, view => {
    List.filled_by(detectors, detector => load(bytes, encoding, view * detectors + detector))
  }))
}

fn load(bytes: [u8], encoding: Encoding, index: Size) -> u16 {
  match encoding {
    :byte => bytes[index]
    :big_endian => bytes.load_be16(2 * index)
    :little_endian => bytes.load_le16(2 * index)
  }
}

// Reads 16-bit little-endian readings that have no header.
pub fn read_raw(bytes: [u8], detectors: Extent) -> Grid {
  claim succeeds == (bytes.size > 0 and bytes.size % (2 * detectors) == 0)
  claim if succeeds {
    result.width == detectors and holds(result, bytes, :little_endian)
  }

  unpack(bytes, :little_endian, detectors) else fail Problem.partial_view(detectors)
}

// Reads a PGM, either binary (P5) or plain (P2).
pub fn read_pgm(bytes: [u8]) -> Grid {
  // Either kind has the shape that its header gives.
  claim if succeeds {
    header_of(bytes) is some(header)
      and result.width == header.detectors
      and result.rows.size == header.views
  }

  // A binary one is accepted exactly when the rest of the file is that many readings, of the size
  // that its maximum calls for, and those are the readings that it gives.
  claim if bytes.starts_with("P5") and header_of(bytes) is some(header) {
    (encoding, size) = if header.maximum <= 255 {
      (Encoding.byte, 1)
    } else {
      (Encoding.big_endian, 2)
    }

    succeeds == (header.body.size == header.views * header.detectors * size)
      and if succeeds { holds(result, header.body, encoding) }
  }

  // A plain one's readings are the words after its header.
  claim if succeeds and bytes.starts_with("P2") and header_of(bytes) is some(header) {
    spells(result, header.body.word_list())
  }

  is_plain = bytes.starts_with("P2")
  if not (is_plain or bytes.starts_with("P5")) { fail Problem.not_pgm }

  var at: Size = 2
  detectors = header_number(bytes, edit at)
  views = header_number(bytes, edit at)
  maximum = header_number(bytes, edit at)
  if maximum > 65535 or not (bytes.get(at) is some(gap) and blank.has(gap)) {
    fail Problem.bad_header
  }

  body = bytes[at + 1..]
  found = if is_plain {
    parse_plain(body, detectors)
  } else {
    unpack(body, if maximum < 256 { :byte } else { :big_endian }, detectors)
  }

  // Spare bytes are refused too, since they may have shifted every reading.
  scan = found else fail Problem.wrong_amount(views, detectors)
  if scan.height() != views { fail Problem.wrong_amount(views, detectors) }
  scan
}

const blank = ascii_set(" \t\r\n\x0b\x0c")
const digits = ascii_set("0123456789")
const line_ends = ascii_set("\r\n")

// Skips blanks and comments, and reads the number that follows them.
fn header_number(bytes: [u8], edit at: Size) -> Extent {
  require at <= bytes.size

  claim if pgm_header.field_after(bytes, old at) is some(field) {
    succeeds and result == field.number and at == field.end
  } else {
    fails
  }

  proof skips_agree(bytes, at)
  at = bytes.skip(at, blank)
  while bytes.get(at) == some('#') {
    invariant at <= bytes.size and at == bytes.skip(at, blank)
    invariant pgm_header.field_start(bytes, at, false)
      == pgm_header.field_start(bytes, old at, false)

    line_end = at + bytes[at..].find_in_or_end(line_ends)
    proof comment_is_skipped(bytes, at + 1, line_end)
    proof skips_agree(bytes, line_end)
    at = bytes.skip(line_end, blank)
  }

  proof skips_agree(bytes, at)
  start = at
  at = bytes.skip(at, digits)
  number = bytes[start..at].parse_digits(10) else fail Problem.bad_header
  Extent.of(number) else fail Problem.bad_header
}

proof fn skips_agree(bytes: [u8], at: Int) {
  require 0 <= at <= bytes.size
  decreases bytes.size - at

  claim pgm_header.field_start(bytes, at, false)
    == pgm_header.field_start(bytes, bytes.skip(at, blank), false)
  claim pgm_header.digits_end(bytes, at) == bytes.skip(at, digits)

  if at < bytes.size { skips_agree(bytes, at + 1) }
}

proof fn comment_is_skipped(bytes: [u8], at: Int, end: Int) {
  require 0 <= at <= end <= bytes.size, end == bytes.size or line_ends.has(bytes[end])
  require every inside in at..end { not line_ends.has(bytes[inside]) }
  decreases end - at

  claim pgm_header.field_start(bytes, at, true) == pgm_header.field_start(bytes, end, false)

  if at < end { comment_is_skipped(bytes, at + 1, end) }
}

// Returns none unless the numbers make one or more whole views.
fn parse_plain(body: [u8], detectors: Extent) -> Grid? {
  spec words = body.word_list()

  claim if succeeds and result is some(scan) { scan.width == detectors and spells(scan, words) }

  var readings = List<u16>()
  for word in body.words() {
    invariant readings.size <= words.size and _rest.remaining() == words[readings.size..]
    invariant every at, reading in readings { words[at].parse_digits(10) == some(Int(reading)) }

    number = word.parse_digits(10) else fail Problem.bad_reading(readings.size)
    readings.push(u16.of(number) else fail Problem.bad_reading(readings.size))
  }

  if readings.is_empty() or readings.size % detectors != 0 { return none }
  Grid.new(detectors, List.filled_by(readings.size / detectors, view => {
    List.filled_by(detectors, detector => readings[view * detectors + detector])
  }))
}
