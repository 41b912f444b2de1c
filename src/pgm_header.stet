// Says, for claims, what a PGM's header means. It shares nothing with the code that reads one.

pub spec data Header { detectors: Int, views: Int, maximum: Int, body: List<u8> }

// After two letters come the width, the height and the maximum, and then just one blank.
pub spec fn header_of(bytes: [u8]) -> Header? {
  if not (bytes.starts_with("P2") or bytes.starts_with("P5")) { return none }
  width = try field_after(bytes, 2)
  height = try field_after(bytes, width.end)
  maximum = try field_after(bytes, height.end)
  if maximum.number > 65535 or not is_blank(try bytes.get(maximum.end)) { return none }
  Header {
    detectors: width.number,
    views: height.number,
    maximum: maximum.number,
    body: bytes[maximum.end + 1..],
  }
}

pub spec data Field { number: Int, end: Int }

// A field is a run of digits that spells a number from 1 to the largest size.
pub spec fn field_after(bytes: [u8], at: Int) -> Field? {
  if not (0 <= at <= bytes.size) { return none }
  start = field_start(bytes, at, false)
  end = digits_end(bytes, start)
  number = try bytes[start..end].parse_digits(10)
  if 1 <= number <= Size.largest() { Field { number, end } } else { none }
}

// Passes over blanks, and comments, which run from a # to the end of its line.
pub spec fn field_start(bytes: [u8], at: Int, is_in_comment: Bool) -> Int {
  require 0 <= at <= bytes.size
  decreases bytes.size - at

  claim at <= result <= bytes.size

  byte = bytes.get(at) else return at
  if is_in_comment {
    return field_start(bytes, at + 1, byte != '\n' and byte != '\r')
  }

  if byte == '#' or is_blank(byte) { field_start(bytes, at + 1, byte == '#') } else { at }
}

pub spec fn digits_end(bytes: [u8], at: Int) -> Int {
  require 0 <= at <= bytes.size
  decreases bytes.size - at

  claim at <= result <= bytes.size

  if at < bytes.size and bytes[at] is '0'..='9' { digits_end(bytes, at + 1) } else { at }
}

spec fn is_blank(byte: u8) -> Bool { byte is ' ' | '\t'..='\r' }
