fn pgm(header: Str, body: [u8]) -> List<u8> { concat([header.bytes, body]) }

test "a 16-bit PGM is big-endian, with one row for each view" {
  scan = read_pgm(pgm("P5\n2 3\n65535\n", [0, 1, 1, 0, 255, 255, 0, 0, 18, 52, 0, 10]))
  expect scan.width == 2 and scan.rows == [[1, 256], [65535, 0], [0x1234, 10]]
}

test "readings aren't scaled or cut off by the maximum" {
  expect read_pgm(pgm("P5 2 1 100 ", [50, 200])).rows == [[50, 200]]
  expect read_pgm(pgm("P5 1 1 256 ", [1, 44])).rows == [[300]]
}

test "readings that look like blanks or comments are kept" {
  expect read_pgm(pgm("P5 3 1 255\n", ['\n', '#', ' '])).rows == [[10, 35, 32]]
}

test "a plain PGM may have comments in its header, and any line breaks" {
  scan = read_pgm("P2\r\n# scanner 4\r\n#\n3 # wide\n2\n4095\r\n1 2\n3 4 5 4095\n")
  expect scan.rows == [[1, 2, 3], [4, 5, 4095]]
}

test "a raw file is little-endian" {
  expect read_raw([1, 0, 0, 1, 52, 18, 255, 255], 2).rows == [[1, 256], [0x1234, 65535]]
}

test "each format gives back the readings that were written" (views: List<[u16; 3]>) {
  if views.is_empty() { return }
  var binary = pgm("P5 3 {views.size} 65535\n", []), raw = List<u8>()
  var plain = "P2 3 {views.size} 65535\n"
  for view in views {
    for reading in view {
      binary.put_be16(reading)
      raw.put_le16(reading)
      plain.add("{reading} ")
    }
  }

  expected = views.map(view => copy view[..])
  expect read_pgm(binary).rows == expected
  expect read_pgm(plain).rows == expected
  expect read_raw(raw, 3).rows == expected
}

test "a file that isn't a PGM is refused" {
  expect read_pgm(each("", "P", "P6 1 1 255 abc", "hello")) fails :not_pgm
}

test "a header that's cut short or out of range is refused" {
  header = each(
    "P5",
    "P5 # nothing",
    "P5 1 1 255",
    "P5 0 1 255 ",
    "P5 1 -1 255 a",
    "P5 1 1 0 a",
    "P5 1 1 65536 aa",
    "P5 1 1 255xa",
    "P5 99999999999999999999 1 255 a",
  )
  expect read_pgm(header) fails :bad_header
}

test "too few or too many readings are refused" {
  file = each(
    "P5 2 2 255 ",
    "P5 2 2 255 ab",
    "P5 2 2 255 abc",
    "P5 2 2 255\r\nabcd",
    "P5 2 2 256 abcd",
    "P2 2 2 255 1 2 3",
    "P2 2 2 255 1 2 3 4 5 6",
  )
  expect read_pgm(file) fails :wrong_amount(2, 2)
  expect read_raw(each("", "abc", "abcdef"), 2) fails :partial_view(2)
}

test "a huge size in the header reserves no memory" {
  expect read_pgm("P5 9000000000000 9000000000000 255 a") fails :wrong_amount(_, _)
}

test "a plain reading has to fit in 16 bits" {
  expect read_pgm("P2 2 1 9 1 {each("65536", "-1", "1.5", "x")}") fails :bad_reading(1)
}
