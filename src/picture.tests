fn whole(rows: List<List<u16>>, width: Extent, height: Extent) -> Picture {
  Picture.new(
    Grid.new(rows[0].size, rows),
    Stretch { start: 0, end: rows.size },
    Stretch { start: 0, end: rows[0].size },
    Contrast.full(),
    width,
    height,
  )
}

fn Picture.shades(self) -> List<List<u8>> { @pixels.map(line => line.map(pixel => pixel.shade)) }

const out_of_sight: (Size, Size) = (99, 99)

test "a cell shows one pixel above another" {
  runs = whole([[65535], [0]], 1, 1).to_frame(out_of_sight, :cyan, :grays).runs()
  expect runs[0][0].text == "▀"
  expect runs[0][0].style == Style { color: :rgb(255, 255, 255), background: :rgb(0, 0, 0) }
}

test "a pixel shows the mean of the readings that it covers" {
  expect whole([[0, 514, 65535, 65535], [257, 771, 0, 0]], 2, 1).shades() == [[1, 255], [2, 0]]
}

test "a small grid is magnified, with the cursor in the middle of its reading" {
  frame = whole([[65535, 32768], [13000, 65535]], 6, 2).to_frame((1, 0), :cyan, :characters)
  expect frame.text().lines() == ["@@@===", ".+.@@@"]
}

test "only the part that's asked for is shown" {
  grid = Grid.new(3, [[0, 0, 0], [0, 65535, 257], [0, 0, 0]])
  picture = Picture.new(
    grid,
    Stretch { start: 1, end: 2 },
    Stretch { start: 1, end: 3 },
    Contrast.full(),
    2,
    1,
  )
  expect picture.shades() == [[255, 1], [255, 1]]
  expect [Size(0), 1, 2, 3].map(column => picture.cell_column(column)) == [none, 0, 1, none]
}

test "lighting a reading lights all of its pixels, and no others" {
  var picture = whole([[65535, 65535], [65535, 65535]], 4, 2)
  picture.light(1, 0, :track)
  picture.light(0, 2, :ray)  // This is out of sight.
  expect picture.to_frame(out_of_sight, :cyan, :characters).text().lines() == ["@@@@", "**@@"]
  expect picture.pixels[2][0].color() == :rgb(255, 205, 40)
}
