// Draws part of a grid in a box of terminal cells. Each cell is two pixels, one above the other.
import extra/tui { Color, Frame, Style }
import ./contrast { Contrast }
import ./grid { Extent, Grid }
import ./stretch { Stretch, are_in_order }

// A terminal that has no grays gets characters that are more or less dense.
pub type Ink = grays | characters

const by_density = [" ", ".", ":", "-", "=", "o", "x", "%", "#", "@"]

// A line that's lit on top of the picture. A tint keeps the shades under it apart.
pub table Highlight | darkest: [u8; 3] | brightest: [u8; 3] | character: Str {
  track             | [190, 90, 0]     | [255, 205, 40]     | "*"
  ray               | [0, 70, 100]     | [150, 235, 255]    | "~"
}

data Pixel { shade: u8, highlight: Highlight? = none }

pub type Picture {
  // The rows and the columns of the grid that each pixel covers.
  pub readonly rows: List<Stretch>,
  pub readonly columns: List<Stretch>,
  pixels: List<List<Pixel>>,
}
  claim are_in_order(@rows) and are_in_order(@columns)
  claim @pixels.size == @rows.size and every line in @pixels { line.size == @columns.size }

pub spec fn Picture.highlight_at(self, y: Int, x: Int) -> Highlight? {
  if 0 <= y < @pixels.size and 0 <= x < @pixels[y].size { @pixels[y][x].highlight } else { none }
}

// A pixel that covers several readings shows their mean.
pub fn Picture.new(
  grid: Grid,
  shown_rows: Stretch,
  shown_columns: Stretch,
  contrast: Contrast,
  width: Extent,
  height: Extent,
) -> Picture {
  claim result.rows == shown_rows.parts(2 * height) and result.columns == shown_columns.parts(width)
  claim every y in 0..result.rows.size {
    every x in 0..width { result.highlight_at(y, x) is none }
  }

  rows = shown_rows.parts(2 * height)
  columns = shown_columns.parts(width)
  pixels = rows.map(band => columns.map(strip => {
    Pixel { shade: contrast.shade(mean(grid, band, strip)) }
  }))

  Picture { rows, columns, pixels }
}

fn mean(grid: Grid, rows: Stretch, columns: Stretch) -> u16 {
  var total = 0
  for row in grid.rows[rows.start..rows.end] {
    total += row[columns.start..columns.end].sum(reading => Int(reading))
  }

  u16(total / (rows.size() * columns.size()))
}

// Lights every pixel that covers this place in the grid.
pub fn Picture.light(edit self, row: Size, column: Size, highlight: Highlight) {
  claim @rows == old @rows and @columns == old @columns
  claim every y, band in @rows {
    every x, strip in @columns {
      @highlight_at(y, x)
        == if band.has(row) and strip.has(column) {
          some(highlight)
        } else {
          (old self).highlight_at(y, x)
        }
    }
  }

  (down, across) = (pixels_covering(@rows, row), pixels_covering(@columns, column))
  for edit line in @pixels[down.start..down.end] {
    for edit pixel in line[across.start..across.end] { pixel.highlight = highlight }
  }
}

fn pixels_covering(pixels: [Stretch], index: Size) -> Stretch {
  proved require are_in_order(pixels)

  claim every at, pixel in pixels { result.has(at) == pixel.has(index) }

  Stretch {
    start: pixels.partition_point(pixel => pixel.end <= index),
    end: pixels.partition_point(pixel => pixel.start <= index),
  }
}

// Returns the column of cells that shows this column of the grid, or none if it's out of sight.
pub fn Picture.cell_column(self, column: Size) -> Size? { pixel_with(@columns, column) }

// The same, for a place that's so many tenths of the way across the column.
pub fn Picture.cell_within(self, column: Size, tenths: Size) -> Size? {
  require tenths < 10

  cells = pixels_covering(@columns, column)
  if cells.size() > 0 { cells.start + max(cells.size() * tenths - 1, 0) / 10 } else { none }
}

pub fn Picture.cell_row(self, row: Size) -> Size? { (try pixel_with(@rows, row)) / 2 }

fn pixel_with(pixels: [Stretch], index: Size) -> Size? {
  shown = Stretch { start: pixels[0].start, end: pixels[pixels.size - 1].end }
  if shown.has(index) { shown.part_with(index, pixels.size) } else { none }
}

// The cursor is a row and a column of the grid.
pub fn Picture.to_frame(self, cursor: (Size, Size), cursor_color: Color, ink: Ink) -> Frame {
  var frame = Frame.new((@columns.size, @rows.size / 2))
  for row in 0..frame.rows {
    for column in 0..frame.columns {
      (upper, lower) = (@pixels[2 * row][column], @pixels[2 * row + 1][column])
      match ink {
        :grays =>
          frame.put(column, row, "▀", Style { color: upper.color(), background: lower.color() })
        :characters => frame.put(column, row, character_for(upper, lower), Style {})
      }
    }
  }

  if @cell_row(cursor.0) is some(row) and @cell_column(cursor.1) is some(column) {
    frame.put(column, row, "+", Style { color: cursor_color, bold: true, reverse: true })
  }

  frame
}

fn Pixel.color(self) -> Color {
  tint = @highlight else return :rgb(@shade, @shade, @shade)
  :rgb(tint.level(0, @shade), tint.level(1, @shade), tint.level(2, @shade))
}

// The channels are red, green and blue.
fn Highlight.level(self, channel: Size, shade: u8) -> u8 {
  u8((Int(@darkest[channel]) * (255 - shade) + Int(@brightest[channel]) * shade) / 255)
}

fn character_for(upper: Pixel, lower: Pixel) -> Str {
  if (upper.highlight else lower.highlight) is some(highlight) { return highlight.character }
  by_density[(Int(upper.shade) + lower.shade) * by_density.size / 511]
}
