// Draws part of a grid in a box of terminal cells. Each cell is two pixels, one above the other.
import extra/tui { Color, Frame, Style }
import ./contrast { Contrast }
import ./grid { Extent, Grid }
import ./stretch { Stretch }

// A terminal that has no grays gets characters that are more or less dense.
pub type Ink = grays | characters

const by_density = [" ", ".", ":", "-", "=", "o", "x", "%", "#", "@"]

pub type Picture {
  // The rows and the columns of the grid that each pixel covers.
  pub readonly rows: List<Stretch>,
  pub readonly columns: List<Stretch>,
  shades: List<List<u8>>,
}

// A pixel that covers several readings shows their mean.
pub fn Picture.new(
  grid: Grid,
  shown_rows: Stretch,
  shown_columns: Stretch,
  contrast: Contrast,
  width: Extent,
  height: Extent,
) -> Picture {
  rows = shown_rows.parts(2 * height)
  columns = shown_columns.parts(width)
  shades = rows.map(band => columns.map(strip => contrast.shade(mean(grid, band, strip))))
  Picture { rows, columns, shades }
}

fn mean(grid: Grid, rows: Stretch, columns: Stretch) -> u16 {
  var total = 0
  for row in grid.rows[rows.start..rows.end] {
    total += row[columns.start..columns.end].sum(reading => Int(reading))
  }

  u16(total / (rows.size() * columns.size()))
}

// Returns the column of cells that shows this column of the grid, or none if it's out of sight.
pub fn Picture.cell_column(self, column: Size) -> Size? { pixel_with(@columns, column) }

pub fn Picture.cell_row(self, row: Size) -> Size? { (try pixel_with(@rows, row)) / 2 }

fn pixel_with(pixels: [Stretch], index: Size) -> Size? {
  shown = Stretch { start: pixels[0].start, end: pixels[pixels.size - 1].end }
  if shown.has(index) { shown.part_with(index, pixels.size) } else { none }
}

// The cursor is a row and a column of the grid.
pub fn Picture.to_frame(self, cursor: (Size, Size), cursor_color: Color, ink: Ink) -> Frame {
  var frame = Frame.new((@columns.size, @rows.size / 2))
  for row in 0..frame.rows {
    for column in 0..frame.columns {
      (upper, lower) = (@shades[2 * row][column], @shades[2 * row + 1][column])
      match ink {
        :grays => frame.put(column, row, "▀", Style { color: gray(upper), background: gray(lower) })
        :characters => {
          frame.put(column, row, by_density[(Int(upper) + lower) * by_density.size / 511], Style {})
        }
      }
    }
  }

  if @cell_row(cursor.0) is some(row) and @cell_column(cursor.1) is some(column) {
    frame.put(column, row, "+", Style { color: cursor_color, bold: true, reverse: true })
  }

  frame
}

fn gray(shade: u8) -> Color { :rgb(shade, shade, shade) }
