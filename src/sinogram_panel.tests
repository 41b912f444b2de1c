import math { pi }
import ./app { Heading, Study }
import ./geometry { Along, Arc }
import ./grid { Grid }
import ./scan { Scan }

fn blank_study(arc: Arc) -> Study {
  Study.new("blank", Scan { readings: Grid.new(25, List.filled(14, List.filled(25, u16(0)))), arc })
}

// The frame has a pixel for each reading, and so a row of cells for every two views.
test "the lit cells are those whose rays cross the point" (
  arc: Arc,
  moves: [(Heading, u8); 2],
  place: u8?,
) {
  var app = App.new(blank_study(arc))
  tenths = if place is some(chosen) { Int(chosen) % 241 } else { 120 }
  if place is not none { app.set_axis(Along.units(tenths)) }
  for (heading, steps) in moves {
    for _ in 0..steps { app.apply(:move_point(heading, :step)) }
  }

  var frame = Frame.new((29, 9))
  draw(edit frame, app, :characters)

  // These are in detectors, from the axis.
  x = (F64(app.slice_column.cursor) - 63.5) * 25.0 / 128.0
  y = (63.5 - F64(app.slice_row.cursor)) * 25.0 / 128.0
  for row, line in frame.text().lines()[1..8] {
    for detector, cell in line.pad_end(29).char_list()[3..28] {
      is_crossed = [2 * row, 2 * row + 1].any(view => {
        angle = F64(view) * pi / if arc == :half { 14.0 } else { 7.0 }
        (x * angle.cos() + y * angle.sin() - (F64(detector) - F64(tenths) / 10.0)).abs() < 0.5
      })

      is_cursor = row == 3 and detector == 12
      expect (cell == '*') == (is_crossed and not is_cursor)
    }
  }
}
