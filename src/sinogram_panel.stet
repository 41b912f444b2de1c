// The sinogram, with the detectors' numbers above it and the views' numbers on its left. Arrows
// below it and on its right point at the faults, and one above it at the axis.
import extra/tui { Frame, Style }
import ./app { App }
import ./faults { Faults }
import ./geometry { Along }
import ./grid { Extent }
import ./picture { Ink, Picture }

const cursor_color = tui.Color.cyan
const ruler_style = Style { dim: true }
pub const suspect_style = Style { color: :red, bold: true }
pub const bad_view_style = Style { color: :magenta, bold: true }
pub const axis_style = Style { color: :green, bold: true }

// The rulers have a number in every so many cells.
const columns_per_number = 12
const rows_per_number = 4

pub fn draw(edit frame: Frame, app: App, ink: Ink) {
  left = "{app.views.total - 1}".size + 1
  width = Extent.of(frame.columns - left - 1) else return
  height = Extent.of(frame.rows - 2) else return

  readings = app.study.scan.readings
  var shown =
    Picture.new(readings, app.views.shown, app.detectors.shown, app.contrast, width, height)
  if app.shows_highlights { light_track(edit shown, app) }
  frame.put_frame(
    left,
    1,
    shown.to_frame((app.views.cursor, app.detectors.cursor), cursor_color, ink),
  )
  mark = column_of(app.geometry.axis(), shown)
  draw_rulers(edit frame, shown, left, mark)
  if mark is some(column) { frame.put(left + column, 0, "▼", axis_style) }
  point_at_faults(edit frame, shown, left, app.study.faults)
}

fn light_track(edit shown: Picture, app: App) {
  claim shown.rows == old shown.rows and shown.columns == old shown.columns
  claim shows_track(shown, old shown, app)

  for view in app.views.shown.start..app.views.shown.end {
    if app.track_at(view) is some(detector) { shown.light(view, detector, :track) }
  }
}

// Whether the pixels that the track crosses are lit, and the rest are as they were.
spec fn shows_track(lit: Picture, unlit: Picture, app: App) -> Bool {
  every y, band in lit.rows {
    every x, strip in lit.columns {
      is_crossed = any view in app.views.shown.start..app.views.shown.end {
        band.has(view) and app.track_at(view) is some(detector) and strip.has(detector)
      }

      lit.highlight_at(y, x)
        == if is_crossed { some(picture.Highlight.track) } else { unlit.highlight_at(y, x) }
    }
  }
}

// Returns the column of cells that shows a place along the row, or none if it's out of sight.
fn column_of(place: Along, shown: Picture) -> Size? {
  from_the_edge = place.units + 5
  shown.cell_within(from_the_edge / 10, from_the_edge % 10)
}

// Each number starts at the cell that shows its view or its detector. One that would touch the
// axis's mark is left out, since it could be misread.
fn draw_rulers(edit frame: Frame, shown: Picture, left: Size, mark: Size?) {
  for place in 0..shown.columns.size by columns_per_number {
    detector = shown.columns[place].start
    label = "{detector}"
    if shown.cell_column(detector) is some(column) and column + label.size <= shown.columns.size {
      if mark is some(taken) and column - 1 <= taken <= column + label.size { continue }
      frame.put(left + column, 0, label, ruler_style)
    }
  }

  for place in 0..shown.rows.size by 2 * rows_per_number {
    view = shown.rows[place].start
    if shown.cell_row(view) is some(row) {
      frame.put(0, 1 + row, "{view}".pad_start(left - 1), ruler_style)
    }
  }
}

// A fault is one reading wide, so in a picture of the whole scan it may be too faint to see.
fn point_at_faults(edit frame: Frame, shown: Picture, left: Size, found: Faults) {
  (right, bottom) = (frame.columns - 1, frame.rows - 1)
  for detector in found.suspects {
    if shown.cell_column(detector) is some(column) {
      frame.put(left + column, bottom, "▲", suspect_style)
    }
  }

  for view in found.bad_views {
    if shown.cell_row(view) is some(row) { frame.put(right, 1 + row, "◀", bad_view_style) }
  }
}
