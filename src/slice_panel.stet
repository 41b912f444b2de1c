// The slice, with its cursor, and the ray of the reading that's under the sinogram's cursor.
import extra/tui { Frame }
import ./app { App }
import ./contrast { Contrast }
import ./grid { Extent }
import ./picture { Ink, Picture }
import ./slice

const cursor_color = tui.Color.yellow

pub fn draw(edit frame: Frame, app: App, ink: Ink) {
  width = Extent.of(frame.columns) else return
  height = Extent.of(frame.rows) else return

  grid = if app.is_mended { app.pictures.mended } else { app.pictures.as_scanned }
  (rows, columns) = (app.slice_row, app.slice_column)
  var shown = Picture.new(grid, rows.shown, columns.shown, Contrast.full(), width, height)
  if app.shows_highlights { light_ray(edit shown, app) }
  frame.put_frame(0, 0, shown.to_frame((rows.cursor, columns.cursor), cursor_color, ink))
}

fn light_ray(edit shown: Picture, app: App) {
  direction = app.geometry.direction(app.views.cursor)
  offset = app.geometry.offset(app.detectors.cursor)

  // That's a little over half a pixel, so a ray that runs between two rows of them still shows.
  reach = 1.01 / F64(slice.size)
  for row in 0..slice.size {
    for column in 0..slice.size {
      miss = direction.shadow(slice.point_at(column, row)) - offset
      if miss.abs() <= reach { shown.light(row, column, :ray) }
    }
  }
}
