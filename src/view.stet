// The screen's layout and its text.
import extra/term_ui as ui
import extra/tui { Style }
import ./app { App }
import ./keys
import ./picture { Ink }
import ./sinogram_panel
import ./slice_panel

// This runs again after every key, so the state changes only inside a handler.
pub fn show(edit app: App, ink: Ink) {
  ui.label(heading(app), style: Style { bold: true })
  ui.with_size((columns, rows) => panels(app, ink, columns, rows))
  ui.label(readout(app), style: Style { color: :cyan, bold: true })
  ui.label(point_readout(app), style: Style { color: :yellow })
  ui.label(" arrows cursor  wasd point  +- zoom  [],. contrast  q quit", style: Style { dim: true })

  if ui.is_pressed(:char('q')) { ui.quit() }
  ui.on_event(event => {
    :key(key, mods) = event else return false
    app.apply(keys.command_for(key, mods) else return false)
    true
  })
}

fn panels(app: App, ink: Ink, columns: Size, rows: Size) {
  // The slice is square, so it's twice as many cells wide as it's high.
  slice_rows = min(columns / 6, rows * 3 / 5)
  ui.row(height: :fill, () => {
    ui.panel(sinogram_title(app), width: :fill, () => {
      ui.canvas((edit frame) => sinogram_panel.draw(edit frame, app, ink))
    })

    ui.column(width: :fixed(2 * slice_rows + 2), () => {
      ui.panel("Slice", height: :fixed(slice_rows + 2), () => {
        ui.canvas((edit frame) => slice_panel.draw(edit frame, app, ink))
      })
    })
  })
}

fn heading(app: App) -> Text {
  geometry = app.study.scan.geometry()
  detectors = geometry.detectors.with_noun("detector", "detectors")
  views = geometry.views.with_noun("view", "views")
  " {app.study.name}: {detectors}, {views} over {geometry.arc.degrees}°"
}

fn sinogram_title(app: App) -> Text {
  "Sinogram ×{app.magnification}, black {app.contrast.black}, white {app.contrast.white}"
}

fn readout(app: App) -> Text {
  degrees = app.study.scan.geometry().degrees(app.views.cursor).to_fixed(1)
  " Reading {app.reading()} at detector {app.detectors.cursor}, view {app.views.cursor} ({degrees}°)"
}

// The point is measured from the axis, in detectors.
fn point_readout(app: App) -> Text {
  scale = F64(app.detectors.total) / 2.0
  place = "({(app.point().x * scale).to_fixed(1)}, {(app.point().y * scale).to_fixed(1)})"
  match app.track_at(app.views.cursor) {
    some(detector) => " Point {place} is behind detector {detector} in this view"
    none => " Point {place} is out of sight in this view"
  }
}
