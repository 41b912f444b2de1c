// The screen's layout and its text.
import extra/term_ui as ui
import extra/tui { Style }
import ./app { App }
import ./keys
import ./picture { Ink }
import ./sinogram_panel

// This runs again after every key, so the state changes only inside a handler.
pub fn show(edit app: App, ink: Ink) {
  ui.label(heading(app), style: Style { bold: true })
  ui.panel(sinogram_title(app), width: :fill, height: :fill, () => {
    ui.canvas((edit frame) => sinogram_panel.draw(edit frame, app, ink))
  })

  ui.label(readout(app), style: Style { color: :cyan, bold: true })
  ui.label(" arrows cursor  +- zoom  [],. contrast  q quit", style: Style { dim: true })

  if ui.is_pressed(:char('q')) { ui.quit() }
  ui.on_event(event => {
    :key(key, mods) = event else return false
    app.apply(keys.command_for(key, mods) else return false)
    true
  })
}

fn heading(app: App) -> Text {
  geometry = app.study.scan.geometry()
  detectors = geometry.detectors.with_noun("detector", "detectors")
  views = geometry.views.with_noun("view", "views")
  " {app.study.name}: {detectors}, {views} over {geometry.arc.degrees}°"
}

fn sinogram_title(app: App) -> Text {
  "Sinogram ×{app.magnification}, black {app.contrast.black}, white {app.contrast.white}"
}

fn readout(app: App) -> Text {
  degrees = app.study.scan.geometry().degrees(app.views.cursor).to_fixed(1)
  " Reading {app.reading()} at detector {app.detectors.cursor}, view {app.views.cursor} ({degrees}°)"
}
