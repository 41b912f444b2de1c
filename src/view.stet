// The screen's layout and its text.
import extra/term_ui as ui
import extra/tui { Run, Style }
import ./app { App, Message }
import ./keys
import ./picture { Ink }
import ./sinogram_panel
import ./slice_panel
import ./status

const hints = " wasd point  +- zoom  n suspect  v bad view  m mend  ? keys  q quit"

// This runs again after every key, so the state changes only inside a handler.
pub fn show(edit app: App, ink: Ink, write_report: fn(App) -> Message) {
  top_line(app)
  ui.with_size((columns, rows) => panels(app, ink, columns, rows))
  ui.label(status.reading(app), style: Style { color: :cyan, bold: true })
  ui.label(status.point(app), style: Style { color: :yellow })
  findings_or_hints(app)

  if ui.is_pressed(:char('q')) { ui.quit() }
  if ui.is_pressed(:char('r')) { app.say(write_report(app)) }
  ui.on_event(event => {
    :key(key, mods) = event else return false

    // Even a key that does nothing takes the message away.
    app.dismiss_message()
    app.apply(keys.command_for(key, mods) else return false)
    true
  })

  if app.shows_help { help_dialog(edit app) }
}

// A long name is cut short to leave room for the axis.
fn top_line(app: App) {
  axis = " axis {app.geometry.axis()} "
  ui.row(() => {
    ui.column(width: :fill, () => ui.label(" {status.heading(app)}", style: Style { bold: true }))
    if app.message is some(message) {
      padded = " {message.wording} "
      style = Style { color: if message.is_complaint { :red } else { :green }, bold: true }
      ui.column(width: :fixed(padded.size), () => ui.label(padded, style: style))
    }

    ui.column(width: :fixed(axis.size), () => ui.label(axis, style: sinogram_panel.axis_style))
  })
}

fn help_dialog(edit app: App) {
  ui.dialog("help", "Keys (Esc closes this)", width: :fixed(58), () => {
    for (key, meaning) in keys.help { ui.label("{key.pad_end(14)}{meaning}") }
    if ui.is_pressed(:escape) or ui.is_pressed(:char('?')) { app.apply(:toggle_help) }
    if ui.is_pressed(:char('q')) { ui.quit() }
  })
}

fn panels(app: App, ink: Ink, columns: Size, rows: Size) {
  // The slice is square, so it's twice as many cells wide as it's high.
  slice_rows = min(columns / 6, rows * 3 / 5)
  ui.row(height: :fill, () => {
    ui.panel(sinogram_title(app), width: :fill, () => {
      ui.canvas((edit frame) => sinogram_panel.draw(edit frame, app, ink))
    })

    ui.column(width: :fixed(2 * slice_rows + 2), () => {
      title = if app.is_mended { "Slice, mended" } else { "Slice" }
      ui.panel(title, height: :fixed(slice_rows + 2), () => {
        ui.canvas((edit frame) => slice_panel.draw(edit frame, app, ink))
      })

      ui.panel("Faults", height: :fill, () => {
        found = app.study.faults
        fault_list(
          status.suspects_heading(app),
          found.suspects,
          app.detectors.cursor,
          sinogram_panel.suspect_style,
        )
        bad_views = found.bad_views.size.with_noun("bad view", "bad views")
        fault_list(bad_views, found.bad_views, app.views.cursor, sinogram_panel.bad_view_style)
      })
    })
  })
}

fn fault_list(title: Str, places: [Size], cursor: Size, style: Style) {
  ui.label(title, style: if places.is_empty() { Style {} } else { style })
  var runs = List<Run>()
  for place in places {
    runs.push(Run { text: "{place}", style: Style { reverse: place == cursor } })
    runs.push(Run { text: " " })
  }

  ui.column(height: :fill, () => ui.styled_text(runs))
}

// These always take two rows, so that the pictures keep their size.
fn findings_or_hints(app: App) {
  findings = status.findings(app)
  ui.column(height: :fixed(2), () => {
    for line in findings { ui.label(line, style: Style { color: :red, bold: true }) }
    ui.spacer()
    if findings.size < 2 { ui.label(hints, style: Style { dim: true }) }
  })
}

fn sinogram_title(app: App) -> Text {
  "Sinogram ×{app.magnification}, black {app.contrast.black}, white {app.contrast.white}"
}
