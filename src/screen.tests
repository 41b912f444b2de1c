// Runs the view with no terminal, for tests to type into and read.
import extra/term_ui as ui
import extra/tui { Frame }
import ./app { App, Message, Study }
import ./geometry { Along }
import ./picture { Ink }
import ./view

pub data Screen {
  app: App,
  session: ui.Session = ui.Session.new((80, 24)),
  ink: Ink = :characters,
  // What comes of pressing r.
  outcome: Message = :report_written,
}

pub fn Screen.new(study: Study, axis: Along? = none) -> Screen {
  var app = App.new(study)
  if axis is some(place) { app.set_axis(place) }
  Screen { app }
}

// Returns what's drawn once the keys have been typed.
pub fn Screen.press(edit self, keys: Str) -> Frame {
  @session.send_keys(keys)
  @session.render((edit provider) => with ui.View = edit provider {
    view.show(edit @app, @ink, _ => @outcome)
  })
}

pub fn screen_after(study: Study, keys: Str, axis: Along? = none) -> Text {
  var screen = Screen(study, axis)
  screen.press(keys).text()
}
