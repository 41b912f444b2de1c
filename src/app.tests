import ./grid { Grid }

// Each reading says where it is: 1203 is in view 12, at detector 3.
fn numbered() -> App {
  rows = List.filled_by(60, view => List.filled_by(100, detector => u16(100 * view + detector)))
  App.new(Study.new("test", Scan { readings: Grid.new(100, rows) }))
}

fn after(commands: [Command]) -> App {
  var app = numbered()
  for command in commands { app.apply(command) }
  app
}

test "the cursor starts in the middle, and moves by a step or a stride" {
  expect after([]).reading() == 3050
  expect after([:move(:left, :step), :move(:down, :step)]).reading() == 3149
  expect after([:move(:right, :stride), :move(:up, :stride)]).reading() == 2853
}

test "panning slides a magnified scan, and does nothing to a whole one" {
  expect after([:pan(:right), :pan(:up)]).reading() == 3050
  expect after([:zoom_in, :pan(:right), :pan(:up)]).reading() == 2263
}

test "zooming stops at the whole scan and at 8 readings each way" {
  expect after([:zoom_in, :zoom_out, :zoom_out]).detectors.shown.size() == 100
  closest = after(List.filled(70, Command.zoom_in))
  expect closest.magnification == 16
  expect closest.views.shown.size() == 8 and closest.detectors.shown.size() == 8
}

test "the contrast can be fitted to what's shown, and put back" {
  fitted = after([:zoom_in, :zoom_in, :fit_contrast]).contrast
  expect 2300 < fitted.black < 2400 and 3700 < fitted.white < 3800
  expect after([:zoom_in, :adjust(:harder), :show_all]).contrast == after([]).contrast
  expect after([:zoom_in, :show_all]).views == after([]).views
}
