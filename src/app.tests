import ./plain_scan { numbered_scan }

const numbered = Study.new("test", numbered_scan(60))

fn after(commands: [Command]) -> App {
  var app = App.new(numbered)
  for command in commands { app.apply(command) }
  app
}

test "the cursor starts in the middle, and moves by a step or a stride" {
  expect after([]).reading() == 3050
  expect after([:move(:left, :step), :move(:down, :step)]).reading() == 3149
  expect after([:move(:right, :stride), :move(:up, :stride)]).reading() == 2853
}

test "panning slides a magnified scan, and does nothing to a whole one" {
  expect after([:pan(:right), :pan(:up)]).reading() == 3050
  expect after([:zoom_in, :pan(:right), :pan(:up)]).reading() == 2263
}

test "zooming stops at the whole scan and at 8 readings each way" {
  expect after([:zoom_in, :zoom_out, :zoom_out]).detectors.shown.size() == 100
  closest = after(List.filled(70, Command.zoom_in))
  expect closest.magnification == 16
  expect closest.views.shown.size() == 8 and closest.detectors.shown.size() == 8
}

test "the contrast can be fitted to what's shown, and put back" {
  fitted = after([:zoom_in, :zoom_in, :fit_contrast]).contrast
  expect 2300 < fitted.black < 2400 and 3700 < fitted.white < 3800
  expect after([:zoom_in, :adjust(:harder), :show_all]).contrast == after([]).contrast
  expect after([:zoom_in, :show_all]).views == after([]).views
}

test "the slice's cursor moves by itself, and stops at the slice's edge" {
  app = after([:move_point(:right, :stride), :move_point(:up, :step)])
  expect app.slice_column.cursor == 33 and app.slice_row.cursor == 72 and app.reading() == 3050
  expect after(List.filled(50, Command.move_point(:right, :stride))).point().x < 1.0
}

test "the cursor can go to the track, and stays in its view" {
  // The point is 26.2 detectors left of the axis, and view 30 sees it from behind.
  expect after([:go_to_track]).reading() == 3076
}
