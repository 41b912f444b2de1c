import ./app { Study }
import ./plain_scan { Fault, Setup, turned, turned_faults }
import ./scan { Scan }

fn turned_with(faults: List<Fault>) -> Scan { Setup { ..turned, faults }.scan() }

fn report_at(axis: Along, scan: Scan) -> Text {
  var app = App.new(Study.new("s.pgm", scan))
  app.set_axis(axis)
  text(app)
}

// Returns the lines after the axis.
fn findings_at(axis: Along, scan: Scan) -> List<Text> {
  report_at(axis, scan).lines()[2..].map(line => "{line}")
}

test "the report has the heading, the axis, the suspects and the bad views" {
  expect report_at(139.8, turned_with(turned_faults)) == """
    s.pgm: 256 detectors, 180 views over 360°
    axis 139.8
    detector 100: ring radius 39.8
    detectors 200-215: ring radius 60.2 to 75.2
    views 20-29: dropped
    view 120: disagrees

    """
}

test "the least radius comes first, wherever the axis is" {
  (axis, radii) = each<(Along, Str)>(
    (139.8, "0.2 to 3.8"),
    (139.5, "0.5 to 3.5"),
    (137.0, "0.0 to 6.0"),
    (0.0, "136.0 to 143.0"),
    (255.0, "112.0 to 119.0"),
  )
  expect findings_at(axis, turned_with([:in_detectors(136, 143, :set_to(0.0))]))
    == ["detectors 136-143: ring radius {radii}", "no bad views"]
}

test "equal radii are given once, and one sound detector parts two lines" {
  scan = turned_with([:in_detectors(127, 128, :set_to(0.0)), :in_detectors(130, 130, :set_to(0.0))])
  expect findings_at(127.5, scan)
    == ["detectors 127-128: ring radius 0.5", "detector 130: ring radius 2.5", "no bad views"]
}

test "adjacent bad views share a line only if they're of the same kind" {
  scan = turned_with([:in_views(20, 22, :set_to(0.0)), :in_views(23, 23, :times(0.6))])
  expect findings_at(127.5, plain_scan.with_repeats(scan, [61, 62])) == [
    "no suspect detectors",
    "views 20-22: dropped",
    "view 23: disagrees",
    "views 61-62: repeated",
  ]
}

test "a sound scan's report says that nothing was found" {
  expect findings_at(127.5, turned.scan()) == ["no suspect detectors", "no bad views"]
}

test "with half of the views bad, the report doesn't call the detectors sound" {
  (last, verdict) =
    each((88, "no suspect detectors"), (89, "too few good views"), (179, "too few good views"))
  expect findings_at(127.5, turned_with([:in_views(0, last, :set_to(0.0))]))
    == [verdict, "views 0-{last}: dropped"]
}

test "the scan's name is uncut, and can't add a line" {
  (name, shown) = each(
    ("größe/".repeat(50), "größe/".repeat(50)),
    ("a\nview 3: dropped\r\x1b[2J", "a?view 3: dropped??[2J"),
  )
  lines = text(App.new(Study.new(name, turned.scan()))).lines().map(line => "{line}")
  expect lines.size == 4 and lines[0] == "{shown}: 256 detectors, 180 views over 360°"
}
