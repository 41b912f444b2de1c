import random
import ./app { Study }
import ./plain_scan { Fault, Harm, Place, Setup, turned, turned_faults }
import ./scan { Scan }
import ./screen { Screen }

fn turned_with(faults: List<Fault>) -> Scan { Setup { ..turned, faults }.scan() }

fn report_at(axis: Along, scan: Scan) -> Text {
  var app = App.new(Study.new("s.pgm", scan))
  app.set_axis(axis)
  text(app)
}

// Returns the lines after the axis.
fn findings_at(axis: Along, scan: Scan) -> List<Text> {
  report_at(axis, scan).lines()[2..].map(line => "{line}")
}

test "the report has the heading, the axis, the suspects and the bad views" {
  expect report_at(139.8, turned_with(turned_faults)) == """
    s.pgm: 256 detectors, 180 views over 360°
    axis 139.8
    detector 100: ring radius 39.8
    detectors 200-215: ring radius 60.2 to 75.2
    views 20-29: dropped
    view 120: disagrees

    """
}

test "the least radius comes first, wherever the axis is" {
  (axis, radii) = each<(Along, Str)>(
    (139.8, "0.2 to 3.8"),
    (139.5, "0.5 to 3.5"),
    (137.0, "0.0 to 6.0"),
    (0.0, "136.0 to 143.0"),
    (255.0, "112.0 to 119.0"),
  )
  expect findings_at(axis, turned_with([:in_detectors(136, 143, :set_to(0.0))]))
    == ["detectors 136-143: ring radius {radii}", "no bad views"]
}

test "equal radii are given once, and one sound detector parts two lines" {
  scan = turned_with([:in_detectors(127, 128, :set_to(0.0)), :in_detectors(130, 130, :set_to(0.0))])
  expect findings_at(127.5, scan)
    == ["detectors 127-128: ring radius 0.5", "detector 130: ring radius 2.5", "no bad views"]
}

test "adjacent bad views share a line only if they're of the same kind" {
  scan = turned_with([:in_views(20, 22, :set_to(0.0)), :in_views(23, 23, :times(0.6))])
  expect findings_at(127.5, plain_scan.with_repeats(scan, [61, 62])) == [
    "no suspect detectors",
    "views 20-22: dropped",
    "view 23: disagrees",
    "views 61-62: repeated",
  ]
}

test "a sound scan's report says that nothing was found" {
  expect findings_at(127.5, turned.scan()) == ["no suspect detectors", "no bad views"]
}

test "with half of the views bad, the report doesn't call the detectors sound" {
  (last, verdict) =
    each((88, "no suspect detectors"), (89, "too few good views"), (179, "too few good views"))
  expect findings_at(127.5, turned_with([:in_views(0, last, :set_to(0.0))]))
    == [verdict, "views 0-{last}: dropped"]
}

test "the scan's name is uncut, and can't add a line" {
  (name, shown) = each(
    ("größe/".repeat(50), "größe/".repeat(50)),
    ("a\nview 3: dropped\r\x1b[2J", "a?view 3: dropped??[2J"),
  )
  lines = text(App.new(Study.new(name, turned.scan()))).lines().map(line => "{line}")
  expect lines.size == 4 and lines[0] == "{shown}: 256 detectors, 180 views over 360°"
}

const word_ends = ascii_set(", \n")

fn word_after(screen: Str, marker: Str) -> Text {
  rest = screen.cut_text(marker).1 else panic("the screen doesn't say {marker}")
  "{rest[..rest.find_in_or_end(word_ends)]}"
}

// A fault's number, and its ring radius or its flaw, as the screen gives them.
type Stop { place: Int, remark: Text }

// Presses a jump key until it comes around again. Returns the stops in rising order.
fn stops_of(
  edit screen: Screen,
  key: Str,
  before_place: Str,
  finding: Str,
  before_remark: Str,
) -> List<Stop> {
  var stops = List<Stop>()
  loop {
    shown = screen.press(key).text()
    some(said) = shown.cut_text(finding).1 else break
    place = word_after(shown, before_place).to_int() else panic("that's no number")
    if stops.any(stop => stop.place == place) { break }
    stops.push(Stop { place, remark: word_after(said, before_remark) })
  }

  stops.sorted_by(stop => stop.place)
}

// Adjacent stops have the same count of sound lines before them.
fn Stop.sound_before(self, stops: [Stop]) -> Int {
  @place - stops.count(other => other.place < @place)
}

fn numbered(noun: Str, run: [Stop]) -> Text {
  (first, last) = (run[0].place, run[run.size - 1].place)
  if run.size == 1 { "{noun} {first}" } else { "{noun}s {first}-{last}" }
}

// Copies the findings from the screen, as an engineer would by hand.
fn copied_report(take app: App) -> Text {
  var screen = Screen { app }
  opening = screen.press("").text()
  var copied = "{opening.cut_text("  ").0.trim()}\naxis {word_after(opening, " axis ")}\n"
  if opening.contains("│Too few good views") { copied.add("too few good views\n") }
  if opening.contains("│0 suspect detectors") { copied.add("no suspect detectors\n") }

  suspects = stops_of(edit screen, "n", "at detector ", " Suspect ", "ring radius ")
  for run in suspects.chunks_by(stop => stop.sound_before(suspects)) {
    radii = run.map(stop => stop.remark).sorted_by(radius => radius.pad_start(8))
    (least, greatest) = (radii[0], radii[radii.size - 1])
    copied.add("{numbered("detector", run)}: ring radius {least}")
    copied.add(if least == greatest { "\n" } else { " to {greatest}\n" })
  }

  if opening.contains("│0 bad views") { copied.add("no bad views\n") }
  views = stops_of(edit screen, "v", ", view ", " Bad view ", ": ")
  for run in views.chunks_by(stop => (stop.sound_before(views), stop.remark)) {
    copied.add("{numbered("view", run)}: {run[0].remark}\n")
  }

  copied
}

// A small scan, whose faults often touch each other or an end.
fn drawn_scan(edit rng: random.Rng) -> Scan {
  shape = Geometry { views: 30, detectors: 64, arc: :full }
  var faults = List<Fault>()
  for _ in 0..rng.below(7) {
    harm: Harm = if rng.below(2) == 0 { :set_to(0.0) } else { :times(0.6) }
    place = Place { seed: u16(rng.below(65536)), size: u8(rng.below(256)) }
    if rng.below(2) == 0 {
      (first, last) = place.among(shape.detectors, 6)
      faults.push(:in_detectors(first, last, harm))
    } else {
      (first, last) = place.among(shape.views, 8)
      faults.push(:in_views(first, last, harm))
    }
  }

  scan = Setup { faults, seed: rng.below(1000), shape, radius: 20.0, offset: 5.0 }.scan()
  first_repeat = 1 + rng.below(27)
  plain_scan.with_repeats(scan, List.filled_by(rng.below(4), later => Size(first_repeat + later)))
}

test "the report is what she would copy from the screen, with the jump keys" (seed: Int) {
  var rng = random.new(seed)
  var app = App.new(Study.new("s.pgm", drawn_scan(edit rng)))
  app.set_axis(Along.units(rng.below(631)))
  expect text(app) == copied_report(app)
}

test "a block that was weak in the counts is reported alone in attenuations" {
  (first, gain, line) = each(
    (72, 0.5, "detectors 72-103: ring radius 36.8 to 67.8"),
    (80, 0.3, "detectors 80-111: ring radius 28.8 to 59.8"),
  )
  counts = Setup {
    ..turned,
    faults: [:in_detectors(first, first + 31, :times(gain))],
    seed: each(1..4),
  }.scan()

  expect findings_at(139.8, plain_scan.as_attenuations(counts)) == [line, "no bad views"]
}
