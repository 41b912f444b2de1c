import ./app { Study }
import ./geometry { Along, Point }
import ./grid { Grid }
import ./phantom
import ./plain_scan { Setup, numbered_scan }
import ./scan { Scan }
import ./screen { Screen, screen_after }
import ./slice

const right = "\x1b[C"
const shift_down = "\x1b[1;2B"
const page_up = "\x1b[5~"
const page_down = "\x1b[6~"

const numbered = Study.new("numbered.pgm", numbered_scan(40))

test "the screen names the scan, and gives the reading under the cursor" {
  screen = screen_after(numbered, "")
  expect screen.contains("numbered.pgm: 100 detectors, 40 views over 360°")
  expect screen.contains("Reading 2050 at detector 50, view 20 (180.0°)")
}

test "keys move the cursor, and pan" {
  expect screen_after(numbered, "hhjlkk").contains("Reading 1949 at")
  expect screen_after(numbered, right).contains("Reading 2053 at")
  expect screen_after(numbered, "+{shift_down}H").contains("Reading 2537 at")
}

test "= zooms in, and Page Down and Page Up pan" {
  var screen = Screen(numbered)
  lower = screen.press("={page_down}").text()
  expect lower.contains("Sinogram ×2") and lower.contains("Reading 2550 at detector 50, view 25")
  expect screen.press(page_up.repeat(2)).text().contains("Reading 1550 at detector 50, view 15")
}

// Each set of keys below is in this order: left, right, up and down.
const headings: List<(Int, Int)> = [(-1, 0), (1, 0), (0, -1), (0, 1)]

test "each key that moves or pans the sinogram goes its own way, at its own pace" {
  (typed, across, down) = each(
    (["h", "l", "k", "j"], 1, 1),
    (["\x1b[D", "\x1b[C", "\x1b[A", "\x1b[B"], 2, 1),
    (["H", "L", "K", "J"], 13, 5),
    (["\x1b[1;2D", "\x1b[1;2C", "\x1b[1;2A", "\x1b[1;2B"], 13, 5),
  )
  way = each(0..4)
  var screen = Screen(numbered)
  _ = screen.press("+{typed[way]}")
  expect screen.app.detectors.cursor == 50 + across * headings[way].0
  expect screen.app.views.cursor == 20 + down * headings[way].1
}

test "each key that moves the slice's point goes its own way, at its own pace" {
  (typed, pace) = each((["a", "d", "w", "s"], 3), (["A", "D", "W", "S"], 1))
  way = each(0..4)
  var screen = Screen(numbered)
  _ = screen.press(typed[way])
  expect screen.app.slice_column.cursor == 30 + pace * headings[way].0
  expect screen.app.slice_row.cursor == 73 + pace * headings[way].1
}

test "zoom and contrast change the picture, and not the reading" {
  screen = screen_after(numbered, each("+", "++++", "++-", "]", "[", ",", ".", "++c"))
  expect screen.lines()[2..19] != screen_after(numbered, "").lines()[2..19]
  expect screen.contains("Reading 2050 at")
}

// Draws keys that do something, which random text seldom has.
fn keys_for(choices: [u8]) -> Text {
  all = [
    "m",
    "n",
    "V",
    "w",
    "a",
    "\r",
    "h",
    "j",
    "k",
    "l",
    "H",
    "J",
    "K",
    "L",
    "+",
    "+",
    "-",
    "[",
    "]",
    ",",
    ".",
    "c",
    "0",
    "<",
    "}",
    "f",
    "F",
    right,
  ]
  choices.map(choice => all[choice % all.size]).join("")
}

type Choices = List<u8> where it.size <= 24

test "after any keys, the screen has the cursor and its stored integer" (choices: Choices) {
  var screen = Screen(numbered)
  frame = screen.press(keys_for(choices))
  (view, detector) = (screen.app.views.cursor, screen.app.detectors.cursor)
  expect frame.text()
    .contains("Reading {100 * view + detector} at detector {detector}, view {view} ")
  cursors = frame.runs().join([]).filter(run => run.style.reverse and run.style.color == :cyan)
  expect cursors.map(run => run.text) == ["+"]
}

test "a screen of any size can be drawn" (columns: u8, rows: u8, ink: Ink) {
  session = ui.Session.new((Int(columns), Int(rows) / 4))
  var screen = Screen { app: App.new(numbered), session, ink }
  expect screen.press("").columns == columns
}

test "resizing the terminal keeps the zoom, the axis and the cursor" {
  var screen = Screen(numbered)
  small = screen.press("++ljj>").text()
  screen.session.resize((120, 40))
  large = screen.press("").text()
  for text in ["Sinogram ×4", "axis 50.0", "Reading 2251 at detector 51, view 22"] {
    expect small.contains(text) and large.contains(text)
  }

  screen.session.resize((80, 24))
  expect large != small and screen.press("").text() == small
}

// A scan of one pin, whose shadow is the only thing in the sinogram.
fn pin_study(center: Point) -> Study {
  pin = phantom.Disk { center, radius: 0.06, density: 30.0 }
  shape = geometry.Geometry { views: 34, detectors: 48, arc: :full }
  Study.new("pin", phantom.scan_of([pin], shape, [], 1))
}

// Returns the characters in each row of the screen, from one column up to another.
fn cells(screen: Str, start: Size, end: Size) -> List<Char> {
  screen.lines()[2..19].flat_map(line => copy line.char_list()[start..end])
}

test "with the slice's cursor on a pin, the lit track lies in the pin's shadow" {
  (typed, center) = each(
    ("", Point { x: -0.52, y: -0.15 }),
    ("d".repeat(15) + "w".repeat(16), Point { x: 0.18, y: 0.6 }),
  )
  study = pin_study(center)
  lit = cells(screen_after(study, typed), 1, 55)
  unlit = cells(screen_after(study, "{typed}t"), 1, 55)
  expect lit.count(cell => cell == '*') >= 14 and not unlit.has('*')
  for at, cell in lit {
    // Air is drawn as @ or #.
    if cell == '*' { expect unlit[at] is not '@' | '#' }
  }
}

test "the ray of a reading on the track goes through the slice's cursor" {
  // Views 10 and 20 are a quarter and half of the way around.
  down = screen_after(numbered, "\r").lines()[2..13].map(line => copy line.char_list()[57..79])
  expect down.count(row => row[5] == '~') == 10 and down[6][5] == '+'
  across = screen_after(numbered, "{"k".repeat(10)}\r").lines()[8]
  expect across.contains("│~~~~~+~~~~~~~~~~~~~~~~│")
}

test "the screen says where the point's track crosses the cursor's view" {
  expect screen_after(numbered, "")
    .contains("Point (-26.2, -7.4) is behind detector 76 in this view")
  corner = "a".repeat(20) + "w".repeat(30) + "k".repeat(5)
  expect screen_after(numbered, corner).contains("Point (-49.6, 49.6) is out of sight in this view")
}

// Detectors 20 and 70 are stuck, view 5 is dropped, and half of view 30 is too bright.
fn faulty_scan() -> Scan {
  var rows = numbered_scan(40).readings.rows
  for edit view in rows { (view[20], view[70]) = (9999, 9999) }
  rows[5].fill(0)
  rows[30][..50].fill(9999)
  Scan { readings: Grid.new(100, rows) }
}

const faulty = Study.new("faulty.pgm", faulty_scan())

test "faults are listed, and pointed at while they're in sight" {
  screen = screen_after(faulty, "")
  expect screen.contains("2 suspect detectors") and screen.contains("│20 70 ")
  expect screen.contains("2 bad views") and screen.contains("│5 30 ")
  expect screen.count("▲") == 2 and screen.count("◀") == 2
  closer = screen_after(faulty, "+++n")
  expect closer.count("▲") == 1 and closer.count("◀") == 0
}

test "a suspect's arrow is under the cursor that has jumped to it" {
  lines = screen_after(faulty, each("n", "++n")).lines()[3..19].map(line => line.char_list())
  column = lines.filter_map(line => line[..55].find('+'))[0]
  expect lines[15][column] == '▲'
}

test "a bad view's arrow is beside the cursor that has jumped to it" {
  lines = screen_after(faulty, each("v", "++v")).lines()[3..19].map(line => line.char_list())
  expect lines.filter(line => line[..55].has('+')).map(line => line.has('◀')) == [true]
}

test "n and N go around the suspects, and v and V around the bad views" {
  (typed, place) = each(
    ("n", "detector 70, view 20"),
    ("nn", "detector 20, view 20"),
    ("N", "detector 20, view 20"),
    ("v", "detector 50, view 30"),
    ("vv", "detector 50, view 5"),
    ("++++VN", "detector 20, view 5"),
  )
  expect screen_after(faulty, typed).contains("at {place} ")
}

test "the screen says what's wrong under the cursor" {
  both = screen_after(faulty, "nV")
  expect both.contains("Suspect 2 of 2: disagrees in 38 of 40 views, ring radius 20.5")
  expect both.contains("Bad view 1 of 2: dropped, every reading is 0")
  expect screen_after(faulty, "v").contains("Bad view 2 of 2: disagrees at 49 of 100 detectors")
  expect not screen_after(faulty, "").contains("disagrees")
}

test "each member of a block is listed, marked, jumped to and left out of the mended slice" {
  setup = Setup { faults: [:in_detectors(80, 95, :times(0.8)), :in_views(100, 107, :times(0.6))] }
  study = Study.new("blocks.pgm", setup.scan())
  screen = screen_after(study, "n")
  expect screen.contains("Reading 12663 at detector 80, view 90 ")
  expect screen.contains("Suspect 1 of 16: disagrees in 172 of 180 views")
  expect screen.contains("16 suspect detectors") and screen.contains("8 bad views")
  expect screen.count("▲") == 4 and screen.count("◀") == 1
  expect screen_after(study, "n".repeat(16) + "v".repeat(8)).contains("at detector 95, view 107 ")

  (detectors, views) = setup.planted()
  omitted = slice.Omitted { detectors: Set.of(detectors), views: Set.of(views) }
  mended =
    slice.reconstruct(slice.Projections(study.scan, omitted), study.scan.centered_geometry()).mended
  expect App.new(study).pictures.mended.rows == mended.rows
}

test "with no faults, the jump keys do nothing" {
  expect screen_after(numbered, "nNvV") == screen_after(numbered, "")
  expect screen_after(numbered, "").contains("0 suspect detectors")
}

test "m mends the slice, and leaves the sinogram and its readings alone" {
  (raw, mended) = (screen_after(faulty, "n"), screen_after(faulty, "nm"))
  expect mended.contains("Slice, mended") and mended.contains("Reading 9999 at")
  expect cells(mended, 57, 79) != cells(raw, 57, 79)
  expect cells(mended, 1, 55) == cells(raw, 1, 55)
  expect screen_after(faulty, "nmm") == raw
}

test "? lists the keys, which rest until it's closed" {
  expect screen_after(numbered, "?").contains("n N           next, previous suspect detector")
  expect screen_after(numbered, each("?l?", "?l\x1b")) == screen_after(numbered, "")
}

test "q quits, even from the list of keys" {
  var screen = Screen(numbered)
  _ = screen.press(each("q", "?q"))
  expect screen.session.has_quit()
}

// The plain scan, with detector 100 dead and so many views dropped from the start.
fn study_that_lost(views: Size) -> Study {
  faults: List<plain_scan.Fault> = [
    :in_views(0, views - 1, :set_to(0.0)),
    :in_detectors(100, 100, :set_to(0.0)),
  ]
  Study.new("lost.pgm", Setup { faults, seed: 1 }.scan())
}

test "with half of the views bad, the list doesn't call the detectors sound" {
  study = study_that_lost(90)
  expect study.faults.bad_views == grid.lines_where(90, _ => true)
  screen = screen_after(study, "")
  expect screen.contains("│Too few good views") and not screen.contains("suspect detector")
  expect screen_after(study, "n") == screen
}

test "with just over half of the views good, a dead detector is listed" {
  screen = screen_after(study_that_lost(89), "n")
  expect screen.contains("│1 suspect detector") and not screen.contains("Too few")
  expect screen.contains("at detector 100, ")
}

test "however many views are lost, a dead detector is listed or the list says it can't tell" (
  views: u8,
  losses: u8,
) {
  total = 8 + Int(views) % 24
  lost = Int(losses) % (total + 1)
  var rows = copy numbered_scan(40).readings.rows[..total]
  for edit view in rows { view[20] = 0 }
  for edit view in rows[..lost] { view.fill(0) }
  screen = screen_after(Study.new("lost.pgm", Scan { readings: Grid.new(100, rows) }), "")
  expect screen.contains("│1 suspect detector") == (2 * lost < total)
  expect screen.contains("│Too few good views") == (2 * lost >= total)
}

test "v goes to a repeated view, which is called that unless it's blank" {
  setup = Setup { faults: [:in_views(160, 161, :set_to(0.0))], seed: 1 }
  study = Study.new("lost.pgm", plain_scan.with_repeats(setup.scan(), [100, 140, 141, 142]))
  screen = screen_after(study, "v")
  expect screen.contains("at detector 128, view 100 ")
  expect screen.contains("Bad view 1 of 6: repeated, every reading is as in view 99")
  expect screen_after(study, "v".repeat(6)).contains("Bad view 6 of 6: dropped")
}

test "a faint detector is listed, with a count of the views that show it" {
  study = Study.new("ring.pgm", Setup { faults: [:in_detectors(70, 70, :times(0.97))] }.scan())
  screen = screen_after(study, "n")
  expect screen.contains("│1 suspect detector") and screen.contains("at detector 70, ")
  expect screen.contains("Suspect 1 of 1: disagrees in 180 of 180 views")
}

const turned = Study.new("turned.pgm", plain_scan.turned.scan())

// These take the cursor from view 90, where it starts.
fn keys_to_view(view: Int) -> Text {
  (if view < 90 { "k" } else { "j" }).repeat((view - 90).abs())
}

test "with the axis set, Enter goes to the pin's shadow, and the ray crosses the point" {
  (view, detector) = each((0, 73), (45, 121), (90, 207), (135, 159))
  screen = screen_after(turned, "{keys_to_view(view)}\r", axis: 139.8)
  expect screen.contains("axis 139.8") and screen.contains("at detector {detector}, view {view} ")
  expect screen.contains("Point (-67.0, -19.0) is behind detector {detector} ")
  expect turned.scan.readings.rows[view][detector] < 18_000

  slice_rows = screen.lines()[2..13].map(line => copy line.char_list()[57..79])
  expect slice_rows[6][5] == '+'
  if view % 90 == 0 {
    expect slice_rows.count(row => row[5] == '~') == 10
  } else {
    expect slice_rows[6].count(cell => cell == '~') == 21
  }
}

test "the pin is a solid spot under the point once the axis is set, in both slices" {
  var app = App.new(turned)
  expect app.pictures.as_scanned.rows[73][30] < 30_000
  app.set_axis(139.8)
  for picture in [app.pictures.as_scanned, app.pictures.mended] {
    expect picture.rows[72..=74].all(row => row[29..=31].all(shade => shade == 65535))
  }
}

test "keys move the axis by half a detector or by five, as far as the ends of the row" {
  (typed, axis) = each(
    ("", "127.5"),
    ("}}", "137.5"),
    ("}}>>>>>", "140.0"),
    ("}}>>>>><", "139.5"),
    ("\{", "122.5"),
  )
  expect screen_after(turned, typed).contains("axis {axis}")
  expect screen_after(numbered, each("<", "\{"), axis: 0.3).contains("axis 0.0")
}

test "F brings back the screen that it opened with" {
  expect screen_after(turned, "}}>>>>><F") == screen_after(turned, "")
}

test "with the axis at the end of the row, the point is out of sight in some views" {
  screen = screen_after(turned, "}\r", axis: 253.0)
  expect screen.contains("axis 255.0") and screen.contains("at detector 128, view 90 ")
  expect screen.contains("Point (-67.0, -19.0) is out of sight in this view")
}

test "the axis is shown however long the name is, and while the keys are listed" {
  study = Study { ..numbered, name: "scans/".repeat(each(1, 10, 50)) }
  expect screen_after(study, each(">", ">?")).contains("axis 50.0")
}

test "every key is listed, inside a screen of 80 by 24" {
  screen = screen_after(numbered, "?")
  for (key, meaning) in keys.help { expect screen.contains("│ {key.pad_end(14)}{meaning} ") }
  expect screen.contains("< >") and screen.contains("\{ }")
}

const turned_faulty =
  Study.new("turned.pgm", Setup { ..plain_scan.turned, faults: plain_scan.turned_faults }.scan())

test "a ring's radius is its detector's distance from the axis, and the faults stay as they are" {
  (axis, radius) = each<(Along, Str)>((127.5, "27.5"), (139.8, "39.8"), (0.0, "100.0"))
  screen = screen_after(turned_faulty, "N", axis: axis)
  expect screen.contains("at detector 100, ") and screen.contains("ring radius {radius}\n")
  expect screen.contains("│17 suspect detectors") and screen.contains("│11 bad views")
  expect (turned_faulty.faults.suspects, turned_faulty.faults.bad_views)
    == Setup { faults: plain_scan.turned_faults }.planted()
}

test "the axis's mark is above the cursor on its detector, and hides no suspect's arrow" {
  typed = each("n", "+n", "++n", "++++n")
  lines =
    screen_after(faulty, typed, axis: 70.0).lines()[2..19].map(line => copy line.char_list()[..55])
  column = lines.filter_map(line => line.find('+'))[0]
  expect lines[0][column] == '▼' and lines[16][column] == '▲'
}

test "the axis's mark follows it, for as long as it's in sight" {
  // At the closest zoom, 50 cells show detectors 46 to 53.
  (axis, column) =
    each<(Along, Size?)>((45.4, none), (45.5, 4), (49.5, 29), (50.0, 32), (53.4, 53), (53.5, none))
  expect screen_after(numbered, "++++", axis: axis).lines()[2].char_list().find('▼') == column
}

test "the axis's mark spoils no detector's number" (place: u16) {
  ruler =
    screen_after(numbered, "", axis: Along.units(Int(place) % 991)).lines()[2].char_list()[1..55]
  words = ruler.map(cell => "{cell}").join("").words().map(word => "{word}")
  expect words.count(word => word == "▼") == 1 and words.size >= 5
  expect words.all(word => ["▼", "0", "24", "48", "72", "96"].has(word))
}

test "f finds the axis, wherever it was, and the screen is as if she had set it there" {
  start = each<Along>(0.0, 127.5, 255.0)
  expect screen_after(turned, "f", axis: start) == screen_after(turned, "", axis: 139.8)
}

test "f leaves the faults, the cursor and the sinogram's part of the scan as they were" {
  var screen = Screen(turned_faulty)
  _ = screen.press("++Nv")
  before = copy screen.app
  text = screen.press("f").text()
  after = screen.app
  expect 138.8 <= after.geometry.axis() <= 140.8
  expect text.contains("ring radius {after.geometry.axis() - 100.0}\n")
  expect after.views == before.views and after.detectors == before.detectors
}

test "if f finds no axis, it stays where it was, and the screen says so" {
  setup = each(
    Setup { radius: 0.0, seed: 1 },
    Setup { ..plain_scan.turned, axis: 200.0 },
    Setup { ..plain_scan.turned, faults: [:in_views(0, 89, :set_to(0.0))] },
  )
  screen = screen_after(Study.new("scans/".repeat(20), setup.scan()), "f", axis: 130.0)
  expect screen.contains("Can't find the axis") and screen.contains("axis 130.0")
}

test "that message lasts until the next key, whatever it is" {
  key = each("l", "x", "\t", "\x1b", "?", ">", "\x0c")
  expect screen_after(faulty, "nVf").contains("Can't find the axis")
  expect screen_after(faulty, "nVf{key}") == screen_after(faulty, "nV{key}")
}

test "r says what came of it beside the axis, and changes nothing else" {
  (outcome, wording) = each<(Message, Str)>(
    (:report_written, "Report written"),
    (:report_failed, "Can't write the report"),
    (:no_report_file, "Start with --report NAME"),
  )
  study = Study { ..faulty, name: each("s.pgm", "scans/".repeat(20)) }
  var screen = Screen { app: App.new(study), outcome }
  lines = screen.press("+nVm>r").text().lines()
  expect lines[0].ends_with(" {wording}  axis 50.0")
  expect study.name != "s.pgm" or lines[0].starts_with(" s.pgm: 100 detectors, 40 views over 360°")
  expect lines[1..] == screen_after(study, "+nVm>").lines()[1..]
}

test "what r says lasts until the next key, and takes the place of what f said" {
  key = each("l", "x", "\t", "\x1b", "?", "}", "\x0c", "f", "r")
  expect screen_after(faulty, "nVr{key}") == screen_after(faulty, "nV{key}")
  expect screen_after(faulty, "fr") == screen_after(faulty, "r")
}

test "? lists r, which rests until the list is closed" {
  expect screen_after(numbered, "?").contains("r             write the report")
  expect screen_after(numbered, "?r") == screen_after(numbered, "?")
}
