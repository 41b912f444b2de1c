// A Session runs the view with no terminal.
import extra/tui { Frame }
import ./app { Study }
import ./grid { Grid }
import ./scan { Scan }

const right = "\x1b[C"
const shift_down = "\x1b[1;2B"

// Each reading says where it is: 1203 is in view 12, at detector 3.
fn numbered_scan() -> Scan {
  rows = List.filled_by(40, view => List.filled_by(100, detector => u16(100 * view + detector)))
  Scan { readings: Grid.new(100, rows) }
}

const numbered = Study.new("numbered.pgm", numbered_scan())

fn render(edit session: ui.Session, edit app: App, ink: Ink = :characters) -> Frame {
  session.render((edit provider) => with ui.View = edit provider { show(edit app, ink) })
}

fn screen_after(study: Study, typed: Str) -> Text {
  var app = App.new(study), session = ui.Session.new((80, 24))
  session.send_keys(typed)
  render(edit session, edit app).text()
}

test "the screen names the scan, and gives the reading under the cursor" {
  screen = screen_after(numbered, "")
  expect screen.contains("numbered.pgm: 100 detectors, 40 views over 360°")
  expect screen.contains("Reading 2050 at detector 50, view 20 (180.0°)")
}

test "keys move the cursor, and pan" {
  expect screen_after(numbered, "hhjlkk").contains("Reading 1949 at")
  expect screen_after(numbered, right).contains("Reading 2053 at")
  expect screen_after(numbered, "+{shift_down}H").contains("Reading 2537 at")
}

test "zoom and contrast change the picture, and not the reading" {
  screen = screen_after(numbered, each("+", "++++", "++-", "]", "[", ",", ".", "++c"))
  expect screen.lines()[2..19] != screen_after(numbered, "").lines()[2..19]
  expect screen.contains("Reading 2050 at")
}

// Draws keys that do something, which random text seldom has.
fn keys_for(choices: [u8]) -> Text {
  all = ["h", "j", "k", "l", "H", "J", "K", "L", "+", "+", "-", "[", "]", ",", ".", "c", "0", right]
  choices.map(choice => all[choice % all.size]).join("")
}

type Choices = List<u8> where it.size <= 24

test "after any keys, the screen has the cursor and its stored integer" (choices: Choices) {
  var app = App.new(numbered), session = ui.Session.new((80, 24))
  session.send_keys(keys_for(choices))
  frame = render(edit session, edit app)
  (view, detector) = (app.views.cursor, app.detectors.cursor)
  expect frame.text()
    .contains("Reading {100 * view + detector} at detector {detector}, view {view} ")
  cursors = frame.runs().join([]).filter(run => run.style.reverse and run.style.color == :cyan)
  expect cursors.map(run => run.text) == ["+"]
}

test "a screen of any size can be drawn" (columns: u8, rows: u8, ink: Ink) {
  var app = App.new(numbered), session = ui.Session.new((Int(columns), Int(rows) / 4))
  expect render(edit session, edit app, ink).columns == columns
}
