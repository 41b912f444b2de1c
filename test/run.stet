// Types into the built program, PROGRAM, on a terminal of its own, and checks what it draws.
//
// This is for real files and real sizes. Whole screens are tested in src/view.tests.
import exec
import io
import net
import settings
import tasks
import extra/tui

// Plays the program's output on `screen`, which is a terminal emulator, until that shows `text`.
fn wait_for(terminal: net.Conn, edit screen: tui.Pane, text: Str) {
  while not screen.frame(0).text().contains(text) {
    output = tasks.limit_waits(120s, () => terminal.next()) catch _ { none }
    _ = screen.push(output else panic("it didn't show {text}, but {screen.frame(0).text()}"))
  }
}

// Each step is some keys to type, and the text that should then be on the screen.
// Returns how long each took.
fn play(command: exec.Command, steps: [(Str, Str)]) -> List<Duration> {
  options = exec.Start {
    input: :terminal,
    output: :terminal,
    rows: 24,
    columns: 80,
    input_permit: exec.any_input(),
  }

  :started(child) = exec.start(command, options) else panic("it didn't start")
  terminal = Exec.stream(child, :input) else panic("it has no terminal")
  var screen = tui.Pane.new(80, 24, 0)
  var times = List<Duration>()
  for (keys, text) in steps {
    start = Clock.monotonic()
    terminal.add(keys.bytes)
    wait_for(terminal, edit screen, text)
    times.push(Clock.monotonic() - start)
  }

  terminal.add("q".bytes)

  // Read to the end, since it can't end while the terminal's buffer is full.
  while tasks.limit_waits(10s, () => terminal.next()) is not none {}
  if not exec.wait_for_end(child) is :exited(0) { panic("it didn't end cleanly") }
  times
}

// Each reading is 10 times its detector plus its view, but detector 3000 is stuck and view 123 is
// dropped. Detectors 3500 to 3531, and views 200 to 231, are a tenth too weak.
fn large_pgm() -> List<u8> {
  var file = copy "P5 4096 3600 65535\n".bytes
  for view in 0..3600 {
    for detector in 0..4096 {
      var reading = 10 * detector + view
      if 3500 <= detector <= 3531 { reading = reading * 9 / 10 }
      if 200 <= view <= 231 { reading = reading * 9 / 10 }
      if detector == 3000 { reading = 777 }
      if view == 123 { reading = 0 }
      file.put_be16(u16(reading))
    }
  }

  file
}

const large_report = """
  large.pgm: 4,096 detectors, 3,600 views over 360°
  axis 2047.5
  detector 3000: ring radius 952.5
  detectors 3500-3531: ring radius 1452.5 to 1483.5
  view 123: dropped
  views 200-231: disagrees

  """

// A cylinder that turns about an axis at 1100.3.
fn turned_pgm() -> List<u8> {
  var file = copy "P5 2048 1800 65535\n".bytes
  for view in 0..1800 {
    center = 1100.3 + 60.0 * (F64(view) / 5.0).to_radians().cos()
    for detector in 0..2048 {
      depth = max(0.0, 700.0 * 700.0 - (F64(detector) - center).powi(2)).sqrt() / 700.0
      file.put_be16(u16((40_000.0 * (-depth).exp()).to_int_clamped(0, 65535)))
    }
  }

  file
}

fn main() {
  program = settings.text("PROGRAM") else panic("PROGRAM isn't set")
  _ = play("{program}", [("", "4 suspect detectors"), ("l", "at detector 257, view 360")])

  io.save("turned.pgm", turned_pgm())
  times = play("{program} turned.pgm", [
    ("", "axis 1023.5"),
    ("}", "axis 1028.5"),
    ("<", "axis 1028.0"),
    ("f", "axis 1100.3"),
    ("\{", "axis 1095.3"),
    ("F", "axis 1023.5"),
  ])

  // This takes the median, since other scripts run at the same time.
  if times[1..].sorted()[2] > 500ms { panic("the axis's keys took {times[1..]}") }

  file = large_pgm()
  io.save("large.pgm", file)
  _ = play("{program} large.pgm --report out.txt", [
    ("", "Reading 22280 at detector 2048, view 1800"),
    ("n", "Reading 777 at detector 3000, view 1800"),
    ("", "Suspect 1 of 33: disagrees in 3567 of 3600 views"),
    ("v", "Bad view 1 of 33: dropped"),
    ("+++]]lj", "Reading 30134 at detector 3001, view 124"),
    ("nv", "Reading 28512 at detector 3500, view 200"),
    ("NNVV", "at detector 3531, view 231"),
    ("f", "Can't find the axis"),
    ("r", "Report written"),
  ])

  written = io.read_text("out.txt")
  if written != large_report { panic("the report says {written}") }

  refusal = [("", "axis"), ("r", "Can't write the report")]
  _ = play("{program} large.pgm --report large.pgm", refusal)
  _ = play("{program} large.pgm --report gone/out.txt", refusal)
  if io.exists("gone") { panic("it made a folder") }
  if not exec.output("{program} --help").contains("--report NAME") {
    panic("--help lacks --report")
  }

  if io.read("large.pgm") != file { panic("the file has changed") }
}
