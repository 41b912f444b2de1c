// These tests run the real main on a fake terminal. Time is simulated, so waiting takes no time.
import file_details
import sockets { FakeSignals }
import system { FakeDisk, FakeEnv, FakeLog, FakeStdin, FakeStdout }
import tasks
import unix { FakeTerminal }
import ./plain_scan { Setup, numbered_scan, turned, turned_faults }

fn disk_with_scans() -> FakeDisk {
  var disk = FakeDisk.new()
  disk.files["scan.pgm"] = copy "P2 3 3 4095\n1 2 3\n4 1234 6\n7 8 9\n".bytes
  disk.files["scan.raw"] = [1, 0, 2, 1, 3, 0]
  disk.files["rod.pgm"] = rod_pgm().into_bytes()
  disk
}

// The two detectors at each end read 0, which is air in attenuations, and dead in counts.
fn rod_pgm() -> Text {
  var file = "P2 20 12 9999\n"
  for view in 0..12 { file.add("0 0 {"{5000 + 10 * view} ".repeat(16)}0 0\n") }
  file
}

with Env = FakeEnv { vars: Map(), arguments: ["scan.pgm"] },
  Fs, Disk, FileInfo, FileControl = disk_with_scans(),
  Log = FakeLog.new(),
  Signals = FakeSignals.new(),
  Stdin = FakeStdin { input: [], stays_open: true },
  Stdout, Console = FakeStdout.new(),
  Terminal = FakeTerminal.new()

// Types the keys, and then q.
fn run(arguments: Str, keys: Str = "") -> u8 {
  // If the q were lost, the program would rightly keep running.
  run_as_written()
  Env.arguments = arguments.words().map(word => "{word}")
  if not keys.is_empty() { Stdin.after(500ms, keys) }
  Stdin.after(1s, "q")
  main()
}

fn has_logged(message: Str) -> Bool { Log.lines.any(line => line.contains(message)) }

fn save_raw(path: Str, scan: Scan) {
  var file = List<u8>()
  for reading in scan.readings.rows.join([]) { file.put_le16(reading) }
  Fs.files[path] = file
}

fn save_pgm(path: Str, scan: Scan) {
  var file = copy "P5 {scan.readings.width} {scan.readings.height()} 65535\n".bytes
  for reading in scan.readings.rows.join([]) { file.put_be16(reading) }
  Fs.files[path] = file
}

test "a PGM is shown until q, and then the terminal is put back" {
  expect run("scan.pgm") == 0 and Terminal.mode is :normal
  expect Stdout.out.contains("scan.pgm: 3 detectors, 3 views over 360°")
  expect Stdout.out.contains("Reading 1234 at detector 1, view 1")
}

test "the pictures are drawn in grays, or with NO_COLOR in characters" {
  has_color = each(true, false)
  Env.vars["TERM"] = "xterm-256color"
  if not has_color { Env.vars["NO_COLOR"] = "1" }
  save_pgm("n.pgm", numbered_scan(40))
  expect run("n.pgm") == 0 and Stdout.out.contains("Reading 2050 at detector 50, view 20")
  expect Stdout.out.contains("▀") == has_color and Stdout.out.contains("*") != has_color
}

test "a raw file is shown with the width and the arc that are given" {
  expect run("scan.raw --raw 3 --arc half --attenuation") == 0
  expect Stdout.out.contains("3 detectors, 1 view over 180°")
    and Stdout.out.contains("Reading 258 ")
}

test "a scan is made up if there's no file" {
  expect run("--seed 5 --detectors 70 --views 64") == 0
  expect Stdout.out.contains("Made-up scan, seed 5: 70 detectors, 64 views")
}

test "a made-up scan has the arc that's given" {
  expect run("--detectors 64 --views 64 --arc half") == 0 and Stdout.out.contains("over 180°")
}

test "--attenuation decides whether a reading of 0 can be air" {
  (arguments, count) = each(("rod.pgm", 4), ("rod.pgm --attenuation", 0))
  expect run(arguments) == 0 and Stdout.out.contains("{count} suspect detectors")
}

test "a file that can't be read is reported before the screen opens" {
  (arguments, message) = each(
    ("lost.pgm", "no such file"),
    ("scan.raw", "isn't a PGM"),
    ("scan.raw --raw 2", "whole number of views"),
  )
  expect run(arguments) == 1 and has_logged(message) and Stdout.out.is_empty()
}

test "options that are out of range or don't go together are refused" {
  arguments = each(
    "--raw 3",
    "--attenuation",
    "scan.pgm --seed 1",
    "scan.pgm --views 64",
    "scan.pgm --detectors 64",
    "scan.raw --raw 0",
    "--views 63",
    "--detectors 16385",
  )
  expect run(arguments) == 2 and Stdout.out.is_empty()
}

test "--axis opens with the axis there, to the nearest tenth" {
  (given, shown) = each(
    ("139.8", "139.8"),
    ("253.04", "253.0"),
    ("99.96", "100.0"),
    ("0", "0.0"),
    ("255", "255.0"),
  )
  expect run("--seed 1 --detectors 256 --views 64 --axis {given}") == 0
  expect Stdout.out.contains("axis {shown}")
}

test "an axis that isn't a number within the row is refused before the screen opens" {
  given = each("255.1", "255.04", "-1", "-0.01", "left", "nan", "inf", "1e300")
  expect run("{each("scan.pgm", "--detectors 256 --views 64")} --axis {given}") == 2
  expect has_logged("--axis") and Stdout.out.is_empty()
}

test "--axis auto opens with the axis that's found" {
  save_raw("turned.raw", turned.scan())
  expect run("turned.raw --raw 256 --axis auto") == 0
  expect Stdout.out.contains("axis 139.8") and not Stdout.out.contains("Can't find")
}

test "--axis auto opens at the middle, and says so, if none is found" {
  setup = each(
    Setup { radius: 0.0, seed: 1 },
    Setup { ..turned, axis: 200.0 },
    Setup { ..turned, faults: [:in_views(0, 89, :set_to(0.0))] },
  )
  save_raw("lost.raw", setup.scan())
  expect run("lost.raw --raw 256 --axis auto") == 0
  expect Stdout.out.contains("axis 127.5") and Stdout.out.contains("Can't find the axis")
}

fn save_faulty_pgm() {
  save_pgm("s.pgm", Setup { ..turned, faults: turned_faults }.scan())
}

test "r replaces what was in the file with the findings" {
  save_faulty_pgm()
  Fs.files["out.txt"] = "An older, longer report\n".repeat(50).into_bytes()
  expect run("s.pgm --report out.txt --axis 139.8", "r") == 0
  expect Stdout.out.contains("Report written") and io.read_text("out.txt") == """
    s.pgm: 256 detectors, 180 views over 360°
    axis 139.8
    detector 100: ring radius 39.8
    detectors 200-215: ring radius 60.2 to 75.2
    views 20-29: dropped
    view 120: disagrees

    """
}

test "the report has the axis as it was at the last r, however fast she types" {
  save_faulty_pgm()
  expect run("s.pgm --report out.txt --axis 139.8", each("rFr}", "rFrq")) == 0
  expect io.read_text("out.txt") == """
    s.pgm: 256 detectors, 180 views over 360°
    axis 127.5
    detector 100: ring radius 27.5
    detectors 200-215: ring radius 72.5 to 87.5
    views 20-29: dropped
    view 120: disagrees

    """
}

test "a made-up scan has a report too" {
  expect run("--seed 2 --report out.txt", "r") == 0
  expect io.read_text("out.txt")
    .starts_with("Made-up scan, seed 2: 512 detectors, 720 views over 360°\naxis 255.5\n")
}

test "the first run in README.md goes as it says" {
  // Ctrl-L draws the whole screen, and not just what has changed.
  Stdin.after(200ms, "fn++cv\x0c")
  expect run("--seed 2 --axis 240 --report out.txt", "mr") == 0
  expect Stdout.out.contains("axis 240.0") and Stdout.out.contains("axis 255.5")
  expect Stdout.out.contains("Suspect 3 of 4: disagrees in 717 of 720 views, ring radius 4.5")
  expect Stdout.out.contains("Bad view 3 of 3: disagrees at 511 of 512 detectors")
  expect io.read_text("out.txt") == """
    Made-up scan, seed 2: 512 detectors, 720 views over 360°
    axis 255.5
    detector 105: ring radius 150.5
    detector 205: ring radius 50.5
    detector 260: ring radius 4.5
    detector 358: ring radius 102.5
    view 26: dropped
    view 313: dropped
    view 569: disagrees

    """
}

test "a scan of one reading has no axis to find, and still has a report" {
  io.save("one.pgm", "P2 1 1 9\n7")
  Stdin.after(200ms, "}f")
  expect run("one.pgm --report out.txt", "r") == 0
  expect Stdout.out.contains("Reading 7 at detector 0, view 0")
  expect Stdout.out.contains("Can't find the axis") and io.read_text("out.txt") == """
    one.pgm: 1 detector, 1 view over 360°
    axis 0.0
    no suspect detectors
    no bad views

    """
}

test "a raw half turn of attenuations is reported about the axis that's found" {
  counts = Setup { ..turned, shape: Geometry { ..turned.shape, arc: :half } }.scan()
  save_raw(
    "t.raw",
    plain_scan.changed(plain_scan.as_attenuations(counts), (view, detector, reading) => {
      if 20 <= view <= 22 { 0 } else if detector == 100 { 30_000 } else { reading }
    }),
  )

  expect run("t.raw --raw 256 --arc half --attenuation --axis auto --report out.txt", "m++]r") == 0
  expect io.read_text("out.txt") == """
    t.raw: 256 detectors, 180 views over 180°
    axis 139.8
    detector 100: ring radius 39.8
    views 20-22: dropped

    """
}

test "nothing is written until she presses r" {
  expect run("{each("--seed 2", "scan.pgm")} --report out.txt", each("", "nvfR", "?r?")) == 0
  expect Fs.changes_tried == 0 and not io.exists("out.txt")
}

test "if r has nowhere to write, it says so, and she carries on" {
  (option, message) =
    each(("--report gone/out.txt", "Can't write the report"), ("", "Start with --report NAME"))
  Stdin.after(200ms, "r")
  expect run("scan.pgm {option}", "l") == 0
  expect Stdout.out.contains(message) and Stdout.out.contains("Reading 6 at detector 2")
  expect io.list_names(".") == ["rod.pgm", "scan.pgm", "scan.raw"]
}

test "the report never replaces the scan, whatever either is called" {
  file_details.make_symlink("scan.pgm", "link")
  scan = io.read("scan.pgm")
  names = ["scan.pgm", "./scan.pgm", "../here/scan.pgm", "link"]
  expect run("{names[each(0..4)]} --report {names[each(0..4)]}", "r") == 0
  expect Stdout.out.contains("Can't write the report") and io.read("scan.pgm") == scan
}

// Presses r once something else has happened to the files, while the screen is open.
fn report_after(arguments: Str, change: fn() fails io.Error) {
  (_, code) = tasks.all(
    () => {
      _ = tasks.sleep(200ms)
      change()
    },
    () => run(arguments, "r"),
  )
  expect code == 0
}

// Puts a PGM or a raw scan in the file m. Returns its bytes, and the options that it takes.
fn each_scan() -> (List<u8>, Str) {
  (name, options) = each(("scan.pgm", ""), ("scan.raw", "--raw 3"))
  io.rename("./{name}", "m")
  (io.read("m"), options)
}

test "the report doesn't replace a scan that's been renamed to it" {
  (scan, options) = each_scan()
  report_after("m {options} --report renamed", () => io.rename("m", "renamed"))
  expect Stdout.out.contains("Can't write the report") and io.read("renamed") == scan
}

test "the report doesn't replace a scan whose link now leads elsewhere" {
  (scan, options) = each_scan()
  file_details.make_symlink("m", "latest")
  report_after("latest {options} --report m", () => {
    io.remove("latest")
    file_details.make_symlink("rod.pgm", "latest")
  })

  expect Stdout.out.contains("Can't write the report") and io.read("m") == scan
}

test "an old report is still replaced once the scan has been renamed" {
  scan = io.read("scan.pgm")
  io.save("out.txt", "The last report\n")
  report_after("scan.pgm --report out.txt", () => io.rename("scan.pgm", "renamed"))
  expect Stdout.out.contains("Report written") and io.read_text("out.txt") == small_report
  expect io.read("renamed") == scan
}

test "the report doesn't replace a scan whose folder has been renamed" {
  io.make_folders("d")
  save_pgm("d/n.pgm", numbered_scan(40))
  scan = io.read("d/n.pgm")
  report_after("d/n.pgm --report e/n.pgm", () => io.rename("d", "e"))
  expect Stdout.out.contains("Can't write the report") and io.read("e/n.pgm") == scan
}

test "the report is still written once the scan has been deleted" {
  save_pgm("n.pgm", numbered_scan(40))
  report_after("n.pgm --report out.txt", () => io.remove("n.pgm"))
  expect Stdout.out.contains("Report written") and io.read_text("out.txt") == """
    n.pgm: 100 detectors, 40 views over 360°
    axis 49.5
    no suspect detectors
    no bad views

    """
}

type Name = m | other | out

// What may happen to the files while the screen is open. A move to another disk makes a new file.
type Shuffle = rename | move_to_disk | hard_link | symlink | remove

fn Shuffle.apply(self, from: Name, to: Name) {
  (source, target) = (from.path(), to.path())
  if from == to { return }
  match self {
    :rename => io.rename(source, target)
    :move_to_disk => {
      io.save("moving", io.read(source))
      io.remove(source)
      io.rename("moving", target)
    }
    :hard_link => file_details.make_hard_link(source, target)
    :symlink => {
      io.remove(target)
      file_details.make_symlink(source, target)
    }
    :remove => io.remove(source)
  }
}

fn Name.path(self) -> Path {
  match self {
    :m => "m"
    :other => "other"
    :out => "out"
  }
}

fn names_that_hold(scan: [u8]) -> List<Name> {
  Name.all.filter(name => (io.read(name.path()) catch _ { [] }) == scan)
}

test "whatever happens to its names, every one that leads to the scan still does after r" (
  shuffles: [(Shuffle, Name, Name); 3],
  report: Name,
) {
  (scan, options) = each_scan()
  file_details.make_symlink("m", "other")
  var holders = List<Name>()
  report_after("{each("m", "other")} {options} --report {report.name}", () => {
    // Some can't be done, such as renaming a file that's gone.
    for (shuffle, from, to) in shuffles {
      shuffle.apply(from, to) catch _ {}
    }

    holders = names_that_hold(scan)
  })

  expect names_that_hold(scan) == holders
}

// Returns the app, its scan's file, and what's in out.txt, which may be missing.
fn ready_to_report() -> (App, Source?, List<u8>?) {
  if each(false, true) { io.save("out.txt", "The last report\n") }
  (
    App.new(Study.new("scan.pgm", Scan { readings: scan_file.read_pgm(io.read("scan.pgm")) })),
    Source { path: "scan.pgm", file: io.open("scan.pgm") },
    Fs.files.get("out.txt"),
  )
}

const small_report =
  "scan.pgm: 3 detectors, 3 views over 360°\naxis 1.0\nno suspect detectors\nno bad views\n"

test "a disk that's nearly full leaves the file as it was" {
  (app, source, before) = ready_to_report()
  names = io.list_names(".")
  Fs.free_bytes = each(0, 1, 50)
  expect write_report(app, "out.txt", source) == :report_failed
  expect Fs.files.get("out.txt") == before and io.list_names(".") == names
}

test "wherever the disk or the power fails, the report is whole or isn't written" {
  set_time_limit(120s)
  (app, source, before) = ready_to_report()
  moment = each(0..30)
  if each(false, true) { Fs.failing_calls = [moment] } else { Disk.power_loss_after = moment }
  outcome = write_report(app, "out.txt", source)
  Disk.restart(each(0..10))
  is_whole = Fs.files.get("out.txt") == some(copy small_report.bytes)
  expect is_whole or (outcome == :report_failed and Fs.files.get("out.txt") == before)

  // Otherwise there are later moments to try.
  if moment == 29 { expect outcome == :report_written }
}

test "the scan is kept when the disk can't say whether it's the report's file" {
  (app, source, _) = ready_to_report()
  scan = io.read("scan.pgm")
  Fs.failing_calls = [each(0..5)]
  expect write_report(app, "./scan.pgm", source) == :report_failed
  expect Fs.files.get("scan.pgm") == some(scan)
}

test "Ctrl-C isn't a success" {
  run_as_written()
  Stdin.after(1s, "\x03")
  expect main() == 130
}

test "the terminal is put back after SIGTERM" {
  run_as_written()  // If the signal were lost, the program would rightly keep running.
  Signals.after(1s, :term)
  _ = main()
  expect Terminal.mode is :normal and Signals.exit_signal == :term
}

test "it says so if there's no terminal" {
  Terminal.attached = false
  expect main() == 1 and has_logged("can't use the terminal")
}
