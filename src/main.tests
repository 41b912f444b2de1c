// These tests run the real main on a fake terminal. Time is simulated, so waiting takes no time.
import sockets { FakeSignals }
import system { FakeDisk, FakeEnv, FakeLog, FakeStdin, FakeStdout }
import unix { FakeTerminal }
import ./plain_scan { Setup, turned }

fn disk_with_scans() -> FakeDisk {
  var disk = FakeDisk.new()
  disk.files["scan.pgm"] = copy "P2 3 3 4095\n1 2 3\n4 1234 6\n7 8 9\n".bytes
  disk.files["scan.raw"] = [1, 0, 2, 1, 3, 0]
  disk.files["rod.pgm"] = rod_pgm().into_bytes()
  disk
}

// The two detectors at each end read 0, which is air in attenuations, and dead in counts.
fn rod_pgm() -> Text {
  var file = "P2 20 12 9999\n"
  for view in 0..12 { file.add("0 0 {"{5000 + 10 * view} ".repeat(16)}0 0\n") }
  file
}

with Env = FakeEnv { vars: Map(), arguments: ["scan.pgm"] },
  Fs, Disk = disk_with_scans(),
  Log = FakeLog.new(),
  Signals = FakeSignals.new(),
  Stdin = FakeStdin { input: [], stays_open: true },
  Stdout, Console = FakeStdout.new(),
  Terminal = FakeTerminal.new()

fn run(arguments: Str) -> u8 {
  // If the q were lost, the program would rightly keep running.
  run_as_written()
  Env.arguments = arguments.words().map(word => "{word}")
  Stdin.after(1s, "q")
  main()
}

fn has_logged(message: Str) -> Bool { Log.lines.any(line => line.contains(message)) }

test "a PGM is shown until q, and then the terminal is put back" {
  expect run("scan.pgm") == 0 and Terminal.mode is :normal
  expect Stdout.out.contains("scan.pgm: 3 detectors, 3 views over 360°")
  expect Stdout.out.contains("Reading 1234 at detector 1, view 1")
}

test "a raw file is shown with the width and the arc that are given" {
  expect run("scan.raw --raw 3 --arc half --attenuation") == 0
  expect Stdout.out.contains("3 detectors, 1 view over 180°")
    and Stdout.out.contains("Reading 258 ")
}

test "a scan is made up if there's no file" {
  expect run("--seed 5 --detectors 70 --views 64") == 0
  expect Stdout.out.contains("Made-up scan, seed 5: 70 detectors, 64 views")
}

test "a made-up scan has the arc that's given" {
  expect run("--detectors 64 --views 64 --arc half") == 0 and Stdout.out.contains("over 180°")
}

test "--attenuation decides whether a reading of 0 can be air" {
  (arguments, count) = each(("rod.pgm", 4), ("rod.pgm --attenuation", 0))
  expect run(arguments) == 0 and Stdout.out.contains("{count} suspect detectors")
}

test "a file that can't be read is reported before the screen opens" {
  (arguments, message) = each(
    ("lost.pgm", "no such file"),
    ("scan.raw", "isn't a PGM"),
    ("scan.raw --raw 2", "whole number of views"),
  )
  expect run(arguments) == 1 and has_logged(message) and Stdout.out.is_empty()
}

test "options that are out of range or don't go together are refused" {
  arguments = each(
    "--raw 3",
    "--attenuation",
    "scan.pgm --seed 1",
    "scan.pgm --views 64",
    "scan.pgm --detectors 64",
    "scan.raw --raw 0",
    "--views 63",
    "--detectors 16385",
  )
  expect run(arguments) == 2 and Stdout.out.is_empty()
}

test "--axis opens with the axis there, to the nearest tenth" {
  (given, shown) = each(
    ("139.8", "139.8"),
    ("253.04", "253.0"),
    ("99.96", "100.0"),
    ("0", "0.0"),
    ("255", "255.0"),
  )
  expect run("--seed 1 --detectors 256 --views 64 --axis {given}") == 0
  expect Stdout.out.contains("axis {shown}")
}

test "an axis that isn't a number within the row is refused before the screen opens" {
  given = each("255.1", "255.04", "-1", "-0.01", "left", "nan", "inf", "1e300")
  expect run("{each("scan.pgm", "--detectors 256 --views 64")} --axis {given}") == 2
  expect has_logged("--axis") and Stdout.out.is_empty()
}

fn save_raw(path: Str, scan: Scan) {
  var file = List<u8>()
  for reading in scan.readings.rows.join([]) { file.put_le16(reading) }
  Fs.files[path] = file
}

test "--axis auto opens with the axis that's found" {
  save_raw("turned.raw", turned.scan())
  expect run("turned.raw --raw 256 --axis auto") == 0
  expect Stdout.out.contains("axis 139.8") and not Stdout.out.contains("Can't find")
}

test "--axis auto opens at the middle, and says so, if none is found" {
  setup = each(
    Setup { radius: 0.0, seed: 1 },
    Setup { ..turned, axis: 200.0 },
    Setup { ..turned, faults: [:in_views(0, 89, :set_to(0.0))] },
  )
  save_raw("lost.raw", setup.scan())
  expect run("lost.raw --raw 256 --axis auto") == 0
  expect Stdout.out.contains("axis 127.5") and Stdout.out.contains("Can't find the axis")
}

test "Ctrl-C isn't a success" {
  run_as_written()
  Stdin.after(1s, "\x03")
  expect main() == 130
}

test "the terminal is put back after SIGTERM" {
  run_as_written()  // If the signal were lost, the program would rightly keep running.
  Signals.after(1s, :term)
  _ = main()
  expect Terminal.mode is :normal and Signals.exit_signal == :term
}

test "it says so if there's no terminal" {
  Terminal.attached = false
  expect main() == 1 and has_logged("can't use the terminal")
}
