// sinoview [FILE]
//
// Opens a scan or makes one up, and shows it on the terminal until the user quits.
import cli
import io
import screen_io { ScreenIo }
import terminal
import extra/term_ui as ui
import ./app { App, Message, Study }
import ./geometry { Arc, Geometry }
import ./phantom { Side }
import ./picture { Ink }
import ./report
import ./scan { Scan }
import ./scan_file
import ./view

claim never uses files except [files.read, write_report]

// Shows a sinogram beside its slice, and picks out faulty detectors and bad views. FILE is a PGM
// with a row for each view and a column for each detector. With no FILE, a scan is made up.
data Options {
  file: cli.File?,
  raw: Width?,  // FILE has no header, and rows of this many 16-bit little-endian readings
  attenuation: Bool,  // FILE holds attenuations, in which air is dark, and not counts
  arc: Arc = :full,  // whether the views cover half a turn or a full one
  axis: Text?,  // the detector that the axis is behind, or auto to find it (default: the middle)
  report: cli.File?,  // the text file that the r key writes the findings to, replacing what's in it
  seed: Int?,  // which scan to make up (default: a new one)
  detectors: Side?,  // the width of the made-up scan (default: 512)
  views: Side?,  // the height of the made-up scan (default: 720)
}

type Width = Int where 1 <= it <= Size.largest(), "has to be a width of 1 or more"

Options is cli.Cli {
  file as "FILE",
  raw as "--raw DETECTORS",
  arc as "--arc",
  axis as "--axis A",
  report as "--report NAME"
}

// How long the program has to finish after a signal such as SIGTERM.
const time_to_stop = 5s

fn Options.conflict(self) -> LogLine? {
  if @file is none and (@raw is not none or @attenuation) {
    return "--raw and --attenuation need a FILE"
  }

  if @file is not none and (@seed is not none or @detectors is not none or @views is not none) {
    return "--seed, --detectors and --views are for a made-up scan, and not for a FILE"
  }

  none
}

// The scan's file is kept open, so that it can still be told from others once its name has changed.
type Source { path: Path, file: io.File }

fn open(path: Path, name: Str, options: Options) -> (Study, Source?) {
  file = io.open(path)
  bytes = file.read_all()
  readings = if options.raw is some(detectors) {
    scan_file.read_raw(bytes, detectors)
  } else {
    scan_file.read_pgm(bytes)
  }

  quantity: scan.Quantity = if options.attenuation { :attenuation } else { :counts }
  (Study.new(name, Scan { readings, arc: options.arc, quantity }), Source { path, file })
}

fn make_up(options: Options) -> Study {
  seed = options.seed else Random.below(10_000)
  shape = Geometry {
    views: options.views else 720,
    detectors: options.detectors else 512,
    arc: options.arc,
  }

  Study.new("Made-up scan, seed {seed}", phantom.make_up(shape, seed))
}

// Returns false if the option is neither auto nor a number within the row.
fn set_axis(edit app: App, given: Str) -> Bool {
  if given == "auto" {
    app.apply(:find_axis)
  } else {
    place = given.to_float() else return false
    app.set_axis(app.geometry.nearest(place) else return false)
  }

  true
}

// Whether a path leads to the scan. A move to another disk leaves only a copy, so that counts too.
fn Source.is_at(self, path: Path) -> Bool {
  if io.is_same_file(@path, path) { return true }
  (own, other) = (@file.stat(), io.stat(path) else return false)
  own.is_same_file(other)
    or (own.kind == :file and own.size == other.size and io.read(path) == @file.read_all())
}

fn write_report(app: App, report_path: Path?, source: Source?) -> Message {
  // A file is only changed by one save, which replaces it whole, with the report as it is now.
  claim never uses files except [files.read, io.save]
  claim io.save.calls.size <= 1
  claim before io.save(path, contents, _) {
    report_path == some(path) and contents == report.text(app).bytes
  }

  // The scan is never saved over, under the name that it was opened by or any other.
  claim before io.save(path, _, _) {
    if source is some(scan_source) {
      last io.is_same_file(scan_source.path, path) returned false
        and last io.File.stat(scan_source.file) returned own
        and last io.stat(path) returned found
        and if found is some(other) { (own.device, own.inode) != (other.device, other.inode) }
    }
  }

  // She's told that it's written exactly when it is.
  claim (result == :report_written) == (io.save returned _)

  target = report_path else return :no_report_file
  {
    // This is asked each time, since names may have changed while the screen was open.
    if source is some(scan_source) and scan_source.is_at(target) { return :report_failed }
    io.save(target, report.text(app))
  } catch io.Error(_) {
    return :report_failed
  }

  :report_written
}

// Takes over the terminal, runs the view until it ends, and then puts the terminal back.
fn run_on_screen(edit app: App, report_path: Path?, source: Source?) -> ui.Ending {
  ink: Ink = if terminal.palette(:output) is :ansi256 | :true_color { :grays } else { :characters }
  (ending, received) = terminal.full_screen(time_to_stop, screen => with ScreenIo = screen.io() {
    ui.run(edit app, ui.Options { uses_mouse: false }, (edit draft, edit provider) => {
      with ui.View = edit provider {
        view.show(edit draft, ink, shown => write_report(shown, report_path, source))
      }
    })
  })

  // If a signal stopped the program, it exits by that signal once main has returned.
  if received is some(signal) { Signals.exit_with_signal(signal) }
  ending
}

fn main() -> u8 {
  options = cli.read<Options>("sinoview") catch e { return cli.report(e) }
  if options.conflict() is some(message) { return cli.report(cli.invalid("sinoview", message)) }

  (study, source) = if options.file is some(file) {
    open(file.path(), file.text(), options) catch e {
      return match e {
        io.Error(problem) => io.report(1, "sinoview: {problem}")
        scan_file.Problem(problem) => io.report(1, "sinoview: can't open {file}: {problem}")
      }
    }
  } else {
    (make_up(options), none)
  }

  var app = App.new(study)
  if options.axis is some(given) and not set_axis(edit app, given) {
    last = app.geometry.detectors - 1
    return cli.report(cli.invalid("sinoview", "--axis has to be auto or a number from 0 to {last}"))
  }

  ending = run_on_screen(edit app, options.report?.path(), source) catch e {
    return io.report(1, "sinoview: can't use the terminal: {e}")
  }

  match ending {
    :quit => 0
    :interrupted => 130  // as a shell reports Ctrl-C
  }
}
