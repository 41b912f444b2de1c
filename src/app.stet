// What the engineer is looking at, and what she can do to it. This knows nothing about the screen.
import ./axis { Axis }
import ./contrast { Adjustment, Contrast }
import ./grid { Extent }
import ./scan { Scan }

pub table Heading | x: Int | y: Int {
  left            | -1     | 0
  right           | 1      | 0
  up              | 0      | -1
  down            | 0      | 1
}

// A stride is a small share of what's shown, and a step is a single reading.
pub type Pace = stride | step

pub type Command =
  | move(Heading, Pace)
  | pan(Heading)
  | zoom_in
  | zoom_out
  | adjust(Adjustment)
  | fit_contrast
  | show_all

// A scan, and all that's worked out from it before the screen opens.
pub data Study { name: Text, scan: Scan }

pub fn Study.new(name: Text, take scan: Scan) -> Study { Study { name, scan } }

pub type App {
  // This is frozen because the App is copied for each key.
  pub readonly study: Frozen<Study>,
  pub readonly views: Axis,
  pub readonly detectors: Axis,
  pub readonly magnification: Extent = 1,
  pub readonly contrast: Contrast,
}
  claim @views.total == @study.scan.readings.rows.size
  claim @detectors.total == @study.scan.readings.width

pub fn App.new(take study: Study) -> App {
  views = Axis.new(study.scan.readings.height())
  detectors = Axis.new(study.scan.readings.width)
  contrast = Contrast.fitted(study.scan.readings, views.shown, detectors.shown)
  App { study: Frozen.of(study), views, detectors, contrast }
}

// The stored integer under the cursor.
pub fn App.reading(self) -> u16 { @study.scan.readings.rows[@views.cursor][@detectors.cursor] }

pub fn App.apply(edit self, command: Command) {
  // No key changes the scan.
  claim identical(@study, old @study)

  // Zoom and contrast leave the cursor where it was, and so the value under it too.
  claim if command is :zoom_in | :zoom_out | :adjust(_) | :fit_contrast | :show_all {
    @views.cursor == old @views.cursor
      and @detectors.cursor == old @detectors.cursor
      and @reading() == (old self).reading()
  }

  match command {
    :move(heading, pace) => {
      @views.move_by(heading.y * if pace == :stride { @views.stride() } else { 1 })
      @detectors.move_by(heading.x * if pace == :stride { @detectors.stride() } else { 1 })
    }
    :pan(heading) => {
      @views.pan(heading.y)
      @detectors.pan(heading.x)
    }
    :zoom_in => if not (@views.is_closest() and @detectors.is_closest()) {
      @magnify(@magnification * 2)
    }
    :zoom_out => @magnify(@magnification.ceil_div(2))
    :adjust(adjustment) => @contrast = @contrast.adjusted(adjustment)
    :fit_contrast => @fit_contrast()
    :show_all => {
      @magnify(1)
      @fit_contrast()
    }
  }
}

fn App.magnify(edit self, magnification: Extent) {
  @magnification = magnification
  @views.magnify(magnification)
  @detectors.magnify(magnification)
}

fn App.fit_contrast(edit self) {
  @contrast = Contrast.fitted(@study.scan.readings, @views.shown, @detectors.shown)
}
