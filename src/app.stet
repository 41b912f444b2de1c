// What the engineer is looking at, and what she can do to it. This knows nothing about the screen.
import ./axis_finder
import ./contrast { Adjustment, Contrast }
import ./faults { Faults }
import ./geometry { Along, Geometry, Point }
import ./grid { Extent }
import ./jump { Way }
import ./scan { Scan }
import ./slice
import ./viewport { Viewport }

pub table Heading | x: Int | y: Int {
  left            | -1     | 0
  right           | 1      | 0
  up              | 0      | -1
  down            | 0      | 1
}

// A stride is a small share of what's shown, and a step is a single reading.
pub type Pace = stride | step

fn Pace.along(self, viewport: Viewport) -> Size {
  match self {
    :stride => viewport.stride()
    :step => 1
  }
}

pub type Command =
  | move(Heading, Pace)
  | pan(Heading)
  | zoom_in
  | zoom_out
  | adjust(Adjustment)
  | fit_contrast
  | show_all
  | move_point(Heading, Pace)
  | go_to_track
  | move_axis(Along)
  | center_axis
  | find_axis
  | toggle_highlights
  | toggle_mended
  | toggle_help
  | jump_to_suspect(Way)
  | jump_to_bad_view(Way)

// What the top line says about the last key.
pub table Message | wording: Str               | is_complaint: Bool {
  no_axis         | "Can't find the axis"      | true
  report_written  | "Report written"           | false
  report_failed   | "Can't write the report"   | true
  no_report_file  | "Start with --report NAME" | true
}

// A scan, and all that's worked out from it before the screen opens.
pub data Study { name: Text, scan: Scan, faults: Faults, projections: slice.Projections }

pub fn Study.new(name: Text, take scan: Scan) -> Study {
  claim identical(result.scan, old scan)
  claim identical(result.faults, faults.find(old scan))

  found = faults.find(scan)
  omitted = slice.Omitted { detectors: Set.of(found.suspects), views: Set.of(found.bad_views) }
  projections = slice.Projections(scan, omitted)
  Study { name, scan, faults: found, projections }
}

// A suspect has to disagree in more than half of all the views, and bad ones don't count. So with
// this many bad, having no suspects says nothing about the detectors.
pub fn Study.has_too_few_good_views(self) -> Bool {
  2 * @faults.bad_views.size >= @scan.readings.height()
}

pub type Flaw = dropped | repeated | disagrees

// Says what's wrong with a bad view.
pub fn Study.flaw_of(self, view: Size) -> Flaw {
  if faults.is_dropped(@scan.readings.rows[view]) { return :dropped }
  if @faults.repeats.has(view) { :repeated } else { :disagrees }
}

pub type App {
  // This is frozen because the App is copied for each key.
  pub readonly study: Frozen<Study>,
  // This has the axis that the object turns about, as she has set it.
  pub readonly geometry: Geometry,
  pub readonly pictures: Frozen<slice.Pictures>,
  pub readonly views: Viewport,
  pub readonly detectors: Viewport,
  pub readonly magnification: Extent = 1,
  pub readonly contrast: Contrast,
  // The slice's cursor. It starts off the axis, where its track is wavy.
  pub readonly slice_column: Viewport = Viewport.at(30, slice.size),
  pub readonly slice_row: Viewport = Viewport.at(73, slice.size),
  pub readonly shows_highlights: Bool = true,
  // Whether the slice does without the faults. The sinogram never does.
  pub readonly is_mended: Bool = false,
  pub readonly shows_help: Bool = false,
  pub readonly message: Message? = none,
}
  claim @views.total == @study.scan.readings.rows.size
  claim @detectors.total == @study.scan.readings.width
  claim @slice_column.total == slice.size and @slice_row.total == slice.size
  claim @geometry.views == @views.total
    and @geometry.detectors == @detectors.total
    and @geometry.arc == @study.scan.arc
  // The slice is never left over from another axis.
  claim identical(@pictures.value, slice.reconstruct(@study.projections, @geometry))

pub fn App.new(take study: Study) -> App {
  claim identical(result.study.value, old study)
  claim result.geometry.axis() == result.geometry.middle()

  shape = study.scan.centered_geometry()
  pictures = Frozen.of(slice.reconstruct(study.projections, shape))
  views = Viewport.new(study.scan.readings.height())
  detectors = Viewport.new(study.scan.readings.width)
  contrast = Contrast.fitted(study.scan.readings, views.shown, detectors.shown)
  App { study: Frozen.of(study), geometry: shape, pictures, views, detectors, contrast }
}

// The stored integer under the cursor.
pub fn App.reading(self) -> u16 { @study.scan.readings.rows[@views.cursor][@detectors.cursor] }

// The point under the slice's cursor.
pub fn App.point(self) -> Point { slice.point_at(@slice_column.cursor, @slice_row.cursor) }

// Returns the detector at which the point's track crosses this view, if it does.
pub fn App.track_at(self, view: Size) -> Size? {
  spec point = slice.point_at(@slice_column.cursor, @slice_row.cursor)

  claim if @detectors.total <= geometry.widest {
    @geometry.is_behind(result, @geometry.shadow_of(point, view))
  }

  @geometry.detector_behind(@point(), view)
}

pub fn App.apply(edit self, command: Command) {
  // No key changes the scan.
  claim identical(@study, old @study)

  // Zoom and contrast leave the cursor where it was, and so the value under it too.
  claim if command is :zoom_in | :zoom_out | :adjust(_) | :fit_contrast | :show_all {
    @views.cursor == old @views.cursor
      and @detectors.cursor == old @detectors.cursor
      and @reading() == (old self).reading()
  }

  claim if command is :jump_to_suspect(way) {
    @detectors.cursor
      == (jump.target(@study.faults.suspects, old @detectors.cursor, way)
        else old @detectors.cursor)
  }

  claim if command is :jump_to_bad_view(way) {
    @views.cursor
      == (jump.target(@study.faults.bad_views, old @views.cursor, way) else old @views.cursor)
  }

  // A jump stops at a fault if there's any, and leaves the cursor's other line as it was.
  claim if command is :jump_to_suspect(_) {
    @views.cursor == old @views.cursor
      and (@study.faults.suspects.is_empty() or @study.faults.suspects.has(@detectors.cursor))
  }

  claim if command is :jump_to_bad_view(_) {
    @detectors.cursor == old @detectors.cursor
      and (@study.faults.bad_views.is_empty() or @study.faults.bad_views.has(@views.cursor))
  }

  claim if command is :go_to_track {
    @views.cursor == old @views.cursor
      and @detectors.cursor == ((old self).track_at(@views.cursor) else old @detectors.cursor)
  }

  // The axis stops at the ends of the row, and no other key moves it.
  claim @geometry.axis() == match command {
    :move_axis(distance) => ((old @geometry).axis() + distance).clamp(0.0, @geometry.last())
    :center_axis => @geometry.middle()
    :find_axis => axis_finder.find(@study.scan, @study.faults) else (old @geometry).axis()
    else => (old @geometry).axis()
  }

  // Setting it moves neither cursor, and leaves the sinogram as it was.
  claim if command is :move_axis(_) | :center_axis | :find_axis {
    identical(self, App { ..old self, geometry: @geometry, pictures: @pictures, message: @message })
  }

  claim if command is :find_axis and axis_finder.find(@study.scan, @study.faults) is none {
    @message == :no_axis
  } else {
    @message is none
  }

  @dismiss_message()
  match command {
    :move(heading, pace) => {
      @views.move_by(heading.y * pace.along(@views))
      @detectors.move_by(heading.x * pace.along(@detectors))
    }
    :pan(heading) => {
      @views.pan(heading.y)
      @detectors.pan(heading.x)
    }
    :zoom_in => if not (@views.is_closest() and @detectors.is_closest()) {
      @magnify(@magnification * 2)
    }
    :zoom_out => @magnify(@magnification.ceil_div(2))
    :adjust(adjustment) => @contrast = @contrast.adjusted(adjustment)
    :fit_contrast => @fit_contrast()
    :show_all => {
      @magnify(1)
      @fit_contrast()
    }
    :move_point(heading, pace) => {
      @slice_row.move_by(heading.y * pace.along(@slice_row))
      @slice_column.move_by(heading.x * pace.along(@slice_column))
    }
    :go_to_track => if @track_at(@views.cursor) is some(detector) { @detectors.jump_to(detector) }
    :move_axis(distance) => @set_axis((@geometry.axis() + distance).clamp(0.0, @geometry.last()))
    :center_axis => @set_axis(@geometry.middle())
    :find_axis => match axis_finder.find(@study.scan, @study.faults) {
      some(place) => @set_axis(place)
      none => @say(:no_axis)
    }
    :toggle_highlights => @shows_highlights = not @shows_highlights
    :toggle_mended => @is_mended = not @is_mended
    :toggle_help => @shows_help = not @shows_help
    :jump_to_suspect(way) => @detectors.jump_among(@study.faults.suspects, way)
    :jump_to_bad_view(way) => @views.jump_among(@study.faults.bad_views, way)
  }
}

pub fn App.say(edit self, message: Message) { @message = message }

pub fn App.dismiss_message(edit self) { @message = none }

pub fn App.set_axis(edit self, place: Along) {
  require 0.0 <= place <= @geometry.last()

  claim @geometry.axis() == place
  claim identical(self, App { ..old self, geometry: @geometry, pictures: @pictures })

  @geometry = @geometry.with_axis(place)
  @pictures = Frozen.of(slice.reconstruct(@study.projections, @geometry))
}

fn App.magnify(edit self, magnification: Extent) {
  @magnification = magnification
  @views.magnify(magnification)
  @detectors.magnify(magnification)
}

fn App.fit_contrast(edit self) {
  @contrast = Contrast.fitted(@study.scan.readings, @views.shown, @detectors.shown)
}
