// The lines of text that say what's under the cursors, and what was found.
import ./app { App }

pub fn heading(app: App) -> Text {
  geometry = app.geometry
  detectors = geometry.detectors.with_noun("detector", "detectors")
  views = geometry.views.with_noun("view", "views")
  "{app.study.name}: {detectors}, {views} over {geometry.arc.degrees}°"
}

pub fn reading(app: App) -> Text {
  claim result.starts_with(
    " Reading {app.study.scan.readings.rows[app.views.cursor][app.detectors.cursor]} at detector {app.detectors.cursor}, view {app.views.cursor} "
  )

  degrees = app.geometry.degrees(app.views.cursor).to_fixed(1)
  " Reading {app.reading()} at detector {app.detectors.cursor}, view {app.views.cursor} ({degrees}°)"
}

// The point is measured from the axis, in detectors.
pub fn point(app: App) -> Text {
  scale = F64(app.detectors.total) / 2.0
  place = "({(app.point().x * scale).to_fixed(1)}, {(app.point().y * scale).to_fixed(1)})"
  match app.track_at(app.views.cursor) {
    some(detector) => " Point {place} is behind detector {detector} in this view"
    none => " Point {place} is out of sight in this view"
  }
}

pub fn suspects_heading(app: App) -> Text {
  if app.study.has_too_few_good_views() { return "Too few good views" }
  app.study.faults.suspects.size.with_noun("suspect detector", "suspect detectors")
}

// Returns a line for the cursor's detector if it's a suspect, and one for its view if that's bad.
pub fn findings(app: App) -> List<Text> {
  found = app.study.faults
  (view, detector) = (app.views.cursor, app.detectors.cursor)
  var lines = List<Text>()
  if found.suspects.find(detector) is some(rank) {
    count = found.detector_verdicts[detector].disagreements
    radius = app.geometry.ring_radius(detector)
    lines.push(
      " Suspect {rank + 1} of {found.suspects.size}: disagrees in {count} of {app.views.total} views, ring radius {radius}"
    )
  }

  if found.bad_views.find(view) is some(rank) {
    reason = match app.study.flaw_of(view) {
      :dropped => "dropped, every reading is {app.reading()}"
      :repeated => "repeated, every reading is as in view {view - 1}"
      :disagrees => {
        "disagrees at {found.view_verdicts[view].disagreements} of {app.detectors.total} detectors"
      }
    }

    lines.push(" Bad view {rank + 1} of {found.bad_views.size}: {reason}")
  }

  lines
}
