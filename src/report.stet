// The findings as text, for whoever repairs the scanner.
import ./app { App }
import ./geometry { Along, Geometry }
import ./grid { is_rising }
import ./status

// The adjacent detectors or views on one line of the report. The last is included.
data Span { first: Size, last: Size } where first <= last

spec fn Span.has(self, place: Int) -> Bool { @first <= place <= @last }

pub fn text(app: App) -> Text {
  var lines: List<Text> = [printable(status.heading(app)), "axis {app.geometry.axis()}"]
  lines.append(suspect_lines(app))
  lines.append(bad_view_lines(app))
  lines.join("\n") + "\n"
}

// A line break in a file's name would otherwise start a line that could pass for a finding.
fn printable(heading: Str) -> Text {
  var shown = ""
  for char in heading.chars {
    shown.push_char(if char.is_unsafe_to_print() { '?' } else { char })
  }

  shown
}

fn suspect_lines(app: App) -> List<Text> {
  suspects = app.study.faults.suspects
  if suspects.is_empty() {
    return [
      if app.study.has_too_few_good_views() {
        "too few good views"
      } else {
        "no suspect detectors"
      },
    ]
  }

  spans_of(suspects, _ => true).map(span => {
    (least, greatest) = span.ring_radii(app.geometry)
    radii = if least == greatest { "{least}" } else { "{least} to {greatest}" }
    "{span.label("detector")}: ring radius {radii}"
  })
}

fn bad_view_lines(app: App) -> List<Text> {
  bad_views = app.study.faults.bad_views
  if bad_views.is_empty() { return ["no bad views"] }
  spans_of(bad_views, view => app.study.flaw_of(view))
    .map(span => "{span.label("view")}: {app.study.flaw_of(span.first).name}")
}

// Joins the places that are adjacent and of the same kind.
fn spans_of<Kind: Equal>(places: [Size], kind_of: fn(Size) -> Kind) -> List<Span> {
  // No fault is left out, named twice or made up.
  claim every place: Size {
    result.count(span => span.has(place)) == places.count(listed => listed == place)
  }

  // So a span's first member speaks for the others.
  claim every span in result {
    every place in span.first + 1..span.last + 1 { kind_of(place) == kind_of(span.first) }
  }

  // The spans rise, and two touch only if they're of different kinds.
  claim if is_rising(places) {
    every at in 1..result.size {
      (earlier, later) = (result[at - 1], result[at])
      earlier.last < later.first
        and (earlier.last + 1 < later.first or kind_of(later.first) != kind_of(earlier.first))
    }
  }

  var spans = List<Span>()
  for place in places {
    if edit spans.last() is some(span)
        and span.last + 1 == place
        and kind_of(place) == kind_of(span.first) {
      span.last = place
    } else {
      spans.push(Span { first: place, last: place })
    }
  }

  spans
}

// Returns the least and the greatest. The least isn't at an end if the axis is inside the span.
fn Span.ring_radii(self, geometry: Geometry) -> (Along, Along) {
  claim every detector in @first..@last + 1 {
    result.0 <= geometry.ring_radius(detector) <= result.1
  }

  claim any detector in @first..@last + 1 { geometry.ring_radius(detector) == result.0 }
  claim any detector in @first..@last + 1 { geometry.ring_radius(detector) == result.1 }

  var least = geometry.ring_radius(@first), greatest = least
  for detector in @first..=@last {
    radius = geometry.ring_radius(detector)
    (least, greatest) = (min(least, radius), max(greatest, radius))
  }

  (least, greatest)
}

fn Span.label(self, noun: Str) -> Text {
  if @first == @last { "{noun} {@first}" } else { "{noun}s {@first}-{@last}" }
}
