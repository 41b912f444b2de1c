// Finds the axis from the readings. The middle of an object's shadow lies behind its center of
// mass, so it swings about the axis in a sine wave.
part axis_finder_proof

import parallel
import ./agreement
import ./beam
import ./faults { Faults }
import ./geometry { Along, Geometry }
import ./grid { lines_where }
import ./scan { Quantity, Scan }
import ./shadow { Shadow }
import ./slice
import ./stats { mean, median, sampled }
import ./wave { Sample }

// Fewer views than this don't show how well they fit a wave.
const fewest_views = 8

// Three standard errors of this size, and the rounding to a tenth, make half a detector.
const max_error = 0.15

// What the suspects hide may move the middle of the shadow by this many detectors, on average.
// That's a cautious figure, which is usually several times what it does.
const max_doubt = 2.0

// An uneven beam may move the axis by this many detectors. A view is kept if that's all that a
// stray reading does to it.
const max_pull = 0.25

// A fault that comes and goes takes the middle off its wave, and moves the axis by up to 2.3 times
// as much. So the middle may stray by only this much more than it would in a sound scan.
const max_scatter = 0.15

// This many views are enough to give the noise, and this many the level of the air.
const noise_samples = 31
const air_samples = 251

// Returns none rather than guess.
pub fn find(scan: Scan, found: Faults) -> Along? {
  // The answer is within the row, and there's none unless most of the views are good.
  claim if result is some(axis) { 0.0 <= axis <= scan.centered_geometry().last() }
  claim result is none
    or 2 * lines_where(scan.readings.rows.size, view => not found.bad_views.has(view)).size
      > scan.readings.rows.size

  Evidence(scan, found).axis()
}

// The readings of the sound detectors in the good views. The search sees no others.
data Evidence {
  geometry: Geometry,
  quantity: Quantity,
  views: List<Size>,
  detectors: List<Size>,
  rows: List<List<u16>>,
}

fn Evidence.new(scan: Scan, found: Faults) -> Evidence {
  claim result.is_taken_from(scan, found)

  views = lines_where(scan.readings.height(), view => not found.bad_views.has(view))
  detectors = lines_where(scan.readings.width, detector => not found.suspects.has(detector))
  rows = parallel.map(views, view => detectors.map(detector => scan.readings.rows[view][detector]))
  Evidence { geometry: scan.centered_geometry(), quantity: scan.quantity, views, detectors, rows }
}

fn Evidence.axis(self) -> Along? {
  claim if result is some(axis) {
    0.0 <= axis <= @geometry.last() and 2 * @views.size > @geometry.views
  }

  if @detectors.size < shadow.shortest_row or not @are_enough(@views.size) { return none }

  attenuations = List.filled_by(65536, reading => slice.attenuation(reading, @quantity))
  if @fills_the_row(attenuations) { return none }
  faintest = median(sampled(@rows.size, noise_samples, view => {
    shadow.faintest(@rows[view].map(reading => attenuations[reading]))
  }))

  level = try @level_of(@shadows(attenuations, List.filled(@detectors.size, 0.0), faintest))

  // The beam behind the object is only a guess, so the answer mustn't hang on it.
  if beam.shade(@detectors, @darkest(attenuations), faintest) is some(shade) {
    other = try @level_of(@shadows(attenuations, shade, faintest))
    if (other - level).abs() > max_pull { return none }
  }

  @geometry.nearest(F64(@detectors[0]) + level)
}

// Returns the place that the shadow's middle swings about, if that's clear.
fn Evidence.level_of(self, shadows: [(Shadow, Shadow)]) -> F64? {
  var middles = List<Sample>(), doubts = List<F64>(), blurs = List<F64>()
  for at, pair in shadows {
    // One stray reading can make it seem to run off, but not in two views running.
    if runs_off(pair) and shadows.get(at + 1) is some(next) and runs_off(next) { return none }
    (:whole(one, blur), :whole(other, _)) = pair else continue
    middles.push(Sample { degrees: @geometry.degrees(@views[at]), value: (one + other) / 2.0 })
    doubts.push((one - other).abs() / 2.0)
    blurs.push(blur)
  }

  if not @are_enough(middles.size) { return none }
  middles = wave.without_strays(middles, max_pull)
  if not @are_enough(middles.size) { return none }
  (fit, doubt) = (wave.fit(middles), mean(doubts))
  is_steady = fit.scatter <= (max_scatter + doubt).hypot(sound_scatter(blurs))
  if is_steady and fit.error <= max_error and doubt <= max_doubt { fit.level } else { none }
}

// The most that the middle strays in a sound scan, which is less sure in a few views. A fault blurs
// the views that it's in, so this goes by the clearer ones.
fn sound_scatter(blurs: [F64]) -> F64 {
  blurs.sorted()[blurs.size / 3] * (1.1 + 1.5 / F64(blurs.size).sqrt())
}

fn runs_off(pair: (Shadow, Shadow)) -> Bool { pair is (:runs_off, _) | (_, :runs_off) }

fn Evidence.are_enough(self, views: Size) -> Bool {
  2 * views > @geometry.views and views >= fewest_views
}

// The views are added up for this, since noise hides a gentle slope in just one.
fn Evidence.fills_the_row(self, attenuations: [F64]) -> Bool {
  var total = List.filled(@detectors.size, 0.0)
  for row in @rows {
    for at, reading in row { total[at] += attenuations[reading] }
  }

  shadow.fills_the_row(total)
}

// Returns the attenuation that each detector reaches in an eighth of the views. That shows the beam
// even where most of the air's readings are cut off.
fn Evidence.darkest(self, attenuations: [F64]) -> List<F64> {
  views = sampled(@rows.size, air_samples, view => view)
  parallel.filled_by(@detectors.size, at => {
    views.map(view => attenuations[@rows[view][at]]).sorted()[(views.size - 1) * 7 / 8]
  })
}

// Returns each view's shadow twice, with the suspects filled in from one side and from the other.
// They're measured from the first sound detector, with the beam's shade taken out.
fn Evidence.shadows(
  self,
  attenuations: [F64],
  shade: [F64],
  faintest: F64,
) -> List<(Shadow, Shadow)> {
  // For each detector, the nearest sound one at or before it, and the nearest at or after it.
  (first, last) = (@detectors[0], @detectors[@detectors.size - 1])
  places = List.filled_by(last - first + 1, step => first + step)
  before = places.map(place => @detectors.partition_point(sound => sound <= place) - 1)
  after = places.map(place => @detectors.partition_point(sound => sound < place))
  parallel.map(
    @rows,
    row => (
      shadow.find(before.map(at => attenuations[row[at]] - shade[at]), faintest),
      shadow.find(after.map(at => attenuations[row[at]] - shade[at]), faintest),
    ),
  )
}
