// Finds the axis from the readings. The middle of an object's shadow lies behind its center of
// mass, so it swings about the axis in a sine wave.
part axis_finder_proof

import parallel
import ./agreement
import ./beam
import ./faults { Faults }
import ./geometry { Along, Geometry }
import ./grid { lines_where }
import ./scan { Quantity, Scan }
import ./shadow { Shadow }
import ./slice
import ./stats { mean, median, sampled }
import ./wave { Sample }

// Why no axis is found. Each case is one of the reasons that LIMITS.md gives. Several may hold,
// as when noise breaks up a faint shadow, and then the search fails with the first that it meets.
type Refusal =
  | too_few_views
  | too_few_detectors
  | no_shadow
  | runs_off
  | noise
  | uneven_beam
  | passing_fault
  | hidden_by_suspects
  | outside_the_row

// Fewer views than this don't show how well they fit a wave.
const fewest_views = 8

// Three standard errors of this size, and the rounding to a tenth, make half a detector.
const max_error = 0.15

// What the suspects hide may move the middle of the shadow by this many detectors, on average.
// That's a cautious figure, which is usually several times what it does.
const max_doubt = 2.0

// An uneven beam may move the axis by this many detectors.
const max_beam_pull = 0.25

// A view is kept if a stray reading moves its middle by no more than this, beyond what noise does.
const stray_margin = 0.25

// A fault that comes and goes takes the middle off its wave, and moves the axis by up to 2.3 times
// as much. So the middle may stray by only this much more than it would in a sound scan.
const max_scatter = 0.15

// This many views are enough to give the noise, and this many the level of the air.
const noise_samples = 31
const air_samples = 251

// Returns none rather than guess.
pub fn find(scan: Scan, found: Faults) -> Along? {
  // The answer is within the row, and there's none unless most of the views are good.
  claim if result is some(axis) { 0.0 <= axis <= scan.centered_geometry().last() }
  claim result is none
    or 2 * lines_where(scan.readings.rows.size, view => not found.bad_views.has(view)).size
      > scan.readings.rows.size

  axis = Evidence(scan, found).axis() catch Refusal(_) { return none }
  axis
}

// The readings of the sound detectors in the good views. The search sees no others.
data Evidence {
  geometry: Geometry,
  quantity: Quantity,
  views: List<Size>,
  detectors: List<Size>,
  rows: List<List<u16>>,
}

fn Evidence.new(scan: Scan, found: Faults) -> Evidence {
  claim result.is_taken_from(scan, found)

  views = lines_where(scan.readings.height(), view => not found.bad_views.has(view))
  detectors = lines_where(scan.readings.width, detector => not found.suspects.has(detector))
  rows = parallel.map(views, view => detectors.map(detector => scan.readings.rows[view][detector]))
  Evidence { geometry: scan.centered_geometry(), quantity: scan.quantity, views, detectors, rows }
}

fn Evidence.axis(self) -> Along {
  claim if succeeds {
    0.0 <= result <= @geometry.last() and 2 * @views.size > @geometry.views
  }

  if not @are_enough(@views.size) { fail Refusal.too_few_views }
  if @detectors.size < shadow.shortest_row { fail Refusal.too_few_detectors }

  attenuations = List.filled_by(65536, reading => slice.attenuation(reading, @quantity))
  if @fills_the_row(attenuations) { fail Refusal.runs_off }
  faintest = median(sampled(@rows.size, noise_samples, view => {
    shadow.faintest(@rows[view].map(reading => attenuations[reading]))
  }))

  no_shade = List.filled(@detectors.size, 0.0)
  center = @center_of(@sightings(attenuations, no_shade, faintest))
  if @hangs_on_the_beam(center, attenuations, faintest) { fail Refusal.uneven_beam }
  @geometry.nearest(F64(@detectors[0]) + center) else fail Refusal.outside_the_row
}

// The beam behind the object is only a guess, so the answer has to be about the same without it.
fn Evidence.hangs_on_the_beam(self, center: F64, attenuations: [F64], faintest: F64) -> Bool {
  shade = beam.shade(@detectors, @darkest(attenuations), faintest) else return false
  other = @center_of(@sightings(attenuations, shade, faintest)) catch Refusal(_) { return true }
  (other - center).abs() > max_beam_pull
}

// One view's shadow, with each suspect filled in from the sound detector before it, and from the
// one after it.
data Sighting { filled_from_before: Shadow, filled_from_after: Shadow }

fn Sighting.runs_off(self) -> Bool {
  @filled_from_before is :runs_off or @filled_from_after is :runs_off
}

// Returns the place that the shadow's middle swings about, from the first sound detector.
fn Evidence.center_of(self, sightings: [Sighting]) -> F64 {
  if keeps_running_off(sightings) { fail Refusal.runs_off }

  var middles = List<Sample>(), doubts = List<F64>(), blurs = List<F64>()
  for at, sighting in sightings {
    :whole(one, blur) = sighting.filled_from_before else continue
    :whole(other, _) = sighting.filled_from_after else continue
    middles.push(Sample { degrees: @geometry.degrees(@views[at]), value: (one + other) / 2.0 })
    doubts.push((one - other).abs() / 2.0)
    blurs.push(blur)
  }

  if not @are_enough(middles.size) { fail Refusal.no_shadow }
  middles = wave.without_strays(middles, stray_margin)
  if not @are_enough(middles.size) { fail Refusal.too_few_views }

  (fit, doubt) = (wave.fit(middles), mean(doubts))
  if not (doubt <= max_doubt) { fail Refusal.hidden_by_suspects }
  if not follows_its_wave(fit, doubt, blurs) { fail Refusal.passing_fault }
  if not (fit.error <= max_error) { fail Refusal.noise }
  fit.center
}

// One stray reading can make the shadow seem to run off, but not in two views running.
fn keeps_running_off(sightings: [Sighting]) -> Bool {
  for at in 1..sightings.size {
    if sightings[at - 1].runs_off() and sightings[at].runs_off() { return true }
  }

  false
}

fn follows_its_wave(fit: wave.Fit, doubt: F64, blurs: [F64]) -> Bool {
  fit.scatter <= (max_scatter + doubt).hypot(sound_scatter(blurs))
}

// The most that the middle strays in a sound scan, which is less sure in a few views. A fault blurs
// the views that it's in, so this goes by the clearer ones.
fn sound_scatter(blurs: [F64]) -> F64 {
  blurs.sorted()[blurs.size / 3] * (1.1 + 1.5 / F64(blurs.size).sqrt())
}

fn Evidence.are_enough(self, views: Size) -> Bool {
  2 * views > @geometry.views and views >= fewest_views
}

// The views are added up for this, since noise hides a gentle slope in just one.
fn Evidence.fills_the_row(self, attenuations: [F64]) -> Bool {
  var total = List.filled(@detectors.size, 0.0)
  for row in @rows {
    for at, reading in row { total[at] += attenuations[reading] }
  }

  shadow.fills_the_row(total)
}

// Returns the attenuation that each detector reaches in an eighth of the views. That shows the beam
// even where most of the air's readings are cut off.
fn Evidence.darkest(self, attenuations: [F64]) -> List<F64> {
  views = sampled(@rows.size, air_samples, view => view)
  parallel.filled_by(@detectors.size, at => {
    views.map(view => attenuations[@rows[view][at]]).sorted()[(views.size - 1) * 7 / 8]
  })
}

// The shadows are measured from the first sound detector, with the beam's shade taken out.
fn Evidence.sightings(self, attenuations: [F64], shade: [F64], faintest: F64) -> List<Sighting> {
  // For each detector, the nearest sound one at or before it, and the nearest at or after it.
  (first, last) = (@detectors[0], @detectors[@detectors.size - 1])
  places = List.filled_by(last - first + 1, step => first + step)
  before = places.map(place => @detectors.partition_point(sound => sound <= place) - 1)
  after = places.map(place => @detectors.partition_point(sound => sound < place))
  parallel.map(@rows, row => Sighting {
    filled_from_before: shadow.find(before.map(at => attenuations[row[at]] - shade[at]), faintest),
    filled_from_after: shadow.find(after.map(at => attenuations[row[at]] - shade[at]), faintest),
  })
}
