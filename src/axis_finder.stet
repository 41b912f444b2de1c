// Finds the axis from the readings. The middle of an object's shadow lies behind its center of
// mass, so it swings about the axis in a sine wave.
part axis_finder_proof

import parallel
import ./agreement
import ./faults { Faults }
import ./geometry { Along, Geometry }
import ./grid { lines_where }
import ./scan { Quantity, Scan }
import ./shadow { Shadow }
import ./slice
import ./steps { mean, median }
import ./stretch { Stretch }
import ./wave { Sample }

// Fewer views than this don't show how well they fit a wave.
const fewest_views = 8

// Three standard errors of this size, and the rounding to a tenth, make half a detector.
const max_error = 0.15

// What the suspects hide may move the middle of the shadow by this many detectors, on average.
// That's a cautious figure, which is usually several times what it does.
const max_doubt = 2.0

// This many views are enough to give the noise.
const max_samples = 31

// Returns none rather than guess.
pub fn find(scan: Scan, found: Faults) -> Along? {
  // The answer is within the row, and there's none unless most of the views are good.
  claim if result is some(axis) { 0.0 <= axis <= scan.geometry().last() }
  claim result is none
    or 2 * lines_where(scan.readings.rows.size, view => not found.bad_views.has(view)).size
      > scan.readings.rows.size

  Evidence(scan, found).axis()
}

// The readings of the sound detectors in the good views. The search sees no others.
data Evidence {
  geometry: Geometry,
  quantity: Quantity,
  views: List<Size>,
  detectors: List<Size>,
  rows: List<List<u16>>,
}

fn Evidence.new(scan: Scan, found: Faults) -> Evidence {
  claim result.is_taken_from(scan, found)

  views = lines_where(scan.readings.height(), view => not found.bad_views.has(view))
  detectors = lines_where(scan.readings.width, detector => not found.suspects.has(detector))
  rows = parallel.map(views, view => detectors.map(detector => scan.readings.rows[view][detector]))
  Evidence { geometry: scan.geometry(), quantity: scan.quantity, views, detectors, rows }
}

fn Evidence.axis(self) -> Along? {
  claim if result is some(axis) {
    0.0 <= axis <= @geometry.last() and 2 * @views.size > @geometry.views
  }

  if @detectors.size < shadow.shortest_row or not @are_enough(@views.size) { return none }

  var middles = List<Sample>(), doubts = List<F64>()
  for at, pair in try @shadows() {
    match pair {
      (:runs_off, _) | (_, :runs_off) => return none
      (:missing, _) | (_, :missing) => {}
      (:whole(one), :whole(other)) => {
        middles.push(Sample { degrees: @geometry.degrees(@views[at]), value: (one + other) / 2.0 })
        doubts.push((one - other).abs() / 2.0)
      }
    }
  }

  if not @are_enough(middles.size) { return none }
  fit = wave.fit(middles)
  if fit.error > max_error or mean(doubts) > max_doubt { return none }
  @geometry.nearest(F64(@detectors[0]) + fit.level)
}

fn Evidence.are_enough(self, views: Size) -> Bool {
  2 * views > @geometry.views and views >= fewest_views
}

// Returns each view's shadow twice, with the suspects filled in from one side and from the other.
// They're measured from the first sound detector. There are none if the object fills the row.
fn Evidence.shadows(self) -> List<(Shadow, Shadow)>? {
  attenuations = List.filled_by(65536, reading => slice.attenuation(reading, @quantity))
  var total = List.filled(@detectors.size, 0.0)
  for row in @rows {
    for at, reading in row { total[at] += attenuations[reading] }
  }

  // The views are added up for this, since noise hides a gentle slope in just one.
  if shadow.fills_the_row(total) { return none }

  samples = Stretch { start: 0, end: @rows.size }.parts(min(@rows.size, max_samples))
  faintest = median(samples.map(sample => {
    shadow.faintest(@rows[sample.start].map(reading => attenuations[reading]))
  }))

  // For each detector, the nearest sound one at or before it, and the nearest at or after it.
  (first, last) = (@detectors[0], @detectors[@detectors.size - 1])
  places = List.filled_by(last - first + 1, step => first + step)
  before = places.map(place => @detectors.partition_point(sound => sound <= place) - 1)
  after = places.map(place => @detectors.partition_point(sound => sound < place))
  parallel.map(
    @rows,
    row => (
      shadow.find(before.map(at => attenuations[row[at]]), faintest),
      shadow.find(after.map(at => attenuations[row[at]]), faintest),
    ),
  )
}
