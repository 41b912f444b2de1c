// Finds an object's shadow in a profile, which has the attenuation at each detector along the row.
// Air may have any level there, so it's taken from the ends.
import ./grid { lines_where }
import ./stats { mean, median }
import ./stretch { Stretch }

// A shadow is at least this many detectors wide, and so is the air at each end of the row.
const narrowest = 3

pub const shortest_row = 3 * narrowest

// The middle is the shadow's center of mass, in detectors from the start of the profile. The blur
// is about how far that may be out in a sound view.
pub type Shadow = missing | runs_off | whole(middle: F64, blur: F64)

// Returns how much darker than the air a shadow has to be. That's about four times the noise, and a
// fiftieth of its own depth.
pub fn faintest(profile: [F64]) -> F64 {
  require profile.size >= shortest_row

  bends = List.filled_by(profile.size - 2, at => bend_at(profile, at + 1).abs())

  darkest = profile.max() else panic("the row has detectors")
  max(2.5 * median(bends), (darkest - clearer_end(profile)) / 50.0)
}

pub fn find(profile: [F64], faintest_shade: F64) -> Shadow {
  require profile.size >= shortest_row

  runs = runs_above(profile, clearer_end(profile) + faintest_shade)
  if runs.is_empty() { return :missing }
  margin = margin_of(profile)
  if runs[0].start < margin or runs[runs.size - 1].end > profile.size - margin { return :runs_off }

  is_weighed = with_fringes(runs, profile.size)
  air = air_level(profile, is_weighed)
  var mass = 0.0, moment = 0.0
  for at, value in profile {
    if not is_weighed[at] { continue }
    mass += value - air
    moment += (value - air) * F64(at)
  }

  if mass <= 0.0 { return :missing }
  middle = moment / mass
  :whole(middle, moment_error(profile, is_weighed, middle) / mass)
}

// Noise in the air far away would have a lot of leverage. So only the runs are weighed, with the
// faint fringes beside them, which have to be equal so as not to lean either way.
fn with_fringes(runs: [Stretch], detectors: Size) -> List<Bool> {
  var is_weighed = List.filled(detectors, false)
  for run in runs {
    fringe = min(1 + run.size() / 4, min(run.start, detectors - run.end))
    is_weighed[run.start - fringe..run.end + fringe].fill(true)
  }

  is_weighed
}

// Goes by the margins and all that isn't weighed. Attenuations are cut off at 0, which raises the
// mean of the air but not its median.
fn air_level(profile: [F64], is_weighed: [Bool]) -> F64 {
  margin = margin_of(profile)
  var air = List<F64>()
  for at, value in profile {
    if not (is_weighed[at] and margin <= at < profile.size - margin) { air.push(value) }
  }

  median(air)
}

// Returns about how far the shadow's moment about its middle may be out. Noise bends the profile,
// by six times its own variance. So does detail that's finer than a detector, which is weighed
// differently from one view to the next.
fn moment_error(profile: [F64], is_weighed: [Bool], middle: F64) -> F64 {
  var variance = 0.0
  for at in 1..profile.size - 1 {
    if is_weighed[at] {
      variance += (bend_at(profile, at) * (F64(at) - middle)).powi(2) / 6.0
    }
  }

  variance.sqrt()
}

fn bend_at(profile: [F64], at: Size) -> F64 {
  profile[at - 1] - 2.0 * profile[at] + profile[at + 1]
}

// Returns the places at each end that see only air. It keeps clear of the shadow's faint fringes.
pub fn air_in(profile: [F64], faintest_shade: F64) -> List<Size> {
  require profile.size >= shortest_row

  runs = runs_above(profile, clearer_end(profile) + faintest_shade)
  (before, after) =
    (runs.first()?.start else profile.size, profile.size - (runs.last()?.end else 0))
  (left, right) = (max(before * 3 / 4, margin_of(profile)), max(after * 3 / 4, margin_of(profile)))
  lines_where(profile.size, at => at < left or at >= profile.size - right)
}

// A shadow that runs off both ends can leave them equal, but it doesn't leave them level.
pub fn fills_the_row(profile: [F64]) -> Bool {
  require profile.size >= shortest_row

  (inner, last) = (margin_of(profile) - 1, profile.size - 1)
  min(profile[inner] - profile[0], profile[last - inner] - profile[last]) > faintest(profile)
}

// This many detectors at each end have to see air.
fn margin_of(profile: [F64]) -> Size { max(profile.size / 64, narrowest) }

fn clearer_end(profile: [F64]) -> F64 {
  margin = margin_of(profile)
  min(mean(profile.first_items(margin)), mean(profile.last_items(margin)))
}

// Each detector is averaged with the two beside it, so the first and the last are in no run.
fn runs_above(profile: [F64], level: F64) -> List<Stretch> {
  var runs = List<Stretch>(), start: Size = 1
  for at in 1..profile.size {
    if at < profile.size - 1 and mean(profile[at - 1..=at + 1]) > level { continue }
    if at - start >= narrowest { runs.push(Stretch { start, end: at }) }
    start = at + 1
  }

  runs
}
