// Says how each line of a scan looks. Flat lines would agree with each other, however
// many of them there were in a row, so they have to be told from live ones first. So do garbled
// lines, which would be taken for noise.
import parallel
import ./grid { Grid, lines_where }
import ./lines { Lines }
import ./scan { Quantity }
import ./stats { median, sampled }
import ./steps { Step }
import ./tube

pub type Look =
  | live
  // It's flat, but it may only be seeing air.
  | still
  // It shows nothing of the object, where a sound line would. It's dead, stuck or dark, or it's a
  // view that repeats the one before it.
  | failed
  // It's at an end of the row, and mostly reads saturated air, or an attenuation of 0. It would
  // read the same through a fault.
  | clipped_air
  // It reads like the air beside a centered tube, or like air with noise in attenuations.
  | unclipped_air

// The second grid is the first, transposed.
pub fn of_views(views: Grid, detectors: Grid, repeats: [Size]) -> List<Look> {
  // A stuck detector would give a dropped view some spread. But if nearly all of them are flat,
  // it's because the object looks the same from every side.
  is_stuck = find_flat(ranges_of(detectors, []))
  stuck = lines_where(views.width, detector => is_stuck[detector])
  skipped = if views.width - stuck.size > views.width / 8 { stuck } else { [] }
  var looks =
    find_flat(ranges_of(views, skipped)).map(is_flat => if is_flat { Look.failed } else { :live })
  for view in repeats { looks[view] = :failed }
  looks
}

pub fn of_detectors(detectors: Lines, measured: [Step]) -> List<Look> {
  var looks = by_range(detectors.grid, detectors.quantity)
  for detector in tube.air_around(detectors, measured) + find_noisy_air(detectors, looks) {
    if looks[detector] is :live | :still { looks[detector] = :unclipped_air }
  }

  looks
}

// Gives the looks that the range of each detector's readings shows.
fn by_range(detectors: Grid, quantity: Quantity) -> List<Look> {
  ranges = ranges_of(detectors, [])
  var looks = find_failed(ranges, quantity)
  air = match quantity {
    :counts => find_saturated_air(detectors, ranges, looks)
    :attenuation => find_empty_air(detectors, ranges, looks)
  }

  for detector in air { looks[detector] = :clipped_air }
  for detector in find_frozen(detectors, ranges, looks) { looks[detector] = :failed }
  looks
}

// Air can look flat beside the shadow. But if most of the row has noise, a detector that never
// changes at all isn't seeing air, unless it's saturated as far as an end.
fn find_frozen(detectors: Grid, ranges: [Range], looks: [Look]) -> List<Size> {
  first = ranges.find_where(range => range.spread() > 0) else return []
  last = ranges.find_last_where(range => range.spread() > 0) else return []
  frozen = lines_where(last, detector => {
    detector > first and ranges[detector].spread() == 0 and looks[detector] is :live | :still
  })

  if frozen.is_empty() or 2 * detectors.rows.count(is_noisy) > looks.size { frozen } else { [] }
}

// Air that's saturated, or has no noise, seems to have failed if there's a live detector beyond it.
// So this returns just the failed ones that are darker than air, which are surely stuck.
pub fn stuck_in_shadow(detectors: Lines, looks: [Look]) -> List<Size> {
  view = detectors.grid.rows.map(detector => Int(detector[0]))
  high = ample(view)
  lines_where(looks.size, detector => {
    depth = if detectors.quantity == :counts { high - view[detector] } else { view[detector] }
    looks[detector] == :failed and depth * negligible > high
  })
}

// Returns the reading below which there's only noise. Air's attenuation is next to nothing, so the
// ratio of two such readings can be anything. The ends of the row show that noise, if they're dark.
pub fn noise_floor(detectors: Grid, quantity: Quantity) -> Int {
  if quantity == :counts { return 0 }
  ends = detectors.rows.first_items(3) + detectors.rows.last_items(3)
  levels = ends.map(end => ample(end.map(reading => Int(reading)))).sorted()
  min(3 * levels[(levels.size - 1) / 2], dark_level(ranges_of(detectors, [])))
}

// Noise turns a detector from rising to falling, or back, in two views out of three. An object
// does so only a few times in a scan.
pub fn has_noise(detectors: Grid) -> Bool { detectors.rows.any(is_noisy) }

fn is_noisy(detector: [u16]) -> Bool { turns_in(detector) > detector.size / 4 }

fn turns_in(line: [u16]) -> Int {
  var turns = 0, heading = 0
  for at in 1..line.size {
    change = (Int(line[at]) - Int(line[at - 1])).sign()
    if change * heading < 0 { turns += 1 }
    if change != 0 { heading = change }
  }

  turns
}

data Range { lowest: u16, highest: u16 }

fn Range.spread(self) -> Int { Int(@highest) - Int(@lowest) }

fn Range.overlaps(self, other: Range) -> Bool {
  @lowest <= other.highest and other.lowest <= @highest
}

fn ranges_of(lines: Grid, skipped: [Size]) -> List<Range> {
  parallel.map(lines.rows, line => range_of(line, skipped))
}

// Leaves out the skipped places, which are in order. The spread is negative if that's all of them.
fn range_of(line: [u16], skipped: [Size]) -> Range {
  var range = Range { lowest: 65535, highest: 0 }, passed = 0
  for at, reading in line {
    if skipped.get(passed) == some(at) {
      passed += 1
    } else {
      range = Range { lowest: min(range.lowest, reading), highest: max(range.highest, reading) }
    }
  }

  range
}

// A line is flat, or dark, if it has this many times less spread, or light, than others do.
const negligible = 20

// Returns what a sound line has, even if most lines have less and an eighth of them have more.
fn ample(amounts: [Int]) -> Int {
  amounts.sorted()[max(amounts.size / 2, (amounts.size - 1) * 7 / 8)]
}

fn find_flat(ranges: [Range]) -> List<Bool> {
  spreads = ranges.map(range => range.spread())
  usual = ample(spreads)
  spreads.map(spread => spread * negligible <= usual)
}

// A line that stays below this is dark, which counts as flat.
fn dark_level(ranges: [Range]) -> Int {
  ample(ranges.map(range => Int(range.highest))).ceil_div(negligible)
}

// The spread dwindles toward the middle of a round object, but a fault cuts it off all at once. So
// a flat detector is live after all if it has over a quarter of the spread of a live one beside it.
// The fall is steepest at the very middle, so a sixteenth will do once it has begun. Faults may lie
// between the two, if their readings overlap.
fn find_live(ranges: [Range]) -> List<Size> {
  var is_flat = find_flat(ranges)
  dark = dark_level(ranges)
  for detector, range in ranges {
    if range.highest < dark { is_flat[detector] = true }
  }

  has_dwindled = copy is_flat
  rightward = List.filled_by(ranges.size, detector => Size(detector))

  // A sweep may pass over sound detectors to find a live one, and the next goes back for them.
  for row in [rightward, rightward.reversed(), rightward] {
    var last_live: Size? = none
    for detector in row {
      if last_live is some(live)
          and ((detector - live).abs() == 1 or ranges[detector].overlaps(ranges[live])) {
        ratio = if has_dwindled[live] { 16 } else { 4 }
        if ratio * (ranges[detector].spread() + 1) > ranges[live].spread() {
          is_flat[detector] = false
        }
      }

      if not is_flat[detector] { last_live = detector }
    }
  }

  lines_where(ranges.size, detector => not is_flat[detector])
}

// A detector that only ever sees air may be flat too, but those are all toward the ends of the row,
// and their counts are high.
fn find_failed(ranges: [Range], quantity: Quantity) -> List<Look> {
  live = find_live(ranges)
  dimmest = if quantity == :counts { dimmest_air(ranges, live) } else { 0 }
  List.filled_by(ranges.size, detector => {
    range = ranges[detector]
    place = live.partition_point(other => other < detector)
    if live.get(place) == some(detector) { return Look.live }
    if 0 < place < live.size or range.highest < dimmest { return :failed }

    // Without noise, a centered cylinder's shadow is flat, but it differs from one to the next.
    is_repeated = ranges.get(detector - 1) == some(range) or ranges.get(detector + 1) == some(range)
    if is_repeated { :still } else { :live }
  })
}

// Air isn't dark. If most of the row is live, air isn't a tenth dimmer than its usual shadow
// either.
fn dimmest_air(ranges: [Range], live: [Size]) -> Int {
  dark = dark_level(ranges)
  if live.size <= ranges.size / 2 { return dark }
  shadow = live.map(detector => Int(ranges[detector].lowest)).sorted()[live.size / 2]
  max(dark, shadow * 9 / 10)
}

// Air that saturates the detectors can look just like a stuck block. It's taken for air if both
// ends of the working row give the highest reading of all, unless it's just one detector at each.
fn find_saturated_air(detectors: Grid, ranges: [Range], looks: [Look]) -> List<Size> {
  working = lines_where(looks.size, detector => looks[detector] != :failed)
  highest = working.map(detector => ranges[detector].highest).max() else return []
  (left, right) = (
    leading(detectors, working, highest, highest),
    leading(detectors, working.reversed(), highest, highest),
  )
  if left.is_empty() or right.is_empty() or left.size + right.size == 2 { [] } else { left + right }
}

fn find_empty_air(detectors: Grid, ranges: [Range], looks: [Look]) -> List<Size> {
  row = lines_where(
    looks.size,
    detector => looks[detector] == :live or ranges[detector].lowest == 0,
  )
  leading(detectors, row, 0, 0) + leading(detectors, row.reversed(), 0, 0)
}

// Returns the detectors at each end whose attenuations are mostly just noise. No gain shows in
// them.
fn find_noisy_air(detectors: Lines, looks: [Look]) -> List<Size> {
  if detectors.quantity == :counts { return [] }
  row = lines_where(looks.size, detector => looks[detector] != :failed)
  left = leading(detectors.grid, row, 0, detectors.floor)
  right = leading(detectors.grid, row.reversed(), 0, detectors.floor)

  // If only one end reads so low, that may be its fault.
  if left.is_empty() or right.is_empty() { [] } else { left + right }
}

// Returns the detectors at the start of a row that read in this range in half of the views or more.
fn leading(detectors: Grid, row: [Size], low: Int, high: Int) -> List<Size> {
  end = row.find_where(
    detector => 2 * detectors.rows[detector].count(own => low <= own <= high) < detectors.width
  )
  copy row[..end else row.size]
}

// Says which lines jump about from one reading to the next, by over an eighth of their level and
// five times as much as is usual. Side by side, such lines would pass for each other's noise.
pub fn find_garbled(lines: Grid) -> List<Bool> {
  if lines.width < 3 { return List.filled(lines.height(), false) }
  textures = parallel.map(lines.rows, line => texture_of(line))
  usual = median(textures.map(texture => texture.roughness))
  textures.map(texture => texture.roughness > max(texture.level / 8, 5 * usual))
}

// A line's median reading, and the median size of its second difference.
data Texture { level: Int, roughness: Int }

// This many places are enough to give a texture.
const max_samples = 251

fn texture_of(line: [u16]) -> Texture {
  places = sampled(line.size - 2, max_samples, at => 1 + at)
  bends = places.map(at => (Int(line[at - 1]) - 2 * Int(line[at]) + Int(line[at + 1])).abs())
  Texture { level: median(places.map(at => Int(line[at]))), roughness: median(bends) }
}
