// Finds the blocks of faulty lines that best explain the steps in a grid. A step doesn't say which
// of its sides is at fault, so each way of explaining them all has a cost, and the cheapest wins.
// These are only proposals. It's for src/agreement.stet to count how often they disagree.
import ./grid { lines_where }
import ./lines { Lines }
import ./looks { Look }
import ./steps { Step, noticeable, slight }
import ./stretch { Stretch }

// Leaving a certain step unexplained costs 1, and the other costs are in proportion to that. This
// one is for a guess, such as where a block ends when no step there is certain.
const guess = 0.33

// For ignoring a step out of clipped air, which may be the object's own edge. It's just under a
// guess, so that no block is guessed at only to explain that step.
const edge_of_air = 0.9 * guess

// For a block whose steps could add up to nothing, but don't seem to.
const loose_fit = 0.1

// A block that reaches an edge of the grid has just one step, and the other edge to go by. It's
// likely if the edges differ, or if it has failed. Otherwise it's unlikely, and more so without one
// at each. But a fault that recurs along the grid can leave a single line at both.
table Edges | cost: F64 | cost_if_single: F64 {
  unlike    | 0.05      | 0.05
  both_odd  | 0.45      | 0.05
  one_odd   | 0.7       | 0.7
}

// What it would cost to blame the whole grid, if all of its lines had this look.
table cost_of_blame(look: Look) -> F64 {
  :live                          => 2.0
  :still                         => 0.001
  :failed                        => -0.001
  :clipped_air or :unclipped_air => F64.infinity()
}

// The lines of a block differ from sound ones by at least this much, which is half of a tenth.
const least_contrast = 0.05

// Lines behind a step of this size keep under a seventh of their level, in most of their readings.
const blackout = 2.0

// Steps that fail to add up by a fifth are as bad as one that's unexplained, however large they
// are.
const gross_misfit = 0.2

// Steps that are known this exactly leave no room for a slope between them.
const exact = slight / 10.0

// A step's scatter takes in half of its readings, and this many times as much takes in nearly all.
const scatter_margin = 3.0

// The slope under a step is taken from this many lines on each side of it.
const slope_reach = 3

// This keeps the search linear. A block of any width has just two steps, unless it's uneven.
const max_steps_in_block = 128

// The blocks are in order, and none touches another. They take in the lines that are surely stuck,
// which needn't make a step, since they may lie between the levels on their two sides.
pub fn find(lines: Lines, measured: [Step], seen: [Look], stuck: Set<Size>) -> List<Stretch> {
  search = Search { lines, steps: measured, looks: seen }
  var is_member = List.filled_by(lines.count(), line => stuck.has(line))
  for block in search.blocks_in(Stretch { start: 0, end: lines.count() }) {
    is_member[block.start..block.end].fill(true)
    for line in search.sound_in(block) { is_member[line] = stuck.has(line) }
  }

  runs_of(is_member)
}

fn runs_of(is_member: [Bool]) -> List<Stretch> {
  var runs = List<Stretch>()
  for line in lines_where(is_member.size, at => is_member[at]) {
    if edit runs.last() is some(run) and run.end == line {
      run.end += 1
    } else {
      runs.push(Stretch { start: line, end: line + 1 })
    }
  }

  runs
}

type Search { lines: Lines, steps: [Step], looks: [Look] }

// A change in level, measured in both of the ways in which a block's steps may add up to nothing.
// A gain makes a ratio. But a gain in the counts becomes a difference in attenuations.
data Rise { ratio: Step = Step {}, difference: F64 = 0.0 }

fn Rise.plus(self, other: Rise) -> Rise {
  Rise { ratio: @ratio.plus(other.ratio), difference: @difference + other.difference }
}

// A place where a block may start or end. The lines from one cut to the next are all alike.
data Cut {
  line: Size,
  is_edge: Bool = false,
  // This has a difference only for a certain or abrupt step between attenuations.
  rise: Rise = Rise {},
  // The sum of the steps so far.
  level: F64 = 0.0,
  cost_to_ignore: F64 = 0.0,
  cost_as_end: F64 = 0.0,
}

fn Search.blocks_in(self, span: Stretch) -> List<Stretch> {
  cuts = @cuts_in(span)
  is_level = steps.are_level(@lines, span.end - 1, span.start)
  var blocks = @cheapest(cuts, if is_level { :both_odd } else { :unlike })
  if is_level and blocks.count(block => block.start == span.start or block.end == span.end) == 1 {
    blocks = @cheapest(cuts, :one_odd)
  }

  // If a block has over a quarter of the lines, and they're live, they may be the sound ones.
  blocks.flat_map(block => {
    live = @looks[block.start..block.end].count(look => look == :live)
    if live > @looks.size / 4 { @blocks_in(block) } else { [block] }
  })
}

// A step whose partner is lost in a rim is cheapest to explain by joining it to a fault nearby,
// over the lines between. This returns those, since they're back at the level beyond one of its
// ends.
fn Search.sound_in(self, block: Stretch) -> List<Size> {
  @back_at_level(block, :forward) + @back_at_level(block, :backward)
}

type Walk = forward | backward

// Walks through a block from one end, and adds up the sure steps on the way.
fn Search.back_at_level(self, block: Stretch, walk: Walk) -> List<Size> {
  var sound = List<Size>(), level = 0.0
  for at in 0..block.size() {
    (line, step) = match walk {
      :forward => (block.start + at, @steps[block.start + at])
      // There's no step beyond the last line of the grid.
      :backward => (block.end - 1 - at, @steps.get(block.end - at) else Step {})
    }

    is_sure = step.certain() > 0.0 and step.size.abs() > noticeable

    // The level is unknown beyond an end that's a guess, and beyond lines that hide the slope.
    if (at == 0 and not is_sure) or @looks[line] == :failed { break }
    if is_sure {
      level += step.size

      // What's left is only error if it's too small for a block, and this step undid most of it.
      if level.abs() < min(least_contrast, step.size.abs() / 2.0) { level = 0.0 }
    }

    if level == 0.0 { sound.push(line) }
  }

  sound
}

// The first cut and the last are the edges of the span.
fn Search.cuts_in(self, span: Stretch) -> List<Cut> {
  var cuts: List<Cut> = [Cut { line: span.start, is_edge: true }], level = 0.0
  for line in span.start + 1..span.end {
    if @steps[line].size.abs() > noticeable or @looks[line] != @looks[line - 1] {
      level += @steps[line].size
      cuts.push(@cut_at(line, level))
    }
  }

  cuts + [Cut { line: span.end, is_edge: true }]
}

fn Search.cut_at(self, line: Size, level: F64) -> Cut {
  var step = @steps[line]
  sides = @looks[line - 1..=line]

  // Air reads the same through a fault, so it can hide a step of any size.
  if sides.count(look => look == :clipped_air) == 1 and step.certain() < slight {
    (step.least, step.most) = (-F64.infinity(), F64.infinity())
  }

  // Failed detectors hide the slope that would account for a step near them. But the object's own
  // steps vary along the line, as a fault's don't.
  if @lines.kind == :detectors
      and not sides.has(:failed)
      and @looks[max(line - slope_reach, 0)..min(line + slope_reach, @looks.size)].has(:failed) {
    step = step.widened(scatter_margin * step.scatter)
  }

  certainty = weight(step.certain())
  cost_to_ignore = if sides.has(:clipped_air) { edge_of_air * certainty } else { certainty }

  // One stray reading makes a failed line look live, so the two sides have to read differently too.
  is_end_of_failure = sides.count(look => look == :failed) == 1 and @reads_differently(line)
  cost_as_end = if is_end_of_failure { 0.0 } else { guess * (1.0 - certainty) }
  has_difference = @lines.quantity == :attenuation and (certainty > 0.0 or step.is_abrupt)
  difference = if has_difference { steps.difference_into(@lines, line) } else { 0.0 }
  Cut { line, rise: Rise { ratio: step, difference }, level, cost_to_ignore, cost_as_end }
}

// Whether a line differs from the one before it, in level or in shape. Dark lines are noisy, so it
// has to be by well over the scatter of this step or one beside it.
fn Search.reads_differently(self, line: Size) -> Bool {
  difference = max(@steps[line].size.abs(), @steps[line].scatter)
  nearby = @steps[max(line - 1, 1)..min(line + 2, @steps.size)]
  difference > noticeable and nearby.any(other => difference > scatter_margin * other.scatter)
}

// A step of up to this share of `slight`, which comes to 3%, is too small to matter.
const weightless = 0.75

// Goes from 0 for such a step, to 1 for one of 7%, which is most of a tenth.
fn weight(size: F64) -> F64 { (size / slight - weightless).clamp(0.0, 1.0) }

// The cheapest way to explain a cut and all those after it. The end is the cut that closes the
// block that starts there, or none if this cut is ignored.
data Choice { cost: F64, end: Size? = none }

// Works back from the last cut, since each choice depends on those after it.
fn Search.cheapest(self, cuts: [Cut], edges: Edges) -> List<Stretch> {
  var choices = List.filled(cuts.size + 1, Choice { cost: 0.0 })
  for first in reverse 0..cuts.size { choices[first] = @choose(cuts, first, choices, edges) }
  chosen_blocks(cuts, choices)
}

// Weighs ignoring a cut against each block that could start there.
fn Search.choose(self, cuts: [Cut], first: Size, choices: [Choice], edges: Edges) -> Choice {
  var best = Choice { cost: cuts[first].cost_to_ignore + choices[first + 1].cost }
  var block = Candidate(cuts[first])
  for last in first + 1..min(first + max_steps_in_block, cuts.size) {
    block.extend_to(cuts[last], @looks)
    cost = block.cost(edges) + choices[last + 1].cost
    if cost < best.cost and stands_out(cuts, first, last) { best = Choice { cost, end: last } }
  }

  best
}

// Follows the choices from the first cut to the last.
fn chosen_blocks(cuts: [Cut], choices: [Choice]) -> List<Stretch> {
  var blocks = List<Stretch>(), first = 0
  while first < cuts.size {
    if choices[first].end is some(last) {
      blocks.push(Stretch { start: cuts[first].line, end: cuts[last].line })
      first = last
    }

    first += 1
  }

  blocks
}

// Whether each line between two cuts differs in level from the lines outside, on one side at least.
fn stands_out(cuts: [Cut], first: Size, last: Size) -> Bool {
  cuts[first..last].all(cut => {
    (first > 0 and (cut.level - cuts[first - 1].level).abs() >= least_contrast)
      or (last < cuts.size - 1 and (cut.level - cuts[last].level).abs() >= least_contrast)
  })
}

// A possible block, from the cut that leads into it to the one that leads out.
type Candidate {
  into: read Cut,
  out: read Cut,
  // The sum of its steps, with those two, and the size of the largest.
  total: Rise,
  largest: F64,
  blame: F64 = 0.0,
  has_live: Bool = false,
  has_flat: Bool = false,
  have_all_failed: Bool = true,
}

// It has no lines until it's extended.
fn Candidate.new(into: Cut) -> Candidate {
  Candidate { into, out: into, total: into.rise, largest: into.rise.ratio.size.abs() }
}

// Takes in the lines as far as the next cut.
fn Candidate.extend_to(edit self, next: Cut, seen: [Look]) {
  look = seen[@out.line]
  @blame += cost_of_blame(look) * (F64(next.line - @out.line) / F64(seen.size))
  if look == :live { @has_live = true } else { @has_flat = true }
  if look != :failed { @have_all_failed = false }
  @total = @total.plus(next.rise)
  @largest = max(@largest, next.rise.ratio.size.abs())
  @out = next
}

// A block costs the blame for its lines, and whatever is doubtful about its steps.
fn Candidate.cost(self, edges: Edges) -> F64 {
  guesses = @into.cost_as_end + @out.cost_as_end
  if @into.is_edge or @out.is_edge { return @blame + @cost_at_edge(edges, guesses) }

  // Two differences that match are no guess.
  @blame + min(@misfit_as_ratios() + guesses, @misfit_as_differences())
}

// At an edge, one end has to stand for both. So it can't be a pure guess, and its cost counts
// twice.
fn Candidate.cost_at_edge(self, edges: Edges, guesses: F64) -> F64 {
  if guesses >= guess { return F64.infinity() }
  priced = if @have_all_failed { Edges.unlike } else { edges }

  // It counts once for a lone line. Otherwise a faint one at an edge could be taken for sound, and
  // the lines from there to a failed block for part of that.
  if @out.line - @into.line == 1 { return priced.cost_if_single + guesses }
  priced.cost + 2.0 * guesses
}

// What it costs that the steps don't add up to nothing. Those of flat lines needn't, since they
// hide the object's slope, unless it's perfectly level on both sides of them.
fn Candidate.misfit_as_ratios(self) -> F64 {
  total = @total.ratio
  is_on_the_level = total.scatter == 0.0 and total.most - total.least < exact

  // Flat lines that haven't all failed hide no step that's as large as a blackout.
  can_hide = @have_all_failed or total.size.abs() < blackout
  if not @has_live and not is_on_the_level and can_hide { return 0.0 }

  // Lines that are mostly blacked out hide it too, though they look live.
  if @has_flat or @largest > blackout { return guess * weight(total.size.abs()) }

  // To be out by the largest step is as bad as leaving a step unexplained.
  total.certain() / @largest.clamp(slight, gross_misfit)
    + loose_fit * weight(total.size.abs() - total.scatter)
}

// What it costs that the differences don't add up to nothing. Both ends have to have one.
fn Candidate.misfit_as_differences(self) -> F64 {
  smaller = min(@into.rise.difference.abs(), @out.rise.difference.abs())
  if smaller > 0.0 { @total.difference.abs() / smaller } else { F64.infinity() }
}
