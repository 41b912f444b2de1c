// Looks over a scan's views, or its detectors, before they're judged. It finds the lines that would
// mislead as neighbors, and the blocks that have to be judged by their ends. Nothing here is
// proved, so it only proposes. It's for src/faults.stet to say what's faulty.
import ./agreement { Layout }
import ./blocks
import ./faint
import ./grid { Grid }
import ./lines { Lines }
import ./looks { Look }
import ./scan { Quantity }
import ./steps { Step }

// A doubtful line never serves as a neighbor, even if it passes.
pub data Survey { lines: Lines, layout: Layout, is_doubtful: List<Bool> }

// The second grid is the first, transposed.
pub fn of_views(views: Grid, detectors: Grid, quantity: Quantity, repeats: [Size]) -> Survey {
  from views

  claim identical(result.lines.grid, views)

  floor = looks.noise_floor(detectors, quantity)
  lines = Lines { grid: views, kind: :views, quantity, floor }
  measured = steps.allowing_for_repeats(steps.measure(lines), repeats)
  summed_up(lines, measured, looks.of_views(views, detectors, repeats), Set())
}

pub fn of_detectors(detectors: Grid, quantity: Quantity) -> Survey {
  from detectors

  claim identical(result.lines.grid, detectors)

  floor = looks.noise_floor(detectors, quantity)
  lines = Lines { grid: detectors, kind: :detectors, quantity, floor }
  measured = steps.measure(lines)
  seen = looks.of_detectors(lines, measured)
  summed_up(lines, measured, seen, Set.of(looks.stuck_in_shadow(lines, seen)))
}

fn summed_up(lines: Lines, measured: [Step], seen: [Look], stuck_in_shadow: Set<Size>) -> Survey {
  from lines

  claim identical(result.lines.grid, lines.grid)

  layout = Layout {
    blocks: blocks.find(lines, measured, seen, stuck_in_shadow),
    is_seam: steps.find_seams(measured),
    stuck_in_shadow,
  }

  is_garbled = looks.find_garbled(lines.grid)
  is_doubtful = List.filled_by(lines.count(), line => seen[line] == :failed or is_garbled[line])
  Survey { lines, layout, is_doubtful }
}

// A faint fault only shows against close neighbors, so the glaring ones have to be known first.
// This looks among the detectors that are left, which are in order.
pub fn Survey.add_faint(edit self, working: [Size]) {
  claim identical(@lines.grid, old @lines.grid)

  @layout.faint = faint.find(@lines, working)
  for detector, _ in @layout.faint { @is_doubtful[detector] = true }
}
