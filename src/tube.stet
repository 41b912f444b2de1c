// Finds the air around a tube that's centered on the axis. Its wall makes a sharp step at the same
// detectors in every view, so the air beyond it would pass for a block at each end of the row.
import ./grid { lines_where }
import ./lines { Lines }
import ./stats { in_common }
import ./steps { Step, noticeable }

// A rim that stays put has nothing but air this many detectors outside of it.
const clearance = 3

// Returns no detectors unless there's such a tube. Any that don't read like the air just outside of
// it are left out, since they may be faulty.
pub fn air_around(detectors: Lines, measured: [Step]) -> List<Size> {
  // Each half has its steps in order from the end of the row to the axis.
  left = copy measured[..measured.size / 2]
  right =
    List.filled_by(left.size, at => if at == 0 { Step {} } else { measured[measured.size - at] })
  deepening = List.filled_by(left.size, at => {
    shared = in_common([left[at].change, -right[at].change])
    if detectors.quantity == :counts { -shared } else { shared }
  })

  // Outside the rim, the readings have to be level, and the same in every view.
  rim = deepening.find_where(amount => amount > noticeable) else return []
  air = max(rim - clearance, 0)
  if deepening[air..rim].any(amount => amount < -noticeable) { return [] }
  if 2.0 * min(left[air].scatter, right[air].scatter) > deepening[rim] { return [] }

  (on_left, on_right) = (findings(left, deepening, rim), findings(right, deepening, rim))
  if not (on_left.has_wall or on_right.has_wall) { return [] }

  // A fault on just one side may reach into the air there, so then the other side sets the level.
  last = measured.size - 1
  samples: List<Size> = if on_left.has_fault == on_right.has_fault {
    [air, last - air]
  } else if on_left.has_fault {
    [last - air]
  } else {
    [air]
  }

  lines_where(measured.size, detector => {
    min(detector, last - detector) < rim
      and samples.all(sample => { steps.are_level(detectors, sample, detector) })
  })
}

data Findings { has_wall: Bool, has_fault: Bool }

// Sorts out the certain steps in one half, from the air just outside the rim on. The deepening is
// how much darker the shadow gets at each place, in both halves alike.
fn findings(half: [Step], deepening: [F64], rim: Size) -> Findings {
  var found = Findings { has_wall: false, has_fault: false }
  for at in max(rim - clearance, 0)..half.size {
    if half[at].certain() <= noticeable { continue }
    if 2.0 * deepening[at].abs() <= half[at].size.abs() {
      found.has_fault = true
    } else if at >= rim and bends_slope(deepening, at) {
      // A solid cylinder's shadow never fades, and deepens less at each step in from its rim.
      if not (0.0 < deepening[at] < deepening[at - 1])
          or deepening[at..].any(amount => amount < -noticeable) {
        found.has_wall = true
      }
    }
  }

  found
}

// A wall is round, so it bends the slope. Two blocks that mirror each other leave it as it was.
fn bends_slope(deepening: [F64], at: Size) -> Bool {
  near = List.filled_by(5, offset => deepening.get(at + offset - 2) else 0.0)
  height = in_common([near[2] - near[1], near[2] - near[3]]).abs()
  beside = [near[0], near[1], near[3], near[4]].sorted()
  beside[3] - beside[0] >= min(height / 8.0, noticeable)
}
