// A scan's detectors or its views, with all that it takes to compare one with another.
import ./grid { Extent, Grid }
import ./scan { Quantity }

pub type Kind = detectors | views

// A fault has to show in more than this many of a line's readings.
pub fn Kind.allowed(self, readings: Size) -> Size {
  match self {
    :detectors => readings / 2
    // Much of a row can be air, where a fault may not show, so a quarter of it is enough.
    :views => readings / 4
  }
}

// The grid has a row for each line. Readings that are below the floor are only noise, and count as
// equal.
pub data Lines { grid: read Grid, kind: Kind, quantity: Quantity, floor: Int }

pub fn Lines.count(self) -> Extent { @grid.height() }
