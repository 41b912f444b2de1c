// Which readings are drawn as black and as white. Those between them are shades of gray.
import ./grid { Grid }
import ./stretch { Stretch }

const highest = 65535

pub type Contrast { pub readonly black: u16, pub readonly white: u16 }
  claim @black < @white

// Keeps the width, and slides the range back if it would pass 0 or the highest reading.
fn Contrast.spanning(wanted_black: Int, wanted_width: Int) -> Contrast {
  width = wanted_width.clamp(1, highest)
  black = wanted_black.clamp(0, highest - width)
  Contrast { black: u16(black), white: u16(black + width) }
}

pub fn Contrast.full() -> Contrast { Contrast { black: 0, white: highest } }

// A fit looks at no more than this many rows and columns.
const samples = 100

// Suits this part of the grid. It ignores the darkest and the brightest 2%, which may be faults.
pub fn Contrast.fitted(grid: Grid, rows: Stretch, columns: Stretch) -> Contrast {
  var readings = List<u16>()
  sampled_columns = columns.parts(min(columns.size(), samples))
  for row in rows.parts(min(rows.size(), samples)) {
    for column in sampled_columns { readings.push(grid.rows[row.start][column.start]) }
  }

  readings.sort_by_int(reading => reading)
  ignored = readings.size / 50
  black = Int(readings[ignored])
  Contrast.spanning(black, readings[readings.size - 1 - ignored] - black)
}

fn Contrast.width(self) -> Int { Int(@white) - Int(@black) }

pub type Adjustment = harder | softer | brighter | darker

pub fn Contrast.adjusted(self, adjustment: Adjustment) -> Contrast {
  black = Int(@black)
  eighth = @width().ceil_div(8)
  sixth = @width().ceil_div(6)  // This undoes taking an eighth off each end.
  match adjustment {
    :harder => if @width() == 1 {
      self
    } else {
      Contrast.spanning(black + eighth, @width() - 2 * eighth)
    }
    :softer => Contrast.spanning(black - sixth, @width() + 2 * sixth)
    :brighter => Contrast.spanning(black - eighth, @width())
    :darker => Contrast.spanning(black + eighth, @width())
  }
}

pub fn Contrast.shade(self, reading: u16) -> u8 {
  claim if reading <= @black { result == 0 }
  claim if reading >= @white { result == 255 }

  u8((Int(reading.clamp(@black, @white)) - Int(@black)) * 255 / @width())
}
