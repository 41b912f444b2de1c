// The cursor and the part that's on the screen, along the views or along the detectors. Both are
// counted in readings, so neither depends on the size of the terminal.
import ./grid { Extent }
import ./jump { Way }
import ./stretch { Stretch }

// The closest zoom shows this many readings.
const closest = 8

// A stride takes the cursor across what's shown in about this many keys.
const strides = 48

pub type Viewport {
  pub readonly total: Extent,
  pub readonly shown: Stretch,
  pub readonly cursor: Size,
}
  // The cursor is always on a reading that's shown.
  claim @shown.start <= @cursor < @shown.end <= @total

pub fn Viewport.new(total: Extent) -> Viewport { Viewport.at(total / 2, total) }

pub fn Viewport.at(cursor: Size, total: Extent) -> Viewport {
  require cursor < total

  claim result.total == total and result.shown == Stretch { start: 0, end: total }

  Viewport { total, shown: Stretch { start: 0, end: total }, cursor }
}

// Stops at either end, and scrolls no further than it has to.
pub fn Viewport.move_by(edit self, distance: Int) {
  claim @cursor == (old @cursor + distance).clamp(0, @total - 1)
  claim @total == old @total and @shown.size() == (old @shown).size()

  cursor = (@cursor + distance).clamp(0, @total - 1)
  @place(cursor, @shown.start, @shown.size())
}

pub fn Viewport.stride(self) -> Size { @shown.size().ceil_div(strides) }

// Slides what's shown by this many quarters of its size, and takes the cursor along.
pub fn Viewport.pan(edit self, quarters: Int) {
  claim @total == old @total and @shown.size() == (old @shown).size()

  wanted = quarters * @shown.size().ceil_div(4)
  distance = wanted.clamp(-@shown.start, @total - @shown.end)
  @place(@cursor + distance, @shown.start + distance, @shown.size())
}

// Moves the cursor, and brings it to the middle.
pub fn Viewport.jump_to(edit self, index: Size) {
  require index < @total

  claim @cursor == index and @total == old @total

  @place(index, index - @shown.size() / 2, @shown.size())
}

// Stays where it is if there's nowhere to go.
pub fn Viewport.jump_among(edit self, places: [Size], way: Way) {
  if jump.target(places, @cursor, way) is some(index) { @jump_to(index) }
}

// Shows one part in `magnification` of the readings, around the cursor.
pub fn Viewport.magnify(edit self, magnification: Extent) {
  claim @cursor == old @cursor and @total == old @total

  size = max(@total.ceil_div(magnification), min(@total, closest))
  @place(@cursor, @cursor - size / 2, size)
}

pub fn Viewport.is_closest(self) -> Bool { @shown.size() <= closest }

// Starts as near to `wanted_start` as it can, with the cursor in sight and nothing past the ends.
fn Viewport.place(edit self, cursor: Size, wanted_start: Int, size: Extent) {
  require cursor < @total, size <= @total

  start = wanted_start.clamp(max(cursor + 1 - size, 0), min(cursor, @total - size))
  @shown = Stretch { start, end: start + size }
  @cursor = cursor
}
