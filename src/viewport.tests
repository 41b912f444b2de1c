// The start of what's shown, the cursor, and the end of what's shown.
fn Viewport.places(self) -> (Int, Int, Int) { (@shown.start, @cursor, @shown.end) }

fn magnified(total: Extent, magnification: Extent) -> Viewport {
  var viewport = Viewport.new(total)
  viewport.magnify(magnification)
  viewport
}

test "magnifying closes in on the cursor, down to 8 readings" {
  expect magnified(100, 1).places() == (0, 50, 100)
  expect magnified(100, 4).places() == (38, 50, 63)
  expect magnified(100, 64).places() == (46, 50, 54) and magnified(100, 64).is_closest()
  expect magnified(3, 64).places() == (0, 1, 3) and not magnified(9, 1).is_closest()
}

test "moving scrolls only at the edge of what's shown, and stops at the ends" {
  var viewport = magnified(100, 5)
  viewport.move_by(9)
  expect viewport.places() == (40, 59, 60)
  viewport.move_by(1)
  expect viewport.places() == (41, 60, 61)
  viewport.move_by(-1000)
  expect viewport.places() == (0, 0, 20)
}

test "panning takes the cursor along, until the end is in sight" {
  var viewport = magnified(100, 5)
  viewport.pan(1)
  expect viewport.places() == (45, 55, 65)
  viewport.pan(-100)
  expect viewport.places() == (0, 10, 20)
  viewport.pan(100)
  expect viewport.places() == (80, 90, 100)
}

test "a jump brings the cursor as near to the middle as it can" {
  var viewport = magnified(100, 5)
  viewport.jump_to(70)
  expect viewport.places() == (60, 70, 80)
  viewport.jump_to(97)
  expect viewport.places() == (80, 97, 100)
}

test "a stride shrinks to one reading as the zoom closes in" {
  expect magnified(480, 1).stride() == 10 and magnified(480, 16).stride() == 1
}
