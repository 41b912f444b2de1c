// The start of what's shown, the cursor, and the end of what's shown.
fn Axis.places(self) -> (Int, Int, Int) { (@shown.start, @cursor, @shown.end) }

fn magnified(total: Extent, magnification: Extent) -> Axis {
  var axis = Axis.new(total)
  axis.magnify(magnification)
  axis
}

test "magnifying closes in on the cursor, down to 8 readings" {
  expect magnified(100, 1).places() == (0, 50, 100)
  expect magnified(100, 4).places() == (38, 50, 63)
  expect magnified(100, 64).places() == (46, 50, 54) and magnified(100, 64).is_closest()
  expect magnified(3, 64).places() == (0, 1, 3) and not magnified(9, 1).is_closest()
}

test "moving scrolls only at the edge of what's shown, and stops at the ends" {
  var axis = magnified(100, 5)
  axis.move_by(9)
  expect axis.places() == (40, 59, 60)
  axis.move_by(1)
  expect axis.places() == (41, 60, 61)
  axis.move_by(-1000)
  expect axis.places() == (0, 0, 20)
}

test "panning takes the cursor along, until the end is in sight" {
  var axis = magnified(100, 5)
  axis.pan(1)
  expect axis.places() == (45, 55, 65)
  axis.pan(-100)
  expect axis.places() == (0, 10, 20)
  axis.pan(100)
  expect axis.places() == (80, 90, 100)
}

test "a jump brings the cursor as near to the middle as it can" {
  var axis = magnified(100, 5)
  axis.jump_to(70)
  expect axis.places() == (60, 70, 80)
  axis.jump_to(97)
  expect axis.places() == (80, 97, 100)
}

test "a stride shrinks to one reading as the zoom closes in" {
  expect magnified(480, 1).stride() == 10 and magnified(480, 16).stride() == 1
}
