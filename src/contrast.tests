fn after(black: u16, white: u16, adjustment: Adjustment) -> (u16, u16) {
  adjusted = Contrast { black, white }.adjusted(adjustment)
  (adjusted.black, adjusted.white)
}

test after {
  1000, 1800, :harder   => (1100, 1700)
  1100, 1700, :softer   => (1000, 1800)
  1000, 1800, :brighter => (900, 1700)
  1000, 1800, :darker   => (1100, 1900)
  7, 8, :harder         => (7, 8)
  7, 8, :softer         => (6, 9)
  10, 810, :brighter    => (0, 800)
  64730, 65530, :darker => (64735, 65535)
  0, 65535, :softer     => (0, 65535)
}

test "shades run evenly from black to white" {
  contrast = Contrast { black: 1000, white: 1510 }
  expect [u16(0), 1000, 1002, 1256, 1510, 9000].map(n => contrast.shade(n))
    == [0, 0, 1, 128, 255, 255]
}

test "a fit ignores a dead detector, and what's outside the part" {
  grid =
    Grid.new(200, [List.filled_by(200, column => u16(if column == 9 { 0 } else { 500 + column }))])
  fitted = Contrast.fitted(grid, Stretch { start: 0, end: 1 }, Stretch { start: 0, end: 100 })
  expect fitted == Contrast { black: 501, white: 597 }
}

test "a fit to one value still has a range" (reading: u16) {
  all = Stretch { start: 0, end: 1 }
  fitted = Contrast.fitted(Grid.new(1, [[reading]]), all, all)
  expect fitted.black <= reading <= fitted.white and fitted.width() == 1
}
