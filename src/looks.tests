table letter_for(look: Look) -> Str {
  :live          => "l"
  :still         => "s"
  :failed        => "x"
  :clipped_air   => "a"
  :unclipped_air => "u"
}

// Takes the range of each detector, and returns a letter for each one's look.
fn looks_of(ranges: [(u16, u16)], quantity: Quantity = :counts) -> Text {
  detectors = Grid.new(3, ranges.map(((low, high)) => [low, (low + high) / 2, high]))
  by_range(detectors, quantity).map(look => letter_for(look)).join("")
}

const shadow: List<(u16, u16)> = List.filled(5, (2000, 3000))

fn pair_at(reading: u16) -> List<(u16, u16)> { List.filled(2, (reading, reading)) }

test "flat detectors between live ones have failed, however bright they are" {
  expect looks_of(shadow + pair_at(each(0, 2500, 4095)) + shadow) == "lllllxxlllll"
}

test "flat detectors at an end have failed if they're too dim for air" {
  expect looks_of(shadow + pair_at(1000)) == "lllllxx"
  expect looks_of(shadow + pair_at(4095)) == "lllllss"
}

test "saturated air has to reach both ends of the working row" {
  expect looks_of(pair_at(4095) + shadow + pair_at(4095)) == "aalllllaa"
  expect looks_of(pair_at(4095) + shadow + pair_at(4095) + pair_at(0)) == "aalllllaaxx"
  expect looks_of(pair_at(3500) + shadow + pair_at(4095)) == "sslllllss"
}

test "an attenuation of 0 is air at either end, even behind a stuck block" {
  expect looks_of(pair_at(9000) + pair_at(0) + shadow, :attenuation) == "ssaalllll"
}

test "a spread that dwindles by degrees isn't a fault" {
  spreads: List<u16> = [900, 900, 300, 100, 30, 10, 30, 100, 300, 900, 800]
  expect looks_of(spreads.map(spread => (2000, 2000 + spread))) == "l".repeat(11)
}

test "the noise floor is that of the air, and never hides an object that fills the row" {
  (air, floor) = each((0, 0), (20, 60), (2500, 150))
  detectors = Grid.new(1, List.filled_by(12, at => [u16(if 3 <= at < 9 { 3000 } else { air })]))
  expect noise_floor(detectors, :attenuation) == floor and noise_floor(detectors, :counts) == 0
}

test "a scan has noise if a detector turns in more than a quarter of the views" {
  (readings, is_noisy) = each(([5, 6, 6, 5, 5, 6, 7, 8], false), ([5, 6, 6, 5, 5, 6, 7, 6], true))
  detectors = Grid.new(8, [List.filled(8, u16(9)), readings.map(reading => u16(reading))])
  expect has_noise(detectors) == is_noisy
}
