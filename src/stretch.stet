// Shares a run of readings among pixels, of which there may be more or fewer.
import ./grid { Extent }

// The end isn't included.
pub data Stretch { start: Size, end: Size }

pub fn Stretch.size(self) -> Int { @end - @start }

pub fn Stretch.has(self, index: Int) -> Bool { @start <= index < @end }

// Returns what one of `parts` equal parts covers. If there are more parts than things to cover,
// several of them cover the same one.
pub fn Stretch.part(self, index: Size, parts: Extent) -> Stretch {
  require @start < @end, index < parts

  claim @start <= result.start < result.end <= @end

  start = @start + index * @size() / parts
  Stretch { start, end: max(start + 1, @start + (index + 1) * @size() / parts) }
}

pub fn Stretch.parts(self, parts: Extent) -> List<Stretch> {
  claim result.size == parts and are_in_order(result)

  List.filled_by(parts, index => @part(index, parts))
}

pub spec fn are_in_order(stretches: [Stretch]) -> Bool {
  every later in 0..stretches.size {
    every earlier in 0..later {
      stretches[earlier].start <= stretches[later].start
        and stretches[earlier].end <= stretches[later].end
    }
  }
}

// Returns the part that covers the index, or the middle one if several do.
pub fn Stretch.part_with(self, index: Size, parts: Extent) -> Size {
  require @has(index)

  claim result < parts and @part(result, parts).has(index)

  offset = index - @start
  last = ((offset + 1) * parts - 1) / @size()
  first = min((offset * parts).ceil_div(@size()), last)
  (first + last) / 2
}

test "few parts share the stretch, and many parts repeat it" {
  stretch = Stretch { start: 10, end: 15 }
  expect stretch.parts(2).map(part => (part.start, part.end)) == [(10, 12), (12, 15)]
  expect stretch.parts(7).map(part => part.start) == [10, 10, 11, 12, 12, 13, 14]
  expect stretch.parts(7).all(part => part.size() == 1)
  expect stretch.part_with(12, 2) == 1 and stretch.part_with(11, 15) == 4
}
