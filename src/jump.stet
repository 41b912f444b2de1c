// Finds where a jump key goes.

pub type Way = next | previous

// Returns the nearest place beyond `from`. After the last it starts again from the other end.
pub fn target(places: [Size], from: Size, way: Way) -> Size? {
  claim (result is none) == places.is_empty()
  claim if result is some(found) { places.has(found) }

  // No place is passed over.
  claim if result is some(found) {
    every place in places {
      not match way {
        :next => is_passed(from, place, found)
        :previous => is_passed(-from, -place, -found)
      }
    }
  }

  match way {
    :next => places.filter(place => place > from).min() else places.min()
    :previous => places.filter(place => place < from).max() else places.max()
  }
}

// Whether going up from `from` to `to`, and around if need be, passes the place without stopping.
spec fn is_passed(from: Int, place: Int, to: Int) -> Bool {
  if from < to { from < place < to } else { from < place or place < to }
}

test target {
  [3, 8, 20], 3, :next     => 8
  [3, 8, 20], 9, :next     => 20
  [3, 8, 20], 20, :next    => 3
  [3, 8, 20], 8, :previous => 3
  [3, 8, 20], 0, :previous => 20
  [5], 5, :next            => 5
  [], 5, :previous         => none
}
