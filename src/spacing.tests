expect spread([], 16.0, 310.0) == []
expect spread([0.0, 100.0, 116.0, 310.0], 16.0, 310.0) == [0.0, 100.0, 116.0, 310.0]
expect spread([100.0, 100.0, 100.0, 140.0], 16.0, 310.0) == [84.0, 100.0, 116.0, 140.0]
expect spread([0.0, 0.0, 310.0, 310.0], 16.0, 310.0) == [0.0, 16.0, 294.0, 310.0]

// Between two turns, the curves may be in another sequence than their letters.
expect spread([120.0, 100.0], 16.0, 310.0) == [102.0, 118.0]

type Tenths = Int where 0 <= it <= 4000

test "labels are never too close, or out of bounds" (wanted: List<Tenths>) {
  places = spread(wanted.first_items(26).map(tenths => F64(tenths) / 10.0), 16.0, 400.0)
  expect places.size == min(wanted.size, 26)
  expect places.all(place => 0.0 <= place <= 400.0)
  for at in 1..places.size { expect places[at] - places[at - 1] > 15.999 }
}
