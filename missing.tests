import random
import ./model

test "a range is split, shortened and removed as its bytes arrive" {
  var missing = Missing(24)
  missing.remove(4, 20)
  expect missing.ranges() == [Span { from: 0, to: 4 }, Span { from: 20, to: 24 }]
  expect missing.first_in(4, 20) is none and missing.first_in(2, 2) is none
  expect missing.first_in(1, 22) == Span { from: 1, to: 4 }
  missing.remove(0, 4)
  missing.remove(20, 22)
  expect missing.ranges() == [Span { from: 22, to: 24 }] and missing.count == 2
}

test "an empty message has nothing missing" {
  expect Missing(0).ranges().is_empty() and Missing(0).count == 0
}

test "the ranges are those of a flag for each byte" (seed: u64) {
  var rng = random.new(seed)
  size = rng.below(60)
  var missing = Missing(size), has_arrived = List.filled(size, false)
  for _ in 0..20 {
    from = rng.below(size + 1)
    to = min(from + rng.below(9), size)
    for (low, high) in model.missing(has_arrived[from..to]) {
      expect missing.first_in(from, to) == Span { from: from + low, to: from + high }
      missing.remove(from + low, from + high)
    }

    expect missing.first_in(from, to) is none
    has_arrived[from..to].fill(true)
    expect missing.ranges()
      == model.missing(has_arrived).map(((low, high)) => Span { from: low, to: high })
    expect missing.count == has_arrived.count(flag => not flag)
  }
}
