import random

test "gaps give back the offsets that they were made from" (seed: u64) {
  var rng = random.new(seed)
  for count in [2, 31, 32, 33, 64, 65, rng.between(2, 300)] {
    steps = List.filled_by(count - 1, _ => [0, 8, 65_535, rng.below(65_536)][rng.below(4)])
    offsets = List.filled_by(count, i => steps[..i].sum())
    first = [Int.min_value(), -5, Int.max_value() - offsets[count - 1]][rng.below(3)]
    gaps = Gaps.of(offsets.map(offset => first + offset)) else panic("the offsets rise")
    expect gaps.list() == offsets and gaps.smallest == steps.min()
    for i in 0..count + mark_spacing { expect gaps.offset(i) == offsets[min(i, count - 1)] }
  }
}

test "a fall or a long jump is refused, wherever it is" {
  (at, jump) = (each(1, 32, 33, 64, 69), each(-9, 65_528, 1 << 32))
  expect Gaps.of(List.filled_by(70, i => 8 * i + if i >= at { jump } else { 0 })) is none
}

test "offsets that wrap around aren't taken to be rising" {
  at = each(1, 40, 69)
  expect Gaps.of(List.filled_by(70, i => (Int.max_value() - at + 1) +% i)) is none
}
