test even_stride {
  [5, 5]        => 0
  [9, 6, 3, 0]  => -3
  [0, 4, 8, 13] => none
  [0, 5, 9, 13] => none
}

test proper_divisors {
  1  => []
  7  => [1]
  36 => [1, 2, 3, 4, 6, 9, 12, 18]
}

test "a block is found wherever its copies are" {
  expect smallest_block([0, 1, 5, 90, 91, 95, -7, -6, -2], 2, (_, _) => true) == 3
  expect smallest_block([0, 1, 5, 90, 91, 95, -7, -6, -1], 2, (_, _) => true) is none
}

test "a block's copies must have the same items" {
  kinds = "abcabc"
  expect smallest_block([0, 1, 2, 3, 4, 5], 1, (i, j) => kinds[i] == kinds[j]) == 3
}

test "a flaw that rules out small blocks doesn't hide a larger one" {
  expect smallest_block([0, 1, 2, 3, 4, 9, 20, 21, 22, 23, 24, 29], 2, (_, _) => true) == 6
}

test "a stretch is found if it's long enough" {
  count = each(15, 16)
  offsets = [-50, -3] + List.filled_by(count, i => 10 * i) + [999]
  expected = if count == 16 {
    [Stretch { start: 2, period: 1, count, stride: 10 }].list()
  } else {
    []
  }

  expect stretches(offsets, (_, _) => true) == expected
}

test "a stretch stops at its last whole period" {
  offsets = List.filled_by(20, i => i / 3 * 100 + i % 3)
  expect stretches(offsets, (_, _) => true)
    == [Stretch { start: 0, period: 3, count: 6, stride: 100 }]
}
