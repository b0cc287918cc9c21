import random
import ./model

test "a layout's extent is that of the bytes that it selects" (seed: u64) {
  var rng = random.new(seed)
  layout = model.random_layout(edit rng)
  all = model.addresses(layout)
  if all.min() is some(low) and all.max() is some(last) {
    expect measure(layout) == Extent { size: all.size, low, high: last + 1 }
  } else {
    expect measure(layout) is none
  }
}

test "a layout may be as large as the largest memory, and no larger" {
  expect measure(:run(:f64, max_bytes / 8))?.size == max_bytes
  expect measure(:run(:f64, max_bytes / 8 + 1)) fails TooLarge {}
  expect measure(:repeat(max_bytes, 0, :run(:i16, 1))) fails TooLarge {}
  expect measure(:group([(0, :run(:u8, max_bytes)), (0, :run(:u8, 1))])) fails TooLarge {}
}

test "an offset that would overflow is refused" {
  far = each(Int.min_value(), -max_bytes - 1, max_bytes, Int.max_value())
  expect measure(:repeat(2, far, :run(:u8, 1))) fails TooLarge {}
  expect measure(:list([0, far], :run(:u8, 1))) fails TooLarge {}
  expect measure(:group([(far, :run(:u8, 1))])) fails TooLarge {}
}

test "offsets that select nothing can be anything" {
  expect measure(:repeat(max_bytes, Int.max_value(), :run(:u8, 0))) is none
  expect measure(:repeat(1, Int.min_value(), :run(:u8, 1)))?.size == 1
}
