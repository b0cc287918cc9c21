import random { Rng }
import ./model

test "a layout's extent is that of the bytes that it selects" (seed: u64) {
  var rng = random.new(seed)
  layout = model.random_layout(edit rng)
  all = model.addresses(layout)
  if all.min() is some(low) and all.max() is some(last) {
    expect measure(layout) == Extent { size: all.size, low, high: last + 1 }
  } else {
    expect measure(layout) is none
  }
}

test "a layout may be as large as the largest memory, and no larger" {
  expect measure(:run(:f64, max_bytes / 8))?.size == max_bytes
  expect measure(:run(:f64, max_bytes / 8 + 1)) fails TooLarge {}
  expect measure(:repeat(max_bytes, 0, :run(:i16, 1))) fails TooLarge {}
  expect measure(:group([(0, :run(:u8, max_bytes)), (0, :run(:u8, 1))])) fails TooLarge {}
}

test "an offset that would overflow is refused" {
  far = each(Int.min_value(), -max_bytes - 1, max_bytes, Int.max_value())
  expect measure(:repeat(2, far, :run(:u8, 1))) fails TooLarge {}
  expect measure(:list([0, far], :run(:u8, 1))) fails TooLarge {}
  expect measure(:group([(far, :run(:u8, 1))])) fails TooLarge {}
}

test "offsets that select nothing can be anything" {
  expect measure(:repeat(max_bytes, Int.max_value(), :run(:u8, 0))) is none
  expect measure(:repeat(1, Int.min_value(), :run(:u8, 1)))?.size == 1
}

fn random_axis(edit rng: Rng) -> Axis {
  size = rng.between(0, 5)
  start = rng.between(0, size / 2)
  Axis { size, start, count: rng.between(min(1, size), size - start) }
}

fn Axis.has(self, i: Int) -> Bool { @start <= i < @start + @count }

test "a box is the cells that are inside it on every axis, in memory order" (seed: u64) {
  var rng = random.new(seed), expected = List<(Int, Element)>()
  (z, y, x) = (random_axis(edit rng), random_axis(edit rng), random_axis(edit rng))
  for cell in 0..z.size * y.size * x.size {
    if z.has(cell / x.size / y.size) and y.has(cell / x.size % y.size) and x.has(cell % x.size) {
      expected.push((4 * cell, :f32))
    }
  }

  expect model.elements(Layout.box(:f32, [z, y, x])) == expected
}

test "a box that sticks out is refused, though it would stay inside the memory" {
  axes = [Axis { size: 4, count: 1 }, Axis { size: 4, start: 3, count: 2 }]
  expect Layout.box(:f64, axes) fails OutsideGrid { axis: 1 }
}

test "a grid that no memory could hold is refused" {
  axis = Axis { size: 1 << 40, count: 1 }
  expect Layout.box(:u8, [axis, axis]) fails TooLarge {}
}

test "an empty box at the far end of many axes selects nothing" {
  axes = List.filled(200, Axis { size: 1, start: 1, count: 0 })
  expect measure(Layout.box(:u8, axes + [Axis { size: max_bytes, count: 1 }])) is none
}
