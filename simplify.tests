import random
import ./layout { measure }
import ./model

// Lists the address of each byte of a shape, using none of its cached numbers but a run's size.
fn addresses(shape: Shape, origin: Int) -> List<Int> {
  match shape.form {
    :run => List.filled_by(shape.size, i => origin + i)
    :repeat(count, stride, inner) =>
      List.filled_by(count, i => addresses(inner, origin + i * stride)).flatten()
    :list(offsets, inner) => offsets.flat_map(offset => addresses(inner, origin + offset))
    :group(group) => List
      .filled_by(group.shapes.size, i => { addresses(group.shapes[i], origin + group.offsets[i]) })
      .flatten()
  }
}

// Simplifies a layout, expects that it selects what it did, and returns its shape as text.
fn simplified(layout: Layout) -> Text {
  expected = model.addresses(layout)
  Placed { offset, shape } = simplify(layout) else {
    expect expected.is_empty()
    return "nothing"
  }

  expect addresses(shape, offset) == expected
  expect shape.size == expected.size and offset == expected[0]
  expect offset + shape.low == measure(layout)?.low and offset + shape.high == measure(layout)?.high
  "{shape}"
}

test "simplifying keeps every byte, in order" (seed: u64) {
  var rng = random.new(seed)
  for _ in 0..20 { expect simplified(model.random_layout(edit rng)) != "" }
}

const double: Layout = :run(:f64, 1)

test "what's empty or happens once leaves no trace" {
  expect simplified(:repeat(0, 8, double)) == "nothing"
  expect simplified(:list([], double)) == "nothing"
  expect simplified(:group([(4, :run(:u8, 0))])) == "nothing"
  expect simplified(:repeat(1, 99, :list([7], :group([(0, :group([])), (5, double)])))) == "run(8)"
}

test "repeats that leave no gaps are merged" {
  expect simplified(:repeat(3, 32, :repeat(4, 8, double))) == "run(96)"
  expect simplified(:repeat(3, 64, :repeat(4, 16, double))) == "repeat(12, 16, run(8))"
  expect simplified(:repeat(3, -32, :repeat(4, -8, double))) == "repeat(12, -8, run(8))"
  expect simplified(:repeat(3, 65, :repeat(4, 16, double)))
    == "repeat(3, 65, repeat(4, 16, run(8)))"
}

test "fields that touch become one run, unless they're in the other order" {
  expect simplified(:group([(0, double), (8, :run(:i32, 1))])) == "run(12)"
  expect simplified(:group([(4, double), (0, :run(:i32, 1))])) == "group(0: run(8), -4: run(4))"
}

test "a group inside a group is opened up" {
  inner: Layout = :group([(0, :run(:u8, 1)), (10, :run(:u8, 2))])
  expect simplified(:group([(0, double), (8, inner)])) == "group(0: run(9), 18: run(2))"
}

test "a repeat takes in the neighbors that continue it" {
  three: Layout = :repeat(3, 16, double)
  parts: List<(Int, Layout)> = [(0, double), (16, three), (64, three), (112, double)]
  expect simplified(:group(parts)) == "repeat(8, 16, run(8))"
}
