import random
import ./layout { measure }
import ./model

// Lists the address of each byte of a shape, using none of its cached numbers but a run's size.
fn addresses(shape: Shape, origin: Int) -> List<Int> {
  match shape.form {
    :run => List.filled_by(shape.size, i => origin + i)
    :repeat(count, stride, inner) =>
      List.filled_by(count, i => addresses(inner, origin + i * stride)).flatten()
    :list(offsets, inner) => offsets.flat_map(offset => addresses(inner, origin + offset))
    :group(group) => List
      .filled_by(group.shapes.size, i => { addresses(group.shapes[i], origin + group.offsets[i]) })
      .flatten()
    else => panic("the plain simplifier makes no drafts")
  }
}

// Simplifies a layout, expects that it selects what it did, and returns its shape as text.
fn simplified(layout: Layout) -> Text {
  expected = model.addresses(layout)
  Placed { offset, shape } = simplify(layout) else {
    expect expected.is_empty()
    return "nothing"
  }

  expect addresses(shape, offset) == expected
  expect shape.size == expected.size and offset == expected[0]
  expect offset + shape.low == measure(layout)?.low and offset + shape.high == measure(layout)?.high
  "{shape}"
}

test "simplifying keeps every byte, in order" (seed: u64) {
  var rng = random.new(seed)
  for _ in 0..20 { expect simplified(model.random_layout(edit rng)) != "" }
}

const double: Layout = :run(:f64, 1)

test "what's empty or happens once leaves no trace" {
  expect simplified(:repeat(0, 8, double)) == "nothing"
  expect simplified(:list([], double)) == "nothing"
  expect simplified(:group([(4, :run(:u8, 0))])) == "nothing"
  expect simplified(:repeat(1, 99, :list([7], :group([(0, :group([])), (5, double)])))) == "run(8)"
}

test "repeats that leave no gaps are merged" {
  expect simplified(:repeat(3, 32, :repeat(4, 8, double))) == "run(96)"
  expect simplified(:repeat(3, 64, :repeat(4, 16, double))) == "repeat(12, 16, run(8))"
  expect simplified(:repeat(3, -32, :repeat(4, -8, double))) == "repeat(12, -8, run(8))"
  expect simplified(:repeat(3, 65, :repeat(4, 16, double)))
    == "repeat(3, 65, repeat(4, 16, run(8)))"
}

test "fields that touch become one run, unless they're in the other order" {
  expect simplified(:group([(0, double), (8, :run(:i32, 1))])) == "run(12)"
  expect simplified(:group([(4, double), (0, :run(:i32, 1))])) == "group(0: run(8), -4: run(4))"
}

test "a group inside a group is opened up" {
  inner: Layout = :group([(0, :run(:u8, 1)), (10, :run(:u8, 2))])
  expect simplified(:group([(0, double), (8, inner)])) == "group(0: run(9), 18: run(2))"
}

test "a repeat takes in the neighbors that continue it" {
  three: Layout = :repeat(3, 16, double)
  parts: List<(Int, Layout)> = [(0, double), (16, three), (64, three), (112, double)]
  expect simplified(:group(parts)) == "repeat(8, 16, run(8))"
}

test "evenly spaced offsets become a repeat, or a run" {
  expect simplified(:list([100, 124, 148, 172, 196], double)) == "repeat(5, 24, run(8))"
  expect simplified(:list([16, 8, 0], double)) == "repeat(3, -8, run(8))"
  expect simplified(:list([40, 48, 56], double)) == "run(24)"
}

test "a box that's listed cell by cell becomes nested repeats" {
  (planes, rows, cells) = (each(2, 3, 4), each(2, 5, 6), each(2, 3, 9))
  offsets = List.filled_by(planes * rows * cells, i => {
    i / (rows * cells) * 10_000 + i / cells % rows * 400 + i % cells * 16
  })

  expect simplified(:list(offsets, double))
    == "repeat({planes}, 10000, repeat({rows}, 400, repeat({cells}, 16, run(8))))"
}

test "regular spacing is found inside irregular spacing, and around it" {
  expect simplified(:list([0, 16, 32, 500, 516, 532, 200, 216, 232], double))
    == "list([0, 500, 200], repeat(3, 16, run(8)))"
  expect simplified(:list([0, 16, 56, 100, 116, 156, 200, 216, 256], double))
    == "repeat(3, 100, list([0, 16, 56], run(8)))"
}

test "the fields of records that are listed one by one become a list of one record" {
  var parts = List<(Int, Layout)>()
  for record in [0, 64, 320, 128] {
    parts.extend([(record, :run(:f64, 3)), (record + 60, :run(:i32, 1))])
  }

  expect simplified(:group(parts)) == "list([0, 64, 320, 128], group(0: run(24), 60: run(4)))"
}

test "bytes that are contiguous and in order always become one run" (seed: u64) {
  var rng = random.new(seed)
  for _ in 0..20 {
    layout = model.random_layout(edit rng, 12)
    all = model.addresses(layout)
    if not all.is_empty() and all == List.filled_by(all.size, i => all[0] + i) {
      expect simplified(layout) == "run({all.size})"
    }
  }
}

test "a regular stretch is found in an irregular list" {
  offsets = [900, 1000, 950]
    + List.filled_by(21, i => 16 * i)
    + List.filled_by(16, i => 400 + 8 * i)
    + [777]
  expect simplified(:list(offsets, double))
    == "group(0: list([0, 100, 50], run(8)), -900: repeat(21, 16, run(8)), -500: run(128), -123: run(8))"
}

test "rows of any length are found, though the last one is cut short" {
  cells = each(2, 15, 16, 17, 40)
  offsets = List.filled_by(20 * cells + 1, i => i / cells * 1000 + i % cells * 16)
  expect simplified(:list(offsets, double))
    == "group(0: repeat(20, 1000, repeat({cells}, 16, run(8))), 20000: run(8))"
}

test "records that are listed field by field after a header become a repeat" {
  var parts: List<(Int, Layout)> = [(0, :run(:u8, 5))]
  for i in 1..=9 {
    parts.extend([(64 * i, :run(:f64, 3)), (64 * i + 40, :run(:i32, 1))])
  }

  expect simplified(:group(parts))
    == "group(0: run(5), 64: repeat(9, 64, group(0: run(24), 40: run(4))))"
}

test "a large item isn't copied for each stretch" {
  large: Layout = :list(List.filled_by(67, i => i * i), :run(:u8, 1))
  offsets = List.filled_by(17, i => 5000 * i) + [-9000, -50_000]
  expect simplified(:list(offsets, large)).count("4356") == 1
}

test "a list or a group with regular stretches keeps every byte, in order" (seed: u64) {
  var rng = random.new(seed)
  inner = model.random_layout(edit rng, 3)
  other = model.random_layout(edit rng, 3)
  var offsets = List<Int>(), parts = List<(Int, Layout)>()
  for _ in 0..4 {
    every_nth = rng.between(1, 4)
    for i, offset in model.random_offsets(edit rng, rng.between(1, 50), 8) {
      offsets.push(offset)
      parts.push((offset, if i % every_nth == 0 { inner } else { other }))
    }
  }

  expect simplified(:list(offsets, inner)) != "" and simplified(:group(parts)) != ""
}
