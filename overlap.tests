import random
import ./layout { Layout }
import ./model
import ./simplify { simplify }

fn found_by(layout: Layout, method: fn(Shape) -> Int?) -> Int? {
  placed = try simplify(layout)
  placed.offset + (try method(placed.shape))
}

fn overlap(layout: Layout) -> Int? {
  placed = try simplify(layout)
  check_disjoint(placed.shape, placed.offset) catch e { return e.address }
  none
}

fn expect_exact(layout: Layout) {
  expected = model.overlaps(layout)
  for found in [
    overlap(layout),
    found_by(layout, overlap_by_sorting),
    found_by(layout, overlap_by_marking),
  ] {
    expect if found is some(address) { expected.has(address) } else { expected.is_empty() }
  }
}

const double: Layout = :run(:f64, 1)

test "an overlap is found exactly when there is one" (seed: u64) {
  var rng = random.new(seed)
  for budget in [4, 4, 8, 8, 20, 20, 50, 200] {
    expect_exact(model.random_layout(edit rng, budget))
  }
}

test "every small nest of two repeats is judged exactly" {
  for outer in -7..=7 {
    for inner in -7..=7 {
      for size in 1..=2 {
        expect_exact(:repeat(3, outer, :repeat(2, inner, :run(:u8, size))))
        expect_exact(:repeat(2, outer, :repeat(3, inner, :run(:u8, size))))
      }
    }
  }
}

test "pieces may interleave, as long as they share no byte" {
  column: Layout = :repeat(100, 16, double)
  expect overlap(:group([(0, column), (8, column)])) is none
  expect overlap(:group([(0, column), (9, column)])) == 16
}

test "pieces that interleave across a huge space need little memory" {
  pair: Layout = :repeat(2, 1 << 50, double)
  expect overlap(:list([0, 24, 8], pair)) is none
  expect overlap(:list([0, 24, (1 << 50) + 7], pair)) == (1 << 50) + 7
}

test "a huge transposed grid is accepted by its strides alone" {
  side = 1 << 24
  expect overlap(:repeat(side, 8, :repeat(side, 8 * side, double))) is none
}

test "a huge repeat that stays in one place is refused at once" {
  expect overlap(:repeat(1 << 50, 0, double)) == 0
}
