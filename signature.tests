import random
import ./model

fn difference(a: Layout, b: Layout) -> (Int, Element?, Element?)? {
  position = try first_difference(of(a), of(b))
  (position, element_at(of(a), position), element_at(of(b), position))
}

fn record(parts: [Layout]) -> Layout { :group(parts.map(part => (0, part))) }

const int: Layout = :run(:i32, 1)
const float: Layout = :run(:f32, 1)

test "the same types match however they're nested" (seed: u64) {
  var rng = random.new(seed)
  for _ in 0..10 {
    layout = model.random_layout(edit rng)
    expect difference(layout, model.random_nesting(edit rng, model.types(layout))) is none
  }
}

test "one changed, missing or added element is found" (seed: u64) {
  var rng = random.new(seed)
  for _ in 0..10 {
    layout = model.random_layout(edit rng)
    var types = model.types(layout)
    at = rng.below(types.size + 1)
    if at < types.size and rng.chance(0.7) { types.remove(at) }
    if rng.chance(0.7) { types.insert(at, Element.all[rng.below(Element.all.size)]) }
    other = model.random_nesting(edit rng, types)
    expect difference(layout, other) == model.type_difference(layout, other)
    expect difference(other, layout) == model.type_difference(other, layout)
  }
}

// Patterns of different lengths can agree for nearly as long as both lengths together.
test "every pair of short patterns is compared exactly" {
  var layouts = List<Layout>()
  for size in 1..=5 {
    for bits in 0..1 << size {
      pattern =
        record(List.filled_by(size, i => :run(if (bits >> i) % 2 == 0 { :u8 } else { :i8 }, 1)))
      layouts.push(:repeat(4, 0, pattern))
    }
  }

  for a in layouts {
    for b in layouts { expect difference(a, b) == model.type_difference(a, b) }
  }
}

test "types of the same size differ, and so do bytes and what they could hold" {
  expect difference(int, float) == (0, :i32, :f32)
  expect difference(:run(:byte, 4), int) == (0, :byte, :i32)
}

test "huge repeats that are out of step are compared at once" {
  count = 1 << 50
  pairs: Layout = :repeat(count, 0, record([int, float]))
  middle: Layout = :repeat(count - 1, 0, record([float, int]))
  expect difference(pairs, record([int, middle, float])) is none
  expect difference(pairs, record([int, middle, int])) == (8 * count - 4, :f32, :i32)
  expect difference(pairs, record([int, middle])) == (8 * count - 4, :f32, none)
}

test "deep nesting is compared with itself at once" {
  var layout = int
  for _ in 0..50 { layout = :repeat(2, 0, record([float, layout])) }
  expect difference(layout, layout) is none
}
