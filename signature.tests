import random { Rng }
import ./model

fn difference(a: Layout, b: Layout) -> (Int, Element?, Element?)? {
  position = try first_difference(of(a), of(b))
  (position, element_at(of(a), position), element_at(of(b), position))
}

fn record(parts: [Layout]) -> Layout { :group(parts.map(part => (0, part))) }

const int: Layout = :run(:i32, 1)
const float: Layout = :run(:f32, 1)

test "the same types match however they're nested" (seed: u64) {
  var rng = random.new(seed)
  for _ in 0..10 {
    layout = model.random_layout(edit rng)
    expect difference(layout, model.random_nesting(edit rng, model.types(layout))) is none
  }
}

test "one changed, missing or added element is found" (seed: u64) {
  var rng = random.new(seed)
  for _ in 0..10 {
    layout = model.random_layout(edit rng)
    var types = model.types(layout)
    at = rng.below(types.size + 1)
    if at < types.size and rng.chance(0.7) { types.remove(at) }
    if rng.chance(0.7) { types.insert(at, Element.all[rng.below(Element.all.size)]) }
    other = model.random_nesting(edit rng, types)
    expect difference(layout, other) == model.type_difference(layout, other)
    expect difference(other, layout) == model.type_difference(other, layout)
  }
}

// Patterns of different lengths can agree for nearly as long as both lengths together.
test "every pair of short patterns is compared exactly" {
  var layouts = List<Layout>()
  for size in 1..=5 {
    for bits in 0..1 << size {
      pattern =
        record(List.filled_by(size, i => :run(if (bits >> i) % 2 == 0 { :u8 } else { :i8 }, 1)))
      layouts.push(:repeat(4, 0, pattern))
    }
  }

  for a in layouts {
    for b in layouts { expect difference(a, b) == model.type_difference(a, b) }
  }
}

test "types of the same size differ, and so do bytes and what they could hold" {
  expect difference(int, float) == (0, :i32, :f32)
  expect difference(:run(:byte, 4), int) == (0, :byte, :i32)
}

test "huge repeats that are out of step are compared at once" {
  count = 1 << 50
  pairs: Layout = :repeat(count, 0, record([int, float]))
  middle: Layout = :repeat(count - 1, 0, record([float, int]))
  expect difference(pairs, record([int, middle, float])) is none
  expect difference(pairs, record([int, middle, int])) == (8 * count - 4, :f32, :i32)
  expect difference(pairs, record([int, middle])) == (8 * count - 4, :f32, none)
}

test "deep nesting is compared with itself at once" {
  var layout = int
  for _ in 0..50 { layout = :repeat(2, 0, record([float, layout])) }
  expect difference(layout, layout) is none
}

test "a signature reads back from its bytes, and not from fewer or more" (seed: u64) {
  var rng = random.new(seed)
  signature = of(model.random_layout(edit rng))
  bytes = signature.to_bytes()
  expect Signature.from_bytes(bytes) == signature
  expect Signature.from_bytes(bytes[..rng.below(bytes.size)]) fails BadSignature {}
  expect Signature.from_bytes(bytes + [0]) fails BadSignature {}
}

test "a signature's bytes don't change between versions" {
  signature = of(record([int, :repeat(300, 64, record([:run(:f64, 3), float]))]))
  bytes = signature.to_bytes()
  expect bytes == [2, 6, 1, 0, 172, 2, 2, 12, 3, 11, 1]
  expect Signature.from_bytes(bytes) == signature
  expect Element.all.map(element => "{element.code} {element.name} {element.size}").join(", ")
    == "1 byte 1, 2 i8 1, 3 u8 1, 4 i16 2, 5 u16 2, 6 i32 4, 7 u32 4, 8 i64 8, 9 u64 8, "
      + "10 f16 2, 11 f32 4, 12 f64 8"
}

test "the largest signatures read back" {
  var deep: Layout = :run(:u8, 1)
  for _ in 0..54 { deep = :repeat(2, 0, record([:run(:i8, 1), deep])) }
  signature = of(each(deep, :run(:f64, max_bytes / 8)))
  expect Signature.from_bytes(signature.to_bytes()) == signature
}

test "hostile bytes are refused" {
  most: List<u8> = [128, 128, 128, 128, 128, 128, 128, 128, 1]  // This is 2^56.
  expect Signature.from_bytes([1, 13, 1]) fails BadSignature {}
  expect Signature.from_bytes(concat([[1, 4], most])) fails BadSignature {}
  expect Signature.from_bytes(concat([[2, 1], most, [2, 1]])) fails BadSignature {}
  expect Signature.from_bytes(concat([[1, 0], most, [2, 1, 1, 2, 1]])) fails BadSignature {}
  expect Signature.from_bytes(most) fails BadSignature {}
  expect Signature.from_bytes([1, 0, each(u8(0), 1, 2)].repeat(100_000)) fails BadSignature {}
}

type SmallByte = u8 where it <= 3

test "whatever is read can be compared and written again" (bytes: List<SmallByte>) {
  for size in 0..=bytes.size {
    signature = Signature.from_bytes(bytes[..size].map(byte => u8(byte))) catch _ { continue }
    expect first_difference(signature, Signature.from_bytes(signature.to_bytes())) is none
  }
}

test "each byte's element is found, however the types are nested" (seed: u64) {
  var rng = random.new(seed), start = 0
  layout = model.random_layout(edit rng)
  signature = of(layout)
  for element in model.types(layout) {
    for at in start..start + element.size {
      expect element_start(signature, at) == start and streak_at(signature, at).element == element
    }

    start += element.size
  }

  expect element_start(signature, start) == start
}

// Returns types that nest repeats with few, many and very many copies, in about `room` elements.
fn random_repeats(edit rng: Rng, room: Int, depth: Int) -> Layout {
  var parts = List<Layout>()
  for _ in 0..rng.between(1, 3) {
    count = min([2, 3, rng.between(4, 20_000), 1 << rng.between(15, 40)][rng.below(4)], room / 4)
    parts.push(
      if depth == 0 or count < 2 or rng.chance(0.3) {
        [int, float, :run(:f64, 1)][rng.below(3)]
      } else {
        :repeat(count, 0, random_repeats(edit rng, room / 4 / count, depth - 1))
      }
    )
  }

  record(parts)
}

// Returns the same types, nested in another way, in about `budget` times as many words or fewer.
fn retold(edit rng: Rng, layout: Layout, budget: Int) -> Layout {
  if layout is :group(members) {
    return record(members.map(((_, member)) => retold(edit rng, member, budget)))
  }

  :repeat(count, _, item) = layout else return layout
  if count < 2 or budget < 2 { return layout }
  (cut, k) = (rng.between(1, count - 1), rng.between(2, 5))
  parts: List<Layout> = match rng.below(6) {
    0 => [:repeat(cut, 0, item), :repeat(count - cut, 0, item)]
    1 => [:repeat(count / k, 0, record(List.filled(k, item))), :repeat(count % k, 0, item)]
    2 if item is :group(members) => {
      at = rng.below(members.size)
      (head, rest) = (Layout.group(members[..at]), Layout.group(members[at..]))
      [head, :repeat(count - 1, 0, record([rest, head])), rest]
    }
    3 if count <= budget =>
      return record(List.filled(count, retold(edit rng, item, budget / count)))
    4 if budget >= 100 => return tree(edit rng, count, k, item, budget / 100)
    else => return :repeat(count, 0, retold(edit rng, item, budget))
  }

  retold(edit rng, record(parts), budget / k)
}

// Copies of the item as a tree with k children, whose nodes have their own copies on either side.
fn tree(edit rng: Rng, count: Size, k: Size, item: Layout, budget: Int) -> Layout {
  if count == 0 { return record([]) }
  below = (count - 1) / k
  own: Layout = :repeat(count - k * below, 0, retold(edit rng, item, budget))
  children: Layout = :repeat(k, 0, tree(edit rng, below, k, item, budget))
  record(if rng.chance(0.5) { [own, children] } else { [children, own] })
}

test "any two nestings of the same huge repeats are compared at once" (seed: u64) {
  var rng = random.new(seed)
  layout = random_repeats(edit rng, 1 << 50, rng.between(1, 3))
  (a, b) = (retold(edit rng, layout, 20_000), retold(edit rng, layout, 20_000))
  expect difference(a, b) is none
  expect difference(record([a, int]), record([b, float])) == (of(layout).size, :i32, :f32)
}

test "a difference inside retold repeats is found" (seed: u64) {
  var rng = random.new(seed)
  item = random_repeats(edit rng, 60, 2)
  (count, at) = (rng.between(2, 30), rng.below(30))
  changed = record([:repeat(at, 0, item), random_repeats(edit rng, 60, 2), :repeat(count, 0, item)])
  (a, b) = (retold(edit rng, :repeat(count, 0, item), 500), retold(edit rng, changed, 500))
  expect difference(a, b) == model.type_difference(a, b)
  expect difference(b, a) == model.type_difference(b, a)
}

// No stretch of these is made of copies of anything short.
test "a tree is the same with its nodes before their children or after them" {
  var before = int, after = int
  for _ in 0..50 {
    before = record([float, :repeat(2, 0, before)])
    after = record([:repeat(2, 0, after), float])
  }

  edge: Layout = :run(:f32, 50)
  expect difference(record([before, edge]), record([edge, after])) is none
}
