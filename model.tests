// What a layout means, in the slowest and plainest way, and random layouts to compare on. Nothing
// here calls the package's code.
import random { Rng }
import ./combine { Operation }
import ./layout { Element, Layout }

// Lists the layout's elements in order, each with its address.
pub fn elements(layout: Layout, origin: Int = 0) -> List<(Int, Element)> {
  match layout {
    :run(element, count) => List.filled_by(count, i => (origin + i * element.size, element))
    :repeat(count, stride, inner) =>
      List.filled_by(count, i => elements(inner, origin + i * stride)).flatten()
    :list(offsets, inner) => offsets.flat_map(offset => elements(inner, origin + offset))
    :group(parts) => parts.flat_map(((offset, part)) => elements(part, origin + offset))
  }
}

// Lists the address of each selected byte, in order.
pub fn addresses(layout: Layout) -> List<Int> {
  elements(layout).flat_map(((address, element)) => List.filled_by(element.size, i => address + i))
}

// Returns a layout of at most `budget` elements. Its steps are often exactly the width of what
// they step over, or nearly, since that's where pieces join or overlap.
pub fn random_layout(edit rng: Rng, budget: Int = 200) -> Layout {
  if budget < 2 or rng.chance(0.15) {
    kinds: [Element; 5] = [:byte, :u8, :i16, :f32, :f64]
    return :run(kinds[rng.below(kinds.size)], random_count(edit rng, min(budget, 12)))
  }

  count = random_count(edit rng, budget)
  inner = random_layout(edit rng, budget / max(count, 2))
  match rng.below(4) {
    0 => :repeat(count, random_step(edit rng, width(inner)), inner)
    1 => :list(random_offsets(edit rng, count, width(inner)), inner)
    2 => {
      kinds = [inner, random_layout(edit rng, budget / max(count, 2))]
      cycle = List.filled_by(rng.between(1, 3), _ => rng.below(2))
      offsets = random_offsets(edit rng, count, max(width(kinds[0]), width(kinds[1])))
      :group(List.filled_by(count, i => (offsets[i], kinds[cycle[i % cycle.size]])))
    }
    else => {
      var parts = List<(Int, Layout)>(), offset = rng.between(-8, 8)
      for _ in 0..min(count, 4) {
        part = random_layout(edit rng, budget / min(count, 4))
        parts.push((offset, part))
        offset += random_step(edit rng, width(part))
      }

      :group(parts)
    }
  }
}

// Returns offsets that are regular, irregular, or regular in places.
pub fn random_offsets(edit rng: Rng, count: Size, item_width: Int) -> List<Int> {
  steps = List.filled_by(rng.between(1, 4), _ => random_step(edit rng, item_width))
  noise = [0.0, 0.0, 0.03, 1.0][rng.below(4)]
  var offsets = List<Int>(), offset = rng.between(-8, 8)
  for i in 0..count {
    offsets.push(offset)
    offset += if rng.chance(noise) {
      random_step(edit rng, item_width)
    } else {
      steps[i % steps.size]
    }
  }

  offsets
}

fn random_count(edit rng: Rng, most: Int) -> Size {
  if rng.chance(0.03) { return 0 }
  rng.between(1, if rng.chance(0.6) { min(most, 4) } else { most })
}

fn random_step(edit rng: Rng, item_width: Int) -> Int {
  match rng.below(10) {
    0..=3 => item_width
    4..=5 => item_width + rng.between(1, 9)
    6 => 2 * item_width
    7 => -item_width - rng.below(2)
    8 => item_width - 1
    else => rng.between(-8, 8)
  }
}

fn width(layout: Layout) -> Int {
  all = addresses(layout)
  if all.min() is some(low) and all.max() is some(high) { high + 1 - low } else { 0 }
}

// Moves a layout so that its lowest byte is at `margin`, and returns it with a memory size that
// leaves the same margin above it.
pub fn fitted(layout: Layout, margin: Size) -> (Layout, Size) {
  lowest = addresses(layout).min() else return (layout, margin)
  (:list([margin - lowest], layout), width(layout) + 2 * margin)
}

pub fn pack(layout: Layout, memory: [u8]) -> List<u8> {
  addresses(layout).map(address => memory[address])
}

// Returns where the first element that differs begins in the message, and each side's type there.
pub fn type_difference(a: Layout, b: Layout) -> (Int, Element?, Element?)? {
  (a_types, b_types) = (types(a), types(b))
  same = a_types.common_prefix(b_types)
  if a_types == b_types { return none }
  (same.sum(element => element.size), a_types.get(same.size), b_types.get(same.size))
}

pub fn types(layout: Layout) -> List<Element> { elements(layout).map(((_, element)) => element) }

// Returns a layout that has just these types, and finds repeats in them in a random way.
pub fn random_nesting(edit rng: Rng, kinds: [Element]) -> Layout {
  var parts = List<(Int, Layout)>(), rest = kinds, offset = 0
  while not rest.is_empty() {
    var period = 1, count = 1
    for _ in 0..8 {
      tried = rng.between(1, min(rest.size, 12))
      copies = rest.common_prefix(rest[tried..]).size / tried + 1
      if copies > count { (period, count) = (tried, copies) }
    }

    if rng.chance(0.3) { count = rng.between(1, count) }
    if count == 1 { period = 1 }
    inner: Layout = if period == 1 {
      :run(rest[0], 1)
    } else {
      random_nesting(edit rng, rest[..period])
    }

    stride = rest[..period].sum(element => element.size)
    parts.push((offset, :repeat(count, stride, inner)))
    offset += count * stride
    rest = rest[period * count..]
  }

  :group(parts)
}

// Lists the addresses that are selected more than once.
pub fn overlaps(layout: Layout) -> List<Int> {
  var seen = Set<Int>(), again = List<Int>()
  for address in addresses(layout) {
    if seen.has(address) { again.push(address) }
    seen.add(address)
  }

  again
}

pub fn unpack(layout: Layout, edit memory: [u8], message: [u8]) {
  for i, address in addresses(layout) { memory[address] = message[i] }
}

// Returns a layout whose numbers may be anything up to the limits, and beyond them.
pub fn extreme_layout(edit rng: Rng, depth: Int) -> Layout {
  counts = [0, 1, 2, 3, 1 << 20, 1 << 53, 1 << 56]
  distances = [
    0,
    1,
    -8,
    8,
    1 << 55,
    -(1 << 55),
    1 << 56,
    -(1 << 56),
    Int.min_value(),
    Int.max_value(),
  ]
  count = counts[rng.below(counts.size)]
  offsets = List.filled_by(rng.below(4), _ => distances[rng.below(distances.size)])
  match if depth == 0 { 0 } else { rng.below(4) } {
    0 => :run(if rng.chance(0.5) { :u8 } else { :f64 }, count)
    1 => :repeat(count, distances[rng.below(distances.size)], extreme_layout(edit rng, depth - 1))
    2 => :list(offsets, extreme_layout(edit rng, depth - 1))
    else => :group(offsets.map(offset => (offset, extreme_layout(edit rng, depth - 1))))
  }
}

// Returns the offsets of about this share of `count` items, in rising order.
pub fn random_share(edit rng: Rng, count: Size, share: F64, item_size: Int) -> List<Int> {
  List.filled_by(count, i => i * item_size).filter(_ => rng.chance(share))
}

// Returns a group of runs of up to `longest` elements, some of which touch the one before them.
pub fn random_runs(
  edit rng: Rng,
  count: Size,
  longest: Int,
  kinds: [Element],
) -> List<(Int, Layout)> {
  var end = 0
  List.filled_by(count, _ => {
    (element, length) = (kinds[rng.below(kinds.size)], rng.between(1, longest))
    start = end + element.size * rng.below(4)
    end = start + element.size * length
    (start, Layout.run(element, length))
  })
}

// Returns a group that takes a run from each of a few arrays in turn. The arrays are usually apart,
// and sometimes touch, overlap or run backward.
pub fn random_weave(edit rng: Rng, rounds: Size) -> List<(Int, Layout)> {
  kinds: [Element; 3] = [:f64, :i32, :u8]
  var end = 0
  strands = List.filled_by(rng.between(2, 4), _ => {
    run = Layout.run(kinds[rng.below(kinds.size)], rng.between(1, 3))
    stride = if rng.chance(0.8) { width(run) } else { random_step(edit rng, width(run)) }
    start = end - min(stride, 0) * (rounds - 1) - Int(rng.chance(0.1))
    end += (rounds - 1) * stride.abs() + width(run) + rng.below(2)
    (start, stride, run)
  })

  List.filled_by(rounds * strands.size, i => {
    (start, stride, run) = strands[i % strands.size]
    (start + i / strands.size * stride, run)
  })
}

// A group that takes an f64 and then an i32 in each round, from an array of each.
pub fn woven_pairs(rounds: Size) -> Layout {
  :group(List.filled_by(2 * rounds, i => {
    if i % 2 == 0 { (i / 2 * 8, :run(:f64, 1)) } else { (8 * rounds + i / 2 * 4, :run(:i32, 1)) }
  }))
}

// Lists the longest ranges of bytes that haven't arrived.
pub fn missing(has_arrived: [Bool]) -> List<(Int, Int)> {
  var ranges = List<(Int, Int)>()
  for at, flag in has_arrived {
    if flag { continue }
    if at == 0 or has_arrived[at - 1] { ranges.push((at, at)) }
    ranges[ranges.size - 1].1 += 1
  }

  ranges
}

// A delivery that keeps the first copy of every byte, and looks at every element in each call.
pub data Delivery { layout: Layout, operation: Operation, bytes: List<u8?> }

pub fn Delivery.new(layout: Layout, operation: Operation) -> Delivery {
  Delivery { layout, operation, bytes: addresses(layout).map(_ => none) }
}

// After a restart, an element has arrived only if no saved range has any of its bytes. It's never
// combined again, so its value doesn't matter.
pub fn Delivery.resumed(layout: Layout, operation: Operation, saved: [(Int, Int)]) -> Delivery {
  var bytes = List<u8?>()
  for element in types(layout) {
    (start, end) = (bytes.size, bytes.size + element.size)
    is_missing = saved.any(((from, to)) => from < end and start < to)
    bytes.grow_by(element.size, if is_missing { none } else { 0 })
  }

  Delivery { layout, operation, bytes }
}

// Returns the index of the first saved range that's bad, for a message of this size.
pub fn first_bad_range(saved: [(Int, Int)], size: Size) -> Size? {
  for i, (from, to) in saved {
    if to > size or to <= from or saved[..i].any(((_, end)) => from <= end) { return i }
  }

  none
}

pub fn Delivery.has_arrived(self) -> List<Bool> { @bytes.map(byte => byte is not none) }

pub fn Delivery.receive(edit self, edit memory: [u8], position: Int, portion: [u8]) {
  had_arrived = @has_arrived()
  for i, byte in portion {
    if @bytes[position + i] is none { @bytes[position + i] = byte }
  }

  var start = 0
  for (address, element) in elements(@layout) {
    end = start + element.size
    if had_arrived[start..end].has(false) and not @bytes[start..end].has(none) {
      edit cell = memory[address..address + element.size]
      cell.copy_from(
        combined(@operation, element, cell, @bytes[start..end].filter_map(byte => byte))
      )
    }

    start = end
  }
}

// Combines the bytes of two elements, in exact integers apart from the sum of two f32s or f64s.
pub fn combined(operation: Operation, element: Element, held: [u8], sent: [u8]) -> List<u8> {
  if operation is :replace { return copy sent }
  if is_nan(element, held) or is_nan(element, sent) { return bytes_of(-1, element) }
  (a, b) = (rank(element, held), rank(element, sent))
  if operation is :min {
    return if a <= b { copy held } else { copy sent }
  }

  if operation is :max {
    return if a >= b { copy held } else { copy sent }
  }

  (x, y) = (bits_of(held), bits_of(sent))
  sum: i128 = match element {
    :f16 => half_sum(Int(x), Int(y))
    :f32 => (F32.from_bits(u32(x)) + F32.from_bits(u32(y))).bits()
    :f64 => (F64.from_bits(u64(x)) + F64.from_bits(u64(y))).bits()
    else => a + b
  }

  bytes_of(sum, element)
}

fn bits_of(bytes: [u8]) -> i128 {
  var bits: i128 = 0
  for byte in reverse bytes { bits = 256 * bits + byte }
  bits
}

pub fn bytes_of(bits: i128, element: Element) -> List<u8> {
  List.filled_by(element.size, i => u8.wrap(bits >> (8 * i)))
}

fn sign_bit(element: Element) -> i128 { i128(1) << (8 * element.size - 1) }

fn infinity(element: Element) -> i128? {
  match element {
    :f16 => 0x7C00
    :f32 => 0x7F80_0000
    :f64 => 0x7FF0_0000_0000_0000
    else => none
  }
}

pub fn is_nan(element: Element, bytes: [u8]) -> Bool {
  infinity(element) is some(largest) and bits_of(bytes) % sign_bit(element) > largest
}

// An integer's value, or a number that puts floats in order, with -0 just below +0.
fn rank(element: Element, bytes: [u8]) -> i128 {
  (bits, sign) = (bits_of(bytes), sign_bit(element))
  if bits < sign or element is :u8 | :u16 | :u32 | :u64 { return bits }
  if infinity(element) is none { bits - 2 * sign } else { sign - bits - 1 }
}

// Adds two f16s exactly, and then searches for the nearest f16.
fn half_sum(a: Int, b: Int) -> Int {
  (a_is_infinite, b_is_infinite) = (a % 0x8000 == 0x7C00, b % 0x8000 == 0x7C00)
  if a_is_infinite and b_is_infinite and a != b { return 0xFFFF }
  if a_is_infinite { return a }
  if b_is_infinite { return b }

  sum = half_units(a) + half_units(b)
  if sum == 0 { return a & b & 0x8000 }
  var below = 0
  for bit in reverse 0..15 {
    if half_units(below + (1 << bit)) <= sum.abs() { below += 1 << bit }
  }

  past_middle = 2 * sum.abs() - half_units(below) - half_units(below + 1)
  nearest = below + Int(past_middle > 0 or (past_middle == 0 and below % 2 == 1))
  min(nearest, 0x7C00) + if sum < 0 { 0x8000 } else { 0 }
}

// An f16's value in units of 2^-24, as if the largest exponent were an ordinary one.
fn half_units(bits: Int) -> Int {
  (exponent, fraction) = (bits / 1024 % 32, bits % 1024)
  units = if exponent == 0 { fraction } else { (1024 + fraction) << (exponent - 1) }
  if bits >= 0x8000 { -units } else { units }
}

// The values at which an element's arithmetic changes: zeros, ends, infinities and NaNs.
pub fn edge_values(element: Element) -> List<List<u8>> {
  (sign, top) = (sign_bit(element), infinity(element) else sign_bit(element) / 2)
  magnitudes: List<i128> = [0, 1, 2, top - 1, top, top + 1, sign - 1]
  magnitudes.flat_map(bits => [bytes_of(bits, element), bytes_of(sign + bits, element)].list())
}

// Any NaN will do, so this makes each of the layout's NaNs the same one.
pub fn with_one_nan(layout: Layout, memory: [u8]) -> List<u8> {
  var same = copy memory
  for (address, element) in elements(layout) {
    edit cell = same[address..address + element.size]
    if is_nan(element, cell) { cell.fill(0xFF) }
  }

  same
}

// Returns the layout with a random type of number in place of each of its types, of the same size.
pub fn with_numbers(edit rng: Rng, layout: Layout) -> Layout {
  kinds = Element.all.map(given => {
    choices = Element.all.filter(other => other is not :byte and other.size == given.size)
    choices[rng.below(choices.size)]
  })

  retyped(layout, kinds)
}

fn retyped(layout: Layout, kinds: [Element]) -> Layout {
  match layout {
    :run(element, count) => :run(kinds[Int(element)], count)
    :repeat(count, stride, inner) => :repeat(count, stride, retyped(inner, kinds))
    :list(offsets, inner) => :list(offsets, retyped(inner, kinds))
    :group(parts) => :group(parts.map(((offset, part)) => (offset, retyped(part, kinds))))
  }
}
