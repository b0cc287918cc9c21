// Sends selections of a million items through the built package, in portions that fit no item.
import random
import scatter { Layout, Overlap, Plan, Signature }

const count = 1_000_000
const portion_size = 4099
const double: Layout = :run(:f64, 1)

// Sends the doubles at one list of offsets to another, and checks every byte of the target.
fn send(name: Str, from: [Int], sending: Layout, to: [Int], receiving: Layout) {
  (sender, plan) = (Plan(sending), Plan(receiving))
  var rng = random.new(1)
  source = rng.bytes(sender.high)
  var target = List.filled(plan.high, u8(0)), expected = List.filled(plan.high, u8(0))
  for i, offset in to { expected.store_le64(offset, source.load_le64(from[i])) }

  receiver = plan.receiver(Signature.from_bytes(sender.signature().to_bytes()), target.size)
  var buffer = [u8(0); portion_size]
  for portion in reverse 0..sender.size.ceil_div(portion_size) {
    size = sender.pack(source, portion * portion_size, edit buffer)
    receiver.unpack(edit target, portion * portion_size, buffer[..size])
  }

  if target != expected { panic("{name}: the target has the wrong bytes") }
}

fn expect_shape(layout: Layout, expected: Str) {
  if "{Plan(layout)}" != expected { panic("a layout wasn't simplified to {expected}") }
}

fn main() {
  var rng = random.new(2)
  cube = List.filled_by(count, i => 8 * (i / 10_000 * 102 * 102 + i / 100 % 100 * 102 + i % 100))
  var shuffled = List.filled_by(count, i => 8 * i)
  rng.shuffle(edit shuffled)
  expect_shape(:list(cube, double), "repeat(100, 83232, repeat(100, 816, run(800))) at 0")
  send("cube", cube, :list(cube, double), shuffled, :list(shuffled, double))

  // The sender lists each field of each record, and the receiver's two halves interleave.
  fields = List.filled_by(count, i => i / 2 * 64 + i % 2 * 24)
  by_field: Layout = :group(fields.map(offset => (offset, double)))
  halves = List.filled_by(count, i => i % (count / 2) * 16 + i / (count / 2) * 8)
  expect_shape(by_field, "repeat(500000, 64, repeat(2, 24, run(8))) at 0")
  send("fields", fields, by_field, halves, :list(halves, double))

  // Most of the cells, on both sides.
  most = List.filled_by(count, i => 8 * i).filter(_ => rng.chance(0.9))
  half =
    List.filled_by(2 * count, i => 8 * i).filter(_ => rng.chance(0.5)).first_items(most.size).list()
  send("cells", most, :list(most, double), half, :list(half, double))

  // Uneven runs go to triples of doubles and single ones, which have an array each.
  var runs = List<(Int, Layout)>(), cells = List<Int>()
  while cells.size < count {
    (start, length) = (64 * runs.size, min(rng.between(1, 7), count - cells.size))
    runs.push((start, :run(:f64, length)))
    for i in 0..length { cells.push(start + 8 * i) }
  }

  var places = List<(Int, Layout)>(), woven = List<Int>()
  for i in 0..count / 4 {
    places.extend([(24 * i, :run(:f64, 3)), (8 * (count + i), :run(:f64, 1))])
    woven.extend([24 * i, 24 * i + 8, 24 * i + 16, 8 * (count + i)])
  }

  send("runs", cells, :group(runs), woven, :group(places))
  send("weave", woven, :group(places), cells, :group(runs))

  // A weave of several types lists each round in its signature's bytes.
  id: Layout = :run(:i64, 1)
  with_ids = List.filled_by(count, i => {
    if i % 2 == 0 { (4 * i, double) } else { (8 * (count + i), id) }
  })

  records: Layout = :repeat(count / 2, 16, :group([(0, double), (8, id)]))
  side_by_side = List.filled_by(count, i => 8 * i)
  send("ids", with_ids.map(member => member.0), :group(with_ids), side_by_side, records)

  // The repeat at the end takes in every member before it, one at a time.
  var members = List.filled_by(count, i => (16 * i, double))
  members.push((16 * count, :repeat(2, 16, double)))
  expect_shape(:group(members), "repeat(1000002, 16, run(8)) at 0")

  // A layout that's built one member at a time is as deep as it's long.
  var folded: Layout = :group([])
  some_offsets = shuffled[..20_000]
  for offset in some_offsets { folded = :group([(0, folded), (offset, double)]) }
  send("folded", some_offsets, folded, some_offsets, folded)

  shuffled.push(shuffled[0] + 7)
  clashing = Plan(:list(shuffled, double))
  _ = clashing.receiver(clashing.signature(), clashing.high) catch Overlap(_) { return }
  panic("an overlap was accepted")
}
