import random { Rng }
import sim
import ./model
import ./simplify { simplify }
import ./support/samples { chosen_offsets, wide_record }

const double: Layout = :run(:f64, 1)

fn counting(size: Size) -> List<u8> { List.filled_by(size, i => u8.wrap(i)) }

// Cuts 0..size into ranges of one byte, of a few bytes or of most of it, and shuffles them.
fn random_portions(edit rng: Rng, size: Size) -> List<(Int, Int)> {
  longest = [1, 7, 100, size + 1][rng.below(4)]
  var portions = List<(Int, Int)>(), from = 0
  while from < size {
    to = min(from + rng.between(1, longest), size)
    portions.push((from, to))
    from = to
  }

  rng.shuffle(edit portions)
  portions
}

// Half the time, short lists count as long, so that small layouts have drafts too.
fn random_plan(edit rng: Rng, description: Layout) -> Plan {
  if rng.chance(0.5) { Plan(description) } else { plan_with(description, rng.between(2, 6)) }
}

// Expects that the layout packs and unpacks as the model does, whole and in portions.
fn expect_transfers(edit rng: Rng, unplaced: Layout, long: Size = long_list) {
  (description, memory_size) = model.fitted(unplaced, rng.below(2))
  plan = plan_with(description, long)
  receiver = plan.receiver(plan.signature(), memory_size)
  (memory, blank) = (rng.bytes(memory_size), rng.bytes(memory_size))
  message = model.pack(description, memory)
  var expected = copy blank
  model.unpack(description, edit expected, message)

  for middle in [0, rng.below(plan.size)] {
    var packed = List.filled(plan.size, u8(0)), unpacked = copy blank
    for (from, to) in [(middle, Int(plan.size)), (0, middle)] {
      expect plan.pack(memory, from, edit packed[from..to]) == to - from
      receiver.unpack(edit unpacked, from, message[from..to])
    }

    expect packed == message and unpacked == expected
  }
}

// Making and printing a plan
// --------------------------

test "a box of a grid is a repeat of its rows, and a box with no axes is one cell" {
  axes = [Axis { size: 4, start: 1, count: 2 }, Axis { size: 5, start: 2, count: 3 }]
  plan = Plan(Layout.box(:f32, axes))
  expect "{plan}" == "repeat(2, 20, run(12)) at 28"
  expect (plan.size, plan.low, plan.high) == (24, 28, 60)
  expect "{Plan(Layout.box(:f32, []))}" == "run(4) at 0"
}

test "a long list that leaves out two cells is printed as three runs" {
  offsets = List.filled_by(300, i => 8 * i).filter(offset => offset != 800 and offset != 1600)
  expect "{Plan(:list(offsets, double))}"
    == "group(0: run(800), 808: run(792), 1608: run(792)) at 0"
}

test "a plan is printed, and an overlap is refused, as if nothing had been put off" (seed: u64) {
  var rng = random.new(seed)
  for _ in 0..10 {
    (description, memory_size) = model.fitted(model.random_layout(edit rng), 0)
    Placed { offset, shape } = simplify(description) else continue
    plan = plan_with(description, rng.between(2, 6))
    expect "{plan}" == "{shape} at {offset}"
    overlap.check_disjoint(shape, offset) catch _ {
      _ = plan.receiver(plan.signature(), memory_size) catch Overlap(e) {
        expect model.overlaps(description).has(e.address)
        continue
      }

      panic("an overlap was accepted")
    }
  }
}

test "an empty message is printed, and is received only from an empty sender" {
  plan = Plan(:repeat(0, 8, double))
  expect "{plan}" == "run(0) at 0" and (plan.size, plan.low, plan.high) == (0, 0, 0)
  var memory = [u8(7); 2]
  plan.receiver(plan.signature(), 0).unpack(edit memory, 0, [])
  expect memory == [7, 7]
  expect plan.receiver(Plan(double).signature(), 0) fails TypesDiffer {
    position: 0,
    sent: :f64,
    expected: none,
  }
}

test "extreme numbers are refused or measured, and never overflow" (seed: u64) {
  var rng = random.new(seed), buffer = [u8(0); 5]
  for _ in 0..100 {
    plan = Plan(model.extreme_layout(edit rng, 3)) catch TooLarge(_) { continue }
    expect plan.signature().size == plan.size
    expect (plan.size, plan.low, plan.high) == match plan.placed {
      some(found) =>
        (found.shape.size, found.offset + found.shape.low, found.offset + found.shape.high)
      none => (0, 0, 0)
    }

    if 0 <= plan.low and plan.high <= 100 {
      expect plan.pack(counting(100), max(plan.size - 5, 0), edit buffer) == min(plan.size, 5)
    }
  }
}

// Simplifying the rest of the chain again at each node would run past a test's limit on steps.
test "a chain whose rest is moved by a list of one offset is planned at once" {
  var rng = random.new(10), chain = double
  for _ in 1..20_000 {
    chain = :group([(0, double), (0, :list([rng.between(9, 99)], chain))])
  }

  expect Plan(chain).size == 8 * 20_000
}

// A plan's memory
// ---------------

// The bytes that a plan keeps are those that a copy of its shape needs.
fn kept_bytes(plan: Plan) -> Int {
  placed = plan.placed else return 0
  var copies = List<Placed>()
  copies.reserve(1)
  sim.bytes_allocated(() => copies.push(placed.value))
}

test "a plan of nearly all the particles keeps about two bytes for each" {
  offsets = chosen_offsets(40_000, each(10, 3, 1))
  description: Layout = :list(offsets, wide_record(each(1, 4, 30)))
  expect kept_bytes(Plan(description)) < 3 * offsets.size
  expect sim.bytes_allocated(() => _ = Plan(description)) < 25 * offsets.size
}

test "a list keeps two bytes an offset beside members that select far more than it does" {
  offsets = chosen_offsets(40_000, 3)
  columns = List.filled_by(20, i => (8 * i, Layout.repeat(1 << 30, 999, double)))
  plan = Plan(:group(columns + [(0, :list(offsets, wide_record(4)))]))
  expect kept_bytes(plan) < 3 * offsets.size
}

// Returns rising offsets that are irregular, regular, or regular in places or in blocks.
fn random_selection(edit rng: Rng, count: Size, stride: Int) -> List<Int> {
  share = [0.5, 0.9, 0.95, 0.97, 0.99, 0.997, 0.9999][rng.below(7)]
  (row, dense) = (rng.between(2, 300), rng.below(count / 4))
  all = List.filled_by(count, i => stride * i)
  match rng.below(4) {
    0 => model.random_share(edit rng, count, share, stride)
    1 => all.filter(offset => offset / stride % (row + 3) < row or offset / stride == count - 1)
    2 => all.filter(offset => offset / stride % (count / 4) < dense or rng.chance(0.7))
    else => List
      .filled_by(count, i => 40_000 * i + if i % 2 == 0 { 0 } else { stride })
      .map(offset => offset + offset / 80_000 * (offset / 80_000) % 1009)
  }
}

test "a long list's plan keeps two bytes an offset if they rise, and eight if not" (seed: u64) {
  var rng = random.new(seed)
  fields = [1, 1, 4, 17, 30, 40][rng.below(6)]
  record = wide_record(fields)
  var offsets = random_selection(edit rng, 10_000, if rng.chance(0.3) { 4 } else { 16 * fields })
  var bytes_each = 2
  if rng.chance(0.2) {
    offsets.reverse()
    bytes_each = 8
  }

  // Other members may come before the list, and have more runs than it does. They, the record and
  // a few more nodes are allowed for.
  others =
    List.filled_by(20 * rng.below(2), i => (8 * i, Layout.repeat(fields * 1000, 999, double)))
  rest = kept_bytes(Plan(:group(others))) + kept_bytes(Plan(record))
  plan = Plan(:group(others + [(0, :list(offsets, record))]))
  expect kept_bytes(plan) <= rest + 8000 + bytes_each * offsets.size * 5 / 4
}

// Packing
// -------

test "packing in any portions, in any order, gives the model's message" (seed: u64) {
  var rng = random.new(seed)
  for _ in 0..10 {
    (description, memory_size) = model.fitted(model.random_layout(edit rng), rng.below(3))
    memory = rng.bytes(memory_size)
    expected = model.pack(description, memory)
    plan = random_plan(edit rng, description)

    var whole = List.filled(plan.size, u8(0)), pieced = List.filled(plan.size, u8(0))
    expect plan.pack(memory, 0, edit whole) == expected.size and whole == expected
    for (from, to) in random_portions(edit rng, plan.size) {
      expect plan.pack(memory, from, edit pieced[from..to]) == to - from
    }

    expect pieced == expected
  }
}

test "the last portion leaves the rest of the buffer alone" {
  plan = Plan(:repeat(3, 4, :run(:u8, 2)))
  var buffer = [u8(99); 4]
  expect plan.pack(counting(10), 3, edit buffer) == 3 and buffer == [5, 8, 9, 99]
  expect plan.pack(counting(10), 6, edit buffer) == 0 and buffer == [5, 8, 9, 99]
}

test "a repeat that runs backward is packed from inside an element, unless it ends below 0" {
  backward: Layout = :repeat(3, -8, :run(:u16, 1))
  var buffer = [u8(99); 6]
  expect Plan(:group([(15, backward)])).pack(counting(18), 1, edit buffer) fails OutsideMemory {
    low: -1,
    high: 17,
    memory_size: 18,
  }

  expect buffer == [99; 6]
  plan = Plan(:group([(16, backward)]))
  expect "{plan}" == "repeat(3, -8, run(2)) at 16" and (plan.low, plan.high) == (0, 18)
  expect plan.pack(counting(18), 1, edit buffer) == 5 and buffer == [17, 8, 9, 0, 1, 99]
}

test "uneven runs fill their own part of the buffer, and nothing after it" {
  var rng = random.new(7)
  description: Layout = :group(model.random_runs(edit rng, 40, 7, [:f64]))
  plan = plan_with(:repeat(each(1, 5), 8, description), 2)
  memory = rng.bytes(plan.high + 100)
  var buffer = List.filled(plan.size + 100, u8(99))
  expect plan.pack(memory, 0, edit buffer) == plan.size
  expect buffer[plan.size..].all(byte => byte == 99)
  expect buffer.starts_with(model.pack(description, memory))
}

test "an empty layout needs no memory" {
  var buffer = [u8(0); 4]
  expect Plan(:list([-50], :run(:f64, 0))).pack([], 0, edit buffer) == 0
}

// Walking to this position would take days.
test "packing starts at a late position at once" {
  row: Layout =
    :group([(9, :run(:u8, 1)), (0, :repeat(1 << 24, 0, :list([4, 1, 2], :run(:u8, 1))))])
  plan = Plan(:repeat(1 << 24, 0, row))
  var buffer = [u8(0); 6]
  expect plan.pack(counting(10), plan.size - (3 << 24) - 3, edit buffer) == 6
  expect buffer == [1, 2, 9, 4, 1, 2]
}

test "several threads can pack with one plan at once" {
  description: Layout = :repeat(500, 40, :group([(0, :run(:f64, 2)), (28, :run(:i16, 1))]))
  plan = Plan(description)
  memory = counting(plan.high)
  var message = List.filled(plan.size, u8(0))
  message.parallel_chunks(101, (start, edit portion) => {
    _ = plan.pack(memory, start, edit portion)
  })

  expect message == model.pack(description, memory)
}

// Unpacking
// ---------

test "a receive is refused for an overlap, or else matches the model in any portions" (seed: u64) {
  var rng = random.new(seed)
  for budget in [4, 8, 20, 50, 200, 200] {
    (description, memory_size) = model.fitted(model.random_layout(edit rng, budget), rng.below(3))
    sender = Plan(model.random_nesting(edit rng, model.types(description)))
    plan = random_plan(edit rng, description)
    receiver = plan.receiver(sender.signature(), memory_size) catch Overlap(e) {
      expect model.overlaps(description).has(e.address)
      continue
    }

    expect model.overlaps(description).is_empty()
    message = rng.bytes(sender.size)
    before = rng.bytes(memory_size)
    var expected = copy before, whole = copy before, pieced = copy before
    model.unpack(description, edit expected, message)
    receiver.unpack(edit whole, 0, message)
    for (from, to) in random_portions(edit rng, message.size) {
      receiver.unpack(edit pieced, from, message[from..to])
    }

    expect whole == expected and pieced == expected
  }
}

test "a portion writes its own bytes and no others" {
  plan = Plan(:repeat(3, 4, :run(:u8, 2)))
  var memory = [u8(0); 10]
  plan.receiver(plan.signature(), 10).unpack(edit memory, 1, [7, 8])
  expect memory == [0, 7, 0, 0, 8, 0, 0, 0, 0, 0]
}

// Copying each form of plan
// -------------------------

test "runs of every size are copied exactly, by each of the inner loops" {
  var rng = random.new(1)
  for size in 1..=70 {
    run: Layout = :run(:byte, size)
    expect_transfers(edit rng, :repeat(5, size + 1, run))
    expect_transfers(edit rng, :repeat(5, -size, run))
    expect_transfers(edit rng, :list([0, 900, 100, 200 + size, 400], run))
    expect_transfers(edit rng, :list([0, 100, 200 + size, 400, 900], run), long: 2)
    expect_transfers(edit rng, :group([(0, double), (100, run), (-100, run), (50, double)]))
  }
}

test "records are copied exactly across several tiles, and with many fields" {
  var rng = random.new(2)
  fields: Layout = :group(List.filled_by(each(3, 20), i => (30 * i, :run(:byte, 1 + i * i % 23))))
  expect_transfers(edit rng, :repeat(250, each(601, -601), fields))
  expect_transfers(edit rng, :list(List.filled_by(250, i => i * i % 503 * 601), fields))
}

test "records that have a small form inside them are copied exactly" {
  var rng = random.new(9)
  inner: Layout = each(
    Layout.list([0, 16, 56], double),
    :group([(0, double), (20, :run(:u8, 3)), (40, :run(:i32, 1))]),
    :group([(0, double), (40, :run(:i32, 1)), (8, double), (44, :run(:i32, 1))]),
  )
  expect_transfers(edit rng, :repeat(9, 100, inner), long: 3)
}

test "a random share of some items is copied exactly" {
  var rng = random.new(5)
  fields: Layout = :group([(0, :run(:f64, 6)), (56, :run(:i32, 1)), (64, double)])
  chosen = model.random_share(edit rng, 700, each(0.5, 0.9), 72)
  expect_transfers(edit rng, :list(chosen, each(double, :run(:f64, 3), :run(:u8, 70), fields)))
}

test "a long group of uneven runs is copied exactly, in any order" {
  var rng = random.new(6)
  var members = model.random_runs(edit rng, 400, each(7, 70), [each(Element.u8, :f64)])
  if each(false, true) { rng.shuffle(edit members) }
  expect_transfers(edit rng, :group(members))
}

test "a group's runs are copied exactly on each side of its nested parts" (seed: u64) {
  var rng = random.new(seed)
  parts: List<(Int, Layout)> = List.filled_by(12, i => {
    run: Layout = :run(:u8, rng.between(1, 9))
    (50 * i, if rng.chance(0.3) { :repeat(2, 20, run) } else { run })
  })

  expect_transfers(edit rng, :group(parts))
}

test "a weave is refused for an overlap or its types, or else copied exactly" (seed: u64) {
  var rng = random.new(seed)
  for _ in 0..4 {
    (description, memory_size) =
      model.fitted(:group(model.random_weave(edit rng, rng.between(2, 20))), 0)
    plan = plan_with(description, 4)
    if not model.overlaps(description).is_empty() {
      expect plan.receiver(plan.signature(), memory_size) fails Overlap { .. }
      continue
    }

    expect_transfers(edit rng, description, long: 4)
    var types = model.types(description)
    types[rng.below(types.size)] = :f64
    other = model.random_nesting(edit rng, types)
    if model.type_difference(other, description) is some((position, sent, expected)) {
      expect plan.receiver(Plan(other).signature(), memory_size) fails TypesDiffer {
        position,
        sent,
        expected,
      }
    } else {
      expect plan.receiver(Plan(other).signature(), memory_size).plan.size == plan.size
    }
  }
}

test "a weave is copied exactly across several tiles" {
  var rng = random.new(8)
  members = List.filled_by(1000, i => {
    if i % 2 == 0 { (i * 12, Layout.run(:f64, 3)) } else { (20_000 - i * 2, Layout.run(:i32, 1)) }
  })

  expect_transfers(edit rng, :group(members))
}

test "a grid's columns are copied exactly across several strips" {
  var rng = random.new(3)
  rows = each(128, 129, 300)
  expect_transfers(edit rng, :repeat(5, each(8, -8), :repeat(rows, 40, double)))
  expect_transfers(
    edit rng,
    :repeat(5, 3, :list(List.filled_by(rows, i => i * i % 601 * 15), :run(:u8, 3))),
  )
}

test "any number of columns is copied exactly, whatever the size of a cell" {
  var rng = random.new(4)
  (columns, size) = (each(2, 3, 4, 7, 9), each(1, 3, 8, 20))
  column: Layout = :repeat(130, each(200, -200), :run(:byte, size))
  expect_transfers(edit rng, :repeat(columns, size + rng.below(2), column))
}

// Refusals, and the bounds of the memory and the message
// ------------------------------------------------------

test "each refusal says what's wrong" {
  expect "{TypesDiffer { position: 8, sent: :f32, expected: none }}"
    == "at byte 8 of the message, f32 is sent and nothing is expected"
  expect "{Overlap { address: 3 }}" == "the layout would write byte 3 twice"
  expect "{OutsideMemory { low: -1, high: 8, memory_size: 15 }}"
    == "the layout reaches bytes -1..8, but the memory has bytes 0..15"
  expect "{OutsideMessage { position: 3, size: 2, message_size: 4 }}"
    == "a portion of 2 bytes at 3 is outside a message of 4 bytes"
}

test "a layout that leaves the memory is refused, even for a portion that doesn't" {
  var buffer = [u8(99); 1]
  expect Plan(:repeat(2, 8, double)).pack(counting(15), 0, edit buffer) fails OutsideMemory {
    low: 0,
    high: 16,
    memory_size: 15,
  }

  expect Plan(:repeat(2, -1, double)).pack(counting(15), 0, edit buffer) fails OutsideMemory {
    low: -1,
    high: 8,
    memory_size: 15,
  }

  expect buffer == [99]
}

test "a position outside the message is refused" {
  var buffer = [u8(0); 4]
  position = each(Int.min_value(), -1, 9, Int.max_value())
  expect Plan(double).pack(counting(8), position, edit buffer) fails OutsideMessage { .. }
}

test "a receive is refused for the memory's bounds first, then an overlap, and then the types" {
  sent = Plan(double).signature()
  (clashing, apart) = (Plan(:list([2, 0, 3], :run(:u8, 2))), Plan(:list([2, 0, 4], :run(:u8, 2))))
  expect clashing.receiver(sent, 4) fails OutsideMemory { low: 0, high: 5, memory_size: 4 }
  expect clashing.receiver(sent, 5) fails Overlap { address: 3 }
  expect apart.receiver(sent, 6) fails TypesDiffer { position: 0, sent: :f64, expected: :u8 }
}

test "a huge layout is refused for its size before its runs are visited" {
  plan = Plan(:list([0, 8], :repeat(1 << 45, 16, double)))
  expect plan.receiver(plan.signature(), 1000) fails OutsideMemory { .. }
}

test "a portion that's refused writes nothing" {
  plan = Plan(:repeat(2, 4, :run(:u8, 2)))
  receiver = plan.receiver(plan.signature(), 6)
  var memory = [u8(0); 6]
  expect receiver.unpack(edit memory, each(Int.min_value(), -1, 3, Int.max_value()), [
    1, 2,
  ]) fails OutsideMessage { .. }
  expect receiver.unpack(edit memory[..5], 0, [1, 2]) fails OutsideMemory { .. }
  expect memory == [0; 6]
}

// The check for an overlap
// ------------------------

test "a layout that overlaps may be sent but not received" {
  plan = Plan(:list([2, 0, 3], :run(:u8, 2)))
  var buffer = [u8(0); 6]
  expect plan.pack(counting(5), 0, edit buffer) == 6 and buffer == [2, 3, 0, 1, 3, 4]
  expect plan.receiver(plan.signature(), 5) fails Overlap { address: 3 }
}

test "repeats with different strides may interleave, until they meet" {
  (doubles, int) = (Layout.repeat(1000, 16, double), Layout.run(:i32, 1))
  apart = Plan(:group([(0, doubles), (8, :repeat(500, 32, int))]))
  expect apart.receiver(apart.signature(), 16_000).plan.size == 10_000
  meeting = Plan(:group([(0, doubles), (8, :repeat(500, 24, int))]))
  expect meeting.receiver(meeting.signature(), 16_000) fails Overlap { address: 32 }
}

test "records are received field by field at once, however many there are" {
  end = 1 << 44
  (start, twice) = each(
    (8, (0, 0)),
    (12, (0, 0)),
    (end + 4, (0, 0)),
    (4, (4, 8)),
    (14, (16, 18)),
    (end - 12, (end - 12, end - 8)),
  )

  n = 1 << 40
  plan = Plan(:group([(0, :repeat(n, 16, double)), (start, :repeat(n, 16, :run(:i32, 1)))]))
  _ = plan.receiver(plan.signature(), 1 << 45) catch Overlap(e) {
    expect twice.0 <= e.address < twice.1
    return
  }

  expect twice.0 == twice.1
}

// A list that doubles as it grows asks for up to four times its last size in all.
fn allowed_for_check(plan: Plan) -> Int { 4 * (plan.high - plan.low) / 8 + 1000 }

test "refusing one repeated particle takes about a bit for each byte spanned" {
  var offsets = chosen_offsets(4000, 10)
  again = offsets[each(0, offsets.size - 1)]
  offsets.push(again)
  plan = Plan(:list(offsets, wide_record(30)))
  var named = -1
  used = sim.bytes_allocated(() => {
    _ = plan.receiver(plan.signature(), plan.high) catch Overlap(e) { named = e.address }
  })

  expect model.addresses(wide_record(30)).has(named - again)
  expect used <= allowed_for_check(plan)

  // It may still be sent.
  var buffer = [u8(0); 4]
  expect plan.pack(List.filled(plan.high, u8(7)), plan.size - 4, edit buffer) == 4
}

test "checking any long list or group takes about a bit for each byte spanned" (seed: u64) {
  var rng = random.new(seed)
  fields = [1, 1, 2, 4, 30][rng.below(5)]
  record = wide_record(fields)
  var offsets = random_selection(edit rng, 1000, if fields == 1 { 4 } else { 16 * fields })
  if rng.chance(0.3) { rng.shuffle(edit offsets) }
  has_repeat = rng.chance(0.7)
  if has_repeat {
    at = rng.below(offsets.size)
    offsets.insert(if rng.chance(0.5) { at } else { rng.below(offsets.size + 1) }, offsets[at])
  }

  plan = Plan(
    if rng.chance(0.7) {
      :list(offsets, record)
    } else {
      :group(
        offsets.map(offset => (offset, if rng.chance(0.9) { record } else { :list([0], record) }))
      )
    }
  )

  var is_refused = false
  used = sim.bytes_allocated(() => {
    _ = plan.receiver(plan.signature(), plan.high) catch Overlap(_) { is_refused = true }
  })

  expect is_refused == has_repeat and used <= allowed_for_check(plan)
}

// The check of the types
// ----------------------

test "a receive is refused if the types differ, though both simplify to the same run" {
  sender = Plan(:group([(0, double), (8, :run(:i32, 1)), (12, :run(:f32, 1))]))
  plan = Plan(:group([(0, double), (8, :run(:i32, 2))]))
  expect "{sender}" == "run(16) at 0" and "{plan}" == "{sender}"
  expect plan.receiver(sender.signature(), 16) fails TypesDiffer {
    position: 12,
    sent: :f32,
    expected: :i32,
  }
}

test "a receive is refused if the sender has fewer elements or more" {
  (one, two) = (Plan(double), Plan(:run(:f64, 2)))
  expect two.receiver(one.signature(), 16) fails TypesDiffer {
    position: 8,
    sent: none,
    expected: :f64,
  }

  expect one.receiver(two.signature(), 16) fails TypesDiffer {
    position: 8,
    sent: :f64,
    expected: none,
  }
}

const pair: Layout = :group([(0, double), (8, :run(:i32, 1))])
const odd_pair: Layout = :group([(0, double), (8, :run(:u32, 1))])

fn receive(sent: Layout, received: Layout) {
  plan = Plan(received)
  _ = plan.receiver(Plan(sent).signature(), plan.high)
  _ = plan.receiver(Signature.from_bytes(Plan(sent).signature().to_bytes()), plan.high)
}

// The two differ in the message's last element, which `odd` has as a u32.
fn expect_odd_end(plain: Layout, odd: Layout, position: Int) {
  expect receive(plain, odd) fails TypesDiffer { position, sent: :i32, expected: :u32 }
  expect receive(odd, plain) fails TypesDiffer { position, sent: :u32, expected: :i32 }
}

test "a signature's bytes list each member of a weave, and match those of a repeat of records" {
  (woven, records) = (model.woven_pairs(128), Layout.repeat(128, 12, pair))
  expect Plan(woven).signature().to_bytes() == concat([[128, 2], [u8(12), 1, 6, 1].repeat(128)])
  expect Plan(records).signature().to_bytes() == [1, 0, 128, 1, 2, 12, 1, 6, 1]
  receive(woven, records)
  receive(records, woven)
}

test "slabs are compared at once, when each side lists what the other repeats" {
  n = 16_000
  (head, stride) = (Layout.run(:i64, 1), 8 + 12 * n)
  listed: Layout = :group([(0, head), (8, :group(List.filled_by(n, i => (12 * i, pair))))])
  sent: Layout = :repeat(n, stride, listed)
  slab: Layout = :group([(0, head), (8, :repeat(n, 12, pair))])
  var slabs = List.filled_by(n, i => (stride * i, slab))
  receive(sent, :group(slabs))
  receive(:group(slabs), sent)

  slabs[n - 1].1 = :group([(0, head), (8, :repeat(n - 1, 12, pair)), (stride - 12, odd_pair)])
  expect_odd_end(sent, :group(slabs), 3_072_127_996)
}

// The largest tree with k children that has at most `count` pairs, and then the pairs that remain.
fn tree_of_pairs(k: Size, count: Size) -> Layout {
  var tree = pair, pairs = 1
  while 1 + k * pairs <= count {
    tree = :group([(0, pair), (12, :repeat(k, 12 * pairs, tree))])
    pairs = 1 + k * pairs
  }

  :group([(0, tree), (12 * pairs, :repeat(count - pairs, 12, pair))])
}

test "trees that branch differently are compared at once" {
  n = 1 << 40
  receive(tree_of_pairs(2, n), tree_of_pairs(3, n))
  receive(tree_of_pairs(3, n), tree_of_pairs(2, n))
  odd: Layout = :group([(0, tree_of_pairs(3, n - 1)), (12 * (n - 1), odd_pair)])
  expect_odd_end(tree_of_pairs(2, n), odd, 13_194_139_533_308)
}
