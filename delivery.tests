import random { Rng }
import ./model
import ./support/samples { wide_record }

const double: Layout = :run(:f64, 1)

fn doubles(values: [F64]) -> List<u8> { values.flat_map(value => value.bits().le_bytes().list()) }

fn receiver_of(description: Layout, long: Size = long_list) -> Receiver {
  plan = plan_with(description, long)
  plan.receiver(plan.signature(), plan.high)
}

fn spans(ranges: [(Int, Int)]) -> List<Span> { ranges.map(((from, to)) => Span { from, to }) }

test "a replace waits for a whole element, keeps the first copy of a byte, and keeps a NaN's bits" {
  var memory = [u8(0); 4], delivery = receiver_of(:run(:f32, 1)).delivery(:replace)
  delivery.receive(edit memory, 0, [0x01, 0x02])
  expect memory == [0; 4] and delivery.missing() == spans([(2, 4)])
  delivery.receive(edit memory, 1, [0xEE, 0xA0, 0x7F])
  expect memory == [0x01, 0x02, 0xA0, 0x7F] and delivery.is_complete()
}

test "a portion is refused as an unpack is, and changes nothing, even once all have come" {
  receiver = receiver_of(:repeat(2, 4, :run(:u16, 1)))
  var memory = [u8(0); 6], delivery = receiver.delivery(:replace)
  delivery.receive(edit memory, 0, List.filled(each(0, 1, 4), u8(1)))
  (before, missing) = (copy memory, delivery.missing())
  position = each(Int.min_value(), -1, 3, Int.max_value())
  expect delivery.receive(edit memory, position, [7, 8]) fails OutsideMessage {
    position,
    size: 2,
    message_size: 4,
  }

  expect delivery.receive(edit memory[..5], each(0, position), [7, 8]) fails OutsideMemory {
    low: 0,
    high: 6,
    memory_size: 5,
  }

  expect delivery.receive(edit memory, 5, []) fails OutsideMessage { .. }
  delivery.receive(edit memory, 4, [])
  expect memory == before and delivery.missing() == missing
}

test "a message is summed once, and each delivery of a receiver has its own progress" {
  receiver = receiver_of(:list([32, 0, 16], double))
  message = doubles([0.5, 10, -3])
  var memory = doubles([1, 2, 3, 4, 5, 6]), first = receiver.delivery(:sum)
  for _ in 0..2 {
    first.receive(edit memory, 0, message)
    expect memory == doubles([11, 2, 0, 4, 5.5, 6])
    expect first.is_complete() and first.arrived() == 24 and first.missing().is_empty()
  }

  var second = receiver.delivery(:sum)
  second.receive(edit memory, 0, message)
  expect memory == doubles([21, 2, -3, 4, 6, 6])
}

test "an element is summed by the portion that completes it, and not by one that's refused" {
  message = doubles([0.5, 10, -3])
  var memory = doubles([1, 2, 3, 4, 5, 6])
  var delivery = receiver_of(:list([32, 0, 16], double)).delivery(:sum)
  delivery.receive(edit memory, 4, message[4..20])
  expect memory == doubles([11, 2, 3, 4, 5, 6])
  expect delivery.arrived() == 16 and delivery.missing() == spans([(0, 4), (20, 24)])

  delivery.receive(edit memory, 0, message[..10])
  expect delivery.receive(edit memory, 20, message[..8]) fails OutsideMessage { .. }
  expect delivery.receive(edit memory[..39], 18, message[18..]) fails OutsideMemory { .. }
  expect memory == doubles([11, 2, 3, 4, 5.5, 6]) and not delivery.is_complete()
  expect delivery.arrived() == 20 and delivery.missing() == spans([(20, 24)])

  delivery.receive(edit memory, 18, message[18..])
  expect memory == doubles([11, 2, 0, 4, 5.5, 6]) and delivery.is_complete()
}

// Returns the memory after a message, which must be the same whole or a byte at a time, backward.
fn delivered(description: Layout, operation: Operation, held: [u8], message: [u8]) -> List<u8> {
  receiver = receiver_of(description)
  var whole = copy held, at_once = receiver.delivery(operation)
  at_once.receive(edit whole, 0, message)
  var pieced = copy held, by_byte = receiver.delivery(operation)
  for at in reverse 0..message.size { by_byte.receive(edit pieced, at, message[at..at + 1]) }
  expect pieced == whole
  whole
}

fn mixed(a: u8, b: i16, c: u32, d: F32) -> List<u8> {
  concat([[a], u16.wrap(b).le_bytes(), c.le_bytes(), d.bits().le_bytes()])
}

fn mixed_record() -> Layout {
  :group([(0, :run(:u8, 1)), (1, :run(:i16, 1)), (3, :run(:u32, 1)), (7, :run(:f32, 1))])
}

test "each element of a mixed and unaligned record goes by its own type" {
  record = mixed_record()
  (held, message) = (mixed(200, -2, 4_294_967_295, 16_777_216), mixed(100, 3, 2, 1))
  expect delivered(record, :sum, held, message) == mixed(44, 1, 1, 16_777_216)
  expect delivered(record, :min, held, message) == mixed(100, -2, 2, 1)
  expect delivered(record, :max, held, message) == mixed(200, 3, 4_294_967_295, 16_777_216)
}

test "min and max give NaN for either NaN, and count -0 as less than +0" {
  (four, nan) = (Layout.run(:f64, 4), F64.nan())
  (held, message) = (doubles([nan, 1, 0.0, -0.0]), doubles([1, nan, -0.0, 0.0]))
  (operation, zero) = each((Operation.min, -0.0), (:max, 0.0))
  expect model.with_one_nan(four, delivered(four, operation, held, message))
    == model.with_one_nan(four, doubles([nan, nan, zero, zero]))
}

fn halves(values: [F32]) -> List<u8> {
  values.flat_map(value => value.half_bits().le_bytes().list())
}

test "a sum of f16s rounds ties to even, and overflows to infinity" {
  expect delivered(:run(:f16, 3), :sum, halves([2048, 2048, 65_504]), halves([1, 3, 16]))
    == halves([2048, 2052, F32.infinity()])
}

test "an element is combined with what the memory holds when its last byte comes" {
  receiver = receiver_of(:run(:i32, 1))
  var cell: [u8; 4] = [1, 0, 0, 0]
  var first = receiver.delivery(:sum)
  var second = receiver.delivery(:sum)
  first.receive(edit cell, 0, [10, 0])
  expect cell == [1, 0, 0, 0]
  second.receive(edit cell, 0, [100, 0, 0, 0])
  expect cell == [101, 0, 0, 0]
  first.receive(edit cell, 2, [0, 0])
  expect cell == [111, 0, 0, 0]
}

test "raw bytes can only be replaced" {
  receiver = receiver_of(:group([(0, :run(:f64, 2)), (16, :run(:byte, 3))]))
  expect receiver.delivery(each(Operation.sum, :min, :max)) fails NoArithmetic { position: 16 }
  expect receiver.delivery(:replace).arrived() == 0
  expect receiver_of(:group([(0, :run(:f64, 2)), (16, :run(:byte, 0))])).delivery(:sum).arrived()
    == 0
  expect "{NoArithmetic { position: 16 }}"
    == "byte 16 of the message is a raw byte, which has no arithmetic"
}

test "the first raw byte is named, however it's nested" (seed: u64) {
  var rng = random.new(seed)
  (description, _) = model.fitted(model.random_layout(edit rng, 20), 0)
  receiver = receiver_of(description) catch Overlap(_) { return }
  types = model.types(description)
  if types.find(:byte) is some(first) {
    position = types[..first].sum(element => element.size)
    expect receiver.delivery(:sum) fails NoArithmetic { position }
  } else {
    expect receiver.delivery(:sum).arrived() == 0
  }
}

test "an empty message is complete from the start" {
  var memory = [u8(7)]
  var delivery = receiver_of(:repeat(0, 8, :run(:byte, 1))).delivery(each(Operation.all))
  expect delivery.is_complete() and delivery.missing().is_empty()
  delivery.receive(edit memory, 0, [])
  expect memory == [7] and delivery.arrived() == 0
}

test "a sum of a huge message starts at once" {
  plan = Plan(:repeat(1 << 40, 16, :group([(0, double), (8, :run(:i32, 1))])))
  expect plan.receiver(plan.signature(), 1 << 44).delivery(:sum).missing()
    == spans([(0, 13_194_139_533_312)])
}

fn three_cells() -> Receiver { receiver_of(:list([32, 0, 16], double)) }

test "a resumed sum finishes the old one's job, and may be resumed again" {
  message = doubles([0.5, 10, -3])
  var memory = doubles([1, 2, 3, 4, 5, 6]), first = three_cells().delivery(:sum)
  first.receive(edit memory, 8, message[8..16])
  expect memory == doubles([11, 2, 3, 4, 5, 6]) and first.missing() == spans([(0, 8), (16, 24)])

  var last = three_cells().resume(:sum, first.missing())
  expect last.arrived() == 8 and last.missing() == spans([(0, 8), (16, 24)])
  if each(false, true) {
    last.receive(edit memory, 16, message[16..])
    expect memory == doubles([11, 2, 0, 4, 5, 6]) and last.missing() == spans([(0, 8)])
    last = three_cells().resume(:sum, last.missing())
    expect last.arrived() == 16
    last.receive(edit memory, 0, message[..8])
  } else {
    last.receive(edit memory, 0, message)
  }

  expect memory == doubles([11, 2, 0, 4, 5.5, 6]) and last.is_complete() and last.arrived() == 24
}

test "an empty list resumes a complete delivery, and the whole message a fresh one" {
  message = doubles([0.5, 10, -3])
  var memory = doubles([1, 2, 3, 4, 5, 6]), complete = three_cells().resume(:sum, [])
  expect complete.is_complete() and complete.arrived() == 24
  complete.receive(edit memory, 0, message)
  expect memory == doubles([1, 2, 3, 4, 5, 6])

  var fresh = three_cells().resume(:sum, spans([(0, 24)]))
  expect fresh.arrived() == 0
  fresh.receive(edit memory, 0, message)
  expect memory == doubles([11, 2, 0, 4, 5.5, 6])

  nothing = receiver_of(:run(:f64, 0))
  expect nothing.resume(:sum, []).is_complete()
  expect nothing.resume(:sum, spans([(0, 0)])) fails BadRange { index: 0 }
}

test "the first bad range is named, even if widening would mend it" {
  (saved, index) = each(
    (spans([(0, 8), (8, 16)]), 1),
    (spans([(16, 24), (0, 8)]), 1),
    (spans([(0, 16), (8, 24)]), 1),
    (spans([(0, 8), (16, 32)]), 1),
    (spans([(8, 8)]), 0),
    (spans([(16, 8)]), 0),
    (spans([(24, 32), (0, 8)]), 0),
    (spans([(3, 3)]), 0),
    (spans([(5, 3)]), 0),
    (spans([(1, 2), (3, 4), (4, 5), (9, 9)]), 2),
    (spans([(23, 25)]), 0),
    (spans([(0, 8), ((1 << 56) - 1, 1 << 56)]), 1),
  )
  expect three_cells().resume(each(Operation.all), saved) fails BadRange { index }
}

expect "{BadRange { index: 2 }}"
  == "saved range 2 must have bytes, lie in the message and leave a gap after the one before"

test "a resumed delivery combines just the missing elements of a mixed record" {
  (operation, saved, arrived, expected) = each(
    (Operation.min, spans([(0, 1), (7, 11)]), 6, mixed(100, -2, 4_294_967_295, 1)),
    (Operation.sum, spans([(1, 7)]), 5, mixed(200, 1, 1, 16_777_216)),
  )
  var memory = mixed(200, -2, 4_294_967_295, 16_777_216)
  var delivery = receiver_of(mixed_record()).resume(operation, saved)
  expect delivery.arrived() == arrived
  delivery.receive(edit memory, 0, mixed(100, 3, 2, 1))
  expect memory == expected
}

test "only a replace of raw bytes is resumed, whatever is missing" {
  receiver = receiver_of(:group([(0, :run(:f64, 2)), (16, :run(:byte, 3))]))
  saved = each(spans([(0, 8)]), spans([(8, 8)]), spans([]))
  expect receiver.resume(each(Operation.sum, :min, :max), saved) fails NoArithmetic { position: 16 }

  var memory = [u8(0); 19], delivery = receiver.resume(:replace, spans([(17, 18)]))
  expect delivery.arrived() == 18
  delivery.receive(edit memory, 0, [u8(7); 19])
  expect memory[..17] == [0; 17] and memory[17..] == [7, 0]
}

test "a sum of a huge message resumes at once" {
  plan = Plan(:repeat(1 << 40, 16, :group([(0, double), (8, :run(:i32, 1))])))
  saved = spans([(0, 8), (13_194_139_533_308, 13_194_139_533_312)])
  delivery = plan.receiver(plan.signature(), 1 << 44).resume(:sum, saved)
  expect delivery.arrived() == 13_194_139_533_300 and delivery.missing() == saved
}

test "an element that was only partly in is asked for again, and summed once" {
  message = doubles([0.1, 10, -3.3])
  var memory = doubles([1, 2, 3, 4, 5, 6]), first = three_cells().delivery(:sum)
  first.receive(edit memory, 4, message[4..20])
  expect first.missing() == spans([(0, 4), (20, 24)])

  var second = three_cells().resume(:sum, first.missing())
  expect second.arrived() == 8 and second.missing() == spans([(0, 8), (16, 24)])
  for Span { from, to } in second.missing() { second.receive(edit memory, from, message[from..to]) }
  expect memory == doubles([11, 2, 3 - 3.3, 4, 5 + 0.1, 6]) and second.is_complete()
}

test "saved ranges that share an element, or have neighboring ones, are joined" {
  (saved, missing) = each(
    (spans([(9, 10), (11, 12), (15, 16)]), spans([(8, 16)])),
    (spans([(7, 8), (9, 10)]), spans([(0, 16)])),
    (spans([(0, 9), (15, 17)]), spans([(0, 24)])),
    (spans([(7, 8), (16, 17)]), spans([(0, 8), (16, 24)])),
  )
  expect three_cells().resume(each(Operation.all), saved).missing() == missing
}

test "a resumed sum into a weave adds just the two elements that the saved range reaches into" {
  var memory = [u8(0); 1536], expected = [u8(0); 1536]
  var delivery = receiver_of(model.woven_pairs(128)).resume(:sum, spans([(10, 13)]))
  expect delivery.missing() == spans([(8, 20)]) and delivery.arrived() == 1524
  delivery.receive(edit memory, 0, [u8(1); 1536])
  expected[8..16].fill(1)
  expected[1024..1028].fill(1)
  expect delivery.is_complete() and memory == expected
}

// Gives random portions to two deliveries on the same cells, and then what each is missing. Each
// portion has new bytes, so only the first copy of each byte gives the model's memory.
fn expect_deliveries(edit rng: Rng, unplaced: Layout, portions: Size) {
  (description, memory_size) = model.fitted(unplaced, rng.below(3))

  // Half the time, short lists count as long, so that small layouts have drafts too.
  long = if rng.chance(0.5) { long_list } else { rng.between(2, 6) }
  receiver = receiver_of(description, long)
  size = receiver.plan.size
  has_raw_bytes = model.types(description).has(:byte)
  operations = List.filled_by(2, _ => if has_raw_bytes {
    Operation.replace
  } else {
    Operation.all[rng.below(4)]
  })

  var deliveries = operations.map(operation => receiver.delivery(operation))
  var models = operations.map(operation => model.Delivery(description, operation))
  var memory = rng.bytes(memory_size)
  longest = [3, 12, size][rng.below(3)]
  for _ in 0..portions {
    (n, from) = (rng.below(2), rng.below(size + 1))
    portion = rng.bytes(min(rng.below(longest + 1), size - from))
    expect_receive(edit deliveries[n], edit models[n], edit memory, from, portion)
  }

  for n in 0..2 {
    for Span { from, to } in deliveries[n].missing() {
      expect_receive(edit deliveries[n], edit models[n], edit memory, from, rng.bytes(to - from))
    }

    expect deliveries[n].is_complete()
  }
}

fn expect_receive(
  edit delivery: Delivery,
  edit slow: model.Delivery,
  edit memory: [u8],
  position: Size,
  portion: [u8],
) {
  var expected = copy memory
  slow.receive(edit expected, position, portion)
  delivery.receive(edit memory, position, portion)
  expect_same_memory(slow, memory, expected)

  has_arrived = slow.has_arrived()
  expect delivery.missing() == spans(model.missing(has_arrived))
  expect delivery.arrived() == has_arrived.count(flag => flag)
  expect delivery.is_complete() == not has_arrived.has(false)
  expect delivery.partial.size <= 2 * delivery.missing().size
}

fn expect_same_memory(slow: model.Delivery, memory: [u8], expected: [u8]) {
  if slow.operation is :replace {
    expect memory == expected
  } else {
    expect model.with_one_nan(slow.layout, memory) == model.with_one_nan(slow.layout, expected)
  }
}

test "deliveries that are interleaved on the same cells match the model after each portion" (
  seed: u64,
) {
  var rng = random.new(seed)
  for budget in [4, 8, 20, 50] {
    description = model.random_layout(edit rng, budget)
    if not model.overlaps(description).is_empty() { continue }
    expect_deliveries(edit rng, description, 20)
    expect_deliveries(edit rng, model.with_numbers(edit rng, description), 20)
  }
}

// Two records in the middle are a batch, in which the run is a field. Each form of plan has its own
// loops for that, and a sum has one for each type and for each length up to four.
test "each inner loop combines its blocks as the model does, and no other byte" {
  var rng = random.new(1)
  operation = each(Operation.sum, :min, :max)
  element = each(Element.all.filter(number => number is not :byte))
  (even, uneven) = ([7, 57, 107, 157], [7, 57, 110, 157])
  for length in 1..=5 {
    record: Layout = :group([(43, :run(:u8, 3)), (0, :run(element, length))])
    for (offsets, long, form) in [(even, 9, "repeat"), (uneven, 9, "list"), (uneven, 3, "rising")] {
      description: Layout = :list(offsets, record)
      receiver = receiver_of(description, long)
      expect receiver.plan.placed is some(placed) and "{placed.shape}".starts_with(form)

      var delivery = receiver.delivery(operation), slow = model.Delivery(description, operation)
      var memory = rng.bytes(210)
      size = receiver.plan.size / offsets.size
      expect_receive(edit delivery, edit slow, edit memory, size, rng.bytes(2 * size))
    }
  }
}

test "mixed types match the model across several tiles" {
  var rng = random.new(each(u64(1), 2, 3))
  record: Layout = :group([(0, :run(:f64, 3)), (25, :run(:i16, 1)), (28, :run(:u8, 3))])
  description: Layout = each(
    Layout.list(model.random_share(edit rng, 600, 0.6, 32), record),
    :repeat(70, 200, :group([(0, :repeat(5, 32, record)), (170, :run(:f32, 1))])),
    :repeat(2, 8000, :group([(0, :repeat(200, 32, record)), (7000, :run(:f32, 1))])),
    :group(model.random_runs(edit rng, 500, 7, [:f64, :i16, :f32])),
    :group(List.filled_by(1000, i => if i % 2 == 0 {
      (i * 4, double)
    } else {
      (9000 - i * 2, Layout.run(:i32, 1))
    })),
  )
  expect_deliveries(edit rng, model.with_numbers(edit rng, description), 2)
}

// Random layouts often overlap, so these are made not to, and have larger items and more of them.
test "copies of a random item match the model" (seed: u64) {
  var rng = random.new(seed)
  (item, width) =
    model.fitted(model.with_numbers(edit rng, model.random_layout(edit rng, 10)), rng.below(2))
  if not model.overlaps(item).is_empty() { return }
  var offsets = model.random_share(edit rng, 30, 0.7, width)
  if rng.chance(0.3) { rng.shuffle(edit offsets) }
  expect_deliveries(edit rng, :list(offsets, item), 2)
  expect_deliveries(edit rng, :repeat(4, -4 * width, :repeat(3, width, item)), 2)
}

test "items that simplify to the same shape go by their own types" {
  var rng = random.new(each(u64(1), 2, 3))
  kinds: [Element; 3] = [:f64, :i64, :u64]
  fields = List.filled_by(each(2, 3), i => (16 * i, Layout.run(kinds[i], 1)))
  record: Layout = :group(fields)
  expect_deliveries(edit rng, :repeat(40, 16 * fields.size, record), 2)
  expect_deliveries(
    edit rng,
    :group(List.filled_by(300, i => (16 * i, fields[i % fields.size].1))),
    2,
  )
}

fn float_and_int(float: F64, int: Int, padding: [u8]) -> List<u8> {
  concat([doubles([float]), padding, u64.wrap(int).le_bytes(), padding])
}

test "records that simplify to a repeat of one field go by each field's type" {
  (operation, float, int) = each((Operation.sum, -4.0, 0), (:min, -2.5, -1), (:max, -1.5, 1))
  receiver = receiver_of(:repeat(1000, 32, :group([(0, double), (16, :run(:i64, 1))])))
  expect "{receiver.plan}" == "repeat(2000, 16, run(8)) at 0"

  (message, padding) = (float_and_int(-2.5, 1, []).repeat(1000), [u8(0x55); 8])
  var memory = float_and_int(-1.5, -1, padding).repeat(1000)
  var delivery = receiver.delivery(operation)
  delivery.receive(edit memory, 4099, message[4099..])
  delivery.receive(edit memory, 0, message[..4099])
  expect delivery.is_complete() and memory == float_and_int(float, int, padding).repeat(1000)
}

// Returns a layout that can be received with this operation, and its memory's size.
fn receivable(edit rng: Rng, operation: Operation) -> (Layout, Size) {
  loop {
    description = model.random_layout(edit rng, [4, 8, 20, 50][rng.below(4)])
    if not model.overlaps(description).is_empty() { continue }
    if operation is :replace { return model.fitted(description, rng.below(3)) }
    return model.fitted(model.with_numbers(edit rng, description), rng.below(3))
  }
}

test "any list is refused or resumed as the model says" (seed: u64, operation: Operation) {
  var rng = random.new(seed)
  (description, memory_size) = receivable(edit rng, operation)
  receiver = receiver_of(description)
  size = receiver.plan.size
  for share in [0.1, 0.5, 0.9, 0.97] {
    var saved = model.missing(List.filled_by(size, _ => rng.chance(share)))
    for _ in 0..rng.below(3) {
      from = rng.below(size + 2)
      saved.insert(rng.below(saved.size + 1), (from, max(from + rng.between(-1, 3), 0)))
    }

    if model.first_bad_range(saved, size) is some(index) {
      expect receiver.resume(operation, spans(saved)) fails BadRange { index }
      continue
    }

    var delivery = receiver.resume(operation, spans(saved)), memory = rng.bytes(memory_size)
    var slow = model.Delivery.resumed(description, operation, saved)
    expect_receive(edit delivery, edit slow, edit memory, 0, [])
    for _ in 0..4 {
      from = rng.below(size + 1)
      portion = rng.bytes(rng.below(size - from + 1))
      expect_receive(edit delivery, edit slow, edit memory, from, portion)
    }
  }
}

// This doesn't use the model's rule for resuming, so it would catch a mistake in that too.
test "however often a delivery is restarted, it leaves what one whole portion would" (
  seed: u64,
  operation: Operation,
) {
  var rng = random.new(seed)
  (description, memory_size) = receivable(edit rng, operation)
  var delivery = receiver_of(description).delivery(operation), memory = rng.bytes(memory_size)
  message = rng.bytes(delivery.receiver.plan.size)
  var expected = copy memory, slow = model.Delivery(description, operation)
  slow.receive(edit expected, 0, message)

  for _ in 0..rng.between(1, 6) {
    for _ in 0..rng.below(12) {
      from = rng.below(message.size + 1)
      delivery.receive(edit memory, from, message[from..min(from + rng.below(20), message.size)])
    }

    // The new receiver's plan may have another form.
    long = if rng.chance(0.5) { long_list } else { rng.between(2, 6) }
    delivery = receiver_of(description, long).resume(operation, delivery.missing())
  }

  for Span { from, to } in delivery.missing() {
    delivery.receive(edit memory, from, message[from..to])
  }

  expect delivery.is_complete()
  expect_same_memory(slow, memory, expected)
}

// The message of some records, with the same value in each field.
fn each_field(description: Layout, value: Int) -> List<u8> {
  model.types(description).flat_map(element => {
    if element is :f64 { doubles([F64(value)]) } else { u32(value).le_bytes().list() }
  })
}

test "records of mixed fields are combined once, from small portions that come backward and twice" {
  int: Layout = :run(:i32, 1)
  description: Layout = each(
    Layout.repeat(1000, 64, :group([(0, double), (16, int), (32, double), (48, int)])),
    :repeat(1000, 480, wide_record(30)),
  )
  (operation, outcome) = each((Operation.sum, 3), (:max, 2), (:min, 1))
  receiver = receiver_of(description)
  var memory = List.filled(receiver.plan.high, u8(0x55)), delivery = receiver.delivery(operation)
  var expected = copy memory
  model.unpack(description, edit memory, each_field(description, 1))
  model.unpack(description, edit expected, each_field(description, outcome))

  message = each_field(description, 2)
  for n in reverse 0..2 * message.size.ceil_div(7) {
    at = n / 2 * 7
    delivery.receive(edit memory, at, message[at..min(at + 7, message.size)])
  }

  expect delivery.is_complete() and memory == expected
}

// Fields that touch or not, whose types take turns or follow no rule. Some are arrays of a record.
fn random_record(edit rng: Rng, count: Size) -> (Layout, Size) {
  kinds = List.filled_by(rng.between(1, 3), _ => Element.all[rng.between(1, Element.all.size - 1)])
  (turn, is_ruled, spacing) = ([1, 1, 3, 20][rng.below(4)], rng.chance(0.7), rng.below(3))
  var members = List<(Int, Layout)>(), offset = 0
  for i in 0..count {
    element = kinds[if is_ruled { i / turn % kinds.size } else { rng.below(kinds.size) }]
    if count > 3 and rng.chance(0.3 / F64(count)) {
      ((inner, size), copies) = (random_record(edit rng, 2), rng.between(2, 40))
      members.push((offset, :repeat(copies, size, inner)))
      offset += copies * size
    } else {
      members.push((offset, :run(element, 1)))
      offset += [element.size, 16, element.size + rng.below(3)][spacing]
    }
  }

  (:group(members), offset + 8 * rng.below(2))
}

test "a repeat or a list of any record matches the model" (seed: u64) {
  var rng = random.new(seed)
  fields = [2, 4, 17, 30, 100, 300][rng.below(6)]
  (record, stride) = random_record(edit rng, fields)
  count = rng.between(2, 2 + 1500 / fields)
  offsets = model.random_share(edit rng, count, [1.0, 0.97, 0.7][rng.below(3)], stride)
  expect_deliveries(edit rng, :list(offsets, record), 1)
}
