// Sums long messages through the built package, and times what mustn't depend on their length.
import random
import scatter { Layout, Plan, Receiver, Span }

const count = 1_000_000
const double: Layout = :run(:f64, 1)

fn receiver_of(layout: Layout) -> Receiver {
  plan = Plan(layout)
  plan.receiver(plan.signature(), plan.high)
}

fn doubles(value: F64) -> List<u8> {
  var bytes = List<u8>()
  for _ in 0..count { bytes.put_le64(value.bits()) }
  bytes
}

// The portions fit no element, and each comes twice.
fn sum_shuffled() {
  var rng = random.new(1), memory = doubles(1)
  message = doubles(2)
  var positions = List.filled_by(2 * message.size.ceil_div(7), i => i / 2 * 7)
  rng.shuffle(edit positions)

  start = Clock.monotonic()
  var delivery = receiver_of(:run(:f64, count)).delivery(:sum)
  for at in positions {
    delivery.receive(edit memory, at, message[at..min(at + 7, message.size)])
  }

  time = Clock.monotonic() - start
  Console.print("{positions.size} shuffled portions: {time}")
  if memory != doubles(3) or not delivery.is_complete() {
    panic("a cell wasn't added exactly once")
  }

  if time > 60s { panic("shuffled portions take far more than a few seconds") }
}

// Every other cell is missing, from byte `first` of the cell to its end.
fn resume_many(first: Size) {
  var memory = doubles(1)
  saved = List.filled_by(count / 2, i => Span { from: 16 * i + first, to: 16 * i + 8 })

  start = Clock.monotonic()
  var delivery = receiver_of(:run(:f64, count)).resume(:sum, saved)
  time = Clock.monotonic() - start
  Console.print("resuming from {saved.size} ranges: {time}")
  if time > 60s { panic("resuming takes far more than a few seconds") }

  delivery.receive(edit memory, 0, doubles(2))
  for i in 0..count {
    if F64.from_bits(memory.load_le64(8 * i)) != if i % 2 == 0 { 3 } else { 1 } {
      panic("a resumed sum didn't add just the missing cells")
    }
  }
}

type Kind = repeat | records | rising_list | shuffled_list | mixed_runs | group | weave

fn layout_of(kind: Kind, items: Size) -> Layout {
  var rng = random.new(1)
  var offsets = List.filled_by(items, i => 64 * i + rng.below(32))
  match kind {
    :repeat => :repeat(items, 64, double)
    :records => :repeat(items, 64, :group([(0, double), (8, :run(:i32, 1))]))
    :rising_list => :list(offsets, double)
    :shuffled_list => {
      rng.shuffle(edit offsets)
      :list(offsets, double)
    }
    :mixed_runs =>
      :group(offsets.map(offset => (offset, :run(if rng.chance(0.5) { :f64 } else { :i16 }, 1))))
    :group => :group(offsets.map(offset => (offset, :repeat(2, 16, :run(:f32, rng.between(1, 2))))))
    :weave => :group(List.filled_by(items, i => if i % 2 == 0 {
      (4 * i, double)
    } else {
      (4 * (items + i), :run(:i32, 1))
    }))
  }
}

// Returns the seconds that it takes to start sums, give each a late portion and resume it. It's the
// best of many tries, so that a busy machine doesn't change it.
fn seconds_at_end(layout: Layout) -> F64 {
  receiver = receiver_of(layout)
  var memory = List.filled(receiver.plan.high, u8(0)), best = F64.infinity()
  for _ in 0..20 {
    start = Clock.monotonic()
    for position in receiver.plan.size - 200..receiver.plan.size - 30 {
      var delivery = receiver.delivery(:sum)
      delivery.receive(edit memory, position, [u8(1); 30])
      if receiver.resume(:sum, delivery.missing()).arrived() == 0 { panic("a portion was lost") }
    }

    best = min(best, (Clock.monotonic() - start).float_seconds())
  }

  best
}

fn main() {
  sum_shuffled()
  resume_many(0)
  resume_many(3)

  // With a thousand times the items, a walk through the message would take a thousand times as
  // long.
  for kind in Kind.all {
    slowdown = seconds_at_end(layout_of(kind, 500_000)) / seconds_at_end(layout_of(kind, 500))
    Console.print("{kind.name}: {slowdown.to_fixed(1)} times as long")
    if slowdown > 30.0 {
      panic("a delivery to a {kind.name} walks through the message")
    }
  }
}
