// Sums long messages through the built package, from millions of portions or of saved ranges.
import random
import scatter { Plan, Receiver, Span }
import /support/timing

const count = 1_000_000

fn all_cells() -> Receiver {
  plan = Plan(:run(:f64, count))
  plan.receiver(plan.signature(), plan.high)
}

fn doubles(value: F64) -> List<u8> {
  var bytes = List<u8>()
  for _ in 0..count { bytes.put_le64(value.bits()) }
  bytes
}

// The portions fit no element, and each comes twice.
fn sum_shuffled() {
  var rng = random.new(1), memory = doubles(1)
  message = doubles(2)
  var positions = List.filled_by(2 * message.size.ceil_div(7), i => i / 2 * 7)
  rng.shuffle(edit positions)

  var delivery = all_cells().delivery(:sum)
  time = timing.seconds(
    () => for at in positions {
      delivery.receive(edit memory, at, message[at..min(at + 7, message.size)])
    }
  )

  Console.print("{positions.size} shuffled portions: {time.to_fixed(1)} s")
  if memory != doubles(3) or not delivery.is_complete() {
    panic("a cell wasn't added exactly once")
  }

  if time > 60 { panic("shuffled portions take far more than a few seconds") }
}

// Every other cell is missing, from byte `first` of the cell to its end.
fn resume_many(first: Size) {
  var memory = doubles(1)
  saved = List.filled_by(count / 2, i => Span { from: 16 * i + first, to: 16 * i + 8 })

  var delivery = all_cells().delivery(:sum)
  time = timing.seconds(() => delivery = all_cells().resume(:sum, saved))
  Console.print("resuming from {saved.size} ranges: {time.to_fixed(1)} s")
  if time > 60 { panic("resuming takes far more than a few seconds") }

  delivery.receive(edit memory, 0, doubles(2))
  for i in 0..count {
    if F64.from_bits(memory.load_le64(8 * i)) != if i % 2 == 0 { 3 } else { 1 } {
      panic("a resumed sum didn't add just the missing cells")
    }
  }
}

fn main() {
  sum_shuffled()
  resume_many(0)
  resume_many(3)
}
