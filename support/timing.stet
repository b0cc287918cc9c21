// The timers that the scripts and the benchmarks share. Every time is in seconds.
import scatter { Receiver }

pub const portion_size = 64 * 1024

pub fn seconds<E>(work: fn() fails E) -> F64 fails E {
  start = Clock.monotonic()
  work()
  (Clock.monotonic() - start).float_seconds()
}

// The time of one call, from as many as fit in a few milliseconds.
pub fn seconds_a_call<E>(work: fn() fails E) -> F64 fails E {
  var calls = 0, total = 0.0
  while total < 0.005 {
    // Short work is run in ever longer bursts, so that reading the clock hardly counts.
    total += seconds(() => for _ in 0..=calls { work() })
    calls += calls + 1
  }

  total / F64(calls)
}

// The best of several tries, so that a busy machine doesn't change it.
pub fn best_seconds<E>(tries: Size, work: fn() fails E) -> F64 fails E {
  var best = F64.infinity()
  for _ in 0..tries { best = min(best, seconds_a_call(work)) }
  best
}

// Calls `work` with each portion's start and end, in order.
pub fn by_portions<E>(size: Size, work: fn(Int, Int) fails E) fails E {
  for at in 0..size by portion_size { work(at, min(at + portion_size, size)) }
}

test "the portions cover the message once" {
  var ends = List<(Int, Int)>()
  by_portions(portion_size + 5, (at, to) => ends.push((at, to)))
  expect ends == [(0, portion_size), (portion_size, portion_size + 5)]
}

pub fn unpack(receiver: Receiver, edit memory: [u8], message: [u8]) {
  by_portions(message.size, (at, to) => receiver.unpack(edit memory, at, message[at..to]))
}

pub fn sum(receiver: Receiver, edit memory: [u8], message: [u8]) {
  var delivery = receiver.delivery(:sum)
  by_portions(message.size, (at, to) => delivery.receive(edit memory, at, message[at..to]))
}

// Returns the best times of an unpack and of a sum. The two take turns, so that a busy spell slows
// them both.
pub fn unpack_and_sum(
  tries: Size,
  receiver: Receiver,
  edit memory: [u8],
  message: [u8],
) -> (F64, F64) {
  var unpacking = F64.infinity(), summing = F64.infinity()
  for _ in 0..tries {
    unpacking = min(unpacking, seconds_a_call(() => unpack(receiver, edit memory, message)))
    summing = min(summing, seconds_a_call(() => sum(receiver, edit memory, message)))
  }

  (unpacking, summing)
}
