// Times a few bytes at the end of a long message, in each form that a plan can have. A plan with a
// thousand times the items takes about as long, or a thousand times as long if it walks there.
import random
import scatter { Layout, Plan }

const few = 500
const many = 500_000
const max_slowdown = 30.0
const byte: Layout = :run(:u8, 1)

type Kind = repeat | rising_list | shuffled_list | runs | group | weave

fn layout_of(kind: Kind, count: Size) -> Layout {
  var rng = random.new(1)
  var offsets = List.filled_by(count, i => 64 * i + rng.below(32))
  match kind {
    :repeat => :repeat(count, 64, byte)
    :rising_list => :list(offsets, byte)
    :shuffled_list => {
      rng.shuffle(edit offsets)
      :list(offsets, byte)
    }
    :runs => :group(offsets.map(offset => (offset, :run(:u8, rng.between(1, 4)))))
    :group => :group(offsets.map(offset => (offset, :repeat(2, 8, :run(:u8, rng.between(1, 2))))))
    :weave => :group(List.filled_by(count, i => (if i % 2 == 0 { i } else { count + 2 * i }, byte)))
  }
}

// Returns the seconds that the last few portions take. It's the best of many tries, so that a busy
// machine doesn't change it.
fn seconds_at_end(layout: Layout) -> F64 {
  plan = Plan(layout)
  receiver = plan.receiver(plan.signature(), plan.high)
  var memory = List.filled(plan.high, u8(0)), portion = [u8(0); 12], best = F64.infinity()
  for _ in 0..20 {
    start = Clock.monotonic()
    for position in plan.size - 200..plan.size - portion.size {
      _ = plan.pack(memory, position, edit portion)
      receiver.unpack(edit memory, position, portion)
    }

    best = min(best, (Clock.monotonic() - start).float_seconds())
  }

  best
}

fn main() {
  for kind in Kind.all {
    slowdown = seconds_at_end(layout_of(kind, many)) / seconds_at_end(layout_of(kind, few))
    Console.print("{kind.name}: {slowdown.to_fixed(1)} times as long")
    if slowdown > max_slowdown {
      panic("a seek in a {kind.name} walks through what's before it")
    }
  }
}
