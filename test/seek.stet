// Times a few bytes at the end of a long message, in each form that a plan can have. A plan with a
// thousand times the items takes about as long, or a thousand times as long if it walks there.
import random
import scatter { Element, Layout, Plan, Receiver }
import /support/timing

const few = 500
const many = 500_000
const max_slowdown = 30.0

type Kind = repeat | records | rising_list | shuffled_list | runs | mixed_runs | group | weave

fn layout_of(kind: Kind, element: Element, count: Size) -> Layout {
  (cell, int, size) = (Layout.run(element, 1), Layout.run(:i32, 1), element.size)
  var rng = random.new(1)
  var offsets = List.filled_by(count, i => 96 * i + rng.below(32))
  match kind {
    :repeat => :repeat(count, 96, cell)
    :records => :repeat(count, 96, :group([(0, cell), (8, int)]))
    :rising_list => :list(offsets, cell)
    :shuffled_list => {
      rng.shuffle(edit offsets)
      :list(offsets, cell)
    }
    :runs => :group(offsets.map(offset => (offset, :run(element, rng.between(1, 4)))))
    :mixed_runs =>
      :group(offsets.map(offset => (offset, :run(if rng.chance(0.5) { element } else { :i16 }, 1))))
    :group =>
      :group(offsets.map(offset => (offset, :repeat(2, 24, :run(element, rng.between(1, 2))))))
    :weave => :group(List.filled_by(count, i => {
      if i % 2 == 0 { (i / 2 * size, cell) } else { (count * size + i / 2 * 4, int) }
    }))
  }
}

// A transfer packs and unpacks a portion. A delivery starts a sum, takes a portion and is resumed.
type Job = transfer | delivery

fn do_at(job: Job, receiver: Receiver, edit memory: [u8], position: Size) {
  match job {
    :transfer => {
      var portion = [u8(0); 12]
      _ = receiver.plan.pack(memory, position, edit portion)
      receiver.unpack(edit memory, position, portion)
    }
    :delivery => {
      var delivery = receiver.delivery(:sum)
      delivery.receive(edit memory, position, [u8(1); 30])
      if receiver.resume(:sum, delivery.missing()).arrived() == 0 { panic("a portion was lost") }
    }
  }
}

// Returns the time that the job takes at the last few positions.
fn seconds_at_end(job: Job, kind: Kind, count: Size) -> F64 {
  (element, margin) = if job is :transfer { (Element.u8, 12) } else { (Element.f64, 30) }
  plan = Plan(layout_of(kind, element, count))
  receiver = plan.receiver(plan.signature(), plan.high)
  var memory = List.filled(plan.high, u8(0))
  timing.best_seconds(
    20,
    () => for position in plan.size - 200..plan.size - margin {
      do_at(job, receiver, edit memory, position)
    },
  )
}

fn main() {
  for job in Job.all {
    for kind in Kind.all {
      slowdown = seconds_at_end(job, kind, many) / seconds_at_end(job, kind, few)
      Console.print("{job.name}, {kind.name}: {slowdown.to_fixed(1)} times as long")
      if slowdown > max_slowdown {
        panic("a {job.name} in a {kind.name} walks through what's before it")
      }
    }
  }
}
