// Times the planning of deep layouts, nested in every way that doesn't multiply the message. Each
// level should cost about the same, however many are inside it.
import random { Rng }
import scatter { Element, Layout, Plan }
import /support/timing

const few = 250
const many = 8000
const max_slowdown = 8.0

// The ways to put a layout inside another, once.
type Step = group_of_one | list_of_one | repeat_of_one | after_a_member | before_a_member

// What the members are: runs that touch, runs with gaps between them, or repeats.
type Member = touching | apart | repeat

fn random_member(edit rng: Rng, kind: Member) -> Layout {
  elements: [Element; 2] = [:i32, :f32]
  element = elements[rng.below(elements.size)]
  match kind {
    :touching => :run(element, 8)
    :apart => :run(element, rng.between(1, 7))
    :repeat => :repeat(2, 16, :run(element, rng.between(1, 3)))
  }
}

// Starts with a long group, and takes the steps in turn until there are `depth` more levels.
fn nested(steps: [Step], kind: Member, depth: Size) -> Layout {
  var rng = random.new(1), low = 0, high = 32 * depth
  var layout: Layout = :group(List.filled_by(depth, i => (32 * i, random_member(edit rng, kind))))
  for level in 0..depth {
    layout = match steps[level % steps.size] {
      :group_of_one => :group([(0, layout)])
      :list_of_one => :list([0], layout)
      :repeat_of_one => :repeat(1, 0, layout)
      :after_a_member => {
        low -= 32
        :group([(low, random_member(edit rng, kind)), (0, layout)])
      }
      :before_a_member => {
        high += 32
        :group([(0, layout), (high - 32, random_member(edit rng, kind))])
      }
    }
  }

  layout
}

fn seconds_a_level(steps: [Step], kind: Member, depth: Size) -> F64 {
  layout = nested(steps, kind, depth)
  best = timing.best_seconds(7, () => if Plan(layout).size == 0 { panic("the plan is empty") })
  best / F64(depth)
}

fn main() {
  for kind in Member.all {
    for first in Step.all {
      for second in Step.all {
        steps = [first, second]
        slowdown = seconds_a_level(steps, kind, many) / seconds_a_level(steps, kind, few)
        name = "{kind.name}, {first.name}, {second.name}"
        Console.print("{name}: {slowdown.to_fixed(1)} times as long")
        if slowdown > max_slowdown { panic("a level costs more when there's more inside it") }
      }
    }
  }
}
