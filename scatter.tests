import random { Rng }
import ./model

const double: Layout = :run(:f64, 1)

fn counting(size: Size) -> List<u8> { List.filled_by(size, i => u8.wrap(i)) }

// Cuts 0..size into ranges of one byte, of a few bytes or of most of it, and shuffles them.
fn random_portions(edit rng: Rng, size: Size) -> List<(Int, Int)> {
  longest = [1, 7, 100, size + 1][rng.below(4)]
  var portions = List<(Int, Int)>(), from = 0
  while from < size {
    to = min(from + rng.between(1, longest), size)
    portions.push((from, to))
    from = to
  }

  rng.shuffle(edit portions)
  portions
}

test "packing in any portions, in any order, gives the model's message" (seed: u64) {
  var rng = random.new(seed)
  for _ in 0..10 {
    (description, memory_size) = model.fitted(model.random_layout(edit rng), rng.below(3))
    memory = rng.bytes(memory_size)
    expected = model.pack(description, memory)
    plan = Plan(description)

    var whole = List.filled(plan.size, u8(0)), pieced = List.filled(plan.size, u8(0))
    expect plan.pack(memory, 0, edit whole) == expected.size and whole == expected
    for (from, to) in random_portions(edit rng, plan.size) {
      expect plan.pack(memory, from, edit pieced[from..to]) == to - from
    }

    expect pieced == expected
  }
}

test "the last portion leaves the rest of the buffer alone" {
  plan = Plan(:repeat(3, 4, :run(:u8, 2)))
  var buffer = [u8(99); 4]
  expect plan.pack(counting(10), 3, edit buffer) == 3 and buffer == [5, 8, 9, 99]
  expect plan.pack(counting(10), 6, edit buffer) == 0 and buffer == [5, 8, 9, 99]
}

test "an empty layout needs no memory" {
  var buffer = [u8(0); 4]
  expect Plan(:list([-50], :run(:f64, 0))).pack([], 0, edit buffer) == 0
}

// Walking to this position would take days.
test "packing starts at a late position at once" {
  row: Layout =
    :group([(9, :run(:u8, 1)), (0, :repeat(1 << 24, 0, :list([4, 1, 2], :run(:u8, 1))))])
  plan = Plan(:repeat(1 << 24, 0, row))
  var buffer = [u8(0); 6]
  expect plan.pack(counting(10), plan.size - (3 << 24) - 3, edit buffer) == 6
  expect buffer == [1, 2, 9, 4, 1, 2]
}

test "a layout that leaves the memory is refused, even for a portion that doesn't" {
  var buffer = [u8(99); 1]
  expect Plan(:repeat(2, 8, double)).pack(counting(15), 0, edit buffer) fails OutsideMemory {
    low: 0,
    high: 16,
    memory_size: 15,
  }

  expect Plan(:repeat(2, -1, double)).pack(counting(15), 0, edit buffer) fails OutsideMemory {
    low: -1,
    high: 8,
    memory_size: 15,
  }

  expect buffer == [99]
}

test "a position outside the message is refused" {
  var buffer = [u8(0); 4]
  position = each(Int.min_value(), -1, 9, Int.max_value())
  expect Plan(double).pack(counting(8), position, edit buffer) fails OutsideMessage { .. }
}
