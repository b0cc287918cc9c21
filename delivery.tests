import random { Rng }
import ./model
import ./scatter { Delivery, Layout, OutsideMemory, OutsideMessage, Overlap, Plan, Receiver, Span }

fn receiver_of(description: Layout) -> Receiver {
  plan = Plan(description)
  plan.receiver(plan.signature(), plan.high)
}

fn spans(ranges: [(Int, Int)]) -> List<Span> { ranges.map(((from, to)) => Span { from, to }) }

test "a replace waits for a whole element, keeps the first copy of a byte, and keeps a NaN's bits" {
  var memory = [u8(0); 4], delivery = receiver_of(:run(:f32, 1)).delivery(:replace)
  delivery.receive(edit memory, 0, [0x01, 0x02])
  expect memory == [0; 4] and delivery.missing() == spans([(2, 4)])
  delivery.receive(edit memory, 1, [0xEE, 0xA0, 0x7F])
  expect memory == [0x01, 0x02, 0xA0, 0x7F] and delivery.is_complete()
}

test "a portion is refused as an unpack is, and changes nothing, even once all have come" {
  receiver = receiver_of(:repeat(2, 4, :run(:u16, 1)))
  var memory = [u8(0); 6], delivery = receiver.delivery(:replace)
  delivery.receive(edit memory, 0, List.filled(each(0, 1, 4), u8(1)))
  (before, missing) = (copy memory, delivery.missing())
  position = each(Int.min_value(), -1, 3, Int.max_value())
  expect delivery.receive(edit memory, position, [7, 8]) fails OutsideMessage {
    position,
    size: 2,
    message_size: 4,
  }

  expect delivery.receive(edit memory[..5], each(0, position), [7, 8]) fails OutsideMemory {
    low: 0,
    high: 6,
    memory_size: 5,
  }

  expect delivery.receive(edit memory, 5, []) fails OutsideMessage { .. }
  delivery.receive(edit memory, 4, [])
  expect memory == before and delivery.missing() == missing
}

// Each portion has new random bytes, so only the first copy of each gives the model's memory.
test "deliveries that are interleaved on the same cells match the model after each portion" (
  seed: u64,
) {
  var rng = random.new(seed)
  for budget in [4, 8, 20, 50] {
    (description, memory_size) = model.fitted(model.random_layout(edit rng, budget), rng.below(3))
    receiver = receiver_of(description) catch Overlap(_) { continue }
    size = receiver.plan.size
    var deliveries = List.filled_by(2, _ => receiver.delivery(:replace))
    var models = List.filled_by(2, _ => model.Delivery(description))
    var memory = rng.bytes(memory_size), expected = copy memory
    longest = [3, 12, size][rng.below(3)]
    for _ in 0..20 {
      (n, from) = (rng.below(2), rng.below(size + 1))
      portion = rng.bytes(min(rng.below(longest + 1), size - from))
      deliveries[n].receive(edit memory, from, portion)
      models[n].receive(edit expected, from, portion)
      has_arrived = models[n].has_arrived()
      expect memory == expected and deliveries[n].missing() == spans(model.missing(has_arrived))
      expect deliveries[n].arrived() == has_arrived.count(flag => flag)
      expect deliveries[n].is_complete() == not has_arrived.has(false)
    }

    for Span { from, to } in deliveries[0].missing() {
      portion = rng.bytes(to - from)
      deliveries[0].receive(edit memory, from, portion)
      models[0].receive(edit expected, from, portion)
    }

    expect memory == expected and deliveries[0].is_complete()
  }
}
