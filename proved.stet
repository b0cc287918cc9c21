// Rules that compare two layouts or several calls. Nothing imports this, and it's only for proofs.
// Each rule is the claim of a `pub` function, which makes the real calls.
import ./distinct { are_distinct }
import ./layout { Element, Layout }
import ./periods { copies, cycled }
import ./scatter { Delivery, Operation, Overlap, Plan, Receiver, TypesDiffer }

// The plan's bytes are all inside the memory.
spec fn fits(plan: Plan, memory: [u8]) -> Bool { 0 <= plan.low and plan.high <= memory.size }

// A delivery with this operation isn't refused for a raw byte.
spec fn can_start(plan: Plan, operation: Operation) -> Bool {
  operation is :replace or not plan.signature().types().has(:byte)
}

// Bytes from..to of a message.
pub data Portion { from: Size, to: Size } where from <= to

spec fn has_byte(portions: [Portion], at: Int) -> Bool {
  any portion in portions { portion.from <= at < portion.to }
}

// The portions have all of the message. They may be of any size, come in any order, and overlap.
spec fn covers(portions: [Portion], size: Int) -> Bool {
  (every portion in portions { portion.to <= size })
    and every at in 0..size { has_byte(portions, at) }
}

// Packing in portions gives the same message as packing it all at once.
pub fn packs_the_same(plan: Plan, memory: [u8], portions: [Portion]) -> Bool {
  proved require fits(plan, memory), covers(portions, plan.size)
  claim succeeds and result

  var whole = List.filled(plan.size, u8(0)), pieced = List.filled(plan.size, u8(0))
  _ = plan.pack(memory, 0, edit whole)
  for i, Portion { from, to } in portions {
    invariant every at in 0..plan.size {
      if has_byte(portions[..i], at) { pieced[at] == whole[at] }
    }

    _ = plan.pack(memory, from, edit pieced[from..to])
  }

  pieced == whole
}

// Unpacking in portions leaves the same memory as unpacking it all at once.
pub fn unpacks_the_same(
  receiver: Receiver,
  memory: [u8],
  message: [u8],
  portions: [Portion],
) -> Bool {
  proved require fits(receiver.plan, memory)
  proved require message.size == receiver.plan.size, covers(portions, message.size)
  claim succeeds and result

  spec places = receiver.plan.addresses()
  var whole = copy memory, pieced = copy memory
  receiver.unpack(edit whole, 0, message)
  for i, Portion { from, to } in portions {
    invariant pieced.size == memory.size
    invariant every at in 0..message.size {
      if has_byte(portions[..i], at) { pieced[places[at]] == message[at] }
    }

    invariant every address in 0..memory.size {
      pieced[address] == memory[address] or places.has(address)
    }

    receiver.unpack(edit pieced, from, message[from..to])
  }

  pieced == whole
}

// A delivery in portions leaves the same memory as one that gets the whole message.
pub fn combines_the_same(
  receiver: Receiver,
  operation: Operation,
  memory: [u8],
  message: [u8],
  portions: [Portion],
) -> Bool {
  proved require fits(receiver.plan, memory)
  proved require can_start(receiver.plan, operation)
  proved require message.size == receiver.plan.size, covers(portions, message.size)
  claim succeeds and result

  whole = delivered(receiver, operation, memory, message, [Portion { from: 0, to: message.size }])
  delivered(receiver, operation, memory, message, portions) == whole
}

// Whatever the portions are, each element is combined once with what the memory began with, and no
// other byte changes.
fn delivered(
  receiver: Receiver,
  operation: Operation,
  memory: [u8],
  message: [u8],
  portions: [Portion],
) -> List<u8> {
  proved require fits(receiver.plan, memory)
  proved require can_start(receiver.plan, operation)
  proved require message.size == receiver.plan.size, covers(portions, message.size)
  spec places = receiver.plan.addresses()
  claim succeeds and result.size == memory.size
  claim succeeds and every at, address in places {
    result[address] == receiver.outcome(operation, memory, message)[at]
  }

  claim succeeds and every address in 0..memory.size {
    result[address] == memory[address] or places.has(address)
  }

  var pieced = copy memory, delivery = started(receiver, operation, memory, message)
  for i, portion in portions {
    invariant is_underway(delivery, memory, message, pieced)
    invariant every at in 0..message.size {
      if has_byte(portions[..i], at) { delivery.has_arrived(at) }
    }

    carry_on(edit delivery, memory, message, edit pieced, portion)
  }

  prove every at in 0..message.size { delivery.is_whole(at) } by { receiver.element_of(at) }
  pieced
}

// Whatever has come so far, resending just the missing ranges completes the message.
pub fn resends(edit delivery: Delivery, edit memory: [u8], message: [u8]) -> Bool {
  proved require fits(delivery.receiver.plan, memory)
  proved require message.size == delivery.receiver.plan.size
  claim succeeds and result

  // This holds for any delivery, so it doesn't matter what the memory began with.
  resend_missing(edit delivery, [], message, edit memory)
  delivery.is_complete()
}

// A portion comes, or the job is restarted with this receiver.
pub type Event = portion(Portion) | restart(Receiver)

// The two plans have the same addresses and types, as those of one layout do.
spec fn is_same_layout(a: Plan, b: Plan) -> Bool {
  a.addresses() == b.addresses() and a.signature().types() == b.signature().types()
}

// However portions and restarts are mixed, no restart is refused, and resending what's missing at
// the end leaves the same memory as one delivery of the whole message.
pub fn resumes_the_same(
  receiver: Receiver,
  operation: Operation,
  memory: [u8],
  message: [u8],
  events: [Event],
) -> Bool {
  proved require fits(receiver.plan, memory), message.size == receiver.plan.size
  proved require can_start(receiver.plan, operation)
  proved require every event in events {
    match event {
      :portion(portion) => portion.to <= message.size
      :restart(next) => is_same_layout(next.plan, receiver.plan) and fits(next.plan, memory)
    }
  }

  claim succeeds and result

  var pieced = copy memory, delivery = started(receiver, operation, memory, message)
  for event in events {
    invariant is_same_layout(delivery.receiver.plan, receiver.plan)
      and delivery.operation == operation
    invariant is_underway(delivery, memory, message, pieced)

    match event {
      :portion(portion) => carry_on(edit delivery, memory, message, edit pieced, portion)
      :restart(next) => delivery = restarted(delivery, next, memory, message, pieced)
    }
  }

  resend_missing(edit delivery, memory, message, edit pieced)
  proof delivery.receiver.same_layout(receiver, operation, memory, message)
  prove every at in 0..message.size { delivery.is_whole(at) } by {
    delivery.receiver.element_of(at)
  }

  whole = delivered(receiver, operation, memory, message, [Portion { from: 0, to: message.size }])
  delivery.is_complete() and pieced == whole
}

// From end to end, in the layouts' own terms: a message is refused for its types or an overlap
// exactly when it should be. Otherwise each byte goes from the sender's address to the receiver's,
// and no other byte changes.
pub fn delivers(sending: Layout, source: [u8], receiving: Layout, edit target: [u8]) {
  spec from = sending.addresses()
  spec to = receiving.addresses()
  claim if succeeds {
    sending.elements() == receiving.elements() and are_distinct(to)
  }

  claim if fails Overlap { .. } { not are_distinct(to) }
  claim if fails TypesDiffer { .. } { sending.elements() != receiving.elements() }
  claim if succeeds {
    from.size == to.size and every i in 0..to.size { target[to[i]] == source[from[i]] }
  }

  claim every at in 0..target.size { target[at] == (old target)[at] or (succeeds and to.has(at)) }

  proof { types_are_elements(sending, receiving) }

  sender = Plan(sending)
  receiver = Plan(receiving).receiver(sender.signature(), target.size)
  var message = List.filled(sender.size, u8(0))
  _ = sender.pack(source, 0, edit message)
  receiver.unpack(edit target, 0, message)
}

// The rules about deliveries all track their progress by `is_underway`. `began` is what the memory
// held at first, and the functions below are the steps that keep it true.

// Just the whole elements have been combined with what the memory began with, and the delivery has
// the bytes that have arrived of the others.
spec fn is_underway(delivery: Delivery, began: [u8], message: [u8], memory: [u8]) -> Bool {
  places = delivery.receiver.plan.addresses()
  outcome = delivery.receiver.outcome(delivery.operation, began, message)
  fits(delivery.receiver.plan, began)
    and memory.size == began.size
    and message.size == places.size
    and (every address in 0..memory.size {
      memory[address] == began[address] or places.has(address)
    })
    and (every at, address in places {
      memory.get(address)
        == if delivery.is_whole(at) { outcome.get(at) } else { began.get(address) }
    })
    and every at in 0..message.size {
      delivery.is_whole(at) or not delivery.has_arrived(at) or delivery.message[at] == message[at]
    }
}

// A new delivery is underway.
fn started(receiver: Receiver, operation: Operation, memory: [u8], message: [u8]) -> Delivery {
  proved require fits(receiver.plan, memory)
  proved require can_start(receiver.plan, operation)
  proved require message.size == receiver.plan.size
  claim succeeds and identical(result.receiver, receiver) and result.operation == operation
  claim succeeds and is_underway(result, memory, message, memory)

  delivery = receiver.delivery(operation)
  prove every at in 0..message.size { not delivery.is_whole(at) } by { receiver.element_of(at) }
  delivery
}

// A portion brings its bytes to any delivery, and keeps it underway if it was.
fn carry_on(
  edit delivery: Delivery,
  began: [u8],
  message: [u8],
  edit memory: [u8],
  portion: Portion,
) {
  spec was_underway = is_underway(old delivery, began, message, old memory)
  proved require fits(delivery.receiver.plan, memory)
  proved require portion.to <= message.size, message.size == delivery.receiver.plan.size
  claim if was_underway { is_underway(delivery, began, message, memory) }
  claim identical(delivery.receiver, old delivery.receiver)
    and delivery.operation == old delivery.operation
  claim succeeds and delivery.has_gained(old delivery, portion.from, portion.to)

  delivery.receive(edit memory, portion.from, message[portion.from..portion.to])
  spec (receiver, earlier) = (delivery.receiver, old delivery)
  spec outcome = receiver.outcome(delivery.operation, began, message)
  prove every at in 0..message.size { delivery.is_whole(at) or not earlier.is_whole(at) }

  prove every at in 0..message.size {
    if was_underway and delivery.is_whole(at) and not earlier.is_whole(at) {
      receiver.outcome(delivery.operation, old memory, delivery.message)[at] == outcome[at]
    }
  } by {
    receiver.element_of(at)
    if was_underway and delivery.is_whole(at) and not earlier.is_whole(at) {
      receiver.same_outcome(delivery.operation, old memory, delivery.message, began, message, at)
    }
  }
}

// So does resending what's missing, after which every byte has arrived.
fn resend_missing(edit delivery: Delivery, began: [u8], message: [u8], edit memory: [u8]) {
  spec was_underway = is_underway(old delivery, began, message, old memory)
  proved require fits(delivery.receiver.plan, memory), message.size == delivery.receiver.plan.size
  claim if was_underway { is_underway(delivery, began, message, memory) }
  claim identical(delivery.receiver, old delivery.receiver)
    and delivery.operation == old delivery.operation
  claim succeeds and every at in 0..message.size { delivery.has_arrived(at) }

  missing = delivery.missing()
  for i, span in missing {
    // Each range is a portion like any other, and a byte that hasn't arrived is in a later one.
    invariant if was_underway { is_underway(delivery, began, message, memory) }
    invariant every at in 0..message.size {
      delivery.has_arrived(at) or any later in missing[i..] { later.from <= at < later.to }
    }

    carry_on(edit delivery, began, message, edit memory, Portion { from: span.from, to: span.to })
  }
}

// A restart keeps a delivery underway too. Then just the elements that were whole have arrived.
fn restarted(
  delivery: Delivery,
  next: Receiver,
  began: [u8],
  message: [u8],
  memory: [u8],
) -> Delivery {
  proved require is_underway(delivery, began, message, memory)
  proved require is_same_layout(next.plan, delivery.receiver.plan), fits(next.plan, began)
  proved require can_start(next.plan, delivery.operation)
  claim succeeds and identical(result.receiver, next) and result.operation == delivery.operation
  claim succeeds and is_underway(result, began, message, memory)

  saved = delivery.missing()
  resumed = next.resume(delivery.operation, saved)
  proof next.same_layout(delivery.receiver, delivery.operation, began, message)
  prove every at in 0..message.size { resumed.has_arrived(at) == delivery.is_whole(at) } by {
    next.element_of(at)

    // A range that reaches into the element has a byte of it that hadn't arrived.
    spec (start, end) = (next.element_start(at), next.element_end(at))
    prove every span in saved {
      span.to <= start or end <= span.from or not delivery.has_arrived(max(span.from, start))
    }
  }

  prove every at in 0..message.size { resumed.is_whole(at) == delivery.is_whole(at) } by {
    next.element_of(at)
  }

  resumed
}

// The type check compares the type of each byte. That's the same as comparing the elements.
pub proof fn types_are_elements(a: Layout, b: Layout) {
  claim (a.types() == b.types()) == (a.elements() == b.elements())

  types_by_element(a)
  if a.types() == b.types() { same_elements(a.elements(), b.elements()) }
}

spec fn by_byte(elements: [Element]) -> [Element] {
  elements.flat_map(element => cycled([element], element.size))
}

proof fn by_byte_join(a: [Element], b: [Element]) {
  claim by_byte(a + b) == by_byte(a) + by_byte(b)

  if b.size > 0 { by_byte_join(a, b[..b.size - 1]) }
}

proof fn by_byte_copies(count: Int, elements: [Element]) {
  claim by_byte(copies(count, elements)) == copies(count, by_byte(elements))
  decreases count

  if count > 0 { by_byte_copies(count - 1, elements) }
}

proof fn types_by_element(description: Layout) {
  claim description.types() == by_byte(description.elements())

  match description {
    :run(element, count) => {
      by_byte_copies(count, [element])
      periods.copies_of_cycles(count, [element], element.size)
    }
    :repeat(count, _, inner) => {
      types_by_element(inner)
      by_byte_copies(count, inner.elements())
    }
    :list(offsets, inner) => {
      types_by_element(inner)
      by_byte_copies(offsets.size, inner.elements())
    }
    :group(parts) => {
      prove every part in parts { part.1.types() == by_byte(part.1.elements()) } by {
        types_by_element(part.1)
      }

      prove every i in 0..parts.size {
        parts[..i + 1].flat_map(part => part.1.types())
          == by_byte(parts[..i + 1].flat_map(part => part.1.elements()))
      } by {
        by_byte_join(parts[..i].flat_map(part => part.1.elements()), parts[i].1.elements())
      }
    }
  }
}

// The last byte tells the last element, and so where the one before it ends.
proof fn same_elements(a: [Element], b: [Element]) {
  require by_byte(a) == by_byte(b)
  claim a == b
  decreases a.size

  if a.size > 0 and b.size > 0 {
    prove by_byte(a).last() == a.last() and by_byte(b).last() == b.last()
    same_elements(a[..a.size - 1], b[..b.size - 1])
  }
}
