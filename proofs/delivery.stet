// Lemmas about a receiver's elements, and about the steps of a delivery.
part of scatter

// All the bytes of an element agree on where it is, and no other byte's element overlaps it.
pub proof fn Receiver.element_of(self, at: Int) {
  require 0 <= at < @plan.size

  spec start = @element_start(at)
  spec end = @element_end(at)
  claim 0 <= start <= at < end <= min(@plan.size, start + 8)
  claim is_boundary(@plan.signature().phases(), start)
    and is_boundary(@plan.signature().phases(), end)
  claim every i in start..end { @element_start(i) == start and @element_end(i) == end }
  claim every i in 0..@plan.size {
    start <= i < end
      or @element_start(i) <= i < @element_end(i) <= start
      or end <= @element_start(i)
  }

  spec (types, phases) = (@plan.signature().types(), @plan.signature().phases())
  @plan.signature().has_elements()
  prove elements.is_in_element(types, phases, at)
  if end < @plan.size { prove elements.is_in_element(types, phases, end) }
  prove every i in 0..@plan.size {
    start <= i < end
      or @element_start(i) <= i < @element_end(i) <= start
      or end <= @element_start(i)
  } by {
    if i < start { elements.stays_inside(types, phases, 0, start, i) }
  }
}

// Bytes that arrive between two boundaries can only complete the elements there.
proof fn Receiver.whole_elements(self, earlier: Missing, later: Missing, from: Int, to: Int) {
  require 0 <= from < to <= @plan.size
  require is_boundary(@plan.signature().phases(), from), is_boundary(@plan.signature().phases(), to)
  require every at in 0..@plan.size { from <= at < to or later.has(at) == earlier.has(at) }
  claim every at in 0..@plan.size {
    if from <= at < to {
      from <= @element_start(at) <= at < @element_end(at) <= to
    } else {
      not from <= @element_start(at) < to and @is_whole(later, at) == @is_whole(earlier, at)
    }
  } by {
    @element_of(at)
  }
}

// What `combine` claims of some elements, as a claim about the whole message.
proof fn Receiver.combined_part(
  self,
  operation: Operation,
  before: [u8],
  memory: [u8],
  message: [u8],
  from: Int,
  to: Int,
) {
  spec types = @plan.signature()

  require 0 <= @plan.low, @plan.high <= memory.size, before.size == memory.size
  require 0 <= from < to <= message.size, message.size == @plan.size
  require is_boundary(types.phases(), from), is_boundary(types.phases(), to)

  spec places = @plan.addresses()[from..to]

  require gathered(memory, places)
    == all_combined(operation, types, from, gathered(before, places), message[from..to])
  require every address in 0..memory.size {
    memory[address] == before[address] or places.has(address)
  }

  spec outcome = @outcome(operation, before, message)
  claim every at, address in @plan.addresses() {
    memory.get(address) == if from <= at < to { outcome.get(at) } else { before.get(address) }
  }

  spec held = gathered(before, @plan.addresses())
  aim.part_combined(operation, types, 0, held, message, from, to)
  prove gathered(before, places) == held[from..to] and gathered(memory, places) == outcome[from..to]
}

// An element's outcome depends only on its own bytes, in the memory and in the message.
pub proof fn Receiver.same_outcome(
  self,
  operation: Operation,
  a: [u8],
  a_message: [u8],
  b: [u8],
  b_message: [u8],
  at: Int,
) {
  require 0 <= at < @plan.size, a_message.size == @plan.size, b_message.size == @plan.size
  require every i in @element_start(at)..@element_end(at) {
    0 <= i < @plan.size
      and a_message[i] == b_message[i]
      and a.get(@plan.addresses()[i]) == b.get(@plan.addresses()[i])
  }

  claim @outcome(operation, a, a_message)[at] == @outcome(operation, b, b_message)[at]

  spec (start, end) = (@element_start(at), @element_end(at))
  prove gathered(a, @plan.addresses())[start..end] == gathered(b, @plan.addresses())[start..end]
}

// Receivers with the same addresses and types have the same elements, however those are nested.
pub proof fn Receiver.same_layout(
  self,
  other: Receiver,
  operation: Operation,
  memory: [u8],
  message: [u8],
) {
  require @plan.addresses() == other.plan.addresses()
  require @plan.signature().types() == other.plan.signature().types()
  claim every at in 0..@plan.size {
    @element_start(at) == other.element_start(at) and @element_end(at) == other.element_end(at)
  }

  claim @outcome(operation, memory, message) == other.outcome(operation, memory, message)

  // Both signatures are whole elements, so their types settle where each one begins.
  spec own = @plan.signature()
  spec others = other.plan.signature()
  own.has_elements()
  others.has_elements()
  prove every at in 0..own.size { own.phases()[at] == others.phases()[at] } by {
    elements.same_phase(own.types(), own.phases(), others.phases(), at)
  }
}

// Two steps of a delivery combine what one longer step would.
pub proof fn Delivery.combined_in_turn(
  self,
  first: Delivery,
  middle: Delivery,
  before: [u8],
  between: [u8],
  memory: [u8],
) {
  require middle.has_combined(first, before, between), @has_combined(middle, between, memory)
  require every at in 0..@receiver.plan.size {
    (middle.has_arrived(at) or not first.has_arrived(at))
      and if middle.has_arrived(at) {
        @has_arrived(at) and @message[at] == middle.message[at]
      } else {
        true
      }
  }

  claim @has_combined(first, before, memory)

  spec outcome = @receiver.outcome(@operation, before, @message)
  prove every at, address in @receiver.plan.addresses() {
    memory.get(address)
      == if @is_whole(at) and not first.is_whole(at) {
        outcome.get(at)
      } else {
        before.get(address)
      }
  } by {
    @byte_in_turn(first, middle, before, between, memory, at)
  }
}

proof fn Delivery.byte_in_turn(
  self,
  first: Delivery,
  middle: Delivery,
  before: [u8],
  between: [u8],
  memory: [u8],
  at: Int,
) {
  require middle.has_combined(first, before, between), @has_combined(middle, between, memory)
  require 0 <= at < @receiver.plan.size,
    every i in 0..@receiver.plan.size {
      (middle.has_arrived(i) or not first.has_arrived(i))
        and if middle.has_arrived(i) {
          @has_arrived(i) and @message[i] == middle.message[i]
        } else {
          true
        }
    }

  spec address = @receiver.plan.addresses()[at]
  claim memory.get(address)
    == if @is_whole(at) and not first.is_whole(at) {
      @receiver.outcome(@operation, before, @message).get(at)
    } else {
      before.get(address)
    }

  @receiver.element_of(at)
  prove if first.is_whole(at) { middle.is_whole(at) }
  if middle.is_whole(at) {
    prove @is_whole(at)
    @receiver.same_outcome(@operation, before, middle.message, before, @message, at)
  } else {
    prove every i in @receiver.element_start(at)..@receiver.element_end(at) {
      not middle.is_whole(i)
    }

    @receiver.same_outcome(@operation, before, @message, between, @message, at)
  }
}
