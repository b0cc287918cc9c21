// Combines one message with memory, each element exactly once, however its portions come.
part of scatter

// A sum, a min or a max was asked for, and the message has an element of type `byte`. The first of
// them is at this position.
pub data NoArithmetic { position: Size }

NoArithmetic is Shown {
  fn text(self) -> Text {
    "byte {@position} of the message is a raw byte, which has no arithmetic"
  }
}

// The saved range at this index, from 0, is the first that isn't inside the message, doesn't end
// after it begins, or doesn't begin past the end of the one before it.
pub data BadRange { index: Size }

BadRange is Shown {
  fn text(self) -> Text {
    "saved range {@index} must have bytes, lie in the message and leave a gap after the one before"
  }
}

// One message on its way into memory. It can't be copied, since each copy would add the same bytes.
pub unique type Delivery {
  pub readonly receiver: Receiver,
  pub readonly operation: Operation,
  awaited: Missing,
  // What has come of each element that has only some of its bytes, by where the element begins.
  // There's at most one of those at each end of a missing range.
  partial: SortedMap<Size, [u8; 8]>,
  // The first copy of each byte that has arrived. This is only for the claims. Bytes from before a
  // restart are unknown, but their elements are whole, and so are never combined again.
  pub readonly message: ProofOnly<List<u8>>,
}
  claim @awaited.size == @receiver.plan.size
    and @message.size == @awaited.size
    and @partial.is_valid()
  claim every at in 0..@awaited.size {
    @awaited.has(at)
      or @receiver.is_whole(@awaited, at)
      or is_kept(@partial, @receiver.element_start(at), at, @message[at])
  }

spec fn is_kept(partial: SortedMap<Size, [u8; 8]>, start: Int, at: Int, byte: u8) -> Bool {
  any entry in partial.entries() { entry.key == start and entry.value.get(at - start) == byte }
}

// Where the element that has this byte of the message begins, and where it ends.
pub spec fn Receiver.element_start(self, at: Int) -> Int {
  at - (@plan.signature().phases().get(at) else 0)
}

pub spec fn Receiver.element_end(self, at: Int) -> Int {
  @element_start(at) + (@plan.signature().types().get(at)?.size else 0)
}

// What each byte's place holds once its element of the message has been combined with this memory.
pub spec fn Receiver.outcome(self, operation: Operation, memory: [u8], message: [u8]) -> [u8] {
  all_combined(operation, @plan.signature(), 0, gathered(memory, @plan.addresses()), message)
}

spec fn Receiver.is_whole(self, awaited: Missing, at: Int) -> Bool {
  every i in @element_start(at)..@element_end(at) { not awaited.has(i) }
}

pub spec fn Delivery.has_arrived(self, at: Int) -> Bool {
  0 <= at < @receiver.plan.size and not @awaited.has(at)
}

// All of the element that has this byte has arrived.
pub spec fn Delivery.is_whole(self, at: Int) -> Bool { @receiver.is_whole(@awaited, at) }

// Each element that has become whole since `earlier` has been combined once with what the memory
// held then, and no other byte of the memory has changed.
pub spec fn Delivery.has_combined(self, earlier: Delivery, before: [u8], memory: [u8]) -> Bool {
  places = @receiver.plan.addresses()
  outcome = @receiver.outcome(@operation, before, @message)
  identical(@receiver, earlier.receiver)
    and @operation == earlier.operation
    and memory.size == before.size
    and (every address in 0..memory.size {
      memory[address] == before[address] or places.has(address)
    })
    and every at, address in places {
      memory.get(address)
        == if @is_whole(at) and not earlier.is_whole(at) {
          outcome.get(at)
        } else {
          before.get(address)
        }
    }
}

// Bytes from..to have arrived since `earlier`, unless they had already, and no others have.
pub spec fn Delivery.has_gained(self, earlier: Delivery, from: Int, to: Int) -> Bool {
  every at in 0..@receiver.plan.size {
    @has_arrived(at) == (earlier.has_arrived(at) or from <= at < to)
  }
}

// Starts a delivery of one message. A receiver can have any number of them at once.
pub fn Receiver.delivery(self, operation: Operation) -> Delivery fails NoArithmetic {
  spec types = @plan.signature().types()
  claim succeeds == (operation is :replace or not types.has(:byte))
  claim if fails NoArithmetic { position } { types.find(:byte) == position }
  claim if succeeds {
    identical(result.receiver, self)
      and result.operation == operation
      and every at in 0..@plan.size { not result.has_arrived(at) }
  }

  if operation is not :replace and @first_raw_byte is some(position) {
    fail NoArithmetic { position }
  }

  Delivery {
    receiver: self,
    operation,
    awaited: Missing(@plan.size),
    partial: SortedMap.new(),
    message: proof_only(repeated_byte(0, @plan.size)),
  }
}

// This range is inside a message of this size, has bytes, and leaves a gap after the one before it.
pub spec fn is_good_range(saved: [Span], index: Int, size: Int) -> Bool {
  0 <= index < saved.size
    and saved[index].from < saved[index].to <= size
    and (index == 0 or saved[index - 1].to < saved[index].from)
}

// None of these ranges has a byte of the element that has this one.
pub spec fn Receiver.is_clear_of(self, saved: [Span], at: Int) -> Bool {
  every span in saved {
    span.to <= @element_start(at) or @element_end(at) <= span.from
  }
}

// Carries on from the ranges that an earlier delivery was missing. The operation has to be that
// delivery's, and the memory as it was then. If a range has only part of an element, all of that
// element is missing now, since only the earlier delivery had its other bytes.
pub fn Receiver.resume(self, operation: Operation, saved: [Span]) -> Delivery
    fails NoArithmetic | BadRange {
  spec types = @plan.signature().types()
  spec can_start = operation is :replace or not types.has(:byte)
  claim succeeds == (can_start and every i in 0..saved.size { is_good_range(saved, i, @plan.size) })
  claim if fails NoArithmetic { position } { not can_start and types.find(:byte) == position }
  claim if fails BadRange { index } {
    can_start
      and index < saved.size
      and not is_good_range(saved, index, @plan.size)
      and every i in 0..index { is_good_range(saved, i, @plan.size) }
  }

  claim if succeeds {
    identical(result.receiver, self)
      and result.operation == operation
      and every at in 0..@plan.size { result.has_arrived(at) == @is_clear_of(saved, at) }
  }

  prove every at in 0..@plan.size {
    0 <= @element_start(at) <= at < @element_end(at) <= @plan.size
  } by {
    @element_of(at)
  }

  var delivery = @delivery(operation), from: Size = 0
  for index, span in saved {
    invariant from <= @plan.size and from == if index == 0 { 0 } else { saved[index - 1].to }
    invariant every i in 0..index { is_good_range(saved, i, @plan.size) and saved[i].to <= from }
    invariant every at in 0..@plan.size {
      delivery.has_arrived(at) == (@element_end(at) <= from and @is_clear_of(saved[..index], at))
    }

    if not (span.from < span.to <= @plan.size and (index == 0 or from < span.from)) {
      fail BadRange { index }
    }

    delivery.skip_elements(from, span.from)
    from = span.to
  }

  delivery.skip_elements(from, @plan.size)
  delivery
}

// Counts the elements that lie wholly in from..to as arrived, without combining them.
fn Delivery.skip_elements(edit self, from: Size, to: Size) {
  proved require from <= to <= @receiver.plan.size, every at in from..to { not @has_arrived(at) }
  claim identical(@receiver, old @receiver) and @operation == old @operation
  claim every at in 0..@receiver.plan.size {
    @has_arrived(at)
      == ((old self).has_arrived(at)
        or (from <= @receiver.element_start(at) and @receiver.element_end(at) <= to))
  }

  types = @receiver.plan.signature()
  var start = signature.element_start(types, from)
  if start < from { start += signature.streak_at(types, from).element.size }
  end = signature.element_start(types, to)
  proof if from < types.size { @receiver.element_of(from) }
  proof if to < types.size { @receiver.element_of(to) }
  prove every at in 0..types.size {
    (start <= at < end) == (from <= @receiver.element_start(at) and @receiver.element_end(at) <= to)
  } by {
    @receiver.element_of(at)
  }

  if start < end { @awaited.remove(start, end) }
}

// How many different bytes of the message have arrived.
pub fn Delivery.arrived(self) -> Size {
  claim result == range_list(0, @receiver.plan.size).count(at => @has_arrived(at))

  @receiver.plan.size - @awaited.count
}

pub fn Delivery.is_complete(self) -> Bool {
  claim result == every at in 0..@receiver.plan.size { @has_arrived(at) }

  @awaited.count == 0
}

// The positions that haven't arrived. The ranges rise, and none is empty or touches another.
pub fn Delivery.missing(self) -> List<Span> {
  claim every at in 0..@receiver.plan.size {
    @has_arrived(at) != any span in result { span.from <= at < span.to }
  }

  claim every i, span in result {
    span.from < span.to <= @receiver.plan.size and (i == 0 or result[i - 1].to < span.from)
  }

  @awaited.ranges()
}

// Takes a portion, which begins at byte `position`, and ignores any bytes that have come before.
// Each element that this completes is combined with what the memory holds now.
pub fn Delivery.receive(edit self, edit memory: [u8], position: Int, portion: [u8])
    fails OutsideMemory | OutsideMessage {
  spec plan = (old @receiver).plan
  spec end = position + portion.size
  claim succeeds
    == (0 <= plan.low and plan.high <= memory.size and 0 <= position and end <= plan.size)
  claim if fails { memory == old memory and identical(self, old self) }
  claim if succeeds {
    @has_gained(old self, position, end) and @has_combined(old self, old memory, memory)
  }

  // The first copy of a byte stands.
  claim if succeeds {
    every at in 0..plan.size {
      if @has_arrived(at) {
        @message[at]
          == if (old self).has_arrived(at) { (old @message)[at] } else { portion[at - position] }
      }
    }
  }

  @receiver.plan.check_memory(memory.size)
  @receiver.plan.check_portion(position, portion.size)

  // For the claims, the portion is now the first copy of any of its bytes that are missing.
  @message = proof_only(
    range_list(0, plan.size).map(at => if @awaited.has(at) {
      portion.get(at - position) else 0
    } else {
      @message.get(at) else 0
    })
  )
  spec message = @message
  var at = position
  while @awaited.first_in(at, position + portion.size) is some(fresh) {
    invariant position <= at <= end and @message == message
    invariant @has_gained(old self, position, at) and @has_combined(old self, old memory, memory)

    spec (earlier, before) = (self, memory)
    at = @accept(edit memory, fresh.from, portion[fresh.from - position..fresh.to - position])
    proof @combined_in_turn(old self, earlier, old memory, before, memory)
  }
}

// These bytes of the message are all missing, and can be written to this memory.
spec fn Delivery.awaits(self, memory: [u8], from: Int, fresh: [u8]) -> Bool {
  0 <= @receiver.plan.low
    and @receiver.plan.high <= memory.size
    and 0 <= from < from + fresh.size <= @message.size
    and fresh == @message[from..from + fresh.size]
    and every at in from..from + fresh.size { @awaited.has(at) }
}

// Takes the first of some missing bytes: either all their whole elements, or a part of one element.
// Returns the position after those that it took.
fn Delivery.accept(edit self, edit memory: [u8], from: Size, fresh: [u8]) -> Size
    fails OutsideMemory | OutsideMessage {
  proved require @awaits(memory, from, fresh)
  claim succeeds and from < result <= from + fresh.size and @message == old @message
  claim succeeds
    and @has_gained(old self, from, result)
    and @has_combined(old self, old memory, memory)

  types = @receiver.plan.signature()
  start = signature.element_start(types, from)
  end = start + signature.streak_at(types, from).element.size
  proof @receiver.element_of(from)
  if start < from or from + fresh.size < end {
    to = min(end, from + fresh.size)
    @accept_part(edit memory, start, end, from, fresh[..to - from])
    return to
  }

  to = signature.element_start(types, from + fresh.size)
  proof if from + fresh.size < types.size { @receiver.element_of(from + fresh.size) }
  prove from < to and is_boundary(types.phases(), from) and is_boundary(types.phases(), to)
  @receiver.combine(@operation, edit memory, from, fresh[..to - from])
  @awaited.remove(from, to)
  proof @receiver.whole_elements((old self).awaited, @awaited, from, to)
  proof @receiver.combined_part(@operation, old memory, memory, @message, from, to)
  to
}

// Takes some bytes of the element at start..end, and combines it if they're its last.
fn Delivery.accept_part(
  edit self,
  edit memory: [u8],
  start: Size,
  end: Size,
  from: Size,
  fresh: [u8],
) fails OutsideMemory | OutsideMessage {
  proved require @awaits(memory, from, fresh), from + fresh.size <= end
  proved require start == @receiver.element_start(from), end == @receiver.element_end(from)
  claim succeeds and @message == old @message
  claim @has_gained(old self, from, from + fresh.size)
    and @has_combined(old self, old memory, memory)

  proof @receiver.element_of(from)
  prove every at in start..end { not @is_whole(at) }
  to = from + fresh.size
  var bytes = @partial.remove(start) else [u8(0); 8]
  prove every at in start..end { @awaited.has(at) or bytes[at - start] == @message[at] }
  bytes[from - start..to - start].copy_from(fresh)
  @awaited.remove(from, to)
  prove every at in start..end { @awaited.has(at) or bytes[at - start] == @message[at] }
  proof @receiver.whole_elements((old self).awaited, @awaited, start, end)
  if @awaited.first_in(start, end) is none {
    prove bytes[..end - start] == @message[start..end]
    @receiver.combine(@operation, edit memory, start, bytes[..end - start])
    proof @receiver.combined_part(@operation, old memory, memory, @message, start, end)
  } else {
    _ = @partial.put(start, bytes)
    prove every at in start..end {
      not @receiver.is_whole(@awaited, at)
        and (@awaited.has(at) or is_kept(@partial, start, at, @message[at]))
    }
  }
}

// Combines a portion that's a whole number of elements with the memory.
fn Receiver.combine(self, operation: Operation, edit memory: [u8], position: Size, portion: [u8])
    fails OutsideMemory | OutsideMessage {
  spec types = @plan.signature()
  spec to = position + portion.size
  proved require 0 <= @plan.low, @plan.high <= memory.size, position < to <= @plan.size
  proved require is_boundary(types.phases(), position), is_boundary(types.phases(), to)
  spec places = @plan.addresses()[position..to]
  claim succeeds
  claim gathered(memory, places)
    == all_combined(operation, types, position, gathered(old memory, places), portion)
  claim every at in 0..memory.size { memory[at] == (old memory)[at] or places.has(at) }

  spec wanted = all_combined(operation, types, position, gathered(memory, places), portion)
  if operation is :replace {
    proof aim.all_replaced(types, position, gathered(memory, places), portion)
    return @unpack(edit memory, position, portion)
  }

  placed = @plan.placed else panic("a message that has bytes has a shape")
  whole = Aim {
    addresses: proof_only(places),
    before: proof_only(memory),
    wanted: proof_only(wanted),
  }

  work = Merge { operation, types: @plan.signature(), position, portion, aim: whole }
  spot = Spot { memory: placed.offset, packed: -position }
  work.range(edit memory, placed.shape, spot, position, position + portion.size)
}
