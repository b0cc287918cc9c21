// Combines one message with memory, each element exactly once, however its portions come.
part of scatter

// A sum, a min or a max was asked for, and the message has an element of type `byte`. The first of
// them is at this position.
pub data NoArithmetic { position: Size }

NoArithmetic is Shown {
  fn text(self) -> Text {
    "byte {@position} of the message is a raw byte, which has no arithmetic"
  }
}

// One message on its way into memory. It can't be copied, since each copy would add the same bytes.
pub unique type Delivery {
  receiver: Receiver,
  operation: Operation,
  awaited: Missing,
  // What has come of each element that has only some of its bytes, by where the element begins.
  // There's at most one of those at each end of a missing range.
  partial: SortedMap<Size, [u8; 8]>,
}

// Starts a delivery of one message. A receiver can have any number of them at once.
pub fn Receiver.delivery(self, operation: Operation) -> Delivery fails NoArithmetic {
  if operation is not :replace and @first_raw_byte is some(position) {
    fail NoArithmetic { position }
  }

  Delivery { receiver: self, operation, awaited: Missing(@plan.size), partial: SortedMap.new() }
}

// How many different bytes of the message have arrived.
pub fn Delivery.arrived(self) -> Size { @receiver.plan.size - @awaited.count }

pub fn Delivery.is_complete(self) -> Bool { @awaited.count == 0 }

// The positions that haven't arrived. The ranges rise, and none is empty or touches another.
pub fn Delivery.missing(self) -> List<Span> { @awaited.ranges() }

// Takes a portion, which begins at byte `position`, and ignores any bytes that have come before.
// Each element that this completes is combined with what the memory holds now.
pub fn Delivery.receive(edit self, edit memory: [u8], position: Int, portion: [u8])
    fails OutsideMemory | OutsideMessage {
  @receiver.plan.check_memory(memory.size)
  @receiver.plan.check_portion(position, portion.size)

  var at = position
  while @awaited.first_in(at, position + portion.size) is some(fresh) {
    at = @accept(edit memory, fresh.from, portion[fresh.from - position..fresh.to - position])
  }
}

// Takes the first of some missing bytes: either all their whole elements, or a part of one element.
// Returns the position after those that it took.
fn Delivery.accept(edit self, edit memory: [u8], from: Size, fresh: [u8]) -> Size
    fails OutsideMemory | OutsideMessage {
  types = @receiver.plan.signature()
  start = signature.element_start(types, from)
  end = start + signature.stretch_at(types, from).element.size
  if start == from and end <= from + fresh.size {
    to = signature.element_start(types, from + fresh.size)
    @receiver.combine(@operation, edit memory, from, fresh[..to - from])
    @awaited.remove(from, to)
    return to
  }

  to = min(end, from + fresh.size)
  var bytes = @partial.remove(start) else [u8(0); 8]
  bytes[from - start..to - start].copy_from(fresh[..to - from])
  @awaited.remove(from, to)
  if @awaited.first_in(start, end) is none {
    @receiver.combine(@operation, edit memory, start, bytes[..end - start])
  } else {
    _ = @partial.put(start, bytes)
  }

  to
}

// Combines a portion that's a whole number of elements with the memory.
fn Receiver.combine(self, operation: Operation, edit memory: [u8], position: Size, portion: [u8])
    fails OutsideMemory | OutsideMessage {
  spec types = @plan.signature()
  spec to = position + portion.size
  proved require 0 <= @plan.low, @plan.high <= memory.size, position < to <= @plan.size
  proved require is_boundary(types.phases(), position), is_boundary(types.phases(), to)
  spec places = @plan.addresses()[position..to]
  claim succeeds
  claim gathered(memory, places)
    == all_combined(operation, types, position, gathered(old memory, places), portion)
  claim every at in 0..memory.size { memory[at] == (old memory)[at] or places.has(at) }

  spec wanted = all_combined(operation, types, position, gathered(memory, places), portion)
  if operation is :replace {
    proof aim.all_replaced(types, position, gathered(memory, places), portion)
    return @unpack(edit memory, position, portion)
  }

  placed = @plan.placed else panic("a message that has bytes has a shape")
  whole = Aim {
    addresses: proof_only(places),
    before: proof_only(memory),
    wanted: proof_only(wanted),
  }

  work = Merge { operation, types: @plan.signature(), position, portion, aim: whole }
  spot = Spot { memory: placed.offset, packed: -position }
  work.range(edit memory, placed.shape, spot, position, position + portion.size)
}
