// Describes scattered pieces of memory, and copies them to and from a transfer buffer in portions.
//
// Write a Layout, and make a Plan from it once. The selected bytes, in order and with no gaps, are
// the plan's *message*, and `pack` copies out any portion of that. The other side makes a Receiver
// from its own plan and the sender's signature, and gives each portion to `unpack`. Or it starts
// a Delivery, which combines each element with the memory once, and knows what's still missing.
// After a restart, `resume` carries on from those missing ranges.

pub module

import sorted { SortedMap }
import ./addresses { all_within }
import ./aim { Aim, all_combined, gathered }
import ./combine
import ./distinct { are_distinct, has_twice }
import ./draft { draft, finished, long_list }
import ./elements { is_boundary }
import ./goal { Goal, written, written_once }
import ./layout
import ./merge { Merge }
import ./missing { Missing }
import ./overlap
import ./periods { is_first_difference }
import ./shape { Placed }
import ./signature
import ./transfer { Spot }

part delivery, proofs/delivery

pub type Element = layout.Element
pub type Layout = layout.Layout
pub type Axis = layout.Axis
pub type Signature = signature.Signature
pub type TooLarge = layout.TooLarge
pub type OutsideGrid = layout.OutsideGrid
pub type BadSignature = signature.BadSignature
pub type Overlap = overlap.Overlap
pub type Operation = combine.Operation
pub type Span = missing.Span

// The layout selects bytes in low..high, and not all of those are in the memory.
pub data OutsideMemory { low: Int, high: Int, memory_size: Size }

// A portion would be bytes position..position + size of a message that doesn't have them all.
pub data OutsideMessage { position: Int, size: Size, message_size: Size }

// The first element that differs begins at this byte of the message. A side that has already ended
// has none.
pub data TypesDiffer { position: Size, sent: Element?, expected: Element? }

OutsideMemory is Shown {
  fn text(self) -> Text {
    "the layout reaches bytes {@low}..{@high}, but the memory has bytes 0..{@memory_size}"
  }
}

OutsideMessage is Shown {
  fn text(self) -> Text {
    "a portion of {@size} bytes at {@position} is outside a message of {@message_size} bytes"
  }
}

TypesDiffer is Shown {
  fn text(self) -> Text {
    (sent, expected) = (@sent?.name else "nothing", @expected?.name else "nothing")
    "at byte {@position} of the message, {sent} is sent and {expected} is expected"
  }
}

// A layout that has been simplified and is ready for transfers. It never changes, so any number of
// transfers can use it at once, and copies of it share their memory.
pub type Plan {
  // The number of bytes in the message.
  pub readonly size: Size,
  // The selected bytes all lie in low..high. Both are 0 if there are none.
  pub readonly low: Int,
  pub readonly high: Int,
  // This is none if the message is empty, since a shape never is.
  placed: Frozen<Placed>?,
  types: Frozen<Signature>,
}
  claim @size == @addresses().size and all_within(@addresses(), @low, @high)
  claim @types.value.size == @size

// The address of each byte of the message, in order.
pub spec fn Plan.addresses(self) -> [Int] {
  placed = @placed else return []
  placed.addresses()
}

pub fn Plan.new(description: Layout) -> Plan fails TooLarge {
  claim if succeeds { result.addresses() == description.addresses() }
  claim if succeeds { result.size == description.addresses().size }
  claim if succeeds { all_within(description.addresses(), result.low, result.high) }
  claim if succeeds { result.signature().types() == description.types() }

  plan_with(description, long_list)
}

fn plan_with(description: Layout, long: Size) -> Plan fails TooLarge {
  require long >= 2
  claim if succeeds { result.addresses() == description.addresses() }
  claim if succeeds { result.signature().types() == description.types() }

  proof description.types_size()
  var types = Signature.empty()
  placed = draft(description, edit types, long)
    else return Plan { size: 0, low: 0, high: 0, placed: none, types: Frozen.of(types) }

  Plan {
    size: placed.shape.size,
    low: placed.offset + placed.shape.low,
    high: placed.offset + placed.shape.high,
    placed: Frozen.of(placed),
    types: Frozen.of(types),
  }
}

// Shows what the layout simplifies to, as in "repeat(100, 64, run(24)) at 8". A run's size is in
// bytes, and the offsets in each piece are from that piece's first byte. That includes the short
// stretches in a long irregular list, which transfers don't use, so they're looked for here.
Plan is Shown {
  fn text(self) -> Text {
    placed = @placed else return "run(0) at 0"
    "{finished(placed.shape)} at {placed.offset}"
  }
}

// The message's element types, which the receiving side needs.
pub fn Plan.signature(self) -> read Signature { @types.value }

// Copies the message into the buffer, from byte `position` until either ends, and returns the
// number of bytes copied. To resume, add that to the position.
pub fn Plan.pack(self, memory: [u8], position: Int, edit buffer: [u8]) -> Size
    fails OutsideMemory | OutsideMessage {
  claim succeeds == (0 <= @low and @high <= memory.size and 0 <= position <= @size)
  claim if succeeds { result == min(buffer.size, @size - position) } else { buffer == old buffer }
  claim if succeeds {
    every i in 0..buffer.size {
      buffer[i] == if i < result { memory[@addresses()[position + i]] } else { (old buffer)[i] }
    }
  }

  claim never allocates

  @check_memory(memory.size)
  @check_portion(position, 0)

  size = min(buffer.size, @size - position)
  spec places = @addresses()[position..position + size]
  spec wanted = places.map(address => memory[address]) + buffer[size..]
  goal = Goal { direction: :pack, addresses: proof_only(places), wanted: proof_only(wanted) }
  @copy_portion(goal, memory, edit buffer, position, size)
  size
}

// A plan that has been checked against a sender. It's the only way to write to memory, and serves
// for any number of that sender's messages.
pub type Receiver {
  pub readonly plan: Plan,
  // Where the message's first element of type `byte` is. It's kept so that a delivery starts at
  // once.
  first_raw_byte: Size?,
}
  claim are_distinct(@plan.addresses())
  claim @first_raw_byte == @plan.signature().types().find(:byte)

// Accepts a sender's messages into a memory of this size, or says why they're refused. At worst it
// has to visit every run of the layout, so keep the result for the next message.
pub fn Plan.receiver(self, sent: Signature, memory_size: Size) -> Receiver
    fails OutsideMemory | Overlap | TypesDiffer {
  spec fits = 0 <= @low and @high <= memory_size
  spec expected = @signature().types()
  claim succeeds == (fits and are_distinct(@addresses()) and sent.types() == expected)
  claim if succeeds { identical(result.plan, self) }

  // Each refusal says what's true.
  claim if fails OutsideMemory { .. } { not fits }
  claim if fails Overlap { address } { fits and has_twice(@addresses(), address) }
  claim if fails TypesDiffer(differ) {
    fits
      and are_distinct(@addresses())
      and is_first_difference(differ.position, sent.types(), expected)
      and differ.sent == sent.types().get(differ.position)
      and differ.expected == expected.get(differ.position)
  }

  // In this order, the memory's size limits the work of the other two checks.
  @check_memory(memory_size)
  @check_disjoint()
  if signature.first_difference(sent, @signature()) is some(position) {
    fail TypesDiffer {
      position,
      sent: signature.element_at(sent, position),
      expected: signature.element_at(@signature(), position),
    }
  }

  Receiver { plan: self, first_raw_byte: signature.first_raw_byte(@signature()) }
}

// Copies a portion of the message, which begins at byte `position`, to its places in memory.
// Portions may come in any order.
pub fn Receiver.unpack(self, edit memory: [u8], position: Int, portion: [u8])
    fails OutsideMemory | OutsideMessage {
  claim succeeds
    == (0 <= @plan.low
      and @plan.high <= memory.size
      and 0 <= position
      and position + portion.size <= @plan.size)
  claim if fails { memory == old memory }

  // Each byte of the portion is in its place, and no other byte has changed.
  claim if succeeds {
    every i, byte in portion { memory[@plan.addresses()[position + i]] == byte }
  }

  claim if succeeds {
    every at in 0..memory.size {
      memory[at] == (old memory)[at] or @plan.addresses()[position..position + portion.size].has(at)
    }
  }

  claim never allocates

  @plan.check_memory(memory.size)
  @plan.check_portion(position, portion.size)

  spec places = @plan.addresses()[position..position + portion.size]
  spec wanted = written(memory, places, portion)
  proof written_once(memory, places, portion)
  goal = Goal { direction: :unpack, addresses: proof_only(places), wanted: proof_only(wanted) }
  @plan.copy_portion(goal, portion, edit memory, position, portion.size)
}

// This looks at the whole layout, so that a transfer is refused at its first portion, and not
// halfway.
fn Plan.check_memory(self, memory_size: Size) fails OutsideMemory {
  if @low < 0 or @high > memory_size { fail OutsideMemory { low: @low, high: @high, memory_size } }
}

fn Plan.check_disjoint(self) fails Overlap {
  claim succeeds == are_distinct(@addresses())
  claim if fails Overlap { address } { has_twice(@addresses(), address) }

  placed = @placed else return
  prove every address in @addresses() {
    if are_distinct(@addresses()) { not has_twice(@addresses(), address) }
  }

  proof distinct.keeps_shifted(placed.shape.addresses(), placed.offset)
  overlap.check_disjoint(placed.shape, placed.offset)
}

fn Plan.check_portion(self, position: Int, size: Size) fails OutsideMessage {
  if not 0 <= position <= @size - size {
    fail OutsideMessage { position, size, message_size: @size }
  }
}

fn Plan.copy_portion(
  self,
  goal: Goal,
  source: [u8],
  edit target: [u8],
  position: Size,
  size: Size,
) {
  proved require position + size <= @size, goal.addresses == @addresses()[position..position + size]
  proved require goal.is_for(source, target)
  claim goal.gains(old target, target, 0, size)

  if size == 0 { return }
  placed = @placed else panic("a message that has bytes has a shape")
  spot = Spot { memory: placed.offset, packed: -position }
  transfer.copy_range(goal, source, edit target, placed.shape, spot, position, position + size)
}
