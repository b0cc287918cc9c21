// What combining has to bring about, which is how the claims say that it's done exactly once.
//
// A byte can be copied twice with no harm, but it can't be added twice. So where a Goal only says
// which bytes are right, each step here also says that all the others are as they began.
import ./addresses { all_within }
import ./blocks { Blocks }
import ./combine { Operation, combined_bytes }
import ./distinct { are_distinct }
import ./elements { is_boundary, is_streak }
import ./layout { Element }
import ./signature { Signature }

// What the memory holds at each of these addresses.
pub spec fn gathered(memory: [u8], addresses: [Int]) -> [u8] {
  claim result.size == addresses.size
  claim every i in 0..addresses.size { result[i] == (memory.get(addresses[i]) else 0) }

  addresses.map(address => memory.get(address) else 0)
}

// Byte `at` of the outcome, if it's in an element of this type that begins at `start`.
pub spec fn combined_byte(
  operation: Operation,
  element: Element,
  held: [u8],
  sent: [u8],
  start: Int,
  at: Int,
) -> u8 {
  end = start + element.size
  if not 0 <= start <= at < end <= min(held.size, sent.size) { return 0 }
  combined_bytes(operation, element, held[start..end], sent[start..end]).get(at - start) else 0
}

// The outcome for elements of one type.
pub spec fn each_combined(operation: Operation, element: Element, held: [u8], sent: [u8]) -> [u8] {
  claim result.size == held.size
  claim every at in 0..held.size {
    result[at] == combined_byte(operation, element, held, sent, at - at % element.size, at)
  }

  range_list(0, held.size)
    .map(at => combined_byte(operation, element, held, sent, at - at % element.size, at))
}

// The outcome for the bytes from this position of a message, each element by its own type.
pub spec fn all_combined(
  operation: Operation,
  types: Signature,
  position: Int,
  held: [u8],
  sent: [u8],
) -> [u8] {
  opaque

  claim result.size == held.size
  claim every at in 0..held.size {
    if 0 <= position + at < types.size {
      result[at] == combined_byte(
        operation,
        types.types()[position + at],
        held,
        sent,
        at - types.phases()[position + at],
        at,
      )
    }
  }

  range_list(0, held.size).map(at => {
    element = types.types().get(position + at) else Element.byte
    combined_byte(
      operation,
      element,
      held,
      sent,
      at - (types.phases().get(position + at) else 0),
      at,
    )
  })
}

// The outcome for some whole elements depends on no others.
pub proof fn part_combined(
  operation: Operation,
  types: Signature,
  position: Int,
  held: [u8],
  sent: [u8],
  from: Int,
  to: Int,
) {
  require position >= 0,
    0 <= from <= to <= held.size,
    sent.size == held.size,
    position + to <= types.size
  require is_boundary(types.phases(), position + from), is_boundary(types.phases(), position + to)

  spec whole = all_combined(operation, types, position, held, sent)
  spec part = all_combined(operation, types, position + from, held[from..to], sent[from..to])
  claim whole[from..to] == part

  types.has_elements()
}

pub proof fn streak_combined(
  operation: Operation,
  types: Signature,
  position: Int,
  held: [u8],
  sent: [u8],
  element: Element,
  from: Int,
  to: Int,
) {
  require position >= 0, 0 <= from <= to <= held.size, sent.size == held.size
  require is_streak(types.types(), types.phases(), element, position + from, position + to)

  spec whole = all_combined(operation, types, position, held, sent)
  spec part = each_combined(operation, element, held[from..to], sent[from..to])
  claim whole[from..to] == part
}

// A replace leaves just what was sent.
pub proof fn all_replaced(types: Signature, position: Int, held: [u8], sent: [u8]) {
  require position >= 0, sent.size == held.size, position + held.size <= types.size
  require is_boundary(types.phases(), position), is_boundary(types.phases(), position + held.size)
  claim all_combined(:replace, types, position, held, sent) == sent

  types.has_elements()
}

// Byte i of a portion belongs at `addresses[i]` in a memory that began as `before`, and is to end
// there as `wanted[i]`. None of this exists when the program runs.
pub data Aim {
  addresses: ProofOnly<List<Int>>,
  before: ProofOnly<List<u8>>,
  wanted: ProofOnly<List<u8>>,
}

pub spec fn Aim.is_for(self, portion: [u8]) -> Bool {
  @addresses.size == portion.size
    and @wanted.size == portion.size
    and are_distinct(@addresses)
    and all_within(@addresses, 0, @before.size)
}

// The `size` bytes of the portion from `packed` are side by side in memory, from `address`.
pub spec fn Aim.has_run(self, packed: Int, address: Int, size: Int) -> Bool {
  0 <= packed <= packed + size <= @addresses.size
    and every i in packed..packed + size { @addresses[i] == address + i - packed }
}

// The portion has bytes from..to of a piece, whose first byte is at `packed` and at `origin`.
pub spec fn Aim.has_part(self, packed: Int, origin: Int, piece: [Int], from: Int, to: Int) -> Bool {
  0 <= from <= to <= piece.size
    and 0 <= packed + from
    and packed + to <= @addresses.size
    and every i in packed + from..packed + to { @addresses[i] == origin + piece[i - packed] }
}

// No byte outside the portion's places has changed.
pub spec fn Aim.spares_others(self, memory: [u8]) -> Bool {
  memory.size == @before.size
    and every at in 0..memory.size { memory[at] == @before[at] or @addresses.has(at) }
}

// Just the first `size` bytes of the portion have been combined.
pub spec fn Aim.has_reached(self, memory: [u8], size: Int) -> Bool {
  @spares_others(memory) and every i, address in @addresses {
    memory.get(address) == if i < size { @wanted.get(i) } else { @before.get(address) }
  }
}

// Just the first `count` blocks have been combined.
pub spec fn Aim.has_done(self, memory: [u8], blocks: Blocks, count: Int) -> Bool {
  opaque
  @spares_others(memory) and every i, address in @addresses {
    memory.get(address)
      == if is_in_block(blocks, count, i) { @wanted.get(i) } else { @before.get(address) }
  }
}

// Byte i of the portion is in one of the first `count` blocks.
pub spec fn is_in_block(blocks: Blocks, count: Int, i: Int) -> Bool {
  blocks.spacing >= 1
    and blocks.packed <= i < blocks.packed + count * blocks.spacing
    and (i - blocks.packed) % blocks.spacing < blocks.size
}

// What's wanted of these bytes of the portion is to combine them as elements of this type.
pub spec fn Aim.wants(
  self,
  operation: Operation,
  element: Element,
  portion: [u8],
  from: Int,
  size: Int,
) -> Bool {
  opaque
  to = from + size
  0 <= from <= to <= min(portion.size, min(@wanted.size, @addresses.size))
    and @wanted[from..to] == each_combined(
      operation,
      element,
      gathered(@before, @addresses[from..to]),
      portion[from..to],
    )
}

// The same, for each block.
pub spec fn Aim.wants_blocks(
  self,
  operation: Operation,
  element: Element,
  portion: [u8],
  blocks: Blocks,
) -> Bool {
  @is_for(portion)
    and 1 <= blocks.size <= blocks.spacing
    and blocks.size % element.size == 0
    and every n in 0..blocks.count {
      @wants(operation, element, portion, blocks.packed + n * blocks.spacing, blocks.size)
    }
}

// Combining block n is the next step.
pub proof fn Aim.next_block(
  self,
  operation: Operation,
  element: Element,
  portion: [u8],
  earlier: [u8],
  memory: [u8],
  blocks: Blocks,
  n: Int,
  address: Int,
) {
  spec packed = blocks.packed + n * blocks.spacing
  spec size = blocks.size

  require @wants_blocks(operation, element, portion, blocks), 0 <= n < blocks.count
  require @has_run(packed, address, size), @has_done(earlier, blocks, n)
  require 0 <= address <= earlier.size - size, memory.size == earlier.size
  require memory[address..address + size] == each_combined(
    operation,
    element,
    earlier[address..address + size],
    portion[packed..packed + size],
  )
  require every at in 0..memory.size { address <= at < address + size or memory[at] == earlier[at] }

  claim @has_done(memory, blocks, n + 1)

  prove @wants(operation, element, portion, packed, size)

  prove earlier[address..address + size] == gathered(@before, @addresses[packed..packed + size])
}
