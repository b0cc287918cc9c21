// What a transfer has to bring about, which is how the claims say that it copies the right bytes.
//
// The bytes of a portion are copied in many orders. So no claim says what the target is partway.
// Each step only claims that its own bytes are now right, and that it has spoiled no byte that was.
// A byte outside the selection is right from the start, so it ends as it began.
import ./addresses { all_within }
import ./distinct { are_distinct }

// Packing reads memory and writes the portion, and unpacking does the opposite.
pub type Direction = pack | unpack

// Byte i of the portion belongs at `addresses[i]` in memory, and the target is to end as `wanted`.
// Only the direction exists when the program runs.
pub data Goal { direction: Direction, addresses: ProofOnly<List<Int>>, wanted: ProofOnly<List<u8>> }

// Where byte i of the portion is in the source, and in the target.
pub spec fn Goal.source_of(self, i: Int) -> Int {
  if @direction is :pack { @addresses.get(i) else -1 } else { i }
}

pub spec fn Goal.target_of(self, i: Int) -> Int {
  if @direction is :pack { i } else { @addresses.get(i) else -1 }
}

// Copying any byte of the portion from this source makes that byte of the target right.
pub spec fn Goal.is_for(self, source: [u8], target: [u8]) -> Bool {
  target.size == @wanted.size and every i in 0..@addresses.size {
    0 <= @source_of(i) < source.size
      and 0 <= @target_of(i) < target.size
      and @wanted[@target_of(i)] == source[@source_of(i)]
  }
}

// The `size` bytes of the portion from `packed` are side by side in memory, from `address`.
pub spec fn Goal.has_run(self, packed: Int, address: Int, size: Int) -> Bool {
  0 <= packed <= packed + size <= @addresses.size
    and every i in packed..packed + size { @addresses[i] == address + i - packed }
}

// The portion has bytes from..to of a piece, whose first byte is at `packed` and at `origin`.
pub spec fn Goal.has_part(
  self,
  packed: Int,
  origin: Int,
  piece: [Int],
  from: Int,
  to: Int,
) -> Bool {
  0 <= from <= to <= piece.size
    and 0 <= packed + from
    and packed + to <= @addresses.size
    and every i in packed + from..packed + to { @addresses[i] == origin + piece[i - packed] }
}

// Bytes from..to of the portion have been copied.
pub spec fn Goal.is_done(self, target: [u8], from: Int, to: Int) -> Bool {
  every i in from..to { @is_right(target, @target_of(i)) }
}

pub spec fn Goal.is_right(self, target: [u8], at: Int) -> Bool {
  0 <= at < min(target.size, @wanted.size) and target[at] == @wanted[at]
}

// Each byte that was right still is.
pub spec fn Goal.keeps(self, before: [u8], after: [u8]) -> Bool {
  after.size == before.size and every at in 0..before.size {
    if @is_right(before, at) { @is_right(after, at) }
  }
}

pub spec fn Goal.gains(self, before: [u8], after: [u8], from: Int, to: Int) -> Bool {
  @keeps(before, after) and @is_done(after, from, to)
}

// Copying a run is a step toward the goal.
pub proof fn Goal.copied(
  self,
  source: [u8],
  before: [u8],
  after: [u8],
  packed: Int,
  address: Int,
  size: Int,
) {
  spec from = if @direction is :pack { address } else { packed }
  spec to = if @direction is :pack { packed } else { address }

  require @is_for(source, before), @has_run(packed, address, size), after.size == before.size
  require 0 <= from <= source.size - size, 0 <= to <= before.size - size
  require every at in 0..after.size {
    after[at] == if to <= at < to + size { source[from + at - to] } else { before[at] }
  }

  claim @gains(before, after, packed, packed + size)

  prove every at in to..to + size { @target_of(packed + at - to) == at and @is_right(after, at) }
}

// Blocks that are side by side in the portion.
pub proof fn Goal.all_done(self, target: [u8], packed: Int, size: Int, first: Int, end: Int) {
  require size >= 0,
    every i in first..end {
      @is_done(target, packed + i * size, packed + i * size + size)
    }

  claim @is_done(target, packed + first * size, packed + end * size)
  decreases end - first

  if first < end { @all_done(target, packed, size, first, end - 1) }
}

// The memory after each byte in turn has been written to its address.
pub spec fn written(memory: [u8], addresses: [Int], bytes: [u8]) -> [u8] {
  claim result.size == memory.size
  decreases addresses.size

  last = addresses.size - 1
  if not (0 <= last < bytes.size and 0 <= addresses[last] < memory.size) { return memory }
  written(memory, addresses[..last], bytes[..last]).with_item_at(addresses[last], bytes[last])
}

pub proof fn written_once(memory: [u8], addresses: [Int], bytes: [u8]) {
  require bytes.size == addresses.size,
    all_within(addresses, 0, memory.size),
    are_distinct(addresses)
  claim every i, address in addresses { written(memory, addresses, bytes)[address] == bytes[i] }
  claim every at in 0..memory.size {
    addresses.has(at) or written(memory, addresses, bytes)[at] == memory[at]
  }

  spec last = addresses.size - 1
  if last >= 0 { written_once(memory, addresses[..last], bytes[..last]) }
}
