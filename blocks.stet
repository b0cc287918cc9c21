// The loops over many blocks of one size, which kernels.stet copies by and combine.stet adds by.
//
// They mostly wait for memory, so each tells its caller which block to prefetch. They test their
// first and last blocks' bounds up front, which spares them most of their guards. Each is inline,
// and becomes a loop of its own for every way to copy or to combine a block.
import ./gaps { Gaps, mark_spacing }
import ./goal { Goal }

// Any distance within a memory. The range lets the loops add without guards.
pub type Distance = Int where -(1 << 58) <= it <= 1 << 58

// Blocks of one size. In the portion, block i is at `packed + i * spacing`.
pub data Blocks { count: Size, size: Size, packed: Size, spacing: Size }

// The first `count` blocks have been copied.
pub spec fn Blocks.are_done(self, goal: Goal, target: [u8], count: Int) -> Bool {
  every i in 0..count {
    goal.is_done(target, @packed + i * @spacing, @packed + i * @spacing + @size)
  }
}

// Block i belongs at this address.
pub spec fn Blocks.is_at(self, goal: Goal, i: Int, address: Int) -> Bool {
  goal.has_run(@packed + i * @spacing, address, @size)
}

// The last places where a block fits, in the memory and in the portion.
pub data Room { memory: Int, portion: Int }

pub inline fn Room.new(memory: [u8], portion: [u8], size: Size) -> Room {
  Room { memory: memory.size - size, portion: portion.size - size }
}

pub const outside = "a plan's blocks are inside the memory and the portion"

inline fn Blocks.check_portion(self, room: Room) {
  if @packed + (@count - 1) * @spacing > room.portion { panic(outside) }
}

// How many blocks ahead the loops prefetch.
pub const lookahead = 24

// A small block is seldom split between two cache lines.
pub inline fn prefetch(memory: [u8], address: Int, size: Size) {
  memory.prefetch(address)
  if size > 16 { memory.prefetch(address + size - 1) }
}

// Block i is at `start + i * stride`.
pub data Even { start: Distance, stride: Distance }

// Goes through the blocks. Here and below, `visit` is given each block's number, its address and an
// address to prefetch.
pub inline fn Even.each_block(self, blocks: Blocks, room: Room, visit: fn(Int, Int, Int)) {
  (last, lead) = (@start + (blocks.count - 1) * @stride, lookahead * @stride)
  if not (0 <= @start <= room.memory and 0 <= last <= room.memory) { panic(outside) }
  blocks.check_portion(room)
  for i in 0..blocks.count { visit(i, @start + i * @stride, @start + i * @stride + lead) }
}

// Block i is at `origin + offsets[i]`.
pub data Listed { origin: Distance, offsets: [Int], ahead: [Int] }

// Any offsets after the first `count` are prefetched.
pub inline fn Listed.new(origin: Distance, offsets: [Int], count: Size) -> Listed {
  Listed { origin, offsets, ahead: offsets[min(lookahead, offsets.size - count)..] }
}

pub inline fn Listed.each_block(self, blocks: Blocks, room: Room, visit: fn(Int, Int, Int)) {
  blocks.check_portion(room)
  for i in 0..blocks.count { visit(i, @origin + @offsets[i], @origin + @ahead[i]) }
}

// Block 0 is at `start`, and block i + 1 is `gaps[i]` past block i. The prefetches begin at
// `far_start`, which is `mark_spacing` blocks further on.
pub data Rising { gaps: [u16], start: Size, far_start: Size }

// The blocks are at `origin` plus each offset from the `first`.
pub inline fn Rising.new(origin: Distance, offsets: Gaps, first: Size, count: Size) -> Rising {
  Rising {
    gaps: offsets.gaps[first..first + count + mark_spacing],
    start: origin + offsets.offset(first),
    far_start: origin + offsets.offset(first + mark_spacing),
  }
}

pub inline fn Rising.each_block(self, blocks: Blocks, room: Room, visit: fn(Int, Int, Int)) {
  blocks.check_portion(room)
  var address: Int = @start, ahead: Int = @far_start
  for i in 0..blocks.count {
    if address > room.memory { panic(outside) }
    visit(i, address, ahead)
    address += @gaps[i]
    ahead += @gaps[i + mark_spacing]
  }
}
