// The inner loops, which copy many small blocks.
//
// A call to copy a few bytes costs far more than the copy. So each block is moved as a few pieces
// of a fixed size, which become single instructions, and a loop over equal blocks chooses them
// once. The loops mostly wait for memory, so they prefetch the blocks that they'll come to next.
// They test their first and last blocks' bounds up front, which spares them most of their guards.
import ./gaps { Gaps, mark_spacing }

// Packing reads memory and writes the portion, and unpacking does the opposite.
pub type Direction = pack | unpack

// Any distance within a memory. The range lets the loops add without guards.
pub type Distance = Int where -(1 << 58) <= it <= 1 << 58

// Block i is at `start + i * stride`.
pub data Even { start: Distance, stride: Distance }

// Blocks of one size. In the portion, block i is at `packed + i * spacing`.
pub data Blocks { count: Size, size: Size, packed: Size, spacing: Size }

// How many blocks ahead the loops prefetch.
const lookahead = 24

// Copies blocks that are evenly spaced in memory.
pub simd fn copy_even(
  direction: Direction,
  source: [u8],
  edit target: [u8],
  blocks: Blocks,
  memory: Even,
) {
  Blocks { count, size, packed, spacing } = blocks
  Even { start, stride } = memory
  lead = lookahead * stride
  with_mover(direction, source, edit target, size, (memory_room, portion_room, move) => {
    last = start + (count - 1) * stride
    if not (0 <= start <= memory_room and 0 <= last <= memory_room) { panic(outside) }
    if packed + (count - 1) * spacing > portion_room { panic(outside) }
    for i in 0..count {
      move(start + i * stride, packed + i * spacing, start + i * stride + lead)
    }
  })
}

// Copies blocks that are at `origin + offsets[i]` in memory. Any further offsets are prefetched.
pub simd fn copy_listed(
  direction: Direction,
  source: [u8],
  edit target: [u8],
  blocks: Blocks,
  origin: Distance,
  offsets: [Int],
) {
  require 1 <= blocks.count <= offsets.size

  Blocks { count, size, packed, spacing } = blocks
  ahead = offsets[min(lookahead, offsets.size - count)..]
  with_mover(direction, source, edit target, size, (_, portion_room, move) => {
    if packed + (count - 1) * spacing > portion_room { panic(outside) }
    for i in 0..count {
      move(origin + offsets[i], packed + i * spacing, origin + ahead[i])
    }
  })
}

// Copies blocks that are at `origin` plus each offset from the `first`.
pub simd fn copy_rising(
  direction: Direction,
  source: [u8],
  edit target: [u8],
  blocks: Blocks,
  origin: Distance,
  offsets: Gaps,
  first: Size,
) {
  Blocks { count, size, packed, spacing } = blocks
  gaps = offsets.gaps[first..first + count + mark_spacing]
  start: Size = origin + offsets.offset(first)
  far_start: Size = origin + offsets.offset(first + mark_spacing)
  with_mover(direction, source, edit target, size, (memory_room, portion_room, move) => {
    if packed + (count - 1) * spacing > portion_room { panic(outside) }
    var address: Int = start, ahead: Int = far_start
    for i in 0..count {
      if address > memory_room { panic(outside) }
      move(address, packed + i * spacing, ahead)
      address += gaps[i]
      ahead += gaps[i + mark_spacing]
    }
  })
}

// Copies `width` columns of a grid, a row at a time. The first column is `blocks`, at `memory`, and
// each of the others is `step` further on in memory, and follows the one before it in the portion.
pub simd fn copy_columns<width>(
  direction: Direction,
  source: [u8],
  edit target: [u8],
  blocks: Blocks,
  memory: Even,
  step: Distance,
) {
  Blocks { count, size, packed, spacing } = blocks
  Even { start, stride } = memory
  lead = lookahead * stride
  column_size: Size = count * spacing
  with_mover(direction, source, edit target, size, (memory_room, portion_room, move) => {
    if packed + (width - 1) * column_size + (count - 1) * spacing > portion_room { panic(outside) }
    (lowest, highest) = (-min((width - 1) * step, 0), memory_room - max((width - 1) * step, 0))
    last = start + (count - 1) * stride
    if not (lowest <= start <= highest and lowest <= last <= highest) { panic(outside) }
    for i in 0..count {
      for column in 0..width {
        address = start + i * stride + column * step
        move(address, packed + column * column_size + i * spacing, address + lead)
      }
    }
  })
}

// Copies runs of different sizes. Run i goes from `origin + offsets[i]` to `packed + starts[i]`,
// and ends where the next one starts.
pub fn gather_runs(
  source: [u8],
  origin: Distance,
  offsets: [Int],
  edit target: [u8],
  packed: Distance,
  starts: [Size],
) {
  require starts.size == offsets.size + 1

  for i, offset in offsets {
    (from, to, size) = (origin + offset, packed + starts[i], starts[i + 1] - starts[i])
    copy_any(source[from..from + size], edit target[to..to + size])
  }
}

// The opposite of `gather_runs`.
pub fn scatter_runs(
  source: [u8],
  packed: Distance,
  starts: [Size],
  edit target: [u8],
  origin: Distance,
  offsets: [Int],
) {
  require starts.size == offsets.size + 1

  for i, offset in offsets {
    (from, to, size) = (packed + starts[i], origin + offset, starts[i + 1] - starts[i])
    copy_any(source[from..from + size], edit target[to..to + size])
  }
}

// The same as those two, for the narrow numbers of a long group. Any further offsets are
// prefetched.
pub simd fn copy_uneven(
  direction: Direction,
  source: [u8],
  edit target: [u8],
  origin: Distance,
  offsets: [i32],
  packed: Distance,
  starts: [u32],
) {
  require 1 <= starts.size <= offsets.size + 1

  count = starts.size - 1
  ahead = offsets[min(lookahead, offsets.size - count)..]
  match direction {
    :pack => {
      (memory_room, portion_room) =
        (source.size - 64, min(packed + starts[count], target.size) - 64)
      for i in 0..count {
        (from, to, size) = (origin + offsets[i], packed + starts[i], Int(starts[i + 1]) - starts[i])
        prefetch(source, origin + ahead[i], 64)

        // Copying too much needs no branch on the size, and the next runs overwrite the excess.
        if size <= 64 and 0 <= from <= memory_room and 0 <= to <= portion_room {
          copy_ends<32>(source[from..from + 64], edit target[to..to + 64])
        } else {
          copy_any(source[from..from + size], edit target[to..to + size])
        }
      }
    }
    :unpack => for i in 0..count {
      (from, to, size) = (packed + starts[i], origin + offsets[i], Int(starts[i + 1]) - starts[i])
      prefetch(target, origin + ahead[i], 64)
      copy_any(source[from..from + size], edit target[to..to + size])
    }
  }
}

const outside = "a plan's blocks are inside the memory and the portion"

// Calls `run(memory_room, portion_room, move)` with the best way to copy blocks of this size. The
// rooms are the last places where a block fits. `move(address, packed, ahead)` copies one block,
// and prefetches the one at `ahead`. Each arm below becomes a loop of its own.
inline fn with_mover(
  direction: Direction,
  source: [u8],
  edit target: [u8],
  block_size: Size,
  run: fn(Int, Int, fn(Int, Int, Int)),
) {
  match direction {
    :pack => with_copier(block_size, (size, copy_block) => {
      run(source.size - size, target.size - size, (address, packed, ahead) => {
        copy_block(source[address..address + size], edit target[packed..packed + size])
        prefetch(source, ahead, size)
      })
    })
    :unpack => with_copier(block_size, (size, copy_block) => {
      run(target.size - size, source.size - size, (address, packed, ahead) => {
        copy_block(source[packed..packed + size], edit target[address..address + size])
        prefetch(target, ahead, size)
      })
    })
  }
}

inline fn with_copier(size: Size, run: fn(Size, fn([u8], edit [u8]))) {
  match size {
    1 => run(1, copy_whole)
    2 => run(2, copy_whole)
    4 => run(4, copy_whole)
    8 => run(8, copy_whole)
    16 => run(16, copy_whole)
    3 => run(3, copy_ends<2>)
    5..=7 => run(size, copy_ends<4>)
    9..=15 => run(size, copy_ends<8>)
    17..=32 => run(size, copy_ends<16>)
    33..=64 => run(size, copy_ends<32>)
    else => run(size, copy_whole)
  }
}

// A small block is seldom split between two cache lines.
inline fn prefetch(memory: [u8], address: Int, size: Size) {
  memory.prefetch(address)
  if size > 16 { memory.prefetch(address + size - 1) }
}

inline fn copy_whole(from: [u8], edit to: [u8]) { to.copy_from(from) }

// Copies a block of n to 2n bytes as its first n and its last n, which may overlap.
inline fn copy_ends<n>(from: [u8], edit to: [u8]) {
  to[..n].copy_from(from[..n])
  to[from.size - n..from.size].copy_from(from[from.size - n..])
}

// Copies a block whose size can't be predicted, so the common sizes share as few branches as they
// can.
inline fn copy_any(from: [u8], edit to: [u8]) {
  size = from.size
  match size {
    8..=16 => copy_ends<8>(from, edit to)
    17..=64 => {
      // With the two ends, these cover every byte. In a smaller block they overlap more.
      (second, third) = (min(16, size - 16), max(size - 32, 0))
      copy_ends<16>(from, edit to)
      to[second..second + 16].copy_from(from[second..second + 16])
      to[third..third + 16].copy_from(from[third..third + 16])
    }
    else => copy_whole(from, edit to)
  }
}
