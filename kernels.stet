// The inner loops, which copy many small blocks.
//
// A call to copy a few bytes costs far more than the copy. So each block is moved as a few pieces
// of a fixed size, which become single instructions, and a loop over equal blocks chooses them
// once. Most of those loops are in blocks.stet.
import ./blocks { Blocks, Distance, Even, Listed, Rising, Room, lookahead, outside, prefetch }
import ./gaps { Gaps }
import ./goal { Goal }

// Copies blocks that are evenly spaced in memory.
pub simd fn copy_even(goal: Goal, source: [u8], edit target: [u8], blocks: Blocks, memory: Even) {
  proved require goal.is_for(source, target)
  proved require every i in 0..blocks.count {
    blocks.is_at(goal, i, memory.start + i * memory.stride)
  }

  claim goal.keeps(old target, target) and blocks.are_done(goal, target, blocks.count)

  with_mover(goal, blocks.size, mover => {
    memory.each_block(blocks, mover.room(source, target), (i, address, ahead) => {
      invariant goal.keeps(old target, target) and blocks.are_done(goal, target, i)

      mover.move(source, edit target, address, blocks.packed + i * blocks.spacing, ahead)
    })
  })
}

// Copies blocks that are at `origin + offsets[i]` in memory. Any further offsets are prefetched.
pub simd fn copy_listed(
  goal: Goal,
  source: [u8],
  edit target: [u8],
  blocks: Blocks,
  origin: Distance,
  offsets: [Int],
) {
  require 1 <= blocks.count <= offsets.size
  proved require goal.is_for(source, target)
  proved require every i in 0..blocks.count { blocks.is_at(goal, i, origin + offsets[i]) }
  claim goal.keeps(old target, target) and blocks.are_done(goal, target, blocks.count)

  places = Listed(origin, offsets, blocks.count)
  with_mover(goal, blocks.size, mover => {
    places.each_block(blocks, mover.room(source, target), (i, address, ahead) => {
      invariant goal.keeps(old target, target) and blocks.are_done(goal, target, i)

      mover.move(source, edit target, address, blocks.packed + i * blocks.spacing, ahead)
    })
  })
}

// Copies blocks that are at `origin` plus each offset from the `first`.
pub simd fn copy_rising(
  goal: Goal,
  source: [u8],
  edit target: [u8],
  blocks: Blocks,
  origin: Distance,
  offsets: Gaps,
  first: Size,
) {
  proved require goal.is_for(source, target), first + blocks.count <= offsets.count
  proved require every i in 0..blocks.count {
    blocks.is_at(goal, i, origin + offsets.offsets()[first + i])
  }

  claim goal.keeps(old target, target) and blocks.are_done(goal, target, blocks.count)

  places = Rising(origin, offsets, first, blocks.count)
  with_mover(goal, blocks.size, mover => {
    places.each_block(blocks, mover.room(source, target), (i, address, ahead) => {
      invariant goal.keeps(old target, target) and blocks.are_done(goal, target, i)
      invariant if i < blocks.count { address == origin + offsets.offsets()[first + i] }

      mover.move(source, edit target, address, blocks.packed + i * blocks.spacing, ahead)
    })
  })
}

// Copies `width` columns of a grid, a row at a time. The first column is `blocks`, at `memory`, and
// each of the others is `step` further on in memory, and follows the one before it in the portion.
pub simd fn copy_columns<width>(
  goal: Goal,
  source: [u8],
  edit target: [u8],
  blocks: Blocks,
  memory: Even,
  step: Distance,
) {
  proved require goal.is_for(source, target), blocks.spacing == blocks.size
  proved require every column in 0..width {
    every i in 0..blocks.count {
      blocks.is_at(
        goal,
        column * blocks.count + i,
        memory.start + i * memory.stride + column * step,
      )
    }
  }

  claim goal.gains(
    old target,
    target,
    blocks.packed,
    blocks.packed + width * blocks.count * blocks.size,
  )

  Blocks { count, size, packed, spacing } = blocks
  Even { start, stride } = memory
  lead = lookahead * stride
  column_size: Size = count * spacing
  with_mover(goal, size, mover => {
    room = mover.room(source, target)
    if packed + (width - 1) * column_size + (count - 1) * spacing > room.portion { panic(outside) }
    (lowest, highest) = (-min((width - 1) * step, 0), room.memory - max((width - 1) * step, 0))
    last = start + (count - 1) * stride
    if not (lowest <= start <= highest and lowest <= last <= highest) { panic(outside) }
    for i in 0..count {
      invariant goal.keeps(old target, target)
      invariant every c in 0..width {
        goal.is_done(target, packed + c * column_size, packed + c * column_size + i * spacing)
      }

      for column in 0..width {
        invariant goal.keeps(old target, target)
        invariant every c in 0..width {
          goal.is_done(
            target,
            packed + c * column_size,
            packed + c * column_size + i * spacing + if c < column { size } else { 0 },
          )
        }

        prove blocks.is_at(goal, column * count + i, start + i * stride + column * step)
        address = start + i * stride + column * step
        mover.move(
          source,
          edit target,
          address,
          packed + column * column_size + i * spacing,
          address + lead,
        )
      }
    }
  })
}

// Run i is at `origin + offsets[i]` in memory and `packed + starts[i]` in the portion, where it
// ends as the next one starts.
pub spec fn has_runs(goal: Goal, origin: Int, offsets: [Int], packed: Int, starts: [Int]) -> Bool {
  starts.size <= offsets.size + 1 and every i in 0..starts.size - 1 {
    goal.has_run(packed + starts[i], origin + offsets[i], starts[i + 1] - starts[i])
  }
}

// Copies runs of different sizes.
pub fn copy_runs(
  goal: Goal,
  source: [u8],
  edit target: [u8],
  origin: Distance,
  offsets: [Int],
  packed: Distance,
  starts: [Size],
) {
  require starts.size == offsets.size + 1
  proved require goal.is_for(source, target), has_runs(goal, origin, offsets, packed, starts)
  claim goal.gains(old target, target, packed + starts[0], packed + starts[offsets.size])

  match goal.direction {
    :pack => for i, offset in offsets {
      (from, to, size) = (origin + offset, packed + starts[i], starts[i + 1] - starts[i])
      copy_any(source[from..from + size], edit target[to..to + size])
    }
    :unpack => for i, offset in offsets {
      spec before = target
      (from, to, size) = (packed + starts[i], origin + offset, starts[i + 1] - starts[i])
      copy_any(source[from..from + size], edit target[to..to + size])
      proof goal.copied(source, before, target, from, to, size)
    }
  }
}

// The same, for the narrow numbers of a long group. Any further offsets are prefetched.
pub simd fn copy_uneven(
  goal: Goal,
  source: [u8],
  edit target: [u8],
  origin: Distance,
  offsets: [i32],
  packed: Distance,
  starts: [u32],
) {
  require 1 <= starts.size <= offsets.size + 1
  proved require goal.is_for(source, target), has_runs(goal, origin, offsets, packed, starts)
  claim goal.gains(old target, target, packed + starts[0], packed + starts[starts.size - 1])

  count = starts.size - 1
  ahead = offsets[min(lookahead, offsets.size - count)..]
  match goal.direction {
    :pack => {
      (memory_room, portion_room) =
        (source.size - 64, min(packed + starts[count], target.size) - 64)
      for i in 0..count {
        invariant goal.is_done(target, packed + starts[0], packed + starts[i])

        // Any excess stays among these runs' own bytes.
        invariant every at in 0..target.size {
          packed + starts[0] <= at < packed + starts[count] or target[at] == (old target)[at]
        }

        (from, to, size) = (origin + offsets[i], packed + starts[i], Int(starts[i + 1]) - starts[i])
        prefetch(source, origin + ahead[i], 64)

        // Copying too much needs no branch on the size, and the next runs overwrite the excess.
        if size <= 64 and 0 <= from <= memory_room and 0 <= to <= portion_room {
          copy_ends<32>(source[from..from + 64], edit target[to..to + 64])
        } else {
          copy_any(source[from..from + size], edit target[to..to + size])
        }
      }
    }
    :unpack => for i in 0..count {
      spec before = target
      (from, to, size) = (packed + starts[i], origin + offsets[i], Int(starts[i + 1]) - starts[i])
      prefetch(target, origin + ahead[i], 64)
      copy_any(source[from..from + size], edit target[to..to + size])
      proof goal.copied(source, before, target, from, to, size)
    }
  }
}

// How to copy blocks of one size: as their two ends, of this many bytes each, or whole if that's 0.
type Mover { goal: Goal, size: Size, ends: Size }
  claim @ends == 0 or (@ends is 2 | 4 | 8 | 16 | 32 and @ends <= @size <= 2 * @ends)

// Calls `run` with the best mover for blocks of this size. Each arm below becomes a loop of its
// own, in which the direction and the way to copy are constants.
inline fn with_mover(goal: Goal, size: Size, run: fn(Mover)) {
  match goal.direction {
    :pack => with_size(Goal { ..goal, direction: :pack }, size, run)
    :unpack => with_size(Goal { ..goal, direction: :unpack }, size, run)
  }
}

inline fn with_size(goal: Goal, size: Size, run: fn(Mover)) {
  match size {
    1 => run(Mover { goal, size: 1, ends: 0 })
    2 => run(Mover { goal, size: 2, ends: 0 })
    4 => run(Mover { goal, size: 4, ends: 0 })
    8 => run(Mover { goal, size: 8, ends: 0 })
    16 => run(Mover { goal, size: 16, ends: 0 })
    3 => run(Mover { goal, size: 3, ends: 2 })
    5..=7 => run(Mover { goal, size, ends: 4 })
    9..=15 => run(Mover { goal, size, ends: 8 })
    17..=32 => run(Mover { goal, size, ends: 16 })
    33..=64 => run(Mover { goal, size, ends: 32 })
    else => run(Mover { goal, size, ends: 0 })
  }
}

inline fn Mover.room(self, source: [u8], target: [u8]) -> Room {
  match @goal.direction {
    :pack => Room(source, target, @size)
    :unpack => Room(target, source, @size)
  }
}

// Copies one block, and prefetches the one at `ahead`.
inline fn Mover.move(self, source: [u8], edit target: [u8], address: Int, packed: Int, ahead: Int) {
  proved require @goal.is_for(source, target), @goal.has_run(packed, address, @size)
  claim @goal.gains(old target, target, packed, packed + @size)

  match @goal.direction {
    :pack => {
      @copy_block(source[address..address + @size], edit target[packed..packed + @size])
      prefetch(source, ahead, @size)
    }
    :unpack => {
      @copy_block(source[packed..packed + @size], edit target[address..address + @size])
      prefetch(target, ahead, @size)
    }
  }

  proof @goal.copied(source, old target, target, packed, address, @size)
}

inline fn Mover.copy_block(self, from: [u8], edit to: [u8]) {
  proved require from.size == @size, to.size == @size
  claim to == from

  match @ends {
    2 => copy_ends<2>(from, edit to)
    4 => copy_ends<4>(from, edit to)
    8 => copy_ends<8>(from, edit to)
    16 => copy_ends<16>(from, edit to)
    32 => copy_ends<32>(from, edit to)
    else => to.copy_from(from)
  }
}

// Copies a block of n to 2n bytes as its first n and its last n, which may overlap.
inline fn copy_ends<n>(from: [u8], edit to: [u8]) {
  claim if to.size == from.size and from.size <= 2 * n { to == from }

  to[..n].copy_from(from[..n])
  to[from.size - n..from.size].copy_from(from[from.size - n..])
}

// Copies a block whose size can't be predicted, so the common sizes share as few branches as they
// can.
inline fn copy_any(from: [u8], edit to: [u8]) {
  proved require to.size == from.size
  claim to == from

  size = from.size
  match size {
    8..=16 => copy_ends<8>(from, edit to)
    17..=64 => {
      // With the two ends, these cover every byte. In a smaller block they overlap more.
      (second, third) = (min(16, size - 16), max(size - 32, 0))
      copy_ends<16>(from, edit to)
      to[second..second + 16].copy_from(from[second..second + 16])
      to[third..third + 16].copy_from(from[third..third + 16])
    }
    else => to.copy_from(from)
  }
}
