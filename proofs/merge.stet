// Lemmas about the steps by which a portion is combined.
part of merge

// Combining the elements that come next, and changing no other byte, is a step.
proof fn Merge.next_part(self, earlier: [u8], memory: [u8], from: Int, to: Int) {
  require @is_valid(),
    @has_reached(earlier, from),
    0 <= from <= to <= @portion.size,
    @is_boundary(to)

  spec places = @aim.addresses[from..to]

  require gathered(memory, places) == all_combined(
    @operation,
    @types,
    @position + from,
    gathered(earlier, places),
    @portion[from..to],
  )
  require memory.size == earlier.size,
    every at in 0..memory.size { memory[at] == earlier[at] or places.has(at) }

  claim @has_reached(memory, to)

  spec held = gathered(@aim.before, @aim.addresses)
  part_combined(@operation, @types, @position, held, @portion, from, to)
}

// The same for elements of one type, in a memory that has just the portion's bytes.
proof fn Merge.next_streak(
  self,
  earlier: [u8],
  memory: [u8],
  element: Element,
  from: Int,
  to: Int,
) {
  require @is_valid(), @aim.addresses == steps(@portion.size, 1), @has_reached(earlier, from)
  require memory.size == @portion.size, earlier.size == memory.size, 0 <= from < to <= memory.size
  require is_streak(@types.types(), @types.phases(), element, @position + from, @position + to)
  require memory[from..to]
    == aim.each_combined(@operation, element, earlier[from..to], @portion[from..to])
  require every at in 0..memory.size { from <= at < to or memory[at] == earlier[at] }
  claim @has_reached(memory, to)

  @types.has_elements()
  elements.streak_ends(@types.types(), @types.phases(), element, @position + from, @position + to)
  spec held = gathered(@aim.before, @aim.addresses)
  streak_combined(@operation, @types, @position, held, @portion, element, from, to)
  prove earlier[from..to] == held[from..to]
}

// What comes before `packed` has been combined, and so have the first `width` bytes of each of the
// `count` items from there. Nothing else has.
spec fn Merge.has_columns(
  self,
  memory: [u8],
  packed: Int,
  count: Int,
  size: Int,
  width: Int,
) -> Bool {
  size >= 1
    and @is_boundary(packed + width)
    and @aim.spares_others(memory)
    and every i, address in @aim.addresses {
      memory.get(address)
        == if i < packed or (i < packed + count * size and (i - packed) % size < width) {
          @aim.wanted.get(i)
        } else {
          @aim.before.get(address)
        }
    }
}

// A run of an item is in its place in each item of a batch.
proof fn Merge.field_places(self, batch: Batch, spot: Spot, blocks: Blocks, at: Int, offset: Int) {
  require @has_items(batch, spot, blocks.count),
    is_run(batch.item.addresses(), at, offset, blocks.size)
  require blocks.spacing == batch.item.size,
    blocks.packed == spot.packed + batch.first * blocks.spacing + at
  claim every n in 0..blocks.count {
    @aim.has_run(
      blocks.packed + n * blocks.spacing,
      spot.memory + offset + batch.places.offsets()[batch.first + n],
      blocks.size,
    )
  }

  claim blocks.packed - at >= 0
    and blocks.packed - at + blocks.count * blocks.spacing <= @aim.addresses.size
}

// The blocks are the next field of some items, which begins `at` bytes into each, and the aim is
// this merge's, from a memory that has the fields before it.
spec fn Merge.is_next_field(self, step: Aim, element: Element, blocks: Blocks, at: Int) -> Bool {
  packed = blocks.packed - at
  start = @position + blocks.packed
  @is_valid()
    and step.addresses == @aim.addresses
    and step.wanted == @aim.wanted
    and blocks.count >= 1
    and 0 <= at < at + blocks.size <= blocks.spacing
    and 0 <= packed <= @portion.size - blocks.count * blocks.spacing
    and @are_alike(packed, blocks.count, blocks.spacing)
    and @has_columns(step.before, packed, blocks.count, blocks.spacing, at)
    and is_streak(@types.types(), @types.phases(), element, start, start + blocks.size)
}

proof fn Merge.field_wanted(self, step: Aim, element: Element, blocks: Blocks, at: Int) {
  require @is_next_field(step, element, blocks, at)
  claim step.wants_blocks(@operation, element, @portion, blocks)

  prove every n in 0..blocks.count {
    step.wants(@operation, element, @portion, blocks.packed + n * blocks.spacing, blocks.size)
  } by {
    @block_wanted(step, element, blocks, at, n)
  }
}

proof fn Merge.block_wanted(self, step: Aim, element: Element, blocks: Blocks, at: Int, n: Int) {
  require @is_next_field(step, element, blocks, at), 0 <= n < blocks.count

  spec from = blocks.packed + n * blocks.spacing
  claim step.wants(@operation, element, @portion, from, blocks.size)

  spec (packed, to) = (blocks.packed - at, from + blocks.size)
  spec held = gathered(@aim.before, @aim.addresses)
  prove gathered(step.before, step.addresses[from..to]) == held[from..to]
}

proof fn Merge.next_column(
  self,
  step: Aim,
  memory: [u8],
  element: Element,
  blocks: Blocks,
  at: Int,
) {
  require @is_next_field(step, element, blocks, at), step.has_done(memory, blocks, blocks.count)
  claim @has_columns(memory, blocks.packed - at, blocks.count, blocks.spacing, at + blocks.size)

  spec (packed, start) = (blocks.packed - at, @position + blocks.packed)
  @types.has_elements()
  elements.streak_ends(@types.types(), @types.phases(), element, start, start + blocks.size)
}

proof fn Merge.all_columns(self, memory: [u8], packed: Int, count: Int, size: Int) {
  require @has_columns(memory, packed, count, size, size),
    @are_alike(packed, count, size),
    count >= 1
  claim @has_reached(memory, packed + count * size)

  @types.has_elements()
  elements.cycles_end(@types.types(), @types.phases(), @position + packed, count, size)
}

// Some of a repeat's items, taken `pieces` at a time.
proof fn regrouped(total: Int, first: Int, count: Int, pieces: Int, stride: Int, piece: [Int]) {
  require first >= 0, count >= 1, pieces >= 1, first + count * pieces <= total

  spec whole = spread(steps(total, stride), piece)
  spec part = spread(steps(count, pieces * stride), spread(steps(pieces, stride), piece))
  claim part.size == count * pieces * piece.size and first * piece.size + part.size <= whole.size
  claim whole[first * piece.size..first * piece.size + part.size]
    == addresses.shifted(part, first * stride)

  addresses.spread_twice(steps(count, pieces * stride), steps(pieces, stride), piece)
  addresses.steps_of_steps(count, pieces, stride)
  addresses.repeat_join(first, count * pieces, stride, piece)
  addresses.repeat_join(first + count * pieces, total - first - count * pieces, stride, piece)
  addresses.spread_item(steps(count * pieces, stride), piece, 0)
  if first > 0 { addresses.spread_item(steps(first, stride), piece, 0) }
}
