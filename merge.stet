// Combines any range of whole elements of a message with the memory, where they lie.
//
// A shape has no types, and a signature has no addresses, so this walks the shape and asks the
// signature about each part. The inner loops get *fields*, which are within one run and one type.
// way.stet chooses among those loops.
import ./addresses { spread, steps }
import ./aim { Aim, all_combined, gathered, part_combined, streak_combined }
import ./blocks { Blocks }
import ./combine { Operation, combine_blocks, combine_run, combine_short }
import ./elements { is_boundary, is_periodic, is_streak }
import ./goal { Goal, written, written_once }
import ./layout { Element }
import ./shape { Group, Shape }
import ./signature { Cycles, Signature, element_start, streak_at, streaks_from }
import ./transfer { Batch, Places, Spot, copy_range }
import ./way { Records, batch_limit, best_way, outlook, short_run, stage_size }

part proofs/merge

// A portion that begins at this position of a message with these types.
pub data Merge {
  operation: Operation,
  types: read Signature,
  position: Size,
  portion: [u8],
  aim: Aim,
}

// The aim is to combine each of the portion's elements with what the memory began with.
pub spec fn Merge.is_valid(self) -> Bool {
  @aim.is_for(@portion)
    and @position + @portion.size <= @types.size
    and @aim.wanted == all_combined(
      @operation,
      @types,
      @position,
      gathered(@aim.before, @aim.addresses),
      @portion,
    )
}

// An element begins at this byte of the portion.
pub spec fn Merge.is_boundary(self, at: Int) -> Bool {
  is_boundary(@types.phases(), @position + at)
}

// Just the elements in the first `size` bytes of the portion have been combined.
pub spec fn Merge.has_reached(self, memory: [u8], size: Int) -> Bool {
  @aim.has_reached(memory, size) and @is_boundary(size)
}

// The next bytes to combine are bytes from..to of a shape with these addresses, at this spot.
pub spec fn Merge.is_next(
  self,
  memory: [u8],
  addresses: [Int],
  spot: Spot,
  from: Int,
  to: Int,
) -> Bool {
  from < to
    and @is_valid()
    and @aim.has_part(spot.packed, spot.memory, addresses, from, to)
    and @has_reached(memory, spot.packed + from)
}

// Combines bytes from..to of the shape. It visits only the nodes that have some of those bytes.
pub fn Merge.range(self, edit memory: [u8], shape: Shape, spot: Spot, from: Int, to: Int) {
  proved require @is_next(memory, shape.addresses(), spot, from, to)
  claim @has_reached(memory, spot.packed + to)

  // allow(may-not-terminate): each call comes back with a child of the shape, and shapes are shallow.
  match shape.form {
    :run => @in_place(edit memory, spot.moved(from, from), to - from)
    :repeat(count, stride, item) =>
      @items(edit memory, shape, item, :even(count, stride), spot, from, to)
    :list(offsets, item) => @items(edit memory, shape, item, :listed(offsets), spot, from, to)
    :rising(gaps, item) => @items(edit memory, shape, item, :rising(gaps), spot, from, to)
    :group(group) => @group(edit memory, group, spot, from, to)
    :runs(_) | :weave(_) => @staged(edit memory, shape, spot, from, to)
  }
}

fn Merge.in_place(self, edit memory: [u8], spot: Spot, size: Size) {
  proved require @is_valid(),
    @aim.has_run(spot.packed, spot.memory, size),
    @has_reached(memory, spot.packed)
  claim @has_reached(memory, spot.packed + size)

  @run(edit memory[spot.memory..spot.memory + size], spot.packed)
  proof @next_part(old memory, memory, spot.packed, spot.packed + size)
}

fn Merge.group(self, edit memory: [u8], group: Group, spot: Spot, from: Int, to: Int) {
  proved require group.is_indexed(), @is_next(memory, group.addresses(), spot, from, to)
  claim @has_reached(memory, spot.packed + to)

  proof addresses.laid_out_parts(group.offsets, group.pieces(), group.starts)
  var i = group.starts.partition_point(start => start <= from) - 1, at = from
  while at < to {
    invariant if at < to {
      0 <= i < group.shapes.size and group.starts[i] <= at < group.starts[i + 1]
    }

    (start, end) = (group.starts[i], min(group.starts[i + 1], to))
    part_spot = spot.moved(group.offsets[i], start)
    @range(edit memory, group.shapes[i], part_spot, at - start, end - start)
    (i, at) = (i + 1, end)
  }
}

// Combines bytes from..to of a repeat or a list.
fn Merge.items(
  self,
  edit memory: [u8],
  shape: Shape,
  item: Shape,
  places: Places,
  spot: Spot,
  from: Int,
  to: Int,
) {
  proved require shape.addresses() == spread(places.offsets(), item.addresses())
  proved require @is_next(memory, shape.addresses(), spot, from, to)
  claim @has_reached(memory, spot.packed + to)

  spec (offsets, piece) = (places.offsets(), item.addresses())
  proof addresses.spread_item(offsets, piece, 0)
  var at = from
  while at < to {
    invariant from <= at <= to and @has_reached(memory, spot.packed + at)

    (first, skipped) = (at / item.size, at % item.size)
    prove 0 <= first < offsets.size and at == first * item.size + skipped
    (start, end) = (@position + spot.packed + at, @position + spot.packed + to)
    match best_way(@types, item, places, skipped > 0, start, end) {
      :batch(count) => {
        prove (first + count) * item.size <= to and first + count <= offsets.size
        prove every i in first..first + count {
          @aim.has_part(spot.packed + i * item.size, spot.memory + offsets[i], piece, 0, item.size)
        } by {
          addresses.spread_item(offsets, piece, i)
        }

        at += @batch(edit memory, Batch { item, places, first, end: first + count }, spot)
      }
      :regroup(Records { count, pieces, stride }) => {
        records = Shape.repeat(count, pieces * stride, Shape.repeat(pieces, stride, copy item))
        proof regrouped(offsets.size, first, count, pieces, stride, piece)
        @range(edit memory, records, spot.moved(first * stride, at), 0, records.size)
        at += records.size
      }
      :stage => at += @stage_some(edit memory, shape, spot, at, to)
      :item => {
        proof addresses.spread_item(offsets, piece, first)
        size = min(item.size - skipped, to - at)
        item_spot = spot.moved(places.offset(first), at - skipped)
        @range(edit memory, item, item_spot, skipped, skipped + size)
        at += size
      }
    }
  }
}

// The portion has `count` pieces of this size from `packed`, which all have the same types.
spec fn Merge.are_alike(self, packed: Int, count: Int, size: Int) -> Bool {
  is_periodic(
    @types.types(),
    @types.phases(),
    @position + packed,
    @position + packed + count * size,
    size,
  )
}

// Combines some bytes that are side by side with the portion's, from `packed`.
fn Merge.run(self, edit held: [u8], packed: Size) {
  proved require @position + @portion.size <= @types.size, @is_boundary(packed)
  claim packed + held.size <= @portion.size and @is_boundary(packed + held.size)
  claim held == all_combined(
    @operation,
    @types,
    @position + packed,
    old held,
    @portion[packed..packed + held.size],
  )

  (position, portion) = (@position + packed, @portion[packed..packed + held.size])

  // To the claims, `held` is a memory of its own, which has just these bytes.
  own_aim = Aim {
    addresses: proof_only(steps(held.size, 1)),
    before: proof_only(held),
    wanted: proof_only(all_combined(@operation, @types, position, held, portion)),
  }

  own = Merge { ..self, position, portion, aim: own_aim }
  prove gathered(held, steps(held.size, 1)) == held and own.is_valid()
  var at = 0
  while at < held.size {
    match outlook(@types, position + at, position + held.size) {
      :uniform(_, size) if size < min(short_run, held.size - at) => at = own.streaks(edit held, at)
      :uniform(element, size) => {
        spec earlier = held
        combine_run(@operation, element, edit held[at..at + size], portion[at..at + size])
        proof own.next_streak(earlier, held, element, at, at + size)
        at += size
      }
      :cycles(Cycles { count, size, .. }) => {
        item = Shape.run(size)
        batch = Batch { item, places: :even(count, size), first: 0, end: count }
        at += own.batch(edit held, batch, Spot { memory: at, packed: at })
      }
    }
  }
}

// Combines streak after streak with no search for each, and returns how far it got. `held` has
// just the portion's bytes.
fn Merge.streaks(self, edit held: [u8], from: Size) -> Size {
  proved require @is_valid(), @aim.addresses == steps(held.size, 1), @has_reached(held, from)
  proved require from < held.size
  claim result <= held.size and @has_reached(held, result)

  streaks = streaks_from(@types, @position + from)
  var at = from, i = 0
  while at < held.size and streaks.get(i) is some(streak) {
    invariant 0 <= at <= held.size and i >= 0 and @has_reached(held, at)
    invariant if at < held.size { streaks.is_at(i, @position + at) }

    spec earlier = held
    end = min(streak.to - @position, held.size)
    combine_short(@operation, streak.element, edit held[at..end], @portion[at..end])
    proof @next_streak(earlier, held, streak.element, at, end)
    (at, i) = (end, i + 1)
  }

  at
}

// The portion has the first `count` items of the batch, whose repeat or list is at this spot.
spec fn Merge.has_items(self, batch: Batch, spot: Spot, count: Int) -> Bool {
  0 <= batch.first
    and 1 <= count <= batch.places.offsets().size - batch.first
    and every i in batch.first..batch.first + count {
      @aim.has_part(
        spot.packed + i * batch.item.size,
        spot.memory + batch.places.offsets()[i],
        batch.item.addresses(),
        0,
        batch.item.size,
      )
    }
}

// Combines the first few items of a batch, which all have the same types, and returns their size.
// It goes a field at a time, so that each is one tight loop, and the items stay in the cache
// meanwhile.
fn Merge.batch(self, edit memory: [u8], batch: Batch, spot: Spot) -> Size {
  spec from = spot.packed + batch.first * batch.item.size
  proved require @is_valid(),
    @has_reached(memory, from),
    @has_items(batch, spot, batch.end - batch.first)
  proved require @are_alike(from, batch.end - batch.first, batch.item.size)
  claim result <= (batch.end - batch.first) * batch.item.size
    and @has_reached(memory, from + result)

  Batch { item, places, first, end } = batch
  packed = spot.packed + first * item.size
  is_one_field = @field_at(item, packed, 0).size == item.size
  count = if is_one_field { end - first } else { min(end - first, batch_limit(batch)) }
  var at = 0
  while at < item.size {
    // The first `at` bytes of each item have been combined, and the rest are as they began.
    invariant 0 <= at <= item.size and @has_columns(memory, packed, count, item.size, at)

    field = @field_at(item, packed, at)
    blocks = Blocks { count, size: field.size, packed: packed + at, spacing: item.size }
    step = Aim { ..@aim, before: proof_only(memory) }
    proof @field_places(batch, spot, blocks, at, field.offset)
    proof @field_wanted(step, field.element, blocks, at)
    combine_blocks(
      step,
      @operation,
      field.element,
      @portion,
      edit memory,
      blocks,
      spot.memory + field.offset,
      places,
      first,
    )
    proof @next_column(step, memory, field.element, blocks, at)
    at += field.size
  }

  proof @all_columns(memory, packed, count, item.size)
  count * item.size
}

data Field { element: Element, offset: Int, size: Size }

// Returns the field that begins at this byte of an item, which is at `packed` in the portion.
fn Merge.field_at(self, item: Shape, packed: Int, at: Size) -> Field {
  spec from = @position + packed + at
  proved require at < item.size, @is_boundary(packed + at)
  claim is_run(item.addresses(), at, result.offset, result.size)
  claim is_streak(@types.types(), @types.phases(), result.element, from, from + result.size)

  start = @position + packed + at
  (offset, run_size) = run_at(item, at)
  streak = streak_at(@types, start)
  size = min(run_size, streak.to - start)
  if size % streak.element.size != 0 { panic("simplifying never splits an element") }
  Field { element: streak.element, offset, size }
}

spec fn is_run(addresses: [Int], at: Int, offset: Int, size: Int) -> Bool {
  0 <= at < at + size <= addresses.size
    and every i in at..at + size { addresses[i] == offset + i - at }
}

// Returns the offset of one of the shape's bytes, and how many are side by side from there.
fn run_at(shape: Shape, at: Size) -> (Int, Size) {
  proved require at < shape.size
  claim is_run(shape.addresses(), at, result.0, result.1)

  match shape.form {
    :run => (at, shape.size - at)
    :repeat(count, stride, item) => {
      proof addresses.spread_item(steps(count, stride), item.addresses(), 0)
      proof addresses.spread_item(steps(count, stride), item.addresses(), at / item.size)
      moved(run_at(item, at % item.size), at / item.size * stride)
    }
    :list(offsets, item) => {
      proof addresses.spread_item(offsets, item.addresses(), 0)
      proof addresses.spread_item(offsets, item.addresses(), at / item.size)
      moved(run_at(item, at % item.size), offsets[at / item.size])
    }
    :group(group) => {
      i = group.starts.partition_point(start => start <= at) - 1
      proof addresses.laid_out_parts(group.offsets, group.pieces(), group.starts)
      moved(run_at(group.shapes[i], at - group.starts[i]), group.offsets[i])
    }
    :rising(_, _) | :runs(_) | :weave(_) => panic("only a draft has these forms")
  }
}

fn moved(run: (Int, Size), offset: Int) -> (Int, Size) { (run.0 + offset, run.1) }

// Combines many small runs, a few elements at a time.
fn Merge.staged(self, edit memory: [u8], shape: Shape, spot: Spot, from: Int, to: Int) {
  proved require @is_next(memory, shape.addresses(), spot, from, to)
  claim @has_reached(memory, spot.packed + to)

  var at = from
  while at < to { at += @stage_some(edit memory, shape, spot, at, to) }
}

// Combines as many of those bytes as fit the stage, and returns their number.
fn Merge.stage_some(self, edit memory: [u8], shape: Shape, spot: Spot, from: Int, to: Int) -> Size {
  proved require @is_next(memory, shape.addresses(), spot, from, to)
  claim result <= to - from and @has_reached(memory, spot.packed + from + result)

  start = @position + spot.packed + from
  size = if to - from <= stage_size {
    to - from
  } else {
    element_start(@types, start + stage_size) - start
  }

  var stage = [u8(0); stage_size]
  @by_stage(edit memory, shape, spot, from, edit stage[..size])
  size
}

// Packs what the memory holds from this byte of the shape, combines that, and unpacks the result.
fn Merge.by_stage(self, edit memory: [u8], shape: Shape, spot: Spot, from: Int, edit stage: [u8]) {
  require stage.size >= 1
  proved require @is_next(memory, shape.addresses(), spot, from, from + stage.size)
  claim @has_reached(memory, spot.packed + from + stage.size)

  (packed, to, place) =
    (spot.packed + from, from + stage.size, Spot { memory: spot.memory, packed: -from })
  spec places = @aim.addresses[packed..packed + stage.size]
  packing = Goal {
    direction: :pack,
    addresses: proof_only(places),
    wanted: proof_only(gathered(memory, places)),
  }

  copy_range(packing, memory, edit stage, shape, place, from, to)
  prove stage == gathered(memory, places)
  @run(edit stage, packed)

  proof written_once(memory, places, stage)
  unpacking = Goal {
    direction: :unpack,
    addresses: proof_only(places),
    wanted: proof_only(written(memory, places, stage)),
  }

  copy_range(unpacking, stage, edit memory, shape, place, from, to)
  proof @next_part(old memory, memory, packed, packed + stage.size)
}
