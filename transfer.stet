// Copies any range of a shape's bytes between memory and a packed portion.
import ./addresses { shifted, spread, steps }
import ./blocks { Blocks, Even }
import ./gaps { Gaps, mark_spacing }
import ./goal { Goal }
import ./kernels
import ./runs { Runs }
import ./shape { Group, Shape }
import ./weave { Weave, strand_starts, woven_rounds }

// Where a shape's first byte is, in memory and in the portion. If the portion starts partway
// through the shape, `packed` is negative.
pub data Spot { memory: Int, packed: Int }

pub fn Spot.moved(self, memory: Int, packed: Int) -> Spot {
  Spot { memory: @memory + memory, packed: @packed + packed }
}

// The goal has bytes from..to of a shape with these addresses, at this spot.
pub spec fn Spot.has(self, goal: Goal, addresses: [Int], from: Int, to: Int) -> Bool {
  goal.has_part(@packed, @memory, addresses, from, to)
}

// The offsets of the copies in a repeat or a list.
pub type Places = even(Size, Int) | listed([Int]) | rising(read Gaps)

pub spec fn Places.offsets(self) -> [Int] {
  match self {
    :even(count, stride) => steps(count, stride)
    :listed(offsets) => offsets
    :rising(gaps) => gaps.offsets()
  }
}

pub fn Places.offset(self, i: Int) -> Int {
  claim if 0 <= i < @offsets().size { result == @offsets()[i] }

  match self {
    :even(_, stride) => i * stride
    :listed(offsets) => offsets[i]
    :rising(gaps) => gaps.offset(i)
  }
}

// Copies bytes from..to of the shape. It visits only the nodes that have some of those bytes.
pub fn copy_range(
  goal: Goal,
  source: [u8],
  edit target: [u8],
  shape: Shape,
  spot: Spot,
  from: Int,
  to: Int,
) {
  require 0 <= from < to <= shape.size
  proved require goal.is_for(source, target), spot.has(goal, shape.addresses(), from, to)
  claim goal.gains(old target, target, spot.packed + from, spot.packed + to)

  // allow(may-not-terminate): each call comes back with a child of the shape, and shapes are shallow.
  match shape.form {
    :run => copy_run(goal, source, edit target, spot.moved(from, from), to - from)
    :repeat(count, stride, item) =>
      copy_items(goal, source, edit target, item, :even(count, stride), spot, from, to)
    :list(offsets, item) =>
      copy_items(goal, source, edit target, item, :listed(offsets), spot, from, to)
    :rising(gaps, item) =>
      copy_items(goal, source, edit target, item, :rising(gaps), spot, from, to)
    :group(group) => copy_group(goal, source, edit target, group, spot, from, to)
    :runs(runs) => copy_uneven(goal, source, edit target, runs, spot, from, to)
    :weave(weave) => copy_weave(goal, source, edit target, weave, spot, from, to)
  }
}

// Copies bytes from..to of a weave: the end of one round, some whole rounds, and the start of
// another. The whole ones go in tiles.
fn copy_weave(
  goal: Goal,
  source: [u8],
  edit target: [u8],
  weave: Weave,
  spot: Spot,
  from: Int,
  to: Int,
) {
  proved require goal.is_for(source, target), spot.has(goal, weave.addresses(), from, to)
  claim goal.gains(old target, target, spot.packed + from, spot.packed + to)

  round_size = weave.round_size()
  tile_size = max(tile_bytes / (2 * round_size), 1)
  proof woven_rounds(weave.strands, weave.rounds)
  var at = from
  while at < to {
    invariant from <= at <= to
      and goal.gains(old target, target, spot.packed + from, spot.packed + at)

    (round, skipped) = (at / round_size, at % round_size)
    count = if skipped > 0 { 0 } else { min((to - at) / round_size, tile_size) }
    end = min((round + max(count, 1)) * round_size, to)
    if count > 0 {
      copy_rounds(goal, source, edit target, weave, spot, round, count, round_size)
    } else {
      copy_in_round(goal, source, edit target, weave, spot, round, at - skipped, at, end)
    }

    at = end
  }
}

// Copies `count` whole rounds from the `first`, a strand at a time.
inline fn copy_rounds(
  goal: Goal,
  source: [u8],
  edit target: [u8],
  weave: Weave,
  spot: Spot,
  first: Int,
  count: Size,
  round_size: Size,
) {
  spec starts = strand_starts(weave.strands)
  spec from = first * round_size
  spec to = (first + count) * round_size
  proved require round_size == starts[weave.strands.size], 0 <= first <= weave.rounds - count
  proved require goal.is_for(source, target), spot.has(goal, weave.addresses(), from, to)
  claim goal.gains(old target, target, spot.packed + from, spot.packed + to)

  var start = first * round_size
  for i, strand in weave.strands {
    invariant start == from + starts[i] and goal.keeps(old target, target)
    invariant every n in 0..count {
      goal.is_done(
        target,
        spot.packed + from + n * round_size,
        spot.packed + start + n * round_size,
      )
    }

    place = spot.moved(strand.offset + first * strand.stride, start)
    blocks = Blocks { count, size: strand.size, packed: place.packed, spacing: round_size }
    memory = Even { start: place.memory, stride: strand.stride }
    prove every n in 0..count { blocks.is_at(goal, n, memory.start + n * memory.stride) } by {
      weave.part(first + n, i)
    }

    kernels.copy_even(goal, source, edit target, blocks, memory)
    start += strand.size
  }

  proof goal.all_done(target, spot.packed + from, round_size, 0, count)
}

// Copies bytes from..to of a weave, which are all in the round that begins at `round_start`.
inline fn copy_in_round(
  goal: Goal,
  source: [u8],
  edit target: [u8],
  weave: Weave,
  spot: Spot,
  round: Int,
  round_start: Int,
  from: Int,
  to: Int,
) {
  spec starts = strand_starts(weave.strands)
  proved require 0 <= round < weave.rounds, round_start == round * starts[weave.strands.size]
  proved require round_start <= from, to <= round_start + starts[weave.strands.size]
  proved require goal.is_for(source, target), spot.has(goal, weave.addresses(), from, to)
  claim goal.gains(old target, target, spot.packed + from, spot.packed + to)

  var start = round_start
  for i, strand in weave.strands {
    invariant start == round_start + starts[i]
    invariant goal.gains(old target, target, spot.packed + from, spot.packed + min(start, to))

    proof weave.part(round, i)
    place = spot.moved(strand.offset + round * strand.stride, start)
    (first, end) = (max(from - start, 0), min(to - start, strand.size))
    if first < end {
      copy_run(goal, source, edit target, place.moved(first, first), end - first)
    }

    start += strand.size
  }
}

// Copies bytes from..to of some runs: the end of one, some whole runs, and the start of another.
fn copy_uneven(
  goal: Goal,
  source: [u8],
  edit target: [u8],
  runs: Runs,
  spot: Spot,
  from: Int,
  to: Int,
) {
  proved require from < to, goal.is_for(source, target), spot.has(goal, runs.addresses(), from, to)
  claim goal.gains(old target, target, spot.packed + from, spot.packed + to)

  first = runs.starts.partition_point(start => start <= from) - 1
  last = runs.starts.partition_point(start => start < to) - 1
  proof {
    runs.as_group(runs.count())
    addresses.laid_out_parts(runs.places(), runs.pieces(), runs.starts)
    runs.part(first)
    runs.part(last)
  }

  head = spot.moved(runs.offsets[first] + from - runs.starts[first], from)
  if first == last { return copy_run(goal, source, edit target, head, to - from) }

  copy_run(goal, source, edit target, head, runs.starts[first + 1] - from)
  (offsets, starts) = (runs.offsets[first + 1..], runs.starts[first + 1..=last])
  prove every i in 0..starts.size - 1 {
    goal.has_run(spot.packed + starts[i], spot.memory + offsets[i], starts[i + 1] - starts[i])
  } by {
    runs.part(first + 1 + i)
  }

  kernels.copy_uneven(goal, source, edit target, spot.memory, offsets, spot.packed, starts)
  tail = spot.moved(runs.offsets[last], runs.starts[last])
  copy_run(goal, source, edit target, tail, to - runs.starts[last])
}

// Copies bytes from..to of a group: the end of one part, some whole parts, and the start of
// another.
fn copy_group(
  goal: Goal,
  source: [u8],
  edit target: [u8],
  group: Group,
  spot: Spot,
  from: Int,
  to: Int,
) {
  proved require from < to, group.is_indexed()
  proved require goal.is_for(source, target), spot.has(goal, group.addresses(), from, to)
  claim goal.gains(old target, target, spot.packed + from, spot.packed + to)

  first = group.starts.partition_point(start => start <= from) - 1
  last = group.starts.partition_point(start => start < to) - 1
  proof addresses.laid_out_parts(group.offsets, group.pieces(), group.starts)
  prove 0 <= first <= last < group.shapes.size
  copy_part(goal, source, edit target, group, first, spot, from, to)
  if first == last { return }

  var next = first + 1
  later = group.nested[group.nested.partition_point(part => part <= first)..]

  // The parts that this loop steps over are all runs.
  prove every i in next..last { group.shapes[i].form is :run or later.has(i) }
  for n, i in later {
    invariant first < next <= last
    invariant every j in 0..later.size { (later[j] < next) == (j < n) }
    invariant goal.gains(old target, target, spot.packed + from, spot.packed + group.starts[next])

    if i >= last { break }
    copy_runs(goal, source, edit target, group, next, i, spot)
    copy_part(goal, source, edit target, group, i, spot, from, to)
    next = i + 1
  }

  copy_runs(goal, source, edit target, group, next, last, spot)
  copy_part(goal, source, edit target, group, last, spot, from, to)
}

// Copies parts first..end of a group, which are all runs.
inline fn copy_runs(
  goal: Goal,
  source: [u8],
  edit target: [u8],
  group: Group,
  first: Int,
  end: Int,
  spot: Spot,
) {
  proved require group.is_indexed(), 0 <= first <= end <= group.shapes.size
  proved require every i in first..end { group.shapes[i].form is :run }
  proved require goal.is_for(source, target)
  proved require spot.has(goal, group.addresses(), group.starts[first], group.starts[end])
  claim goal.gains(
    old target,
    target,
    spot.packed + group.starts[first],
    spot.packed + group.starts[end],
  )

  (offsets, starts) = (group.offsets[first..end], group.starts[first..end + 1])
  proof addresses.laid_out_parts(group.offsets, group.pieces(), group.starts)
  prove every i in 0..offsets.size {
    goal.has_run(spot.packed + starts[i], spot.memory + offsets[i], starts[i + 1] - starts[i])
  } by {
    group.part(first + i)
  }

  kernels.copy_runs(goal, source, edit target, spot.memory, offsets, spot.packed, starts)
}

// Copies what part i has of its group's bytes from..to.
inline fn copy_part(
  goal: Goal,
  source: [u8],
  edit target: [u8],
  group: Group,
  i: Int,
  spot: Spot,
  from: Int,
  to: Int,
) {
  proved require group.is_indexed(), 0 <= i < group.shapes.size
  proved require from < group.starts[i + 1], group.starts[i] < to
  proved require goal.is_for(source, target), spot.has(goal, group.addresses(), from, to)
  claim goal.gains(
    old target,
    target,
    spot.packed + max(from, group.starts[i]),
    spot.packed + min(to, group.starts[i + 1]),
  )

  (start, end) = (group.starts[i], group.starts[i + 1])
  part_spot = spot.moved(group.offsets[i], start)
  (part_from, part_to) = (max(from, start) - start, min(to, end) - start)
  proof group.part(i)
  copy_range(goal, source, edit target, group.shapes[i], part_spot, part_from, part_to)
}

// Copies bytes from..to of a repeat or a list: the end of one item, some whole items, and the start
// of another.
fn copy_items(
  goal: Goal,
  source: [u8],
  edit target: [u8],
  item: Shape,
  places: Places,
  spot: Spot,
  from: Int,
  to: Int,
) {
  proved require from < to, goal.is_for(source, target)
  proved require spot.has(goal, spread(places.offsets(), item.addresses()), from, to)
  claim goal.gains(old target, target, spot.packed + from, spot.packed + to)

  spec (offsets, piece) = (places.offsets(), item.addresses())
  proof addresses.spread_item(offsets, piece, 0)
  var first = from / item.size
  (end, skipped, extra) = (to / item.size, from % item.size, to % item.size)
  prove 0 <= first < offsets.size and first <= end <= offsets.size
  if skipped > 0 or first == end {
    proof addresses.spread_item(offsets, piece, first)
    head = spot.moved(places.offset(first), first * item.size)
    if first == end {
      return copy_range(goal, source, edit target, item, head, skipped, extra)
    }

    copy_range(goal, source, edit target, item, head, skipped, item.size)
    first += 1
  }

  if first < end {
    prove every i in first..end {
      goal.has_part(spot.packed + i * item.size, spot.memory + offsets[i], piece, 0, item.size)
    } by {
      addresses.spread_item(offsets, piece, i)
    }

    copy_batch(goal, source, edit target, Batch { item, places, first, end }, spot)
  }

  if extra > 0 {
    proof addresses.spread_item(offsets, piece, end)
    tail = spot.moved(places.offset(end), end * item.size)
    copy_range(goal, source, edit target, item, tail, 0, extra)
  }
}

// Items first..end of a repeat or a list.
pub data Batch { item: read Shape, places: Places, first: Int, end: Int }

// Where item i is, if its repeat or list is at `spot`.
fn Batch.spot_of(self, spot: Spot, i: Int) -> Spot { spot.moved(@places.offset(i), i * @item.size) }

// The goal has this piece of each item. In an item at offset 0, it's at `packed` and at `origin`.
spec fn Batch.has(self, goal: Goal, packed: Int, origin: Int, piece: [Int]) -> Bool {
  0 <= @first <= @end <= @places.offsets().size and every i in @first..@end {
    goal.has_part(packed + i * @item.size, origin + @places.offsets()[i], piece, 0, piece.size)
  }
}

// The `size` bytes from `packed` have been copied, and so have the same bytes of each later item.
spec fn Batch.is_done(self, goal: Goal, target: [u8], packed: Int, size: Int) -> Bool {
  every i in @first..@end {
    goal.is_done(target, packed + i * @item.size, packed + i * @item.size + size)
  }
}

// The orders in which whole items can be copied. They all give the same result, since no two bytes
// of a transfer are written to the same place.
type Order =
  // One item after another.
  | by_item
  // The first run of this many items, then their second run, and on. Each is one tight loop, and
  // the items stay in the cache between them.
  | by_run(Size)
  // This many bytes of each item, then the next strip of each, and on. It's for items that share
  // cache lines, such as a grid's columns, so that each line is fetched only once.
  | by_strip(Size)
  // The same for plain columns, which have a loop that copies several of them a row at a time.
  | by_row

const cache_line = 64

// These were chosen with the benchmark. A tile should fit easily in the first-level cache.
const tile_bytes = 12 * 1024
const min_tile = 4
pub const max_runs_in_tile = 16
const strip_runs = 128

// How many items can stay in the cache together.
pub fn Batch.tile_size(self) -> Size {
  footprint = @item.size + min(@item.high - @item.low, cache_line * @item.run_count)
  count = max(tile_bytes / footprint, min_tile)

  // A rising list's offsets are quickest to find at its marks.
  if count > mark_spacing { count - count % mark_spacing } else { count }
}

fn Batch.best_order(self) -> Order {
  claim if result is :by_row {
    @places is :even(_, _)
      and @end - @first >= 2
      and @item.form is :repeat(_, _, cell)
      and cell.form is :run
  }

  (count, run_count) = (@end - @first, @item.run_count)
  if count < 2 or @item.size > cache_line * run_count { return :by_item }

  // A long repeat or list inside each item is a tight loop already, but a group never is.
  is_flat_group = @item.form is :group(group) and group.nested.is_empty()
  if count >= min_tile and (run_count <= max_runs_in_tile or is_flat_group) {
    return :by_run(@tile_size())
  }

  if @places is :even(_, stride) and stride.abs() < cache_line and run_count > strip_runs {
    if @item.form is :repeat(_, _, cell) and cell.form is :run { return :by_row }
    return :by_strip(@item.size / run_count * strip_runs)
  }

  :by_item
}

fn copy_batch(goal: Goal, source: [u8], edit target: [u8], batch: Batch, spot: Spot) {
  spec from = spot.packed + batch.first * batch.item.size
  proved require goal.is_for(source, target),
    batch.has(goal, spot.packed, spot.memory, batch.item.addresses())
  claim goal.gains(old target, target, from, spot.packed + batch.end * batch.item.size)

  item = batch.item
  if item.form is :run {
    copy_run_of_each(goal, source, edit target, batch, spot, item.size)
    proof goal.all_done(target, spot.packed, item.size, batch.first, batch.end)
    return
  }

  match batch.best_order() {
    :by_item => {
      copy_strip(goal, source, edit target, batch, item, spot, 0, item.size)
      proof goal.all_done(target, spot.packed, item.size, batch.first, batch.end)
    }
    :by_run(tile_size) => {
      var first = batch.first
      while first < batch.end {
        end = min(first - first % tile_size + tile_size, batch.end)
        copy_by_run(goal, source, edit target, Batch { ..batch, first, end }, item, spot)
        proof goal.all_done(target, spot.packed, item.size, first, end)
        first = end
      }
    }
    :by_strip(strip_size) => {
      var done = 0
      while done < item.size {
        invariant goal.keeps(old target, target) and batch.is_done(goal, target, spot.packed, done)

        to = min(done + strip_size, item.size)
        copy_strip(goal, source, edit target, batch, item, spot, done, to)
        done = to
      }

      proof goal.all_done(target, spot.packed, item.size, batch.first, batch.end)
    }
    :by_row => copy_columns(goal, source, edit target, batch, spot)
  }
}

// Copies bytes from..to of the same part of each item. `spot` is where that part is in an item at
// offset 0, here and below.
inline fn copy_strip(
  goal: Goal,
  source: [u8],
  edit target: [u8],
  batch: Batch,
  part: Shape,
  spot: Spot,
  from: Int,
  to: Int,
) {
  require 0 <= from < to <= part.size
  proved require goal.is_for(source, target),
    batch.has(goal, spot.packed, spot.memory, part.addresses())
  claim goal.keeps(old target, target)
    and batch.is_done(goal, target, spot.packed + from, to - from)

  for i in batch.first..batch.end {
    copy_range(goal, source, edit target, part, batch.spot_of(spot, i), from, to)
  }
}

// Copies the same part of each item, a run at a time.
fn copy_by_run(goal: Goal, source: [u8], edit target: [u8], batch: Batch, part: Shape, spot: Spot) {
  proved require goal.is_for(source, target),
    batch.has(goal, spot.packed, spot.memory, part.addresses())
  claim goal.keeps(old target, target) and batch.is_done(goal, target, spot.packed, part.size)

  match part.form {
    :run => copy_run_of_each(goal, source, edit target, batch, spot, part.size)
    :repeat(count, stride, inner) => for i in 0..count {
      invariant goal.keeps(old target, target)
        and batch.is_done(goal, target, spot.packed, i * inner.size)

      proof addresses.spread_item(steps(count, stride), inner.addresses(), i)
      copy_by_run(goal, source, edit target, batch, inner, spot.moved(i * stride, i * inner.size))
    }
    :list(offsets, inner) => for i, offset in offsets {
      invariant goal.keeps(old target, target)
        and batch.is_done(goal, target, spot.packed, i * inner.size)

      proof addresses.spread_item(offsets, inner.addresses(), i)
      copy_by_run(goal, source, edit target, batch, inner, spot.moved(offset, i * inner.size))
    }
    :group(group) => for i, inner in group.shapes {
      invariant goal.keeps(old target, target)
        and batch.is_done(goal, target, spot.packed, group.starts[i])

      (offset, start) = (group.offsets[i], group.starts[i])
      proof group.part(i)
      copy_by_run(goal, source, edit target, batch, inner, spot.moved(offset, start))
    }
    // These are long, so each is a tight loop already.
    :rising(_, _) | :runs(_) | :weave(_) =>
      copy_strip(goal, source, edit target, batch, part, spot, 0, part.size)
  }
}

// Copies a batch of evenly spaced items, each of which is a repeat of one run.
fn copy_columns(goal: Goal, source: [u8], edit target: [u8], batch: Batch, spot: Spot) {
  spec from = spot.packed + batch.first * batch.item.size
  proved require batch.places is :even(_, _),
    batch.item.form is :repeat(_, _, inner) and inner.form is :run
  proved require goal.is_for(source, target),
    batch.has(goal, spot.packed, spot.memory, batch.item.addresses())
  claim goal.gains(old target, target, from, spot.packed + batch.end * batch.item.size)

  :repeat(count, stride, cell) = batch.item.form else panic("a column is a repeat")
  :even(_, step) = batch.places else panic("columns are evenly spaced")
  proof addresses.spread_item(steps(count, stride), cell.addresses(), 0)
  var first = batch.first
  while first < batch.end {
    corner = batch.spot_of(spot, first)
    blocks = Blocks { count, size: cell.size, packed: corner.packed, spacing: cell.size }
    memory = Even { start: corner.memory, stride }
    prove every column in 0..batch.end - first {
      every i in 0..count {
        blocks.is_at(goal, column * count + i, memory.start + i * stride + column * step)
      }
    } by {
      spec n = first + column
      prove goal.has_part(
        spot.packed + n * batch.item.size,
        spot.memory + batch.places.offsets()[n],
        batch.item.addresses(),
        0,
        batch.item.size,
      )
      column_runs(goal, blocks, column, memory.start + column * step, stride)
    }

    match batch.end - first {
      1 => {
        kernels.copy_even(goal, source, edit target, blocks, memory)
        proof goal.all_done(target, blocks.packed, cell.size, 0, count)
        first += 1
      }
      2..=3 => {
        kernels.copy_columns<2>(goal, source, edit target, blocks, memory, step)
        first += 2
      }
      else => {
        kernels.copy_columns<4>(goal, source, edit target, blocks, memory, step)
        first += 4
      }
    }
  }
}

// A goal that has a column has each of its cells.
proof fn column_runs(goal: Goal, blocks: Blocks, column: Int, origin: Int, stride: Int) {
  spec size = blocks.count * blocks.size
  spec piece = spread(steps(blocks.count, stride), steps(blocks.size, 1))

  require blocks.spacing == blocks.size,
    goal.has_part(blocks.packed + column * size, origin, piece, 0, size)

  claim every i in 0..blocks.count {
    blocks.is_at(goal, column * blocks.count + i, origin + i * stride)
  } by {
    addresses.spread_item(steps(blocks.count, stride), steps(blocks.size, 1), i)
  }
}

// Copies the same run of each item.
fn copy_run_of_each(
  goal: Goal,
  source: [u8],
  edit target: [u8],
  batch: Batch,
  spot: Spot,
  size: Size,
) {
  proved require goal.is_for(source, target),
    batch.has(goal, spot.packed, spot.memory, steps(size, 1))
  claim goal.keeps(old target, target) and batch.is_done(goal, target, spot.packed, size)

  Batch { item, places, first, end } = batch
  blocks = Blocks {
    count: end - first,
    size,
    packed: spot.packed + first * item.size,
    spacing: item.size,
  }

  prove every i in 0..blocks.count {
    blocks.is_at(goal, i, spot.memory + places.offsets()[first + i])
  }

  match places {
    :even(_, stride) => {
      memory = Even { start: spot.memory + first * stride, stride }
      kernels.copy_even(goal, source, edit target, blocks, memory)
    }
    :listed(offsets) =>
      kernels.copy_listed(goal, source, edit target, blocks, spot.memory, offsets[first..])
    :rising(gaps) =>
      kernels.copy_rising(goal, source, edit target, blocks, spot.memory, gaps, first)
  }
}

fn copy_run(goal: Goal, source: [u8], edit target: [u8], spot: Spot, size: Int) {
  proved require goal.is_for(source, target), goal.has_run(spot.packed, spot.memory, size)
  claim goal.gains(old target, target, spot.packed, spot.packed + size)

  (from, to) = match goal.direction {
    :pack => (spot.memory, spot.packed)
    :unpack => (spot.packed, spot.memory)
  }

  target[to..to + size].copy_from(source[from..from + size])
  proof goal.copied(source, old target, target, spot.packed, spot.memory, size)
}
