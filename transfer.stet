// Copies any range of a shape's bytes between memory and a packed portion.
import ./gaps { Gaps, mark_spacing }
import ./goal { Goal }
import ./kernels { Blocks, Even }
import ./runs { Runs }
import ./shape { Group, Shape }
import ./weave { Weave }

// Where a shape's first byte is, in memory and in the portion. If the portion starts partway
// through the shape, `packed` is negative.
pub data Spot { memory: Int, packed: Int }

fn Spot.moved(self, memory: Int, packed: Int) -> Spot {
  Spot { memory: @memory + memory, packed: @packed + packed }
}

// The offsets of the copies in a repeat or a list.
type Places = even(Int) | listed([Int]) | rising(read Gaps)

fn Places.offset(self, i: Int) -> Int {
  match self {
    :even(stride) => i * stride
    :listed(offsets) => offsets[i]
    :rising(gaps) => gaps.offset(i)
  }
}

// Copies bytes from..to of the shape. It visits only the nodes that have some of those bytes.
pub fn copy_range(
  goal: Goal,
  source: [u8],
  edit target: [u8],
  shape: Shape,
  spot: Spot,
  from: Int,
  to: Int,
) {
  require 0 <= from < to <= shape.size

  // allow(may-not-terminate): each call comes back with a child of the shape, and shapes are shallow.
  match shape.form {
    :run => copy_run(goal, source, edit target, spot.moved(from, from), to - from)
    :repeat(_, stride, item) =>
      copy_items(goal, source, edit target, item, :even(stride), spot, from, to)
    :list(offsets, item) =>
      copy_items(goal, source, edit target, item, :listed(offsets), spot, from, to)
    :rising(gaps, item) =>
      copy_items(goal, source, edit target, item, :rising(gaps), spot, from, to)
    :group(group) => copy_group(goal, source, edit target, group, spot, from, to)
    :runs(runs) => copy_uneven(goal, source, edit target, runs, spot, from, to)
    :weave(weave) => copy_weave(goal, source, edit target, weave, spot, from, to)
  }
}

// Copies bytes from..to of a weave: the end of one round, some whole rounds, and the start of
// another. The whole ones go in tiles, a strand at a time.
fn copy_weave(
  goal: Goal,
  source: [u8],
  edit target: [u8],
  weave: Weave,
  spot: Spot,
  from: Int,
  to: Int,
) {
  round_size = weave.round_size()
  tile_size = max(tile_bytes / (2 * round_size), 1)
  var at = from
  while at < to {
    (round, skipped) = (at / round_size, at % round_size)
    count = if skipped > 0 { 0 } else { min((to - at) / round_size, tile_size) }
    var start = at - skipped
    for strand in weave.strands {
      place = spot.moved(strand.offset + round * strand.stride, start)
      (first, end) = (max(at - start, 0), min(to - start, strand.size))
      if count > 0 {
        blocks = Blocks { count, size: strand.size, packed: place.packed, spacing: round_size }
        memory = Even { start: place.memory, stride: strand.stride }
        kernels.copy_even(goal, source, edit target, blocks, memory)
      } else if first < end {
        copy_run(goal, source, edit target, place.moved(first, first), end - first)
      }

      start += strand.size
    }

    at = (round + max(count, 1)) * round_size
  }
}

// Copies bytes from..to of some runs: the end of one, some whole runs, and the start of another.
fn copy_uneven(
  goal: Goal,
  source: [u8],
  edit target: [u8],
  runs: Runs,
  spot: Spot,
  from: Int,
  to: Int,
) {
  first = runs.starts.partition_point(start => start <= from) - 1
  last = runs.starts.partition_point(start => start < to) - 1
  head = spot.moved(runs.offsets[first] + from - runs.starts[first], from)
  if first == last { return copy_run(goal, source, edit target, head, to - from) }

  copy_run(goal, source, edit target, head, runs.starts[first + 1] - from)
  (offsets, starts) = (runs.offsets[first + 1..], runs.starts[first + 1..=last])
  kernels.copy_uneven(goal, source, edit target, spot.memory, offsets, spot.packed, starts)
  tail = spot.moved(runs.offsets[last], runs.starts[last])
  copy_run(goal, source, edit target, tail, to - runs.starts[last])
}

// Copies bytes from..to of a group: the end of one part, some whole parts, and the start of
// another.
fn copy_group(
  goal: Goal,
  source: [u8],
  edit target: [u8],
  group: Group,
  spot: Spot,
  from: Int,
  to: Int,
) {
  first = group.starts.partition_point(start => start <= from) - 1
  last = group.starts.partition_point(start => start < to) - 1
  copy_part(goal, source, edit target, group, first, spot, from, to)
  if first == last { return }

  var next = first + 1
  for i in group.nested[group.nested.partition_point(part => part <= first)..] {
    if i >= last { break }
    copy_runs(goal, source, edit target, group, next, i, spot)
    copy_part(goal, source, edit target, group, i, spot, from, to)
    next = i + 1
  }

  copy_runs(goal, source, edit target, group, next, last, spot)
  copy_part(goal, source, edit target, group, last, spot, from, to)
}

// Copies parts first..end of a group, which are all runs.
inline fn copy_runs(
  goal: Goal,
  source: [u8],
  edit target: [u8],
  group: Group,
  first: Int,
  end: Int,
  spot: Spot,
) {
  (offsets, starts) = (group.offsets[first..end], group.starts[first..end + 1])
  kernels.copy_runs(goal, source, edit target, spot.memory, offsets, spot.packed, starts)
}

// Copies what part i has of its group's bytes from..to.
inline fn copy_part(
  goal: Goal,
  source: [u8],
  edit target: [u8],
  group: Group,
  i: Int,
  spot: Spot,
  from: Int,
  to: Int,
) {
  (start, end) = (group.starts[i], group.starts[i + 1])
  part_spot = spot.moved(group.offsets[i], start)
  (part_from, part_to) = (max(from, start) - start, min(to, end) - start)
  copy_range(goal, source, edit target, group.shapes[i], part_spot, part_from, part_to)
}

// Copies bytes from..to of a repeat or a list: the end of one item, some whole items, and the start
// of another.
fn copy_items(
  goal: Goal,
  source: [u8],
  edit target: [u8],
  item: Shape,
  places: Places,
  spot: Spot,
  from: Int,
  to: Int,
) {
  var first = from / item.size
  (end, skipped, extra) = (to / item.size, from % item.size, to % item.size)
  if skipped > 0 or first == end {
    head = spot.moved(places.offset(first), first * item.size)
    if first == end {
      return copy_range(goal, source, edit target, item, head, skipped, extra)
    }

    copy_range(goal, source, edit target, item, head, skipped, item.size)
    first += 1
  }

  if first < end {
    copy_batch(goal, source, edit target, Batch { item, places, first, end }, spot)
  }

  if extra > 0 {
    tail = spot.moved(places.offset(end), end * item.size)
    copy_range(goal, source, edit target, item, tail, 0, extra)
  }
}

// Items first..end of a repeat or a list.
data Batch { item: read Shape, places: Places, first: Int, end: Int }

// Where item i is, if its repeat or list is at `spot`.
fn Batch.spot_of(self, spot: Spot, i: Int) -> Spot { spot.moved(@places.offset(i), i * @item.size) }

// The orders in which whole items can be copied. They all give the same result, since no two bytes
// of a transfer are written to the same place.
type Order =
  // One item after another.
  | by_item
  // The first run of this many items, then their second run, and on. Each is one tight loop, and
  // the items stay in the cache between them.
  | by_run(Size)
  // This many bytes of each item, then the next strip of each, and on. It's for items that share
  // cache lines, such as a grid's columns, so that each line is fetched only once.
  | by_strip(Size)
  // The same for plain columns, which have a loop that copies several of them a row at a time.
  | by_row

const cache_line = 64

// These were chosen with the benchmark. A tile should fit easily in the first-level cache.
const tile_bytes = 12 * 1024
const min_tile = 4
const max_runs_in_tile = 16
const strip_runs = 128

fn Batch.best_order(self) -> Order {
  (count, run_count, span) = (@end - @first, @item.run_count, @item.high - @item.low)
  if count < 2 or @item.size > cache_line * run_count { return :by_item }

  // A long repeat or list inside each item is a tight loop already, but a group never is.
  is_flat_group = @item.form is :group(group) and group.nested.is_empty()
  if count >= min_tile and (run_count <= max_runs_in_tile or is_flat_group) {
    footprint = @item.size + min(span, cache_line * run_count)
    tile_size = max(tile_bytes / footprint, min_tile)

    // A rising list's offsets are quickest to find at its marks.
    return :by_run(
      if tile_size > mark_spacing { tile_size - tile_size % mark_spacing } else { tile_size }
    )
  }

  if @places is :even(stride) and stride.abs() < cache_line and run_count > strip_runs {
    if @item.form is :repeat(_, _, cell) and cell.form is :run { return :by_row }
    return :by_strip(@item.size / run_count * strip_runs)
  }

  :by_item
}

fn copy_batch(goal: Goal, source: [u8], edit target: [u8], batch: Batch, spot: Spot) {
  item = batch.item
  if item.form is :run {
    return copy_run_of_each(goal, source, edit target, batch, spot, item.size)
  }

  match batch.best_order() {
    :by_item => for i in batch.first..batch.end {
      copy_range(goal, source, edit target, item, batch.spot_of(spot, i), 0, item.size)
    }
    :by_run(tile_size) => for start in batch.first - batch.first % tile_size
        ..batch.end by tile_size {
      tile = Batch {
        ..batch,
        first: max(start, batch.first),
        end: min(start + tile_size, batch.end),
      }

      var packed = spot.packed
      item.each_run(spot.memory, (low, high) => {
        copy_run_of_each(goal, source, edit target, tile, Spot { memory: low, packed }, high - low)
        packed += high - low
      })
    }
    :by_strip(strip_size) => for from in 0..item.size by strip_size {
      to = min(from + strip_size, item.size)
      for i in batch.first..batch.end {
        copy_range(goal, source, edit target, item, batch.spot_of(spot, i), from, to)
      }
    }
    :by_row => copy_columns(goal, source, edit target, batch, spot)
  }
}

// Copies a batch of evenly spaced items, each of which is a repeat of one run.
fn copy_columns(goal: Goal, source: [u8], edit target: [u8], batch: Batch, spot: Spot) {
  :repeat(count, stride, cell) = batch.item.form else panic("a column is a repeat")
  step = batch.places.offset(1)
  var first = batch.first
  while first < batch.end {
    corner = batch.spot_of(spot, first)
    blocks = Blocks { count, size: cell.size, packed: corner.packed, spacing: cell.size }
    memory = Even { start: corner.memory, stride }
    match batch.end - first {
      1 => {
        kernels.copy_even(goal, source, edit target, blocks, memory)
        first += 1
      }
      2..=3 => {
        kernels.copy_columns<2>(goal, source, edit target, blocks, memory, step)
        first += 2
      }
      else => {
        kernels.copy_columns<4>(goal, source, edit target, blocks, memory, step)
        first += 4
      }
    }
  }
}

// Copies the same run of each item in the batch. `spot` is where it is in an item at offset 0.
fn copy_run_of_each(
  goal: Goal,
  source: [u8],
  edit target: [u8],
  batch: Batch,
  spot: Spot,
  size: Size,
) {
  Batch { item, places, first, end } = batch
  blocks = Blocks {
    count: end - first,
    size,
    packed: spot.packed + first * item.size,
    spacing: item.size,
  }

  match places {
    :even(stride) => {
      memory = Even { start: spot.memory + first * stride, stride }
      kernels.copy_even(goal, source, edit target, blocks, memory)
    }
    :listed(offsets) =>
      kernels.copy_listed(goal, source, edit target, blocks, spot.memory, offsets[first..])
    :rising(gaps) =>
      kernels.copy_rising(goal, source, edit target, blocks, spot.memory, gaps, first)
  }
}

fn copy_run(goal: Goal, source: [u8], edit target: [u8], spot: Spot, size: Int) {
  (from, to) = match goal.direction {
    :pack => (spot.memory, spot.packed)
    :unpack => (spot.packed, spot.memory)
  }

  target[to..to + size].copy_from(source[from..from + size])
}
