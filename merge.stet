// Combines any range of whole elements of a message with the memory, where they lie.
//
// A shape has no types, and a signature has no addresses, so this walks the shape and asks the
// signature about each part. The inner loops get *fields*, which are within one run and one type.
import ./aim { Aim }
import ./combine { Operation, combine_blocks, combine_run }
import ./goal { Goal }
import ./kernels { Blocks }
import ./layout { Element }
import ./shape { Group, Shape }
import ./signature { Signature, element_start, outlook, stretch_at }
import ./transfer { Batch, Places, Spot, copy_range, max_runs_in_tile }

// A portion that begins at this position of a message with these types.
pub data Merge { operation: Operation, types: read Signature, position: Size, portion: [u8] }

// Combines bytes from..to of the shape. It visits only the nodes that have some of those bytes.
pub fn Merge.range(self, edit memory: [u8], shape: Shape, spot: Spot, from: Int, to: Int) {
  // allow(may-not-terminate): each call comes back with a child of the shape, and shapes are shallow.
  match shape.form {
    :run => @run(edit memory[spot.memory + from..spot.memory + to], spot.packed + from)
    :repeat(count, stride, item) => @items(edit memory, item, :even(count, stride), spot, from, to)
    :list(offsets, item) => @items(edit memory, item, :listed(offsets), spot, from, to)
    :rising(gaps, item) => @items(edit memory, item, :rising(gaps), spot, from, to)
    :group(group) => @group(edit memory, group, spot, from, to)
    :runs(_) | :weave(_) => @staged(edit memory, shape, spot, from, to)
  }
}

fn Merge.group(self, edit memory: [u8], group: Group, spot: Spot, from: Int, to: Int) {
  var i = group.starts.partition_point(start => start <= from) - 1, at = from
  while at < to {
    (start, end) = (group.starts[i], min(group.starts[i + 1], to))
    @range(
      edit memory,
      group.shapes[i],
      spot.moved(group.offsets[i], start),
      at - start,
      end - start,
    )
    (i, at) = (i + 1, end)
  }
}

// Combines bytes from..to of a repeat or a list. Whole items of a few runs go in batches.
fn Merge.items(
  self,
  edit memory: [u8],
  item: Shape,
  places: Places,
  spot: Spot,
  from: Int,
  to: Int,
) {
  has_few_runs = item.run_count <= max_runs_in_tile and not item.is_draft
  var at = from
  while at < to {
    (first, skipped) = (at / item.size, at % item.size)
    count = if has_few_runs and skipped == 0 {
      @alike(spot.packed + at, spot.packed + to, item.size)
    } else {
      0
    }

    if count > 0 {
      at += @batch(edit memory, Batch { item, places, first, end: first + count }, spot)
    } else {
      (start, end) = (at - skipped, min(at - skipped + item.size, to))
      @range(edit memory, item, spot.moved(places.offset(first), start), skipped, end - start)
      at = end
    }
  }
}

// Bytes from..to of the portion begin with at least this many pieces of one size and the same
// types.
fn Merge.alike(self, from: Int, to: Int, size: Size) -> Size {
  match outlook(@types, @position + from, @position + to) {
    :uniform(element, length) => if size % element.size == 0 { length / size } else { 0 }
    // A piece that has many cycles makes tight loops by itself.
    :cycles(count, period) => if size % period == 0 and size <= max_runs_in_tile * period {
      count * period / size
    } else {
      0
    }
  }
}

// Combines some bytes that are side by side with the portion's, from `packed`.
fn Merge.run(self, edit held: [u8], packed: Int) {
  var at = 0
  while at < held.size {
    start = @position + packed + at
    match outlook(@types, start, start + held.size - at) {
      :uniform(element, size) => {
        combine_run(
          @operation,
          element,
          edit held[at..at + size],
          @portion[packed + at..packed + at + size],
        )
        at += size
      }
      :cycles(count, size) => {
        item = Shape.run(size)
        batch = Batch { item, places: :even(count, size), first: 0, end: count }
        at += @batch(edit held, batch, Spot { memory: at, packed: packed + at })
      }
    }
  }
}

// Combines the first few items of a batch, which all have the same types, and returns their size.
// It goes a field at a time, so that each is one tight loop, and the items stay in the cache
// meanwhile.
fn Merge.batch(self, edit memory: [u8], batch: Batch, spot: Spot) -> Size {
  Batch { item, places, first, end } = batch
  packed = spot.packed + first * item.size
  is_one_field = @field_at(item, packed, 0).size == item.size
  count = if is_one_field { end - first } else { min(end - first, batch.tile_size()) }
  var at = 0
  while at < item.size {
    Field { element, offset, size } = @field_at(item, packed, at)
    blocks = Blocks { count, size, packed: packed + at, spacing: item.size }
    combine_blocks(
      Aim { addresses: proof_only([]), before: proof_only([]), wanted: proof_only([]) },
      @operation,
      element,
      @portion,
      edit memory,
      blocks,
      spot.memory + offset,
      places,
      first,
    )
    at += size
  }

  count * item.size
}

data Field { element: Element, offset: Int, size: Size }

// Returns the field that begins at this byte of an item, which is at `packed` in the portion.
fn Merge.field_at(self, item: Shape, packed: Int, at: Size) -> Field {
  (offset, run_size) = run_at(item, at)
  stretch = stretch_at(@types, @position + packed + at)
  Field {
    element: stretch.element,
    offset,
    size: min(run_size, stretch.to - (@position + packed + at)),
  }
}

// Returns the offset of one of the shape's bytes, and how many are side by side from there.
fn run_at(shape: Shape, at: Size) -> (Int, Size) {
  match shape.form {
    :run => (at, shape.size - at)
    :repeat(_, stride, item) => moved(run_at(item, at % item.size), at / item.size * stride)
    :list(offsets, item) => moved(run_at(item, at % item.size), offsets[at / item.size])
    :group(group) => {
      i = group.starts.partition_point(start => start <= at) - 1
      moved(run_at(group.shapes[i], at - group.starts[i]), group.offsets[i])
    }
    :rising(_, _) | :runs(_) | :weave(_) => panic("only a draft has these forms")
  }
}

fn moved(run: (Int, Size), offset: Int) -> (Int, Size) { (run.0 + offset, run.1) }

// The stage should fit easily in the first-level cache, with the memory that it came from.
const stage_size = 4096

// Combines many small runs, by packing some of them, combining that, and unpacking the result.
fn Merge.staged(self, edit memory: [u8], shape: Shape, spot: Spot, from: Int, to: Int) {
  var stage = [u8(0); stage_size], at = from
  while at < to {
    start = @position + spot.packed + at
    size = if to - at <= stage_size {
      to - at
    } else {
      element_start(@types, start + stage_size) - start
    }

    place = Spot { memory: spot.memory, packed: -at }
    packing = Goal { direction: :pack, addresses: proof_only([]), wanted: proof_only([]) }
    copy_range(packing, memory, edit stage[..size], shape, place, at, at + size)
    @run(edit stage[..size], spot.packed + at)
    unpacking = Goal { direction: :unpack, addresses: proof_only([]), wanted: proof_only([]) }
    copy_range(unpacking, stage[..size], edit memory, shape, place, at, at + size)
    at += size
  }
}
