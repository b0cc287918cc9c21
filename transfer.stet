// Copies any range of a shape's bytes between memory and a packed portion.
import ./kernels { Even }
import ./shape { Group, Shape }

// Packing reads memory and writes the portion, and unpacking does the opposite.
pub type Direction = pack | unpack

// Where a shape's first byte is, in memory and in the portion. If the portion starts partway
// through the shape, `packed` is negative.
pub data Spot { memory: Int, packed: Int }

fn Spot.moved(self, memory: Int, packed: Int) -> Spot {
  Spot { memory: @memory + memory, packed: @packed + packed }
}

// The offsets of the copies in a repeat or a list.
type Places = even(Int) | listed([Int])

fn Places.offset(self, i: Int) -> Int {
  match self {
    :even(stride) => i * stride
    :listed(offsets) => offsets[i]
  }
}

// Copies bytes from..to of the shape. It visits only the nodes that have some of those bytes.
pub fn copy_range(
  direction: Direction,
  source: [u8],
  edit target: [u8],
  shape: Shape,
  spot: Spot,
  from: Int,
  to: Int,
) {
  require 0 <= from < to <= shape.size

  match shape.form {
    :run => copy_run(direction, source, edit target, spot.moved(from, from), to - from)
    :repeat(_, stride, item) =>
      copy_items(direction, source, edit target, item, :even(stride), spot, from, to)
    :list(offsets, item) =>
      copy_items(direction, source, edit target, item, :listed(offsets), spot, from, to)
    :group(group) => copy_group(direction, source, edit target, group, spot, from, to)
  }
}

// Copies bytes from..to of a group.
fn copy_group(
  direction: Direction,
  source: [u8],
  edit target: [u8],
  group: Group,
  spot: Spot,
  from: Int,
  to: Int,
) {
  first = group.starts.partition_point(start => start <= from) - 1
  for i in first..group.starts.partition_point(start => start < to) {
    (start, end) = (group.starts[i], group.starts[i + 1])
    part_spot = spot.moved(group.offsets[i], start)
    (part_from, part_to) = (max(from, start) - start, min(to, end) - start)
    copy_range(direction, source, edit target, group.shapes[i], part_spot, part_from, part_to)
  }
}

// Copies bytes from..to of a repeat or a list: the end of one item, some whole items, and the start
// of another.
fn copy_items(
  direction: Direction,
  source: [u8],
  edit target: [u8],
  item: Shape,
  places: Places,
  spot: Spot,
  from: Int,
  to: Int,
) {
  var first = from / item.size
  (end, skipped, extra) = (to / item.size, from % item.size, to % item.size)
  if skipped > 0 or first == end {
    head = spot.moved(places.offset(first), first * item.size)
    if first == end {
      return copy_range(direction, source, edit target, item, head, skipped, extra)
    }

    copy_range(direction, source, edit target, item, head, skipped, item.size)
    first += 1
  }

  copy_whole_items(direction, source, edit target, item, places, spot, first, end)
  if extra > 0 {
    tail = spot.moved(places.offset(end), end * item.size)
    copy_range(direction, source, edit target, item, tail, 0, extra)
  }
}

// Copies items first..end.
fn copy_whole_items(
  direction: Direction,
  source: [u8],
  edit target: [u8],
  item: Shape,
  places: Places,
  spot: Spot,
  first: Int,
  end: Int,
) {
  if item.form is :run {
    batch = Batch { places, first, end, item_size: item.size }
    return copy_run_of_each(direction, source, edit target, batch, spot, item.size)
  }

  for i in first..end {
    copy_range(
      direction,
      source,
      edit target,
      item,
      spot.moved(places.offset(i), i * item.size),
      0,
      item.size,
    )
  }
}

// Items first..end of a repeat or a list.
data Batch { places: Places, first: Int, end: Int, item_size: Size }

// Copies the same run of each item in the batch. `spot` is where it is in an item at offset 0.
fn copy_run_of_each(
  direction: Direction,
  source: [u8],
  edit target: [u8],
  batch: Batch,
  spot: Spot,
  size: Size,
) {
  Batch { places, first, end, item_size } = batch
  packed = Even { start: spot.packed + first * item_size, stride: item_size }
  match places {
    :even(stride) => {
      memory = Even { start: spot.memory + first * stride, stride }
      (from, to) = if direction is :pack { (memory, packed) } else { (packed, memory) }
      kernels.copy_even(source, from, edit target, to, end - first, size)
    }
    :listed(offsets) => match direction {
      :pack => kernels.gather(source, spot.memory, offsets[first..end], edit target, packed, size)
      :unpack =>
        kernels.scatter(source, packed, edit target, spot.memory, offsets[first..end], size)
    }
  }
}

fn copy_run(direction: Direction, source: [u8], edit target: [u8], spot: Spot, size: Int) {
  (from, to) = match direction {
    :pack => (spot.memory, spot.packed)
    :unpack => (spot.packed, spot.memory)
  }

  target[to..to + size].copy_from(source[from..from + size])
}
