// Copies any range of a shape's bytes between memory and a packed portion.
import ./shape { Group, Shape }

// Packing reads memory and writes the portion, and unpacking does the opposite.
pub type Direction = pack | unpack

// Where a shape's first byte is, in memory and in the portion. If the portion starts partway
// through the shape, `packed` is negative.
pub data Spot { memory: Int, packed: Int }

fn Spot.moved(self, memory: Int, packed: Int) -> Spot {
  Spot { memory: @memory + memory, packed: @packed + packed }
}

// Copies bytes from..to of the shape. It visits only the nodes that have some of those bytes.
pub fn copy_range(
  direction: Direction,
  source: [u8],
  edit target: [u8],
  shape: Shape,
  spot: Spot,
  from: Int,
  to: Int,
) {
  require 0 <= from < to <= shape.size

  match shape.form {
    :run => copy_run(direction, source, edit target, spot.moved(from, from), to - from)
    :repeat(_, stride, inner) => for i in from / inner.size..to.ceil_div(inner.size) {
      copy_part(direction, source, edit target, inner, spot, i * stride, i * inner.size, from, to)
    }
    :list(offsets, inner) => for i in from / inner.size..to.ceil_div(inner.size) {
      copy_part(direction, source, edit target, inner, spot, offsets[i], i * inner.size, from, to)
    }
    :group(group) => {
      first = group.starts.partition_point(start => start <= from) - 1
      for i in first..group.starts.partition_point(start => start < to) {
        (offset, start) = (group.offsets[i], group.starts[i])
        copy_part(direction, source, edit target, group.shapes[i], spot, offset, start, from, to)
      }
    }
  }
}

// Copies what a part has of its parent's bytes from..to. The part is at `offset` in the parent's
// memory, and at `start` in its bytes.
fn copy_part(
  direction: Direction,
  source: [u8],
  edit target: [u8],
  part: Shape,
  parent: Spot,
  offset: Int,
  start: Int,
  from: Int,
  to: Int,
) {
  spot = parent.moved(offset, start)
  copy_range(
    direction,
    source,
    edit target,
    part,
    spot,
    max(from - start, 0),
    min(to - start, part.size),
  )
}

fn copy_run(direction: Direction, source: [u8], edit target: [u8], spot: Spot, size: Int) {
  (from, to) = match direction {
    :pack => (spot.memory, spot.packed)
    :unpack => (spot.packed, spot.memory)
  }

  target[to..to + size].copy_from(source[from..from + size])
}
