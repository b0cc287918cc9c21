// Descriptions of scattered memory, as callers write them.
import ./addresses { all_within, laid_out, shifted, spread, steps }
import ./periods { copies, cycled }

// The type of one element. Elements are copied as they are, and never converted. The code stands
// for the type in a signature's bytes, so it must never change.
pub table Element | size: Size | code: u8 {
  byte            | 1          | 1
  i8              | 1          | 2
  u8              | 1          | 3
  i16             | 2          | 4
  u16             | 2          | 5
  i32             | 4          | 6
  u32             | 4          | 7
  i64             | 8          | 8
  u64             | 8          | 9
  f16             | 2          | 10
  f32             | 4          | 11
  f64             | 8          | 12
}

// A selection of elements, in order. Offsets and strides count bytes, and may be zero or negative.
pub type Layout =
  // `:run(element, count)` is that many elements, side by side.
  | run(Element, Size)
  // `:repeat(count, stride, inner)` is that many copies of inner, at 0, stride, 2 * stride and on.
  | repeat(Size, Int, Layout)
  // `:list(offsets, inner)` is a copy of inner at each offset.
  | list(List<Int>, Layout)
  // `:group(parts)` is a layout of its own at each offset, as with the fields of a record.
  | group(List<(Int, Layout)>)

// The address of each byte that the layout selects, in order. This defines what a layout means.
pub spec fn Layout.addresses(self) -> [Int] {
  match self {
    :run(element, count) => steps(count * element.size, 1)
    :repeat(count, stride, inner) => spread(steps(count, stride), inner.addresses())
    :list(offsets, inner) => spread(offsets, inner.addresses())
    :group(parts) => laid_out(parts.map(part => part.0), parts.map(part => part.1.addresses()))
  }
}

// The type of each element that the layout selects, in order.
pub spec fn Layout.elements(self) -> [Element] {
  match self {
    :run(element, count) => copies(count, [element])
    :repeat(count, _, inner) => copies(count, inner.elements())
    :list(offsets, inner) => copies(offsets.size, inner.elements())
    :group(parts) => parts.flat_map(part => part.1.elements())
  }
}

// For each byte that the layout selects, the type of its element.
pub spec fn Layout.types(self) -> [Element] {
  match self {
    :run(element, count) => cycled([element], count * element.size)
    :repeat(count, _, inner) => copies(count, inner.types())
    :list(offsets, inner) => copies(offsets.size, inner.types())
    :group(parts) => parts.flat_map(part => part.1.types())
  }
}

pub spec fn group_types(members: [(Int, Layout)]) -> [Element] {
  members.flat_map(part => part.1.types())
}

// What a group with these members selects.
pub spec fn group_addresses(members: [(Int, Layout)]) -> [Int] {
  laid_out(members.map(part => part.0), members.map(part => part.1.addresses()))
}

pub proof fn next_member(members: [(Int, Layout)], i: Int) {
  require 0 <= i < members.size
  claim group_addresses(members[..i + 1])
    == group_addresses(members[..i]) + shifted(members[i].1.addresses(), members[i].0)
  claim group_types(members[..i + 1]) == group_types(members[..i]) + members[i].1.types()
}

// Each byte has one type.
pub proof fn Layout.types_size(self) {
  claim @types().size == @addresses().size

  match self {
    :run(_, _) => {}
    :repeat(count, stride, inner) => {
      inner.types_size()
      if count > 0 {
        addresses.spread_item(steps(count, stride), inner.addresses(), 0)
      }
    }
    :list(offsets, inner) => {
      inner.types_size()
      if offsets.size > 0 { addresses.spread_item(offsets, inner.addresses(), 0) }
    }
    :group(parts) => {
      prove every part in parts { part.1.types().size == part.1.addresses().size } by {
        part.1.types_size()
      }

      prove every i in 0..parts.size {
        group_types(parts[..i + 1]).size == group_addresses(parts[..i + 1]).size
      } by {
        next_member(parts, i)
      }
    }
  }
}

// A repeat or a list that has one copy, and so only moves what's inside it.
pub data SingleCopy { offset: Int, inner: read Layout }

pub fn single_copy(layout: Layout) -> SingleCopy? {
  claim if result is some(single) {
    layout.addresses() == shifted(single.inner.addresses(), single.offset)
      and layout.types() == single.inner.types()
  }

  match layout {
    :repeat(1, _, inner) => SingleCopy { offset: 0, inner }
    :list([offset], inner) => SingleCopy { offset, inner }
    else => none
  }
}

// Whether the layout has only runs and groups. This looks no further than its first repeat or list.
pub fn is_only_runs(layout: Layout) -> Bool {
  match layout {
    :run(_, _) => true
    :group(members) => members.all(member => is_only_runs(member.1))
    :repeat(_, _, _) | :list(_, _) => false
  }
}

// This is the largest Size, so no memory is larger.
pub const max_bytes = 1 << 56

// The layout, or a part of it, selects more than 2^56 bytes or reaches further than that.
pub data TooLarge {}

TooLarge is Shown {
  fn text(self) -> Text { "the layout selects or reaches more than 2^56 bytes" }
}

type Offset = Int where -max_bytes <= it <= max_bytes

// How many bytes a layout selects. They all lie in low..high.
pub data Extent { size: Size, low: Offset, high: Offset }

fn Extent.new(size: i128, low: i128, high: i128) -> Extent fails TooLarge {
  if not (0 <= size <= max_bytes and -max_bytes <= low <= high <= max_bytes) { fail TooLarge {} }
  Extent { size: Int(size), low: Int(low), high: Int(high) }
}

pub fn Extent.run(element: Element, count: Size) -> Extent fails TooLarge {
  Extent(i128(count) * element.size, 0, i128(count) * element.size)
}

// The extent of `count` copies, whose offsets are from `lowest` to `highest`.
pub fn Extent.copies(self, count: Size, lowest: i128, highest: i128) -> Extent fails TooLarge {
  Extent(i128(count) * @size, lowest + @low, highest + @high)
}

pub inline fn Extent.moved(self, offset: i128) -> Extent fails TooLarge {
  @copies(1, offset, offset)
}

// These two refuse a layout that's too large. They come before a shape is built or moved, since
// that uses plain arithmetic, which would overflow.
pub inline fn Extent.check_copies(self, count: Size, lowest: i128, highest: i128) fails TooLarge {
  _ = @copies(count, lowest, highest)
}

pub inline fn Extent.check_moved(self, offset: i128) fails TooLarge { _ = @moved(offset) }

pub fn Extent.joined(self, other: Extent) -> Extent fails TooLarge {
  Extent(@size + other.size, min(@low, other.low), max(@high, other.high))
}

pub spec fn describes(extent: Extent?, selected: [Int]) -> Bool {
  some(known) = extent else return selected.is_empty()
  selected.size == known.size and all_within(selected, known.low, known.high)
}

// Returns none if the layout selects nothing. Once this has succeeded, no sum or difference of the
// layout's offsets can overflow, so `simplify` uses plain arithmetic. It's the plain version of
// the checks in `draft`.
pub fn measure(layout: Layout) -> Extent? fails TooLarge {
  claim if succeeds { describes(result, layout.addresses()) }

  match layout {
    :run(_, 0) | :repeat(0, _, _) => none
    :run(element, count) => Extent.run(element, count)
    :repeat(count, stride, inner) => {
      last = i128(count - 1) * stride
      proof addresses.spread_nothing(steps(count, stride))
      item = try measure(inner)
      proof addresses.spread_extent(
        steps(count, stride),
        inner.addresses(),
        min(last, 0),
        max(last, 0),
        item.low,
        item.high,
      )
      item.copies(count, min(last, 0), max(last, 0))
    }
    :list(offsets, inner) => {
      (lowest, highest) = (try offsets.min(), try offsets.max())
      proof addresses.spread_nothing(offsets)
      item = try measure(inner)
      proof addresses.spread_extent(
        offsets,
        inner.addresses(),
        lowest,
        highest,
        item.low,
        item.high,
      )
      item.copies(offsets.size, lowest, highest)
    }
    :group(parts) => {
      var whole: Extent? = none
      spec (offsets, pieces) = (parts.map(part => part.0), parts.map(part => part.1.addresses()))
      for i, (offset, part) in parts {
        invariant describes(whole, laid_out(offsets[..i], pieces[..i]))

        extent = measure(part) else continue
        moved = extent.copies(1, offset, offset)
        whole = if whole is some(earlier) { earlier.joined(moved) } else { moved }
      }

      whole
    }
  }
}

// The grid has `size` cells along this axis, and the box has `count` of them, from `start`.
pub data Axis { size: Size, start: Size = 0, count: Size }

// The box sticks out of the grid along this axis, counting from 0.
pub data OutsideGrid { axis: Size }

OutsideGrid is Shown {
  fn text(self) -> Text { "the box sticks out of the grid along axis {@axis}" }
}

// Selects a box of a grid whose cells are one element each. Cells along the last axis are side by
// side in memory, as in C. For a cell of several elements, add an axis.
pub fn Layout.box(element: Element, axes: [Axis]) -> Layout fails OutsideGrid | TooLarge {
  claim never panics

  var box: Layout = :run(element, 1), stride: Int = element.size, corner = 0
  for i, axis in reverse axes {
    invariant 0 <= stride <= max_bytes and (stride == 0 or corner < stride)

    if axis.start + axis.count > axis.size { fail OutsideGrid { axis: i } }
    if i128(stride) * axis.size > max_bytes { fail TooLarge {} }
    box = :repeat(axis.count, stride, box)

    // An empty box has no corner, and may start outside the grid.
    if axis.count > 0 { corner += axis.start * stride }
    stride *= axis.size
  }

  :list([corner], box)
}
