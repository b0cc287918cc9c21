// Turns a layout into a shape that selects the same bytes in the same order.
//
// It works from the leaves up. Each function below is given shapes that are already simplified.
import ./layout { Layout }
import ./shape { Placed, Shape }
import ./spacing { Stretch }

// Returns none if the layout selects nothing. It must have passed `measure`.
pub fn simplify(layout: Layout) -> Placed? {
  match layout {
    :run(_, 0) | :repeat(0, _, _) | :list([], _) => none
    :run(element, count) => Placed { offset: 0, shape: Shape.run(count * element.size) }
    :repeat(count, stride, inner) => {
      Placed { offset, shape } = try simplify(inner)
      Placed { offset, shape: repeated(count, stride, shape) }
    }
    :list(offsets, inner) => {
      Placed { offset, shape } = try simplify(inner)
      Placed { offset: offsets[0] + offset, shape: listed(offsets, shape) }
    }
    :group(members) => {
      var parts = Parts {}
      for (member_offset, member) in members {
        Placed { offset, shape } = simplify(member) else continue
        parts.push(member_offset + offset, shape)
      }

      offset = try parts.offsets.first()
      Placed { offset, shape: grouped(parts) }
    }
  }
}

// Returns `count` copies of inner, `stride` apart.
fn repeated(count: Size, stride: Int, take inner: Shape) -> Shape {
  require count >= 1

  if count == 1 { return inner }
  if inner.form is :run and stride == inner.size { return Shape.run(count * inner.size) }

  // Each copy may carry on just where the one before it left off.
  if inner.form is :repeat(inner_count, inner_stride, item)
      and stride == inner_count * inner_stride {
    return Shape.repeat(count * inner_count, inner_stride, item)
  }

  Shape.repeat(count, stride, inner)
}

// Returns a copy of inner at each offset, measured from the first.
fn listed(offsets: [Int], take inner: Shape) -> Shape {
  require offsets.size >= 1

  if offsets.size == 1 { return inner }
  if spacing.even_stride(offsets) is some(stride) { return repeated(offsets.size, stride, inner) }
  if spacing.smallest_block(offsets, 2, (_, _) => true) is some(block) {
    return listed(block_heads(offsets, block), listed(offsets[..block], inner))
  }

  // Each stretch gets its own copy of inner, so splitting around a large one would multiply it.
  if inner.weight() <= max_copied_weight {
    stretches = spacing.stretches(offsets, (_, _) => true)
    if not stretches.is_empty() { return grouped(split_list(offsets, inner, stretches)) }
  }

  Shape.list(from_first(offsets), inner)
}

const max_copied_weight = 64

// Returns a list as parts: a repeat for each stretch, and a shorter list for what's between them.
fn split_list(offsets: [Int], inner: Shape, stretches: [Stretch]) -> Parts {
  var parts = Parts {}, done = 0
  for stretch in stretches {
    Stretch { start, period, count, stride } = stretch
    if done < start {
      parts.push(offsets[done], listed(offsets[done..start], inner))
    }

    parts.push(
      offsets[start],
      repeated(count, stride, listed(offsets[start..start + period], inner)),
    )
    done = stretch.end()
  }

  if done < offsets.size { parts.push(offsets[done], listed(offsets[done..], inner)) }
  parts
}

// The parts of a group: `shapes[i]` is at `offsets[i]`.
type Parts { offsets: List<Int> = [], shapes: List<Shape> = [] }

fn Parts.push(edit self, offset: Int, take shape: Shape) {
  @offsets.push(offset)
  @shapes.push(shape)
}

// Most shapes that differ have different sizes, and testing those first saves a call.
inline fn Parts.is_alike(self, i: Int, j: Int) -> Bool {
  @shapes[i].size == @shapes[j].size and @shapes[i] == @shapes[j]
}

fn Parts.slice(self, start: Size, count: Size) -> Parts {
  Parts { offsets: copy @offsets[start..start + count], shapes: copy @shapes[start..start + count] }
}

// Adds a part, opening it up if it's a group, and joining it to the last one if it continues that.
fn Parts.merge(edit self, offset: Int, take shape: Shape) {
  if shape.form is :group(_) {
    :group(group) = shape.into_form() else panic("the shape is a group")
    for i, part in take group.shapes { @merge(offset + group.offsets[i], part) }
  } else if @offsets.last() is some(previous)
      and joined(@shapes[@shapes.size - 1], offset - previous, shape) is some(both) {
    @offsets.pop()
    @shapes.pop()
    @merge(previous, both)
  } else {
    @push(offset, shape)
  }
}

// Returns the parts one after another, measured from the first.
fn grouped(take parts: Parts) -> Shape {
  require parts.shapes.size >= 1

  // This comes before joining, which would hide a block whose copies sometimes touch.
  if as_blocks(parts) is some(shape) { return shape }

  var merged = Parts {}
  for i, shape in take parts.shapes { merged.merge(parts.offsets[i], shape) }
  if merged.shapes.size == 1 { return merged.shapes.remove(0) }
  if as_blocks(merged) is some(shape) { return shape }

  stretches = spacing.stretches(merged.offsets, (i, j) => merged.is_alike(i, j))
  if not stretches.is_empty() { return grouped(rolled_up(merged, stretches)) }
  Shape.group(from_first(merged.offsets), take merged.shapes)
}

// Returns the parts with each stretch replaced by one repeat.
fn rolled_up(parts: Parts, stretches: [Stretch]) -> Parts {
  var rolled = Parts {}, done = 0
  for stretch in stretches {
    Stretch { start, period, count, stride } = stretch
    for i in done..start { rolled.push(parts.offsets[i], parts.shapes[i]) }
    rolled.push(parts.offsets[start], repeated(count, stride, grouped(parts.slice(start, period))))
    done = stretch.end()
  }

  for i in done..parts.shapes.size { rolled.push(parts.offsets[i], parts.shapes[i]) }
  rolled
}

// If the parts are copies of their first few, returns them as a list of that block.
fn as_blocks(parts: Parts) -> Shape? {
  block = try spacing.smallest_block(parts.offsets, 1, (i, j) => parts.is_alike(i, j))
  listed(block_heads(parts.offsets, block), grouped(parts.slice(0, block)))
}

// Returns one shape for `first` followed by `second` at `distance`, if the second continues the
// first.
fn joined(first: Shape, distance: Int, second: Shape) -> Shape? {
  if first.form is :run and second.form is :run and distance == first.size {
    return Shape.run(first.size + second.size)
  }

  if first.form is :repeat(count, stride, item) and distance == count * stride {
    if second == item { return Shape.repeat(count + 1, stride, item) }
    if second.form is :repeat(more, next_stride, next_item)
        and next_stride == stride
        and next_item == item {
      return Shape.repeat(count + more, stride, item)
    }
  }

  if second.form is :repeat(count, stride, item) and distance == stride and first == item {
    return Shape.repeat(count + 1, stride, item)
  }

  none
}

fn from_first(offsets: [Int]) -> List<Int> { offsets.map(offset => offset - offsets[0]) }

fn block_heads(offsets: [Int], block: Size) -> List<Int> {
  List.filled_by(offsets.size / block, i => offsets[i * block])
}
