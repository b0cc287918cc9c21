// Turns a layout into a shape that selects the same bytes in the same order.
//
// It works from the leaves up. Each function below is given shapes that are already simplified.
import ./addresses { anchored, laid_out, shifted, spread, steps }
import ./layout { Layout, is_only_runs, single_copy }
import ./shape { Group, Placed, Shape }
import ./spacing { Stretch }

// Returns none if the layout selects nothing. It must have passed `measure`. Plans are made by
// `draft`, which is quicker, and is tested against this plain version.
pub fn simplify(layout: Layout) -> Placed? {
  claim layout.addresses()
    == if result is some(placed) { shifted(placed.shape.addresses(), placed.offset) } else { [] }

  // allow(may-not-terminate): it walks down the layout, which the caller has already built.
  match layout {
    :run(_, 0) | :repeat(0, _, _) | :list([], _) => none
    :run(element, count) => Placed { offset: 0, shape: Shape.run(count * element.size) }
    :repeat(count, stride, inner) => {
      proof addresses.spread_nothing(steps(count, stride))
      Placed { offset, shape } = try simplify(inner)
      proof addresses.spread_shift(steps(count, stride), shape.addresses(), offset)
      Placed { offset, shape: repeated(count, stride, shape) }
    }
    :list(offsets, inner) => {
      proof addresses.spread_nothing(offsets)
      Placed { offset, shape } = try simplify(inner)
      proof addresses.spread_from_first(offsets, shape.addresses())
      proof addresses.spread_shift(offsets, shape.addresses(), offset)
      Placed { offset: offsets[0] + offset, shape: listed(offsets, shape) }
    }
    :group(_) => {
      var parts = Parts {}

      parts.add_layout(0, layout)
      offset = try parts.offsets.first()
      proof addresses.laid_out_from_first(parts.offsets, parts.pieces())
      Placed { offset, shape: grouped(parts) }
    }
  }
}

// Adds a layout's parts. Groups and single copies inside groups are opened up before they're
// simplified, or a layout that was built by adding one member at a time would be simplified again
// for each member. A single copy that has only runs is left whole, as it is in `draft`.
//
// The offset is an i128 because a member that selects nothing may be anywhere.
fn Parts.add_layout(edit self, offset: i128, layout: Layout) {
  claim @addresses() == (old self).addresses() + shifted(layout.addresses(), offset)

  if layout is :group(members) {
    spec (offsets, pieces) = (members.map(part => part.0), members.map(part => part.1.addresses()))
    for i, (member_offset, member) in members {
      invariant @addresses()
        == (old self).addresses() + shifted(laid_out(offsets[..i], pieces[..i]), offset)

      @add_layout(offset + member_offset, member)
    }
  } else if single_copy(layout) is some(single) and not is_only_runs(single.inner) {
    @add_layout(offset + single.offset, single.inner)
  } else if simplify(layout) is some(placed) {
    @push(Int(offset + placed.offset), placed.shape)
  }
}

// Returns `count` copies of inner, `stride` apart.
pub fn repeated(count: Size, stride: Int, take inner: Shape) -> Shape {
  require count >= 1
  claim result.addresses() == spread(steps(count, stride), (old inner).addresses())

  if count == 1 { return inner }
  proof addresses.steps_of_steps(count, inner.size, 1)
  if inner.form is :run and stride == inner.size { return Shape.run(count * inner.size) }

  // Each copy may carry on just where the one before it left off.
  if inner.form is :repeat(inner_count, inner_stride, item)
      and stride == inner_count * inner_stride {
    proof addresses.spread_twice(
      steps(count, stride),
      steps(inner_count, inner_stride),
      item.addresses(),
    )
    return Shape.repeat(count * inner_count, inner_stride, item)
  }

  Shape.repeat(count, stride, inner)
}

// Returns a copy of inner at each offset, measured from the first.
pub fn listed(offsets: [Int], take inner: Shape) -> Shape {
  require offsets.size >= 1
  claim result.addresses() == spread(anchored(offsets), (old inner).addresses())

  proof addresses.spread_from_first(offsets, inner.addresses())
  if offsets.size == 1 { return inner }
  if spacing.even_stride(offsets) is some(stride) { return repeated(offsets.size, stride, inner) }
  if spacing.smallest_block(offsets, 2, (_, _) => true) is some(block) {
    heads = block_heads(offsets, block)
    proof addresses.spread_blocks(offsets, inner.addresses(), block, heads)

    // allow(may-not-terminate): here and in `grouped`, each round leaves fewer items to arrange.
    return listed(heads, listed(offsets[..block], inner))
  }

  // Each stretch gets its own copy of inner, so splitting around a large one would multiply it.
  if inner.weight() <= max_copied_weight {
    stretches = spacing.stretches(offsets, (_, _) => true)
    if not stretches.is_empty() {
      parts = split_list(offsets, inner, stretches)
      proof addresses.laid_out_shift(parts.offsets, parts.pieces(), -offsets[0])
      return grouped(parts)
    }
  }

  Shape.list(from_first(offsets), inner)
}

const max_copied_weight = 64

// Returns a list as parts: a repeat for each stretch, and a shorter list for what's between them.
fn split_list(offsets: [Int], inner: Shape, stretches: [Stretch]) -> Parts {
  proved require spacing.all_fit(stretches, offsets)
  claim result.addresses() == spread(offsets, inner.addresses())
  claim if offsets.size > 0 { result.offsets.first() == offsets[0] }

  spec piece = inner.addresses()
  var parts = Parts {}, done = 0
  for stretch in stretches {
    invariant 0 <= done <= offsets.size and parts.addresses() == spread(offsets[..done], piece)
    invariant if done == 0 { parts.offsets.is_empty() } else { parts.offsets.first() == offsets[0] }

    Stretch { start, period, count, stride } = stretch
    proof addresses.spread_next(offsets, piece, done, start)
    proof addresses.spread_stretch(offsets, piece, start, period, count, stride)
    if done < start {
      parts.push(offsets[done], listed(offsets[done..start], inner))
    }

    parts.push(
      offsets[start],
      repeated(count, stride, listed(offsets[start..start + period], inner)),
    )
    done = stretch.end()
  }

  proof addresses.spread_next(offsets, piece, done, offsets.size)
  if done < offsets.size { parts.push(offsets[done], listed(offsets[done..], inner)) }
  parts
}

// The parts of a group: `shapes[i]` is at `offsets[i]`.
pub type Parts { pub readonly offsets: List<Int> = [], pub readonly shapes: List<Shape> = [] }
  claim @offsets.size == @shapes.size

pub fn Parts.of(take offsets: List<Int>, take shapes: List<Shape>) -> Parts {
  require offsets.size == shapes.size

  Parts { offsets, shapes }
}

pub fn Parts.into_shapes(take self) -> List<Shape> { take @shapes }

pub spec fn Parts.pieces(self) -> [List<Int>] { @shapes.map(part => part.addresses()) }

pub spec fn Parts.addresses(self) -> [Int] { laid_out(@offsets, @pieces()) }

pub spec fn Parts.addresses_from_first(self) -> [Int] { laid_out(anchored(@offsets), @pieces()) }

pub fn Parts.push(edit self, offset: Int, take shape: Shape) {
  claim @addresses() == (old self).addresses() + shifted((old shape).addresses(), offset)
  claim @offsets == old @offsets + [offset]

  @offsets.push(offset)
  @shapes.push(shape)
}

// Most shapes that differ have different sizes, and testing those first saves a call.
inline fn Parts.is_alike(self, i: Int, j: Int) -> Bool {
  @shapes[i].size == @shapes[j].size and @shapes[i] == @shapes[j]
}

fn Parts.slice(self, start: Size, count: Size) -> Parts {
  claim result.offsets == @offsets[start..start + count]
    and result.pieces() == @pieces()[start..start + count]

  Parts { offsets: copy @offsets[start..start + count], shapes: copy @shapes[start..start + count] }
}

// Adds a part, or each of its own parts if it's a group. Those are never groups themselves.
fn Parts.merge(edit self, offset: Int, take shape: Shape) {
  claim @offsets.first() == some((old @offsets).first() else offset)
  claim @addresses() == (old self).addresses() + shifted((old shape).addresses(), offset)

  if shape.form is :group(_) {
    :group(group) = shape.into_form() else panic("the shape is a group")
    Group { offsets, shapes, .. } = take group
    spec pieces = shapes.map(part => part.addresses())
    for i, part in take shapes {
      invariant @addresses()
        == (old self).addresses() + shifted(laid_out(offsets[..i], pieces[..i]), offset)
      invariant @offsets.first()
        == if i == 0 { (old @offsets).first() } else { some((old @offsets).first() else offset) }

      @join(offset + offsets[i], part)
    }
  } else {
    @join(offset, shape)
  }
}

// Adds a part, joined to as many of the last ones as it continues. That can be all of them.
fn Parts.join(edit self, offset: Int, take shape: Shape) {
  claim @offsets.first() == some((old @offsets).first() else offset)
  claim @addresses() == (old self).addresses() + shifted((old shape).addresses(), offset)

  spec whole = @addresses() + shifted(shape.addresses(), offset)
  var at = offset, part = shape
  while @offsets.last() is some(previous)
      and joined(@shapes[@shapes.size - 1], at - previous, part) is some(both) {
    invariant @addresses() + shifted(part.addresses(), at) == whole
    invariant (@offsets.first() else at) == ((old @offsets).first() else offset)
    decreases @offsets.size

    @offsets.pop()
    @shapes.pop()
    (at, part) = (previous, both)
  }

  @push(at, part)
}

proof fn same_from_first(a: Parts, b: Parts) {
  require a.offsets.size >= 1,
    a.offsets.first() == b.offsets.first(),
    a.addresses() == b.addresses()
  claim a.addresses_from_first() == b.addresses_from_first()

  addresses.laid_out_shift(a.offsets, a.pieces(), -a.offsets[0])
  addresses.laid_out_shift(b.offsets, b.pieces(), -a.offsets[0])
}

// Returns the parts one after another, measured from the first.
pub fn grouped(take parts: Parts) -> Shape {
  require parts.shapes.size >= 1
  claim result.addresses() == (old parts).addresses_from_first()

  // This comes before joining, which would hide a block whose copies sometimes touch.
  if as_blocks(parts) is some(shape) { return shape }

  var merged = Parts {}
  spec pieces = parts.pieces()
  Parts { offsets, shapes } = take parts
  for i, shape in take shapes {
    invariant merged.addresses() == laid_out(offsets[..i], pieces[..i])
    invariant merged.offsets.first() == offsets[..i].first()

    proof addresses.laid_out_next(offsets, pieces, i)
    merged.merge(offsets[i], shape)
  }

  proof same_from_first(merged, old parts)
  if merged.shapes.size == 1 { return merged.shapes.remove(0) }
  if as_blocks(merged) is some(shape) { return shape }

  stretches = spacing.stretches(merged.offsets, (i, j) => merged.is_alike(i, j))
  if not stretches.is_empty() {
    rolled = rolled_up(merged, stretches)
    proof same_from_first(rolled, merged)
    return grouped(rolled)
  }

  Shape.group(from_first(merged.offsets), take merged.shapes)
}

// Returns the parts with each stretch replaced by one repeat.
fn rolled_up(parts: Parts, stretches: [Stretch]) -> Parts {
  proved require spacing.all_fit(stretches, parts.offsets)
  proved require every stretch in stretches {
    every i in stretch.start + stretch.period..stretch.start + stretch.period * stretch.count {
      parts.pieces()[i] == parts.pieces()[i - stretch.period]
    }
  }

  claim result.addresses() == parts.addresses() and result.offsets.first() == parts.offsets.first()

  var rolled = Parts {}, done = 0
  for stretch in stretches {
    Stretch { start, period, count, stride } = stretch
    rolled.push_range(parts, done, start)
    proof addresses.laid_out_stretch(parts.offsets, parts.pieces(), start, period, count, stride)
    rolled.push(parts.offsets[start], repeated(count, stride, grouped(parts.slice(start, period))))
    done = stretch.end()
  }

  rolled.push_range(parts, done, parts.shapes.size)
  rolled
}

// These parts select what the first `count` of the others do.
spec fn Parts.is_start_of(self, others: Parts, count: Int) -> Bool {
  0 <= count <= others.offsets.size
    and @addresses() == laid_out(others.offsets[..count], others.pieces()[..count])
    and @offsets.first() == others.offsets[..count].first()
}

fn Parts.push_range(edit self, others: Parts, from: Int, to: Int) {
  proved require @is_start_of(others, from), from <= to <= others.offsets.size
  claim @is_start_of(others, to)

  for i in from..to { @push(others.offsets[i], others.shapes[i]) }
}

// If the parts are copies of their first few, returns them as a list of that block.
fn as_blocks(parts: Parts) -> Shape? {
  claim if result is some(shape) { shape.addresses() == parts.addresses_from_first() }

  block = try spacing.smallest_block(parts.offsets, 1, (i, j) => parts.is_alike(i, j))
  heads = block_heads(parts.offsets, block)
  spec first = laid_out(anchored(parts.offsets[..block]), parts.pieces()[..block])
  proof addresses.laid_out_blocks(parts.offsets, parts.pieces(), block, heads)
  proof addresses.laid_out_shift(parts.offsets, parts.pieces(), -heads[0])
  proof addresses.spread_shift(heads, first, -heads[0])
  listed(heads, grouped(parts.slice(0, block)))
}

// Returns one shape for `first` followed by `second` at `distance`, if the second continues the
// first.
fn joined(first: Shape, distance: Int, second: Shape) -> Shape? {
  claim if result is some(both) {
    both.addresses() == first.addresses() + shifted(second.addresses(), distance)
  }

  if first.form is :run and second.form is :run and distance == first.size {
    return Shape.run(first.size + second.size)
  }

  if first.form is :repeat(count, stride, item) and distance == count * stride {
    if second == item { return Shape.repeat(count + 1, stride, item) }
    if second.form is :repeat(more, next_stride, next_item)
        and next_stride == stride
        and next_item == item {
      proof addresses.repeat_join(count, more, stride, item.addresses())
      return Shape.repeat(count + more, stride, item)
    }
  }

  if second.form is :repeat(count, stride, item) and distance == stride and first == item {
    proof addresses.repeat_join(1, count, stride, item.addresses())
    return Shape.repeat(count + 1, stride, item)
  }

  none
}

pub fn from_first(offsets: [Int]) -> List<Int> {
  claim result == anchored(offsets)

  offsets.map(offset => offset - offsets[0])
}

pub fn block_heads(offsets: [Int], block: Size) -> List<Int> {
  List.filled_by(offsets.size / block, i => offsets[i * block])
}
