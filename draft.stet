// Measures a layout, lists its types and simplifies it, all in one walk.
//
// A long random list is full of short stretches that are regular by chance. Finding them costs far
// more than a transfer, and stepping in and out of them makes the transfer slower. So a long list
// that's mostly irregular is kept in one piece, as a *draft*, and so is everything around it. A
// draft stands for the calls to the simplifier that were put off, and `finished` makes those calls.
import ./gaps { Gaps }
import ./layout { Extent, Layout, TooLarge }
import ./runs { Members, Runs }
import ./shape { Placed, Shape }
import ./signature { Signature }
import ./simplify { Parts, block_heads, from_first, grouped, listed, repeated }
import ./spacing
import ./weave { Weave }

// A list is long if it has this many items. Tests pass smaller numbers.
pub const long_list = 256

// Returns none if the layout selects nothing, and otherwise adds its element types to `types`.
pub fn draft(layout: Layout, edit types: Signature, long: Size) -> Placed? fails TooLarge {
  require long >= 2

  // allow(may-not-terminate): it walks down the layout, which the caller has already built.
  match layout {
    :run(_, 0) | :repeat(0, _, _) | :list([], _) => none
    :run(element, count) => {
      size = Extent.run(element, count).size
      types.add_run(element, size)
      Placed { offset: 0, shape: Shape.run(size) }
    }
    :repeat(_, _, inner) | :list(_, inner) => {
      var item_types = Signature.empty()
      item = try draft(inner, edit item_types, long)
      draft_copies(layout, item, item_types, edit types, long)
    }
    :group(members) => draft_members(layout, members, edit types, long)
  }
}

// Drafts a repeat or a list, whose item has been drafted already.
fn draft_copies(
  layout: Layout,
  take item: Placed,
  take item_types: Signature,
  edit types: Signature,
  long: Size,
) -> Placed fails TooLarge {
  require long >= 2

  if layout is :repeat(count, stride, _) {
    last = i128(count - 1) * stride
    _ = extent(item).copies(count, min(last, 0), max(last, 0))
    types.add_items(count, item_types)
    return Placed { offset: item.offset, shape: draft_repeat(count, stride, take item.shape) }
  }

  :list(offsets, _) = layout else panic("the layout is a repeat or a list")
  gaps = gaps_if_long(offsets, long)
  (first, last) = (offsets[0], offsets[offsets.size - 1])
  (lowest, highest) = if gaps is none {
    (offsets.min() else never, offsets.max() else never)
  } else {
    (first, last)
  }

  _ = extent(item).copies(offsets.size, lowest, highest)
  types.add_items(offsets.size, item_types)
  Placed { offset: first + item.offset, shape: draft_list(offsets, gaps, take item.shape, long) }
}

// Tries the two quick ways to read a long group, and then the general way.
fn draft_members(
  group: Layout,
  members: [(Int, Layout)],
  edit types: Signature,
  long: Size,
) -> Placed? fails TooLarge {
  require long >= 2

  if members.size >= long and Weave.of(members) is some(weave) {
    types.add_rounds(weave.rounds, signature.of(:group(members[..weave.strands.size])))
    return Placed { offset: weave.origin, shape: Shape.weave(weave) }
  }

  if count_members(members, long) >= long and Members.of(members) is some(found) {
    match found.only_element() {
      some(element) => types.add_run(element, found.size())
      none => types.add_items(1, signature.of(group))
    }

    origin = found.origin
    return Placed { offset: origin, shape: draft_runs(found.into_runs(), long) }
  }

  var parts = Parts.of([], [])
  _ = try add_members(edit parts, edit types, 0, members, long)
  Placed { offset: parts.offsets[0], shape: draft_group(parts) }
}

fn extent(placed: Placed) -> Extent {
  Placed { offset, shape } = placed
  Extent { size: shape.size, low: offset + shape.low, high: offset + shape.high }
}

// Counts a group's members, with those of any groups among them, but stops once it has `enough`.
fn count_members(members: [(Int, Layout)], enough: Size) -> Int {
  var count = members.size
  for (_, member) in members {
    if count >= enough { break }
    if member is :group(inner) { count += count_members(inner, enough - count) }
  }

  count
}

// Adds a group's members at `origin`, opening up any groups among them, and returns its extent.
fn add_members(
  edit parts: Parts,
  edit types: Signature,
  origin: i128,
  members: [(Int, Layout)],
  long: Size,
) -> Extent? fails TooLarge {
  require long >= 2

  var whole: Extent? = none
  for (offset, member) in members {
    reach = if member is :group(inner) {
      add_members(edit parts, edit types, origin + offset, inner, long)
    } else {
      add_part(edit parts, edit types, origin + offset, member, long)
    }

    moved = (reach else continue).copies(1, offset, offset)
    whole = if whole is some(earlier) { earlier.joined(moved) } else { moved }
  }

  whole
}

fn add_part(
  edit parts: Parts,
  edit types: Signature,
  origin: i128,
  member: Layout,
  long: Size,
) -> Extent? fails TooLarge {
  require long >= 2

  part = try draft(member, edit types, long)
  reach = extent(part)
  _ = reach.copies(1, origin, origin)

  // Only the simplifier opens up a group that's behind a single copy, which keeps shapes shallow.
  is_unopened = part.shape.is_draft and part.shape.form is :group(_)
  parts.push(
    Int(origin + part.offset),
    if is_unopened { finished(part.shape) } else { take part.shape },
  )
  reach
}

fn draft_repeat(count: Size, stride: Int, take inner: Shape) -> Shape {
  require count >= 1

  if count == 1 or not inner.is_draft { return repeated(count, stride, inner) }
  Shape.repeat(count, stride, inner).as_draft()
}

fn gaps_if_long(offsets: [Int], long: Size) -> Gaps? {
  require long >= 2

  if offsets.size >= long { Gaps.of(offsets) } else { none }
}

// Spacing that covers the whole list is found here, just as `listed` would find it.
fn draft_list(offsets: [Int], take gaps: Gaps?, take inner: Shape, long: Size) -> Shape {
  require offsets.size >= 1, long >= 2

  if offsets.size == 1 or (offsets.size < long and not inner.is_draft) {
    return listed(offsets, inner)
  }

  if spacing.even_stride(offsets) is some(stride) {
    return draft_repeat(offsets.size, stride, inner)
  }

  if spacing.smallest_block(offsets, 2, (_, _) => true) is some(size) {
    (heads, first) = (block_heads(offsets, size), offsets[..size])

    // allow(may-not-terminate): both lists are shorter than this one.
    block = draft_list(first, gaps_if_long(first, long), inner, long)
    return draft_list(heads, gaps_if_long(heads, long), block, long)
  }

  is_regular = spacing.is_mostly_regular(offsets.size - 1, (i, j) => {
    offsets[i + 1] - offsets[i] == offsets[j + 1] - offsets[j]
  })

  if is_regular and not inner.is_draft { return listed(offsets, inner) }
  match take gaps {
    some(rising) => Shape.rising(rising, inner)
    none => Shape.list(from_first(offsets), inner).as_draft()
  }
}

fn draft_group(take parts: Parts) -> Shape {
  require parts.shapes.size >= 1

  settled = parts.shapes.count(part => not part.is_draft)
  if settled == parts.shapes.size { return grouped(parts) }

  // That many other parts may have a regular stretch of their own.
  if settled >= spacing.min_stretch {
    return grouped(Parts.of(parts.offsets, parts.shapes.map(finished)))
  }

  offsets = from_first(parts.offsets)
  var shapes = parts.into_shapes()
  if shapes.size == 1 { shapes.remove(0) } else { Shape.group(offsets, shapes).as_draft() }
}

// This takes the same steps as `grouped`: it looks for a block, joins, and looks for a block again.
fn draft_runs(take runs: Runs, long: Size) -> Shape {
  require long >= 2

  if draft_blocks(runs, long) is some(shape) { return shape }
  runs.join()
  if draft_blocks(runs, long) is some(shape) { return shape }
  if runs.count() < long or runs.is_mostly_regular() {
    return grouped(first_runs(runs, runs.count()))
  }

  Shape.runs(runs)
}

fn draft_blocks(runs: Runs, long: Size) -> Shape? {
  require long >= 2

  block = try runs.smallest_block()
  heads = List.filled_by(runs.count() / block, i => Int(runs.offsets[i * block]))
  draft_list(heads, gaps_if_long(heads, long), grouped(first_runs(runs, block)), long)
}

fn first_runs(runs: Runs, count: Size) -> Parts {
  offsets = List.filled_by(count, i => Int(runs.offsets[i]))
  Parts.of(offsets, List.filled_by(count, i => Shape.run(runs.size_of(i))))
}

// Returns the shape that `simplify` makes of the same layout.
pub fn finished(shape: Shape) -> Shape {
  if not shape.is_draft { return shape }
  match shape.form {
    :run => shape
    :repeat(count, stride, inner) => repeated(count, stride, finished(inner))
    :list(offsets, inner) => listed(offsets, finished(inner))
    :rising(gaps, inner) => listed(gaps.list(), finished(inner))
    :group(group) => grouped(Parts.of(group.offsets, group.shapes.map(finished)))
    :runs(runs) => grouped(first_runs(runs, runs.count()))
    :weave(weave) => {
      var parts = Parts.of([], [])
      weave.each_run((offset, size) => parts.push(offset, Shape.run(size)))
      grouped(parts)
    }
  }
}
