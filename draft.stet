// Measures a layout, lists its types and simplifies it, all in one walk.
//
// A long random list is full of short stretches that are regular by chance. Finding them costs far
// more than a transfer, and stepping in and out of them makes the transfer slower. So a long list
// that's mostly irregular is kept in one piece, as a *draft*, and so is everything around it. So is
// one whose stretches would take more memory than its offsets do. A draft stands for the calls to
// the simplifier that were put off, and `finished` makes those calls.
import ./addresses { anchored, laid_out, shifted, spread, steps }
import ./gaps { Gaps }
import ./layout {
  Extent, Layout, TooLarge, group_addresses, group_types, is_only_runs, next_member, single_copy,
}
import ./periods { copies }
import ./runs { Members, Runs }
import ./shape { Placed, Shape }
import ./signature { Signature }
import ./simplify { Parts, block_heads, from_first, grouped, listed, repeated }
import ./spacing
import ./splitting { split_if_worthwhile, whole_bytes }
import ./weave { Weave, round_pieces, round_places, woven }

// A list is long if it has this many items. Tests pass smaller numbers.
pub const long_list = 256

spec fn selected(placed: Placed?) -> [Int] {
  if placed is some(found) { found.addresses() } else { [] }
}

// Returns none if the layout selects nothing, and otherwise adds its element types to `types`.
pub fn draft(layout: Layout, edit types: Signature, long: Size) -> Placed? fails TooLarge {
  require long >= 2
  claim if succeeds { selected(result) == layout.addresses() }
  claim if succeeds { types.types() == (old types).types() + layout.types() }

  // A single copy's types go straight into `types`, or each level would move all those inside it.
  if single_copy(layout) is some(single) {
    // allow(may-not-terminate): it walks down the layout, which the caller has already built.
    item = try draft(single.inner, edit types, long)
    extent(item).check_moved(single.offset)
    return Placed { offset: single.offset + item.offset, shape: take item.shape }
  }

  match layout {
    :run(_, 0) | :repeat(0, _, _) | :list([], _) => none
    :run(element, count) => {
      size = Extent.run(element, count).size
      types.add_run(element, size)
      Placed { offset: 0, shape: Shape.run(size) }
    }
    :repeat(_, _, inner) | :list(_, inner) => {
      var item_types = Signature.empty()
      proof addresses.spread_nothing(copy_offsets(layout))
      proof inner.types_size()
      item = try draft(inner, edit item_types, long)
      draft_copies(layout, item, item_types, edit types, long)
    }
    :group(members) => draft_members(layout, members, edit types, long)
  }
}

// Where a repeat or a list has its copies.
spec fn copy_offsets(layout: Layout) -> [Int] {
  match layout {
    :repeat(count, stride, _) => steps(count, stride)
    :list(offsets, _) => offsets
    else => []
  }
}

// Drafts a repeat or a list of two or more copies, whose item has been drafted already.
fn draft_copies(
  layout: Layout,
  take item: Placed,
  take item_types: Signature,
  edit types: Signature,
  long: Size,
) -> Placed fails TooLarge {
  require long >= 2
  claim if succeeds {
    result.addresses() == spread(copy_offsets(layout), item.addresses())
  }

  proof addresses.spread_shift(copy_offsets(layout), item.shape.addresses(), item.offset)
  if layout is :repeat(count, stride, _) {
    last = i128(count - 1) * stride
    extent(item).check_copies(count, min(last, 0), max(last, 0))
    types.add_items(count, item_types)
    return Placed { offset: item.offset, shape: draft_repeat(count, stride, take item.shape) }
  }

  :list(offsets, _) = layout else panic("the layout is a repeat or a list")
  gaps = gaps_if_long(offsets, long)
  (first, last) = (offsets[0], offsets[offsets.size - 1])
  (lowest, highest) = if gaps is none {
    (offsets.min() else never, offsets.max() else never)
  } else {
    (first, last)
  }

  extent(item).check_copies(offsets.size, lowest, highest)
  types.add_items(offsets.size, item_types)
  proof addresses.spread_from_first(offsets, item.shape.addresses())
  Placed { offset: first + item.offset, shape: draft_list(offsets, gaps, take item.shape, long) }
}

// Tries the two quick ways to read a long group, and then the general way.
fn draft_members(
  group: Layout,
  members: [(Int, Layout)],
  edit types: Signature,
  long: Size,
) -> Placed? fails TooLarge {
  require long >= 2
  proved require group is :group(given) and given == members
  claim if succeeds { selected(result) == group_addresses(members) }
  claim if succeeds { types.types() == (old types).types() + group_types(members) }

  if members.size >= long and Weave.of(members) is some(weave) {
    types.add_rounds(weave.rounds, signature.of(:group(members[..weave.strands.size])))
    return Placed { offset: weave.origin, shape: Shape.weave(weave) }
  }

  if count_members(members, long) >= long and Members.of(members) is some(found) {
    proof group.types_size()
    match found.only_element() {
      some(element) => types.add_run(element, found.size())
      none => types.add_items(1, signature.of(group))
    }

    origin = found.origin
    return Placed { offset: origin, shape: draft_runs(found.into_runs(), long) }
  }

  var parts = Parts.of([], [])
  _ = try add_members(edit parts, edit types, 0, members, long)
  proof addresses.laid_out_from_first(parts.offsets, parts.pieces())
  Placed { offset: parts.offsets[0], shape: draft_group(parts) }
}

fn extent(placed: Placed) -> Extent {
  Placed { offset, shape } = placed
  Extent { size: shape.size, low: offset + shape.low, high: offset + shape.high }
}

// Counts a group's members, with those of any groups among them, but stops once it has `enough`.
fn count_members(members: [(Int, Layout)], enough: Size) -> Int {
  var count = members.size
  for (_, member) in members {
    if count >= enough { break }
    if member is :group(inner) { count += count_members(inner, enough - count) }
  }

  count
}

// Adds a group's members at `origin`, and returns its extent.
fn add_members(
  edit parts: Parts,
  edit types: Signature,
  origin: i128,
  members: [(Int, Layout)],
  long: Size,
) -> Extent? fails TooLarge {
  require long >= 2
  claim if succeeds {
    parts.addresses() == (old parts).addresses() + shifted(group_addresses(members), origin)
  }

  claim if succeeds { (result is none) == group_addresses(members).is_empty() }
  claim if succeeds { types.types() == (old types).types() + group_types(members) }

  var whole: Extent? = none
  for i, (offset, member) in members {
    invariant (whole is none) == group_addresses(members[..i]).is_empty()
    invariant types.types() == (old types).types() + group_types(members[..i])

    proof next_member(members, i)
    reach = add_member(edit parts, edit types, origin + offset, member, long) else continue
    moved = reach.moved(offset)
    whole = if whole is some(earlier) { earlier.joined(moved) } else { moved }
  }

  whole
}

// Groups and single copies are opened up, so that what's inside them is simplified only once,
// however deep it is. This is inline to leave the stack for deep layouts.
inline fn add_member(
  edit parts: Parts,
  edit types: Signature,
  origin: i128,
  member: Layout,
  long: Size,
) -> Extent? fails TooLarge {
  if member is :group(inner) {
    add_members(edit parts, edit types, origin, inner, long)
  } else {
    add_part(edit parts, edit types, origin, member, long)
  }
}

fn add_part(
  edit parts: Parts,
  edit types: Signature,
  origin: i128,
  member: Layout,
  long: Size,
) -> Extent? fails TooLarge {
  require long >= 2
  claim if succeeds {
    parts.addresses() == (old parts).addresses() + shifted(member.addresses(), origin)
  }

  claim if succeeds { (result is none) == member.addresses().is_empty() }
  claim if succeeds { types.types() == (old types).types() + member.types() }

  // A single copy that has only runs stays whole, since it may have a small form.
  if single_copy(member) is some(single) and not is_only_runs(single.inner) {
    inside = try add_member(edit parts, edit types, origin + single.offset, single.inner, long)
    return inside.moved(single.offset)
  }

  part = try draft(member, edit types, long)
  reach = extent(part)
  reach.check_moved(origin)
  parts.push(Int(origin + part.offset), take part.shape)
  reach
}

fn draft_repeat(count: Size, stride: Int, take inner: Shape) -> Shape {
  require count >= 2
  claim result.addresses() == spread(steps(count, stride), inner.addresses())

  if not inner.is_draft { return repeated(count, stride, inner) }
  Shape.repeat(count, stride, inner).as_draft()
}

fn gaps_if_long(offsets: [Int], long: Size) -> Gaps? {
  require long >= 2

  if offsets.size >= long { Gaps.of(offsets) } else { none }
}

// Spacing that covers the whole list is found here, just as `listed` would find it. Any other long
// list is split at its stretches if that's worthwhile, and otherwise stays whole.
fn draft_list(offsets: [Int], take gaps: Gaps?, take inner: Shape, long: Size) -> Shape {
  require offsets.size >= 2, long >= 2
  proved require if gaps is some(rising) { rising.offsets() == anchored(offsets) }
  claim result.addresses() == spread(anchored(offsets), inner.addresses())

  if offsets.size < long and not inner.is_draft { return listed(offsets, inner) }
  if spacing.even_stride(offsets) is some(stride) {
    return draft_repeat(offsets.size, stride, inner)
  }

  if spacing.smallest_block(offsets, 2, (_, _) => true) is some(size) {
    (heads, first) = (block_heads(offsets, size), offsets[..size])
    proof addresses.spread_blocks(offsets, inner.addresses(), size, heads)

    // Heads that are too far apart for gaps may take more memory than the whole list does.
    head_gaps = gaps_if_long(heads, long)
    if heads.size < long or whole_bytes(heads, head_gaps) <= whole_bytes(offsets, gaps) {
      // allow(may-not-terminate): both lists are shorter than this one.
      block = draft_list(first, gaps_if_long(first, long), inner, long)
      return draft_list(heads, head_gaps, block, long)
    }
  }

  if not inner.is_draft and split_if_worthwhile(offsets, gaps, inner) is some(shape) {
    return shape
  }

  match take gaps {
    some(rising) => Shape.rising(rising, inner)
    none => Shape.list(from_first(offsets), inner).as_draft()
  }
}

fn draft_group(take parts: Parts) -> Shape {
  require parts.shapes.size >= 1
  claim result.addresses() == parts.addresses_from_first()

  settled = parts.shapes.count(part => not part.is_draft)
  if settled == parts.shapes.size { return grouped(parts) }

  // That many other parts may have a regular stretch of their own.
  if settled >= spacing.min_stretch and are_drafts_minor(parts.shapes) {
    return all_finished(parts.offsets, parts.shapes)
  }

  offsets = from_first(parts.offsets)
  var shapes = parts.into_shapes()
  if shapes.size == 1 { shapes.remove(0) } else { Shape.group(offsets, shapes).as_draft() }
}

// Finding a group's stretches splits up its drafts too, at up to a node for each of their offsets.
// That's only worthwhile if the other parts have most of the runs, and it's little beside those.
fn are_drafts_minor(shapes: [Shape]) -> Bool {
  var runs = 0, weight = 0, other_runs = 0, other_weight = 0
  for part in shapes {
    if part.is_draft {
      (runs, weight) = (runs + part.run_count, weight + part.weight())
    } else {
      (other_runs, other_weight) = (other_runs + part.run_count, other_weight + part.weight())
    }
  }

  runs <= other_runs and weight <= other_weight
}

// This takes the same steps as `grouped`: it looks for a block, joins, and looks for a block again.
fn draft_runs(take runs: Runs, long: Size) -> Shape {
  require long >= 2
  claim result.addresses() == (old runs).addresses()

  if draft_blocks(runs, long) is some(shape) { return shape }
  runs.join()
  if draft_blocks(runs, long) is some(shape) { return shape }
  if runs.count() < long or runs.is_mostly_regular() { return all_grouped(runs) }

  Shape.runs(runs)
}

fn draft_blocks(runs: Runs, long: Size) -> Shape? {
  require long >= 2
  claim if result is some(shape) { shape.addresses() == runs.addresses() }

  block = try runs.smallest_block()
  heads = List.filled_by(runs.count() / block, i => Int(runs.offsets[i * block]))
  proof runs.as_group(runs.count())
  proof addresses.laid_out_blocks(runs.places(), runs.pieces(), block, heads)
  draft_list(heads, gaps_if_long(heads, long), grouped(first_runs(runs, block)), long)
}

fn all_grouped(runs: Runs) -> Shape {
  claim result.addresses() == runs.addresses()

  proof runs.as_group(runs.count())
  grouped(first_runs(runs, runs.count()))
}

fn first_runs(runs: Runs, count: Size) -> Parts {
  proved require count <= runs.count()
  claim result.offsets == runs.places()[..count] and result.pieces() == runs.pieces()[..count]

  offsets = List.filled_by(count, i => Int(runs.offsets[i]))
  Parts.of(offsets, List.filled_by(count, i => Shape.run(runs.size_of(i))))
}

// Returns the shape that `simplify` makes of the same layout.
pub fn finished(shape: Shape) -> Shape {
  claim result.addresses() == shape.addresses()

  if not shape.is_draft { return shape }
  match shape.form {
    :run => shape
    :repeat(count, stride, inner) => repeated(count, stride, finished(inner))
    :list(offsets, inner) => listed(offsets, finished(inner))
    :rising(gaps, inner) => listed(gaps.list(), finished(inner))
    :group(group) => all_finished(group.offsets, group.shapes)
    :runs(runs) => all_grouped(runs)
    :weave(weave) => grouped(strand_runs(weave))
  }
}

fn all_finished(offsets: [Int], shapes: [Shape]) -> Shape {
  claim result.addresses() == laid_out(anchored(offsets), shapes.map(part => part.addresses()))

  parts = Parts.of(copy offsets, shapes.map(finished))
  grouped(parts)
}

fn strand_runs(weave: Weave) -> Parts {
  claim result.addresses() == weave.addresses() and anchored(result.offsets) == result.offsets

  var parts = Parts.of([], [])
  for n in 0..weave.rounds {
    spec (places, pieces) = (round_places(weave.strands, n), round_pieces(weave.strands))
    for i, strand in weave.strands {
      invariant parts.addresses() == woven(weave.strands, n) + laid_out(places[..i], pieces[..i])
      invariant parts.offsets.first() == if n == 0 and i == 0 { none } else { some(0) }

      parts.push(strand.offset + n * strand.stride, Shape.run(strand.size))
    }
  }

  parts
}
