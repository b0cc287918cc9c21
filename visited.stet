// Looks for a byte that a shape selects twice, by visiting each of its runs, or each of its repeats
// of one stride.
import ./addresses { shifted, spread, steps, stretch }
import ./distinct { Range, are_apart, are_distinct, covered, has_twice }
import ./layout { max_bytes }
import ./marks { Marks }
import ./plane { Plane }
import ./shape { Shape }
import ./weave { Weave, round_pieces, round_places, strand_starts, woven_rounds }

// The answer is an address that's in the list twice, or else there isn't one.
pub spec fn is_verdict(found: Int?, addresses: [Int]) -> Bool {
  if found is some(address) { has_twice(addresses, address) } else { are_distinct(addresses) }
}

pub fn overlap_by_sorting(shape: Shape) -> Int? {
  claim is_verdict(result, shape.addresses())

  var visited = Visited { store: :ranges([]), all: proof_only(shape.addresses()) }
  if visited.add_shape(shape, 0) is some(address) { return address }
  :ranges(ranges) = take visited.store else panic("the store keeps its form")
  spec given = ranges
  found = shared_byte(ranges)
  proof if found is some(address) {
    distinct.count_covered(given, address)
  } else {
    distinct.covered_distinct(given)
  }

  found
}

pub fn overlap_by_marking(shape: Shape) -> Int? {
  claim is_verdict(result, shape.addresses())

  var visited = Visited { store: :marks(Marks(shape.low)), all: proof_only(shape.addresses()) }
  visited.add_shape(shape, 0)
}

// This doesn't expand a repeat whose stride is 0 or `width`, either way.
pub fn overlap_in_plane(shape: Shape, width: Int) -> Int? {
  require width >= 1
  claim is_verdict(result, shape.addresses())

  var visited = Visited { store: :plane(Plane(width)), all: proof_only(shape.addresses()) }
  if visited.add_shape(shape, 0) is some(address) { return address }
  :plane(plane) = take visited.store else panic("the store keeps its form")
  found = plane.shared_byte()
  proof if found is none { distinct.each_once(shape.addresses()) }
  found
}

// Returns an address that's in two of the ranges.
pub fn shared_byte(take ranges: List<Range>) -> Int? {
  proved require every range in ranges { range.low < range.high }
  claim if result is some(address) {
    ranges.count(range => range.low <= address < range.high) >= 2
  } else {
    are_apart(ranges)
  }

  if not ranges.is_sorted_by(range => range.low) { ranges.sort_by_int(range => range.low) }
  for i in 1..ranges.size {
    invariant every k in 0..i {
      every j in 0..k { ranges[j].high <= ranges[k].low }
    }

    if ranges[i].low < ranges[i - 1].high {
      spec address = ranges[i].low
      prove ranges[i - 1..i + 1].count(range => range.low <= address < range.high) == 2
      return ranges[i].low
    }
  }

  proof permutation_all_pairs(ranges, old ranges, (a, b) => a.is_apart(b))
  none
}

type Store = ranges(List<Range>) | marks(Marks) | plane(Plane)

// The store has the first `done` of all the addresses that are to be visited.
type Visited { store: Store, all: ProofOnly<List<Int>>, done: ProofOnly<Int> = proof_only(0) }

spec fn Visited.is_valid(self) -> Bool {
  0 <= @done <= @all.size <= max_bytes and match @store {
    :ranges(ranges) => covered(ranges) == @all[..@done]
      and every range in ranges { range.low < range.high }
    :marks(marks) => are_distinct(@all[..@done])
      and every address: Int { marks.has(address) == @all[..@done].has(address) }
    :plane(plane) => plane.holds(@all[..@done])
  }
}

spec fn Visited.comes_to(self, next: [Int]) -> Bool {
  @is_valid() and @done + next.size <= @all.size and @all[@done..@done + next.size] == next
}

spec fn Visited.is_past(self, earlier: Visited, size: Int) -> Bool {
  @is_valid()
    and @all == earlier.all
    and @done == earlier.done + size
    and (@store is :marks(_)) == (earlier.store is :marks(_))
    and @width() == earlier.width()
}

spec fn Visited.width(self) -> Int {
  if @store is :plane(plane) { plane.width } else { 0 }
}

// Marks stop at the first address that they have already, and return it.
inline fn Visited.add_run(edit self, low: Int, size: Int) -> Int? {
  proved require size >= 1, @comes_to(stretch(low, low + size))
  claim if result is some(address) {
    has_twice(old @all, address)
  } else {
    @is_past(old self, size)
  }

  spec (before, run) = (@all[..@done], stretch(low, low + size))
  prove @all[..@done + size] == before + run
  match edit @store {
    :ranges(ranges) => ranges.push(Range { low, high: low + size })
    :marks(marks) => {
      if marks.add(low, low + size) is some(address) {
        proof distinct.count_stretch(low, low + size, address)
        prove @all == before + run + @all[@done + size..]
        return address
      }

      proof distinct.distinct_join(before, run)
      prove every address: Int { run.has(address) == (low <= address < low + size) } by {
        distinct.count_stretch(low, low + size, address)
      }
    }
    :plane(plane) => plane.add_run(low, low + size)
  }

  @done = proof_only(@done + size)
  none
}

// Adds each run of a shape whose first byte is at `origin`.
fn Visited.add_shape(edit self, shape: Shape, origin: Int) -> Int? {
  proved require @comes_to(shifted(shape.addresses(), origin))
  claim if result is some(address) {
    has_twice(old @all, address)
  } else {
    @is_past(old self, shape.size)
  }

  match shape.form {
    :run => return @add_run(origin, shape.size)
    :repeat(count, stride, inner) if @store is :plane(plane) and is_in_rows(stride, plane.width) =>
      return @add_copies(count, stride, inner, origin)
    :repeat(count, stride, inner) => for i in 0..count {
      invariant @is_past(old self, i * inner.size)

      proof addresses.spread_item(steps(count, stride), inner.addresses(), i)
      if @add_shape(inner, origin + i * stride) is some(address) { return address }
    }
    :list(offsets, inner) => for i, offset in offsets {
      invariant @is_past(old self, i * inner.size)

      proof addresses.spread_item(offsets, inner.addresses(), i)
      if @add_shape(inner, origin + offset) is some(address) { return address }
    }
    :rising(gaps, inner) => {
      var offset = 0
      for i, gap in gaps.gaps[..gaps.count] {
        invariant @is_past(old self, i * inner.size) and offset == gaps.gaps[..i].sum()

        proof addresses.spread_item(gaps.offsets(), inner.addresses(), i)
        if @add_shape(inner, origin + offset) is some(address) { return address }
        offset += gap
      }
    }
    :group(group) => {
      proof addresses.laid_out_parts(group.offsets, group.pieces(), group.starts)
      for i, part in group.shapes {
        invariant @is_past(old self, group.starts[i])

        if @add_shape(part, origin + group.offsets[i]) is some(address) { return address }
      }
    }
    :runs(runs) => for i, offset in runs.offsets {
      invariant @is_past(old self, runs.starts[i])

      proof runs.part(i)
      if @add_run(origin + offset, runs.size_of(i)) is some(address) { return address }
    }
    :weave(weave) => return @add_weave(weave, origin)
  }

  none
}

// Whether a plane this wide takes a repeat's copies all at once.
pub fn is_in_rows(stride: Int, width: Int) -> Bool { stride == 0 or stride.abs() == width }

fn Visited.add_copies(edit self, count: Size, stride: Int, inner: Shape, origin: Int) -> Int? {
  spec copies = shifted(spread(steps(count, stride), inner.addresses()), origin)

  proved require count >= 2, @comes_to(copies), @store is :plane(_), is_in_rows(stride, @width())
  claim if result is some(address) {
    has_twice(old @all, address)
  } else {
    @is_past(old self, copies.size)
  }

  proof addresses.spread_item(steps(count, stride), inner.addresses(), 0)
  spec (before, piece) = (@all[..@done], @all[@done..@done + inner.size])
  prove piece == shifted(inner.addresses(), origin)
  proof addresses.spread_shift(steps(count, stride), inner.addresses(), origin)
  prove @all[..@done + copies.size] == before + copies
  :plane(plane) = edit @store else panic("the store is a plane")
  var item = Visited { store: :plane(Plane(plane.width)), all: proof_only(piece) }

  // allow(may-not-terminate): `inner` is inside the shape that's being added.
  if item.add_shape(inner, origin) is some(address) { return address }
  :plane(first) = item.store else panic("the store keeps its form")
  if plane.add_copies(count, stride, first, proof_only(piece)) is some(address) { return address }
  @done = proof_only(@done + copies.size)
  none
}

fn Visited.add_weave(edit self, weave: Weave, origin: Int) -> Int? {
  proved require @comes_to(shifted(weave.addresses(), origin))
  claim if result is some(address) {
    has_twice(old @all, address)
  } else {
    @is_past(old self, weave.addresses().size)
  }

  spec starts = strand_starts(weave.strands)
  spec round_size = starts[weave.strands.size]
  proof woven_rounds(weave.strands, weave.rounds)
  for n in 0..weave.rounds {
    for i, strand in weave.strands {
      invariant @is_past(old self, n * round_size + starts[i])

      proof weave.part(n, i)
      if @add_run(origin + strand.offset + n * strand.stride, strand.size) is some(address) {
        return address
      }
    }
  }

  none
}
