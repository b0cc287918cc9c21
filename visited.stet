// Looks for a byte that a shape selects twice, by adding each of its runs to a store.
import ./addresses { shifted, spread, steps, stretch }
import ./distinct { are_distinct, has_twice }
import ./layout { max_bytes }
import ./shape { Shape }
import ./weave { Weave, strand_starts, woven_rounds }

// The answer is an address that's in the list twice, or else there isn't one.
pub spec fn is_verdict(found: Int?, addresses: [Int]) -> Bool {
  if found is some(address) { has_twice(addresses, address) } else { are_distinct(addresses) }
}

// What became of a repeat that a store was offered whole.
pub type Offer = taken | declined | shared(Int)

// Somewhere to keep addresses. It may notice that it has one twice as that's added, or only at the
// end. `before` is the addresses that it has so far, and is only for the claims.
pub trait Store: Owned {
  spec holds(self, addresses: [Int]) -> Bool

  // The length of its rows, if it has any. Adding to it doesn't change that.
  spec row_size(self) -> Int

  add_run(edit self, low: Int, high: Int, before: ProofOnly<List<Int>>) -> Int?
    proved require low < high, @holds(before)
    claim @row_size() == (old self).row_size()
    claim if result is some(address) {
      has_twice(before + stretch(low, high), address)
    } else {
      @holds(before + stretch(low, high))
    }

  // Adds all the copies in a repeat at `origin`, if the store can do that without expanding it.
  // `piece` is the addresses of the first copy.
  offer(
    edit self,
    count: Size,
    stride: Int,
    inner: Shape,
    origin: Int,
    piece: ProofOnly<List<Int>>,
    before: ProofOnly<List<Int>>,
  ) -> Offer
    proved require count >= 2, @holds(before), piece == shifted(inner.addresses(), origin)
    claim @row_size() == (old self).row_size()
    claim match result {
      :taken => @holds(before + spread(steps(count, stride), piece))
      :declined => @holds(before)
      :shared(address) => has_twice(spread(steps(count, stride), piece), address)
    }

  shared_byte(take self, before: ProofOnly<List<Int>>) -> Int?
    proved require @holds(before)
    claim is_verdict(result, before)
}

// Returns a byte that the shape selects twice. The store has to be empty.
pub fn overlap_in<S: Store>(take store: S, shape: Shape) -> Int? {
  proved require store.holds([])
  claim is_verdict(result, shape.addresses())

  var visited = Visited(store, proof_only(shape.addresses()))
  if visited.add_shape(shape, 0) is some(address) { return address }
  (take visited.store).shared_byte(proof_only(shape.addresses()))
}

// The store has the first `done` of all the addresses that are to be visited.
pub data Visited<S: Store> { store: S, all: ProofOnly<List<Int>>, done: ProofOnly<Int> }

pub fn Visited.new(take store: S, all: ProofOnly<List<Int>>) -> Visited<S> {
  Visited { store, all, done: proof_only(0) }
}

spec fn Visited.is_valid(self) -> Bool {
  0 <= @done <= @all.size <= max_bytes and @store.holds(@all[..@done])
}

spec fn Visited.comes_to(self, next: [Int]) -> Bool {
  @is_valid() and @done + next.size <= @all.size and @all[@done..@done + next.size] == next
}

spec fn Visited.is_past(self, earlier: Visited<S>, size: Int) -> Bool {
  @is_valid()
    and @all == earlier.all
    and @done == earlier.done + size
    and @store.row_size() == earlier.store.row_size()
}

inline fn Visited.add_run(edit self, low: Int, size: Int) -> Int? {
  proved require size >= 1, @comes_to(stretch(low, low + size))
  claim if result is some(address) {
    has_twice(old @all, address)
  } else {
    @is_past(old self, size)
  }

  spec before = @all[..@done]
  if @store.add_run(low, low + size, proof_only(before)) is some(address) { return address }
  @done = proof_only(@done + size)
  none
}

// Adds each run of a shape whose first byte is at `origin`.
pub fn Visited.add_shape(edit self, shape: Shape, origin: Int) -> Int? {
  proved require @comes_to(shifted(shape.addresses(), origin))
  claim if result is some(address) {
    has_twice(old @all, address)
  } else {
    @is_past(old self, shape.size)
  }

  match shape.form {
    :run => return @add_run(origin, shape.size)
    :repeat(count, stride, inner) => return @add_repeat(count, stride, inner, origin)
    :list(offsets, inner) => for i, offset in offsets {
      invariant @is_past(old self, i * inner.size)

      proof addresses.spread_item(offsets, inner.addresses(), i)
      if @add_shape(inner, origin + offset) is some(address) { return address }
    }
    :rising(gaps, inner) => {
      var offset = 0
      for i, gap in gaps.gaps[..gaps.count] {
        invariant @is_past(old self, i * inner.size) and offset == gaps.gaps[..i].sum()

        proof addresses.spread_item(gaps.offsets(), inner.addresses(), i)
        if @add_shape(inner, origin + offset) is some(address) { return address }
        offset += gap
      }
    }
    :group(group) => {
      proof addresses.laid_out_parts(group.offsets, group.pieces(), group.starts)
      for i, part in group.shapes {
        invariant @is_past(old self, group.starts[i])

        if @add_shape(part, origin + group.offsets[i]) is some(address) { return address }
      }
    }
    :runs(runs) => for i, offset in runs.offsets {
      invariant @is_past(old self, runs.starts[i])

      proof runs.part(i)
      if @add_run(origin + offset, runs.size_of(i)) is some(address) { return address }
    }
    :weave(weave) => return @add_weave(weave, origin)
  }

  none
}

inline fn Visited.add_repeat(
  edit self,
  count: Size,
  stride: Int,
  inner: Shape,
  origin: Int,
) -> Int? {
  spec copies = shifted(spread(steps(count, stride), inner.addresses()), origin)

  proved require count >= 2, @comes_to(copies)
  claim if result is some(address) {
    has_twice(old @all, address)
  } else {
    @is_past(old self, copies.size)
  }

  proof addresses.spread_item(steps(count, stride), inner.addresses(), 0)
  spec (before, piece) = (@all[..@done], @all[@done..@done + inner.size])
  proof addresses.spread_shift(steps(count, stride), inner.addresses(), origin)
  prove @all[..@done + copies.size] == before + copies
  match @store.offer(count, stride, inner, origin, proof_only(piece), proof_only(before)) {
    :taken => @done = proof_only(@done + copies.size)
    :shared(address) => return address
    :declined => for i in 0..count {
      invariant @is_past(old self, i * inner.size)

      proof addresses.spread_item(steps(count, stride), inner.addresses(), i)
      if @add_shape(inner, origin + i * stride) is some(address) { return address }
    }
  }

  none
}

fn Visited.add_weave(edit self, weave: Weave, origin: Int) -> Int? {
  proved require @comes_to(shifted(weave.addresses(), origin))
  claim if result is some(address) {
    has_twice(old @all, address)
  } else {
    @is_past(old self, weave.addresses().size)
  }

  spec starts = strand_starts(weave.strands)
  spec round_size = starts[weave.strands.size]
  proof woven_rounds(weave.strands, weave.rounds)
  for n in 0..weave.rounds {
    for i, strand in weave.strands {
      invariant @is_past(old self, n * round_size + starts[i])

      proof weave.part(n, i)
      if @add_run(origin + strand.offset + n * strand.stride, strand.size) is some(address) {
        return address
      }
    }
  }

  none
}
