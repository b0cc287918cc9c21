// A long group whose members are all runs, kept in eight bytes a member.
import ./addresses { all_within, is_block_at, laid_out, shifted, steps, stretch }
import ./distinct { are_distinct }
import ./layout { Element, Layout, group_addresses, group_types }
import ./spacing

part proofs/runs

// Run i is `offsets[i]` past the first, and has bytes `starts[i]..starts[i + 1]` of the transfer.
pub type Runs { pub readonly offsets: List<i32>, pub readonly starts: List<u32> }
  where starts.size == offsets.size + 1
  claim @offsets.size >= 1 and are_runs(@offsets, @starts)

// The first run is at 0, and none is empty.
pub spec fn are_runs(offsets: [i32], starts: [u32]) -> Bool {
  starts.size == offsets.size + 1
    and starts[0] == 0
    and (offsets.is_empty() or offsets[0] == 0)
    and every i in 0..offsets.size { starts[i] < starts[i + 1] }
}

// The addresses of the first `count` runs.
pub spec fn first_addresses(offsets: [i32], starts: [u32], count: Int) -> [Int] {
  decreases count

  if not 0 < count <= min(offsets.size, starts.size - 1) { return [] }
  last = count - 1
  first_addresses(offsets, starts, last)
    + stretch(offsets[last], offsets[last] + starts[count] - starts[last])
}

pub spec fn Runs.addresses(self) -> [Int] { first_addresses(@offsets, @starts, @offsets.size) }

// The runs, as the offsets and the pieces of a group.
pub spec fn Runs.places(self) -> [Int] { @offsets.map(offset => Int(offset)) }

pub spec fn Runs.pieces(self) -> [List<Int>] {
  claim result.size == @offsets.size
  claim every i in 0..@offsets.size { result[i] == steps(@starts[i + 1] - @starts[i], 1) }

  range_list(0, @offsets.size).map(i => steps(@starts[i + 1] - @starts[i], 1))
}

pub fn Runs.count(self) -> Size { @offsets.size }

pub fn Runs.size_of(self, i: Int) -> Int { Int(@starts[i + 1]) - Int(@starts[i]) }

// A group's runs as they're collected, the first of which is at `origin`. Each of their types has a
// bit in `elements`.
pub type Members {
  offsets: List<i32> = [],
  starts: List<u32> = [0],
  pub readonly origin: Int = 0,
  elements: u32 = 0,
}

pub spec fn Members.is_valid(self) -> Bool { are_runs(@offsets, @starts) }

pub spec fn Members.has(self, element: Element) -> Bool { @elements & bit_of(element) != 0 }

pub spec fn Members.count(self) -> Int { @offsets.size }

pub spec fn Members.addresses(self) -> [Int] {
  shifted(first_addresses(@offsets, @starts, @offsets.size), @origin)
}

// Returns none unless every member is a run or a group of runs, and the numbers fit. The caller
// then takes the general way, which also refuses what's too large.
pub fn Members.of(members: [(Int, Layout)]) -> Members? {
  claim if result is some(found) {
    found.is_valid() and found.count() >= 1 and found.addresses() == group_addresses(members)
  }

  claim if result is some(found) {
    every element in group_types(members) { found.has(element) }
  }

  var found = Members {}
  found.offsets.reserve_exact(members.size)
  found.starts.reserve_exact(members.size)
  if found.add(0, members) and found.offsets.size > 0 { found } else { none }
}

pub fn Members.only_element(self) -> Element? {
  claim if result is some(only) {
    every element: Element {
      if @has(element) { element == only }
    }
  }

  Element.all.first_where(element => @elements == bit_of(element))
}

pub fn Members.size(self) -> Size {
  proved require @is_valid()
  claim result == @addresses().size

  prove every i in 0..@offsets.size + 1 { first_addresses(@offsets, @starts, i).size == @starts[i] }
  @starts[@offsets.size]
}

pub fn Members.into_runs(take self) -> Runs {
  proved require @is_valid(), @count() >= 1
  claim shifted(result.addresses(), @origin) == @addresses()

  Runs { offsets: take @offsets, starts: take @starts }
}

fn bit_of(element: Element) -> u32 { u32(1) << Int(element) }

// With no offset further out than this, neither the group nor any inside it can be too large.
type Reach = Int where -(1 << 54) <= it <= 1 << 54

const members_ahead = 64

fn Members.add(edit self, base: Reach, members: [(Int, Layout)]) -> Bool {
  proved require @is_valid()
  claim if result {
    @is_valid() and @addresses() == (old self).addresses() + shifted(group_addresses(members), base)
  }

  claim every element: Element {
    if (old self).has(element) { @has(element) }
  }

  claim if result {
    every element in group_types(members) { @has(element) }
  }

  for i, (offset, member) in members {
    invariant @is_valid()
    invariant @addresses() == (old self).addresses() + shifted(group_addresses(members[..i]), base)
    invariant every element: Element {
      if (old self).has(element) { @has(element) }
    }

    invariant every element in group_types(members[..i]) { @has(element) }

    spec before = self
    proof layout.next_member(members, i)
    proof addresses.shift_join(
      group_addresses(members[..i]),
      shifted(member.addresses(), offset),
      base,
    )
    proof addresses.shift_twice(member.addresses(), offset, base)
    members.prefetch(i + members_ahead)
    distance = Reach.of(offset) else return false
    address = Reach.of(base + distance) else return false
    match member {
      :run(_, 0) => {}
      :run(element, count) => {
        if @offsets.is_empty() { @origin = address }
        start = Int(@starts[@offsets.size])
        @offsets.push(i32.of(address - @origin) else return false)
        @starts.push(u32.of(start + count * element.size) else return false)
        @elements |= bit_of(element)
        prove every other: Element { @has(other) == (before.has(other) or other == element) }
        proof same_runs(@offsets, @starts, before.offsets, before.starts, before.offsets.size)
        prove @addresses() == before.addresses() + shifted(member.addresses(), address)
      }
      :group(inner) => if not @add(address, inner) { return false }
      else => return false
    }
  }

  true
}

// Joins each run to the one before it if they touch. That's hard to predict, so it doesn't branch.
pub fn Runs.join(edit self) {
  claim @addresses() == (old self).addresses()

  spec (given, given_starts) = (@offsets, @starts)
  var kept = 1, end = Int(@starts[1])
  for i in 1..@offsets.size {
    invariant 1 <= kept <= i and @offsets.size == given.size and @starts.size == given_starts.size
    invariant every j in i..given.size { @offsets[j] == given[j] }
    invariant every j in i..given.size + 1 { @starts[j] == given_starts[j] }
    invariant @offsets[0] == 0 and @starts[0] == 0 and @starts[kept - 1] < @starts[i]
    invariant end - @offsets[kept - 1] == @starts[i] - @starts[kept - 1]
    invariant first_addresses(@offsets, @starts, kept - 1) + stretch(@offsets[kept - 1], end)
      == first_addresses(given, given_starts, i)

    spec (before, before_starts) = (@offsets, @starts)
    (offset, start) = (@offsets[i], @starts[i])
    size = Int(@starts[i + 1]) - start
    (@offsets[kept], @starts[kept]) = (offset, start)
    proof same_runs(@offsets, @starts, before, before_starts, kept - 1)

    // The kept runs select what the first i did.
    prove first_addresses(@offsets, @starts, kept) == first_addresses(given, given_starts, i)

    kept += Int(offset != end)
    end = offset + size
  }

  @starts[kept] = @starts[@offsets.size]
  @offsets.truncate(kept)
  @starts.truncate(kept + 1)
}

// The runs all lie in low..high.
pub simd fn Runs.bounds(self) -> (Int, Int) {
  claim all_within(@addresses(), result.0, result.1)

  var low = 0, high = 0
  for i, offset in @offsets {
    (low, high) = (min(low, offset), max(high, offset + @size_of(i)))
  }

  (low, high)
}

// Whether each run begins after the one before it has ended.
pub simd fn Runs.is_rising(self) -> Bool {
  claim if result { are_distinct(@addresses()) }

  var least_gap = 0
  for i in 1..@offsets.size {
    least_gap = min(least_gap, Int(@offsets[i]) - @offsets[i - 1] - @size_of(i - 1))
  }

  proof if least_gap >= 0 { @rising_distinct(@offsets.size) }
  least_gap >= 0
}

spec fn Runs.rise_until(self, count: Int) -> Bool {
  count <= @offsets.size
    and every i in 1..count { @offsets[i] >= @offsets[i - 1] + @starts[i] - @starts[i - 1] }
}

// Returns the fewest runs that all of them are copies of, as `spacing.smallest_block` does.
pub fn Runs.smallest_block(self) -> Size? {
  claim if result is some(block) {
    1 <= block < @count() and @count() % block == 0 and every n in 0..@count() / block {
      is_block_at(@places(), block, n * block)
        and every i in 0..block { @size_of(n * block + i) == @size_of(i) }
    }
  }

  // Irregular sizes rule out every block within a few runs, with no need to widen the offsets.
  might_repeat = spacing.proper_divisors(@count()).any(block => {
    for i in 0..min(block, 16) {
      if @size_of(i) != @size_of(block + i) { return false }
    }

    @size_of(block - 1) == @size_of(@count() - 1)
  })

  if not might_repeat { return none }
  spacing.smallest_block(
    @offsets.map(offset => Int(offset)),
    1,
    (i, j) => @size_of(i) == @size_of(j),
  )
}

pub fn Runs.is_mostly_regular(self) -> Bool {
  spacing.is_mostly_regular(@count() - 1, (i, j) => {
    @size_of(i) == @size_of(j)
      and Int(@offsets[i + 1]) - @offsets[i] == Int(@offsets[j + 1]) - @offsets[j]
  })
}
