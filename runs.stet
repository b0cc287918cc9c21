// A long group whose members are all runs, kept in eight bytes a member.
import ./layout { Element, Layout }
import ./spacing

// Run i is `offsets[i]` past the first, and has bytes `starts[i]..starts[i + 1]` of the transfer.
pub type Runs { pub readonly offsets: List<i32>, pub readonly starts: List<u32> }
  where starts.size == offsets.size + 1

pub fn Runs.count(self) -> Size { @offsets.size }

pub fn Runs.size_of(self, i: Int) -> Int { Int(@starts[i + 1]) - Int(@starts[i]) }

// A group's runs as they're collected, the first of which is at `origin`. Each of their types has a
// bit in `elements`.
pub type Members {
  offsets: List<i32> = [],
  starts: List<u32> = [0],
  pub readonly origin: Int = 0,
  elements: u32 = 0,
}

// Returns none unless every member is a run or a group of runs, and the numbers fit. The caller
// then takes the general way, which also refuses what's too large.
pub fn Members.of(members: [(Int, Layout)]) -> Members? {
  var found = Members {}
  found.offsets.reserve_exact(members.size)
  found.starts.reserve_exact(members.size)
  if found.add(0, members) and found.offsets.size > 0 { found } else { none }
}

pub fn Members.only_element(self) -> Element? {
  Element.all.first_where(element => @elements == bit_of(element))
}

pub fn Members.size(self) -> Size { @starts[@offsets.size] }

pub fn Members.into_runs(take self) -> Runs {
  Runs { offsets: take @offsets, starts: take @starts }
}

fn bit_of(element: Element) -> u32 { u32(1) << Int(element) }

// With no offset further out than this, neither the group nor any inside it can be too large.
type Reach = Int where -(1 << 54) <= it <= 1 << 54

const members_ahead = 64

fn Members.add(edit self, base: Reach, members: [(Int, Layout)]) -> Bool {
  for i, (offset, member) in members {
    members.prefetch(i + members_ahead)
    distance = Reach.of(offset) else return false
    address = Reach.of(base + distance) else return false
    match member {
      :run(_, 0) => {}
      :run(element, count) => {
        if @offsets.is_empty() { @origin = address }
        start = Int(@starts[@offsets.size])
        @offsets.push(i32.of(address - @origin) else return false)
        @starts.push(u32.of(start + count * element.size) else return false)
        @elements |= bit_of(element)
      }
      :group(inner) => if not @add(address, inner) { return false }
      else => return false
    }
  }

  true
}

// Joins each run to the one before it if they touch. That's hard to predict, so it doesn't branch.
pub fn Runs.join(edit self) {
  var kept = 1, end = Int(@starts[1])
  for i in 1..@offsets.size {
    (offset, start, size) = (@offsets[i], @starts[i], @size_of(i))
    (@offsets[kept], @starts[kept]) = (offset, start)
    kept += Int(offset != end)
    end = offset + size
  }

  @starts[kept] = @starts[@offsets.size]
  @offsets.truncate(kept)
  @starts.truncate(kept + 1)
}

// The runs all lie in low..high.
pub simd fn Runs.bounds(self) -> (Int, Int) {
  var low = 0, high = 0
  for i, offset in @offsets {
    (low, high) = (min(low, offset), max(high, offset + @size_of(i)))
  }

  (low, high)
}

// Whether each run begins after the one before it has ended.
pub simd fn Runs.is_rising(self) -> Bool {
  var least_gap = 0
  for i in 1..@offsets.size {
    least_gap = min(least_gap, Int(@offsets[i]) - @offsets[i - 1] - @size_of(i - 1))
  }

  least_gap >= 0
}

// Returns the fewest runs that all of them are copies of, as `spacing.smallest_block` does.
pub fn Runs.smallest_block(self) -> Size? {
  // Irregular sizes rule out every block within a few runs, with no need to widen the offsets.
  might_repeat = spacing.proper_divisors(@count()).any(block => {
    for i in 0..min(block, 16) {
      if @size_of(i) != @size_of(block + i) { return false }
    }

    @size_of(block - 1) == @size_of(@count() - 1)
  })

  if not might_repeat { return none }
  spacing.smallest_block(
    @offsets.map(offset => Int(offset)),
    1,
    (i, j) => @size_of(i) == @size_of(j),
  )
}

pub fn Runs.is_mostly_regular(self) -> Bool {
  spacing.is_mostly_regular(@count() - 1, (i, j) => {
    @size_of(i) == @size_of(j)
      and Int(@offsets[i + 1]) - @offsets[i] == Int(@offsets[j + 1]) - @offsets[j]
  })
}
