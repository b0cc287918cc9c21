// Finds regular spacing in a list of items, each of which has an offset.
//
// `is_alike(i, j)` says whether items i and j are the same apart from their offsets.
import ./addresses { anchored, is_block_at, steps }

// Returns the distance from each offset to the next, if it's always the same.
pub fn even_stride(offsets: [Int]) -> Int? {
  require offsets.size >= 2
  claim if result is some(stride) { anchored(offsets) == steps(offsets.size, stride) }

  stride = offsets[1] - offsets[0]
  for i in 2..offsets.size {
    invariant every j in 0..i { offsets[j] - offsets[0] == j * stride }

    if offsets[i] - offsets[i - 1] != stride { return none }
  }

  stride
}

// Returns the smallest block size, from `least` up, such that the list is two or more copies of its
// first block. The copies may be anywhere.
pub fn smallest_block(offsets: [Int], least: Size, is_alike: fn(Int, Int) -> Bool) -> Size? {
  require least >= 1
  claim if result is some(block) {
    least <= block < offsets.size
      and offsets.size % block == 0
      and every n in 0..offsets.size / block {
        is_block_at(offsets, block, n * block)
          and every i in 0..block { n == 0 or is_alike(n * block + i, i) }
      }
  }

  // An item that rules out a block size rules out most of its multiples too. Trying it first saves
  // a pass for each of them, on a long list with one flaw.
  var suspect = 0
  for block in proper_divisors(offsets.size) {
    place = suspect % block
    if block < least or not is_copy(offsets, suspect - place, place, is_alike) { continue }
    suspect = first_flaw(offsets, block, is_alike) else return block
  }

  none
}

// Returns the first item that isn't a copy of the one at the same place in the first block.
fn first_flaw(offsets: [Int], block: Size, is_alike: fn(Int, Int) -> Bool) -> Size? {
  require block >= 1
  claim if result is none {
    every n in 1..offsets.size / block {
      is_block_at(offsets, block, n * block) and every i in 0..block { is_alike(n * block + i, i) }
    }
  }

  for n in 1..offsets.size / block {
    for place in 0..block {
      if not is_copy(offsets, n * block, place, is_alike) { return n * block + place }
    }
  }

  none
}

// Whether an item of the block that begins at `head` matches the same place in the first block.
fn is_copy(offsets: [Int], head: Int, place: Int, is_alike: fn(Int, Int) -> Bool) -> Bool {
  offsets[head + place] - offsets[head] == offsets[place] - offsets[0]
    and is_alike(head + place, place)
}

// Returns the divisors of n that are less than n, smallest first.
pub fn proper_divisors(n: Size) -> List<Size> {
  claim every divisor in result { 1 <= divisor < n and n % divisor == 0 }

  var divisors = List<Size>()
  for small in 1..=n.isqrt() {
    invariant every divisor in divisors { divisor >= 1 and n % divisor == 0 }

    if n % small == 0 {
      prove n == (n / small) * small and n / small >= 1
      prove n % (n / small) == 0
      divisors.extend([small, n / small])
    }
  }

  divisors.sort()
  divisors.dedup()
  divisors.filter(divisor => divisor < n)
}

// A shorter stretch would cost more to step into than it saves.
pub const min_stretch = 16

// With this, rows of any length are found: short ones as a period, and long ones as stretches.
const max_period = min_stretch

// From item `start`, there are `count` copies of `period` items, `stride` apart.
pub data Stretch { start: Size, period: Size, count: Size, stride: Int }

pub fn Stretch.end(self) -> Int { @start + @period * @count }

// The stretch is inside the list, and its offsets are as it says.
pub spec fn Stretch.fits(self, offsets: [Int]) -> Bool {
  @period >= 1
    and @count >= 2
    and @start + @period * @count <= offsets.size
    and every i in @start + @period..@start + @period * @count {
      offsets[i] - offsets[i - @period] == @stride
    }
}

// Each stretch fits, and comes after the one before it.
pub spec fn all_fit(found: [Stretch], offsets: [Int]) -> Bool {
  (every stretch in found { stretch.fits(offsets) }) and every n in 1..found.size {
    found[n - 1].start + found[n - 1].period * found[n - 1].count <= found[n].start
  }
}

// Returns the regular stretches of a list that's otherwise irregular, in order.
pub fn stretches(offsets: [Int], is_alike: fn(Int, Int) -> Bool) -> List<Stretch> {
  claim all_fit(result, offsets)
  claim every stretch in result {
    every i in stretch.start + stretch.period..stretch.start + stretch.period * stretch.count {
      is_alike(i, i - stretch.period)
    }
  }

  var found = List<Stretch>()
  _ = scan(offsets, is_alike, next => {
    if next is some(stretch) { found.push(stretch) }
    true
  })

  found
}

// Goes along a list, and gives `visit` each stretch, or none for an item that isn't in one. It
// stops as soon as `visit` returns false, and then returns false too.
pub inline fn scan(
  offsets: [Int],
  is_alike: fn(Int, Int) -> Bool,
  visit: fn(Stretch?) -> Bool,
) -> Bool {
  var start = 0
  while start + min_stretch <= offsets.size {
    next = stretch_at(offsets, start, is_alike)
    if not visit(next) { return false }
    start = if next is some(stretch) { stretch.end() } else { start + 1 }
  }

  true
}

// Returns the stretch with the shortest period that begins at `start`.
fn stretch_at(offsets: [Int], start: Size, is_alike: fn(Int, Int) -> Bool) -> Stretch? {
  claim if result is some(stretch) {
    stretch.start == start
      and stretch.fits(offsets)
      and every i in start + stretch.period..start + stretch.period * stretch.count {
        is_alike(i, i - stretch.period)
      }
  }

  for period in 1..=min(max_period, (offsets.size - start) / 2) {
    stride = offsets[start + period] - offsets[start]
    var end = start + period
    while end < offsets.size
        and offsets[end] - offsets[end - period] == stride
        and is_alike(end, end - period) {
      end += 1
    }

    // Most tries end here, which saves them a division.
    if end - start < max(min_stretch, 2 * period) { continue }
    count = (end - start) / period
    if count * period >= min_stretch { return Stretch { start, period, count, stride } }
  }

  none
}

const sample_count = 8
const sample_size = 128
const max_sample_period = 32

// This allows for a jump at the end of each row, in rows that are too long to be a period.
const max_sample_flaws = 2 * sample_size / max_sample_period

// Guesses, from a few samples, whether most of a list is in long stretches. `is_same(i, j)` says
// whether steps i and j of its `count` are the same. A wrong guess only costs time.
pub fn is_mostly_regular(count: Size, is_same: fn(Int, Int) -> Bool) -> Bool {
  samples = min(count / (sample_size + max_sample_period), sample_count)
  var regular = 0
  for n in 0..samples {
    regular += Int(is_regular_at(n * (count / samples), is_same))
  }

  regular > 0 and 2 * regular >= samples
}

fn is_regular_at(start: Int, is_same: fn(Int, Int) -> Bool) -> Bool {
  for period in 1..=max_sample_period {
    var flaws = 0
    for i in start..start + sample_size {
      flaws += Int(not is_same(i, i + period))
      if flaws > max_sample_flaws { break }
    }

    if flaws <= max_sample_flaws { return true }
  }

  false
}
