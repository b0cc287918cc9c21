// Finds regular spacing in a list of items, each of which has an offset.
//
// `is_alike(i, j)` says whether items i and j are the same apart from their offsets.

// Returns the distance from each offset to the next, if it's always the same.
pub fn even_stride(offsets: [Int]) -> Int? {
  require offsets.size >= 2

  stride = offsets[1] - offsets[0]
  for i in 2..offsets.size {
    if offsets[i] - offsets[i - 1] != stride { return none }
  }

  stride
}

// Returns the smallest block size, from `least` up, such that the list is two or more copies of its
// first block. The copies may be anywhere.
pub fn smallest_block(offsets: [Int], least: Size, is_alike: fn(Int, Int) -> Bool) -> Size? {
  require least >= 1

  // An item that rules out a block size rules out most of its multiples too. Trying it first saves
  // a pass for each of them, on a long list with one flaw.
  var suspect = 0
  for block in proper_divisors(offsets.size) {
    if block < least or not is_copy(offsets, suspect, suspect % block, is_alike) { continue }
    suspect = first_flaw(offsets, block, is_alike) else return block
  }

  none
}

// Returns the first item that isn't a copy of the one at the same place in the first block.
fn first_flaw(offsets: [Int], block: Size, is_alike: fn(Int, Int) -> Bool) -> Size? {
  require block >= 1

  for i in block..offsets.size {
    if not is_copy(offsets, i, i % block, is_alike) { return i }
  }

  none
}

// Whether item i, which is at `place` in its block, matches that place in the first block.
fn is_copy(offsets: [Int], i: Int, place: Int, is_alike: fn(Int, Int) -> Bool) -> Bool {
  offsets[i] - offsets[i - place] == offsets[place] - offsets[0] and is_alike(i, place)
}

// Returns the divisors of n that are less than n, smallest first.
fn proper_divisors(n: Size) -> List<Size> {
  var divisors = List<Size>()
  for small in 1..=n.isqrt() {
    if n % small == 0 { divisors.extend([small, n / small]) }
  }

  divisors.sort()
  divisors.dedup()
  divisors.filter(divisor => divisor < n)
}
