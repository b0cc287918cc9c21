// What it means for addresses to overlap, and lemmas about it. Nothing here is compiled.
import ./addresses { all_within, laid_out, shifted, spread, steps, stretch }

// No address is in the list twice.
pub spec fn are_distinct(addresses: [Int]) -> Bool {
  every j in 0..addresses.size {
    every i in 0..j { addresses[i] != addresses[j] }
  }
}

pub spec fn has_twice(addresses: [Int], address: Int) -> Bool { addresses.count_of(address) >= 2 }

// The two are opposites, so a check that ends with one or the other is exact.
pub proof fn none_twice(addresses: [Int], address: Int) {
  require are_distinct(addresses)
  claim not has_twice(addresses, address)

  if addresses.size > 0 { none_twice(addresses[..addresses.size - 1], address) }
}

pub proof fn each_once(addresses: [Int]) {
  require every address in addresses { not has_twice(addresses, address) }
  claim are_distinct(addresses)

  if addresses.size > 0 { each_once(addresses[..addresses.size - 1]) }
}

pub proof fn distinct_join(a: [Int], b: [Int]) {
  require are_distinct(a), are_distinct(b), every address in b { not a.has(address) }
  claim are_distinct(a + b)
}

pub proof fn count_shift(addresses: [Int], distance: Int, address: Int) {
  claim shifted(addresses, distance).count_of(address) == addresses.count_of(address - distance)

  if addresses.size > 0 {
    count_shift(addresses[..addresses.size - 1], distance, address)
  }
}

pub proof fn count_stretch(low: Int, high: Int, address: Int) {
  claim stretch(low, high).count_of(address) == Int(low <= address < high)
  decreases high - low

  if low < high { count_stretch(low, high - 1, address) }
}

pub proof fn stretch_has(low: Int, high: Int) {
  claim every address: Int { stretch(low, high).has(address) == (low <= address < high) } by {
    count_stretch(low, high, address)
  }
}

// The whole has an address at least as often as piece i does.
proof fn count_in_part(offsets: [Int], pieces: [List<Int>], i: Int, address: Int) {
  require pieces.size == offsets.size, 0 <= i < offsets.size
  claim laid_out(offsets, pieces).count_of(address) >= pieces[i].count_of(address - offsets[i])

  spec last = offsets.size - 1
  if i < last { count_in_part(offsets[..last], pieces[..last], i, address) }
}

// An address that the part has twice, the whole has twice too, `offset` further on.
pub spec fn keeps_overlaps(whole: [Int], part: [Int], offset: Int) -> Bool {
  every address in part {
    if has_twice(part, address) { has_twice(whole, address + offset) }
  }
}

pub proof fn keeps_part(offsets: [Int], pieces: [List<Int>], i: Int) {
  require pieces.size == offsets.size, 0 <= i < offsets.size
  claim keeps_overlaps(laid_out(offsets, pieces), pieces[i], offsets[i])

  prove every address in pieces[i] {
    laid_out(offsets, pieces).count_of(address + offsets[i]) >= pieces[i].count_of(address)
  } by {
    count_in_part(offsets, pieces, i, address + offsets[i])
  }
}

pub proof fn keeps_shifted(piece: [Int], offset: Int) {
  claim keeps_overlaps(shifted(piece, offset), piece, offset)
}

pub proof fn keeps_first_copy(offsets: [Int], piece: [Int]) {
  require offsets.first() == 0
  claim keeps_overlaps(spread(offsets, piece), piece, 0)
}

pub data Range { low: Int, high: Int }

pub spec fn Range.is_apart(self, other: Range) -> Bool { @high <= other.low or other.high <= @low }

pub spec fn are_apart(ranges: [Range]) -> Bool {
  every j in 0..ranges.size {
    every i in 0..j { ranges[i].is_apart(ranges[j]) }
  }
}

// The addresses of each range in turn.
pub spec fn covered(ranges: [Range]) -> [Int] {
  last = ranges.last() else return []
  covered(ranges[..ranges.size - 1]) + stretch(last.low, last.high)
}

pub proof fn count_covered(ranges: [Range], address: Int) {
  claim covered(ranges).count_of(address)
    == ranges.count(range => range.low <= address < range.high)

  if ranges.last() is some(last) {
    count_covered(ranges[..ranges.size - 1], address)
    count_stretch(last.low, last.high, address)
  }
}

pub proof fn covered_distinct(ranges: [Range]) {
  require are_apart(ranges)
  claim are_distinct(covered(ranges))

  if ranges.last() is some(last) {
    spec rest = ranges[..ranges.size - 1]
    covered_distinct(rest)

    distinct_join(covered(rest), stretch(last.low, last.high))
  }
}

// Each piece lies in lows[i]..highs[i], and none of those has the address.
pub proof fn laid_out_misses(
  offsets: [Int],
  pieces: [List<Int>],
  lows: [Int],
  highs: [Int],
  address: Int,
) {
  require pieces.size == offsets.size, lows.size >= offsets.size, highs.size >= offsets.size
  require every i in 0..pieces.size {
    all_within(pieces[i], lows[i] - offsets[i], highs[i] - offsets[i])
      and not lows[i] <= address < highs[i]
  }

  claim not laid_out(offsets, pieces).has(address)

  spec last = offsets.size - 1
  if last >= 0 {
    laid_out_misses(offsets[..last], pieces[..last], lows, highs, address)
  }
}

// Each piece lies in lows[i]..highs[i], and those are apart.
pub proof fn laid_out_distinct(offsets: [Int], pieces: [List<Int>], lows: [Int], highs: [Int]) {
  require pieces.size == offsets.size, lows.size >= offsets.size, highs.size >= offsets.size
  require every i in 0..pieces.size {
    are_distinct(pieces[i]) and all_within(pieces[i], lows[i] - offsets[i], highs[i] - offsets[i])
  }

  require every j in 0..pieces.size {
    every i in 0..j { highs[i] <= lows[j] or highs[j] <= lows[i] }
  }

  claim are_distinct(laid_out(offsets, pieces))

  spec last = offsets.size - 1
  if last >= 0 {
    laid_out_distinct(offsets[..last], pieces[..last], lows, highs)
  }
}

// Copies of a piece that lies in low..high, which are at least that far apart.
pub proof fn spread_distinct(offsets: [Int], piece: [Int], low: Int, high: Int) {
  require are_distinct(piece), all_within(piece, low, high)
  require every j in 0..offsets.size {
    every i in 0..j {
      offsets[j] - offsets[i] >= high - low or offsets[i] - offsets[j] >= high - low
    }
  }

  claim are_distinct(spread(offsets, piece))

  addresses.spread_is_laid_out(offsets, offsets.map(_ => piece), piece)
  laid_out_distinct(offsets, offsets.map(_ => piece), shifted(offsets, low), shifted(offsets, high))
}

// The same for a repeat, with its new bounds.
pub proof fn repeat_apart(count: Int, stride: Int, piece: [Int], low: Int, high: Int) {
  require all_within(piece, low, high), max(stride, -stride) >= high - low

  spec (whole, last) = (spread(steps(count, stride), piece), (count - 1) * stride)
  claim if are_distinct(piece) { are_distinct(whole) }
  claim all_within(whole, low + min(last, 0), high + max(last, 0))

  addresses.spread_extent(steps(count, stride), piece, min(last, 0), max(last, 0), low, high)
  if are_distinct(piece) { spread_distinct(steps(count, stride), piece, low, high) }
}

proof fn count_spread(offsets: [Int], piece: [Int], address: Int) {
  claim spread(offsets, piece).count_of(address)
    == offsets.sum(offset => piece.count_of(address - offset))

  if offsets.last() is some(last) { count_spread(offsets[..offsets.size - 1], piece, address) }
}

// One level of a nest of repeats.
pub data Level { count: Size, stride: Int }

// The piece inside each level in turn. The last level is the outermost.
pub spec fn nested(levels: [Level], piece: [Int]) -> [Int] {
  last = levels.last() else return piece
  spread(steps(last.count, last.stride), nested(levels[..levels.size - 1], piece))
}

pub proof fn nested_join(inner: [Level], outer: [Level], piece: [Int]) {
  claim nested(inner + outer, piece) == nested(outer, nested(inner, piece))

  if outer.size > 0 { nested_join(inner, outer[..outer.size - 1], piece) }
}

// Either of two levels may be the outer one.
proof fn count_swapped(a: [Int], b: [Int], piece: [Int], address: Int) {
  claim spread(a, spread(b, piece)).count_of(address)
    == spread(b, spread(a, piece)).count_of(address)

  count_spread(b, spread(a, piece), address)
  if a.last() is some(last) {
    spec rest = a[..a.size - 1]
    count_swapped(rest, b, piece, address)
    count_spread(b, spread(rest, piece), address)
    count_spread(b, shifted(piece, last), address)
    addresses.spread_shift(b, piece, last)
  }
}

// Any level may be moved to the outside.
proof fn count_moved_out(levels: [Level], i: Int, piece: [Int], address: Int) {
  require 0 <= i < levels.size

  spec moved = steps(levels[i].count, levels[i].stride)
  claim nested(levels, piece).count_of(address)
    == spread(moved, nested(levels.without(i), piece)).count_of(address)

  decreases levels.size

  spec last = levels.size - 1
  if i < last {
    spec (rest, outer) = (levels[..last], steps(levels[last].count, levels[last].stride))
    spec core = nested(rest.without(i), piece)
    prove every offset in outer {
      nested(rest, piece).count_of(address - offset)
        == spread(moved, core).count_of(address - offset)
    } by {
      count_moved_out(rest, i, piece, address - offset)
    }

    count_spread(outer, nested(rest, piece), address)
    count_spread(outer, spread(moved, core), address)
    count_swapped(outer, moved, core, address)
    prove levels.without(i) == rest.without(i) + [levels[last]]
  }
}

proof fn count_reordered(a: [Level], b: [Level], piece: [Int], address: Int) {
  require is_permutation(a, b)
  claim nested(a, piece).count_of(address) == nested(b, piece).count_of(address)
  decreases a.size

  if a.last() is some(last) {
    if b.find(last) is some(i) {
      spec (rest, outer) = (a[..a.size - 1], steps(last.count, last.stride))
      prove every offset in outer {
        nested(rest, piece).count_of(address - offset)
          == nested(b.without(i), piece).count_of(address - offset)
      } by {
        count_reordered(rest, b.without(i), piece, address - offset)
      }

      count_moved_out(b, i, piece, address)
      count_spread(outer, nested(rest, piece), address)
      count_spread(outer, nested(b.without(i), piece), address)
    }
  }
}

// The order of the levels doesn't change whether a nest overlaps.
pub proof fn reordered_distinct(a: [Level], b: [Level], piece: [Int]) {
  require is_permutation(a, b), are_distinct(nested(a, piece))
  claim are_distinct(nested(b, piece))

  spec (first, second) = (nested(a, piece), nested(b, piece))
  prove every address in first + second { first.count_of(address) == second.count_of(address) } by {
    count_reordered(a, b, piece, address)
  }

  permutation_distinct(first, second, address => address)
}
