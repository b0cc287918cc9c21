// Lists of addresses, which is how the claims say what a layout or a shape selects, and lemmas
// about them. Nothing here is compiled.

pub spec fn shifted(addresses: [Int], distance: Int) -> [Int] {
  claim result.size == addresses.size
  claim every i in 0..addresses.size { result[i] == addresses[i] + distance }

  addresses.map(address => address + distance)
}

// 0, stride, 2 * stride and on.
pub spec fn steps(count: Int, stride: Int) -> [Int] {
  claim result.size == max(count, 0)
  claim every i in 0..count { result[i] == i * stride }

  range_list(0, count).map(i => i * stride)
}

// A copy of the piece at each offset.
pub spec fn spread(offsets: [Int], piece: [Int]) -> [Int] {
  last = offsets.last() else return []
  spread(offsets[..offsets.size - 1], piece) + shifted(piece, last)
}

// Each piece at its own offset.
pub spec fn laid_out(offsets: [Int], pieces: [List<Int>]) -> [Int] {
  if offsets.is_empty() or pieces.size != offsets.size { return [] }
  last = offsets.size - 1
  laid_out(offsets[..last], pieces[..last]) + shifted(pieces[last], offsets[last])
}

pub proof fn shift_twice(xs: [Int], a: Int, b: Int) {
  claim shifted(shifted(xs, a), b) == shifted(xs, a + b)
}

pub proof fn spread_nothing(offsets: [Int]) { claim spread(offsets, []).size == 0 }

pub proof fn spread_join(a: [Int], b: [Int], piece: [Int]) {
  claim spread(a + b, piece) == spread(a, piece) + spread(b, piece)

  if b.size > 0 { spread_join(a, b[..b.size - 1], piece) }
}

pub proof fn spread_shift(offsets: [Int], piece: [Int], distance: Int) {
  claim spread(shifted(offsets, distance), piece) == shifted(spread(offsets, piece), distance)
  claim spread(offsets, shifted(piece, distance)) == shifted(spread(offsets, piece), distance)

  if offsets.last() is some(last) {
    spec rest = offsets[..offsets.size - 1]
    spread_shift(rest, piece, distance)
    shift_twice(piece, last, distance)
  }
}

pub proof fn spread_twice(outer: [Int], inner: [Int], piece: [Int]) {
  claim spread(outer, spread(inner, piece)) == spread(spread(outer, inner), piece)

  if outer.last() is some(last) {
    spec rest = outer[..outer.size - 1]
    spread_twice(rest, inner, piece)
    spread_join(spread(rest, inner), shifted(inner, last), piece)
    spread_shift(inner, piece, last)
  }
}

pub proof fn steps_join(count: Int, more: Int, stride: Int) {
  require count >= 0, more >= 0
  claim steps(count + more, stride)
    == steps(count, stride) + shifted(steps(more, stride), count * stride)
}

// A repeat that's followed by more of the same.
pub proof fn repeat_join(count: Int, more: Int, stride: Int, piece: [Int]) {
  require count >= 0, more >= 0
  claim spread(steps(count + more, stride), piece)
    == spread(steps(count, stride), piece)
      + shifted(spread(steps(more, stride), piece), count * stride)

  steps_join(count, more, stride)
  spread_join(steps(count, stride), shifted(steps(more, stride), count * stride), piece)
  spread_shift(steps(more, stride), piece, count * stride)
}

pub proof fn repeat_once(stride: Int, piece: [Int]) {
  claim spread(steps(1, stride), piece) == piece
}

pub proof fn steps_of_steps(count: Int, inner_count: Int, stride: Int) {
  require count >= 0, inner_count >= 0
  claim spread(steps(count, inner_count * stride), steps(inner_count, stride))
    == steps(count * inner_count, stride)
  decreases count

  if count > 0 {
    steps_of_steps(count - 1, inner_count, stride)
    steps_join((count - 1) * inner_count, inner_count, stride)
  }
}

pub proof fn laid_out_split(offsets: [Int], pieces: [List<Int>], at: Int) {
  require pieces.size == offsets.size, 0 <= at <= offsets.size
  claim laid_out(offsets, pieces)
    == laid_out(offsets[..at], pieces[..at]) + laid_out(offsets[at..], pieces[at..])

  spec last = offsets.size - 1
  if at <= last { laid_out_split(offsets[..last], pieces[..last], at) }
}

pub proof fn laid_out_shift(offsets: [Int], pieces: [List<Int>], distance: Int) {
  require pieces.size == offsets.size
  claim laid_out(shifted(offsets, distance), pieces) == shifted(laid_out(offsets, pieces), distance)

  spec last = offsets.size - 1
  if last >= 0 { laid_out_shift(offsets[..last], pieces[..last], distance) }
}

pub proof fn spread_is_laid_out(offsets: [Int], pieces: [List<Int>], piece: [Int]) {
  require pieces.size == offsets.size, every each in pieces { each == piece }
  claim laid_out(offsets, pieces) == spread(offsets, piece)

  spec last = offsets.size - 1
  if last >= 0 { spread_is_laid_out(offsets[..last], pieces[..last], piece) }
}

// The offsets, measured from the first.
pub spec fn anchored(offsets: [Int]) -> [Int] { shifted(offsets, -(offsets.first() else 0)) }

// The `block` offsets from `head` are spaced as the first `block` are.
pub spec fn is_block_at(offsets: [Int], block: Int, head: Int) -> Bool {
  0 <= head <= offsets.size - block
    and every i in 0..block { offsets[head + i] - offsets[head] == offsets[i] - offsets[0] }
}

// Copies of the first block, which begin at the heads.
pub proof fn laid_out_blocks(offsets: [Int], pieces: [List<Int>], block: Int, heads: [Int]) {
  require pieces.size == offsets.size,
    1 <= block <= offsets.size,
    heads.size * block <= offsets.size
  require every n in 0..heads.size {
    is_block_at(offsets, block, n * block)
      and heads[n] == offsets[n * block]
      and pieces[n * block..n * block + block] == pieces[..block]
  }

  claim laid_out(offsets[..heads.size * block], pieces[..heads.size * block])
    == spread(heads, laid_out(anchored(offsets[..block]), pieces[..block]))

  spec last = heads.size - 1
  if last >= 0 {
    spec head = last * block
    spec end = heads.size * block
    laid_out_blocks(offsets, pieces, block, heads[..last])
    laid_out_split(offsets[..end], pieces[..end], head)
    laid_out_shift(anchored(offsets[..block]), pieces[..block], heads[last])
  }
}

// Items that are each `stride` past the one `period` before them are a repeat of the first period.
pub proof fn laid_out_periods(
  offsets: [Int],
  pieces: [List<Int>],
  period: Int,
  count: Int,
  stride: Int,
) {
  require period >= 1, count >= 1, offsets.size == period * count, pieces.size == offsets.size
  require every i in period..offsets.size {
    offsets[i] - offsets[i - period] == stride and pieces[i] == pieces[i - period]
  }

  claim laid_out(offsets, pieces)
    == spread(steps(count, stride), laid_out(offsets[..period], pieces[..period]))
  decreases count

  spec first = laid_out(offsets[..period], pieces[..period])
  repeat_once(stride, first)
  if count > 1 {
    spec rest = offsets.size - period
    laid_out_periods(offsets[..rest], pieces[..rest], period, count - 1, stride)
    laid_out_split(offsets, pieces, period)
    laid_out_shift(offsets[..rest], pieces[..rest], stride)
    repeat_join(1, count - 1, stride, first)
  }
}

pub proof fn spread_from_first(offsets: [Int], piece: [Int]) {
  require offsets.size >= 1
  claim shifted(spread(anchored(offsets), piece), offsets[0]) == spread(offsets, piece)
  claim if offsets.size == 1 { spread(anchored(offsets), piece) == piece }
}

pub proof fn laid_out_from_first(offsets: [Int], pieces: [List<Int>]) {
  require offsets.size >= 1, pieces.size == offsets.size
  claim shifted(laid_out(anchored(offsets), pieces), offsets[0]) == laid_out(offsets, pieces)
  claim if offsets.size == 1 { laid_out(offsets, pieces) == shifted(pieces[0], offsets[0]) }
}

pub proof fn laid_out_next(offsets: [Int], pieces: [List<Int>], i: Int) {
  require pieces.size == offsets.size, 0 <= i < offsets.size
  claim laid_out(offsets[..i + 1], pieces[..i + 1])
    == laid_out(offsets[..i], pieces[..i]) + shifted(pieces[i], offsets[i])
}

// Items from..to, as a list of their own.
pub proof fn spread_next(offsets: [Int], piece: [Int], from: Int, to: Int) {
  require 0 <= from <= to <= offsets.size
  claim if from < to {
    spread(offsets[..to], piece)
      == spread(offsets[..from], piece)
        + shifted(spread(anchored(offsets[from..to]), piece), offsets[from])
  }
}

// A stretch of a group, as a repeat of its first period.
pub proof fn laid_out_stretch(
  offsets: [Int],
  pieces: [List<Int>],
  start: Int,
  period: Int,
  count: Int,
  stride: Int,
) {
  spec end = start + period * count

  require start >= 0, period >= 1, count >= 1, end <= offsets.size, pieces.size == offsets.size
  require every i in start + period..end {
    offsets[i] - offsets[i - period] == stride and pieces[i] == pieces[i - period]
  }

  spec first = laid_out(anchored(offsets[start..start + period]), pieces[start..start + period])
  claim laid_out(offsets[..end], pieces[..end])
    == laid_out(offsets[..start], pieces[..start])
      + shifted(spread(steps(count, stride), first), offsets[start])

  laid_out_split(offsets[..end], pieces[..end], start)
  laid_out_periods(offsets[start..end], pieces[start..end], period, count, stride)
  spread_shift(steps(count, stride), first, offsets[start])
}

// The same, for a list.
pub proof fn spread_stretch(
  offsets: [Int],
  piece: [Int],
  start: Int,
  period: Int,
  count: Int,
  stride: Int,
) {
  spec end = start + period * count

  require start >= 0, period >= 1, count >= 1, end <= offsets.size
  require every i in start + period..end { offsets[i] - offsets[i - period] == stride }

  spec first = spread(anchored(offsets[start..start + period]), piece)
  claim spread(offsets[..end], piece)
    == spread(offsets[..start], piece)
      + shifted(spread(steps(count, stride), first), offsets[start])

  spec pieces = offsets.map(_ => piece)
  laid_out_stretch(offsets, pieces, start, period, count, stride)
  spread_is_laid_out(offsets[..end], pieces[..end], piece)
  spread_is_laid_out(offsets[..start], pieces[..start], piece)
  spread_is_laid_out(anchored(offsets[start..start + period]), pieces[start..start + period], piece)
}

// A list that's all copies of its first block.
pub proof fn spread_blocks(offsets: [Int], piece: [Int], block: Int, heads: [Int]) {
  require block >= 1, heads.size >= 1, heads.size * block == offsets.size
  require every n in 0..heads.size {
    is_block_at(offsets, block, n * block) and heads[n] == offsets[n * block]
  }

  claim spread(anchored(offsets), piece)
    == spread(anchored(heads), spread(anchored(offsets[..block]), piece))

  spec pieces = offsets.map(_ => piece)
  spec first = spread(anchored(offsets[..block]), piece)
  laid_out_blocks(offsets, pieces, block, heads)
  spread_is_laid_out(offsets, pieces, piece)
  spread_is_laid_out(anchored(offsets[..block]), pieces[..block], piece)
  spread_shift(offsets, piece, -offsets[0])
  spread_shift(heads, first, -offsets[0])
}

pub spec fn all_within(addresses: [Int], low: Int, high: Int) -> Bool {
  every address in addresses { low <= address < high }
}

pub proof fn spread_extent(
  offsets: [Int],
  piece: [Int],
  lowest: Int,
  highest: Int,
  low: Int,
  high: Int,
) {
  require all_within(offsets, lowest, highest + 1), all_within(piece, low, high)
  claim spread(offsets, piece).size == offsets.size * piece.size
  claim all_within(spread(offsets, piece), lowest + low, highest + high)

  if offsets.size > 0 {
    spread_extent(offsets[..offsets.size - 1], piece, lowest, highest, low, high)
  }
}

// The addresses low..high.
pub spec fn stretch(low: Int, high: Int) -> [Int] {
  claim result.size == max(high - low, 0)
  claim every i in 0..high - low { result[i] == low + i }

  shifted(steps(high - low, 1), low)
}

pub proof fn shift_join(a: [Int], b: [Int], distance: Int) {
  claim shifted(a + b, distance) == shifted(a, distance) + shifted(b, distance)
}

// Piece i is at `starts[i]..starts[i + 1]` when the pieces are put end to end.
pub spec fn are_starts(starts: [Int], pieces: [List<Int>]) -> Bool {
  starts.size == pieces.size + 1
    and starts[0] == 0
    and every i in 0..pieces.size { starts[i + 1] == starts[i] + pieces[i].size }
}

// Finds each piece in the whole.
pub proof fn laid_out_parts(offsets: [Int], pieces: [List<Int>], starts: [Int]) {
  require pieces.size == offsets.size, are_starts(starts, pieces)
  claim laid_out(offsets, pieces).size == starts[pieces.size]
  claim every j in 0..starts.size {
    every i in 0..j + 1 { starts[i] <= starts[j] }
  }

  claim every i in 0..pieces.size {
    laid_out(offsets, pieces)[starts[i]..starts[i + 1]] == shifted(pieces[i], offsets[i])
  }

  spec last = offsets.size - 1
  if last >= 0 {
    laid_out_parts(offsets[..last], pieces[..last], starts[..last + 1])
  }
}

pub proof fn laid_out_extent(offsets: [Int], pieces: [List<Int>], low: Int, high: Int) {
  require pieces.size == offsets.size
  require every i in 0..pieces.size { all_within(pieces[i], low - offsets[i], high - offsets[i]) }
  claim all_within(laid_out(offsets, pieces), low, high)

  spec last = offsets.size - 1
  if last >= 0 { laid_out_extent(offsets[..last], pieces[..last], low, high) }
}

// Finds copy i in the whole.
pub proof fn spread_item(offsets: [Int], piece: [Int], i: Int) {
  require 0 <= i < offsets.size
  claim spread(offsets, piece).size == offsets.size * piece.size
  claim 0 <= i * piece.size <= spread(offsets, piece).size - piece.size
  claim spread(offsets, piece)[i * piece.size..i * piece.size + piece.size]
    == shifted(piece, offsets[i])

  spec last = offsets.size - 1
  if last > 0 { spread_item(offsets[..last], piece, min(i, last - 1)) }
}
