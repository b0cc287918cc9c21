// A long list of rising offsets, kept in about two bytes each.
import ./addresses { anchored }

// Every 32nd offset is kept whole, so that any other is a short sum away.
pub const mark_spacing = 32

// Offset 0 is 0, and offset i + 1 is `gaps[i]` past offset i. The gaps are padded with more than
// `mark_spacing` zeros, so that a loop can look that far ahead.
pub type Gaps {
  pub readonly count: Size,
  pub readonly smallest: Size,
  pub readonly gaps: List<u16>,
  marks: List<Size>,
} where gaps.size == count + mark_spacing
  claim @count >= 2 and @marks.size * mark_spacing >= @count
  claim every n, mark in @marks {
    if n * mark_spacing < @count { mark == @gaps[..n * mark_spacing].sum() }
  }

  claim every i in 0..@count - 1 { @smallest <= @gaps[i] }

// The offsets, measured from the first.
pub spec fn Gaps.offsets(self) -> [Int] {
  claim result.size == @count and result[0] == 0
  claim every i in 1..@count { result[i] == result[i - 1] + @gaps[i - 1] }

  range_list(0, @count).map(i => @gaps[..i].sum())
}

// The first `count` gaps lead from each offset to the next, modulo 2^64.
spec fn are_steps(gaps: [u16], offsets: [Int], count: Int) -> Bool {
  0 <= count <= gaps.size and count < offsets.size and every i in 0..count {
    offsets[i + 1] - offsets[i] == gaps[i] or offsets[i + 1] - offsets[i] == gaps[i] - (1 << 64)
  }
}

// Such gaps add up to less than 2^64, so offsets that have wrapped around can't climb back.
proof fn never_wraps(gaps: [u16], offsets: [Int], count: Int) {
  require are_steps(gaps, offsets, count), count <= 1 << 48
  claim gaps[..count].sum() <= 65_535 * count
  claim offsets[count] - offsets[0] <= gaps[..count].sum() - (1 << 64)
    or every i in 0..count + 1 { offsets[i] - offsets[0] == gaps[..i].sum() }
  decreases count

  if count > 0 { never_wraps(gaps, offsets, count - 1) }
}

const offsets_ahead = 512

// Returns none if the offsets ever fall, or rise by more than a u16 holds.
pub simd fn Gaps.of(offsets: [Int]) -> Gaps? {
  require offsets.size >= 2
  claim if result is some(found) { found.offsets() == anchored(offsets) }

  // The offsets may be any Ints, so their differences are taken modulo 2^64. If they're all small,
  // the offsets can only have wrapped around once, and then the last is below the first.
  if offsets[offsets.size - 1] < offsets[0] { return none }
  var gaps = List<u16>(), marks = List<Size>(), smallest = [u16.max_value(); mark_spacing], at = 0
  gaps.reserve_exact(offsets.size + mark_spacing)
  marks.reserve_exact(offsets.size / mark_spacing + 2)
  while at + mark_spacing < offsets.size {
    invariant at == gaps.size and at == marks.size * mark_spacing and are_steps(gaps, offsets, at)
    invariant every n, mark in marks { mark == offsets[n * mark_spacing] -% offsets[0] }

    var row = [u16(0); mark_spacing], bits = 0
    for k in 0..mark_spacing by 8 { offsets.prefetch(at + k + offsets_ahead) }
    for k in 0..mark_spacing {
      invariant if 0 <= bits <= 65_535 {
        every j in 0..k { row[j] == offsets[at + j + 1] -% offsets[at + j] }
      }

      gap = offsets[at + k + 1] -% offsets[at + k]
      bits |= gap
      row[k] = u16.wrap(gap)
    }

    if u16.of(bits) is none { return none }
    for k in 0..mark_spacing { smallest[k] = min(smallest[k], row[k]) }

    marks.push(offsets[at] -% offsets[0])
    gaps.extend(row)
    at += mark_spacing
  }

  marks.push(offsets[at] -% offsets[0])
  for i in at + 1..offsets.size {
    invariant gaps.size == i - 1 and are_steps(gaps, offsets, i - 1)
    invariant every j in 0..at { smallest[j % mark_spacing] <= gaps[j] }
    invariant every j in at..i - 1 { smallest[0] <= gaps[j] }

    gap = try u16.of(offsets[i] -% offsets[i - 1])
    smallest[0] = min(smallest[0], gap)
    gaps.push(gap)
  }

  marks.push(offsets[offsets.size - 1] - offsets[0])
  gaps.grow_by(mark_spacing + 1, 0)
  proof never_wraps(gaps, offsets, offsets.size - 1)
  Gaps { count: offsets.size, smallest: Int(smallest.min() else never), gaps, marks }
}

// Up to `mark_spacing` items past the end, this returns the last offset.
pub fn Gaps.offset(self, i: Size) -> Size {
  claim if i < @count { result == @offsets()[i] }

  var offset: Int = @marks[i / mark_spacing]
  for gap in @gaps[i - i % mark_spacing..i] { offset += gap }
  offset
}

pub fn Gaps.list(self) -> List<Int> {
  claim result == @offsets()

  var offsets = List<Int>(), offset = 0
  for i, gap in @gaps[..@count] {
    invariant offsets == @offsets()[..i] and offset == @gaps[..i].sum()

    offsets.push(offset)
    offset += gap
  }

  offsets
}
