// A long list of rising offsets, kept in about two bytes each.

// Every 32nd offset is kept whole, so that any other is a short sum away.
pub const mark_spacing = 32

// Offset 0 is 0, and offset i + 1 is `gaps[i]` past offset i. The gaps are padded with more than
// `mark_spacing` zeros, so that a loop can look that far ahead.
pub type Gaps {
  pub readonly count: Size,
  pub readonly smallest: Size,
  pub readonly gaps: List<u16>,
  marks: List<Size>,
} where gaps.size == count + mark_spacing

// The offsets, measured from the first.
pub spec fn Gaps.offsets(self) -> [Int] { range_list(0, @count).map(i => @gaps[..i].sum()) }

const offsets_ahead = 512

// Returns none if the offsets ever fall, or rise by more than a u16 holds.
pub simd fn Gaps.of(offsets: [Int]) -> Gaps? {
  require offsets.size >= 2

  // The offsets may be any Ints, so their differences are taken modulo 2^64. If they're all small,
  // the offsets can only have wrapped around once, and then the last is below the first.
  if offsets[offsets.size - 1] < offsets[0] { return none }
  var gaps = List<u16>(), marks = List<Size>(), smallest = [u16.max_value(); mark_spacing], at = 0
  gaps.reserve_exact(offsets.size + mark_spacing)
  marks.reserve_exact(offsets.size / mark_spacing + 2)
  while at + mark_spacing < offsets.size {
    var row = [u16(0); mark_spacing], bits = 0
    for k in 0..mark_spacing by 8 { offsets.prefetch(at + k + offsets_ahead) }
    for k in 0..mark_spacing {
      gap = offsets[at + k + 1] -% offsets[at + k]
      bits |= gap
      row[k] = u16.wrap(gap)
    }

    if u16.of(bits) is none { return none }
    for k in 0..mark_spacing { smallest[k] = min(smallest[k], row[k]) }
    marks.push(offsets[at] -% offsets[0])
    gaps.extend(row)
    at += mark_spacing
  }

  marks.push(offsets[at] -% offsets[0])
  for i in at + 1..offsets.size {
    gap = try u16.of(offsets[i] -% offsets[i - 1])
    smallest[0] = min(smallest[0], gap)
    gaps.push(gap)
  }

  marks.push(offsets[offsets.size - 1] - offsets[0])
  gaps.grow_by(mark_spacing + 1, 0)
  Gaps { count: offsets.size, smallest: Int(smallest.min() else never), gaps, marks }
}

// Up to `mark_spacing` items past the end, this returns the last offset.
pub fn Gaps.offset(self, i: Size) -> Size {
  var offset: Int = @marks[i / mark_spacing]
  for gap in @gaps[i - i % mark_spacing..i] { offset += gap }
  offset
}

pub fn Gaps.each_offset<E>(self, visit: fn(Int) fails E) fails E {
  var offset = 0
  for gap in @gaps[..@count] {
    visit(offset)
    offset += gap
  }
}

pub fn Gaps.list(self) -> List<Int> {
  var offsets = List<Int>()
  @each_offset(offset => offsets.push(offset))
  offsets
}
