// Compares two signatures, in a time that depends on their descriptions and not on the message.
part of signature

// Returns the first byte whose type differs, or that only one of them has. The answer is exact,
// however each is nested.
pub fn first_difference(a: Signature, b: Signature) -> Size? {
  claim is_first_difference(result, a.types(), b.types())

  (short_a, short_b) = (a.shortened_if_nested(), b.shortened_if_nested())
  size = min(a.size, b.size)
  found = compare((short_a else a).segments, 0, (short_b else b).segments, 0, size, size)
  found else if a.size == b.size { none } else { size }
}

// Only a pattern that has patterns in it can hide more copies than it has segments.
fn Signature.shortened_if_nested(self) -> Signature? {
  claim if result is some(short) { short.types() == @types() }

  is_nested = @segments.any(segment => segment.item is :pattern(inner) and inner.has_patterns())
  if is_nested { @shortened() } else { none }
}

// Returns the same types, with each pattern cut down to the part that it's found to repeat.
fn Signature.shortened(self) -> Signature {
  claim result.types() == @types()

  var short = Signature {}
  for i, segment in @segments {
    invariant short.types() == types_of(@segments[..i])

    prove types_of(@segments[..i + 1]) == types_of(@segments[..i]) + segment.types()
    size = segment.end - segment.start
    if segment.item is :pattern(pattern) {
      root = pattern.shortened().root()
      proof periods.cycles_of_cycles(root.types(), pattern.size, size)
      short.add_copies(size / root.size, root)
    } else {
      short.add_segment(size, segment.item)
    }
  }

  short
}

// Returns a first part that the whole is copies of. If a long pattern inside has the whole's
// period, it's a multiple of that, so one guess will do.
fn Signature.root(take self) -> Signature {
  proved require @size >= 1
  claim result.size >= 1 and old @size % result.size == 0
  claim cycled(result.types(), old @size) == (old self).types()

  period = @size.gcd(@longest_period())
  if compare(@segments, 0, @segments, period, @size - period, @size) is not none { return self }
  proof periods.is_cycled(@types(), period)
  var root = Signature {}
  root.add_start(self, period)
  root
}

// Adds the first `size` bytes of another signature, which have to end with an element.
fn Signature.add_start(edit self, other: Signature, size: Size) {
  proved require size <= other.size
  claim @types() == (old self).types() + other.types()[..size]

  proof segment_parts(other.segments, 0, other.size)
  for i, segment in other.segments {
    invariant @types()
      == (old self).types()
        + other.types()[..min(size, if i == 0 { 0 } else { other.segments[i - 1].end })]

    if segment.start >= size { return }
    part = min(segment.end, size) - segment.start
    prove other.types()[segment.start..segment.start + part] == cycled(segment.item.types(), part)
    match segment.item {
      :element(element) => {
        if part % element.size != 0 { panic("a period never ends inside an element") }
        @add_segment(part, segment.item)
      }
      :pattern(pattern) | :rounds(pattern) => {
        proof periods.copies_and_rest(pattern.types(), part)
        @add_copies(part / pattern.size, pattern)
        @add_start(pattern, part % pattern.size)
      }
    }
  }
}

// The segments are joined, and have all of the `size` bytes from this position.
spec fn has_bytes(segments: [Segment], from: Int, size: Int) -> Bool {
  size == 0
    or (segments.size >= 1
      and are_joined(segments, segments[0].start, segments[segments.size - 1].end)
      and segments[0].start <= from <= segments[segments.size - 1].end - size)
}

// The types of those bytes.
spec fn types_from(segments: [Segment], from: Int, size: Int) -> [Element] {
  if segments.is_empty() { return [] }
  (types, at) = (types_of(segments), from - segments[0].start)
  if 0 <= at <= at + size <= types.size { types[at..at + size] } else { [] }
}

// Compares `size` bytes from a position in each, and returns how many come before a difference.
// Only a pattern of at most `longest` bytes may be left to `compare_later_copies`.
fn compare(
  a: [Segment],
  a_from: Size,
  b: [Segment],
  b_from: Size,
  size: Size,
  longest: Size,
) -> Size? {
  proved require has_bytes(a, a_from, size), has_bytes(b, b_from, size)
  spec a_types = types_from(a, a_from, size)
  spec b_types = types_from(b, b_from, size)
  claim is_first_difference(result, a_types, b_types) and (result else -1) < size

  var i = segment_index(a, a_from), j = segment_index(b, b_from), done = 0
  while done < size {
    invariant 0 <= done <= min(size, min(a_types.size, b_types.size))
      and a_types[..done] == b_types[..done]

    // Neither side's segment is past its next byte.
    invariant if done < size { i < a.size and a[i].start <= a_from + done }
    invariant if done < size { j < b.size and b[j].start <= b_from + done }
    decreases size - done

    (i, j) = (next_index(a, i, a_from + done), next_index(b, j, b_from + done))
    (a_side, b_side) = (Side(a, i, a_from, done, size), Side(b, j, b_from, done, size))
    a_leads = a_side.leads(b_side, min(done, longest))
    (leader, other) = if a_leads { (a_side, b_side) } else { (b_side, a_side) }
    (step, difference) = compare_next(leader, other, done, size, longest)
    prove is_first_difference(difference, a_types[done..done + step], b_types[done..done + step])
    if difference is some(matched) { return done + matched }
    done += step
  }

  none
}

// The segment that has this byte, which is segment i or a later one.
inline fn next_index(segments: [Segment], i: Size, position: Int) -> Size {
  proved require i < segments.size, segments[i].start <= position < segments[segments.size - 1].end
  proved require are_joined(segments, segments[0].start, segments[segments.size - 1].end)
  claim result < segments.size and segments[result].start <= position < segments[result].end

  var next = i
  while segments[next].end <= position {
    decreases segments.size - next

    next += 1
  }

  next
}

// One side of a comparison has come to byte `at`, which is in this segment. The segment has `left`
// of the bytes that are still to be compared.
data Side { segments: [Segment], index: Size, at: Size, left: Size, period: Size }

inline fn Side.new(segments: [Segment], index: Size, from: Size, done: Size, size: Size) -> Side {
  (segment, at) = (segments[index], from + done)
  Side { segments, index, at, left: min(segment.end - at, size - done), period: segment.period() }
}

// The side is as `new` made it, in a comparison of `size` bytes that has matched `done` of them.
spec fn Side.is_after(self, done: Int, size: Int) -> Bool {
  0 <= done < size
    and has_bytes(@segments, @at - done, size)
    and @index < @segments.size
    and @segments[@index].start <= @at < @segments[@index].end
    and @left == min(@segments[@index].end - @at, size - done)
    and @period == @segments[@index].item.types().size
}

// The types of all the bytes in that comparison.
spec fn Side.types(self, done: Int, size: Int) -> [Element] {
  types_from(@segments, @at - done, size)
}

// Whether this side's pattern outlasts the other's segment, and has had a whole copy matched within
// the last `reach` bytes.
inline fn Side.is_at_later_copy(self, other: Side, reach: Size) -> Bool {
  @left > other.left and 2 <= @period <= min(reach, @at - @segments[@index].start)
}

// A side that's at a later copy leads, and otherwise the one that has the longer period does.
inline fn Side.leads(self, other: Side, reach: Size) -> Bool {
  @is_at_later_copy(other, reach)
    or (not other.is_at_later_copy(self, reach) and @period >= other.period)
}

// Compares some more bytes, which are all in the leader's segment. Returns their number, and how
// many of them come before a difference.
inline fn compare_next(
  leader: Side,
  other: Side,
  done: Size,
  size: Size,
  longest: Size,
) -> (Size, Size?) {
  spec types = leader.types(done, size)
  spec other_types = other.types(done, size)
  proved require leader.is_after(done, size), other.is_after(done, size)
  proved require done <= min(types.size, other_types.size), types[..done] == other_types[..done]
  proved require leader.leads(other, min(done, longest))
  claim types.size == size and other_types.size == size
  claim 1 <= result.0 <= size - done and (result.1 else -1) < result.0
  claim is_first_difference(
    result.1,
    types[done..done + result.0],
    other_types[done..done + result.0],
  )

  Side { segments, index, at, left, period } = leader
  spec (from, other_from) = (at - done, other.at - done)
  if leader.is_at_later_copy(other, min(done, longest)) {
    proof next_types(segments, from, size, index, done - period, period)
    proof next_types(segments, from, size, index, done, left)

    // allow(may-not-terminate): each round opens a pattern or halves `longest`.
    return (left, compare_later_copies(segments[index], at, other.segments, other.at, left))
  }

  step = min(left, max(other.left, period))
  proof next_types(segments, from, size, index, done, step)
  proof some_types(other.segments, other_from, size, other.index, done, step)
  rest = other.segments[other.index..]
  (step, compare_segment(segments[index], at, rest, other.at, step, longest))
}

// Once one copy of a pattern has matched, the later ones do for as long as the other side repeats
// itself. So that side is compared with itself, and the pattern isn't opened again for each of its
// segments. Only much shorter patterns may hand the work back.
fn compare_later_copies(
  segment: Segment,
  from: Size,
  other: [Segment],
  other_from: Size,
  size: Size,
) -> Size? {
  spec at = from - segment.start
  spec p = segment.item.types().size

  proved require size >= 1, segment.start + p <= from <= segment.end - size
  proved require has_bytes(other, other_from - p, p + size)
  proved require segment.types()[at - p..at] == types_from(other, other_from - p, p)
  claim is_first_difference(
    result,
    segment.types()[at..at + size],
    types_from(other, other_from, size),
  )
  claim (result else -1) < size

  period = segment.period()
  found = compare(other, other_from - period, other, other_from, size, period / 2)
  proof some_types(other, other_from - p, p + size, 0, 0, p)
  proof some_types(other, other_from - p, p + size, 0, 0, size)
  proof some_types(other, other_from - p, p + size, 0, p, size)
  proof periods.cycled_period(segment.item.types(), segment.end - segment.start, at - p, at + size)
  proof periods.differs_from_itself(
    found,
    segment.types()[at - p..at + size],
    types_from(other, other_from - p, p + size),
    p,
  )
  found
}

// Compares `size` bytes of one segment with the other side's, and returns how many come before a
// difference. The other side's first segment has a period that's no longer, and has all the bytes
// unless they're at most one period of this one. This is inline because most segments are elements,
// which take less time than a call.
inline fn compare_segment(
  segment: Segment,
  from: Size,
  other: [Segment],
  other_from: Size,
  size: Size,
  longest: Size,
) -> Size? {
  proved require size >= 1, has_bytes(other, other_from, size), other_from < other[0].end
  proved require segment.start <= from <= segment.end - size,
    other[0].item.types().size <= segment.item.types().size
  proved require size <= segment.item.types().size or other_from + size <= other[0].end
  spec at = from - segment.start
  spec types = segment.types()[at..at + size]
  spec other_types = types_from(other, other_from, size)
  claim is_first_difference(result, types, other_types) and (result else -1) < size

  spec other_at = other_from - other[0].start
  proof if other_from + size <= other[0].end { next_types(other, other_from, size, 0, 0, size) }
  proof some_types(other, other_from, size, 0, 0, size)
  pattern = match segment.item {
    :element(_) => return if segment.item == other[0].item { none } else { 0 }
    :pattern(inner) | :rounds(inner) => inner
  }

  // By the theorem of Fine and Wilf, sequences with periods p and q that agree on their first
  // p + q - gcd(p, q) items agree on all of them. So the number of copies doesn't affect the time.
  (p, q) = (pattern.size, other[0].period())
  enough = min(size, p + q - p.gcd(q))

  var done = 0
  while done < enough {
    invariant 0 <= done <= enough and types[..done] == other_types[..done]
    decreases enough - done

    phase = (from + done - segment.start) % p
    step = min(enough - done, p - phase)
    proof periods.cycled_part(pattern.types(), segment.end - segment.start, at + done, step)
    proof some_types(other, other_from, size, 0, done, step)
    prove types_from(pattern.segments, phase, step) == types[done..done + step]
    if compare(pattern.segments, phase, other, other_from + done, step, longest) is some(matched) {
      return done + matched
    }

    done += step
  }

  proof if enough < size {
    periods.cycled_period(pattern.types(), segment.end - segment.start, at, at + size)
    periods.cycled_period(
      other[0].item.types(),
      other[0].end - other[0].start,
      other_at,
      other_at + size,
    )
    periods.same_forever(types, other_types, p, q, p.gcd(q))
  }

  none
}
