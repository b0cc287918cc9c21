// Compares two signatures, in a time that depends on their descriptions and not on the message.
part of signature

// Returns the first byte whose type differs, or that only one of them has. The answer is exact,
// however each is nested.
pub fn first_difference(a: Signature, b: Signature) -> Size? {
  claim is_first_difference(result, a.types(), b.types())

  (short_a, short_b) = (a.shortened_if_nested(), b.shortened_if_nested())
  size = min(a.size, b.size)
  found = compare((short_a else a).segments, 0, (short_b else b).segments, 0, size, size)
  found else if a.size == b.size { none } else { size }
}

// Only a pattern that has patterns in it can hide more copies than it has segments.
fn Signature.shortened_if_nested(self) -> Signature? {
  claim if result is some(short) { short.types() == @types() }

  is_nested =
    @segments.any(segment => segment.item is :pattern(inner) and inner.longest_period() > 1)
  if is_nested { @shortened() } else { none }
}

// Returns the same types, with each pattern cut down to the part that it's found to repeat.
fn Signature.shortened(self) -> Signature {
  claim result.types() == @types()

  var short = Signature {}
  for i, segment in @segments {
    invariant short.types() == types_of(@segments[..i])

    prove types_of(@segments[..i + 1]) == types_of(@segments[..i]) + segment.types()
    size = segment.end - segment.start
    if segment.item is :pattern(pattern) {
      root = pattern.shortened().root()
      proof periods.cycles_of_cycles(root.types(), pattern.size, size)
      short.add_copies(size / root.size, root)
    } else {
      short.add_segment(size, segment.item)
    }
  }

  short
}

// Returns a first part that the whole is copies of. If a long pattern inside has the whole's
// period, it's a multiple of that, so one guess will do.
fn Signature.root(take self) -> Signature {
  proved require @size >= 1
  claim result.size >= 1 and old @size % result.size == 0
  claim cycled(result.types(), old @size) == (old self).types()

  period = @size.gcd(@longest_period())
  if compare(@segments, 0, @segments, period, @size - period, @size) is not none { return self }
  proof periods.is_cycled(@types(), period)
  var root = Signature {}
  root.add_start(self, period)
  root
}

// Adds the first `size` bytes of another signature, which have to end with an element.
fn Signature.add_start(edit self, other: Signature, size: Size) {
  proved require size <= other.size
  claim @types() == (old self).types() + other.types()[..size]

  proof segment_parts(other.segments, 0, other.size)
  for i, segment in other.segments {
    invariant @types()
      == (old self).types()
        + other.types()[..min(size, if i == 0 { 0 } else { other.segments[i - 1].end })]

    if segment.start >= size { return }
    part = min(segment.end, size) - segment.start
    prove other.types()[segment.start..segment.start + part] == cycled(segment.item.types(), part)
    match segment.item {
      :element(element) => {
        if part % element.size != 0 { panic("a period never ends inside an element") }
        @add_segment(part, segment.item)
      }
      :pattern(pattern) | :rounds(pattern) => {
        proof periods.copies_and_rest(pattern.types(), part)
        @add_copies(part / pattern.size, pattern)
        @add_start(pattern, part % pattern.size)
      }
    }
  }
}

// The segments are joined, and have all of the `size` bytes from this position.
spec fn has_bytes(segments: [Segment], from: Int, size: Int) -> Bool {
  size == 0
    or (segments.size >= 1
      and are_joined(segments, segments[0].start, segments[segments.size - 1].end)
      and segments[0].start <= from <= segments[segments.size - 1].end - size)
}

// The types of those bytes.
spec fn types_from(segments: [Segment], from: Int, size: Int) -> [Element] {
  if segments.is_empty() { return [] }
  (types, at) = (types_of(segments), from - segments[0].start)
  if 0 <= at <= at + size <= types.size { types[at..at + size] } else { [] }
}

// Compares `size` bytes from a position in each, and returns how many come before a difference.
// Only a pattern of at most `longest` bytes may be left to `compare_later_copies`.
fn compare(
  a: [Segment],
  a_from: Size,
  b: [Segment],
  b_from: Size,
  size: Size,
  longest: Size,
) -> Size? {
  proved require has_bytes(a, a_from, size), has_bytes(b, b_from, size)
  spec a_types = types_from(a, a_from, size)
  spec b_types = types_from(b, b_from, size)
  claim is_first_difference(result, a_types, b_types) and (result else -1) < size

  var i = segment_index(a, a_from), j = segment_index(b, b_from), done = 0
  while done < size {
    invariant 0 <= done <= min(size, min(a_types.size, b_types.size))
      and a_types[..done] == b_types[..done]
    invariant if done < size { i < a.size and a[i].start <= a_from + done }
    invariant if done < size { j < b.size and b[j].start <= b_from + done }
    decreases size - done

    (a_at, b_at) = (a_from + done, b_from + done)
    (i, j) = (next_index(a, i, a_at), next_index(b, j, b_at))
    (a_left, b_left) = (min(a[i].end - a_at, size - done), min(b[j].end - b_at, size - done))
    (p, q) = (a[i].period(), b[j].period())
    (step, difference) = if a_left > b_left and a[i].has_copy_before(a_at, min(done, longest)) {
      proof next_types(a, a_from, size, i, done - p, p)
      proof next_types(a, a_from, size, i, done, a_left)
      proof some_types(b, b_from, size, 0, done - p, p)
      proof some_types(b, b_from, size, 0, done, a_left)

      // allow(may-not-terminate): each round opens a pattern or halves `longest`.
      (a_left, compare_later_copies(a[i], a_at, b, b_at, a_left))
    } else if b_left > a_left and b[j].has_copy_before(b_at, min(done, longest)) {
      proof next_types(b, b_from, size, j, done - q, q)
      proof next_types(b, b_from, size, j, done, b_left)
      proof some_types(a, a_from, size, 0, done - q, q)
      proof some_types(a, a_from, size, 0, done, b_left)
      (b_left, compare_later_copies(b[j], b_at, a, a_at, b_left))
    } else if p >= q {
      opened = min(a_left, max(b_left, p))
      proof next_types(a, a_from, size, i, done, opened)
      proof some_types(b, b_from, size, j, done, opened)
      (opened, compare_segment(a[i], a_at, b[j..], b_at, opened, longest))
    } else {
      opened = min(b_left, max(a_left, q))
      proof next_types(b, b_from, size, j, done, opened)
      proof some_types(a, a_from, size, i, done, opened)
      (opened, compare_segment(b[j], b_at, a[i..], a_at, opened, longest))
    }

    prove 1 <= step <= size - done and (difference else -1) < step
    prove is_first_difference(difference, a_types[done..done + step], b_types[done..done + step])
    if difference is some(matched) { return done + matched }
    done += step
  }

  none
}

// The segment that has this byte, which is segment i or a later one.
inline fn next_index(segments: [Segment], i: Size, position: Int) -> Size {
  proved require i < segments.size, segments[i].start <= position < segments[segments.size - 1].end
  proved require are_joined(segments, segments[0].start, segments[segments.size - 1].end)
  claim result < segments.size and segments[result].start <= position < segments[result].end

  var next = i
  while segments[next].end <= position {
    decreases segments.size - next

    next += 1
  }

  next
}

// Whether the segment has a pattern, and a whole copy's worth of it in the `reach` bytes before
// this position.
fn Segment.has_copy_before(self, position: Int, reach: Int) -> Bool {
  2 <= @period() <= min(reach, position - @start)
}

// Once one copy of a pattern has matched, the later ones do for as long as the other side repeats
// itself. So that side is compared with itself, and the pattern isn't opened again for each of its
// segments. Only much shorter patterns may hand the work back.
fn compare_later_copies(
  segment: Segment,
  from: Size,
  other: [Segment],
  other_from: Size,
  size: Size,
) -> Size? {
  spec at = from - segment.start
  spec p = segment.item.types().size

  proved require size >= 1, segment.start + p <= from <= segment.end - size
  proved require has_bytes(other, other_from - p, p + size)
  proved require segment.types()[at - p..at] == types_from(other, other_from - p, p)
  claim is_first_difference(
    result,
    segment.types()[at..at + size],
    types_from(other, other_from, size),
  )
  claim (result else -1) < size

  period = segment.period()
  found = compare(other, other_from - period, other, other_from, size, period / 2)
  proof some_types(other, other_from - p, p + size, 0, 0, p)
  proof some_types(other, other_from - p, p + size, 0, 0, size)
  proof some_types(other, other_from - p, p + size, 0, p, size)
  proof periods.cycled_period(segment.item.types(), segment.end - segment.start, at - p, at + size)
  proof periods.differs_from_itself(
    found,
    segment.types()[at - p..at + size],
    types_from(other, other_from - p, p + size),
    p,
  )
  found
}

// The same, within one segment. The other side's first segment has a period that's no longer, and
// has all the bytes unless they're at most one period of this one.
fn compare_segment(
  segment: Segment,
  from: Size,
  other: [Segment],
  other_from: Size,
  size: Size,
  longest: Size,
) -> Size? {
  proved require size >= 1, has_bytes(other, other_from, size), other_from < other[0].end
  proved require segment.start <= from <= segment.end - size,
    other[0].item.types().size <= segment.item.types().size
  proved require size <= segment.item.types().size or other_from + size <= other[0].end
  spec at = from - segment.start
  spec types = segment.types()[at..at + size]
  spec other_types = types_from(other, other_from, size)
  claim is_first_difference(result, types, other_types) and (result else -1) < size

  spec other_at = other_from - other[0].start
  proof if other_from + size <= other[0].end { next_types(other, other_from, size, 0, 0, size) }
  proof some_types(other, other_from, size, 0, 0, size)
  pattern = match segment.item {
    :element(_) => return if segment.item == other[0].item { none } else { 0 }
    :pattern(inner) | :rounds(inner) => inner
  }

  // By the theorem of Fine and Wilf, sequences with periods p and q that agree on their first
  // p + q - gcd(p, q) items agree on all of them. So the number of copies doesn't affect the time.
  (p, q) = (pattern.size, other[0].period())
  enough = min(size, p + q - p.gcd(q))

  var done = 0
  while done < enough {
    invariant 0 <= done <= enough and types[..done] == other_types[..done]
    decreases enough - done

    phase = (from + done - segment.start) % p
    step = min(enough - done, p - phase)
    proof periods.cycled_part(pattern.types(), segment.end - segment.start, at + done, step)
    proof some_types(other, other_from, size, 0, done, step)
    prove types_from(pattern.segments, phase, step) == types[done..done + step]
    if compare(pattern.segments, phase, other, other_from + done, step, longest) is some(matched) {
      return done + matched
    }

    done += step
  }

  proof if enough < size {
    periods.cycled_period(pattern.types(), segment.end - segment.start, at, at + size)
    periods.cycled_period(
      other[0].item.types(),
      other[0].end - other[0].start,
      other_at,
      other_at + size,
    )
    periods.same_forever(types, other_types, p, q, p.gcd(q))
  }

  none
}
