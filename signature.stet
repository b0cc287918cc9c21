// The element types of a message, in order, kept as nested repeats so that a large one stays small.
//
// Positions count bytes. Two messages have the same elements exactly when each of their bytes
// belongs to the same type, so elements never have to be counted.
import cursor { Cursor }
import leb128
import ./addresses { steps }
import ./elements { are_elements, is_in_element, is_periodic, is_stretch, is_uniform }
import ./layout { Element, Layout, TooLarge, group_types, max_bytes, next_member }
import ./periods { copies, cycled, is_first_difference }

part proofs/signature

pub type Signature { pub readonly size: Size = 0, segments: List<Segment> = [] }
  claim are_joined(@segments, 0, @size)

// Bytes start..end of a signature, which are a whole number of copies of the item.
type Segment { start: Size, end: Size, item: Item }
  claim @start < @end and @item.fills(@end - @start)

// A pattern has two or more segments, and its segment has two or more copies of it. Rounds are the
// same, except that the layout listed each copy, and so a signature's bytes do too.
type Item = element(Element) | pattern(Signature) | rounds(Signature)

// For each byte of the message, the type of its element. This defines what a signature means.
pub spec fn Signature.types(self) -> [Element] {
  claim result.size == @size

  prove every n in 0..@segments.size {
    @segments[..n + 1].flat_map(segment => segment.types()).size == @segments[n].end
  }

  @segments.flat_map(segment => segment.types())
}

spec fn Segment.types(self) -> [Element] {
  claim result.size == @end - @start

  cycled(@item.types(), @end - @start)
}

spec fn Item.types(self) -> [Element] {
  claim result.size == match self {
    :element(_) => 1
    :pattern(pattern) | :rounds(pattern) => pattern.size
  }

  match self {
    :element(element) => [element]
    :pattern(pattern) | :rounds(pattern) => pattern.types()
  }
}

// For each byte of the message, how many bytes of its element come before it.
pub spec fn Signature.phases(self) -> [Int] {
  claim result.size == @size

  prove every n in 0..@segments.size {
    @segments[..n + 1].flat_map(segment => segment.phases()).size == @segments[n].end
  }

  @segments.flat_map(segment => segment.phases())
}

spec fn Segment.phases(self) -> [Int] {
  claim result.size == @end - @start

  match @item {
    :element(element) => cycled(steps(element.size, 1), @end - @start)
    :pattern(pattern) | :rounds(pattern) => cycled(pattern.phases(), @end - @start)
  }
}

// Whether this many bytes are a whole number of copies.
spec fn Item.fills(self, size: Int) -> Bool {
  match self {
    :element(element) => size % element.size == 0
    :pattern(pattern) | :rounds(pattern) => pattern.size >= 2 and size % pattern.size == 0
  }
}

// The segments have bytes from..to, and each starts where the one before it ends.
spec fn are_joined(segments: [Segment], from: Int, to: Int) -> Bool {
  if segments.is_empty() { return from == to }
  segments[0].start == from
    and segments[segments.size - 1].end == to
    and every i in 1..segments.size { segments[i].start == segments[i - 1].end }
}

spec fn types_of(segments: [Segment]) -> [Element] { segments.flat_map(segment => segment.types()) }

// The number of bytes after which a segment's types repeat.
fn Segment.period(self) -> Size {
  claim result == @item.types().size and result >= 1

  match @item {
    :element(_) => 1
    :pattern(pattern) | :rounds(pattern) => pattern.size
  }
}

fn Segment.is_rounds(self) -> Bool { @item is :rounds(_) }

// The layout must have passed `measure`.
pub fn of(layout: Layout) -> Signature {
  claim result.types() == layout.types()

  var signature = Signature {}
  signature.add_layout(layout)
  signature
}

internal fn Signature.empty() -> Signature { Signature {} }

// Adds `size` bytes of one type, for a layout that's still being measured.
internal fn Signature.add_run(edit self, element: Element, size: Size) fails TooLarge {
  require size % element.size == 0
  claim if succeeds { @types() == (old self).types() + cycled([element], size) }

  if @size + size > max_bytes { fail TooLarge {} }
  @add_segment(size, :element(element))
}

// The same, for copies of an item.
internal fn Signature.add_items(edit self, count: Size, take item: Signature) fails TooLarge {
  claim if succeeds { @types() == (old self).types() + copies(count, item.types()) }

  if @size + i128(count) * item.size > max_bytes { fail TooLarge {} }
  @add_copies(count, item)
}

// The same, where the layout lists each copy. The round has only elements.
internal fn Signature.add_rounds(edit self, count: Size, take round: Signature) fails TooLarge {
  claim if succeeds {
    @types() == (old self).types() + copies(count, round.types())
  }

  proof periods.copies_are_cycles(count, round.types())
  if round.segments.size == 1 { return @add_items(count, round) }
  if @size + i128(count) * round.size > max_bytes { fail TooLarge {} }
  @add_segment(count * round.size, :rounds(round))
}

fn Signature.add_layout(edit self, layout: Layout) {
  claim @types() == (old self).types() + layout.types()

  match layout {
    :run(element, count) => @add_segment(count * element.size, :element(element))
    :repeat(0, _, _) | :list([], _) => {}
    :repeat(count, _, inner) => @add_copies(count, of(inner))
    :list(offsets, inner) => @add_copies(offsets.size, of(inner))
    :group(parts) => for i, (_, part) in parts {
      invariant @types() == (old self).types() + group_types(parts[..i])

      @add_layout(part)
    }
  }
}

fn Signature.add_copies(edit self, count: Size, take inner: Signature) {
  claim @types() == (old self).types() + copies(count, inner.types())

  spec given = inner.segments
  proof segment_parts(given, 0, inner.size)
  if count == 1 or (inner.segments.size <= 1 and not inner.segments.any(Segment.is_rounds)) {
    for i, segment in take inner.segments {
      invariant @types() == (old self).types() + copies(count, types_of(given[..i]))

      proof periods.copies_of_cycles(count, segment.item.types(), segment.end - segment.start)
      prove types_of(given[..i + 1]) == types_of(given[..i]) + segment.types()
      @add_segment(count * (segment.end - segment.start), take segment.item)
    }
  } else {
    proof periods.copies_are_cycles(count, inner.types())
    @add_segment(count * inner.size, :pattern(inner))
  }
}

fn Signature.add_segment(edit self, size: Size, take item: Item) {
  proved require size == 0 or item.fills(size)
  claim @types() == (old self).types() + cycled(item.types(), size)

  if size == 0 { return }
  spec before = @segments
  start = @size
  @size += size
  if edit @segments.last() is some(last) and last.item == item {
    proof periods.cycled_join(item.types(), last.end - last.start, size)
    last.end += size
    spec rest = before[..before.size - 1]
    prove types_of(before) == types_of(rest) + before[rest.size].types()
    prove types_of(@segments) == types_of(rest) + @segments[rest.size].types()
  } else {
    @segments.push(Segment { start, end: @size, item })
  }
}

// Returns the type of the element that has this byte, or none past the end.
pub fn element_at(signature: Signature, position: Size) -> Element? {
  claim result == signature.types().get(position)

  proof segment_parts(signature.segments, 0, signature.size)
  if position >= signature.size { return none }
  segment = signature.segments[segment_index(signature.segments, position)]
  match segment.item {
    :element(element) => element
    :pattern(pattern) | :rounds(pattern) =>
      element_at(pattern, (position - segment.start) % pattern.size)
  }
}

// Bytes from..to of a message, which are a whole number of elements of one type.
pub data Stretch { element: Element, from: Size, to: Size }

// Returns a stretch that has this byte. It goes straight down, with a search at each level.
pub fn stretch_at(signature: Signature, position: Size) -> Stretch {
  require position < signature.size
  claim result.from <= position < result.to
  claim is_stretch(signature.types(), signature.phases(), result.element, result.from, result.to)

  i = segment_index(signature.segments, position)
  proof signature.in_segment(i)
  segment = signature.segments[i]
  match segment.item {
    :element(element) => Stretch { element, from: segment.start, to: segment.end }
    :pattern(pattern) | :rounds(pattern) => {
      phase = (position - segment.start) % pattern.size
      Stretch { element, from, to } = stretch_at(pattern, phase)
      proof signature.in_copy(i, pattern, position)
      Stretch { element, from: position - phase + from, to: position - phase + to }
    }
  }
}

// Some segments of one copy of a pattern, which begins at `origin` in the message.
pub type Stretches { segments: [Segment], origin: Size }

// They follow one another, and each that's of one type is a stretch of this message.
pub spec fn Stretches.are_in(self, types: [Element], phases: [Int]) -> Bool {
  every i, segment in @segments {
    (i == 0 or segment.start == @segments[i - 1].end)
      and if segment.item is :element(element) {
        is_stretch(types, phases, element, @origin + segment.start, @origin + segment.end)
      }
  }
}

// If there's a segment i, it has this byte.
pub spec fn Stretches.is_at(self, i: Int, position: Int) -> Bool {
  if @segments.get(i) is some(segment) { segment.start <= position - @origin < segment.end }
}

// Returns the stretch that has this byte, and those that follow it in the same copy of its pattern.
pub fn stretches_from(signature: Signature, position: Size) -> Stretches {
  require position < signature.size
  claim result.are_in(signature.types(), signature.phases()) and result.is_at(0, position)

  i = segment_index(signature.segments, position)
  segment = signature.segments[i]
  match segment.item {
    :element(_) => {
      prove every later in signature.segments {
        if later.item is :element(element) {
          is_stretch(signature.types(), signature.phases(), element, later.start, later.end)
        }
      } by {
        signature.in_segment(signature.segments.find(later) else 0)
      }

      Stretches { segments: signature.segments[i..], origin: 0 }
    }
    :pattern(pattern) | :rounds(pattern) => {
      phase = (position - segment.start) % pattern.size
      Stretches { segments, origin } = stretches_from(pattern, phase)
      proof signature.in_copy(i, pattern, position)
      Stretches { segments, origin: position - phase + origin }
    }
  }
}

// Returns none at the end, or where a pattern comes next.
pub inline fn Stretches.get(self, i: Size) -> Stretch? {
  segment = try @segments.get(i)
  :element(element) = segment.item else return none
  Stretch { element, from: @origin + segment.start, to: @origin + segment.end }
}

// Returns where the element that has this byte begins. At the end of the message, that's the end.
pub fn element_start(signature: Signature, position: Size) -> Size {
  require position <= signature.size
  claim result == position - (signature.phases().get(position) else 0)

  if position == signature.size { return position }
  stretch = stretch_at(signature, position)
  position - (position - stretch.from) % stretch.element.size
}

// How the types go on from some element of a message.
pub type Outlook =
  // This many bytes are of one type.
  | uniform(Element, Size)
  // Two or more pieces of one size, which all have the same types, in at least this many stretches.
  | cycles(Cycles)

pub data Cycles { count: Size, size: Size, stretches: Size }

// Whether it pays to go through this many bytes of a pattern's copies a field at a time. That takes
// more copies the more fields there are, and a long pattern inside makes tighter loops by itself.
fn has_enough_copies(pattern: Signature, size: Size) -> Bool {
  if size < 2 * pattern.size { return false }
  if pattern.segments.size <= 8 and pattern.longest_period() == 1 { return true }
  pattern.size < 1024 * pattern.segments.size and size >= min(pattern.size / 32, 24) * pattern.size
}

// Looks at bytes from..to, and finds the outermost pattern that has enough copies at their start,
// if any.
pub fn outlook(signature: Signature, from: Size, to: Size) -> Outlook {
  require from < to <= signature.size
  spec types = signature.types()
  spec phases = signature.phases()
  claim match result {
    :uniform(element, size) => 1 <= size <= to - from
      and (phases[from] != 0 or is_uniform(types, phases, element, from, from + size))
    :cycles(Cycles { count, size, .. }) => count >= 2
      and count * size <= to - from
      and is_periodic(types, phases, from, from + count * size, size)
  }

  i = segment_index(signature.segments, from)
  proof signature.in_segment(i)
  segment = signature.segments[i]
  size = min(to, segment.end) - from
  match segment.item {
    :element(element) => :uniform(element, size)
    :pattern(pattern) | :rounds(pattern) => {
      if has_enough_copies(pattern, size) {
        (count, stretches) = (size / pattern.size, pattern.segments.size)
        return :cycles(Cycles { count, size: pattern.size, stretches })
      }

      phase = (from - segment.start) % pattern.size
      proof signature.in_copy(i, pattern, from)
      outlook(pattern, phase, min(phase + size, pattern.size))
    }
  }
}

// Returns the position of the first element of type `byte`. It looks at each pattern only once.
pub fn first_raw_byte(signature: Signature) -> Size? {
  claim every at in 0..(result else signature.size) { signature.types()[at] is not :byte }
  claim if result is some(position) {
    position < signature.size and signature.types()[position] is :byte
  }

  for i, segment in signature.segments {
    invariant every at in 0..(if i == 0 { 0 } else { signature.segments[i - 1].end }) {
      signature.types()[at] is not :byte
    }

    proof signature.in_segment(i)
    match segment.item {
      :element(element) => if element is :byte { return segment.start }
      :pattern(pattern) | :rounds(pattern) => if first_raw_byte(pattern) is some(position) {
        return segment.start + position
      }
    }
  }

  none
}

fn segment_index(segments: [Segment], position: Int) -> Size {
  claim result <= segments.size
  claim if result > 0 { segments[result - 1].end <= position }
  claim if result < segments.size { position < segments[result].end }

  segments.partition_point(segment => segment.end <= position)
}

// Returns the first byte whose type differs, or that only one of them has. The answer is exact,
// however each is nested.
pub fn first_difference(a: Signature, b: Signature) -> Size? {
  claim is_first_difference(result, a.types(), b.types())

  (short_a, short_b) = (a.shortened_if_nested(), b.shortened_if_nested())
  size = min(a.size, b.size)
  found = compare((short_a else a).segments, 0, (short_b else b).segments, 0, size, size)
  found else if a.size == b.size { none } else { size }
}

// Only a pattern that has patterns in it can hide more copies than it has segments.
fn Signature.shortened_if_nested(self) -> Signature? {
  claim if result is some(short) { short.types() == @types() }

  is_nested =
    @segments.any(segment => segment.item is :pattern(inner) and inner.longest_period() > 1)
  if is_nested { @shortened() } else { none }
}

fn Signature.longest_period(self) -> Size {
  var longest = 1
  for segment in @segments { longest = max(longest, segment.period()) }
  longest
}

// Returns the same types, with each pattern cut down to the part that it's found to repeat.
fn Signature.shortened(self) -> Signature {
  claim result.types() == @types()

  var short = Signature {}
  for i, segment in @segments {
    invariant short.types() == types_of(@segments[..i])

    prove types_of(@segments[..i + 1]) == types_of(@segments[..i]) + segment.types()
    size = segment.end - segment.start
    if segment.item is :pattern(pattern) {
      root = pattern.shortened().root()
      proof periods.cycles_of_cycles(root.types(), pattern.size, size)
      short.add_copies(size / root.size, root)
    } else {
      short.add_segment(size, segment.item)
    }
  }

  short
}

// Returns a first part that the whole is copies of. If a long pattern inside has the whole's
// period, it's a multiple of that, so one guess will do.
fn Signature.root(take self) -> Signature {
  proved require @size >= 1
  claim result.size >= 1 and old @size % result.size == 0
  claim cycled(result.types(), old @size) == (old self).types()

  period = @size.gcd(@longest_period())
  if compare(@segments, 0, @segments, period, @size - period, @size) is not none { return self }
  proof periods.is_cycled(@types(), period)
  var root = Signature {}
  root.add_start(self, period)
  root
}

// Adds the first `size` bytes of another signature, which have to end with an element.
fn Signature.add_start(edit self, other: Signature, size: Size) {
  proved require size <= other.size
  claim @types() == (old self).types() + other.types()[..size]

  proof segment_parts(other.segments, 0, other.size)
  for i, segment in other.segments {
    invariant @types()
      == (old self).types()
        + other.types()[..min(size, if i == 0 { 0 } else { other.segments[i - 1].end })]

    if segment.start >= size { return }
    part = min(segment.end, size) - segment.start
    prove other.types()[segment.start..segment.start + part] == cycled(segment.item.types(), part)
    match segment.item {
      :element(element) => {
        if part % element.size != 0 { panic("a period never ends inside an element") }
        @add_segment(part, segment.item)
      }
      :pattern(pattern) | :rounds(pattern) => {
        proof periods.copies_and_rest(pattern.types(), part)
        @add_copies(part / pattern.size, pattern)
        @add_start(pattern, part % pattern.size)
      }
    }
  }
}

// The segments are joined, and have all of the `size` bytes from this position.
spec fn has_bytes(segments: [Segment], from: Int, size: Int) -> Bool {
  size == 0
    or (segments.size >= 1
      and are_joined(segments, segments[0].start, segments[segments.size - 1].end)
      and segments[0].start <= from <= segments[segments.size - 1].end - size)
}

// The types of those bytes.
spec fn types_from(segments: [Segment], from: Int, size: Int) -> [Element] {
  if segments.is_empty() { return [] }
  (types, at) = (types_of(segments), from - segments[0].start)
  if 0 <= at <= at + size <= types.size { types[at..at + size] } else { [] }
}

// Compares `size` bytes from a position in each, and returns how many come before a difference.
// Only a pattern of at most `longest` bytes may be left to `compare_later_copies`.
fn compare(
  a: [Segment],
  a_from: Size,
  b: [Segment],
  b_from: Size,
  size: Size,
  longest: Size,
) -> Size? {
  proved require has_bytes(a, a_from, size), has_bytes(b, b_from, size)
  spec a_types = types_from(a, a_from, size)
  spec b_types = types_from(b, b_from, size)
  claim is_first_difference(result, a_types, b_types) and (result else -1) < size

  var i = segment_index(a, a_from), j = segment_index(b, b_from), done = 0
  while done < size {
    invariant 0 <= done <= min(size, min(a_types.size, b_types.size))
      and a_types[..done] == b_types[..done]
    invariant if done < size { i < a.size and a[i].start <= a_from + done }
    invariant if done < size { j < b.size and b[j].start <= b_from + done }
    decreases size - done

    (a_at, b_at) = (a_from + done, b_from + done)
    (i, j) = (next_index(a, i, a_at), next_index(b, j, b_at))
    (a_left, b_left) = (min(a[i].end - a_at, size - done), min(b[j].end - b_at, size - done))
    (p, q) = (a[i].period(), b[j].period())
    (step, difference) = if a_left > b_left and a[i].has_copy_before(a_at, min(done, longest)) {
      proof next_types(a, a_from, size, i, done - p, p)
      proof next_types(a, a_from, size, i, done, a_left)
      proof some_types(b, b_from, size, 0, done - p, p)
      proof some_types(b, b_from, size, 0, done, a_left)

      // allow(may-not-terminate): each round opens a pattern or halves `longest`.
      (a_left, compare_later_copies(a[i], a_at, b, b_at, a_left))
    } else if b_left > a_left and b[j].has_copy_before(b_at, min(done, longest)) {
      proof next_types(b, b_from, size, j, done - q, q)
      proof next_types(b, b_from, size, j, done, b_left)
      proof some_types(a, a_from, size, 0, done - q, q)
      proof some_types(a, a_from, size, 0, done, b_left)
      (b_left, compare_later_copies(b[j], b_at, a, a_at, b_left))
    } else if p >= q {
      opened = min(a_left, max(b_left, p))
      proof next_types(a, a_from, size, i, done, opened)
      proof some_types(b, b_from, size, j, done, opened)
      (opened, compare_segment(a[i], a_at, b[j..], b_at, opened, longest))
    } else {
      opened = min(b_left, max(a_left, q))
      proof next_types(b, b_from, size, j, done, opened)
      proof some_types(a, a_from, size, i, done, opened)
      (opened, compare_segment(b[j], b_at, a[i..], a_at, opened, longest))
    }

    prove 1 <= step <= size - done and (difference else -1) < step
    prove is_first_difference(difference, a_types[done..done + step], b_types[done..done + step])
    if difference is some(matched) { return done + matched }
    done += step
  }

  none
}

// The segment that has this byte, which is segment i or a later one.
inline fn next_index(segments: [Segment], i: Size, position: Int) -> Size {
  proved require i < segments.size, segments[i].start <= position < segments[segments.size - 1].end
  proved require are_joined(segments, segments[0].start, segments[segments.size - 1].end)
  claim result < segments.size and segments[result].start <= position < segments[result].end

  var next = i
  while segments[next].end <= position {
    decreases segments.size - next

    next += 1
  }

  next
}

// Whether the segment has a pattern, and a whole copy's worth of it in the `reach` bytes before
// this position.
fn Segment.has_copy_before(self, position: Int, reach: Int) -> Bool {
  2 <= @period() <= min(reach, position - @start)
}

// Once one copy of a pattern has matched, the later ones do for as long as the other side repeats
// itself. So that side is compared with itself, and the pattern isn't opened again for each of its
// segments. Only much shorter patterns may hand the work back.
fn compare_later_copies(
  segment: Segment,
  from: Size,
  other: [Segment],
  other_from: Size,
  size: Size,
) -> Size? {
  spec at = from - segment.start
  spec p = segment.item.types().size

  proved require size >= 1, segment.start + p <= from <= segment.end - size
  proved require has_bytes(other, other_from - p, p + size)
  proved require segment.types()[at - p..at] == types_from(other, other_from - p, p)
  claim is_first_difference(
    result,
    segment.types()[at..at + size],
    types_from(other, other_from, size),
  )
  claim (result else -1) < size

  period = segment.period()
  found = compare(other, other_from - period, other, other_from, size, period / 2)
  proof some_types(other, other_from - p, p + size, 0, 0, p)
  proof some_types(other, other_from - p, p + size, 0, 0, size)
  proof some_types(other, other_from - p, p + size, 0, p, size)
  proof periods.cycled_period(segment.item.types(), segment.end - segment.start, at - p, at + size)
  proof periods.differs_from_itself(
    found,
    segment.types()[at - p..at + size],
    types_from(other, other_from - p, p + size),
    p,
  )
  found
}

// The same, within one segment. The other side's first segment has a period that's no longer, and
// has all the bytes unless they're at most one period of this one.
fn compare_segment(
  segment: Segment,
  from: Size,
  other: [Segment],
  other_from: Size,
  size: Size,
  longest: Size,
) -> Size? {
  proved require size >= 1, has_bytes(other, other_from, size), other_from < other[0].end
  proved require segment.start <= from <= segment.end - size,
    other[0].item.types().size <= segment.item.types().size
  proved require size <= segment.item.types().size or other_from + size <= other[0].end
  spec at = from - segment.start
  spec types = segment.types()[at..at + size]
  spec other_types = types_from(other, other_from, size)
  claim is_first_difference(result, types, other_types) and (result else -1) < size

  spec other_at = other_from - other[0].start
  proof if other_from + size <= other[0].end { next_types(other, other_from, size, 0, 0, size) }
  proof some_types(other, other_from, size, 0, 0, size)
  pattern = match segment.item {
    :element(_) => return if segment.item == other[0].item { none } else { 0 }
    :pattern(inner) | :rounds(inner) => inner
  }

  // By the theorem of Fine and Wilf, sequences with periods p and q that agree on their first
  // p + q - gcd(p, q) items agree on all of them. So the number of copies doesn't affect the time.
  (p, q) = (pattern.size, other[0].period())
  enough = min(size, p + q - p.gcd(q))

  var done = 0
  while done < enough {
    invariant 0 <= done <= enough and types[..done] == other_types[..done]
    decreases enough - done

    phase = (from + done - segment.start) % p
    step = min(enough - done, p - phase)
    proof periods.cycled_part(pattern.types(), segment.end - segment.start, at + done, step)
    proof some_types(other, other_from, size, 0, done, step)
    prove types_from(pattern.segments, phase, step) == types[done..done + step]
    if compare(pattern.segments, phase, other, other_from + done, step, longest) is some(matched) {
      return done + matched
    }

    done += step
  }

  proof if enough < size {
    periods.cycled_period(pattern.types(), segment.end - segment.start, at, at + size)
    periods.cycled_period(
      other[0].item.types(),
      other[0].end - other[0].start,
      other_at,
      other_at + size,
    )
    periods.same_forever(types, other_types, p, q, p.gcd(q))
  }

  none
}

// As bytes, a signature is a count of segments, and then each segment's code and count of copies.
// The code is an element's, or else this one, and then the pattern's signature follows the count.
// Counts are in LEB128.
const pattern_code: u8 = 0

// The bytes aren't a signature, or are for a message of more than 2^56 bytes.
pub data BadSignature {}

BadSignature is Shown {
  fn text(self) -> Text { "the bytes aren't a valid signature" }
}

// Returns bytes to send to another process, which reads them with `from_bytes`.
pub fn Signature.to_bytes(self) -> List<u8> {
  var out = List<u8>()
  if @has_rounds() { write(@spelled_out(), edit out) } else { write(self, edit out) }
  out
}

fn Signature.has_rounds(self) -> Bool {
  @segments.any(segment => match segment.item {
    :element(_) => false
    :pattern(pattern) => pattern.has_rounds()
    :rounds(_) => true
  })
}

// Returns the same types with no rounds, as `of` would have made them from the layout.
fn Signature.spelled_out(self) -> Signature {
  var plain = Signature {}
  for segment in @segments {
    size = segment.end - segment.start
    match segment.item {
      :element(_) => plain.add_segment(size, segment.item)
      :pattern(pattern) => plain.add_copies(size / pattern.size, pattern.spelled_out())
      :rounds(round) => for _ in 0..size / round.size {
        for part in round.segments { plain.add_segment(part.end - part.start, part.item) }
      }
    }
  }

  plain
}

fn write(signature: Signature, edit out: List<u8>) {
  leb128.put(edit out, u64(signature.segments.size))
  for segment in signature.segments {
    size = segment.end - segment.start
    match segment.item {
      :element(element) => {
        out.push(element.code)
        leb128.put(edit out, u64(size / element.size))
      }
      :pattern(pattern) => {
        out.push(pattern_code)
        leb128.put(edit out, u64(size / pattern.size))
        write(pattern, edit out)
      }
      :rounds(_) => panic("rounds are spelled out before they're written")
    }
  }
}

pub fn Signature.from_bytes(bytes: [u8]) -> Signature fails BadSignature {
  claim never panics except ["deep recursion", "deep values"]

  var input = cursor.new(bytes)
  signature = parse(edit input, max_bytes) catch cursor.Error(_) { fail BadSignature {} }
  if not input.is_at_end() { fail BadSignature {} }
  signature
}

// Reads a signature for at most `room` bytes. A pattern gets half of that or less, so hostile input
// can't nest deeply.
fn parse(edit input: Cursor, room: Size) -> Signature fails BadSignature | cursor.Error {
  claim if succeeds { result.size <= room }
  claim never panics except ["deep recursion", "deep values"]
  decreases room

  var signature = Signature {}
  for _ in 0..input.varint_size() {
    invariant signature.size <= room

    (code, count) = (input.u8(), input.varint_size())
    left = room - signature.size
    if code == pattern_code {
      if not 2 <= count <= left { fail BadSignature {} }
      signature.add_copies(count, parse(edit input, left / count))
    } else {
      element = Element.all.first_where(element => element.code == code) else fail BadSignature {}
      if count * element.size > left { fail BadSignature {} }
      signature.add_segment(count * element.size, :element(element))
    }
  }

  signature
}
