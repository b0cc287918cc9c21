// The element types of a message, in order, kept as nested repeats so that a large one stays small.
//
// Positions count bytes. Two messages have the same elements exactly when each of their bytes
// belongs to the same type, so elements never have to be counted.
import cursor { Cursor }
import leb128
import ./addresses { steps }
import ./elements { are_elements, is_in_element, is_periodic, is_stretch, is_uniform }
import ./layout { Element, Layout, TooLarge, group_types, max_bytes, next_member }
import ./periods { copies, cycled, is_first_difference }

part proofs/signature

pub type Signature { pub readonly size: Size = 0, segments: List<Segment> = [] }
  claim are_joined(@segments, 0, @size)

// Bytes start..end of a signature, which are a whole number of copies of the item.
type Segment { start: Size, end: Size, item: Item }
  claim @start < @end and @item.fills(@end - @start)

// A pattern has two or more segments, and its segment has two or more copies of it. Rounds are the
// same, except that the layout listed each copy, and so a signature's bytes do too.
type Item = element(Element) | pattern(Signature) | rounds(Signature)

// For each byte of the message, the type of its element. This defines what a signature means.
pub spec fn Signature.types(self) -> [Element] {
  claim result.size == @size

  prove every n in 0..@segments.size {
    @segments[..n + 1].flat_map(segment => segment.types()).size == @segments[n].end
  }

  @segments.flat_map(segment => segment.types())
}

spec fn Segment.types(self) -> [Element] {
  claim result.size == @end - @start

  cycled(@item.types(), @end - @start)
}

spec fn Item.types(self) -> [Element] {
  claim result.size == match self {
    :element(_) => 1
    :pattern(pattern) | :rounds(pattern) => pattern.size
  }

  match self {
    :element(element) => [element]
    :pattern(pattern) | :rounds(pattern) => pattern.types()
  }
}

// For each byte of the message, how many bytes of its element come before it.
pub spec fn Signature.phases(self) -> [Int] {
  claim result.size == @size

  prove every n in 0..@segments.size {
    @segments[..n + 1].flat_map(segment => segment.phases()).size == @segments[n].end
  }

  @segments.flat_map(segment => segment.phases())
}

spec fn Segment.phases(self) -> [Int] {
  claim result.size == @end - @start

  match @item {
    :element(element) => cycled(steps(element.size, 1), @end - @start)
    :pattern(pattern) | :rounds(pattern) => cycled(pattern.phases(), @end - @start)
  }
}

// Whether this many bytes are a whole number of copies.
spec fn Item.fills(self, size: Int) -> Bool {
  match self {
    :element(element) => size % element.size == 0
    :pattern(pattern) | :rounds(pattern) => pattern.size >= 2 and size % pattern.size == 0
  }
}

// The segments have bytes from..to, and each starts where the one before it ends.
spec fn are_joined(segments: [Segment], from: Int, to: Int) -> Bool {
  if segments.is_empty() { return from == to }
  segments[0].start == from
    and segments[segments.size - 1].end == to
    and every i in 1..segments.size { segments[i].start == segments[i - 1].end }
}

spec fn types_of(segments: [Segment]) -> [Element] { segments.flat_map(segment => segment.types()) }

// The number of bytes after which a segment's types repeat.
fn Segment.period(self) -> Size {
  claim result == @item.types().size and result >= 1

  match @item {
    :element(_) => 1
    :pattern(pattern) | :rounds(pattern) => pattern.size
  }
}

fn Segment.is_rounds(self) -> Bool { @item is :rounds(_) }

// The layout must have passed `measure`.
pub fn of(layout: Layout) -> Signature {
  claim result.types() == layout.types()

  var signature = Signature {}
  signature.add_layout(layout)
  signature
}

internal fn Signature.empty() -> Signature { Signature {} }

// Adds `size` bytes of one type, for a layout that's still being measured.
internal fn Signature.add_run(edit self, element: Element, size: Size) fails TooLarge {
  require size % element.size == 0
  claim if succeeds { @types() == (old self).types() + cycled([element], size) }

  if @size + size > max_bytes { fail TooLarge {} }
  @add_segment(size, :element(element))
}

// The same, for copies of an item.
internal fn Signature.add_items(edit self, count: Size, take item: Signature) fails TooLarge {
  claim if succeeds { @types() == (old self).types() + copies(count, item.types()) }

  if @size + i128(count) * item.size > max_bytes { fail TooLarge {} }
  @add_copies(count, item)
}

// The same, where the layout lists each copy. The round has only elements.
internal fn Signature.add_rounds(edit self, count: Size, take round: Signature) fails TooLarge {
  claim if succeeds {
    @types() == (old self).types() + copies(count, round.types())
  }

  proof periods.copies_are_cycles(count, round.types())
  if round.segments.size == 1 { return @add_items(count, round) }
  if @size + i128(count) * round.size > max_bytes { fail TooLarge {} }
  @add_segment(count * round.size, :rounds(round))
}

fn Signature.add_layout(edit self, layout: Layout) {
  claim @types() == (old self).types() + layout.types()

  match layout {
    :run(element, count) => @add_segment(count * element.size, :element(element))
    :repeat(0, _, _) | :list([], _) => {}
    :repeat(count, _, inner) => @add_copies(count, of(inner))
    :list(offsets, inner) => @add_copies(offsets.size, of(inner))
    :group(parts) => for i, (_, part) in parts {
      invariant @types() == (old self).types() + group_types(parts[..i])

      @add_layout(part)
    }
  }
}

fn Signature.add_copies(edit self, count: Size, take inner: Signature) {
  claim @types() == (old self).types() + copies(count, inner.types())

  spec given = inner.segments
  proof segment_parts(given, 0, inner.size)
  if count == 1 or (inner.segments.size <= 1 and not inner.segments.any(Segment.is_rounds)) {
    for i, segment in take inner.segments {
      invariant @types() == (old self).types() + copies(count, types_of(given[..i]))

      proof periods.copies_of_cycles(count, segment.item.types(), segment.end - segment.start)
      prove types_of(given[..i + 1]) == types_of(given[..i]) + segment.types()
      @add_segment(count * (segment.end - segment.start), take segment.item)
    }
  } else {
    proof periods.copies_are_cycles(count, inner.types())
    @add_segment(count * inner.size, :pattern(inner))
  }
}

fn Signature.add_segment(edit self, size: Size, take item: Item) {
  proved require size == 0 or item.fills(size)
  claim @types() == (old self).types() + cycled(item.types(), size)

  if size == 0 { return }
  spec before = @segments
  start = @size
  @size += size
  if edit @segments.last() is some(last) and last.item == item {
    proof periods.cycled_join(item.types(), last.end - last.start, size)
    last.end += size
    spec rest = before[..before.size - 1]
    prove types_of(before) == types_of(rest) + before[rest.size].types()
    prove types_of(@segments) == types_of(rest) + @segments[rest.size].types()
  } else {
    @segments.push(Segment { start, end: @size, item })
  }
}

// Returns the type of the element that has this byte, or none past the end.
pub fn element_at(signature: Signature, position: Size) -> Element? {
  claim result == signature.types().get(position)

  proof segment_parts(signature.segments, 0, signature.size)
  if position >= signature.size { return none }
  segment = signature.segments[segment_index(signature.segments, position)]
  match segment.item {
    :element(element) => element
    :pattern(pattern) | :rounds(pattern) =>
      element_at(pattern, (position - segment.start) % pattern.size)
  }
}

// Bytes from..to of a message, which are a whole number of elements of one type.
pub data Stretch { element: Element, from: Size, to: Size }

// Returns a stretch that has this byte. It goes straight down, with a search at each level.
pub fn stretch_at(signature: Signature, position: Size) -> Stretch {
  require position < signature.size
  claim result.from <= position < result.to
  claim is_stretch(signature.types(), signature.phases(), result.element, result.from, result.to)

  i = segment_index(signature.segments, position)
  proof signature.in_segment(i)
  segment = signature.segments[i]
  match segment.item {
    :element(element) => Stretch { element, from: segment.start, to: segment.end }
    :pattern(pattern) | :rounds(pattern) => {
      phase = (position - segment.start) % pattern.size
      Stretch { element, from, to } = stretch_at(pattern, phase)
      proof signature.in_copy(i, pattern, position)
      Stretch { element, from: position - phase + from, to: position - phase + to }
    }
  }
}

// Returns where the element that has this byte begins. At the end of the message, that's the end.
pub fn element_start(signature: Signature, position: Size) -> Size {
  require position <= signature.size
  claim result == position - (signature.phases().get(position) else 0)

  if position == signature.size { return position }
  stretch = stretch_at(signature, position)
  position - (position - stretch.from) % stretch.element.size
}

// How the types go on from some element of a message.
pub type Outlook =
  // This many bytes are of one type.
  | uniform(Element, Size)
  // `:cycles(count, size)` is two or more pieces of that size, which all have the same types.
  | cycles(Size, Size)

// Looks at bytes from..to, and finds the outermost pattern that fits twice at their start, if any.
pub fn outlook(signature: Signature, from: Size, to: Size) -> Outlook {
  require from < to <= signature.size
  spec types = signature.types()
  spec phases = signature.phases()
  claim match result {
    :uniform(element, size) => 1 <= size <= to - from
      and (phases[from] != 0 or is_uniform(types, phases, element, from, from + size))
    :cycles(count, size) => count >= 2
      and count * size <= to - from
      and is_periodic(types, phases, from, from + count * size, size)
  }

  i = segment_index(signature.segments, from)
  proof signature.in_segment(i)
  segment = signature.segments[i]
  size = min(to, segment.end) - from
  match segment.item {
    :element(element) => :uniform(element, size)
    :pattern(pattern) | :rounds(pattern) => {
      if size >= 2 * pattern.size { return :cycles(size / pattern.size, pattern.size) }
      phase = (from - segment.start) % pattern.size
      proof signature.in_copy(i, pattern, from)
      outlook(pattern, phase, min(phase + size, pattern.size))
    }
  }
}

// Returns the position of the first element of type `byte`. It looks at each pattern only once.
pub fn first_raw_byte(signature: Signature) -> Size? {
  claim every at in 0..(result else signature.size) { signature.types()[at] is not :byte }
  claim if result is some(position) {
    position < signature.size and signature.types()[position] is :byte
  }

  for i, segment in signature.segments {
    invariant every at in 0..(if i == 0 { 0 } else { signature.segments[i - 1].end }) {
      signature.types()[at] is not :byte
    }

    proof signature.in_segment(i)
    match segment.item {
      :element(element) => if element is :byte { return segment.start }
      :pattern(pattern) | :rounds(pattern) => if first_raw_byte(pattern) is some(position) {
        return segment.start + position
      }
    }
  }

  none
}

fn segment_index(segments: [Segment], position: Int) -> Size {
  claim result <= segments.size
  claim if result > 0 { segments[result - 1].end <= position }
  claim if result < segments.size { position < segments[result].end }

  segments.partition_point(segment => segment.end <= position)
}

// Returns the first byte whose type differs, or that only one of them has. The answer is exact,
// however each is nested.
pub fn first_difference(a: Signature, b: Signature) -> Size? {
  claim is_first_difference(result, a.types(), b.types())

  shared_size = min(a.size, b.size)
  if compare(a.segments, 0, b.segments, 0, shared_size) is some(position) { return position }
  if a.size == b.size { none } else { shared_size }
}

// The segments are joined, and have all of the `size` bytes from this position.
spec fn has_bytes(segments: [Segment], from: Int, size: Int) -> Bool {
  size == 0
    or (segments.size >= 1
      and are_joined(segments, segments[0].start, segments[segments.size - 1].end)
      and segments[0].start <= from <= segments[segments.size - 1].end - size)
}

// The types of those bytes.
spec fn types_from(segments: [Segment], from: Int, size: Int) -> [Element] {
  if segments.is_empty() { return [] }
  (types, at) = (types_of(segments), from - segments[0].start)
  if 0 <= at <= at + size <= types.size { types[at..at + size] } else { [] }
}

// Compares `size` bytes from a position in each, and returns how many come before a difference.
fn compare(a: [Segment], a_from: Size, b: [Segment], b_from: Size, size: Size) -> Size? {
  proved require has_bytes(a, a_from, size), has_bytes(b, b_from, size)
  spec a_types = types_from(a, a_from, size)
  spec b_types = types_from(b, b_from, size)
  claim is_first_difference(result, a_types, b_types) and (result else -1) < size

  var i = segment_index(a, a_from), j = segment_index(b, b_from), done = 0
  while done < size {
    invariant 0 <= done <= min(size, min(a_types.size, b_types.size))
      and a_types[..done] == b_types[..done]
    invariant if done < size { i < a.size and a[i].start <= a_from + done < a[i].end }
    invariant if done < size { j < b.size and b[j].start <= b_from + done < b[j].end }
    decreases size - done

    (a_at, b_at) = (a_from + done, b_from + done)
    step = min(size - done, min(a[i].end - a_at, b[j].end - b_at))
    proof next_types(a, a_from, size, i, done, step)
    proof next_types(b, b_from, size, j, done, step)
    difference = if a[i].period() >= b[j].period() {
      compare_segments(a[i], a_at, b[j..j + 1], b_at, step)
    } else {
      compare_segments(b[j], b_at, a[i..i + 1], a_at, step)
    }

    if difference is some(matched) { return done + matched }
    done += step
    if a_at + step == a[i].end { i += 1 }
    if b_at + step == b[j].end { j += 1 }
  }

  none
}

// The same, within one segment of each. `other` is a single segment, whose period is no longer.
fn compare_segments(
  segment: Segment,
  from: Size,
  other: [Segment],
  other_from: Size,
  size: Size,
) -> Size? {
  proved require size >= 1, other.size == 1, has_bytes(other, other_from, size)
  proved require segment.start <= from <= segment.end - size,
    other[0].item.types().size <= segment.item.types().size
  spec at = from - segment.start
  spec types = segment.types()[at..at + size]
  spec other_types = types_from(other, other_from, size)
  claim is_first_difference(result, types, other_types) and (result else -1) < size

  spec other_at = other_from - other[0].start
  proof next_types(other, other_from, size, 0, 0, size)
  pattern = match segment.item {
    :element(_) => return if segment.item == other[0].item { none } else { 0 }
    :pattern(inner) | :rounds(inner) => inner
  }

  // By the theorem of Fine and Wilf, sequences with periods p and q that agree on their first
  // p + q - gcd(p, q) items agree on all of them. So the number of copies doesn't affect the time.
  (p, q) = (pattern.size, other[0].period())
  enough = min(size, p + q - p.gcd(q))

  var done = 0
  while done < enough {
    invariant 0 <= done <= enough and types[..done] == other_types[..done]
    decreases enough - done

    phase = (from + done - segment.start) % p
    step = min(enough - done, p - phase)
    proof periods.cycled_part(pattern.types(), segment.end - segment.start, at + done, step)
    proof next_types(other, other_from, size, 0, done, step)
    prove types_from(pattern.segments, phase, step) == types[done..done + step]
    if compare(pattern.segments, phase, other, other_from + done, step) is some(matched) {
      return done + matched
    }

    done += step
  }

  proof periods.cycled_period(pattern.types(), segment.end - segment.start, at, at + size)
  proof periods.cycled_period(
    other[0].item.types(),
    other[0].end - other[0].start,
    other_at,
    other_at + size,
  )
  proof periods.same_forever(types, other_types, p, q, p.gcd(q))
  none
}

// As bytes, a signature is a count of segments, and then each segment's code and count of copies.
// The code is an element's, or else this one, and then the pattern's signature follows the count.
// Counts are in LEB128.
const pattern_code: u8 = 0

// The bytes aren't a signature, or are for a message of more than 2^56 bytes.
pub data BadSignature {}

BadSignature is Shown {
  fn text(self) -> Text { "the bytes aren't a valid signature" }
}

// Returns bytes to send to another process, which reads them with `from_bytes`.
pub fn Signature.to_bytes(self) -> List<u8> {
  var out = List<u8>()
  if @has_rounds() { write(@spelled_out(), edit out) } else { write(self, edit out) }
  out
}

fn Signature.has_rounds(self) -> Bool {
  @segments.any(segment => match segment.item {
    :element(_) => false
    :pattern(pattern) => pattern.has_rounds()
    :rounds(_) => true
  })
}

// Returns the same types with no rounds, as `of` would have made them from the layout.
fn Signature.spelled_out(self) -> Signature {
  var plain = Signature {}
  for segment in @segments {
    size = segment.end - segment.start
    match segment.item {
      :element(_) => plain.add_segment(size, segment.item)
      :pattern(pattern) => plain.add_copies(size / pattern.size, pattern.spelled_out())
      :rounds(round) => for _ in 0..size / round.size {
        for part in round.segments { plain.add_segment(part.end - part.start, part.item) }
      }
    }
  }

  plain
}

fn write(signature: Signature, edit out: List<u8>) {
  leb128.put(edit out, u64(signature.segments.size))
  for segment in signature.segments {
    size = segment.end - segment.start
    match segment.item {
      :element(element) => {
        out.push(element.code)
        leb128.put(edit out, u64(size / element.size))
      }
      :pattern(pattern) => {
        out.push(pattern_code)
        leb128.put(edit out, u64(size / pattern.size))
        write(pattern, edit out)
      }
      :rounds(_) => panic("rounds are spelled out before they're written")
    }
  }
}

pub fn Signature.from_bytes(bytes: [u8]) -> Signature fails BadSignature {
  claim never panics except ["deep recursion", "deep values"]

  var input = cursor.new(bytes)
  signature = parse(edit input, max_bytes) catch cursor.Error(_) { fail BadSignature {} }
  if not input.is_at_end() { fail BadSignature {} }
  signature
}

// Reads a signature for at most `room` bytes. A pattern gets half of that or less, so hostile input
// can't nest deeply.
fn parse(edit input: Cursor, room: Size) -> Signature fails BadSignature | cursor.Error {
  claim if succeeds { result.size <= room }
  claim never panics except ["deep recursion", "deep values"]
  decreases room

  var signature = Signature {}
  for _ in 0..input.varint_size() {
    invariant signature.size <= room

    (code, count) = (input.u8(), input.varint_size())
    left = room - signature.size
    if code == pattern_code {
      if not 2 <= count <= left { fail BadSignature {} }
      signature.add_copies(count, parse(edit input, left / count))
    } else {
      element = Element.all.first_where(element => element.code == code) else fail BadSignature {}
      if count * element.size > left { fail BadSignature {} }
      signature.add_segment(count * element.size, :element(element))
    }
  }

  signature
}
