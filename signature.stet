// The element types of a message, in order, kept as nested repeats so that a large one stays small.
//
// Positions count bytes. Two messages have the same elements exactly when each of their bytes
// belongs to the same type, so elements never have to be counted.
//
// This file builds signatures. Its parts in signature/ search them, compare them and send them.
import cursor { Cursor }
import leb128
import ./addresses { steps }
import ./elements { are_elements, is_in_element, is_periodic, is_streak, is_uniform }
import ./layout { Element, Layout, TooLarge, group_types, max_bytes, next_member }
import ./periods { copies, cycled, is_first_difference }

part signature/lookup, signature/compare, signature/bytes, proofs/signature

pub type Signature { pub readonly size: Size = 0, segments: List<Segment> = [] }
  claim are_joined(@segments, 0, @size)

// Bytes start..end of a signature, which are a whole number of copies of the item.
type Segment { start: Size, end: Size, item: Item }
  claim @start < @end and @item.fills(@end - @start)

// A pattern has two or more segments, and its segment has two or more copies of it. Rounds are the
// same, except that the layout listed each copy, and so a signature's bytes do too.
type Item = element(Element) | pattern(Signature) | rounds(Signature)

// For each byte of the message, the type of its element. This defines what a signature means.
pub spec fn Signature.types(self) -> [Element] {
  claim result.size == @size

  prove every n in 0..@segments.size {
    @segments[..n + 1].flat_map(segment => segment.types()).size == @segments[n].end
  }

  @segments.flat_map(segment => segment.types())
}

spec fn Segment.types(self) -> [Element] {
  claim result.size == @end - @start

  cycled(@item.types(), @end - @start)
}

spec fn Item.types(self) -> [Element] {
  claim result.size == match self {
    :element(_) => 1
    :pattern(pattern) | :rounds(pattern) => pattern.size
  }

  match self {
    :element(element) => [element]
    :pattern(pattern) | :rounds(pattern) => pattern.types()
  }
}

// For each byte of the message, how many bytes of its element come before it.
pub spec fn Signature.phases(self) -> [Int] {
  claim result.size == @size

  prove every n in 0..@segments.size {
    @segments[..n + 1].flat_map(segment => segment.phases()).size == @segments[n].end
  }

  @segments.flat_map(segment => segment.phases())
}

spec fn Segment.phases(self) -> [Int] {
  claim result.size == @end - @start

  match @item {
    :element(element) => cycled(steps(element.size, 1), @end - @start)
    :pattern(pattern) | :rounds(pattern) => cycled(pattern.phases(), @end - @start)
  }
}

// Whether this many bytes are a whole number of copies.
spec fn Item.fills(self, size: Int) -> Bool {
  match self {
    :element(element) => size % element.size == 0
    :pattern(pattern) | :rounds(pattern) => pattern.size >= 2 and size % pattern.size == 0
  }
}

// The segments have bytes from..to, and each starts where the one before it ends.
spec fn are_joined(segments: [Segment], from: Int, to: Int) -> Bool {
  if segments.is_empty() { return from == to }
  segments[0].start == from
    and segments[segments.size - 1].end == to
    and every i in 1..segments.size { segments[i].start == segments[i - 1].end }
}

spec fn types_of(segments: [Segment]) -> [Element] { segments.flat_map(segment => segment.types()) }

// The number of bytes after which a segment's types repeat.
fn Segment.period(self) -> Size {
  claim result == @item.types().size and result >= 1

  match @item {
    :element(_) => 1
    :pattern(pattern) | :rounds(pattern) => pattern.size
  }
}

fn Segment.is_rounds(self) -> Bool { @item is :rounds(_) }

fn Signature.longest_period(self) -> Size {
  var longest = 1
  for segment in @segments { longest = max(longest, segment.period()) }
  longest
}

internal fn Signature.has_patterns(self) -> Bool { @longest_period() > 1 }

fn segment_index(segments: [Segment], position: Int) -> Size {
  claim result <= segments.size
  claim if result > 0 { segments[result - 1].end <= position }
  claim if result < segments.size { position < segments[result].end }

  segments.partition_point(segment => segment.end <= position)
}

// The layout must have passed `measure`.
pub fn of(layout: Layout) -> Signature {
  claim result.types() == layout.types()

  var signature = Signature {}
  signature.add_layout(layout)
  signature
}

internal fn Signature.empty() -> Signature { Signature {} }

// Adds `size` bytes of one type, for a layout that's still being measured.
internal fn Signature.add_run(edit self, element: Element, size: Size) fails TooLarge {
  require size % element.size == 0
  claim if succeeds { @types() == (old self).types() + cycled([element], size) }

  if @size + size > max_bytes { fail TooLarge {} }
  @add_segment(size, :element(element))
}

// The same, for copies of an item.
internal fn Signature.add_items(edit self, count: Size, take item: Signature) fails TooLarge {
  claim if succeeds { @types() == (old self).types() + copies(count, item.types()) }

  if @size + i128(count) * item.size > max_bytes { fail TooLarge {} }
  @add_copies(count, item)
}

// The same, where the layout lists each copy. The round has only elements.
internal fn Signature.add_rounds(edit self, count: Size, take round: Signature) fails TooLarge {
  claim if succeeds {
    @types() == (old self).types() + copies(count, round.types())
  }

  proof periods.copies_are_cycles(count, round.types())
  if round.segments.size == 1 { return @add_items(count, round) }
  if @size + i128(count) * round.size > max_bytes { fail TooLarge {} }
  @add_segment(count * round.size, :rounds(round))
}

fn Signature.add_layout(edit self, layout: Layout) {
  claim @types() == (old self).types() + layout.types()

  match layout {
    :run(element, count) => @add_segment(count * element.size, :element(element))
    :repeat(0, _, _) | :list([], _) => {}
    :repeat(count, _, inner) => @add_copies(count, of(inner))
    :list(offsets, inner) => @add_copies(offsets.size, of(inner))
    :group(parts) => for i, (_, part) in parts {
      invariant @types() == (old self).types() + group_types(parts[..i])

      @add_layout(part)
    }
  }
}

fn Signature.add_copies(edit self, count: Size, take inner: Signature) {
  claim @types() == (old self).types() + copies(count, inner.types())

  spec given = inner.segments
  proof segment_parts(given, 0, inner.size)
  if count == 1 or (inner.segments.size <= 1 and not inner.segments.any(Segment.is_rounds)) {
    for i, segment in take inner.segments {
      invariant @types() == (old self).types() + copies(count, types_of(given[..i]))

      proof periods.copies_of_cycles(count, segment.item.types(), segment.end - segment.start)
      prove types_of(given[..i + 1]) == types_of(given[..i]) + segment.types()
      @add_segment(count * (segment.end - segment.start), take segment.item)
    }
  } else {
    proof periods.copies_are_cycles(count, inner.types())
    @add_segment(count * inner.size, :pattern(inner))
  }
}

fn Signature.add_segment(edit self, size: Size, take item: Item) {
  proved require size == 0 or item.fills(size)
  claim @types() == (old self).types() + cycled(item.types(), size)

  if size == 0 { return }
  spec before = @segments
  start = @size
  @size += size
  if edit @segments.last() is some(last) and last.item == item {
    proof periods.cycled_join(item.types(), last.end - last.start, size)
    last.end += size
    spec rest = before[..before.size - 1]
    prove types_of(before) == types_of(rest) + before[rest.size].types()
    prove types_of(@segments) == types_of(rest) + @segments[rest.size].types()
  } else {
    @segments.push(Segment { start, end: @size, item })
  }
}
