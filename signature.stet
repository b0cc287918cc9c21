// The element types of a message, in order, kept as nested repeats so that a large one stays small.
//
// Positions count bytes. Two messages have the same elements exactly when each of their bytes
// belongs to the same type, so elements never have to be counted.
import cursor { Cursor }
import leb128
import ./layout { Element, Layout, TooLarge, max_bytes }

pub type Signature { pub readonly size: Size = 0, segments: List<Segment> = [] }

// Bytes start..end of a signature, which are a whole number of copies of the item.
type Segment { start: Size, end: Size, item: Item }

// A pattern has two or more segments, and its segment has two or more copies of it. Rounds are the
// same, except that the layout listed each copy, and so a signature's bytes do too.
type Item = element(Element) | pattern(Signature) | rounds(Signature)

// The number of bytes after which a segment's types repeat.
fn Segment.period(self) -> Size {
  match @item {
    :element(_) => 1
    :pattern(pattern) | :rounds(pattern) => pattern.size
  }
}

fn Segment.is_rounds(self) -> Bool { @item is :rounds(_) }

// The layout must have passed `measure`.
pub fn of(layout: Layout) -> Signature {
  var signature = Signature {}
  signature.add_layout(layout)
  signature
}

internal fn Signature.empty() -> Signature { Signature {} }

// Adds `size` bytes of one type, for a layout that's still being measured.
internal fn Signature.add_run(edit self, element: Element, size: Size) fails TooLarge {
  if @size + size > max_bytes { fail TooLarge {} }
  @add_segment(size, :element(element))
}

// The same, for copies of an item.
internal fn Signature.add_items(edit self, count: Size, take item: Signature) fails TooLarge {
  if @size + i128(count) * item.size > max_bytes { fail TooLarge {} }
  @add_copies(count, item)
}

// The same, where the layout lists each copy. The round has only elements.
internal fn Signature.add_rounds(edit self, count: Size, take round: Signature) fails TooLarge {
  if round.segments.size == 1 { return @add_items(count, round) }
  if @size + i128(count) * round.size > max_bytes { fail TooLarge {} }
  @add_segment(count * round.size, :rounds(round))
}

fn Signature.add_layout(edit self, layout: Layout) {
  match layout {
    :run(element, count) => @add_segment(count * element.size, :element(element))
    :repeat(0, _, _) | :list([], _) => {}
    :repeat(count, _, inner) => @add_copies(count, of(inner))
    :list(offsets, inner) => @add_copies(offsets.size, of(inner))
    :group(parts) => for (_, part) in parts { @add_layout(part) }
  }
}

fn Signature.add_copies(edit self, count: Size, take inner: Signature) {
  if count == 1 or (inner.segments.size <= 1 and not inner.segments.any(Segment.is_rounds)) {
    for segment in take inner.segments {
      @add_segment(count * (segment.end - segment.start), take segment.item)
    }
  } else {
    @add_segment(count * inner.size, :pattern(inner))
  }
}

fn Signature.add_segment(edit self, size: Size, take item: Item) {
  if size == 0 { return }
  start = @size
  @size += size
  if edit @segments.last() is some(last) and last.item == item {
    last.end += size
  } else {
    @segments.push(Segment { start, end: @size, item })
  }
}

// Returns the type of the element that has this byte, or none past the end.
pub fn element_at(signature: Signature, position: Size) -> Element? {
  if position >= signature.size { return none }
  segment = signature.segments[segment_index(signature.segments, position)]
  match segment.item {
    :element(element) => element
    :pattern(pattern) | :rounds(pattern) =>
      element_at(pattern, (position - segment.start) % pattern.size)
  }
}

fn segment_index(segments: [Segment], position: Int) -> Size {
  segments.partition_point(segment => segment.end <= position)
}

// Returns the first byte whose type differs, or that only one of them has. The answer is exact,
// however each is nested.
pub fn first_difference(a: Signature, b: Signature) -> Size? {
  shared_size = min(a.size, b.size)
  if compare(a.segments, 0, b.segments, 0, shared_size) is some(position) { return position }
  if a.size == b.size { none } else { shared_size }
}

// Compares `size` bytes from a position in each, and returns how many come before a difference.
fn compare(a: [Segment], a_from: Size, b: [Segment], b_from: Size, size: Size) -> Size? {
  var i = segment_index(a, a_from), j = segment_index(b, b_from), done = 0
  while done < size {
    decreases size - done

    (a_at, b_at) = (a_from + done, b_from + done)
    step = min(size - done, min(a[i].end - a_at, b[j].end - b_at))
    difference = if a[i].period() >= b[j].period() {
      compare_segments(a[i], a_at, b[j..j + 1], b_at, step)
    } else {
      compare_segments(b[j], b_at, a[i..i + 1], a_at, step)
    }

    if difference is some(matched) { return done + matched }
    done += step
    if a_at + step == a[i].end { i += 1 }
    if b_at + step == b[j].end { j += 1 }
  }

  none
}

// The same, within one segment of each. `other` is a single segment, whose period is no longer.
fn compare_segments(
  segment: Segment,
  from: Size,
  other: [Segment],
  other_from: Size,
  size: Size,
) -> Size? {
  pattern = match segment.item {
    :element(_) => return if segment.item == other[0].item { none } else { 0 }
    :pattern(inner) | :rounds(inner) => inner
  }

  // By the theorem of Fine and Wilf, sequences with periods p and q that agree on their first
  // p + q - gcd(p, q) items agree on all of them. So the number of copies doesn't affect the time.
  (p, q) = (pattern.size, other[0].period())
  enough = min(size, p + q - p.gcd(q))

  var done = 0
  while done < enough {
    decreases enough - done

    phase = (from + done - segment.start) % p
    step = min(enough - done, p - phase)
    if compare(pattern.segments, phase, other, other_from + done, step) is some(matched) {
      return done + matched
    }

    done += step
  }

  none
}

// As bytes, a signature is a count of segments, and then each segment's code and count of copies.
// The code is an element's, or else this one, and then the pattern's signature follows the count.
// Counts are in LEB128.
const pattern_code: u8 = 0

// The bytes aren't a signature, or are for a message of more than 2^56 bytes.
pub data BadSignature {}

BadSignature is Shown {
  fn text(self) -> Text { "the bytes aren't a valid signature" }
}

// Returns bytes to send to another process, which reads them with `from_bytes`.
pub fn Signature.to_bytes(self) -> List<u8> {
  var out = List<u8>()
  if @has_rounds() { write(@spelled_out(), edit out) } else { write(self, edit out) }
  out
}

fn Signature.has_rounds(self) -> Bool {
  @segments.any(segment => match segment.item {
    :element(_) => false
    :pattern(pattern) => pattern.has_rounds()
    :rounds(_) => true
  })
}

// Returns the same types with no rounds, as `of` would have made them from the layout.
fn Signature.spelled_out(self) -> Signature {
  var plain = Signature {}
  for segment in @segments {
    size = segment.end - segment.start
    match segment.item {
      :element(_) => plain.add_segment(size, segment.item)
      :pattern(pattern) => plain.add_copies(size / pattern.size, pattern.spelled_out())
      :rounds(round) => for _ in 0..size / round.size {
        for part in round.segments { plain.add_segment(part.end - part.start, part.item) }
      }
    }
  }

  plain
}

fn write(signature: Signature, edit out: List<u8>) {
  leb128.put(edit out, u64(signature.segments.size))
  for segment in signature.segments {
    size = segment.end - segment.start
    match segment.item {
      :element(element) => {
        out.push(element.code)
        leb128.put(edit out, u64(size / element.size))
      }
      :pattern(pattern) => {
        out.push(pattern_code)
        leb128.put(edit out, u64(size / pattern.size))
        write(pattern, edit out)
      }
      :rounds(_) => panic("rounds are spelled out before they're written")
    }
  }
}

pub fn Signature.from_bytes(bytes: [u8]) -> Signature fails BadSignature {
  var input = cursor.new(bytes)
  signature = parse(edit input, max_bytes) catch cursor.Error(_) { fail BadSignature {} }
  if not input.is_at_end() { fail BadSignature {} }
  signature
}

// Reads a signature for at most `room` bytes. A pattern gets half of that or less, so hostile input
// can't nest deeply.
fn parse(edit input: Cursor, room: Size) -> Signature fails BadSignature | cursor.Error {
  decreases room

  var signature = Signature {}
  for _ in 0..input.varint_size() {
    (code, count) = (input.u8(), input.varint_size())
    left = room - signature.size
    if code == pattern_code {
      if not 2 <= count <= left { fail BadSignature {} }
      signature.add_copies(count, parse(edit input, left / count))
    } else {
      element = Element.all.first_where(element => element.code == code) else fail BadSignature {}
      if count * element.size > left { fail BadSignature {} }
      signature.add_segment(count * element.size, :element(element))
    }
  }

  signature
}
