// Which bytes of a message haven't arrived, kept as one entry for each range of them.
import sorted { Entry, SortedMap }

// Bytes from..to of a message, which leaves out `to`.
pub data Span { from: Size, to: Size }

// `starts` maps each range's end to its start, so portions that come in order only change a value.
pub type Missing {
  pub readonly size: Size,
  pub readonly count: Size,
  starts: SortedMap<Size, Size>,
}
  claim @starts.is_valid() and are_apart(@starts.entries(), @size)
  claim @count == range_list(0, @size).count(at => is_in(@starts.entries(), at))

spec fn are_apart(ranges: [Entry<Size, Size>], size: Int) -> Bool {
  every a in ranges {
    a.value < a.key <= size and every b in ranges {
      if a.key < b.key { a.key < b.value }
    }
  }
}

spec fn is_in(ranges: [Entry<Size, Size>], at: Int) -> Bool {
  any range in ranges { range.value <= at < range.key }
}

// This byte is missing.
pub spec fn Missing.has(self, at: Int) -> Bool { is_in(@starts.entries(), at) }

// All of a message of this size.
pub fn Missing.new(size: Size) -> Missing {
  claim result.size == size and every at in 0..size { result.has(at) }

  var starts = SortedMap<Size, Size>.new()
  if size > 0 { _ = starts.put(size, 0) }
  Missing { size, count: size, starts }
}

// The ranges rise, and none is empty or touches another.
pub fn Missing.ranges(self) -> List<Span> {
  claim every at: Int {
    @has(at) == any span in result { span.from <= at < span.to }
  }

  claim every i, span in result {
    span.from < span.to <= @size and (i == 0 or result[i - 1].to < span.from)
  }

  proof @starts.is_ascending_when_valid()
  spans = @starts.iter().map((to, from) => Span { from, to })
  spec entries = @starts.entries()
  prove spans.size == entries.size
    and every i, span in spans { span.from == entries[i].value and span.to == entries[i].key }
  prove every i in 1..spans.size { entries[i - 1].key < entries[i].key }
  spans
}

// Returns the first of the ranges that has any of the bytes from..to, cut down to those bytes.
pub fn Missing.first_in(self, from: Size, to: Size) -> Span? {
  claim every at in from..(result?.from else to) { not @has(at) }
  claim if result is some(span) {
    from <= span.from < span.to <= to and every at in span.from..span.to { @has(at) }
  }

  range = try @range_after(from)
  found = Span { from: max(range.from, from), to: min(range.to, to) }
  if found.from < found.to { found } else { none }
}

// Records the arrival of bytes from..to.
pub fn Missing.remove(edit self, from: Size, to: Size) {
  proved require from < to, every at in from..to { @has(at) }
  claim @size == old @size
  claim every at: Int { @has(at) == ((old self).has(at) and not from <= at < to) }

  range = @range_after(from) else panic("only missing bytes are removed")
  prove @has(from) and range.from <= from
  prove not @has(range.to) and to <= range.to
  spec before = @starts.entries()
  _ = if to < range.to { @starts.put(range.to, to) } else { @starts.remove(range.to) }
  if range.from < from { _ = @starts.put(from, range.from) }
  spec after = @starts.entries()
  prove are_apart(after, @size)

  proof count_removed(before, after, from, to, @size)
  @count -= to - from
}

proof fn count_removed(
  before: [Entry<Size, Size>],
  after: [Entry<Size, Size>],
  from: Int,
  to: Int,
  size: Int,
) {
  require 0 <= from <= to, size >= 0, every at in from..to { is_in(before, at) }
  require every at: Int {
    is_in(after, at) == (is_in(before, at) and not from <= at < to)
  }

  claim range_list(0, size).count(at => is_in(after, at)) + min(to, size) - min(from, size)
    == range_list(0, size).count(at => is_in(before, at))
  decreases size

  if size > 0 { count_removed(before, after, from, to, size - 1) }
}

// The first range that ends after this position.
fn Missing.range_after(self, position: Size) -> Span? {
  claim if result is some(span) {
    position < span.to and @starts.entries().has(Entry { key: span.to, value: span.from })
  }

  claim every range in @starts.entries() {
    range.key <= position or (result is some(span) and span.to <= range.key)
  }

  var later = @starts.iter().greater_than(position)
  next = try later.next()
  Span { from: next.value, to: next.key }
}
