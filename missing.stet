// Which bytes of a message haven't arrived, kept as one entry for each range of them.
import sorted { SortedMap }

// Bytes from..to of a message, which leaves out `to`.
pub data Span { from: Size, to: Size }

// `starts` maps each range's end to its start, so portions that come in order only change a value.
pub type Missing { pub readonly count: Size, starts: SortedMap<Size, Size> }

// All of a message of this size.
pub fn Missing.new(size: Size) -> Missing {
  var starts = SortedMap<Size, Size>.new()
  if size > 0 { _ = starts.put(size, 0) }
  Missing { count: size, starts }
}

// The ranges rise, and none is empty or touches another.
pub fn Missing.ranges(self) -> List<Span> { @starts.iter().map((to, from) => Span { from, to }) }

// Returns the first of the ranges that has any of the bytes from..to, cut down to those bytes.
pub fn Missing.first_in(self, from: Size, to: Size) -> Span? {
  range = try @range_after(from)
  found = Span { from: max(range.from, from), to: min(range.to, to) }
  if found.from < found.to { found } else { none }
}

// Records the arrival of bytes from..to, which must all be missing.
pub fn Missing.remove(edit self, from: Size, to: Size) {
  range = @range_after(from) else panic("only missing bytes are removed")
  _ = if to < range.to { @starts.put(range.to, to) } else { @starts.remove(range.to) }
  if range.from < from { _ = @starts.put(from, range.from) }
  @count -= to - from
}

// The first range that ends after this position.
fn Missing.range_after(self, position: Size) -> Span? {
  var later = @starts.iter().greater_than(position)
  next = try later.next()
  Span { from: next.value, to: next.key }
}
