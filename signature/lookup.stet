// Finds the elements at a position of a message, without walking through what comes before it.
part of signature

// Returns the type of the element that has this byte, or none past the end.
pub fn element_at(signature: Signature, position: Size) -> Element? {
  claim result == signature.types().get(position)

  proof segment_parts(signature.segments, 0, signature.size)
  if position >= signature.size { return none }
  segment = signature.segments[segment_index(signature.segments, position)]
  match segment.item {
    :element(element) => element
    :pattern(pattern) | :rounds(pattern) =>
      element_at(pattern, (position - segment.start) % pattern.size)
  }
}

// Bytes from..to of a message, which are a whole number of elements of one type.
pub data Stretch { element: Element, from: Size, to: Size }

// Returns a stretch that has this byte. It goes straight down, with a search at each level.
pub fn stretch_at(signature: Signature, position: Size) -> Stretch {
  require position < signature.size
  claim result.from <= position < result.to
  claim is_stretch(signature.types(), signature.phases(), result.element, result.from, result.to)

  i = segment_index(signature.segments, position)
  proof signature.in_segment(i)
  segment = signature.segments[i]
  match segment.item {
    :element(element) => Stretch { element, from: segment.start, to: segment.end }
    :pattern(pattern) | :rounds(pattern) => {
      phase = (position - segment.start) % pattern.size
      Stretch { element, from, to } = stretch_at(pattern, phase)
      proof signature.in_copy(i, pattern, position)
      Stretch { element, from: position - phase + from, to: position - phase + to }
    }
  }
}

// Some segments of one copy of a pattern, which begins at `origin` in the message.
pub type Stretches { segments: [Segment], origin: Size }

// They follow one another, and each that's of one type is a stretch of this message.
pub spec fn Stretches.are_in(self, types: [Element], phases: [Int]) -> Bool {
  every i, segment in @segments {
    (i == 0 or segment.start == @segments[i - 1].end)
      and if segment.item is :element(element) {
        is_stretch(types, phases, element, @origin + segment.start, @origin + segment.end)
      }
  }
}

// If there's a segment i, it has this byte.
pub spec fn Stretches.is_at(self, i: Int, position: Int) -> Bool {
  if @segments.get(i) is some(segment) { segment.start <= position - @origin < segment.end }
}

// Returns the stretch that has this byte, and those that follow it in the same copy of its pattern.
pub fn stretches_from(signature: Signature, position: Size) -> Stretches {
  require position < signature.size
  claim result.are_in(signature.types(), signature.phases()) and result.is_at(0, position)

  i = segment_index(signature.segments, position)
  segment = signature.segments[i]
  match segment.item {
    :element(_) => {
      prove every later in signature.segments {
        if later.item is :element(element) {
          is_stretch(signature.types(), signature.phases(), element, later.start, later.end)
        }
      } by {
        signature.in_segment(signature.segments.find(later) else 0)
      }

      Stretches { segments: signature.segments[i..], origin: 0 }
    }
    :pattern(pattern) | :rounds(pattern) => {
      phase = (position - segment.start) % pattern.size
      Stretches { segments, origin } = stretches_from(pattern, phase)
      proof signature.in_copy(i, pattern, position)
      Stretches { segments, origin: position - phase + origin }
    }
  }
}

// Returns none at the end, or where a pattern comes next.
pub inline fn Stretches.get(self, i: Size) -> Stretch? {
  segment = try @segments.get(i)
  :element(element) = segment.item else return none
  Stretch { element, from: @origin + segment.start, to: @origin + segment.end }
}

// Returns where the element that has this byte begins. At the end of the message, that's the end.
pub fn element_start(signature: Signature, position: Size) -> Size {
  require position <= signature.size
  claim result == position - (signature.phases().get(position) else 0)

  if position == signature.size { return position }
  stretch = stretch_at(signature, position)
  position - (position - stretch.from) % stretch.element.size
}

// How the types go on from some element of a message.
pub type Outlook =
  // This many bytes are of one type.
  | uniform(Element, Size)
  // Two or more pieces of one size, which all have the same types, in at least this many stretches.
  | cycles(Cycles)

pub data Cycles { count: Size, size: Size, stretches: Size }

// Whether it pays to go through this many bytes of a pattern's copies a field at a time. That takes
// more copies the more fields there are, and a long pattern inside makes tighter loops by itself.
fn has_enough_copies(pattern: Signature, size: Size) -> Bool {
  if size < 2 * pattern.size { return false }
  if pattern.segments.size <= 8 and pattern.longest_period() == 1 { return true }
  pattern.size < 1024 * pattern.segments.size and size >= min(pattern.size / 32, 24) * pattern.size
}

// Looks at bytes from..to, and finds the outermost pattern that has enough copies at their start,
// if any.
pub fn outlook(signature: Signature, from: Size, to: Size) -> Outlook {
  require from < to <= signature.size
  spec types = signature.types()
  spec phases = signature.phases()
  claim match result {
    :uniform(element, size) => 1 <= size <= to - from
      and (phases[from] != 0 or is_uniform(types, phases, element, from, from + size))
    :cycles(Cycles { count, size, .. }) => count >= 2
      and count * size <= to - from
      and is_periodic(types, phases, from, from + count * size, size)
  }

  i = segment_index(signature.segments, from)
  proof signature.in_segment(i)
  segment = signature.segments[i]
  size = min(to, segment.end) - from
  match segment.item {
    :element(element) => :uniform(element, size)
    :pattern(pattern) | :rounds(pattern) => {
      if has_enough_copies(pattern, size) {
        (count, stretches) = (size / pattern.size, pattern.segments.size)
        return :cycles(Cycles { count, size: pattern.size, stretches })
      }

      phase = (from - segment.start) % pattern.size
      proof signature.in_copy(i, pattern, from)
      outlook(pattern, phase, min(phase + size, pattern.size))
    }
  }
}

// Returns the position of the first element of type `byte`. It looks at each pattern only once.
pub fn first_raw_byte(signature: Signature) -> Size? {
  claim every at in 0..(result else signature.size) { signature.types()[at] is not :byte }
  claim if result is some(position) {
    position < signature.size and signature.types()[position] is :byte
  }

  for i, segment in signature.segments {
    invariant every at in 0..(if i == 0 { 0 } else { signature.segments[i - 1].end }) {
      signature.types()[at] is not :byte
    }

    proof signature.in_segment(i)
    match segment.item {
      :element(element) => if element is :byte { return segment.start }
      :pattern(pattern) | :rounds(pattern) => if first_raw_byte(pattern) is some(position) {
        return segment.start + position
      }
    }
  }

  none
}
