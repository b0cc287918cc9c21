// Finds the elements at a position of a message, without walking through what comes before it.
part of signature

// A *streak* is bytes from..to of a message, which are a whole number of elements of one type.
pub data Streak { element: Element, from: Size, to: Size }

// Returns a streak that has this byte. It goes straight down, with a search at each level.
pub fn streak_at(signature: Signature, position: Size) -> Streak {
  require position < signature.size
  claim result.from <= position < result.to
  claim is_streak(signature.types(), signature.phases(), result.element, result.from, result.to)

  i = segment_index(signature.segments, position)
  proof signature.in_segment(i)
  segment = signature.segments[i]
  match segment.item {
    :element(element) => Streak { element, from: segment.start, to: segment.end }
    :pattern(pattern) | :rounds(pattern) => {
      phase = (position - segment.start) % pattern.size
      Streak { element, from, to } = streak_at(pattern, phase)
      proof signature.in_copy(i, pattern, position)
      Streak { element, from: position - phase + from, to: position - phase + to }
    }
  }
}

// Returns the type of the element that has this byte, or none past the end.
pub fn element_at(signature: Signature, position: Size) -> Element? {
  claim result == signature.types().get(position)

  if position < signature.size { streak_at(signature, position).element } else { none }
}

// Some segments of one copy of a pattern, which begins at `origin` in the message.
pub type Streaks { segments: [Segment], origin: Size }

// They follow one another, and each that's of one type is a streak of this message.
pub spec fn Streaks.are_in(self, types: [Element], phases: [Int]) -> Bool {
  every i, segment in @segments {
    (i == 0 or segment.start == @segments[i - 1].end)
      and if segment.item is :element(element) {
        is_streak(types, phases, element, @origin + segment.start, @origin + segment.end)
      }
  }
}

// If there's a segment i, it has this byte.
pub spec fn Streaks.is_at(self, i: Int, position: Int) -> Bool {
  if @segments.get(i) is some(segment) { segment.start <= position - @origin < segment.end }
}

// Returns the streak that has this byte, and those that follow it in the same copy of its pattern.
pub fn streaks_from(signature: Signature, position: Size) -> Streaks {
  require position < signature.size
  claim result.are_in(signature.types(), signature.phases()) and result.is_at(0, position)

  i = segment_index(signature.segments, position)
  segment = signature.segments[i]
  match segment.item {
    :element(_) => {
      prove every later in signature.segments {
        if later.item is :element(element) {
          is_streak(signature.types(), signature.phases(), element, later.start, later.end)
        }
      } by {
        signature.in_segment(signature.segments.find(later) else 0)
      }

      Streaks { segments: signature.segments[i..], origin: 0 }
    }
    :pattern(pattern) | :rounds(pattern) => {
      phase = (position - segment.start) % pattern.size
      Streaks { segments, origin } = streaks_from(pattern, phase)
      proof signature.in_copy(i, pattern, position)
      Streaks { segments, origin: position - phase + origin }
    }
  }
}

// Returns none at the end, or where a pattern comes next.
pub inline fn Streaks.get(self, i: Size) -> Streak? {
  segment = try @segments.get(i)
  :element(element) = segment.item else return none
  Streak { element, from: @origin + segment.start, to: @origin + segment.end }
}

// Returns where the element that has this byte begins. At the end of the message, that's the end.
pub fn element_start(signature: Signature, position: Size) -> Size {
  require position <= signature.size
  claim result == position - (signature.phases().get(position) else 0)

  if position == signature.size { return position }
  streak = streak_at(signature, position)
  position - (position - streak.from) % streak.element.size
}

// How the types go on from some element of a message.
pub type Outlook =
  // This many bytes are of one type.
  | uniform(Element, Size)
  // Two or more pieces of one size, which all have the same types, in at least this many streaks.
  | cycles(Cycles)

pub data Cycles { count: Size, size: Size, streaks: Size }

// How many streaks and inner patterns the signature is made of, at its top level.
internal fn Signature.segment_count(self) -> Size { @segments.size }

// Looks at bytes from..to, and finds the outermost pattern that has two or more copies at their
// start, and enough of them. `is_enough` is given a pattern, and how many of the bytes it covers.
pub fn outlook(
  signature: Signature,
  from: Size,
  to: Size,
  is_enough: fn(Signature, Size) -> Bool,
) -> Outlook {
  require from < to <= signature.size
  spec types = signature.types()
  spec phases = signature.phases()
  claim match result {
    :uniform(element, size) => 1 <= size <= to - from
      and (phases[from] != 0 or is_uniform(types, phases, element, from, from + size))
    :cycles(Cycles { count, size, .. }) => count >= 2
      and count * size <= to - from
      and is_periodic(types, phases, from, from + count * size, size)
  }

  i = segment_index(signature.segments, from)
  proof signature.in_segment(i)
  segment = signature.segments[i]
  size = min(to, segment.end) - from
  match segment.item {
    :element(element) => :uniform(element, size)
    :pattern(pattern) | :rounds(pattern) => {
      if size >= 2 * pattern.size and is_enough(pattern, size) {
        (count, streaks) = (size / pattern.size, pattern.segments.size)
        return :cycles(Cycles { count, size: pattern.size, streaks })
      }

      phase = (from - segment.start) % pattern.size
      proof signature.in_copy(i, pattern, from)
      outlook(pattern, phase, min(phase + size, pattern.size), is_enough)
    }
  }
}

// Returns the position of the first element of type `byte`. It looks at each pattern only once.
pub fn first_raw_byte(signature: Signature) -> Size? {
  claim every at in 0..(result else signature.size) { signature.types()[at] is not :byte }
  claim if result is some(position) {
    position < signature.size and signature.types()[position] is :byte
  }

  for i, segment in signature.segments {
    invariant every at in 0..(if i == 0 { 0 } else { signature.segments[i - 1].end }) {
      signature.types()[at] is not :byte
    }

    proof signature.in_segment(i)
    match segment.item {
      :element(element) => if element is :byte { return segment.start }
      :pattern(pattern) | :rounds(pattern) => if first_raw_byte(pattern) is some(position) {
        return segment.start + position
      }
    }
  }

  none
}
