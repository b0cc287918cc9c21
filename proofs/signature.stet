// Lemmas about the segments of a signature.
part of signature

// Finds each segment in the whole.
proof fn segment_parts(segments: [Segment], from: Int, to: Int) {
  require are_joined(segments, from, to)
  claim types_of(segments).size == to - from
  claim every j in 0..segments.size {
    every i in 0..j { segments[i].end <= segments[j].start }
  }

  claim every segment in segments {
    from <= segment.start
      and segment.end <= to
      and types_of(segments)[segment.start - from..segment.end - from] == segment.types()
  }

  if segments.last() is some(last) {
    segment_parts(segments[..segments.size - 1], from, last.start)
  }
}

// The next `step` of those bytes, after the first `done`, are all in segment i.
proof fn next_types(segments: [Segment], from: Int, size: Int, i: Int, done: Int, step: Int) {
  require has_bytes(segments, from, size), 0 <= i < segments.size, 0 <= done < done + step <= size
  require segments[i].start <= from + done <= segments[i].end - step

  spec at = from + done - segments[i].start
  claim types_from(segments, from, size).size == size
  claim types_from(segments, from, size)[done..done + step] == segments[i].types()[at..at + step]

  segment_parts(segments, segments[0].start, segments[segments.size - 1].end)
}

// The same, where they're in segment i or later ones.
proof fn some_types(segments: [Segment], from: Int, size: Int, i: Int, done: Int, step: Int) {
  require has_bytes(segments, from, size), 0 <= i < segments.size, 0 <= done < done + step <= size
  require segments[i].start <= from + done
  claim types_from(segments, from, size).size == size
  claim has_bytes(segments[i..], from + done, step)
  claim types_from(segments, from, size)[done..done + step]
    == types_from(segments[i..], from + done, step)

  spec end = segments[segments.size - 1].end
  segment_parts(segments, segments[0].start, end)
  segment_parts(segments[i..], segments[i].start, end)
}

spec fn phases_of(segments: [Segment]) -> [Int] { segments.flat_map(segment => segment.phases()) }

proof fn segment_phases(segments: [Segment], from: Int, to: Int) {
  require are_joined(segments, from, to)
  claim phases_of(segments).size == to - from
  claim every segment in segments {
    from <= segment.start
      and segment.end <= to
      and phases_of(segments)[segment.start - from..segment.end - from] == segment.phases()
  }

  if segments.last() is some(last) {
    segment_phases(segments[..segments.size - 1], from, last.start)
  }
}

// The types and phases of the bytes in segment i.
proof fn Signature.in_segment(self, i: Int) {
  require 0 <= i < @segments.size

  spec segment = @segments[i]
  claim segment.end <= @size
  claim match segment.item {
    :element(element) => is_streak(@types(), @phases(), element, segment.start, segment.end)
    :pattern(pattern) | :rounds(pattern) => every at in segment.start..segment.end {
      @types()[at] == pattern.types()[(at - segment.start) % pattern.size]
        and @phases()[at] == pattern.phases()[(at - segment.start) % pattern.size]
    }
  }

  segment_parts(@segments, 0, @size)
  segment_phases(@segments, 0, @size)
  prove every at in segment.start..segment.end {
    @types()[at] == segment.types()[at - segment.start]
      and @phases()[at] == segment.phases()[at - segment.start]
  }
}

// The same, for the copy of its pattern that has this byte.
proof fn Signature.in_copy(self, i: Int, pattern: Signature, position: Int) {
  require 0 <= i < @segments.size, @segments[i].start <= position < @segments[i].end
  require @segments[i].item is :pattern(inner) | :rounds(inner) and identical(inner, pattern)

  spec start = position - (position - @segments[i].start) % pattern.size
  claim @segments[i].start <= start <= @segments[i].end - pattern.size and @segments[i].end <= @size
  claim every at in start..start + pattern.size {
    @types()[at] == pattern.types()[at - start] and @phases()[at] == pattern.phases()[at - start]
  }

  @in_segment(i)
}

// A signature has only whole elements.
pub proof fn Signature.has_elements(self) {
  claim are_elements(@types(), @phases())

  prove every at in 0..@size { is_in_element(@types(), @phases(), at) } by { @has_element(at) }
}

proof fn Signature.has_element(self, at: Int) {
  require 0 <= at < @size
  claim is_in_element(@types(), @phases(), at)

  spec i = @segments.find_where(segment => at < segment.end) else 0
  spec segment = @segments[i]
  @in_segment(i)
  match segment.item {
    :element(element) =>
      elements.streak_has_elements(@types(), @phases(), element, segment.start, segment.end, at)
    :pattern(pattern) | :rounds(pattern) => {
      @in_copy(i, pattern, at)
      pattern.has_element((at - segment.start) % pattern.size)
    }
  }
}
