// Lemmas about the segments of a signature.
part of signature

// Finds each segment in the whole.
proof fn segment_parts(segments: [Segment], from: Int, to: Int) {
  require are_joined(segments, from, to)
  claim types_of(segments).size == to - from
  claim every j in 0..segments.size {
    every i in 0..j { segments[i].end <= segments[j].start }
  }

  claim every segment in segments {
    from <= segment.start
      and segment.end <= to
      and types_of(segments)[segment.start - from..segment.end - from] == segment.types()
  }

  if segments.last() is some(last) {
    segment_parts(segments[..segments.size - 1], from, last.start)
  }
}

// The next `step` of those bytes, after the first `done`, are all in segment i.
proof fn next_types(segments: [Segment], from: Int, size: Int, i: Int, done: Int, step: Int) {
  require has_bytes(segments, from, size), 0 <= i < segments.size, 0 <= done < done + step <= size
  require segments[i].start <= from + done <= segments[i].end - step

  spec at = from + done - segments[i].start
  claim types_from(segments, from, size).size == size
  claim types_from(segments, from, size)[done..done + step] == segments[i].types()[at..at + step]
  claim types_from(segments[i..i + 1], from + done, step) == segments[i].types()[at..at + step]

  segment_parts(segments, segments[0].start, segments[segments.size - 1].end)
}
