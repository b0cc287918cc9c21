// Writes a signature as bytes for another process, and reads it back.
part of signature

// As bytes, a signature is a count of segments, and then each segment's code and count of copies.
// The code is an element's, or else this one, and then the pattern's signature follows the count.
// Counts are in LEB128.
const pattern_code: u8 = 0

// The bytes aren't a signature, or are for a message of more than 2^56 bytes.
pub data BadSignature {}

BadSignature is Shown {
  fn text(self) -> Text { "the bytes aren't a valid signature" }
}

// Returns bytes to send to another process, which reads them with `from_bytes`.
pub fn Signature.to_bytes(self) -> List<u8> {
  var out = List<u8>()
  if @has_rounds() { write(@spelled_out(), edit out) } else { write(self, edit out) }
  out
}

fn Signature.has_rounds(self) -> Bool {
  @segments.any(segment => match segment.item {
    :element(_) => false
    :pattern(pattern) => pattern.has_rounds()
    :rounds(_) => true
  })
}

// Returns the same types with no rounds, as `of` would have made them from the layout.
fn Signature.spelled_out(self) -> Signature {
  var plain = Signature {}
  for segment in @segments {
    size = segment.end - segment.start
    match segment.item {
      :element(_) => plain.add_segment(size, segment.item)
      :pattern(pattern) => plain.add_copies(size / pattern.size, pattern.spelled_out())
      :rounds(round) => for _ in 0..size / round.size {
        for part in round.segments { plain.add_segment(part.end - part.start, part.item) }
      }
    }
  }

  plain
}

fn write(signature: Signature, edit out: List<u8>) {
  leb128.put(edit out, u64(signature.segments.size))
  for segment in signature.segments {
    size = segment.end - segment.start
    match segment.item {
      :element(element) => {
        out.push(element.code)
        leb128.put(edit out, u64(size / element.size))
      }
      :pattern(pattern) => {
        out.push(pattern_code)
        leb128.put(edit out, u64(size / pattern.size))
        write(pattern, edit out)
      }
      :rounds(_) => panic("rounds are spelled out before they're written")
    }
  }
}

pub fn Signature.from_bytes(bytes: [u8]) -> Signature fails BadSignature {
  claim never panics except ["deep recursion", "deep values"]

  var input = cursor.new(bytes)
  signature = parse(edit input, max_bytes) catch cursor.Error(_) { fail BadSignature {} }
  if not input.is_at_end() { fail BadSignature {} }
  signature
}

// Reads a signature for at most `room` bytes. A pattern gets half of that or less, so hostile input
// can't nest deeply.
fn parse(edit input: Cursor, room: Size) -> Signature fails BadSignature | cursor.Error {
  claim if succeeds { result.size <= room }
  claim never panics except ["deep recursion", "deep values"]
  decreases room

  var signature = Signature {}
  for _ in 0..input.varint_size() {
    invariant signature.size <= room

    (code, count) = (input.u8(), input.varint_size())
    left = room - signature.size
    if code == pattern_code {
      if not 2 <= count <= left { fail BadSignature {} }
      signature.add_copies(count, parse(edit input, left / count))
    } else {
      element = Element.all.first_where(element => element.code == code) else fail BadSignature {}
      if count * element.size > left { fail BadSignature {} }
      signature.add_segment(count * element.size, :element(element))
    }
  }

  signature
}
