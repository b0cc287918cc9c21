// The arithmetic of a delivery, and the inner loops that do it.
import ./kernels { Blocks }
import ./layout { Element }
import ./signature { Cycles, Signature, cycles_at, stretch_at }

// What a delivery does with each element that's sent and the one that memory holds.
pub type Operation = replace | sum | min | max

// Combines two elements, each given as its bits. Any bits of the result above its width are spare.
inline fn combined(operation: Operation, element: Element, held: u64, sent: u64) -> u64 {
  if operation is :replace { return sent }
  match element {
    :f16 => {
      // An F32 has over twice the precision, so rounding twice is the same as rounding once.
      (a, b) = (F32.from_half_bits(u16.wrap(held)), F32.from_half_bits(u16.wrap(sent)))
      of_f32(operation, a, b).half_bits()
    }
    :f32 => of_f32(operation, F32.from_bits(u32.wrap(held)), F32.from_bits(u32.wrap(sent))).bits()
    :f64 => of_f64(operation, F64.from_bits(held), F64.from_bits(sent)).bits()
    :i8 | :i16 | :i32 | :i64 => {
      // With their sign bits flipped, signed numbers are in the order of unsigned ones.
      sign = u64(1) << (8 * element.size - 1)
      if operation is :sum {
        held +% sent
      } else {
        of_unsigned(operation, held ^ sign, sent ^ sign) ^ sign
      }
    }
    :byte | :u8 | :u16 | :u32 | :u64 => of_unsigned(operation, held, sent)
  }
}

inline fn of_unsigned(operation: Operation, held: u64, sent: u64) -> u64 {
  match operation {
    :replace => sent
    :sum => held +% sent
    :min => min(held, sent)
    :max => max(held, sent)
  }
}

// `min` and `max` give NaN if either value is one, and count -0 as less than +0. On a type
// parameter they'd count the zeros as equal, so each float type has its own function.
inline fn of_f32(operation: Operation, held: F32, sent: F32) -> F32 {
  match operation {
    :replace => sent
    :sum => held + sent
    :min => min(held, sent)
    :max => max(held, sent)
  }
}

inline fn of_f64(operation: Operation, held: F64, sent: F64) -> F64 {
  match operation {
    :replace => sent
    :sum => held + sent
    :min => min(held, sent)
    :max => max(held, sent)
  }
}

inline fn load(element: Element, bytes: [u8], at: Int) -> u64 {
  match element.size {
    1 => bytes[at]
    2 => bytes.load_le16(at)
    4 => bytes.load_le32(at)
    else => bytes.load_le64(at)
  }
}

inline fn store(element: Element, edit bytes: [u8], at: Int, bits: u64) {
  match element.size {
    1 => bytes[at] = u8.wrap(bits)
    2 => bytes.store_le16(at, u16.wrap(bits))
    4 => bytes.store_le32(at, u32.wrap(bits))
    else => bytes.store_le64(at, bits)
  }
}

inline fn combine_run(operation: Operation, element: Element, edit held: [u8], sent: [u8]) {
  require held.size == sent.size

  for i in 0..held.size / element.size {
    at = i * element.size
    store(
      element,
      edit held,
      at,
      combined(operation, element, load(element, held, at), load(element, sent, at)),
    )
  }
}

// Combines two copies of the same whole elements of a message, which begin at this position. Where
// the types repeat, it goes a field at a time, so that each is one tight loop.
pub fn combine_packed(
  operation: Operation,
  types: Signature,
  position: Size,
  edit held: [u8],
  sent: [u8],
) {
  var start = 0
  while start < held.size {
    Cycles { count, size } = cycles_at(types, position + start, position + held.size)
    var at = start
    while at < start + size {
      field = stretch_at(types, position + at)
      end = min(field.to - position, start + size)
      combine_blocks(operation, field.element, edit held, sent, Blocks {
        count,
        size: end - at,
        packed: at,
        spacing: size,
      })

      at = end
    }

    start += count * size
  }
}

// Combines blocks that are in the same places in both.
simd fn combine_blocks(
  operation: Operation,
  element: Element,
  edit held: [u8],
  sent: [u8],
  blocks: Blocks,
) {
  Blocks { count, size, packed, spacing } = blocks
  with_constants(operation, element, (known_operation, known_element) => {
    for i in 0..count {
      at = packed + i * spacing
      combine_run(known_operation, known_element, edit held[at..at + size], sent[at..at + size])
    }
  })
}

// Each call of `run` becomes a loop of its own, in which the operation and the type are constants.
inline fn with_constants(operation: Operation, element: Element, run: fn(Operation, Element)) {
  match operation {
    :replace => panic("a replace is a plain unpack")
    :sum => with_element(:sum, element, run)
    :min => with_element(:min, element, run)
    :max => with_element(:max, element, run)
  }
}

inline fn with_element(operation: Operation, element: Element, run: fn(Operation, Element)) {
  match element {
    :byte => panic("raw bytes have no arithmetic")
    :i8 => run(operation, :i8)
    :u8 => run(operation, :u8)
    :i16 => run(operation, :i16)
    :u16 => run(operation, :u16)
    :i32 => run(operation, :i32)
    :u32 => run(operation, :u32)
    :i64 => run(operation, :i64)
    :u64 => run(operation, :u64)
    :f16 => run(operation, :f16)
    :f32 => run(operation, :f32)
    :f64 => run(operation, :f64)
  }
}
