// The arithmetic of a delivery, and the inner loops that do it.
import hint
import ./gaps { Gaps, mark_spacing }
import ./kernels { Blocks, Distance, Even, lookahead, outside, prefetch }
import ./layout { Element }
import ./transfer { Places }

// What a delivery does with each element that's sent and the one that memory holds.
pub type Operation = replace | sum | min | max

// Combines two elements, each given as its bits. Any bits of the result above its width are spare.
inline fn combined(operation: Operation, element: Element, held: u64, sent: u64) -> u64 {
  if operation is :replace { return sent }
  match element {
    :f16 => {
      // An F32 has over twice the precision, so rounding twice is the same as rounding once.
      (a, b) = (F32.from_half_bits(u16.wrap(held)), F32.from_half_bits(u16.wrap(sent)))
      of_f32(operation, a, b).half_bits()
    }
    :f32 => of_f32(operation, F32.from_bits(u32.wrap(held)), F32.from_bits(u32.wrap(sent))).bits()
    :f64 => of_f64(operation, F64.from_bits(held), F64.from_bits(sent)).bits()
    :i8 | :i16 | :i32 | :i64 => {
      // With their sign bits flipped, signed numbers are in the order of unsigned ones.
      sign = u64(1) << (8 * element.size - 1)
      if operation is :sum {
        held +% sent
      } else {
        of_unsigned(operation, held ^ sign, sent ^ sign) ^ sign
      }
    }
    :byte | :u8 | :u16 | :u32 | :u64 => of_unsigned(operation, held, sent)
  }
}

inline fn of_unsigned(operation: Operation, held: u64, sent: u64) -> u64 {
  match operation {
    :replace => sent
    :sum => held +% sent
    :min => min(held, sent)
    :max => max(held, sent)
  }
}

// `min` and `max` give NaN if either value is one, and count -0 as less than +0. On a type
// parameter they'd count the zeros as equal, so each float type has its own function.
inline fn of_f32(operation: Operation, held: F32, sent: F32) -> F32 {
  match operation {
    :replace => sent
    :sum => held + sent
    :min => min(held, sent)
    :max => max(held, sent)
  }
}

inline fn of_f64(operation: Operation, held: F64, sent: F64) -> F64 {
  match operation {
    :replace => sent
    :sum => held + sent
    :min => min(held, sent)
    :max => max(held, sent)
  }
}

inline fn load(element: Element, bytes: [u8], at: Int) -> u64 {
  match element.size {
    1 => bytes[at]
    2 => bytes.load_le16(at)
    4 => bytes.load_le32(at)
    else => bytes.load_le64(at)
  }
}

inline fn store(element: Element, edit bytes: [u8], at: Int, bits: u64) {
  match element.size {
    1 => bytes[at] = u8.wrap(bits)
    2 => bytes.store_le16(at, u16.wrap(bits))
    4 => bytes.store_le32(at, u32.wrap(bits))
    else => bytes.store_le64(at, bits)
  }
}

inline fn combine_each(operation: Operation, element: Element, edit held: [u8], sent: [u8]) {
  for i in 0..held.size / element.size {
    at = i * element.size
    store(
      element,
      edit held,
      at,
      combined(operation, element, load(element, held, at), load(element, sent, at)),
    )
  }
}

// Combines elements that are side by side.
pub simd fn combine_run(operation: Operation, element: Element, edit held: [u8], sent: [u8]) {
  require held.size == sent.size, held.size % element.size == 0

  hint.no_inline()
  with_constants(
    operation,
    element,
    (known_operation, known_element) => combine_each(
      known_operation,
      known_element,
      edit held,
      sent,
    ),
  )
}

// Combines blocks of one type, which are at `origin` plus each offset from the `first`.
pub fn combine_blocks(
  operation: Operation,
  element: Element,
  portion: [u8],
  edit memory: [u8],
  blocks: Blocks,
  origin: Distance,
  places: Places,
  first: Size,
) {
  require blocks.size % element.size == 0

  match places {
    :even(_, stride) => combine_even(operation, element, portion, edit memory, blocks, Even {
      start: origin + first * stride,
      stride,
    })
    :listed(offsets) =>
      combine_listed(operation, element, portion, edit memory, blocks, origin, offsets[first..])
    :rising(gaps) =>
      combine_rising(operation, element, portion, edit memory, blocks, origin, gaps, first)
  }
}

simd fn combine_even(
  operation: Operation,
  element: Element,
  portion: [u8],
  edit memory: [u8],
  blocks: Blocks,
  places: Even,
) {
  Blocks { count, size, packed, spacing } = blocks
  Even { start, stride } = places
  lead = lookahead * stride
  with_combiner(operation, element, size, combiner => {
    (room, last) = (memory.size - combiner.size, start + (count - 1) * stride)
    if not (0 <= start <= room and 0 <= last <= room) { panic(outside) }
    if packed + (count - 1) * spacing > portion.size - combiner.size { panic(outside) }
    for i in 0..count {
      address = start + i * stride
      combiner.combine(portion, edit memory, address, packed + i * spacing, address + lead)
    }
  })
}

simd fn combine_listed(
  operation: Operation,
  element: Element,
  portion: [u8],
  edit memory: [u8],
  blocks: Blocks,
  origin: Distance,
  offsets: [Int],
) {
  require 1 <= blocks.count <= offsets.size

  Blocks { count, size, packed, spacing } = blocks
  ahead = offsets[min(lookahead, offsets.size - count)..]
  with_combiner(operation, element, size, combiner => {
    if packed + (count - 1) * spacing > portion.size - combiner.size { panic(outside) }
    for i in 0..count {
      combiner.combine(
        portion,
        edit memory,
        origin + offsets[i],
        packed + i * spacing,
        origin + ahead[i],
      )
    }
  })
}

simd fn combine_rising(
  operation: Operation,
  element: Element,
  portion: [u8],
  edit memory: [u8],
  blocks: Blocks,
  origin: Distance,
  offsets: Gaps,
  first: Size,
) {
  Blocks { count, size, packed, spacing } = blocks
  gaps = offsets.gaps[first..first + count + mark_spacing]
  start: Size = origin + offsets.offset(first)
  far_start: Size = origin + offsets.offset(first + mark_spacing)
  with_combiner(operation, element, size, combiner => {
    if packed + (count - 1) * spacing > portion.size - combiner.size { panic(outside) }
    room = memory.size - combiner.size
    var address: Int = start, ahead: Int = far_start
    for i in 0..count {
      if address > room { panic(outside) }
      combiner.combine(portion, edit memory, address, packed + i * spacing, ahead)
      address += gaps[i]
      ahead += gaps[i + mark_spacing]
    }
  })
}

// How to combine blocks of one size. If `is_inline`, its operation and its type are constants.
type Combiner { operation: Operation, element: Element, size: Size, is_inline: Bool }

// Combines one block, and prefetches the one at `ahead`.
inline fn Combiner.combine(
  self,
  portion: [u8],
  edit memory: [u8],
  address: Int,
  packed: Int,
  ahead: Int,
) {
  sent = portion[packed..packed + @size]
  if @is_inline {
    combine_each(@operation, @element, edit memory[address..address + @size], sent)
  } else {
    combine_run(@operation, @element, edit memory[address..address + @size], sent)
  }

  prefetch(memory, ahead, @size)
}

// Calls `run` with the best combiner. Each call below becomes a loop of its own. Those are slow to
// build, so only sums get them, and a min or a max makes a call for each block.
inline fn with_combiner(operation: Operation, element: Element, size: Size, run: fn(Combiner)) {
  if operation is not :sum {
    return run(Combiner { operation, element, size, is_inline: false })
  }

  // A signed sum has the same bits as an unsigned one.
  match element {
    :byte | :i8 | :u8 => with_size(:u8, size, run)
    :i16 | :u16 => with_size(:u16, size, run)
    :i32 | :u32 => with_size(:u32, size, run)
    :i64 | :u64 => with_size(:u64, size, run)
    :f16 => with_size(:f16, size, run)
    :f32 => with_size(:f32, size, run)
    :f64 => with_size(:f64, size, run)
  }
}

// A cell or a force is usually just a few numbers, for which a vector loop takes too long to start.
inline fn with_size(element: Element, size: Size, run: fn(Combiner)) {
  sum = Combiner { operation: :sum, element, size, is_inline: true }
  match size / element.size {
    1 => run(Combiner { ..sum, size: element.size })
    2 => run(Combiner { ..sum, size: 2 * element.size })
    3 => run(Combiner { ..sum, size: 3 * element.size })
    4 => run(Combiner { ..sum, size: 4 * element.size })
    else => run(sum)
  }
}

// Each call of `run` becomes a loop of its own, in which the operation and the type are constants.
inline fn with_constants(operation: Operation, element: Element, run: fn(Operation, Element)) {
  match operation {
    :replace => panic("a replace is a plain unpack")
    :sum => with_element(:sum, element, run)
    :min => with_element(:min, element, run)
    :max => with_element(:max, element, run)
  }
}

inline fn with_element(operation: Operation, element: Element, run: fn(Operation, Element)) {
  match element {
    :byte => panic("raw bytes have no arithmetic")
    :i8 => run(operation, :i8)
    :u8 => run(operation, :u8)
    :i16 => run(operation, :i16)
    :u16 => run(operation, :u16)
    :i32 => run(operation, :i32)
    :u32 => run(operation, :u32)
    :i64 => run(operation, :i64)
    :u64 => run(operation, :u64)
    :f16 => run(operation, :f16)
    :f32 => run(operation, :f32)
    :f64 => run(operation, :f64)
  }
}
