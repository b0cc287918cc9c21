// The arithmetic of a delivery, and the inner loops that do it.
import ./aim { Aim, combined_byte, each_combined, gathered }
import ./blocks { Blocks, Distance, Even, Listed, Rising, Room, prefetch }
import ./gaps { Gaps }
import ./layout { Element }
import ./transfer { Places }

// What a delivery does with each element that's sent and the one that memory holds.
pub type Operation = replace | sum | min | max

// The operations that work something out. A replace is a plain unpack, and never comes here.
type Arithmetic = sum | min | max

inline fn Operation.arithmetic(self) -> Arithmetic? {
  match self {
    :replace => none
    :sum => Arithmetic.sum
    :min => Arithmetic.min
    :max => Arithmetic.max
  }
}

// Combines two elements, each given as its bits. Any bits of the result above its width are spare.
inline fn combined(how: Arithmetic, element: Element, held: u64, sent: u64) -> u64 {
  match element {
    :f16 => {
      // An F32 has over twice the precision, so rounding twice is the same as rounding once.
      (a, b) = (F32.from_half_bits(u16.wrap(held)), F32.from_half_bits(u16.wrap(sent)))
      of_f32(how, a, b).half_bits()
    }
    :f32 => of_f32(how, F32.from_bits(u32.wrap(held)), F32.from_bits(u32.wrap(sent))).bits()
    :f64 => of_f64(how, F64.from_bits(held), F64.from_bits(sent)).bits()
    :i8 | :i16 | :i32 | :i64 => {
      // With their sign bits flipped, signed numbers are in the order of unsigned ones.
      sign = u64(1) << (8 * element.size - 1)
      if how is :sum { held +% sent } else { of_unsigned(how, held ^ sign, sent ^ sign) ^ sign }
    }
    :byte | :u8 | :u16 | :u32 | :u64 => of_unsigned(how, held, sent)
  }
}

inline fn of_unsigned(how: Arithmetic, held: u64, sent: u64) -> u64 {
  match how {
    :sum => held +% sent
    :min => min(held, sent)
    :max => max(held, sent)
  }
}

// `min` and `max` give NaN if either value is one, and count -0 as less than +0. On a type
// parameter they'd count the zeros as equal, so each float type has its own function.
inline fn of_f32(how: Arithmetic, held: F32, sent: F32) -> F32 {
  match how {
    :sum => held + sent
    :min => min(held, sent)
    :max => max(held, sent)
  }
}

inline fn of_f64(how: Arithmetic, held: F64, sent: F64) -> F64 {
  match how {
    :sum => held + sent
    :min => min(held, sent)
    :max => max(held, sent)
  }
}

// The bytes that one element ends with. This defines what combining means.
pub spec fn combined_bytes(operation: Operation, element: Element, held: [u8], sent: [u8]) -> [u8] {
  opaque
  how = operation.arithmetic() else return sent
  bits = combined(how, element, u64.wrap(little_endian(held)), u64.wrap(little_endian(sent)))
  bits.le_bytes()[..element.size]
}

inline fn load(element: Element, bytes: [u8], at: Int) -> u64 {
  claim 0 <= at <= bytes.size - element.size
    and result == little_endian(bytes[at..at + element.size])

  match element.size {
    1 => bytes[at]
    2 => bytes.load_le16(at)
    4 => bytes.load_le32(at)
    else => bytes.load_le64(at)
  }
}

inline fn store(element: Element, edit bytes: [u8], at: Int, bits: u64) {
  claim 0 <= at <= bytes.size - element.size
    and bytes[at..at + element.size] == bits.le_bytes()[..element.size]
  claim every i in 0..bytes.size { at <= i < at + element.size or bytes[i] == (old bytes)[i] }

  match element.size {
    1 => bytes[at] = u8.wrap(bits)
    2 => bytes.store_le16(at, u16.wrap(bits))
    4 => bytes.store_le32(at, u32.wrap(bits))
    else => bytes.store_le64(at, bits)
  }
}

// Combines the element that begins at this byte of both.
inline fn combine_one(
  operation: Operation,
  element: Element,
  edit held: [u8],
  sent: [u8],
  at: Int,
) {
  proved require operation is not :replace
  claim every i in 0..held.size {
    held[i]
      == if at <= i < at + element.size {
        combined_byte(operation, element, old held, sent, at, i)
      } else {
        (old held)[i]
      }
  }

  how = operation.arithmetic() else panic("a replace is a plain unpack")
  bits = combined(how, element, load(element, held, at), load(element, sent, at))
  store(element, edit held, at, bits)
}

inline fn combine_each(operation: Operation, element: Element, edit held: [u8], sent: [u8]) {
  proved require operation is not :replace, held.size == sent.size, held.size % element.size == 0
  claim held == each_combined(operation, element, old held, sent)

  spec wanted = each_combined(operation, element, held, sent)
  for n in 0..held.size / element.size {
    invariant every i in 0..held.size {
      held[i] == if i < n * element.size { wanted[i] } else { (old held)[i] }
    }

    combine_one(operation, element, edit held, sent, n * element.size)
  }
}

// Combines elements that are side by side.
pub simd fn combine_run(operation: Operation, element: Element, edit held: [u8], sent: [u8]) {
  require held.size == sent.size, held.size % element.size == 0
  claim held == each_combined(operation, element, old held, sent)

  with_constants(operation, element, (how, kind) => combine_each(how, kind, edit held, sent))
}

// The same, for a loop in which the type keeps changing. A sum of one element makes no call.
pub inline fn combine_short(operation: Operation, element: Element, edit held: [u8], sent: [u8]) {
  proved require held.size == sent.size
  claim held.size % element.size == 0 and held == each_combined(operation, element, old held, sent)

  if operation is not :sum { return combine_run(operation, element, edit held, sent) }
  with_element(:sum, element, (how, kind) => if held.size == kind.size {
    combine_one(how, kind, edit held, sent, 0)
  } else {
    combine_run(how, kind, edit held, sent)
  })
}

// How to combine some blocks of one type. If `is_inline`, the operation and the type are constants.
type Combiner {
  aim: Aim,
  operation: Operation,
  element: Element,
  blocks: Blocks,
  is_inline: Bool = false,
}
  claim not @is_inline or @operation is :sum

spec fn Combiner.is_right(self, portion: [u8]) -> Bool {
  @aim.wants_blocks(@operation, @element, portion, @blocks)
}

spec fn Combiner.has_done(self, memory: [u8], count: Int) -> Bool {
  @aim.has_done(memory, @blocks, count)
}

// Block n belongs at this address.
spec fn Combiner.is_at(self, n: Int, address: Int) -> Bool {
  @aim.has_run(@blocks.packed + n * @blocks.spacing, address, @blocks.size)
}

// Combines blocks of one type, which are at `origin` plus each offset from the `first`.
pub fn combine_blocks(
  aim: Aim,
  operation: Operation,
  element: Element,
  portion: [u8],
  edit memory: [u8],
  blocks: Blocks,
  origin: Distance,
  places: Places,
  first: Size,
) {
  proved require memory == aim.before, aim.wants_blocks(operation, element, portion, blocks)
  proved require first + blocks.count <= places.offsets().size
  proved require every n in 0..blocks.count {
    aim.has_run(
      blocks.packed + n * blocks.spacing,
      origin + places.offsets()[first + n],
      blocks.size,
    )
  }

  claim aim.has_done(memory, blocks, blocks.count)

  combiner = Combiner {
    aim,
    operation,
    element: if operation is :sum { unsigned(element) } else { element },
    blocks,
  }

  prove every n in 0..blocks.count {
    aim.wants(operation, combiner.element, portion, blocks.packed + n * blocks.spacing, blocks.size)
  } by {
    if operation is :sum {
      sums_alike(aim, element, portion, blocks.packed + n * blocks.spacing, blocks.size)
    }
  }

  match places {
    :even(_, stride) =>
      combine_even(combiner, portion, edit memory, Even { start: origin + first * stride, stride })
    :listed(offsets) => combine_listed(combiner, portion, edit memory, origin, offsets[first..])
    :rising(gaps) => combine_rising(combiner, portion, edit memory, origin, gaps, first)
  }
}

// A signed sum has the same bits as an unsigned one, so they share their loops.
fn unsigned(element: Element) -> Element {
  match element {
    :i8 => :u8
    :i16 => :u16
    :i32 => :u32
    :i64 => :u64
    else => element
  }
}

proof fn sums_alike(aim: Aim, element: Element, portion: [u8], from: Int, size: Int) {
  require aim.wants(:sum, element, portion, from, size)
  claim aim.wants(:sum, unsigned(element), portion, from, size)

  spec held = gathered(aim.before, aim.addresses[from..from + size])
  spec sent = portion[from..from + size]
  prove every at in 0..size {
    combined_byte(:sum, element, held, sent, at - at % element.size, at)
      == combined_byte(:sum, unsigned(element), held, sent, at - at % element.size, at)
  }
}

// These three go through their blocks by the same loops as a copy does in kernels.stet. What's
// left differs on purpose. A copy picks its loop by the direction and the block's size, and may
// write a byte twice. A sum picks it by the type and the number of elements, and mustn't. A test of
// which one it is would run for every block, so each has its own functions and its own claims.
simd fn combine_even(general: Combiner, portion: [u8], edit memory: [u8], places: Even) {
  proved require general.is_right(portion), general.has_done(memory, 0)
  proved require every i in 0..general.blocks.count {
    general.is_at(i, places.start + i * places.stride)
  }

  claim general.has_done(memory, general.blocks.count)

  with_combiner(general, combiner => {
    room = Room(memory, portion, combiner.blocks.size)
    places.each_block(combiner.blocks, room, (i, address, ahead) => {
      invariant general.has_done(memory, i)

      combiner.combine(portion, edit memory, i, address, ahead)
    })
  })
}

simd fn combine_listed(
  general: Combiner,
  portion: [u8],
  edit memory: [u8],
  origin: Distance,
  offsets: [Int],
) {
  require 1 <= general.blocks.count <= offsets.size
  proved require general.is_right(portion), general.has_done(memory, 0)
  proved require every i in 0..general.blocks.count { general.is_at(i, origin + offsets[i]) }
  claim general.has_done(memory, general.blocks.count)

  places = Listed(origin, offsets, general.blocks.count)
  with_combiner(general, combiner => {
    room = Room(memory, portion, combiner.blocks.size)
    places.each_block(combiner.blocks, room, (i, address, ahead) => {
      invariant general.has_done(memory, i)

      combiner.combine(portion, edit memory, i, address, ahead)
    })
  })
}

simd fn combine_rising(
  general: Combiner,
  portion: [u8],
  edit memory: [u8],
  origin: Distance,
  offsets: Gaps,
  first: Size,
) {
  proved require general.is_right(portion),
    general.has_done(memory, 0),
    first + general.blocks.count <= offsets.count
  proved require every i in 0..general.blocks.count {
    general.is_at(i, origin + offsets.offsets()[first + i])
  }

  claim general.has_done(memory, general.blocks.count)

  places = Rising(origin, offsets, first, general.blocks.count)
  with_combiner(general, combiner => {
    room = Room(memory, portion, combiner.blocks.size)
    places.each_block(combiner.blocks, room, (i, address, ahead) => {
      invariant general.has_done(memory, i)
      invariant if i < general.blocks.count { address == origin + offsets.offsets()[first + i] }

      combiner.combine(portion, edit memory, i, address, ahead)
    })
  })
}

// Combines block n, and prefetches the one at `ahead`.
inline fn Combiner.combine(
  self,
  portion: [u8],
  edit memory: [u8],
  n: Int,
  address: Int,
  ahead: Int,
) {
  proved require @is_right(portion),
    0 <= n < @blocks.count,
    @is_at(n, address),
    @has_done(memory, n)
  claim @has_done(memory, n + 1)

  (packed, size) = (@blocks.packed + n * @blocks.spacing, @blocks.size)
  sent = portion[packed..packed + size]
  if @is_inline {
    combine_each(@operation, @element, edit memory[address..address + size], sent)
  } else {
    combine_run(@operation, @element, edit memory[address..address + size], sent)
  }

  proof @aim.next_block(@operation, @element, portion, old memory, memory, @blocks, n, address)
  prefetch(memory, ahead, size)
}

// Calls `run` with the best combiner. Each call below becomes a loop of its own. Those are slow to
// build, so only sums get them, and a min or a max makes a call for each block.
inline fn with_combiner(general: Combiner, run: fn(Combiner)) {
  match (general.operation, general.element) {
    (:sum, :u8) => with_size(general, :u8, run)
    (:sum, :u16) => with_size(general, :u16, run)
    (:sum, :u32) => with_size(general, :u32, run)
    (:sum, :u64) => with_size(general, :u64, run)
    (:sum, :f16) => with_size(general, :f16, run)
    (:sum, :f32) => with_size(general, :f32, run)
    (:sum, :f64) => with_size(general, :f64, run)
    else => run(Combiner { ..general, is_inline: false })
  }
}

// A cell or a force is usually just a few numbers, for which a vector loop takes too long to start.
inline fn with_size(general: Combiner, element: Element, run: fn(Combiner)) {
  match general.blocks.size / element.size {
    1 => run(general.as_sum(element, element.size))
    2 => run(general.as_sum(element, 2 * element.size))
    3 => run(general.as_sum(element, 3 * element.size))
    4 => run(general.as_sum(element, 4 * element.size))
    else => run(general.as_sum(element, general.blocks.size))
  }
}

inline fn Combiner.as_sum(self, element: Element, size: Size) -> Combiner {
  Combiner {
    aim: @aim,
    operation: :sum,
    element,
    blocks: Blocks { ..@blocks, size },
    is_inline: true,
  }
}

// Each call of `run` becomes a loop of its own, in which the operation and the type are constants.
inline fn with_constants(operation: Operation, element: Element, run: fn(Operation, Element)) {
  match operation {
    :replace => panic("a replace is a plain unpack")
    :sum => with_element(:sum, element, run)
    :min => with_element(:min, element, run)
    :max => with_element(:max, element, run)
  }
}

inline fn with_element(operation: Operation, element: Element, run: fn(Operation, Element)) {
  match element {
    :byte => panic("raw bytes have no arithmetic")
    :i8 => run(operation, :i8)
    :u8 => run(operation, :u8)
    :i16 => run(operation, :i16)
    :u16 => run(operation, :u16)
    :i32 => run(operation, :i32)
    :u32 => run(operation, :u32)
    :i64 => run(operation, :i64)
    :u64 => run(operation, :u64)
    :f16 => run(operation, :f16)
    :f32 => run(operation, :f32)
    :f64 => run(operation, :f64)
  }
}
