// The inner loops, which copy many small blocks.
//
// A call to copy a few bytes costs far more than the copy. So each block is moved as a few pieces
// of a fixed size, which become single instructions, and a loop over equal blocks chooses them
// once.

// Any distance within a memory. The range lets the loops add and multiply without guards.
pub type Distance = Int where -(1 << 58) <= it <= 1 << 58

// Block i is at `start + i * stride`.
pub data Even { start: Distance, stride: Distance }

pub fn copy_even(source: [u8], from: Even, edit target: [u8], to: Even, count: Size, size: Size) {
  copy_blocks(
    source,
    edit target,
    count,
    size,
    i => (from.start + i * from.stride, to.start + i * to.stride),
  )
}

// Copies the block at `origin + offsets[i]` to block i of `to`.
pub fn gather(
  source: [u8],
  origin: Distance,
  offsets: [Int],
  edit target: [u8],
  to: Even,
  size: Size,
) {
  copy_blocks(
    source,
    edit target,
    offsets.size,
    size,
    i => (origin + offsets[i], to.start + i * to.stride),
  )
}

// Copies block i of `from` to `origin + offsets[i]`.
pub fn scatter(
  source: [u8],
  from: Even,
  edit target: [u8],
  origin: Distance,
  offsets: [Int],
  size: Size,
) {
  copy_blocks(
    source,
    edit target,
    offsets.size,
    size,
    i => (from.start + i * from.stride, origin + offsets[i]),
  )
}

// Copies runs of different sizes. Run i goes from `origin + offsets[i]` to `packed + starts[i]`,
// and ends where the next one starts.
pub fn gather_runs(
  source: [u8],
  origin: Distance,
  offsets: [Int],
  edit target: [u8],
  packed: Distance,
  starts: [Size],
) {
  require starts.size == offsets.size + 1

  for i, offset in offsets {
    (from, to, size) = (origin + offset, packed + starts[i], starts[i + 1] - starts[i])
    copy_any(source[from..from + size], edit target[to..to + size])
  }
}

// The opposite of `gather_runs`.
pub fn scatter_runs(
  source: [u8],
  packed: Distance,
  starts: [Size],
  edit target: [u8],
  origin: Distance,
  offsets: [Int],
) {
  require starts.size == offsets.size + 1

  for i, offset in offsets {
    (from, to, size) = (packed + starts[i], origin + offset, starts[i + 1] - starts[i])
    copy_any(source[from..from + size], edit target[to..to + size])
  }
}

// `ends(i)` returns where block i is in the source and in the target.
inline fn copy_blocks(
  source: [u8],
  edit target: [u8],
  count: Size,
  size: Size,
  ends: fn(Int) -> (Int, Int),
) {
  match size {
    1 => copy_each(source, edit target, count, 1, ends, copy_whole)
    2 => copy_each(source, edit target, count, 2, ends, copy_whole)
    4 => copy_each(source, edit target, count, 4, ends, copy_whole)
    8 => copy_each(source, edit target, count, 8, ends, copy_whole)
    16 => copy_each(source, edit target, count, 16, ends, copy_whole)
    3 => copy_each(source, edit target, count, 3, ends, copy_ends<2>)
    5..=7 => copy_each(source, edit target, count, size, ends, copy_ends<4>)
    9..=15 => copy_each(source, edit target, count, size, ends, copy_ends<8>)
    17..=32 => copy_each(source, edit target, count, size, ends, copy_ends<16>)
    33..=64 => copy_each(source, edit target, count, size, ends, copy_ends<32>)
    else => copy_each(source, edit target, count, size, ends, copy_whole)
  }
}

inline fn copy_each(
  source: [u8],
  edit target: [u8],
  count: Size,
  size: Size,
  ends: fn(Int) -> (Int, Int),
  copy_block: fn([u8], edit [u8]),
) {
  for i in 0..count {
    (from, to) = ends(i)
    copy_block(source[from..from + size], edit target[to..to + size])
  }
}

inline fn copy_whole(from: [u8], edit to: [u8]) { to.copy_from(from) }

// Copies a block of n to 2n bytes as its first n and its last n, which may overlap.
inline fn copy_ends<n>(from: [u8], edit to: [u8]) {
  to[..n].copy_from(from[..n])
  to[from.size - n..from.size].copy_from(from[from.size - n..])
}

// Copies a block whose size can't be predicted, so the common sizes share as few branches as they
// can.
inline fn copy_any(from: [u8], edit to: [u8]) {
  size = from.size
  match size {
    8..=16 => copy_ends<8>(from, edit to)
    17..=64 => {
      // With the two ends, these cover every byte. In a smaller block they overlap more.
      (second, third) = (min(16, size - 16), max(size - 32, 0))
      copy_ends<16>(from, edit to)
      to[second..second + 16].copy_from(from[second..second + 16])
      to[third..third + 16].copy_from(from[third..third + 16])
    }
    else => copy_whole(from, edit to)
  }
}
