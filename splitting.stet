// Decides whether a long list is split at its regular stretches, or stays whole.
//
// There's one rule: it's split only if it's mostly regular, and then keeps no more memory than it
// would whole. Each stretch has a copy of the item, so a list that leaves out one item in thirty
// could otherwise take a hundred times its own size.
import ./addresses { anchored, spread }
import ./gaps { Gaps }
import ./shape { Shape, gap_bytes, node_bytes, offset_bytes }
import ./simplify { listed }
import ./spacing

// The memory that a whole list's offsets take, as these gaps if it has them.
pub fn whole_bytes(offsets: [Int], gaps: Gaps?) -> Int {
  offsets.size * if gaps is none { offset_bytes } else { gap_bytes }
}

// This leaves even the shortest long list room for a few stretches.
const spare_bytes = 1024

// Returns the simplified list, or none if it's to stay whole. The two guesses come first because
// they're quick, and because simplifying a list that doesn't fit would take that memory meanwhile.
pub fn split_if_worthwhile(offsets: [Int], gaps: Gaps?, inner: Shape) -> Shape? {
  require offsets.size >= 1
  claim if result is some(shape) {
    shape.addresses() == spread(anchored(offsets), inner.addresses())
  }

  if not is_mostly_regular(offsets) { return none }
  (room, item_bytes) = (whole_bytes(offsets, gaps) + spare_bytes, inner.bytes_kept())
  if not might_split_within(offsets, node_bytes + item_bytes, room) { return none }
  shape = listed(offsets, inner)
  if shape.bytes_kept() - item_bytes <= room { shape } else { none }
}

fn is_mostly_regular(offsets: [Int]) -> Bool {
  spacing.is_mostly_regular(offsets.size - 1, (i, j) => {
    offsets[i + 1] - offsets[i] == offsets[j + 1] - offsets[j]
  })
}

// Guesses whether a list can be split at its stretches and kept in `room` bytes, if each stretch
// takes `stretch_bytes`. One that's like the stretch before it, as a grid's rows are, takes them
// only in passing, until the two are rolled up. This gives up as soon as there's no room.
fn might_split_within(offsets: [Int], stretch_bytes: Int, room: Int) -> Bool {
  var kept = 0, passing = 0, previous = (0, 0, 0)
  passing_room = max(passing_factor * room, min_passing_room)
  spacing.scan(offsets, are_all_alike, next => {
    if next is some(stretch) {
      kind: (Int, Int, Int) = (stretch.period, stretch.count, stretch.stride)
      if kind == previous { passing += stretch_bytes } else { kept += stretch_bytes }
      previous = kind
    } else {
      kept += offset_bytes
    }

    kept <= room and passing <= passing_room
  })
}

fn are_all_alike(_i: Int, _j: Int) -> Bool { true }

// Memory that's freed before the plan is made may be this many times what the plan keeps. For a
// rising list, that's as much again as the caller's own offsets take.
const passing_factor = offset_bytes / gap_bytes

// Nobody misses a megabyte for a moment, and without it a small grid's rows wouldn't be rolled up.
const min_passing_room = 1 << 20
