// A long group that takes an item from each of a few arrays in turn, as one does that receives
// records into an array for each field. The arrays' strides differ, so it isn't a repeat.
import ./layout { Element, Layout }

// Round n has `size` bytes of this type at `offset + n * stride`.
pub data Strand { element: Element, size: Size, offset: Int, stride: Int }

// Offsets are from the first strand's, which is at `origin` in the group.
pub type Weave {
  pub readonly origin: Int,
  pub readonly rounds: Size,
  pub readonly strands: List<Strand>,
}

const max_strands = 16

// With no number larger than this, the group can't be too large, and nothing here can overflow.
type Reach = Int where -(1 << 50) <= it <= 1 << 50

// Returns none unless the members are two or more rounds of runs, whose strides aren't all the
// same.
pub fn Weave.of(members: [(Int, Layout)]) -> Weave? {
  for width in 2..=min(max_strands, members.size / 2) {
    if members.size % width != 0 { continue }
    strands = first_round(members, width) else continue

    // Trying the last round first saves a pass over a group that only begins as a weave.
    rounds = members.size / width
    if not is_round(members[members.size - width..], strands, rounds - 1) { continue }
    if strands.all(strand => strand.stride == strands[0].stride) { return none }
    if has_every_round(members, strands, rounds) {
      origin = strands[0].offset
      moved = strands.map(strand => Strand { ..strand, offset: strand.offset - origin })
      return Weave { origin, rounds, strands: moved }
    }
  }

  none
}

// Guesses the strands from the first two rounds.
fn first_round(members: [(Int, Layout)], width: Size) -> List<Strand>? {
  var strands = List<Strand>()
  rounds = members.size / width
  for i, (offset, member) in members[..width] {
    :run(element, count) = member else return none
    first = try Reach.of(offset)
    stride = (try Reach.of(members[width + i].0)) - first
    size = count * element.size
    if size == 0 or i128(rounds) * max(size, stride.abs()) > 1 << 50 { return none }
    strands.push(Strand { element, size, offset: first, stride })
  }

  strands
}

const members_ahead = 32

// Memory is quicker to read at a few places at once than from end to end.
const streams = 8

fn has_every_round(members: [(Int, Layout)], strands: [Strand], rounds: Size) -> Bool {
  section = rounds.ceil_div(streams)
  for first in 0..section {
    for n in first..rounds by section {
      if not is_round(members[n * strands.size..], strands, n) { return false }
    }
  }

  true
}

// Whether the members begin with round n.
inline fn is_round(members: [(Int, Layout)], strands: [Strand], n: Int) -> Bool {
  for i, strand in strands {
    members.prefetch(i + members_ahead)
    (offset, member) = members[i]
    :run(element, count) = member else return false
    if element != strand.element or count * element.size != strand.size { return false }
    if offset != strand.offset + n * strand.stride { return false }
  }

  true
}

pub fn Weave.round_size(self) -> Size { @strands.sum(strand => Int(strand.size)) }

// The strand's bytes all lie in low..high.
pub fn Weave.bounds(self, strand: Strand) -> (Int, Int) {
  last = (@rounds - 1) * strand.stride
  (strand.offset + min(last, 0), strand.offset + max(last, 0) + strand.size)
}

// Calls `visit(offset, size)` for each run, in order.
pub fn Weave.each_run<E>(self, visit: fn(Int, Size) fails E) fails E {
  for n in 0..@rounds {
    for strand in @strands { visit(strand.offset + n * strand.stride, strand.size) }
  }
}
