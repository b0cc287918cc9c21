// A long group that takes an item from each of a few arrays in turn, as one does that receives
// records into an array for each field. The arrays' strides differ, so it isn't a repeat.
import ./addresses { all_within, laid_out, shifted, steps, stretch }
import ./distinct { Range, are_apart, are_distinct }
import ./layout { Element, Layout, group_addresses, group_types }
import ./periods { copies }

part proofs/weave

// Round n has `size` bytes of this type at `offset + n * stride`.
pub data Strand { element: Element, size: Size, offset: Int, stride: Int }

// Offsets are from the first strand's, which is at `origin` in the group.
pub type Weave {
  pub readonly origin: Int,
  pub readonly rounds: Size,
  pub readonly strands: List<Strand>,
}
  claim @rounds >= 2 and @strands.size >= 2 and @strands[0].offset == 0
  claim every strand in @strands { strand.size >= 1 }

// Round n, as the offsets and the pieces of a group.
pub spec fn round_places(strands: [Strand], n: Int) -> [Int] {
  strands.map(strand => strand.offset + n * strand.stride)
}

pub spec fn round_pieces(strands: [Strand]) -> [List<Int>] {
  strands.map(strand => steps(strand.size, 1))
}

// The addresses of the first `count` rounds.
pub spec fn woven(strands: [Strand], count: Int) -> [Int] {
  decreases count

  if count <= 0 { return [] }
  woven(strands, count - 1) + laid_out(round_places(strands, count - 1), round_pieces(strands))
}

pub spec fn Weave.addresses(self) -> [Int] { woven(@strands, @rounds) }

// Round n is among the members, in its place.
spec fn has_round(members: [(Int, Layout)], strands: [Strand], n: Int) -> Bool {
  0 <= n * strands.size <= members.size - strands.size
    and every i in 0..strands.size { is_strand(members[n * strands.size + i], strands[i], n) }
}

spec fn is_strand(member: (Int, Layout), strand: Strand, n: Int) -> Bool {
  member.1 is :run(element, count)
    and element == strand.element
    and count * element.size == strand.size
    and member.0 == strand.offset + n * strand.stride
}

// Where each strand starts in a round, and then the round's size.
pub spec fn strand_starts(strands: [Strand]) -> [Int] {
  claim addresses.are_starts(result, round_pieces(strands))

  range_list(0, strands.size + 1).map(i => strands[..i].sum(strand => Int(strand.size)))
}

// The strand's first `count` runs all lie in low..high.
pub spec fn Strand.is_within(self, count: Int, low: Int, high: Int) -> Bool {
  every n in 0..count { low <= @offset + n * @stride <= high - @size }
}

const max_strands = 16

// With no number larger than this, the group can't be too large, and nothing here can overflow.
type Reach = Int where -(1 << 50) <= it <= 1 << 50

// The address is in the strand's run of round n.
spec fn Strand.has(self, n: Int, address: Int) -> Bool {
  0 <= address - (@offset + n * @stride) < @size
}

// Returns none unless the members are two or more rounds of runs, whose strides aren't all the
// same.
pub fn Weave.of(members: [(Int, Layout)]) -> Weave? {
  claim if result is some(weave) {
    shifted(weave.addresses(), weave.origin) == group_addresses(members)
  }

  claim if result is some(weave) {
    weave.strands.size <= members.size
      and group_types(members) == copies(weave.rounds, group_types(members[..weave.strands.size]))
  }

  for width in 2..=min(max_strands, members.size / 2) {
    if members.size % width != 0 { continue }
    strands = first_round(members, width) else continue

    // Trying the last round first saves a pass over a group that only begins as a weave.
    rounds = members.size / width
    if not is_round(members[members.size - width..], strands, rounds - 1) { continue }
    if strands.all(strand => strand.stride == strands[0].stride) { return none }
    if has_every_round(members, strands, rounds) {
      origin = strands[0].offset
      moved = strands.map(strand => Strand { ..strand, offset: strand.offset - origin })
      proof rounds_of(members, strands, moved, origin, rounds)
      proof round_types(members, strands, rounds)
      return Weave { origin, rounds, strands: moved }
    }
  }

  none
}

// Guesses the strands from the first two rounds.
fn first_round(members: [(Int, Layout)], width: Size) -> List<Strand>? {
  claim if result is some(found) {
    found.size == width and every strand in found { strand.size >= 1 }
  }

  var strands = List<Strand>()
  rounds = members.size / width
  for i, (offset, member) in members[..width] {
    :run(element, count) = member else return none
    first = try Reach.of(offset)
    stride = (try Reach.of(members[width + i].0)) - first
    size = count * element.size
    if size == 0 or i128(rounds) * max(size, stride.abs()) > 1 << 50 { return none }
    strands.push(Strand { element, size, offset: first, stride })
  }

  strands
}

const members_ahead = 32

// Memory is quicker to read at a few places at once than from end to end.
const streams = 8

fn has_every_round(members: [(Int, Layout)], strands: [Strand], rounds: Size) -> Bool {
  claim if result {
    every n in 0..rounds { has_round(members, strands, n) }
  }

  section = rounds.ceil_div(streams)
  for first in 0..section {
    invariant every m in 0..rounds {
      if m % section < first { has_round(members, strands, m) }
    }

    for n in first..rounds by section {
      invariant n % section == first
      invariant every m in 0..min(n, rounds) {
        if m % section == first { has_round(members, strands, m) }
      }

      if not is_round(members[n * strands.size..], strands, n) { return false }
    }
  }

  true
}

// Whether the members begin with round n.
inline fn is_round(members: [(Int, Layout)], strands: [Strand], n: Int) -> Bool {
  claim if result {
    strands.size <= members.size and every i, strand in strands { is_strand(members[i], strand, n) }
  }

  for i, strand in strands {
    members.prefetch(i + members_ahead)
    (offset, member) = members[i]
    :run(element, count) = member else return false
    if element != strand.element or count * element.size != strand.size { return false }
    if offset != strand.offset + n * strand.stride { return false }
  }

  true
}

pub fn Weave.round_size(self) -> Size {
  claim result == strand_starts(@strands)[@strands.size] and result >= 2

  @strands.sum(strand => Int(strand.size))
}

// The strand's bytes all lie in low..high.
pub fn Weave.bounds(self, strand: Strand) -> (Int, Int) {
  claim strand.is_within(@rounds, result.0, result.1)

  last = (@rounds - 1) * strand.stride
  (strand.offset + min(last, 0), strand.offset + max(last, 0) + strand.size)
}
