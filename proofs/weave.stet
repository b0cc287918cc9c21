// Lemmas about the rounds of a weave.
part of weave

// `moved` is the strands, measured from `origin`.
proof fn rounds_of(
  members: [(Int, Layout)],
  strands: [Strand],
  moved: [Strand],
  origin: Int,
  count: Int,
) {
  require count >= 0, count * strands.size <= members.size
  require every n in 0..count { has_round(members, strands, n) }
  require moved.size == strands.size,
    every i, strand in strands {
      moved[i].offset == strand.offset - origin
        and moved[i].stride == strand.stride
        and moved[i].size == strand.size
    }

  claim group_addresses(members[..count * strands.size]) == shifted(woven(moved, count), origin)
  decreases count

  if count > 0 {
    spec (start, end) = ((count - 1) * strands.size, count * strands.size)
    spec offsets = members[..end].map(member => member.0)
    spec parts = members[..end].map(member => member.1.addresses())
    rounds_of(members, strands, moved, origin, count - 1)
    prove has_round(members, strands, count - 1)
    addresses.laid_out_split(offsets, parts, start)
    prove offsets[start..] == shifted(round_places(moved, count - 1), origin)
    prove parts[start..] == round_pieces(moved)
    addresses.laid_out_shift(round_places(moved, count - 1), round_pieces(moved), origin)
  }
}

// Each round has the same types as the first.
proof fn round_types(members: [(Int, Layout)], strands: [Strand], count: Int) {
  require count >= 1, count * strands.size <= members.size
  require every n in 0..count { has_round(members, strands, n) }
  claim group_types(members[..count * strands.size])
    == copies(count, group_types(members[..strands.size]))
  decreases count

  if count > 1 {
    spec start = (count - 1) * strands.size
    round_types(members, strands, count - 1)
    prove has_round(members, strands, 0) and has_round(members, strands, count - 1)
    prove every i in 0..strands.size + 1 {
      group_types(members[..start + i]) == group_types(members[..start]) + group_types(members[..i])
    }
  }
}

// Finds each round in the whole.
pub proof fn woven_rounds(strands: [Strand], count: Int) {
  require count >= 0

  spec size = strand_starts(strands)[strands.size]
  claim woven(strands, count).size == count * size
  claim every n in 0..count {
    woven(strands, count)[n * size..n * size + size]
      == laid_out(round_places(strands, n), round_pieces(strands))
  }

  decreases count

  if count > 0 {
    woven_rounds(strands, count - 1)
    addresses.laid_out_parts(
      round_places(strands, count - 1),
      round_pieces(strands),
      strand_starts(strands),
    )
  }
}

// Finds strand i's run of round n in the whole.
pub proof fn Weave.part(self, n: Int, i: Int) {
  require 0 <= n < @rounds, 0 <= i < @strands.size

  spec starts = strand_starts(@strands)
  spec (start, low) =
    (n * starts[@strands.size] + starts[i], @strands[i].offset + n * @strands[i].stride)
  claim 0 <= starts[i] < starts[i + 1] <= starts[@strands.size]
  claim 0 <= start <= @addresses().size - @strands[i].size
  claim @addresses()[start..start + @strands[i].size] == stretch(low, low + @strands[i].size)

  woven_rounds(@strands, @rounds)
  addresses.laid_out_parts(round_places(@strands, n), round_pieces(@strands), starts)
}

pub proof fn woven_extent(strands: [Strand], count: Int, low: Int, high: Int) {
  require every strand in strands { strand.is_within(count, low, high) }
  claim all_within(woven(strands, count), low, high)
  decreases count

  if count > 0 {
    woven_extent(strands, count - 1, low, high)
    addresses.laid_out_extent(round_places(strands, count - 1), round_pieces(strands), low, high)
  }
}

proof fn woven_misses(strands: [Strand], count: Int, address: Int) {
  require every n in 0..count {
    every strand in strands { not strand.has(n, address) }
  }

  claim not woven(strands, count).has(address)
  decreases count

  if count > 0 {
    spec lows = round_places(strands, count - 1)
    spec highs = strands.map(strand => strand.offset + (count - 1) * strand.stride + strand.size)
    woven_misses(strands, count - 1, address)
    distinct.laid_out_misses(lows, round_pieces(strands), lows, highs, address)
  }
}

// Strands whose bounds are apart, and whose strides are no less than their sizes.
pub proof fn woven_distinct(strands: [Strand], count: Int, bounds: [Range]) {
  require bounds.size == strands.size, are_apart(bounds)
  require every i, strand in strands {
    strand.is_within(count, bounds[i].low, bounds[i].high) and strand.stride.abs() >= strand.size
  }

  claim are_distinct(woven(strands, count))
  decreases count

  if count > 0 {
    spec (last, lows) = (count - 1, round_places(strands, count - 1))
    spec highs = strands.map(strand => strand.offset + last * strand.stride + strand.size)
    spec round = laid_out(lows, round_pieces(strands))
    woven_distinct(strands, last, bounds)
    prove every i in 0..strands.size { bounds[i].low <= lows[i] and highs[i] <= bounds[i].high }
    distinct.laid_out_distinct(lows, round_pieces(strands), lows, highs)
    prove every address in round { not woven(strands, last).has(address) } by {
      if strands.find_where(strand => strand.has(last, address)) is some(i) {
        prove every n in 0..last { not strands[i].has(n, address) }
        woven_misses(strands, last, address)
      } else {
        distinct.laid_out_misses(lows, round_pieces(strands), lows, highs, address)
      }
    }
  }
}
