// Finds out whether a shape selects any byte twice.
//
// The answer is exact. Pieces whose bounds are apart are checked by their structure alone, and only
// pieces that interleave have their runs visited. Even then, repeats of one stride aren't expanded.
import ./addresses { all_within, steps }
import ./distinct { Level, Range, are_distinct, has_twice, keeps_overlaps, nested }
import ./plane { Plane }
import ./seen { Seen, are_parts_apart, in_two_of }
import ./shape { Shape }
import ./visited { overlap_in }
import ./weave { Weave, woven_distinct }

// The byte at this address would be written twice.
pub data Overlap { address: Int }

Overlap is Shown {
  fn text(self) -> Text { "the layout would write byte {@address} twice" }
}

// `origin` is the address of the shape's first byte. This needs about one bit for each byte that
// the shape spans, at most, so check first that it fits in some real memory.
pub fn check_disjoint(shape: Shape, origin: Int) fails Overlap {
  claim if succeeds { are_distinct(shape.addresses()) }
  claim if fails Overlap { address } { has_twice(shape.addresses(), address - origin) }

  match shape.form {
    :run => {}
    :repeat(_, _, _) => {
      core = core_if_apart(shape) else return check_runs(shape, origin)

      // allow(may-not-terminate): the core is inside the shape, and shapes are shallow.
      check_disjoint(core, origin)
    }
    :list(offsets, inner) => {
      is_apart = are_parts_apart(shape, offsets.size, i => {
        Range { low: offsets[i] + inner.low, high: offsets[i] + inner.high }
      })

      if not is_apart { return check_runs(shape, origin) }
      proof distinct.keeps_first_copy(offsets, inner.addresses())
      check_disjoint(inner, origin)
      proof distinct.spread_distinct(offsets, inner.addresses(), inner.low, inner.high)
    }
    :group(group) => {
      is_apart = are_parts_apart(shape, group.shapes.size, i => {
        Range {
          low: group.offsets[i] + group.shapes[i].low,
          high: group.offsets[i] + group.shapes[i].high,
        }
      })

      if not is_apart { return check_runs(shape, origin) }
      spec lows = range_list(0, group.shapes.size).map(i => group.offsets[i] + group.shapes[i].low)
      spec highs =
        range_list(0, group.shapes.size).map(i => group.offsets[i] + group.shapes[i].high)
      for i, part in group.shapes {
        proof distinct.keeps_part(group.offsets, group.pieces(), i)
        check_disjoint(part, origin + group.offsets[i])
      }

      proof distinct.laid_out_distinct(group.offsets, group.pieces(), lows, highs)
    }
    :rising(gaps, inner) => {
      if gaps.smallest < inner.high - inner.low { return check_runs(shape, origin) }
      check_disjoint(inner, origin)

      // Any two copies are at least the smallest gap apart.
      prove every j in 0..gaps.count {
        every i in 0..j { gaps.offsets()[i] + gaps.smallest <= gaps.offsets()[j] }
      }

      // So no two of them share a byte.
      proof distinct.spread_distinct(gaps.offsets(), inner.addresses(), inner.low, inner.high)
    }
    :runs(runs) => if not runs.is_rising() { check_runs(shape, origin) }
    :weave(weave) => if not are_strands_apart(weave) { check_runs(shape, origin) }
  }
}

fn are_strands_apart(weave: Weave) -> Bool {
  claim if result { are_distinct(weave.addresses()) }

  ranges = weave.strands.map(strand => {
    (low, high) = weave.bounds(strand)
    Range { low, high }
  })

  spec bounds = ranges
  is_crowded = weave.strands.any(strand => strand.stride.abs() < strand.size)
  if is_crowded or in_two_of(ranges) is not none { return false }
  proof woven_distinct(weave.strands, weave.rounds, bounds)
  true
}

// Returns what's inside a nest of repeats, if the strides alone show that its copies are apart.
// Their order doesn't change which bytes are selected, so this also settles a transposed grid.
fn core_if_apart(shape: Shape) -> read Shape? {
  claim if result is some(inside) {
    keeps_overlaps(shape.addresses(), inside.addresses(), 0)
      and if are_distinct(inside.addresses()) { are_distinct(shape.addresses()) }
  }

  var levels = List<Level>(), core: read Shape = shape
  while core.form is :repeat(count, stride, inner) {
    invariant shape.addresses() == nested(levels, core.addresses())
    invariant keeps_overlaps(shape.addresses(), core.addresses(), 0)

    proof distinct.nested_join([Level { count, stride }], levels, inner.addresses())
    proof distinct.keeps_first_copy(steps(count, stride), inner.addresses())
    levels.insert(0, Level { count, stride })
    core = inner
  }

  spec (given, piece) = (levels, core.addresses())
  levels.sort_by_int(level => level.stride.abs())
  var span = core.high - core.low
  spec var low: Int = core.low
  for i, Level { count, stride } in levels {
    // The levels so far fit in the span, so a stride that's at least that long keeps copies apart.
    invariant all_within(nested(levels[..i], piece), low, low + span)
    invariant if are_distinct(piece) { are_distinct(nested(levels[..i], piece)) }

    if stride.abs() < span { return none }
    proof distinct.repeat_apart(count, stride, nested(levels[..i], piece), low, low + span)
    span += (count - 1) * stride.abs()
    spec low += min((count - 1) * stride, 0)
  }

  proof if are_distinct(piece) { distinct.reordered_distinct(levels, given, piece) }
  core
}

// Visits every run, apart from those in any repeats that a plane takes whole.
fn check_runs(shape: Shape, origin: Int) fails Overlap {
  claim if succeeds { are_distinct(shape.addresses()) }
  claim if fails Overlap { address } { has_twice(shape.addresses(), address - origin) }

  found = match Plane.if_quicker(shape) {
    some(plane) => overlap_in(plane, shape)
    none => overlap_in(Seen(shape, shape.run_count), shape)
  }

  if found is some(offset) { fail Overlap { address: origin + offset } }
}
