// Finds out whether a shape selects any byte twice.
//
// The answer is exact. Pieces whose bounds are apart are checked by their structure alone, and only
// pieces that interleave have their runs visited. Even then, repeats of one stride aren't expanded.
import ./addresses { all_within, steps }
import ./distinct { Level, Range, are_distinct, has_twice, keeps_overlaps, nested }
import ./marks { Marks }
import ./shape { Shape }
import ./visited {
  is_in_rows, overlap_by_marking, overlap_by_sorting, overlap_in_plane, shared_byte,
}
import ./weave { Weave, woven_distinct }

// The byte at this address would be written twice.
pub data Overlap { address: Int }

Overlap is Shown {
  fn text(self) -> Text { "the layout would write byte {@address} twice" }
}

// `origin` is the address of the shape's first byte. This needs about one bit for each byte that
// the shape spans, at most, so check first that it fits in some real memory.
pub fn check_disjoint(shape: Shape, origin: Int) fails Overlap {
  claim if succeeds { are_distinct(shape.addresses()) }
  claim if fails Overlap { address } { has_twice(shape.addresses(), address - origin) }

  match shape.form {
    :run => {}
    :repeat(_, _, _) => {
      core = core_if_apart(shape) else return check_runs(shape, origin)

      // allow(may-not-terminate): the core is inside the shape, and shapes are shallow.
      check_disjoint(core, origin)
    }
    :list(offsets, inner) => {
      is_apart = are_parts_apart(shape, offsets.size, i => {
        Range { low: offsets[i] + inner.low, high: offsets[i] + inner.high }
      })

      if not is_apart { return check_runs(shape, origin) }
      proof distinct.keeps_first_copy(offsets, inner.addresses())
      check_disjoint(inner, origin)
      proof distinct.spread_distinct(offsets, inner.addresses(), inner.low, inner.high)
    }
    :group(group) => {
      is_apart = are_parts_apart(shape, group.shapes.size, i => {
        Range {
          low: group.offsets[i] + group.shapes[i].low,
          high: group.offsets[i] + group.shapes[i].high,
        }
      })

      if not is_apart { return check_runs(shape, origin) }
      spec lows = range_list(0, group.shapes.size).map(i => group.offsets[i] + group.shapes[i].low)
      spec highs =
        range_list(0, group.shapes.size).map(i => group.offsets[i] + group.shapes[i].high)
      for i, part in group.shapes {
        proof distinct.keeps_part(group.offsets, group.pieces(), i)
        check_disjoint(part, origin + group.offsets[i])
      }

      proof distinct.laid_out_distinct(group.offsets, group.pieces(), lows, highs)
    }
    :rising(gaps, inner) => {
      if gaps.smallest < inner.high - inner.low { return check_runs(shape, origin) }
      check_disjoint(inner, origin)

      // Any two copies are at least the smallest gap apart.
      prove every j in 0..gaps.count {
        every i in 0..j { gaps.offsets()[i] + gaps.smallest <= gaps.offsets()[j] }
      }

      // So no two of them share a byte.
      proof distinct.spread_distinct(gaps.offsets(), inner.addresses(), inner.low, inner.high)
    }
    :runs(runs) => if not runs.is_rising() { check_runs(shape, origin) }
    :weave(weave) => if not are_strands_apart(weave) { check_runs(shape, origin) }
  }
}

// Whether the bounds of the shape's parts are apart. It finds out by whichever way takes less
// memory.
fn are_parts_apart(shape: Shape, count: Size, bounds: fn(Int) -> Range) -> Bool {
  proved require every i in 0..count { bounds(i).low < bounds(i).high }
  claim if result {
    every j in 0..count {
      every i in 0..j { bounds(i).is_apart(bounds(j)) }
    }
  }

  if is_sparse(shape, count) { return shared_byte(List.filled_by(count, bounds)) is none }
  var marks = Marks(shape.low)
  for j in 0..count {
    invariant every i in 0..j {
      every address in bounds(i).low..bounds(i).high { marks.has(address) }
    }

    Range { low, high } = bounds(j)
    spec before = marks
    if marks.add(low, high) is not none { return false }
    prove every i in 0..j {
      bounds(i).is_apart(bounds(j)) or before.has(max(low, bounds(i).low))
    }
  }

  true
}

fn are_strands_apart(weave: Weave) -> Bool {
  claim if result { are_distinct(weave.addresses()) }

  ranges = weave.strands.map(strand => {
    (low, high) = weave.bounds(strand)
    Range { low, high }
  })

  spec bounds = ranges
  is_crowded = weave.strands.any(strand => strand.stride.abs() < strand.size)
  if is_crowded or shared_byte(ranges) is not none { return false }
  proof woven_distinct(weave.strands, weave.rounds, bounds)
  true
}

// Returns what's inside a nest of repeats, if the strides alone show that its copies are apart.
// Their order doesn't change which bytes are selected, so this also settles a transposed grid.
fn core_if_apart(shape: Shape) -> read Shape? {
  claim if result is some(inside) {
    keeps_overlaps(shape.addresses(), inside.addresses(), 0)
      and if are_distinct(inside.addresses()) { are_distinct(shape.addresses()) }
  }

  var levels = List<Level>(), core: read Shape = shape
  while core.form is :repeat(count, stride, inner) {
    invariant shape.addresses() == nested(levels, core.addresses())
    invariant keeps_overlaps(shape.addresses(), core.addresses(), 0)

    proof distinct.nested_join([Level { count, stride }], levels, inner.addresses())
    proof distinct.keeps_first_copy(steps(count, stride), inner.addresses())
    levels.insert(0, Level { count, stride })
    core = inner
  }

  spec (given, piece) = (levels, core.addresses())
  levels.sort_by_int(level => level.stride.abs())
  var span = core.high - core.low
  spec var low: Int = core.low
  for i, Level { count, stride } in levels {
    // The levels so far fit in the span, so a stride that's at least that long keeps copies apart.
    invariant all_within(nested(levels[..i], piece), low, low + span)
    invariant if are_distinct(piece) { are_distinct(nested(levels[..i], piece)) }

    if stride.abs() < span { return none }
    proof distinct.repeat_apart(count, stride, nested(levels[..i], piece), low, low + span)
    span += (count - 1) * stride.abs()
    spec low += min((count - 1) * stride, 0)
  }

  proof if are_distinct(piece) { distinct.reordered_distinct(levels, given, piece) }
  core
}

// A Range takes this many bits, with its copy in the sort.
const bits_per_range = 256

// Whether this many ranges take less memory than a bit for each byte that the shape spans.
fn is_sparse(shape: Shape, ranges: Int) -> Bool {
  ranges < (shape.high - shape.low) / bits_per_range
}

// A run in a plane takes about as much time and memory as this many do elsewhere.
const cost_in_plane = 16

// Looks at every run by whichever way takes less memory, unless a plane has far fewer to look at.
fn check_runs(shape: Shape, origin: Int) fails Overlap {
  claim if succeeds { are_distinct(shape.addresses()) }
  claim if fails Overlap { address } { has_twice(shape.addresses(), address - origin) }

  width = max(longest_repeat(shape).stride.abs(), 1)
  cost = cost_in_plane * runs_in_plane(shape, width)
  found = if cost < shape.run_count and is_sparse(shape, cost) {
    overlap_in_plane(shape, width)
  } else if is_sparse(shape, shape.run_count) {
    overlap_by_sorting(shape)
  } else {
    overlap_by_marking(shape)
  }

  if found is some(offset) { fail Overlap { address: origin + offset } }
}

// The repeat that has the most copies. Its count is 0 if the shape has none.
fn longest_repeat(shape: Shape) -> Level {
  var longest = Level { count: 0, stride: 0 }
  match shape.form {
    :repeat(count, stride, inner) => {
      longest = longest_repeat(inner)
      if count > longest.count { longest = Level { count, stride } }
    }
    :list(_, inner) | :rising(_, inner) => longest = longest_repeat(inner)
    :group(group) => for i in group.nested {
      found = longest_repeat(group.shapes[i])
      if found.count > longest.count { longest = found }
    }
    :run | :runs(_) | :weave(_) => {}
  }

  longest
}

// How many runs `overlap_in_plane` visits.
fn runs_in_plane(shape: Shape, width: Int) -> Size {
  match shape.form {
    :repeat(count, stride, inner) => runs_in_plane(inner, width)
      * if is_in_rows(stride, width) { 1 } else { count }
    :list(offsets, inner) => offsets.size * runs_in_plane(inner, width)
    :rising(gaps, inner) => gaps.count * runs_in_plane(inner, width)
    :group(group) => group.shapes.sum(part => runs_in_plane(part, width))
    :run | :runs(_) | :weave(_) => shape.run_count
  }
}
