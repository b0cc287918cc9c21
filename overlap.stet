// Finds out whether a shape selects any byte twice.
//
// The answer is exact. Pieces whose bounds are apart are checked by their structure alone, and only
// pieces that interleave have their runs visited.
import ./distinct { Range, are_distinct, has_twice }
import ./shape { Shape }
import ./visited { overlap_by_marking, overlap_by_sorting, shared_byte }

// The byte at this address would be written twice.
pub data Overlap { address: Int }

Overlap is Shown {
  fn text(self) -> Text { "the layout would write byte {@address} twice" }
}

// `origin` is the address of the shape's first byte. This needs about one bit for each byte that
// the shape spans, at most, so check first that it fits in some real memory.
pub fn check_disjoint(shape: Shape, origin: Int) fails Overlap {
  match shape.form {
    :run => {}
    :repeat(_, _, _) => {
      core = core_if_apart(shape) else return check_runs(shape, origin)

      // allow(may-not-terminate): the core is inside the shape, and shapes are shallow.
      check_disjoint(core, origin)
    }
    :list(offsets, inner) => {
      ranges = offsets.map(offset => Range { low: offset + inner.low, high: offset + inner.high })
      if shared_byte(ranges) is not none { return check_runs(shape, origin) }
      check_disjoint(inner, origin)
    }
    :group(group) => {
      ranges = List.filled_by(group.shapes.size, i => {
        Range {
          low: group.offsets[i] + group.shapes[i].low,
          high: group.offsets[i] + group.shapes[i].high,
        }
      })

      if shared_byte(ranges) is not none { return check_runs(shape, origin) }
      for i, part in group.shapes { check_disjoint(part, origin + group.offsets[i]) }
    }
    :rising(gaps, inner) => {
      if gaps.smallest < inner.high - inner.low { return check_runs(shape, origin) }
      check_disjoint(inner, origin)
    }
    :runs(runs) => if not runs.is_rising() { check_runs(shape, origin) }
    :weave(weave) => {
      ranges = weave.strands.map(strand => {
        (low, high) = weave.bounds(strand)
        Range { low, high }
      })

      is_crowded = weave.strands.any(strand => strand.stride.abs() < strand.size)
      if is_crowded or shared_byte(ranges) is not none { check_runs(shape, origin) }
    }
  }
}

// Returns what's inside a nest of repeats, if the strides alone show that its copies are apart.
// Their order doesn't change which bytes are selected, so this also settles a transposed grid.
fn core_if_apart(shape: Shape) -> read Shape? {
  var levels = List<(Int, Size)>(), core: read Shape = shape
  while core.form is :repeat(count, stride, inner) {
    levels.push((stride.abs(), count))
    core = inner
  }

  var span = core.high - core.low
  for (stride, count) in levels.sorted() {
    if stride < span { return none }
    span += (count - 1) * stride
  }

  core
}

// A Range takes this many bits, with its copy in the sort.
const bits_per_range = 256

// Looks at every run, by whichever way takes less memory.
fn check_runs(shape: Shape, origin: Int) fails Overlap {
  claim if succeeds { are_distinct(shape.addresses()) }
  claim if fails Overlap { address } { has_twice(shape.addresses(), address - origin) }

  is_sparse = shape.run_count < (shape.high - shape.low) / bits_per_range
  found = if is_sparse { overlap_by_sorting(shape) } else { overlap_by_marking(shape) }
  if found is some(offset) { fail Overlap { address: origin + offset } }
}
