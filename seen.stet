// The runs that a check for an overlap has seen, kept by whichever way takes less memory.
import ./addresses { stretch }
import ./distinct { Range, are_apart, are_distinct, covered }
import ./marks { Marks }
import ./shape { Shape }
import ./visited { Offer, Store }

// Ranges are sorted at the end. Marks stop at the first address that they have already.
pub type Seen = ranges(List<Range>) | marks(Marks)

// A Range takes this many bits, with its copy in the sort.
const bits_per_range = 256

// Whether this many ranges take less memory than a bit for each byte that the shape spans.
pub fn is_sparse(shape: Shape, ranges: Int) -> Bool {
  ranges < (shape.high - shape.low) / bits_per_range
}

// Makes an empty store for `count` ranges within the shape's bounds. This is the one place that
// chooses between sorting and marking.
pub inline fn Seen.new(shape: Shape, count: Size) -> Seen {
  claim result.holds([])

  if is_sparse(shape, count) { :ranges([]) } else { :marks(Marks(shape.low)) }
}

// Whether the bounds of the shape's parts are apart. It looks at the store's kind only once, which
// takes a fifth fewer instructions than `add_run` would for each part.
pub fn are_parts_apart(shape: Shape, count: Size, bounds: fn(Int) -> Range) -> Bool {
  proved require every i in 0..count { bounds(i).low < bounds(i).high }
  claim if result {
    every j in 0..count {
      every i in 0..j { bounds(i).is_apart(bounds(j)) }
    }
  }

  match Seen(shape, count) {
    :ranges(_) => in_two_of(List.filled_by(count, bounds)) is none
    :marks(empty) => {
      var marks = empty
      for j in 0..count {
        invariant every i in 0..j {
          every address in bounds(i).low..bounds(i).high { marks.has(address) }
        }

        Range { low, high } = bounds(j)
        spec before = marks
        if marks.add(low, high) is not none { return false }
        prove every i in 0..j {
          bounds(i).is_apart(bounds(j)) or before.has(max(low, bounds(i).low))
        }
      }

      true
    }
  }
}

pub Seen is Store {
  spec fn holds(self, addresses: [Int]) -> Bool {
    match self {
      :ranges(ranges) => covered(ranges) == addresses
        and every range in ranges { range.low < range.high }
      :marks(marks) => are_distinct(addresses)
        and every address: Int { marks.has(address) == addresses.has(address) }
    }
  }

  spec fn row_size(self) -> Int { 0 }

  inline fn add_run(edit self, low: Int, high: Int, before: ProofOnly<List<Int>>) -> Int? {
    match edit self {
      :ranges(ranges) => ranges.push(Range { low, high })
      :marks(marks) => {
        if marks.add(low, high) is some(address) {
          proof distinct.count_stretch(low, high, address)
          return address
        }

        proof distinct.stretch_has(low, high)
      }
    }

    none
  }

  inline fn offer(
    edit self,
    _count: Size,
    _stride: Int,
    _inner: Shape,
    _origin: Int,
    _piece: ProofOnly<List<Int>>,
    _before: ProofOnly<List<Int>>,
  ) -> Offer {
    :declined
  }

  fn shared_byte(take self, _before: ProofOnly<List<Int>>) -> Int? {
    :ranges(ranges) = take self else return none
    spec given = ranges
    found = in_two_of(ranges)
    proof if found is some(address) {
      distinct.count_covered(given, address)
    } else {
      distinct.covered_distinct(given)
    }

    found
  }
}

// Returns an address that's in two of the ranges.
pub fn in_two_of(take ranges: List<Range>) -> Int? {
  proved require every range in ranges { range.low < range.high }
  claim if result is some(address) {
    ranges.count(range => range.low <= address < range.high) >= 2
  } else {
    are_apart(ranges)
  }

  if not ranges.is_sorted_by(range => range.low) { ranges.sort_by_int(range => range.low) }
  for i in 1..ranges.size {
    invariant every k in 0..i {
      every j in 0..k { ranges[j].high <= ranges[k].low }
    }

    if ranges[i].low < ranges[i - 1].high {
      spec address = ranges[i].low
      prove ranges[i - 1..i + 1].count(range => range.low <= address < range.high) == 2
      return ranges[i].low
    }
  }

  proof permutation_all_pairs(ranges, old ranges, (a, b) => a.is_apart(b))
  none
}
