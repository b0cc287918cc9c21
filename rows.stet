// Which repeats a plane takes whole, and when that makes it the quickest way to check a shape.
part of plane

// Copies that are one row apart make a column, and ones that stay in place overlap.
fn Plane.takes_whole(self, stride: Int) -> Bool {
  stride == 0 or stride == @width or stride == -@width
}

// A run in a plane takes about as much time and memory as this many do elsewhere.
const cost_in_plane = 16

// Returns an empty plane that takes the shape's longest repeat whole, if that leaves it far fewer
// runs to visit, and they take less memory than a bit for each byte would.
pub fn Plane.if_quicker(shape: Shape) -> Plane? {
  claim if result is some(plane) { plane.has_just([]) }

  plane = try Plane.along_longest(shape)
  cost = cost_in_plane * plane.runs_to_visit(shape)
  if cost < shape.run_count and is_sparse(shape, cost) { plane } else { none }
}

// Returns an empty plane whose rows are one stride of the shape's longest repeat, if it has any.
pub fn Plane.along_longest(shape: Shape) -> Plane? {
  claim if result is some(plane) { plane.has_just([]) }

  longest = try longest_repeat(shape)
  Plane(max(longest.stride.abs(), 1))
}

// The repeat that has the most copies.
fn longest_repeat(shape: Shape) -> Level? {
  match shape.form {
    :repeat(count, stride, inner) => longer(longest_repeat(inner), Level { count, stride })
    :list(_, inner) | :rising(_, inner) => longest_repeat(inner)
    :group(group) => {
      var longest: Level? = none
      for i in group.nested {
        if longest_repeat(group.shapes[i]) is some(found) { longest = longer(longest, found) }
      }

      longest
    }
    :run | :runs(_) | :weave(_) => none
  }
}

// The earlier one wins a tie.
fn longer(earlier: Level?, later: Level) -> Level {
  if earlier is some(first) and first.count >= later.count { first } else { later }
}

fn Plane.runs_to_visit(self, shape: Shape) -> Size {
  match shape.form {
    :repeat(count, stride, inner) => @runs_to_visit(inner)
      * if @takes_whole(stride) { 1 } else { count }
    :list(offsets, inner) => offsets.size * @runs_to_visit(inner)
    :rising(gaps, inner) => gaps.count * @runs_to_visit(inner)
    :group(group) => group.shapes.sum(part => @runs_to_visit(part))
    :run | :runs(_) | :weave(_) => shape.run_count
  }
}

pub Plane is Store {
  spec fn holds(self, addresses: [Int]) -> Bool { @has_just(addresses) }

  spec fn row_size(self) -> Int { @width }

  fn add_run(edit self, low: Int, high: Int, _before: ProofOnly<List<Int>>) -> Int? {
    @add_range(low, high)
    none
  }

  // The first copy goes into a plane of its own, whose rectangles are then drawn out over the rows.
  fn offer(
    edit self,
    count: Size,
    stride: Int,
    inner: Shape,
    origin: Int,
    piece: ProofOnly<List<Int>>,
    _before: ProofOnly<List<Int>>,
  ) -> Offer {
    if not @takes_whole(stride) { return :declined }
    var first = Visited(Plane(@width), piece)

    // allow(may-not-terminate): `inner` is inside the shape that's being added.
    if first.add_shape(inner, origin) is some(address) {
      proof distinct.keeps_first_copy(steps(count, stride), piece)
      return :shared(address)
    }

    found = @add_copies(count, stride, first.store, piece)
    if found is some(address) { :shared(address) } else { :taken }
  }

  fn shared_byte(take self, before: ProofOnly<List<Int>>) -> Int? {
    found = @sweep()
    proof if found is none { distinct.each_once(before) }
    found
  }
}
