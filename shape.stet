// The simplified form of a layout, which transfers run on.
//
// A shape has no element types, so neighboring fields of different types can be one run. Its first
// byte is always at offset 0, so equal selections at different places have equal shapes. Each node
// knows its size, so any byte can be found by going straight down the tree.
import ./addresses { all_within, are_starts, laid_out, shifted, spread, steps }
import ./gaps { Gaps }
import ./runs { Runs }
import ./weave { Weave, woven_extent, woven_rounds }

// The selected bytes all lie in low..high, and are copied as `run_count` contiguous pieces.
pub type Shape {
  pub readonly size: Size,
  pub readonly low: Int,
  pub readonly high: Int,
  pub readonly run_count: Size,
  pub readonly form: Form,
  // Whether simplifying it, or a part of it, has been put off. See draft.stet.
  pub readonly is_draft: Bool = false,
}
  claim @size >= 1 and @addresses().size == @size and all_within(@addresses(), @low, @high)
  claim match @form {
    :repeat(count, _, _) => count >= 2
    :list(offsets, _) => offsets.size >= 2 and offsets[0] == 0
    :group(group) => group.is_indexed()
    else => true
  }

// As in a Layout, except that everything but a run has at least two items, and none is empty. So a
// shape is at least twice as large as what it repeats, which keeps the tree shallow.
pub type Form =
  | run
  | repeat(Size, Int, Shape)
  | list(List<Int>, Shape)
  | group(Group)
  // A list and two kinds of group that are kept small. Only a draft has these forms.
  | rising(Gaps, Shape)
  | runs(Runs)
  | weave(Weave)

// Part i is `shapes[i]` at `offsets[i]`, and has bytes `starts[i]..starts[i + 1]` of the transfer.
// `nested` lists the parts that aren't runs, so that a transfer needn't look at the others' shapes.
pub data Group { offsets: List<Int>, starts: List<Size>, shapes: List<Shape>, nested: List<Size> }
  where offsets.size == shapes.size and offsets.size >= 2 and offsets[0] == 0

pub spec fn Group.pieces(self) -> [List<Int>] { @shapes.map(part => part.addresses()) }

pub spec fn Group.addresses(self) -> [Int] { laid_out(@offsets, @pieces()) }

// Finds part i in the whole.
pub proof fn Group.part(self, i: Int) {
  require @is_indexed(), 0 <= i < @shapes.size
  claim @starts[i + 1] == @starts[i] + @shapes[i].size and @starts[i + 1] <= @addresses().size
  claim @addresses().size == @starts[@shapes.size]
  claim @addresses()[@starts[i]..@starts[i + 1]] == shifted(@shapes[i].addresses(), @offsets[i])

  addresses.laid_out_parts(@offsets, @pieces(), @starts)
}

// Whether `starts` and `nested` are as that comment says.
pub spec fn Group.is_indexed(self) -> Bool {
  are_starts(@starts, @pieces()) and lists_nested(@nested, @shapes)
}

pub spec fn lists_nested(nested: [Size], shapes: [Shape]) -> Bool {
  (every j, part in nested {
    part < shapes.size and every i in 0..j { nested[i] < part }
  }) and every i, shape in shapes { shape.form is :run or nested.has(i) }
}

// The offset of each byte that the shape selects, in order.
pub spec fn Shape.addresses(self) -> [Int] {
  match @form {
    :run => steps(@size, 1)
    :repeat(count, stride, inner) => spread(steps(count, stride), inner.addresses())
    :list(offsets, inner) => spread(offsets, inner.addresses())
    :group(group) => laid_out(group.offsets, group.shapes.map(part => part.addresses()))
    :rising(gaps, inner) => spread(gaps.offsets(), inner.addresses())
    :runs(runs) => runs.addresses()
    :weave(weave) => weave.addresses()
  }
}

// A shape, and where its first byte is.
pub data Placed { offset: Int, shape: Shape }

pub spec fn Placed.addresses(self) -> [Int] { shifted(@shape.addresses(), @offset) }

pub fn Shape.run(size: Size) -> Shape {
  proved require size >= 1

  Shape { size, low: 0, high: size, run_count: 1, form: :run }
}

pub fn Shape.repeat(count: Size, stride: Int, take inner: Shape) -> Shape {
  require count >= 2

  last = (count - 1) * stride
  proof addresses.spread_extent(
    steps(count, stride),
    inner.addresses(),
    min(last, 0),
    max(last, 0),
    inner.low,
    inner.high,
  )
  Shape {
    size: count * inner.size,
    low: inner.low + min(last, 0),
    high: inner.high + max(last, 0),
    run_count: count * inner.run_count,
    form: :repeat(count, stride, inner),
  }
}

pub fn Shape.list(take offsets: List<Int>, take inner: Shape) -> Shape {
  require offsets.size >= 2, offsets[0] == 0

  var lowest = 0, highest = 0
  for offset in offsets {
    (lowest, highest) = (min(lowest, offset), max(highest, offset))
  }

  proof addresses.spread_extent(offsets, inner.addresses(), lowest, highest, inner.low, inner.high)
  Shape {
    size: offsets.size * inner.size,
    low: inner.low + lowest,
    high: inner.high + highest,
    run_count: offsets.size * inner.run_count,
    form: :list(offsets, inner),
  }
}

pub fn Shape.group(take offsets: List<Int>, take shapes: List<Shape>) -> Shape {
  require offsets.size >= 2, offsets[0] == 0, shapes.size == offsets.size

  var starts: List<Size> = [0], nested = List<Size>()
  var size = 0, low = 0, high = 0, run_count = 0
  spec pieces = shapes.map(part => part.addresses())
  for i, shape in shapes {
    invariant are_starts(starts, pieces[..i]) and size == starts[i] and size >= i
    invariant lists_nested(nested, shapes[..i])
    invariant every j in 0..i {
      low <= offsets[j] + shapes[j].low and offsets[j] + shapes[j].high <= high
    }

    size += shape.size
    starts.push(size)
    low = min(low, offsets[i] + shape.low)
    high = max(high, offsets[i] + shape.high)
    run_count += shape.run_count
    if shape.form is not :run { nested.push(i) }
  }

  proof addresses.laid_out_parts(offsets, pieces, starts)
  proof addresses.laid_out_extent(offsets, pieces, low, high)
  Shape { size, low, high, run_count, form: :group(Group { offsets, starts, shapes, nested }) }
}

pub fn Shape.rising(take gaps: Gaps, take inner: Shape) -> Shape {
  spec last = gaps.offsets()[gaps.count - 1]
  prove every i in 0..gaps.count { 0 <= gaps.offsets()[i] <= last }
  proof addresses.spread_extent(gaps.offsets(), inner.addresses(), 0, last, inner.low, inner.high)
  Shape {
    size: gaps.count * inner.size,
    low: inner.low,
    high: inner.high + gaps.offset(gaps.count - 1),
    run_count: gaps.count * inner.run_count,
    form: :rising(gaps, inner),
    is_draft: true,
  }
}

pub fn Shape.runs(take runs: Runs) -> Shape {
  (low, high) = runs.bounds()
  proof runs.as_group(runs.count())
  Shape {
    size: runs.starts[runs.count()],
    low,
    high,
    run_count: runs.count(),
    form: :runs(runs),
    is_draft: true,
  }
}

pub fn Shape.weave(take weave: Weave) -> Shape {
  var low = 0, high = 0
  for strand in weave.strands {
    (first, end) = weave.bounds(strand)
    (low, high) = (min(low, first), max(high, end))
  }

  proof woven_rounds(weave.strands, weave.rounds)
  proof woven_extent(weave.strands, weave.rounds, low, high)
  Shape {
    size: weave.rounds * weave.round_size(),
    low,
    high,
    run_count: weave.rounds * weave.strands.size,
    form: :weave(weave),
    is_draft: true,
  }
}

pub fn Shape.as_draft(take self) -> Shape { Shape { ..self, is_draft: true } }

// There are two measures of what a shape costs. `weight` is for deciding whether to look for
// stretches, and `bytes_kept` is for deciding whether to keep the ones that were found.

// How many nodes and offsets the shape is made of. An offset counts as much as a node, however it's
// stored, because splitting a list at its stretches can turn each into one. So this is what a shape
// may grow to. How a plan prints depends on it, and mustn't depend on the sizes below.
pub fn Shape.weight(self) -> Int {
  match @form {
    :run => 1
    :repeat(_, _, inner) => 1 + inner.weight()
    :list(offsets, inner) => offsets.size + inner.weight()
    :group(group) => group.shapes.sum(part => 1 + part.weight())
    :rising(gaps, inner) => gaps.count + inner.weight()
    :runs(runs) => runs.count()
    :weave(weave) => weave.strands.size
  }
}

// About how many bytes a node takes, with its entries in a group.
pub const node_bytes = 160

// A list keeps each offset as an Int, and a rising list keeps each gap as a u16. A long group keeps
// each run's offset and start in 32 bits.
pub const offset_bytes = 8
pub const gap_bytes = 2
const run_bytes = 8

// About how many bytes of memory the shape keeps, in the form that it has now.
pub fn Shape.bytes_kept(self) -> Int {
  node_bytes + match @form {
    :run => 0
    :repeat(_, _, inner) => inner.bytes_kept()
    :list(offsets, inner) => offset_bytes * offsets.size + inner.bytes_kept()
    :group(group) => group.shapes.sum(part => part.bytes_kept())
    :rising(gaps, inner) => gap_bytes * gaps.count + inner.bytes_kept()
    :runs(runs) => run_bytes * runs.count()
    :weave(_) => 0
  }
}

// Lets another module move the parts out of a shape without copying them.
pub fn Shape.into_form(take self) -> Form { take @form }

pub Shape is Shown {
  fn text(self) -> Text {
    match @form {
      :run => "run({@size})"
      :repeat(count, stride, inner) => "repeat({count}, {stride}, {inner})"
      :list(offsets, inner) => "list({offsets}, {inner})"
      :group(group) => {
        parts = List.filled_by(group.shapes.size, i => "{group.offsets[i]}: {group.shapes[i]}")
        "group({parts.join(", ")})"
      }
      :rising(gaps, inner) => "rising({gaps.count}, {inner})"
      :runs(runs) => "runs({runs.count()})"
      :weave(weave) => "weave({weave.rounds}, {weave.strands.size})"
    }
  }
}
