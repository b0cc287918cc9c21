import random { Rng }
import ./layout { Element }
import ./model
import ./simplify { simplify }

// Expects that a draft selects the layout's bytes, and finishes as the plain functions would have.
// Returns it as text.
fn drafted(description: Layout, long: Size) -> Text {
  var types = Signature.empty()
  found = draft(description, edit types, long)
  expect types.to_bytes() == signature.of(description).to_bytes()
  expect found.map(placed => extent(placed)) == layout.measure(description)
  Placed { offset, shape } = found else return "nothing"
  expect Placed { offset, shape: finished(shape) } == simplify(description)

  all = runs_of(shape, offset)
  selected = all.flat_map(((low, size)) => List.filled_by(size, i => low + i))
  expect selected == model.addresses(description) and all.size == shape.run_count
  "{shape}"
}

// Lists the address and the size of each run, in order.
fn runs_of(shape: Shape, origin: Int) -> List<(Int, Int)> {
  match shape.form {
    :run => [(origin, Int(shape.size))]
    :repeat(count, stride, inner) =>
      List.filled_by(count, i => runs_of(inner, origin + i * stride)).flatten()
    :list(offsets, inner) => offsets.flat_map(offset => runs_of(inner, origin + offset))
    :rising(gaps, inner) => gaps.list().flat_map(offset => runs_of(inner, origin + offset))
    :group(group) => List
      .filled_by(group.shapes.size, i => runs_of(group.shapes[i], origin + group.offsets[i]))
      .flatten()
    :runs(runs) => List.filled_by(runs.count(), i => (origin + runs.offsets[i], runs.size_of(i)))
    :weave(weave) => List
      .filled_by(weave.rounds, n => {
        weave.strands.map(strand => (origin + strand.offset + n * strand.stride, Int(strand.size)))
      })
      .flatten()
  }
}

const double: Layout = :run(:f64, 1)

test "a draft keeps every byte, and finishes as the plain simplifier's shape" (seed: u64) {
  var rng = random.new(seed)
  for _ in 0..20 {
    expect drafted(model.random_layout(edit rng), rng.between(2, 12)) != ""
  }
}

test "a random share of the cells stays in one piece" {
  var rng = random.new(1)
  var cells = model.random_share(edit rng, 2000, each(0.5, 0.7, 0.9), 8)
  expect drafted(:list(cells, double), long_list) == "rising({cells.size}, run(8))"
  rng.shuffle(edit cells)
  expect drafted(:list(cells, double), long_list).starts_with("list(")
}

test "spacing that covers a long list is found at once" {
  var rng = random.new(2)
  expect drafted(:list(List.filled_by(500, i => 16 * i), double), long_list)
    == "repeat(500, 16, run(8))"
  records = model.random_share(edit rng, 1000, 0.5, 64)
  expect drafted(:list(records.flat_map(record => [record, record + 24]), double), long_list)
    == "rising({records.size}, repeat(2, 24, run(8)))"
}

test "a long list that's mostly regular is simplified at once" {
  cells = each(2, 15, 17, 31, 33, 40, 100)
  rows = 2000 / cells
  offsets = List.filled_by(rows * cells + 1, i => i / cells * 2000 + i % cells * 16)
  expect drafted(:list(offsets, double), long_list)
    == "group(0: repeat({rows}, 2000, repeat({cells}, 16, run(8))), {2000 * rows}: run(8))"
}

test "a long group of runs keeps every byte, however it's nested and ordered" (seed: u64) {
  var rng = random.new(seed)
  kinds: [Element; 3] = [:f64, :i32, :u8]
  var members =
    model.random_runs(edit rng, rng.between(1, 60), rng.between(1, 3), kinds[..rng.between(1, 3)])
  if rng.chance(0.3) { rng.shuffle(edit members) }
  members.insert(rng.below(members.size), (-99, :run(:f32, 0)))
  cut = rng.below(members.size)
  nested: Layout = :group([(5, :group(members[..cut])), (-3, :group(members[cut..]))])
  twice: Layout = :group([(0, nested), (rng.below(2000), nested)])
  for description in [Layout.group(members), nested, twice, :repeat(2, 7, nested)] {
    expect drafted(description, rng.between(2, 12)) != ""
  }
}

test "a long group of uneven runs stays in one piece, unless it has a pattern" {
  var rng = random.new(3)
  expect drafted(:group(model.random_runs(edit rng, 500, 7, [:f64])), long_list)
    .starts_with("runs(")
  touching = List.filled_by(300, i => (i * (i + 1) / 2, Layout.run(:u8, i + 1)))
  expect drafted(:group(touching), long_list) == "run(45150)"
  records = model.random_share(edit rng, 600, 0.5, 64)
  by_field = records.flat_map(record => [(record, double), (record + 20, Layout.run(:i32, 1))])
  expect drafted(:group(by_field), long_list)
    == "rising({records.size}, group(0: run(8), 20: run(4)))"
  rows = List.filled_by(300, i => (16 * i, double)) + [(9000, :run(:u8, 1))]
  expect drafted(:group(rows), long_list) == "group(0: repeat(300, 16, run(8)), 9000: run(1))"
}

test "records that go to an array for each field are a weave" {
  fields: List<(Int, Int, Layout)> = [(0, 24, :run(:f64, 3)), (9000, 4, :run(:i32, 1))]
  var members =
    List.filled_by(600, i => (fields[i % 2].0 + i / 2 * fields[i % 2].1, fields[i % 2].2))
  expect drafted(:group(members), long_list) == "weave(300, 2)"

  // Any one member can spoil it.
  edit member = members[each(0, 3, 301, 599)]
  member = each((member.0 + 1, member.1), (member.0, :run(:f32, 1)), (member.0, :run(:i32, 2)))
  expect drafted(:group(members), long_list) != "weave(300, 2)"
}

test "a weave keeps every byte, and its signature's bytes, wherever it is" (seed: u64) {
  var rng = random.new(seed)
  members = model.random_weave(edit rng, rng.between(2, 20))
  weave: Layout = :group(members)

  // This has the same types, but it's never taken for a weave.
  hidden: Layout = :group(members.map(((offset, run)) => (offset, Layout.list([0], run))))
  pair: Layout = :group([(0, :repeat(2, 3, weave)), (7, :repeat(3, 5, hidden))])
  mixed: Layout = :group([(1, double), (0, :list([4], weave)), (9, :list([0], weave)), (5, double)])
  for description in [weave, :list([0, 9, 2], weave), pair, :repeat(2, 1, pair), mixed] {
    expect drafted(description, 4) != ""
  }
}

test "runs whose numbers don't fit the narrow form take the general way" {
  (offset, count) = each((1 << 31, 1), (-(1 << 31) - 1, 1), (50, 1 << 32), (1 << 55, 1))
  description: Layout = :group([(0, double), (16, :run(:u8, 3)), (offset, :run(:u8, count))])
  var types = Signature.empty()
  expect draft(description, edit types, 2) == simplify(description)
}

test "a draft doesn't hide the regular spacing of the parts beside it" {
  columns = List.filled_by(16, i => (8 * i, Layout.repeat(3, 1000, double)))
  expect drafted(:group(columns + [(5000, :list([0, 16, 56], double))]), 3)
    == "group(0: repeat(16, 8, repeat(3, 1000, run(8))), 5000: list([0, 16, 56], run(8)))"
}

test "a long irregular list stays in one piece after a header of many fields" {
  var rng = random.new(5)
  header = List.filled_by(each(15, 16), i => (8 * i, double))
  cells = model.random_share(edit rng, 2000, 0.9, 8)
  expect drafted(:group(header + [(1000, :list(cells, double))]), long_list)
    .contains("rising({cells.size}, run(8))")
}

// Puts a layout in a repeat, in a list, or in a group with up to 40 members of a run or two.
fn surrounded(edit rng: Rng, inner: Layout) -> Layout {
  match rng.below(4) {
    0 => :repeat(rng.between(1, 2), rng.below(9000), inner)
    1 => :list(model.random_offsets(edit rng, rng.between(1, 2), 9000), inner)
    else => {
      offsets = model.random_offsets(edit rng, rng.below(41), 8)
      var members = offsets.map(offset => (offset, model.random_layout(edit rng, 2)))
      members.insert(rng.below(members.size + 1), (rng.below(9000), inner))
      :group(members)
    }
  }
}

test "an irregular list that's most of a message stays in one piece, wherever it is" (seed: u64) {
  var rng = random.new(seed)
  cells = model.random_share(edit rng, 800, 0.5, 8)
  var description: Layout = :list(cells, double)
  for _ in 0..3 { description = surrounded(edit rng, description) }
  expect drafted(description, long_list).contains("rising({cells.size}, run(8))")
}

test "groups that are hidden behind single copies don't make a deep draft" {
  var description: Layout = :list([0, 16, 56], double)
  for i in 1..=20 {
    description = :group([(0, :list([0], description)), (100 * i * i, double)])
  }

  expect drafted(description, 3).count("group") == 1
}

test "a long group of runs keeps its small form behind single copies" {
  var rng = random.new(4)
  runs: Layout = :group([(0, :group(model.random_runs(edit rng, 500, 7, [:f64])))])
  moved: Layout = each(Layout.list([8], runs), :repeat(1, 0, :list([8], runs)))
  expect drafted(:group([(-99, :repeat(2, 16, double)), (0, moved)]), long_list).contains("runs(")
}

// For a layout that's too large for the model.
fn expect_like_plain(description: Layout) {
  var types = Signature.empty()
  found = draft(description, edit types, 2) catch TooLarge(_) {
    expect layout.measure(description) fails TooLarge {}
    return
  }

  expect found.map(placed => extent(placed)) == layout.measure(description)
  expect found.map(placed => Placed { ..placed, shape: finished(placed.shape) })
    == simplify(description)
  expect types.to_bytes() == signature.of(description).to_bytes()
}

test "extreme numbers are refused just as the plain functions refuse them" (seed: u64) {
  var rng = random.new(seed)
  for _ in 0..100 { expect_like_plain(model.extreme_layout(edit rng, 3)) }
}

test "a weave near the limits is refused just as the plain functions refuse it" {
  start = each(0, 1 << 49, 1 << 50, -(1 << 50), (1 << 56) - 99, -(1 << 56))
  stride = each(8, -8, 1 << 48, 1 << 50, -(1 << 50))
  (rounds, count) = (each(2, 65, 256), each(1, 1 << 50, 1 << 55))
  members = List.filled_by(2 * rounds, i => {
    if i % 2 == 0 { (start + i / 2 * stride, Layout.run(:u8, count)) } else { (i, double) }
  })

  expect_like_plain(:group(members))
}
