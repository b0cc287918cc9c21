import ./layout { Layout }
import ./simplify { simplify }

const double: Layout = :run(:f64, 1)
const pair: Layout = :group([(0, double), (8, :run(:i32, 1))])

// Two fields that simplify to a repeat of one.
const halves: Layout = :group([(0, double), (16, :run(:i64, 1))])

// The way for a repeat or a list, from this byte of its message to the end.
fn way_from(description: Layout, from: Size) -> Way {
  shape = (simplify(description) else panic("the layout has bytes")).shape
  types = signature.of(description)
  match shape.form {
    :repeat(count, stride, item) =>
      best_way(types, item, :even(count, stride), from % item.size > 0, from, shape.size)
    :list(offsets, item) =>
      best_way(types, item, :listed(offsets), from % item.size > 0, from, shape.size)
    else => panic("the layout is a repeat or a list")
  }
}

fn uneven(count: Size) -> List<Int> { List.filled_by(count, i => 100 * i + i * i % 31) }

test "items that are alike go in a batch, once the one that's begun is finished" {
  count = each(3, 100)
  records: Layout = each(Layout.repeat(count, 64, pair), :list(uneven(count), pair))
  expect way_from(records, 0) == :batch(count)
  expect way_from(records, 8) == :item
}

test "records that simplifying has cut up are regrouped" {
  expect way_from(:repeat(100, 32, halves), 0)
    == :regroup(Records { count: 100, pieces: 2, stride: 16 })
  expect way_from(:repeat(100, 32, halves), 8)
    == :regroup(Records { count: 99, pieces: 2, stride: 16 })
}

test "small runs whose types follow no rule are staged" {
  members =
    uneven(100).map(offset => (offset, Layout.run(if offset % 3 == 0 { :f64 } else { :i64 }, 1)))
  expect way_from(:group(members), 0) == :stage
}

test "an item that has long loops of its own is walked by itself" {
  expect way_from(:repeat(100, 9000, :repeat(500, 16, each(double, pair))), 0) == :item
}
