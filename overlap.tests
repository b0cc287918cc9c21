import random { Rng }
import ./layout { Layout }
import ./marks { Marks }
import ./model
import ./simplify { simplify }

fn found_by(layout: Layout, method: fn(Shape) -> Int?) -> Int? {
  placed = try simplify(layout)
  placed.offset + (try method(placed.shape))
}

fn overlap(layout: Layout) -> Int? {
  placed = try simplify(layout)
  check_disjoint(placed.shape, placed.offset) catch e { return e.address }
  none
}

fn expect_exact(layout: Layout) {
  expected = model.overlaps(layout)
  for found in [
    overlap(layout),
    found_by(layout, shape => overlap_in(Seen.ranges([]), shape)),
    found_by(layout, shape => overlap_in(Seen.marks(Marks(shape.low)), shape)),
    found_by(layout, shape => overlap_in(Plane.along_longest(shape) else Plane(1), shape)),
    found_by(layout, shape => overlap_in(Plane(7), shape)),
  ] {
    expect if found is some(address) { expected.has(address) } else { expected.is_empty() }
  }
}

const double: Layout = :run(:f64, 1)

test "an overlap is found exactly when there is one" (seed: u64) {
  var rng = random.new(seed)
  for budget in [4, 4, 8, 8, 20, 20, 50, 200] {
    expect_exact(model.random_layout(edit rng, budget))
  }
}

test "every small nest of two repeats is judged exactly" {
  for outer in -7..=7 {
    for inner in -7..=7 {
      for size in 1..=2 {
        expect_exact(:repeat(3, outer, :repeat(2, inner, :run(:u8, size))))
        expect_exact(:repeat(2, outer, :repeat(3, inner, :run(:u8, size))))
      }
    }
  }
}

test "pieces may interleave, as long as they share no byte" {
  column: Layout = :repeat(100, 16, double)
  expect overlap(:group([(0, column), (8, column)])) is none
  expect overlap(:group([(0, column), (9, column)])) == 16
}

test "pieces that interleave across a huge space need little memory" {
  pair: Layout = :repeat(2, 1 << 50, double)
  expect overlap(:list([0, 24, 8], pair)) is none
  expect overlap(:list([0, 24, (1 << 50) + 7], pair)) == (1 << 50) + 7
}

test "a huge transposed grid is accepted by its strides alone" {
  side = 1 << 24
  expect overlap(:repeat(side, 8, :repeat(side, 8 * side, double))) is none
}

test "a huge repeat that stays in one place is refused at once" {
  expect overlap(:repeat(1 << 50, 0, double)) == 0
}

// A repeat of a run, whose lowest copy is at `offset`. It begins `skipped` eras later and lasts
// `eras` more, where an era is any large number of strides.
data Field { offset: Int, size: Size, count: Size, skipped: Size, eras: Size }

fn Field.low(self, stride: Int, era: Size) -> Int { @offset + @skipped * era * stride.abs() }

fn Field.copies(self, era: Size) -> Size { @count + @eras * era }

fn as_group(fields: [Field], stride: Int, era: Size) -> Layout {
  :group(fields.map(field => {
    first = field.low(stride, era) - min(stride, 0) * (field.copies(era) - 1)
    (first, Layout.repeat(field.copies(era), stride, :run(:u8, field.size)))
  }))
}

fn Field.times_written(self, stride: Int, era: Size, address: Int) -> Int {
  List
    .filled_by(@size, i => {
      distance = address - i - @low(stride, era)
      if stride == 0 {
        return if distance == 0 { @copies(era) } else { 0 }
      }

      Int(distance >= 0 and distance % stride == 0 and distance / stride.abs() < @copies(era))
    })
    .sum()
}

// Fields that mostly keep to their own bytes of a record, or follow the one before in the same
// bytes. Some are a little off.
fn random_fields(edit rng: Rng, width: Int) -> List<Field> {
  var fields = List<Field>(), offset = rng.between(-20, 20)
  slips = [0.0, 0.1, 0.3][rng.below(3)]
  end = offset + max(width, 3)
  while offset < end {
    size = min(rng.between(1, 4), end - offset)
    var row = rng.below(3), skipped = rng.below(2)
    for _ in 0..rng.between(1, 3) {
      (count, eras) = (rng.between(1, 3), rng.below(3))
      slip = if rng.chance(slips) { [-1, 1, -width, width][rng.below(4)] } else { 0 }
      extra = if rng.chance(slips / 3) { rng.between(1, width + 1) } else { 0 }
      fields.push(Field {
        offset: offset + row * width + slip,
        size: size + extra,
        count,
        skipped,
        eras,
      })

      (row, skipped) = (row + count, skipped + eras)
    }

    offset += size + rng.below(2)
  }

  if rng.chance(0.5) { rng.shuffle(edit fields) }
  fields
}

// How long an era is can't change the answer, so the model judges the group with short ones.
test "any group of repeats of runs with one stride is judged at once" (seed: u64) {
  var rng = random.new(seed)
  for _ in 0..5 {
    stride = rng.between(-12, 12)
    fields = random_fields(edit rng, stride.abs())
    short = as_group(fields, stride, 30)
    expect_exact(short)

    era = 1 << rng.between(10, 45)
    found = overlap(as_group(fields, stride, era))
    expect (found is none) == model.overlaps(short).is_empty()
    if found is some(address) {
      expect fields.sum(field => field.times_written(stride, era, address)) >= 2
    }
  }
}

// Comparing each with every other would run past a test's limit on steps.
test "a group of very many repeats with one stride is judged at once" {
  (count, n) = (50_000, 1 << 20)
  is_wide = each(true, false)
  stride = if is_wide { 16 * count } else { 32 }
  var members = List.filled_by(count, i => {
    offset = if is_wide { 16 * i } else { 16 * (i % 2) + i / 2 * n * stride }
    (offset, Layout.repeat(n - i * i % 1009, stride, :run(:u8, 1 + i % 13)))
  })

  expect overlap(:group(members)) is none
  inside = members[777].0 + 1000 * stride
  members.push((inside, :repeat(2, stride, :run(:u8, 1))))
  expect overlap(:group(members)) is some(address) and [inside, inside + stride].has(address)
}
