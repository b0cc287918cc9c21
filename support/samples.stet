// Layouts that the tests and the benchmarks share. These only describe, and plan nothing.
import scatter { Element, Layout }

// One element of a record.
pub data Field { offset: Size, element: Element }

pub fn record(fields: [Field]) -> Layout {
  :group(fields.map(field => (field.offset, :run(field.element, 1))))
}

// Fields of these types that are 16 bytes apart.
pub fn spaced(types: [Element]) -> List<Field> {
  List.filled_by(types.size, i => Field { offset: 16 * i, element: types[i] })
}

// Spaced fields that are i32s and f64s, in longer and longer turns.
pub fn wide_fields(count: Size) -> List<Field> {
  spaced(List.filled_by(count, i => if i.isqrt() % 2 == 0 { :i32 } else { :f64 }))
}

pub fn wide_record(fields: Size) -> Layout { record(wide_fields(fields)) }

// A particle has room for a wide record of 30 fields.
pub const particle_size = 480

// Whether item i is in a selection that leaves out about `percent` of the items.
pub fn is_chosen(i: Size, percent: Int) -> Bool { i * i % 1_000_003 % 100 >= percent }

// Returns the offsets of that selection, with room for one more.
pub fn chosen_offsets(count: Size, percent: Int, stride: Int = particle_size) -> List<Int> {
  var offsets = List<Int>()
  offsets.reserve_exact(count + 1)
  for i in 0..count {
    if is_chosen(i, percent) { offsets.push(stride * i) }
  }

  offsets
}
