// Where a message's elements begin, in the words that the claims use. Nothing here is compiled.
//
// Each byte of a message has a type, and a *phase*, which is how many bytes of its element come
// before it.
import ./layout { Element }

// Byte `at` is in a whole element, whose bytes have one type and count up from 0.
pub spec fn is_in_element(types: [Element], phases: [Int], at: Int) -> Bool {
  if not (0 <= at < types.size and phases.size == types.size) { return false }
  start = at - phases[at]
  0 <= start <= at < start + types[at].size <= types.size
    and every i in start..start + types[at].size {
      types[i] == types[at] and phases[i] == i - start
    }
}

// The bytes are whole elements. So their types leave no choice about their phases.
pub spec fn are_elements(types: [Element], phases: [Int]) -> Bool {
  phases.size == types.size and every at in 0..types.size { is_in_element(types, phases, at) }
}

// No element has bytes on both sides of this position.
pub spec fn is_boundary(phases: [Int], at: Int) -> Bool {
  at == phases.size or (0 <= at < phases.size and phases[at] == 0)
}

// Bytes from..to are elements of this type, though the last may be cut short.
pub spec fn is_uniform(
  types: [Element],
  phases: [Int],
  element: Element,
  from: Int,
  to: Int,
) -> Bool {
  0 <= from <= to <= min(types.size, phases.size) and every at in from..to {
    types[at] == element and phases[at] == (at - from) % element.size
  }
}

// The same, and the last is whole.
pub spec fn is_streak(
  types: [Element],
  phases: [Int],
  element: Element,
  from: Int,
  to: Int,
) -> Bool {
  is_uniform(types, phases, element, from, to) and (to - from) % element.size == 0
}

// Bytes from..to have the same types and phases every `period` bytes.
pub spec fn is_periodic(types: [Element], phases: [Int], from: Int, to: Int, period: Int) -> Bool {
  period >= 1 and 0 <= from <= to <= min(types.size, phases.size) and every at in from..to {
    types[at] == types[from + (at - from) % period]
      and phases[at] == phases[from + (at - from) % period]
  }
}

pub proof fn streak_has_elements(
  types: [Element],
  phases: [Int],
  element: Element,
  from: Int,
  to: Int,
  at: Int,
) {
  require phases.size == types.size, is_streak(types, phases, element, from, to), from <= at < to
  claim is_in_element(types, phases, at)
    and from <= at - phases[at]
    and at - phases[at] + element.size <= to
}

// An element can't reach across a boundary.
pub proof fn stays_inside(types: [Element], phases: [Int], from: Int, to: Int, at: Int) {
  require are_elements(types, phases),
    is_boundary(phases, from),
    is_boundary(phases, to),
    from <= at < to
  claim from <= at - phases[at] <= at < at - phases[at] + types[at].size <= to
}

// The types alone say where each element begins.
pub proof fn same_phase(types: [Element], a: [Int], b: [Int], at: Int) {
  require are_elements(types, a), are_elements(types, b), 0 <= at < types.size
  claim a[at] == b[at]
  decreases at

  if at > 0 { same_phase(types, a, b, at - 1) }
}

pub proof fn streak_ends(types: [Element], phases: [Int], element: Element, from: Int, to: Int) {
  require are_elements(types, phases), is_streak(types, phases, element, from, to), from < to
  claim is_boundary(phases, to)
}

// Any multiple of a period is one too.
pub proof fn longer_period(
  types: [Element],
  phases: [Int],
  from: Int,
  to: Int,
  period: Int,
  longer: Int,
  end: Int,
) {
  require is_periodic(types, phases, from, to, period),
    longer >= 1,
    longer % period == 0,
    from <= end <= to
  claim is_periodic(types, phases, from, end, longer)
}

// If the first cycle ends between elements, so does the last.
pub proof fn cycles_end(types: [Element], phases: [Int], from: Int, count: Int, period: Int) {
  spec to = from + count * period

  require are_elements(types, phases), count >= 1, is_periodic(types, phases, from, to, period)
  require is_boundary(phases, from + period)

  claim is_boundary(phases, to)
}
