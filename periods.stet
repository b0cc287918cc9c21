// Lists that repeat themselves, as a message's types do, and lemmas about them. Nothing here is
// compiled.

// The piece, `count` times over.
pub spec fn copies<T: Exact>(count: Int, piece: [T]) -> [T] {
  claim result.size == max(count, 0) * piece.size
  decreases count

  if count <= 0 { [] } else { copies(count - 1, piece) + piece }
}

// The piece over and over, for `size` items.
pub spec fn cycled<T: Exact>(piece: [T], size: Int) -> [T] {
  claim if piece.size > 0 and size >= 0 {
    result.size == size and every i in 0..size { identical(result[i], piece[i % piece.size]) }
  } else {
    result.size == 0
  }

  if piece.is_empty() { [] } else { range_list(0, size).map(i => piece[i % piece.size]) }
}

pub proof fn cycled_join<T: Exact>(piece: [T], size: Int, more: Int) {
  require piece.size > 0, size >= 0, more >= 0, size % piece.size == 0
  claim identical(cycled(piece, size + more), cycled(piece, size) + cycled(piece, more))
  claim (size + more) % piece.size == more % piece.size
}

pub proof fn copies_of_cycles<T: Exact>(count: Int, piece: [T], size: Int) {
  require piece.size > 0, size >= 0, count >= 0, size % piece.size == 0
  claim identical(copies(count, cycled(piece, size)), cycled(piece, count * size))
  claim (count * size) % piece.size == 0
  decreases count

  if count > 0 { copies_of_cycles(count - 1, piece, size) }
}

pub proof fn copies_are_cycles<T: Exact>(count: Int, piece: [T]) {
  require count >= 0
  claim identical(copies(count, piece), cycled(piece, count * piece.size))
}

pub proof fn cycles_of_cycles<T: Exact>(piece: [T], middle: Int, size: Int) {
  require piece.size > 0, middle > 0, size >= 0, middle % piece.size == 0, size % middle == 0
  claim identical(cycled(cycled(piece, middle), size), copies(size / piece.size, piece))

  copies_of_cycles(size / middle, piece, middle)
  copies_are_cycles(size / middle, cycled(piece, middle))
}

pub proof fn copies_and_rest<T: Exact>(piece: [T], size: Int) {
  require piece.size > 0, size >= 0
  claim identical(
    cycled(piece, size),
    copies(size / piece.size, piece) + piece[..size % piece.size],
  )
}

pub spec fn has_period<T: Exact>(xs: [T], period: Int) -> Bool {
  period >= 1 and every i in period..xs.size { identical(xs[i], xs[i - period]) }
}

pub proof fn cycled_period<T: Exact>(piece: [T], size: Int, from: Int, to: Int) {
  require piece.size > 0, 0 <= from <= to <= size
  claim has_period(cycled(piece, size)[from..to], piece.size)
}

// A list that's the same a period later is copies of its start.
pub proof fn is_cycled<T: Exact>(xs: [T], period: Int) {
  require 1 <= period <= xs.size, identical(xs[..xs.size - period], xs[period..])
  claim identical(cycled(xs[..period], xs.size), xs)
  decreases xs.size

  spec last = xs.size - 1
  if period <= last { is_cycled(xs[..last], period) }
}

// Some of a cycle, which doesn't run past the end of the piece.
pub proof fn cycled_part<T: Exact>(piece: [T], size: Int, from: Int, count: Int) {
  require piece.size > 0, 0 <= from, 0 <= count <= size - from

  spec phase = from % piece.size

  require phase + count <= piece.size

  claim identical(cycled(piece, size)[from..from + count], piece[phase..phase + count])
}

// If a list has both periods and is long enough, they predict the same next item. The proof is
// Euclid's algorithm.
proof fn same_next<T: Exact>(xs: [T], p: Int, q: Int, divisor: Int) {
  require has_period(xs, p), has_period(xs, q), divisor >= 1, p % divisor == 0, q % divisor == 0
  require xs.size >= p + q - divisor
  claim max(p, q) <= xs.size and identical(xs[xs.size - p], xs[xs.size - q])
  decreases p + q

  spec (long, short) = (max(p, q), min(p, q))
  if short < long {
    prove (long - short) % divisor == 0 and long - short >= divisor
    prove has_period(xs[..xs.size - short], long - short) by {
      prove every i in long - short..xs.size - short { identical(xs[i], xs[i + short]) }
    }

    same_next(xs[..xs.size - short], long - short, short, divisor)
  }
}

// The theorem of Fine and Wilf.
pub proof fn same_forever<T: Exact>(a: [T], b: [T], p: Int, q: Int, divisor: Int) {
  require has_period(a, p), has_period(b, q), divisor >= 1, p % divisor == 0, q % divisor == 0

  spec enough = min(a.size, p + q - divisor)

  require a.size == b.size, enough >= 0, identical(a[..enough], b[..enough])

  claim identical(a, b)

  decreases a.size

  if enough < a.size {
    spec last = a.size - 1
    same_forever(a[..last], b[..last], p, q, divisor)
    same_next(a[..last], p, q, divisor)
  }
}

// The lists first differ at this index, where one of them may have ended. If it's none, they don't.
pub spec fn is_first_difference<T: Exact>(found: Int?, a: [T], b: [T]) -> Bool {
  at = found else return identical(a, b)
  0 <= at <= min(a.size, b.size)
    and identical(a[..at], b[..at])
    and not identical(a.get(at), b.get(at))
}

// If `b` begins with a whole period of `a`, it leaves `a` just where it stops repeating itself.
pub proof fn differs_from_itself<T: Exact>(found: Int?, a: [T], b: [T], period: Int) {
  require has_period(a, period),
    period <= a.size,
    a.size == b.size,
    identical(a[..period], b[..period])
  require is_first_difference(found, b[..b.size - period], b[period..])
  claim is_first_difference(found, a[period..], b[period..])

  spec end = period + (found else b.size - period)
  prove has_period(b[..end], period) by {
    prove every i in period..end {
      identical(b[period..][i - period], b[..b.size - period][i - period])
    }
  }

  same_forever(a[..end], b[..end], period, period, period)
}
