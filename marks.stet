// A set of addresses, kept in one bit each.
//
// This isn't a BitSet, because proofs can't tell what that finds in a range.
import masks

// Bit 0 stands for the address `base`.
pub type Marks { pub readonly base: Int, words: List<u64> = [] }

pub spec fn Marks.has(self, address: Int) -> Bool {
  bit = address - @base
  0 <= bit < 64 * @words.size and has_bit(@words[bit / 64], bit % 64)
}

pub fn Marks.new(base: Int) -> Marks {
  claim every address: Int { not result.has(address) }

  Marks { base }
}

// Adds the addresses low..high, or stops at the first that the set has already, and returns it.
pub inline fn Marks.add(edit self, low: Int, high: Int) -> Int? {
  require @base <= low
  claim if result is some(address) { low <= address < high and (old self).has(address) }
  claim if result is none {
    (every address in low..high { not (old self).has(address) }) and every address: Int {
      @has(address) == ((old self).has(address) or low <= address < high)
    }
  }

  var at = low - @base, end = high - @base
  @words.grow_to(end.ceil_div(64), 0)
  while at < end {
    invariant low <= @base + at <= max(low, high) and end <= 64 * @words.size
    invariant every address: Int {
      @has(address) == ((old self).has(address) or low <= address < @base + at)
    }

    i = at / 64
    to = min(end - 64 * i, 64)
    mask = bits_between(at % 64, to)
    if first_shared(@words[i], mask) is some(bit) { return @base + 64 * i + bit }
    @words[i] = union(@words[i], mask)
    at = 64 * i + to
  }

  none
}

inline fn bits_between(from: Int, to: Int) -> u64 {
  require 0 <= from < to <= 64
  claim every k in 0..64 { has_bit(result, k) == (from <= k < to) }

  (u64.max_value() <<% from) & (u64.max_value() >> (64 - to))
}

inline fn first_shared(a: u64, b: u64) -> Int? {
  claim if result is some(k) { 0 <= k < 64 and has_bit(a, k) and has_bit(b, k) }
  claim if result is none {
    every k in 0..64 { not (has_bit(a, k) and has_bit(b, k)) }
  }

  if a & b == 0 { none } else { masks.first_set_bit(a & b) }
}

inline fn union(a: u64, b: u64) -> u64 {
  claim every k in 0..64 { has_bit(result, k) == (has_bit(a, k) or has_bit(b, k)) }

  a | b
}
