// Rules that compare two layouts or several calls. Nothing imports this, and it's only for proofs.
import ./layout { Element, Layout }
import ./periods { copies, cycled }

// The type check compares the type of each byte. That's the same as comparing the elements.
pub proof fn types_are_elements(a: Layout, b: Layout) {
  claim (a.types() == b.types()) == (a.elements() == b.elements())

  types_by_element(a)
  types_by_element(b)
  if a.types() == b.types() { same_elements(a.elements(), b.elements()) }
}

spec fn by_byte(elements: [Element]) -> [Element] {
  elements.flat_map(element => cycled([element], element.size))
}

proof fn by_byte_join(a: [Element], b: [Element]) {
  claim by_byte(a + b) == by_byte(a) + by_byte(b)

  if b.size > 0 { by_byte_join(a, b[..b.size - 1]) }
}

proof fn by_byte_copies(count: Int, elements: [Element]) {
  claim by_byte(copies(count, elements)) == copies(count, by_byte(elements))
  decreases count

  if count > 0 {
    by_byte_copies(count - 1, elements)
    by_byte_join(copies(count - 1, elements), elements)
  }
}

proof fn types_by_element(description: Layout) {
  claim description.types() == by_byte(description.elements())

  match description {
    :run(element, count) => {
      by_byte_copies(count, [element])
      periods.copies_of_cycles(count, [element], element.size)
    }
    :repeat(count, _, inner) => {
      types_by_element(inner)
      by_byte_copies(count, inner.elements())
    }
    :list(offsets, inner) => {
      types_by_element(inner)
      by_byte_copies(offsets.size, inner.elements())
    }
    :group(parts) => {
      prove every part in parts { part.1.types() == by_byte(part.1.elements()) } by {
        types_by_element(part.1)
      }

      prove every i in 0..parts.size {
        parts[..i + 1].flat_map(part => part.1.types())
          == by_byte(parts[..i + 1].flat_map(part => part.1.elements()))
      } by {
        by_byte_join(parts[..i].flat_map(part => part.1.elements()), parts[i].1.elements())
      }
    }
  }
}

// The last byte tells the last element, and so where the one before it ends.
proof fn same_elements(a: [Element], b: [Element]) {
  require by_byte(a) == by_byte(b)
  claim a == b
  decreases a.size

  if a.size > 0 and b.size > 0 {
    prove by_byte(a).last() == a.last() and by_byte(b).last() == b.last()
    same_elements(a[..a.size - 1], b[..b.size - 1])
  }
}
