import random
import ./model

// Expects the model's answer for each pair, apart from which NaN it is.
fn expect_combined(operation: Operation, element: Element, held: [u8], sent: [u8]) {
  var found = copy held
  combine_run(operation, element, edit found, sent)
  for at in 0..held.size by element.size {
    end = at + element.size
    expected = model.combined(operation, element, held[at..end], sent[at..end])
    if model.is_nan(element, expected) {
      expect model.is_nan(element, found[at..end])
    } else {
      expect found[at..end] == expected
    }
  }
}

const numbers: List<Element> = Element.all.filter(element => element is not :byte)

test "each pair of a type's edge values is combined as in the model" {
  (operation, element) = (each(Operation.sum, :min, :max), each(numbers))
  edges = model.edge_values(element)
  for held in edges {
    expect_combined(operation, element, edges.flat_map(_ => held), edges.flatten())
  }
}

test "random values of each type are combined as in the model" (seed: u64) {
  var rng = random.new(seed)
  for operation in [Operation.sum, :min, :max] {
    for element in numbers {
      expect_combined(operation, element, rng.bytes(80), rng.bytes(80))
    }
  }
}
