import random
import ./model

// Expects the model's answer for each pair, apart from which NaN it is.
fn expect_combined(operation: Operation, element: Element, held: [u8], sent: [u8]) {
  var found = copy held
  combine_blocks(operation, element, edit found, sent, Blocks {
    count: 1,
    size: held.size,
    packed: 0,
    spacing: held.size,
  })

  for at in 0..held.size by element.size {
    end = at + element.size
    expected = model.combined(operation, element, held[at..end], sent[at..end])
    if model.is_nan(element, expected) {
      expect model.is_nan(element, found[at..end])
    } else {
      expect found[at..end] == expected
    }
  }
}

const numbers: List<Element> = Element.all.filter(element => element is not :byte)

test "each pair of a type's edge values is combined as in the model" {
  (operation, element) = (each(Operation.sum, :min, :max), each(numbers))
  edges = model.edge_values(element)
  for held in edges {
    expect_combined(operation, element, edges.flat_map(_ => held), edges.flatten())
  }
}

test "random values of each type are combined as in the model" (seed: u64) {
  var rng = random.new(seed)
  for operation in [Operation.sum, :min, :max] {
    for element in numbers {
      expect_combined(operation, element, rng.bytes(80), rng.bytes(80))
    }
  }
}

test "only the blocks are combined" {
  var held = [u8(1); 9]
  combine_blocks(:sum, :u8, edit held, [1, 2, 3, 4, 5, 6, 7, 8, 9], Blocks {
    count: 2,
    size: 2,
    packed: 1,
    spacing: 4,
  })

  expect held == [1, 3, 4, 1, 1, 7, 8, 1, 1]
}
