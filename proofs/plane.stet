// Lemmas about which addresses a plane's rectangles have.
part of plane

proof fn has_cell(rectangle: Rectangle, width: Int, row: Int, column: Int) {
  require 0 <= column < width
  claim rectangle.has(width, row * width + column)
    == (rectangle.top <= row < rectangle.bottom and rectangle.left <= column < rectangle.right)
}

proof fn counts_at(rectangles: [Rectangle], width: Int, addresses: [Int], address: Int) {
  require cover(rectangles, width, addresses)
  claim covering(rectangles, width, address) == addresses.count_of(address)
}

proof fn meets_next_copy(piece: [Int], count: Int, stride: Int, address: Int) {
  require count >= 2, piece.count_of(address) >= 1, piece.count_of(address - stride) >= 1
  claim has_twice(spread(steps(count, stride), piece), address)
  decreases count

  one_more_copy(piece, count, stride, address)
  if count > 2 {
    meets_next_copy(piece, count - 1, stride, address)
  } else {
    one_more_copy(piece, 1, stride, address)
  }
}

proof fn one_more_copy(piece: [Int], count: Int, stride: Int, address: Int) {
  require count >= 1
  claim spread(steps(count, stride), piece).count_of(address)
    == spread(steps(count - 1, stride), piece).count_of(address)
      + piece.count_of(address - (count - 1) * stride)

  distinct.count_shift(piece, (count - 1) * stride, address)
  prove steps(count, stride)[..count - 1] == steps(count - 1, stride)
}

// How many of the rectangles, which have one row each, have the address in one of their copies.
spec fn covering_copies(
  rectangles: [Rectangle],
  width: Int,
  count: Int,
  is_down: Bool,
  address: Int,
) -> Int {
  rectangles.count(part => {
    width >= 1
      and part.left <= address.floor_mod(width) < part.right
      and 0
        <= (if is_down {
          address.floor_div(width) - part.top
        } else {
          part.top - address.floor_div(width)
        })
        < count
  })
}

proof fn one_more_row(rectangles: [Rectangle], width: Int, count: Int, stride: Int, address: Int) {
  require width >= 1, count >= 1, stride == width or stride == -width
  require every part in rectangles { part.bottom == part.top + 1 }
  claim covering_copies(rectangles, width, count, stride > 0, address)
    == covering_copies(rectangles, width, count - 1, stride > 0, address)
      + covering(rectangles, width, address - (count - 1) * stride)

  if rectangles.last() is some(last) {
    one_more_row(rectangles[..rectangles.size - 1], width, count, stride, address)
  }
}

proof fn covers_copies(
  rectangles: [Rectangle],
  width: Int,
  piece: [Int],
  count: Int,
  stride: Int,
  address: Int,
) {
  require width >= 1, count >= 0, stride == width or stride == -width
  require every part in rectangles { part.bottom == part.top + 1 }
  require cover(rectangles, width, piece)
  claim covering_copies(rectangles, width, count, stride > 0, address)
    == spread(steps(count, stride), piece).count_of(address)
  decreases count

  if count > 0 {
    covers_copies(rectangles, width, piece, count - 1, stride, address)
    one_more_row(rectangles, width, count, stride, address)
    one_more_copy(piece, count, stride, address)
  }
}

proof fn covers_once(rectangles: [Rectangle], width: Int, address: Int) {
  require every j in 0..rectangles.size {
    every i in 0..j { rectangles[i].is_apart(rectangles[j]) }
  }

  claim covering(rectangles, width, address) <= 1

  if rectangles.size > 0 {
    covers_once(rectangles[..rectangles.size - 1], width, address)
  }
}
