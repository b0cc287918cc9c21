// Addresses as rectangles, in a plane whose rows are `width` bytes of memory each. Copies of a run
// that are one row apart make one or two rectangles, however many there are. rows.stet says
// which repeats those are, and when a plane is used.
import sorted { Entry, SortedMap }
import ./addresses { spread, steps, stretch }
import ./distinct { Level, has_twice }
import ./seen { is_sparse }
import ./shape { Shape }
import ./visited { Offer, Store, Visited }

part rows, proofs/plane

// Rows top..bottom of columns left..right.
data Rectangle { top: Int, bottom: Int, left: Int, right: Int }

spec fn Rectangle.has(self, width: Int, address: Int) -> Bool {
  width >= 1
    and @top <= address.floor_div(width) < @bottom
    and @left <= address.floor_mod(width) < @right
}

spec fn Rectangle.fits(self, width: Int) -> Bool { @top < @bottom and 0 <= @left < @right <= width }

spec fn Rectangle.is_apart(self, other: Rectangle) -> Bool {
  @bottom <= other.top or other.bottom <= @top or @right <= other.left or other.right <= @left
}

pub type Plane { pub readonly width: Int, rectangles: List<Rectangle> = [] }
  claim @width >= 1 and every rectangle in @rectangles { rectangle.fits(@width) }

spec fn covering(rectangles: [Rectangle], width: Int, address: Int) -> Int {
  rectangles.count(rectangle => rectangle.has(width, address))
}

// How many times the address has been added.
pub spec fn Plane.count_of(self, address: Int) -> Int { covering(@rectangles, @width, address) }

// `every address: Int` would stop at 64 bits, and an induction over copies doesn't.
spec data Anywhere { address: Int }

spec fn cover(rectangles: [Rectangle], width: Int, addresses: [Int]) -> Bool {
  every place: Anywhere {
    covering(rectangles, width, place.address) == addresses.count_of(place.address)
  }
}

// The plane has each address as often as the list does.
spec fn Plane.has_just(self, addresses: [Int]) -> Bool { cover(@rectangles, @width, addresses) }

// The plane has what the earlier one did, and these addresses too.
pub spec fn Plane.adds_to(self, earlier: Plane, addresses: [Int]) -> Bool {
  @width == earlier.width and every place: Anywhere {
    @count_of(place.address) == earlier.count_of(place.address) + addresses.count_of(place.address)
  }
}

pub fn Plane.new(width: Int) -> Plane {
  require width >= 1
  claim result.width == width and result.has_just([])

  Plane { width }
}

// Adds the addresses low..high, as the end of a row, some whole rows and the start of another.
fn Plane.add_range(edit self, low: Int, high: Int) {
  proved require low <= high
  claim @adds_to(old self, stretch(low, high))

  var at = low
  while at < high {
    invariant low <= at <= high and @width == old @width
    invariant every place: Anywhere {
      covering(@rectangles, @width, place.address)
        == (old self).count_of(place.address) + Int(low <= place.address < at)
    }

    (top, left) = (at.floor_div(@width), at.floor_mod(@width))
    rows = if left == 0 { max((high - at) / @width, 1) } else { 1 }
    next = Rectangle { top, bottom: top + rows, left, right: min(left + high - at, @width) }
    @rectangles.push(next)
    at = (next.bottom - 1) * @width + next.right
  }

  prove every place: Anywhere {
    stretch(low, high).count_of(place.address) == Int(low <= place.address < high)
  } by {
    distinct.count_stretch(low, high, place.address)
  }
}

// The rectangle, which has one row, and its copies in the rows below it or above it.
fn Rectangle.copies(self, count: Size, is_down: Bool) -> Rectangle {
  if is_down {
    Rectangle { ..self, bottom: @top + count }
  } else {
    Rectangle { ..self, top: @bottom - count }
  }
}

// Adds copies of an item, which has the addresses in `piece`. If they plainly share an address, it
// returns that instead.
fn Plane.add_copies(
  edit self,
  count: Size,
  stride: Int,
  item: Plane,
  piece: ProofOnly<List<Int>>,
) -> Int? {
  spec copies = spread(steps(count, stride), piece)

  proved require count >= 2, @takes_whole(stride)
  proved require item.width == @width, item.has_just(piece)
  claim if result is some(address) {
    has_twice(copies, address)
  } else {
    @adds_to(old self, copies)
  }

  if item.rectangles.first_where(part => stride == 0 or part.bottom > part.top + 1) is some(part) {
    address = part.top * @width + part.left + max(stride, 0)
    proof has_cell(part, @width, part.top, part.left)
    proof has_cell(part, @width, part.top + 1, part.left)
    proof counts_at(item.rectangles, @width, piece, address)
    proof counts_at(item.rectangles, @width, piece, address - stride)
    proof meets_next_copy(piece, count, stride, address)
    return address
  }

  copied = item.rectangles.map(part => part.copies(count, stride > 0))
  prove every place: Anywhere {
    covering(copied, @width, place.address) == copies.count_of(place.address)
  } by {
    covers_copies(item.rectangles, @width, piece, count, stride, place.address)
  }

  @rectangles.append(copied)
  none
}

// Returns an address that was added twice. It goes down the rows, and compares each rectangle with
// the last ones that had its columns.
fn Plane.sweep(take self) -> Int? {
  claim if result is some(address) {
    (old self).count_of(address) >= 2
  } else {
    every address: Int { (old self).count_of(address) <= 1 }
  }

  Plane { width, rectangles } = take self
  var sorted = rectangles, front = Front {}
  sorted.sort_by_int(rectangle => rectangle.top)
  for j, next in sorted {
    invariant every entry in front.by_right.entries() { sorted[..j].has(entry.value) }
    invariant every i in 0..j {
      front.has(sorted[i]) or sorted[i].bottom <= sorted[j - 1].top
    }

    invariant every k in 0..j {
      every i in 0..k { sorted[i].is_apart(sorted[k]) }
    }

    if front.add(next) is some(above) {
      column = max(above.left, next.left)
      address = next.top * width + column
      proof has_cell(above, width, next.top, column)
      prove covering(sorted[..j], width, address) >= 1
      return address
    }
  }

  prove every address: Int { covering(sorted, width, address) <= 1 } by {
    covers_once(sorted, width, address)
  }

  none
}

// Rectangles that share no column.
type Front { by_right: SortedMap<Int, Rectangle> = SortedMap.new() }

spec fn Front.is_valid(self) -> Bool {
  @by_right.is_valid() and every a in @by_right.entries() {
    a.value.left < a.key and a.key == a.value.right and every b in @by_right.entries() {
      if a.key < b.key { a.key <= b.value.left }
    }
  }
}

spec fn Front.has(self, rectangle: Rectangle) -> Bool {
  @by_right.entries().has(Entry { key: rectangle.right, value: rectangle })
}

// Puts a rectangle in place of those that end above it in its columns, or else returns one that
// doesn't.
fn Front.add(edit self, next: Rectangle) -> Rectangle? {
  proved require @is_valid(), next.left < next.right
  claim if result is some(above) {
    (old self).has(above)
      and above.left < next.right
      and next.left < above.right
      and next.top < above.bottom
  } else {
    @is_valid()
      and @has(next)
      and (every entry in @by_right.entries() {
        entry.value == next or (old self).has(entry.value)
      })
      and every entry in (old self).by_right.entries() {
        entry.value.bottom <= next.top
          or (@has(entry.value) and (entry.key <= next.left or next.right <= entry.value.left))
      }
  }

  while @first_past(next.left) is some(above) and above.left < next.right {
    invariant @is_valid() and every entry in @by_right.entries() { (old self).has(entry.value) }
    invariant every entry in (old self).by_right.entries() {
      entry.value.bottom <= next.top or @has(entry.value)
    }

    decreases @by_right.size

    if next.top < above.bottom { return above }
    _ = @by_right.remove(above.right)
  }

  prove every entry in @by_right.entries() {
    entry.key <= next.left or next.right <= entry.value.left
  }

  _ = @by_right.put(next.right, next)
  none
}

// The leftmost rectangle that has this column or a later one.
fn Front.first_past(self, column: Int) -> Rectangle? {
  proved require @is_valid()
  claim if result is some(found) { column < found.right and @has(found) }
  claim every entry in @by_right.entries() {
    entry.key <= column or (result is some(found) and found.right <= entry.key)
  }

  var later = @by_right.iter().greater_than(column)
  (try later.next()).value
}
