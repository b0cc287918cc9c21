// Times a sum against a plain unpack of the same message, in order and by 64 KiB.
import random
import scatter { Axis, Element, Layout, Plan }
import /support/samples { Field, record }
import /support/timing

const rounds = 15
const side = 256
const population = 1_000_000

// Prints the best times, in microseconds.
fn compare(name: Str, layout: Layout) {
  plan = Plan(layout)
  receiver = plan.receiver(plan.signature(), plan.high)
  message = List.filled(plan.size, u8(0x21))
  var memory = List.filled(plan.high, u8(0))
  (unpacking, summing) = timing.unpack_and_sum(rounds, receiver, edit memory, message)
  columns =
    [1e6 * unpacking, 1e6 * summing, summing / unpacking].map(n => n.to_fixed(1).pad_start(10))
  Console.print(name.pad_end(36) + columns.join(""))
}

// A face of a grid, inside its ghost cells.
fn face(element: Element, axis: Int, depth: Size) -> Layout {
  Layout.box(element, List.filled_by(3, i => Axis {
    size: side + 2,
    start: 1,
    count: if i == axis { depth } else { side },
  }))
}

fn cells(chosen: [Int], element: Element, count: Size) -> Layout {
  :list(chosen.map(i => i * count * element.size), :run(element, count))
}

// Of each particle's 96 bytes, this takes its force and one more field.
fn particles(chosen: [Int], take field: Layout) -> Layout {
  :list(chosen.map(i => 96 * i), :group([(24, :run(:f64, 3)), (64, field)]))
}

// An f64 and then an i32, over and over with no gaps.
fn touching_pairs(fields: Size) -> Layout {
  record(List.filled_by(fields, i => {
    Field { offset: 12 * (i / 2) + 8 * (i % 2), element: if i % 2 == 0 { :f64 } else { :i32 } }
  }))
}

fn main() {
  var rng = random.new(1)
  titles = ["unpack", "sum", "ratio"].map(title => title.pad_start(10))
  Console.print("in us".pad_end(36) + titles.join(""))
  for axis in 0..3 {
    for (element, depth) in [(Element.f64, 1), (:f64, 3), (:f32, 1), (:f16, 1)] {
      compare("face {axis} of {element.name}, {depth} deep", face(element, axis, depth))
    }
  }

  for percent in [1, 50, 90, 97] {
    var chosen = List.filled_by(population, i => i).filter(_ => rng.below(100) < percent)
    compare("{percent}% of cells", cells(chosen, :f64, 1))
    compare("{percent}% of cells of six", cells(chosen, :f64, 6))
    compare("{percent}% of cells, as a group", :group(chosen.map(i => (8 * i, :run(:f64, 1)))))
    compare("{percent}% of f32 forces", cells(chosen, :f32, 3))
    compare("{percent}% of particles' forces", particles(chosen, :run(:f64, 0)))
    compare("{percent}% of forces and torques", particles(chosen, :run(:f64, 3)))
    compare("{percent}% of forces and counts", particles(chosen, :run(:i32, 1)))
    rng.shuffle(edit chosen)
    compare("{percent}% of cells, shuffled", cells(chosen, :f64, 1))
  }

  // Each has about 8 million fields. test/records.sh times records whose fields lie apart.
  for fields in [4, 30, 300] {
    records: Layout = :repeat(8 * population / fields, 7 * fields, touching_pairs(fields))
    compare("{fields} fields, in pairs that touch", records)
  }

  var offsets = List.filled_by(population, i => 16 * i)
  rng.shuffle(edit offsets)
  pair = touching_pairs(2)
  compare("shuffled pairs, as a group", :group(offsets.map(offset => (offset, pair))))
}
