// Times the package against a loop that's written by hand for each selection, and checks that they
// agree. The argument is the side of the grid, and everything else is scaled to match.
import random
import scatter { Layout, Plan }
import /support/timing

const rounds = 7
const double: Layout = :run(:f64, 1)

// Of each particle's 64 bytes, this takes its position, its kind and its charge.
const fields: Layout = :group([(0, :run(:f64, 3)), (32, :run(:i32, 1)), (48, :run(:f64, 1))])

// The selections that are timed. Chosen is a quarter of the particles, and ragged is runs of random
// sizes.
type Pieces = x_face | y_face | z_face | particles | chosen | transpose | ragged

type Side = Int where 2 <= it <= 1024

data Load {
  side: Int,
  particles: Int,
  chosen: List<Int>,
  matrix_side: Int,
  ragged: List<(Int, Int)>,
}

fn Load.new(side: Int) -> Load {
  var rng = random.new(1), chosen = List<Int>(), ragged = List<(Int, Int)>()
  particles = side * side * side / 8
  for i in 0..particles {
    if rng.chance(0.25) { chosen.push(64 * i) }
    ragged.push((64 * i, rng.between(1, 7)))
  }

  Load { side, particles, chosen, matrix_side: (side * side * side / 4).isqrt(), ragged }
}

fn Load.layout(self, pieces: Pieces) -> Layout {
  (row, plane) = (8 * @side, 8 * @side * @side)
  match pieces {
    :x_face => :repeat(@side, plane, :repeat(@side, row, double))
    :y_face => :repeat(@side, plane, :repeat(@side, 8, double))
    :z_face => :repeat(@side, row, :repeat(@side, 8, double))
    :particles => :repeat(@particles, 64, fields)
    :chosen => :list(@chosen, fields)
    :transpose => :repeat(@matrix_side, 8, :repeat(@matrix_side, 8 * @matrix_side, double))
    :ragged => :group(@ragged.map(((offset, count)) => (offset, Layout.run(:f64, count))))
  }
}

// Calls `piece` with each address and size. It's inlined, so the sizes are constants in the copy.
inline fn Load.by_hand(self, pieces: Pieces, piece: fn(Int, Int)) {
  match pieces {
    :x_face => for i in 0..@side * @side { piece(i * 8 * @side, 8) }
    :y_face => for i in 0..@side { piece(i * 8 * @side * @side, 8 * @side) }
    :z_face => piece(0, 8 * @side * @side)
    :particles => for i in 0..@particles {
      piece(64 * i, 24)
      piece(64 * i + 32, 4)
      piece(64 * i + 48, 8)
    }
    :chosen => for offset in @chosen {
      piece(offset, 24)
      piece(offset + 32, 4)
      piece(offset + 48, 8)
    }
    :transpose => for column in 0..@matrix_side {
      for row in 0..@matrix_side { piece(8 * (row * @matrix_side + column), 8) }
    }
    :ragged => for (offset, count) in @ragged { piece(offset, 8 * count) }
  }
}

fn Load.pack(self, pieces: Pieces, memory: [u8], edit message: [u8]) {
  var at = 0
  @by_hand(pieces, (address, size) => {
    message[at..at + size].copy_from(memory[address..address + size])
    at += size
  })
}

fn Load.unpack(self, pieces: Pieces, edit memory: [u8], message: [u8]) {
  var at = 0
  @by_hand(pieces, (address, size) => {
    memory[address..address + size].copy_from(message[at..at + size])
    at += size
  })
}

// Returns the best of several times, in microseconds, as a column.
fn best_time<E>(work: fn() fails E) -> Text fails E {
  (1e6 * timing.best_seconds(rounds, work)).to_fixed(1).pad_start(10)
}

// Prints one row, and returns whether the package and the loop agreed.
fn compare(load: Load, pieces: Pieces, memory: [u8]) -> Bool {
  layout = load.layout(pieces)
  var plan = Plan(layout)
  var receiver = plan.receiver(plan.signature(), memory.size)
  var row = pieces.name.pad_end(10) + "{plan.size}".pad_start(10)
  row += best_time(() => { plan = Plan(layout) })
  row += best_time(() => { receiver = plan.receiver(plan.signature(), memory.size) })

  var message = List.filled(plan.size, u8(0)), expected_message = List.filled(plan.size, u8(0))
  row += best_time(() => {
    timing.by_portions(plan.size, (at, to) => _ = plan.pack(memory, at, edit message[at..to]))
  })

  row += best_time(() => load.pack(pieces, memory, edit expected_message))

  var received = List.filled(memory.size, u8(0)), expected = List.filled(memory.size, u8(0))
  row += best_time(() => timing.unpack(receiver, edit received, message))
  row += best_time(() => load.unpack(pieces, edit expected, message))

  Console.print(row)
  message == expected_message and received == expected
}

fn chosen_side() -> Side? {
  match Env.args() {
    [] => 256
    [arg] => Side.of(try arg.to_int())
    else => none
  }
}

fn main() -> u8 {
  side = chosen_side() else {
    Log.line("usage: bench [SIDE], where the side is from 2 to 1024")
    return 2
  }

  var rng = random.new(2)
  memory = rng.bytes(8 * side * side * side)
  load = Load(side)
  titles = ["bytes", "plan", "receiver", "pack", "by hand", "unpack", "by hand"]
  Console.print("in us".pad_end(10) + titles.map(title => title.pad_start(10)).join(""))
  for pieces in Pieces.all {
    if not compare(load, pieces, memory) {
      Log.line("{pieces.name}: the package and the loop disagree")
      return 1
    }
  }

  0
}
