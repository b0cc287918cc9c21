// Times the exchanges of a parallel simulation, written as a caller would write them. With
// an argument, it runs only the exchanges whose names contain it.
import random { Rng }
import scatter { Axis, Layout, Plan, Receiver, Signature }
import /support/timing { seconds }

const steps = 7
const portion_sizes = [8 * 1024, 64 * 1024]
const side = 256
const matrix_side = 2048
const population = 1_000_000
const double: Layout = :run(:f64, 1)

// A particle has a position, a velocity, a charge, an id, some flags and a mass.
const particle_size = 72

data Field { offset: Int, size: Int, layout: Layout }

const fields: List<Field> = [
  Field { offset: 0, size: 24, layout: :run(:f64, 3) },
  Field { offset: 24, size: 24, layout: :run(:f64, 3) },
  Field { offset: 56, size: 4, layout: :run(:i32, 1) },
  Field { offset: 64, size: 8, layout: double },
]

// One message's way from the sender's memory to the receiver's.
type Channel { sender: Plan, receiver: Receiver }

fn Channel.new(sending: Layout, receiving: Layout, memory_size: Size) -> Channel {
  sender = Plan(sending)
  sent_types = Signature.from_bytes(sender.signature().to_bytes())
  Channel { sender, receiver: Plan(receiving).receiver(sent_types, memory_size) }
}

fn Channel.send(self, source: [u8], edit buffer: [u8], edit target: [u8]) {
  var position = 0
  while position < @sender.size {
    size = @sender.pack(source, position, edit buffer)
    @receiver.unpack(edit target, position, buffer[..size])
    position += size
  }
}

// The two sides' memories, which every exchange uses.
type Simulation { filter: Text, source: List<u8>, target: List<u8> }

// Times messages whose plans and receivers are kept from step to step.
fn Simulation.time_kept(edit self, name: Str, layouts: [(Layout, Layout)]) {
  if not name.contains(@filter) { return }
  channels = layouts.map(((sending, receiving)) => Channel(sending, receiving, @target.size))
  @time(name, (source, edit buffer, edit target) => {
    sending =
      seconds(() => for channel in channels { channel.send(source, edit buffer, edit target) })
    Times { planning: 0, sending }
  })
}

// Times a message that's described and planned anew at each step.
fn Simulation.time_anew(edit self, name: Str, describe: fn() -> (Layout, Layout)) {
  if not name.contains(@filter) { return }
  @time(name, (source, edit buffer, edit target) => {
    (sending, receiving) = describe()
    var channels = List<Channel>()
    planning = seconds(() => channels.push(Channel(sending, receiving, target.size)))
    Times { planning, sending: seconds(() => channels[0].send(source, edit buffer, edit target)) }
  })
}

// The rest of a step is mostly the caller's own work, of making its layouts and dropping them.
data Times { planning: F64, sending: F64 }

// Prints a row of median times. The checksum of what was received lets two builds be compared.
fn Simulation.time<E>(edit self, name: Str, step: fn([u8], edit [u8], edit [u8]) -> Times fails E)
    fails E {
  @target.fill(0)
  var describing = List<F64>(), planning = List<F64>(), sending_columns = ""
  for portion_size in portion_sizes {
    var buffer = List.filled(portion_size, u8(0)), sending = List<F64>()
    for _ in 0..steps {
      var times = Times { planning: 0, sending: 0 }
      whole = seconds(() => times = step(@source, edit buffer, edit @target))
      describing.push(whole - times.planning - times.sending)
      planning.push(times.planning)
      sending.push(times.sending)
    }

    sending_columns += median(sending)
  }

  var sum: u64 = 0
  for at in 0..@target.size by 8 {
    sum = (sum.rotate_left(5) ^ @target.load_le64(at)) *% 1_000_003
  }

  setup_columns = median(describing) + median(planning)
  Console.print("{name.pad_end(28)}{setup_columns}{sending_columns}  {sum.hex(16)}")
}

// Returns the middle time in milliseconds, as a column.
fn median(times: [F64]) -> Text {
  (1e3 * times.sorted_by(time => time)[times.size / 2]).to_fixed(2).pad_start(10)
}

fn slab(axis: Int, start: Size, depth: Size) -> Layout {
  axes = List.filled_by(3, i => {
    if i == axis {
      Axis { size: side, start, count: depth }
    } else {
      Axis { size: side, count: side }
    }
  })

  Layout.box(:f64, axes)
}

// Each face goes to the ghost cells on the opposite side of the neighbor's grid.
fn faces(depth: Size) -> List<(Layout, Layout)> {
  var layouts = List<(Layout, Layout)>()
  for axis in 0..3 {
    layouts.push((slab(axis, depth, depth), slab(axis, side - depth, depth)))
    layouts.push((slab(axis, side - 2 * depth, depth), slab(axis, 0, depth)))
  }

  layouts
}

// Returns the offsets of a random share of the population, in rising order.
fn choose(edit rng: Rng, percent: Int, item_size: Int) -> List<Int> {
  var offsets = List<Int>(), wanted = population * percent / 100
  for i in 0..population {
    if rng.below(population - i) < wanted - offsets.size { offsets.push(i * item_size) }
  }

  offsets
}

fn record() -> Layout { :group(fields.map(field => (field.offset, field.layout))) }

// Where each field's array starts, if there's one after another for `count` particles.
fn array_starts(count: Size) -> List<Int> {
  List.filled_by(fields.size, i => count * fields[..i].sum(field => field.size))
}

fn as_records(chosen: [Int]) -> (Layout, Layout) {
  (:list(chosen, record()), :repeat(chosen.size, particle_size, record()))
}

// The message has every position, then every velocity, and so on.
fn field_by_field(chosen: [Int]) -> (Layout, Layout) {
  starts = array_starts(chosen.size)
  sending = fields.map(field => (field.offset, Layout.list(chosen, field.layout)))
  receiving = List.filled_by(fields.size, i => {
    (starts[i], Layout.repeat(chosen.size, fields[i].size, fields[i].layout))
  })

  (:group(sending), :group(receiving))
}

// The message has whole records, so the receiver has to name a place for each field of each one.
fn records_to_arrays(chosen: [Int]) -> (Layout, Layout) {
  starts = array_starts(chosen.size)
  var places = List<(Int, Layout)>()
  for particle in 0..chosen.size {
    for i, field in fields {
      places.push((starts[i] + particle * field.size, field.layout))
    }
  }

  (:list(chosen, record()), :group(places))
}

// Returns where each run of doubles starts, with a random gap before it.
fn place_runs(edit rng: Rng, counts: [Int]) -> List<(Int, Int)> {
  var end = 0
  counts.map(count => {
    start = end + 8 * rng.below(8)
    end = start + 8 * count
    (start, count)
  })
}

fn runs_layout(runs: [(Int, Int)]) -> Layout {
  :group(runs.map(((start, count)) => (start, Layout.run(:f64, count))))
}

fn main() {
  var rng = random.new(1)
  grid_size = 8 * side * side * side
  var simulation = Simulation {
    filter: copy Str(Env.args().first() else ""),
    source: rng.bytes(grid_size),
    target: List.filled(grid_size, 0),
  }

  titles = ["describe", "plan", "8 KiB", "64 KiB"].map(title => title.pad_start(10))
  Console.print("ms a step".pad_end(28) + titles.join("") + "  checksum")
  for depth in [1, 3] { simulation.time_kept("faces, {depth} deep", faces(depth)) }

  rows: Layout = :run(:f64, matrix_side * matrix_side)
  columns: Layout = :repeat(matrix_side, 8, :repeat(matrix_side, 8 * matrix_side, double))
  simulation.time_kept("transposed by the sender", [(columns, rows)])
  simulation.time_kept("transposed by the receiver", [(rows, columns)])

  for percent in [5, 50, 90] {
    chosen = choose(edit rng, percent, particle_size)
    simulation.time_anew("{percent}% as records", () => as_records(chosen))
    simulation.time_anew("{percent}% field by field", () => field_by_field(chosen))
    simulation.time_anew("{percent}% records to arrays", () => records_to_arrays(chosen))
  }

  for percent in [50, 70, 90] {
    (from, to) = (choose(edit rng, percent, 8), choose(edit rng, percent, 8))
    simulation.time_anew("{percent}% of cells", () => (:list(from, double), :list(to, double)))
  }

  counts = List.filled_by(200_000, _ => rng.between(1, 7))
  (from, to) = (place_runs(edit rng, counts), place_runs(edit rng, counts))
  simulation.time_anew("uneven runs", () => (runs_layout(from), runs_layout(to)))
}
