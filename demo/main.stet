// Sends one face of a grid, and then a few fields of some particles, through a small buffer. Then
// it adds some ghost cells to their owner's.
import scatter { Axis, Layout, Plan, Signature, Span }

// Stands in for two processes. Only the signature's bytes and the portions pass between them.
fn send(sending: Plan, source: [u8], receiving: Plan, edit target: [u8]) {
  sent_types = sending.signature().to_bytes()
  receiver = receiving.receiver(Signature.from_bytes(sent_types), target.size)

  var buffer = [u8(0); 20], position = 0
  while position < sending.size {
    size = sending.pack(source, position, edit buffer)
    receiver.unpack(edit target, position, buffer[..size])
    position += size
  }
}

// A grid is 4 by 4 by 4 cells of f64, with x changing fastest.
fn face(x: Size) -> Plan {
  whole = Axis { size: 4, count: 4 }
  Plan(Layout.box(:f64, [whole, whole, Axis { size: 4, start: x, count: 1 }]))
}

fn send_face() {
  var grid = List<u8>(), neighbor = List.filled(64 * 8, u8(0))
  for cell in 0..64 { grid.put_le64(F64(cell).bits()) }

  send(face(3), grid, face(0), edit neighbor)
  Console.print("The last face of the grid is {face(3)}.")
  first_cells = List.filled_by(9, cell => F64.from_bits(neighbor.load_le64(8 * cell)))
  Console.print("The neighbor's first cells are now {first_cells}.")
}

// A particle is 32 bytes: three f32s of position, three of velocity, an i32 id and an f32 mass.
fn send_particles() {
  var particles = List<u8>()
  for id in 100..110 {
    for _ in 0..6 { particles.put_le32(F32(0.5).bits()) }
    particles.put_le32(u32(id))
    particles.put_le32(F32(1).bits())
  }

  position_and_id: Layout = :group([(0, :run(:f32, 3)), (24, :run(:i32, 1))])
  leaving = Plan(:list([32, 96, 160, 224], position_and_id))
  Console.print("The particles that leave are {leaving}.")

  // The other side keeps them with no gaps. Only the types have to be the same.
  arriving = Plan(:repeat(4, 16, :group([(0, :run(:f32, 3)), (12, :run(:i32, 1))])))
  var arrived = List.filled(arriving.high, u8(0))
  send(leaving, particles, arriving, edit arrived)
  ids = List.filled_by(4, i => arrived.load_le32(16 * i + 12))
  Console.print("They arrive as {arriving}, with ids {ids}.")

  for mistake in [Layout.run(:f32, 16), :repeat(4, 8, position_and_id)] {
    send(leaving, particles, Plan(mistake), edit arrived) catch e { Console.print("Refused: {e}.") }
  }
}

// The ghost cells at x = 0 are copies of the owner's at x = 2. The second portion is lost.
fn sum_ghost_cells() {
  var ghosts = List<u8>(), owned = List<u8>()
  for cell in 0..64 {
    ghosts.put_le64(F64(cell).bits())
    owned.put_le64(F64(100).bits())
  }

  sending = face(0)
  var delivery = face(2).receiver(sending.signature(), owned.size).delivery(:sum)
  var buffer = [u8(0); 50]
  for position in [100, 0, 100] {
    size = sending.pack(ghosts, position, edit buffer)
    delivery.receive(edit owned, position, buffer[..size])
  }

  for Span { from, to } in delivery.missing() {
    Console.print(
      "{delivery.arrived()} bytes of ghost cells have come, and {from}..{to} are missing."
    )
    size = sending.pack(ghosts, from, edit buffer[..to - from])
    delivery.receive(edit owned, from, buffer[..size])
  }

  sums = List.filled_by(16, row => F64.from_bits(owned.load_le64(8 * (4 * row + 2))))
  Console.print("The sums are {sums}.")
}

fn main() {
  send_face()
  send_particles()
  sum_ghost_cells()
}
