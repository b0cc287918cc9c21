import system { FakeLog, FakeStdout }

test "the demo sends a face and some particles, refuses two mistakes, and sums ghost cells" {
  var stdout = FakeStdout.new()
  code = with Console = edit stdout, Log = FakeLog.new() { main() }
  expect code == 0
  expect stdout.out.utf8_lossy().lines() == [
    "The last face of the grid is repeat(16, 32, run(8)) at 24.",
    "The neighbor's first cells are now [3, 0, 0, 0, 7, 0, 0, 0, 11].",
    "The particles that leave are repeat(4, 64, group(0: run(12), 24: run(4))) at 32.",
    "They arrive as run(64) at 0, with ids [101, 103, 105, 107].",
    "Refused: at byte 12 of the message, i32 is sent and f32 is expected.",
    "Refused: the layout would write byte 8 twice.",
    "78 bytes of ghost cells have come, and 50..100 are missing.",
    "The sums are [100, 104, 108, 112, 116, 120, 124, 128, 132, 136, 140, 144, 148, 152, 156, 160].",
  ]
}
