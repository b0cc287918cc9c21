// Plans and refuses lists of millions of particles, and checks the process's peak memory. A peak
// never falls, so what may take the least comes first.
import scatter { Layout, Overlap, Plan }
import unix { Process }

const population = 4_000_000
const record_size = 480
const megabyte = 1_000_000

fn record(fields: Size) -> Layout {
  :group(
    List.filled_by(fields, i => (16 * i, :run(if i.isqrt() % 2 == 0 { :i32 } else { :f64 }, 1)))
  )
}

// Leaves out about `percent` of the particles, and has room for one more.
fn chosen(percent: Int) -> List<Int> {
  var offsets = List<Int>()
  offsets.reserve_exact(population + 1)
  for i in 0..population {
    if i * i % 1_000_003 % 100 >= percent { offsets.push(record_size * i) }
  }

  offsets
}

fn peak() -> Int {
  :ok(_, _, bytes) = Process.resource_usage() else panic("the peak memory can't be read")
  bytes
}

fn expect_peak(name: Str, before: Int, allowed: Int) {
  Console.print("{name}: {(peak() - before) / megabyte} MB")
  if peak() - before > allowed { panic("{name} takes too much memory") }
}

// The plans are all kept, so the peak shows both what they keep and what making one takes.
fn plan_nearly_all(percent: Int, count: Size, size: Size) {
  offsets = chosen(percent)
  if offsets.size != count { panic("the list has the wrong particles") }
  layouts = [30, 4, 1].map(fields => Layout.list(offsets, record(fields)))
  before = peak()
  plans = layouts.map(layout => Plan(layout))
  for plan in plans { _ = plan.receiver(plan.signature(), plan.high) }
  if plans[0].size != size { panic("the message has the wrong size") }
  expect_peak("planning without {percent}%", before, layouts.size * 12 * megabyte)
}

fn refuse(again: Int) {
  var offsets = chosen(10)
  offsets.push(again)
  plan = Plan(:list(offsets, record(30)))
  _ = plan.receiver(plan.signature(), plan.high) catch Overlap(e) {
    if not again <= e.address < again + record_size { panic("another particle was named") }
    return
  }

  panic("a repeated particle was accepted")
}

fn main() {
  start = peak()
  plan_nearly_all(3, 3_880_102, 698_418_360)
  plan_nearly_all(1, 3_960_109, 712_819_620)

  // The list and its plan take up to 32 MB each.
  refuse(1_919_999_520)
  refuse(1920)
  expect_peak("refusing a repeated particle", start, (64 + 300) * megabyte)
}
