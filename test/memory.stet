// Plans and refuses lists of millions of particles, and checks the process's peak memory. A peak
// never falls, so what may take the least comes first.
import scatter { Layout, Overlap, Plan }
import unix { Process }
import /support/samples { chosen_offsets, particle_size, wide_record }

const population = 4_000_000
const megabyte = 1_000_000

fn peak() -> Int {
  :ok(_, _, bytes) = Process.resource_usage() else panic("the peak memory can't be read")
  bytes
}

fn expect_peak(name: Str, before: Int, allowed: Int) {
  Console.print("{name}: {(peak() - before) / megabyte} MB")
  if peak() - before > allowed { panic("{name} takes too much memory") }
}

// The plans are all kept, so the peak shows both what they keep and what making one takes.
fn plan_nearly_all(percent: Int, count: Size, size: Size) {
  offsets = chosen_offsets(population, percent)
  if offsets.size != count { panic("the list has the wrong particles") }
  layouts = [30, 4, 1].map(fields => Layout.list(offsets, wide_record(fields)))
  before = peak()
  plans = layouts.map(layout => Plan(layout))
  for plan in plans { _ = plan.receiver(plan.signature(), plan.high) }
  if plans[0].size != size { panic("the message has the wrong size") }
  expect_peak("planning without {percent}%", before, layouts.size * 12 * megabyte)
}

fn refuse(again: Int) {
  var offsets = chosen_offsets(population, 10)
  offsets.push(again)
  plan = Plan(:list(offsets, wide_record(30)))
  _ = plan.receiver(plan.signature(), plan.high) catch Overlap(e) {
    if not again <= e.address < again + particle_size { panic("another particle was named") }
    return
  }

  panic("a repeated particle was accepted")
}

fn main() {
  start = peak()
  plan_nearly_all(3, 3_880_102, 698_418_360)
  plan_nearly_all(1, 3_960_109, 712_819_620)

  // The list and its plan take up to 32 MB each.
  refuse(1_919_999_520)
  refuse(1920)
  expect_peak("refusing a repeated particle", start, (64 + 300) * megabyte)
}
