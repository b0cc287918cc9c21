// Lemmas about a list of runs.
part of runs

pub proof fn Runs.as_group(self, count: Int) {
  require 0 <= count <= @offsets.size
  claim first_addresses(@offsets, @starts, count)
    == laid_out(@places()[..count], @pieces()[..count])
  claim first_addresses(@offsets, @starts, count).size == @starts[count]
  decreases count

  if count > 0 { @as_group(count - 1) }
}

// Finds run i in the whole.
pub proof fn Runs.part(self, i: Int) {
  require 0 <= i < @offsets.size
  claim @starts[i] < @starts[i + 1] <= @addresses().size
    and @addresses().size == @starts[@offsets.size]
  claim @addresses()[@starts[i]..@starts[i + 1]]
    == stretch(@offsets[i], @offsets[i] + @starts[i + 1] - @starts[i])

  @as_group(@offsets.size)
  addresses.laid_out_parts(@places(), @pieces(), @starts)
}

// The first runs don't depend on the later ones.
proof fn same_runs(offsets: [i32], starts: [u32], others: [i32], other_starts: [u32], count: Int) {
  require 0 <= count <= min(offsets.size, others.size), count < min(starts.size, other_starts.size)
  require every i in 0..count { offsets[i] == others[i] }
  require every i in 0..count + 1 { starts[i] == other_starts[i] }
  claim first_addresses(offsets, starts, count) == first_addresses(others, other_starts, count)
  decreases count

  if count > 0 { same_runs(offsets, starts, others, other_starts, count - 1) }
}

proof fn Runs.rising_distinct(self, count: Int) {
  require count >= 1, @rise_until(count)

  spec first = first_addresses(@offsets, @starts, count)
  claim are_distinct(first)
  claim all_within(first, 0, @offsets[count - 1] + @starts[count] - @starts[count - 1])
  claim @offsets[count - 1] >= 0

  decreases count

  if count > 1 { @rising_distinct(count - 1) }
}
