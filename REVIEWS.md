# Reviews

## 2027-01-07, of c093117
One bug, a slow type check on unusual layouts. I found no wrong byte, wrong refusal or undocumented panic.

### Bug: the type check takes minutes on two deep layouts that nest the same types differently
**Input.** Both sides have `count` records side by side. The sender describes them as a binary tree, and the receiver as a tree with three children to a node. Neither has more than 31 levels of repeats, each plan simplifies to one run, and each signature is under 220 bytes.

```stet
const record: Layout = :group([(0, :run(:f64, 1)), (8, :run(:i32, 1))])

// `count` records: a tree in pre-order with k children to a node, and then the rest.
fn tree(k: Int, count: Int) -> Layout {
  var layout = record, n = 1
  while 1 + k * n <= count {
    layout = :group([(0, record), (12, :repeat(k, 12 * n, layout))])
    n = 1 + k * n
  }

  :group([(0, layout), (12 * n, :repeat(count - n, 12, record))])
}

fn main() {
  (sending, receiving) = (Plan(tree(2, 1 << 28)), Plan(tree(3, 1 << 28)))
  _ = receiving.receiver(sending.signature(), receiving.high)
}
```

**The right answer** is to accept at once. README.md says that "huge repeats' types are compared without expanding them". Either tree is accepted in under 0.02 ms against `:repeat(count, 12, record)`.

**What it did.** A built program accepts, but in a time that grows with the message, and is over 20 times that of unpacking it. Few users will nest both sides like this.

| `count` | Message | `receiver` | Unpacking it all |
|-|-:|-:|-:|
| 2^25 | 403 MB | 2.3 s | 0.08 s |
| 2^28 | 3.2 GB | 18 s | 0.8 s |
| 2^31 | 26 GB | 141 s | not tried |

### For the owner to decide
These aren't bugs, and README.md or NOTES.md names each gap, but they could hurt a user.
- **A damaged or mismatched checkpoint gives a wrong sum with no warning.** Four u8s hold 1 each, the message has 10 for each, and 0..1 and 3..4 are missing. If the saved list is cut short to 0..1, the resumed sum ends as 11, 11, 11, 1, and says that it's complete. If the memory is saved one portion (0..1) later than the list, it ends as 21, 11, 11, 11. The ticket leaves this to the caller. Should the README tell them to save both in one atomic write?
- **Two float sums that are open on one cell depend on how their portions are cut.** A cell holds 1e16, one delivery adds 1, and then another adds -1e16. That leaves 0, or 1 if the first one's last byte comes after the second. Runs that have to agree bit for bit must finish one delivery before they feed the next.
- **Receiving records field by field visits every run.** `:group([(0, :repeat(n, 16, f64)), (8, :repeat(n, 16, i32))])` takes 0.5 s in `receiver` for n = 2^24, and 8 s for 2^28. At that rate the ticket's 2^40 records would take hours, and 2 TB at a bit for each byte.
- **A very deep layout panics instead of being refused.** Five kinds of nesting were all planned at 200,000 levels. One ran out of stack at 400,000, and the others at 2 million.

Also, a sum can be slower than the README's "up to twenty" unpacks. By 64 KiB it took about 35 for a group of a million shuffled records of an f64 and an i32, and 80 for a binary tree of them, 20 deep. Both took under a second.

### What I tried
All of it was through a built caller that added the package, against models of my own.
- 240,000 random layouts with up to tens of thousands of elements: long lists, groups and weaves on each side of 16, 32 and 256 items, columns, negative strides and overlaps. Each was printed, packed and sent as signature bytes, and then refused for its overlap or delivered by all four operations, with cut and repeated portions and restarts.
- 300,000 layouts with numbers near 2^16, 2^31, 2^32, 2^50, 2^56 and the ends of an Int, for TooLarge, exact bounds, and signatures that are whole or cut short. Also 100,000 boxes, and positions at the ends of an Int.
- Every pair of f16s, for sum, min and max, against C.
- Sums of up to 5.3 GB into a memory of 5 GiB.
- The times of 24 large selections, such as triangles, diagonals, a Morton order and nearly regular lists.
- The README's three examples, which print what it says.

## 2027-01-07, a second review, of 8cf231c
Two bugs, both in the memory that a long list of particles takes. The slow type check above also happens on shallow layouts. I found no wrong byte, wrong refusal or panic.

Both bugs use this layout, which selects some fields of a random part of the particles. Its offsets rise, by far less than 64 KiB at a time.

```stet
fn particles(count: Int, percent: Int, fields: Int, repeats_last: Bool) -> Layout {
  var rng = random.new(1), offsets = List<Int>(), record = List<(Int, Layout)>()
  for i in 0..count {
    if rng.below(100) < percent { offsets.push(16 * fields * i) }
  }

  if repeats_last { offsets.push(offsets[offsets.size - 1]) }
  for i in 0..fields {
    record.push((16 * i, :run(if i.isqrt() % 2 == 0 { :i32 } else { :f64 }, 1)))
  }

  :list(offsets, :group(record))
}
```

### Bug: a plan of nearly all the particles can be as large as its message
**Input.** `Plan(particles(40_000_000, 97, 30, false))`.

**The right answer** is a plan of about 80 MB, as for 90% of them. README.md says that if a long list's offsets rise like this, "the plan keeps about two bytes for each".

**What it did.** It kept about 170 bytes for each, which is 6.6 GB for a message of 7 GB. So a job that has room at 90% may run out of memory at 97%. At 95% it went either way, depending on the list.

| Fields | Selected | Bytes kept for each offset | The process's peak | `Plan` | `receiver` |
|-:|-:|-:|-:|-:|-:|
| 4 | 90% | 2.2 | 0.4 GB | 0.02 s | under 1 ms |
| 4 | 97% | 32 | 1.7 GB | 0.7 s | 0.5 s |
| 30 | 90% | 2.2 | 0.4 GB | 0.01 s | under 1 ms |
| 30 | 97% | 170 | 7.0 GB | 3.7 s | 1.8 s |

The bytes kept are from holding one plan and then six, of 4 million particles. At that size, packing and unpacking also took 1.6 to 3 times as long at 97% as at 90%.

### Bug: refusing one repeated particle takes 12 GB
**Input.** `plan = Plan(particles(40_000_000, 90, 30, true))`, and then `plan.receiver(plan.signature(), plan.high)`.

**The right answer** is an Overlap, in no more than the "one bit for each byte that they span" that NOTES.md allows the check. That's 2.4 GB here. Without the repeated offset, the receive is accepted in under 1 ms, with a peak of 0.4 GB.

**What it did.** It named a right byte, after 19 s and with a peak of 12.6 GB. With four fields it took 4 s and 2.9 GB, where a bit for each byte is 0.3 GB. A caller without that much to spare would run out of memory instead of hearing of their mistake. I didn't run it that far.

### More on the slow type check: it doesn't need deep layouts
**Input.** There are n slabs side by side, each an i64 and then n of the first review's records. The sender lists one slab's records and repeats the slab. The receiver repeats the record and lists the slabs.

```stet
size = 8 + 12 * n
listed: Layout = :group([(0, :run(:i64, 1)), (8, :group(List.filled_by(n, i => (12 * i, record))))])
short: Layout = :group([(0, :run(:i64, 1)), (8, :repeat(n, 12, record))])
sending = Plan(:repeat(n, size, listed))
receiving = Plan(:group(List.filled_by(n, i => (size * i, short))))
_ = receiving.receiver(sending.signature(), receiving.high)
```

**The right answer** is to accept in a time that grows with n, as the two layouts do, by the same sentence of README.md.

**What it did.** It accepts, in a time that grows with n², and is 60 times that of unpacking the message: 0.5 s for n = 4,000, 7.6 s for 16,000 (3 GB) and 31 s for 32,000.

### For the owner to decide
- **A sum gets over ten times slower at a record's 17th separate field.** For 90% of 4 million particles with mixed f64s and i32s, it took 2 unpacks with 16 fields, 21 with 17, and 16 with 30. README.md warns of such a cost only for a long group, and gives "a list of one record" as the cure, which this is. The slowest took under 3 s.

### What I tried
I looked where the first review didn't, through a caller that added the package.
- The memory and time of plans and of an overlap's refusal, for lists that select 90% to 99.9% of the particles, with 1 to 30 fields.
- Packing at any position of 29,000 random messages of up to 2^56 bytes, with sampled bytes compared with a model.
- 1,500 plans and receivers, each shared by several threads. Also a layout 200,000 levels deep, in a task and on other threads.
- 400,000 signatures with one byte changed, added or removed. `receiver` accepted only those that read back as the original.
- The signature bytes and bounds of 20,000 layouts, which are the same as at 307f05c, before the tuning.
- 20,000 nests of repeats, written out as a list and as a group. Each simplified back to the same plan.
- 23 million pairs of edge values of f32 and f64 (zeros, subnormals, ties, infinities and NaNs), by all four operations, in runs of 1 to 69. They were right in a built program, a `--dev` build, JavaScript and Wasm.
- A delivery with 4 million unfinished elements, resumed and then finished in rising and falling order.
