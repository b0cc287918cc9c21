# Reviews

## 2027-01-07, of c093117
One bug, a slow type check on unusual layouts. I found no wrong byte, wrong refusal or undocumented panic.

### Bug: the type check takes minutes on two deep layouts that nest the same types differently
**Input.** Both sides have `count` records side by side. The sender describes them as a binary tree, and the receiver as a tree with three children to a node. Neither has more than 31 levels of repeats, each plan simplifies to one run, and each signature is under 220 bytes.

```stet
const record: Layout = :group([(0, :run(:f64, 1)), (8, :run(:i32, 1))])

// `count` records: a tree in pre-order with k children to a node, and then the rest.
fn tree(k: Int, count: Int) -> Layout {
  var layout = record, n = 1
  while 1 + k * n <= count {
    layout = :group([(0, record), (12, :repeat(k, 12 * n, layout))])
    n = 1 + k * n
  }

  :group([(0, layout), (12 * n, :repeat(count - n, 12, record))])
}

fn main() {
  (sending, receiving) = (Plan(tree(2, 1 << 28)), Plan(tree(3, 1 << 28)))
  _ = receiving.receiver(sending.signature(), receiving.high)
}
```

**The right answer** is to accept at once. README.md says that "huge repeats' types are compared without expanding them". Either tree is accepted in under 0.02 ms against `:repeat(count, 12, record)`.

**What it did.** A built program accepts, but in a time that grows with the message, and is over 20 times that of unpacking it. Few users will nest both sides like this.

| `count` | Message | `receiver` | Unpacking it all |
|-|-:|-:|-:|
| 2^25 | 403 MB | 2.3 s | 0.08 s |
| 2^28 | 3.2 GB | 18 s | 0.8 s |
| 2^31 | 26 GB | 141 s | not tried |

### For the owner to decide
These aren't bugs, and README.md or NOTES.md names each gap, but they could hurt a user.
- **A damaged or mismatched checkpoint gives a wrong sum with no warning.** Four u8s hold 1 each, the message has 10 for each, and 0..1 and 3..4 are missing. If the saved list is cut short to 0..1, the resumed sum ends as 11, 11, 11, 1, and says that it's complete. If the memory is saved one portion (0..1) later than the list, it ends as 21, 11, 11, 11. The ticket leaves this to the caller. Should the README tell them to save both in one atomic write?
- **Two float sums that are open on one cell depend on how their portions are cut.** A cell holds 1e16, one delivery adds 1, and then another adds -1e16. That leaves 0, or 1 if the first one's last byte comes after the second. Runs that have to agree bit for bit must finish one delivery before they feed the next.
- **Receiving records field by field visits every run.** `:group([(0, :repeat(n, 16, f64)), (8, :repeat(n, 16, i32))])` takes 0.5 s in `receiver` for n = 2^24, and 8 s for 2^28. At that rate the ticket's 2^40 records would take hours, and 2 TB at a bit for each byte.
- **A very deep layout panics instead of being refused.** Five kinds of nesting were all planned at 200,000 levels. One ran out of stack at 400,000, and the others at 2 million.

Also, a sum can be slower than the README's "up to twenty" unpacks. By 64 KiB it took about 35 for a group of a million shuffled records of an f64 and an i32, and 80 for a binary tree of them, 20 deep. Both took under a second.

### What I tried
All of it was through a built caller that added the package, against models of my own.
- 240,000 random layouts with up to tens of thousands of elements: long lists, groups and weaves on each side of 16, 32 and 256 items, columns, negative strides and overlaps. Each was printed, packed and sent as signature bytes, and then refused for its overlap or delivered by all four operations, with cut and repeated portions and restarts.
- 300,000 layouts with numbers near 2^16, 2^31, 2^32, 2^50, 2^56 and the ends of an Int, for TooLarge, exact bounds, and signatures that are whole or cut short. Also 100,000 boxes, and positions at the ends of an Int.
- Every pair of f16s, for sum, min and max, against C.
- Sums of up to 5.3 GB into a memory of 5 GiB.
- The times of 24 large selections, such as triangles, diagonals, a Morton order and nearly regular lists.
- The README's three examples, which print what it says.
