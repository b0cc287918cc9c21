# scatter
Parallel programs often send one face of a grid, or a few fields of every particle. This package copies such scattered bytes out of memory into a small buffer, a portion at a time, and copies them into their places on the other side. It can also add them to what's there, as when ghost cells go back to their owner. It does the job of MPI's derived datatypes, and leaves the sending to you.

## Sending a message
You describe the bytes with a *layout*, and make a *plan* from it once. The sender *packs* portions with its plan. The other side makes a *receiver* from its own plan and the sender's element types, and *unpacks* them.

To try that, run these commands in this folder. They make a program beside it, and add the package to that.

```sh
package=$PWD
stet new ../try-scatter tool empty
cd ../try-scatter
stet add "$package" you/scatter
```

Put this example in src/main.stet, and run it with `stet run src/main.stet`.

```stet
import you/scatter { Layout, Plan, Signature }

fn main() {
  // A particle is 64 bytes. Send the position and the id of four of them.
  particles = List.filled_by(8 * 64, i => u8.wrap(i))
  fields: Layout = :group([(0, :run(:f64, 3)), (40, :run(:i32, 1))])
  sending = Plan(:list([64, 192, 320, 448], fields))
  Console.print("{sending}")

  // The other side may lay them out differently, as long as the element types are the same.
  receiving = Plan(:repeat(4, 32, :group([(0, :run(:f64, 3)), (24, :run(:i32, 1))])))
  var memory = List.filled(receiving.high, u8(0))
  sent_types = sending.signature().to_bytes()
  receiver = receiving.receiver(Signature.from_bytes(sent_types), memory.size)

  var buffer = [u8(0); 50], position = 0
  while position < sending.size {
    size = sending.pack(particles, position, edit buffer)
    receiver.unpack(edit memory, position, buffer[..size])
    position += size
  }

  Console.print("{memory[24] == particles[64 + 40]}")
}
```

The first line that it prints shows that the list was found to be evenly spaced. The second shows that the first particle's id is in its new place.

```text
repeat(4, 128, group(0: run(24), 40: run(4))) at 64
true
```

demo/main.stet also sends a grid's face, shows two refusals and sums ghost cells. To see that, run `stet run demo/main.stet` in this folder.

## Layouts
Memory is a slice of bytes. Offsets and strides count bytes, and may be zero or negative.

| Layout | What it selects |
|-|-|
| `:run(element, count)` | Elements side by side. An element is `:byte`, `:i8` to `:i64`, `:u8` to `:u64`, `:f16`, `:f32` or `:f64` |
| `:repeat(count, stride, inner)` | Evenly spaced copies of a layout |
| `:list(offsets, inner)` | A copy of a layout at each offset |
| `:group([(offset, layout), …])` | A different layout at each offset |
| `Layout.box(element, axes)` | A box of a grid, with an `Axis { size, start, count }` for each dimension. The last one changes fastest |

## Transfers
The selected bytes, in order and with no gaps, are the *message*. A position counts its bytes.

| Call | What it does | Fails with |
|-|-|-|
| `Plan(layout)` | Simplifies a layout. The plan has the message's `size`, and the `low..high` of memory that it reaches | TooLarge |
| `plan.pack(memory, position, edit buffer)` | Fills the buffer from that position, or as far as the message goes, and returns the number of bytes | OutsideMemory, OutsideMessage |
| `plan.signature()` | The message's element types. `to_bytes` and `Signature.from_bytes` carry them to another process | BadSignature, from `from_bytes` |
| `plan.receiver(sent, memory_size)` | Checks a receive against the sender's signature, before anything is written | OutsideMemory, Overlap, TypesDiffer |
| `receiver.unpack(edit memory, position, portion)` | Copies a portion to its places | OutsideMemory, OutsideMessage |

The position is all the state that a transfer has. So a portion may start at any byte, even inside an element, and portions may be resent, reordered or packed by several threads. With `unpack` it's up to you to know when they've all arrived, and a delivery keeps track for you.

Simplifying joins runs that touch, merges nested repeats, and finds even spacing, repeated blocks and regular stretches in lists and groups. It doesn't promise the smallest possible description. A long list that's mostly irregular is transferred in one piece, because stepping into its short stretches would be slower. So is one whose stretches would take more memory than its offsets do. Those stretches are only looked for when the plan is printed, which for such a list takes far more time and memory than making it.

## Deliveries
A *delivery* takes one message into memory with one operation: `:replace`, `:sum`, `:min` or `:max`. It combines each element exactly once, however the portions are cut, ordered or repeated, and it knows which bytes are still missing. Here a process adds a neighbor's ghost cells to its own, and one portion is lost on the way.

```stet
import you/scatter { Axis, Layout, Plan, Span }

// One column of a grid of 8 by 8 cells.
fn column(x: Size) -> Plan {
  Plan(Layout.box(:f64, [Axis { size: 8, count: 8 }, Axis { size: 8, start: x, count: 1 }]))
}

fn main() {
  var neighbor = List<u8>(), grid = List<u8>()
  for _ in 0..64 {
    neighbor.put_le64(F64(0.5).bits())
    grid.put_le64(F64(2).bits())
  }

  // The neighbor's ghost column 0 stands for this grid's column 6. Keep the receiver for every step.
  ghosts = column(0)
  receiver = column(6).receiver(ghosts.signature(), grid.size)
  var delivery = receiver.delivery(:sum), buffer = [u8(0); 20]

  // The portion at 20 is lost, and the one at 0 comes twice.
  for position in [40, 0, 60, 0] {
    size = ghosts.pack(neighbor, position, edit buffer)
    delivery.receive(edit grid, position, buffer[..size])
  }

  // Ask again for just what's missing, which here is 20..40.
  for Span { from, to } in delivery.missing() {
    for position in from..to by buffer.size {
      size = ghosts.pack(neighbor, position, edit buffer[..min(buffer.size, to - position)])
      delivery.receive(edit grid, position, buffer[..size])
    }
  }

  cell = F64.from_bits(grid.load_le64(8 * (8 * 2 + 6)))
  Console.print("{delivery.is_complete()} {cell}")  // true 2.5
}
```

| Call | What it does | Fails with |
|-|-|-|
| `receiver.delivery(operation)` | Starts a delivery. A receiver serves any number of them, without repeating its checks | NoArithmetic, which names the first element of type `:byte`, unless the operation is `:replace` |
| `receiver.resume(operation, saved)` | Carries on from what an earlier delivery's `missing()` gave | NoArithmetic, as above, and then BadRange, which has the `index` of the first bad range, from 0 |
| `delivery.receive(edit memory, position, portion)` | Combines each element that the portion completes | OutsideMemory and OutsideMessage, just as `unpack` does. Then nothing is written or counted |
| `delivery.arrived()` | How many different bytes have arrived | |
| `delivery.is_complete()` | Whether they all have. An empty message is complete from the start | |
| `delivery.missing()` | A `Span { from, to }` for each range that hasn't. They rise, and none is empty or touches another | |

- An element is combined with what memory holds at the call that brings its last missing byte. Until then its memory is untouched, also for `:replace`. So several deliveries may be open on the same cells.
- A byte that has already arrived is ignored, even if its value differs. So a complete delivery changes nothing more.
- `:replace` copies the bits. The others go by each element's own type, little-endian and at any alignment. Integer sums wrap. Float sums are IEEE 754 in the element's own precision, with ties to even. Min and max give NaN if either value is NaN, and count -0 as less than +0.
- A Delivery can be moved but not copied, since each copy would add the same bytes.

### A checkpoint and a restart
A checkpoint is the memory and the list that `delivery.missing()` gives at the same moment. After a restart, make a receiver from the same layout, and resume from that list with the same operation.

**Save the memory and the whole list in one atomic write.** For example, put both in one file, write it under another name, sync it and rename it. `resume` can't tell whether a list goes with the memory, the layout or the operation, so a mismatch gives a wrong result and no warning. If a crash leaves a memory that's newer than the list, a sum adds some elements twice. If it leaves an older memory, or a list that's cut short, some elements are never combined, and the delivery still says that it's complete.

```stet
import you/scatter { Plan, Receiver, Span }

fn two_cells() -> Receiver {
  plan = Plan(:run(:u16, 2))
  plan.receiver(plan.signature(), 4)
}

fn main() {
  message: [u8; 4] = [10, 0, 20, 0]
  var memory: [u8; 4] = [1, 0, 2, 0], delivery = two_cells().delivery(:sum)
  delivery.receive(edit memory, 0, message[..3])
  saved = delivery.missing()  // This is 3..4. Save it and the memory in one atomic write.

  // After the restart, ask the new delivery what's missing. Here it's 2..4, the whole second cell.
  var resumed = two_cells().resume(:sum, saved)
  for Span { from, to } in resumed.missing() {
    resumed.receive(edit memory, from, message[from..to])
  }

  Console.print("{resumed.is_complete()} {memory[0]} {memory[2]}")  // true 11 22
}
```

- **Resend what the resumed delivery is missing, which may be more than you saved.** What had come of an unfinished element is in neither the memory nor the list, so all of that element is missing again, also for `:replace`, and `arrived()` is that much lower.
- Progress counts the whole message, and may be saved and resumed again. An empty list resumes a complete delivery.
- Each range, as it was saved, must lie inside the message, end after it begins, and begin after the end of the one before without touching it. A Span's ends are Sizes, so read numbers that may be damaged with `Size.of`.
- `resume` isn't given the memory, so it can't write to it. It takes a few searches for each range, whatever the message's size.

## Speed
Making a plan reads each list about once, so it's cheap enough to do at every step, and deep nesting costs the same at each level. Finding a position takes a division or a binary search at each level of the plan. A transfer usually takes about as long as a loop that's written by hand, and most sums take one to three times as long as an unpack. [bench/README.md](bench/README.md) has the measurements, and the cases that are slower.

These choices make the most difference.

- **List items in rising order.** If a long list's offsets rise by less than 64 KiB at a time, it's quickest, and the plan keeps at most about two bytes for each. Any other long list keeps at most about eight. Those limits don't hold in a group whose other members have more parts than the list has offsets.
- **Write many records as a repeat or a list of one record,** and not as a long group of their fields. A sum into such a group is several times slower.
- **If you need a long group, give it only runs, of one element type.** The plan keeps about eight bytes for each member if they're also irregular, lie within 2 GiB of the first, and select less than 4 GiB. A group that's mostly regular is split at its stretches, which can take more. With a header and 97% of a million spaced f64s, it keeps about 16 bytes for each. Each change of type takes memory too, so with half a million f64s and i32s at random, it keeps about 42.
- **Keep a record's fields of one type together** if you'll sum it. Each change of type costs a sum a few nanoseconds, which adds up if it happens at nearly every field.
- **Give interleaved repeats one stride.** The check for an overlap then takes no longer for more copies. Otherwise it may visit every run, so keep the receiver for the next message.
- **Write copies of an item as a repeat on at least one side.** Comparing two signatures takes time for their descriptions, and not for the message. But if both sides write out several copies inside a repeat, in different numbers and at level after level, it can take as long as the product of the two descriptions' sizes.
- **To transpose, use portions that hold at least four columns,** or each cell costs a cache line.

A delivery keeps an entry for each missing range, and the bytes of an unfinished element at each end of one.

## What's proved
These are proved of the code that really runs, including its shortcuts for long lists and groups. They hold for every call that returns. That calls do return, and how soon, is only tested. Most of the claims are in scatter.stet, delivery.stet and proved.stet, and `stet prove` checks them.

**Plans and transfers**
- A plan selects its layout's bytes in order, its `size` is their number, and they all lie in `low..high`. Its signature has its layout's element types.
- `pack` fills the buffer with the message's bytes from that position, and returns the size of the buffer, or of the rest of the message if that's smaller. It leaves the rest of the buffer alone.
- `unpack` puts each byte of the portion in its place, and changes no other byte of the memory.
- `pack` and `unpack` are refused exactly when `low..high` isn't inside the memory, the position is negative or past the message's end, or a portion to unpack runs past that end. A refused call writes nothing. Neither call allocates.
- `receiver` succeeds exactly when `low..high` is inside the memory, no byte would be written twice, and the signature that it's given has the same elements, however they're nested. An Overlap names a byte that would be written twice, and TypesDiffer names the first place that differs and both types there.

**Deliveries**
- Starting a delivery is refused exactly when it's a sum, a min or a max and the message has an element of type `:byte`. The refusal names the first of those.
- `receive` combines just the elements whose last missing bytes it brings. Each is combined once, by its own type, from the first copy of each of its bytes and what the memory held at that call. No other byte of the memory changes. A replace leaves exactly the bytes that were sent. The arithmetic of the other operations is only tested.
- `receive` is refused exactly when `unpack` would be, and then changes neither the memory nor the delivery.
- `missing()` is exactly the bytes that haven't arrived, in ranges that rise, aren't empty and don't touch. Resending just those completes the message. `arrived()` counts the other bytes, and `is_complete()` is true exactly when none is missing.
- `resume` is refused exactly when starting a delivery would be, or else when a saved range is bad, and then it names the first bad one. A resumed delivery is missing just the elements that have a byte in a saved range.
- Any list that `missing()` gave can be resumed, with the same operation, on any receiver of the same layout.

**A whole message**
- Portions that cover the message give the same result as one whole portion, however they're cut, ordered or repeated. That holds for `pack`, `unpack` and a delivery.
- A delivery also gives that result across any number of restarts, once you've resent what the last resumed delivery is missing.

Those two rules assume that the portions all come from one message, and that nothing else changes the selected bytes meanwhile. If two float sums are open on one cell, its rounding depends on which of them completes it first. They also assume that each restart has the same layout and operation, and a memory and a whole list that were saved at the same moment. `resume` can't check that, and without it an element may be skipped or added twice.

`Layout.box` is also proved never to panic. So is `Signature.from_bytes`, whatever bytes it's given, apart from running out of stack.

## What's only tested
This is where the proofs stop. Most of these are compared with a slow model that lists every byte (model.tests), on random layouts, and so is what's proved. `stet test --scripts` runs them all.
- A signature reads back from its bytes, and malformed bytes are refused. So the type check is proved for `plan.signature()`, and carrying that to another process is tested.
- `Plan` refuses only a layout that's too large, and `low..high` is no wider than it has to be. The proofs would allow more refusals of either kind. Both are compared with the plain `measure`.
- A late position is reached without walking through what comes before it. test/seek.stet times that in each form that a long plan can have, against a plan with a thousandth of the items.
- The sum, min or max of two elements is right. The claims use the same function for that as the code does, so each type's edge values and random ones are compared with the model's own arithmetic.
- A refused `receive` gives the same failure as `unpack`.
- Starting a delivery, resuming it and giving it a late portion don't walk through the message, which test/seek.stet times. It keeps at most two unfinished elements for each missing range.
- Simplifying never splits an element between two runs. A sum, min or max checks that on every call, and would panic.
- A sum of records takes only a few unpacks, which test/records.sh times. A long list's plan and its check for an overlap keep to their memory, which test/memory.stet measures.
- Huge repeats' types are compared without expanding them, on random nestings of the same types. Nor are they expanded to look for an overlap, unless repeats with different strides interleave in a way that the strides alone don't settle. So a group that has a repeat for each field of a record is accepted or refused at once, however many records there are.
- Planning costs no more at each level of a deep layout than of a shallow one. test/nesting.stet times that for each kind of nesting.
- Regular spacing is found, a plan prints as the plain `simplify` would make it, and `Layout.box` selects the right cells.
- No call runs forever, and no other call panics, except that `Plan` runs out of stack on a layout that's some hundreds of thousands of levels deep. Indexes and sums are also checked at run time, so a bug can't reach outside the slices that you pass.
