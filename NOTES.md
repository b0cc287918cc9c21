# Notes

## Open questions about the spec
- May a receiver expect more elements than were sent, as it may in MPI? The spec refuses a receive whose types differ, so here both sides must have exactly the same elements.
- Is a raw `byte` a wildcard that matches any type? Here it isn't: it matches only `byte`.
- Should a layout that's too deep be refused? Here `Plan` panics when the stack runs out, which in a built program is after 200,000 to a million levels. That takes a layout built by wrapping it once for each member, and one flat group has no such limit. A refusal would need a fixed limit, well below that, and a new failure for callers to handle.
- Should a signature's bytes be small for a long group that repeats its types? Here they list each member, so sending from 2.9 million members of two alternating types takes a signature of 5.8 MB, and a repeat with the same types takes about ten bytes. Finding the repeat would change the bytes, which the last rule below keeps the same.

## Rules that must always hold
1. Simplifying my description never changes which bytes it selects, or their order.
2. Portions of any size, starting at any byte and sent in any order, give me the same result as one transfer.
3. A receive is refused if its element types differ from the sender's, and never because the same types were only nested differently.
4. A receive is refused if it would write any byte twice, and never because its pieces only interleave.
5. No byte outside my selection is written, and a call that's refused writes nothing.
6. Starting at a late position doesn't walk through what comes before it.

## Other rules
- A layout that selects a byte twice may be sent. Only receiving into it is refused.
- A layout, and each part of it, may select at most 2^56 bytes and reach at most that far either way, which is the largest size in Stet. The offset of a part that selects nothing is ignored.
- The parts of a layout may have negative addresses, but to be transferred the whole must lie inside the memory. If it doesn't, every portion is refused, even one that would fit.
- Elements are copied as they are. Byte order isn't converted, and alignment isn't required.
- `pack` at the very end of the message returns 0, and past the end is refused. `unpack` refuses all of a portion that runs past the end.
- If a receive has several faults, it reports the memory's bounds first, then an overlap, and then the types.
- Spacing that covers a whole list is found at any length. A regular stretch inside an irregular list is found only if it has at least 16 items, and repeats every 16 items or fewer, and it isn't looked for if the item is itself a large description.
- In a list of 256 items or more that samples show to be mostly irregular, transfers don't use such stretches, though a printed plan shows them. The same goes for a group that long which has only runs, where a group inside a group counts as its members. Nor do they use the stretches of a group around it. But if that group has 16 or more other members, with at least half of its runs, they use all the stretches.
- Checking a receive whose pieces interleave visits each of their runs, and may use one bit for each byte that they span.
- A layout's depth has no limit but the stack's.
- A signature's bytes, and the codes of the element types, stay the same between versions.
