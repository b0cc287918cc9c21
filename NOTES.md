# Notes

## Open questions about the spec
None.

## Rules that must always hold
1. Simplifying my description never changes which bytes it selects, or their order.
2. Portions of any size, starting at any byte and sent in any order, give me the same result as one transfer.
3. A receive is refused if its element types differ from the sender's, and never because the same types were only nested differently.
4. A receive is refused if it would write any byte twice, and never because its pieces only interleave.
5. No byte outside my selection is written, and a call that's refused changes nothing, in the memory or in a delivery's progress.
6. Starting at a late position doesn't walk through what comes before it. Nor does starting or resuming a delivery walk through the message.
7. However a delivery's portions are cut, ordered or repeated, each element is combined exactly once, and the result is that of one whole portion. That holds across any number of restarts.
8. A delivery's missing ranges are exactly the bytes that haven't arrived, so resending just those completes the message.
9. What a delivery keeps grows with the number of missing ranges, and not with the message's size.
10. Any list that a delivery gave me can be resumed, with the same layout and operation.
11. Resuming writes nothing to my memory, whether or not it's refused.

## Other rules
- A receiver expects exactly the elements that were sent, and no more. A raw `byte` matches only `byte`.
- A layout that selects a byte twice may be sent. Only receiving into it is refused.
- A layout, and each part of it, may select at most 2^56 bytes and reach at most that far either way, which is the largest size in Stet. The offset of a part that selects nothing is ignored.
- The parts of a layout may have negative addresses, but to be transferred the whole must lie inside the memory. If it doesn't, every portion is refused, even one that would fit.
- Elements are copied as they are, and byte order isn't converted. A sum, min or max reads them as little-endian. Alignment is never required.
- `pack` at the very end of the message returns 0, and past the end is refused. `unpack` refuses all of a portion that runs past the end.
- A delivery refuses a portion when and as `unpack` would, even once it's complete.
- A delivery combines an element with what memory holds at the call that brings its last missing byte, and leaves it untouched until then, also for replace. The first copy of a byte stands.
- Integer sums wrap. Float sums round to the nearest value of the element's own type, with ties to even. Min and max give some NaN if either value is one, and count -0 as less than +0.
- A sum, min or max is refused at its start if the message has an element of type `byte`, and names the position of the first. So is resuming one, even if no raw byte is missing, and that comes before a refusal for a bad range.
- A saved range may begin or end inside an element. What had come of that element is in neither the memory nor the list, so after a restart none of it has arrived, also for replace. A resumed delivery misses each saved range widened to whole elements, and joins those that then meet.
- Each saved range must lie inside the message, end after it begins, and begin after the end of the one before without touching it. That's judged before any is widened, and a refusal names the first bad one by its index, from 0.
- If a receive has several faults, it reports the memory's bounds first, then an overlap, and then the types.
- Spacing that covers a whole list is found at any length. A regular stretch inside an irregular list is found only if it has at least 16 items, and repeats every 16 items or fewer, and it isn't looked for if the item is itself a large description.
- In a list of 256 items or more that samples show to be mostly irregular, or whose stretches would take more memory than its offsets, transfers don't use such stretches, though a printed plan shows them. The same goes for a mostly irregular group that long which has only runs, where a group inside a group counts as its members. Nor do they use the stretches of a group around it. But if that group has 16 or more other members, with at least half of its runs, they use all the stretches, unless the list has more offsets than those members have parts.
- Checking a receive whose pieces interleave or overlap visits each of their runs, except that it doesn't expand repeats whose stride is zero or that of the longest one, either way. Any check may use about one bit for each byte that the layout spans, and no more.
- An overlap may name any byte that would be written twice.
- A layout's depth has no limit but the stack's. `Plan` panics when that runs out, which in a built program is after 200,000 to a million levels.
- A signature's bytes, and the codes of the element types, stay the same between versions. So they list each member of a long group of mixed types, even if its types repeat.
