# Notes

## Open questions about the spec
None.

## Rules that must always hold
1. Simplifying my description never changes which bytes it selects, or their order.
2. However I cut, order or repeat a message's portions, the result is that of one whole transfer. A delivery combines each element exactly once, across any number of restarts.
3. A receive is refused if its element types differ from the sender's, and never because the same types were only nested differently.
4. A receive is refused if it would write any byte twice, and never because its pieces only interleave.
5. No byte outside my selection is written, and resuming writes none at all. A call that's refused changes nothing, in the memory or in a delivery's progress.
6. Starting at a late position doesn't walk through what comes before it. Nor does starting or resuming a delivery walk through the message.
7. A delivery's missing ranges are exactly the bytes that haven't arrived. Resending just those completes the message, and they can always be resumed with the same layout and operation.
8. What a delivery keeps grows with the number of missing ranges, and not with the message's size.

## Other rules
These are the ones that neither SPEC.md nor README.md gives.

- A raw `byte` matches only `byte`. A transfer doesn't convert byte order, and never requires alignment.
- A layout that selects a byte twice may be sent. Only receiving into it is refused.
- A layout, and each part of it, may select at most 2^56 bytes and reach at most that far either way, which is the largest size in Stet. The offset of a part that selects nothing is ignored.
- If a receive has several faults, it reports the memory's bounds first, then an overlap, and then the types. An overlap may name any byte that would be written twice.
- Checking a receive whose pieces interleave or overlap visits each of their runs, except that it doesn't expand repeats whose stride is zero or that of the longest one, either way. Any check may use about one bit for each byte that the layout spans, and no more.
- Spacing that covers a whole list is found at any length. A regular stretch inside an irregular list is found only if it has at least 16 items, and repeats every 16 items or fewer, and it isn't looked for if the item is itself a large description.
- A list or a group is long if it has 256 items or more, where a group inside a group counts as its members. Samples decide whether it's mostly irregular. If one is kept in one piece, transfers don't use the stretches of a group around it either. But if that group has 16 or more other members, with at least half of its runs, they use all the stretches, unless the list has more offsets than those members have parts.
- A signature's bytes, and the codes of the element types, are the same in every version. So they list each member of a long group of mixed types, even if its types repeat.
