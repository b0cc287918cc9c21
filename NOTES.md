# Notes

## Open questions about the spec
- May a receiver expect more elements than were sent, as it may in MPI? The spec refuses a receive whose types differ, so here both sides must have exactly the same elements.
- Is a raw `byte` a wildcard that matches any type? Here it isn't: it matches only `byte`.

## Rules that must always hold
1. Simplifying my description never changes which bytes it selects, or their order.
2. Portions of any size, starting at any byte and sent in any order, give me the same result as one transfer.
3. A receive is refused if its element types differ from the sender's, and never because the same types were only nested differently.
4. A receive is refused if it would write any byte twice, and never because its pieces only interleave.
5. No byte outside my selection is written, and a call that's refused writes nothing.
6. Starting at a late position doesn't walk through what comes before it.

## Other rules
