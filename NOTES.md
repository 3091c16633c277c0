# Notes

## Open questions
- **Should a skipped system's successors move to an earlier stage?** They don't. Say that s is after d, which defers and is skipped, and that an unrelated x defers too. Then s still waits for x and its sync, as it wouldn't if d didn't exist. That's a delay that the spec may mean to rule out. The alternative is to plan again for each set of skipped systems, which takes about 2 ms for 500, and would let a condition change what s sees and the order of ambiguous pairs.
- **When is a condition tested?** The spec doesn't say. They're all tested as the frame begins, so that a skipped system drops out of the wait graph and delays nobody. The price is that a condition doesn't see what an earlier system writes in the same frame.
- **Does an order hold through a skipped system?** It does. If a is before b, and b is before c, then c waits for a even when b is skipped. It doesn't wait for what b merely conflicted with.
- **Should a copy of a read-only column or resource be writable?** It isn't, so `position = speed` and then `position.write()` panics, though the system declared that write. A copy can't be told from the original. The alternative is to allow every `write`, and panic as the system ends if an original was changed, which would no longer show the line at fault.

## Rules that must always hold
1. Two systems never run at once if one writes what the other touches, unless their filters exclude each other.
2. The world and its entity numbers are the same on any number of threads.
3. A skipped system never holds up its successors.
4. A system that's ordered after another starts once that one has finished, and sees its creations and deletions.
5. A frame has no more sync stages than the declared order needs.
6. Every conflicting pair whose order was never specified is reported, and no other pair is.
7. A deleted entity's number never finds another entity, and no two living entities share a number.
8. Creating, deleting or reshaping one entity leaves every other alive, with its own values.
9. What a system writes either reaches the world or panics. It's never dropped.

## Other rules
- An ambiguity isn't an error. The pair runs in the order of `stages()`.
- Each system is in the earliest stage that it can have. Within that, of the systems whose predecessors have all been placed, the one that was declared first goes next.
- Stages don't change when systems are skipped, but a sync is left out if all of its deferring systems are.
- A sync applies changes in the order of `stages()`, and each system's in the order that it asked for them. None is left when the frame ends.
- Deferring isn't a conflict. A system that isn't ordered after a deferring one sees its changes in the same frame only if it's in a later stage.
- An entity gets its number at the sync, so the system that creates it isn't told the number. It takes the index that was freed last, with the next generation, or else a new index.
- A change to an entity that's gone does nothing.
- Rows don't keep their order when an entity is deleted, or has a component inserted or removed.
- A system runs even if no entity matches its queries, and isn't shown empty tables.
- `having` and `lacking` don't count as touching a component.
- A system that assigns a whole Column or Resource to a field that it didn't declare as written panics when it ends, even if the new value was read-only too.
- A system panics if it replaces its context with a copy from another run, or takes a deferring system's commands when it doesn't defer.
- Those two checks go by a schedule's own count of its loans, so they may miss a copy that was kept from a loan by another schedule.
- A schedule's first frame is always spread. After that, a frame expects as many workers as the last one had.
- A `Job` may be one system, a whole stage or a moment of timing, so a game that supplies its own workers can't count systems by jobs.
- Workers that serve several frames at once have to give each `Outcome` to the frame that it came from. Frames have no identity, so if both have that job out, a mix-up isn't caught, and swaps their worlds' data.
