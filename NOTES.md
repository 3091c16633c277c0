# Notes

## Open questions
- Is it acceptable that entities which are created one at a time cost an allocation for each component? Rule 13 needs a Column to hold no value inline, and generic code can't ask a type's size, so small values pay too. Such creations are a quarter to a half slower than with inline values, and bench/large is 5 to 10% slower, though the ticket on five faults asks that no benchmark be. Otherwise a game would have to say which of its components are large.

## Rules that must always hold
1. Two systems never run at once if one writes what the other touches, unless their filters exclude each other.
2. The world and its entity numbers are the same on any number of threads.
3. A skipped system never holds up its successors.
4. A system that's ordered after another starts once that one has finished, and sees its creations and deletions.
5. A frame has no more sync stages than the declared order needs.
6. Every conflicting pair whose order was never specified is reported, and no other pair is.
7. A deleted entity's number never finds another entity, and no two living entities share a number.
8. A deletion removes exactly the entity and what it owns, at every depth. Otherwise a change to one entity leaves every other alive, with its own values.
9. What a system writes either reaches the world or panics. It's never dropped.
10. A number that a system is told belongs to the entity that it created and never to another, and is the same on any number of threads.
11. An entity's owner is alive and lists it exactly once, nobody else lists it, and nothing owns itself at any depth.
12. A system is shown an optional component for exactly those of its entities that have it, each with its own value.
13. What a frame costs beyond its systems' own work doesn't grow with a value's size.
14. A system is never told that a component is missing from an entity that has it.
15. What a table costs in memory and in each system's time goes by the entities that it has now, and not by those that it once had.

## Other rules
- An ambiguity isn't an error. The pair runs in the order of `stages()`.
- Each system is in the earliest stage that it can have. Within that, of the systems whose predecessors have all been placed, the one that was declared first goes next.
- Conditions are all tested as the frame begins, so none sees what a system writes in the same frame.
- An order holds through a skipped system. If a is before b, and b is before c, then c waits for a even when b is skipped. It doesn't wait for what b merely conflicted with.
- Skipping moves no system to another stage, but a sync is left out if all of its deferring systems are skipped.
- A sync applies changes in the order of `stages()`, and each system's in the order that it asked for them. None is left when the frame ends.
- Deferring isn't a conflict. A system that isn't ordered after a deferring one sees its changes in the same frame only if it's in a later stage.
- Free numbers wait in a line: freed indexes, latest first and each with its next generation, and then new indexes. An entity that's created without asking takes the first, in its turn at the sync.
- The systems of a stage that declare that they ask for numbers are dealt that line in rotation, whether or not they're skipped. The sync takes the numbers that were told out of the line before it applies any change.
- A system that declares that it asks for numbers still has to declare that it defers.
- A number that was told, and whose entity hasn't had its turn at the sync, counts as gone. So attaching to it then deletes the part.
- A change to an entity that's gone does nothing.
- Rows don't keep their order when an entity is deleted, or has a component inserted or removed.
- A system runs even if no entity matches its queries, and isn't shown empty tables.
- `having` and `lacking` don't count as touching a component. Naming it as optional does, whether or not any entity has it yet.
- An optional component changes neither which entities a query matches nor their order, so it never makes two filters exclude each other.
- A component that a query names as optional, and also reads, writes or has to have, is required. It can be read, and written if either naming says so.
- A query that names a component as optional and also lacks it is refused.
- In a table that doesn't have an optional component, reading it, writing it or assigning a column to it panics. Only `insert` adds a component.
- In a batch that's copied from a system's columns, an undeclared component counts as absent, though asking about it still panics.
- A Column that's used as a resource isn't a component, so `is_present()` is false in a system that didn't declare it.
- A copy of a read-only column or resource is read-only, even in a field that the system writes.
- A system that assigns a whole Column or Resource to a field that it didn't declare as written panics when it ends, even if the new value was read-only too.
- A system panics if it replaces its context with a copy from another run, or takes a deferring system's commands when it doesn't defer, or another run's commands when either run asks for numbers.
- Those checks go by a schedule's own count of its loans, so they may miss a copy that was kept from a loan by another schedule.
- A copy of a system's commands counts its own numbers, as a copy of the world does. If a system asks through a copy and throws that away, nothing is created, and those numbers stay free for others.
- A schedule's first frame is always spread. After that, a frame expects as many workers as the last one had.
- If tables fill during a frame by more than they have before, its timing may tell nothing, and the choice to spread waits for the next frame that's timed.
- A `Job` may be one system, a whole stage or a moment of timing, so a game that supplies its own workers can't count systems by jobs.
- Workers that serve several frames at once have to give each `Outcome` to the frame that it came from. Frames have no identity, so if both have that job out, a mix-up isn't caught, and swaps their worlds' data.
