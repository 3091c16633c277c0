# Notes

## Rules that must always hold
1. Two systems never run at once if one writes what the other touches, unless their filters exclude each other.
2. The world and its entity numbers, including those that systems are told, are the same on any number of threads.
3. A skipped system never holds up its successors.
4. A system that's ordered after another starts once that one has finished, and sees its creations and deletions.
5. A frame has no more sync stages than the declared order needs.
6. Every conflicting pair whose order was never specified is reported, and no other pair is.
7. A number belongs to one entity, and never finds another. No two living entities share one, a deleted entity's stays its own, and one that a system is told belongs to the entity that it created.
8. A deletion removes exactly the entity and what it owns, at every depth. Otherwise a change to one entity leaves every other alive, with its own values.
9. What a system writes either reaches the world or panics. It's never dropped.
10. An entity's owner is alive and lists it exactly once, nobody else lists it, and nothing owns itself at any depth.
11. A system is never told that a component is missing from an entity that has it. It's shown an optional one for exactly those of its entities that have it, each with its own value.
12. What a frame costs beyond its systems' own work doesn't grow with a value's size.
13. What a table costs in memory and in each system's time goes by the entities that it has now, and not by those that it once had.

## Other rules
**The plan**
- Each system is in the earliest stage that it can have. Within that, of the systems whose predecessors have all been placed, the one that was declared first goes next.
- An order holds through a skipped system. If a is before b, and b is before c, then c waits for a even when b is skipped. It doesn't wait for what b merely conflicted with.
- A sync is left out if all of its deferring systems are skipped.
- Deferring isn't a conflict. A system that isn't ordered after a deferring one sees its changes in the same frame only if it's in a later stage.

**Changes to entities**
- A sync applies changes in the order of `stages()`, and each system's in the order that it asked for them. None is left when the frame ends.
- A change to an entity that's gone does nothing. A number that was told counts as gone until its entity has had its turn at the sync, so attaching to it before then deletes the part.
- Rows don't keep their order when an entity is deleted, or has a component inserted or removed.
- Tables are in the order that they were first needed, even by a batch with no rows.

**Queries**
- A system runs even if no entity matches its queries.
- `having` and `lacking` don't count as touching a component. Naming it as optional does, whether or not any entity has it yet.
- In a batch that's copied from a system's columns, an undeclared component counts as absent.
- A Column that's used as a resource isn't a component, so `is_present()` is false in a system that didn't declare it.

**Misuse**
- A system panics if it replaces its context with a copy from another run, or takes a deferring system's commands when it doesn't defer, or another run's commands when either run asks for numbers.
- That panic comes when the system ends. So does the one for assigning to a field that wasn't declared as written, even if the new value was read-only too. Both go by a schedule's own count of its loans, so they may miss a copy that was kept from a loan by another schedule.

**Spreading and workers**
- A schedule's first frame is always spread. After that, a frame expects as many workers as the last one that ran a system had.
- If tables fill during a frame by more than they have before, its timing may tell nothing, and the choice to spread waits for the next frame that's timed.
- A `Job` may be one system, a whole stage or a moment of timing, so a game that supplies its own workers can't count systems by jobs.
- Workers that serve several frames at once have to give each `Outcome` to the frame that it came from. Frames have no identity, so if both have that job out, a mix-up isn't caught, and swaps their worlds' data.
