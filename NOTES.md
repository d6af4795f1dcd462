# Notes

## Rules that must always hold
1. Rolling back gives me exactly what was there at the checkpoint, as if I had copied the whole store. That includes stack items that I popped and replaced, each table's keys, values and order, and the tables that I've discarded since.
2. Committing changes no value and no order, and an outer checkpoint can still take back what an inner one committed.
3. I read what I last wrote. Writing to one cell, counter, stack or key, or discarding one table, never changes any other cell, counter, stack, key or table.
4. Closing a checkpoint closes those inside it, in the same way. Using a closed one is refused and changes nothing, even if a newer one has taken its place.
5. Within a store, two handles or two checkpoints are equal exactly when the same call made them, and a handle never reaches anything but what that call made. Once a rollback has removed that thing, or I've discarded it, its handle is refused, unless I roll back to a checkpoint that had the discarded table.
6. However often I write a cell, or set, remove and add a key, it's saved at most once per level, even after commits and discards, and nothing that I didn't write is saved, so a rollback costs only what I changed.
7. An attempt that fails leaves the store as it was, unless its action closed an outer checkpoint or replaced the store. One that returns keeps what its action did.
8. `update` leaves in its cell whatever my closure left, and fails only if the handle is stale or my closure fails. So does `update_key` for a key that's there. For one that's absent, it runs nothing and changes nothing.
9. My handles and checkpoints work in a copy of the store that's made after them, and changing the copy never changes the original.
10. A store never accepts a handle or a checkpoint from a store with another label, and refusing one changes nothing. Two from stores with different labels are never equal. A store's label never changes, and a copy keeps it.
11. A table lists exactly the keys that it holds, each once, in the order in which I added them. A new value keeps its key's place, and a key that I remove and add again goes last.
12. What's gone leaves nothing behind. A key leaves nothing in its table once the trail holds no save of it. A discarded table leaves no keys, values or saves once no open checkpoint can bring it back, and its room is used again, so making, filling and discarding tables doesn't make the store grow, even inside a checkpoint.
13. A long key may cost time for its own length, but I never pay that again for each of the other saves or levels that a commit goes over, and a discard's time doesn't grow with the keys of other tables.

## Other rules
- A write counts as a change even if the value is the same as before, since a T needn't have `==`.
- A `StaleHandle` from the closure of `update` or `update_key`, or a `ClosedCheckpoint` from `attempt`'s, looks the same as the call's own.
