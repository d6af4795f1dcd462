# Notes

## Open questions about the spec
None.

## Rules that must always hold
1. Rolling back gives me exactly what was there at the checkpoint, as if I had copied the whole store. That includes stack items that I popped and replaced, each table's keys, values and order, and the tables that I've discarded since.
2. Committing changes no value and no order, and an outer checkpoint can still take back what an inner one committed.
3. I read what I last wrote, and writing to one cell, counter, stack or key never changes another, or another table.
4. Using a closed checkpoint is refused and changes nothing, even if a newer one has taken its place.
5. A handle to something that a rollback removed is refused, and never reaches whatever was made later.
6. However often I write a cell, or set, remove and add a key, it's saved at most once per level, even after commits and discards, and nothing that I didn't write is saved, so a rollback costs only what I changed.
7. An attempt that fails leaves the store as it was, unless its action closed an outer checkpoint or replaced the store. One that returns keeps what its action did.
8. `update` leaves in its cell whatever my closure left, and fails only if the handle is stale or my closure fails. So does `update_key` for a key that's there. For one that's absent, it runs nothing and changes nothing.
9. My handles and checkpoints work in a copy of the store that's made after them, and changing the copy never changes the original.
10. A store never accepts a handle or a checkpoint from a store with another label, and refusing one changes nothing. A store's label never changes, and a copy keeps it.
11. Within a store, two handles or two checkpoints are equal exactly when the same call made them, even after a rollback has removed one or I've discarded it. Two from stores with different labels are never equal.
12. Closing a checkpoint closes those inside it, in the same way.
13. A table lists exactly the keys that it holds, each once, in the order in which I added them. A new value keeps its key's place, and a key that I remove and add again goes last.
14. A key that's gone leaves nothing in its table once the trail holds no save of it.
15. Discarding a table changes no other table, cell, counter or stack.
16. A discarded table's handle is refused, unless I roll back to a checkpoint that had the table. It never reaches another table, and never equals another table's handle.
17. A discarded table leaves no keys, values or saves once no open checkpoint can bring it back, and its room is used again. So making, filling and discarding tables doesn't make the store grow, even inside a checkpoint.
18. A long key may cost time for its own length, but I never pay that again for each of the other saves or levels that a commit goes over.
19. A discard's time doesn't grow with the keys of other tables, however long they are.

## Other rules
- A write counts as a change even if the value is the same as before, since a T needn't have `==`.
- A key that's added and removed in one level still counts as one save there, for as long as its table is kept.
- If the closure of `update` or `update_key` fails, what it has done to the value stays until a rollback.
- A `StaleHandle` from the closure of `update` or `update_key`, or a `ClosedCheckpoint` from `attempt`'s, is passed on like any other failure, and looks the same as the call's own.
- An action may close an outer checkpoint. `attempt` then fails with `ClosedCheckpoint`, and the action's answer or failure is lost. So an action that commits an outer checkpoint and then fails keeps its writes.
- Checkpoints that `attempt`'s closure leaves open are closed with the attempt's own.
- `truncate` takes a Size, so passing it a negative number panics in the caller.
