# Notes

## Open questions about the spec
- **Should a store refuse another store's handles and checkpoints?** Here it can't tell, since every store numbers them from 0. If `a` and `b` each make a cell first, `b.set(cell_of_a, 9)` overwrites b's cell, and a checkpoint that `a` has closed can roll `b` back. The same goes for a store that's replaced by an earlier copy of itself. To refuse another store's, `Store.new` would need a name from its caller or a random number, which each importer would have to grant. That still wouldn't tell a store from its copies.
- **What should `attempt` do if its closure closes an outer checkpoint?** Here it fails with `ClosedCheckpoint`, and the closure's answer or failure is lost. So a closure that commits an outer checkpoint and then fails keeps its writes. The alternative is to refuse that commit or rollback, but then a solver couldn't jump back from inside an attempt.
- **Should importers be able to compare handles?** Here they can't use `==` on one, or on a value that holds one, or use one as a Map's key. So a solver that asks whether two variables are the same has to number them itself. Allowing it takes a line for each type, but handles from different stores could then be equal.
- **May a checkpoint be closed while others are open inside it?** The spec doesn't say. Here it may, and the inner ones close with it, in the same way. That lets a solver jump back several guesses at once.
- **Does "saved at most once per level" still hold after a commit?** Here it does. A commit drops each save that the outer level already has, so a long run of inner commits doesn't make the outer rollback slower.

## Rules that must always hold
1. Rolling back gives me exactly what was there at the checkpoint, as if I had copied the whole store. That includes stack items that I popped and replaced.
2. Committing changes no value, and an outer checkpoint can still take back what an inner one committed.
3. I read what I last wrote, and writing to one cell, counter or stack never changes another.
4. Using a closed checkpoint is refused and changes nothing, even if a newer one has taken its place.
5. A handle to something that a rollback removed is refused, and never reaches whatever was made later.
6. However often I write a cell, it's saved at most once per level, and nothing that I didn't write is saved, so a rollback costs only what I changed.
7. An attempt that fails leaves the store as it was, unless its action closed an outer checkpoint or replaced the store. One that returns keeps what its action did.
8. `update` leaves in its cell whatever my closure left, and fails only if the handle is stale or my closure fails.
9. My handles and checkpoints work in a copy of the store that's made after them, and changing the copy never changes the original.

## Other rules
- A write counts as a change even if the value is the same as before, since a T needn't have `==`.
- If `update`'s closure fails, what it has done to the value stays until a rollback.
- A `StaleHandle` from `update`'s closure, or a `ClosedCheckpoint` from `attempt`'s, is passed on like any other failure, and looks the same as the call's own.
- Checkpoints that `attempt`'s closure leaves open are closed with the attempt's own.
- `truncate` takes a Size, so passing it a negative number panics in the caller.
