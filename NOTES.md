# Notes

## Open questions about the spec
- **May a checkpoint be closed while others are open inside it?** The spec doesn't say. Here it may, and the inner ones close with it, in the same way. That lets a solver jump back several guesses at once.
- **Does "saved at most once per level" still hold after a commit?** Here it does. A commit drops each save that the outer level already has, so a long run of inner commits doesn't make the outer rollback slower.

## Rules that must always hold
1. Rolling back gives me exactly what was there at the checkpoint, as if I had copied the whole store. That includes stack items that I popped and replaced.
2. Committing changes no value, and an outer checkpoint can still take back what an inner one committed.
3. I read what I last wrote, and writing to one cell, counter or stack never changes another.
4. Using a closed checkpoint is refused and changes nothing, even if a newer one has taken its place.
5. A handle to something that a rollback removed is refused, and never reaches whatever was made later.
6. However often I write a cell, it's saved at most once per level, and nothing that I didn't write is saved, so a rollback costs only what I changed.
7. An attempt that fails leaves the store as it was, unless its action closed an outer checkpoint or replaced the store. One that returns keeps what its action did.
8. `update` leaves in its cell whatever my closure left, and fails only if the handle is stale or my closure fails.
9. My handles and checkpoints work in a copy of the store that's made after them, and changing the copy never changes the original.

## Other rules
- A write counts as a change even if the value is the same as before, since a T needn't have `==`.
- If `update`'s closure fails, what it has done to the value stays until a rollback.
- If `attempt`'s closure closes an outer checkpoint, `attempt` fails with `ClosedCheckpoint`, since it has nothing left to commit or roll back. The store then stays as the closure left it, and any failure of the closure's is lost. Checkpoints that the closure leaves open are closed with the attempt's own.
