# Notes

## Open questions about the spec
- **May a checkpoint be closed while others are open inside it?** The spec doesn't say. Here it may, and the inner ones close with it, in the same way. That lets a solver jump back several guesses at once.
- **Does "saved at most once per level" still hold after a commit?** Here it does. A commit drops each save that the outer level already has, so a long run of inner commits doesn't make the outer rollback slower.

## Rules that must always hold
1. Rolling back gives me exactly what was there at the checkpoint, as if I had copied the whole store. That includes stack items that I popped and replaced.
2. Committing changes no value, and an outer checkpoint can still take back what an inner one committed.
3. I read what I last wrote, and writing to one cell, counter or stack never changes another.
4. Using a closed checkpoint is refused and changes nothing, even if a newer one has taken its place.
5. A handle to something that a rollback removed is refused, and never reaches whatever was made later.
6. However often I write a cell, it's saved at most once per level, so a rollback costs only what I changed.

## Other rules
- A write counts as a change even if the value is the same as before, since a T needn't have `==`.
- If `update`'s closure fails, what it has done to the value stays until a rollback.
- If `attempt`'s closure closes an outer checkpoint, `attempt` fails with `ClosedCheckpoint`, since it has nothing left to commit or roll back. Checkpoints that the closure leaves open are closed with the attempt's own.
