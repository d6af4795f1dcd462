# Reviews

## 2027-01-06, at 0e2c199
**No bug found.** Everything was tried from a separate program that imports the package.

### What I tried
- **A model of my own** that copies everything at each checkpoint, over 20,000 random runs of 400 steps. They had nested commits and rollbacks, discards, stale handles, closed checkpoints, copied stores, optional values that are none, and empty and non-ASCII keys. Values, order, handles and the trail's exact size agreed after every step.
- **Edges:** discarding twice across nested attempts, an action that tries a closed checkpoint, a counter's overflow, and stack positions out of range. README.md's four examples print what they say.
- **Time, at 100,000 and at a million:** tables discarded out of order or under a million checkpoints, Int keys that differ only in their high bits, pairs and discarded handles as keys, small levels on a table that was once large, and values of a million items. Time grew about in step with size, to 3 s at most.
- **Memory:** making and discarding 20 million tables peaked no higher than 100,000 did, and nor did 10 million that were freed by nested commits. My measure can't see below 13 MB.
- **Eight pairs of value and key types,** including floats, maps, ranged Ints and a store inside a store. Each importer ran and proved, though its proof took 35 to 55 s.

### Known gaps, for the owner to decide
README.md or NOTES.md names each of these, so none counts as a bug. I saw each happen, and they could hurt a user.
1. **Putting back an earlier copy of a store lets an old handle reach a new table, and a label doesn't help.** Run `saved = copy store`, make table t, discard it, run `store = saved`, make table u, and set k to 2 in u. Now `t == u`, and looking up k by t gives 2.
2. **Two stores with no label take each other's handles.** If a and b each make a table, discarding a's table in b succeeds, and destroys b's own table. An action that swaps in such a store and then fails can also leave that store in place, with only the action's own failure to show for it.
3. **A failed attempt keeps its changes if its action committed an outer checkpoint.** An action set a cell, discarded a table, committed the outer checkpoint and failed. The write stayed, the table was gone for good, and the caller got `ClosedCheckpoint` in place of the reason.
4. **A failed `update` keeps what its closure did.** With no checkpoint open, a closure that writes 9 and then fails leaves 9, and the old value is lost.
5. **`truncate(stack, size(stack) - 1)` on an empty stack panics,** where `pop` returns none.
6. **An open checkpoint can hold much memory for things that are gone.** Adding and removing a million different keys under one checkpoint leaves an empty table, a million saves and 151 MB. A million three-key tables, each discarded under a checkpoint that had it and stays open, hold 942 MB. That's the open question in NOTES.md.
