# Reviews

## 2027-01-06, at 0e2c199
**No bug found.** Everything was tried from a separate program that imports the package.

### What I tried
- **A model of my own** that copies everything at each checkpoint, over 20,000 random runs of 400 steps. They had nested commits and rollbacks, discards, stale handles, closed checkpoints, copied stores, optional values that are none, and empty and non-ASCII keys. Values, order, handles and the trail's exact size agreed after every step.
- **Edges:** discarding twice across nested attempts, an action that tries a closed checkpoint, a counter's overflow, and stack positions out of range. README.md's four examples print what they say.
- **Time, at 100,000 and at a million:** tables discarded out of order or under a million checkpoints, Int keys that differ only in their high bits, pairs and discarded handles as keys, small levels on a table that was once large, and values of a million items. Time grew about in step with size, to 3 s at most.
- **Memory:** making and discarding 20 million tables peaked no higher than 100,000 did, and nor did 10 million that were freed by nested commits. My measure can't see below 13 MB.
- **Eight pairs of value and key types,** including floats, maps, ranged Ints and a store inside a store. Each importer ran and proved, though its proof took 35 to 55 s.

### Known gaps, for the owner to decide
README.md or NOTES.md names each of these, so none counts as a bug. I saw each happen, and they could hurt a user.
1. **Putting back an earlier copy of a store lets an old handle reach a new table, and a label doesn't help.** Run `saved = copy store`, make table t, discard it, run `store = saved`, make table u, and set k to 2 in u. Now `t == u`, and looking up k by t gives 2.
2. **Two stores with no label take each other's handles.** If a and b each make a table, discarding a's table in b succeeds, and destroys b's own table. An action that swaps in such a store and then fails can also leave that store in place, with only the action's own failure to show for it.
3. **A failed attempt keeps its changes if its action committed an outer checkpoint.** An action set a cell, discarded a table, committed the outer checkpoint and failed. The write stayed, the table was gone for good, and the caller got `ClosedCheckpoint` in place of the reason.
4. **A failed `update` keeps what its closure did.** With no checkpoint open, a closure that writes 9 and then fails leaves 9, and the old value is lost.
5. **`truncate(stack, size(stack) - 1)` on an empty stack panics,** where `pop` returns none.
6. **An open checkpoint can hold much memory for things that are gone.** Adding and removing a million different keys under one checkpoint leaves an empty table, a million saves and 151 MB. A million three-key tables, each discarded under a checkpoint that had it and stays open, hold 942 MB. That's the open question in NOTES.md.

## 2027-01-06, at f3e7915
**One bug found, in running time.** I saw no wrong answer and no lost data. Everything was tried from a separate program that imports the package.

### Bug: one long key can make a commit take quadratic time
**Input.** A search sets 10,000 cells in each attempt, and then records their state as one key in a table of states that it has seen:

```stet
import vendor/backtrack { Store }

fn main() {
  size = 10_000
  var store = Store<Int, List<Int>>.new()
  cells = List.filled_by(size, _ => store.new_cell(0))
  seen = store.new_table()
  _ = store.checkpoint()
  for step in 0..1000 {
    state = List.filled_by(size, n => n + step)
    store.attempt((edit trial) => {
      for n, cell in cells { trial.set(cell, state[n]) }
      trial.put(seen, state, step)
    })
  }
}
```

**The right answer** is under a second. README.md allows any type of key, and says that a commit goes over the smaller of the two levels that it joins. With the `put` moved above the `for`, the program makes the same writes, ends with the same 1,000 keys and 11,000 saves, and takes 0.4 s.

**What it did.** It took 158 s as a release, and 170 s from `stet build`. The time grows with the square of the size:

| Size, for 100 steps | `put` first | `put` last |
|-|-|-|
| 1,000 | 0.005 s | 0.15 s |
| 5,000 | 0.02 s | 4 s |
| 10,000 | 0.04 s | 16 s |
| 20,000 | 0.07 s | 59 s |

Two more cases look like the same bug, though they need a longer key to hurt:
- **A Text key.** Write 100,000 cells and one key under an outer checkpoint. Under an inner one, write those cells again, and then put a new key of 1 MB. The inner commit takes 4.6 s, or 1.4 ms if the key is put before the cells are written.
- **`discard`,** whose time, by the ticket, mustn't grow with the rest of the store. Make table `other`, set a checkpoint, make table `block` with 100,000 short keys, and put one key in `other`. Discarding `block` takes 12 ms if that key has 1 byte, 39 ms if it has 10 kB, and 2.4 s if it has 1 MB.

### What else I tried
- **When values are dropped.** I stored values that can't be copied and that report their cleanup, over 10,000 random runs of 300 steps. After every step, the live ones were exactly those that the store could read, those that an open checkpoint could bring back, and two more kinds: all of a discarded table that's being kept, and the first value of a cell that was made under a checkpoint, until the outermost closes. None leaked or was dropped twice.
- **Passing the store's own values back to it,** as a value or a key, and changing a table while going over its keys.
- **Attempts** that return a new handle or an open checkpoint, return none early, or fail with contents from inside a nested `update`.
- **Odd types and input:** values that hold their own store's handles and checkpoints, `()` as value and key, optional keys, keys with NULs or that differ only in Unicode form, and the least and greatest Int as a count and a position. These, and the two items above, gave the same answers from `stet run`, `stet build`, JavaScript and Wasm.
- **Keys that could hash badly,** a million each: live cells, `(n, n)`, `(n, -n)`, lists of Bools, long texts that differ in the middle, and i128s that differ in the high half. None took over 3.4 s. Trying and dropping a key was also quick at 80 table sizes around powers of two.

### Known gaps, for the owner to decide
The six above still stand, since no code has changed. I have one to add, which is a limit of the language and no bug of the package.

7. **Attempts that nest by recursion can use up the stack.** 100,000 levels ran, and a million stopped the program with `Depth`. README.md's "nested to any depth" is about what's proved, and doesn't mention this.
