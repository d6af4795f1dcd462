# backtrack
This Stet package has cells, counters, stacks and tables that share one undo trail. Set a checkpoint, try something, and then keep the changes or take them back, in time proportional to what changed. A constraint solver can use it to retract guesses, and a parser to try one reading of its input.

## Getting started
Add it to your project with `stet add PATH/TO/THIS/FOLDER vendor/backtrack`. Then save this as src/main.stet, and run `stet run src/main.stet`. The comments show what it prints.

```stet
import vendor/backtrack { Store }

fn main() {
  var store = Store<Text>.new()
  scope = store.new_cell("global")
  symbols = store.new_table()
  store.put(symbols, "size", "type")

  outer = store.checkpoint()
  store.set(scope, "function")

  inner = store.checkpoint()
  store.put(symbols, "area", "variable")
  store.commit(inner)
  Console.print("{store.get(scope)}: {store.keys(symbols).join(" ")}")  // function: size area

  store.rollback(outer)
  Console.print("{store.get(scope)}: {store.keys(symbols).join(" ")}")  // global: size
}
```

For a larger example, run `stet run demo/main.stet` in this folder. It solves eight queens, and prints the board.

## Calls
A `Store<T>` keeps a T in each cell and stack item and under each key of a table, and an Int in each counter. For several kinds of value, make T a variant.

While a checkpoint is open, the store keeps the old values that a rollback would need on its *trail*. Each of those is a *save*, and the part of the trail from one open checkpoint to the next is a *level*.

| Call | What it does |
|-|-|
| `Store<T>.new(label = 0)` | Makes an empty store. |
| `checkpoint()` | Opens a checkpoint, inside any that are open. |
| `rollback(checkpoint)` | Restores exactly what was there, as if the whole store had been copied. That includes popped items, the order of keys and discarded tables. It removes whatever was made since. |
| `commit(checkpoint)` | Keeps the changes. An outer checkpoint can still take them back. |
| `attempt((edit trial) => …)` | Runs an action under its own checkpoint, and passes on its answer or failure. It commits if the action returns, even with none or false, and rolls back if it fails. |
| `is_open(checkpoint)`, `depth()`, `trail_size()` | Say whether a checkpoint is open, how many are, and how many saves they keep. |
| `new_cell(value)`, `get(cell)`, `set(cell, value)` | Make, read and write a cell. |
| `update(cell, (edit value) => …)` | Changes a cell's value in place. If the closure fails, its failure is passed on, and what it has done stays until a rollback. |
| `new_counter(start = 0)`, `count(counter)`, `set_count(counter, n)`, `add(counter, n)` | Make, read and write a counter. `add` fails with `Overflow` if the sum doesn't fit. |
| `new_stack()`, `push(stack, item)`, `pop(stack)`, `truncate(stack, size)` | Make and change a stack. Popping an empty one returns none, but `truncate` panics on a negative size. |
| `size(stack)`, `top(stack)`, `item(stack, position)`, `items(stack)` | Read a stack. The bottom item is at 0. |
| `new_table()`, `put(table, key, value)`, `remove(table, key)`, `clear(table)` | Make and change a table. `put` adds a key or replaces its value, and `remove` says whether the key was there. |
| `update_key(table, key, (edit value) => …)` | Changes a key's value as `update` does a cell's, and says whether the key was there. If it's absent, the closure doesn't run. |
| `lookup(table, key)`, `key_count(table)` | Read a table. Looking up an absent key returns none. |
| `keys(table)` | Lists the keys in the order in which they were added. A new value keeps its key's place, and a key that's removed and added again goes last. |
| `discard(table)` | Removes a table, with all its keys and values. Tables can be discarded in any order. |
| `has_cell(cell)`, `has_counter(counter)`, `has_stack(stack)`, `has_table(table)` | Say whether a handle is still good. |

Keys are Text, unless you give the store a second type, as in `Store<Text, (Int, Int)>` or `Store<Int, Cell<Int>>`. It can be any owned type that can be copied and be a Map's key. A table's handle is a `Table<T>`, whatever its keys are.

## Handles and checkpoints
- **A commit or a rollback closes the checkpoint,** and any inside it. Using a closed one fails with `ClosedCheckpoint`, and changes nothing.
- **A handle goes stale when a rollback or a discard removes what it refers to.** Using it fails with `StaleHandle`, and changes nothing. If a rollback brings back a discarded table, the same handle is good again.
- **Both are small values that you can copy, compare and use as keys,** whatever T is, and even once they're stale or closed. Within one store, two are equal exactly when the same call made them.
- **They also work in copies of their store that are made afterward.** A copy keeps the store's label, and changing it leaves the original alone.
- **If you have several stores, give each its own label,** which can be any Int. A store treats a handle from a store with another label as stale, and such a checkpoint as closed, and neither equals any of its own.
- **Stores with the same label aren't told apart.** That goes for two with no label, and for a store and an earlier copy of it, even one that you put back in its place. One may take the other's handle or checkpoint for its own, and change the wrong thing without failing, and their handles may be equal.

## Nested attempts
If an action closes a checkpoint that's outside its attempt, the store stays as the action left it, even if the action then fails. `attempt` fails with `ClosedCheckpoint`, and the action's own answer or failure is lost. To jump back and keep the reason, fail with a checkpoint that was set before the attempts began, and roll back to it outside them:

```stet
import vendor/backtrack { Checkpoint, Store }

data Jump { target: Checkpoint, reason: Text }

fn main() {
  var store = Store<Int>.new()
  cell = store.new_cell(0)
  start = store.checkpoint()
  store.set(cell, 1)
  store.attempt((edit trial) => {
    trial.set(cell, 2)
    if trial.get(cell) == 2 { fail Jump { target: start, reason: "clash" } }
  }) catch Jump(jump) {
    store.rollback(jump.target)
    Console.print("{jump.reason} {store.get(cell)}")  // clash 0
  }
}
```

Attempts that nest by recursion can use up the program's stack, which stops the program. In a native build, 100,000 nested attempts with a small action ran, and a million didn't. A larger action or a browser's stack allows fewer. For a deeper search, call `checkpoint` in a loop and keep the checkpoints in a list, which is limited only by memory.

## Cost
**Time.** A rollback takes one step for each save, each level and each thing that it removes. A commit goes over the smaller of the two levels that it joins, counting their saves and new tables, or over all the saves if it closes the outermost. `items`, `truncate` and `clear` take a step for each item or key that they return or remove, and `keys` sorts the keys. Freeing a table takes a step for each of its keys and saves. The other calls take constant time (amortized, and on average where a key is hashed). In test/large.stet, a checkpoint, one write and a rollback or commit take about 20 ns among a million Int cells, and 350 to 750 ns among a million Text keys.

**Long keys.** A key's length costs time in the calls that are given that key, and in `keys` and `clear`. It costs once more when each of the key's saves is undone or dropped, and a table may hash its first few keys again as it grows. A commit doesn't pay for it for the other saves and levels that it goes over, and a `discard` never reads another table's keys.

**Copies.** An old value is moved to the trail, not copied. Only `update`, `update_key` and `pop` may copy one, when they're the first in their level to write that cell, key or stack position, even a cell that was made in that level. Keys may be copied, and a Str is copied to a Text even for a lookup.

**Memory.** A stack keeps room for the most items that it has ever had, a table for the most keys (even after `clear`), the trail for the most saves, and the store for the most tables. A key is kept once for its value, once for each save, and once more while it has any save. One that's added and removed under a checkpoint still has a save, so a checkpoint that stays open can hold many keys that are gone.

A discarded table is kept whole, and adds one save, for as long as an open checkpoint could bring it back. As soon as none can, it's freed along with its saves, and its room is used again. So making, filling and discarding tables doesn't make the store grow, even inside a checkpoint.

## What's proved
These rules are proved for a store of Text with Text keys, and for the closures in proved.stet, whose actions can make any calls, including other attempts.

- **A rollback leaves the store reading exactly as it did at the checkpoint,** with a trail of the same size, whatever calls came between. So does a failed attempt, unless its action closed an outer checkpoint. Setting or committing a checkpoint changes nothing that a handle reads.
- **You read what you wrote.** Cells, counters, stacks and tables behave as "Calls" says, and `keys` lists exactly the keys that `lookup` finds, each once. No write or discard changes anything else.
- **A closure runs once,** unless its handle is stale or its key is absent. Its changes are kept or undone as described above, and the call succeeds or fails as the closure did, unless an action closed an outer checkpoint.
- **Closed checkpoints, stale handles and those from a store with another label are refused,** and change nothing. Open checkpoints and good handles are accepted. Closing a checkpoint closes just it and those inside it, for good. A handle stays stale too, unless a rollback brings back its discarded table.
- **No two calls make equal handles or checkpoints,** in one store or in two with different labels, and a label never changes. A discarded table's handle never reaches a later table.
- **Only what's written is saved, and at most once per level,** even after inner levels are committed. A write or a discard adds one save at most, and `truncate` and `clear` at most one for each item or key that they remove.
- **Commits, rollbacks and the calls that take a handle never panic,** apart from `truncate` on a negative size, `put` once keys have been added to one table 2^63 times, and your own closures.

The proofs don't cover mixing up stores with the same label, or replacing a store, in an attempt or outside one. `checkpoint`, `attempt` and the `new_` calls aren't proved never to panic.

Other types and closures run the same code, but proving your program doesn't prove these rules for them. It only checks the package's internal consistency again, which can take up to a minute the first time. A file that says `must not panic` can't write to a store, but `claim never panics` on your own function can rely on the calls that are proved. If it calls `put`, add `except [tables.out_of_ranks]`.

## What's only tested
- All that "Cost" says of time, copies and freed memory is only tested. Memory in use was measured by hand, and didn't grow over twenty million tried keys or thirty million discarded tables.
- Handles and checkpoints work in a copy of their store, and the copy and its original leave each other alone.
- A store with no label has the label 0, and labels also keep apart the checkpoints of stores of different types.
- `attempt` hands back its action's answer, and whatever a failure holds, as in the jump above. The proved actions return nothing, and their failures hold nothing.
- Handles and checkpoints work as a Map's keys, and pairs and handles as a table's.

## Working on the package
Run `stet prove --thorough`, and then `stet test --thorough --scripts`.

backtrack.stet has the calls and their claims, whose terms are in definitions.stet and whose lemmas are in lemmas.stet. proved.stet has the claims about many calls. trail.stet saves and restores the values that slots.stet and tables.stet hold, and roster.stet tracks which tables are in use.

tests/model.tests compares the store, over generated runs, with a model that's copied at each checkpoint. The scripts in test/ run it with a million cells, items, keys, tables and levels, and time it beside one very long key.
