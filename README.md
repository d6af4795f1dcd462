# backtrack
Cells, counters, stacks and tables that share one undo trail. Set a checkpoint, try something, and then keep the changes or take them back, in time proportional to what changed. A constraint solver can use it to retract guesses, and a parser to try one reading of its input.

Add it to a Stet project with `stet add PATH/TO/THIS/FOLDER vendor/backtrack`, and then:

```stet
import vendor/backtrack { Store }

fn main() {
  var store = Store<Text>.new()
  scope = store.new_cell("global")
  symbols = store.new_stack()
  store.push(symbols, "x")

  outer = store.checkpoint()
  store.set(scope, "function")

  inner = store.checkpoint()
  _ = store.pop(symbols)
  store.push(symbols, "y")
  store.commit(inner)
  Console.print("{store.get(scope)} {store.top(symbols) else "-"}")  // function y

  store.rollback(outer)  // This takes back the inner changes too.
  Console.print("{store.get(scope)} {store.top(symbols) else "-"}")  // global x
}
```

A `Store<T>` keeps a T in each cell and stack item and under each key of a table, and an Int in each counter. For several kinds of value, make T a variant. demo/main.stet solves eight queens with it.

## Calls
| Call | What it does |
|-|-|
| `Store<T>.new(label = 0)` | Makes an empty store. Its label is any Int, which never changes, and a copy keeps it. |
| `checkpoint()` | Opens a checkpoint, inside any that are open. |
| `rollback(checkpoint)` | Restores what was there, including discarded tables, and removes whatever was made since. |
| `commit(checkpoint)` | Keeps the changes. An outer checkpoint can still take them back. |
| `attempt((edit trial) => …)` | Runs a closure under its own checkpoint. It commits if the closure returns, even with none or false, and rolls back if it fails. |
| `is_open(checkpoint)`, `depth()`, `trail_size()` | Say whether a checkpoint is open, how many are, and how many old values they keep. |
| `new_cell(value)`, `get(cell)`, `set(cell, value)` | Make, read and write a cell. |
| `update(cell, (edit value) => …)` | Changes a cell's value in place. |
| `new_counter(start = 0)`, `count(counter)`, `set_count(counter, n)`, `add(counter, n)` | Make, read and write a counter. `add` fails with `Overflow` if the sum doesn't fit. |
| `new_stack()`, `push(stack, item)`, `pop(stack)`, `truncate(stack, size)` | Make and change a stack. Popping an empty one returns none, but `truncate` panics on a negative size. |
| `size(stack)`, `top(stack)`, `item(stack, position)`, `items(stack)` | Read a stack. The bottom item is at 0. |
| `new_table()`, `put(table, key, value)`, `remove(table, key)`, `clear(table)` | Make and change a table. `put` adds a key or replaces its value, and `remove` says whether the key was there. |
| `update_key(table, key, (edit value) => …)` | Changes a key's value in place, and says whether the key was there. If it's absent, the closure doesn't run. |
| `lookup(table, key)`, `key_count(table)`, `keys(table)` | Read a table. Looking up an absent key returns none. |
| `discard(table)` | Removes a table, with all its keys and values. |
| `has_cell(cell)`, `has_counter(counter)`, `has_stack(stack)`, `has_table(table)` | Say whether a handle is still good. |

- **A commit or a rollback closes the checkpoint,** and any inside it. Using a closed one fails with `ClosedCheckpoint`, and changes nothing.
- **A rollback removes the cells, counters, stacks and tables that were made after its checkpoint.** Using their handles fails with `StaleHandle`, and changes nothing.
- **Handles and checkpoints are small values that you can copy, store and compare.** They have `==`, and can be a Map's key or a Set's member, whatever T is. Within one store, two are equal exactly when the same call made them, whatever they hold and even after a rollback or a discard. They belong to the store that made them, and to copies of it that are made afterward.
- **If your program has several stores, give each its own label,** as in `Store<Int>.new(label: 1)`. A store refuses a handle from a store with another label with `StaleHandle`, and such a checkpoint with `ClosedCheckpoint`, and changes nothing. The `has_` calls and `is_open` answer false, and two handles from stores with different labels are never equal.
- **Stores with the same label aren't told apart.** That goes for two with no label, and for a store and an earlier copy of it. One may take the other's handle or checkpoint for its own, and change the wrong thing without failing, and their handles may be equal.

## A symbol table
```stet
import vendor/backtrack { Store }

fn main() {
  var store = Store<Text>.new()
  symbols = store.new_table()
  store.put(symbols, "size", "type")
  store.put(symbols, "count", "variable")

  reading = store.checkpoint()
  _ = store.remove(symbols, "size")
  store.put(symbols, "area", "function")
  store.put(symbols, "size", "variable")
  Console.print(store.keys(symbols).join(" "))  // count area size

  store.rollback(reading)  // That reading of the input leaves no trace.
  Console.print(store.keys(symbols).join(" "))  // size count
  Console.print(store.lookup(symbols, "size") else "undeclared")  // type
}
```

- **`keys` lists them in the order in which they were added.** A new value keeps its key's place, and a key that's removed and added again goes last. A commit changes no order, and a rollback or a failed attempt restores it.
- **Keys are Text, unless you give the store a second type,** as in `Store<Text, (Int, Int)>` or `Store<Int, Cell<Int>>`. It can be any owned type that can be copied and be a Map's key. Keys are only compared, so a stale handle is as good as any. A table's handle is a `Table<T>`, whatever its keys are.

## Discarding a table
`clear` leaves a table in the store, with its room. Once a table is of no more use, discard it:

```stet
import vendor/backtrack { Store }

fn main() {
  var store = Store<Text>.new()
  block = store.new_table()
  store.put(block, "i", "variable")

  reading = store.checkpoint()
  store.discard(block)
  Console.print("{store.has_table(block)}")  // false

  store.rollback(reading)  // The block hadn't ended after all.
  Console.print(store.lookup(block, "i") else "undeclared")  // variable
  store.discard(block)  // No checkpoint is open, so this frees it.
}
```

- **A table can be empty or full, and tables can be discarded in any order.** Nothing else changes, and no value is copied.
- **Its handle is then stale.** Every call by it, including another `discard`, fails with `StaleHandle` and changes nothing. It can still be compared and used as a key, and it never reaches a later table or equals a later table's handle.
- **Rolling back to a checkpoint that had the table brings it back,** with its keys, values and order, and the same handle is good again. So does a failed attempt that discarded it.
- **Its memory is freed as soon as no open checkpoint had it.** That's at once if no checkpoint is open, or if the table was made since the innermost one. Otherwise the table is kept, and counts as one save, until the last checkpoint that had it is committed. Its saves are freed with it, so making, filling and discarding tables doesn't make the store grow, even inside a checkpoint.

## Jumping back from inside an attempt
An action may close a checkpoint that's outside its attempt, but `attempt` then fails with `ClosedCheckpoint`, and the action's own answer or failure is lost. So an action that commits an outer checkpoint and then fails keeps its writes. To jump back and keep the reason, fail with the checkpoint, and roll back to it outside the attempts:

```stet
import vendor/backtrack { Checkpoint, Store }

data Jump { target: Checkpoint, reason: Text }

fn main() {
  var store = Store<Int>.new()
  cell = store.new_cell(0)
  start = store.checkpoint()
  store.set(cell, 1)
  store.attempt((edit trial) => {
    trial.set(cell, 2)
    if trial.get(cell) == 2 { fail Jump { target: start, reason: "clash" } }
  }) catch Jump(jump) {
    store.rollback(jump.target)
    Console.print("{jump.reason} {store.get(cell)}")  // clash 0
  }
}
```

The checkpoint has to be one that was set before those attempts began, since each closes any that were set inside it.

## How deep attempts can nest
Attempts that nest by recursion are bounded by the program's stack, and running out of it stops the program. In a native build, 100,000 levels of a small action ran and a million didn't. A larger action or a smaller stack, such as a browser's, allows fewer. For a deeper search, open the checkpoints in a loop with `checkpoint`, keep them in a list, and close them with `commit` or `rollback`. Those are limited only by memory.

## Cost
Each cell, counter, stack position and key is saved at most once per level, even after inner levels are committed into it. A rollback takes one step for each save, each level and each thing that it removes. A commit goes over the smaller of the two levels that it joins, counting their saves and new tables, or over all the saves if it closes the outermost. `items` and `truncate` take a step for each item, `clear` takes one for each key that it removes, and `keys` sorts the keys that are there. The `discard` or commit that frees a table takes a step for each of its keys and saves. The other calls take constant time (amortized, and on average where a key is hashed).

**A key's length** costs time in the calls that are given that key, and in `keys` and `clear`, which copy it. Each save of the key pays for it once more, in the rollback, commit or `discard` that gets rid of that save, and a table may hash its first few keys once more as it grows. A commit doesn't pay for it again for the other saves and levels that it goes over, and a `discard` never reads another table's keys. So the order of your writes doesn't change what a long key costs. In memory, a key is kept once for its value, once for each save, and once more while it has any save.

An old value is moved to the trail, not copied. Only `update`, `update_key` and `pop` may copy one, when they're the first in their level to write that cell, key or stack position. `update` does so even for a cell that was made in that level. Keys may be copied, and a Str is copied to a Text even for a lookup.

A stack keeps room for the most items that it has ever had, a table for the most keys, the trail for the most saves, and the store for the most tables that it has kept at once. Apart from that, a key that's gone costs nothing once the trail holds no save of it, and nor does a table that's been freed. A key that's added and removed in one level still counts as one save there, for as long as its table is kept.

With a million Int cells, test/large.stet measured under 1 ns to write a cell that's already saved, 16 ns to checkpoint, write and roll back, and 19 ns to checkpoint, write and commit. With a million Text keys, it measured about 350 ns to checkpoint, add a key and commit or roll back, or 650 ns inside an outer checkpoint. Making a table, setting three keys and discarding it took about 150 ns.

## What's proved
The rules below are proved for a store of Text with Text keys, and for the closures in proved.stet. Other types and closures run the same code, but proving your program doesn't prove these rules for them. It only checks the package's internal consistency again, which can take up to a minute the first time.

A *run* is any list of calls on one store, including attempts, nested as deep as the program's stack allows, whose actions are runs too. A *save* is an old value on the trail, and a *level* is the part of the trail from one open checkpoint to the next.

**Checkpoints and handles**
- After any run, rolling back to a checkpoint that's still open gives a store that reads exactly as it did at the checkpoint.
- Setting or committing a checkpoint changes no value.
- A commit or a rollback is refused exactly when the checkpoint isn't open, and then changes nothing. Otherwise it closes that checkpoint and the inner ones, and no others. A closed checkpoint never opens again.
- A handle that a rollback removed stays stale. A call fails with `StaleHandle` if its handle is stale, and then changes nothing.
- A store never makes two equal handles or checkpoints, whatever run comes between them, even one that removes the first.

**Labels**
- No run changes a store's label.
- After any runs on two stores with different labels, neither accepts a handle or a checkpoint that the other makes. A call that's given one fails, as it does for a stale handle or a closed checkpoint, and changes nothing.
- Two such stores never make equal handles or checkpoints.

**Reads and writes**
- A cell or a counter reads back what was set, and a stack pushes, pops and truncates as a list does. No write changes anything else.
- `update` runs its closure once, on the cell's value, and the cell keeps what the closure leaves, even if that fails. It fails only for a stale handle, or because its closure did.
- Commits, rollbacks, and the calls that take a handle never panic, except that `put` does once keys have been added to one table 2^63 times. A closure of yours may still panic.

**Tables**
- What's said above of handles, labels, commits and rollbacks covers tables too. So a rollback gives each table the keys, values and order that it had, as does a failed attempt, and a commit changes none of them.
- A new table is empty. `keys` lists exactly the keys that `lookup` finds, each once, and `key_count` is how many there are.
- A key reads back what was put. A new key is listed last, and `put` and `update_key` leave an existing one in its place.
- `remove` says whether the key was there, removes it, and leaves the others in their order. `clear` leaves no keys.
- `update_key` treats a key that's there as `update` does a cell. If the key is absent, it doesn't run its closure, and neither it nor `remove` changes or saves anything.
- Writing a key changes no other key, table, cell, counter or stack, and `clear` changes nothing outside its table.

**Discarding**
- `discard` is refused exactly when the handle is stale, and then changes nothing. Otherwise the handle becomes stale, and no other table, cell, counter or stack changes.
- Runs include discards. So a rollback or a failed attempt brings back the tables that were discarded since its checkpoint, as they were, and a commit brings back none.
- No call but `rollback` and `attempt` makes a stale table's handle good again. If a table is discarded when no open checkpoint had it, its handle stays stale after any run.
- After any run, a discarded table's handle doesn't equal a new table's, and setting a key or discarding by it leaves that table alone.

**Attempts**
- `attempt` runs its action once. If the action returns, `attempt` succeeds and keeps its changes.
- If the action is a run and then fails, the store is as it was: its values, its handles, its open checkpoints and the size of its trail. `attempt` fails with the same type of failure, even if that's `StaleHandle` or `ClosedCheckpoint`.
- The exception to both is an action that closes the attempt's own checkpoint, by closing an outer one. Then `attempt` fails with a `ClosedCheckpoint` of its own, and leaves the store as the action did.

**What's saved**
- A write saves only the cell, counter, stack position or key that it writes, and only if a checkpoint is open and the innermost level hasn't saved that yet. So it adds one save at most, and `truncate` and `clear` at most one for each item or key that they remove. `discard` adds one at most. No other call adds any, apart from the writes inside an attempt.
- No level holds two saves of the same cell, counter, stack position or key. After any run, a checkpoint holds no save of a cell, counter, stack or key that wasn't written since it was set, where `clear` counts as writing all of a table's keys.
- A rollback takes the trail back to its size at the checkpoint.

**Where the proofs stop**
- Nothing says what a handle or a checkpoint refers to in another store with the same label.
- A run never replaces its store, in an attempt or outside one. If you put back an earlier copy, a handle that was made since the copy may equal a later one, and reach what that holds.
- `checkpoint`, `attempt` and the `new_` calls aren't proved never to panic.
- A file that says `must not panic` can't write to a store, but `claim never panics` on your own function can rely on the calls that are proved. If it calls `put`, add `except [tables.out_of_ranks]`.

**Only tested**
- That handles and checkpoints work in a copy of their store, which keeps its label, and that the copy and its original then leave each other alone.
- That a store of one type refuses the checkpoints of a store of another, and that a store with no label has the label 0.
- That `attempt` hands back its action's answer, and whatever a failure holds. The proved actions return nothing, and their failures hold nothing.
- That importers can use handles and checkpoints as keys, and can jump back from an attempt by failing with a checkpoint.
- That values are moved and not copied, and that `discard` copies none.
- That pairs and handles work as a table's keys, even the handles of discarded tables.
- That a key that's gone leaves nothing in its table once its saves are gone. The memory in use was measured by hand, and was the same after twenty million tried keys as after two thousand.
- That a discarded table's keys, values and saves are freed, that a commit frees the tables that only its checkpoint had, and that their room is used again. The memory in use was measured by hand, and was the same after thirty million tables as after a thousand, with and without checkpoints.
- The running times, including what a key's length costs. What a rollback has to restore is proved, but that it does no other work is only tested.

tests/model.tests compares the store with one that's copied at each checkpoint, over generated runs with nested attempts, discarded tables, copied stores and the handles of a store with another label, and checks the trail's exact size after each call. test/large.stet runs the store with a million cells, items, keys, tables and levels. test/long_keys.stet times commits and discards beside one very long key, and test/key_costs.stet does so over drawn runs.
