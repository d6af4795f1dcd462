// Runs the store at large sizes, checks its answers, and prints what each kind of work costs.
// The sizes are such that a rollback or a commit that went over the whole store or trail would keep
// this from finishing.
import backtrack { Cell, Checkpoint, Store, Table }
import ./timing

const million = 1_000_000

data DeadEnd {}

// Runs some work, and prints its time for each repeat.
fn measure<E>(name: Str, repeats: Int, work: fn() -> Bool fails E) {
  nanoseconds = timing.time_of(name, work).float_seconds() * 1e9 / F64(repeats)
  Console.print("{nanoseconds.to_fixed(1).pad_start(7)} ns  {name}")
}

fn holds_positions(store: Store<Int>, cells: [Cell<Int>]) -> Bool {
  for n, cell in cells {
    if store.get(cell) != n { return false }
  }

  true
}

fn rewrite_one_cell(edit store: Store<Int>, cell: Cell<Int>, repeats: Int) -> Bool {
  before = store.get(cell)
  checkpoint = store.checkpoint()
  for n in 0..repeats { store.set(cell, n) }
  saves = store.trail_size()
  store.rollback(checkpoint)
  saves == 1 and store.get(cell) == before
}

fn undo_small_changes(edit store: Store<Int>, cells: [Cell<Int>], passes: Int) -> Bool {
  for _ in 0..passes {
    for cell in cells {
      checkpoint = store.checkpoint()
      store.set(cell, -1)
      store.rollback(checkpoint)
    }
  }

  holds_positions(store, cells)
}

fn commit_small_changes(edit store: Store<Int>, cells: [Cell<Int>], passes: Int) -> Bool {
  outer = store.checkpoint()
  for _ in 0..passes {
    for cell in cells {
      inner = store.checkpoint()
      store.set(cell, -1)
      store.commit(inner)
    }
  }

  saves = store.trail_size()
  store.rollback(outer)
  saves == cells.size and holds_positions(store, cells)
}

// The attempts on every second cell fail.
fn attempt_small_changes(edit store: Store<Int>, cells: [Cell<Int>], passes: Int) -> Bool {
  outer = store.checkpoint()
  for _ in 0..passes {
    for n, cell in cells {
      store.attempt((edit trial) => {
        trial.update(cell, (edit value) => { value += 1 })
        if n % 2 == 1 { fail DeadEnd {} }
      }) catch DeadEnd(_) {}
    }
  }

  for n, cell in cells {
    if store.get(cell) != if n % 2 == 1 { n } else { n + passes } { return false }
  }

  saves = store.trail_size()
  store.rollback(outer)
  saves == cells.size.ceil_div(2) and holds_positions(store, cells)
}

// Each level writes a cell of its own and one that they all write. They're committed from the
// inside out, as a recursive parser's would be.
fn commit_deep_nest(edit store: Store<Int>, cells: [Cell<Int>]) -> Bool {
  outer = store.checkpoint()
  var nest = List<Checkpoint>()
  for cell in cells {
    nest.push(store.checkpoint())
    store.set(cell, -1)
    store.set(cells[0], -2)
  }

  for checkpoint in reverse nest { store.commit(checkpoint) }
  saves = store.trail_size()
  store.rollback(outer)
  saves == cells.size and holds_positions(store, cells)
}

fn refill_stack(size: Int, passes: Int) -> Bool {
  var store = Store<Int>.new()
  stack = store.new_stack()
  for n in 0..size { store.push(stack, n) }
  for _ in 0..passes {
    checkpoint = store.checkpoint()
    while store.pop(stack) is not none {}
    for _ in 0..size { store.push(stack, -1) }
    store.rollback(checkpoint)
  }

  store.items(stack) == List.filled_by(size, n => n)
}

// Each pass takes only two items from the stack, so it mustn't go over the rest.
fn truncate_tall_stack(size: Int, passes: Int) -> Bool {
  var store = Store<Int>.new()
  stack = store.new_stack()
  for n in 0..size { store.push(stack, n) }
  for _ in 0..passes {
    checkpoint = store.checkpoint()
    store.truncate(stack, size - 2)
    if store.trail_size() != 2 { return false }
    store.rollback(checkpoint)
  }

  checkpoint = store.checkpoint()
  store.truncate(stack, 0)
  saves = store.trail_size()
  store.rollback(checkpoint)
  saves == size and store.items(stack) == List.filled_by(size, n => n)
}

// A large value must be copied once at most, though it's changed and moved a million times.
fn grow_large_value(repeats: Int) -> Bool {
  var store = Store<List<Int>>.new()
  cell = store.new_cell([])
  stack = store.new_stack()
  store.push(stack, [])
  _ = store.checkpoint()
  for n in 0..repeats {
    store.update(cell, (edit numbers) => numbers.push(n))
    var top = store.pop(stack) else return false
    top.push(n)
    store.push(stack, top)
  }

  store.get(cell).size == repeats and store.top(stack) == store.get(cell)
}

// Declares each name under a checkpoint of its own, and drops every fourth.
fn declare_names(count: Int, has_outer: Bool) -> Bool {
  var store = Store<Int>.new()
  table = store.new_table()
  outer: Checkpoint? = if has_outer { store.checkpoint() } else { none }
  for n in 0..count {
    checkpoint = store.checkpoint()
    store.put(table, "name{n}", n)
    if n % 4 == 0 { store.rollback(checkpoint) } else { store.commit(checkpoint) }
  }

  kept = List.filled_by(count, n => n).filter(n => n % 4 != 0)
  if store.keys(table) != kept.map(n => "name{n}") { return false }
  if kept.any(n => store.lookup(table, "name{n}") != n) { return false }
  checkpoint = outer else return store.trail_size() == 0
  store.rollback(checkpoint)
  store.key_count(table) == 0
}

// The keys that were tried mustn't slow the listings that follow.
fn try_and_drop_keys(repeats: Int) -> Bool {
  var store = Store<Int>.new()
  table = store.new_table()
  for key in ["c", "a", "b"] { store.put(table, key, 0) }
  for n in 0..repeats {
    checkpoint = store.checkpoint()
    store.put(table, "tried{n}", n)
    store.rollback(checkpoint)
  }

  for n in 0..repeats {
    key = "removed{n}"
    store.put(table, key, n)
    if not store.remove(table, key) { return false }
  }

  for _ in 0..repeats / 10 {
    if store.keys(table) != ["c", "a", "b"] { return false }
  }

  true
}

fn counting_table(edit store: Store<Int, Int>, size: Int) -> Table<Int> {
  table = store.new_table()
  for n in 0..size { store.put(table, n, n) }
  table
}

// Removes each key in a level of its own, so a rollback has to put it back among the rest.
fn remove_from_large_table(size: Int) -> Bool {
  var store = Store<Int, Int>.new()
  table = counting_table(edit store, size)
  for n in 0..size {
    checkpoint = store.checkpoint()
    if not store.remove(table, n) { return false }
    store.rollback(checkpoint)
  }

  store.keys(table) == List.filled_by(size, n => n)
}

// The trail keeps every key that's cleared, and later clears and listings mustn't go over those.
fn clear_again_and_again(size: Int) -> Bool {
  var store = Store<Int, Int>.new()
  table = counting_table(edit store, size)
  checkpoint = store.checkpoint()
  for n in size..2 * size {
    store.clear(table)
    store.put(table, n, n)
    if store.keys(table) != [n] { return false }
  }

  saves = store.trail_size()
  store.rollback(checkpoint)
  saves == 2 * size and store.keys(table) == List.filled_by(size, n => n)
}

// Each level adds a key of its own, and changes one that they all change.
fn commit_deep_nest_of_keys(depth: Int) -> Bool {
  var store = Store<Int, Int>.new(), nest = List<Checkpoint>()
  table = counting_table(edit store, 1)
  outer = store.checkpoint()
  for n in 1..=depth {
    nest.push(store.checkpoint())
    store.put(table, n, n)
    if not store.update_key(table, 0, (edit value) => { value += 1 }) { return false }
  }

  for checkpoint in reverse nest { store.commit(checkpoint) }
  if store.trail_size() != depth + 1 or store.lookup(table, 0) != depth { return false }
  store.rollback(outer)
  store.keys(table) == [0] and store.lookup(table, 0) == 0
}

// A large value must be copied once at most, and never by a lookup.
fn grow_large_entry(repeats: Int) -> Bool {
  var store = Store<List<Int>>.new()
  table = store.new_table()
  store.put(table, "numbers", [])
  _ = store.checkpoint()
  for n in 0..repeats {
    if not store.update_key(table, "numbers", (edit numbers) => numbers.push(n)) { return false }
    if store.lookup(table, "numbers")?.size != n + 1 { return false }
  }

  true
}

// Makes a table for each block's names, and discards it two blocks later.
fn discard_blocks(count: Int) -> Bool {
  var store = Store<Int>.new(), recent = Deque<Table<Int>>()
  globals = store.new_table()
  store.put(globals, "g", 1)
  var first: Table<Int>? = none, last_discarded: Table<Int>? = none
  for n in 0..count {
    table = store.new_table()
    for key in ["i", "j", "total"] { store.put(table, key, n) }
    recent.push_back(table)
    if n == 0 { first = table }
    if n >= 2 {
      finished = recent.pop_front() else return false
      store.discard(finished)
      last_discarded = finished
    }
  }

  for at, table in recent {
    if store.keys(table) != ["i", "j", "total"] { return false }
    if store.lookup(table, "total") != count - 2 + at { return false }
  }

  [first, last_discarded].all(gone => gone is some(table) and not store.has_table(table))
    and recent.size == 2
    and store.lookup(globals, "g") == 1
}

// Each block is an attempt inside one outer checkpoint, whose trail mustn't grow. Every fourth
// fails, which brings back the table that it discarded.
fn discard_blocks_in_attempts(count: Int) -> Bool {
  var store = Store<Int>.new()
  first = store.new_table()
  store.put(first, "g", 1)
  outer = store.checkpoint()
  var latest = first
  for n in 0..count {
    store.attempt((edit trial) => {
      table = trial.new_table()
      trial.put(table, "name{n}", n)
      trial.discard(latest)
      if n % 4 == 1 { fail DeadEnd {} }
      latest = table
    }) catch DeadEnd(_) {}

    if store.trail_size() != 2 { return false }
  }

  store.rollback(outer)
  store.lookup(first, "g") == 1 and not store.has_table(latest)
}

// The innermost level discards many old tables, which the commits around it mustn't go over. The
// outermost level has made as many, which the small commits inside it mustn't go over.
fn discard_in_deep_nest(depth: Int) -> Bool {
  var store = Store<Int, Int>.new()
  outer = store.checkpoint()
  tables = List.filled_by(2 * depth, _ => counting_table(edit store, 1))
  nest = List.filled_by(depth, _ => store.checkpoint())
  for table in tables[..depth] { store.discard(table) }
  for checkpoint in reverse nest { store.commit(checkpoint) }
  if store.trail_size() != depth { return false }

  for table in tables[depth..] { store.attempt((edit trial) => trial.discard(table)) }
  store.is_open(outer) and store.trail_size() == 0
}

// Marking a large table and bringing it back mustn't go over its keys.
fn discard_large_table(size: Int) -> Bool {
  var store = Store<Int, Int>.new()
  _ = store.checkpoint()
  table = counting_table(edit store, size)
  for _ in 0..size {
    checkpoint = store.checkpoint()
    store.discard(table)
    store.rollback(checkpoint)
  }

  if store.keys(table) != List.filled_by(size, n => n) { return false }
  store.discard(table)
  store.trail_size() == 0
}

fn main() {
  var store = Store<Int>.new(), cells = List<Cell<Int>>()
  for n in 0..million { cells.push(store.new_cell(n)) }

  measure(
    "write a cell that's already saved",
    10 * million,
    () => rewrite_one_cell(edit store, cells[0], 10 * million),
  )
  measure(
    "checkpoint, write and roll back",
    10 * million,
    () => undo_small_changes(edit store, cells, 10),
  )
  measure(
    "checkpoint, write and commit",
    10 * million,
    () => commit_small_changes(edit store, cells, 10),
  )
  measure(
    "attempt an update, which fails half the time",
    10 * million,
    () => attempt_small_changes(edit store, cells, 10),
  )
  measure(
    "one level of a nest that's a million deep",
    million,
    () => commit_deep_nest(edit store, cells),
  )
  measure("pop, replace and restore an item", 10 * million, () => refill_stack(million, 10))
  measure(
    "truncate a tall stack by two items, and roll back",
    10 * million,
    () => truncate_tall_stack(million, 10 * million),
  )
  measure("grow a list in a cell, and one on a stack", million, () => grow_large_value(million))
  measure("declare a name", million, () => declare_names(million, has_outer: false))
  measure(
    "declare a name, inside an outer checkpoint",
    million,
    () => declare_names(million, has_outer: true),
  )
  measure("try a new key, and drop it", 20 * million, () => try_and_drop_keys(10 * million))
  measure("remove a key, and roll back", million, () => remove_from_large_table(million))
  measure("clear a table, and add a key", million, () => clear_again_and_again(million))
  measure("one level of a nest of keys", million, () => commit_deep_nest_of_keys(million))
  measure("grow a list in a table", million, () => grow_large_entry(million))
  measure("make, fill and discard a table", million, () => discard_blocks(million))
  measure("replace a table in an attempt", million, () => discard_blocks_in_attempts(million))
  measure("discard a table in a deep nest", million, () => discard_in_deep_nest(million / 2))
  measure("discard a large table, and roll back", million, () => discard_large_table(million))
}
