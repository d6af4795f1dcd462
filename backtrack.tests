test "a rollback restores a cell, one level at a time" {
  var store = Store<Text>.new()
  name = store.new_cell("first")
  outer = store.checkpoint()
  store.set(name, "second")
  inner = store.checkpoint()
  store.set(name, "third")
  expect store.get(name) == "third" and store.depth() == 2
  store.rollback(inner)
  expect store.get(name) == "second" and store.is_open(outer)
  store.rollback(outer)
  expect store.get(name) == "first" and store.depth() == 0
}

test "rolling back an outer checkpoint closes the inner ones" {
  var store = Store<Int>.new()
  cell = store.new_cell(1)
  outer = store.checkpoint()
  inner = store.checkpoint()
  store.set(cell, 2)
  store.rollback(outer)
  expect store.get(cell) == 1 and not store.is_open(inner)
}

test "a closed checkpoint isn't mistaken for the one that takes its place" {
  var store = Store<Int>.new()
  cell = store.new_cell(1)
  closed = store.checkpoint()
  store.rollback(closed)
  newer = store.checkpoint()
  store.set(cell, 2)
  expect store.rollback(closed) fails ClosedCheckpoint {}
  expect store.get(cell) == 2 and store.is_open(newer)
}

test "a removed cell isn't mistaken for the one that takes its place" {
  var store = Store<Int>.new()
  checkpoint = store.checkpoint()
  removed = store.new_cell(1)
  store.set(removed, 2)
  store.rollback(checkpoint)
  newer = store.new_cell(3)
  expect newer.index == removed.index and not store.has_cell(removed)
  expect store.get(removed) fails StaleHandle {}
  expect store.set(removed, 4) fails StaleHandle {}
  expect store.update(removed, (edit value) => { value = 4 }) fails StaleHandle {}
  expect store.get(newer) == 3
}

test "a cell is saved once per level, even if inner levels come and go" {
  var store = Store<Int>.new()
  cell = store.new_cell(0)
  store.set(cell, 1)
  expect store.trail_size() == 0

  _ = store.checkpoint()
  for n in 0..100 {
    store.set(cell, n)
    inner = store.checkpoint()
    store.set(cell, -1)
    store.set(cell, -2)
    expect store.trail_size() == 2
    store.rollback(inner)
  }

  expect store.trail_size() == 1
}

test "an outer checkpoint can take back what an inner one committed" {
  var store = Store<Text>.new()
  name = store.new_cell("first")
  outer = store.checkpoint()
  inner = store.checkpoint()
  store.set(name, "second")
  made_inside = store.new_cell("new")
  store.commit(inner)
  expect store.get(name) == "second" and store.get(made_inside) == "new"
  expect store.commit(inner) fails ClosedCheckpoint {}
  expect store.rollback(inner) fails ClosedCheckpoint {}
  store.rollback(outer)
  expect store.get(name) == "first" and not store.has_cell(made_inside)
}

test "committing the outermost checkpoint empties the trail, and the next one saves afresh" {
  var store = Store<Int>.new()
  cell = store.new_cell(1)
  outer = store.checkpoint()
  store.set(cell, 2)
  inner = store.checkpoint()
  store.set(cell, 3)
  store.commit(outer)
  expect store.trail_size() == 0 and not store.is_open(inner)

  later = store.checkpoint()
  store.set(cell, 4)
  store.rollback(later)
  expect store.get(cell) == 3
}

// Each number has a bit for each cell that a level writes, so this tries every overlap of two
// levels, with either as the larger.
test "a commit leaves one save for each cell that either level wrote" {
  outer_writes = u8(each(0..16))
  inner_writes = u8(each(0..16))
  var store = Store<Int>.new(), cells = List<Cell<Int>>()
  for n in 0..4 { cells.push(store.new_cell(n)) }

  outer = store.checkpoint()
  write_some(edit store, cells, outer_writes)
  inner = store.checkpoint()
  write_some(edit store, cells, inner_writes)
  store.commit(inner)
  expect store.trail_size() == (outer_writes | inner_writes).count_ones()

  write_some(edit store, cells, 15)
  expect store.trail_size() == 4
  store.rollback(outer)
  expect cells.map(cell => store.get(cell)) == [0, 1, 2, 3]
}

fn write_some(edit store: Store<Int>, cells: [Cell<Int>], bits: u8) {
  for n, cell in cells {
    if (bits >> n) & 1 == 1 { store.set(cell, store.get(cell) + 10) }
  }
}

test "a counter shares the trail with cells, and is saved once" {
  var store = Store<Text>.new()
  name = store.new_cell("first")
  total = store.new_counter(5)
  checkpoint = store.checkpoint()
  store.set(name, "second")
  store.set_count(total, 10)
  store.add(total, -3)
  expect store.count(total) == 7 and store.trail_size() == 2
  store.rollback(checkpoint)
  expect store.count(total) == 5 and store.get(name) == "first"
}

test "an overflow is refused, and changes nothing" {
  (limit, step) = each((Int.max_value(), 1), (Int.min_value(), -1))
  var store = Store<Text>.new()
  counter = store.new_counter(limit - step)
  store.add(counter, step)
  _ = store.checkpoint()
  expect store.add(counter, step) fails Overflow {}
  expect store.count(counter) == limit and store.trail_size() == 0
}

test "a removed counter isn't mistaken for the one that takes its place" {
  var store = Store<Text>.new()
  checkpoint = store.checkpoint()
  removed = store.new_counter()
  store.rollback(checkpoint)
  newer = store.new_counter()
  expect store.count(removed) fails StaleHandle {}
  expect store.set_count(removed, 1) fails StaleHandle {}
  expect store.add(removed, 1) fails StaleHandle {}
  expect store.count(newer) == 0
}

fn stack_of(edit store: Store<Text>, items: [Str]) -> Stack<Text> {
  stack = store.new_stack()
  for item in items { store.push(stack, item) }
  stack
}

test "a rollback brings back items that were popped and replaced" {
  var store = Store<Text>.new()
  stack = stack_of(edit store, ["a", "b", "c"])
  checkpoint = store.checkpoint()
  expect store.pop(stack) == "c" and store.pop(stack) == "b"
  for item in ["x", "y", "z"] { store.push(stack, item) }
  expect store.items(stack) == ["a", "x", "y", "z"]
  store.rollback(checkpoint)
  expect store.items(stack) == ["a", "b", "c"] and store.top(stack) == "c"
  expect store.item(stack, 0) == "a" and store.item(stack, each(-1, 3, 4)) is none
}

test "an empty stack has no top, and popping it saves nothing" {
  var store = Store<Text>.new()
  stack = store.new_stack()
  _ = store.checkpoint()
  expect store.top(stack) is none and store.pop(stack) is none
  expect store.size(stack) == 0 and store.trail_size() == 0
}

test "truncating only shortens a stack, and can be taken back" {
  var store = Store<Text>.new()
  stack = stack_of(edit store, ["a", "b", "c"])
  checkpoint = store.checkpoint()
  store.truncate(stack, 9)
  expect store.size(stack) == 3
  store.truncate(stack, 1)
  expect store.items(stack) == ["a"]
  store.rollback(checkpoint)
  expect store.items(stack) == ["a", "b", "c"]
}

test "a position in a stack is saved once, however often its item is replaced" {
  var store = Store<Text>.new()
  stack = stack_of(edit store, ["a", "b"])
  outer = store.checkpoint()
  for n in 0..100 {
    inner = store.checkpoint()
    _ = store.pop(stack)
    store.push(stack, "{n}")
    store.commit(inner)
  }

  expect store.items(stack) == ["a", "99"] and store.trail_size() == 1
  store.rollback(outer)
  expect store.items(stack) == ["a", "b"]
}

test "a removed stack isn't mistaken for the one that takes its place" {
  var store = Store<Text>.new()
  checkpoint = store.checkpoint()
  removed = stack_of(edit store, ["a"])
  store.rollback(checkpoint)
  newer = stack_of(edit store, ["b"])
  expect store.size(removed) fails StaleHandle {}
  expect store.top(removed) fails StaleHandle {}
  expect store.item(removed, 0) fails StaleHandle {}
  expect store.items(removed) fails StaleHandle {}
  expect store.push(removed, "c") fails StaleHandle {}
  expect store.pop(removed) fails StaleHandle {}
  expect store.truncate(removed, 0) fails StaleHandle {}
  expect store.items(newer) == ["b"]
}

test "writing the same value again is saved, but a truncate that removes nothing isn't" {
  var store = Store<Int>.new()
  (cell, counter) = (store.new_cell(5), store.new_counter(5))
  (stack, table) = (store.new_stack(), store.new_table())
  store.push(stack, 5)
  store.put(table, "k", 5)
  _ = store.checkpoint()
  store.truncate(stack, 1)
  expect store.trail_size() == 0

  store.set(cell, 5)
  store.add(counter, 0)
  store.put(table, "k", 5)
  expect store.trail_size() == 3
}

test "a value that's none isn't mistaken for a missing item or key" {
  var store = Store<Int?>.new()
  (stack, table) = (store.new_stack(), store.new_table())
  store.push(stack, none)
  store.put(table, "k", none)
  checkpoint = store.checkpoint()
  expect store.pop(stack) is some(none)
  expect store.remove(table, "k")
  expect store.size(stack) == 0 and store.key_count(table) == 0 and store.trail_size() == 2

  store.rollback(checkpoint)
  expect store.size(stack) == 1 and store.keys(table) == ["k"]
}

data DeadEnd {}

test "changes in place are saved once, and taken back even if one failed partway" {
  var store = Store<List<Int>>.new()
  cell = store.new_cell([1])
  checkpoint = store.checkpoint()
  expect store.update(cell, (edit numbers) => {
    numbers.push(2)
    fail DeadEnd {}
  }) fails DeadEnd {}

  store.update(cell, (edit numbers) => numbers.push(3))
  expect store.get(cell) == [1, 2, 3] and store.trail_size() == 1
  store.rollback(checkpoint)
  expect store.get(cell) == [1]
}

test "an attempt keeps its changes if it returns, and takes them back if it fails" {
  var store = Store<Int>.new()
  cell = store.new_cell(1)
  answer = store.attempt((edit trial) => {
    trial.set(cell, 2)
    "kept"
  })

  expect answer == "kept" and store.get(cell) == 2 and store.depth() == 0
  expect store.attempt((edit trial) => {
    trial.set(cell, 3)
    _ = trial.checkpoint()  // One that's left open is closed too.
    if trial.get(cell) == 3 { fail DeadEnd {} }
  }) fails DeadEnd {}

  expect store.get(cell) == 2 and store.depth() == 0
}

test "an attempt keeps its changes even if it returns false or none" {
  var store = Store<Int>.new()
  (cell, stack) = (store.new_cell(0), store.new_stack())
  answer = store.attempt((edit trial) => {
    trial.set(cell, 1)
    false
  })

  expect not answer and store.get(cell) == 1
  popped = store.attempt((edit trial) => {
    trial.set(cell, 2)
    trial.pop(stack)
  })

  expect popped is none and store.get(cell) == 2 and store.depth() == 0
}

test "an attempt says so if its action closed its checkpoint" {
  should_fail = each(false, true)
  var store = Store<Int>.new()
  outer = store.checkpoint()
  expect store.attempt((edit trial) => {
    trial.rollback(outer)
    if should_fail { fail DeadEnd {} }
  }) fails ClosedCheckpoint {}
}

test "an action that commits an outer checkpoint keeps its changes, even if it then fails" {
  var store = Store<Int>.new()
  (cell, table) = (store.new_cell(0), store.new_table())
  outer = store.checkpoint()
  expect store.attempt((edit trial) => {
    trial.set(cell, 1)
    trial.discard(table)
    trial.commit(outer)
    fail DeadEnd {}
  }) fails ClosedCheckpoint {}

  expect store.get(cell) == 1 and not store.has_table(table)
  expect store.depth() == 0 and store.trail_size() == 0
}

test "one catch handles every failure of nested attempts" {
  var store = Store<Int>.new(), seen = ""
  cell = store.new_cell(1)
  store.attempt((edit outer) => {
    outer.set(cell, 2)
    outer.attempt((edit inner) => {
      inner.set(cell, 3)
      if inner.get(cell) == 3 { fail DeadEnd {} }
    })
  }) catch failure {
    seen = match failure {
      DeadEnd(_) => "dead end"
      StaleHandle(_) => "stale"
      ClosedCheckpoint(_) => "closed"
    }
  }

  expect seen == "dead end" and store.get(cell) == 1 and store.depth() == 0
}

test "handles and checkpoints work in a later copy, which leaves its original alone" {
  var original = Store<Text>.new()
  name = original.new_cell("first")
  total = original.new_counter(1)
  stack = stack_of(edit original, ["a", "b"])
  checkpoint = original.checkpoint()
  original.set(name, "second")
  original.add(total, 1)
  _ = original.pop(stack)

  var duplicate = copy original
  expect duplicate.get(name) == "second" and duplicate.count(total) == 2
  duplicate.push(stack, "c")
  expect duplicate.items(stack) == ["a", "c"]
  duplicate.rollback(checkpoint)
  expect original.get(name) == "second" and original.count(total) == 2
  expect original.items(stack) == ["a"] and original.is_open(checkpoint)

  original.commit(checkpoint)
  expect duplicate.get(name) == "first" and duplicate.count(total) == 1
  expect duplicate.items(stack) == ["a", "b"]
}

test "what's stale or closed in a store stays so in its copy" {
  var original = Store<Text>.new()
  closed = original.checkpoint()
  removed = original.new_cell("removed")
  original.rollback(closed)

  var duplicate = copy original
  _ = duplicate.checkpoint()
  _ = duplicate.new_cell("newer")
  expect duplicate.get(removed) fails StaleHandle {}
  expect duplicate.rollback(closed) fails ClosedCheckpoint {}
}

test "an attempt says so if its action put back a copy from before it" {
  should_fail = each(false, true)
  var store = Store<Int>.new()
  cell = store.new_cell(1)
  earlier = copy store
  expect store.attempt((edit trial) => {
    trial.set(cell, 2)
    trial = earlier
    if should_fail { fail DeadEnd {} }
  }) fails ClosedCheckpoint {}

  expect store.get(cell) == 1 and store.depth() == 0
}

// This only compiles if none of these calls copies a value.
unique type Ticket { seat: Int }

test "values that can't be copied are moved to the trail, and back" {
  var store = Store<Ticket>.new()
  cell = store.new_cell(Ticket { seat: 1 })
  stack = store.new_stack()
  store.push(stack, Ticket { seat: 2 })
  outer = store.checkpoint()
  store.attempt((edit trial) => {
    trial.set(cell, Ticket { seat: 3 })
    trial.truncate(stack, 0)
    trial.push(stack, Ticket { seat: 4 })
  })

  expect store.get(cell).seat == 3 and store.top(stack)?.seat == 4
  store.rollback(outer)
  expect store.get(cell).seat == 1 and store.top(stack)?.seat == 2
}

test "keys that are gone leave nothing in their table once their saves are gone" {
  should_commit = each(false, true)
  var store = Store<Int, Int>.new()
  table = store.new_table()
  outer = store.checkpoint()
  store.put(table, -1, 0)
  inner = store.checkpoint()
  for key in 0..1000 {
    store.put(table, key, key)
    expect store.remove(table, key)
  }

  if should_commit { store.commit(outer) } else { store.rollback(inner) }
  slots = store.trail.slots.tables[table.index]
  expect slots.entries.keys() == [-1] and slots.notes.size == store.trail_size()
  expect store.trail_size() == Int(not should_commit) and slots.most_notes <= 64
}

test "each failure says what went wrong" {
  expect "{StaleHandle {}}"
    == "the handle's target was discarded or removed by a rollback, or it's from another store"
  expect "{ClosedCheckpoint {}}" == "the checkpoint is already closed, or is from another store"
  expect "{Overflow {}}" == "the counter would overflow"
}

test "the room of a discarded table is emptied, and used again" {
  var store = Store<Int>.new(), blocks = List<Table<Int>>()
  if each(false, true) { _ = store.checkpoint() }
  nesting = each(0, 1, 2)
  for n in 0..100 {
    checkpoints = List.filled_by(nesting, _ => store.checkpoint())
    blocks.push(store.new_table())
    store.put(blocks[n], "name{n}", n)
    if n >= 2 { store.discard(blocks[n - 2]) }
    if checkpoints.first() is some(checkpoint) { store.commit(checkpoint) }
  }

  expect store.trail.slots.tables.size == 3 and store.trail_size() == 2 * store.depth()
  expect store.trail.slots.tables.sum(table => table.entries.size) == 2
}
