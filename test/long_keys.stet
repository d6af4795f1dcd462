// Commits and discards that go over many saves or levels, while one key is very long. Each has to
// take about as long as it does with a short key.
import backtrack { Cell, Store, Table }
import ./timing { Comparisons }

const count = 100_000
const allowance = 100ms

fn new_cells<K: Key + Owned + Copy>(edit store: Store<Int, K>, size: Size) -> List<Cell<Int>> {
  List.filled_by(size, _ => store.new_cell(0))
}

fn filled_table(edit store: Store<Int>) -> Table<Int> {
  table = store.new_table()
  for n in 0..count { store.put(table, "k{n}", n) }
  table
}

// A search records each state that it has seen as one key, before or after it sets the cells.
fn record_states(is_key_first: Bool) -> Bool {
  size = 20_000
  var store = Store<Int, List<Int>>.new()
  cells = new_cells(edit store, size)
  seen = store.new_table()
  outer = store.checkpoint()
  for step in 0..100 {
    state = List.filled_by(size, n => n + step)
    store.attempt((edit trial) => {
      if is_key_first { trial.put(seen, state, step) }
      for n, cell in cells { trial.set(cell, state[n]) }
      if not is_key_first { trial.put(seen, state, step) }
    })
  }

  if store.key_count(seen) != 100 or store.trail_size() != 20_100 { return false }
  if store.lookup(seen, List.filled_by(size, n => n + 7)) != 7 { return false }
  if store.get(cells[0]) != 99 { return false }
  store.rollback(outer)
  store.key_count(seen) == 0 and store.trail_size() == 0 and cells.all(cell => store.get(cell) == 0)
}

fn commit_into_equal_level(key: Text) -> Bool {
  var store = Store<Int>.new()
  cells = new_cells(edit store, count)
  table = store.new_table()
  outer = store.checkpoint()
  for cell in cells { store.set(cell, 1) }
  store.put(table, "a", 1)
  inner = store.checkpoint()
  for cell in cells { store.set(cell, 2) }
  store.put(table, key, 2)
  store.commit(inner)
  if store.key_count(table) != 2 or store.lookup(table, key) != 2 { return false }
  if store.trail_size() != count + 2 { return false }

  store.put(table, key, 3)
  if store.trail_size() != count + 2 { return false }
  store.rollback(outer)
  store.key_count(table) == 0
    and store.trail_size() == 0
    and cells.all(cell => store.get(cell) == 0)
}

fn commit_into_smaller_level(key: Text) -> Bool {
  var store = Store<Int>.new()
  cells = new_cells(edit store, count)
  table = store.new_table()
  _ = store.checkpoint()
  for cell in reverse cells { store.set(cell, 1) }
  inner = store.checkpoint()
  for cell in cells { store.set(cell, 2) }
  store.put(table, key, 2)
  store.commit(inner)
  store.trail_size() == count + 1
}

fn commit_deep_nest(key: Text) -> Bool {
  var store = Store<Int>.new()
  (cell, table) = (store.new_cell(0), store.new_table())
  _ = store.checkpoint()
  store.set(cell, -1)
  nest = List.filled_by(count, n => {
    checkpoint = store.checkpoint()
    store.set(cell, n)
    checkpoint
  })

  store.put(table, key, 2)
  store.commit(nest[0])
  store.depth() == 1
    and store.trail_size() == 2
    and store.get(cell) == count - 1
    and store.lookup(table, key) == 2
}

// The key is in the outer level, which is the smaller one at every commit.
fn commit_often_into_level_with_key(key: Text) -> Bool {
  var store = Store<Int>.new()
  other = store.new_table()
  _ = store.checkpoint()
  store.put(other, key, 2)
  for n in 0..count {
    inner = store.checkpoint()
    block = store.new_table()
    for name in ["i", "j"] { store.put(block, name, n) }
    store.commit(inner)
    store.discard(block)
  }

  store.trail_size() == 1 and store.lookup(other, key) == 2
}

fn discard_large_table(key: Text) -> Bool {
  var store = Store<Int>.new()
  other = store.new_table()
  checkpoint = store.checkpoint()
  block = filled_table(edit store)
  store.put(other, key, 2)
  store.discard(block)
  if store.has_table(block) or store.trail_size() != 1 { return false }
  if store.lookup(other, key) != 2 { return false }
  store.rollback(checkpoint)
  store.key_count(other) == 0 and store.trail_size() == 0
}

fn free_large_table_by_commit(key: Text) -> Bool {
  var store = Store<Int>.new()
  other = store.new_table()
  _ = store.checkpoint()
  block = filled_table(edit store)
  inner = store.checkpoint()
  store.discard(block)
  store.put(other, key, 2)
  store.commit(inner)
  not store.has_table(block) and store.trail_size() == 1 and store.lookup(other, key) == 2
}

fn discard_small_tables(key: Text) -> Bool {
  var store = Store<Int>.new()
  other = store.new_table()
  _ = store.checkpoint()
  blocks = List.filled_by(count, _ => store.new_table())
  for block in blocks { store.put(block, "i", 1) }
  store.put(other, key, 2)
  for block in reverse blocks { store.discard(block) }
  store.trail_size() == 1 and store.lookup(other, key) == 2
}

fn main() {
  var times = Comparisons.new()
  times.compare(
    "record each state after setting it",
    allowance,
    baseline: () => record_states(is_key_first: true),
    work: () => record_states(is_key_first: false),
  )
  times.compare_keys("commit into a level of the same size", allowance, commit_into_equal_level)
  times.compare_keys("commit into a smaller level", allowance, commit_into_smaller_level)
  times.compare_keys("commit a deep nest", allowance, commit_deep_nest)
  times.compare_keys(
    "commit often into a level with the key",
    allowance,
    commit_often_into_level_with_key,
  )
  times.compare_keys("discard a large table", allowance, discard_large_table)
  times.compare_keys("free a large table by a commit", allowance, free_large_table_by_commit)
  times.compare_keys("discard many small tables", allowance, discard_small_tables)
  times.fail_if_slow()
}
