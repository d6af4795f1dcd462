// What an importer can do with tables.
import backtrack { Cell, Store, Table }
import ./helpers { DeadEnd, Ticket, expect_refused, listing, table_of }

test "setting a key adds it or replaces its value, in that table alone" {
  var store = Store<Int>.new()
  (first, second) = (store.new_table(), store.new_table())
  expect store.lookup(first, "x") is none and not store.remove(first, "x")
  expect store.key_count(first) == 0

  for (key, value) in [("b", 1), ("a", 2), ("", 3), ("A", 4), ("b", 5)] {
    store.put(first, key, value)
  }

  expect store.key_count(first) == 4 and store.lookup(first, "b") == 5
  expect store.keys(first) == ["b", "a", "", "A"] and store.keys(second).is_empty()
  expect store.key_count(second) == 0 and store.trail_size() == 0
}

test "a rollback takes back a new key and a new value, which were each saved once" {
  var store = Store<Int>.new()
  table = table_of(edit store, [("a", 1), ("b", 2)])
  checkpoint = store.checkpoint()
  for n in 0..10 {
    store.put(table, "a", n)
    store.put(table, "c", n)
  }

  expect store.trail_size() == 2
  store.rollback(checkpoint)
  expect store.lookup(table, "a") == 1 and store.lookup(table, "c") is none
  expect store.key_count(table) == 2
}

test "keys that were tried and dropped leave no trace in the order" {
  var store = Store<Int>.new()
  table = table_of(edit store, [("a", 1)])
  checkpoint = store.checkpoint()
  for key in ["b", "c"] { store.put(table, key, 2) }
  store.rollback(checkpoint)
  for key in ["c", "b", "a"] { store.put(table, key, 3) }
  expect store.keys(table) == ["a", "c", "b"]
}

test "a key that's removed and added again goes last, until a rollback puts it back" {
  var store = Store<Int>.new()
  table = table_of(edit store, [("a", 1), ("b", 2), ("c", 3), ("d", 4)])
  checkpoint = store.checkpoint()
  expect store.remove(table, "b")
  expect store.keys(table) == ["a", "c", "d"]

  for (key, value) in [("e", 5), ("b", 6), ("a", 7)] { store.put(table, key, value) }
  expect store.remove(table, "c")
  expect store.keys(table) == ["a", "d", "e", "b"]

  store.rollback(checkpoint)
  expect listing(store, table) == "a=1 b=2 c=3 d=4"
  store.put(table, "e", 8)
  expect store.keys(table) == ["a", "b", "c", "d", "e"]
}

test "a key is saved once per level, even after a commit, and an absent one isn't saved" {
  var store = Store<Int>.new()
  table = table_of(edit store, [("a", 1), ("b", 2)])
  outer = store.checkpoint()
  for n in 0..1000 { store.put(table, "a", n) }
  expect store.lookup(table, "z") is none and not store.remove(table, "z")
  expect store.trail_size() == 1

  inner = store.checkpoint()
  expect store.remove(table, "a")
  store.put(table, "a", 9)
  store.put(table, "c", 3)
  expect store.trail_size() == 3 and store.keys(table) == ["b", "a", "c"]
  store.commit(inner)
  expect store.trail_size() == 2 and store.keys(table) == ["b", "a", "c"]

  store.rollback(outer)
  expect listing(store, table) == "a=1 b=2"
  expect store.trail_size() == 0
}

test "clearing saves only the keys that it removes" {
  var store = Store<Int>.new()
  table = table_of(edit store, [("a", 1), ("b", 2), ("c", 3)])
  outer = store.checkpoint()
  expect store.remove(table, "b")
  _ = store.checkpoint()
  store.clear(table)
  store.clear(table)
  expect store.key_count(table) == 0 and store.trail_size() == 3
  store.rollback(outer)
  expect listing(store, table) == "a=1 b=2 c=3"
}

test "an attempt that clears and refills a table, and then fails, leaves no trace" {
  var store = Store<Text>.new(), seen = List<Text>()
  table = table_of(edit store, [("x", "1"), ("y", "2")])
  cell = store.new_cell("old")
  expect store.attempt((edit trial) => {
    trial.set(cell, "new")
    trial.clear(table)
    for key in ["z", "y"] { trial.put(table, key, "3") }
    seen = trial.keys(table)
    fail DeadEnd {}
  }) fails DeadEnd {}

  expect seen == ["z", "y"] and store.get(cell) == "old"
  expect listing(store, table) == "x=1 y=2"
}

test "a change in place skips an absent key, and stays until a rollback even if it fails" {
  var store = Store<Text>.new(), has_run = false
  table = table_of(edit store, [("x", "1"), ("y", "2")])
  checkpoint = store.checkpoint()
  expect not store.update_key(table, "z", (edit _text) => { has_run = true })
  expect not has_run and store.trail_size() == 0

  expect store.update_key(table, "x", (edit text) => {
    text.add("?")
    fail DeadEnd {}
  }) fails DeadEnd {}

  expect store.lookup(table, "x") == "1?" and store.keys(table) == ["x", "y"]
  expect store.trail_size() == 1
  expect store.update_key(table, "x", (edit text) => text.add("!"))
  expect store.lookup(table, "x") == "1?!" and store.trail_size() == 1
  store.rollback(checkpoint)
  expect store.lookup(table, "x") == "1"
}

test "a table's handle works in a copy, which leaves its original alone" {
  var original = Store<Int>.new()
  table = table_of(edit original, [("k", 1)])
  var duplicate = copy original
  expect duplicate.remove(table, "k")
  expect duplicate.lookup(table, "k") is none and original.lookup(table, "k") == 1
}

test "values that can't be copied are set, looked up, removed and cleared" {
  var store = Store<Ticket>.new()
  table = store.new_table()
  for seat, key in ["a", "b"] { store.put(table, key, Ticket { seat }) }
  checkpoint = store.checkpoint()
  store.put(table, "a", Ticket { seat: 9 })
  expect store.lookup(table, "a")?.seat == 9 and store.remove(table, "a")
  store.clear(table)
  store.rollback(checkpoint)
  expect store.keys(table) == ["a", "b"] and store.lookup(table, "b")?.seat == 1
}

test "a removed table isn't mistaken for the one that takes its place" {
  var store = Store<Int>.new()
  checkpoint = store.checkpoint()
  removed = table_of(edit store, [("k", 1)])
  store.rollback(checkpoint)
  newer = store.new_table()
  expect_refused(edit store, removed, "k", 9)
  expect removed != newer and store.key_count(newer) == 0
}

test "a store with another label refuses a table, even if it has one in the same place" {
  var store = Store<Int>.new(label: 1), other = Store<Int>.new(label: 2)
  theirs = other.new_table()
  own = table_of(edit store, [("k", 1)])
  _ = store.checkpoint()
  expect_refused(edit store, theirs, "k", 9)
  expect own != theirs and store.lookup(own, "k") == 1 and store.trail_size() == 0
}

test "keys can be pairs" {
  var store = Store<Text, (Int, Int)>.new()
  table = store.new_table()
  store.put(table, (1, 2), "first")
  store.put(table, (2, 1), "second")
  expect store.key_count(table) == 2 and store.lookup(table, (1, 2)) == "first"
  expect store.keys(table) == [(1, 2), (2, 1)]
}

test "keys can be the store's own cells, even stale ones" {
  var store = Store<Int, Cell<Int>>.new()
  table = store.new_table()
  checkpoint = store.checkpoint()
  p = store.new_cell(0)
  store.rollback(checkpoint)
  q = store.new_cell(0)
  store.put(table, p, 1)
  store.put(table, q, 2)
  expect store.key_count(table) == 2 and store.lookup(table, p) == 1
  expect store.keys(table) == [p, q]
}

test "keys can be the store's own tables" {
  var store = Store<Int, Table<Int>>.new()
  (first, second) = (store.new_table(), store.new_table())
  store.put(first, first, 1)
  expect store.lookup(first, first) == 1 and store.lookup(first, second) is none
}

// A rollback removes its keys' notes in any order, which moves others and gives back their room.
test "keys are still saved once when a commit follows the rollback of many others" {
  var store = Store<Int, Int>.new()
  table = store.new_table()
  outer = store.checkpoint()
  for key in 0..20 { store.put(table, key, 1) }

  tried = store.checkpoint()
  for key in 0..300 { store.put(table, key, 2) }
  again = store.checkpoint()
  for key in reverse 0..600 { store.put(table, key, 3) }
  store.commit(again)
  expect store.trail_size() == 620
  store.rollback(tried)

  // The inner level is the smaller of the two, or the larger.
  end = each(25, 100)
  inner = store.checkpoint()
  for key in 10..end { store.put(table, key, 4) }
  store.commit(inner)
  for key in 0..end { store.put(table, key, 5) }
  expect store.trail_size() == end and store.keys(table) == List.filled_by(end, key => key)
  store.rollback(outer)
  expect store.key_count(table) == 0 and store.trail_size() == 0
}
