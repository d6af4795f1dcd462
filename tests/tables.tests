// What an importer can do with tables.
import backtrack { Cell, StaleHandle, Store, Table }

fn table_of<T: Owned + Copy>(edit store: Store<T>, pairs: [(Str, T)]) -> Table<T> {
  table = store.new_table()
  for (key, value) in pairs { store.put(table, key, value) }
  table
}

test "setting a key adds it or replaces its value, in that table alone" {
  var store = Store<Int>.new()
  (first, second) = (store.new_table(), store.new_table())
  expect store.lookup(first, "x") is none and store.key_count(first) == 0

  for (key, value) in [("b", 1), ("a", 2), ("", 3), ("A", 4), ("b", 5)] {
    store.put(first, key, value)
  }

  expect store.key_count(first) == 4 and store.lookup(first, "b") == 5
  expect store.keys(first) == ["b", "a", "", "A"] and store.keys(second).is_empty()
  expect store.key_count(second) == 0 and store.trail_size() == 0
}

test "a rollback takes back a new key and a new value, which were each saved once" {
  var store = Store<Int>.new()
  table = table_of(edit store, [("a", 1), ("b", 2)])
  checkpoint = store.checkpoint()
  for n in 0..10 {
    store.put(table, "a", n)
    store.put(table, "c", n)
  }

  expect store.trail_size() == 2
  store.rollback(checkpoint)
  expect store.lookup(table, "a") == 1 and store.lookup(table, "c") is none
  expect store.key_count(table) == 2
}

test "keys that were tried and dropped leave no trace in the order" {
  var store = Store<Int>.new()
  table = table_of(edit store, [("a", 1)])
  checkpoint = store.checkpoint()
  for key in ["b", "c"] { store.put(table, key, 2) }
  store.rollback(checkpoint)
  for key in ["c", "b", "a"] { store.put(table, key, 3) }
  expect store.keys(table) == ["a", "c", "b"]
}

test "a removed table isn't mistaken for the one that takes its place" {
  var store = Store<Int>.new()
  checkpoint = store.checkpoint()
  removed = table_of(edit store, [("k", 1)])
  store.rollback(checkpoint)
  newer = store.new_table()
  expect_refused(edit store, removed)
  expect removed != newer and store.key_count(newer) == 0
}

test "a store with another label refuses a table, even if it has one in the same place" {
  var store = Store<Int>.new(label: 1), other = Store<Int>.new(label: 2)
  theirs = other.new_table()
  own = table_of(edit store, [("k", 1)])
  _ = store.checkpoint()
  expect_refused(edit store, theirs)
  expect own != theirs and store.lookup(own, "k") == 1 and store.trail_size() == 0
}

fn expect_refused(edit store: Store<Int>, table: Table<Int>) {
  expect not store.has_table(table)
  expect store.key_count(table) fails StaleHandle {}
  expect store.keys(table) fails StaleHandle {}
  expect store.lookup(table, "k") fails StaleHandle {}
  expect store.put(table, "k", 9) fails StaleHandle {}
}

test "keys can be pairs" {
  var store = Store<Text, (Int, Int)>.new()
  table = store.new_table()
  store.put(table, (1, 2), "first")
  store.put(table, (2, 1), "second")
  expect store.key_count(table) == 2 and store.lookup(table, (1, 2)) == "first"
  expect store.keys(table) == [(1, 2), (2, 1)]
}

test "keys can be the store's own cells, even stale ones" {
  var store = Store<Int, Cell<Int>>.new()
  table = store.new_table()
  checkpoint = store.checkpoint()
  p = store.new_cell(0)
  store.rollback(checkpoint)
  q = store.new_cell(0)
  store.put(table, p, 1)
  store.put(table, q, 2)
  expect store.key_count(table) == 2 and store.lookup(table, p) == 1
  expect store.keys(table) == [p, q]
}

test "keys can be the store's own tables" {
  var store = Store<Int, Table<Int>>.new()
  (first, second) = (store.new_table(), store.new_table())
  store.put(first, first, 1)
  expect store.lookup(first, first) == 1 and store.lookup(first, second) is none
}
