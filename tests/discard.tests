// What an importer sees when it discards a table.
import backtrack { StaleHandle, Store, Table }
import ./helpers { DeadEnd, Ticket, expect_refused, listing, table_of }

test "a discarded table is refused by every call, and nothing else changes" {
  var store = Store<Text>.new()
  s = table_of(edit store, [("a", "1"), ("b", "2")])
  t = table_of(edit store, [("b", "3"), ("a", "4")])
  (cell, counter, stack) = (store.new_cell("old"), store.new_counter(7), store.new_stack())
  store.push(stack, "x")
  if each(false, true) { _ = store.checkpoint() }
  store.discard(s)

  expect_refused(edit store, s, "a", "9")
  expect listing(store, t) == "b=3 a=4"
  expect store.get(cell) == "old" and store.count(counter) == 7 and store.items(stack) == ["x"]
}

test "an empty table can be discarded, but only once" {
  var store = Store<Text>.new()
  table = store.new_table()
  store.discard(table)
  expect store.discard(table) fails StaleHandle {}
}

test "a second discard is refused, and only a checkpoint from before the first undoes that" {
  var store = Store<Int>.new()
  table = table_of(edit store, [("k", 1)])
  outer = store.checkpoint()
  store.discard(table)
  inner = store.checkpoint()
  expect store.discard(table) fails StaleHandle {}
  expect store.trail_size() == 1

  store.rollback(inner)
  expect not store.has_table(table)
  store.rollback(outer)
  expect store.lookup(table, "k") == 1
}

test "a store with another label refuses to discard a table" {
  var first = Store<Text>.new(label: 1), second = Store<Text>.new(label: 2)
  (s, t) = (table_of(edit first, [("k", "1")]), table_of(edit second, [("k", "2")]))
  expect second.discard(s) fails StaleHandle {}
  expect listing(first, s) == "k=1" and listing(second, t) == "k=2"
}

test "a discarded table isn't mistaken for the next one, which inherits nothing" {
  var store = Store<Text>.new()
  s = table_of(edit store, [("j", "1"), ("k", "2")])
  store.discard(s)
  u = store.new_table()
  expect store.has_table(u) and store.key_count(u) == 0
  expect s == copy s and s != u

  expect store.put(s, "k", "3") fails StaleHandle {}
  expect store.discard(s) fails StaleHandle {}
  expect store.has_table(u) and store.key_count(u) == 0
  for key in ["k", "j"] { store.put(u, key, "4") }
  expect store.keys(u) == ["k", "j"]
}

test "a discarded table's handle is still a key" {
  var store = Store<Int, Table<Int>>.new()
  (index, s) = (store.new_table(), store.new_table())
  store.put(index, s, 1)
  store.discard(s)
  u = store.new_table()
  store.put(index, u, 2)
  expect store.keys(index) == [s, u]
  expect store.lookup(index, s) == 1 and store.lookup(index, u) == 2
}

test "discarding in a copy leaves the original alone" {
  var original = Store<Text>.new()
  s = table_of(edit original, [("k", "1")])
  var duplicate = copy original
  duplicate.discard(s)
  expect duplicate.lookup(s, "k") fails StaleHandle {}
  expect original.lookup(s, "k") == "1"
}

test "a copy can bring back a discarded table that its original has freed" {
  var original = Store<Int>.new()
  table = table_of(edit original, [("b", 1), ("a", 2)])
  checkpoint = original.checkpoint()
  original.discard(table)
  var duplicate = copy original
  original.commit(checkpoint)
  duplicate.rollback(checkpoint)
  expect not original.has_table(table) and original.trail_size() == 0
  expect listing(duplicate, table) == "b=1 a=2"
}

test "a rollback brings back a discarded table as it was, even after an inner commit" {
  var store = Store<Text>.new()
  s = table_of(edit store, [("b", "1"), ("a", "2")])
  outer = store.checkpoint()
  expect store.remove(s, "b")
  store.put(s, "b", "3")

  inner = store.checkpoint()
  store.discard(s)
  u = table_of(edit store, [("a", "4")])
  store.commit(inner)
  expect not store.has_table(s) and store.trail_size() == 3

  store.rollback(outer)
  expect listing(store, s) == "b=1 a=2" and not store.has_table(u)
}

test "an attempt's discard stays only if the attempt returns" {
  var store = Store<Text>.new()
  s = table_of(edit store, [("k", "1")])
  expect store.attempt((edit trial) => {
    trial.discard(s)
    fail DeadEnd {}
  }) fails DeadEnd {}

  expect listing(store, s) == "k=1"
  store.attempt((edit trial) => trial.discard(s))
  expect not store.has_table(s)
}

test "a table that's made and discarded in one level takes its saves with it, and no others" {
  var store = Store<Text>.new()
  cell = store.new_cell("old")
  checkpoint = store.checkpoint()
  s = table_of(edit store, [("a", "1"), ("b", "2")])
  store.set(cell, "new")
  t = table_of(edit store, [("a", "3")])
  expect store.remove(s, "a") and store.trail_size() == 4

  store.discard(s)
  expect store.trail_size() == 2 and listing(store, t) == "a=3"
  store.rollback(checkpoint)
  expect store.get(cell) == "old" and not store.has_table(s) and not store.has_table(t)
}

test "a discarded table's saves go when the last checkpoint that had it is committed" {
  var store = Store<Text>.new()
  outer = store.checkpoint()
  s = table_of(edit store, [("a", "1"), ("b", "2")])

  // A commit searches the outer level's tables or the inner one's saves, whichever are fewer.
  for _ in 0..each(0, 10) { _ = store.new_table() }
  (middle, inner) = (store.checkpoint(), store.checkpoint())
  store.put(s, "c", "3")
  store.discard(s)
  store.commit(inner)
  expect store.trail_size() == 4
  store.commit(middle)
  expect store.trail_size() == 0 and not store.has_table(s)
  store.rollback(outer)
  expect not store.has_table(s)
}

test "a rollback removes a table that was made in the room of an older one" {
  var store = Store<Text>.new()
  (s, t) = (table_of(edit store, [("k", "1")]), table_of(edit store, [("k", "2")]))
  store.discard(s)
  checkpoint = store.checkpoint()
  u = store.new_table()
  expect store.trail_size() == 0
  store.put(u, "k", "3")
  store.rollback(checkpoint)
  expect not store.has_table(s) and not store.has_table(u) and listing(store, t) == "k=2"
}

test "a table of values that can't be copied is discarded and brought back" {
  var store = Store<Ticket>.new()
  table = store.new_table()
  store.put(table, "a", Ticket { seat: 1 })
  checkpoint = store.checkpoint()
  store.discard(table)
  store.rollback(checkpoint)
  expect store.lookup(table, "a")?.seat == 1
}
