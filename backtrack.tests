test "a rollback restores a cell, one level at a time" {
  var store = Store<Text>.new()
  name = store.new_cell("first")
  outer = store.checkpoint()
  store.set(name, "second")
  inner = store.checkpoint()
  store.set(name, "third")
  expect store.get(name) == "third" and store.depth() == 2
  store.rollback(inner)
  expect store.get(name) == "second" and store.is_open(outer)
  store.rollback(outer)
  expect store.get(name) == "first" and store.depth() == 0
}

test "rolling back an outer checkpoint closes the inner ones" {
  var store = Store<Int>.new()
  cell = store.new_cell(1)
  outer = store.checkpoint()
  inner = store.checkpoint()
  store.set(cell, 2)
  store.rollback(outer)
  expect store.get(cell) == 1 and not store.is_open(inner)
}

test "a closed checkpoint isn't mistaken for the one that takes its place" {
  var store = Store<Int>.new()
  cell = store.new_cell(1)
  closed = store.checkpoint()
  store.rollback(closed)
  newer = store.checkpoint()
  store.set(cell, 2)
  expect store.rollback(closed) fails ClosedCheckpoint {}
  expect store.get(cell) == 2 and store.is_open(newer)
}

test "a removed cell isn't mistaken for the one that takes its place" {
  var store = Store<Int>.new()
  checkpoint = store.checkpoint()
  removed = store.new_cell(1)
  store.set(removed, 2)
  store.rollback(checkpoint)
  newer = store.new_cell(3)
  expect newer.index == removed.index and not store.has_cell(removed)
  expect store.get(removed) fails StaleHandle {}
  expect store.set(removed, 4) fails StaleHandle {}
  expect store.get(newer) == 3
}

test "a cell is saved once per level, even if inner levels come and go" {
  var store = Store<Int>.new()
  cell = store.new_cell(0)
  store.set(cell, 1)
  expect store.trail_size() == 0

  _ = store.checkpoint()
  for n in 0..100 {
    store.set(cell, n)
    inner = store.checkpoint()
    store.set(cell, -1)
    store.set(cell, -2)
    expect store.trail_size() == 2
    store.rollback(inner)
  }

  expect store.trail_size() == 1
}
