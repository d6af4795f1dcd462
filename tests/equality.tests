// An importer can compare handles and checkpoints, and use them as keys.
import backtrack { Cell, Checkpoint, Store }
import ./helpers { Ticket }

test "a cell equals only itself, whatever it holds and even once it's removed" {
  var store = Store<Int>.new()
  x = store.new_cell(1)
  y = store.new_cell(1)
  first = store.checkpoint()
  z = store.new_cell(1)
  store.rollback(first)
  second = store.checkpoint()
  w = store.new_cell(1)

  cells = [x, y, z, w]
  for i, a in cells {
    for j, b in cells { expect (a == b) == (i == j) }
  }

  expect first != second
  names = Map.of_pairs([(x, "x"), (y, "y"), (z, "z"), (w, "w")])
  expect names.size == 4 and names.get(z) == "z"
}

// Makes two of each kind, which all hold the same value or nothing, and uses them as keys.
fn expect_told_apart<T: Owned>(take first: T, take second: T) {
  var store = Store<T>.new()
  cells = [store.new_cell(first), store.new_cell(second)]
  counters = [store.new_counter(), store.new_counter()]
  stacks = [store.new_stack(), store.new_stack()]
  tables = [store.new_table(), store.new_table()]
  checkpoints = [store.checkpoint(), store.checkpoint()]
  expect tells_apart(cells) and tells_apart(counters)
  expect tells_apart(stacks) and tells_apart(tables) and tells_apart(checkpoints)
}

fn tells_apart<K: Key + Plain>(two: [K]) -> Bool {
  two[0] != two[1] and Set.of([two[0], two[1], two[0]]).size == 2
}

test "handles are keys even if the store's values can't be keys, or can't be compared" {
  expect_told_apart(0.0 / 0.0, 0.0 / 0.0)
  expect_told_apart(Map<Int, Int>(), Map<Int, Int>())
  expect_told_apart(Ticket { seat: 1 }, Ticket { seat: 1 })

  var store = Store<Ticket>.new()
  expect tells_apart([store.new_cell(Ticket { seat: 1 }), store.new_cell(Ticket { seat: 1 })])
  expect tells_apart([store.new_stack(), store.new_stack()])
}

test "two from different stores differ if the labels do" (label: Int, other_label: Int) {
  var a = Store<Int>.new(label), b = Store<Int>.new(other_label)
  if label == other_label { return }
  expect tells_apart([a.new_cell(1), b.new_cell(1)])
  expect tells_apart([a.new_counter(), b.new_counter()])
  expect tells_apart([a.new_stack(), b.new_stack()])
  expect tells_apart([a.new_table(), b.new_table()])
  expect tells_apart([a.checkpoint(), b.checkpoint()])
}

type Node = root | link(Cell<Node>)

fn find(store: Store<Node>, start: Cell<Node>) -> Cell<Node> {
  var cell = start
  while store.get(cell) is :link(next) { cell = next }
  cell
}

test "cells that point at each other make a union-find, whose unions can be taken back" {
  var store = Store<Node>.new()
  (p, q, r) = (store.new_cell(:root), store.new_cell(:root), store.new_cell(:root))
  checkpoint = store.checkpoint()
  store.set(p, :link(q))
  expect find(store, p) == find(store, q) and find(store, p) != find(store, r)
  expect store.get(p) == :link(q)  // A value that holds a handle has `==` too.

  store.rollback(checkpoint)
  expect Set.of([p, q, r].map(cell => find(store, cell))).size == 3
}

data Jump { target: Checkpoint, reason: Text }

test "a failure that holds a checkpoint jumps back from nested attempts, and keeps its reason" {
  var store = Store<Int>.new(), caught: Jump? = none
  cell = store.new_cell(0)
  checkpoint = store.checkpoint()
  store.set(cell, 1)
  store.attempt((edit outer) => {
    outer.set(cell, 2)
    outer.attempt((edit inner) => {
      inner.set(cell, 3)
      if inner.get(cell) == 3 { fail Jump { target: checkpoint, reason: "clash" } }
    })
  }) catch Jump(failure) {
    caught = failure
  }

  jump = caught else panic("the attempts didn't fail")
  expect jump.reason == "clash" and jump.target == checkpoint and store.get(cell) == 1
  store.rollback(jump.target)
  expect store.get(cell) == 0 and store.depth() == 0
}
