// Stores with different labels refuse each other's handles. In each test the stores make the same
// things in the same order, so that only the labels tell their handles apart.
import backtrack { ClosedCheckpoint, StaleHandle, Store }
import ./helpers { DeadEnd }

test "every read and write refuses a handle from a store with another label" {
  var a = Store<Int>.new(label: 1), b = Store<Int>.new(label: 2), has_run = false
  (cell, counter, stack) = (a.new_cell(1), a.new_counter(), a.new_stack())
  (own_cell, own_counter, own_stack) = (b.new_cell(2), b.new_counter(5), b.new_stack())
  b.push(own_stack, 7)
  _ = b.checkpoint()

  expect not b.has_cell(cell) and not b.has_counter(counter) and not b.has_stack(stack)
  expect b.get(cell) fails StaleHandle {}
  expect b.set(cell, 9) fails StaleHandle {}
  expect b.update(cell, (edit _value) => { has_run = true }) fails StaleHandle {}
  expect b.count(counter) fails StaleHandle {}
  expect b.set_count(counter, 9) fails StaleHandle {}
  expect b.add(counter, 1) fails StaleHandle {}
  expect b.add(counter, Int.max_value()) fails StaleHandle {}
  expect b.size(stack) fails StaleHandle {}
  expect b.top(stack) fails StaleHandle {}
  expect b.item(stack, 0) fails StaleHandle {}
  expect b.items(stack) fails StaleHandle {}
  expect b.push(stack, 9) fails StaleHandle {}
  expect b.pop(stack) fails StaleHandle {}
  expect b.truncate(stack, 0) fails StaleHandle {}

  expect not has_run and b.trail_size() == 0
  expect b.get(own_cell) == 2 and b.count(own_counter) == 5 and b.items(own_stack) == [7]
}

test "a checkpoint from a store with another label is refused, whether it's open there or not" {
  var words = Store<Text>.new(label: 1), numbers = Store<Int>.new(label: 2)
  theirs = words.checkpoint()
  own = numbers.checkpoint()
  cell = numbers.new_cell(1)
  for is_committed in [false, true] {
    if is_committed { words.commit(theirs) }
    expect not numbers.is_open(theirs)
    expect numbers.commit(theirs) fails ClosedCheckpoint {}
    expect numbers.rollback(theirs) fails ClosedCheckpoint {}
    expect numbers.depth() == 1 and numbers.is_open(own) and numbers.get(cell) == 1
  }
}

test "any Int is a label" {
  var stores: List<Store<Int>> = [
    Store<Int>.new(),
    Store<Int>.new(label: -1),
    Store<Int>.new(label: Int.min_value()),
    Store<Int>.new(label: Int.max_value()),
  ]

  cells = List.filled_by(stores.size, n => stores[n].new_cell(n))
  for owner, store in stores {
    for maker, cell in cells { expect store.has_cell(cell) == (maker == owner) }
    expect store.get(cells[owner]) == owner
  }

  expect Set.of(cells).size == 4
}

test "a store with no label has the label 0" {
  var unlabeled = Store<Int>.new(), zero = Store<Int>.new(label: 0)
  _ = unlabeled.new_cell(1)
  expect unlabeled.has_cell(zero.new_cell(2))
}

test "a copy keeps its label" {
  var original = Store<Int>.new(label: 7), unlabeled = Store<Int>.new()
  cell = original.new_cell(1)
  var duplicate = copy original
  duplicate.set(cell, 2)
  expect duplicate.get(cell) == 2 and original.get(cell) == 1

  newer = duplicate.new_cell(3)
  own = [unlabeled.new_cell(4), unlabeled.new_cell(5)]
  expect not unlabeled.has_cell(newer)
  expect unlabeled.set(newer, 6) fails StaleHandle {}
  expect own.map(each => unlabeled.get(each)) == [4, 5]
}

test "an attempt leaves alone a store with another label that its action swapped in" {
  should_fail = each(false, true)
  var store = Store<Int>.new(label: 1), other = Store<Int>.new(label: 2)
  checkpoint = other.checkpoint()
  cell = other.new_cell(1)
  expect store.attempt((edit trial) => {
    swap(edit trial, edit other)
    if should_fail { fail DeadEnd {} }
  }) fails ClosedCheckpoint {}

  expect store.is_open(checkpoint) and store.get(cell) == 1
}
