// Lemmas for the store's proofs. The trail's claims are about slots, and these turn them into facts
// about what each handle reads.

part of backtrack

// Freeing discarded tables changes nothing that a handle reads. That covers equal slots too.
proof fn pruned_slots_read_alike<T: Owned, K: Key + Owned + Copy>(a: Store<T, K>, b: Store<T, K>) {
  require a.label == b.label and a.trail.slots.is_pruned_from(b.trail.slots)
  claim a.reads_like(b)

  all_but_tables_read_alike(a, b)
  prove every table: Table<T> { a.same_table(b, table) } by {
    if a.trail.slots.keeps_table(table.index) { tables_read_alike(a, b, table) }
  }
}

proof fn all_but_tables_read_alike<T: Owned, K: Key + Owned + Copy>(
  a: Store<T, K>,
  b: Store<T, K>,
) {
  require a.label == b.label and a.trail.slots.equals_but_for_tables(b.trail.slots)
  claim a.same_cells(b) and a.same_counters(b) and a.same_stacks(b)

  cells_and_counters_read_alike(a, b)
  prove every stack: Stack<T> { a.same_stack(b, stack) } by {
    prove every position: Size {
      identical(a.found_item(stack, position), b.found_item(stack, position))
    } by {
      prove identical(
        a.trail.slots.content(:item(stack.index, position)),
        b.trail.slots.content(:item(stack.index, position)),
      )
    }
  }
}

proof fn cells_and_counters_read_alike<T: Owned, K: Key + Owned + Copy>(
  a: Store<T, K>,
  b: Store<T, K>,
) {
  require a.label == b.label and a.trail.slots.has_cells_and_counters_of(b.trail.slots)
  claim a.same_cells(b) and a.same_counters(b)

  prove every cell: Cell<T> { a.same_cell(b, cell) } by {
    prove identical(
      a.trail.slots.content(:cell(cell.index)),
      b.trail.slots.content(:cell(cell.index)),
    )
  }

  prove every counter: Counter { a.same_counter(b, counter) } by {
    prove identical(
      a.trail.slots.content(:counter(counter.index)),
      b.trail.slots.content(:counter(counter.index)),
    )
  }
}

proof fn tables_read_alike<T: Owned, K: Key + Owned + Copy>(
  a: Store<T, K>,
  b: Store<T, K>,
  table: Table<T>,
) {
  require a.label == b.label and a.keeps_table(table) == b.keeps_table(table)
  require identical(
    a.trail.slots.content(:mark(table.index)),
    b.trail.slots.content(:mark(table.index)),
  )
  require every key: K {
    identical(a.trail.slots.content(table.place(key)), b.trail.slots.content(table.place(key)))
  }

  claim a.same_table(b, table)
}

proof fn shortened_slots_read_alike<T: Owned, K: Key + Owned + Copy>(
  now: Store<T, K>,
  before: Store<T, K>,
  stack: Stack<T>,
) {
  require now.label == before.label
  require before.has_stack(stack) and now.trail.slots.has_ids_of(before.trail.slots)
  require now.trail.slots.differs_only_from(before.trail.slots, stack.index, now.size(stack))
  claim now.only_top_changed(before, stack)

  cells_and_counters_read_alike(now, before)
  prove every other: Stack<T> { now.same_bottom(before, other) } by {
    prove every position in 0..(now.found_size(other) else 0) {
      identical(now.found_item(other, position), before.found_item(other, position))
    } by {
      place = Place<K>.item(other.index, position)
      prove identical(now.trail.slots.content(place), before.trail.slots.content(place))
    }
  }

  prove every table: Table<T> { now.same_table(before, table) } by {
    tables_read_alike(now, before, table)
  }
}

proof fn cleared_slots_read_alike<T: Owned, K: Key + Owned + Copy>(
  now: Store<T, K>,
  before: Store<T, K>,
  table: Table<T>,
) {
  require now.label == before.label
  require before.has_table(table) and now.trail.slots.has_ids_of(before.trail.slots)
  require now.trail.slots.differs_only_in(before.trail.slots, table.index)
  claim now.only_table_changed(before, table)

  all_but_tables_read_alike(now, before)
  mark = Place<K>.mark(table.index)
  prove identical(now.trail.slots.content(mark), before.trail.slots.content(mark))
  prove every other: Table<T> { other == table or now.same_table(before, other) } by {
    if other.index != table.index { tables_read_alike(now, before, other) }
  }
}

proof fn undiscarded_slots_read_alike<T: Owned, K: Key + Owned + Copy>(
  now: Store<T, K>,
  before: Store<T, K>,
  table: Table<T>,
) {
  require now.label == before.label and before.has_table(table)
  require now.trail.slots.has_only_discarded(before.trail.slots, table.index)
  claim now.same_cells(before) and now.same_counters(before) and now.same_stacks(before)
  claim every other: Table<T> { other == table or now.same_table(before, other) }

  all_but_tables_read_alike(now, before)
  prove every other: Table<T> { other == table or now.same_table(before, other) } by {
    if other.index != table.index { tables_read_alike(now, before, other) }
  }
}
