// The terms in which the store's claims are written. None of this is compiled.

part of backtrack

// The slot that a handle refers to.
internal spec fn Cell.place<T, K: Key + Owned + Copy>(self) -> Place<K> { :cell(@index) }
internal spec fn Counter.place<K: Key + Owned + Copy>(self) -> Place<K> { :counter(@index) }

internal spec fn Stack.is_item_place<T, K: Key + Owned + Copy>(self, place: Place<K>) -> Bool {
  place.is_in_stack(@index, 0)
}

internal spec fn Stack.place<T, K: Key + Owned + Copy>(self, position: Size) -> Place<K> {
  :item(@index, position)
}

internal spec fn Table.is_key_place<T, K: Key + Owned + Copy>(self, place: Place<K>) -> Bool {
  place.is_key_of(@index)
}

internal spec fn Table.place<T, K: Key + Owned + Copy>(self, key: K) -> Place<K> {
  :entry(@index, key)
}

// The slot that holds whether the table is discarded.
internal spec fn Table.mark_place<T, K: Key + Owned + Copy>(self) -> Place<K> { :mark(@index) }

// The table is good, or is discarded but kept. slots.stet explains a table's states.
internal spec fn Store.keeps_table(self, table: Table<T>) -> Bool {
  table.label == @label
    and @trail.slots.keeps_table(table.index)
    and @trail.slots.tables[table.index].id == table.id
}

// This good table was made before some checkpoint that's still open.
internal spec fn Store.has_checkpoint_with(self, table: Table<T>) -> Bool {
  @trail.has_level_with(table.index)
}

// The checkpoint at this depth, or one inside it, is keeping an old value of this slot.
internal spec fn Store.has_saved(self, place: Place<K>, depth: Int) -> Bool {
  @trail.has_saved(place, depth)
}

internal spec fn Store.gains_no_save(self, before: Store<T, K>, place: Place<K>) -> Bool {
  @trail.gains_no_save(before.trail, place)
}

// How many saves there were when this open checkpoint was set.
internal spec fn Store.trail_size_at(self, checkpoint: Checkpoint) -> Int {
  @trail.level_start(checkpoint.index)
}

// The checkpoint that the store will give out if it's asked for one now.
internal spec fn Store.next_checkpoint(self) -> Checkpoint {
  Checkpoint { label: @label, index: @depth(), id: @next_id }
}

// How many checkpoints were open around this one when it was set.
internal spec fn Checkpoint.level(self) -> Int { @index }

// No handle can tell the two stores apart.
pub spec fn Store.reads_like(self, other: Store<T, K>) -> Bool {
  @same_cells(other) and @same_counters(other) and @same_stacks(other) and @same_tables(other)
}

// The checkpoint is open, and was set when the store held what `then` holds.
pub spec fn Store.remembers(self, checkpoint: Checkpoint, then: Store<T, K>) -> Bool {
  @is_open(checkpoint)
    and @label == then.label
    and identical(@trail.levels[checkpoint.index].snapshot, then.trail.slots)
}

// A checkpoint stands for the same contents for as long as it's open.
pub spec fn Store.keeps_snapshots(self, before: Store<T, K>) -> Bool {
  every depth in 0..min(@depth(), before.depth()) {
    identical(@trail.levels[depth], before.trail.levels[depth])
  }
}

// This store can have come from `before` by any number of calls. It has the same label, and revives
// nothing. A checkpoint that was open then and still is stands for the same contents, and so do all
// those around it.
pub spec fn Store.follows(self, before: Store<T, K>) -> Bool {
  @revives_nothing(before) and every depth, level in @trail.levels {
    if before.has_given(level.id) {
      depth < before.depth() and every outer in 0..depth + 1 {
        identical(@trail.levels[outer], before.trail.levels[outer])
      }
    }
  }
}

// The checkpoint and those inside it have been closed, and those around it are still open.
spec fn Store.closed_from(self, before: Store<T, K>, checkpoint: Checkpoint) -> Bool {
  @depth() == checkpoint.index and every other: Checkpoint {
    @is_open(other) == (before.is_open(other) and other.index < checkpoint.index)
  }
}

// Whether this id has been given out, to a handle or a checkpoint.
spec fn Store.has_given(self, id: Int) -> Bool { id < @next_id }

spec fn Store.has_only_given_ids(self) -> Bool {
  (every level in @trail.levels { @has_given(level.id) })
    and (every cell in @trail.slots.cells { @has_given(cell.id) })
    and (every counter in @trail.slots.counters { @has_given(counter.id) })
    and (every stack in @trail.slots.stacks { @has_given(stack.id) })
    and every index: Size {
      if @trail.slots.keeps_table(index) { @has_given(@trail.slots.tables[index].id) }
    }
}

// A closed checkpoint stays closed, and a stale handle stays stale. So does another store's, since
// the label is the same. The exception is a discarded table that's being kept for a rollback.
pub spec fn Store.revives_nothing(self, before: Store<T, K>) -> Bool {
  @label == before.label
    and before.next_id <= @next_id
    and (every checkpoint: Checkpoint {
      if before.has_given(checkpoint.id) and @is_open(checkpoint) { before.is_open(checkpoint) }
    })
    and (every cell: Cell<T> {
      if before.has_given(cell.id) and @has_cell(cell) { before.has_cell(cell) }
    })
    and (every counter: Counter {
      if before.has_given(counter.id) and @has_counter(counter) { before.has_counter(counter) }
    })
    and (every stack: Stack<T> {
      if before.has_given(stack.id) and @has_stack(stack) { before.has_stack(stack) }
    })
    and (every table: Table<T> {
      if before.has_given(table.id) and @keeps_table(table) { before.keeps_table(table) }
    })
}

// No table's handle that was stale is good again.
pub spec fn Store.revives_no_table(self, before: Store<T, K>) -> Bool {
  every table: Table<T> {
    if before.has_given(table.id) and @has_table(table) { before.has_table(table) }
  }
}

// What each reading call returns, or none if it refuses the handle.
spec fn Store.found_value(self, cell: Cell<T>) -> T? {
  @get(cell) catch _ { return none }
}

spec fn Store.found_count(self, counter: Counter) -> Int? {
  @count(counter) catch _ { return none }
}

spec fn Store.found_size(self, stack: Stack<T>) -> Int? {
  @size(stack) catch _ { return none }
}

spec fn Store.found_item(self, stack: Stack<T>, position: Size) -> T? {
  @item(stack, position) catch _ { return none }
}

spec fn Store.found_entry(self, table: Table<T>, key: K) -> T? {
  @lookup(table, key) catch _ { return none }
}

internal spec fn Store.has_key(self, table: Table<T>, key: K) -> Bool {
  @found_entry(table, key) is not none
}

// Where a key stands in its table's order, or none if it's absent. Ranks can have gaps.
internal spec fn Store.rank(self, table: Table<T>, key: K) -> Int? {
  if @has_table(table) { @trail.slots.tables[table.index].rank(key) } else { none }
}

internal spec fn Store.comes_before(self, table: Table<T>, first: K, second: K) -> Bool {
  @rank(table, first) is some(lower) and @rank(table, second) is some(higher) and lower < higher
}

// These are just the keys that a lookup finds, each once, from the lowest rank to the highest.
internal spec fn Store.lists(self, table: Table<T>, keys: [K]) -> Bool {
  (every key: K { keys.has(key) == @has_key(table, key) }) and every later in 0..keys.size {
    every at in 0..later { @comes_before(table, keys[at], keys[later]) }
  }
}

spec fn Store.same_cell(self, other: Store<T, K>, cell: Cell<T>) -> Bool {
  identical(@found_value(cell), other.found_value(cell))
}

spec fn Store.same_counter(self, other: Store<T, K>, counter: Counter) -> Bool {
  @found_count(counter) == other.found_count(counter)
}

spec fn Store.same_stack(self, other: Store<T, K>, stack: Stack<T>) -> Bool {
  @found_size(stack) == other.found_size(stack) and @same_bottom(other, stack)
}

// The stack has the same items in both stores, as far up as the shorter one goes.
spec fn Store.same_bottom(self, other: Store<T, K>, stack: Stack<T>) -> Bool {
  every position in 0..min(@found_size(stack) else 0, other.found_size(stack) else 0) {
    identical(@found_item(stack, position), other.found_item(stack, position))
  }
}

// The key has the same value and rank in both stores, or is absent from both.
spec fn Store.same_key(self, other: Store<T, K>, table: Table<T>, key: K) -> Bool {
  identical(@found_entry(table, key), other.found_entry(table, key))
    and @rank(table, key) == other.rank(table, key)
}

internal spec fn Store.same_table(self, other: Store<T, K>, table: Table<T>) -> Bool {
  @has_table(table) == other.has_table(table) and every key: K { @same_key(other, table, key) }
}

spec fn Store.same_cells(self, other: Store<T, K>) -> Bool {
  every cell: Cell<T> { @same_cell(other, cell) }
}

spec fn Store.same_counters(self, other: Store<T, K>) -> Bool {
  every counter: Counter { @same_counter(other, counter) }
}

spec fn Store.same_stacks(self, other: Store<T, K>) -> Bool {
  every stack: Stack<T> { @same_stack(other, stack) }
}

spec fn Store.same_tables(self, other: Store<T, K>) -> Bool {
  every table: Table<T> { @same_table(other, table) }
}

spec fn Store.only_cell_changed(self, before: Store<T, K>, cell: Cell<T>) -> Bool {
  @has_cell(cell) == before.has_cell(cell)
    and (every other: Cell<T> { other == cell or @same_cell(before, other) })
    and @same_counters(before)
    and @same_stacks(before)
    and @same_tables(before)
}

spec fn Store.only_counter_changed(self, before: Store<T, K>, counter: Counter) -> Bool {
  (every other: Counter { other == counter or @same_counter(before, other) })
    and @same_cells(before)
    and @same_stacks(before)
    and @same_tables(before)
}

spec fn Store.only_top_changed(self, before: Store<T, K>, stack: Stack<T>) -> Bool {
  @same_bottom(before, stack)
    and (every other: Stack<T> { other == stack or @same_stack(before, other) })
    and @same_cells(before)
    and @same_counters(before)
    and @same_tables(before)
}

spec fn Store.only_table_changed(self, before: Store<T, K>, table: Table<T>) -> Bool {
  @has_table(table) == before.has_table(table)
    and (every other: Table<T> { other == table or @same_table(before, other) })
    and @same_cells(before)
    and @same_counters(before)
    and @same_stacks(before)
}

spec fn Store.only_key_changed(self, before: Store<T, K>, table: Table<T>, key: K) -> Bool {
  @only_table_changed(before, table)
    and every other: K { other == key or @same_key(before, table, other) }
}
