// Cells, counters, stacks and tables that share one undo trail, with nested checkpoints. Set a
// checkpoint, try something, and then keep the changes or take them back, in time proportional to
// what changed.
//
// A handle or a checkpoint belongs to the store that made it, and to later copies of that store.
// A store with another label refuses it.

pub module

import ./slots { Place }
import ./tables
import ./trail { Trail }

// These are only for the claims and their proofs.
part definitions, lemmas

// Each handle has its store's label, a position and an id. A rollback or a discard frees positions
// for reuse, but an id is only given out once, so an old handle can't reach what takes its place.

// Refers to one value in a store.
pub type Cell<T> { label: Int, index: Size, id: Int }

// Refers to an Int in a store, whatever type its cells hold.
pub type Counter { label: Int, index: Size, id: Int }

// Refers to a stack of values in a store.
pub type Stack<T> { label: Int, index: Size, id: Int }

// Refers to a table in a store, which maps the store's type of key to values.
pub type Table<T> { label: Int, index: Size, id: Int }

// A point that a store can return to. It's open until it's committed or rolled back.
pub type Checkpoint { label: Int, index: Size, id: Int }

// Two from one store are equal only if the same call made them, since each call gives a new id.
// Each of these can be a key too.
Cell is Equal
Counter is Equal
Stack is Equal
Table is Equal
Checkpoint is Equal

// The handle was made after a checkpoint that has since been rolled back, or by another store, or
// its table has been discarded.
pub data StaleHandle {}

// The checkpoint, or one around it, has already been closed, or it's from another store.
pub data ClosedCheckpoint {}

// A counter's new value wouldn't fit in an Int.
pub data Overflow {}

StaleHandle is Shown {
  fn text(self) -> Text {
    "the handle's target was discarded or removed by a rollback, or it's from another store"
  }
}

ClosedCheckpoint is Shown {
  fn text(self) -> Text { "the checkpoint is already closed, or is from another store" }
}

Overflow is Shown {
  fn text(self) -> Text { "the counter would overflow" }
}

// Owns counters, and cells, stacks and tables that hold a T. To hold several kinds of value, make T
// a variant. Its tables have keys of type K.
pub type Store<T: Owned, K: Key + Owned + Copy = Text> {
  label: Int,
  trail: Trail<T, K>,
  next_id: Int,
}
  claim @trail.is_valid() and @has_only_given_ids()
  // `attempt` is left out since its action could do anything, even replace the store. proved.stet
  // covers the actions that only make the store's calls.
  claim every pub method except [attempt] { @keeps_snapshots(old self) and @follows(old self) }
  claim every pub method except [attempt, checkpoint, commit, rollback] {
    identical(@trail.levels, old @trail.levels)
  }
  claim every pub method except [attempt, rollback] { @revives_no_table(old self) }
  claim every pub method except [attempt, truncate, clear] {
    @trail_size() <= (old self).trail_size() + 1
  }

// Makes an empty store. It refuses the handles and checkpoints of any store with another label, so
// if a program has several stores, give each a label of its own.
pub fn Store.new(label: Int = 0) -> Store<T, K> {
  claim result.label == label and result.depth() == 0 and result.trail_size() == 0

  Store { label, trail: Trail<T, K>.new(), next_id: 0 }
}

fn Store.new_id(edit self) -> Int {
  @next_id += 1
  @next_id - 1
}

// Opens a checkpoint inside those that are already open. It takes constant time.
pub fn Store.checkpoint(edit self) -> Checkpoint {
  claim @remembers(result, old self) and @reads_like(old self)
  claim not (old self).is_open(result) and @depth() == (old self).depth() + 1
  claim every other: Checkpoint {
    other == result or @is_open(other) == (old self).is_open(other)
  }

  claim @trail.saves_nothing(old @trail) and @trail_size_at(result) == (old self).trail_size()

  checkpoint = Checkpoint { label: @label, index: @depth(), id: @new_id() }
  @trail.open_level(checkpoint.id)
  checkpoint
}

// Restores what was there at the checkpoint, and removes whatever was made since. It closes the
// checkpoint, and any that are inside it.
pub fn Store.rollback(edit self, checkpoint: Checkpoint) fails ClosedCheckpoint {
  claim never panics
  claim terminates
  claim fails == not (old self).is_open(checkpoint)
  claim if fails { identical(self, old self) } else { @closed_from(old self, checkpoint) }
  claim every then: Store<T, K> {
    if (old self).remembers(checkpoint, then) { @reads_like(then) }
  }

  claim if succeeds { @trail_size() == (old self).trail_size_at(checkpoint) }
  claim @trail.gains_no_saves(old @trail)

  if not @is_open(checkpoint) { fail ClosedCheckpoint {} }
  while @depth() > checkpoint.index {
    // Each pass closes one level, and leaves the slots as they were when that one opened.
    invariant checkpoint.index <= @depth() <= (old self).depth()
    invariant identical(@trail.levels, (old @trail.levels)[..@depth()])
    invariant @depth() == (old self).depth()
      or @trail.slots.equals((old @trail.levels)[@depth()].snapshot)
    invariant @trail.is_valid() and (old @trail.slots).extends(@trail.slots)
    invariant @trail_size() == (old @trail).level_start(@depth())
      and @trail.gains_no_saves(old @trail)

    @trail.undo_level()
  }

  prove every then: Store<T, K> {
    if (old self).remembers(checkpoint, then) { @reads_like(then) }
  } by {
    pruned_slots_read_alike(self, then)
  }
}

// Keeps what has changed since the checkpoint, though an outer one can still take it back. It
// closes the checkpoint, and any that are inside it.
pub fn Store.commit(edit self, checkpoint: Checkpoint) fails ClosedCheckpoint {
  claim never panics
  claim terminates
  claim fails == not (old self).is_open(checkpoint)
  claim if fails { identical(self, old self) } else { @closed_from(old self, checkpoint) }
  claim @reads_like(old self) and @trail_size() <= (old self).trail_size()
  claim @trail.gains_no_saves(old @trail)

  if not @is_open(checkpoint) { fail ClosedCheckpoint {} }
  while @depth() > checkpoint.index {
    // Each pass closes one level.
    invariant checkpoint.index <= @depth() <= (old self).depth()

    // The levels that are left are as they were.
    invariant identical(@trail.levels, (old @trail.levels)[..@depth()])

    // No slot changes, though discarded tables may be freed.
    invariant @trail.is_valid() and @trail.slots.is_pruned_from(old @trail.slots)

    // Saves are only dropped.
    invariant @trail_size() <= (old self).trail_size() and @trail.gains_no_saves(old @trail)

    spec before = @trail.slots
    @trail.commit_level()
    proof slots.pruning_adds_up(@trail.slots, before, old @trail.slots)
  }

  proof pruned_slots_read_alike(self, old self)
}

// Runs `action` under a checkpoint of its own. If it returns, its changes are committed. If it
// fails, they're rolled back and the failure is passed on, even if that's ClosedCheckpoint. If the
// action closes an outer checkpoint, and so this one too, the store stays as the action left it,
// and the call fails with a ClosedCheckpoint of its own.
pub fn Store.attempt<T: Owned, K, R: Owned, E>(
  edit self,
  // Unless ClosedCheckpoint is listed here, a caller can't catch it from a nest of attempts.
  action: fn(edit Store<T, K>) -> R fails ClosedCheckpoint | E,
) -> R fails ClosedCheckpoint | E {
  spec own = (old self).next_checkpoint()

  // `action` runs once, on the store as it was. Below, `trial` is the store that it leaves.
  claim run.calls.size == 1 except [action]
  claim before run<T, K>(start) {
    start.reads_like(old self) and start.remembers(own, old self)
  } except [action]

  claim every run<T, K, R>(trial) returned answer {
    if trial.is_open(own) {
      succeeds and identical(result, answer) and @reads_like(trial) and @closed_from(trial, own)
    } else {
      fails ClosedCheckpoint and identical(self, trial)
    }
  } except [action]

  claim every run<T, K>(trial) failed _ {
    if trial.is_open(own) {
      fails and @closed_from(trial, own)
    } else {
      fails ClosedCheckpoint and identical(self, trial)
    }
  } except [action]

  // A failed attempt leaves the store as it was, unless the action closed the attempt's checkpoint
  // or put an unrelated store in this one's place.
  claim every run<T, K>(trial) failed _ {
    if trial.remembers(own, old self) { @reads_like(old self) }
  } except [action]

  checkpoint = @checkpoint()
  answer = run(edit self, action) catch failure {
    @rollback(checkpoint)
    fail failure
  }

  @commit(checkpoint)
  answer
}

// A claim can't name a closure's calls, so those of `attempt` name this function's.
fn run<T: Owned, K: Key + Owned + Copy, R: Owned, E>(
  edit store: Store<T, K>,
  action: fn(edit Store<T, K>) -> R fails ClosedCheckpoint | E,
) -> R fails ClosedCheckpoint | E {
  action(edit store)
}

pub fn Store.is_open(self, checkpoint: Checkpoint) -> Bool {
  checkpoint.label == @label
    and @trail.levels.get(checkpoint.index) is some(level)
    and level.id == checkpoint.id
}

// How many checkpoints are open.
pub fn Store.depth(self) -> Size { @trail.levels.size }

// How many old values are being kept for the open checkpoints.
pub fn Store.trail_size(self) -> Size { @trail.saves.size }

pub fn Store.new_cell(edit self, take value: T) -> Cell<T> {
  claim @has_cell(result) and not (old self).has_cell(result) and identical(@get(result), old value)
  claim every other: Cell<T> { other == result or @same_cell(old self, other) }
  claim @same_counters(old self) and @same_stacks(old self) and @same_tables(old self)
  claim @trail.saves_nothing(old @trail)

  cell = Cell<T> { label: @label, index: @trail.slots.cells.size, id: @new_id() }
  @trail.add_cell(cell.id, value)
  cell
}

// Whether the cell is this store's, and hasn't been removed by a rollback.
pub fn Store.has_cell(self, cell: Cell<T>) -> Bool {
  cell.label == @label and @trail.slots.cells.get(cell.index) is some(slot) and slot.id == cell.id
}

// Returns the cell's value, without copying it.
pub fn Store.get(self, cell: Cell<T>) -> read T fails StaleHandle {
  claim never panics
  claim fails == not @has_cell(cell)

  if not @has_cell(cell) { fail StaleHandle {} }
  @trail.slots.cells[cell.index].value
}

pub fn Store.set(edit self, cell: Cell<T>, take value: T) fails StaleHandle {
  claim never panics
  claim fails == not (old self).has_cell(cell)
  claim if fails { identical(self, old self) }
  claim if succeeds { identical(@get(cell), old value) }
  claim @only_cell_changed(old self, cell)
  claim if succeeds { @trail.saves_just(old @trail, cell.place()) }

  if not @has_cell(cell) { fail StaleHandle {} }
  @trail.set_cell(cell.index, value)
}

// Changes a cell's value in place, which suits a large one. The value is copied the first time
// that a level saves it. If `change` fails, what it has done stays until a rollback. That goes for
// a StaleHandle from `change` too, and `has_cell` tells it from this call's own.
pub fn Store.update<T: Owned + Copy, K, E>(
  edit self,
  cell: Cell<T>,
  change: fn(edit T) fails StaleHandle | E,
) fails StaleHandle | E {
  claim if not (old self).has_cell(cell) { fails StaleHandle and identical(self, old self) }
  claim @only_cell_changed(old self, cell)
  claim if (old self).has_cell(cell) { @trail.saves_just(old @trail, cell.place()) }

  // `change` runs once, on the cell's value. The cell keeps what it leaves, and the call ends as it
  // does.
  claim trail.apply.calls.size == Int((old self).has_cell(cell)) except [change]
  claim before trail.apply<T>(value) { identical(value, (old self).get(cell)) } except [change]
  claim every trail.apply<T>(value) returned _ {
    succeeds and identical(@get(cell), value)
  } except [change]

  claim every trail.apply<T>(value) failed _ {
    fails and identical(@get(cell), value)  // What it did before it failed stays.
  } except [change]

  if not @has_cell(cell) { fail StaleHandle {} }
  @trail.update_cell(cell.index, change)
}

pub fn Store.new_counter(edit self, start: Int = 0) -> Counter {
  claim @has_counter(result) and not (old self).has_counter(result) and @count(result) == start
  claim every other: Counter { other == result or @same_counter(old self, other) }
  claim @same_cells(old self) and @same_stacks(old self) and @same_tables(old self)
  claim @trail.saves_nothing(old @trail)

  counter = Counter { label: @label, index: @trail.slots.counters.size, id: @new_id() }
  @trail.add_counter(counter.id, start)
  counter
}

// Whether the counter is this store's, and hasn't been removed by a rollback.
pub fn Store.has_counter(self, counter: Counter) -> Bool {
  counter.label == @label
    and @trail.slots.counters.get(counter.index) is some(slot)
    and slot.id == counter.id
}

pub fn Store.count(self, counter: Counter) -> Int fails StaleHandle {
  claim never panics
  claim fails == not @has_counter(counter)

  if not @has_counter(counter) { fail StaleHandle {} }
  @trail.slots.counters[counter.index].value
}

pub fn Store.set_count(edit self, counter: Counter, count: Int) fails StaleHandle {
  claim never panics
  claim fails == not (old self).has_counter(counter)
  claim if fails { identical(self, old self) }
  claim if succeeds { @count(counter) == count }
  claim @only_counter_changed(old self, counter)
  claim if succeeds { @trail.saves_just(old @trail, counter.place()) }

  if not @has_counter(counter) { fail StaleHandle {} }
  @trail.set_counter(counter.index, count)
}

// Adds to a counter. The amount may be negative.
pub fn Store.add(edit self, counter: Counter, amount: Int) fails StaleHandle | Overflow {
  claim never panics
  claim succeeds
    == ((old self).has_counter(counter)
      and Int.min_value() <= (old self).count(counter) + amount <= Int.max_value())
  claim (fails StaleHandle) == not (old self).has_counter(counter)
  claim if fails { identical(self, old self) }
  claim if succeeds { @count(counter) == (old self).count(counter) + amount }
  claim @only_counter_changed(old self, counter)
  claim if succeeds { @trail.saves_just(old @trail, counter.place()) }

  total = @count(counter).checked_add(amount) else fail Overflow {}
  @trail.set_counter(counter.index, total)
}

// Makes an empty stack.
pub fn Store.new_stack(edit self) -> Stack<T> {
  claim @has_stack(result) and not (old self).has_stack(result) and @size(result) == 0
  claim every other: Stack<T> { other == result or @same_stack(old self, other) }
  claim @same_cells(old self) and @same_counters(old self) and @same_tables(old self)
  claim @trail.saves_nothing(old @trail)

  stack = Stack<T> { label: @label, index: @trail.slots.stacks.size, id: @new_id() }
  @trail.add_stack(stack.id)
  stack
}

// Whether the stack is this store's, and hasn't been removed by a rollback.
pub fn Store.has_stack(self, stack: Stack<T>) -> Bool {
  stack.label == @label
    and @trail.slots.stacks.get(stack.index) is some(slots)
    and slots.id == stack.id
}

// How many items the stack has.
pub fn Store.size(self, stack: Stack<T>) -> Size fails StaleHandle {
  claim never panics
  claim fails == not @has_stack(stack)

  if not @has_stack(stack) { fail StaleHandle {} }
  @trail.slots.stacks[stack.index].size
}

// Returns the item at a position, without copying it, or none if there's none there. The bottom
// item is at 0.
pub fn Store.item(self, stack: Stack<T>, position: Int) -> read T? fails StaleHandle {
  claim never panics
  claim fails == not @has_stack(stack)
  claim if succeeds { (result is not none) == (0 <= position < @size(stack)) }

  if not @has_stack(stack) { fail StaleHandle {} }
  slot = try @trail.slots.stacks[stack.index].slots.get(position)
  try slot.item
}

// Returns the top item, without copying it, or none if the stack is empty.
pub fn Store.top(self, stack: Stack<T>) -> read T? fails StaleHandle {
  claim never panics
  claim fails == not @has_stack(stack)
  claim if succeeds { identical(result, @item(stack, @size(stack) - 1)) }

  @item(stack, @size(stack) - 1)
}

// Returns a copy of all the items, from the bottom to the top.
pub fn Store.items<T: Owned + Copy, K>(self, stack: Stack<T>) -> List<T> fails StaleHandle {
  claim never panics
  claim fails == not @has_stack(stack)
  claim if succeeds { result.size == @size(stack) }
  claim if succeeds {
    every position, item in result { identical(@item(stack, position), some(item)) }
  }

  var items = List<T>()
  for position in 0..@size(stack) {
    items.push(@item(stack, position) else panic("a stack has no gaps"))
  }

  items
}

pub fn Store.push(edit self, stack: Stack<T>, take item: T) fails StaleHandle {
  claim never panics
  claim fails == not (old self).has_stack(stack)
  claim if fails { identical(self, old self) }
  claim if succeeds {
    @size(stack) == (old self).size(stack) + 1 and identical(@top(stack), some(old item))
  }

  claim @only_top_changed(old self, stack)
  claim if succeeds {
    @trail.saves_just(old @trail, stack.place((old self).size(stack)))
  }

  if not @has_stack(stack) { fail StaleHandle {} }
  @trail.push(stack.index, item)
}

// Removes the top item and returns it, or returns none if the stack is empty. The item is copied
// only if it was pushed before the innermost open checkpoint, which may still need it.
pub fn Store.pop<T: Owned + Copy, K>(edit self, stack: Stack<T>) -> T? fails StaleHandle {
  claim never panics
  claim fails == not (old self).has_stack(stack)
  claim if fails { identical(self, old self) }
  claim if succeeds {
    @size(stack) == max((old self).size(stack) - 1, 0) and identical(result, (old self).top(stack))
  }

  claim @only_top_changed(old self, stack)
  claim if succeeds {
    if result is none {
      identical(self, old self)
    } else {
      @trail.saves_just(old @trail, stack.place(@size(stack)))
    }
  }

  if @size(stack) == 0 { return none }
  @trail.pop(stack.index)
}

// Removes items from the top until at most `size` are left. It copies none of them.
pub fn Store.truncate(edit self, stack: Stack<T>, size: Size) fails StaleHandle {
  claim never panics
  claim terminates
  claim fails == not (old self).has_stack(stack)
  claim if fails { identical(self, old self) }
  claim if succeeds { @size(stack) == min((old self).size(stack), size) }
  claim @only_top_changed(old self, stack)
  claim if succeeds { @trail.saves_just_removed(old @trail, stack.index) }

  if not @has_stack(stack) { fail StaleHandle {} }
  @trail.truncate(stack.index, size)
  proof shortened_slots_read_alike(self, old self, stack)
}

// Makes an empty table.
pub fn Store.new_table(edit self) -> Table<T> {
  claim @has_table(result) and not (old self).has_table(result) and @key_count(result) == 0
  claim every other: Table<T> { other == result or @same_table(old self, other) }
  claim @same_cells(old self) and @same_counters(old self) and @same_stacks(old self)
  claim @trail.saves_nothing(old @trail)

  id = @new_id()
  Table<T> { label: @label, index: @trail.add_table(id), id }
}

// Whether the table is this store's, and hasn't been discarded, or removed by a rollback.
pub fn Store.has_table(self, table: Table<T>) -> Bool {
  table.label == @label
    and @trail.slots.roster.has(table.index)
    and @trail.slots.tables.get(table.index) is some(slots)
    and slots.id == table.id
    and not slots.is_discarded
}

// How many keys the table has.
pub fn Store.key_count(self, table: Table<T>) -> Size fails StaleHandle {
  claim never panics
  claim fails == not @has_table(table)

  if not @has_table(table) { fail StaleHandle {} }
  @trail.slots.tables[table.index].entries.size
}

// Returns a key's value, without copying it, or none if the key is absent.
pub fn Store.lookup(self, table: Table<T>, key: K) -> read T? fails StaleHandle {
  from self
  claim never panics
  claim fails == not @has_table(table)

  if not @has_table(table) { fail StaleHandle {} }
  entry = try @trail.slots.tables[table.index].entries.get(key)
  entry.value
}

// Returns a copy of the keys, in the order in which they were added.
pub fn Store.keys(self, table: Table<T>) -> List<K> fails StaleHandle {
  claim never panics
  claim fails == not @has_table(table)
  claim if succeeds { @lists(table, result) and result.size == @key_count(table) }

  if not @has_table(table) { fail StaleHandle {} }
  @trail.slots.tables[table.index].keys()
}

// Adds a key after the others, or replaces its value and leaves it in its place.
pub fn Store.put(edit self, table: Table<T>, take key: K, take value: T) fails StaleHandle {
  claim never panics except [tables.out_of_ranks]
  claim fails == not (old self).has_table(table)
  claim if fails { identical(self, old self) }
  claim if succeeds { identical(@lookup(table, old key), some(old value)) }
  claim @only_key_changed(old self, table, old key)
  claim if (old self).has_key(table, old key) {
    @rank(table, old key) == (old self).rank(table, old key)
  } else if succeeds {
    every other: K {
      if (old self).has_key(table, other) { @comes_before(table, other, old key) }
    }
  }

  claim if succeeds { @trail.saves_just(old @trail, table.place(old key)) }

  if not @has_table(table) { fail StaleHandle {} }
  @trail.put(table.index, key, value)
}

// Changes a key's value in place, as `update` does a cell's, and says whether the key was there. If
// it's absent, `change` doesn't run and nothing changes.
pub fn Store.update_key<T: Owned + Copy, K, E>(
  edit self,
  table: Table<T>,
  key: K,
  change: fn(edit T) fails StaleHandle | E,
) -> Bool fails StaleHandle | E {
  spec was_there = (old self).has_key(table, key)

  claim if not (old self).has_table(table) { fails StaleHandle }
  claim if (old self).has_table(table) and not was_there { succeeds }
  claim if succeeds { result == was_there }
  claim if was_there {
    @trail.saves_just(old @trail, table.place(key))
  } else {
    identical(self, old self)
  }

  claim @only_key_changed(old self, table, key) and @rank(table, key) == (old self).rank(table, key)

  // `change` runs once, on the key's value. The key keeps what it leaves, and the call ends as it
  // does.
  claim trail.apply.calls.size == Int(was_there) except [change]
  claim before trail.apply<T>(value) {
    identical(some(value), (old self).lookup(table, key))
  } except [change]

  claim every trail.apply<T>(value) returned _ {
    succeeds and identical(@lookup(table, key), some(value))
  } except [change]

  claim every trail.apply<T>(value) failed _ {
    fails and identical(@lookup(table, key), some(value))
  } except [change]

  if @lookup(table, key) is none { return false }
  @trail.update_key(table.index, key, change)
  true
}

// Removes a key, and says whether it was there. The others keep their order.
pub fn Store.remove(edit self, table: Table<T>, key: K) -> Bool fails StaleHandle {
  claim never panics
  claim fails == not (old self).has_table(table)
  claim if fails { identical(self, old self) }
  claim if succeeds {
    result == (old self).has_key(table, key) and not @has_key(table, key)
  }

  claim @only_key_changed(old self, table, key)
  claim if succeeds {
    if result { @trail.saves_just(old @trail, table.place(key)) } else { identical(self, old self) }
  }

  if @lookup(table, key) is none { return false }
  @trail.remove(table.index, key)
  true
}

// Removes all the table's keys. It copies none of their values.
pub fn Store.clear(edit self, table: Table<T>) fails StaleHandle {
  claim never panics
  claim terminates
  claim fails == not (old self).has_table(table)
  claim if fails { identical(self, old self) }
  claim if succeeds { @key_count(table) == 0 }
  claim @only_table_changed(old self, table)
  claim if succeeds { @trail.saves_just_cleared(old @trail, table.index) }

  if not @has_table(table) { fail StaleHandle {} }
  @trail.clear(table.index)
  proof cleared_slots_read_alike(self, old self, table)
}

// Removes a table with all its keys and values, and copies none of them. Its handle is then stale.
// Rolling back to a checkpoint that had the table brings it back, with the same handle.
pub fn Store.discard(edit self, table: Table<T>) fails StaleHandle {
  claim never panics
  claim terminates
  claim fails == not (old self).has_table(table)
  claim if fails { identical(self, old self) }
  claim not @has_table(table)
  claim if succeeds { @keeps_table(table) == (old self).has_checkpoint_with(table) }
  claim every other: Table<T> { other == table or @same_table(old self, other) }
  claim @same_cells(old self) and @same_counters(old self) and @same_stacks(old self)
  claim every place: Place<K> {
    place == :mark(table.index) or @gains_no_save(old self, place)
  }

  if not @has_table(table) { fail StaleHandle {} }
  @trail.discard_table(table.index)
  proof undiscarded_slots_read_alike(self, old self, table)
}
