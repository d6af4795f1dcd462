// Laws about any number of calls. This file is only here for its proofs, and the package's users
// can't import it.
import ./backtrack { Cell, Checkpoint, ClosedCheckpoint, Counter, Stack, StaleHandle, Store, Table }
import ./slots { Place }

// How a closure ends, once it has made its changes. It may fail with a type of its own, or with one
// that `update` or `attempt` also fails with.
pub type Ending = finish | give_up | stale | closed

pub data GaveUp {}

// Any call that changes a store. Its handle may be good, stale or not made yet.
pub type Call =
  | checkpoint
  | commit(Checkpoint)
  | rollback(Checkpoint)
  | attempt(List<Call>, Ending)
  | new_cell(Text)
  | set(Cell<Text>, Text)
  | update(Cell<Text>, Text, Ending)
  | new_counter(Int)
  | set_count(Counter, Int)
  | add(Counter, Int)
  | new_stack
  | push(Stack<Text>, Text)
  | pop(Stack<Text>)
  | truncate(Stack<Text>, Size)
  | new_table
  | put(Table<Text>, Text, Text)
  | update_key(Table<Text>, Text, Text, Ending)
  | remove(Table<Text>, Text)
  | clear(Table<Text>)
  | discard(Table<Text>)

// Anything that a store hands out.
pub type Handle =
  | cell(Cell<Text>)
  | counter(Counter)
  | stack(Stack<Text>)
  | table(Table<Text>)
  | checkpoint(Checkpoint)

pub type Kind = cell | counter | stack | table | checkpoint

// A table's keys, as they were listed before and after some calls.
pub data Listings { before: List<Text>, after: List<Text> }

// Whatever happens after a checkpoint, including inner commits and attempts, rolling back to it
// gives a store that reads just like a copy made at the time. Rollback's own claim says that it
// succeeds unless the calls closed the checkpoint.
pub fn rollback_matches_a_copy(edit store: Store<Text>, calls: [Call]) {
  claim if succeeds {
    store.reads_like(old store)
      and store.depth() == (old store).depth()
      and store.trail_size() == (old store).trail_size()
  }

  checkpoint = store.checkpoint()
  make_all(edit store, calls)
  store.rollback(checkpoint)
}

// An attempt that fails leaves the store as it was, whatever calls its action made.
pub fn failed_attempt_changes_nothing(edit store: Store<Text>, calls: [Call], ending: Ending) {
  spec keeps_outer = not calls.any(call => call.closes((old store).next_checkpoint()))

  claim if fails and (keeps_outer or not fails ClosedCheckpoint) {
    store.reads_like(old store)
      and store.trail_size() == (old store).trail_size()
      and every checkpoint: Checkpoint {
        store.is_open(checkpoint) == (old store).is_open(checkpoint)
      }
  }

  // It ends as its action does, unless that closes a checkpoint that it didn't open.
  claim if keeps_outer {
    store.depth() == (old store).depth() and match ending {
      :finish => succeeds
      :give_up => fails GaveUp
      :stale => fails StaleHandle
      :closed => fails ClosedCheckpoint
    }
  }

  attempt_all(edit store, calls, ending)
}

// Once a checkpoint is closed, nothing opens it again.
pub fn closed_for_good(edit store: Store<Text>, checkpoint: Checkpoint, keep: Bool, calls: [Call]) {
  claim if (old store).is_open(checkpoint) { succeeds and not store.is_open(checkpoint) }

  if keep { store.commit(checkpoint) } else { store.rollback(checkpoint) }
  make_all(edit store, calls)
}

// What was made after a checkpoint is gone once that's rolled back, whatever is made later.
pub fn removed_for_good(
  edit store: Store<Text>,
  calls: [Call],
) -> (Cell<Text>, Counter, Stack<Text>, Table<Text>) {
  claim succeeds
    and not store.has_cell(result.0)
    and not store.has_counter(result.1)
    and not store.has_stack(result.2)
    and not store.has_table(result.3)

  checkpoint = store.checkpoint()
  handles = (store.new_cell(""), store.new_counter(), store.new_stack(), store.new_table())
  store.rollback(checkpoint)
  prove not store.keeps_table(handles.3)  // Without this step, the proof takes a long search.
  make_all(edit store, calls)
  handles
}

// A discarded table that no open checkpoint had is gone, whatever happens later.
pub fn discarded_for_good(edit store: Store<Text>, table: Table<Text>, calls: [Call]) {
  claim succeeds == (old store).has_table(table)
  claim if succeeds and not (old store).has_checkpoint_with(table) { not store.has_table(table) }

  store.discard(table)
  make_all(edit store, calls)
}

// Whatever happens after a discard, even a rollback that undoes it, the old handle neither equals a
// later table's nor reaches that table.
pub fn discarded_reaches_no_other(
  edit store: Store<Text>,
  table: Table<Text>,
  calls: [Call],
  key: Text,
) -> Table<Text> {
  claim succeeds == (old store).has_table(table)
  claim if succeeds {
    result != table and store.has_table(result) and not store.has_key(result, key)
  }

  store.discard(table)
  make_all(edit store, calls)
  later = store.new_table()
  store.put(table, key, "") catch _ {}
  store.discard(table) catch _ {}
  later
}

// Whatever two stores with different labels have done, neither accepts what the other makes. Each
// call's own claims say that it fails on what isn't accepted, and changes nothing.
pub fn other_labels_are_refused(
  label: Int,
  other_label: Int,
  calls: [Call],
  other_calls: [Call],
  kind: Kind,
) -> Bool {
  claim if label != other_label { result }

  var store = Store<Text>.new(label), other = Store<Text>.new(other_label)
  make_all(edit store, calls)
  make_all(edit other, other_calls)
  foreign = new_handle(edit other, kind)
  not accepts(store, foreign)
}

// Stores with different labels never make equal handles, whatever they've done.
pub fn other_labels_make_other_handles(
  label: Int,
  other_label: Int,
  calls: [Call],
  other_calls: [Call],
  kind: Kind,
) -> (Handle, Handle) {
  claim if label != other_label { result.0 != result.1 }

  var store = Store<Text>.new(label), other = Store<Text>.new(other_label)
  make_all(edit store, calls)
  make_all(edit other, other_calls)
  (new_handle(edit store, kind), new_handle(edit other, kind))
}

// A store never makes the same handle twice, even if the calls in between remove the first.
pub fn never_made_twice(edit store: Store<Text>, kind: Kind, calls: [Call]) -> (Handle, Handle) {
  claim result.0 != result.1

  first = new_handle(edit store, kind)
  make_all(edit store, calls)
  (first, new_handle(edit store, kind))
}

// A checkpoint keeps no old value of anything that the calls since then didn't write to, whatever
// they've committed or rolled back.
pub fn saves_only_what_is_written(edit store: Store<Text>, calls: [Call]) {
  claim every place: Place<Text> {
    if store.has_saved(place, (old store).depth()) { calls.any(call => call.writes(place)) }
  }

  _ = store.checkpoint()
  make_all(edit store, calls)
}

// However often a cell is written, that adds one save at most.
pub fn rewriting_saves_once(edit store: Store<Text>, cell: Cell<Text>, values: [Text]) {
  claim store.trail_size() <= (old store).trail_size() + 1

  for value in values { store.set(cell, value) }
}

// `update` hands the cell's value to the caller's closure, once, and keeps what that leaves, even
// if it fails. It has no other way to fail but a stale handle.
pub fn swap_by_update(edit store: Store<Text>, cell: Cell<Text>, edit spare: Text, ending: Ending) {
  claim never panics
  claim if (old store).has_cell(cell) {
    store.get(cell) == old spare and spare == (old store).get(cell) and match ending {
      :finish => succeeds
      :give_up => fails GaveUp
      :stale => fails StaleHandle
      :closed => fails ClosedCheckpoint
    }
  } else {
    fails StaleHandle and spare == old spare
  }

  store.update(cell, (edit text) => {
    swap(edit text, edit spare)
    end(ending)
  })
}

// `update_key` does the same for a key that's there, and doesn't run the closure for one that
// isn't.
pub fn swap_by_update_key(
  edit store: Store<Text>,
  table: Table<Text>,
  key: Text,
  edit spare: Text,
  ending: Ending,
) -> Bool {
  claim never panics
  claim if (old store).has_key(table, key) {
    store.lookup(table, key) == old spare
      and (old store).lookup(table, key) == spare
      and match ending {
        :finish => succeeds and result
        :give_up => fails GaveUp
        :stale => fails StaleHandle
        :closed => fails ClosedCheckpoint
      }
  } else {
    spare == old spare
      and if store.has_table(table) { succeeds and not result } else { fails StaleHandle }
  }

  store.update_key(table, key, (edit text) => {
    swap(edit text, edit spare)
    end(ending)
  })
}

// `attempt` really runs the caller's action, once, and keeps its write only if it finishes.
pub fn swap_by_attempt(
  edit store: Store<Text>,
  cell: Cell<Text>,
  edit spare: Text,
  ending: Ending,
) {
  claim if (old store).has_cell(cell) {
    spare == (old store).get(cell)
      and store.get(cell) == (if ending == :finish { old spare } else { (old store).get(cell) })
      and match ending {
        :finish => succeeds
        :give_up => fails GaveUp
        :stale => fails StaleHandle
        :closed => fails ClosedCheckpoint
      }
  }

  store.attempt((edit trial) => swap_by_update(edit trial, cell, edit spare, ending))
}

// A table lists exactly the keys that a lookup finds, each once, and has that many.
pub fn lists_what_it_holds(store: Store<Text>, table: Table<Text>) -> List<Text> {
  claim if store.has_table(table) {
    succeeds
      and result.size == store.key_count(table)
      and result.all_distinct(key => key)
      and every key: Text { result.has(key) == (store.lookup(table, key) is not none) }
  }

  store.keys(table)
}

// A new key is listed last, and one that was there keeps its place.
pub fn put_adds_last(
  edit store: Store<Text>,
  table: Table<Text>,
  key: Text,
  value: Text,
) -> Listings {
  claim succeeds == (old store).has_table(table)
  claim if succeeds {
    result.after == if result.before.has(key) { result.before } else { result.before + [key] }
  }

  before = store.keys(table)
  store.put(table, key, value)
  after = store.keys(table)
  proof one_listing(store, table, after, if before.has(key) { before } else { before + [key] })
  Listings { before, after }
}

// Removing a key leaves the others in their order.
pub fn remove_keeps_order(edit store: Store<Text>, table: Table<Text>, key: Text) -> Listings {
  claim succeeds == (old store).has_table(table)
  claim if succeeds { result.after == result.before.filter(other => other != key) }

  before = store.keys(table)
  _ = store.remove(table, key)
  after = store.keys(table)
  proof one_listing(store, table, after, before.filter(other => other != key))
  Listings { before, after }
}

// A change in place moves no key, however it ends.
pub fn update_keeps_order(
  edit store: Store<Text>,
  table: Table<Text>,
  key: Text,
  ending: Ending,
) -> Listings {
  claim succeeds == (old store).has_table(table)
  claim if succeeds { result.after == result.before }

  before = store.keys(table)
  _ = store.update_key(table, key, (edit text) => {
    text.add("!")
    end(ending)
  }) catch _ {
    false
  }

  after = store.keys(table)
  proof one_listing(store, table, after, before)
  Listings { before, after }
}

// The other claims say that a table is the same after a rollback, a commit, a failed attempt or a
// write to something else. Such a table lists the same keys, in the same order.
pub fn same_tables_list_alike(then: Store<Text>, now: Store<Text>, table: Table<Text>) -> Listings {
  proved require now.same_table(then, table)
  claim succeeds == then.has_table(table)
  claim if succeeds {
    result.after == result.before and now.key_count(table) == then.key_count(table)
  }

  before = then.keys(table)
  after = now.keys(table)
  proof one_listing(now, table, after, before)
  Listings { before, after }
}

// Whatever happens after a checkpoint, rolling back to it brings back each table's listing.
pub fn rollback_restores_order(
  edit store: Store<Text>,
  table: Table<Text>,
  calls: [Call],
) -> Listings {
  claim if succeeds { result.after == result.before }

  then = copy store
  rollback_matches_a_copy(edit store, calls)
  same_tables_list_alike(then, store, table)
}

// The claims of a generic function are only proved if something calls it.
pub fn list_items(store: Store<Text>, stack: Stack<Text>) -> List<Text> { store.items(stack) }

inline fn attempt_all(edit store: Store<Text>, calls: [Call], ending: Ending) {
  store.attempt((edit trial) => {
    make_all(edit trial, calls)
    end(ending)
  })
}

fn make_all(edit store: Store<Text>, calls: [Call]) {
  claim store.follows(old store)
  claim every place: Place<Text> {
    calls.any(call => call.writes(place)) or store.gains_no_save(old store, place)
  }

  claim every open: Checkpoint {
    if (old store).is_open(open) { store.is_open(open) or calls.any(call => call.closes(open)) }
  }

  for call in calls {
    make(edit store, call) catch _ {}
  }
}

fn make(edit store: Store<Text>, call: Call) {
  claim store.follows(old store)
  claim every place: Place<Text> { call.writes(place) or store.gains_no_save(old store, place) }
  claim every open: Checkpoint {
    if (old store).is_open(open) { store.is_open(open) or call.closes(open) }
  }

  match call {
    :checkpoint => _ = store.checkpoint()
    :commit(checkpoint) => store.commit(checkpoint)
    :rollback(checkpoint) => store.rollback(checkpoint)
    :attempt(calls, ending) => attempt_all(edit store, calls, ending)
    :new_cell(value) => _ = store.new_cell(value)
    :set(cell, value) => store.set(cell, value)
    :update(cell, suffix, ending) => store.update(cell, (edit text) => {
      text.add(suffix)
      end(ending)
    })
    :new_counter(start) => _ = store.new_counter(start)
    :set_count(counter, count) => store.set_count(counter, count)
    :add(counter, amount) => store.add(counter, amount)
    :new_stack => _ = store.new_stack()
    :push(stack, item) => store.push(stack, item)
    :pop(stack) => _ = store.pop(stack)
    :truncate(stack, size) => store.truncate(stack, size)
    :new_table => _ = store.new_table()
    :put(table, key, value) => store.put(table, key, value)
    :update_key(table, key, suffix, ending) => _ = store.update_key(table, key, (edit text) => {
      text.add(suffix)
      end(ending)
    })
    :remove(table, key) => _ = store.remove(table, key)
    :clear(table) => store.clear(table)
    :discard(table) => store.discard(table)
  }
}

fn new_handle(edit store: Store<Text>, kind: Kind) -> Handle {
  match kind {
    :cell => :cell(store.new_cell(""))
    :counter => :counter(store.new_counter())
    :stack => :stack(store.new_stack())
    :table => :table(store.new_table())
    :checkpoint => :checkpoint(store.checkpoint())
  }
}

fn accepts(store: Store<Text>, handle: Handle) -> Bool {
  match handle {
    :cell(cell) => store.has_cell(cell)
    :counter(counter) => store.has_counter(counter)
    :stack(stack) => store.has_stack(stack)
    :table(table) => store.has_table(table)
    :checkpoint(checkpoint) => store.is_open(checkpoint)
  }
}

fn end(ending: Ending) {
  match ending {
    :finish => {}
    :give_up => fail GaveUp {}
    :stale => fail StaleHandle {}
    :closed => fail ClosedCheckpoint {}
  }
}

// Whether the call is a write to the cell, counter, stack or key that this slot belongs to.
spec fn Call.writes(self, place: Place<Text>) -> Bool {
  match self {
    :set(cell, _) | :update(cell, _, _) => place == cell.place<Text>()
    :set_count(counter, _) | :add(counter, _) => place == counter.place<Text>()
    :push(stack, _) | :pop(stack) | :truncate(stack, _) => stack.is_item_place(place)
    :put(table, key, _) | :update_key(table, key, _, _) | :remove(table, key) =>
      place == table.place(key)
    :clear(table) => table.is_key_place(place)
    :discard(table) => place == table.mark_place<Text>()
    :attempt(calls, _) => calls.any(call => call.writes(place))
    :checkpoint | :commit(_) | :rollback(_) => false
    :new_cell(_) | :new_counter(_) | :new_stack | :new_table => false
  }
}

// Whether the call commits or rolls back at this checkpoint's level, or outside it.
spec fn Call.closes(self, open: Checkpoint) -> Bool {
  match self {
    :commit(checkpoint) | :rollback(checkpoint) => checkpoint.level() <= open.level()
    :attempt(calls, _) => calls.any(call => call.closes(open))
    else => false
  }
}

// There's only one way to list a table.
proof fn one_listing(store: Store<Text>, table: Table<Text>, first: [Text], second: [Text]) {
  require store.lists(table, first) and store.lists(table, second)
  claim first == second

  same_members_sorted(first, second, (a, b) => store.comes_before(table, a, b))
}
