// The store's current values. Each is in a slot, which also knows its *last save*: the position on
// the trail of its newest old value. This module works with positions, and leaves it to the store
// to check handles.

import ./roster { Roster }
import ./tables { Entry, TableSlots, no_note, unsaved }

pub data Slot<V: Owned> { id: Int, value: V, last_save: Int = unsaved }

// Each position in a stack is a slot, which a push fills and a pop empties. So it's saved at most
// once per level, like a cell, however often its item is popped and replaced.
pub data ItemSlot<T: Owned> { item: T? = none, last_save: Int = unsaved }

// The first `size` slots have items. The others are kept, since saves may refer to them.
pub data StackSlots<T: Owned> { id: Int, size: Size = 0, slots: List<ItemSlot<T>> = [] }

// A table is in one of three states:
// - *Good.* The roster has its index, and its handle works.
// - *Discarded but kept,* since an open checkpoint had it. Its handle is refused, but it's still in
//   the roster with all its entries, for a rollback to bring back.
// - *Freed,* once no rollback can bring it back. The roster no longer has its index, which is left
//   for a later table.
//
// The first two differ only in the table's *mark*, a slot that holds whether it's discarded, and is
// saved and restored like any other. `keeps_table`, here and on the store, is true of both, while
// `Store.has_table` is true only of a good table.
pub data Slots<T: Owned, K: Key + Owned + Copy> {
  cells: List<Slot<T>> = [],
  counters: List<Slot<Int>> = [],
  stacks: List<StackSlots<T>> = [],
  tables: List<TableSlots<T, K>> = [],
  roster: Roster = Roster.new(),
}

// Says which slot is meant. An item has its stack's index, and then its position in that stack.
// An entry has its table's index, and then its key. A mark has its table's index.
pub type Place<K: Key + Owned + Copy> =
  | cell(Size)
  | counter(Size)
  | item(Size, Size)
  | entry(Size, K)
  | mark(Size)

// A place, and a value for the slot that's there.
pub type Content<T: Owned, K: Key + Owned + Copy> =
  | cell(Size, T)
  | counter(Size, Int)
  | item(Size, Size, T?)
  | entry(Box<TableKey<K>>, Entry<T>?)
  | mark(Size, Bool)

// A Content keeps this in a box, so that the saves of other slots needn't have room for a key.
// It's told where the key's note is as it goes on the trail.
pub data TableKey<K: Key + Owned + Copy> { index: Size, key: K, note_position: Int = no_note }

pub fn entry_content<T: Owned, K: Key + Owned + Copy>(
  index: Size,
  take key: K,
  take entry: Entry<T>?,
) -> Content<T, K> {
  :entry(Box.of(TableKey<K> { index, key }), entry)
}

pub spec fn Content.place(self) -> Place<K> {
  match self {
    :cell(index, _) => :cell(index)
    :counter(index, _) => :counter(index)
    :item(index, position, _) => :item(index, position)
    :entry(slot, _) => :entry(slot.index, slot.key)
    :mark(index, _) => :mark(index)
  }
}

pub spec fn Content.note_position(self) -> Int {
  if self is :entry(slot, _) { slot.note_position } else { no_note }
}

// The content without its note position, as `Slots.content` gives it.
pub spec fn Content.place_and_value(self) -> Content<T, K> {
  if self is :entry(slot, entry) {
    :entry(Box.of(TableKey { index: slot.index, key: slot.key }), entry)
  } else {
    self
  }
}

// A slot's last save is read and set in two ways, which differ only for a key. The `_by_hash` calls
// take any content, and hash its key. The `_by_note` calls take a content that's on the trail, and
// never read its key, which may be long. The claims call it `last_save`, however it's reached.

pub inline fn Slots.last_save_by_hash(self, content: Content<T, K>) -> Int {
  match content {
    :cell(index, _) => @cells[index].last_save
    :counter(index, _) => @counters[index].last_save
    :item(index, position, _) => @stacks[index].slots[position].last_save
    :entry(slot, _) => @tables[slot.index].last_save_by_hash(slot.key)
    :mark(index, _) => @tables[index].mark_last_save
  }
}

// Returns the position of the key's note, if there is one. The `_by_note` calls need that.
pub inline fn Slots.set_last_save_by_hash(edit self, content: Content<T, K>, at: Int) -> Int {
  spec place = content.place()

  proved require @covers(content.place())
  claim @has_only_set_last_save(old self, place, at) and result == @note_position(place)
  claim if (old self).last_save(place) == unsaved and at != unsaved {
    every other: Place<K> {
      if (old self).last_save(other) != unsaved { not @is_noted_no_later(place, other) }
    }
  }

  match content {
    :cell(index, _) => @cells[index].last_save = at
    :counter(index, _) => @counters[index].last_save = at
    :item(index, position, _) => @stacks[index].slots[position].last_save = at
    :entry(slot, _) => return @tables[slot.index].set_last_save_by_hash(slot.key, at)
    :mark(index, _) => @tables[index].mark_last_save = at
  }

  no_note
}

pub inline fn Slots.last_save_by_note(self, saved: Content<T, K>) -> Int {
  proved require @has(saved.place()) and saved.note_position() == @note_position(saved.place())
  claim result == @last_save(saved.place())

  if saved is :entry(slot, _) {
    @tables[slot.index].notes.value_at(slot.note_position)
  } else {
    @last_save_by_hash(saved)  // It has no key to hash.
  }
}

pub inline fn Slots.set_last_save_by_note(edit self, saved: Content<T, K>, at: Size) {
  proved require @has(saved.place()) and saved.note_position() == @note_position(saved.place())
  claim @has_only_set_last_save(old self, saved.place(), at)

  if saved is :entry(slot, _) {
    @tables[slot.index].notes.value_at(slot.note_position) = at
  } else {
    _ = @set_last_save_by_hash(saved, at)  // It has no key to hash.
  }
}

// Puts a value in its slot, and returns what was there.
pub inline fn Slots.exchange(edit self, take content: Content<T, K>) -> Content<T, K> {
  spec place = (old content).place()

  proved require @covers(content.place())
  claim @has_shape_of(old self) and result.place() == place
  claim identical(some(result.place_and_value()), (old self).content(place))
  claim identical(@content(place), some((old content).place_and_value()))
  claim result.note_position() == (old content).note_position() and @has_notes_of(old self)
  claim every other: Place<K> {
    other == place or identical(@content(other), (old self).content(other))
  }

  claim every other: Place<K> { @last_save(other) == (old self).last_save(other) }
  claim if (old self).is_counted() { @is_counted() }

  match take content {
    :cell(index, value) => :cell(index, replace(edit @cells[index].value, value))
    :counter(index, value) => :counter(index, replace(edit @counters[index].value, value))
    :item(index, position, item) => :item(index, position, @stacks[index].exchange(position, item))
    :entry(slot, entry) => {
      replaced = @tables[slot.index].exchange(slot.key, entry)
      :entry(slot, replaced)
    }
    :mark(index, value) => :mark(index, replace(edit @tables[index].is_discarded, value))
  }
}

// Puts a saved value back in its slot, which was last saved at `at` before that. For speed, this
// repeats `set_last_save_by_hash` and `exchange` in one match. Calling them would build a Content
// for each replaced value only to drop it, which costs a write and its rollback 10 to 20% more.
pub inline fn Slots.restore(edit self, take content: Content<T, K>, at: Int) {
  spec place = (old content).place()

  proved require @has(content.place()) and @is_counted()
  claim never panics
  claim @has_shape_of(old self)
  claim identical(@content(place), some((old content).place_and_value()))
    and @last_save(place) == at
  claim @moves_notes_for(old self, place, at)
  claim every other: Place<K> {
    other == place or identical(@content(other), (old self).content(other))
  }

  claim every other: Place<K> {
    other == place or @last_save(other) == (old self).last_save(other)
  }

  claim @is_counted()

  match take content {
    :cell(index, value) => {
      @cells[index].value = value
      @cells[index].last_save = at
    }
    :counter(index, value) => {
      @counters[index].value = value
      @counters[index].last_save = at
    }
    :item(index, position, item) => {
      _ = @stacks[index].exchange(position, item)
      @stacks[index].slots[position].last_save = at
    }
    :entry(slot, entry) => {
      _ = @tables[slot.index].exchange(slot.key, entry)
      _ = @tables[slot.index].set_last_save_by_hash(slot.key, at)
    }
    :mark(index, value) => {
      @tables[index].is_discarded = value
      @tables[index].mark_last_save = at
    }
  }
}

// Makes an empty table, in the room of a freed one if there's any, and returns its index.
pub fn Slots.add_table(edit self, id: Int) -> Size {
  index = @roster.add()
  table = TableSlots<T, K> { id }
  if index == @tables.size { @tables.push(table) } else { @tables[index] = table }
  index
}

// Drops all that a table holds, and leaves its index for a later one.
pub fn Slots.free_table(edit self, index: Size) {
  proved require @keeps_table(index)
  claim never panics
  claim @has_only_lost_tables(old self) and @roster.size == old @roster.size - 1
  claim every other: Size {
    @keeps_table(other) == (other != index and (old self).keeps_table(other))
  }

  @tables[index] = TableSlots { id: @tables[index].id }
  @roster.remove(index)
}

// Frees all but the first `count` tables of the roster.
pub fn Slots.truncate_tables(edit self, count: Size) {
  proved require count <= @roster.size and @roster.capacity() == @tables.size
  claim never panics
  claim terminates
  claim @has_only_lost_tables(old self)
  claim (old @roster).starts_with(@roster) and @roster.size == count

  while @roster.size > count {
    decreases @roster.size

    @free_table(@roster.index_at(@roster.size - 1))
  }
}

// Whether the table is discarded but kept, and is at `first` or later in the roster.
pub fn Slots.is_discarded_from(self, index: Size, first: Size) -> Bool {
  @tables.get(index) is some(table)
    and table.is_discarded
    and @roster.has(index)
    and @roster.position(index) >= first
}

// The size is kept as the number of full slots. That way it needs no save of its own, and comes
// out right in whatever order a rollback restores the slots.
pub fn StackSlots.exchange(edit self, position: Size, take item: T?) -> T? {
  claim if (old self).is_counted() { @is_counted() }

  @size += Int(item is not none) - Int(@slots[position].item is not none)
  replace(edit @slots[position].item, item)
}

// The claims are written in terms of these definitions, which are never compiled.

// Whether the cell, counter, stack or table that a place belongs to exists.
pub spec fn Slots.covers(self, place: Place<K>) -> Bool {
  match place {
    :cell(index) => index < @cells.size
    :counter(index) => index < @counters.size
    :item(index, _) => index < @stacks.size
    :entry(index, _) | :mark(index) => @keeps_table(index)
  }
}

// Whether the table at this index is good, or is discarded but kept.
pub spec fn Slots.keeps_table(self, index: Size) -> Bool {
  index < @tables.size and @roster.has(index)
}

// Whether there's a slot at this place.
pub spec fn Slots.has(self, place: Place<K>) -> Bool {
  @covers(place) and if place is :item(index, position) { position < @stacks[index].slots.size }
}

pub spec fn Slots.last_save(self, place: Place<K>) -> Int {
  if not @has(place) { return unsaved }
  match place {
    :cell(index) => @cells[index].last_save
    :counter(index) => @counters[index].last_save
    :item(index, position) => @stacks[index].slots[position].last_save
    :entry(index, key) => @tables[index].notes.get(key) else unsaved
    :mark(index) => @tables[index].mark_last_save
  }
}

// Where a key's note is in its table's `notes`. Other slots have none, and nor does an unsaved key.
pub spec fn Slots.note_position(self, place: Place<K>) -> Int {
  if place is :entry(index, key) and @keeps_table(index) {
    @tables[index].notes.position(key) else no_note
  } else {
    no_note
  }
}

// The two are keys of one table, and the note of the first is no later than the second's.
pub spec fn Slots.is_noted_no_later(self, first: Place<K>, second: Place<K>) -> Bool {
  first is :entry(index, _)
    and second.is_key_of(index)
    and @note_position(first) <= @note_position(second)
}

pub spec fn Slots.has_notes_of(self, other: Slots<T, K>) -> Bool {
  every place: Place<K> { @note_position(place) == other.note_position(place) }
}

// This place's last save has been set to `at`. Each note stays where it is, unless the place's own
// was removed, and a later one fills the gap.
pub spec fn Slots.moves_notes_for(self, before: Slots<T, K>, place: Place<K>, at: Int) -> Bool {
  (at == unsaved
      or before.last_save(place) == unsaved
      or @note_position(place) == before.note_position(place))
    and every other: Place<K> {
      other == place
        or @note_position(other) == before.note_position(other)
        or (at == unsaved
          and before.is_noted_no_later(place, other)
          and @note_position(other) == before.note_position(place))
    }
}

// This place's last save has been set to `at`, and no other slot or value has changed.
pub spec fn Slots.has_only_set_last_save(
  self,
  before: Slots<T, K>,
  place: Place<K>,
  at: Int,
) -> Bool {
  @has_shape_of(before)
    and @last_save(place) == at
    and (every other: Place<K> {
      other == place or @last_save(other) == before.last_save(other)
    })
    and (every other: Place<K> { identical(@content(other), before.content(other)) })
    and (if before.is_counted() { @is_counted() })
    and @moves_notes_for(before, place, at)
}

// What's at a place. A position that a stack has never reached counts as an empty slot.
pub spec fn Slots.content(self, place: Place<K>) -> Content<T, K>? {
  if not @covers(place) { return none }
  match place {
    :cell(index) => :cell(index, @cells[index].value)
    :counter(index) => :counter(index, @counters[index].value)
    :item(index, position) => :item(index, position, @stacks[index].item_at(position))
    :entry(index, key) => :entry(Box.of(TableKey { index, key }), @tables[index].entries.get(key))
    :mark(index) => :mark(index, @tables[index].is_discarded)
  }
}

pub spec fn StackSlots.item_at(self, position: Size) -> T? {
  if position < @slots.size { @slots[position].item } else { none }
}

// Everything that `older` has is still here, with the same id.
pub spec fn Slots.extends(self, older: Slots<T, K>) -> Bool {
  @extends_all_but_tables(older) and @roster.starts_with(older.roster) and every index: Size {
    if older.keeps_table(index) {
      @keeps_table(index) and @tables[index].id == older.tables[index].id
    }
  }
}

spec fn Slots.extends_all_but_tables(self, older: Slots<T, K>) -> Bool {
  older.cells.size <= @cells.size
    and older.counters.size <= @counters.size
    and older.stacks.size <= @stacks.size
    and (every i, cell in older.cells { @cells[i].id == cell.id })
    and (every i, counter in older.counters { @counters[i].id == counter.id })
    and (every i, stack in older.stacks { @stacks[i].id == stack.id })
}

// The two have the same cells, counters, stacks and tables, whatever those hold.
pub spec fn Slots.has_ids_of(self, other: Slots<T, K>) -> Bool {
  @cells.size == other.cells.size
    and @counters.size == other.counters.size
    and @stacks.size == other.stacks.size
    and @roster.size == other.roster.size
    and (every index: Size { @keeps_table(index) == other.keeps_table(index) })
    and @extends(other)
}

pub spec fn Slots.has_shape_of(self, other: Slots<T, K>) -> Bool {
  @has_ids_of(other)
    and identical(@roster, other.roster)
    and @tables.size == other.tables.size
    and (every i, stack in other.stacks { @stacks[i].slots.size == stack.slots.size })
    and (every i, table in other.tables { @tables[i].next_rank == table.next_rank })
}

// No table will give out a rank that it had already given out in `older`.
pub spec fn Slots.reuses_no_rank(self, older: Slots<T, K>) -> Bool {
  every index: Size {
    if older.keeps_table(index) {
      index < @tables.size and @tables[index].next_rank >= older.tables[index].next_rank
    }
  }
}

// This much stays true of a stack in the middle of a rollback, when it may have gaps.
pub spec fn StackSlots.is_counted(self) -> Bool {
  @size == @slots.count(slot => slot.item is not none)
}

pub spec fn Slots.is_counted(self) -> Bool {
  every stack in @stacks { stack.is_counted() }
}

// A stack's items are in its first slots, with no gaps.
pub spec fn StackSlots.is_packed(self) -> Bool {
  @size <= @slots.size
    and every position, slot in @slots { (slot.item is not none) == (position < @size) }
}

pub spec fn Slots.is_packed(self) -> Bool {
  every stack in @stacks { stack.is_packed() }
}

pub spec fn Slots.is_ranked(self) -> Bool {
  every index: Size {
    if @keeps_table(index) { @tables[index].is_ranked() }
  }
}

// A user can't tell the two apart.
pub spec fn Slots.equals(self, other: Slots<T, K>) -> Bool {
  @has_ids_of(other)
    and (every place: Place<K> { identical(@content(place), other.content(place)) })
    and (every i, stack in other.stacks { @stacks[i].size == stack.size })
}

// The two have the same cells and counters, which hold the same.
pub spec fn Slots.has_cells_and_counters_of(self, other: Slots<T, K>) -> Bool {
  @cells.size == other.cells.size
    and @counters.size == other.counters.size
    and (every i, cell in other.cells { @cells[i].id == cell.id })
    and (every i, counter in other.counters { @counters[i].id == counter.id })
    and every place: Place<K> {
      if place is :cell(_) | :counter(_) { identical(@content(place), other.content(place)) }
    }
}

// The two have the same cells, counters and stacks, which hold the same.
pub spec fn Slots.equals_but_for_tables(self, other: Slots<T, K>) -> Bool {
  @cells.size == other.cells.size
    and @counters.size == other.counters.size
    and @stacks.size == other.stacks.size
    and @extends_all_but_tables(other)
    and (every place: Place<K> {
      place is :entry(_, _) | :mark(_) or identical(@content(place), other.content(place))
    })
    and (every i, stack in other.stacks { @stacks[i].size == stack.size })
}

// Each table that's here was in `before`, with the same id.
pub spec fn Slots.gains_no_table(self, before: Slots<T, K>) -> Bool {
  every index: Size {
    if @keeps_table(index) {
      before.keeps_table(index) and @tables[index].id == before.tables[index].id
    }
  }
}

// This is the same as `before`, except that some discarded tables may have been freed.
pub spec fn Slots.is_pruned_from(self, before: Slots<T, K>) -> Bool {
  @equals_but_for_tables(before)
    and @gains_no_table(before)
    and (every index: Size {
      if before.keeps_table(index) { @keeps_table(index) or before.tables[index].is_discarded }
    })
    and every place: Place<K> {
      if @covers(place) { identical(@content(place), before.content(place)) }
    }
}

// This is the same as `before`, except that the table at `index` is discarded, and may be freed.
pub spec fn Slots.has_only_discarded(self, before: Slots<T, K>, index: Size) -> Bool {
  @equals_but_for_tables(before)
    and @gains_no_table(before)
    and (if @keeps_table(index) { @tables[index].is_discarded })
    and (every other: Size {
      other == index or @keeps_table(other) == before.keeps_table(other)
    })
    and every place: Place<K> {
      place.is_key_of(index)
        or place == :mark(index)
        or identical(@content(place), before.content(place))
    }
}

// Some tables may have been freed, and nothing else has changed.
pub spec fn Slots.has_only_lost_tables(self, before: Slots<T, K>) -> Bool {
  identical(self, Slots { ..before, tables: @tables, roster: @roster })
    and @tables.size == before.tables.size
    and @roster.capacity() == before.roster.capacity()
    and every index: Size {
      if @keeps_table(index) {
        before.keeps_table(index) and identical(@tables[index], before.tables[index])
      }
    }
}

// The two are the same, except in the stack at `index`, from the position `start` up.
pub spec fn Slots.differs_only_from(self, other: Slots<T, K>, index: Int, start: Int) -> Bool {
  (every place: Place<K> {
    place.is_in_stack(index, start) or identical(@content(place), other.content(place))
  }) and every i, stack in other.stacks { i == index or @stacks.get(i)?.size == stack.size }
}

// The two are the same, except in the keys of the table at `index`.
pub spec fn Slots.differs_only_in(self, other: Slots<T, K>, index: Int) -> Bool {
  (every place: Place<K> {
    place.is_key_of(index) or identical(@content(place), other.content(place))
  }) and identical(@stacks, other.stacks)
}

pub spec fn Place.is_key_of(self, index: Int) -> Bool {
  self is :entry(table, _) and table == index
}

// Whether this is in the stack at `index`, at the position `start` or above.
pub spec fn Place.is_in_stack(self, index: Int, start: Int) -> Bool {
  self is :item(stack, position) and stack == index and position >= start
}

// Once a rollback has restored every item, each stack has its old size again, and no gaps.
pub proof fn sizes_follow_items<T: Owned, K: Key + Owned + Copy>(
  now: Slots<T, K>,
  before: Slots<T, K>,
) {
  require now.has_ids_of(before) and now.is_counted() and before.is_packed()
  require every place: Place<K> { identical(now.content(place), before.content(place)) }
  claim now.is_packed() and now.equals(before)

  prove every index, stack in now.stacks {
    stack.is_packed() and stack.size == before.stacks[index].size
  } by {
    spec size = before.stacks[index].size
    prove every position: Size { (stack.item_at(position) is not none) == (position < size) } by {
      prove identical(now.content(:item(index, position)), before.content(:item(index, position)))
    }

    count_of_packed(stack.slots, size)
  }
}

// A table that has the entries that it once had is in order, as it was then.
pub proof fn ranks_follow_entries<T: Owned, K: Key + Owned + Copy>(
  now: Slots<T, K>,
  before: Slots<T, K>,
) {
  require now.equals(before) and now.reuses_no_rank(before) and before.is_ranked()
  claim now.is_ranked()

  prove every index: Size {
    if now.keeps_table(index) { now.tables[index].is_ranked() }
  } by {
    prove every key: K {
      identical(now.tables[index].entries.get(key), before.tables[index].entries.get(key))
    } by {
      prove identical(now.content(:entry(index, key)), before.content(:entry(index, key)))
    }
  }
}

proof fn count_of_packed<T: Owned>(slots: [ItemSlot<T>], size: Int) {
  require 0 <= size <= slots.size
  require every position, slot in slots { (slot.item is not none) == (position < size) }
  claim slots.count(slot => slot.item is not none) == size

  if slots.size > 0 {
    count_of_packed(slots[..slots.size - 1], min(size, slots.size - 1))
  }
}

// What's left after some tables are freed is as it was.
pub proof fn others_outlast_tables<T: Owned, K: Key + Owned + Copy>(
  now: Slots<T, K>,
  before: Slots<T, K>,
) {
  require now.has_only_lost_tables(before)
  claim every place: Place<K> {
    if now.covers(place) {
      before.covers(place)
        and now.has(place) == before.has(place)
        and now.last_save(place) == before.last_save(place)
        and now.note_position(place) == before.note_position(place)
        and identical(now.content(place), before.content(place))
    }
  }
}

pub proof fn pruning_adds_up<T: Owned, K: Key + Owned + Copy>(
  last: Slots<T, K>,
  middle: Slots<T, K>,
  first: Slots<T, K>,
) {
  require last.is_pruned_from(middle) and middle.is_pruned_from(first)
  claim last.is_pruned_from(first)

  prove every index: Size {
    if middle.keeps_table(index) {
      middle.tables[index].is_discarded == first.tables[index].is_discarded
    }
  } by {
    prove identical(middle.content(:mark(index)), first.content(:mark(index)))
  }
}
