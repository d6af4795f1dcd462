// The trail of old values that can restore a store's slots.
//
// The trail is divided into levels, one for each open checkpoint. Each slot remembers where on the
// trail it was last saved, so one comparison shows whether the innermost level has saved it yet.
// A level has at most one save for each slot, so the order of its saves doesn't matter.
//
// A key may be of any length, so it's only hashed to write it, or to undo or drop one of its own
// saves. A save that's just read or moved goes through the `_by_note` calls.

import ./slots { Content, ItemSlot, Place, Slot, Slots, StackSlots }
import ./tables { Entry, unsaved }

// `previous` is where the same slot was saved before, which is in an outer level.
pub data Save<T: Owned, K: Key + Owned + Copy> { content: Content<T, K>, previous: Int }

// A level's saves run from `start` to the next level's start. It also knows how many of each
// thing there were when it opened, so that it can remove the newer ones.
pub data Level<T: Owned, K: Key + Owned + Copy> {
  id: Int,
  start: Size,
  cell_count: Size,
  counter_count: Size,
  stack_count: Size,
  table_count: Size,
  // The copy that a rollback has to match. It's only there for the proofs, and is never made.
  snapshot: ProofOnly<Slots<T, K>>,
}

pub type Trail<T: Owned, K: Key + Owned + Copy> {
  pub readonly slots: Slots<T, K>,
  pub readonly saves: List<Save<T, K>>,
  pub readonly levels: List<Level<T, K>>,
}

pub fn Trail.new() -> Trail<T, K> {
  claim result.is_valid()

  Trail { slots: Slots {}, saves: [], levels: [] }
}

pub fn Trail.add_cell(edit self, id: Int, take value: T) {
  proved require @is_valid()
  claim @is_valid()

  @slots.cells.push(Slot { id, value })
}

pub fn Trail.add_counter(edit self, id: Int, value: Int) {
  proved require @is_valid()
  claim @is_valid()

  @slots.counters.push(Slot { id, value })
}

pub fn Trail.add_stack(edit self, id: Int) {
  proved require @is_valid()
  claim @is_valid()

  @slots.stacks.push(StackSlots { id })
}

pub fn Trail.add_table(edit self, id: Int) -> Size {
  proved require @is_valid()
  claim @is_valid()

  @slots.add_table(id)
}

pub fn Trail.set_cell(edit self, index: Size, take value: T) {
  proved require @is_valid() and index < @slots.cells.size
  claim @is_valid() and @saves_just(old self, :cell(index))

  @write(:cell(index, value))
}

pub fn Trail.update_cell<T: Owned + Copy, K, E>(edit self, index: Size, change: fn(edit T) fails E)
    fails E {
  proved require @is_valid()
  claim @is_valid() and @saves_just(old self, :cell(index))

  if @needs_save(@slots.cells[index].last_save) { @set_cell(index, copy @slots.cells[index].value) }
  apply(edit @slots.cells[index].value, change)
}

// A claim can't name a closure's calls, so those of `Store.update` and `Store.update_key` name this
// function's.
fn apply<T: Owned, E>(edit value: T, change: fn(edit T) fails E) fails E { change(edit value) }

pub fn Trail.set_counter(edit self, index: Size, value: Int) {
  proved require @is_valid() and index < @slots.counters.size
  claim @is_valid() and @saves_just(old self, :counter(index))

  @write(:counter(index, value))
}

pub fn Trail.push(edit self, index: Size, take item: T) {
  proved require @is_valid()
  claim @is_valid() and @saves_just(old self, :item(index, old @slots.stacks[index].size))

  edit stack = @slots.stacks[index]
  position = stack.size
  if position == stack.slots.size { stack.slots.push(ItemSlot {}) }
  @write(:item(index, position, item))
}

pub fn Trail.truncate(edit self, index: Size, size: Size) {
  proved require @is_valid() and index < @slots.stacks.size
  claim never panics
  claim terminates
  claim @is_valid() and @slots.has_ids_of(old @slots) and identical(@levels, old @levels)
  claim @slots.stacks[index].size == min(old @slots.stacks[index].size, size)
  claim @slots.differs_only_from(old @slots, index, @slots.stacks[index].size)
  claim @saves_just_removed(old self, index)

  while @slots.stacks[index].size > size { @drop_top(index) }
}

fn Trail.drop_top(edit self, index: Size) {
  proved require @is_valid() and index < @slots.stacks.size and @slots.stacks[index].size > 0
  claim never panics
  claim @is_valid() and @slots.stacks[index].size == old @slots.stacks[index].size - 1
  claim @saves_just(old self, :item(index, @slots.stacks[index].size))

  @write(:item(index, @slots.stacks[index].size - 1, none))
}

pub fn Trail.pop<T: Owned + Copy, K>(edit self, index: Size) -> T? {
  proved require @is_valid() and index < @slots.stacks.size and @slots.stacks[index].size > 0
  claim @is_valid() and @saves_just(old self, :item(index, @slots.stacks[index].size))

  position = @slots.stacks[index].size - 1
  if not @needs_save(@slots.stacks[index].slots[position].last_save) {
    return @slots.stacks[index].exchange(position, none)
  }

  item = copy @slots.stacks[index].slots[position].item
  @drop_top(index)
  item
}

pub fn Trail.put(edit self, index: Size, take key: K, take value: T) {
  proved require @is_valid() and @slots.keeps_table(index)
  claim @is_valid() and @saves_just(old self, :entry(index, old key))

  rank = @slots.tables[index].rank_for(key)
  @write(slots.entry_content<T, K>(index, key, Entry { rank, value }))
}

pub fn Trail.update_key<T: Owned + Copy, K, E>(
  edit self,
  index: Size,
  key: K,
  change: fn(edit T) fails E,
) fails E {
  proved require @is_valid() and @slots.keeps_table(index)
  claim @is_valid() and @saves_just(old self, :entry(index, key))

  if @needs_save(@slots.tables[index].last_save_by_hash(key)) {
    @put(index, key, copy @slots.tables[index].entries[key].value)
  }

  apply(edit @slots.tables[index].entries[key].value, change)
}

pub fn Trail.remove(edit self, index: Size, take key: K) {
  proved require @is_valid() and @slots.keeps_table(index) and @slots.tables[index].entries.has(key)
  claim @is_valid() and @saves_just(old self, :entry(index, old key))
  claim @slots.tables[index].entries.size == old @slots.tables[index].entries.size - 1

  @write(slots.entry_content<T, K>(index, key, none))
}

pub fn Trail.clear(edit self, index: Size) {
  proved require @is_valid() and @slots.keeps_table(index)
  claim never panics
  claim terminates
  claim @is_valid() and @slots.has_ids_of(old @slots) and identical(@levels, old @levels)
  claim @slots.tables[index].entries.size == 0 and @slots.differs_only_in(old @slots, index)
  claim @saves_just_cleared(old self, index)

  while @slots.tables[index].entries.size > 0 {
    invariant @is_valid() and @slots.has_ids_of(old @slots) and identical(@levels, old @levels)
    invariant @slots.differs_only_in(old @slots, index) and @saves_just_cleared(old self, index)
    invariant every key: K {
      if @slots.tables[index].entries.has(key) { (old @slots).tables[index].entries.has(key) }
    }

    decreases @slots.tables[index].entries.size

    entries = @slots.tables[index].entries
    @remove(index, copy entries.key_at(entries.size - 1))
  }
}

// A table that no open level had is freed at once. Any other is only marked as discarded, since a
// rollback could bring it back, and a later commit may free it.
pub fn Trail.discard_table(edit self, index: Size) {
  proved require @is_valid() and @slots.keeps_table(index)
  claim never panics
  claim terminates
  claim @is_valid() and identical(@levels, old @levels)
  claim @slots.keeps_table(index) == (old self).has_level_with(index)
  claim @slots.has_only_discarded(old @slots, index) and @saves.size <= old @saves.size + 1
  claim every place: Place<K> { place == :mark(index) or @gains_no_save(old self, place) }

  if @is_new_table(index) { @free_table(index) } else { @write(:mark(index, true)) }
}

// Whether the table was made after every open level was opened, so that no rollback needs it.
fn Trail.is_new_table(self, index: Size) -> Bool {
  @slots.roster.position(index) >= @tables_before(@levels.size)
}

// How many tables were made before the last of the first `depth` levels was opened.
fn Trail.tables_before(self, depth: Int) -> Size { @levels.get(depth - 1)?.table_count else 0 }

// Frees a table that no rollback needs, along with its saves.
fn Trail.free_table(edit self, index: Size) {
  proved require @is_valid() and @slots.keeps_table(index) and @is_new_table(index)
  claim never panics
  claim terminates
  claim @is_valid() and identical(@levels, old @levels)
  claim @slots.has_only_discarded(old @slots, index)
  claim if (old self).can_free(index) { @slots.is_pruned_from(old @slots) }
  claim every other: Size {
    @slots.keeps_table(other) == (other != index and (old @slots).keeps_table(other))
  }

  claim every other: Size {
    other == index or @can_free(other) == (old self).can_free(other)
  }

  claim @saves.size <= old @saves.size and @gains_no_saves(old self)

  @drop_saves_of(index)
  spec emptied = @slots
  @slots.free_table(index)
  proof slots.others_outlast_tables(@slots, emptied)
  prove every level in @levels { @slots.extends(level.snapshot) }
  prove every level in @levels { @can_restore(level) }
}

fn Trail.drop_saves_of(edit self, index: Size) {
  proved require @is_valid() and @slots.keeps_table(index)
  proved require every level in @levels { not level.snapshot.keeps_table(index) }
  claim never panics
  claim terminates
  claim @is_valid() and @has_only_dropped_saves(old self)
  claim @slots.last_save(:mark(index)) == unsaved
  claim every key: K { @slots.last_save(:entry(index, key)) == unsaved }

  while @slots.tables[index].notes.size > 0 {
    invariant @is_valid() and @has_only_dropped_saves(old self)
    decreases @saves.size

    notes = @slots.tables[index].notes
    at = notes.value_at(notes.size - 1)
    prove @slots.last_save(:entry(index, notes.key_at(notes.size - 1))) == at
    @drop_save_of_new(at)
  }

  mark_last_save = @slots.tables[index].mark_last_save
  prove @slots.last_save(:mark(index)) == mark_last_save
  if mark_last_save != unsaved { @drop_save_of_new(mark_last_save) }
}

// Drops the save of a slot that no open level had, which is the only save of that slot.
fn Trail.drop_save_of_new(edit self, at: Size) {
  spec place = (old @saves)[at].content.place()

  proved require @is_valid() and at < @saves.size
  proved require every level in @levels { not level.snapshot.covers(@saves[at].content.place()) }
  proved require @drop_moves_no_note(at)
  claim never panics
  claim @is_valid() and @has_only_dropped_saves(old self) and @saves.size == old @saves.size - 1
  claim @slots.last_save(place) == unsaved
  claim every other: Place<K> {
    if (old @slots).last_save(other) == unsaved { @slots.last_save(other) == unsaved }
  }

  @drop_save(at)
}

// Changes a slot, and moves its old value to the trail unless the innermost level has it already.
// It's inlined so that each caller gets just the code for its own kind of slot.
inline fn Trail.write(edit self, take content: Content<T, K>) {
  spec place_written = (old content).place()

  proved require @is_sound() and @saves_once() and @is_noted() and @slots.covers(content.place())
  claim @is_sound() and @saves_once() and @is_noted() and @saves_just(old self, place_written)
  claim identical(@levels, old @levels) and @slots.has_shape_of(old @slots)
  claim identical(@slots.content(place_written), some((old content).place_and_value()))
  claim every other: Place<K> {
    other == place_written or identical(@slots.content(other), (old @slots).content(other))
  }

  previous = @slots.last_save_by_hash(content)
  if @needs_save(previous) {
    note_position = @slots.set_last_save_by_hash(content, @saves.size)
    if edit content is :entry(slot, _) { slot.note_position = note_position }
    @saves.push(Save { content: @slots.exchange(content), previous })
  } else {
    _ = @slots.exchange(content)
  }
}

// Whether a slot that was last saved at this position has to be saved before it changes.
fn Trail.needs_save(self, last_save: Int) -> Bool {
  @levels.last() is some(level) and last_save < level.start
}

pub fn Trail.open_level(edit self, id: Int) {
  proved require @is_valid()
  claim @is_valid()

  @levels.push(Level {
    id,
    start: @saves.size,
    cell_count: @slots.cells.size,
    counter_count: @slots.counters.size,
    stack_count: @slots.stacks.size,
    table_count: @slots.roster.size,
    snapshot: proof_only(@slots),
  })
}

// Closes the innermost level, and restores the slots to what they were when it opened.
pub fn Trail.undo_level(edit self) {
  proved require @is_valid() and @levels.size > 0
  claim never panics
  claim @is_valid()
  claim identical(@levels, (old @levels)[..old @levels.size - 1])
  claim @slots.equals((old @levels)[old @levels.size - 1].snapshot)
  claim @saves.size == (old @levels)[old @levels.size - 1].start and @gains_no_saves(old self)

  level = @levels.last() else panic("the store checks that a level is open")
  while @saves.size > level.start {
    invariant @is_sound() and identical(@levels, old @levels)
    invariant @saves.size <= old @saves.size and identical(@saves, (old @saves)[..@saves.size])

    @undo_save()
  }

  @slots.cells.truncate(level.cell_count)
  @slots.counters.truncate(level.counter_count)
  @slots.stacks.truncate(level.stack_count)
  spec restored = @slots
  @slots.truncate_tables(level.table_count)
  proof slots.others_outlast_tables(@slots, restored)
  proof slots.sizes_follow_items(@slots, level.snapshot)
  proof slots.ranks_follow_entries(@slots, level.snapshot)
  _ = @levels.pop()
}

fn Trail.undo_save(edit self) {
  proved require @is_sound() and @saves.size > 0
  proved require every level in @levels { level.start < @saves.size }
  claim never panics
  claim @is_sound()
  claim identical(@levels, old @levels) and identical(@saves, (old @saves)[..old @saves.size - 1])

  save = @saves.pop() else panic("the level has a save left")
  @slots.restore(take save.content, save.previous)
}

// Closes the innermost level and keeps its changes, and frees the discarded tables that only it
// could have brought back.
pub fn Trail.commit_level(edit self) {
  proved require @is_valid() and @levels.size > 0
  claim never panics
  claim terminates
  claim @is_valid()
  claim identical(@levels, (old @levels)[..old @levels.size - 1])
  claim @slots.is_pruned_from(old @slots)
  claim @saves.size <= old @saves.size and @gains_no_saves(old self)

  unneeded = @tables_kept_for_innermost()
  @merge_level()
  for at, index in unneeded {
    invariant @is_valid() and identical(@levels, (old @levels)[..old @levels.size - 1])
    invariant @slots.is_pruned_from(old @slots)
    invariant every later in at..unneeded.size { @can_free(unneeded[later]) }

    @free_table(index)
  }
}

// The tables that were made in the level around the innermost, or outside all levels if there's no
// other, and have been discarded since the innermost was opened.
fn Trail.tables_kept_for_innermost(self) -> List<Size> {
  proved require @is_valid() and @levels.size > 0
  claim never panics
  claim result.all_distinct(index => index)
  claim every index in result {
    @slots.is_discarded_from(index, @tables_before(@levels.size - 1))
  }

  inner = @levels.last() else panic("the store checks that a level is open")
  first = @tables_before(@levels.size - 1)
  var found = List<Size>()

  // As in `merge_level`, the smaller of the two levels is searched.
  if @saves.size - inner.start < inner.table_count - first {
    for at in inner.start..@saves.size {
      invariant every index in found {
        @slots.is_discarded_from(index, first) and @slots.last_save(:mark(index)) < at
      }

      if @saves[at].content is :mark(index, _) and @slots.is_discarded_from(index, first) {
        found.push(index)
      }
    }
  } else {
    for position in first..inner.table_count {
      invariant every index in found {
        @slots.is_discarded_from(index, first) and @slots.roster.position(index) < position
      }

      index = @slots.roster.index_at(position)
      if @slots.tables[index].is_discarded { found.push(index) }
    }
  }

  found
}

// Closes the innermost level, and hands its saves to the level around it. Where both have saved a
// slot, only the outer one's save is kept.
fn Trail.merge_level(edit self) {
  proved require @is_valid()
  claim @is_valid()
  claim identical(@levels, (old @levels)[..old @levels.size - 1])
  claim @slots.equals(old @slots) and @saves.size <= old @saves.size and @gains_no_saves(old self)

  inner = @levels.pop() else panic("the store checks that a level is open")
  outer = @levels.last() else {
    while @saves.size > 0 {
      invariant @is_merging(old self)

      @drop_save(@saves.size - 1)
    }

    return
  }

  // Either level can be searched for the slots that they share. Always choosing the smaller keeps
  // a deep nest of commits from going over the same saves at every level.
  if @saves.size - inner.start <= inner.start - outer.start {
    for at in reverse inner.start..@saves.size {
      invariant @is_merging(old self) and @is_noted() and at <= @saves.size
      invariant every later in at..@saves.size { @saves[later].previous < outer.start }

      if @saves[at].previous >= outer.start { @drop_save(at) }
    }
  } else {
    for at in outer.start..inner.start {
      invariant @is_merging(old self) and @is_noted()
      invariant every later in inner.start..@saves.size {
        not outer.start <= @saves[later].previous < at
      }

      last_save = @slots.last_save_by_note(@saves[at].content)
      if last_save >= inner.start { @drop_save(last_save) }
    }
  }
}

// Drops a save that no rollback needs from the innermost level, and moves the last into the gap.
fn Trail.drop_save(edit self, at: Size) {
  proved require @is_sound() and at < @saves.size
  proved require every level in @levels {
    level.start <= @saves[at].previous
      or (level.start <= at and not level.snapshot.covers(@saves[at].content.place()))
  }

  proved require every later in at..@saves.size { @saves[later].previous < at }
  proved require at == @saves.size - 1 or @drop_moves_no_note(at)
  claim @is_sound() and identical(@levels, old @levels)
  claim if (old self).drop_moves_no_note(at) { @is_noted() }
  claim @slots.equals(old @slots) and @slots.has_shape_of(old @slots)
  claim @saves.size == old @saves.size - 1
  claim every i, save in @saves {
    identical(save, (old @saves)[if i == at { @saves.size } else { i }])
  }

  save = @saves.swap_remove(at)
  _ = @slots.set_last_save_by_hash(save.content, save.previous)
  if at < @saves.size { @slots.set_last_save_by_note(@saves[at].content, at) }
}

// The claims are written in terms of these definitions, which are never compiled.

// What holds between the store's calls.
pub spec fn Trail.is_valid(self) -> Bool {
  @is_sound() and @saves_once() and @is_noted() and @slots.is_packed() and @slots.is_ranked()
}

// What holds even in the middle of a rollback or a commit.
spec fn Trail.is_sound(self) -> Bool {
  @is_linked()
    and @slots.is_counted()
    and @slots.roster.capacity() == @slots.tables.size
    and (every level in @levels { @can_restore(level) })
    and (every level in @levels { @keeps_notes_before(level.start) })
    and every inner in 0..@levels.size {
      every outer in 0..inner {
        @levels[outer].start <= @levels[inner].start
          and @levels[inner].snapshot.extends(@levels[outer].snapshot)
      }
    }
}

// Each slot heads a chain of all its saves, from the newest to the oldest.
spec fn Trail.is_linked(self) -> Bool {
  (every place: Place<K> { @leads_to(@slots.last_save(place), place) })
    and (every at, save in @saves {
      @slots.has(save.content.place())
        and save.previous < at <= @slots.last_save(save.content.place())
        and @leads_to(save.previous, save.content.place())
    })
    and every later in 0..@saves.size {
      every at in 0..later {
        if @saves[at].content.place() == @saves[later].content.place() {
          at <= @saves[later].previous
        }
      }
    }
}

// A link is either empty or the position of a save of this place.
spec fn Trail.leads_to(self, link: Int, place: Place<K>) -> Bool {
  link == unsaved or (0 <= link < @saves.size and @saves[link].content.place() == place)
}

// What a slot held when the level opened is in its first save since then, or else is still there.
spec fn Trail.can_restore(self, level: Level<T, K>) -> Bool {
  level.start <= @saves.size
    and level.cell_count == level.snapshot.cells.size
    and level.counter_count == level.snapshot.counters.size
    and level.stack_count == level.snapshot.stacks.size
    and level.table_count == level.snapshot.roster.size
    and level.snapshot.roster.capacity() == level.snapshot.tables.size
    and @slots.extends(level.snapshot)
    and @slots.reuses_no_rank(level.snapshot)
    and level.snapshot.is_packed()
    and level.snapshot.is_counted()
    and level.snapshot.is_ranked()
    and (every at in 0..level.start { level.snapshot.covers(@saves[at].content.place()) })
    and (every place: Place<K> {
      if level.snapshot.covers(place) and @slots.last_save(place) < level.start {
        identical(@slots.content(place), level.snapshot.content(place))
      }
    })
    and every at in level.start..@saves.size {
      if level.snapshot.covers(@saves[at].content.place()) and @saves[at].previous < level.start {
        identical(
          some(@saves[at].content.place_and_value()),
          level.snapshot.content(@saves[at].content.place()),
        )
      }
    }
}

// Each save of a key knows where its table has that key's note.
spec fn Trail.is_noted(self) -> Bool {
  every save in @saves {
    save.content.note_position() == @slots.note_position(save.content.place())
  }
}

// The saves before `start` know where their notes are, and those come before the notes of the keys
// that were first saved later. So they stay where they are while a rollback removes the others.
spec fn Trail.keeps_notes_before(self, start: Int) -> Bool {
  every at, save in @saves {
    if at < start {
      save.content.note_position() == @slots.note_position(save.content.place())
        and every later in start..@saves.size {
          if @saves[later].previous == unsaved {
            not @slots.is_noted_no_later(@saves[later].content.place(), save.content.place())
          }
        }
    }
  }
}

// Each save knows where its note is, and this one's note either outlasts it or is its table's last.
spec fn Trail.drop_moves_no_note(self, at: Size) -> Bool {
  @is_noted()
    and at < @saves.size
    and (@saves[at].previous != unsaved or every other: Place<K> {
      other == @saves[at].content.place()
        or not @slots.is_noted_no_later(@saves[at].content.place(), other)
    })
}

// Every save is in some level, and the one before it for the same slot is outside that level.
spec fn Trail.saves_once(self) -> Bool {
  @level_start(0) == 0 and every depth, level in @levels {
    every at, save in @saves {
      if level.start <= at < @level_start(depth + 1) { save.previous < level.start }
    }
  }
}

// Where a level starts, or for one past the innermost, where the trail ends.
pub spec fn Trail.level_start(self, depth: Int) -> Int {
  if 0 <= depth < @levels.size { @levels[depth].start } else { @saves.size }
}

// The innermost level of `before` has been closed, and some of its saves have been dropped.
spec fn Trail.is_merging(self, before: Trail<T, K>) -> Bool {
  start = before.level_start(@levels.size)
  @is_sound()
    and before.levels.size == @levels.size + 1
    and identical(@levels, before.levels[..@levels.size])
    and @slots.equals(before.slots)
    and @slots.has_shape_of(before.slots)
    and start <= @saves.size <= before.saves.size
    and (every at in 0..start { identical(@saves[at], before.saves[at]) })
    and (every at in start..@saves.size { @saves[at].previous < start })
    and every at in start..@saves.size {
      before.slots.last_save(@saves[at].content.place()) >= start
    }
}

// The table at this index was made before some open level.
pub spec fn Trail.has_level_with(self, index: Size) -> Bool {
  any level in @levels { level.snapshot.keeps_table(index) }
}

// The table has been discarded, and no open level had it.
spec fn Trail.can_free(self, index: Size) -> Bool {
  @slots.is_discarded_from(index, @tables_before(@levels.size))
}

spec fn Trail.has_only_dropped_saves(self, before: Trail<T, K>) -> Bool {
  identical(@levels, before.levels)
    and @slots.equals(before.slots)
    and @slots.has_shape_of(before.slots)
    and @saves.size <= before.saves.size
    and @gains_no_saves(before)
}

// The level at this depth, or one inside it, has a save of this place.
pub spec fn Trail.has_saved(self, place: Place<K>, depth: Int) -> Bool {
  0 <= depth < @levels.size and @slots.last_save(place) >= @levels[depth].start
}

// The place has been written, so the innermost level has a save of it. That's the only save that's
// new, and only if the level had none before. With no level open, nothing is saved.
pub spec fn Trail.saves_just(self, before: Trail<T, K>, place: Place<K>) -> Bool {
  innermost = @levels.size - 1
  is_new = innermost >= 0 and not before.has_saved(place, innermost)
  @saves.size == before.saves.size + Int(is_new)
    and (innermost < 0 or @has_saved(place, innermost))
    and every other: Place<K> {
      other == place or @slots.last_save(other) == before.slots.last_save(other)
    }
}

// A stack has been shortened. The only new saves are of the items that it lost, one each at most.
pub spec fn Trail.saves_just_removed(self, before: Trail<T, K>, index: Int) -> Bool {
  size = @slots.stacks.get(index)?.size else 0
  size_before = before.slots.stacks.get(index)?.size else 0
  before.saves.size <= @saves.size <= before.saves.size + size_before - size
    and every place: Place<K> {
      (place.is_in_stack(index, size) and not place.is_in_stack(index, size_before))
        or @slots.last_save(place) == before.slots.last_save(place)
    }
}

// A table has lost keys. The only new saves are of those keys, one each at most.
pub spec fn Trail.saves_just_cleared(self, before: Trail<T, K>, index: Size) -> Bool {
  now = @slots.tables.get(index) else return false
  then = before.slots.tables.get(index) else return false
  before.saves.size <= @saves.size <= before.saves.size + then.entries.size - now.entries.size
    and every place: Place<K> {
      (place is :entry(table, key)
          and table == index
          and then.entries.has(key)
          and not now.entries.has(key))
        or @slots.last_save(place) == before.slots.last_save(place)
    }
}

pub spec fn Trail.saves_nothing(self, before: Trail<T, K>) -> Bool {
  @saves.size == before.saves.size
    and every place: Place<K> { @slots.last_save(place) == before.slots.last_save(place) }
}

// Each level that has a save of this place, itself or in a level inside it, had one before.
pub spec fn Trail.gains_no_save(self, before: Trail<T, K>, place: Place<K>) -> Bool {
  every depth in 0..@levels.size {
    if @has_saved(place, depth) { before.has_saved(place, depth) }
  }
}

pub spec fn Trail.gains_no_saves(self, before: Trail<T, K>) -> Bool {
  every place: Place<K> { @gains_no_save(before, place) }
}

// `has_saved` goes by the last save that a slot has on record. That agrees with the trail.
pub proof fn has_saved_means_on_trail<T: Owned, K: Key + Owned + Copy>(
  trail: Trail<T, K>,
  place: Place<K>,
  depth: Size,
) {
  require trail.is_valid() and depth < trail.levels.size
  claim trail.has_saved(place, depth) == any at in trail.levels[depth].start..trail.saves.size {
    trail.saves[at].content.place() == place
  }
}

// No level has two saves of the same slot, so a rollback restores each slot at most once per level.
pub proof fn no_level_saves_a_slot_twice<T: Owned, K: Key + Owned + Copy>(
  trail: Trail<T, K>,
  depth: Size,
  first: Size,
  second: Size,
) {
  require trail.is_valid() and depth < trail.levels.size
  require trail.level_start(depth) <= first < second < trail.level_start(depth + 1)
  claim trail.saves[first].content.place() != trail.saves[second].content.place()
}
