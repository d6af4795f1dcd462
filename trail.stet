// The trail of old values that can restore a store's slots.
//
// The trail is divided into levels, one for each open checkpoint. Each slot remembers where on the
// trail it was last saved, so one comparison shows whether the innermost level has saved it yet.
// A level has at most one save for each slot, so the order of its saves doesn't matter.

import ./slots { Content, ItemSlot, Slot, Slots, StackSlots }

// `previous` is where the same slot was saved before, which is in an outer level.
pub data Save<T: Owned> { content: Content<T>, previous: Int }

// A level's saves run from `start` to the next level's start. It also knows how many of each
// thing there were when it opened, so that it can remove the newer ones.
pub data Level { id: Int, start: Size, cell_count: Size, counter_count: Size, stack_count: Size }

pub type Trail<T: Owned> {
  pub readonly slots: Slots<T>,
  pub readonly saves: List<Save<T>>,
  pub readonly levels: List<Level>,
}

pub fn Trail.new() -> Trail<T> { Trail { slots: Slots {}, saves: [], levels: [] } }

pub fn Trail.add_cell(edit self, id: Int, take value: T) { @slots.cells.push(Slot { id, value }) }

pub fn Trail.add_counter(edit self, id: Int, value: Int) {
  @slots.counters.push(Slot { id, value })
}

pub fn Trail.add_stack(edit self, id: Int) { @slots.stacks.push(StackSlots { id }) }

pub fn Trail.set_cell(edit self, index: Size, take value: T) { @write(:cell(index, value)) }

pub fn Trail.update_cell<T: Owned + Copy, E>(edit self, index: Size, change: fn(edit T) fails E)
    fails E {
  if @needs_save(@slots.cells[index].saved_at) { @set_cell(index, copy @slots.cells[index].value) }
  change(edit @slots.cells[index].value)
}

pub fn Trail.set_counter(edit self, index: Size, value: Int) { @write(:counter(index, value)) }

pub fn Trail.push(edit self, index: Size, take item: T) {
  edit stack = @slots.stacks[index]
  position = stack.size
  if position == stack.slots.size { stack.slots.push(ItemSlot {}) }
  @write(:item(index, position, item))
}

pub fn Trail.drop_top(edit self, index: Size) {
  @write(:item(index, @slots.stacks[index].size - 1, none))
}

pub fn Trail.pop<T: Owned + Copy>(edit self, index: Size) -> T? {
  position = @slots.stacks[index].size - 1
  if not @needs_save(@slots.stacks[index].slots[position].saved_at) {
    return @slots.stacks[index].exchange(position, none)
  }

  item = copy @slots.stacks[index].slots[position].item
  @drop_top(index)
  item
}

// Changes a slot, and moves its old value to the trail unless the innermost level has it already.
// It's inlined so that each caller gets just the code for its own kind of slot.
inline fn Trail.write(edit self, take content: Content<T>) {
  place = content.place()
  previous = @slots.saved_at(place)
  replaced = @slots.exchange(content)
  if @needs_save(previous) {
    @slots.set_saved_at(place, @saves.size)
    @saves.push(Save { content: replaced, previous })
  }
}

// Whether a slot that was last saved at this position has to be saved before it changes.
fn Trail.needs_save(self, saved_at: Int) -> Bool {
  @levels.last() is some(level) and saved_at < level.start
}

pub fn Trail.open_level(edit self, id: Int) {
  @levels.push(Level {
    id,
    start: @saves.size,
    cell_count: @slots.cells.size,
    counter_count: @slots.counters.size,
    stack_count: @slots.stacks.size,
  })
}

// Closes the innermost level, and restores the slots to what they were when it opened.
pub fn Trail.undo_level(edit self) {
  level = @levels.pop() else panic("the store checks that a level is open")
  while @saves.size > level.start { @undo_save() }
  @slots.cells.truncate(level.cell_count)
  @slots.counters.truncate(level.counter_count)
  @slots.stacks.truncate(level.stack_count)
}

fn Trail.undo_save(edit self) {
  save = @saves.pop() else panic("the level has a save left")
  @slots.set_saved_at(save.content.place(), save.previous)
  _ = @slots.exchange(take save.content)
}

// Closes the innermost level, and hands its saves to the level around it. Where both have saved a
// slot, only the outer one's save is kept.
pub fn Trail.merge_level(edit self) {
  inner = @levels.pop() else panic("the store checks that a level is open")
  outer = @levels.last() else {
    while @saves.size > 0 { @discard(@saves.size - 1) }
    return
  }

  // Either level can be searched for the slots that they share. Always choosing the smaller keeps
  // a deep nest of commits from going over the same saves at every level.
  if @saves.size - inner.start <= inner.start - outer.start {
    for at in reverse inner.start..@saves.size {
      if @saves[at].previous >= outer.start { @discard(at) }
    }
  } else {
    for at in outer.start..inner.start {
      latest = @slots.saved_at(@saves[at].content.place())
      if latest >= inner.start { @discard(latest) }
    }
  }
}

// Drops a save from the level that's being merged, and moves the last save into the gap.
fn Trail.discard(edit self, at: Size) {
  save = @saves.swap_remove(at)
  @slots.set_saved_at(save.content.place(), save.previous)
  if at < @saves.size { @slots.set_saved_at(@saves[at].content.place(), at) }
}
