// The store's values, and the trail of old values that can restore them. This module works with
// positions, and leaves it to the store to check handles.
//
// The trail is divided into levels, one for each open checkpoint. Each slot remembers where on the
// trail it was last saved, so one comparison shows whether the innermost level has saved it yet.
// A level has at most one save for each slot, so the order of its saves doesn't matter.

// Stands for a position on the trail, where there's no save to point to. It's before every level.
const unsaved = -1

pub data Slot<V: Owned> { id: Int, value: V, saved_at: Int = unsaved }

// Each position in a stack is a slot, which a push fills and a pop empties. So it's saved at most
// once per level, like a cell, however often its item is popped and replaced.
pub data ItemSlot<T: Owned> { item: T? = none, saved_at: Int = unsaved }

// The first `size` slots have items. The others are kept, since saves may refer to them.
pub data StackSlots<T: Owned> { id: Int, size: Size = 0, slots: List<ItemSlot<T>> = [] }

pub data Slots<T: Owned> {
  cells: List<Slot<T>>,
  counters: List<Slot<Int>>,
  stacks: List<StackSlots<T>>,
}

// Says which slot is meant. An item has its stack's index, and then its position in that stack.
type Place = cell(Size) | counter(Size) | item(Size, Size)

// A slot's place, and the value that it had.
pub type OldValue<T: Owned> = cell(Size, T) | counter(Size, Int) | item(Size, Size, T?)

// `previous` is where the same slot was saved before, which is in an outer level.
pub data Save<T: Owned> { old_value: OldValue<T>, previous: Int }

// A level's saves run from `start` to the next level's start. It also knows how many of each
// thing there were when it opened, so that it can remove the newer ones.
pub data Level { id: Int, start: Size, cell_count: Size, counter_count: Size, stack_count: Size }

pub type Trail<T: Owned> {
  pub readonly slots: Slots<T>,
  pub readonly saves: List<Save<T>>,
  pub readonly levels: List<Level>,
}

pub fn Trail.new() -> Trail<T> {
  Trail { slots: Slots { cells: [], counters: [], stacks: [] }, saves: [], levels: [] }
}

pub fn Trail.add_cell(edit self, id: Int, take value: T) { @slots.cells.push(Slot { id, value }) }

pub fn Trail.set_cell(edit self, index: Size, take value: T) {
  previous = @slots.cells[index].saved_at
  replaced = replace(edit @slots.cells[index].value, value)
  if @needs_save(previous) {
    @slots.cells[index].saved_at = @saves.size
    @saves.push(Save { old_value: :cell(index, replaced), previous })
  }
}

pub fn Trail.update_cell<T: Owned + Copy, E>(edit self, index: Size, change: fn(edit T) fails E)
    fails E {
  if @needs_save(@slots.cells[index].saved_at) { @set_cell(index, copy @slots.cells[index].value) }
  change(edit @slots.cells[index].value)
}

pub fn Trail.add_counter(edit self, id: Int, value: Int) {
  @slots.counters.push(Slot { id, value })
}

pub fn Trail.set_counter(edit self, index: Size, value: Int) {
  previous = @slots.counters[index].saved_at
  replaced = replace(edit @slots.counters[index].value, value)
  if @needs_save(previous) {
    @slots.counters[index].saved_at = @saves.size
    @saves.push(Save { old_value: :counter(index, replaced), previous })
  }
}

pub fn Trail.add_stack(edit self, id: Int) { @slots.stacks.push(StackSlots { id }) }

pub fn Trail.push(edit self, index: Size, take item: T) {
  edit stack = @slots.stacks[index]
  position = stack.size
  if position == stack.slots.size { stack.slots.push(ItemSlot {}) }
  @set_item(index, position, item)
}

pub fn Trail.drop_top(edit self, index: Size) {
  @set_item(index, @slots.stacks[index].size - 1, none)
}

pub fn Trail.pop<T: Owned + Copy>(edit self, index: Size) -> T? {
  position = @slots.stacks[index].size - 1
  if not @needs_save(@slots.stacks[index].slots[position].saved_at) {
    return @slots.stacks[index].replace_item(position, none)
  }

  item = copy @slots.stacks[index].slots[position].item
  @set_item(index, position, none)
  item
}

fn Trail.set_item(edit self, index: Size, position: Size, take item: T?) {
  previous = @slots.stacks[index].slots[position].saved_at
  replaced = @slots.stacks[index].replace_item(position, item)
  if @needs_save(previous) {
    @slots.stacks[index].slots[position].saved_at = @saves.size
    @saves.push(Save { old_value: :item(index, position, replaced), previous })
  }
}

// The size is kept as the number of full slots. That way it needs no save of its own, and comes
// out right in whatever order a rollback restores the slots.
fn StackSlots.replace_item(edit self, position: Size, take item: T?) -> T? {
  @size += Int(item is not none) - Int(@slots[position].item is not none)
  replace(edit @slots[position].item, item)
}

// Whether a slot that was last saved at this position has to be saved before it changes.
fn Trail.needs_save(self, saved_at: Int) -> Bool {
  @levels.last() is some(level) and saved_at < level.start
}

pub fn Trail.open_level(edit self, id: Int) {
  @levels.push(Level {
    id,
    start: @saves.size,
    cell_count: @slots.cells.size,
    counter_count: @slots.counters.size,
    stack_count: @slots.stacks.size,
  })
}

// Closes the innermost level, and restores the slots to what they were when it opened.
pub fn Trail.undo_level(edit self) {
  level = @levels.pop() else panic("the store checks that a level is open")
  while @saves.size > level.start { @slots.restore(@saves.remove(@saves.size - 1)) }
  @slots.cells.truncate(level.cell_count)
  @slots.counters.truncate(level.counter_count)
  @slots.stacks.truncate(level.stack_count)
}

// Closes the innermost level, and hands its saves to the level around it. Where both have saved a
// slot, only the outer one's save is kept.
pub fn Trail.merge_level(edit self) {
  inner = @levels.pop() else panic("the store checks that a level is open")
  outer = @levels.last() else {
    while @saves.size > 0 { @discard(@saves.size - 1) }
    return
  }

  // Either level can be searched for the slots that they share. Always choosing the smaller keeps
  // a deep nest of commits from going over the same saves at every level.
  if @saves.size - inner.start <= inner.start - outer.start {
    for at in reverse inner.start..@saves.size {
      if @saves[at].previous >= outer.start { @discard(at) }
    }
  } else {
    for at in outer.start..inner.start {
      latest = @slots.saved_at(@saves[at].place())
      if latest >= inner.start { @discard(latest) }
    }
  }
}

// Drops a save from the level that's being merged, and moves the last save into the gap.
fn Trail.discard(edit self, at: Size) {
  save = @saves.swap_remove(at)
  @slots.set_saved_at(save.place(), save.previous)
  if at < @saves.size { @slots.set_saved_at(@saves[at].place(), at) }
}

fn Save.place(self) -> Place {
  match @old_value {
    :cell(index, _) => :cell(index)
    :counter(index, _) => :counter(index)
    :item(index, position, _) => :item(index, position)
  }
}

fn Slots.saved_at(self, place: Place) -> Int {
  match place {
    :cell(index) => @cells[index].saved_at
    :counter(index) => @counters[index].saved_at
    :item(index, position) => @stacks[index].slots[position].saved_at
  }
}

fn Slots.set_saved_at(edit self, place: Place, at: Int) {
  match place {
    :cell(index) => @cells[index].saved_at = at
    :counter(index) => @counters[index].saved_at = at
    :item(index, position) => @stacks[index].slots[position].saved_at = at
  }
}

fn Slots.restore(edit self, take save: Save<T>) {
  match take save.old_value {
    :cell(index, value) => {
      @cells[index].value = value
      @cells[index].saved_at = save.previous
    }
    :counter(index, value) => {
      @counters[index].value = value
      @counters[index].saved_at = save.previous
    }
    :item(index, position, item) => {
      _ = @stacks[index].replace_item(position, item)
      @stacks[index].slots[position].saved_at = save.previous
    }
  }
}
