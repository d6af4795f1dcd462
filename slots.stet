// The store's current values. Each is in a slot, which also has room to note where on the trail it
// was last saved. This module works with positions, and leaves it to the store to check handles.

// Stands for a position on the trail, where there's no save to point to. It's before every level.
pub const unsaved = -1

pub data Slot<V: Owned> { id: Int, value: V, saved_at: Int = unsaved }

// Each position in a stack is a slot, which a push fills and a pop empties. So it's saved at most
// once per level, like a cell, however often its item is popped and replaced.
pub data ItemSlot<T: Owned> { item: T? = none, saved_at: Int = unsaved }

// The first `size` slots have items. The others are kept, since saves may refer to them.
pub data StackSlots<T: Owned> { id: Int, size: Size = 0, slots: List<ItemSlot<T>> = [] }

pub data Slots<T: Owned> {
  cells: List<Slot<T>> = [],
  counters: List<Slot<Int>> = [],
  stacks: List<StackSlots<T>> = [],
}

// Says which slot is meant. An item has its stack's index, and then its position in that stack.
pub type Place = cell(Size) | counter(Size) | item(Size, Size)

// A place, and a value for the slot that's there.
pub type Content<T: Owned> = cell(Size, T) | counter(Size, Int) | item(Size, Size, T?)

pub inline fn Content.place(self) -> Place {
  match self {
    :cell(index, _) => :cell(index)
    :counter(index, _) => :counter(index)
    :item(index, position, _) => :item(index, position)
  }
}

pub inline fn Slots.saved_at(self, place: Place) -> Int {
  match place {
    :cell(index) => @cells[index].saved_at
    :counter(index) => @counters[index].saved_at
    :item(index, position) => @stacks[index].slots[position].saved_at
  }
}

pub inline fn Slots.set_saved_at(edit self, place: Place, at: Int) {
  match place {
    :cell(index) => @cells[index].saved_at = at
    :counter(index) => @counters[index].saved_at = at
    :item(index, position) => @stacks[index].slots[position].saved_at = at
  }
}

// Puts a value in its slot, and returns what was there.
pub inline fn Slots.exchange(edit self, take content: Content<T>) -> Content<T> {
  match take content {
    :cell(index, value) => :cell(index, replace(edit @cells[index].value, value))
    :counter(index, value) => :counter(index, replace(edit @counters[index].value, value))
    :item(index, position, item) => :item(index, position, @stacks[index].exchange(position, item))
  }
}

// The size is kept as the number of full slots. That way it needs no save of its own, and comes
// out right in whatever order a rollback restores the slots.
pub fn StackSlots.exchange(edit self, position: Size, take item: T?) -> T? {
  @size += Int(item is not none) - Int(@slots[position].item is not none)
  replace(edit @slots[position].item, item)
}
