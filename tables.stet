// One table's keys and values, and where on the trail each key was last saved.

// Stands for a position on the trail, where there's no save to point to. It's before every level.
pub const unsaved = -1

pub data Entry<T: Owned> { value: T }

// Every possible key is a slot, which is empty unless the table holds that key. A key takes up room
// only while it has an entry or a save.
pub data TableSlots<T: Owned, K: Key + Owned + Copy> {
  id: Int,
  entries: Map<K, Entry<T>> = Map(),
  saves: Map<K, Int> = Map(),
}

pub fn TableSlots.saved_at(self, key: K) -> Int { @saves.get(key) else unsaved }

pub fn TableSlots.set_saved_at(edit self, key: K, at: Int) {
  if at == unsaved { @saves.swap_remove(key) } else { @saves[key] = at }
}

// Gives a key an entry, or none, and returns the one that it had.
pub fn TableSlots.exchange(edit self, key: K, take entry: Entry<T>?) -> Entry<T>? {
  filled = take entry else return @entries.swap_remove(key)
  if edit @entries.get(key) is some(held) { return replace(edit held, filled) }
  @entries[key] = filled
  none
}
