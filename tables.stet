// One table's keys and values, and where on the trail each key was last saved.
//
// An absent key can have a save too, so that isn't recorded in its entry. Instead, each key that
// has a save has a *note*, which holds its last save. A note can be reached in two ways:
// - `_by_hash` looks the key up, which takes time for the key's length.
// - `_by_note` is given the note's own position in `notes`, and never reads the key.

// The last save of a slot that has none. As a position on the trail, it's before every level.
pub const unsaved = -1

// The note position of anything that has no note.
pub const no_note = -1

type Note = Int where it != unsaved

// Room for this many notes is kept, so that small levels don't allocate it again and again.
const spare_notes = 64

// A key that was added later has a higher rank. The rank is saved with the value, so a rollback
// restores a table's order without looking at its other keys.
pub data Entry<T: Owned> { rank: Int, value: T }

// Every possible key is a slot, which is empty unless the table holds that key. A key takes up room
// only while it has an entry or a save.
pub data TableSlots<T: Owned, K: Key + Owned + Copy> {
  id: Int,
  entries: Map<K, Entry<T>> = Map(),
  notes: Map<K, Note> = Map(),
  most_notes: Size = 0,  // The largest that `notes` has been since it last gave back its room.
  next_rank: Int = 0,
  // The table's mark, which is one more slot. slots.stet explains a table's states.
  is_discarded: Bool = false,
  mark_last_save: Int = unsaved,
}

pub fn TableSlots.last_save_by_hash(self, key: K) -> Int { @notes.get(key) else unsaved }

// Sets a key's last save, and returns its note's position. An unsaved key is left with no note.
pub inline fn TableSlots.set_last_save_by_hash(edit self, key: K, at: Int) -> Int {
  if at != unsaved { return @put_note(key, at) }
  @remove_note(key)
  no_note
}

fn TableSlots.put_note(edit self, key: K, note: Note) -> Size {
  position = @notes.position_or_insert(key, note)
  @notes.value_at(position) = note
  @most_notes = max(@most_notes, @notes.size)
  position
}

// The last note moves into the gap.
fn TableSlots.remove_note(edit self, key: K) {
  @notes.swap_remove(key)

  // A level can try far more keys than the table ever holds. The removals so far pay for this.
  if @most_notes > spare_notes and @notes.size < @most_notes / 4 {
    @notes.shrink_to_fit()
    @most_notes = @notes.size
  }
}

// Gives a key an entry, or none, and returns the one that it had.
pub fn TableSlots.exchange(edit self, key: K, take entry: Entry<T>?) -> Entry<T>? {
  filled = take entry else return @entries.swap_remove(key)
  if edit @entries.get(key) is some(held) { return replace(edit held, filled) }
  @entries[key] = filled
  none
}

// The rank that a key has, or else a new one that puts it last.
pub fn TableSlots.rank_for(edit self, key: K) -> Int {
  if @entries.get(key) is some(entry) { return entry.rank }
  rank = @next_rank
  @next_rank = rank.checked_add(1) else out_of_ranks()
  rank
}

pub fn out_of_ranks() -> never { panic("keys have been added to one table 2^63 times") }

// The keys, from the lowest rank to the highest.
pub fn TableSlots.keys(self) -> List<K> {
  claim result.size == @entries.size
  claim every key: K { result.has(key) == @entries.has(key) }
  claim if @is_ranked() { result.strictly_sorted((a, b) => @comes_before(a, b)) }

  var ranked = List.filled_by(@entries.size, at => (@entries.value_at(at).rank, at))
  spec unsorted = ranked
  ranked.sort_by_int(((rank, _)) => rank)
  keys: List<K> = ranked.map(((_, at)) => @entries.key_at(at))
  prove every key: K {
    if @entries.has(key) { keys.has(key) }
  } by {
    if @entries.position(key) is some(at) { prove ranked.has(unsorted[at]) }
  }

  keys
}

// The claims are written in terms of these definitions, which are never compiled.

pub spec fn TableSlots.rank(self, key: K) -> Int? { @entries.get(key)?.rank }

pub spec fn TableSlots.comes_before(self, first: K, second: K) -> Bool {
  @rank(first) is some(lower) and @rank(second) is some(higher) and lower < higher
}

// No two keys have the same rank, and the next rank is above them all.
pub spec fn TableSlots.is_ranked(self) -> Bool {
  every key: K {
    if @entries.has(key) {
      @entries[key].rank < @next_rank
        and every other: K { other == key or @rank(other) != @rank(key) }
    }
  }
}
