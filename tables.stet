// One table's keys and values, and where on the trail each key was last saved.

// Stands for a position on the trail, where there's no save to point to. It's before every level.
pub const unsaved = -1

// A key's note says where on the trail it was last saved. A key with no save has no note.
type Saved = Int where it != unsaved

// Room for this many saves is kept, so that small levels don't allocate it again and again.
const spare_saves = 64

// A key that was added later has a higher rank. The rank is saved with the value, so a rollback
// restores a table's order without looking at its other keys.
pub data Entry<T: Owned> { rank: Int, value: T }

// Every possible key is a slot, which is empty unless the table holds that key. A key takes up room
// only while it has an entry or a save.
pub data TableSlots<T: Owned, K: Key + Owned + Copy> {
  id: Int,
  entries: Map<K, Entry<T>> = Map(),
  saves: Map<K, Saved> = Map(),
  most_saves: Size = 0,  // The largest that `saves` has been since it last gave back its room.
  next_rank: Int = 0,
  // This is a slot too. A discarded table keeps its entries in place, for a rollback to bring back.
  is_discarded: Bool = false,
  discard_saved_at: Int = unsaved,
}

pub fn TableSlots.saved_at(self, key: K) -> Int { @saves.get(key) else unsaved }

// Notes where a key was last saved, and returns that note's position in `saves`.
pub fn TableSlots.note_save(edit self, key: K, at: Saved) -> Size {
  note = @saves.position_or_insert(key, at)
  @saves.value_at(note) = at
  @most_saves = max(@most_saves, @saves.size)
  note
}

pub fn TableSlots.set_saved_at(edit self, key: K, at: Int) {
  if at != unsaved {
    _ = @note_save(key, at)
    return
  }

  @saves.swap_remove(key)

  // A level can try far more keys than the table ever holds. The removals so far pay for this.
  if @most_saves > spare_saves and @saves.size < @most_saves / 4 {
    @saves.shrink_to_fit()
    @most_saves = @saves.size
  }
}

// Gives a key an entry, or none, and returns the one that it had.
pub fn TableSlots.exchange(edit self, key: K, take entry: Entry<T>?) -> Entry<T>? {
  filled = take entry else return @entries.swap_remove(key)
  if edit @entries.get(key) is some(held) { return replace(edit held, filled) }
  @entries[key] = filled
  none
}

// The rank that a key has, or else a new one that puts it last.
pub fn TableSlots.rank_for(edit self, key: K) -> Int {
  if @entries.get(key) is some(entry) { return entry.rank }
  rank = @next_rank
  @next_rank = rank.checked_add(1) else out_of_ranks()
  rank
}

pub fn out_of_ranks() -> never { panic("keys have been added to one table 2^63 times") }

// The keys, from the lowest rank to the highest.
pub fn TableSlots.keys(self) -> List<K> {
  claim result.size == @entries.size
  claim every key: K { result.has(key) == @entries.has(key) }
  claim if @is_ranked() { result.strictly_sorted((a, b) => @comes_before(a, b)) }

  var ranked = List.filled_by(@entries.size, at => (@entries.value_at(at).rank, at))
  spec unsorted = ranked
  ranked.sort_by_int(((rank, _)) => rank)
  keys: List<K> = ranked.map(((_, at)) => @entries.key_at(at))
  prove every key: K {
    if @entries.has(key) { keys.has(key) }
  } by {
    if @entries.position(key) is some(at) { prove ranked.has(unsorted[at]) }
  }

  keys
}

// The claims are written in terms of these definitions, which are never compiled.

pub spec fn TableSlots.rank(self, key: K) -> Int? { @entries.get(key)?.rank }

pub spec fn TableSlots.comes_before(self, first: K, second: K) -> Bool {
  @rank(first) is some(lower) and @rank(second) is some(higher) and lower < higher
}

// No two keys have the same rank, and the next rank is above them all.
pub spec fn TableSlots.is_ranked(self) -> Bool {
  every key: K {
    if @entries.has(key) {
      @entries[key].rank < @next_rank
        and every other: K { other == key or @rank(other) != @rank(key) }
    }
  }
}
