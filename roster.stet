// Gives out indexes, and takes them back to use again. It keeps those that are in use in a row, the
// newest last, so that a rollback can find the ones that were given out since its checkpoint.

pub type Roster {
  // The first `size` of these are in use, and the others are free.
  indexes: List<Size>,
  // Where each index is in `indexes`.
  positions: List<Size>,
  pub readonly size: Size,
}

pub fn Roster.new() -> Roster { Roster { indexes: [], positions: [], size: 0 } }

// Whether the index is in use.
pub fn Roster.has(self, index: Size) -> Bool {
  @positions.get(index) is some(position) and position < @size
}

pub fn Roster.position(self, index: Size) -> Size { @positions[index] }

pub fn Roster.index_at(self, position: Size) -> Size { @indexes[position] }

// Puts a free index at the end of the row, and returns it. If none is free, it's the next number.
pub fn Roster.add(edit self) -> Size {
  if @size == @indexes.size {
    @indexes.push(@size)
    @positions.push(@size)
  }

  @size += 1
  @indexes[@size - 1]
}

// Frees an index, and moves the last of the row into the gap.
pub fn Roster.remove(edit self, index: Size) {
  @size -= 1
  last = @indexes[@size]
  @indexes.swap(@positions[index], @size)
  @positions.swap(index, last)
}
