// Gives out indexes, and takes them back to use again. It keeps those that are in use in a row, the
// newest last, so that a rollback can find the ones that were given out since its checkpoint.

pub type Roster {
  // The first `size` of these are in use, and the others are free.
  indexes: List<Size>,
  // Where each index is in `indexes`.
  positions: List<Size>,
  pub readonly size: Size,
}
  claim @size <= @indexes.size == @positions.size
  claim every position, index in @indexes { @positions.get(index) == position }
  claim every index, position in @positions { @indexes.get(position) == index }

pub fn Roster.new() -> Roster { Roster { indexes: [], positions: [], size: 0 } }

// Whether the index is in use.
pub fn Roster.has(self, index: Size) -> Bool {
  @positions.get(index) is some(position) and position < @size
}

pub fn Roster.position(self, index: Size) -> Size { @positions[index] }

pub fn Roster.index_at(self, position: Size) -> Size { @indexes[position] }

// Puts a free index at the end of the row, and returns it. If none is free, it's the next number.
pub fn Roster.add(edit self) -> Size {
  claim @starts_with(old self) and @size == old @size + 1
  claim @has(result) and @position(result) == old @size
  claim every other: Size { other == result or @has(other) == (old self).has(other) }
  claim @capacity() == max((old self).capacity(), @size) and result <= (old self).capacity()

  if @size == @indexes.size {
    @indexes.push(@size)
    @positions.push(@size)
  }

  @size += 1
  @indexes[@size - 1]
}

// Frees an index, and moves the last of the row into the gap.
pub fn Roster.remove(edit self, index: Size) {
  proved require @has(index)
  claim never panics
  claim @size == old @size - 1 and @capacity() == (old self).capacity()
  claim every other: Size { @has(other) == (other != index and (old self).has(other)) }

  // Those before the gap stay where they are, and none joins them.
  claim every other: Size {
    if @has(other) {
      @position(other) == (old self).position(other)
        or @position(other) == (old self).position(index) < (old self).position(other)
    }
  }

  @size -= 1
  last = @indexes[@size]
  @indexes.swap(@positions[index], @size)
  @positions.swap(index, last)
}

// The claims are written in terms of these definitions, which are never compiled.

// How many indexes there are, in use or free.
pub spec fn Roster.capacity(self) -> Int { @positions.size }

// Whether the index is among the first `count` of the row.
pub spec fn Roster.has_among(self, index: Size, count: Int) -> Bool {
  @has(index) and @position(index) < count
}

// This row begins with the whole of `older`'s.
pub spec fn Roster.starts_with(self, older: Roster) -> Bool {
  older.size <= @size and every index: Size {
    older.has(index) == @has_among(index, older.size)
      and if older.has(index) { @position(index) == older.position(index) }
  }
}
