// Keeps track of which of a table's entries are waiting to be reported, and in what order.
//
// Every entry has a position. Those that are waiting have the first positions, in the order that
// they joined, and the rest follow in no particular order.

must not panic

pub type Line {
  // The index of the entry in each position.
  indexes: List<u32>,
  // The position of the entry at each index.
  positions: List<u32>,
  pub readonly size: Size = 0,
  pub readonly waiting: Size = 0,
}
  claim @waiting <= @size <= @indexes.size,
    @positions.size == @indexes.size,
    @indexes.size < 1 << 32
  claim every position in 0..@size {
    @indexes[position] < @size and @positions[@indexes[position]] == position
  }
  claim every index in 0..@size {
    @positions[index] < @size and @indexes[@positions[index]] == index
  }

// Allocates all the memory that the line will ever use.
pub fn Line.new(capacity: u32) -> Line {
  claim result.size == 0 and result.capacity() == capacity

  Line { indexes: List.filled(capacity, u32(0)), positions: List.filled(capacity, u32(0)) }
}

// Adds the table's next entry, which isn't waiting yet.
pub fn Line.add(edit self) {
  require @size < @indexes.size
  claim @size == old @size + 1 and @waiting == old @waiting and @capacity() == (old self).capacity()
  claim every index: Int {
    @waiting_position(index) == (old self).waiting_position(index)
  }

  @indexes[@size] = u32(@size)
  @positions[@size] = u32(@size)
  @size += 1
}

// Puts an entry behind those that are waiting. One that's waiting already keeps its position.
pub fn Line.join(edit self, index: Size) {
  require index < @size
  claim @size == old @size and @capacity() == (old self).capacity()
  claim @waiting == old @waiting + Int((old self).waiting_position(index) is none)
  claim @waiting_position(index) == some((old self).waiting_position(index) else old @waiting)
  claim every other: Int {
    other == index or @waiting_position(other) == (old self).waiting_position(other)
  }

  position = @positions[index]
  if position < @waiting { return }

  displaced = @indexes[@waiting]
  @indexes.swap(position, @waiting)
  @positions.swap(index, displaced)
  @waiting += 1
}

pub fn Line.clear(edit self) {
  @size = 0
  @waiting = 0
}

// The index of the first entry that's waiting, or `size` if none is.
pub fn Line.first_or_end(self) -> Size {
  if @waiting > 0 { @indexes[0] } else { @size }
}

// The index of the entry that's waiting behind this one, or `size` if none is.
pub fn Line.next_or_end(self, index: Size) -> Size {
  require index < @size

  position = Int(@positions[index]) + 1
  if position < @waiting { @indexes[position] } else { @size }
}

// The indexes of all the entries, starting with those that are waiting.
pub fn Line.in_order(self) -> [u32] {
  claim result.size == @size
  claim every position, index in result { index < @size and @position_of(index) == position }
  claim every index in 0..@size { result[@position_of(index)] == index }

  @indexes[..@size]
}

// The claims above are written in terms of these definitions, which are never compiled.

// If a `proved require` called real code for this, an importer couldn't rule out panics.
pub spec fn Line.capacity(self) -> Int { @indexes.size }

pub spec fn Line.position_of(self, index: Int) -> Int {
  require 0 <= index < @size
  claim 0 <= result < @size

  @positions[index]
}

// An entry's position, or none if it isn't waiting.
pub spec fn Line.waiting_position(self, index: Int) -> Int? {
  if 0 <= index < @size and @position_of(index) < @waiting { @position_of(index) } else { none }
}

// Whether these are entries of the line, in its order.
pub spec fn Line.has_order_of(self, indexes: [u32]) -> Bool {
  (every index in indexes { index < @size }) and every j, later in indexes {
    every earlier in indexes[..j] { @position_of(earlier) < @position_of(later) }
  }
}

// Whether no entry is waiting behind one with a higher index.
pub spec fn Line.is_in_index_order(self) -> Bool {
  every j in 0..@size {
    every i in 0..j {
      if @waiting_position(i) is some(first) and @waiting_position(j) is some(second) {
        first < second
      }
    }
  }
}
