// Keeps track of which of a table's entries are waiting to be reported, and in what order.
//
// Every entry has a place. Those that are waiting have the first places, in the order that they
// joined, and the rest follow in no particular order.

must not panic

pub type Line {
  // The index of the entry in each place.
  indexes: List<u32>,
  // The place of the entry at each index.
  places: List<u32>,
  pub readonly size: Size = 0,
  pub readonly waiting: Size = 0,
}
  claim @waiting <= @size <= @indexes.size, @places.size == @indexes.size, @indexes.size < 1 << 32
  claim every place in 0..@size {
    @indexes[place] < @size and @places[@indexes[place]] == place
  }
  claim every index in 0..@size { @places[index] < @size and @indexes[@places[index]] == index }

// Allocates all the memory that the line will ever use.
pub fn Line.new(capacity: u32) -> Line {
  claim result.size == 0 and result.capacity() == capacity

  Line { indexes: List.filled(capacity, u32(0)), places: List.filled(capacity, u32(0)) }
}

// Adds the table's next entry, which isn't waiting yet.
pub fn Line.add(edit self) {
  require @size < @capacity()
  claim @size == old @size + 1 and @waiting == old @waiting and @capacity() == (old self).capacity()
  claim every index: Int { @position(index) == (old self).position(index) }

  @indexes[@size] = u32(@size)
  @places[@size] = u32(@size)
  @size += 1
}

// Puts an entry behind those that are waiting. One that's waiting already keeps its place.
pub fn Line.join(edit self, index: Size) {
  require index < @size
  claim @size == old @size and @capacity() == (old self).capacity()
  claim @waiting == old @waiting + Int((old self).position(index) is none)
  claim @position(index) == some((old self).position(index) else old @waiting)
  claim every other: Int {
    other == index or @position(other) == (old self).position(other)
  }

  place = @places[index]
  if place < @waiting { return }

  displaced = @indexes[@waiting]
  @indexes.swap(place, @waiting)
  @places.swap(index, displaced)
  @waiting += 1
}

pub fn Line.clear(edit self) {
  @size = 0
  @waiting = 0
}

// The index of the first entry that's waiting, or `size` if none is.
pub fn Line.first_or_end(self) -> Size {
  if @waiting > 0 { @indexes[0] } else { @size }
}

// The index of the entry that's waiting behind this one, or `size` if none is.
pub fn Line.next_or_end(self, index: Size) -> Size {
  require index < @size

  place = Int(@places[index]) + 1
  if place < @waiting { @indexes[place] } else { @size }
}

pub fn Line.index_at(self, place: Size) -> Size {
  require place < @size
  claim result < @size and @place_of(result) == place
  claim every index in 0..@size {
    if @place_of(index) == place { index == result }
  }

  @indexes[place]
}

pub fn Line.capacity(self) -> Size { @indexes.size }

pub spec fn Line.place_of(self, index: Int) -> Int {
  require 0 <= index < @size
  claim 0 <= result < @size

  @places[index]
}

// An entry's place, or none if it isn't waiting.
pub spec fn Line.position(self, index: Int) -> Int? {
  if 0 <= index < @size and @place_of(index) < @waiting { @place_of(index) } else { none }
}
