// What a coalescer keeps in order to report replugs: which devices have detached, and the order in
// which they came back. It goes by the indexes of the coalescer's table.

must not panic

import ./comebacks { Comebacks }
import ./device_table { Slot }

pub type Replugs {
  // Whether each device has a detach that no close has dealt with.
  detached: List<Bool>,
  // The devices that are waiting with an attach.
  pub readonly comebacks: Comebacks,
}
  claim @detached.size == @comebacks.capacity()

// Allocates all the memory that recording will need.
pub fn Replugs.new(capacity: u32) -> Replugs {
  claim result.comebacks.size == 0 and result.comebacks.capacity() == capacity

  Replugs { detached: List.filled(capacity, false), comebacks: Comebacks.new(capacity) }
}

// Follows an event that the table has just put in `slot`. This is inline, as the coalescer's
// `record` is, and its claims are stated there.
pub inline fn Replugs.record(edit self, slot: Slot, is_attached: Bool) {
  proved require slot.fits(@comebacks.size, @comebacks.capacity())

  edit has_detached = @detached[slot.index]
  has_detached = not is_attached or (slot.previous is not none and has_detached)
  if slot.previous is none { @comebacks.add() }
  if is_attached { @comebacks.come_back(slot.index) } else { @comebacks.leave(slot.index) }
}

pub fn Replugs.has_detached_at(self, index: Size) -> Bool {
  require index < @comebacks.size

  @detached[index]
}

pub fn Replugs.clear(edit self) { @comebacks.clear() }

// Follows a table that has kept only some of its devices. For each of those, `sources` has the
// index that it used to have if it's still waiting, and none if the close has dealt with it.
pub fn Replugs.keep(edit self, sources: [u32?]) {
  require sources.size <= @comebacks.size
  proved require every source in sources { source is not some(index) or index < @comebacks.size }
  proved require every j in 0..sources.size {
    every i in 0..j { sources[i] is none or sources[i] != sources[j] }
  }

  claim @comebacks.size == sources.size and @comebacks.capacity() == (old @comebacks).capacity()
  claim every i, source in sources {
    @has_detached(i) == (source is some(was) and (old self).has_detached(was))
      and (@comebacks.ticket(i) is not none)
        == (source is some(from) and (old @comebacks).ticket(from) is not none)
  }

  claim @comebacks.keeps_order_of(old @comebacks, sources)

  detached = sources.map(source => source is some(was) and @detached[was])
  @detached[..sources.size].copy_from(detached)
  @comebacks.renumber(sources)
}

// This is `has_detached_at`, for claims that mustn't call real code.
pub spec fn Replugs.has_detached(self, index: Int) -> Bool {
  0 <= index < @comebacks.size and @detached[index]
}
