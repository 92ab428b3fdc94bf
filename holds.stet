// What a coalescer keeps in order to hold back a device that flaps: when each device's latest event
// was, which are held, and which are waiting. It goes by the indexes of the coalescer's table.

must not panic

import ./device_table { DeviceTable, Slot, is_selection }
import ./line { Line }

// When a device's latest event was, and when its hold began, if it's held.
pub data Timing { latest: MonotonicTime, held_since: MonotonicTime? = none }

pub type Holds {
  timings: List<Timing>,
  // A device that's only remembered stays in the table, so the table can't say which are waiting.
  pub readonly line: Line,
  pub readonly settle_time: Duration,
  pub readonly longest_hold: Duration,
}
  claim @timings.size == @line.capacity()
  // A held device is waiting, so its release can't go unreported.
  claim every index in 0..@line.size {
    if @timings[index].held_since is not none { @line.waiting_position(index) is not none }
  }
  claim every method {
    @settle_time == old @settle_time
      and @longest_hold == old @longest_hold
      and @line.capacity() == (old @line).capacity()
  }

// Allocates all the memory that recording will need.
pub fn Holds.new(capacity: u32, settle_time: Duration, longest_hold: Duration) -> Holds {
  claim result.line.size == 0 and result.line.capacity() == capacity
  claim result.settle_time == settle_time and result.longest_hold == longest_hold

  timings = List.filled(capacity, Timing { latest: MonotonicTime.distant_past() })
  Holds { timings, line: Line.new(capacity), settle_time, longest_hold }
}

// Follows an event that the table has just put in `slot`. A flap starts a hold, unless one is
// running. This is inline, as the coalescer's `record` is, and its claims are stated there.
pub inline fn Holds.record(edit self, slot: Slot, is_attached: Bool, now: MonotonicTime) {
  proved require slot.fits(@line.size, @line.capacity())

  if slot.previous is some(was_attached) {
    edit timing = @timings[slot.index]
    is_flap = is_attached != was_attached and now - timing.latest < @settle_time
    if is_flap and timing.held_since is none { timing.held_since = now }
    timing.latest = now
  } else {
    @timings[slot.index] = Timing { latest: now }
    @line.add()
  }

  @line.join(slot.index)
}

pub fn Holds.is_held_at(self, index: Size) -> Bool {
  require index < @line.size

  @timings[index].held_since is not none
}

pub fn Holds.release_all(edit self) {
  claim @releases(old self, _ => true)

  // Only a waiting device can be held, and after an overflow most may be just remembered.
  for index in @line.in_order()[..@line.waiting] { @timings[index].held_since = none }
}

// Releases each device whose settle time or longest hold has passed.
pub fn Holds.release_run_out(edit self, now: MonotonicTime) {
  claim @releases(old self, index => (old self).has_run_out(index, now))

  for edit timing in @timings[..@line.size] {
    since = timing.held_since else continue
    if now - timing.latest >= @settle_time or now - since >= @longest_hold {
      timing.held_since = none
    }
  }
}

// Releases each device on one of these ports whose latest event is a detach.
pub fn Holds.release_detaches_on(edit self, ports: Set<u64>, devices: DeviceTable) {
  require devices.size == @line.size
  claim @releases(old self, index => is_detached_on(ports, devices, index))

  for index, edit timing in @timings[..@line.size] {
    invariant @releases(old self, other => other < index and is_detached_on(ports, devices, other))

    if timing.held_since is none or devices.is_attached_at(index) { continue }
    if ports.has(devices.port_at(index)) { timing.held_since = none }
  }
}

// The indexes of the devices whose settle time hasn't passed, in the line's order.
pub fn Holds.unsettled(self, now: MonotonicTime) -> List<u32> {
  claim result.size <= @line.size
  claim every index in result { @is_unsettled(index, now) }
  claim every index in 0..@line.size {
    if @is_unsettled(index, now) { result.has(u32(index)) }
  }

  claim @line.has_order_of(result)

  var indexes = List<u32>()
  for done, index in @line.in_order() {
    invariant indexes.size <= done and @line.has_order_of(indexes)

    if now - @timings[index].latest < @settle_time { indexes.push(index) }
  }

  indexes
}

// Follows a table that keeps only the devices at `kept`. Those that are held go on waiting, in the
// order of that list.
pub fn Holds.keep(edit self, kept: [u32]) {
  require kept.size <= @line.size
  proved require is_selection(kept, @line.size)
  claim @line.size == kept.size
  claim every i, was in kept {
    @timing(i) == (old self).timing(was)
      and (@line.waiting_position(i) is none) == (@timings[i].held_since is none)
  }

  claim @line.is_in_index_order()

  timings = kept.map(index => @timings[index])
  @line.clear()
  for index, timing in timings {
    invariant @line.size == index and @line.is_in_index_order()
    invariant every i in 0..index {
      @timings[i] == timings[i]
        and (@line.waiting_position(i) is none) == (timings[i].held_since is none)
    }

    @timings[index] = timing
    @line.add()
    if timing.held_since is not none { @line.join(index) }
  }
}

pub fn Holds.clear(edit self) {
  claim @line.size == 0

  @line.clear()
}

// The first moment at which a device's settle time or longest hold runs out, if there's a device.
pub fn Holds.first_run_out(self) -> MonotonicTime? {
  claim (result is none) == (@line.size == 0)
  claim if result is some(first) {
    (any index in 0..@line.size { @runs_out_by(index, first) }) and every index in 0..@line.size {
      every moment: MonotonicTime {
        if @runs_out_by(index, moment) { first <= moment }
      }
    }
  }

  first = try @timings[..@line.size].min_by(timing => @run_out_of(timing))
  @run_out_of(first)
}

fn Holds.run_out_of(self, timing: Timing) -> MonotonicTime {
  settled = timing.latest + @settle_time
  if timing.held_since is some(since) { min(settled, since + @longest_hold) } else { settled }
}

// The claims above are written in terms of these definitions, which are never compiled.

pub spec fn Holds.timing(self, index: Int) -> Timing? {
  if 0 <= index < @line.size { @timings[index] } else { none }
}

spec fn Holds.is_unsettled(self, index: Int, now: MonotonicTime) -> Bool {
  @timing(index) is some(timing) and now - timing.latest < @settle_time
}

spec fn Holds.has_run_out(self, index: Int, now: MonotonicTime) -> Bool {
  not @is_unsettled(index, now)
    or (@timing(index)?.held_since is some(since) and now - since >= @longest_hold)
}

spec fn Holds.runs_out_by(self, index: Int, moment: MonotonicTime) -> Bool {
  timing = @timing(index) else return false
  timing.latest + @settle_time <= moment
    or (timing.held_since is some(since) and since + @longest_hold <= moment)
}

// Whether all that has changed since `before` is that the chosen devices are no longer held.
spec fn Holds.releases(self, before: Holds, is_chosen: fn(Int) -> Bool) -> Bool {
  identical(@line, before.line)
    and @timings.size == before.timings.size
    and every index in 0..@line.size {
      @timings[index].latest == before.timings[index].latest
        and @timings[index].held_since
          == if is_chosen(index) { none } else { before.timings[index].held_since }
    }
}

spec fn is_detached_on(ports: Set<u64>, devices: DeviceTable, index: Int) -> Bool {
  0 <= index < devices.size and not devices.state_at(index) and ports.has(devices.port_of(index))
}
