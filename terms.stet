// The terms that the coalescer's claims are written in, which are never compiled. Importers' claims
// can use the public ones. They're here to check the code, so they don't share its functions.

part of hotplug

// The window.

pub spec fn Coalescer.options(self) -> Options {
  Options {
    window: @window,
    capacity: @devices.capacity(),
    max_serial_size: @devices.max_serial_size,
    settle_time: @given.settle_time,
    longest_hold: @given.longest_hold,
    report_replugs: @replugs is not none,
  }
}

spec fn Coalescer.hash_key(self) -> [u8] { @devices.hash_key() }

pub spec fn Coalescer.is_empty(self) -> Bool {
  @device_count() == 0
    and @remembered_count() == 0
    and @deadline is none
    and every device: Device { @remembered_action(device.serial, device.port) is none }
}

pub spec fn Coalescer.has_open_window(self) -> Bool { @is_open }

// How many different devices take up room, whether or not they're waiting.
pub spec fn Coalescer.remembered_count(self) -> Int { @devices.size }

// How many different devices are waiting.
pub spec fn Coalescer.device_count(self) -> Int {
  if @holds is some(holds) { holds.line.waiting } else { @devices.size }
}

// A device's latest event, or none if it has had none or has been forgotten.
pub spec fn Coalescer.remembered_action(self, serial: [u8], port: u64) -> Action? {
  is_attached = try @devices.state_of(serial, port)
  if is_attached { Action.attach } else { Action.detach }
}

// A device's latest event if it's waiting, which is to say that no close has dealt with that event.
pub spec fn Coalescer.last_action(self, serial: [u8], port: u64) -> Action? {
  if @position(serial, port) is none { none } else { @remembered_action(serial, port) }
}

// How many devices have been waiting longer than this one, or none if it isn't waiting.
pub spec fn Coalescer.position(self, serial: [u8], port: u64) -> Int? {
  claim if result is not none { @remembered_action(serial, port) is not none }
  claim if result is some(at) { 0 <= at < @device_count() }

  index = try @devices.index_of(serial, port)
  if @holds is some(holds) { holds.line.waiting_position(index) } else { index }
}

pub spec fn Coalescer.was_seen_before(self, a: Device, b: Device) -> Bool {
  @position(a.serial, a.port) is some(first)
    and @position(b.serial, b.port) is some(second)
    and first < second
}

// Whether a change is the latest event of a device that's waiting, and tells the manager something.
pub spec fn Coalescer.is_news(self, change: Change, was_attached: Bool) -> Bool {
  (serial, port) = (change.device.serial, change.device.port)
  @last_action(serial, port) == some(change.action)
    and if change.is_replug {
      change.action is :attach and was_attached and @has_detached(serial, port)
    } else {
      was_attached == (change.action is :detach)
    }
}

// Detaches come before attaches, and each kind is in the order that its devices were first seen.
// But with replugs on, attaches are in the order that their devices last came back.
pub spec fn Coalescer.are_in_order(self, changes: [Change]) -> Bool {
  every j, later in changes {
    every earlier in changes[..j] {
      if earlier.action != later.action {
        earlier.action is :detach
      } else if @options().report_replugs and later.action is :attach {
        @came_back_before(earlier.device, later.device)
      } else {
        @was_seen_before(earlier.device, later.device)
      }
    }
  }
}

// What `record` does to the window when it accepts an event. The event becomes its device's latest,
// a device that wasn't waiting joins the end of the line, and only the first event sets a deadline.
spec fn Coalescer.window_follows_event(
  self,
  before: Coalescer,
  action: Action,
  serial: [u8],
  port: u64,
  now: MonotonicTime,
) -> Bool {
  @last_action(serial, port) == some(action)
    and @remembered_count()
      == before.remembered_count() + Int(before.remembered_action(serial, port) is none)
    and @device_count() == before.device_count() + Int(before.last_action(serial, port) is none)
    and @position(serial, port) == some(before.position(serial, port) else before.device_count())
    and @has_open_window()
    and @deadline
      == if before.has_open_window() { before.deadline } else { some(now + @options().window) }
}

// Whether everything that can be asked about a device is as it was in `before`.
spec fn Coalescer.is_untouched(self, device: Device, before: Coalescer) -> Bool {
  (serial, port) = (device.serial, device.port)
  @remembered_action(serial, port) == before.remembered_action(serial, port)
    and @last_action(serial, port) == before.last_action(serial, port)
    and @position(serial, port) == before.position(serial, port)
    and @timing(serial, port) == before.timing(serial, port)
    and @has_detached(serial, port) == before.has_detached(serial, port)
    and @comeback(serial, port) == before.comeback(serial, port)
}

// Holding.

// It's none unless holding is on, and the device is remembered.
pub spec fn Coalescer.timing(self, serial: [u8], port: u64) -> Timing? {
  (try @holds).timing(try @devices.index_of(serial, port))
}

pub spec fn Coalescer.latest_time(self, serial: [u8], port: u64) -> MonotonicTime? {
  (try @timing(serial, port)).latest
}

pub spec fn Coalescer.held_since(self, serial: [u8], port: u64) -> MonotonicTime? {
  (try @timing(serial, port)).held_since
}

pub spec fn Coalescer.is_held(self, device: Device) -> Bool {
  @held_since(device.serial, device.port) is not none
}

// Whether an event would reverse a device's previous one, less than the settle time after it.
pub spec fn Coalescer.is_flap(
  self,
  action: Action,
  serial: [u8],
  port: u64,
  now: MonotonicTime,
) -> Bool {
  @remembered_action(serial, port) != some(action)
    and @latest_time(serial, port) is some(previous)
    and now - previous < @options().settle_time
}

// Whether holding is on, and less than the settle time has passed since a device's latest event.
pub spec fn Coalescer.is_unsettled(self, device: Device, now: MonotonicTime) -> Bool {
  @latest_time(device.serial, device.port) is some(latest) and now - latest < @options().settle_time
}

// Whether a device is held, and neither its settle time nor its longest hold has passed.
pub spec fn Coalescer.is_within_hold(self, device: Device, now: MonotonicTime) -> Bool {
  @is_unsettled(device, now)
    and @held_since(device.serial, device.port) is some(since)
    and now - since < @options().longest_hold
}

// Whether a remembered device's settle time or longest hold runs out at `moment` or before it.
pub spec fn Coalescer.runs_out_by(self, device: Device, moment: MonotonicTime) -> Bool {
  (@latest_time(device.serial, device.port) is some(latest)
      and latest + @options().settle_time <= moment)
    or (@held_since(device.serial, device.port) is some(since)
      and since + @options().longest_hold <= moment)
}

// The deadline is the first moment at which some device's time has run out, and a window's length
// has passed since the close. There's one only if a device is remembered.
pub spec fn Coalescer.is_due_when_time_runs_out(self, closed: MonotonicTime) -> Bool {
  opaque

  deadline = @deadline else return @is_empty()
  deadline >= closed + @window
    and (any device: Device { @runs_out_by(device, deadline) })
    and every device: Device {
      every moment: MonotonicTime {
        if moment >= closed + @window and @runs_out_by(device, moment) { deadline <= moment }
      }
    }
}

spec fn Coalescer.is_ahead_of(self, device: Device, position: Int) -> Bool {
  @position(device.serial, device.port) is some(at) and at < position
}

// Whether all that has changed since `before` is that some devices are no longer held.
spec fn Coalescer.only_ends_holds(self, before: Coalescer) -> Bool {
  @options() == before.options() and every device: Device {
    (serial, port) = (device.serial, device.port)
    @remembered_action(serial, port) == before.remembered_action(serial, port)
      and @position(serial, port) == before.position(serial, port)
      and @has_detached(serial, port) == before.has_detached(serial, port)
      and @comeback(serial, port) == before.comeback(serial, port)
      and @latest_time(serial, port) == before.latest_time(serial, port)
      and (not @is_held(device) or @held_since(serial, port) == before.held_since(serial, port))
  }
}

// Whether the devices that are still waiting were first seen, and came back, in the same orders as
// they had in `before`.
spec fn Coalescer.keeps_orders_of(self, before: Coalescer) -> Bool {
  every a: Device {
    every b: Device {
      (not @was_seen_before(a, b) or before.was_seen_before(a, b))
        and (not @came_back_before(a, b) or before.came_back_before(a, b))
    }
  }
}

// What an accepted event does to its device's hold. A flap starts one, unless one is running. No
// event ends one.
spec fn Coalescer.hold_follows_event(
  self,
  before: Coalescer,
  action: Action,
  serial: [u8],
  port: u64,
  now: MonotonicTime,
) -> Bool {
  started = if before.is_flap(action, serial, port, now) { some(now) } else { none }
  @held_since(serial, port) == (before.held_since(serial, port) else started)
    and if @options().settle_time > 0s { @latest_time(serial, port) == some(now) }
}

// Replugs.

// Whether replugs are reported, and a device has a detach that no close has dealt with.
pub spec fn Coalescer.has_detached(self, serial: [u8], port: u64) -> Bool {
  @replugs is some(replugs)
    and @devices.index_of(serial, port) is some(index)
    and replugs.has_detached(index)
}

// A number that's greater the later a device last came back. It's none unless replugs are reported,
// and the device is waiting with an attach.
pub spec fn Coalescer.comeback(self, serial: [u8], port: u64) -> Int? {
  claim (result is not none)
    == (@options().report_replugs and @last_action(serial, port) == some(Action.attach))

  (try @replugs).comebacks.ticket(try @devices.index_of(serial, port))
}

pub spec fn Coalescer.came_back_before(self, a: Device, b: Device) -> Bool {
  @comeback(a.serial, a.port) is some(first)
    and @comeback(b.serial, b.port) is some(second)
    and first < second
}

// What an accepted event does toward a replug. Only a detach can lead to one, and no later event
// wipes it out. An attach puts its device behind all that have come back, unless it repeats one
// that's waiting.
spec fn Coalescer.replug_follows_event(
  self,
  before: Coalescer,
  action: Action,
  serial: [u8],
  port: u64,
) -> Bool {
  @has_detached(serial, port)
      == (before.has_detached(serial, port) or (@options().report_replugs and action is :detach))
    and if @comeback(serial, port) is some(ticket) {
      if before.comeback(serial, port) is some(previous) {
        ticket == previous
      } else {
        every other: Device {
          if before.comeback(other.serial, other.port) is some(earlier) { earlier < ticket }
        }
      }
    }
}

// The loop that gathers a close's changes.

// A number that's greater the later a close comes to an index, or none if it never does.
spec fn Coalescer.rank(self, action: Action, index: Int) -> Int? {
  if action is :attach and @replugs is some(replugs) { return replugs.comebacks.ticket(index) }
  if @holds is some(holds) { return holds.line.waiting_position(index) }
  if 0 <= index < @devices.size { index } else { none }
}

// Whether `next` follows `index` with no other in between. An index with no rank, such as -1,
// stands for the start.
spec fn Coalescer.is_next_after(self, action: Action, index: Int, next: Int) -> Bool {
  passed = @rank(action, index)
  (next >= @devices.size
      or (@rank(action, next) is some(rank) and (passed is not some(low) or low < rank)))
    and every other: Int {
      if @rank(action, other) is some(theirs) and (passed is not some(low) or low < theirs) {
        @rank(action, next) is some(rank) and (other == next or rank < theirs)
      }
    }
}

// Whether a close comes to a change's device before `index`, or `index` is the end.
spec fn Coalescer.is_ranked_before(self, change: Change, index: Int) -> Bool {
  rank = @rank(change.action, index) else return true
  @devices.index_of(change.device.serial, change.device.port) is some(at)
    and @rank(change.action, at) is some(theirs)
    and theirs < rank
}

spec fn Coalescer.ranks_left(self, action: Action, index: Int) -> Int {
  rank = @rank(action, index) else return 0
  last = if action is :attach and @replugs is some(replugs) {
    replugs.comebacks.last_ticket()
  } else {
    @devices.size
  }

  1 + last - rank
}
