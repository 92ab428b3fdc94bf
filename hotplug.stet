// Gathers a flurry of attach and detach events for one short window, and hands a device manager
// only the net changes. It can also hold back a device that flaps, until that device settles, and
// report one that was replugged.
//
// This file has the plain window. To follow just that, take `holds` and `replugs` to be none. Then:
// - Holding is in timed_close.stet, and its rules for one device are in holds.stet.
// - Replugs are in replugs.stet, which keeps what `changes_of` needs to mark and order them.
// - The claims' terms are in terms.stet, and the laws about whole runs are in proved.stet.
//
// An index is where a device is in the table, and every helper here that ends in `_at` takes one. A
// position is where it is among the waiting devices, and no real function takes one.

pub module

part terms, timed_close

must not panic

import sha256
import ./device_table { DeviceTable }
import ./holds { Holds }
import ./replugs { Replugs }

pub type Action = attach | detach

// Serial numbers are compared byte for byte. The same one on another port is another device.
pub data Device { serial: List<u8>, port: u64 }

pub data Change {
  action: Action,
  device: Device,
  // Marks the attach of a device that the manager has, and that went and came back.
  is_replug: Bool = false,
}

pub type Capacity = device_table.Capacity

pub data Options {
  // How long after its first event a window is due to be closed.
  window: Duration = 100ms,
  // How many different devices can be tracked at once, counting those that are remembered.
  capacity: Capacity = 1024,
  // In bytes. A USB string has at most 126 UTF-16 units, each of which takes at most 3 in UTF-8.
  max_serial_size: u16 = 378,
  // A device that reverses its previous event sooner than this is held until it has been quiet for
  // this long. Zero or less turns holding off.
  settle_time: Duration = 0s,
  // How long after the flap that began its hold a device is released, even if it hasn't settled.
  longest_hold: Duration = 5s,
  // Whether a device that the manager has is reported when it detaches and attaches again. If so,
  // all attaches are listed in the order that their devices last came back.
  report_replugs: Bool = false,
}

// Why an event wasn't recorded. After an overflow, call `close` and record the event again.
pub type Refusal = overflow | serial_too_long

Refusal is Shown {
  fn text(self) -> Text {
    match self {
      :overflow => "the window already has as many devices as its capacity allows"
      :serial_too_long => "the serial number is longer than max_serial_size"
    }
  }
}

pub type Timing = holds.Timing

pub type Coalescer {
  // The latest event of every device that's waiting for a close, or is remembered after one.
  devices: DeviceTable,
  // Each of these is none while its option is off. With neither, the table is all that there is:
  // every device in it is waiting, in the table's own order.
  holds: Holds?,
  replugs: Replugs?,
  window: Duration,
  // Whether there has been an event since the last close.
  is_open: Bool = false,
  // When the next close is due. It's none while no window is open and no device is remembered.
  pub readonly deadline: MonotonicTime? = none,
  // Claims can ask for every option, even those that go unused while holding is off.
  given: ProofOnly<Options>,
}
  // No event is left waiting without a deadline.
  claim (@deadline is none) == (@devices.size == 0)
  claim if @is_open { @devices.size > 0 } else { @devices.size == 0 or @holds is not none }
  claim (@holds is not none) == (@given.settle_time > 0s)
  claim if @holds is some(holds) {
    holds.line.capacity() == @devices.capacity()
      and holds.line.size == @devices.size
      and holds.settle_time == @given.settle_time
      and holds.longest_hold == @given.longest_hold
  }
  // The comebacks are just the devices that are waiting with an attach.
  claim if @replugs is some(replugs) {
    replugs.comebacks.capacity() == @devices.capacity()
      and replugs.comebacks.size == @devices.size
      and every index in 0..@devices.size {
        (replugs.comebacks.ticket(index) is not none)
          == (@devices.state_at(index)
            and (@holds is not some(holds) or holds.line.waiting_position(index) is not none))
      }
  }
  // Every window is hashed with the key that the caller gave.
  claim every method { @hash_key() == (old self).hash_key() }

// Allocates all the memory that recording will need. Get the key from `clock.random_key()`, since
// anyone who knows it can choose serial numbers that make recording slow.
pub fn Coalescer.new(key: secret [u8; 32], options: Options = Options {}) -> Coalescer {
  claim result.options() == options and result.is_empty()
  claim result.hash_key() == sha256.sha256_of(key[..])[..16]

  Options { window, capacity, max_serial_size, settle_time, longest_hold, report_replugs } = options
  Coalescer {
    devices: DeviceTable.new(key, capacity, max_serial_size),
    holds: if settle_time > 0s {
      Holds.new(u32(capacity), settle_time, longest_hold)
    } else {
      none
    },
    replugs: if report_replugs { Replugs.new(u32(capacity)) } else { none },
    window,
    given: proof_only(options),
  }
}

// Adds a raw event to the open window, or opens one. An event that's refused changes nothing.
//
// It's too long to be inlined unless that's asked for, and a call adds about a seventh to its work.
pub inline fn Coalescer.record(
  edit self,
  action: Action,
  serial: [u8],
  port: u64,
  now: MonotonicTime,
) fails Refusal {
  claim never allocates
  claim never frees
  claim terminates

  spec is_new = (old self).remembered_action(serial, port) is none
  spec is_full = (old self).remembered_count() == (old self).options().capacity

  claim if serial.size > @options().max_serial_size {
    fails :serial_too_long
  } else if is_new and is_full {
    fails :overflow
  } else {
    succeeds
  }

  claim if fails { identical(self, old self) }
  claim @options() == (old self).options()
  claim if succeeds { @window_follows_event(old self, action, serial, port, now) }
  claim if succeeds { @hold_follows_event(old self, action, serial, port, now) }
  claim if succeeds { @replug_follows_event(old self, action, serial, port) }
  claim every other: Device {
    (other.serial == serial and other.port == port) or @is_untouched(other, old self)
  }

  if serial.size > @devices.max_serial_size { fail :serial_too_long }
  slot = @devices.put(serial, port, action is :attach) else fail :overflow
  @holds?.record(slot, action is :attach, now)
  @replugs?.record(slot, action is :attach)

  // Later events don't move the deadline, or a loose cable could hold back every other device.
  if not @is_open {
    @is_open = true
    @deadline = now + @window
  }
}

// Whether it's time to close.
pub fn Coalescer.is_due(self, now: MonotonicTime) -> Bool {
  claim if @is_empty() { not result }
  claim if @deadline is some(deadline) { result == (now >= deadline) }

  @deadline is some(deadline) and now >= deadline
}

// Ends the window, and returns its net changes. Detaches come first, so that a port is free before
// another device attaches to it. Each kind is in the order that its devices were first seen. But
// with replugs on, the attaches, marked or not, are in the order that their devices last came back.
//
// It releases and forgets every device, so with holding on, it's for an overflow or a shutdown.
//
// `was_attached` says whether the manager has a device, counting every earlier window's changes.
// That can't be told from the events, since a bus may repeat one or lose one.
pub fn Coalescer.close(edit self, was_attached: fn(Device) -> Bool) -> List<Change> {
  // A change is reported exactly when it's a device's last event, and is news to the manager.
  claim every change: Change {
    result.has(change) == (old self).is_news(change, was_attached(change.device))
  }

  claim result.all_distinct(change => change.device)
  claim (old self).are_in_order(result)
  claim @is_empty() and @options() == (old self).options()

  @holds?.release_all()
  attaches = @changes_of(:attach, was_attached)
  detaches = @changes_of(:detach, was_attached)

  @devices.clear()
  @holds?.clear()
  @replugs?.clear()
  @is_open = false
  @deadline = none
  detaches_first(detaches, attaches)
}

// Decides what every close reports, whatever the options. It takes one kind of change at a time,
// since the attaches of a timed close can release detaches. It's inline so that each kind gets a
// loop of its own, without the other's tests.
inline fn Coalescer.changes_of(
  self,
  action: Action,
  was_attached: fn(Device) -> Bool,
) -> List<Change> {
  claim every change: Change {
    result.has(change)
      == (change.action == action
        and not @is_held(change.device)
        and @is_news(change, was_attached(change.device)))
  }

  claim result.all(change => change.action == action) and @are_in_order(result)

  var changes = List<Change>(), index = @first_or_end(action)
  while index < @devices.size {
    invariant index >= @devices.size or @rank(action, index) is not none
    invariant changes.all(change => change.action == action) and @are_in_order(changes)

    // The last invariant implies this one, but can't be used for a `was_attached` that has effects.
    // Without this, such an importer's release searches for minutes.
    invariant every change in changes {
      @is_ranked_before(change, index)
        and @last_action(change.device.serial, change.device.port) == some(action)
    }

    invariant every change: Change {
      changes.has(change)
        == (change.action == action
          and @is_ranked_before(change, index)
          and not @is_held(change.device)
          and @is_news(change, was_attached(change.device)))
    }

    decreases @ranks_left(action, index)

    if @action_at(index) == action and not @is_held_at(index) {
      device = @device_at(index)
      manager_has = was_attached(device)
      is_replug = action is :attach and manager_has and @has_detached_at(index)
      if is_replug or manager_has == (action is :detach) {
        changes.push(Change { action, device, is_replug })
      }
    }

    index = @next_or_end(action, index)
  }

  changes
}

// These two go through the waiting devices in the order that a close lists `action` in.
//
// They end at the table's size, and not with none, so that the loop's own test keeps its indexes in
// range. Claims can't do that in a function that takes a closure, as an importer may pass any.
fn Coalescer.first_or_end(self, action: Action) -> Size {
  claim @is_next_after(action, -1, result)

  if action is :attach and @replugs is some(replugs) { return replugs.comebacks.first_or_end() }
  if @holds is some(holds) { holds.line.first_or_end() } else { 0 }
}

fn Coalescer.next_or_end(self, action: Action, index: Size) -> Size {
  require index < @devices.size
  claim if @rank(action, index) is not none { @is_next_after(action, index, result) }

  if action is :attach and @replugs is some(replugs) { return replugs.comebacks.next_or_end(index) }
  if @holds is some(holds) { holds.line.next_or_end(index) } else { index + 1 }
}

fn Coalescer.action_at(self, index: Size) -> Action {
  require index < @devices.size

  if @devices.is_attached_at(index) { :attach } else { :detach }
}

fn Coalescer.is_held_at(self, index: Size) -> Bool {
  require index < @devices.size

  @holds is some(holds) and holds.is_held_at(index)
}

fn Coalescer.has_detached_at(self, index: Size) -> Bool {
  require index < @devices.size

  @replugs is some(replugs) and replugs.has_detached_at(index)
}

fn Coalescer.device_at(self, index: Size) -> Device {
  require index < @devices.size

  Device { serial: @devices.serial_at(index), port: @devices.port_at(index) }
}

// It's inline to spare a quiet window the cost of moving the lists.
inline fn detaches_first(take detaches: List<Change>, take attaches: List<Change>) -> List<Change> {
  claim result == detaches + attaches

  // Joining the lists can allocate, which a close with only attaches needn't pay for.
  if detaches.is_empty() { attaches } else { detaches + attaches }
}
