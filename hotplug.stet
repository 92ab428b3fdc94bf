// Gathers a flurry of attach and detach events for one short window, and hands a device manager
// only the net changes. It can also hold back a device that flaps, until that device settles, and
// report one that was replugged.

pub module

must not panic

import sha256
import ./comebacks { Comebacks }
import ./device_table { DeviceTable }
import ./line { Line }

pub type Action = attach | detach

// Serial numbers are compared byte for byte. The same one on another port is another device.
pub data Device { serial: List<u8>, port: u64 }

pub data Change {
  action: Action,
  device: Device,
  // Marks the attach of a device that the manager has, and that went and came back.
  is_replug: Bool = false,
}

pub type Capacity = device_table.Capacity

pub data Options {
  // How long after its first event a window is due to be closed.
  window: Duration = 100ms,
  // How many different devices can be tracked at once, counting those that are remembered.
  capacity: Capacity = 1024,
  // In bytes. A USB string has at most 126 UTF-16 units, each of which takes at most 3 in UTF-8.
  max_serial_size: u16 = 378,
  // A device that reverses its previous event sooner than this is held until it has been quiet for
  // this long. Zero or less turns holding off.
  settle_time: Duration = 0s,
  // How long after the flap that began its hold a device is released, even if it hasn't settled.
  longest_hold: Duration = 5s,
  // Whether a device that the manager has is reported when it detaches and attaches again. If so,
  // all attaches are listed in the order that their devices last came back.
  report_replugs: Bool = false,
}

// Why an event wasn't recorded. After an overflow, call `close` and record the event again.
pub type Refusal = overflow | serial_too_long

Refusal is Shown {
  fn text(self) -> Text {
    match self {
      :overflow => "the window already has as many devices as its capacity allows"
      :serial_too_long => "the serial number is longer than max_serial_size"
    }
  }
}

// When a device's latest event was, and when its hold began, if it's held.
pub data Timing { latest: MonotonicTime, held_since: MonotonicTime? = none }

// A device that a timed close is going to remember, and its index in the table before that close.
data Remembered {
  device: Device,
  index: u32,
  is_attached: Bool,
  has_detached: Bool,
  timing: Timing,
}

// A device that has come back, and whether it has a detach that no close has dealt with.
data Comeback { device: Device, has_detached: Bool }

pub type Coalescer {
  devices: DeviceTable,
  // These two go by the table's indexes. They're kept apart from it so that they can be empty while
  // holding is off. Every device in the table is then waiting, in the table's own order.
  timings: List<Timing>,
  line: Line,
  // Whether each device has a detach that no close has dealt with. This goes by the table's indexes
  // too, and is empty unless replugs are reported.
  detached: List<Bool>,
  // The devices that are waiting with an attach, in the order that they last came back. It's empty
  // unless replugs are reported.
  comeback_order: Comebacks,
  window: Duration,
  settle_time: Duration,
  longest_hold: Duration,
  report_replugs: Bool,
  // Whether there has been an event since the last close.
  is_open: Bool = false,
  // When the next close is due. It's none while no window is open and no device is remembered.
  pub readonly deadline: MonotonicTime? = none,
}
  // No event is left waiting without a deadline.
  claim (@deadline is none) == (@devices.size == 0)
  claim if @is_open { @devices.size > 0 } else { @devices.size == 0 or @settle_time > 0s }
  claim if @settle_time > 0s {
    @timings.size == @devices.capacity()
      and @line.capacity() == @devices.capacity()
      and @line.size == @devices.size
  }
  // A held device is waiting, so its release can't go unreported.
  claim if @settle_time > 0s {
    every index in 0..@devices.size {
      if @timings[index].held_since is not none { @line.position(index) is not none }
    }
  }
  claim if @report_replugs {
    @detached.size == @devices.capacity()
      and @comeback_order.capacity() == @devices.capacity()
      and @comeback_order.size == @devices.size
  }
  claim if @report_replugs {
    every index in 0..@devices.size {
      (@comeback_order.ticket(index) is not none)
        == (@devices.state_at(index) and (@settle_time <= 0s or @line.position(index) is not none))
    }
  }
  // Every window is hashed with the key that the caller gave.
  claim every method { @hash_key() == (old self).hash_key() }

// Allocates all the memory that recording will need. Get the key from `clock.random_key()`, since
// anyone who knows it can choose serial numbers that make recording slow.
pub fn Coalescer.new(key: secret [u8; 32], options: Options = Options {}) -> Coalescer {
  claim result.options() == options and result.is_empty()
  claim result.hash_key() == sha256.sha256_of(key[..])[..16]

  devices = DeviceTable.new(key, options.capacity, options.max_serial_size)
  room = if options.settle_time > 0s { options.capacity } else { 0 }
  replug_room = if options.report_replugs { options.capacity } else { 0 }
  Coalescer {
    devices,
    timings: List.filled(room, Timing { latest: MonotonicTime.distant_past() }),
    line: Line.new(u32(room)),
    detached: List.filled(replug_room, false),
    comeback_order: Comebacks.new(u32(replug_room)),
    window: options.window,
    settle_time: options.settle_time,
    longest_hold: options.longest_hold,
    report_replugs: options.report_replugs,
  }
}

// Adds a raw event to the open window, or opens one. An event that's refused changes nothing.
//
// It's too long to be inlined unless that's asked for, and a call adds about a seventh to its work.
pub inline fn Coalescer.record(
  edit self,
  action: Action,
  serial: [u8],
  port: u64,
  now: MonotonicTime,
) fails Refusal {
  claim never allocates
  claim never frees
  claim terminates

  spec is_new = (old self).remembered_action(serial, port) is none
  spec is_full = (old self).remembered_count() == (old self).options().capacity

  claim if serial.size > @options().max_serial_size {
    fails :serial_too_long
  } else if is_new and is_full {
    fails :overflow
  } else {
    succeeds
  }

  claim if fails { identical(self, old self) }
  claim @options() == (old self).options()
  claim if succeeds {
    @last_action(serial, port) == some(action)
      and @remembered_count() == (old self).remembered_count() + Int(is_new)
      and @device_count()
        == (old self).device_count() + Int((old self).last_action(serial, port) is none)
  }

  claim if succeeds {
    @has_open_window()
      and @deadline
        == if (old self).has_open_window() { old @deadline } else { some(now + @options().window) }
  }

  // A flap starts a hold, unless one is running. No event ends one.
  spec is_flap = (old self).is_flap(action, serial, port, now)

  claim if succeeds and @options().settle_time > 0s { @latest_time(serial, port) == some(now) }
  claim if succeeds {
    @held_since(serial, port)
      == ((old self).held_since(serial, port) else if is_flap { some(now) } else { none })
  }

  claim every other: Device {
    (other.serial == serial and other.port == port)
      or (@remembered_action(other.serial, other.port)
          == (old self).remembered_action(other.serial, other.port)
        and @timing(other.serial, other.port) == (old self).timing(other.serial, other.port))
  }

  claim every other: Device {
    (other.serial == serial and other.port == port)
      or @last_action(other.serial, other.port) == (old self).last_action(other.serial, other.port)
  }

  // Only a detach can lead to a replug, and no later event wipes it out.
  claim if succeeds {
    @has_detached(serial, port)
      == ((old self).has_detached(serial, port)
        or (@options().report_replugs and action is :detach))
  }

  claim every other: Device {
    (other.serial == serial and other.port == port)
      or @has_detached(other.serial, other.port)
        == (old self).has_detached(other.serial, other.port)
  }

  // A new device joins the end of the line, and no other loses its place.
  claim if succeeds {
    @position(serial, port)
      == some((old self).position(serial, port) else (old self).device_count())
  }

  claim every other: Device {
    (other.serial == serial and other.port == port)
      or @position(other.serial, other.port) == (old self).position(other.serial, other.port)
  }

  // An attach puts its device behind all that have come back, unless it repeats one that's waiting.
  claim if succeeds and @comeback(serial, port) is some(turn) {
    if (old self).comeback(serial, port) is some(previous) {
      turn == previous
    } else {
      every other: Device {
        if (old self).comeback(other.serial, other.port) is some(earlier) { earlier < turn }
      }
    }
  }

  claim every other: Device {
    (other.serial == serial and other.port == port)
      or @comeback(other.serial, other.port) == (old self).comeback(other.serial, other.port)
  }

  if serial.size > @devices.max_serial_size { fail :serial_too_long }
  slot = @devices.put(serial, port, action is :attach) else fail :overflow

  if @settle_time > 0s {
    if slot.previous is some(was_attached) {
      edit timing = @timings[slot.index]
      is_flap = action != action_for(was_attached) and now - timing.latest < @settle_time
      if is_flap and timing.held_since is none { timing.held_since = now }
      timing.latest = now
    } else {
      @timings[slot.index] = Timing { latest: now }
      @line.add()
    }

    @line.join(slot.index)
  }

  if @report_replugs {
    edit has_detached = @detached[slot.index]
    has_detached = action is :detach or (slot.previous is not none and has_detached)
    if slot.previous is none { @comeback_order.add() }
    if action is :attach {
      @comeback_order.come_back(slot.index)
    } else {
      @comeback_order.leave(slot.index)
    }
  }

  // Later events don't move the deadline, or a loose cable could hold back every other device.
  if not @is_open {
    @is_open = true
    @deadline = now + @window
  }
}

// Whether it's time to close.
pub fn Coalescer.is_due(self, now: MonotonicTime) -> Bool {
  claim if @is_empty() { not result }
  claim if @deadline is some(deadline) { result == (now >= deadline) }

  @deadline is some(deadline) and now >= deadline
}

// The devices that are held, in the order of their earliest events that no close has dealt with.
pub fn Coalescer.held_devices(self) -> List<Device> {
  claim every device: Device { result.has(device) == @is_held(device) }
  claim every j, later in result {
    every earlier in result[..j] { @was_seen_before(earlier, later) }
  }

  var held = List<Device>()
  if @settle_time <= 0s { return held }
  for place in 0..@waiting_count() {
    invariant every device: Device {
      held.has(device) == (@is_held(device) and @is_before(device, place))
    }

    index = @index_at(place)
    if @timings[index].held_since is not none { held.push(@device_at(index)) }
  }

  held
}

// Ends the window, and returns its net changes. Detaches come first, so that a port is free before
// another device attaches to it. Each kind is in the order that its devices were first seen. But
// with replugs on, the attaches, marked or not, are in the order that their devices last came back.
//
// It releases and forgets every device, so with holding on, it's for an overflow or a shutdown.
//
// `was_attached` says whether the manager has a device, counting every earlier window's changes.
// That can't be told from the events, since a bus may repeat one or lose one.
pub fn Coalescer.close(edit self, was_attached: fn(Device) -> Bool) -> List<Change> {
  // A change is reported exactly when it's a device's last event, and is news to the manager.
  claim every change: Change {
    result.has(change) == (old self).is_news(change, was_attached(change.device))
  }

  claim result.all_distinct(change => change.device)
  claim (old self).are_in_order(result)
  claim @is_empty() and @options() == (old self).options()

  var attaches = if @report_replugs { @comebacks(none, was_attached) } else { List<Change>() }
  var detaches = List<Change>()
  for place in 0..@waiting_count() {
    invariant detaches.all(change => change.action is :detach) and @are_in_order(detaches)
    invariant attaches.all(change => change.action is :attach) and @are_in_order(attaches)
    invariant every change: Change {
      (detaches.has(change) or attaches.has(change))
        == ((@is_before(change.device, place) or (@report_replugs and change.action is :attach))
          and @is_news(change, was_attached(change.device)))
    }

    if @report_replugs and @is_attached_at(place) { continue }
    change = @news_at(place, was_attached) else continue
    if change.action is :attach { attaches.push(change) } else { detaches.push(change) }
  }

  @devices.clear()
  @line.clear()
  @comeback_order.clear()
  @is_open = false
  @deadline = none

  // Joining the lists can allocate, which a window with only attaches needn't pay for.
  if detaches.is_empty() { attaches } else { detaches + attaches }
}

// The timed close. It's like `close`, but leaves a device held unless one of these is true:
// - The settle time has passed since its latest event.
// - The longest hold has passed since the flap that began its hold.
// - Its latest event is a detach, and this close reports an attach on its port.
//
// It remembers each device until its settle time has passed, and sets a deadline if there are any.
pub fn Coalescer.close_at(
  edit self,
  now: MonotonicTime,
  was_attached: fn(Device) -> Bool,
) -> List<Change> {
  claim every device: Device {
    @is_held(device)
      == ((old self).is_within_hold(device, now)
        and not ((old self).last_action(device.serial, device.port) == some(Action.detach)
          and result.any(change => change.action is :attach and change.device.port == device.port)))
  }

  // Every other device is reported just as `close` would report it.
  claim every change: Change {
    result.has(change)
      == (not @is_held(change.device) and (old self).is_news(change, was_attached(change.device)))
  }

  claim result.all_distinct(change => change.device)
  claim (old self).are_in_order(result)
  claim not @has_open_window() and @options() == (old self).options()

  // Only the held devices are still waiting. They keep their holds, and their order.
  claim every device: Device {
    if @is_held(device) {
      @last_action(device.serial, device.port) == (old self).last_action(device.serial, device.port)
        and @timing(device.serial, device.port) == (old self).timing(device.serial, device.port)
    } else {
      @last_action(device.serial, device.port) is none
    }
  }

  // A held device's detach is kept for its release. Any other has been dealt with.
  claim every device: Device {
    @has_detached(device.serial, device.port)
      == (@is_held(device) and (old self).has_detached(device.serial, device.port))
  }

  claim every a: Device {
    every b: Device {
      if @was_seen_before(a, b) { (old self).was_seen_before(a, b) }
    }
  }

  claim every a: Device {
    every b: Device {
      if @came_back_before(a, b) { (old self).came_back_before(a, b) }
    }
  }

  // A device is remembered until it has settled, and no longer.
  claim every device: Device {
    if (old self).is_unsettled(device, now) {
      @remembered_action(device.serial, device.port)
          == (old self).remembered_action(device.serial, device.port)
        and @latest_time(device.serial, device.port)
          == (old self).latest_time(device.serial, device.port)
    } else {
      @remembered_action(device.serial, device.port) is none
    }
  }

  claim @is_due_when_time_runs_out(now)

  if @settle_time <= 0s { return @close(was_attached) }

  // The attaches are worked out first, since they can release detaches.
  attaches = if @report_replugs {
    @comebacks(now, was_attached)
  } else {
    @news(:attach, now, Set(), was_attached)
  }

  taken_ports = Set.of(attaches.map(change => change.device.port))
  detaches = @news(:detach, now, taken_ports, was_attached)
  prove every change in attaches { change.action is :attach }
  prove every change in detaches { change.action is :detach }

  @start_again(@still_remembered(now, taken_ports), now)
  changes = detaches + attaches

  // No attach depends on `taken_ports`, so it's just the ports of the attaches that are reported.
  prove every port: u64 {
    taken_ports.has(port)
      == changes.any(change => change.action is :attach and change.device.port == port)
  }

  changes
}

// The changes of one kind that a timed close reports.
fn Coalescer.news(
  self,
  action: Action,
  now: MonotonicTime,
  taken_ports: Set<u64>,
  was_attached: fn(Device) -> Bool,
) -> List<Change> {
  require @settle_time > 0s, action is :detach or not @report_replugs
  claim every change: Change {
    result.has(change)
      == (change.action == action
        and not @stays_held(change.device, now, taken_ports)
        and @is_news(change, was_attached(change.device)))
  }

  claim @are_in_order(result)

  var changes = List<Change>()
  for place in 0..@waiting_count() {
    invariant changes.all(change => change.action == action) and @are_in_order(changes)
    invariant every change: Change {
      changes.has(change)
        == (@is_before(change.device, place)
          and change.action == action
          and not @stays_held(change.device, now, taken_ports)
          and @is_news(change, was_attached(change.device)))
    }

    if not @is_ready_at(place, action, now, taken_ports) { continue }
    changes.push(@news_at(place, was_attached) else continue)
  }

  changes
}

// The attaches that a close reports with replugs on. `now` is none for a plain close.
fn Coalescer.comebacks(
  self,
  now: MonotonicTime?,
  was_attached: fn(Device) -> Bool,
) -> List<Change> {
  require @report_replugs
  claim every change: Change {
    result.has(change)
      == (@is_ready_to_attach(change.device, now) and @is_news(change, was_attached(change.device)))
  }

  claim @are_in_order(result)

  var changes = List<Change>()
  ready = @ready_comebacks(now)
  for done, Comeback { device, has_detached } in ready {
    invariant changes.all(change => change.action is :attach) and @are_in_order(changes)
    invariant every change: Change {
      changes.has(change)
        == (ready[..done].any(one => one.device == change.device)
          and @is_news(change, was_attached(change.device)))
    }

    is_replug = was_attached(device)
    if is_replug and not has_detached { continue }
    changes.push(Change { action: :attach, device, is_replug })
  }

  changes
}

// The devices that are waiting with an attach and aren't held back, in the order that they came
// back. This takes no closure, since claims can't prove the guards of a function that does.
fn Coalescer.ready_comebacks(self, now: MonotonicTime?) -> List<Comeback> {
  require @report_replugs
  claim every one in result {
    @is_ready_to_attach(one.device, now)
      and one.has_detached == @has_detached(one.device.serial, one.device.port)
  }

  claim every device: Device {
    if @is_ready_to_attach(device, now) { result.any(one => one.device == device) }
  }

  claim every j, later in result {
    every earlier in result[..j] { @came_back_before(earlier.device, later.device) }
  }

  var ready = List<Comeback>()
  order = @comeback_order.in_order()
  for done, index in order {
    invariant every one in ready {
      @is_ready_to_attach(one.device, now)
        and one.has_detached == @has_detached(one.device.serial, one.device.port)
        and @devices.index_of(one.device.serial, one.device.port) is some(at)
        and order[..done].has(at)
    }

    invariant every device: Device {
      if @is_ready_to_attach(device, now)
          and @devices.index_of(device.serial, device.port) is some(at)
          and order[..done].has(at) {
        ready.any(one => one.device == device)
      }
    }

    invariant every j, later in ready {
      every earlier in ready[..j] { @came_back_before(earlier.device, later.device) }
    }

    if @settle_time > 0s and now is some(time) and @keeps_hold(index, time, Set()) { continue }
    ready.push(Comeback { device: @device_at(index), has_detached: @detached[index] })
  }

  ready
}

// Whether the latest event of a device that's waiting is of this kind, and isn't to be held back.
fn Coalescer.is_ready_at(
  self,
  place: Size,
  action: Action,
  now: MonotonicTime,
  taken_ports: Set<u64>,
) -> Bool {
  require @settle_time > 0s, place < @waiting_count()

  index = @index_at(place)
  action_for(@devices.is_attached_at(index)) == action and not @keeps_hold(index, now, taken_ports)
}

// Whether a device is still held after a timed close that reports attaches on `taken_ports`.
fn Coalescer.keeps_hold(self, index: Size, now: MonotonicTime, taken_ports: Set<u64>) -> Bool {
  require @settle_time > 0s, index < @devices.size

  timing = @timings[index]
  timing.held_since is some(since)
    and now - timing.latest < @settle_time
    and now - since < @longest_hold
    and (@devices.is_attached_at(index) or not taken_ports.has(@devices.port_at(index)))
}

// The devices that haven't settled, in the order of their places. That includes all that stay held.
fn Coalescer.still_remembered(self, now: MonotonicTime, taken_ports: Set<u64>) -> List<Remembered> {
  require @settle_time > 0s
  claim result.size <= @devices.size
  claim every one in result { one.device.serial.size <= @devices.max_serial_size }
  claim every one in result { @is_kept_as(one, now, taken_ports) }
  claim every device: Device {
    if @is_unsettled(device, now) { result.any(one => one.device == device) }
  }

  claim every j, later in result {
    every earlier in result[..j] { @place_of(earlier.device) < @place_of(later.device) }
  }

  var kept = List<Remembered>()
  for place in 0..@devices.size {
    invariant kept.size <= place
    invariant every one in kept { one.device.serial.size <= @devices.max_serial_size }
    invariant every one in kept {
      @is_kept_as(one, now, taken_ports) and @place_of(one.device) < place
    }

    invariant every device: Device {
      if @is_unsettled(device, now) and @place_of(device) < place {
        kept.any(one => one.device == device)
      }
    }

    invariant every j, later in kept {
      every earlier in kept[..j] { @place_of(earlier.device) < @place_of(later.device) }
    }

    index = @index_at(place)
    var timing = @timings[index]
    if now - timing.latest >= @settle_time { continue }
    if not @keeps_hold(index, now, taken_ports) { timing.held_since = none }
    is_attached = @devices.is_attached_at(index)
    has_detached = timing.held_since is not none and @has_detached_at(place)
    device = @device_at(index)
    kept.push(Remembered { device, index: u32(index), is_attached, has_detached, timing })
  }

  kept
}

// Ends the window, and forgets all but `kept`. Filling the table afresh leaves no gaps in it, so
// recording never has to look for room.
fn Coalescer.start_again(edit self, kept: [Remembered], now: MonotonicTime) {
  require @settle_time > 0s, kept.size <= @devices.size
  proved require every one in kept { one.device.serial.size <= @devices.max_serial_size }
  proved require kept.all_distinct(one => one.device)
  proved require every one in kept { @is_source_of(one) }
  claim not @is_open and @options() == (old self).options()
  claim every one in kept {
    @remembered_action(one.device.serial, one.device.port) == some(action_for(one.is_attached))
      and @timing(one.device.serial, one.device.port) == some(one.timing)
      and @has_detached(one.device.serial, one.device.port)
        == (@report_replugs and one.has_detached)
      and (@position(one.device.serial, one.device.port) is none) == (one.timing.held_since is none)
  }

  claim every device: Device {
    if @remembered_action(device.serial, device.port) is not none {
      kept.any(one => one.device == device)
    }
  }

  claim every j, later in kept {
    every earlier in kept[..j] { not @was_seen_before(later.device, earlier.device) }
  }

  claim every a: Device {
    every b: Device {
      if @came_back_before(a, b) { (old self).came_back_before(a, b) }
    }
  }

  claim @is_due_when_time_runs_out(now)

  if @report_replugs {
    @comeback_order.renumber(kept.map(one => if one.timing.held_since is none {
      none
    } else {
      some(one.index)
    }))
  }

  @devices.clear()
  @line.clear()
  for done, Remembered { device, is_attached, has_detached, timing, .. } in kept {
    invariant @devices.size == done and @line.size == done
    invariant @devices.max_serial_size == (old @devices).max_serial_size
    invariant every other: Device {
      if @devices.index_of(other.serial, other.port) is some(i) { kept[i].device == other }
    }

    invariant every i in 0..done {
      @devices.index_of(kept[i].device.serial, kept[i].device.port) == some(i)
        and @devices.state_of(kept[i].device.serial, kept[i].device.port)
          == some(kept[i].is_attached)
    }

    invariant every i in 0..done {
      @timings[i] == kept[i].timing
        and (@line.position(i) is none) == (kept[i].timing.held_since is none)
    }

    invariant if @report_replugs {
      @detached.size == @devices.capacity()
        and every i in 0..done { @detached[i] == kept[i].has_detached }
    }

    invariant every j in 0..done {
      every i in 0..j {
        if @line.position(i) is some(first) and @line.position(j) is some(second) { first < second }
      }
    }

    prove @devices.index_of(device.serial, device.port) is none

    slot = @devices.put(device.serial, device.port, is_attached) else panic("it fitted before")
    @timings[slot.index] = timing
    if @report_replugs { @detached[slot.index] = has_detached }
    @line.add()
    if timing.held_since is not none { @line.join(slot.index) }
  }

  @is_open = false
  first = kept.min_by(one => one.timing.runs_out(@settle_time, @longest_hold)) else {
    @deadline = none
    return
  }

  // Waiting for a window's length lets devices that run out at about the same time share a close.
  earliest = first.timing.runs_out(@settle_time, @longest_hold)
  @deadline = max(earliest, now + @window)

  prove @runs_out_by(first.device, max(earliest, now + @window))
}

fn Timing.runs_out(self, settle_time: Duration, longest_hold: Duration) -> MonotonicTime {
  settled = @latest + settle_time
  if @held_since is some(since) { min(settled, since + longest_hold) } else { settled }
}

// How many devices have an event that no close has dealt with.
fn Coalescer.waiting_count(self) -> Size {
  if @settle_time > 0s { @line.waiting } else { @devices.size }
}

// The table's index for the device in a place. Those that are waiting have the first places.
fn Coalescer.index_at(self, place: Size) -> Size {
  require place < @devices.size

  if @settle_time > 0s { @line.index_at(place) } else { place }
}

// What there is to tell the manager about a device that's waiting.
fn Coalescer.news_at(self, place: Size, was_attached: fn(Device) -> Bool) -> Change? {
  require place < @waiting_count()

  change = @change_at(place)
  is_attached = change.action is :attach
  if is_attached != was_attached(change.device) { return change }
  if is_attached and @has_detached_at(place) { Change { ..change, is_replug: true } } else { none }
}

// The latest event of a device that's waiting.
fn Coalescer.change_at(self, place: Size) -> Change {
  require place < @waiting_count()

  index = @index_at(place)
  Change { action: action_for(@devices.is_attached_at(index)), device: @device_at(index) }
}

fn Coalescer.is_attached_at(self, place: Size) -> Bool {
  require place < @waiting_count()

  @devices.is_attached_at(@index_at(place))
}

fn Coalescer.has_detached_at(self, place: Size) -> Bool {
  require place < @waiting_count()

  @report_replugs and @detached[@index_at(place)]
}

fn Coalescer.device_at(self, index: Size) -> Device {
  require index < @devices.size

  Device { serial: @devices.serial_at(index), port: @devices.port_at(index) }
}

fn action_for(is_attached: Bool) -> Action {
  if is_attached { :attach } else { :detach }
}

// The claims above are written in terms of these definitions, which are never compiled.

// A device's latest event, or none if it has had none or has been forgotten.
pub spec fn Coalescer.remembered_action(self, serial: [u8], port: u64) -> Action? {
  action_for(try @devices.state_of(serial, port))
}

// A device's latest event if it's waiting, which is to say that no close has dealt with that event.
pub spec fn Coalescer.last_action(self, serial: [u8], port: u64) -> Action? {
  if @position(serial, port) is none { none } else { @remembered_action(serial, port) }
}

// Whether replugs are reported, and a device has a detach that no close has dealt with.
pub spec fn Coalescer.has_detached(self, serial: [u8], port: u64) -> Bool {
  @report_replugs and @devices.index_of(serial, port) is some(index) and @detached[index]
}

// Whether a change is the latest event of a device that's waiting, and tells the manager something.
pub spec fn Coalescer.is_news(self, change: Change, was_attached: Bool) -> Bool {
  (serial, port) = (change.device.serial, change.device.port)
  @last_action(serial, port) == some(change.action)
    and if change.is_replug {
      change.action is :attach and was_attached and @has_detached(serial, port)
    } else {
      was_attached == (change.action is :detach)
    }
}

// How many devices have been waiting longer than this one, or none if it isn't waiting.
pub spec fn Coalescer.position(self, serial: [u8], port: u64) -> Int? {
  claim if result is not none { @remembered_action(serial, port) is not none }
  claim if result is some(at) { 0 <= at < @device_count() }

  index = try @devices.index_of(serial, port)
  if @settle_time > 0s { @line.position(index) } else { index }
}

// A number that's greater the later a device last came back. It's none unless replugs are reported,
// and the device is waiting with an attach.
pub spec fn Coalescer.comeback(self, serial: [u8], port: u64) -> Int? {
  claim (result is not none)
    == (@options().report_replugs and @last_action(serial, port) == some(Action.attach))

  if @report_replugs { @comeback_order.ticket(try @devices.index_of(serial, port)) } else { none }
}

pub spec fn Coalescer.came_back_before(self, a: Device, b: Device) -> Bool {
  @comeback(a.serial, a.port) is some(first)
    and @comeback(b.serial, b.port) is some(second)
    and first < second
}

// Detaches come before attaches, and each kind is in the order that its devices were first seen.
// But with replugs on, attaches are in the order that their devices last came back.
pub spec fn Coalescer.are_in_order(self, changes: [Change]) -> Bool {
  every j, later in changes {
    every earlier in changes[..j] {
      if earlier.action != later.action {
        earlier.action is :detach
      } else if @report_replugs and later.action is :attach {
        @came_back_before(earlier.device, later.device)
      } else {
        @was_seen_before(earlier.device, later.device)
      }
    }
  }
}

pub spec fn Coalescer.was_seen_before(self, a: Device, b: Device) -> Bool {
  @position(a.serial, a.port) is some(first)
    and @position(b.serial, b.port) is some(second)
    and first < second
}

// It's none unless holding is on, and the device is remembered.
pub spec fn Coalescer.timing(self, serial: [u8], port: u64) -> Timing? {
  if @settle_time > 0s { @timings[try @devices.index_of(serial, port)] } else { none }
}

pub spec fn Coalescer.latest_time(self, serial: [u8], port: u64) -> MonotonicTime? {
  (try @timing(serial, port)).latest
}

pub spec fn Coalescer.held_since(self, serial: [u8], port: u64) -> MonotonicTime? {
  (try @timing(serial, port)).held_since
}

pub spec fn Coalescer.is_held(self, device: Device) -> Bool {
  @held_since(device.serial, device.port) is not none
}

// Whether an event would reverse a device's previous one, less than the settle time after it.
pub spec fn Coalescer.is_flap(
  self,
  action: Action,
  serial: [u8],
  port: u64,
  now: MonotonicTime,
) -> Bool {
  @remembered_action(serial, port) != some(action)
    and @latest_time(serial, port) is some(previous)
    and now - previous < @settle_time
}

// Whether holding is on, and less than the settle time has passed since a device's latest event.
pub spec fn Coalescer.is_unsettled(self, device: Device, now: MonotonicTime) -> Bool {
  @latest_time(device.serial, device.port) is some(latest) and now - latest < @settle_time
}

// Whether a device is held, and neither its settle time nor its longest hold has passed.
pub spec fn Coalescer.is_within_hold(self, device: Device, now: MonotonicTime) -> Bool {
  @is_unsettled(device, now)
    and @held_since(device.serial, device.port) is some(since)
    and now - since < @longest_hold
}

// Whether a remembered device's settle time or longest hold runs out at `moment` or before it.
pub spec fn Coalescer.runs_out_by(self, device: Device, moment: MonotonicTime) -> Bool {
  (@latest_time(device.serial, device.port) is some(latest) and latest + @settle_time <= moment)
    or (@held_since(device.serial, device.port) is some(since) and since + @longest_hold <= moment)
}

// The deadline is the first moment at which some device's time has run out, and a window's length
// has passed since the close. There's one only if a device is remembered.
pub spec fn Coalescer.is_due_when_time_runs_out(self, closed: MonotonicTime) -> Bool {
  opaque

  deadline = @deadline else return @is_empty()
  deadline >= closed + @window
    and (any device: Device { @runs_out_by(device, deadline) })
    and every device: Device {
      every moment: MonotonicTime {
        if moment >= closed + @window and @runs_out_by(device, moment) { deadline <= moment }
      }
    }
}

pub spec fn Coalescer.has_open_window(self) -> Bool { @is_open }

spec fn Coalescer.is_before(self, device: Device, place: Int) -> Bool {
  @position(device.serial, device.port) is some(at) and at < place
}

// A device's place, whether or not it's waiting, or -1 if it isn't in the line.
spec fn Coalescer.place_of(self, device: Device) -> Int {
  index = @devices.index_of(device.serial, device.port) else return -1
  if @settle_time > 0s { @line.place_of(index) } else { -1 }
}

spec fn Coalescer.stays_held(
  self,
  device: Device,
  now: MonotonicTime,
  taken_ports: Set<u64>,
) -> Bool {
  @is_within_hold(device, now)
    and not (@remembered_action(device.serial, device.port) == some(Action.detach)
      and taken_ports.has(device.port))
}

// Whether a device is waiting with an attach that a close lets go. `now` is none for a plain close.
spec fn Coalescer.is_ready_to_attach(self, device: Device, now: MonotonicTime?) -> Bool {
  @last_action(device.serial, device.port) == some(Action.attach)
    and not (now is some(time) and @is_within_hold(device, time))
}

// Whether the table has the device where and as `one` says, and it's waiting if it's to stay held.
// It's in a `proved require`, so if it called real code, an importer couldn't rule out panics.
spec fn Coalescer.is_source_of(self, one: Remembered) -> Bool {
  @devices.index_of(one.device.serial, one.device.port) is some(index)
    and index == one.index
    and @devices.state_at(index) == one.is_attached
    and (one.timing.held_since is none or @line.position(index) is not none)
}

spec fn Coalescer.is_kept_as(
  self,
  one: Remembered,
  now: MonotonicTime,
  taken_ports: Set<u64>,
) -> Bool {
  (serial, port) = (one.device.serial, one.device.port)
  @is_unsettled(one.device, now)
    and @is_source_of(one)
    and @latest_time(serial, port) == some(one.timing.latest)
    and one.timing.held_since
      == (if @stays_held(one.device, now, taken_ports) { @held_since(serial, port) } else { none })
    and one.has_detached == (one.timing.held_since is not none and @has_detached(serial, port))
}

// How many different devices are waiting.
pub spec fn Coalescer.device_count(self) -> Int { @waiting_count() }

// How many different devices take up room, whether or not they're waiting.
pub spec fn Coalescer.remembered_count(self) -> Int { @devices.size }

spec fn Coalescer.hash_key(self) -> [u8] { @devices.hash_key() }

pub spec fn Coalescer.is_empty(self) -> Bool {
  @device_count() == 0
    and @remembered_count() == 0
    and @deadline is none
    and every device: Device { @remembered_action(device.serial, device.port) is none }
}

pub spec fn Coalescer.options(self) -> Options {
  Options {
    window: @window,
    capacity: @devices.capacity(),
    max_serial_size: @devices.max_serial_size,
    settle_time: @settle_time,
    longest_hold: @longest_hold,
    report_replugs: @report_replugs,
  }
}
