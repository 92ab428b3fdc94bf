// Gathers a flurry of attach and detach events for one short window, and hands a device manager
// only the net changes. It can also hold back a device that flaps, until that device settles.

pub module

must not panic

import sha256
import ./device_table { DeviceTable }
import ./line { Line }

pub type Action = attach | detach

// Serial numbers are compared byte for byte. The same one on another port is another device.
pub data Device { serial: List<u8>, port: u64 }

pub data Change { action: Action, device: Device }

pub type Capacity = device_table.Capacity

pub data Options {
  // How long after its first event a window is due to be closed.
  window: Duration = 100ms,
  // How many different devices can be tracked at once, counting those that are remembered.
  capacity: Capacity = 1024,
  // In bytes. A USB string has at most 126 UTF-16 units, each of which takes at most 3 in UTF-8.
  max_serial_size: u16 = 378,
  // A device that reverses its previous event sooner than this is held until it has been quiet for
  // this long. Zero or less turns holding off.
  settle_time: Duration = 0s,
  // How long after the flap that began its hold a device is released, even if it hasn't settled.
  longest_hold: Duration = 5s,
}

// Why an event wasn't recorded. After an overflow, call `close` and record the event again.
pub type Refusal = overflow | serial_too_long

Refusal is Shown {
  fn text(self) -> Text {
    match self {
      :overflow => "the window already has as many devices as its capacity allows"
      :serial_too_long => "the serial number is longer than max_serial_size"
    }
  }
}

// When a device's latest event was, and when its hold began, if it's held.
pub data Timing { latest: MonotonicTime, held_since: MonotonicTime? = none }

// A device that a timed close is going to remember.
data Remembered { device: Device, is_attached: Bool, timing: Timing }

pub type Coalescer {
  devices: DeviceTable,
  // These two go by the table's indexes. They're kept apart from it so that they can be empty while
  // holding is off. Every device in the table is then waiting, in the table's own order.
  timings: List<Timing>,
  line: Line,
  window: Duration,
  settle_time: Duration,
  longest_hold: Duration,
  // Whether there has been an event since the last close.
  is_open: Bool = false,
  // When the next close is due. It's none while no window is open and no device is remembered.
  pub readonly deadline: MonotonicTime? = none,
}
  // No event is left waiting without a deadline.
  claim (@deadline is none) == (@devices.size == 0)
  claim if @settle_time > 0s {
    @timings.size == @devices.capacity()
      and @line.capacity() == @devices.capacity()
      and @line.size == @devices.size
  }
  // Every window is hashed with the key that the caller gave.
  claim every method { @hash_key() == (old self).hash_key() }

// Allocates all the memory that recording will need. Get the key from `clock.random_key()`, since
// anyone who knows it can choose serial numbers that make recording slow.
pub fn Coalescer.new(key: secret [u8; 32], options: Options = Options {}) -> Coalescer {
  claim result.options() == options and result.is_empty()
  claim result.hash_key() == sha256.sha256_of(key[..])[..16]

  devices = DeviceTable.new(key, options.capacity, options.max_serial_size)
  room = if options.settle_time > 0s { options.capacity } else { 0 }
  Coalescer {
    devices,
    timings: List.filled(room, Timing { latest: MonotonicTime.distant_past() }),
    line: Line.new(u32(room)),
    window: options.window,
    settle_time: options.settle_time,
    longest_hold: options.longest_hold,
  }
}

// Adds a raw event to the open window, or opens one. An event that's refused changes nothing.
pub fn Coalescer.record(edit self, action: Action, serial: [u8], port: u64, now: MonotonicTime)
    fails Refusal {
  claim never allocates
  claim never frees
  claim terminates

  spec is_new = (old self).last_action(serial, port) is none
  spec is_full = (old self).device_count() == (old self).options().capacity

  claim if serial.size > @options().max_serial_size {
    fails :serial_too_long
  } else if is_new and is_full {
    fails :overflow
  } else {
    succeeds
  }

  claim if fails { identical(self, old self) }
  claim @options() == (old self).options()
  claim if succeeds {
    @last_action(serial, port) == some(action)
      and @device_count() == (old self).device_count() + Int(is_new)
      and @deadline == some(old @deadline else now + @options().window)
  }

  claim every other: Device {
    (other.serial == serial and other.port == port)
      or @last_action(other.serial, other.port) == (old self).last_action(other.serial, other.port)
  }

  // A new device joins the end of the line, and no other loses its place.
  claim if succeeds {
    @position(serial, port)
      == some((old self).position(serial, port) else (old self).device_count())
  }

  claim every other: Device {
    (other.serial == serial and other.port == port)
      or @position(other.serial, other.port) == (old self).position(other.serial, other.port)
  }

  if serial.size > @devices.max_serial_size { fail :serial_too_long }
  slot = @devices.put(serial, port, action is :attach) else fail :overflow

  if @settle_time > 0s {
    if slot.previous is some(was_attached) {
      edit timing = @timings[slot.index]
      is_flap = action != action_for(was_attached) and now - timing.latest < @settle_time
      if is_flap and timing.held_since is none { timing.held_since = now }
      timing.latest = now
    } else {
      @timings[slot.index] = Timing { latest: now }
      @line.add()
    }

    @line.join(slot.index)
  }

  // Later events don't move the deadline, or a loose cable could hold back every other device.
  if not @is_open {
    @is_open = true
    @deadline = now + @window
  }
}

// Whether it's time to close.
pub fn Coalescer.is_due(self, now: MonotonicTime) -> Bool {
  claim if @is_empty() { not result }
  claim if @deadline is some(deadline) { result == (now >= deadline) }

  @deadline is some(deadline) and now >= deadline
}

// The devices that are held, in the order that they'd be reported.
pub fn Coalescer.held_devices(self) -> List<Device> {
  var held = List<Device>()
  if @settle_time <= 0s { return held }
  for place in 0..@waiting_count() {
    index = @index_at(place)
    if @timings[index].held_since is not none { held.push(@device_at(index)) }
  }

  held
}

// Ends the window, and returns its net changes. Detaches come first, so that a port is free before
// another device arrives on it. Each kind is in the order that its devices were first seen.
//
// It releases and forgets every device, so with holding on, it's for an overflow or a shutdown.
//
// `was_attached` says whether the manager has a device, counting every earlier window's changes.
// That can't be told from the events, since a bus may repeat one or lose one.
pub fn Coalescer.close(edit self, was_attached: fn(Device) -> Bool) -> List<Change> {
  // A change is reported exactly when it's a device's last event, and is news to the manager.
  claim every change: Change {
    result.has(change)
      == ((old self).last_action(change.device.serial, change.device.port) == some(change.action)
        and was_attached(change.device) == (change.action is :detach))
  }

  claim result.all_distinct(change => change.device)
  claim (old self).are_in_order(result)
  claim @is_empty() and @options() == (old self).options()

  var detaches = List<Change>(), attaches = List<Change>()
  for place in 0..@waiting_count() {
    invariant detaches.all(change => change.action is :detach) and @are_in_order(detaches)
    invariant attaches.all(change => change.action is :attach) and @are_in_order(attaches)
    invariant every change: Change {
      (detaches.has(change) or attaches.has(change))
        == (@position(change.device.serial, change.device.port) is some(at)
          and at < place
          and @last_action(change.device.serial, change.device.port) == some(change.action)
          and was_attached(change.device) == (change.action is :detach))
    }

    index = @index_at(place)
    device = @device_at(index)
    is_attached = @devices.is_attached_at(index)
    if is_attached != was_attached(device) {
      change = Change { action: action_for(is_attached), device }
      if is_attached { attaches.push(change) } else { detaches.push(change) }
    }
  }

  @devices.clear()
  @line.clear()
  @is_open = false
  @deadline = none

  // Joining the lists can allocate, which a window with only attaches needn't pay for.
  if detaches.is_empty() { attaches } else { detaches + attaches }
}

// The timed close. It's like `close`, but leaves a device held unless one of these is true:
// - The settle time has passed since its latest event.
// - The longest hold has passed since the flap that began its hold.
// - Its latest event is a detach, and this close reports an attach on its port.
//
// It remembers each device until its settle time has passed, and sets a deadline if there are any.
pub fn Coalescer.close_at(
  edit self,
  now: MonotonicTime,
  was_attached: fn(Device) -> Bool,
) -> List<Change> {
  if @settle_time <= 0s { return @close(was_attached) }

  // The attaches are worked out first, since they can release detaches.
  attaches = @news(:attach, now, Set(), was_attached)
  taken_ports = Set.of(attaches.map(change => change.device.port))
  detaches = @news(:detach, now, taken_ports, was_attached)

  @start_again(@still_remembered(now, taken_ports), now)
  detaches + attaches
}

// The changes of one kind that a timed close reports.
fn Coalescer.news(
  self,
  action: Action,
  now: MonotonicTime,
  taken_ports: Set<u64>,
  was_attached: fn(Device) -> Bool,
) -> List<Change> {
  require @settle_time > 0s

  var changes = List<Change>()
  for place in 0..@waiting_count() {
    index = @index_at(place)
    if action_for(@devices.is_attached_at(index)) == action
        and not @keeps_hold(index, now, taken_ports) {
      device = @device_at(index)
      if was_attached(device) == (action is :detach) { changes.push(Change { action, device }) }
    }
  }

  changes
}

// Whether a device is still held after a timed close that reports attaches on `taken_ports`.
fn Coalescer.keeps_hold(self, index: Size, now: MonotonicTime, taken_ports: Set<u64>) -> Bool {
  require @settle_time > 0s, index < @devices.size

  timing = @timings[index]
  timing.held_since is some(since)
    and now - timing.latest < @settle_time
    and now - since < @longest_hold
    and (@devices.is_attached_at(index) or not taken_ports.has(@devices.port_at(index)))
}

// The devices that haven't settled, in the order of their places. That includes all that stay held.
fn Coalescer.still_remembered(self, now: MonotonicTime, taken_ports: Set<u64>) -> List<Remembered> {
  require @settle_time > 0s

  var kept = List<Remembered>()
  for place in 0..@devices.size {
    index = @index_at(place)
    var timing = @timings[index]
    if now - timing.latest >= @settle_time { continue }
    if not @keeps_hold(index, now, taken_ports) { timing.held_since = none }
    is_attached = @devices.is_attached_at(index)
    kept.push(Remembered { device: @device_at(index), is_attached, timing })
  }

  kept
}

// Ends the window, and forgets all but `kept`. Filling the table afresh leaves no gaps in it, so
// recording never has to look for room.
fn Coalescer.start_again(edit self, kept: [Remembered], now: MonotonicTime) {
  require @settle_time > 0s, kept.size <= @devices.size

  @devices.clear()
  @line.clear()
  for Remembered { device, is_attached, timing } in kept {
    slot =
      @devices.put(device.serial, device.port, is_attached) else panic("they all fitted before")
    @timings[slot.index] = timing
    @line.add()
    if timing.held_since is not none { @line.join(slot.index) }
  }

  // Waiting for a window's length lets devices that run out close together share one close.
  earliest = kept.map(one => one.timing.runs_out(@settle_time, @longest_hold)).min()
  @deadline = earliest.map(moment => max(moment, now + @window))
  @is_open = false
}

fn Timing.runs_out(self, settle_time: Duration, longest_hold: Duration) -> MonotonicTime {
  settled = @latest + settle_time
  if @held_since is some(since) { min(settled, since + longest_hold) } else { settled }
}

// How many devices have an event that no close has dealt with.
fn Coalescer.waiting_count(self) -> Size {
  if @settle_time > 0s { @line.waiting } else { @devices.size }
}

// The table's index for the device in a place. Those that are waiting have the first places.
fn Coalescer.index_at(self, place: Size) -> Size {
  require place < @devices.size

  if @settle_time > 0s { @line.index_at(place) } else { place }
}

fn Coalescer.device_at(self, index: Size) -> Device {
  require index < @devices.size

  Device { serial: @devices.serial_at(index), port: @devices.port_at(index) }
}

fn action_for(is_attached: Bool) -> Action {
  if is_attached { :attach } else { :detach }
}

// The claims above are written in terms of these definitions, which are never compiled.

// A device's latest event, or none if it has had none or has been forgotten.
pub spec fn Coalescer.remembered_action(self, serial: [u8], port: u64) -> Action? {
  action_for(try @devices.state_of(serial, port))
}

// A device's latest event if it's waiting, which is to say that no close has dealt with that event.
pub spec fn Coalescer.last_action(self, serial: [u8], port: u64) -> Action? {
  if @position(serial, port) is none { none } else { @remembered_action(serial, port) }
}

// How many devices have been waiting longer than this one, or none if it isn't waiting.
pub spec fn Coalescer.position(self, serial: [u8], port: u64) -> Int? {
  claim if result is not none { @remembered_action(serial, port) is not none }
  claim if result is some(at) { 0 <= at < @device_count() }

  index = try @devices.index_of(serial, port)
  if @settle_time > 0s { @line.position(index) } else { index }
}

// Detaches come before attaches, and each kind is in the order that its devices were first seen.
pub spec fn Coalescer.are_in_order(self, changes: [Change]) -> Bool {
  every j, later in changes {
    every earlier in changes[..j] {
      if earlier.action == later.action {
        @was_seen_before(earlier.device, later.device)
      } else {
        earlier.action is :detach
      }
    }
  }
}

pub spec fn Coalescer.was_seen_before(self, a: Device, b: Device) -> Bool {
  @position(a.serial, a.port) is some(first)
    and @position(b.serial, b.port) is some(second)
    and first < second
}

// How many different devices are waiting.
pub spec fn Coalescer.device_count(self) -> Int { @waiting_count() }

// How many different devices take up room, whether or not they're waiting.
pub spec fn Coalescer.remembered_count(self) -> Int { @devices.size }

spec fn Coalescer.hash_key(self) -> [u8] { @devices.hash_key() }

pub spec fn Coalescer.is_empty(self) -> Bool {
  @device_count() == 0
    and @remembered_count() == 0
    and @deadline is none
    and every device: Device { @last_action(device.serial, device.port) is none }
}

pub spec fn Coalescer.options(self) -> Options {
  Options {
    window: @window,
    capacity: @devices.capacity(),
    max_serial_size: @devices.max_serial_size,
    settle_time: @settle_time,
    longest_hold: @longest_hold,
  }
}
