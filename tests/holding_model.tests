// Compares holding and replugs with a slow model that keeps raw events, and checks on the way for
// the harms that must never happen. Times are in microseconds, which are the clock's ticks. Lengths
// are short, so ties are common.

import hotplug { Action, Change, Coalescer, Device, Options, Refusal }
import random
import ./helpers { Port, Serial, apply, at, device_of, max_serial_size }

// This model leaves out the last serial number, since a flap needs several events of one device.
type FewSerials = Serial where it < 4
type SmallCapacity = Int where 1 <= it <= 6
type Length = Int where -1 <= it <= 12

// A negative pause makes time run backwards.
type Pause = Int where -2 <= it <= 6

data Settings {
  capacity: SmallCapacity,
  window: Length,
  settle_time: Length,
  longest_hold: Length,
  report_replugs: Bool,
}

// With `turn_down`, the manager drops a device by itself, as if its driver had failed.
type Step =
  | event(Action, FewSerials, Port)
  | wait(Pause)
  | timed_close
  | close
  | turn_down(FewSerials, Port)

fn Settings.options(self) -> Options {
  Options {
    window: 1us * @window,
    capacity: @capacity,
    max_serial_size,
    settle_time: 1us * @settle_time,
    longest_hold: 1us * @longest_hold,
    report_replugs: @report_replugs,
  }
}

data Event { action: Action, device: Device, time: Int, is_dealt_with: Bool = false }

type Model {
  settings: Settings,
  // Every accepted event of every device that's remembered.
  events: List<Event> = [],
  // When each hold began.
  holds: Map<Device, Int> = Map(),
  last_close: Int = 0,
  window_opened: Int? = none,
}

fn Model.latest(self, device: Device) -> Event? {
  @events.last_where(event => event.device == device)
}

fn Model.latest_events(self) -> List<Event> {
  Set.of(@events.map(event => event.device)).filter_map(device => @latest(device))
}

// The latest event of each device that has one to be dealt with, in the order of the earliest.
fn Model.waiting(self) -> List<Event> {
  var devices = List<Device>()
  for event in @events {
    if not event.is_dealt_with { devices.push_unique(event.device) }
  }

  devices.filter_map(device => @latest(device))
}

fn Model.held(self) -> List<Device> {
  @waiting().map(event => event.device).filter(device => @holds.has(device))
}

fn Model.record(edit self, action: Action, device: Device, now: Int) -> Refusal? {
  if device.serial.size > max_serial_size { return :serial_too_long }
  if @latest(device) is some(previous) {
    is_soon = @settings.settle_time > 0 and now - previous.time < @settings.settle_time
    if action != previous.action and is_soon and not @holds.has(device) { @holds[device] = now }
  } else if @latest_events().size == @settings.capacity {
    return :overflow
  }

  @events.push(Event { action, device, time: now })
  @window_opened = @window_opened else now
  none
}

fn Model.is_replug(self, latest: Event, attached: Set<Device>) -> Bool {
  fresh = @events.filter(event => event.device == latest.device and not event.is_dealt_with)
  @settings.report_replugs
    and attached.has(latest.device)
    and latest.action is :attach
    and fresh.any(event => event.action is :detach)
}

// Among the events that no close has dealt with, a device's first attach after its latest detach.
fn Model.came_back(self, device: Device) -> Int? {
  fresh = @events.filter(event => not event.is_dealt_with)
  left = fresh.find_last_where(event => event.device == device and event.action is :detach) else -1
  left + 1 + try fresh[left + 1..].find_where(event => event.device == device)
}

fn Model.changes(self, action: Action, attached: Set<Device>) -> List<Change> {
  var latest = @waiting().filter(event => event.action == action)
  if @settings.report_replugs and action is :attach {
    latest.sort_by(event => @came_back(event.device) else panic("it has an attach"))
  }

  latest
    .filter(event => not @holds.has(event.device))
    .filter(
      event => attached.has(event.device) != (action is :attach) or @is_replug(event, attached)
    )
    .map(event => Change { action, device: event.device, is_replug: @is_replug(event, attached) })
}

fn Model.close(edit self, attached: Set<Device>) -> List<Change> {
  @holds.clear()
  changes = @changes(:detach, attached) + @changes(:attach, attached)
  self = Model { settings: @settings }
  changes
}

fn Model.close_at(edit self, now: Int, attached: Set<Device>) -> List<Change> {
  Settings { settle_time, longest_hold, .. } = copy @settings
  latest = @latest_events()
  for event in latest {
    since = @holds.get(event.device) else continue
    if now - event.time >= settle_time or now - since >= longest_hold {
      _ = @holds.swap_remove(event.device)
    }
  }

  for change in @changes(:attach, attached) {
    for event in latest {
      if event.action is :detach and event.device.port == change.device.port {
        _ = @holds.swap_remove(event.device)
      }
    }
  }

  changes = @changes(:detach, attached) + @changes(:attach, attached)
  for edit event in @events {
    if not @holds.has(event.device) { event.is_dealt_with = true }
  }

  for last in latest {
    is_recent = settle_time > 0 and now - last.time < settle_time
    if not @holds.has(last.device) and not is_recent {
      @events.retain(event => event.device != last.device)
    }
  }

  @last_close = now
  @window_opened = none
  changes
}

fn Model.deadline(self) -> Int? {
  if @window_opened is some(opened) { return opened + @settings.window }
  ends = @latest_events().map(event => event.time + @settings.settle_time)
    + @holds.values().map(since => since + @settings.longest_hold)

  max(try ends.min(), @last_close + @settings.window)
}

type Run {
  coalescer: Coalescer,
  model: Model,
  // What the manager has, and what it would have if it had been given every accepted event.
  attached: Set<Device>,
  raw: Set<Device>,
  // The manager's devices that have detached since their drivers were loaded.
  dead: Set<Device> = Set(),
  // The devices that the bus has brought back and no close has let go, with the latest last.
  brought_back: List<Device> = [],
  now: Int = 0,
  // When each held device first appeared in the coalescer's own list.
  listed_since: Map<Device, Int> = Map(),
}

fn Run.try_record(edit self, action: Action, device: Device) -> Refusal? {
  @coalescer.record(action, device.serial, device.port, at(1us * @now)) catch refusal {
    return refusal
  }

  if action is :attach and not @raw.has(device) {
    @brought_back = @brought_back.filter(other => other != device) + [device]
  }

  apply(edit @raw, action, device)
  if action is :detach and @attached.has(device) { @dead.add(device) }
  none
}

fn Run.hear(edit self, changes: [Change]) {
  held = @coalescer.held_devices()
  for change in changes {
    expect not held.has(change.device)

    // An attach never comes before a detach, unless that's held and is from another port.
    if change.action is :attach {
      for gone in @attached.difference(@raw) {
        expect held.has(gone) and gone.port != change.device.port
      }
    }

    // No driver is reloaded for nothing.
    if change.is_replug { expect @dead.has(change.device) }
    _ = @dead.swap_remove(change.device)
    apply(edit @attached, change.action, change.device)
  }

  // A hub that the bus brought back before its devices is never reported after them.
  if @model.settings.report_replugs {
    attaches = changes.filter(change => change.action is :attach)
    expect attaches.filter_map(change => @brought_back.find(change.device)).is_sorted()
  }

  @brought_back.retain(device => held.has(device))

  // The manager is left with no dead handle, except while a device is held.
  if @model.settings.report_replugs { expect Set.of(held).has_all(@dead) }
  expect @attached.difference(Set.of(held)) == @raw.difference(Set.of(held))
}

fn Run.step(edit self, step: Step) {
  match step {
    :event(action, serial, port) => {
      device = device_of(serial, port)
      expect @try_record(action, device) == @model.record(action, device, @now)
    }
    :wait(pause) => @now += pause
    :timed_close => {
      changes = @coalescer.close_at(at(1us * @now), device => @attached.has(device))
      expect changes == @model.close_at(@now, @attached)
      @hear(changes)
    }
    :close => {
      changes = @coalescer.close(device => @attached.has(device))
      expect changes == @model.close(@attached)
      @hear(changes)
    }
    :turn_down(serial, port) => {
      device = device_of(serial, port)

      // An attach that's still waiting will bring the device back.
      is_coming = @model.waiting().any(event => event.device == device and event.action is :attach)
      apply(edit @attached, :detach, device)
      _ = @dead.swap_remove(device)
      if not is_coming { apply(edit @raw, :detach, device) }
    }
  }

  held = @coalescer.held_devices()
  expect held == @model.held()
  expect @coalescer.deadline == @model.deadline().map(ticks => at(1us * ticks))
  @listed_since = Map.of(held, device => (device, @listed_since.get(device) else @now))
}

// Lets time pass a tick at a time, and makes a timed close whenever one is due.
fn Run.wait_punctually(edit self, ticks: Int) {
  Settings { window, longest_hold, .. } = copy @model.settings
  for tick in 0..=ticks {
    if tick > 0 { @now += 1 }
    for _, since in @listed_since {
      expect @now - since <= max(longest_hold, 0) + 2 * max(window, 0)
    }

    if @coalescer.is_due(at(1us * @now)) { @step(:timed_close) }
  }
}

fn compare(settings: Settings, start: [(FewSerials, Port)], steps: [Step], is_punctual: Bool) {
  attached = Set.of(start.map(((serial, port)) => device_of(serial, port)))
  coalescer = Coalescer.new([0; 32], settings.options())
  var run = Run { coalescer, model: Model { settings }, attached, raw: attached }
  for step in steps {
    if is_punctual and step is :wait(pause) {
      run.wait_punctually(pause.abs())
    } else {
      run.step(step)
    }
  }

  // Left alone, every device settles and is forgotten.
  if is_punctual { run.wait_punctually(36) } else { run.step(:close) }
  expect run.coalescer.deadline is none and run.attached == run.raw
}

test "any run agrees with the model" (
  settings: Settings,
  start: List<(FewSerials, Port)>,
  steps: List<Step>,
  is_punctual: Bool,
) {
  compare(settings, start, steps, is_punctual)
}

// Generated runs are short, and their plain closes seldom let a hold grow old.
test "long runs with few plain closes agree with the model" {
  var rng = random.new(each(0..200))
  settings = Settings {
    capacity: 3 + rng.below(4),
    window: rng.below(6) - 1,
    settle_time: 1 + rng.below(12),
    longest_hold: rng.below(14) - 1,
    report_replugs: each(false, true),
  }

  steps = List.filled_by(200, _ => {
    (serial, port) = (rng.below(4), u64(rng.below(2)))
    match rng.below(100) {
      0..30 => Step.event(:attach, serial, port)
      30..60 => :event(:detach, serial, port)
      60..82 => :wait(rng.below(7) - 2)
      82..96 => :timed_close
      96..99 => :turn_down(serial, port)
      else => :close
    }
  })

  compare(settings, [(1, 0), (2, 1)], steps, each(false, true))
}
