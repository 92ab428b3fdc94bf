// The terms that the laws are written in. None of them is ever compiled.

part of proved

// What the manager's set will say of a device after a plain close.
spec fn will_be_attached(coalescer: Coalescer, attached: Set<Device>, device: Device) -> Bool {
  action = coalescer.last_action(device.serial, device.port) else return attached.has(device)
  action is :attach
}

// Nothing that was waiting is lost, and no other device is touched.
spec fn is_only_delayed(
  before: Coalescer,
  had: Set<Device>,
  after: Coalescer,
  has: Set<Device>,
) -> Bool {
  every device: Device {
    will_be_attached(after, has, device) == will_be_attached(before, had, device)
      and if before.last_action(device.serial, device.port) is none {
        after.last_action(device.serial, device.port) is none and has.has(device) == had.has(device)
      }
  }
}

spec fn all_fit(events: [Event], options: Options) -> Bool {
  events.size <= options.capacity
    and events.all(event => event.device.serial.size <= options.max_serial_size)
}

// What a coalescer that was empty knows once it has accepted the events before `end`.
spec fn has_recorded(coalescer: Coalescer, events: [Event], end: Int) -> Bool {
  require 0 <= end <= events.size

  report_replugs = coalescer.options().report_replugs
  (every device: Device {
    (coalescer.position(device.serial, device.port) is not none)
        == (first_event(events, device) < end)
      and coalescer.has_detached(device.serial, device.port)
        == (report_replugs and has_detach(events, device, end))
  })
    and (every a: Device {
      every b: Device {
        if coalescer.was_seen_before(a, b) { first_event(events, a) < first_event(events, b) }
      }
    })
    and (not report_replugs
      or follows_comebacks(coalescer, device => last_came_back(events, device, end)))
    and every i in 0..end {
      if is_last_for_device(events, i, end) {
        coalescer.last_action(events[i].device.serial, events[i].device.port)
          == some(events[i].action)
      }
    }
}

spec fn is_last_for_device(events: [Event], index: Int, end: Int) -> Bool {
  require 0 <= index < end <= events.size

  every later in index + 1..end { events[later].device != events[index].device }
}

// The index of a device's first event, or the number of events if it has none.
spec fn first_event(events: [Event], device: Device) -> Int {
  events.find_where(event => event.device == device) else events.size
}

// The index of a device's first attach after its latest detach, or of its first if it has no
// detach.
spec fn last_came_back(events: [Event], device: Device, end: Int) -> Int? {
  require 0 <= end <= events.size
  claim if result is some(i) { 0 <= i < end }
  decreases end

  if end == 0 { return none }
  before = last_came_back(events, device, end - 1)
  if events[end - 1].device != device { return before }
  if events[end - 1].action is :attach { some(before else end - 1) } else { none }
}

// The coalescer has the same devices down as having come back, and in the same order.
spec fn follows_comebacks(coalescer: Coalescer, came_back: fn(Device) -> Int?) -> Bool {
  (every device: Device {
    (coalescer.comeback(device.serial, device.port) is none) == (came_back(device) is none)
  })
    and every a: Device {
      every b: Device {
        if coalescer.came_back_before(a, b) {
          came_back(a) is some(first) and came_back(b) is some(second) and first < second
        }
      }
    }
}

spec fn has_detach(events: [Event], device: Device, end: Int) -> Bool {
  require 0 <= end <= events.size

  any i in 0..end { events[i].device == device and events[i].action is :detach }
}

// The dead handles are just those of the devices that are waiting with a detach.
spec fn is_tracked(coalescer: Coalescer, drivers: Drivers) -> Bool {
  not drivers.has_reloaded_for_nothing and every device: Device {
    drivers.dead.has(device)
        == (drivers.attached.has(device) and coalescer.has_detached(device.serial, device.port))
      and if drivers.dead.has(device) {
        coalescer.last_action(device.serial, device.port) is not none
      }
  }
}

spec fn first_that_fits(events: [Event], max_serial_size: Int) -> Int? {
  events.find_where(event => event.device.serial.size <= max_serial_size)
}

// The next close is at most a window after any hold runs out, or two once an event has moved it.
spec fn is_on_time(coalescer: Coalescer, present: MonotonicTime) -> Bool {
  deadline = coalescer.deadline else return true
  window = length_of(coalescer.options().window)
  slack = if coalescer.has_open_window() { 2 * window } else { window }
  (not coalescer.has_open_window() or (deadline - present).micros() <= window)
    and every device: Device {
      if coalescer.held_since(device.serial, device.port) is some(since) {
        (deadline - since).micros() <= length_of(coalescer.options().longest_hold) + slack
      }
    }
}

// In microseconds, since a sum of Durations is clamped. A negative length counts as zero.
spec fn length_of(duration: Duration) -> Int { max(duration.micros(), 0) }
