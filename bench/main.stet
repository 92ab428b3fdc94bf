// Times whole windows, from a hub's burst up to a million devices, and checks each one's changes.

import clock { random_key }
import hotplug { Action, Capacity, Change, Coalescer, Device, Options }

data Load { devices: Capacity, serial_size: u16, windows: Int }

// Each device attaches and detaches four times. Then those on even ports attach for good.
fn record_flurry(edit coalescer: Coalescer, devices: [Device], now: MonotonicTime) -> Int {
  var events = 0
  for round in 0..9 {
    action: Action = if round % 2 == 0 { :attach } else { :detach }
    for device in devices {
      if round == 8 and device.port % 2 == 1 { continue }
      coalescer.record(action, device.serial, device.port, now)
      events += 1
    }
  }

  events
}

fn devices_of(load: Load, ports: Capacity) -> List<Device> {
  List.filled_by(load.devices, i => {
    Device { serial: i.zero_pad(load.serial_size).bytes, port: u64(i % ports) }
  })
}

fn measure(load: Load) {
  devices = devices_of(load, ports: 128)
  expected = devices.filter(device => device.port % 2 == 0)
  options = Options { capacity: load.devices, max_serial_size: load.serial_size }
  var coalescer = Coalescer.new(random_key(), options), events = 0, recording = 0s, closing = 0s
  for _ in 0..load.windows {
    start = Clock.monotonic()
    events += record_flurry(edit coalescer, devices, start)
    recorded = Clock.monotonic()
    changes = coalescer.close(_ => false)
    recording += recorded - start
    closing += Clock.monotonic() - recorded
    if changes.map(change => change.device) != expected { panic("the wrong devices changed") }
  }

  per_event = recording.micros() * 1000 / events
  per_device = closing.micros() * 1000 / (load.windows * load.devices)
  Console.print("{load.devices} devices, {load.serial_size}-byte serial numbers:")
  Console.print("  {per_event} ns to record an event, {per_device} ns a device to close")
}

// The manager has the first half of the devices, and they all flap and leave. Then the second half
// attach on the same ports, which releases the first half's detaches.
fn measure_holding(load: Load) {
  half = load.devices / 2
  devices = devices_of(load, ports: half)
  (leaving, newcomers) = (devices[..half], devices[half..])
  first_newcomer = half.zero_pad(load.serial_size).into_bytes()
  options = Options {
    capacity: load.devices,
    max_serial_size: load.serial_size,
    settle_time: 500ms,
  }

  var coalescer = Coalescer.new(random_key(), options), recording = 0s, closing = 0s
  for _ in 0..load.windows {
    start = Clock.monotonic()
    for action in [Action.detach, :attach, :detach] {
      for device in leaving { coalescer.record(action, device.serial, device.port, start) }
    }

    recording += Clock.monotonic() - start
    if not coalescer.close_at(start + 100ms, _ => true).is_empty() { panic("a hold was missed") }
    if coalescer.held_devices() != leaving { panic("the wrong devices are held") }

    for device in newcomers {
      coalescer.record(:attach, device.serial, device.port, start + 200ms)
    }

    recorded = Clock.monotonic()
    changes = coalescer.close_at(start + 300ms, device => device.serial < first_newcomer)
    closing += Clock.monotonic() - recorded
    if changes.map(change => change.device) != devices { panic("the wrong devices changed") }

    _ = coalescer.close_at(start + 700ms, _ => false)
    if coalescer.deadline is not none { panic("a device is still remembered") }
  }

  per_event = recording.micros() * 1000 / (load.windows * half * 3)
  per_device = closing.micros() * 1000 / (load.windows * load.devices)
  Console.print("{load.devices} devices, {load.serial_size}-byte serial numbers, with holding:")
  Console.print("  {per_event} ns to record an event, {per_device} ns a device for a timed close")
}

// The manager has every device. They all reset, and come back in the opposite order to that in
// which they went. With a settle time, they're held through the timed close, and the plain close
// has their replugs.
fn measure_replugs(load: Load, settle_time: Duration) {
  devices = devices_of(load, ports: 128)
  expected = devices.map(device => Change { action: :attach, device, is_replug: true })
  options = Options {
    capacity: load.devices,
    max_serial_size: load.serial_size,
    settle_time,
    report_replugs: true,
  }

  var coalescer = Coalescer.new(random_key(), options), recording = 0s
  for _ in 0..load.windows {
    start = Clock.monotonic()
    for device in reverse devices { coalescer.record(:detach, device.serial, device.port, start) }
    for device in devices { coalescer.record(:attach, device.serial, device.port, start) }

    recording += Clock.monotonic() - start
    timed = coalescer.close_at(start + 100ms, _ => true)
    if timed + coalescer.close(_ => true) != expected { panic("the wrong devices were replugged") }
  }

  per_event = recording.micros() * 1000 / (load.windows * load.devices * 2)
  Console.print("{load.devices} devices, {load.serial_size}-byte serial numbers, with replugs:")
  Console.print("  {per_event} ns to record an event, with a settle time of {settle_time}")
}

// A table that's sized for the worst burst spends most of its life on windows with one device.
fn measure_quiet(capacity: Capacity, windows: Int) {
  var coalescer = Coalescer.new(random_key(), Options { capacity, max_serial_size: 16 })
  start = Clock.monotonic()
  for _ in 0..windows {
    coalescer.record(:attach, "pen", 1, start)
    if coalescer.close(_ => false).size != 1 { panic("the wrong devices changed") }
  }

  Console.print("1 device, with room for {capacity}:")
  Console.print("  {(Clock.monotonic() - start).micros() * 1000 / windows} ns a window")
}

// One cable jiggles for ever, and each timed close finds its device held or just released.
fn measure_quiet_holding(capacity: Capacity, windows: Int) {
  options = Options { capacity, max_serial_size: 16, settle_time: 500ms }
  var coalescer = Coalescer.new(random_key(), options)
  start = Clock.monotonic()
  for window in 0..windows {
    now = start + 100ms * window
    for action in [Action.attach, :detach] { coalescer.record(action, "pen", 1, now) }
    if not coalescer.close_at(now + 100ms, _ => false).is_empty() { panic("a device changed") }
  }

  Console.print("1 device, with room for {capacity}, with holding:")
  Console.print("  {(Clock.monotonic() - start).micros() * 1000 / windows} ns a window")
}

fn main() {
  measure(Load { devices: 127, serial_size: 16, windows: 5000 })
  measure(Load { devices: 1024, serial_size: 378, windows: 100 })
  measure(Load { devices: 1024, serial_size: 65_535, windows: 1 })
  measure(Load { devices: 1_000_000, serial_size: 16, windows: 2 })
  measure_quiet(1_000_000, 5_000_000)
  measure_holding(Load { devices: 128, serial_size: 16, windows: 5000 })
  measure_holding(Load { devices: 1024, serial_size: 65_535, windows: 1 })
  measure_holding(Load { devices: 1_000_000, serial_size: 16, windows: 1 })
  measure_quiet_holding(1_000_000, 5_000_000)
  for settle_time in [0s, 500ms] {
    measure_replugs(Load { devices: 127, serial_size: 16, windows: 5000 }, settle_time)
    measure_replugs(Load { devices: 1024, serial_size: 65_535, windows: 1 }, settle_time)
    measure_replugs(Load { devices: 1_000_000, serial_size: 16, windows: 1 }, settle_time)
  }
}
