// What the tests of every file share.

import hotplug { Action, Device }

// Counts from an hour into the clock's range, so that a test's times can run backwards.
pub fn at(elapsed: Duration) -> MonotonicTime { MonotonicTime.distant_past() + 1h + elapsed }

pub fn apply(edit attached: Set<Device>, action: Action, device: Device) {
  match action {
    :attach => attached.add(device)
    :detach => _ = attached.swap_remove(device)
  }
}

// The models draw from few devices, so that random events often name the same one. Some serial
// numbers are the start of others, and one is too long.
pub type Serial = Int where 0 <= it < 5
pub type Port = u64 where it < 2

const serials: List<Text> = ["", "a", "ab", "abc", "b"]
pub const max_serial_size = 2

pub fn device_of(serial: Serial, port: Port) -> Device {
  Device { serial: serials[serial].bytes, port }
}
