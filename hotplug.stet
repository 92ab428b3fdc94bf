// Gathers a flurry of attach and detach events for one short window, and hands a device manager
// only the net changes.

pub module

import ./device_table { DeviceTable }

pub type Action = attach | detach

// Serial numbers are compared byte for byte. The same one on another port is another device.
pub data Device { serial: List<u8>, port: u64 }

pub data Change { action: Action, device: Device }

pub type Capacity = device_table.Capacity

pub data Options {
  // How long after its first event a window is due to be closed.
  window: Duration = 100ms,
  // How many different devices one window can track.
  capacity: Capacity = 1024,
  // In bytes. A USB string has at most 126 UTF-16 units, each of which takes at most 3 in UTF-8.
  max_serial_size: u16 = 378,
}

// Why an event wasn't recorded. After an overflow, close the window and record the event again.
pub type Refusal = overflow | serial_too_long

Refusal is Shown {
  fn text(self) -> Text {
    match self {
      :overflow => "the window already has as many devices as its capacity allows"
      :serial_too_long => "the serial number is longer than max_serial_size"
    }
  }
}

pub type Coalescer {
  devices: DeviceTable,
  window: Duration,
  // When the open window is due to be closed. It's none until an event opens one.
  pub readonly deadline: MonotonicTime? = none,
}

// Allocates all the memory that recording will need. Get the key from `clock.random_key()`, since
// anyone who knows it can choose serial numbers that make recording slow.
pub fn Coalescer.new(key: secret [u8; 32], options: Options = Options {}) -> Coalescer {
  var hash_key: secret [u8; 16] = [0; 16]
  hash_key.copy_from(key[..16])
  devices = DeviceTable.new(hash_key, options.capacity, options.max_serial_size)
  Coalescer { devices, window: options.window }
}

// Adds a raw event to the open window, or opens one. An event that's refused changes nothing.
pub fn Coalescer.record(edit self, action: Action, serial: [u8], port: u64, now: MonotonicTime)
    fails Refusal {
  claim never allocates
  claim never frees

  if serial.size > @devices.max_serial_size { fail :serial_too_long }
  if not @devices.put(serial, port, action is :attach) { fail :overflow }

  // Later events don't move the deadline, or a loose cable could hold back every other device.
  if @deadline is none { @deadline = now + @window }
}

// Whether it's time to call `close`.
pub fn Coalescer.is_due(self, now: MonotonicTime) -> Bool {
  @deadline is some(deadline) and now >= deadline
}

// Ends the window, and returns its net changes in the order that their devices were first seen.
//
// `was_attached` says whether the manager has a device, counting every earlier window's changes.
// That can't be told from the events, since a bus may repeat one or lose one.
pub fn Coalescer.close(edit self, was_attached: fn(Device) -> Bool) -> List<Change> {
  var changes = List<Change>()
  for index in 0..@devices.size {
    device = Device { serial: @devices.serial_at(index), port: @devices.port_at(index) }
    is_attached = @devices.is_attached_at(index)
    if is_attached != was_attached(device) {
      changes.push(Change { action: if is_attached { :attach } else { :detach }, device })
    }
  }

  @devices.clear()
  @deadline = none
  changes
}
