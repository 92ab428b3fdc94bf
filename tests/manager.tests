// A manager that notes down all that it hears. Times are in milliseconds, and "pen@1" is a pen on
// port 1.

import hotplug { Action, Change, Coalescer, Device, Options }
import ./helpers { apply, at }

pub const holding = Options { window: 100ms, settle_time: 500ms, longest_hold: 2s }

fn device_named(name: Str) -> Device {
  (serial, port) = name.cut('@')
  Device { serial: serial.bytes, port: port?.to_u64() else panic("a name needs a port") }
}

fn name_of(device: Device) -> Text { "{device.serial.utf8_lossy()}@{device.port}" }

pub data Manager {
  coalescer: Coalescer,
  attached: Set<Device>,
  turns_down: List<Text> = [],
  heard: List<Text> = [],
}

pub fn Manager.new(options: Options = holding, has: List<Text> = []) -> Manager {
  Manager {
    coalescer: Coalescer.new([7; 32], options),
    attached: Set.of(has.map(name => device_named(name))),
  }
}

pub fn Manager.record(edit self, ms: Int, action: Action, name: Str) {
  device = device_named(name)
  @coalescer.record(action, device.serial, device.port, at(1ms * ms))
}

fn Manager.hear(edit self, label: Str, changes: [Change]) {
  for change in changes {
    is_turned_down = change.action is :attach and @turns_down.has(name_of(change.device))
    if not is_turned_down { apply(edit @attached, change.action, change.device) }

    if change.is_replug { expect change.action is :attach }
    kind = if change.is_replug { "replug" } else { change.action.name }
    @heard.push("{label}: {kind} {name_of(change.device)}")
  }
}

pub fn Manager.close(edit self) {
  changes = @coalescer.close(device => @attached.has(device))
  @hear("close", changes)
}

pub fn Manager.close_at(edit self, now: MonotonicTime) {
  changes = @coalescer.close_at(now, device => @attached.has(device))
  @hear("{(now - at(0ms)).ms()}", changes)
}

// Makes a timed close at each deadline, up to and including `ms`.
pub fn Manager.wait_until(edit self, ms: Int) {
  while @coalescer.deadline is some(deadline) and deadline <= at(1ms * ms) { @close_at(deadline) }
}

pub data Event { ms: Int, action: Action, name: Text }

pub fn Manager.play(edit self, events: List<Event>) {
  for event in events.sorted_by(event => event.ms) {
    @wait_until(event.ms)
    @record(event.ms, event.action, event.name)
  }
}

// Events at the given times. The first is `first`, and each one after it is a reversal.
pub fn flaps(name: Str, first: Action, times: List<Int>) -> List<Event> {
  second: Action = if first is :attach { :detach } else { :attach }
  List.filled_by(times.size, i => {
    Event { ms: times[i], action: if i % 2 == 0 { first } else { second }, name }
  })
}

pub fn attach_at(name: Str, ms: Int) -> List<Event> { flaps(name, :attach, [ms]) }
pub fn detach_at(name: Str, ms: Int) -> List<Event> { flaps(name, :detach, [ms]) }

// Goes on closing until no device is remembered, and returns all that the manager has heard.
pub fn Manager.finish(edit self) -> List<Text> {
  @wait_until(60_000)
  expect @coalescer.deadline is none
  @heard
}

pub fn Manager.held(self) -> List<Text> { @coalescer.held_devices().map(name_of) }
