// Holding back a device that flaps. Times are in milliseconds, and "pen@1" is a pen on port 1.

import hotplug { Action, Change, Coalescer, Device, Options }

const holding = Options { window: 100ms, settle_time: 500ms, longest_hold: 2s }

fn at(ms: Int) -> MonotonicTime { MonotonicTime.distant_past() + 1h + 1ms * ms }

fn device_named(name: Str) -> Device {
  (serial, port) = name.cut('@')
  Device { serial: serial.bytes, port: port?.to_u64() else panic("a name needs a port") }
}

fn name_of(device: Device) -> Text { "{device.serial.utf8_lossy()}@{device.port}" }

type Manager { coalescer: Coalescer, attached: Set<Device>, heard: List<Text> = [] }

fn Manager.new(options: Options = holding, has: List<Text> = []) -> Manager {
  Manager {
    coalescer: Coalescer.new([7; 32], options),
    attached: Set.of(has.map(name => device_named(name))),
  }
}

fn Manager.record(edit self, ms: Int, action: Action, name: Str) {
  device = device_named(name)
  @coalescer.record(action, device.serial, device.port, at(ms))
}

fn Manager.apply(edit self, label: Str, changes: [Change]) {
  for change in changes {
    match change.action {
      :attach => @attached.add(change.device)
      :detach => _ = @attached.swap_remove(change.device)
    }

    @heard.push("{label}: {change.action} {name_of(change.device)}")
  }
}

fn Manager.close(edit self) {
  changes = @coalescer.close(device => @attached.has(device))
  @apply("close", changes)
}

fn Manager.held(self) -> List<Text> { @coalescer.held_devices().map(name_of) }

test "a reversal is a flap only within the settle time, and a negative gap is within it" {
  (gap, is_flap) = each((0, true), (499, true), (500, false), (501, false), (-9000, true))
  (first, second) = each((Action.attach, Action.detach), (Action.detach, Action.attach))
  var manager = Manager.new()
  manager.record(0, first, "pen@1")
  manager.record(gap, second, "pen@1")
  expect manager.held().has("pen@1") == is_flap
}

test "a repeated event starts no hold, but the next gap is measured from it" {
  var manager = Manager.new()
  manager.record(0, :attach, "pen@1")
  manager.record(400, :attach, "pen@1")
  expect manager.held() == []
  manager.record(800, :detach, "pen@1")
  expect manager.held() == ["pen@1"]
}

test "with no settle time nothing is held, even if time runs backwards" {
  var manager = Manager.new(Options { settle_time: each(0ms, 0ms - 1s) })
  manager.record(0, :attach, "pen@1")
  manager.record(each(0, 1, -9000), :detach, "pen@1")
  expect manager.held() == []
}

test "a refused event is no device's previous event" {
  var manager = Manager.new(Options { ..holding, capacity: 1 })
  manager.record(0, :attach, "hub@1")
  expect manager.record(10, :attach, "pen@2") fails :overflow
  expect manager.record(20, :detach, "pen@2") fails :overflow
  expect manager.held() == []
}

test "held devices are listed by their first events, and not by their flaps" {
  var manager = Manager.new()
  for name in ["hub@1", "mouse@2", "pen@11"] { manager.record(0, :attach, name) }
  for name in ["pen@11", "hub@1"] { manager.record(10, :detach, name) }
  expect manager.held() == ["hub@1", "pen@11"]
}

test "a plain close releases and forgets every device" {
  var manager = Manager.new()
  for action in [Action.attach, :detach, :attach] { manager.record(0, action, "pen@1") }
  manager.close()
  expect manager.heard == ["close: attach pen@1"]
  expect manager.held() == [] and manager.coalescer.deadline is none
  manager.record(10, :detach, "pen@1")
  expect manager.held() == []
}
