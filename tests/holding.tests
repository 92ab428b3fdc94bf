// Holding back a device that flaps. Times are in milliseconds, and "pen@1" is a pen on port 1.

import hotplug { Action, Change, Coalescer, Device, Options }

const holding = Options { window: 100ms, settle_time: 500ms, longest_hold: 2s }

fn at(ms: Int) -> MonotonicTime { MonotonicTime.distant_past() + 1h + 1ms * ms }

fn device_named(name: Str) -> Device {
  (serial, port) = name.cut('@')
  Device { serial: serial.bytes, port: port?.to_u64() else panic("a name needs a port") }
}

fn name_of(device: Device) -> Text { "{device.serial.utf8_lossy()}@{device.port}" }

type Manager {
  coalescer: Coalescer,
  attached: Set<Device>,
  turns_down: List<Text> = [],
  heard: List<Text> = [],
}

fn Manager.new(options: Options = holding, has: List<Text> = []) -> Manager {
  Manager {
    coalescer: Coalescer.new([7; 32], options),
    attached: Set.of(has.map(name => device_named(name))),
  }
}

fn Manager.record(edit self, ms: Int, action: Action, name: Str) {
  device = device_named(name)
  @coalescer.record(action, device.serial, device.port, at(ms))
}

fn Manager.apply(edit self, label: Str, changes: [Change]) {
  for change in changes {
    match change.action {
      :attach => if not @turns_down.has(name_of(change.device)) { @attached.add(change.device) }
      :detach => _ = @attached.swap_remove(change.device)
    }

    @heard.push("{label}: {change.action} {name_of(change.device)}")
  }
}

fn Manager.close(edit self) {
  changes = @coalescer.close(device => @attached.has(device))
  @apply("close", changes)
}

fn Manager.close_at(edit self, now: MonotonicTime) {
  changes = @coalescer.close_at(now, device => @attached.has(device))
  @apply("{(now - at(0)).ms()}", changes)
}

// Makes a timed close at each deadline, up to and including `ms`.
fn Manager.wait_until(edit self, ms: Int) {
  while @coalescer.deadline is some(deadline) and deadline <= at(ms) { @close_at(deadline) }
}

data Event { ms: Int, action: Action, name: Text }

fn Manager.play(edit self, events: List<Event>) {
  for event in events.sorted_by(event => event.ms) {
    @wait_until(event.ms)
    @record(event.ms, event.action, event.name)
  }
}

// Events at the given times. The first is `first`, and each one after it is a reversal.
fn flaps(name: Str, first: Action, times: List<Int>) -> List<Event> {
  second: Action = if first is :attach { :detach } else { :attach }
  List.filled_by(times.size, i => {
    Event { ms: times[i], action: if i % 2 == 0 { first } else { second }, name }
  })
}

fn attach(name: Str, ms: Int) -> List<Event> { flaps(name, :attach, [ms]) }
fn detach(name: Str, ms: Int) -> List<Event> { flaps(name, :detach, [ms]) }

fn every_ms(step: Int, last: Int) -> List<Int> { List.filled_by(last / step + 1, i => i * step) }

// Goes on closing until no device is remembered, and returns all that the manager has heard.
fn Manager.finish(edit self) -> List<Text> {
  @wait_until(60_000)
  expect @coalescer.deadline is none
  @heard
}

fn Manager.held(self) -> List<Text> { @coalescer.held_devices().map(name_of) }

test "a reversal is a flap only within the settle time, and a negative gap is within it" {
  (gap, is_flap) = each((0, true), (499, true), (500, false), (501, false), (-9000, true))
  (first, second) = each((Action.attach, Action.detach), (Action.detach, Action.attach))
  var manager = Manager.new()
  manager.record(0, first, "pen@1")
  manager.record(gap, second, "pen@1")
  expect manager.held().has("pen@1") == is_flap
}

test "a repeated event starts no hold, but the next gap is measured from it" {
  var manager = Manager.new()
  manager.record(0, :attach, "pen@1")
  manager.record(400, :attach, "pen@1")
  expect manager.held() == []
  manager.record(800, :detach, "pen@1")
  expect manager.held() == ["pen@1"]
}

test "with no settle time nothing is held, even if time runs backwards" {
  var manager = Manager.new(Options { settle_time: each(0ms, 0ms - 1s) })
  manager.record(0, :attach, "pen@1")
  manager.record(each(0, 1, -9000), :detach, "pen@1")
  expect manager.held() == []
}

test "a refused event is no device's previous event" {
  var manager = Manager.new(Options { ..holding, capacity: 1 })
  manager.record(0, :attach, "hub@1")
  expect manager.record(10, :attach, "pen@2") fails :overflow
  expect manager.record(20, :detach, "pen@2") fails :overflow
  expect manager.held() == []
}

test "held devices are listed by their first events, and not by their flaps" {
  var manager = Manager.new()
  for name in ["hub@1", "mouse@2", "pen@11"] { manager.record(0, :attach, name) }
  for name in ["pen@11", "hub@1"] { manager.record(10, :detach, name) }
  expect manager.held() == ["hub@1", "pen@11"]
}

test "a plain close releases and forgets every device" {
  var manager = Manager.new()
  for action in [Action.attach, :detach, :attach] { manager.record(0, action, "pen@1") }
  manager.close()
  expect manager.heard == ["close: attach pen@1"]
  expect manager.held() == [] and manager.coalescer.deadline is none
  manager.record(10, :detach, "pen@1")
  expect manager.held() == []
}

test "a loose cable gives one change, and no other device waits for it" {
  var manager = Manager.new()
  manager.play(flaps("pen@1", :attach, every_ms(30, 1020)) + attach("mouse@2", 250))
  manager.wait_until(1060)
  expect manager.held() == ["pen@1"] and manager.coalescer.deadline == at(1520)
  manager.wait_until(1520)
  expect manager.coalescer.deadline is none
  expect manager.heard == ["340: attach mouse@2", "1520: attach pen@1"]
}

test "a slow flap, with one event in each window, is held and then released in silence" {
  var manager = Manager.new()
  for event in flaps("pen@1", :attach, every_ms(150, 600)) {
    manager.play([event])
    expect manager.held().has("pen@1") == (event.ms >= 150)
  }

  manager.wait_until(1099)
  expect manager.held() == ["pen@1"] and manager.coalescer.deadline == at(1100)
  expect manager.finish() == ["100: attach pen@1"] and manager.held() == []
}

test "with a settle time of zero, timed closes report each step of a slow flap" {
  var manager = Manager.new(Options { ..holding, settle_time: 0ms })
  for event in flaps("pen@1", :attach, every_ms(150, 600)) {
    manager.play([event])
    expect manager.held() == []
  }

  expect manager.finish() == [
    "100: attach pen@1",
    "250: detach pen@1",
    "400: attach pen@1",
    "550: detach pen@1",
    "700: attach pen@1",
  ]
}

test "a detach at the settle time is reported at once, and one just before it is held" {
  (detached, reported) = each((500, 600), (499, 999))
  var manager = Manager.new()
  manager.play(attach("pen@1", 0) + detach("pen@1", detached))
  expect manager.finish() == ["100: attach pen@1", "{reported}: detach pen@1"]
}

test "a second attach isn't held, but the device is remembered from it" {
  var manager = Manager.new()
  manager.play(attach("pen@1", 0) + attach("pen@1", 10))
  expect manager.held() == []
  manager.wait_until(100)
  expect manager.held() == [] and manager.coalescer.deadline == at(510)
  expect manager.finish() == ["100: attach pen@1"]
}

test "a device that takes too long to settle is released, and can be held again" {
  var manager = Manager.new()
  for event in flaps("pen@1", :attach, every_ms(300, 3000)) {
    manager.wait_until(event.ms)
    expect manager.held().has("pen@1") == (event.ms is not 0 | 300 | 2400)
    manager.play([event])
    expect manager.held().has("pen@1") == (event.ms >= 300)
  }

  expect manager.finish() == ["100: attach pen@1", "2300: detach pen@1", "3500: attach pen@1"]
}

test "a swap releases the held departure from its own port, and no other" {
  var manager = Manager.new(has: ["A@1", "C@2"])
  manager.play(
    flaps("A@1", :detach, [0, 10, 20]) + flaps("C@2", :detach, [30, 40, 50]) + attach("B@1", 200)
  )

  manager.wait_until(300)
  expect manager.coalescer.deadline == at(520)
  manager.wait_until(520)
  expect manager.coalescer.deadline == at(620)
  expect manager.finish() == ["300: detach A@1", "300: attach B@1", "620: detach C@2"]
}

test "a device's place is that of its earliest event that no close has dealt with" {
  var manager = Manager.new(has: ["hub@1", "pen@11"])
  manager.play(flaps("pen@11", :detach, [0, 310]) + flaps("hub@1", :detach, [10, 300]))
  expect manager.held() == ["hub@1", "pen@11"]
  manager.wait_until(720)
  expect manager.coalescer.deadline == at(800)
  manager.play(attach("mouse@2", 720))
  expect manager.coalescer.deadline == at(820)
  expect manager.finish() == [
    "100: detach pen@11",
    "100: detach hub@1",
    "820: attach hub@1",
    "820: attach pen@11",
    "820: attach mouse@2",
  ]
}

test "remembered devices take up room, and a plain close frees it" {
  var manager = Manager.new(Options { ..holding, capacity: 2 })
  manager.play(flaps("pen@1", :attach, [0, 10, 20]) + attach("mouse@2", 30))
  expect manager.play(attach("disk@3", 200)) fails :overflow
  manager.close()
  manager.play(attach("disk@3", 200))
  expect manager.finish() == ["100: attach mouse@2", "close: attach pen@1", "300: attach disk@3"]
}

test "a device that the manager turns down isn't offered again without a new event" {
  var manager = Manager.new()
  manager.turns_down = ["pen@1"]
  manager.play(attach("pen@1", 0) + attach("mouse@2", 200))
  if each(false, true) {
    manager.wait_until(300)
    manager.close()
  }

  expect manager.finish() == ["100: attach pen@1", "300: attach mouse@2"]
}
