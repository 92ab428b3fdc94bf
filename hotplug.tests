import ./device_table { colliding_devices, counting_key, key_of, longest_chain, unlink }
import ./tests/helpers { at }

const key = [u8(7); 32]

fn attach(serial: Str, port: u64) -> Change {
  Change { action: :attach, device: Device { serial: serial.bytes, port } }
}

fn detach(serial: Str, port: u64) -> Change {
  Change { action: :detach, device: Device { serial: serial.bytes, port } }
}

fn Coalescer.record_all(edit self, events: [Change]) {
  for event in events {
    @record(event.action, event.device.serial, event.device.port, at(0ms))
  }
}

// Runs one window, for a manager that has already seen the attaches in `before`.
fn coalesce(before: [Change], events: [Change]) -> List<Change> {
  var coalescer = Coalescer.new(key)
  coalescer.record_all(events)
  coalescer.close(device => before.has(Change { action: :attach, device }))
}

test "a device that comes and goes is never mentioned" {
  expect coalesce([], [attach("pen", 1), detach("pen", 1)]) == []
}

test "a device that goes and comes back is never mentioned" {
  expect coalesce([attach("pen", 1)], [detach("pen", 1), attach("pen", 1)]) == []
}

test "a jiggled cable gives one change" {
  (came, went) = (attach("pen", 1), detach("pen", 1))
  expect coalesce([], [came, went, came, went, came]) == [came]
  expect coalesce([came], [went, came, went, came, went]) == [went]
}

test "a repeated attach doesn't hide the detach after it" {
  expect coalesce([attach("pen", 1)], [attach("pen", 1), detach("pen", 1)]) == [detach("pen", 1)]
}

test "a stray detach doesn't hide the attach after it" {
  expect coalesce([], [detach("pen", 1), attach("pen", 1)]) == [attach("pen", 1)]
}

test "events that tell the manager nothing new are dropped" {
  expect coalesce([attach("pen", 1)], [attach("pen", 1), detach("disk", 2)]) == []
}

test "a device that moves to another port leaves one and arrives at the other" {
  moved = [detach("pen", 1), attach("pen", 2)]
  expect coalesce([attach("pen", 1)], moved) == moved
}

test "a swap on one port gives the detach first, even after a stray detach of the new device" {
  expect coalesce([attach("A", 1)], [detach("B", 1), detach("A", 1), attach("B", 1)])
    == [detach("A", 1), attach("B", 1)]
}

test "a device that moves leaves its old port first, even if the bus says so last" {
  expect coalesce([attach("pen", 1)], [attach("pen", 2), detach("pen", 1)])
    == [detach("pen", 1), attach("pen", 2)]
}

test "detaches come before attaches, and each kind keeps its order" {
  events = [
    attach("hub", 2),
    detach("disk", 11),
    attach("keyboard", 21),
    attach("dongle", 22),
    detach("old-hub", 1),
    detach("dongle", 22),
  ]

  expect coalesce([attach("old-hub", 1), attach("disk", 11)], events)
    == [detach("disk", 11), detach("old-hub", 1), attach("hub", 2), attach("keyboard", 21)]
}

test "a detach takes its place from its device's first event, even if that was an attach" {
  events = [
    attach("disk", 2),
    attach("pen", 1),
    detach("mouse", 3),
    detach("card", 4),
    attach("mouse", 3),
    detach("pen", 1),
  ]

  expect coalesce([attach("pen", 1), attach("mouse", 3), attach("card", 4)], events)
    == [detach("pen", 1), detach("card", 4), attach("disk", 2)]
}

test "a hub that bounces is still reported before the devices behind it" {
  (hub, pen) = (attach("hub", 1), attach("pen", 11))
  expect coalesce([], [hub, pen, detach("hub", 1), hub]) == [hub, pen]
}

test "a large window keeps the order of first events, and not of last events, names or ports" {
  firsts = List.filled_by(500, i => {
    (serial, port) = ("{i * 211 % 500}", u64(i * 7 % 13))
    if i % 3 == 0 { detach(serial, port) } else { attach(serial, port) }
  })

  leaving = firsts.filter(change => change.action is :detach)
  before = leaving.map(change => Change { ..change, action: :attach })
  arriving = firsts.filter(change => change.action is :attach)
  expect coalesce(before, firsts + firsts.reversed()) == leaving + arriving
}

test "an event that overflows spoils nothing, and fits in the next window" {
  var coalescer = Coalescer.new(key, Options { capacity: 2 })
  coalescer.record_all([attach("a", 1), attach("b", 2)])
  expect coalescer.record(:attach, "c", 3, at(0ms)) fails :overflow
  coalescer.record(:detach, "a", 1, at(0ms))
  expect coalescer.close(_ => false) == [attach("b", 2)]
  coalescer.record(:attach, "c", 3, at(0ms))
  expect coalescer.close(_ => false) == [attach("c", 3)]
}

test "the default options are the ones in README.md" {
  expect Options {} == Options { window: 100ms, capacity: 1024, max_serial_size: 378 }
  expect Options {}.settle_time == 0s and Options {}.longest_hold == 5s
  expect not Options {}.report_replugs
}

test "by default, a window holds 1024 devices with the longest serial numbers, and no more" {
  var coalescer = Coalescer.new(key)
  devices = List.filled_by(1024, i => attach(i.zero_pad(378), 1))
  coalescer.record_all(devices)
  expect coalescer.record(:attach, "pen", 1, at(0ms)) fails :overflow
  expect coalescer.close(_ => false) == devices
}

test "the longest serial number is kept whole, and a longer one is refused" {
  var coalescer = Coalescer.new(key)
  longest = "€".repeat(126)
  expect coalescer.record(:attach, longest + "x", 1, at(0ms)) fails :serial_too_long
  coalescer.record(:attach, longest, 1, at(0ms))
  expect coalescer.close(_ => false) == [attach(longest, 1)]
}

test "serial numbers needn't be text, and any port will do" {
  last_port = u64.max_value()
  devices = [
    Device { serial: [255], port: last_port },
    Device { serial: [255, 0], port: last_port },
    Device { serial: [], port: last_port },
    Device { serial: [], port: 0 },
  ]

  var coalescer = Coalescer.new(key)
  for ms, device in devices {
    coalescer.record(:attach, device.serial, device.port, at(1ms * ms))
  }

  coalescer.record(:detach, devices[0].serial, last_port, at(4ms))
  expect coalescer.deadline == at(100ms)
  expect coalescer.close_at(at(100ms), _ => false)
    == devices[1..].map(device => Change { action: :attach, device })
  expect coalescer.deadline is none
}

test "a refusal names the option that caused it" {
  expect "{Refusal.overflow}".contains("capacity")
  expect "{Refusal.serial_too_long}".contains("max_serial_size")
}

test "a window opens at its first event, and is due exactly one window later" {
  var coalescer = Coalescer.new(key, Options { window: 50ms })
  expect coalescer.deadline is none and not coalescer.is_due(at(1h))
  coalescer.record(:attach, "pen", 1, at(10ms))
  expect coalescer.deadline == at(60ms)
  expect not coalescer.is_due(at(60ms - 1us)) and coalescer.is_due(at(60ms))
  _ = coalescer.close(_ => false)
  expect coalescer.deadline is none and not coalescer.is_due(at(1h))
}

test "a cable that never stops jiggling doesn't keep a window open" {
  var coalescer = Coalescer.new(key), closed_at = List<Int>()
  for ms in 0..350 {
    now = at(1ms * ms)
    if coalescer.is_due(now) {
      _ = coalescer.close(_ => false)
      closed_at.push(ms)
    }

    coalescer.record(if ms % 2 == 0 { :attach } else { :detach }, "pen", 1, now)
  }

  expect closed_at == [100, 200, 300]
}

test "an event that's late joins the overdue window" {
  var coalescer = Coalescer.new(key)
  coalescer.record(:attach, "pen", 1, at(0ms))
  coalescer.record(:attach, "disk", 2, at(5s))
  expect coalescer.deadline == at(100ms)
  expect coalescer.close(_ => false) == [attach("pen", 1), attach("disk", 2)]
}

test "a full window falls due, and stays due however long the manager takes" {
  var coalescer = Coalescer.new(key)
  coalescer.record_all(List.filled_by(1024, i => attach("pen", u64(i))))
  expect coalescer.record(:attach, "disk", 1, at(99ms)) fails :overflow
  expect not coalescer.is_due(at(99ms))
  expect coalescer.is_due(each(at(100ms), at(1h), at(24h * 365), MonotonicTime.distant_future()))
}

test "a refused event doesn't open a window" {
  var coalescer = Coalescer.new(key, Options { max_serial_size: 2 })
  expect coalescer.record(:attach, "pen", 1, at(0ms)) fails :serial_too_long
  expect coalescer.deadline is none
}

test "a window of no length is due at once, even at the ends of time" {
  var coalescer = Coalescer.new(key, Options { window: each(0ms, 0ms - 1s) })
  now = each(MonotonicTime.distant_past(), at(0ms), MonotonicTime.distant_future())
  coalescer.record(:attach, "pen", 1, now)
  expect coalescer.is_due(now)
}

test "a full window gives each device once, however often its attach is repeated" {
  var coalescer = Coalescer.new(key)
  attaches = List.filled_by(1024, i => attach("pen-{i}", 1))
  for _ in 0..500 { coalescer.record_all(attaches) }
  expect coalescer.close(_ => false) == attaches
}

// A search of the whole table gives the same answers, only slower. To tell without a clock, this
// takes a third of the devices out of their chains. Their detaches must then miss their entries.
test "recording looks for a device only in its bucket's chain, at any capacity" {
  sized = each(Options {}, Options { capacity: each(1, 2, 16, 127, 1025, 4096) })
  options = Options { ..sized, settle_time: each(0ms, 500ms), report_replugs: each(false, true) }
  count = each(1, options.capacity.ceil_div(2), options.capacity)
  third = each(0..3)
  var coalescer = Coalescer.new(key, options)
  coalescer.record_all(List.filled_by(count, i => attach("pen-{i}", 1)))
  for i in third..count by 3 { unlink(edit coalescer.devices, i) }

  for i in 0..count {
    // A device that isn't found counts as new, and there may be no room for it.
    coalescer.record(:detach, "pen-{i}", 1, at(0ms)) catch :overflow {}
    was_missed = coalescer.devices.is_attached_at(i)
    expect was_missed == (i % 3 == third)
  }
}

// Records the devices in each of three windows, and returns each window's longest chain.
fn longest_chains(real_key: [u8; 32], devices: [(Text, u64)]) -> List<Int> {
  var coalescer = Coalescer.new(real_key, Options { capacity: devices.size }), chains = List<Int>()
  for _ in 0..3 {
    for (serial, port) in devices { coalescer.record(:attach, serial, port, at(0ms)) }
    chains.push(longest_chain(coalescer.devices))
    expect coalescer.close(_ => false).size == devices.size
  }

  chains
}

test "every window is hashed with the caller's key" {
  expect longest_chains(counting_key, colliding_devices(counting_key)) == [64, 64, 64]
}

test "an attacker who guesses the wrong key can't crowd a bucket in any window" {
  guess = each([u8(0); 32], [u8(255); 32], key)
  expect longest_chains(counting_key, colliding_devices(guess)).all(chain => chain <= 4)
}

// Chance alone gives a chain of 13 less than one time in 10^12, so any keys can be drawn.
test "serial numbers that crowd a bucket under one key do so under no other" (
  known: [u8; 16],
  guessed: [u8; 16],
  hidden: [u8; 16],
) {
  halves = [known, guessed, hidden]
  for guess in [key_of(known, guessed), key_of(guessed, known), key_of(guessed, guessed)] {
    colliding = colliding_devices(guess)
    for first in halves {
      for last in halves {
        real_key = key_of(first, last)
        is_crowded = longest_chains(real_key, colliding).any(chain => chain > 12)
        expect is_crowded == (real_key == guess)
      }
    }
  }
}
