// Reporting a device that was replugged. Times are in milliseconds, and "pen@1" is a pen on port 1.

import hotplug { Options }
import ./helpers { at }
import ./manager { Event, Manager, attach_at, detach_at, flaps, holding }

const replugs = Options { report_replugs: true }
const held_replugs = Options { ..holding, report_replugs: true }

test "a reset gives a replug, but only if the option is on" {
  report_replugs = each(true, false)
  var manager = Manager.new(Options { report_replugs }, has: ["pen@1"])
  manager.play(flaps("pen@1", :detach, [0, 30]))
  expect manager.finish() == if report_replugs { ["100: replug pen@1"] } else { [] }
}

test "several bounces give one replug, and a repeated attach after it gives nothing" {
  var manager = Manager.new(replugs, has: ["pen@1"])
  manager.play(flaps("pen@1", :detach, [0, 10, 20, 30, 40, 50]) + attach_at("pen@1", 200))
  expect manager.coalescer.deadline == at(300ms)
  expect manager.finish() == ["100: replug pen@1"]
}

test "a device that ends detached, or that the manager doesn't have, isn't replugged" {
  var manager = Manager.new(replugs, has: ["pen@1"])
  manager.play(
    flaps("pen@1", :detach, [0, 10, 20])
      + flaps("mouse@2", :attach, [30, 40, 50])
      + flaps("disk@3", :attach, [60, 70])
  )

  expect manager.finish() == ["100: detach pen@1", "100: attach mouse@2"]
}

test "a close in between gives a detach and a plain attach" {
  var manager = Manager.new(replugs, has: ["pen@1"])
  manager.play(flaps("pen@1", :detach, [0, 150]))
  expect manager.finish() == ["100: detach pen@1", "250: attach pen@1"]
}

test "a replug takes its place among the attaches by when it came back" {
  var manager = Manager.new(replugs, has: ["pen@1", "disk@3"])
  manager.play(
    attach_at("mouse@2", 0)
      + flaps("pen@1", :detach, [10, 30])
      + attach_at("cam@4", 20)
      + detach_at("disk@3", 40)
  )

  expect manager.finish()
    == ["100: detach disk@3", "100: attach mouse@2", "100: attach cam@4", "100: replug pen@1"]
}

test "the plain close after an overflow reports a replug" {
  var manager = Manager.new(Options { ..replugs, capacity: 1 }, has: ["pen@1"])
  manager.play(flaps("pen@1", :detach, [0, 10]))
  expect manager.play(attach_at("mouse@2", 20)) fails :overflow
  manager.close()
  manager.play(attach_at("mouse@2", 20))
  expect manager.finish() == ["close: replug pen@1", "120: attach mouse@2"]
}

test "a device that has settled by the close is replugged then, and forgotten" {
  var manager = Manager.new(Options { ..replugs, settle_time: 50ms }, has: ["pen@1"])
  manager.play(flaps("pen@1", :detach, [0, 30]))
  manager.wait_until(100)
  expect manager.heard == ["100: replug pen@1"] and manager.coalescer.deadline is none
}

test "a refused detach is behind no replug" {
  var manager = Manager.new(Options { ..replugs, capacity: 1 }, has: ["pen@1", "hub@2"])
  manager.play(attach_at("hub@2", 0))
  expect manager.play(detach_at("pen@1", 10)) fails :overflow
  manager.play(attach_at("pen@1", 200))
  expect manager.finish() == []
}

test "a device isn't replugged for the detach of one that had its room before" {
  options = Options { ..each(replugs, held_replugs), capacity: 1 }
  var manager = Manager.new(options, has: ["pen@1", "hub@2"])
  manager.play(detach_at("pen@1", 0) + attach_at("hub@2", 1000))
  expect manager.finish() == ["100: detach pen@1"]
}

test "a held device's replug waits for its release, however many closes pass" {
  var manager = Manager.new(held_replugs, has: ["pen@1"])
  manager.play(
    flaps("pen@1", :detach, [0, 30]) + attach_at("mouse@2", 200) + attach_at("pen@1", 400)
  )
  expect manager.finish() == ["300: attach mouse@2", "900: replug pen@1"]
}

test "a plain close reports the replug of a held device" {
  var manager = Manager.new(held_replugs, has: ["pen@1"])
  manager.play(flaps("pen@1", :detach, [0, 30]))
  manager.wait_until(100)
  manager.close()
  expect manager.finish() == ["close: replug pen@1"]
}

test "a device that's remembered after its replug needs a new detach for another" {
  var manager = Manager.new(Options { ..held_replugs, longest_hold: 50ms }, has: ["pen@1"])
  manager.play(
    flaps("pen@1", :detach, [0, 30]) + attach_at("pen@1", 200) + flaps("pen@1", :detach, [400, 410])
  )

  expect manager.finish() == ["100: replug pen@1", "500: replug pen@1"]
}

test "a detach that was reported gives no replug, even if the manager has the device again" {
  var manager = Manager.new(each(replugs, held_replugs), has: ["pen@1"])
  had = copy manager.attached
  manager.play(flaps("pen@1", :detach, [0, 150]))
  manager.attached = had
  expect manager.finish() == ["100: detach pen@1"]
}

test "a replug releases the held detach from its port" {
  var manager = Manager.new(held_replugs, has: ["A@1", "B@1"])
  manager.play(flaps("A@1", :detach, [0, 10]) + flaps("B@1", :detach, [450, 460, 470]))
  expect manager.finish() == ["550: detach B@1", "550: replug A@1"]
}

// The bus removes a hub's devices before the hub, and finds them after it.
fn hub_reset() -> List<Event> {
  flaps("pen@11", :detach, [0, 60]) + flaps("hub@1", :detach, [1, 30])
}

test "after a reset, either close replugs a hub before its devices" {
  var manager = Manager.new(replugs, has: ["hub@1", "pen@11"])
  manager.play(hub_reset())
  label = each("100", "close")
  if label == "close" { manager.close() }
  expect manager.finish() == ["{label}: replug hub@1", "{label}: replug pen@11"]
}

test "detaches keep the order of their devices' earliest events" {
  var manager = Manager.new(replugs, has: ["hub@1", "pen@11"])
  manager.play(hub_reset() + detach_at("hub@1", 70) + detach_at("pen@11", 71))
  expect manager.finish() == ["100: detach pen@11", "100: detach hub@1"]
}

test "only the first attach after a device's latest detach gives it its place" {
  var manager = Manager.new(replugs, has: ["hub@1", "pen@11"])
  manager.play(
    flaps("mouse@12", :attach, [0, 20, 60])
      + flaps("pen@11", :detach, [5, 10, 21, 50])
      + flaps("hub@1", :detach, [22, 40])
      + attach_at("hub@1", 70)
  )

  expect manager.finish() == ["100: replug hub@1", "100: replug pen@11", "100: attach mouse@12"]
}

test "the order of coming back lasts through a hold, and the held devices keep their own" {
  var manager = Manager.new(held_replugs, has: ["hub@1", "pen@11"])
  manager.play(detach_at("pen@11", 0) + flaps("hub@1", :detach, [1, 30]) + attach_at("pen@11", 30))
  manager.wait_until(100)
  expect manager.heard == [] and manager.held() == ["pen@11", "hub@1"]
  label = each("530", "close")
  if label == "close" { manager.close() }
  expect manager.finish() == ["{label}: replug hub@1", "{label}: replug pen@11"]
}

test "unmarked attaches are in the order of coming back too, but only if the option is on" {
  report_replugs = each(true, false)
  var manager = Manager.new(Options { report_replugs })
  manager.play(flaps("disk@2", :attach, [0, 20, 30]) + attach_at("cam@3", 10))
  (first, second) = if report_replugs { ("cam@3", "disk@2") } else { ("disk@2", "cam@3") }
  expect manager.finish() == ["100: attach {first}", "100: attach {second}"]
}

test "the order of coming back is that of recording, whatever the times" {
  var manager = Manager.new(each(replugs, held_replugs), has: ["hub@1", "pen@11"])
  for name in ["pen@11", "hub@1"] { manager.record(0, :detach, name) }
  manager.record(60, :attach, "hub@1")
  manager.record(30, :attach, "pen@11")
  manager.close()
  expect manager.heard == ["close: replug hub@1", "close: replug pen@11"]
}

test "an attach that a close has dealt with gives a remembered device no place" {
  var manager = Manager.new(held_replugs)
  manager.turns_down = ["pen@11"]
  manager.play(attach_at("pen@11", 0) + attach_at("hub@1", 200) + attach_at("pen@11", 210))
  expect manager.finish() == ["100: attach pen@11", "300: attach hub@1", "300: attach pen@11"]
}

test "a hub that bounces follows a device that the bus doesn't bring back after it" {
  var manager = Manager.new(replugs)
  manager.play(flaps("hub@1", :attach, [0, 10, 20]) + attach_at("pen@11", 5))
  expect manager.finish() == ["100: attach pen@11", "100: attach hub@1"]
}

test "a hub's reset keeps both orders through closes that forget another device" {
  options = Options { ..replugs, settle_time: 500ms }
  var manager = Manager.new(options, has: ["hub@1", "pen@11", "cam@12"])
  manager.play(
    attach_at("mouse@2", 0)
      + flaps("pen@11", :detach, [200, 250])
      + flaps("cam@12", :detach, [201, 240])
      + flaps("hub@1", :detach, [202, 230])
  )

  for ms in [300, 500] {
    expect manager.coalescer.deadline == at(1ms * ms)
    manager.wait_until(ms)
    expect manager.held() == ["pen@11", "cam@12", "hub@1"]
  }

  expect manager.finish()
    == ["100: attach mouse@2", "730: replug hub@1", "830: replug cam@12", "830: replug pen@11"]
}

test "repeated attaches put off a replug only until the longest hold runs out" {
  options = Options { ..replugs, settle_time: 500ms, longest_hold: 1s }
  var manager = Manager.new(options, has: ["pen@1"])
  manager.play(detach_at("pen@1", 0) + [30, 430, 830, 1230].flat_map(ms => attach_at("pen@1", ms)))
  expect manager.finish() == ["1030: replug pen@1"]
}

test "the plain close after an overflow replugs a held hub before its devices" {
  options = Options { ..replugs, settle_time: 500ms, capacity: 2 }
  var manager = Manager.new(options, has: ["hub@1", "pen@11"])
  manager.play(hub_reset())
  expect manager.play(attach_at("mouse@2", 200)) fails :overflow
  manager.close()
  manager.play(attach_at("mouse@2", 200))
  expect manager.finish() == ["close: replug hub@1", "close: replug pen@11", "300: attach mouse@2"]
}
