// Holding back a device that flaps. Times are in milliseconds, and "pen@1" is a pen on port 1.

import hotplug { Action, Options }
import ./helpers { at }
import ./manager { Manager, attach_at, detach_at, flaps, holding }

fn every_ms(step: Int, last: Int) -> List<Int> { List.filled_by(last / step + 1, i => i * step) }

test "a reversal is a flap only within the settle time, and a negative gap is within it" {
  (gap, is_flap) = each((0, true), (499, true), (500, false), (501, false), (-9000, true))
  (first, second) = each((Action.attach, Action.detach), (Action.detach, Action.attach))
  var manager = Manager.new()
  manager.record(0, first, "pen@1")
  manager.record(gap, second, "pen@1")
  expect manager.held().has("pen@1") == is_flap
}

test "a repeated event starts no hold, but the next gap is measured from it" {
  var manager = Manager.new()
  manager.record(0, :attach, "pen@1")
  manager.record(400, :attach, "pen@1")
  expect manager.held() == []
  manager.record(800, :detach, "pen@1")
  expect manager.held() == ["pen@1"]
}

test "with no settle time nothing is held, even if time runs backwards" {
  var manager = Manager.new(Options { settle_time: each(0ms, 0ms - 1s) })
  manager.record(0, :attach, "pen@1")
  manager.record(each(0, 1, -9000), :detach, "pen@1")
  expect manager.held() == []
}

test "a flap at the clock's first moment is held like any other" {
  var manager = Manager.new()
  first = MonotonicTime.distant_past()
  for action in [Action.detach, :attach] { manager.coalescer.record(action, "pen", 1, first) }
  manager.close_at(first + 100ms)
  expect manager.held() == ["pen@1"] and manager.coalescer.deadline == first + 500ms
}

test "a refused event is no device's previous event" {
  var manager = Manager.new(Options { ..holding, capacity: 1 })
  manager.record(0, :attach, "hub@1")
  expect manager.record(10, :attach, "pen@2") fails :overflow
  expect manager.record(20, :detach, "pen@2") fails :overflow
  expect manager.held() == []
}

test "held devices are listed by their first events, and not by their flaps" {
  var manager = Manager.new()
  for name in ["hub@1", "mouse@2", "pen@11"] { manager.record(0, :attach, name) }
  for name in ["pen@11", "hub@1"] { manager.record(10, :detach, name) }
  expect manager.held() == ["hub@1", "pen@11"]
}

test "a plain close releases and forgets every device" {
  var manager = Manager.new()
  for action in [Action.attach, :detach, :attach] { manager.record(0, action, "pen@1") }
  manager.close()
  expect manager.heard == ["close: attach pen@1"]
  expect manager.held() == [] and manager.coalescer.deadline is none
  manager.record(10, :detach, "pen@1")
  expect manager.held() == []
}

test "a loose cable gives one change, and no other device waits for it" {
  var manager = Manager.new()
  manager.play(flaps("pen@1", :attach, every_ms(30, 1020)) + attach_at("mouse@2", 250))
  manager.wait_until(1060)
  expect manager.held() == ["pen@1"] and manager.coalescer.deadline == at(1520ms)
  manager.wait_until(1520)
  expect manager.coalescer.deadline is none
  expect manager.heard == ["340: attach mouse@2", "1520: attach pen@1"]
}

test "a slow flap, with one event in each window, is held and then released in silence" {
  var manager = Manager.new()
  for event in flaps("pen@1", :attach, every_ms(150, 600)) {
    manager.play([event])
    expect manager.held().has("pen@1") == (event.ms >= 150)
  }

  manager.wait_until(1099)
  expect manager.held() == ["pen@1"] and manager.coalescer.deadline == at(1100ms)
  expect manager.finish() == ["100: attach pen@1"] and manager.held() == []
}

test "with a settle time of zero, timed closes report each step of a slow flap" {
  var manager = Manager.new(Options { ..holding, settle_time: 0ms })
  for event in flaps("pen@1", :attach, every_ms(150, 600)) {
    manager.play([event])
    expect manager.held() == []
  }

  expect manager.finish() == [
    "100: attach pen@1",
    "250: detach pen@1",
    "400: attach pen@1",
    "550: detach pen@1",
    "700: attach pen@1",
  ]
}

test "a detach at the settle time is reported at once, and one just before it is held" {
  (detached, reported) = each((500, 600), (499, 999))
  var manager = Manager.new()
  manager.play(attach_at("pen@1", 0) + detach_at("pen@1", detached))
  expect manager.finish() == ["100: attach pen@1", "{reported}: detach pen@1"]
}

test "a second attach isn't held, but the device is remembered from it" {
  var manager = Manager.new()
  manager.play(attach_at("pen@1", 0) + attach_at("pen@1", 10))
  expect manager.held() == []
  manager.wait_until(100)
  expect manager.held() == [] and manager.coalescer.deadline == at(510ms)
  expect manager.finish() == ["100: attach pen@1"]
}

test "a device that takes too long to settle is released, and can be held again" {
  var manager = Manager.new()
  for event in flaps("pen@1", :attach, every_ms(300, 3000)) {
    manager.wait_until(event.ms)
    expect manager.held().has("pen@1") == (event.ms is not 0 | 300 | 2400)
    manager.play([event])
    expect manager.held().has("pen@1") == (event.ms >= 300)
  }

  expect manager.finish() == ["100: attach pen@1", "2300: detach pen@1", "3500: attach pen@1"]
}

test "a swap releases the held detach from its own port, and no other" {
  var manager = Manager.new(has: ["A@1", "C@2"])
  manager.play(
    flaps("A@1", :detach, [0, 10, 20]) + flaps("C@2", :detach, [30, 40, 50]) + attach_at("B@1", 200)
  )

  manager.wait_until(300)
  expect manager.coalescer.deadline == at(520ms)
  manager.wait_until(520)
  expect manager.coalescer.deadline == at(620ms)
  expect manager.finish() == ["300: detach A@1", "300: attach B@1", "620: detach C@2"]
}

test "a device's place is that of its earliest event that no close has dealt with" {
  var manager = Manager.new(has: ["hub@1", "pen@11"])
  manager.play(flaps("pen@11", :detach, [0, 310]) + flaps("hub@1", :detach, [10, 300]))
  expect manager.held() == ["hub@1", "pen@11"]
  manager.wait_until(720)
  expect manager.coalescer.deadline == at(800ms)
  manager.play(attach_at("mouse@2", 720))
  expect manager.coalescer.deadline == at(820ms)
  expect manager.finish() == [
    "100: detach pen@11",
    "100: detach hub@1",
    "820: attach hub@1",
    "820: attach pen@11",
    "820: attach mouse@2",
  ]
}

test "remembered devices take up room, and a plain close frees it" {
  var manager = Manager.new(Options { ..holding, capacity: 2 })
  manager.play(flaps("pen@1", :attach, [0, 10, 20]) + attach_at("mouse@2", 30))
  expect manager.play(attach_at("disk@3", 200)) fails :overflow
  manager.close()
  manager.play(attach_at("disk@3", 200))
  expect manager.finish() == ["100: attach mouse@2", "close: attach pen@1", "300: attach disk@3"]
}

test "a device that the manager turns down isn't offered again without a new event" {
  var manager = Manager.new()
  manager.turns_down = ["pen@1"]
  manager.play(attach_at("pen@1", 0) + attach_at("mouse@2", 200))
  if each(false, true) {
    manager.wait_until(300)
    manager.close()
  }

  expect manager.finish() == ["100: attach pen@1", "300: attach mouse@2"]
}

test "a device that moves can reach its new port before its held detach from the old one" {
  var manager = Manager.new(Options { settle_time: 500ms }, has: ["pen@1"])
  manager.play(flaps("pen@1", :detach, [0, 10, 20]) + attach_at("pen@2", 30))
  expect manager.finish() == ["100: attach pen@2", "520: detach pen@1"]
}

test "a device doesn't wait for its held hub, with replugs off or on" {
  var manager = Manager.new(Options { settle_time: 500ms, report_replugs: each(false, true) })
  manager.play(flaps("hub@1", :attach, [0, 10, 20]) + attach_at("pen@11", 30))
  expect manager.finish() == ["100: attach pen@11", "520: attach hub@1"]
}

test "with a window of zero, each event is reported at once unless it's held" {
  var manager = Manager.new(Options { window: 0ms, settle_time: 500ms })
  manager.play(flaps("pen@1", :attach, [0, 10, 20]) + attach_at("mouse@2", 30))
  manager.wait_until(519)
  expect manager.coalescer.deadline == at(520ms)
  manager.wait_until(520)
  expect manager.coalescer.deadline == at(530ms)
  manager.wait_until(530)
  expect manager.coalescer.deadline is none
  expect manager.heard == ["0: attach pen@1", "30: attach mouse@2"]
}
