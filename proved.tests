import ./tests/helpers { at }

fn event(action: Action, serial: Str, ms: Int) -> Event {
  device = Device { serial: serial.bytes, port: 1 }
  Event { action, device, time: at(1ms * ms) }
}

fn devices(serials: [Text]) -> Set<Device> {
  Set.of(serials.map(serial => Device { serial: serial.bytes, port: 1 }))
}

fn sample_events() -> List<Event> {
  [
    event(:attach, "pen", 0),
    event(:detach, "disk", 1),
    event(:attach, "hub", 2),
    event(:detach, "pen", 150),
    event(:detach, "mouse", 151),
    event(:attach, "mouse", 400),
  ]
}

test "both replays give the expected devices, through deadlines and overflows" {
  var coalescer = Coalescer.new([0; 32], Options { capacity: each(1, 2, 8) })
  previous = devices(["disk", "mouse"])
  expect replay(previous, sample_events()) == devices(["hub", "mouse"])
  expect agrees_with_replay(edit coalescer, previous, sample_events()) == devices(["hub", "mouse"])
}

test "serial numbers that are too long are passed over, and the others still count" {
  var coalescer = Coalescer.new([0; 32], Options { capacity: each(1, 8), max_serial_size: 3 })
  expect agrees_with_replay(edit coalescer, devices(["disk", "pen"]), sample_events())
    == devices(["disk", "hub"])
}

test "one window mentions only the devices that came or went" {
  var coalescer = Coalescer.new([0; 32])
  previous = devices(["disk", "mouse"])
  changes = window_has_only_news(edit coalescer, previous, sample_events())
  expect changes.map(change => "{change.action} {change.device.serial.utf8_lossy()}")
    == ["detach disk", "attach hub"]
  expect window_has_detaches_first(edit coalescer, previous, sample_events()) == changes
  expect window_keeps_comeback_order(edit coalescer, previous, sample_events()) == changes
  expect window_has_each_replug(edit coalescer, previous, sample_events()) == changes
}

test "a window is due 100 ms after its first event, whatever comes later or overflows" {
  var coalescer = Coalescer.new([0; 32], Options { capacity: each(1, 8) })
  ms = each(0, 99, 100, 400, 1 << 40)
  now = at(1ms * ms)
  expect window_is_due_on_time(edit coalescer, sample_events(), now) == (ms >= 100)
}

test "a replay with holds leaves out only the devices that haven't settled" {
  (last_close, expected) = each((450ms, "hub pen"), (650ms, "hub"), (900ms, "hub mouse"))
  var coalescer = Coalescer.new([0; 32], Options { settle_time: 500ms })
  closes: List<List<MonotonicTime>> = [[], [], [], [at(100ms)], [], [at(250ms), at(350ms)]]
  previous = devices(["disk", "mouse"])
  expect agrees_with_replay_unless_held(
    edit coalescer,
    previous,
    sample_events(),
    closes,
    at(last_close),
  ) == devices(expected.words().map(word => copy word))
}

test "a timed close mentions a held detach only when its port is taken" {
  var coalescer = Coalescer.new([0; 32], Options { settle_time: 500ms })
  for action in [Action.attach, :detach] { coalescer.record(action, "pen", 1, at(0ms)) }
  expect timed_close_has_only_news(edit coalescer, devices(["pen"]), at(100ms)) == []
  expect timed_close_never_spins(edit coalescer, devices(["pen"]), at(150ms)) == []
  coalescer.record(:attach, "hub", 1, at(200ms))
  expect timed_close_has_detaches_first(edit coalescer, devices(["pen"]), at(300ms))
      .map(change => change.action)
    == [:detach, :attach]
}

test "an event just before a close can stretch a hold to nearly two windows over the longest" {
  events = [
    event(:attach, "pen", 0),
    event(:detach, "pen", 0),
    event(:attach, "pen", 199),
    event(:attach, "pen", 398),
  ]

  ms = each(497, 498)
  var coalescer = Coalescer.new([0; 32], Options { settle_time: 1s, longest_hold: 300ms })
  expect run_ends_holds_on_time(edit coalescer, Set(), events, at(1ms * ms))
      .has_all(devices(["pen"]))
    == (ms == 498)
}

test "a reset leaves a handle dead until the close that releases its device" {
  last = each(Step.timed_close(at(529ms)), :timed_close(at(530ms)), :close)
  dead = if last == :timed_close(at(529ms)) { devices(["pen"]) } else { devices([]) }
  var coalescer = Coalescer.new([0; 32], Options { settle_time: 500ms, report_replugs: true })
  steps: List<Step> = [
    :event(event(:detach, "pen", 0)),
    :event(event(:attach, "pen", 30)),
    :timed_close(at(100ms)),
    last,
  ]

  expect run_keeps_handles_live(edit coalescer, devices(["pen"]), steps)
    == Drivers { attached: devices(["pen"]), dead }
}

test "a hub that came back first is reported first, by either close after a hold" {
  var coalescer = Coalescer.new([0; 32], Options { settle_time: 500ms, report_replugs: true })
  steps: List<Step> = [
    :event(event(:detach, "pen", 0)),
    :event(event(:detach, "hub", 1)),
    :event(event(:attach, "hub", 30)),
    :event(event(:attach, "pen", 60)),
    :timed_close(at(100ms)),
    :event(event(:attach, "hub", 110)),
  ]

  last = run_keeps_comeback_order(
    edit coalescer,
    devices(["hub", "pen"]),
    steps,
    each(Close.plain, :timed(at(610ms))),
  )
  expect last.changes.map(change => last.came_back.get(change.device)) == [2, 3]
}
