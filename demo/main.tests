import system { FakeLog, FakeStdout }

test "the manager hears of each device's coming and going once, whatever the key" {
  var stdout = FakeStdout.new()
  code = with Console = edit stdout, Log = FakeLog.new() { main() }
  expect code == 0
  expect stdout.out.utf8_lossy().lines() == [
    "attach hub-01 on port 1",
    "attach keyboard-7F on port 11",
    "attach disk-9A on port 13",
    "detach disk-9A on port 13",
    "246 raw events left 2 devices attached",
  ]
}

test "no event is lost when every window overflows" {
  var stdout = FakeStdout.new(), manager = Manager {}
  var coalescer = Coalescer.new([0; 32], Options { capacity: 1 })
  now = Clock.monotonic()
  with Console = edit stdout {
    for event in bus_events() { manager.handle(edit coalescer, event, now) }
    manager.close_and_apply(edit coalescer)
  }

  expect manager.attached.map(device => device.port).sorted() == [1, 11]
}

test "a serial number that's too long doesn't stop the manager" {
  var stdout = FakeStdout.new(), manager = Manager {}, coalescer = Coalescer.new([0; 32])
  var log = FakeLog.new()
  now = Clock.monotonic()
  with Console = edit stdout, Log = edit log {
    for port, serial in [copy "hub", "x".repeat(379), copy "pen"] {
      event = BusEvent { after: 0ms, action: :attach, serial, port: u64(port) }
      manager.handle(edit coalescer, event, now)
    }

    manager.close_and_apply(edit coalescer)
  }

  expect stdout.out.utf8_lossy().lines() == ["attach hub on port 0", "attach pen on port 2"]
  expect log.lines
    == [`ignored a device on port 1: "the serial number is longer than max_serial_size"`]
}

// There are few devices, so that events often name the same one.
type SerialSize = Int where 0 <= it <= 3
type Port = u64 where it < 2
type Pause = Int where 0 <= it <= 150

test "whatever the bus sends, the manager ends up with every device whose serial number fits" (
  steps: List<(Action, SerialSize, Port, Pause)>,
) {
  var coalescer = Coalescer.new([0; 32], Options { capacity: 2, max_serial_size: 2 })
  var manager = Manager {}, expected = Set<Device>(), now = Clock.monotonic()
  with Console = FakeStdout.new(), Log = FakeLog.new() {
    for (action, size, port, pause) in steps {
      serial = "x".repeat(size)
      now += 1ms * pause
      manager.handle(edit coalescer, BusEvent { after: 0ms, action, serial, port }, now)

      device = Device { serial: serial.bytes, port }
      _ = expected.swap_remove(device)
      if action is :attach and size <= 2 { expected.add(device) }
    }

    manager.close_and_apply(edit coalescer)
  }

  expect manager.attached == expected
}
