#!/bin/sh
# Does as importer.sh does, for two managers that turn holding on.
set -e
. test/support/scratch.sh

# README.md's loop, which waits, and so can't say `must terminate`. A release runs its tests, in
# simulated time.
printf 'must not panic\n\nimport tasks\n' > src/main.stet
readme_block manager.stet >> src/main.stet
cat >> src/main.stet <<'END'

// Plays each event at its time. It closes once the manager has nothing left to wait for.
type ScriptedBus { start: MonotonicTime, script: Deque<(Duration, Event)> = Deque() }

ScriptedBus is Bus {
  fn next(edit self, until: MonotonicTime?) -> Bus.next {
    due = @script.first().map(((after, _)) => @start + after)
    wake = due else until else return :closed
    _ = tasks.sleep(min(wake, until else wake) - Clock.monotonic())
    if due is none or Clock.monotonic() < wake { return :quiet }
    (_, event) = @script.pop_front() else return :closed
    :event(event)
  }
}

fn main() {
  with Bus = ScriptedBus { start: Clock.monotonic() } { manage() }
}
END
cat > src/main.tests <<'END'
import system { FakeLog, FakeStdout }

// Returns what the manager printed, and what it logged.
fn play(script: List<(Int, Action, Text, u64)>) -> (List<Text>, List<Text>) {
  var bus = ScriptedBus { start: Clock.monotonic() }, stdout = FakeStdout.new(), log = FakeLog.new()
  for (ms, action, serial, port) in script.sorted_by(step => step.0) {
    bus.script.push_back((1ms * ms, Event { action, serial: serial.bytes, port }))
  }

  with Bus = edit bus, Console = edit stdout, Log = edit log { manage() }
  (stdout.out.utf8_lossy().lines().map(line => copy line), log.lines)
}

test "a loose cable gives one change, and no other device waits for it" {
  var script: List<(Int, Action, Text, u64)> = [(250, :attach, "mouse", 2)]
  for i in 0..=66 { script.push((i * 30, if i % 2 == 0 { :attach } else { :detach }, "pen", 1)) }
  (printed, logged) = play(script)
  expect printed == ["attach on port 2", "attach on port 1"]
  expect Set.of(logged).keys() == ["port 1 may be loose"]
}

test "an overflow loses no event, and a serial number that's too long stops nothing" {
  var script: List<(Int, Action, Text, u64)> = [(0, :attach, "x".repeat(379), 9999)]
  for port in 0..1025 { script.push((port / 4, :attach, "pen", u64(port))) }
  (printed, logged) = play(script)
  expect printed == List.filled_by(1025, port => "attach on port {port}")
  expect logged.size == 1 and logged[0].contains("port 9999")
}
END
stet release
rm src/main.tests

# A manager that makes the calls for holding, with any lengths of time.
cat > src/main.stet <<'END'
must not panic
must terminate

import clock
import devices/hotplug { Action, Coalescer, Options }

fn main() -> u8 {
  [settle_time, longest_hold] = Env.args() else return 2
  options = Options {
    settle_time: Duration.from_ms(settle_time.to_int() else return 2),
    longest_hold: Duration.from_ms(longest_hold.to_int() else return 2),
  }

  var coalescer = Coalescer.new(clock.random_key(), options)
  now = Clock.monotonic()
  for action in [Action.attach, :detach] { coalescer.record(action, "pen", 1, now) }
  for change in coalescer.close_at(now, _ => true) { Console.print("{change.action}") }
  for device in coalescer.held_devices() { Console.print("port {device.port} is held") }
  0
}
END
stet release
[ "$(out/main 500 5000)" = "port 1 is held" ]
[ "$(out/main 0 5000)" = "detach" ]
[ "$(out/main 500 0)" = "detach" ]
