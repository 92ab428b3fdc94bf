#!/bin/sh
# Releases README.md's manager, and tests its loop in simulated time, behind quick and slow drivers.
set -e
. test/support/scratch.sh

# It waits, so it can't say `must terminate`.
readme_block manager.stet > "$scratch/shown.stet"
{ printf 'must not panic\n\n'; cat "$scratch/shown.stet"; } > src/main.stet
stet release
out/main

# For the tests, the loop calls a driver after it prints each change.
sed 's/^\( *\)Console\.print(.*/&\n\1_ = Drivers.apply(change)/' "$scratch/shown.stet" \
  > src/main.stet
readme_block manager.out > src/shown.txt
cat >> src/main.stet <<'END'

port Drivers {
  apply(change: Change) within forever -> done
}

type QuickDrivers {}

QuickDrivers is Drivers {
  fn apply(self, _change: Change) -> Drivers.apply { :done }
}

default Drivers = QuickDrivers {}
END
cat > src/main.tests <<'END'
// Times are in milliseconds, and each port has one device.

import random
import sim
import system { FakeLog, FakeStdout }

const shown: [u8] = embed "shown.txt"

test "the example prints what README.md shows" {
  sim.set_max_delay(0ms)
  var stdout = FakeStdout.new(), log = FakeLog.new()
  code = with Console = edit stdout, Log = edit log { main() }
  expect code == 0
  lines = shown.utf8_lossy().lines().map(line => copy line)
  expect printed_to(stdout) == lines.filter(line => not line.contains("loose"))
  expect log.lines == lines.filter(line => line.contains("loose"))
}

fn printed_to(stdout: FakeStdout) -> List<Text> {
  stdout.out.utf8_lossy().lines().map(line => copy line)
}

data Raw { ms: Int, action: Action, port: Int, serial: Text = "pen" }

fn bus_of(script: List<Raw>) -> ScriptedBus {
  var bus = ScriptedBus { start: Clock.monotonic() }
  for raw in script.sorted_by(raw => raw.ms) {
    bus.add(1ms * raw.ms, raw.action, raw.serial, u64(raw.port))
  }

  bus
}

// Returns what the manager printed, and what it logged.
fn output_of(script: List<Raw>) -> (List<Text>, List<Text>) {
  var stdout = FakeStdout.new(), log = FakeLog.new()
  with Bus = bus_of(script), Console = edit stdout, Log = edit log { manage() }
  (printed_to(stdout), log.lines)
}

test "a loose cable gives one change, and no other device waits for it" {
  (printed, logged) = output_of(jiggle(1, 0, 1980) + [Raw { ..mouse[0], ms: 250 }])
  expect printed == ["attach on port 2", "attach on port 1"]
  expect Set.of(logged).keys() == ["port 1 may be loose"]
}

test "an overflow loses no event, and a serial number that's too long stops nothing" {
  too_long = Raw { ms: 0, action: :attach, port: 9999, serial: "x".repeat(379) }
  crowd = List.filled_by(1025, port => Raw { ms: port / 4, action: :attach, port })
  (printed, logged) = output_of([too_long] + crowd)
  expect printed == List.filled_by(1025, port => "attach on port {port}")
  expect logged.size == 1 and logged[0].contains("port 9999")
}

// `as_of` is when the bus last answered, which is when the change's close was made.
data Applied { action: Action, port: Int, as_of: Int }

// Takes time to hand over each of its bus's events, and to apply each change.
type SlowMachine {
  bus: ScriptedBus,
  change_takes: Int,
  event_takes: Int,
  answered: Int = 0,
  applied: List<Applied> = [],
}

SlowMachine is Bus {
  fn next(edit self, until: MonotonicTime?) -> Bus.next {
    answer = @bus.next(until)
    if answer is :event(_) { _ = tasks.sleep(1ms * @event_takes) }
    @answered = (Clock.monotonic() - @bus.start).ms()
    answer
  }
}

SlowMachine is Drivers {
  fn apply(edit self, change: Change) -> Drivers.apply {
    port = Int(change.device.port)
    @applied.push(Applied { action: change.action, port, as_of: @answered })
    _ = tasks.sleep(1ms * @change_takes)
    :done
  }
}

fn run(change_takes: Int, script: List<Raw>, event_takes: Int = 0) -> List<Applied> {
  // The scripts have events just as a deadline falls, so only the machine may take time.
  sim.set_max_delay(0ms)
  var machine = SlowMachine { bus: bus_of(script), change_takes, event_takes }
  with Bus, Drivers = edit machine, Console = FakeStdout.new(), Log = FakeLog.new() { manage() }
  machine.applied
}

fn play(change_takes: Int, script: List<Raw>) -> List<Text> {
  run(change_takes, script).map(change => "{change.action} {change.port}")
}

// A device attaches at `first`, and reverses every 30 until `last`.
fn jiggle(port: Int, first: Int, last: Int) -> List<Raw> {
  List.filled_by((last - first) / 30 + 1, i => {
    Raw { ms: first + 30 * i, action: if i % 2 == 0 { :attach } else { :detach }, port }
  })
}

// One event for each of `count` ports, `gap` apart.
fn burst(action: Action, first_port: Int, count: Int, ms: Int, gap: Int) -> List<Raw> {
  List.filled_by(count, i => Raw { ms: ms + gap * i, action, port: first_port + i })
}

fn attaches(first_port: Int, count: Int) -> List<Text> {
  List.filled_by(count, i => "attach {first_port + i}")
}

const mouse: List<Raw> = [Raw { ms: 0, action: :attach, port: 2, serial: "mouse" }]

test "a cable that starts to jiggle just as a deadline falls gives one attach" {
  expect play(each(0, 600), mouse + jiggle(1, 100, 2080)) == ["attach 2", "attach 1"]
}

test "devices that come and go while a driver loads aren't mentioned" {
  script = mouse + burst(:attach, 10, 20, 100, gap: 1) + burst(:detach, 10, 20, 130, gap: 1)
  expect play(each(0, 120), script) == ["attach 2"]
}

test "a device that overflows the table, and goes while it's emptied, isn't mentioned" {
  script = burst(:attach, 5000, 1024, 0, gap: 0) + jiggle(1, 50, 80)
  expect play(each(0, 1), script) == attaches(5000, 1024)
}

test "a held device isn't taken to have settled while its events wait in the queue" {
  expect play(each(0, 600), mouse + jiggle(1, 30, 2040)) == ["attach 2"]
}

// However long the drivers take, no close reports what the bus had already taken back.
test "every change is up to date when its close is made, and none is lost" {
  var rng = random.new(each(0..100)), script = List<Raw>(), ms = 1
  change_takes = each(0, 1, 50, 100, 120, 600, 6000)

  // A crowd fills the table, so that the next device overflows it.
  if rng.below(10) == 0 { script = burst(:attach, 5000, 1024, 0, gap: 0) }

  // Most pauses are round, so that events often come just as a deadline falls.
  ports = 1 + rng.below(6)
  for _ in 0..rng.below(80) {
    ms += [0, 0, 10, 10, 30, 50, 100, 500, rng.below(200)][rng.below(9)]
    script.push(Raw { ms, action: Action.all[rng.below(2)], port: rng.below(ports) })
  }

  var has = Set<Int>()
  for Applied { action, port, as_of } in run(change_takes, script) {
    expect latest_action(script, port, before: as_of) == action
    expect has.has(port) == (action is :detach)
    if action is :attach { has.add(port) } else { _ = has.swap_remove(port) }
  }

  for raw in script {
    expect has.has(raw.port) == (latest_action(script, raw.port, before: ms + 1) == Action.attach)
  }
}

fn latest_action(script: [Raw], port: Int, before: Int) -> Action? {
  script.last_where(raw => raw.port == port and raw.ms < before)?.action
}

// The pen is held from 60, and settles at 590. The flood takes three seconds to hand over.
test "a bus that always has an event puts off no close, even if they're all refused" {
  serial = each(copy "cam", "x".repeat(379))
  flood = List.filled(3000, Raw { ms: 95, action: :detach, port: 9, serial })
  change_takes = each(0, 600)
  applied = run(change_takes, mouse + jiggle(1, 30, 90) + flood, event_takes: 1)
  expect applied.map(change => change.port) == [2, 1]

  // The mouse's window opened at 1. The pen may wait one window more than it has to.
  expect applied[0].as_of == 101
  expect applied[1].as_of <= max(591, 101 + change_takes) + 101
}

test "devices that were reported long ago leave room for those that queued up behind them" {
  comers = burst(:attach, 10, 50, 600, gap: 1) + burst(:detach, 10, 50, 650, gap: 1)
  expect play(each(0, 1), burst(:attach, 5000, 1000, 0, gap: 0) + comers) == attaches(5000, 1000)
}
END
stet test --thorough src/main.tests
