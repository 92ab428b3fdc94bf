#!/bin/sh
# Runs README.md's loop in simulated time, behind drivers that take a while to load and unload.
set -e
package=$PWD
scratch=$(mktemp -d)
trap 'rm -rf "$scratch"' EXIT
cd "$scratch"
stet new manager tool empty
cd manager

# It exits with 3 until the package has its grant.
stet add "$package" devices/hotplug || [ $? = 3 ]
echo "  may reveal" >> package.stet

# Where the loop prints a change, it calls a driver instead.
awk '/^```/ { inside = /stet$/ && ++seen == 2; next } inside' "$package/README.md" \
  | sed 's/Console\.print(.*/_ = Drivers.apply(change)/' > src/manager.stet
cat >> src/manager.stet <<'END'

port Drivers {
  apply(change: Change) within forever -> done
}
END
cat > src/manager.tests <<'END'
// Times are in milliseconds, and each port has one device.

import sim
import system { FakeLog }
import tasks

data Raw { ms: Int, action: Action, port: Int, serial: Text = "pen" }

// Its bus hands over a queued event at once, and closes when there's nothing left to wait for.
type Machine {
  start: MonotonicTime,
  script: Deque<Raw>,
  change_takes: Int,
  applied: List<Text> = [],
}

fn Machine.now(self) -> Int { (Clock.monotonic() - @start).ms() }

Machine is Bus {
  fn next(edit self, until: MonotonicTime?) -> Bus.next {
    due = @script.first().map(raw => @start + 1ms * raw.ms)
    wake = due else until else return :closed
    _ = tasks.sleep(min(wake, until else wake) - Clock.monotonic())
    if due is none or Clock.monotonic() < wake { return :quiet }
    raw = @script.pop_front() else return :closed
    :event(Event { action: raw.action, serial: raw.serial.bytes, port: u64(raw.port) })
  }
}

Machine is Drivers {
  fn apply(edit self, change: Change) -> Drivers.apply {
    @applied.push("{change.action} {change.device.port}")
    _ = tasks.sleep(1ms * @change_takes)
    :done
  }
}

fn play(change_takes: Int, script: List<Raw>) -> List<Text> {
  // The scripts have events just as a deadline falls, so only the machine may take time.
  sim.set_max_delay(0ms)
  var machine = Machine { start: Clock.monotonic(), script: Deque(), change_takes }
  for raw in script.sorted_by(raw => raw.ms) { machine.script.push_back(raw) }
  with Bus, Drivers = edit machine, Log = FakeLog.new() { manage() }
  machine.applied
}

// A device attaches at `first`, and reverses every 30 until `last`.
fn jiggle(port: Int, first: Int, last: Int) -> List<Raw> {
  List.filled_by((last - first) / 30 + 1, i => {
    Raw { ms: first + 30 * i, action: if i % 2 == 0 { :attach } else { :detach }, port }
  })
}

// One event for each of `count` ports, `gap` apart.
fn burst(action: Action, first_port: Int, count: Int, ms: Int, gap: Int) -> List<Raw> {
  List.filled_by(count, i => Raw { ms: ms + gap * i, action, port: first_port + i })
}

fn attaches(first_port: Int, count: Int) -> List<Text> {
  List.filled_by(count, i => "attach {first_port + i}")
}

const mouse: List<Raw> = [Raw { ms: 0, action: :attach, port: 2, serial: "mouse" }]

test "a cable that starts to jiggle just as a deadline falls gives one attach" {
  expect play(each(0, 600), mouse + jiggle(1, 100, 2080)) == ["attach 2", "attach 1"]
}

test "devices that come and go while a driver loads aren't mentioned" {
  script = mouse + burst(:attach, 10, 20, 100, gap: 1) + burst(:detach, 10, 20, 130, gap: 1)
  expect play(each(0, 120), script) == ["attach 2"]
}

test "a device that overflows the table, and goes while it's emptied, isn't mentioned" {
  script = burst(:attach, 5000, 1024, 0, gap: 0) + jiggle(1, 50, 80)
  expect play(each(0, 1), script) == attaches(5000, 1024)
}

test "a held device isn't taken to have settled while its events wait in the queue" {
  expect play(each(0, 600), mouse + jiggle(1, 30, 2040)) == ["attach 2"]
}
END
stet test --thorough src/manager.tests
