#!/bin/sh
# Releases managers that import the package, under the strictest `must` lines. An importer proves
# the package's guards, loops and claims again, and takes less for granted than the package's own
# `stet prove` does.
set -e
. test/support/scratch.sh

printf 'must not panic\nmust terminate\n\n' > src/main.stet
readme_block reset.stet >> src/main.stet
stet release
shown=$(readme_block reset.out)
[ "$(out/main)" = "$shown" ]

# A manager that makes every call, with any options, and claims the package's rules of its own code.
cat > src/main.stet <<'END'
must not panic
must terminate

import clock
import devices/hotplug { Action, Capacity, Change, Coalescer, Options, Refusal }

fn on_event(edit coalescer: Coalescer, action: Action, serial: [u8], port: u64, now: MonotonicTime)
    fails Refusal {
  claim never allocates
  claim never frees

  coalescer.record(action, serial, port, now)
}

fn on_deadline(edit coalescer: Coalescer, busy_ports: [u64]) -> List<Change> {
  claim result.all_distinct(change => change.device)
  claim every change: Change {
    last = (old coalescer).last_action(change.device.serial, change.device.port)
    change.is_replug
      or result.has(change)
        == (last == some(change.action)
          and busy_ports.has(change.device.port) == (change.action is :detach))
  }

  claim (old coalescer).options().report_replugs or result.all(change => not change.is_replug)

  coalescer.close(device => busy_ports.has(device.port))
}

fn main() -> u8 {
  [capacity, max_serial_size, window] = Env.args() else return 2
  options = Options {
    capacity: Capacity.of(capacity.to_int() else return 2) else return 2,
    max_serial_size: u16.of(max_serial_size.to_int() else return 2) else return 2,
    window: Duration.from_ms(window.to_int() else return 2),
  }

  var coalescer = Coalescer.new(clock.random_key(), options)
  for port in [u64(1), 2, 3] {
    on_event(edit coalescer, :attach, "pen", port, Clock.monotonic()) catch refusal {
      Console.print("{refusal}")
    }
  }

  if coalescer.deadline is some(deadline) and coalescer.is_due(deadline) {
    for change in on_deadline(edit coalescer, [1]) { Console.print("port {change.device.port}") }
  }

  0
}
END
stet release
[ "$(out/main 2 3 100)" = "the window already has as many devices as its capacity allows
port 2" ]
