#!/bin/sh
# Does as importer.sh does, for a manager that turns holding on.
set -e
. test/support/scratch.sh

# It makes the calls for holding, with any lengths of time. The last `was_attached` has an effect,
# so the package has to be proved to end without the claims on what a close returns.
cat > src/main.stet <<'END'
must not panic
must terminate

import clock
import devices/hotplug { Action, Coalescer, Options }

fn main() -> u8 {
  [settle_time, longest_hold] = Env.args() else return 2
  options = Options {
    settle_time: Duration.from_ms(settle_time.to_int() else return 2),
    longest_hold: Duration.from_ms(longest_hold.to_int() else return 2),
  }

  var coalescer = Coalescer.new(clock.random_key(), options)
  now = Clock.monotonic()
  for action in [Action.attach, :detach] { coalescer.record(action, "pen", 1, now) }
  for change in coalescer.close_at(now, _ => true) { Console.print("{change.action}") }
  for device in coalescer.held_devices() { Console.print("port {device.port} is held") }
  _ = coalescer.close(device => {
    Console.print("asked about port {device.port}")
    true
  })

  0
}
END
stet release
[ "$(out/main 500 5000)" = "port 1 is held
asked about port 1" ]
[ "$(out/main 0 5000)" = "detach" ]
[ "$(out/main 500 0)" = "detach" ]
