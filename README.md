# hotplug
Plugging in a hub or jiggling a cable can send a device manager hundreds of attach and detach events
in a second. This package gathers them for one short window, and hands over only the net changes, so
the manager sees each device come or go once. A device is a serial number and a port together.

Add it to your program with `stet add PATH/TO/THIS/FOLDER devices/hotplug`. Then write
`may reveal`, indented, below its entry in your package.stet, which lets it hash with your secret key.

```stet
import clock
import devices/hotplug { Coalescer, Device }

fn main() {
  var coalescer = Coalescer.new(clock.random_key()), attached = Set<Device>()

  coalescer.record(:attach, "keyboard-7F", 1, Clock.monotonic())
  coalescer.record(:attach, "dongle-C4", 2, Clock.monotonic())
  coalescer.record(:detach, "dongle-C4", 2, Clock.monotonic())

  // Do this when the window is due. Only the keyboard is reported.
  for change in coalescer.close(device => attached.has(device)) {
    match change.action {
      :attach => attached.add(change.device)
      :detach => _ = attached.swap_remove(change.device)
    }

    Console.print("{change.action} on port {change.device.port}")
  }
}
```

| Call | What it does |
|-|-|
| `Coalescer.new(key, options)` | Allocates the table. Keep the 32-byte key secret: it stops hostile serial numbers from crowding one bucket. Every byte counts, so a 16-byte secret can go in either half, or in both. |
| `record(action, serial, port, now)` | Adds an event. The first one opens a window. It fails with `:overflow` or `:serial_too_long`, and then changes nothing. |
| `deadline`, `is_due(now)` | Say when to close the window. The package has no timer, so wait for your next event or the deadline, whichever is first. |
| `close(was_attached)` | Ends the window, and returns its changes in a new list, detaches first. `was_attached` says whether you have a device, counting every earlier window's changes. |

Catch both refusals, or one hostile device can stop your manager. After an `:overflow`, close the
window and record the event again. It then always fits. After `:serial_too_long`, log the event and
go on. demo/main.stet is a manager that does both. It plays a made-up burst, so it has no timer.

| Option | Default | Meaning |
|-|-|-|
| `window` | 100ms | How long after its first event a window is due |
| `capacity` | 1024 | How many different devices one window can track |
| `max_serial_size` | 378 | The longest serial number, in bytes. The default fits any USB string, as UTF-8 |

The table takes about `capacity * (max_serial_size + 48)` bytes. In bench/main.stet, recording an
event with a 16-byte serial number took 30 to 40 ns among 127 devices, and 210 ns among a million.
To build that or the demo, run `stet build bench/main.stet -o tmp/bench` or
`stet build demo/main.stet -o tmp/demo`.

## Limits
- **An attach and then a detach don't always cancel.** If you already had the device, the detach is
  reported, or you'd keep a device that's gone.
- **A replug within one window isn't mentioned,** though the device may have lost power and state.
  Nor is a swap, on one port, of two devices whose serial numbers are the same or both empty.
- **A device can be reported before its hub.** The package doesn't know which device is behind which
  hub. It promises only that detaches come before attaches, each in first-seen order.
- **Events cancel, and are put in order, only within a window.** If a deadline or an overflow falls
  between two events, you can hear of a device that came and went, or of an attach before the detach
  that frees its port.
- **A device whose events cancel out keeps its room until the window is closed.** Choose a `capacity`
  for every device that may have an event in one window. If more than that bounce in turn, each
  window overflows, and nothing may be coalesced.
- **If you queue changes, `was_attached` must count what's queued.** Otherwise, while a device's
  attach is in your queue, its detach is dropped with no warning, and you keep a device that's gone.

## What's proved
These are in proved.stet, for a manager that keeps its devices in a Set, and that handles refusals
as described above.
- Applying the changes leaves the same devices as applying every raw event in order, however
  deadlines and overflows cut the events into windows. Events may repeat or contradict each other.
  A device whose serial number is too long stays as it was, and affects no other.
- A device that wasn't attached, and whose last event in a window is a detach, isn't mentioned. One
  that really came or went is.
- A window mentions a device at most once, only if it had an event, and never tells the manager what
  it already knows.
- All of a window's detaches come before all of its attaches. So a manager that applies the changes
  in order has heard of every device that went in that window before it hears of one that came.
- Among the detaches, and among the attaches, changes come in the order that their devices were
  first seen in the window.
- `is_due` is true from one window's length after the first event that was accepted, whatever events
  follow, and until the window is closed. It's false before that, except at the clock's last moment.

These are claims on the calls themselves.
- `record` refuses an event exactly when its serial number is too long, or its device is new and the
  window is at capacity. A refusal changes nothing.
- A window's first event sets its deadline, and later events don't move it.
- In every window, a device's bucket comes from SipHash-1-3 of its whole port and serial number,
  keyed with the first 16 bytes of the SHA-256 of your whole key. There are at least twice as many
  buckets as `capacity`.
- `record` never allocates or frees memory, and always ends.
- No call panics, unless memory runs out in `new` or `close`, or your own `was_attached` panics.

## Where the proofs stop
- That nobody can crowd a bucket without the key isn't proved. It rests on SipHash-1-3 and SHA-256,
  and on at least half of your key being random and secret.
- Your `was_attached` has to say truly whether you have the device. Nothing checks that.
- What `close` returns, and that `record` doesn't use the heap, are checked in this repository, and
  not again in your program unless you claim them there. test/importer.sh shows how. A JavaScript
  build never checks the heap.
- The system may still take time to map a part of the table when `record` first touches it.
- Nothing closes a window for you. A manager that never asks `is_due` can keep one open forever.
- The proofs assume the claims of Stet's standard library, including its SipHash and SHA-256.

## What's only tested
- The default options are those in the table above.
- Devices are spread over the buckets when they were chosen to collide under another key, even one
  that shares either half with yours or is any single bit away, and when their serial numbers or
  ports are nearly the same.
- `record` doesn't search the whole table. At the default capacity, and at others from 1 to 4096, it
  never finds a device that the test has taken out of its bucket. Tables with room for a million
  devices are tested by a time limit.
- `close` doesn't sweep the whole table. The test is that time limit, so it wouldn't notice a sweep
  of small tables only.
- A program that says `must not panic` and `must terminate` can add the package, and be released.
- A refusal's message names the option that caused it.
- The demo's manager loses no event whose serial number fits, and logs the others.
- The benchmark's windows of up to a million devices give the right changes. The figures for time
  and memory above aren't checked.

## What's checked at run time
Only that `capacity` is at least 1 and less than 2^32. That's done in your code, where you build the
`Options`, and panics if it fails. Use `Capacity.of(n)` for a number from outside.
