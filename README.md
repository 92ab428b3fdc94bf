# hotplug
Plugging in a hub or jiggling a cable can send a device manager hundreds of attach and detach events
in a second. This package gathers them for one short window, and hands over only the net changes, so
the manager sees each device come or go once. A device is a serial number and a port together.
It can also hold back a device that flaps for longer than a window, until that device settles,
and tell you when one was replugged.

Add it to your program with `stet add PATH/TO/THIS/FOLDER devices/hotplug`. Then write
`may reveal`, indented, below its entry in your package.stet, which lets it hash with your secret key.

```stet file=window.stet
import clock
import devices/hotplug { Coalescer, Device }

fn main() {
  var coalescer = Coalescer.new(clock.random_key()), attached = Set<Device>()

  coalescer.record(:attach, "keyboard-7F", 1, Clock.monotonic())
  coalescer.record(:attach, "dongle-C4", 2, Clock.monotonic())
  coalescer.record(:detach, "dongle-C4", 2, Clock.monotonic())

  // Do this when the window is due. Only the keyboard is reported.
  for change in coalescer.close(device => attached.has(device)) {
    match change.action {
      :attach => attached.add(change.device)
      :detach => _ = attached.swap_remove(change.device)
    }

    Console.print("{change.action} on port {change.device.port}")
  }
}
```

| Call | What it does |
|-|-|
| `Coalescer.new(key, options)` | Allocates the table. Keep the 32-byte key secret: it stops hostile serial numbers from crowding one bucket. Every byte counts, so a 16-byte secret can go in either half, or in both. |
| `record(action, serial, port, now)` | Adds an event. The first one opens a window. It fails with `:overflow` or `:serial_too_long`, and then changes nothing. |
| `deadline`, `is_due(now)` | Say when to close the window. The package has no timer, so wait for your next event or the deadline, whichever is first. |
| `close(was_attached)` | Ends the window, and returns its changes in a new list, detaches first. `was_attached` says whether you have a device, counting every earlier window's changes. It releases and forgets every device. |
| `close_at(now, was_attached)` | The timed close. It's like `close`, but leaves out the devices that stay held, and remembers those that haven't settled. With holding off, the two are the same. |
| `held_devices()` | Lists the devices that are held, in the order of their earliest events that no close has dealt with. |

Catch both refusals, or one hostile device can stop your manager. After an `:overflow`, call
`close` and record the event again. It then always fits. After `:serial_too_long`, log the event and
go on. demo/main.stet is a manager that does both. It plays a made-up burst, so it has no timer.

| Option | Default | Meaning |
|-|-|-|
| `window` | 100ms | How long after its first event a window is due |
| `capacity` | 1024 | How many different devices can be tracked at once, counting those that are remembered |
| `max_serial_size` | 378 | The longest serial number, in bytes. The default fits any USB string, as UTF-8 |
| `settle_time` | 0s | How long a flapping device has to be quiet to be released. Zero or less turns holding off |
| `longest_hold` | 5s | How long after the flap that began its hold a device is released anyway |
| `report_replugs` | false | Whether to report a device of yours that detaches and then attaches again. It also changes the order of attaches |

The table takes about `capacity * (max_serial_size + 48)` bytes. For each device, holding adds at
most 32, and replugs add 9. In bench/main.stet, recording an event with a 16-byte serial number
took 20 to 60 ns among 127 devices, and 100 to 230 ns among a million, with holding and replugs off
or on. To build that or the demo, run `stet build bench/main.stet -o tmp/bench` or
`stet build demo/main.stet -o tmp/demo`.

## Holding back a loose cable
A device *flaps* when an event reverses its previous one, less than `settle_time` after it. It's
then held, and no other device waits for it. `close_at` releases it when any of these is true, and
reports its latest event if that's news to you.
- `settle_time` has passed since its latest event.
- `longest_hold` has passed since the flap that began its hold.
- Its latest event is a detach, and this close reports an attach on its port.

To notice a slow flap, `close_at` remembers every device until `settle_time` has passed since its
latest event. While any is remembered there's a `deadline`, even with no new events. Any call to
`record` or a close can move it, earlier or later, so read it again before each wait.

```stet file=manager.stet
import clock
import devices/hotplug { Action, Change, Coalescer, Device, Options }

data Event { action: Action, serial: List<u8>, port: u64 }

// Your source of events. It hands over a queued one at once, even after `until`. Otherwise it waits
// for one, and answers `:quiet` once `until` has come.
port Bus {
  next(until: MonotonicTime?) within forever -> event(Event) | quiet | closed
}

fn manage() {
  options = Options { settle_time: 500ms }
  var coalescer = Coalescer.new(clock.random_key(), options), attached = Set<Device>()
  var catch_up_until = MonotonicTime.distant_past()
  loop {
    answer = Bus.next(coalescer.deadline)
    now = Clock.monotonic()
    is_catching_up = answer is :event(_) and now < catch_up_until

    // This comes first, and after every wait, so that a busy bus can't put off a close.
    if coalescer.is_due(now) and not is_catching_up {
      changes = coalescer.close_at(now, device => attached.has(device))
      apply(edit attached, changes)
      held = coalescer.held_devices()
      for device in held { Log.line("port {device.port} may be loose") }

      // A held device looks settled while its events are queued, so give the queue one window.
      if not held.is_empty() { catch_up_until = Clock.monotonic() + options.window }
    }

    match answer {
      :event(event) => record_now(edit coalescer, event) catch refusal {
        match refusal {
          :overflow => {
            // Only the plain close is sure to make room.
            release_all(edit coalescer, edit attached)
            record_now(edit coalescer, event)
          }
          :serial_too_long => Log.line("ignored a device on port {event.port}: {refusal}")
        }
      }
      :quiet | :timed_out => {}
      :closed | :canceled | :malformed => break
    }
  }

  release_all(edit coalescer, edit attached)
}

// This reads the clock itself, since a time from before `apply` could open a window that's overdue.
fn record_now(edit coalescer: Coalescer, event: Event) {
  coalescer.record(event.action, event.serial, event.port, Clock.monotonic())
}

fn release_all(edit coalescer: Coalescer, edit attached: Set<Device>) {
  changes = coalescer.close(device => attached.has(device))
  apply(edit attached, changes)
}

fn apply(edit attached: Set<Device>, changes: [Change]) {
  for change in changes {
    match change.action {
      :attach => attached.add(change.device)
      :detach => _ = attached.swap_remove(change.device)
    }

    Console.print("{change.action} on port {change.device.port}")
  }
}
```

Events queue up while you load and unload drivers. If you write your own loop, take care of these.
- **Read the clock just before each `record`,** including the one after an overflow. A time from
  before you applied changes opens a window that's overdue already. Each queued event then gets a
  close of its own, and nothing is coalesced. Don't use the bus's own time stamps either, if you ask
  `is_due` by the clock.
- **Ask `is_due` after every wait, before you record the event.** If you only close when the bus is
  quiet, a busy one can put that off for ever.
- **If a close leaves devices held, record what's queued before the next one.** Their settle times
  run on while you're busy, so a cable that's still jiggling would be released as settled. Allow one
  window for that, counted from when you're free, and no longer.

## Reloading a driver after a reset
A device that resets drops off the bus and comes back, which leaves its driver with a dead handle.
With `report_replugs` on, either close reports that as a *replug*: an attach whose `is_replug` is
true. You get one when you have the device, its latest event is an attach, and it has a detach that
no close has dealt with. However often it bounced, that's one replug. In the order of changes, and
in releasing a held detach on its port, it counts as an attach.

With `report_replugs` on, a close lists all its attaches, marked or not, in the order that their
devices *last came back*. So if your bus finds a hub before its devices, a close that reports both
has the hub first. Among a device's events that no close has dealt with, it last came back at the
first attach after its latest detach, or at its first attach if it has no detach. A repeated attach
moves nothing, and the order is that of recording, whatever the times.

```stet file=reset.stet
import clock
import devices/hotplug { Coalescer, Device, Options }

fn main() {
  var coalescer = Coalescer.new(clock.random_key(), Options { report_replugs: true })
  attached = Set.of([Device { serial: "pen".bytes, port: 1 }])

  coalescer.record(:detach, "pen", 1, Clock.monotonic())
  coalescer.record(:attach, "pen", 1, Clock.monotonic())

  for change in coalescer.close(device => attached.has(device)) {
    task = match change.action {
      :attach if change.is_replug => "reload"
      :attach => "load"
      :detach => "unload"
    }

    Console.print("{task} the driver on port {change.device.port}")
  }
}
```

## Limits
- **An attach and then a detach don't always cancel.** If you already had the device, the detach is
  reported, or you'd keep a device that's gone.
- **By default, a replug within one window isn't mentioned,** though the device may have lost power
  and state. Nor is a swap, on one port, of two devices whose serial numbers are the same or both
  empty. With `report_replugs` on, both are reported as replugs.
- **A replug needs its detach.** If the bus loses that, or it's refused and you don't record it
  again, the attach looks like a repeat, and is silent.
- **A device can be reported before its hub.** The package doesn't know which device is behind which
  hub. It promises only that detaches come before attaches, each in the order of its device's
  earliest event that no close has dealt with. A close deals with all that it doesn't leave held.
  With `report_replugs` on, attaches are in the order of coming back instead. A hub then follows any
  of its devices that the bus doesn't bring back after it.
- **Events cancel, and are put in order, only within a window or a hold.** If a deadline or an
  overflow falls between two events, you can hear of a device that came and went, or of an attach
  before the detach that frees its port.
- **A device whose events cancel out keeps its room until the window is closed.** Choose a `capacity`
  for every device that may have an event in one window. If more than that bounce in turn, each
  window overflows, and nothing may be coalesced.
- **If you queue changes, `was_attached` must count what's queued.** Otherwise, while a device's
  attach is in your queue, its detach is dropped with no warning, and you keep a device that's gone.

With holding on, there are these too.
- **A flap is only noticed at the reversal.** If a close falls before that, you've heard of the
  first event already, so a slow flap can give two changes.
- **You're out of date on a held device.** You may keep a driver for one that has gone. A sound
  device that's unplugged and replugged within `settle_time` is held too, and if it ends as you last
  heard, you never hear of it, unless `report_replugs` is on.
- **A held device's replug waits for its release.** A quick reset is a flap, so its driver keeps the
  dead handle until the device settles or `longest_hold` runs out.
- **A hold can outlast `longest_hold` by two windows,** and by more if you close late, or give times
  that run backwards. Such a time counts as a negative gap, so it makes a reversal a flap, and
  brings no release nearer.
- **A cable that never settles can still give a change** each time that `longest_hold` runs out. One
  whose reversals are `settle_time` or more apart is never held.
- **An arrival can come before a held departure from another port.** So a device that moves can be
  on two ports for a while, and the devices behind a held hub can be reported without it.
- **Remembered devices take up room.** Choose a `capacity` for every device that may have an event
  within `settle_time` and two windows, plus the time that you may spend applying a close's changes.
  The `close` after an overflow ends every hold, and forgets every device, as does any other call of
  it.
- **`close_at` allocates, and takes time for every remembered device,** whether or not it had an
  event. In the benchmark, that was 75 ns each among 128 devices, and 380 ns among a million. With a
  `window` of zero, you pay it at every event.

## What's proved
The first three lists are about a manager, and their claims are in proved.stet. They apply if:
- The manager starts with any Set of devices, and changes it only by applying each close's changes.
  One that also finds or drops devices by itself has only the last list, on single calls.
- It handles refusals as described above.
- The device's serial number fits `max_serial_size`. A longer one is never reported, even if you
  have that device and it detaches. It affects no other device.

**With holding off,** whichever close you use:
- Applying the changes leaves the same devices as applying every raw event in order, however
  deadlines and overflows cut the events into windows. Events may repeat or contradict each other.
- A device that wasn't attached, and whose last event in a window is a detach, isn't mentioned. One
  that really came or went is.
- A window mentions a device at most once, and only if it came, went or was replugged.
- A window reports a replug exactly when `report_replugs` is on, and a device that the manager has
  detaches in that window and ends it attached.
- All of a window's detaches come before all of its attaches. Each kind comes in the order that its
  devices were first seen in the window, except that with `report_replugs` on, attaches come in the
  order that their devices last came back.
- `is_due` turns true one window's length after the first event that was accepted, whatever events
  follow, and stays true until the window is closed.

**With holding on:**
- After a timed close, the manager agrees with the raw events on every device that isn't held, and
  a plain close would bring the rest into line. That's so whatever the times of events and closes.
- If the events' times don't run backwards, and the manager makes a timed close at each deadline, no
  hold outlasts `longest_hold` by more than two windows. A negative length counts as zero.
- A timed close doesn't mention a device that it leaves held.
- Before an arrival in a timed close, the manager has heard of every device that went, except those
  that stay held. None of those was on the arrival's port.
- The deadline after a timed close is later than that close, so the manager doesn't spin.

**With `report_replugs` on,** and holding off or on:
- No handle is left dead. If a detach is recorded for a device that the manager has, the manager
  hears a detach or a replug from the first close that doesn't leave the device held.
- No driver is reloaded for nothing. A replug only comes for a device that has detached since the
  manager got it, and since its last replug.
- A close never reverses the order in which the bus last brought two devices back, however many
  closes they were held through. Refused events don't count.

**Of single calls,** however the manager behaves:
- `record` refuses an event exactly when its serial number is too long, or its device is new and the
  table is at capacity, counting remembered devices. A refusal changes nothing.
- The first event after a close sets the deadline, and later events don't move it.
- An event starts a hold exactly when it's a flap and no hold is running. It never ends or restarts
  one, and affects no other device.
- `close_at` releases exactly the devices that meet one of the three rules under "Holding back a
  loose cable".
- A close reports a device's latest event exactly when no earlier close has dealt with that event,
  the device isn't left held, and it's news to you or a replug. No device is reported twice.
- With `report_replugs` off, neither close marks a change as a replug.
- A close lists detaches first. Within each kind, a device's place is that of its earliest event
  that no close has dealt with. `held_devices` lists just the held devices, each once, in the order
  of those events.
- With `report_replugs` on, attaches have an order of their own instead. An attach puts its device
  last in it, unless the device's latest event is an attach that no close has dealt with. No event
  moves another device, and a timed close keeps the order of those that stay held.
- `close_at` remembers exactly the devices whose settle time hasn't passed, and none with holding
  off. The deadline is then the first moment at which one's settle time or longest hold runs out,
  but no sooner than a window after the close. If none is remembered, there's no deadline.
- `close` leaves no device held or remembered.
- In every window, a device's bucket comes from SipHash-1-3 of its whole port and serial number,
  keyed with the first 16 bytes of the SHA-256 of your whole key. There are at least twice as many
  buckets as `capacity`.
- `record` never allocates or frees memory, and always ends.
- No call panics, unless memory runs out in `new`, `held_devices` or a close, or your own
  `was_attached` panics.

## Where the proofs stop
- That nobody can crowd a bucket without the key isn't proved. It rests on SipHash-1-3 and SHA-256,
  and on at least half of your key being random and secret.
- Your `was_attached` has to say truly whether you have the device. Nothing checks that.
- What a close returns is proved for the `was_attached` functions in this repository, such as a
  lookup in a Set.
- Your own build doesn't check again what a close returns, or that `record` stays off the heap,
  unless you claim those there. test/importer.sh shows how. A JavaScript build never checks the
  heap.
- A deadline that would be past the clock's last moment falls on that moment, so it comes early.
- The system may still take time to map a part of the table when `record` first touches it.
- Nothing closes a window for you. A manager that never asks `is_due` can keep one open forever.
- The proofs assume the claims of Stet's standard library, including its SipHash and SHA-256.

## What's only tested
- The default options are those in the table above.
- Devices are spread over the buckets when they were chosen to collide under another key, even one
  that shares either half with yours or is any single bit away, and when their serial numbers or
  ports are nearly the same.
- `record` doesn't search the whole table. At the default capacity, and at others from 1 to 4096, it
  never finds a device that the test has taken out of its bucket. Tables with room for a million
  devices are tested by a time limit.
- Neither close sweeps the whole table. The test is that time limit, so it wouldn't notice a sweep
  of small tables only.
- A program that says `must not panic` and `must terminate` can add the package, and be released.
- A refusal's message names the option that caused it.
- The loop above gives one change for a loose cable, and handles both refusals. Behind drivers that
  take up to six seconds, its changes take account of every event that queued up, and a busy bus
  puts off a close by no more than the window that it has to catch up.
- The example of a reset reloads its driver.
- The demo's manager loses no event whose serial number fits, and logs the others.
- The benchmark's windows of up to a million devices give the right changes. The figures for time
  and memory above aren't checked.

## What's checked at run time
Only that `capacity` is at least 1 and less than 2^32. That's done in your code, where you build the
`Options`, and panics if it fails. Use `Capacity.of(n)` for a number from outside.
