# hotplug
Plugging in a hub or jiggling a cable can send a device manager hundreds of attach and detach events
in a second. This package sits in front of the manager. It gathers the events for one short window,
and hands over only the net changes, so the manager sees each device come or go once. If you ask, it
also holds back a device on a loose cable until it settles, and tells you when one was replugged.

## Running a manager
A manager records each event, waits for the window's deadline, closes the window, and applies the
changes that it gets back. To try one, make a program and add the package to it:

```sh
stet new manager tool empty
cd manager
stet add PATH/TO/THIS/FOLDER devices/hotplug
echo "  may reveal" >> package.stet
```

`stet add` says that it isn't ready until the package has that last line, which lets it hash with
your secret key. Now save this as src/main.stet, and run `stet run`.

```stet file=manager.stet
import clock
import tasks
import devices/hotplug { Action, Change, Coalescer, Device, Options }

data Event { action: Action, serial: List<u8>, port: u64 }

// Your source of events. It hands over a queued one at once, even after `until`. Otherwise it waits
// for one, and answers `:quiet` once `until` has come.
port Bus {
  next(until: MonotonicTime?) within forever -> event(Event) | quiet | closed
}

fn manage() {
  // A settle time turns on holding, which is for loose cables. Leave it out to just coalesce.
  options = Options { settle_time: 500ms }
  var coalescer = Coalescer.new(clock.random_key(), options), attached = Set<Device>()
  var catch_up_until = MonotonicTime.distant_past()
  loop {
    answer = Bus.next(coalescer.deadline)
    now = Clock.monotonic()
    is_catching_up = answer is :event(_) and now < catch_up_until

    // This comes first, and after every wait, so that a busy bus can't put off a close.
    if coalescer.is_due(now) and not is_catching_up {
      changes = coalescer.close_at(now, device => attached.has(device))
      apply(edit attached, changes)
      held = coalescer.held_devices()
      for device in held { Log.line("port {device.port} may be loose") }

      // A held device looks settled while its events are queued, so give the queue one window.
      if not held.is_empty() { catch_up_until = Clock.monotonic() + options.window }
    }

    match answer {
      :event(event) => record_now(edit coalescer, event) catch refusal {
        match refusal {
          :overflow => {
            // Only the plain close is sure to make room.
            close_and_apply(edit coalescer, edit attached)
            record_now(edit coalescer, event)
          }
          :serial_too_long => Log.line("ignored a device on port {event.port}: {refusal}")
        }
      }
      :quiet | :timed_out => {}
      :closed | :canceled | :malformed => break
    }
  }

  close_and_apply(edit coalescer, edit attached)
}

// This reads the clock itself, since a time from before `apply` could open a window that's overdue.
fn record_now(edit coalescer: Coalescer, event: Event) {
  coalescer.record(event.action, event.serial, event.port, Clock.monotonic())
}

fn close_and_apply(edit coalescer: Coalescer, edit attached: Set<Device>) {
  changes = coalescer.close(device => attached.has(device))
  apply(edit attached, changes)
}

fn apply(edit attached: Set<Device>, changes: [Change]) {
  for change in changes {
    match change.action {
      :attach => attached.add(change.device)
      :detach => _ = attached.swap_remove(change.device)
    }

    Console.print("{change.action} on port {change.device.port}")
  }
}

// This stands in for a real bus. It plays each event at its time, and closes once the manager has
// nothing left to wait for.
type ScriptedBus { start: MonotonicTime, script: Deque<(Duration, Event)> = Deque() }

fn ScriptedBus.add(edit self, after: Duration, action: Action, serial: Str, port: u64) {
  @script.push_back((after, Event { action, serial: serial.bytes, port }))
}

ScriptedBus is Bus {
  fn next(edit self, until: MonotonicTime?) -> Bus.next {
    due = @script.first().map(((after, _)) => @start + after)
    wake = due else until else return :closed
    _ = tasks.sleep(min(wake, until else wake) - Clock.monotonic())
    if due is none or Clock.monotonic() < wake { return :quiet }
    (_, event) = @script.pop_front() else return :closed
    :event(event)
  }
}

fn main() {
  var bus = ScriptedBus { start: Clock.monotonic() }
  bus.add(0ms, :attach, "disk", 2)
  bus.add(10ms, :detach, "disk", 2)
  bus.add(20ms, :attach, "disk", 2)
  bus.add(50ms, :attach, "keyboard", 1)
  bus.add(1000ms, :attach, "dongle", 3)
  bus.add(1010ms, :detach, "dongle", 3)
  bus.add(2000ms, :detach, "keyboard", 1)
  with Bus = edit bus { manage() }
}
```

It runs for under three seconds, and prints this. The two warnings go to standard error.

```text file=manager.out
attach on port 1
port 2 may be loose
attach on port 2
port 3 may be loose
detach on port 1
```

The keyboard is reported when the first window closes. The disk bounced, so it's held back until it
has settled, and then gives one attach. The dongle came and went, so it gives no change at all. For
your own manager, replace `ScriptedBus` with your bus, and load and unload drivers in `apply`.

## Windows and changes
A *device* is a serial number and a port together. The serial number is any bytes, and the port is a
64-bit number that you choose, such as a packed bus path. So a device that moves detaches from one
port, and attaches to another.

The first event after a close opens a *window*, and sets a deadline that later events don't move.
Each event then *waits* for the next close. A close looks at the latest event of each device that
has any waiting, and reports it as a *change* if it's news to you. An attach is news if you don't
have the device, and a detach is news if you do.

| Call | What it does |
|-|-|
| `Coalescer.new(key, options)` | Allocates the table of devices. Keep the 32-byte key secret, since it stops hostile serial numbers from crowding one of the table's buckets. Every byte counts, so a 16-byte secret can go in either half, or in both. |
| `record(action, serial, port, now)` | Adds an event, or refuses it and changes nothing. |
| `deadline`, `is_due(now)` | Say when to close the window. The deadline is none while no close is needed. The package has no timer, so wait for your next event or the deadline, whichever is first. |
| `close(was_attached)` | The plain close. It ends the window, returns its changes in a new list, and forgets every device. `was_attached` says whether you have a device, counting every earlier window's changes. |
| `close_at(now, was_attached)` | The timed close, which can hold devices back, as the next section says. With holding off, it's the same as `close`. |
| `held_devices()` | Lists the devices that are being held back. |

`record` refuses an event in two cases. Catch both, or one hostile device can stop your manager.
- It fails with `:serial_too_long` if the serial number is longer than `max_serial_size`. Log the
  event, and go on.
- It fails with `:overflow` if the device is new and the table is at its `capacity`. Call `close`,
  and record the event again. It then always fits.

| Option | Default | Meaning |
|-|-|-|
| `window` | 100ms | How long after its first event a window is due |
| `capacity` | 1024 | How many different devices the table has room for |
| `max_serial_size` | 378 | The longest serial number, in bytes. The default fits any USB string, as UTF-8 |
| `settle_time` | 0s | How long a device on a loose cable has to be quiet. Zero or less turns holding off |
| `longest_hold` | 5s | How long such a device is held back, if it never is quiet |
| `report_replugs` | false | Whether to report a device of yours that detaches and then attaches again |

## Holding back a loose cable
Holding is on if `settle_time` is more than zero. A device *flaps* when an event reverses its
previous one, less than `settle_time` after it. That starts a *hold*, unless one is running. A timed
close doesn't mention a held device, whose events go on waiting, and no other device waits for it.

Only a close ends a hold, and it then reports the device as usual. `close` ends every hold, and
`close_at` ends one when any of these is true:
- `settle_time` has passed since the device's latest event.
- `longest_hold` has passed since the flap that began the hold.
- The device's latest event is a detach, and this close reports an attach on its port.

To notice a slow flap, `close_at` *remembers* every device until `settle_time` has passed since its
latest event. A remembered device keeps its room in the table, and while there's one there's a
deadline, even with no new events. Until an event opens a window, that's the first moment at which a
device's `settle_time` or `longest_hold` runs out, but no sooner than one window after the close.

## Reloading a driver after a reset
A device that resets drops off the bus and comes back, which leaves its driver with a dead handle.
With `report_replugs` on, either close reports that as a *replug*, which is an attach whose
`is_replug` is true. You get one when you have the device, its latest event is an attach, and it has
a detach waiting. However often it bounced, that's one replug. Wherever this page speaks of the
attaches that a close reports, that includes replugs.

```stet file=reset.stet
import clock
import devices/hotplug { Coalescer, Device, Options }

fn main() {
  var coalescer = Coalescer.new(clock.random_key(), Options { report_replugs: true })
  attached = Set.of([Device { serial: "pen".bytes, port: 1 }])

  coalescer.record(:detach, "pen", 1, Clock.monotonic())
  coalescer.record(:attach, "pen", 1, Clock.monotonic())

  for change in coalescer.close(device => attached.has(device)) {
    task = match change.action {
      :attach if change.is_replug => "reload"
      :attach => "load"
      :detach => "unload"
    }

    Console.print("{task} the driver on port {change.device.port}")
  }
}
```

```text file=reset.out
reload the driver on port 1
```

## The order of changes
A close lists all its detaches before all its attaches, so that a port is free before another device
takes it. Within each kind, devices come in the order of their earliest waiting events. So do those
in `held_devices`.

With `report_replugs` on, the attaches come instead in the order that their devices *last came
back*. Among a device's waiting events, that's the first attach after its latest detach, or its
first attach if it has no detach. So a repeated attach moves nothing, and if your bus finds a hub
before its devices, a close that reports both has the hub first.

Both orders go by when you recorded the events, whatever times you gave them.

## Writing your own loop
Events queue up while you load and unload drivers, so take care of these, as the loop above does.
- **Read the clock just before each `record`,** including the one after an overflow. A time from
  before you applied changes opens a window that's overdue already. Each queued event then gets a
  close of its own, and nothing is coalesced. Don't use the bus's own time stamps either, if you ask
  `is_due` by the clock.
- **Read `deadline` again before each wait.** Any call to `record` or a close can move it, earlier
  or later.
- **Ask `is_due` after every wait, before you record the event.** If you only close when the bus is
  quiet, a busy one can put that off for ever.
- **If a close leaves devices held, catch up with the queue before the next one.** Their settle
  times run on while you're busy, so a cable that's still jiggling would be released as settled.
  Allow one window for that, counted from when you're free, and no longer.

## Limits
- **An attach and then a detach don't always cancel.** If you already had the device, the detach is
  reported, or you'd keep a device that's gone.
- **By default, a replug within one window isn't mentioned,** though the device may have lost power
  and state. Nor is a swap, on one port, of two devices whose serial numbers are the same or both
  empty. With `report_replugs` on, both are reported as replugs.
- **A replug needs its detach.** If the bus loses that, or it's refused and you don't record it
  again, the attach looks like a repeat, and is silent.
- **A device can be reported before its hub.** The package doesn't know which device is behind which
  hub, and promises only the order above. With `report_replugs` on, a hub that bounces follows any
  of its devices that the bus doesn't bring back after it.
- **Events cancel, and are put in order, only within a window or a hold.** If a deadline or an
  overflow falls between two events, you can hear of a device that came and went, or of an attach
  before the detach that frees its port.
- **A device whose events cancel out keeps its room until the window is closed.** Choose a
  `capacity` for every device that may have an event in one window. If more than that bounce in
  turn, each window overflows, and nothing may be coalesced.
- **If you queue changes, `was_attached` must count what's queued.** Otherwise, while a device's
  attach is in your queue, its detach is dropped with no warning, and you keep a device that's gone.

With holding on, there are these too.
- **A flap is only noticed at the reversal.** If a close falls before that, you've heard of the
  first event already, so a slow flap can give two changes.
- **You're out of date on a held device.** You may keep a driver for one that has gone. A sound
  device that's unplugged and replugged within `settle_time` is held too, and if it ends as you last
  heard, you never hear of it, unless `report_replugs` is on.
- **A held device's replug waits for its release.** A quick reset is a flap, so its driver keeps the
  dead handle until the device settles or `longest_hold` runs out.
- **A hold can outlast `longest_hold` by two windows,** and by more if you close late, or give times
  that run backwards. Such a time counts as a negative gap, so it makes a reversal a flap, and
  brings no release nearer.
- **A cable that never settles can still give a change** each time that `longest_hold` runs out. One
  whose reversals are `settle_time` or more apart is never held.
- **An attach can come before a held detach from another port.** So a device that moves can be
  on two ports for a while, and the devices behind a held hub can be reported without it.
- **Remembered devices take up room.** Choose a `capacity` for every device that may have an event
  within `settle_time` and two windows, plus the time that you may spend applying a close's changes.
  The `close` after an overflow ends every hold, and forgets every device, as does any other call of
  it.
- **`close_at` allocates, and takes time for every remembered device,** whether or not it had an
  event. In the benchmark, that was 60 ns each among 128 devices, and 160 ns among a million. With a
  `window` of zero, you pay it at every event.

## Memory and speed
The table takes about `capacity * (max_serial_size + 48)` bytes. For each device, holding adds at
most 32, and replugs add 9. In bench/main.stet, recording an event with a 16-byte serial number
took 20 to 60 ns among 127 devices, and 100 to 230 ns among a million, with holding and replugs off
or on. To build it, run `stet build bench/main.stet -o tmp/bench`.

demo/main.stet plays a larger burst at made-up times, with holding off. To build it, run
`stet build demo/main.stet -o tmp/demo`.

## What's proved
**These hold of each call,** however the manager behaves:
- `record` refuses an event in exactly the two cases above, and a refusal changes nothing. Recording
  an event changes nothing about any other device.
- The first event after a close sets the deadline, and later events don't move it.
- A close reports exactly the changes and replugs that are described above, and no device twice.
  With `report_replugs` off, it marks no change as a replug.
- Holds start and end, devices are remembered, and `close_at` sets the deadline, exactly as "Holding
  back a loose cable" says. `close` leaves no device held or remembered, and `held_devices` lists
  just the held devices, each once.
- Each call does its part of "The order of changes". An event gives its device the right position, a
  close and `held_devices` go by those positions, and a timed close keeps the order of the devices
  that stay held.
- In every window, a device's bucket comes from SipHash-1-3 of its whole port and serial number,
  keyed with the first 16 bytes of the SHA-256 of your whole key. There are at least twice as many
  buckets as `capacity`.
- `record` never allocates or frees memory, and always ends.
- No call panics, unless memory runs out in `new`, `held_devices` or a close, or your own
  `was_attached` panics.

The other three lists are about a manager's whole run, and their claims are in proved.stet. They
apply if:
- The manager starts with any Set of devices, and changes it only by applying each close's changes.
  One that also finds or drops devices by itself has only the list above.
- It handles refusals as described above.
- The device's serial number fits `max_serial_size`. A longer one is never reported, even if you
  have that device and it detaches. It affects no other device.

**With holding off,** whichever close you use:
- Applying the changes leaves the same devices as applying every raw event in order, however
  deadlines and overflows cut the events into windows. Events may repeat or contradict each other.
- A device that wasn't attached, and whose last event in a window is a detach, isn't mentioned. One
  that really came or went is.
- A window mentions a device at most once, and only if it came, went or was replugged.
- A window's replugs, and the order of its changes, are those that the rules above give for its raw
  events.
- `is_due` turns true one window's length after the first event that was accepted, whatever events
  follow, and stays true until the window is closed.

**With holding on:**
- After a timed close, the manager agrees with the raw events on every device that isn't held, and
  a plain close would bring the rest into line. That's so whatever the times of events and closes.
- If the events' times don't run backwards, and the manager makes a timed close at each deadline, no
  hold outlasts `longest_hold` by more than two windows. A negative length counts as zero.
- A timed close doesn't mention a device that it leaves held.
- Before an attach in a timed close, the manager has heard of every device that went, except those
  that stay held. None of those was on the attach's port.
- The deadline after a timed close is later than that close, so the manager doesn't spin.

**With `report_replugs` on,** and holding off or on:
- No handle is left dead. If a detach is recorded for a device that the manager has, the manager
  hears a detach or a replug from the first close that doesn't leave the device held.
- No driver is reloaded for nothing. A replug only comes for a device that has detached since the
  manager got it, and since its last replug.
- A close never reverses the order in which the bus last brought two devices back, however many
  closes they were held through. Refused events don't count.

## Where the proofs stop
- That nobody can crowd a bucket without the key isn't proved. It rests on SipHash-1-3 and SHA-256,
  and on at least half of your key being random and secret.
- Your `was_attached` has to say truly whether you have the device. Nothing checks that.
- What a close returns is proved for the `was_attached` functions in this repository, such as a
  lookup in a Set.
- Your own build doesn't check again what a close returns, or that `record` stays off the heap,
  unless you claim those there. test/importer.sh shows how. A JavaScript build never checks the
  heap.
- A deadline that would be past the clock's last moment falls on that moment, so it comes early.
- The system may still take time to map a part of the table when `record` first touches it.
- Nothing closes a window for you. A manager that never asks `is_due` can keep one open forever.
- The proofs assume the claims of Stet's standard library, including its SipHash and SHA-256.

## What's only tested
- The default options are those in the table above.
- Devices are spread over the buckets when they were chosen to collide under another key, even one
  that shares either half with yours or is any single bit away, and when their serial numbers or
  ports are nearly the same.
- `record` doesn't search the whole table. At the default capacity, and at others from 1 to 4096, it
  never finds a device that the test has taken out of its bucket. Tables with room for a million
  devices are tested by a time limit.
- Neither close sweeps the whole table. The test is that time limit, so it wouldn't notice a sweep
  of small tables only.
- A program that says `must not panic` and `must terminate` can add the package, and be released.
- A refusal's message names the option that caused it.
- Both examples print what's shown.
- The loop above gives one change for a loose cable, and handles both refusals. Behind drivers that
  take up to six seconds, its changes take account of every event that queued up, and a busy bus
  puts off a close by no more than the window that it has to catch up.
- The demo's manager loses no event whose serial number fits, and logs the others.
- The benchmark's windows of up to a million devices give the right changes. The figures for time
  and memory above aren't checked.

## What's checked at run time
Only that `capacity` is at least 1 and less than 2^32. That's done in your code, where you build the
`Options`, and panics if it fails. Use `Capacity.of(n)` for a number from outside.
