# Reviews

## 2027-01-07, after replugs were added
No bug was found. Times below are in milliseconds, the window is 100, and "pen@1" is the serial
number "pen" on port 1.

### What was tried
- The demo, the benchmark, and the ticket's seven cases from a program that adds the package.
- 20,000 random runs, of 5 million steps in all, against a separate model in Python. Every change,
  refusal, held list and deadline agreed. They had holding and replugs off and on, ties, times that
  run backwards, both ends of the clock, negative and endless lengths, overflows, empty and overlong
  serial numbers, ports up to 2^64 - 1, and a manager that adds and drops devices by itself.
- A million held replugs, all on one port, and on ports that differ only in their high bits. Each
  run took under a second.
- A `was_attached` that has effects. It's asked once for each device.
- The five proof steps that `stet prove` lists as "not proved, since this program doesn't build
  their code". Three slips that were put in a copy were each refused at one of those steps.

### For the owner to decide
README.md or NOTES.md names each of these gaps. Each was seen, and could hurt a user.
1. **With holding on, every quick reset leaves a handle dead for the settle time or longer.** The
   settle time is 500, and the manager has pen@1, which detaches at 0 and attaches at 30. The replug
   comes at 530, where the ticket has the next close report it, at 100. If the bus repeats the
   attach every 400, it comes at 5030.
2. **When a hub resets, the devices behind it can be replugged first.** The manager has hub@1 and
   pen@11. pen@11 detaches at 0, and hub@1 at 1. hub@1 attaches at 30, and pen@11 at 60. At 100:
   replug pen@11, replug hub@1. So on a bus that removes a hub's devices before the hub, a quick
   reset reloads their drivers while the hub's handle is still dead. Likewise, with a settle time of
   500, a new hub that bounces at 0, 10 and 20 is reported at 520, and the pen behind it at 100.
3. **Some existing callers no longer compile, even with replugs off.** A program with
   `for Change { action, device } in coalescer.close(…)` passed `stet check` before replugs, and now
   fails with `fields-left`. The ticket says that existing callers change nothing.
4. **One hostile device can end every other device's hold.** With a settle time of 500, pen@1
   reverses every 30 for two seconds, which gives one change. If a device on another port comes and
   goes under a new serial number every 0.5, the table overflows, and pen@1 gives three changes.
5. **A window of zero, with holding on, takes time as the square of a burst's size.** With a settle
   time of 500, 10,000 attaches spread over 400 took 8 seconds of work, against 7 milliseconds with
   a window of 100. At the default capacity, 1024 took 0.1 to 0.3 seconds.

### What's called proved
README.md's rules about whole runs left out two conditions of their claims. It now gives both.
- They don't cover a serial number that's too long. If the manager has such a device and it resets,
  both events are refused, and neither a detach nor a replug comes.
- They're for a manager that learns of devices only from closes. If pen@1 detaches at 0 and attaches
  at 30, and the manager finds it by its own scan at 50, a replug comes at 100, though the pen
  hasn't detached since the manager got it.

## 2027-01-07, a second look
One bug was found, in the loop that README.md gives managers to copy. None was found in the
package's own calls. Times and names are written as above.

### Bug: README.md's loop can stop coalescing when a driver is slow to load
The loop under "Holding back a loose cable" was built unchanged, and run on the real clock. Its bus
was the `ScriptedBus` of test/holding_importer.sh, which hands over a queued event at once, as
`poll` does. Its `Console.print` was made slow, to stand for loading or unloading a driver. The
manager starts with nothing, and in both inputs mouse@2 attaches at 0 and is reported at 100.

1. **A loose cable, where a change takes 600.** pen@1 attaches at 100, and reverses every 30 until a
   last attach at 2080.
   - Right answer: one attach of pen@1. README.md says that this loop "gives one change for a loose
     cable", and it does when a change takes no time.
   - What it did: 67 changes for the pen, one for each raw event, from 700 until 40,304. So it went
     on loading and unloading the driver for 38 seconds after the cable was still.
2. **A hub's burst, where a change takes 120.** Twenty devices on ports 10 to 29 attach, one each
   millisecond from 100, and detach in the same order from 130.
   - Right answer: none of them is mentioned. All forty events fall within 50, and all are queued
     before the manager is free again. SPEC.md says that such a device "produces no output".
   - What it did: 40 changes, one in each window, from 220 until 4901, in four runs of four. It
     loaded twenty drivers for devices that had gone. When a change takes 50, or the same burst
     comes 50 later, none is mentioned.

Both inputs have an event just as a deadline falls, so not every burst does this. Of 20 runs in
which 50 devices came and went at random moments, and a change took 120, one gave 58 changes and
the rest 8 to 26. Neither input fails with a bus that answers `:quiet` after `until` even though it
has events queued. The comment on `Bus` can be read as asking for that, but the loop says that it
allows for a busy bus. In both, the manager's last change leaves it with the right devices.

### What else was tried
- 2,000 random runs of 200 events, from a program that adds the package, as a plain build, a
  development build, a release and JavaScript. All four gave the same changes, refusals, held lists
  and deadlines. They had ports near 2^32, 2^53 and 2^64, serial numbers that aren't text, and both
  ends of the clock. A copy of a coalescer, made in mid-run, closed just as its original did.
- The benchmark from before holding was added, against today's package. Each figure's best of
  three runs was within a fifth of what it had been.
- Memory. A full table of 2^20 + 1 devices took 446 MB, as README.md says. With holding on, the peak
  was 979 MB when a timed close remembered them all. A table of over 4 GiB recorded and closed.
- A timed close of 500,000 attaches, with ports in six patterns that can crowd a weak hash. Each
  took under 0.1 seconds. A close of one device, with room for a million, took under 0.01 ms.
- `stet release` of the package, which passed.

No gap was found for the owner to decide beyond the five above.
