# Notes

## Open questions
None.

## Rules that must always hold
1. **Agreement.** After any close, the manager agrees with the raw events on every device that isn't
   held.
2. **Only news.** A close mentions a device at most once, only if it really came, went or was
   replugged, and never if it leaves the device held. So a device that wasn't attached, and that
   comes and goes within one window, is never mentioned.
3. **Detaches first.** A manager that applies a close's changes in order never hears of an attach
   until it has heard of every detach so far, except those that are held. None from the attach's
   own port stays held. A replug counts as an attach, and not as a detach.
4. **Comeback order.** With replugs on, a close never reverses the order in which the bus last
   brought two devices back.
5. **Live handles.** With replugs on, the manager is never left with a dead handle, and reloads no
   driver for nothing. If a device that it has detaches, it hears a detach or a replug, from the
   first close that doesn't leave the device held. Each replug has a detach behind it, and no detach
   gives two.
6. **Bounded delay.** A cable that never stops jiggling can't keep a window open. If the manager
   closes at each deadline, no hold outlasts the longest hold by more than two windows, counting a
   negative length as zero. That's for times that don't run backwards.
7. **Harmless overflow.** An event that doesn't fit is reported, and spoils nothing that was
   recorded before it. After a plain close, it fits.
8. **Cheap recording.** Recording an event never allocates or frees memory, and doesn't search the
   whole table, whatever its capacity.
9. **No crowding.** Someone who doesn't know the key can't choose serial numbers that crowd one
   bucket. Nor can someone who knows only half of it, either half, so long as the other is random.
10. **Strict importers.** A program that says `must not panic` and `must terminate` can use the
    package.
11. **Slow drivers.** However long the drivers take, the loop in README.md coalesces the events that
    queued up while it was busy, as far as the capacity allows. A busy bus can't keep it from
    closing.

## Other rules
- Serial numbers are compared byte for byte. An empty one is allowed, and then only the port tells
  devices apart.
- Only a close ends a window. An event that's recorded after the deadline joins the overdue window.
- A window whose length is zero or less is due at once.
- An event that repeats a device's previous one starts no hold, but the settle time is then counted
  from it.
