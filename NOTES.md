# Notes

## Open questions
None.

## Rules that must always hold
1. After any close, the manager agrees with the raw events on every device that isn't held.
2. A device that wasn't attached, and that comes and goes within one window, is never mentioned.
3. A device is mentioned at most once in a close, and only if it really came, went or was
   replugged.
4. Recording an event never allocates or frees memory.
5. An event that doesn't fit is reported, and spoils nothing that was recorded before it. After a
   plain close, it fits.
6. Someone who doesn't know the key can't choose serial numbers that crowd one bucket. Nor can
   someone who knows only half of it, either half, so long as the other half is random.
7. A cable that never stops jiggling can't keep a window open.
8. A program that says `must not panic` and `must terminate` can use the package.
9. A manager that applies a close's changes in order never hears of an arrival until it has heard of
   every departure so far, except those that are held. None from the arrival's own port stays held.
   A replug counts as an arrival, and not as a departure.
10. Recording an event doesn't search the whole table, whatever its capacity.
11. If the manager closes at each deadline, no hold outlasts the longest hold by more than two
    windows, counting a negative length as zero. That's for times that don't run backwards.
12. A held device isn't mentioned until it's released.
13. With replugs on, the manager is never left with a dead handle. If a device that it has detaches,
    it hears a detach or a replug, from the first close that doesn't leave the device held.
14. No driver is reloaded for nothing. Each replug has a detach behind it, and no detach gives two.
15. However long the drivers take, the loop in README.md coalesces the events that queued up while it
    was busy, as far as the capacity allows. A busy bus can't keep it from closing.
16. With replugs on, a close never reverses the order in which the bus last brought two devices back.

## Other rules
- Serial numbers are compared byte for byte, and needn't be text. An empty one is allowed, and then
  only the port tells devices apart.
- A port is a 64-bit number that the caller chooses, such as a packed bus path.
- A device that moves to another port is a detach from one and an attach at the other.
- Only a close ends a window. An event that's recorded after the deadline joins the overdue window.
- A window whose length is zero or less is due at once.
- Holding is on if the settle time is more than zero. By default that's zero, and the longest hold
  is 5 seconds.
- A device flaps when an event reverses its previous one less than the settle time after it, even
  across a timed close. That starts a hold, unless one is running. A repeated event starts none, but
  becomes the device's latest event. A refused event counts for nothing.
- A time that runs backwards counts as a negative gap.
- Only a close ends a hold. A timed close does so if the settle time has passed since the device's
  latest event, or the longest hold since the flap that began the hold, or if its latest event is a
  detach and the close reports an attach on its port. It's then reported as usual.
- Among the detaches and the held devices, a device's place is that of its earliest event that no
  close has dealt with. A close deals with every device that it doesn't leave held.
- With replugs off, that goes for the attaches too. With them on, an attach's place is where its
  device last came back. Among its events that no close has dealt with, that's the first attach
  after its latest detach, or its first attach if it has no detach.
- Places go by the order of recording, whatever the events' times.
- A timed close remembers a device that's still held or, with holding on, whose settle time hasn't
  passed. That counts toward the capacity. One that isn't held isn't reported without a new event.
- A plain close releases and forgets every device.
- The first event after a close sets the deadline. Until then, it's the earliest moment at which a
  remembered device's settle time or longest hold runs out, but no sooner than one window after the
  close. With no device remembered, there's none.
- Replugs are off by default. With them on, either close reports one for a device that the manager
  has, if its latest event is an attach and it has a detach that no close has dealt with. So a
  detach counts for as long as its device is held, and not while the device is only remembered.
- A replug is an attach with a mark, and no other change is marked. It takes its place among the
  attaches, and releases a held detach on its port.
