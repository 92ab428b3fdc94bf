# Notes

## Open questions
None.

## Rules that must always hold
1. After a window's changes, the manager has the same devices as if it had applied every raw event.
2. A device that wasn't attached, and that comes and goes within one window, is never mentioned.
3. A device is mentioned at most once in a window, and only if it really came or went.
4. Recording an event never allocates or frees memory.
5. An event that doesn't fit is reported, and spoils nothing that was recorded before it.
6. Someone who doesn't know the key can't choose serial numbers that crowd one bucket. Nor can
   someone who knows only half of it, either half, so long as the other half is random.
7. A cable that never stops jiggling can't keep a window open.
8. A program that says `must not panic` and `must terminate` can use the package.
9. A manager that applies a window's changes in order never hears of an arrival until it has heard
   of all that window's departures.
10. Recording an event doesn't search the whole table, whatever its capacity.

## Other rules
- Serial numbers are compared byte for byte, and needn't be text. An empty one is allowed, and then
  only the port tells devices apart.
- A port is a 64-bit number that the caller chooses, such as a packed bus path.
- A device that moves to another port is a detach from one and an attach at the other.
- Only `close` ends a window. An event that's recorded after the deadline joins the overdue window.
- A window whose length is zero or less is due at once.
