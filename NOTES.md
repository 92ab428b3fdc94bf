# Notes

## Open questions
- **What if a device that's already attached attaches again, and then detaches, in one window?**
  Two of SPEC.md's rules disagree: "attach then detach produces no output", and "the changes give
  the same set as the raw events". Silence would leave the manager holding a device that's gone, so
  the detach is reported. The first rule is kept for every device that wasn't attached before. To
  tell the two apart, closing a window asks the manager which devices it has.
- **Should a device that's unplugged and plugged back in within one window be reported?** It isn't,
  since the set of devices hasn't changed. But the device may have lost power and state, and the
  manager won't hear of that. Nor will it hear of a swap, on one port, between two devices whose
  serial numbers are the same or empty. Reporting either would take a third kind of change.
- **Should a hub always be reported before the devices behind it?** First-seen order doesn't
  ensure that. If hub A and a keyboard come and go, and then hub B and the keyboard
  come, the keyboard is reported before hub B.
- **Should devices that cancel out give their room back?** They don't. So if 1024 made-up serial
  numbers come and go, the default window has to be closed early, and a dongle that came before them
  and went after them is reported both times. If 1025 devices bounce in turn, nothing is coalesced
  at all. The set stays right. Giving room back would mean asking `was_attached` while recording.
- **Should a manager be able to queue a window's changes, and apply them later?** It can't, unless
  its `was_attached` counts what's queued. If an attach is still queued when the next window closes,
  that window's detach is dropped with no warning, and the manager keeps a device that's gone. To
  prevent that, the package would have to keep its own set of the attached devices.

## Rules that must always hold
1. After a window's changes, the manager has the same devices as if it had applied every raw event.
2. A device that comes and goes within one window is never mentioned.
3. A device is mentioned at most once in a window, and only if it really came or went.
4. Recording an event never allocates or frees memory.
5. An event that doesn't fit is reported, and spoils nothing that was recorded before it.
6. Someone who doesn't know the key can't choose serial numbers that crowd one bucket. Nor can
   someone who knows only half of it, either half, so long as the other half is random.
7. A cable that never stops jiggling can't keep a window open.
8. A program that says `must not panic` and `must terminate` can use the package.
9. A manager that applies a window's changes in order never hears of an arrival until it has heard
   of all that window's departures.
10. Recording an event doesn't search the whole table, whatever its capacity.

## Other rules
- Serial numbers are compared byte for byte, and needn't be text. An empty one is allowed, and then
  only the port tells devices apart.
- A port is a 64-bit number that the caller chooses, such as a packed bus path.
- A device that moves to another port is a detach from one and an attach at the other.
- A device whose events cancel out still counts against the capacity until the window is closed.
- Only `close` ends a window. An event that's recorded after the deadline joins the overdue window.
- Events cancel only within a window, so closing early for an overflow can report a device that a
  full-length window would have left out.
- A window whose length is zero or less is due at once.
