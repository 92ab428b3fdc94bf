// Laws about a whole window, each stated on a function that makes the real calls. This file is only
// here for its proofs, and the package's users can't import it.

import ./hotplug { Change, Coalescer, Device }

// A function that takes a closure is proved for the closures that it's given.
pub fn close_for(edit coalescer: Coalescer, previous: Set<Device>) -> List<Change> {
  coalescer.close(device => previous.has(device))
}
