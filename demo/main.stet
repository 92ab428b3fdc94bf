// Plays a made-up burst of bus events through a coalescer, and prints what the manager hears.

import clock { random_key }
import hotplug { Action, Coalescer, Device, Options }

data BusEvent { after: Duration, action: Action, serial: Text, port: u64 }

type Manager { attached: Set<Device> = Set() }

fn Manager.close_and_apply(edit self, edit coalescer: Coalescer) {
  for change in coalescer.close(device => @attached.has(device)) {
    device = change.device
    match change.action {
      :attach => @attached.add(device)
      :detach => _ = @attached.swap_remove(device)
    }

    // A device chooses its own serial number, so it mustn't reach a terminal as it is.
    Console.print("{change.action} {device.serial.percent_encode()} on port {device.port}")
  }
}

fn Manager.handle(edit self, edit coalescer: Coalescer, event: BusEvent, now: MonotonicTime) {
  if coalescer.is_due(now) { @close_and_apply(edit coalescer) }
  coalescer.record(event.action, event.serial, event.port, now) catch refusal {
    match refusal {
      :overflow => {
        // Ending the window early makes room, so no event is lost.
        @close_and_apply(edit coalescer)
        coalescer.record(event.action, event.serial, event.port, now)
      }
      // One hostile device mustn't stop the manager from hearing of the others.
      :serial_too_long => Log.line("ignored a device on port {event.port}: {refusal}")
    }
  }
}

// The device's contacts open and close every millisecond, and then stay as `last` says.
fn bounce(start: Duration, serial: Str, port: u64, last: Action) -> List<BusEvent> {
  var events = List<BusEvent>()
  for ms in 0..40 {
    action: Action = if ms % 2 == 0 { :attach } else { :detach }
    events.push(BusEvent { after: start + 1ms * ms, action, serial, port })
  }

  events.push(BusEvent { after: start + 40ms, action: last, serial, port })
  events
}

fn bus_events() -> List<BusEvent> {
  // A hub is plugged in, and its devices come up. The dongle never quite makes contact.
  var events = bounce(0ms, "hub-01", 1, :attach)
  events.append(bounce(10ms, "keyboard-7F", 11, :attach))
  events.append(bounce(20ms, "dongle-C4", 12, :detach))
  events.append(bounce(30ms, "disk-9A", 13, :attach))

  // Someone knocks the keyboard's cable, and later pulls out the disk.
  events.append(bounce(500ms, "keyboard-7F", 11, :attach))
  events.append(bounce(900ms, "disk-9A", 13, :detach))
  events.sorted_by(event => event.after)
}

fn main() {
  var coalescer = Coalescer.new(random_key(), Options { window: 100ms }), manager = Manager {}
  events = bus_events()
  start = Clock.monotonic()

  // These times are made up, so none passes while changes are applied. A real manager has to wait
  // for deadlines, and read the clock again after each close, as the loop in README.md does.
  for event in events { manager.handle(edit coalescer, event, start + event.after) }
  manager.close_and_apply(edit coalescer)
  Console.print("{events.size} raw events left {manager.attached.size} devices attached")
}
