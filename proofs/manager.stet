// The manager that the laws run: what it's given, and the steps that it takes.

part of proved

pub data Event { action: Action, device: Device, time: MonotonicTime }

pub type Step = event(Event) | timed_close(MonotonicTime) | close

pub type Close = plain | timed(MonotonicTime)

pub data Drivers {
  attached: Set<Device>,
  // The devices that have detached while the manager had them, with no detach or replug since.
  dead: Set<Device> = Set(),
  // Whether a replug has ever come for a device whose handle wasn't dead.
  has_reloaded_for_nothing: Bool = false,
}

pub data LastClose {
  changes: List<Change>,
  // The step at which the bus last brought each device back, unless a close has dealt with that.
  came_back: Map<Device, Int>,
}

// Records one window's events, and fails if any is refused.
fn record_window(edit coalescer: Coalescer, events: [Event]) {
  proved require coalescer.is_empty()

  spec options = (old coalescer).options()

  claim if all_fit(events, options) { succeeds }
  claim coalescer.options() == options
  claim if succeeds { has_recorded(coalescer, events, events.size) }

  for done, event in events {
    invariant coalescer.options() == options and coalescer.remembered_count() <= done
    invariant has_recorded(coalescer, events, done)

    coalescer.record(event.action, event.device.serial, event.device.port, event.time)
  }
}

// Handles refusals as README.md says to. It's inline so that each law can use `record`'s own
// claims, which would otherwise have to be repeated here.
inline fn record_or_make_room(edit coalescer: Coalescer, edit attached: Set<Device>, event: Event) {
  coalescer.record(event.action, event.device.serial, event.device.port, event.time) catch refusal {
    if refusal is :serial_too_long { return }
    close_and_apply(edit coalescer, edit attached)
    coalescer.record(event.action, event.device.serial, event.device.port, event.time)
  }
}

// Closes the window, and applies its changes.
fn close_and_apply(edit coalescer: Coalescer, edit attached: Set<Device>) {
  claim coalescer.is_empty() and coalescer.options() == (old coalescer).options()
  claim every device: Device {
    attached.has(device) == will_be_attached(old coalescer, old attached, device)
  }

  changes = coalescer.close(device => attached.has(device))
  apply(edit attached, changes)
}

fn close_and_apply_at(edit coalescer: Coalescer, edit attached: Set<Device>, now: MonotonicTime) {
  claim coalescer.options() == (old coalescer).options()
  claim is_only_delayed(old coalescer, old attached, coalescer, attached)
  claim every device: Device {
    coalescer.is_held(device) or coalescer.last_action(device.serial, device.port) is none
  }

  changes = coalescer.close_at(now, device => attached.has(device))
  apply(edit attached, changes)
}

fn close_and_apply_at_each(
  edit coalescer: Coalescer,
  edit attached: Set<Device>,
  times: [MonotonicTime],
) {
  claim coalescer.options() == (old coalescer).options()
  claim is_only_delayed(old coalescer, old attached, coalescer, attached)

  for now in times { close_and_apply_at(edit coalescer, edit attached, now) }
}

// Makes a timed close at each deadline up to `end`, or at once if a deadline has passed already.
fn wait_until(
  edit coalescer: Coalescer,
  edit attached: Set<Device>,
  present: MonotonicTime,
  end: MonotonicTime,
) {
  proved require is_on_time(coalescer, present)
  claim coalescer.options() == (old coalescer).options()
  claim is_on_time(coalescer, present) and not coalescer.is_due(end)

  while coalescer.deadline is some(deadline) and deadline <= end {
    // Each close leaves the next one due in time.
    invariant coalescer.options() == (old coalescer).options() and is_on_time(coalescer, present)

    now = max(deadline, present)
    changes = coalescer.close_at(now, device => attached.has(device))
    apply(edit attached, changes)

    // A hold that's left can't have run out, so the next close is within a window of its end.
    spec options = coalescer.options()
    prove every device: Device {
      if coalescer.held_since(device.serial, device.port) is some(since) {
        now - since < options.longest_hold
          and coalescer.runs_out_by(device, max(since + options.longest_hold, now + options.window))
      }
    }
  }
}

fn apply(edit attached: Set<Device>, changes: [Change]) {
  proved require changes.all_distinct(change => change.device)
  proved require every change in changes {
    if change.is_replug { change.action is :attach and attached.has(change.device) }
  }

  claim every device: Device {
    attached.has(device)
      == (changes.has(Change { action: :attach, device })
        or ((old attached).has(device) and not changes.has(Change { action: :detach, device })))
  }

  for i, change in changes {
    invariant every device: Device {
      attached.has(device)
        == (changes[..i].has(Change { action: :attach, device })
          or ((old attached).has(device)
            and not changes[..i].has(Change { action: :detach, device })))
    }

    match change.action {
      :attach => attached.add(change.device)
      :detach => _ = attached.swap_remove(change.device)
    }
  }
}

fn Drivers.hear(edit self, changes: [Change]) {
  proved require changes.all_distinct(change => change.device)
  proved require every change in changes {
    if change.is_replug { change.action is :attach and @attached.has(change.device) }
  }

  claim @has_reloaded_for_nothing
    == (old @has_reloaded_for_nothing
      or changes.any(change => change.is_replug and not (old @dead).has(change.device)))
  claim every device: Device {
    @dead.has(device) == ((old @dead).has(device) and not ends_handle(changes, device))
  }

  claim every device: Device {
    @attached.has(device)
      == (changes.has(Change { action: :attach, device })
        or ((old @attached).has(device) and not changes.has(Change { action: :detach, device })))
  }

  if changes.any(change => change.is_replug and not @dead.has(change.device)) {
    @has_reloaded_for_nothing = true
  }

  @dead.retain(device => not ends_handle(changes, device))
  apply(edit @attached, changes)
}

fn ends_handle(changes: [Change], device: Device) -> Bool {
  changes.has(Change { action: :detach, device })
    or changes.has(Change { action: :attach, device, is_replug: true })
}
