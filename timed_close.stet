// The calls that a manager needs once holding is on. They leave each device's hold to holds.stet,
// and what to report to `changes_of`, which the plain close uses too.

part of hotplug

// The devices that are held, in the order of their earliest events that no close has dealt with.
pub fn Coalescer.held_devices(self) -> List<Device> {
  claim every device: Device { result.has(device) == @is_held(device) }
  claim every j, later in result {
    every earlier in result[..j] { @was_seen_before(earlier, later) }
  }

  var held = List<Device>()
  holds = @holds else return held
  for done, index in holds.line.in_order()[..holds.line.waiting] {
    invariant every device: Device {
      held.has(device) == (@is_held(device) and @is_ahead_of(device, done))
    }

    if holds.is_held_at(index) { held.push(@device_at(index)) }
  }

  held
}

// The timed close. It's like `close`, but leaves a device held unless one of these is true:
// - The settle time has passed since its latest event.
// - The longest hold has passed since the flap that began its hold.
// - Its latest event is a detach, and this close reports an attach on its port.
//
// It remembers each device until its settle time has passed, and sets a deadline if there are any.
pub fn Coalescer.close_at(
  edit self,
  now: MonotonicTime,
  was_attached: fn(Device) -> Bool,
) -> List<Change> {
  claim every device: Device {
    @is_held(device)
      == ((old self).is_within_hold(device, now)
        and not ((old self).last_action(device.serial, device.port) == some(Action.detach)
          and result.any(change => change.action is :attach and change.device.port == device.port)))
  }

  // Every other device is reported just as `close` would report it.
  claim every change: Change {
    result.has(change)
      == (not @is_held(change.device) and (old self).is_news(change, was_attached(change.device)))
  }

  claim result.all_distinct(change => change.device)
  claim (old self).are_in_order(result)
  claim not @has_open_window() and @options() == (old self).options()

  // Only the held devices are still waiting. They keep their holds, and their order.
  claim every device: Device {
    if @is_held(device) {
      @last_action(device.serial, device.port) == (old self).last_action(device.serial, device.port)
        and @timing(device.serial, device.port) == (old self).timing(device.serial, device.port)
    } else {
      @last_action(device.serial, device.port) is none
    }
  }

  // A held device's detach is kept for its release. Any other has been dealt with.
  claim every device: Device {
    @has_detached(device.serial, device.port)
      == (@is_held(device) and (old self).has_detached(device.serial, device.port))
  }

  claim @keeps_orders_of(old self)

  // A device is remembered until it has settled, and no longer.
  claim every device: Device {
    if (old self).is_unsettled(device, now) {
      @remembered_action(device.serial, device.port)
          == (old self).remembered_action(device.serial, device.port)
        and @latest_time(device.serial, device.port)
          == (old self).latest_time(device.serial, device.port)
    } else {
      @remembered_action(device.serial, device.port) is none
    }
  }

  claim @is_due_when_time_runs_out(now)

  if @holds is none { return @close(was_attached) }

  @holds?.release_run_out(now)

  // The steps from here on tie each stage back to the start, which is what the claims speak of.
  prove @only_ends_holds(old self)
  prove every device: Device { @is_held(device) == (old self).is_within_hold(device, now) }

  attaches = @changes_of(:attach, was_attached)
  prove attaches.all(change => change.action is :attach) and (old self).are_in_order(attaches)

  @free_ports_of(attaches)
  prove @only_ends_holds(old self)

  detaches = @changes_of(:detach, was_attached)
  prove detaches.all(change => change.action is :detach) and (old self).are_in_order(detaches)

  @forget_settled(now)
  detaches_first(detaches, attaches)
}

// Releases each held detach from a port that one of these attaches is about to take.
fn Coalescer.free_ports_of(edit self, attaches: [Change]) {
  claim @only_ends_holds(old self)
  claim every device: Device {
    @is_held(device)
      == ((old self).is_held(device)
        and not ((old self).last_action(device.serial, device.port) == some(Action.detach)
          and attaches.any(change => change.device.port == device.port)))
  }

  // This only saves time.
  if attaches.is_empty() { return }

  @holds?.release_detaches_on(Set.of(attaches.map(change => change.device.port)), @devices)
}

// Ends the window. The devices that are still held go on waiting, and the others that haven't
// settled are only remembered.
fn Coalescer.forget_settled(edit self, now: MonotonicTime) {
  // A plain `require` would be a guard in `close_at`, where claims can't remove one.
  proved require @holds is not none
  claim not @is_open and @options() == (old self).options()
  claim every device: Device {
    (serial, port) = (device.serial, device.port)
    if (old self).is_unsettled(device, now) {
      @remembered_action(serial, port) == (old self).remembered_action(serial, port)
        and @timing(serial, port) == (old self).timing(serial, port)
    } else {
      @remembered_action(serial, port) is none
    }
  }

  claim every device: Device {
    (serial, port) = (device.serial, device.port)
    (@position(serial, port) is not none) == @is_held(device)
      and @has_detached(serial, port)
        == (@is_held(device) and (old self).has_detached(serial, port))
  }

  claim @keeps_orders_of(old self)
  claim @is_due_when_time_runs_out(now)

  edit holds = @holds else panic("holding is on")
  kept = holds.unsettled(now)
  @replugs?.keep(kept.map(index => if holds.is_held_at(index) { some(index) } else { none }))
  holds.keep(kept)
  @devices.keep(kept)
  @is_open = false

  // Waiting for a window's length lets devices that run out at about the same time share a close.
  @deadline = holds.first_run_out().map(first => max(first, now + @window))

  // `Holds` knows which index runs out first, and the claim asks for a device.
  prove every index in 0..@devices.size {
    any device: Device { @devices.index_of(device.serial, device.port) == some(index) }
  } by {
    @has_device_at(index)
  }
}

proof fn Coalescer.has_device_at(self, index: Size) {
  require index < @devices.size
  claim any device: Device { @devices.index_of(device.serial, device.port) == some(index) }

  device = Device { serial: @devices.serial_at(index), port: @devices.port_at(index) }
  prove @devices.index_of(device.serial, device.port) == some(index)
}
