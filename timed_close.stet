// The calls that a manager needs once holding is on.

part of hotplug

// A device that a timed close is going to remember, and its index in the table before that close.
data Remembered { device: Device, index: u32, is_attached: Bool, timing: Timing }

// The devices that are held, in the order of their earliest events that no close has dealt with.
pub fn Coalescer.held_devices(self) -> List<Device> {
  claim every device: Device { result.has(device) == @is_held(device) }
  claim every j, later in result {
    every earlier in result[..j] { @was_seen_before(earlier, later) }
  }

  var held = List<Device>()
  if @settle_time <= 0s { return held }
  for place in 0..@waiting_count() {
    invariant every device: Device {
      held.has(device) == (@is_held(device) and @is_before(device, place))
    }

    index = @index_at(place)
    if @timings[index].held_since is not none { held.push(@device_at(index)) }
  }

  held
}

// The timed close. It's like `close`, but leaves a device held unless one of these is true:
// - The settle time has passed since its latest event.
// - The longest hold has passed since the flap that began its hold.
// - Its latest event is a detach, and this close reports an attach on its port.
//
// It remembers each device until its settle time has passed, and sets a deadline if there are any.
pub fn Coalescer.close_at(
  edit self,
  now: MonotonicTime,
  was_attached: fn(Device) -> Bool,
) -> List<Change> {
  claim every device: Device {
    @is_held(device)
      == ((old self).is_within_hold(device, now)
        and not ((old self).last_action(device.serial, device.port) == some(Action.detach)
          and result.any(change => change.action is :attach and change.device.port == device.port)))
  }

  // Every other device is reported just as `close` would report it.
  claim every change: Change {
    result.has(change)
      == (not @is_held(change.device) and (old self).is_news(change, was_attached(change.device)))
  }

  claim result.all_distinct(change => change.device)
  claim (old self).are_in_order(result)
  claim not @has_open_window() and @options() == (old self).options()

  // Only the held devices are still waiting. They keep their holds, and their order.
  claim every device: Device {
    if @is_held(device) {
      @last_action(device.serial, device.port) == (old self).last_action(device.serial, device.port)
        and @timing(device.serial, device.port) == (old self).timing(device.serial, device.port)
    } else {
      @last_action(device.serial, device.port) is none
    }
  }

  // A held device's detach is kept for its release. Any other has been dealt with.
  claim every device: Device {
    @has_detached(device.serial, device.port)
      == (@is_held(device) and (old self).has_detached(device.serial, device.port))
  }

  claim every a: Device {
    every b: Device {
      if @was_seen_before(a, b) { (old self).was_seen_before(a, b) }
    }
  }

  claim every a: Device {
    every b: Device {
      if @came_back_before(a, b) { (old self).came_back_before(a, b) }
    }
  }

  // A device is remembered until it has settled, and no longer.
  claim every device: Device {
    if (old self).is_unsettled(device, now) {
      @remembered_action(device.serial, device.port)
          == (old self).remembered_action(device.serial, device.port)
        and @latest_time(device.serial, device.port)
          == (old self).latest_time(device.serial, device.port)
    } else {
      @remembered_action(device.serial, device.port) is none
    }
  }

  claim @is_due_when_time_runs_out(now)

  if @settle_time <= 0s { return @close(was_attached) }

  @release_run_out(now)
  attaches = @changes_of(:attach, was_attached)
  @release_detaches_on(Set.of(attaches.map(change => change.device.port)))
  detaches = @changes_of(:detach, was_attached)
  @start_again(@still_remembered(now), now)
  detaches + attaches
}

fn Coalescer.release_all(edit self) {
  require @settle_time > 0s

  for edit timing in @timings[..@devices.size] { timing.held_since = none }
}

fn Coalescer.release_run_out(edit self, now: MonotonicTime) {
  require @settle_time > 0s

  for edit timing in @timings[..@devices.size] {
    since = timing.held_since else continue
    if now - timing.latest >= @settle_time or now - since >= @longest_hold {
      timing.held_since = none
    }
  }
}

fn Coalescer.release_detaches_on(edit self, ports: Set<u64>) {
  require @settle_time > 0s

  for index, edit timing in @timings[..@devices.size] {
    if timing.held_since is none or @devices.is_attached_at(index) { continue }
    if ports.has(@devices.port_at(index)) { timing.held_since = none }
  }
}

// The devices that haven't settled, in the order of their places. That includes all that stay held.
fn Coalescer.still_remembered(self, now: MonotonicTime) -> List<Remembered> {
  require @settle_time > 0s
  claim result.size <= @devices.size
  claim every one in result { one.device.serial.size <= @devices.max_serial_size }
  claim every one in result { @is_kept_as(one, now) }
  claim every device: Device {
    if @is_unsettled(device, now) { result.any(one => one.device == device) }
  }

  claim every j, later in result {
    every earlier in result[..j] { @place_of(earlier.device) < @place_of(later.device) }
  }

  var kept = List<Remembered>()
  for place in 0..@devices.size {
    invariant kept.size <= place
    invariant every one in kept { one.device.serial.size <= @devices.max_serial_size }
    invariant every one in kept { @is_kept_as(one, now) and @place_of(one.device) < place }

    invariant every device: Device {
      if @is_unsettled(device, now) and @place_of(device) < place {
        kept.any(one => one.device == device)
      }
    }

    invariant every j, later in kept {
      every earlier in kept[..j] { @place_of(earlier.device) < @place_of(later.device) }
    }

    index = @index_at(place)
    timing = @timings[index]
    if now - timing.latest >= @settle_time { continue }
    is_attached = @devices.is_attached_at(index)
    device = @device_at(index)
    kept.push(Remembered { device, index: u32(index), is_attached, timing })
  }

  kept
}

// Ends the window, and forgets all but `kept`. Filling the table afresh leaves no gaps in it, so
// recording never has to look for room.
fn Coalescer.start_again(edit self, kept: [Remembered], now: MonotonicTime) {
  require @settle_time > 0s, kept.size <= @devices.size
  proved require every one in kept { one.device.serial.size <= @devices.max_serial_size }
  proved require kept.all_distinct(one => one.device)
  proved require every one in kept { @is_source_of(one) }
  claim not @is_open and @options() == (old self).options()
  claim every one in kept {
    @remembered_action(one.device.serial, one.device.port) == some(action_for(one.is_attached))
      and @timing(one.device.serial, one.device.port) == some(one.timing)
      and @has_detached(one.device.serial, one.device.port)
        == (one.timing.held_since is not none
          and (old self).has_detached(one.device.serial, one.device.port))
      and (@position(one.device.serial, one.device.port) is none) == (one.timing.held_since is none)
  }

  claim every device: Device {
    if @remembered_action(device.serial, device.port) is not none {
      kept.any(one => one.device == device)
    }
  }

  claim every j, later in kept {
    every earlier in kept[..j] { not @was_seen_before(later.device, earlier.device) }
  }

  claim every a: Device {
    every b: Device {
      if @came_back_before(a, b) { (old self).came_back_before(a, b) }
    }
  }

  claim @is_due_when_time_runs_out(now)

  @replugs?.keep(kept.map(one => if one.timing.held_since is none {
    none
  } else {
    some(one.index)
  }))

  @devices.clear()
  @line.clear()
  for done, Remembered { device, is_attached, timing, .. } in kept {
    invariant @devices.size == done and @line.size == done
    invariant @devices.max_serial_size == (old @devices).max_serial_size
    invariant every other: Device {
      if @devices.index_of(other.serial, other.port) is some(i) { kept[i].device == other }
    }

    invariant every i in 0..done {
      @devices.index_of(kept[i].device.serial, kept[i].device.port) == some(i)
        and @devices.state_of(kept[i].device.serial, kept[i].device.port)
          == some(kept[i].is_attached)
    }

    invariant every i in 0..done {
      @timings[i] == kept[i].timing
        and (@line.position(i) is none) == (kept[i].timing.held_since is none)
    }

    invariant every j in 0..done {
      every i in 0..j {
        if @line.position(i) is some(first) and @line.position(j) is some(second) { first < second }
      }
    }

    prove @devices.index_of(device.serial, device.port) is none

    slot = @devices.put(device.serial, device.port, is_attached) else panic("it fitted before")
    @timings[slot.index] = timing
    @line.add()
    if timing.held_since is not none { @line.join(slot.index) }
  }

  @is_open = false
  first = kept.min_by(one => one.timing.runs_out(@settle_time, @longest_hold)) else {
    @deadline = none
    return
  }

  // Waiting for a window's length lets devices that run out at about the same time share a close.
  earliest = first.timing.runs_out(@settle_time, @longest_hold)
  @deadline = max(earliest, now + @window)

  prove @runs_out_by(first.device, max(earliest, now + @window))
}

fn Timing.runs_out(self, settle_time: Duration, longest_hold: Duration) -> MonotonicTime {
  settled = @latest + settle_time
  if @held_since is some(since) { min(settled, since + longest_hold) } else { settled }
}
