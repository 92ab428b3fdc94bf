// The laws behind the rules in NOTES.md, in the same order. Each is stated on a function that makes
// the real calls, for one window, one timed close or a whole run. This file is only here for its
// proofs, and the package's users can't import it.
//
// Rule                  Where to look
// 1. Agreement          agrees_with_replay, agrees_with_replay_unless_held
// 2. Only news          window_has_only_news, timed_close_has_only_news
// 3. Detaches first     window_has_detaches_first, timed_close_has_detaches_first
// 4. Comeback order     window_keeps_comeback_order, run_keeps_comeback_order
// 5. Live handles       window_has_each_replug, run_keeps_handles_live
// 6. Bounded delay      window_is_due_on_time, run_ends_holds_on_time, timed_close_never_spins
// 7. Harmless overflow  The claims on `record` in hotplug.stet, and rule 1's, which never fail
// 8. Cheap recording    The claims on `record`, and a test of its chains in hotplug.tests
// 9. No crowding        The claims on the hash in device_table.stet, and tests there and in
//                       hotplug.tests
// 10. Strict importers  test/importer.sh, test/holding_importer.sh
// 11. Slow drivers      test/readme_loop.sh

part proofs/manager, proofs/terms

import ./hotplug { Action, Change, Coalescer, Device, Options }

// Rule 1: Agreement.

// The plain version: a manager that's given every raw event, one at a time. It checks the others,
// so it shares no code with them.
pub fn replay(previous: Set<Device>, events: [Event]) -> Set<Device> {
  var attached = copy previous
  for event in events {
    match event.action {
      :attach => attached.add(event.device)
      :detach => _ = attached.swap_remove(event.device)
    }
  }

  attached
}

// A manager behind a coalescer ends up with the same devices, however the deadlines and overflows
// cut the events into windows. A serial number that's too long affects no other device.
pub fn agrees_with_replay(
  edit coalescer: Coalescer,
  previous: Set<Device>,
  events: [Event],
) -> Set<Device> {
  proved require coalescer.is_empty()

  spec max_serial_size = (old coalescer).options().max_serial_size

  claim succeeds
  claim if succeeds and replay(previous, events) returns expected {
    every device: Device {
      if device.serial.size <= max_serial_size {
        result.has(device) == expected.has(device)
      } else {
        result.has(device) == previous.has(device)
      }
    }
  }

  var attached = copy previous
  for i, event in events {
    invariant coalescer.options().max_serial_size == max_serial_size
    invariant if replay.given(previous, events).reaches(i) {
      every device: Device {
        if device.serial.size <= max_serial_size {
          will_be_attached(coalescer, attached, device)
            == replay.given(previous, events).after(i).attached.has(device)
        } else {
          will_be_attached(coalescer, attached, device) == previous.has(device)
        }
      }
    }

    if coalescer.is_due(event.time) { close_and_apply(edit coalescer, edit attached) }
    record_or_make_room(edit coalescer, edit attached, event)
  }

  close_and_apply(edit coalescer, edit attached)
  attached
}

// Holding only delays. After a timed close, the manager agrees with the raw events on every device
// that isn't held, and a plain close would then bring the rest into line. `closes[i]` has the times
// of the timed closes before event `i`, which can be any times at all.
pub fn agrees_with_replay_unless_held(
  edit coalescer: Coalescer,
  previous: Set<Device>,
  events: [Event],
  closes: [List<MonotonicTime>],
  last_close: MonotonicTime,
) -> Set<Device> {
  proved require coalescer.is_empty()
  require closes.size == events.size

  spec max_serial_size = (old coalescer).options().max_serial_size

  claim succeeds
  claim if succeeds and replay(previous, events) returns expected {
    every device: Device {
      if device.serial.size <= max_serial_size {
        (coalescer.is_held(device) or result.has(device) == expected.has(device))
          and will_be_attached(coalescer, result, device) == expected.has(device)
      } else {
        result.has(device) == previous.has(device)
      }
    }
  }

  var attached = copy previous
  for i, event in events {
    invariant coalescer.options().max_serial_size == max_serial_size
    invariant every device: Device {
      if device.serial.size > max_serial_size {
        coalescer.last_action(device.serial, device.port) is none
          and attached.has(device) == previous.has(device)
      }
    }

    invariant if replay.given(previous, events).reaches(i) {
      every device: Device {
        if device.serial.size <= max_serial_size {
          will_be_attached(coalescer, attached, device)
            == replay.given(previous, events).after(i).attached.has(device)
        }
      }
    }

    close_and_apply_at_each(edit coalescer, edit attached, closes[i])
    record_or_make_room(edit coalescer, edit attached, event)
  }

  close_and_apply_at(edit coalescer, edit attached, last_close)
  attached
}

// Rule 2: Only news.

pub fn window_has_only_news(
  edit coalescer: Coalescer,
  previous: Set<Device>,
  events: [Event],
) -> List<Change> {
  proved require coalescer.is_empty()

  spec options = (old coalescer).options()

  claim if all_fit(events, options) { succeeds }

  // A device that comes and goes is never mentioned.
  claim if succeeds {
    every i, event in events {
      if event.action is :detach
          and is_last_for_device(events, i, events.size)
          and not previous.has(event.device) {
        every change in result { change.device != event.device }
      }
    }
  }

  // A device that really came or went is reported.
  claim if succeeds {
    every i, event in events {
      if is_last_for_device(events, i, events.size)
          and previous.has(event.device) == (event.action is :detach) {
        result.has(Change { action: event.action, device: event.device })
      }
    }
  }

  // No device is mentioned twice, and the manager is never told what it already knows.
  claim if succeeds { result.all_distinct(change => change.device) }
  claim if succeeds {
    every change in result {
      if change.is_replug {
        options.report_replugs and change.action is :attach and previous.has(change.device)
      } else {
        previous.has(change.device) == (change.action is :detach)
      }
    }
  }

  record_window(edit coalescer, events)
  coalescer.close(device => previous.has(device))
}

pub fn timed_close_has_only_news(
  edit coalescer: Coalescer,
  attached: Set<Device>,
  now: MonotonicTime,
) -> List<Change> {
  // No change is marked unless replugs were asked for.
  claim coalescer.options().report_replugs or result.all(change => not change.is_replug)

  // A device that stays held isn't mentioned.
  claim every change in result { not coalescer.is_held(change.device) }

  coalescer.close_at(now, device => attached.has(device))
}

// Rule 3: Detaches first.

pub fn window_has_detaches_first(
  edit coalescer: Coalescer,
  previous: Set<Device>,
  events: [Event],
) -> List<Change> {
  proved require coalescer.is_empty()

  spec options = (old coalescer).options()

  claim if all_fit(events, options) { succeeds }

  // By the time that the manager hears of an attach, it has heard of every device that really
  // went.
  claim if succeeds {
    every j, heard in result {
      every i, event in events {
        if heard.action is :attach
            and event.action is :detach
            and is_last_for_device(events, i, events.size)
            and previous.has(event.device) {
          result[..j].has(Change { action: :detach, device: event.device })
        }
      }
    }
  }

  // Detaches come before attaches. Each kind comes in the order of its devices' first events, and
  // each device has one. But with replugs on, the attaches are left to rule 4.
  claim if succeeds {
    every change in result { first_event(events, change.device) < events.size }
  }

  claim if succeeds {
    every j, later in result {
      every earlier in result[..j] {
        if earlier.action != later.action {
          earlier.action is :detach
        } else if later.action is :detach or not options.report_replugs {
          first_event(events, earlier.device) < first_event(events, later.device)
        }
      }
    }
  }

  record_window(edit coalescer, events)
  coalescer.close(device => previous.has(device))
}

pub fn timed_close_has_detaches_first(
  edit coalescer: Coalescer,
  attached: Set<Device>,
  now: MonotonicTime,
) -> List<Change> {
  // By the time that the manager hears of an attach, it has heard of every device that really
  // went, except those that are held. None of those was on the attach's port.
  claim every j, heard in result {
    every gone: Device {
      if heard.action is :attach
          and attached.has(gone)
          and not will_be_attached(old coalescer, attached, gone) {
        result[..j].has(Change { action: :detach, device: gone })
          or (coalescer.is_held(gone) and gone.port != heard.device.port)
      }
    }
  }

  coalescer.close_at(now, device => attached.has(device))
}

// Rule 4: Comeback order.

pub fn window_keeps_comeback_order(
  edit coalescer: Coalescer,
  previous: Set<Device>,
  events: [Event],
) -> List<Change> {
  proved require coalescer.is_empty()

  spec options = (old coalescer).options()

  claim if all_fit(events, options) { succeeds }

  // With replugs on, attaches come in the order that their devices last came back.
  claim if succeeds and options.report_replugs {
    every j, later in result {
      every earlier in result[..j] {
        if earlier.action is :attach and later.action is :attach {
          last_came_back(events, earlier.device, events.size) is some(first)
            and last_came_back(events, later.device, events.size) is some(second)
            and first < second
        }
      }
    }
  }

  record_window(edit coalescer, events)
  coalescer.close(device => previous.has(device))
}

// With replugs on, a close never reverses the order in which the bus last brought two devices back.
// This runs any events and closes, and then one more close, which is `last_close`.
pub fn run_keeps_comeback_order(
  edit coalescer: Coalescer,
  previous: Set<Device>,
  steps: [Step],
  last_close: Close,
) -> LastClose {
  proved require coalescer.is_empty() and coalescer.options().report_replugs
  claim every j, later in result.changes {
    every earlier in result.changes[..j] {
      if earlier.action is :attach {
        result.came_back.get(earlier.device) is some(first)
          and result.came_back.get(later.device) is some(second)
          and first < second
      }
    }
  }

  var attached = copy previous, came_back = Map<Device, Int>()
  for done, step in steps {
    invariant coalescer.options().report_replugs
    invariant every device: Device { came_back.get(device) is not some(at) or at < done }
    invariant follows_comebacks(coalescer, device => came_back.get(device))

    match step {
      :event(Event { action, device, time }) => {
        coalescer.record(action, device.serial, device.port, time) catch _ { continue }
        match action {
          :attach => if not came_back.has(device) { came_back[device] = done }
          :detach => _ = came_back.swap_remove(device)
        }
      }
      :timed_close(now) => {
        changes = coalescer.close_at(now, device => attached.has(device))
        apply(edit attached, changes)
        held = coalescer.held_devices()
        came_back.retain((device, _) => held.has(device))
      }
      :close => {
        close_and_apply(edit coalescer, edit attached)
        came_back.clear()
      }
    }
  }

  changes = match last_close {
    :timed(now) => coalescer.close_at(now, device => attached.has(device))
    :plain => coalescer.close(device => attached.has(device))
  }

  LastClose { changes, came_back }
}

// Rule 5: Live handles.

pub fn window_has_each_replug(
  edit coalescer: Coalescer,
  previous: Set<Device>,
  events: [Event],
) -> List<Change> {
  proved require coalescer.is_empty()

  spec options = (old coalescer).options()

  claim if all_fit(events, options) { succeeds }

  // A replug is reported exactly when it was asked for, and a device that the manager has detached
  // and ended up attached.
  claim if succeeds {
    every i, event in events {
      if is_last_for_device(events, i, events.size) {
        result.has(Change { action: :attach, device: event.device, is_replug: true })
          == (options.report_replugs
            and previous.has(event.device)
            and has_detach(events, event.device, events.size)
            and event.action is :attach)
      }
    }
  }

  record_window(edit coalescer, events)
  coalescer.close(device => previous.has(device))
}

// Replugs leave no handle dead, and reload no driver for nothing. This runs any events and closes,
// in any order and at any times. Events that are refused count for nothing.
pub fn run_keeps_handles_live(
  edit coalescer: Coalescer,
  previous: Set<Device>,
  steps: [Step],
) -> Drivers {
  proved require coalescer.is_empty() and coalescer.options().report_replugs

  // A replug revives the handle, so the next one needs another detach.
  claim not result.has_reloaded_for_nothing

  // After a close, a handle is only dead if its device is still held. After a plain one, none is.
  claim every device: Device {
    if result.dead.has(device) and steps.last() is some(last) {
      last is :event(_) or (last is :timed_close(_) and coalescer.is_held(device))
    }
  }

  var drivers = Drivers { attached: previous }
  for done, step in steps {
    invariant coalescer.options().report_replugs and is_tracked(coalescer, drivers)
    invariant every device: Device {
      if drivers.dead.has(device) and done > 0 {
        steps[done - 1] is :event(_)
          or (steps[done - 1] is :timed_close(_) and coalescer.is_held(device))
      }
    }

    match step {
      :event(Event { action, device, time }) => {
        coalescer.record(action, device.serial, device.port, time) catch _ { continue }
        if action is :detach and drivers.attached.has(device) { drivers.dead.add(device) }
      }
      :timed_close(now) => {
        changes = coalescer.close_at(now, device => drivers.attached.has(device))
        drivers.hear(changes)
      }
      :close => {
        changes = coalescer.close(device => drivers.attached.has(device))
        drivers.hear(changes)
      }
    }
  }

  drivers
}

// Rule 6: Bounded delay.

// A cable that never stops jiggling can't keep a window open, or close it early. The events' times
// needn't be in order, and those that are refused count for nothing.
pub fn window_is_due_on_time(
  edit coalescer: Coalescer,
  events: [Event],
  now: MonotonicTime,
) -> Bool {
  proved require coalescer.is_empty()

  spec options = (old coalescer).options()
  spec opener = first_that_fits(events, options.max_serial_size)

  // Once a window's length has passed since its first event, it's due, and it stays due.
  claim if opener is some(i) and now - events[i].time >= options.window { result }

  // It isn't due before that, unless the deadline would be past the end of the clock.
  claim if result {
    opener is some(i)
      and (now - events[i].time >= options.window or now == MonotonicTime.distant_future())
  }

  for done, event in events {
    invariant if opener is some(i) and i < done {
      coalescer.has_open_window() and coalescer.deadline == some(events[i].time + options.window)
    } else {
      coalescer.is_empty()
    }

    coalescer.record(event.action, event.device.serial, event.device.port, event.time) catch _ {}
  }

  coalescer.is_due(now)
}

// Holding doesn't delay for long. This runs a manager that makes a timed close at each deadline,
// and stops it at any moment. No hold has then outlasted the longest by more than two windows.
pub fn run_ends_holds_on_time(
  edit coalescer: Coalescer,
  previous: Set<Device>,
  events: [Event],
  now: MonotonicTime,
) -> Set<Device> {
  proved require coalescer.is_empty()
  require every i in 1..events.size { events[i - 1].time <= events[i].time }

  spec options = (old coalescer).options()

  claim succeeds
  claim every device: Device {
    if coalescer.held_since(device.serial, device.port) is some(since) {
      (now - since).micros() <= length_of(options.longest_hold) + 2 * length_of(options.window)
    }
  }

  var attached = copy previous, present = MonotonicTime.distant_past()
  for i, event in events {
    invariant coalescer.options() == options and is_on_time(coalescer, present)
    invariant present == if i == 0 { MonotonicTime.distant_past() } else { events[i - 1].time }

    wait_until(edit coalescer, edit attached, present, event.time)
    present = event.time
    record_or_make_room(edit coalescer, edit attached, event)
  }

  wait_until(edit coalescer, edit attached, present, now)
  attached
}

pub fn timed_close_never_spins(
  edit coalescer: Coalescer,
  attached: Set<Device>,
  now: MonotonicTime,
) -> List<Change> {
  // A manager that closes whenever it's due doesn't spin, except at the clock's last moment.
  claim if coalescer.deadline is some(deadline) {
    deadline > now or now == MonotonicTime.distant_future()
  }

  coalescer.close_at(now, device => attached.has(device))
}
