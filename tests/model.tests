// Compares the package with a manager that's given every raw event.

import hotplug { Action, Change, Coalescer, Device, Options, Refusal }
import ./helpers { Port, Serial, apply, device_of, max_serial_size }

type SmallCapacity = Int where 1 <= it <= 9
type Step = event(Action, Serial, Port) | close

type Model {
  capacity: SmallCapacity,
  report_replugs: Bool,
  at_start: Set<Device>,
  attached: Set<Device>,
  seen: List<Device> = [],
  // The devices that have been attached without a break since the last close.
  unbroken: Set<Device>,
  // The devices whose latest event in this window is an attach, in the order that they came back.
  back: List<Device> = [],
}

fn Model.record(edit self, action: Action, device: Device) -> Refusal? {
  if device.serial.size > max_serial_size { return :serial_too_long }
  if @seen.size == @capacity and not @seen.has(device) { return :overflow }
  @seen.push_unique(device)
  apply(edit @attached, action, device)
  @unbroken = @unbroken.intersection(@attached)
  if action is :attach { _ = @back.push_unique(device) } else { @back.retain(one => one != device) }
  none
}

fn Model.close(edit self) -> List<Change> {
  went = @seen.filter(device => @at_start.has(device) and not @attached.has(device))
  stayed = if @report_replugs { @unbroken } else { @at_start }
  order = if @report_replugs { @back } else { @seen }
  came = order.filter(device => @attached.has(device) and not stayed.has(device))
  changes = went.map(device => Change { action: :detach, device })
    + came.map(device => Change { action: :attach, device, is_replug: @at_start.has(device) })

  @at_start = @attached
  @unbroken = @attached
  @seen.clear()
  @back.clear()
  changes
}

fn refusal_of(edit coalescer: Coalescer, action: Action, device: Device) -> Refusal? {
  now = MonotonicTime.distant_past()
  coalescer.record(action, device.serial, device.port, now) catch refusal { return refusal }
  none
}

fn compare(
  key: [u8; 32],
  capacity: SmallCapacity,
  report_replugs: Bool,
  start: Set<Device>,
  steps: [Step],
) {
  var coalescer = Coalescer.new(key, Options { capacity, max_serial_size, report_replugs })
  var model = Model { capacity, report_replugs, at_start: start, attached: start, unbroken: start }
  var managed = copy start
  for step in steps + [Step.close] {
    match step {
      :event(action, serial, port) => {
        device = device_of(serial, port)
        expect refusal_of(edit coalescer, action, device) == model.record(action, device)
      }
      :close => {
        changes = coalescer.close(device => managed.has(device))
        for change in changes {
          // An attach never finds its port held by a device that has gone.
          if change.action is :attach { expect model.attached.has_all(managed) }
          apply(edit managed, change.action, change.device)
        }

        expect changes == model.close()
        expect managed == model.attached
      }
    }
  }
}

test "any run agrees with the model" (
  key: [u8; 32],
  capacity: SmallCapacity,
  start: List<(Serial, Port)>,
  steps: List<Step>,
) {
  attached = Set.of(start.map(((serial, port)) => device_of(serial, port)))
  for report_replugs in [false, true] { compare(key, capacity, report_replugs, attached, steps) }
}

test "every run of five steps on two devices agrees with the model" {
  choices: List<Step> = [
    :event(:attach, 1, 0),
    :event(:detach, 1, 0),
    :event(:attach, 2, 0),
    :event(:detach, 2, 0),
    :close,
  ]

  (capacity, report_replugs) = (each(1, 2), each(false, true))
  start = Set.of([device_of(1, 0), device_of(2, 0)][..each(0..3)])
  for run in 0..choices.size.pow(5) {
    steps = List.filled_by(5, i => choices[run / choices.size.pow(i) % choices.size])
    compare([0; 32], capacity, report_replugs, start, steps)
  }
}
