const key = [u8(1); 32]
const other_key = [u8(2); 32]

fn DeviceTable.contents(self) -> List<(Text, u64, Bool)> {
  List.filled_by(@size, i => (@serial_at(i).utf8_lossy(), @port_at(i), @is_attached_at(i)))
}

fn DeviceTable.longest_chain(self) -> Int {
  var longest = 0
  for head in @buckets {
    var link = head, length = 0
    while link != 0 {
      length += 1
      link = @entries[link - 1].next
    }

    longest = max(longest, length)
  }

  longest
}

fn table_of(hash_key: [u8; 32], devices: [(Text, u64)]) -> DeviceTable {
  var devices_table = DeviceTable.new(hash_key, devices.size, 16)
  for (serial, port) in devices { expect devices_table.put(serial, port, true) }
  devices_table
}

// Does what an attacker who knew the key would do, for a table of 64 devices and 128 buckets.
fn colliding_devices() -> List<(Text, u64)> {
  var found = List<(Text, u64)>(), tried = 0
  while found.size < 64 {
    serial = "evil-{tried}"
    if siphash.siphash13([1; 16], 1, serial) % 128 == 0 { found.push((serial, 1)) }
    tried += 1
  }

  found
}

test "a device is a serial number and a port together, and keeps its latest state" {
  var devices = DeviceTable.new(key, 4, 2)
  expect devices.put("a", 1, true) and devices.put("a", 2, true)
  expect devices.put("ab", 1, true) and devices.put("", 1, true)
  expect devices.put("a", 2, false)
  expect devices.contents() == [("a", 1, true), ("a", 2, false), ("ab", 1, true), ("", 1, true)]
}

test "a full table refuses a new device, and still updates the ones that it has" {
  var devices = DeviceTable.new(key, 2, 3)
  expect devices.put("aaa", 1, true) and devices.put("bbb", 1, true)
  expect not devices.put("ccc", 1, true)
  expect devices.put("aaa", 1, false)
  expect devices.contents() == [("aaa", 1, false), ("bbb", 1, true)]
}

test "clearing a table forgets its devices, and frees all of its room" {
  var devices = DeviceTable.new(key, 2, 3)
  expect devices.put("aaa", 1, true) and devices.put("bbb", 1, true)
  devices.clear()
  expect devices.size == 0 and devices.longest_chain() == 0
  expect devices.put("ccc", 1, true) and devices.put("aaa", 1, false)
  expect devices.contents() == [("ccc", 1, true), ("aaa", 1, false)]
}

test "devices that share a bucket are all found again" {
  colliding = colliding_devices()
  var devices = table_of(key, colliding)
  expect devices.longest_chain() == 64
  for (serial, port) in colliding { expect devices.put(serial, port, false) }
  expect devices.contents() == colliding.map(((serial, port)) => (serial, port, false))
}

test "serial numbers that crowd a bucket under one key are spread out under another" {
  expect table_of(other_key, colliding_devices()).longest_chain() <= 4
}

test "one serial number on many ports is spread out" {
  clones = List.filled_by(64, i => (copy "0000", u64(i) << 32))
  expect table_of(key, clones).longest_chain() <= 4
}
