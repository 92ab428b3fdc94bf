// No two of its bytes are the same, so a table that drops or repeats one hashes differently.
pub const counting_key: [u8; 32] = [
  0, 1, 2, 3, 4, 5, 6, 7, 8, 9, 10, 11, 12, 13, 14, 15,
  16, 17, 18, 19, 20, 21, 22, 23, 24, 25, 26, 27, 28, 29, 30, 31,
]

const key = [u8(1); 32]
const other_key = [u8(2); 32]

fn DeviceTable.contents(self) -> List<(Text, u64, Bool)> {
  List.filled_by(@size, i => (@serial_at(i).utf8_lossy(), @port_at(i), @is_attached_at(i)))
}

// With 64 devices in 128 buckets, chance alone gives a chain of 5 about one time in 50, and a chain
// of 9 less than one time in a million. So the tests that build many tables allow 8.
pub fn longest_chain(devices: DeviceTable) -> Int {
  var longest = 0
  for head in devices.buckets {
    var link = head, length = 0
    while link != 0 {
      length += 1
      link = devices.entries[link - 1].next
    }

    longest = max(longest, length)
  }

  longest
}

// Takes an entry out of its bucket's chain, and leaves it in the table. That breaks the table's
// claims on purpose, so that only a lookup which goes beyond the chain can find the entry.
pub fn unlink(edit devices: DeviceTable, index: Size) {
  (link, next) = (index + 1, devices.entries[index].next)
  edit head = devices.buckets[bucket_of(devices.entries[index].hash, devices.buckets.size)]
  if head == link { head = next }
  for edit entry in devices.entries[..devices.size] {
    if entry.next == link { entry.next = next }
  }
}

fn table_of(hash_key: [u8; 32], devices: [(Text, u64)]) -> DeviceTable {
  longest = devices.map(((serial, _)) => serial.size).max() else 0
  var devices_table = DeviceTable.new(hash_key, devices.size, u16(longest))
  for (serial, port) in devices { expect devices_table.put(serial, port, true) is not none }
  devices_table
}

// Does what an attacker who knew the key would do, for a table of 64 devices and 128 buckets.
pub fn colliding_devices(known_key: [u8; 32]) -> List<(Text, u64)> {
  rehearsal = DeviceTable.new(known_key, 64, 0)
  var found = List<(Text, u64)>(), tried = 0
  while found.size < 64 {
    serial = "evil-{tried}"
    if hash_of(rehearsal.key, serial, 1) % 128 == 0 { found.push((serial, 1)) }
    tried += 1
  }

  found
}

test "a device is a serial number and a port together, and keeps its latest state" {
  var devices = DeviceTable.new(key, 4, 2)
  expect devices.put("a", 1, true) is not none and devices.put("a", 2, true) is not none
  expect devices.put("ab", 1, true) is not none and devices.put("", 1, true) is not none
  expect devices.put("a", 2, false) is not none
  expect devices.contents() == [("a", 1, true), ("a", 2, false), ("ab", 1, true), ("", 1, true)]
}

test "a put says where the device is, and what its state was" {
  var devices = DeviceTable.new(key, 2, 1)
  expect devices.put("a", 1, true) == Slot { index: 0, previous: none }
  expect devices.put("b", 1, false) == Slot { index: 1, previous: none }
  expect devices.put("a", 1, false) == Slot { index: 0, previous: true }
  expect devices.put("b", 1, true) == Slot { index: 1, previous: false }
}

test "a full table refuses a new device, and still updates the ones that it has" {
  var devices = DeviceTable.new(key, 2, 3)
  expect devices.put("aaa", 1, true) is not none and devices.put("bbb", 1, true) is not none
  expect devices.put("ccc", 1, true) is none
  expect devices.put("aaa", 1, false) is not none
  expect devices.contents() == [("aaa", 1, false), ("bbb", 1, true)]
}

test "clearing a table forgets its devices, and frees all of its room" {
  var devices = DeviceTable.new(key, 2, 3)
  expect devices.put("aaa", 1, true) is not none and devices.put("bbb", 1, true) is not none
  devices.clear()
  expect devices.size == 0 and longest_chain(devices) == 0
  expect devices.put("ccc", 1, true) is not none and devices.put("aaa", 1, false) is not none
  expect devices.contents() == [("ccc", 1, true), ("aaa", 1, false)]
}

test "keeping some devices renumbers them, and frees the others' room" {
  var devices = DeviceTable.new(key, 3, 3)
  for serial in ["aaa", "b", "cc"] { expect devices.put(serial, 1, serial != "cc") is not none }
  devices.keep([2, 0])
  expect devices.contents() == [("cc", 1, false), ("aaa", 1, true)]
  expect devices.put("aaa", 1, false) == Slot { index: 1, previous: true }
  expect devices.put("b", 1, true) == Slot { index: 2, previous: none }
}

test "devices that share a bucket are all found again" {
  colliding = colliding_devices(key)
  var devices = table_of(key, colliding)
  expect longest_chain(devices) == 64
  for (serial, port) in colliding { expect devices.put(serial, port, false) is not none }
  expect devices.contents() == colliding.map(((serial, port)) => (serial, port, false))
}

test "serial numbers that crowd a bucket under one key are spread out under another" {
  expect longest_chain(table_of(other_key, colliding_devices(key))) <= 4
}

test "an attacker who has one bit of the key wrong can't crowd a bucket" {
  colliding = colliding_devices(counting_key)
  for bit in 0..256 {
    var real_key = counting_key
    real_key[bit / 8] ^= 1 << (bit % 8)
    expect longest_chain(table_of(real_key, colliding)) <= 8
  }
}

// Folding the halves together, as by XOR or a sum, would let two mistakes cancel out.
test "an attacker who has the same bit of each half wrong can't crowd a bucket" {
  colliding = colliding_devices(counting_key)
  for bit in 0..128 {
    var real_key = counting_key
    for half in [0, 16] { real_key[half + bit / 8] ^= 1 << (bit % 8) }
    expect longest_chain(table_of(real_key, colliding)) <= 8
  }
}

pub fn key_of(first: [u8; 16], last: [u8; 16]) -> [u8; 32] {
  var whole: [u8; 32] = [0; 32]
  whole[..16].copy_from(first)
  whole[16..].copy_from(last)
  whole
}

test "a 16-byte secret protects the table from the first half of the key, the last, or both" {
  zeros = [u8(0); 16]
  half: [u8; 16] = [201, 54, 7, 142, 233, 91, 180, 29, 66, 250, 113, 8, 167, 212, 35, 124]
  real_key = each(key_of(half, zeros), key_of(zeros, half), key_of(half, half))
  expect longest_chain(table_of(real_key, colliding_devices([0; 32]))) <= 8
}

test "one serial number on many ports is spread out" {
  clones = List.filled_by(64, i => (copy "0000", u64(i) << 32))
  expect longest_chain(table_of(key, clones)) <= 4
}

test "ports that differ in only a few bits are spread out, wherever those are" {
  for shift in 0..=58 {
    clones = List.filled_by(64, i => (copy "0000", u64(i) << shift))
    expect longest_chain(table_of(key, clones)) <= 8
  }
}

// 64 serial numbers that are the same but for one byte.
fn look_alikes(size: Int, differing_at: Int) -> List<(Text, u64)> {
  (before, after) = ("x".repeat(differing_at), "x".repeat(size - differing_at - 1))
  List.filled_by(64, i => ("{before}{Char(u8(48 + i))}{after}", u64(1)))
}

test "serial numbers that differ in only one byte are spread out, wherever it is" {
  for at in 0..378 {
    expect longest_chain(table_of(key, look_alikes(378, at))) <= 8
  }

  expect longest_chain(table_of(key, look_alikes(65_535, 65_534))) <= 8
}

test "serial numbers that differ only in their padding are spread out" {
  padding = each("\0", " ")
  padded = List.filled_by(64, i => ("pen" + padding.repeat(i), u64(1)))
  expect longest_chain(table_of(key, padded)) <= 8
}
