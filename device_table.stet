// A hash table of fixed capacity that keeps the latest state of each serial number and port.
//
// Entries are stored in the order that they were added, and their serial numbers are packed into
// one buffer. Each bucket is a chain that runs from its newest entry to its oldest.

import siphash

// Links between entries have 32 bits.
pub type Capacity = Int where 1 <= it < 1 << 32

// One more than an entry's index, so that 0 can end a chain.
type Link = u32

type Entry {
  hash: u64 = 0,
  port: u64 = 0,
  serial_start: Size = 0,
  serial_size: u16 = 0,
  next: Link = 0,
  is_attached: Bool = false,
}

pub type DeviceTable {
  key: secret [u8; 16],
  buckets: List<Link>,
  entries: List<Entry>,
  serials: List<u8>,
  serials_used: Size = 0,
  pub readonly size: Size = 0,
  pub readonly max_serial_size: u16,
}

// Allocates all the memory that the table will ever use. There's room for every serial number to be
// of the longest size, so that long ones can't take the places of other devices.
pub fn DeviceTable.new(
  key: secret [u8; 16],
  capacity: Capacity,
  max_serial_size: u16,
) -> DeviceTable {
  // With two buckets or more for each entry, most chains have one entry or none.
  bucket_count = 2 << (capacity - 1).bit_width()
  DeviceTable {
    key,
    buckets: List.filled(bucket_count, Link(0)),
    entries: List.filled(capacity, Entry {}),
    serials: List.filled(capacity * max_serial_size, u8(0)),
    max_serial_size,
  }
}

// Sets a device's state. Returns false, and changes nothing, if it's new and the table is full.
pub fn DeviceTable.put(edit self, serial: [u8], port: u64, is_attached: Bool) -> Bool {
  require serial.size <= @max_serial_size

  hash = siphash.siphash13(reveal @key, port, serial)
  if @find(hash, serial, port) is some(index) {
    @entries[index].is_attached = is_attached
    return true
  }

  if @size == @entries.size { return false }

  bucket = bucket_of(hash, @buckets.size)
  @entries[@size] = Entry {
    hash,
    port,
    serial_start: @serials_used,
    serial_size: u16(serial.size),
    next: @buckets[bucket],
    is_attached,
  }

  @serials[@serials_used..@serials_used + serial.size].copy_from(serial)
  @serials_used += serial.size
  @size += 1
  @buckets[bucket] = Link(@size)
  true
}

// Takes time in proportion to the entries in use, and not to the capacity.
pub fn DeviceTable.clear(edit self) {
  for index in 0..@size { @buckets[bucket_of(@entries[index].hash, @buckets.size)] = 0 }
  @size = 0
  @serials_used = 0
}

pub fn DeviceTable.serial_at(self, index: Size) -> [u8] {
  require index < @size

  entry = @entries[index]
  @serials[entry.serial_start..entry.serial_start + entry.serial_size]
}

pub fn DeviceTable.port_at(self, index: Size) -> u64 {
  require index < @size

  @entries[index].port
}

pub fn DeviceTable.is_attached_at(self, index: Size) -> Bool {
  require index < @size

  @entries[index].is_attached
}

fn DeviceTable.find(self, hash: u64, serial: [u8], port: u64) -> Size? {
  var link = @buckets[bucket_of(hash, @buckets.size)]
  while link != 0 {
    index = link - 1
    entry = @entries[index]
    if entry.hash == hash and entry.port == port and @serial_at(index) == serial { return index }
    link = entry.next
  }

  none
}

fn bucket_of(hash: u64, bucket_count: Size) -> Size {
  require bucket_count.is_power_of_two()

  Size(hash & u64(bucket_count - 1))
}
