// A hash table of fixed capacity that keeps the latest state of each serial number and port.
//
// Entries are stored in the order that they were added, and their serial numbers are packed into
// one buffer. Each bucket is a chain that runs from its newest entry to its oldest.

must not panic

import sha256
import siphash

// Links between entries have 32 bits.
pub type Capacity = Int where 1 <= it < 1 << 32

// One more than an entry's index, so that 0 can end a chain.
type Link = u32

type Entry {
  hash: u64 = 0,
  port: u64 = 0,
  serial_start: Size = 0,
  serial_size: u16 = 0,
  next: Link = 0,
  is_attached: Bool = false,
}

// Where a device's state was put, and the state that it replaced, if it was in the table already.
pub data Slot { index: Size, previous: Bool? }

pub type DeviceTable {
  key: secret [u8; 16],
  buckets: List<Link>,
  entries: List<Entry>,
  serials: List<u8>,
  serials_used: Size = 0,
  pub readonly size: Size = 0,
  pub readonly max_serial_size: u16,
}
  claim @size <= @entries.size, 1 <= @entries.size < 1 << 32, @buckets.size.is_power_of_two()
  // With two buckets or more for each entry, most chains have one entry or none.
  claim 2 * @entries.size <= @buckets.size < 4 * @entries.size
  claim @serials.size == @entries.size * @max_serial_size
  claim @serials_used <= @size * @max_serial_size, @serials_used <= @serials.size
  claim every i in 0..@size {
    @entries[i].serial_start + @entries[i].serial_size <= @serials_used
  }
  claim every i in 0..@size { @entries[i].serial_size <= @max_serial_size }
  claim every i in 0..@size {
    @entries[i].hash == hash_spec(@key, serial_in(@serials, @entries[i]), @entries[i].port)
  }
  claim are_chained(@buckets, @entries, @size)
  // No device has two entries.
  claim every j in 0..@size {
    every i in 0..j {
      @entries[i].port != @entries[j].port
        or serial_in(@serials, @entries[i]) != serial_in(@serials, @entries[j])
    }
  }
  // The key never changes.
  claim every method { @hash_key() == (old self).hash_key() }

// Allocates all the memory that the table will ever use. There's room for every serial number to be
// of the longest size, so that long ones can't take the places of other devices.
pub fn DeviceTable.new(
  key: secret [u8; 32],
  capacity: Capacity,
  max_serial_size: u16,
) -> DeviceTable {
  claim result.size == 0 and result.capacity() == capacity
  claim result.max_serial_size == max_serial_size
  claim result.hash_key() == sha256.sha256_of(key[..])[..16]

  // SipHash takes 16 bytes, and the secret may be anywhere in the 32. XORing the halves would lose
  // one that's in both.
  digest = sha256.sha256(key)
  var hash_key: secret [u8; 16] = [0; 16]
  hash_key.copy_from(digest[..16])

  bucket_count = 2 << (capacity - 1).bit_width()
  DeviceTable {
    key: hash_key,
    buckets: List.filled(bucket_count, Link(0)),
    entries: List.filled(capacity, Entry {}),
    serials: List.filled(capacity * max_serial_size, u8(0)),
    max_serial_size,
  }
}

// Sets a device's state. Returns none, and changes nothing, if it's new and the table is full.
pub fn DeviceTable.put(edit self, serial: [u8], port: u64, is_attached: Bool) -> Slot? {
  require serial.size <= @max_serial_size

  spec known = (old self).index_of(serial, port)

  claim (result is not none) == (known is not none or old @size < @capacity())
  claim @size == old @size + Int(result is not none and known is none)
  claim @capacity() == (old self).capacity()
  claim if result is some(slot) {
    @state_of(serial, port) == some(is_attached)
      and slot.previous == (old self).state_of(serial, port)
  } else {
    identical(self, old self)
  }

  claim every other_serial: List<u8> {
    every other_port: u64 {
      (other_serial == serial and other_port == port)
        or @state_of(other_serial, other_port) == (old self).state_of(other_serial, other_port)
    }
  }

  // A new device goes at the end, and no other moves.
  claim if result is some(slot) {
    slot.index == (known else old @size) and @index_of(serial, port) == some(slot.index)
  }

  claim every other_serial: List<u8> {
    every other_port: u64 {
      (other_serial == serial and other_port == port)
        or @index_of(other_serial, other_port) == (old self).index_of(other_serial, other_port)
    }
  }

  hash = hash_of(@key, serial, port)
  if @find(hash, serial, port) is some(index) {
    return Slot { index, previous: replace(edit @entries[index].is_attached, is_attached) }
  }

  if @size == @entries.size { return none }

  @add(hash, serial, port, is_attached)
  Slot { index: @size - 1, previous: none }
}

// Gives a new device the next index. It's inline so that `put` doesn't pay for a call.
inline fn DeviceTable.add(edit self, hash: u64, serial: [u8], port: u64, is_attached: Bool) {
  require @size < @entries.size, serial.size <= @max_serial_size
  proved require hash == hash_spec(@key, serial, port) and @index_of(serial, port) is none
  claim @size == old @size + 1 and @capacity() == (old self).capacity()
  claim @is_at(old @size, serial, port) and @state_at(old @size) == is_attached
  claim every i in 0..old @size { @is_copy_of(i, old self, i) }

  bucket = bucket_of(hash, @buckets.size)
  @entries[@size] = Entry {
    hash,
    port,
    serial_start: @serials_used,
    serial_size: u16(serial.size),
    next: @buckets[bucket],
    is_attached,
  }

  @serials[@serials_used..@serials_used + serial.size].copy_from(serial)

  // The new serial number is stored whole, and no earlier one is written over.
  prove serial_in(@serials, @entries[@size]) == serial
  prove every i in 0..@size {
    serial_in(@serials, @entries[i]) == serial_in(old @serials, (old @entries)[i])
  }

  @serials_used += serial.size
  @size += 1
  @buckets[bucket] = Link(@size)
}

// Forgets all but the devices at `kept`, and gives each its position in that list as its index.
// Filling the table afresh leaves no gaps in it, so `put` never has to look for room.
pub fn DeviceTable.keep(edit self, kept: [u32]) {
  require kept.size <= @size
  proved require is_selection(kept, @size)
  claim @size == kept.size and @capacity() == (old self).capacity()
  claim every i, was in kept { @state_at(i) == (old self).state_at(was) }
  claim every serial: List<u8> {
    every port: u64 {
      every i, was in kept {
        (@index_of(serial, port) == some(i))
          == ((old self).index_of(serial, port) == some(Int(was)))
      }
    }
  }

  saved = kept.map(index => (@entries[index], copy @serial_at(index)))
  @clear()
  for done, (entry, serial) in saved {
    invariant @size == done and @capacity() == (old self).capacity()
    invariant @max_serial_size == old @max_serial_size and @hash_key() == (old self).hash_key()
    invariant every i in 0..done { @is_copy_of(i, old self, kept[i]) }

    @add(entry.hash, serial, entry.port, entry.is_attached)
  }
}

// Takes time in proportion to the entries in use, and not to the capacity.
pub fn DeviceTable.clear(edit self) {
  claim @size == 0 and @capacity() == (old self).capacity()

  for index in 0..@size {
    invariant every b, link in @buckets {
      link == 0 or (link == (old @buckets)[b] and link > index)
    }

    @buckets[bucket_of(@entries[index].hash, @buckets.size)] = 0
  }

  @size = 0
  @serials_used = 0
}

pub fn DeviceTable.serial_at(self, index: Size) -> [u8] {
  require index < @size

  entry = @entries[index]
  @serials[entry.serial_start..entry.serial_start + entry.serial_size]
}

pub fn DeviceTable.port_at(self, index: Size) -> u64 {
  require index < @size

  @entries[index].port
}

pub fn DeviceTable.is_attached_at(self, index: Size) -> Bool {
  require index < @size

  @entries[index].is_attached
}

fn DeviceTable.find(self, hash: u64, serial: [u8], port: u64) -> Size? {
  proved require hash == hash_spec(@key, serial, port)
  claim result == @index_of(serial, port)

  var link = @buckets[bucket_of(hash, @buckets.size)]
  while link != 0 {
    invariant link <= @size
    invariant link == 0
      or bucket_of(@entries[link - 1].hash, @buckets.size) == bucket_of(hash, @buckets.size)
    invariant every i in link..@size { not @is_at(i, serial, port) }
    decreases link

    index = link - 1
    entry = @entries[index]
    if entry.hash == hash and entry.port == port and @serial_at(index) == serial { return index }
    link = entry.next
  }

  none
}

fn hash_of(key: secret [u8; 16], serial: [u8], port: u64) -> u64 {
  claim result == hash_spec(key, serial, port)

  siphash.siphash13(reveal key, port, serial)
}

fn bucket_of(hash: u64, bucket_count: Size) -> Size {
  require bucket_count.is_power_of_two()
  claim result == hash % bucket_count

  Size(hash & u64(bucket_count - 1))
}

// The claims above are written in terms of these definitions, which are never compiled.

pub spec fn DeviceTable.capacity(self) -> Int { @entries.size }

pub spec fn DeviceTable.hash_key(self) -> [u8] { @key[..] }

// The state that was last put for a device, or none if it isn't in the table.
pub spec fn DeviceTable.state_of(self, serial: [u8], port: u64) -> Bool? {
  @entries[try @index_of(serial, port)].is_attached
}

// This is `is_attached_at`, for claims that mustn't call real code.
pub spec fn DeviceTable.state_at(self, index: Int) -> Bool {
  require 0 <= index < @size

  @entries[index].is_attached
}

// This is `port_at`, likewise.
pub spec fn DeviceTable.port_of(self, index: Int) -> u64 {
  require 0 <= index < @size

  @entries[index].port
}

// Finds a device by looking at every entry, with no hashing.
pub spec fn DeviceTable.index_of(self, serial: [u8], port: u64) -> Int? {
  claim if result is some(i) { 0 <= i < @size and @is_at(i, serial, port) }
  claim every i in 0..@size {
    if @is_at(i, serial, port) { result == some(i) }
  }

  range_list(0, @size).find_where(i => @is_at(i, serial, port))
}

spec fn DeviceTable.is_at(self, index: Int, serial: [u8], port: u64) -> Bool {
  0 <= index < @size
    and @entries[index].port == port
    and serial_in(@serials, @entries[index]) == serial
}

// Whether the device at `index`, and its state, are those that `before` had at `was`.
spec fn DeviceTable.is_copy_of(self, index: Int, before: DeviceTable, was: Int) -> Bool {
  0 <= was < before.size
    and @is_at(index, serial_in(before.serials, before.entries[was]), before.entries[was].port)
    and @state_at(index) == before.state_at(was)
}

// Whether this is what `put` gives for a table that had this size and capacity.
pub spec fn Slot.fits(self, size: Int, capacity: Int) -> Bool {
  if @previous is none { @index == size and size < capacity } else { @index < size }
}

// Whether these are indexes of a table of this size, with none repeated.
pub spec fn is_selection(indexes: [u32], size: Int) -> Bool {
  every j in 0..indexes.size {
    indexes[j] < size and every i in 0..j { indexes[i] != indexes[j] }
  }
}

// Any part that was left out could be varied freely, to collide under every key.
//
// Claims name this and not `hash_of`, or an importer couldn't prove that the table never panics.
spec fn hash_spec(key: secret [u8; 16], serial: [u8], port: u64) -> u64 {
  siphash.siphash_with_prefix_spec(key[..], port, serial, 1, 3)
}

spec fn serial_in(serials: [u8], entry: Entry) -> [u8] {
  require entry.serial_start + entry.serial_size <= serials.size

  serials[entry.serial_start..entry.serial_start + entry.serial_size]
}

// Each bucket links to its newest entry, and each entry to the one before it in the same bucket.
spec fn are_chained(buckets: [Link], entries: [Entry], size: Size) -> Bool {
  require size <= entries.size, buckets.size.is_power_of_two()

  (every b, link in buckets {
    link <= size and (link == 0 or bucket_of(entries[link - 1].hash, buckets.size) == b)
  })
    and every j in 0..size {
      bucket = bucket_of(entries[j].hash, buckets.size)
      next = entries[j].next
      buckets[bucket] > j
        and next <= j
        and (next == 0 or bucket_of(entries[next - 1].hash, buckets.size) == bucket)
        and every i in next..j { bucket_of(entries[i].hash, buckets.size) != bucket }
    }
}
