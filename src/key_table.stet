// A hash table that removes duplicate keys. It never grows, so that it stays in the cache, and it
// stores whole keys, so a collision only costs another probe.
import splitmix
import ./packing { ShapeKey }

const empty: ShapeKey = 0

pub const slot_bytes = 8

pub type Slots = Size where it >= 2 and it.is_power_of_two()

pub inline fn hash(key: ShapeKey) -> u64 { splitmix.mix(key) }

// At least half of the slots stay empty, so a search soon ends.
pub fn capacity(slots: Slots) -> Size { slots / 2 }

pub type KeyTable { slots: List<ShapeKey>, pub readonly size: Size }
  where slots.size >= 2 and slots.size.is_power_of_two()
  claim @size == @slots.count(key => key != empty) and @size <= @slots.size / 2
  // A search for a key that's here stops at its slot, and not before.
  claim every i in 0..@slots.size { @slots[i] == empty or is_path_to(@slots, @slots[i], i) }

// Whether a search for the key would go past every slot from its home up to `end`.
spec fn is_path_to(slots: [ShapeKey], key: ShapeKey, end: Int) -> Bool {
  home = home_slot(key, slots.size)
  every i in 0..slots.size {
    if (home <= i < end) or (end < home and (home <= i or i < end)) {
      slots[i] != empty and slots[i] != key
    }
  }
}

// Makes the smallest table that has room for that many keys, or else one of max_slots.
pub fn KeyTable.new(expected_keys: Size, max_slots: Slots) -> KeyTable {
  claim result.size == 0 and result.slots.size <= max_slots

  var slots: Slots = max_slots
  while slots > 2 and capacity(slots / 2) >= expected_keys { slots /= 2 }
  KeyTable { slots: List.filled(slots, empty), size: 0 }
}

// Adds keys until it meets a new one that there's no room for. Returns how many it got through.
pub fn KeyTable.add_all(edit self, keys: [ShapeKey]) -> Size {
  // No key is lost, whatever it collides with, and none is made up.
  claim result <= keys.size
  claim every key in keys[..result] { @slots.has(key) }
  claim every key in old @slots { key == empty or @slots.has(key) }
  claim every key in @slots {
    key == empty or (old @slots).has(key) or keys[..result].has(key)
  }

  // It never grows, and only stops early when it's full.
  claim @slots.size == (old @slots).size
  claim result == keys.size or @size == @slots.size / 2

  room = capacity(@slots.size)
  for i, key in keys {
    if key == empty { panic("0 is never a key") }
    slot = find_slot(@slots, key)
    if @slots[slot] == key { continue }
    if @size == room { return i }
    @slots[slot] = key
    @size += 1
  }

  keys.size
}

// Returns each key once, in no useful order.
pub fn KeyTable.into_keys(take self) -> List<ShapeKey> {
  claim result == (old @slots).filter(key => key != empty)
  claim every i in 0..result.size {
    every j in 0..i { result[i] != result[j] }
  }

  var keys = take @slots, kept = 0
  for i in 0..keys.size {
    key = keys[i]
    keys[kept] = key
    kept += Int(key != empty)
  }

  keys.truncate(kept)
  keys
}

// Returns the slot that holds the key, or else the empty one where it belongs.
inline fn find_slot(slots: [ShapeKey], key: ShapeKey) -> Size {
  require slots.size.is_power_of_two()
  claim result < slots.size and (slots[result] == key or slots[result] == empty)
  claim is_path_to(slots, key, result)

  var slot = home_slot(key, slots.size)
  while slots[slot] != empty and slots[slot] != key { slot = (slot + 1) & (slots.size - 1) }
  slot
}

inline fn home_slot(key: ShapeKey, slots: Size) -> Size {
  require slots > 0

  Int(hash(key) & u64(slots - 1))
}
