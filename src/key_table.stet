// A hash table that removes duplicates from one partition after another. It has a fixed greatest
// size, so that it stays in the cache. It stores whole tails, which in one partition stand for
// whole keys, so a collision only costs another probe.
//
// Clearing it would take nearly as long as filling it. So each entry has a stamp in its top byte,
// and a slot counts as empty if its stamp is that of an earlier partition.
import ./block
import ./partition { BitCount, Tail }

pub const slot_bytes = 8
const stamp_shift = 56

pub type Slots = Size where it >= 2 and it.is_power_of_two()

// At least half of the slots stay empty, so a search soon ends.
pub fn capacity(slots: Slots) -> Size { slots / 2 }

// With this many slots for each key, few keys collide, and so few branches are mispredicted.
pub const slots_per_key = 8

pub type KeyTable {
  pub readonly max_slots: Slots,
  slots: List<u64> = [],
  stamp: u8 = 0,
  // These are for the current partition, which uses only the first of the slots.
  used_slots: Slots = 2,
  tail_bits: BitCount = 0,
  // The distinct tails are the first `size` of these.
  tails: List<Tail> = [],
  pub readonly size: Size = 0,
}

pub fn KeyTable.new(max_slots: Slots) -> KeyTable { KeyTable { max_slots } }

// Empties the table, for a partition that has at most that many distinct tails.
pub fn KeyTable.reset(edit self, most_tails: Size, tail_bits: BitCount) {
  require most_tails <= capacity(@max_slots), tail_bits <= stamp_shift

  if @stamp == u8.max_value() {
    @slots.fill(0)
    @stamp = 0
  }

  var slots: Slots = @max_slots
  while slots > 2 and slots / 2 / slots_per_key >= most_tails { slots /= 2 }
  (@stamp, @used_slots, @tail_bits, @size) = (@stamp + 1, slots, tail_bits, 0)
  if @slots.size < slots { @slots = List.filled(slots, u64(0)) }
  if @tails.size < most_tails { @tails.grow_to(most_tails, 0) }
}

pub simd fn KeyTable.add_block(edit self, bytes: [u8]) {
  edit slots = @slots[..@used_slots]
  edit tails = @tails[..]
  stamp = u64(@stamp) << stamp_shift

  // A tail is part of a hash, so its top bits choose its slot.
  shift = max(@tail_bits - slots.size.trailing_zeros(), 0)
  var size = @size
  block.each_tail(bytes, @tail_bits, tail => {
    var slot = Int(tail >> shift)
    while slots[slot] >= stamp {
      if slots[slot] == stamp | tail { return }
      slot = (slot + 1) & (slots.size - 1)
    }

    slots[slot] = stamp | tail
    tails[size] = tail
    size += 1
  })

  @size = size
}

// Returns each tail once, in the order that they came.
pub fn KeyTable.distinct(self) -> [Tail] { @tails[..@size] }
