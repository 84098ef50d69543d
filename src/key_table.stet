// A hash table that removes duplicates from one partition after another. It has a fixed greatest
// size, so that it stays in the cache. It stores whole tails, which in one partition stand for
// whole keys, so a collision only costs another probe.
//
// The tails are kept in a list, and a slot has the serial number of one of them. Clearing the slots
// would take nearly as long as filling them. So the numbers run on from one partition to the next,
// and a slot counts as empty if its number is an earlier partition's.
import ./partition { BitCount, Tail }

// A slot has four bytes, and there's room for a tail of eight for every two slots.
pub const slot_bytes = 8

pub type Slots = Size where it >= 2 and it.is_power_of_two()

// At least half of the slots stay empty, so a search soon ends. Serial numbers have to fit 32 bits.
pub fn capacity(slots: Slots) -> Size { min(slots / 2, 1 << 31) }

// With this many slots for each key, few keys collide, and so few branches are mispredicted.
pub const slots_per_key = 8

// How many tails ahead a slot is fetched.
const lookahead = 16

pub type KeyTable {
  pub readonly max_slots: Slots,
  slots: List<u32> = [],
  // The rest is for the current partition, which uses only the first of the slots.
  used_slots: Slots = 2,
  tail_bits: BitCount = 0,
  // The distinct tails are the first `size` of these, and are numbered from `first_serial`.
  tails: List<Tail> = [],
  size: Size = 0,
  first_serial: u32 = 1,
}

pub fn KeyTable.new(max_slots: Slots) -> KeyTable { KeyTable { max_slots } }

// Empties the table, for a partition that has at most that many distinct tails.
pub fn KeyTable.reset(edit self, most_tails: Size, tail_bits: BitCount) {
  require most_tails <= capacity(@max_slots)

  if Int(@first_serial) + @size + most_tails <= u32.max_value() {
    @first_serial += u32(@size)
  } else {
    @slots.fill(0)
    @first_serial = 1
  }

  var slots: Slots = @max_slots
  while slots > 2 and slots / 2 / slots_per_key >= most_tails { slots /= 2 }
  (@used_slots, @tail_bits, @size) = (slots, tail_bits, 0)
  if @slots.size < slots { @slots = List.filled(slots, u32(0)) }
  if @tails.size < most_tails { @tails.grow_to(most_tails, 0) }
}

type Shift = Int where 0 <= it < 64

pub fn KeyTable.add_all(edit self, tails: [Tail]) {
  shift = max(@tail_bits - @used_slots.trailing_zeros(), 0)
  @size = insert_all(edit @slots[..@used_slots], edit @tails, @size, @first_serial, shift, tails)
}

// A tail is part of a hash, so its top bits choose its slot.
simd fn insert_all(
  edit slots: [u32],
  edit kept: [Tail],
  size: Size,
  first_serial: u32,
  shift: Shift,
  tails: [Tail],
) -> Size {
  require slots.size.is_power_of_two()

  var count = size
  for i, tail in tails {
    if i + lookahead < tails.size { slots.prefetch(Int.wrap(tails[i + lookahead] >> shift)) }
    var slot = Int(tail >> shift), is_new = true
    while slots[slot] >= first_serial {
      if kept[slots[slot] - first_serial] == tail {
        is_new = false
        break
      }

      slot = (slot + 1) & (slots.size - 1)
    }

    if is_new {
      kept[count] = tail
      slots[slot] = first_serial +% u32.wrap(count)
      count += 1
    }
  }

  count
}

// Returns each tail once, in the order that they came.
pub fn KeyTable.distinct(self) -> [Tail] { @tails[..@size] }
