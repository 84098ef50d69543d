// A hash table that removes duplicates from one partition after another. It has a fixed greatest
// size, so that it stays in the cache. It stores whole tails, which in one partition stand for
// whole keys, so a collision only costs another probe.
//
// The tails are kept in a list, and a slot has the serial number of one of them. Clearing the slots
// would take nearly as long as filling them. So the numbers run on from one partition to the next,
// and a slot counts as empty if its number is an earlier partition's.
import hint
import ./partition { BitCount, Tail }

// A slot has four bytes, and there's room for a tail of eight for every two slots.
pub const slot_bytes = 8

pub type Slots = Size where it >= 2 and it.is_power_of_two()

// At least half of the slots stay empty, so a search soon ends. Serial numbers have to fit 32 bits.
pub fn capacity(slots: Slots) -> Size { min(slots / 2, 1 << 31) }

// With this many slots for each key, few keys collide, and so few branches are mispredicted.
pub const slots_per_key = 8

// How many tails ahead a slot is fetched.
const lookahead = 16

pub type KeyTable {
  pub readonly max_slots: Slots,
  slots: List<u32> = [],
  // The rest is for the current partition, which uses only the first of the slots.
  used_slots: Slots = 2,
  tail_bits: BitCount = 0,
  // The distinct tails are the first `size` of these, and are numbered from `first_serial`.
  tails: List<Tail> = [],
  size: Size = 0,
  first_serial: u32 = 1,
}

pub fn KeyTable.new(max_slots: Slots) -> KeyTable { KeyTable { max_slots } }

// Empties the table, for a partition that has at most that many distinct tails.
pub fn KeyTable.reset(edit self, most_tails: Size, tail_bits: BitCount) {
  require most_tails <= capacity(@max_slots)

  if Int(@first_serial) + @size + most_tails <= u32.max_value() {
    @first_serial += u32(@size)
  } else {
    @slots.fill(0)
    @first_serial = 1
  }

  var slots: Slots = @max_slots
  while slots > 2 and slots / 2 / slots_per_key >= most_tails { slots /= 2 }
  (@used_slots, @tail_bits, @size) = (slots, tail_bits, 0)
  if @slots.size < slots { @slots = List.filled(slots, u32(0)) }
}

type Shift = Int where 0 <= it < 64

pub fn KeyTable.add_all(edit self, tails: [Tail]) {
  end = @size + tails.size
  if @tails.size < end + lookahead { @tails.grow_to(end + lookahead, 0) }
  @tails[@size..end].copy_from(tails)
  shift = max(@tail_bits - @used_slots.trailing_zeros(), 0)
  @size =
    enter(edit @slots[..@used_slots], edit @tails[..end + lookahead], @size, @first_serial, shift)
}

// Gives a slot to each tail from `first` on, apart from the spare ones at the end. A duplicate is
// replaced by the last tail. Returns how many are left. A tail's top bits choose its slot.
simd fn enter(
  edit slots: [u32],
  edit tails: [Tail],
  first: Size,
  first_serial: u32,
  shift: Shift,
) -> Size {
  require slots.size.is_power_of_two(), first + lookahead <= tails.size

  mask = u64(slots.size - 1)
  var at = first, end = tails.size - lookahead
  while at < end {
    slots.prefetch(Int.wrap(tails[at + lookahead] >> shift))
    tail = tails[at]
    var slot = Int((tail >> shift) & mask)
    if slots[slot] >= first_serial {
      hint.cold_path()
      while slots[slot] >= first_serial and tails[slots[slot] - first_serial] != tail {
        slot = (slot + 1) & (slots.size - 1)
      }

      if slots[slot] >= first_serial {
        end -= 1
        tails[at] = tails[end]
        continue
      }
    }

    slots[slot] = first_serial +% u32.wrap(at)
    at += 1
  }

  end
}

// Returns each tail once, in no useful order.
pub fn KeyTable.distinct(self) -> [Tail] { @tails[..@size] }
