// A hash table that removes duplicates from one partition after another. It has a fixed greatest
// size, so that it stays in the cache. It stores whole tails, which in one partition stand for
// whole keys, so a collision only costs another probe.
//
// The tails are kept in a list, and a slot has the serial number of one of them. Clearing the slots
// would take nearly as long as filling them. So the numbers run on from one partition to the next,
// and a slot counts as empty if its number is an earlier partition's.
import ./partition { BitCount, Tail }

// A slot has four bytes, and there's room for a tail of eight for every two slots.
pub const slot_bytes = 8

pub type Slots = Size where it >= 2 and it.is_power_of_two()

// At least half of the slots stay empty, so a search soon ends. Serial numbers have to fit 32 bits.
pub fn capacity(slots: Slots) -> Size { min(slots / 2, 1 << 31) }

// With this many slots for each key, few keys collide, and so few branches are mispredicted.
pub const slots_per_key = 8

// Serial numbers start again once they pass this, which leaves room for any partition's.
const restart_serial = 1 << 30

// How many tails ahead a slot is fetched.
const lookahead = 16

type Shift = Int where 0 <= it < 64

pub type KeyTable {
  pub readonly max_slots: Slots,
  slots: List<u32> = [0, 0],
  // The rest is for the current partition, which uses only the first of the slots.
  used_slots: Slots = 2,
  shift: Shift = 0,
  // The distinct tails are the first `size` of these, and are numbered from `first_serial`.
  tails: List<Tail> = [],
  size: Size = 0,
  first_serial: u32 = 1,
}
  claim @size <= @tails.size and @used_slots <= @slots.size <= @max_slots and @first_serial > 0
  claim every serial in @slots { serial < @first_serial + @size }
  claim can_find(@slots[..@used_slots], @tails, @size, @first_serial, @shift)
  claim are_distinct(@tails, @size)

spec fn are_distinct(tails: [Tail], count: Int) -> Bool {
  every i in 0..count {
    every j in 0..i { tails[i] != tails[j] }
  }
}

// Whether each of the first tails has a slot, and a search for it would get that far.
spec fn can_find(slots: [u32], tails: [Tail], count: Int, first_serial: u32, shift: Shift) -> Bool {
  (every i in 0..count {
    any s in 0..slots.size { slots[s] == first_serial + i }
  })
    and every s in 0..slots.size {
      if slots[s] >= first_serial {
        slots[s] < first_serial + count and every between in 0..slots.size {
          if is_passed(home_slot(tails[slots[s] - first_serial], shift, slots.size), s, between) {
            slots[between] >= first_serial
          }
        }
      }
    }
}

// Whether a search that goes from `home` to `end` passes the slot.
spec fn is_passed(home: Int, end: Int, slot: Int) -> Bool {
  (home <= slot < end) or (end < home and (home <= slot or slot < end))
}

// A tail is part of a hash, so its top bits choose its slot.
inline fn home_slot(tail: Tail, shift: Shift, slots: Size) -> Size {
  require slots > 0
  claim result < slots

  Int((tail >> shift) & u64(slots - 1))
}

pub fn KeyTable.new(max_slots: Slots) -> KeyTable { KeyTable { max_slots } }

// Empties the table, for a partition that has at most that many distinct tails.
pub fn KeyTable.reset(edit self, most_tails: Size, tail_bits: BitCount) {
  require most_tails <= capacity(@max_slots)
  claim @size == 0

  if Int(@first_serial) + @size < restart_serial {
    @first_serial += u32(@size)
  } else {
    @slots.fill(0)
    @first_serial = 1
  }

  var slots: Slots = @max_slots
  while slots > 2 and slots / 2 / slots_per_key >= most_tails { slots /= 2 }
  (@used_slots, @shift, @size) = (slots, max(tail_bits - slots.trailing_zeros(), 0), 0)
  if @slots.size < slots { @slots = List.filled(slots, u32(0)) }
}

pub fn KeyTable.add_all(edit self, tails: [Tail]) {
  // No tail is lost, whatever it collides with, and none is made up.
  claim every tail in tails { @tails[..@size].has(tail) }
  claim every tail in (old @tails)[..old @size] { @tails[..@size].has(tail) }
  claim every tail in @tails[..@size] { tails.has(tail) or (old @tails)[..old @size].has(tail) }

  end = @size + tails.size
  if @tails.size < end + lookahead { @tails.grow_to(end + lookahead, 0) }
  @tails[@size..end].copy_from(tails)
  prove every i in 0..tails.size { @tails[..end][@size + i] == tails[i] }
  @size =
    enter(edit @slots[..@used_slots], edit @tails[..end + lookahead], @size, @first_serial, @shift)
}

// Gives a slot to each tail from `first` on, apart from the spare ones at the end. A duplicate is
// replaced by the last tail. Returns how many are left.
simd fn enter(
  edit slots: [u32],
  edit tails: [Tail],
  first: Size,
  first_serial: u32,
  shift: Shift,
) -> Size {
  require slots.size.is_power_of_two(), first + lookahead <= tails.size
  require Int(first_serial) + tails.size - lookahead <= u32.max_value()
  proved require can_find(slots, tails, first, first_serial, shift) and are_distinct(tails, first)
  claim first <= result <= tails.size - lookahead
  claim can_find(slots, tails, result, first_serial, shift) and are_distinct(tails, result)
  claim every tail in (old tails)[..tails.size - lookahead] { tails[..result].has(tail) }
  claim every tail in tails[..result] { (old tails)[..tails.size - lookahead].has(tail) }

  var at = first, end = tails.size - lookahead
  while at < end {
    invariant can_find(slots, tails, at, first_serial, shift) and are_distinct(tails, at)

    // The proof finds these itself. They say that dropping a duplicate loses nothing.
    invariant every given in (old tails)[..tails.size - lookahead] { tails[..end].has(given) }
    invariant every left in tails[..end] { (old tails)[..tails.size - lookahead].has(left) }

    slots.prefetch(Int.wrap(tails[at + lookahead] >> shift))
    tail = tails[at]
    var slot = home_slot(tail, shift, slots.size)
    if slots[slot] >= first_serial {
      while slots[slot] >= first_serial and tails[slots[slot] - first_serial] != tail {
        invariant every passed in 0..slots.size {
          if is_passed(home_slot(tail, shift, slots.size), slot, passed) {
            slots[passed] >= first_serial and tails[slots[passed] - first_serial] != tail
          }
        }

        slot = (slot + 1) & (slots.size - 1)
      }

      if slots[slot] >= first_serial {
        end -= 1
        tails[at] = tails[end]
        continue
      }
    }

    slots[slot] = first_serial +% u32.wrap(at)
    at += 1
  }

  end
}

// Returns each tail once, in no useful order.
pub fn KeyTable.distinct(self) -> [Tail] {
  claim result == @tails[..@size] and are_distinct(result, result.size)

  @tails[..@size]
}
