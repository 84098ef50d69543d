// A hash table that removes duplicates from one partition after another. It has a fixed greatest
// size, so that it stays in the cache. It stores whole tails, which in one partition stand for
// whole keys, so a collision only costs another probe.
//
// The tails are kept in a list, and a slot has the serial number of one of them. Clearing the slots
// would take nearly as long as filling them. So the numbers run on from one partition to the next,
// and a slot counts as empty if its number is an earlier partition's.
import ./block { TailBits }
import ./partition { Tail }

// A slot has four bytes, and there's room for a tail of eight for every two slots.
pub const slot_bytes = 8

pub type Slots = Size where it >= 2 and it.is_power_of_two()

// At least half of the slots stay empty, so a search soon ends. Serial numbers have to fit 32 bits.
pub fn capacity(slots: Slots) -> Size { min(slots / 2, 1 << 31) }

// With this many slots for each key, few keys collide, and so few branches are mispredicted.
pub const slots_per_key = 8

// Serial numbers start again once they pass this, which leaves room for any partition's.
const restart_serial = 1 << 30

// How many tails ahead a slot is fetched.
const lookahead = 16

type Shift = Int where 0 <= it < 64

pub type KeyTable {
  pub readonly max_slots: Slots,
  slots: List<u32> = [0, 0],
  // The rest is for the current partition, which uses only the first of the slots.
  used_slots: Slots = 2,
  shift: Shift = 0,
  pub readonly tail_bits: TailBits = 0,
  // How many of its keys are still to come.
  awaited: Size = 0,
  // The distinct tails are the first `size` of these, and are numbered from `first_serial`.
  tails: List<Tail> = [],
  size: Size = 0,
  first_serial: u32 = 1,
}
  claim @size <= @tails.size and @used_slots <= @slots.size <= @max_slots and @first_serial > 0
  claim every serial in @slots { serial < @first_serial + @size }
  claim can_find(@slots[..@used_slots], @tails, @size, @first_serial, @shift)
  claim are_distinct(@tails, @size)
  // It's never more than half full.
  claim full_slots(@slots[..@used_slots], @first_serial) == @size and 2 * @size <= @used_slots
  // Nor will it be, once the rest have come.
  claim min(@size + @awaited, 1 << @tail_bits) <= @used_slots / 2
  claim every tail in @tails[..@size] { tail < 1 << @tail_bits }

pub spec fn KeyTable.contents(self) -> [Tail] { @tails[..@size] }

// Whether the tails are too few, or too small, for more than `room` of them to differ.
spec fn fit_in(tails: [Tail], room: Int) -> Bool {
  tails.size <= room or every tail in tails { tail < room }
}

spec fn full_slots(slots: [u32], first_serial: u32) -> Int {
  slots.count(serial => serial >= first_serial)
}

spec fn first_empty_slot(slots: [u32], first_serial: u32) -> Int {
  opaque

  claim if full_slots(slots, first_serial) < slots.size {
    0 <= result < slots.size and slots[result] < first_serial
  }

  slots.find_where(serial => serial < first_serial) else 0
}

proof fn distinct_tails_are_few(tails: [Tail], count: Size, end: Size, room: Size) {
  require count <= end <= tails.size, are_distinct(tails, count), fit_in(tails[..end], room)
  claim count <= room

  if end > room {
    pigeonhole_in_range(tails[..count], tail => Int(tail), 0, room)
  }
}

spec fn are_distinct(tails: [Tail], count: Int) -> Bool {
  every i in 0..count {
    every j in 0..i { tails[i] != tails[j] }
  }
}

// Whether each of the first tails has a slot, and a search for it would get that far.
spec fn can_find(slots: [u32], tails: [Tail], count: Int, first_serial: u32, shift: Shift) -> Bool {
  (every i in 0..count {
    any s in 0..slots.size { slots[s] == first_serial + i }
  })
    and every s in 0..slots.size {
      if slots[s] >= first_serial {
        slots[s] < first_serial + count and every between in 0..slots.size {
          if is_passed(home_slot(tails[slots[s] - first_serial], shift, slots.size), s, between) {
            slots[between] >= first_serial
          }
        }
      }
    }
}

// Whether a search that goes from `home` to `end` passes the slot.
spec fn is_passed(home: Int, end: Int, slot: Int) -> Bool {
  (home <= slot < end) or (end < home and (home <= slot or slot < end))
}

// A tail is part of a hash, so its top bits choose its slot.
inline fn home_slot(tail: Tail, shift: Shift, slots: Size) -> Size {
  require slots > 0
  claim result < slots

  Int((tail >> shift) & u64(slots - 1))
}

pub fn KeyTable.new(max_slots: Slots) -> KeyTable { KeyTable { max_slots } }

// Few keys are duplicates, so it's assumed that none is, unless the tails are too short for that.
// So even copies of one key fit in the end, when its tail has no bits left.
pub fn most_distinct_keys(key_count: Size, tail_bits: TailBits) -> Size {
  // However that many tails are chosen, no more than this many of them differ.
  claim every tails: List<Tail> {
    if tails.size <= key_count and every tail in tails { tail < 1 << tail_bits } {
      fit_in(tails, result)
    }
  }

  // Copies of one key can't keep a partition splitting until it runs out of bits.
  claim result <= key_count and result <= 1 << tail_bits
  claim result == key_count or result == 1 << tail_bits

  min(key_count, 1 << tail_bits)
}

// Empties the table, for a partition that has that many keys, counting duplicates.
pub fn KeyTable.reset(edit self, key_count: Size, tail_bits: TailBits) {
  require most_distinct_keys(key_count, tail_bits) <= capacity(@max_slots)
  claim @contents().size == 0 and @awaited == key_count and @tail_bits == tail_bits
  claim @max_slots == old @max_slots

  if Int(@first_serial) + @size < restart_serial {
    @first_serial += u32(@size)
  } else {
    @slots.fill(0)
    @first_serial = 1
  }

  most_tails = most_distinct_keys(key_count, tail_bits)
  var slots: Slots = @max_slots
  while slots > 2 and slots / 2 / slots_per_key >= most_tails { slots /= 2 }
  (@used_slots, @shift, @size) = (slots, max(tail_bits - slots.trailing_zeros(), 0), 0)
  (@tail_bits, @awaited) = (tail_bits, key_count)
  if @slots.size < slots { @slots = List.filled(slots, u32(0)) }
}

// The store's count is exact, but a proof can't follow a block through the lock and the disk. So
// each block is checked against what's left of that count.
pub fn KeyTable.add_block(edit self, bytes: [u8]) {
  require bytes.size >= block.header_bytes
  spec before = (old self).contents()
  spec given = block.tails_in(bytes[8..], old @tail_bits)
  claim every tail: Tail {
    @contents().has(tail) == (before.has(tail) or given.has(tail))
  }

  claim @awaited == old @awaited - given.size
  claim @tail_bits == old @tail_bits and @max_slots == old @max_slots

  // Every search ends.
  claim terminates

  count = block.tail_count(bytes, @tail_bits)
  if count > @awaited { panic("a partition has no more keys than the store counted") }
  @awaited -= count
  var run = block.empty_run, done: Size = 0
  while done < count {
    invariant @has_room_for(count - done)
    invariant every tail: Tail {
      @contents().has(tail) == (before.has(tail) or given[..done].has(tail))
    }

    size = block.read_run(bytes, @tail_bits, done, edit run)
    @add_all(run[..size])
    done += size
  }
}

spec fn KeyTable.has_room_for(self, count: Int) -> Bool {
  min(@size + count + @awaited, 1 << @tail_bits) <= @used_slots / 2
}

fn KeyTable.add_all(edit self, tails: [Tail]) {
  proved require @has_room_for(tails.size) and every tail in tails { tail < 1 << @tail_bits }
  claim @size <= old @size + tails.size

  // No tail is lost, whatever it collides with, and none is made up.
  spec before = (old self).contents()
  claim every tail in tails { @contents().has(tail) }
  claim every tail in before { @contents().has(tail) }
  claim every tail in @contents() { tails.has(tail) or before.has(tail) }
  claim terminates

  end = @size + tails.size
  if @tails.size < end + lookahead { @tails.grow_to(end + lookahead, 0) }
  @tails[@size..end].copy_from(tails)
  prove @tails[..end] == before + tails
  @size =
    enter(edit @slots[..@used_slots], edit @tails[..end + lookahead], @size, @first_serial, @shift)
}

// Gives a slot to each tail from `first` on, apart from the spare ones at the end. A duplicate is
// replaced by the last tail. Returns how many are left.
simd fn enter(
  edit slots: [u32],
  edit tails: [Tail],
  first: Size,
  first_serial: u32,
  shift: Shift,
) -> Size {
  require slots.size.is_power_of_two(), first + lookahead <= tails.size
  require Int(first_serial) + tails.size - lookahead <= u32.max_value()
  proved require can_find(slots, tails, first, first_serial, shift) and are_distinct(tails, first)
  proved require full_slots(slots, first_serial) == first
  proved require fit_in(tails[..tails.size - lookahead], slots.size / 2)
  claim terminates
  claim full_slots(slots, first_serial) == result and result <= slots.size / 2
  claim first <= result <= tails.size - lookahead
  claim can_find(slots, tails, result, first_serial, shift) and are_distinct(tails, result)
  claim every tail in (old tails)[..tails.size - lookahead] { tails[..result].has(tail) }
  claim every tail in tails[..result] { (old tails)[..tails.size - lookahead].has(tail) }

  var at = first, end = tails.size - lookahead
  while at < end {
    invariant can_find(slots, tails, at, first_serial, shift) and are_distinct(tails, at)
    invariant full_slots(slots, first_serial) == at and fit_in(tails[..end], slots.size / 2)
    decreases end - at

    // The proof finds these itself. They say that dropping a duplicate loses nothing.
    invariant every given in (old tails)[..tails.size - lookahead] { tails[..end].has(given) }
    invariant every left in tails[..end] { (old tails)[..tails.size - lookahead].has(left) }

    slots.prefetch(Int.wrap(tails[at + lookahead] >> shift))
    tail = tails[at]
    var slot = home_slot(tail, shift, slots.size)
    if slots[slot] >= first_serial {
      // At worst, the search goes round to the first empty slot.
      proof distinct_tails_are_few(tails, at, end, slots.size / 2)
      spec empty = first_empty_slot(slots, first_serial)
      while slots[slot] >= first_serial and tails[slots[slot] - first_serial] != tail {
        decreases if slot <= empty { empty - slot } else { empty + slots.size - slot }
        invariant every passed in 0..slots.size {
          if is_passed(home_slot(tail, shift, slots.size), slot, passed) {
            slots[passed] >= first_serial and tails[slots[passed] - first_serial] != tail
          }
        }

        slot = (slot + 1) & (slots.size - 1)
      }

      if slots[slot] >= first_serial {
        end -= 1
        tails[at] = tails[end]
        continue
      }
    }

    slots[slot] = first_serial +% u32.wrap(at)
    at += 1
  }

  proof distinct_tails_are_few(tails, end, end, slots.size / 2)
  end
}

// Returns each tail once, in no useful order.
pub fn KeyTable.distinct(self) -> [Tail] {
  claim result == @tails[..@size] and are_distinct(result, result.size)

  @tails[..@size]
}
