// Removes a partition's duplicates, splitting it until its distinct keys fit in one table.
import io
import ./key_table { KeyTable, Slots }
import ./packing { ShapeKey }
import ./partition { Partition, SplitBits, hash_bits, max_split_bits }
import ./scatter { Scatter }
import ./store { Store }

type Outcome = distinct_keys(List<ShapeKey>) | split(SplitBits)

// Drains the partition, and passes on each of its keys once, a tableful at a time.
pub fn each_distinct<E>(
  folder: io.Folder,
  source: Partition,
  max_slots: Slots,
  visit: fn([ShapeKey]) fails E,
) {
  // Going depth first frees each part's memory and file as soon as it can be.
  var pending: List<Partition> = [source]
  while pending.pop() is some(next) {
    match dedupe_or_split(folder, next, max_slots) {
      :distinct_keys(keys) => visit(keys)
      :split(bits) => for part in 0..1 << bits { pending.push(next.part(bits, part)) }
    }
  }
}

// The number of keys doesn't say how many are distinct, so the table is always tried first. If it
// fills, its keys go to the parts along with the unread ones, and nothing is read twice.
fn dedupe_or_split(folder: io.Folder, source: Partition, max_slots: Slots) -> Outcome {
  key_count = Store.key_count(source)
  var table = KeyTable.new(key_count, max_slots), parts: Scatter? = none
  store.drain(folder, source, keys => {
    taken = if parts is none { table.add_all(keys) } else { 0 }
    if taken < keys.size and parts is none {
      parts = Scatter.new(folder, source, split_bits(source, key_count, max_slots))
    }

    if edit parts is some(open) { open.add_all(keys[taken..]) }
  })

  var overflow = parts else return :distinct_keys(table.into_keys())
  bits = overflow.bits
  overflow.add_all(table.into_keys())
  overflow.finish()
  :split(bits)
}

// Aims for parts that fill 7/8 of a table, so that one that's a little above average still fits.
fn split_bits(source: Partition, key_count: Size, max_slots: Slots) -> SplitBits {
  if source.depth == hash_bits { panic("only one key has all of this hash, so it fits") }

  room = key_table.capacity(max_slots)
  var bits: SplitBits = 1
  while bits < min(max_split_bits, hash_bits - source.depth)
      and key_count >> bits > room - room / 8 {
    bits += 1
  }

  bits
}
