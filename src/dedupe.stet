// Removes a partition's duplicates, splitting it until its distinct keys fit in one table.
import io
import ./block
import ./key_table { KeyTable, Slots }
import ./packing { ShapeKey }
import ./partition { Partition, SplitBits, max_split_bits }
import ./scatter { Scatter }
import ./store { Store }

// Drains the partition, and passes on each of its keys once, a tableful at a time.
pub fn each_distinct<E>(
  folder: io.Folder,
  source: Partition,
  max_slots: Slots,
  visit: fn([ShapeKey]) fails E,
) {
  // Going depth first frees each part's memory and file as soon as it can be.
  var pending: List<Partition> = [source]
  while pending.pop() is some(next) {
    most_keys = most_distinct_keys(next)
    if most_keys <= key_table.capacity(max_slots) {
      var table = KeyTable.new(most_keys, max_slots), keys = List<ShapeKey>()
      store.drain(folder, next, tails => {
        keys.clear()
        block.each_tail(tails, next.tail_bits(), tail => keys.push(tail))
        next.restore_keys(edit keys)
        if table.add_all(keys) < keys.size { panic("the table has room for every key") }
      })

      visit(table.into_keys())
    } else {
      bits = split_bits(next, most_keys, max_slots)
      var parts = Scatter.new(folder, next, bits)
      store.drain(folder, next, tails => parts.add_block(tails))
      parts.finish()
      for part in 0..1 << bits { pending.push(next.part(bits, part)) }
    }
  }
}

// Few keys are duplicates, so it's assumed that none is, unless the tails are too short for that.
// So even copies of one key fit in the end, when its tail has no bits left.
fn most_distinct_keys(source: Partition) -> Size {
  min(Store.key_count(source), 1 << source.tail_bits())
}

// Aims for parts that fill 7/8 of a table, so that one that's a little above average still fits.
fn split_bits(source: Partition, key_count: Size, max_slots: Slots) -> SplitBits {
  room = key_table.capacity(max_slots)
  var bits: SplitBits = 1
  while bits < min(max_split_bits, source.tail_bits()) and key_count >> bits > room - room / 8 {
    bits += 1
  }

  bits
}
