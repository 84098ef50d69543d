// Removes a partition's duplicates, splitting it until its distinct keys fit in one table.
import io
import ./key_table { KeyTable, Slots }
import ./partition { Partition, SplitBits, Tail, max_split_bits }
import ./scatter { Scatter }
import ./store { Store }

// A part with fewer keys than this takes longer to make than a sparse table saves.
const worthwhile_part = 4096

// Drains the partition, and passes on each of its keys once, a tableful at a time. Those are the
// tails of some part of it.
pub fn each_distinct<E>(
  folder: io.Folder,
  source: Partition,
  edit table: KeyTable,
  visit: fn(Partition, [Tail]) fails E,
) {
  // Going depth first frees each part's memory and file as soon as it can be.
  var pending: List<Partition> = [source]
  while pending.pop() is some(next) {
    key_count = Store.key_count(next)
    most_keys = key_table.most_distinct_keys(key_count, next.tail_bits())
    if most_keys <= key_table.capacity(table.max_slots) {
      table.reset(key_count, next.tail_bits())
      store.drain(folder, next, bytes => table.add_block(bytes))
      visit(next, table.distinct())
    } else {
      bits = split_bits(next, most_keys, table.max_slots)
      var parts = Scatter.new(folder, next, bits)
      store.drain(folder, next, bytes => parts.add_block(bytes))
      parts.finish()
      for part in 0..1 << bits { pending.push(next.part(bits, part)) }
    }
  }
}

// Aims for parts that leave a table nearly empty, which is when it's fastest. But each part has a
// cost too, so a small table is filled to 7/8, which leaves room for a part that's above average.
fn split_bits(source: Partition, key_count: Size, max_slots: Slots) -> SplitBits {
  room = key_table.capacity(max_slots)
  aim = max(max_slots / key_table.slots_per_key, min(room - room / 8, worthwhile_part))
  var bits: SplitBits = 1
  while bits < min(max_split_bits, source.tail_bits()) and key_count >> bits > aim { bits += 1 }
  bits
}
