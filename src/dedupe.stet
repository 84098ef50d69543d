// Removes a partition's duplicates, splitting it until its distinct keys fit in one table.
import io
import ./key_table { KeyTable, Slots }
import ./partition { Partition, SplitBits, Tail, max_split_bits }
import ./scatter { Scatter }
import ./spill
import ./store { Store }

// A part with fewer keys than this takes longer to make than a sparse table saves.
const worthwhile_part = 4096

// Drains the partition, and passes on each of its keys once, a tableful at a time. Those are the
// tails of some part of it.
pub fn each_distinct<E>(
  folder: read io.Folder?,
  source: Partition,
  edit table: KeyTable,
  visit: fn(Partition, [Tail]) fails E,
) {
  claim if succeeds { spill.consume never failed }

  // No part of a split is left out.
  claim if succeeds { store.drain(_, source) returned _ }
  claim if succeeds {
    after split(_) returned parts {
      every part in parts { store.drain(_, part) returned _ }
    }
  }

  // The table is sized by the store's own count of that partition.
  claim before fill_table(_, part, key_count) {
    last Store.key_count(whose) returned count and whose == part and count == key_count
  }

  // Going depth first frees each part's memory and file as soon as it can be.
  var pending: List<Partition> = [source]
  while pending.pop() is some(next) {
    invariant spill.consume never failed
    invariant pending.has(source) or store.drain(_, source) returned _
    invariant after split(_) returned parts {
      every part in parts { pending.has(part) or store.drain(_, part) returned _ }
    }

    key_count = Store.key_count(next)
    most_keys = key_table.most_distinct_keys(key_count, next.tail_bits())
    if most_keys <= key_table.capacity(table.max_slots) {
      fill_table(folder, next, key_count, edit table)
      visit(next, table.distinct())
    } else {
      pending.append(split(folder, next, split_bits(next, most_keys, table.max_slots)))
    }
  }
}

// Empties the table, and moves all of a partition's blocks to it.
fn fill_table(folder: read io.Folder?, source: Partition, key_count: Size, edit table: KeyTable) {
  claim if succeeds { store.drain(_, source) returned _ }
  claim if succeeds { KeyTable.add_block.calls.size == store.pass_on.calls.size }
  claim if succeeds {
    not any store.pass_on(keys) returned _ { KeyTable.add_block(_, keys) never returned _ }
  }

  claim if succeeds { spill.consume never failed }
  claim before store.drain(_) { KeyTable.reset(_, key_count, source.tail_bits()) returned _ }

  table.reset(key_count, source.tail_bits())
  store.drain(folder, source, bytes => table.add_block(bytes))
}

// Moves a partition's keys to its parts, and returns those.
fn split(folder: read io.Folder?, source: Partition, bits: SplitBits) -> List<Partition> {
  claim if succeeds {
    store.drain(_, source) returned _ and Scatter.finish returned _
  }

  claim if succeeds { spill.consume never failed }
  claim before Scatter.new(_, whole, split_by) { whole == source and split_by == bits }
  claim if succeeds { Scatter.add_block.calls.size == store.pass_on.calls.size }
  claim if succeeds {
    not any store.pass_on(keys) returned _ { Scatter.add_block(_, keys) never returned _ }
  }

  claim if succeeds {
    result.size == 1 << bits and every number, part in result { part == source.part(bits, number) }
  }

  var parts = Scatter.new(folder, source, bits)
  store.drain(folder, source, bytes => parts.add_block(bytes))
  parts.finish()
  List.filled_by(1 << bits, part => source.part(bits, part))
}

// Aims for parts that leave a table nearly empty, which is when it's fastest. But each part has a
// cost too, so a small table is filled to 7/8, which leaves room for a part that's above average.
fn split_bits(source: Partition, key_count: Size, max_slots: Slots) -> SplitBits {
  room = key_table.capacity(max_slots)
  aim = max(max_slots / key_table.slots_per_key, min(room - room / 8, worthwhile_part))
  var bits: SplitBits = 1
  while bits < min(max_split_bits, source.tail_bits()) and key_count >> bits > aim { bits += 1 }
  bits
}
