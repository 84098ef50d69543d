import system { FakeDisk }
import ./plain_blocks
import ./store { Ledger }

with Fs, Disk, FileInfo, FileControl = FakeDisk.new()

const source = Partition.whole(14).part(8, 0xa7)

// Returns the tablefuls that come of these tails, and checks that nothing is left behind.
fn tablefuls(batches: [List<u64>], slots: Slots, budget_bytes: Size) -> List<List<u64>> {
  folder = io.Folder.open_or_create("spill")
  var found = List<List<u64>>()
  with Store = Ledger.new(budget_bytes) {
    for batch in batches {
      for bytes in plain_blocks.blocks_of(batch, source.tail_bits()) {
        store.put(folder, source, bytes)
      }
    }

    var table = KeyTable.new(slots)
    each_distinct(folder, source, edit table, (part, tails) => {
      head = (part.prefix << part.tail_bits()) - (source.prefix << source.tail_bits())
      found.push(tails.map(tail => head + tail))
    })
  }

  expect folder.list_names().is_empty()
  expect found.all(keys => keys.size <= slots / 2)
  found
}

// Returns a different tail for each number, spread over all 40 bits.
fn spread(number: Int) -> u64 { (u64(number) *% 0x9e_3779_b97f) % (1 << 40) }

test "each key comes out once, whatever the table and the budget" (
  batches: List<List<u8>>,
  budget_bytes: u8,
) {
  set_time_limit(120s)
  blocks = batches.map(batch => batch.map(byte => spread(byte)))
  found = tablefuls(blocks, each(2, 16), budget_bytes)
  expect found.flatten().sorted() == Set.of(blocks.flatten()).keys().sorted()
}

test "a partition that needs more than 256 parts is split again" {
  keys = List.filled_by(3000, i => spread(i)).sorted()
  expect tablefuls([keys, keys.reversed()], 16, 20_000).flatten().sorted() == keys
}

test "a partition isn't split if its keys fit" {
  keys = List.filled_by(4, i => spread(i))
  expect tablefuls([keys, keys], 16, 0).map(found => found.size) == [4]
}

test "keys come out once, though each has more copies than a table has room for" {
  keys = List.filled_by(4097, i => spread(i % 8))
  expect tablefuls([keys, keys], 16, 0).flatten().sorted() == keys[..8].sorted()
}

test "keys whose hashes differ only in the last bit are separated by the last split" {
  keys: List<u64> = [0xfeed_0000, 0xfeed_0001]
  expect tablefuls([keys, keys, keys], 2, each(0, 1000)).flatten().sorted() == keys
}
