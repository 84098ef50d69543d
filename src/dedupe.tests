import system { FakeDisk }
import ./spill
import ./store { Ledger }

with Fs, Disk, FileInfo, FileControl = FakeDisk.new()

// Returns the tablefuls that come of these keys, and checks that nothing is left behind.
fn tablefuls(batches: [List<ShapeKey>], slots: Slots, budget_bytes: Size) -> List<List<ShapeKey>> {
  folder = io.Folder.open_or_create("spill")
  source = Partition.whole(7)
  var found = List<List<ShapeKey>>()
  with Store = Ledger.new(budget_bytes) {
    for batch in batches {
      for block in batch.chunks(spill.max_block_keys) { store.put(folder, source, copy block) }
    }

    each_distinct(folder, source, slots, keys => found.push(copy keys))
  }

  expect folder.list_names().is_empty()
  expect found.all(keys => keys.size <= slots / 2)
  found
}

// Undoes the hash, so that a test can choose keys by their hashes.
fn key_with_hash(hash: u64) -> ShapeKey {
  var n = hash
  n = (n ^ (n >> 31) ^ (n >> 62)) *% 0x3196_42b2_d24d_8ec3
  n = (n ^ (n >> 27) ^ (n >> 54)) *% 0x96de_1b17_3f11_9089
  n ^ (n >> 30) ^ (n >> 60)
}

test "each key comes out once, whatever the table and the budget" (
  batches: List<List<u8>>,
  budget_bytes: u8,
) {
  blocks = batches.map(batch => batch.map(byte => u64(byte) + 1))
  found = tablefuls(blocks, each(2, 16), budget_bytes)
  expect found.flatten().sorted() == Set.of(blocks.flatten()).keys().sorted()
}

test "a partition that needs more than 256 parts is split again" {
  keys = List.filled_by(3000, i => u64(i + 1))
  expect tablefuls([keys, keys.reversed()], 16, 20_000).flatten().sorted() == keys
}

test "a partition of many keys isn't split if its distinct ones fit" {
  keys = List.filled_by(4097, i => u64(i % 8 + 1))
  expect tablefuls([keys, keys], 16, 0).map(found => found.size) == [8]
}

test "no two keys have the same hash, since it can be undone" (key: ShapeKey) {
  expect key_with_hash(key_table.hash(key)) == key
}

test "keys whose hashes differ only in the last bit are separated by the last split" {
  keys = [key_with_hash(0xfeed_0000), key_with_hash(0xfeed_0001)].sorted()
  expect tablefuls([keys, keys, keys], 2, each(0, 1000)).flatten().sorted() == keys
}
