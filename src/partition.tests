test "each split follows the hash, until the prefix is all of it" (hash: u64, bits: SplitBits) {
  var current = Partition.whole(5)
  while current.depth < hash_bits {
    step = min(bits, hash_bits - current.depth)
    current = current.part(step, current.part_of(hash, step))
    expect current.prefix == hash >> (hash_bits - current.depth)
  }
}

test "a partition and its first part have different files" {
  first = Partition.whole(12).part(8, 0)
  expect first.file_name() == "12-8-0.keys" and first.part(4, 0).file_name() == "12-12-0.keys"
  expect first.part(4, 11).file_name() == "12-12-b.keys"
}
