test "no two keys have the same hash, since it can be undone" (number: u64, cubes: Cubes) {
  largest = packing.largest_key(cubes)
  key = each(number % (largest + 1), largest)
  hashing = hasher(cubes)
  expect hashing.hash(key).bit_width() <= hashing.bits and hashing.key(hashing.hash(key)) == key
}

test "each split follows the hash, and the tail that's left gives back the key" (
  number: u64,
  cubes: Cubes,
  bits: SplitBits,
) {
  key = number % (packing.largest_key(cubes) + 1)
  hash = hasher(cubes).hash(key)
  var current = Partition.whole(cubes)
  while current.tail_bits() > 0 {
    step = min(bits, current.tail_bits())
    current = current.part(step, Int((hash >> (current.tail_bits() - step)) % (1 << step)))
    var keys = [u64(0)]
    current.restore_keys([hash % (1 << current.tail_bits())], edit keys)
    expect current.prefix == hash >> current.tail_bits() and keys == [key]
  }
}

test "the largest counts take five bytes a key, after the first split" {
  expect [13, 14, 18].map(cubes => Partition.whole(cubes).part(8, 0).tail_bits()) == [37, 40, 56]
}

test "a partition and its first part have different files" {
  first = Partition.whole(12).part(8, 0)
  expect first.file_name() == "12-8-0.keys" and first.part(4, 0).file_name() == "12-12-0.keys"
  expect first.part(4, 11).file_name() == "12-12-b.keys"
}
