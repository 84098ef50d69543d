import ./plain_blocks

type TailBits = Int where 0 <= it <= 56

test "a block gives back its tails, without the bits above them" (
  hashes: List<u64>,
  tail_bits: TailBits,
  header: u64,
) {
  var bytes = plain_blocks.block_of(hashes, tail_bits), found = List<Tail>()
  bytes.store_le64(0, header)
  each_tail(bytes, tail_bits, tail => found.push(tail))
  expect found == hashes.map(hash => hash % (1 << tail_bits))
  expect tail_count(bytes, tail_bits) == hashes.size
}
