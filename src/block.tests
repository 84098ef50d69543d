import ./plain_blocks

test "a block gives back its tails, without the bits above them" (
  hashes: List<u64>,
  tail_bits: TailBits,
  header: u64,
) {
  var bytes = plain_blocks.block_of(hashes, tail_bits), found = List<Tail>()
  bytes.store_le64(0, header)
  each_run(bytes, tail_bits, tails => found.extend(tails))
  expect found == hashes.map(hash => hash % (1 << tail_bits))
  expect tail_count(bytes, tail_bits) == hashes.size
}

test "a full block has no byte to spare, and comes back whole" {
  width = each(1..=7)
  tails = List.filled_by(
    (max_bytes - header_bytes) / width,
    i => (u64(i) *% 0x9e37_79b9_7f4a_7c15) >> (64 - 8 * width),
  )
  var found = List<Tail>()
  bytes = plain_blocks.block_of(tails, 8 * width)
  each_run(bytes, 8 * width, run => found.extend(run))
  expect bytes.size == max_bytes and found == tails
}
