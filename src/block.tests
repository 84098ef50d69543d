import ./plain_blocks

fn read_all(bytes: [u8], tail_bits: TailBits) -> List<Tail> {
  var found = List<Tail>(), run = empty_run
  while found.size < tail_count(bytes, tail_bits) {
    size = read_run(bytes, tail_bits, found.size, edit run)
    found.extend(run[..size])
  }

  found
}

test "a block gives back its tails, without the bits above them" (
  hashes: List<u64>,
  tail_bits: TailBits,
  header: u64,
) {
  var bytes = plain_blocks.block_of(hashes, tail_bits)
  bytes.store_le64(0, header)
  expect read_all(bytes, tail_bits) == hashes.map(hash => hash % (1 << tail_bits))
  expect tail_count(bytes, tail_bits) == hashes.size
}

test "a full block has no byte to spare, and comes back whole" {
  width = each(1..=7)
  tails = List.filled_by(
    (max_bytes - header_bytes) / width,
    i => (u64(i) *% 0x9e37_79b9_7f4a_7c15) >> (64 - 8 * width),
  )
  bytes = plain_blocks.block_of(tails, 8 * width)
  expect bytes.size == max_bytes and read_all(bytes, 8 * width) == tails
}
