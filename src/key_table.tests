import ./plain_blocks

type SomeTailBits = Int where 3 <= it <= 56

// The tails come from a small range, so that many repeat and the table often fills.
test "for each partition, the table keeps the tails that a Set would" (
  partitions: List<List<List<u8>>>,
  tail_bits: SomeTailBits,
) {
  var table = KeyTable.new(16)
  for batches in partitions {
    var model = Set<Tail>()
    table.reset(8, tail_bits)
    for batch in batches {
      tails = batch.map(byte => (u64(byte % 8) *% 0x9e37_79b9_7f4a_7c15) % (1 << tail_bits))
      model.extend(tails)
      table.add_all(tails)
      expect table.distinct().sorted() == model.keys().sorted()
    }
  }
}

test "tails that all belong in the last slot are kept apart, and each is kept once" {
  colliding = List.filled_by(8, i => u64(0xf0 + i))
  var table = KeyTable.new(16)
  table.reset(8, 8)
  table.add_all(colliding + colliding)
  expect table.distinct().sorted() == colliding
}

test "a tail isn't taken for an earlier partition's, even when the serial numbers start again" {
  var table = KeyTable.new(128)
  for i in 0..12 {
    if i == 3 { table.first_serial = restart_serial - u32(each(3..12)) }
    tails: List<Tail> = if i % 2 == 0 { [0, 99, 255] } else { [0] }
    table.reset(tails.size, 8)
    table.add_all(tails + tails)
    expect table.distinct().sorted() == tails
  }
}

test "a table is no larger than its keys need, or than the limit" {
  sizes = [0, 1, 2, 3, 8, 9, 64].map(tails => {
    var table = KeyTable.new(128)
    table.reset(tails, 8)
    table.slots.size
  })

  expect sizes == [2, 8, 16, 32, 64, 128, 128]
}

test "a block may have more keys than there are slots, if its tails are short" {
  tails = List.filled_by(1200, i => u64(i % 8))
  var table = KeyTable.new(16)
  table.reset(tails.size, 3)
  table.add_block(plain_blocks.block_of(tails, 3))
  expect table.distinct().sorted() == tails[..8] and table.awaited == 0
}
