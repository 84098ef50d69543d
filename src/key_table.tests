// The keys come from a small range, so that many repeat and the table often fills.
test "it takes the keys that a Set of the same capacity would" (batches: List<List<u8>>) {
  var table = KeyTable.new(1000, 16), model = Set<ShapeKey>()
  for batch in batches {
    keys = batch.map(byte => u64(byte % 12) + 1)
    var taken = 0
    for key in keys {
      if model.size == 8 and not model.has(key) { break }
      model.add(key)
      taken += 1
    }

    expect table.add_all(keys) == taken and table.size == model.size
  }

  expect table.into_keys().sorted() == model.keys().sorted()
}

test "keys that all hash to the last slot are kept apart, and each is kept once" {
  colliding = List.filled_by(400, i => u64(i + 1)).filter(key => home_slot(key, 16) == 15)[..8]
  var table = KeyTable.new(8, 16)
  expect table.add_all(colliding + colliding) == 16
  expect table.into_keys().sorted() == colliding
}

test "a table is no larger than its keys need, or than the limit" {
  sizes = [0, 1, 2, 3, 32, 33, 1000].map(keys => KeyTable.new(keys, 128).slots.size)
  expect sizes == [2, 2, 4, 8, 64, 128, 128]
}
