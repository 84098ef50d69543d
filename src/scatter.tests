import system { FakeDisk }
import ./plain_blocks
import ./shape { Cubes }
import ./store { Ledger, Store }

with Fs, Disk, FileInfo, FileControl = FakeDisk.new()

// Checks that each part has just the tails that begin with its number.
fn check_parts(folder: io.Folder, whole: Partition, bits: SplitBits, tails: [Tail]) {
  rest = whole.tail_bits() - bits
  for part in 0..1 << bits {
    var found = List<Tail>()
    store.drain(
      folder,
      whole.part(bits, part),
      bytes => found.extend(plain_blocks.tails_of(bytes, rest)),
    )
    expected = tails.filter(tail => tail >> rest == u64(part)).map(tail => tail % (1 << rest))
    expect found.sorted() == expected.sorted()
  }
}

fn check_split(cubes: Cubes, numbers: [u64], bits: SplitBits, budget_bytes: Size) {
  folder = io.Folder.open_or_create("spill")
  source = Partition.whole(cubes).part(8, 3)
  tails = numbers.map(number => number % (1 << source.tail_bits()))
  with Store = Ledger.new(budget_bytes) {
    var scatter = Scatter.new(folder, source, bits)
    scatter.add_tails(tails)
    scatter.finish()
    check_parts(folder, source, bits, tails)
  }
}

test "every key reaches the part that its hash names" (
  keys: List<ShapeKey>,
  cubes: Cubes,
  budget_bytes: u8,
) {
  folder = io.Folder.open_or_create("spill")
  whole = Partition.whole(cubes)
  with Store = Ledger.new(budget_bytes) {
    var scatter = Scatter.new(folder, whole, 8)
    scatter.add_keys(keys)
    scatter.finish()
    check_parts(folder, whole, 8, keys.map(key => partition.hasher(cubes).hash(key)))
  }
}

test "every key of a partition that's split reaches the part that its tail names" (
  numbers: List<u64>,
  bits: SplitBits,
  budget_bytes: u8,
) {
  check_split(each(6, 14, 18), numbers, bits, budget_bytes)
}

test "no key is lost at the end of a buffer or a block" {
  (cubes, width) = each((14, 5), (18, 7))
  full = block.max_bytes - header_bytes
  count =
    each(buffer_bytes - header_bytes, 2 * buffer_bytes, full, 2 * full) / width + each(-1, 0, 1)
  check_split(cubes, List.filled_by(count, i => u64(i)), 1, each(0, 40_000))
}

expect block.max_bytes % buffer_bytes == 0
