import system { FakeDisk }
import ./store { Ledger, Store }

with Fs, Disk, FileInfo, FileControl = FakeDisk.new()

// Scatters the keys, and checks that each part then has just those whose hashes belong to it.
fn check_scatter(keys: [ShapeKey], bits: SplitBits, budget_bytes: Size) {
  folder = io.Folder.open_or_create("spill")
  whole = Partition.whole(7)
  with Store = Ledger.new(budget_bytes) {
    var scatter = Scatter.new(folder, whole, bits)
    scatter.add_all(keys)
    scatter.finish()

    for part in 0..1 << bits {
      var found = List<ShapeKey>()
      store.drain(folder, whole.part(bits, part), block => found.extend(block))
      expected = keys.filter(key => key_table.hash(key) >> (64 - bits) == u64(part))
      expect found.sorted() == expected.sorted()
    }
  }
}

test "every key reaches the part that its hash names" (
  keys: List<ShapeKey>,
  bits: SplitBits,
  budget_bytes: u8,
) {
  check_scatter(keys, bits, budget_bytes)
}

test "no key is lost at the end of a line or a block" {
  boundary = each(line_keys, max_block_keys, 2 * max_block_keys)
  check_scatter(List.filled(boundary + each(-1, 0, 1), u64(5)), 1, each(0, 40_000))
}
