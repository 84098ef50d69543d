import cores
import system { FakeDisk }
import ./plain_blocks { block_of, blocks_of, tails_of }

with Fs, Disk, FileInfo, FileControl = FakeDisk.new()

type Which = Int where 0 <= it < 3
type Step = put(Which, List<u16>) | drain(Which)

// Its tails have 16 bits.
fn part(which: Int) -> Partition { Partition.whole(9).part(8, 0).part(5, which) }

fn drained(folder: io.Folder, which: Int) -> List<u64> {
  var all = List<u64>()
  drain(folder, part(which), keys => all.extend(tails_of(keys, 16)))
  all.sorted()
}

test "a partition gives back what it was given, on any budget" (budget: u8, steps: List<Step>) {
  folder = io.Folder.open_or_create("spill")
  var model = List.filled(3, List<u64>())
  with Store = Ledger.new(budget) {
    for step in steps + [:drain(0), :drain(1), :drain(2)] {
      match step {
        :put(which, numbers) => {
          keys = numbers.map(number => u64(number))
          for bytes in blocks_of(keys, 16) { put(folder, part(which), bytes) }
          model[which].extend(keys)
        }
        :drain(which) => {
          expect Store.key_count(part(which)) == model[which].size
          expect drained(folder, which) == model[which].sorted()
          model[which].clear()
        }
      }
    }
  }

  expect folder.list_names().is_empty()
}

test "a block spills only if it doesn't fit, and taking one makes room" {
  (one, two) = (block_of([1], 16), block_of([2, 3], 16))
  var ledger = Ledger.new(22)
  expect ledger.add(part(0), two) is none
  expect ledger.add(part(1), two) == Overflow { offset: 0, keys: two }
  expect ledger.add(part(1), one) is none
  expect ledger.add(part(1), one) == Overflow { offset: 12, keys: one }
  expect ledger.take_block(part(0)) == two
  expect ledger.add(part(1), two) is none
  expect ledger.held_bytes == 22 and ledger.total_spilled() == 22
}

test "the last eighth of the budget is only for the parts of a split" {
  whole_part = Partition.whole(9).part(8, 0)
  var ledger = Ledger.new(80)
  expect ledger.add(whole_part, List.filled(59, u8(0))) is none
  expect ledger.add(whole_part, List.filled(14, u8(0))) is not none
  expect ledger.add(whole_part, List.filled(11, u8(0))) is none
  expect ledger.add(part(0), List.filled(12, u8(0))) is not none
  expect ledger.add(part(0), List.filled(10, u8(0))) is none
}

test "a ledger that can't spill uses its whole budget, and refuses a block beyond that" {
  whole_part = Partition.whole(9).part(8, 0)
  var ledger = Ledger.new(80, can_spill: false)
  expect ledger.add(whole_part, List.filled(59, u8(0))) is none
  expect ledger.add(whole_part, List.filled(22, u8(0))) fails OverBudget {}
  expect ledger.add(whole_part, List.filled(21, u8(0))) is none
  expect ledger.add(part(0), block_of([1], 16)) fails OverBudget {}
  expect ledger.held_bytes == 80 and ledger.total_spilled() == 0
  expect ledger.take_block(whole_part) is not none
  expect ledger.add(part(0), block_of([1], 16)) is none
}

expect part(0).tail_bits() == 16

test "threads that fill one partition at the same time lose nothing" {
  folder = io.Folder.open_or_create("spill")
  with Store = Ledger.new(20) {
    simulate(only: [], () => cores.each(3, thread => {
      for i in 0..3 {
        put(folder, part(0), block_of([u64(3 * thread + i + 1)], 16))
      }
    }))

    expect drained(folder, 0) == [1, 2, 3, 4, 5, 6, 7, 8, 9]
  }
}
