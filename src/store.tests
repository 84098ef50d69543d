import cores
import system { FakeDisk }

with Fs, Disk, FileInfo, FileControl = FakeDisk.new()

type Which = Int where 0 <= it < 3
type Step = put(Which, Block) | drain(Which)

fn part(which: Int) -> Partition { Partition.whole(7).part(2, which) }

fn drained(folder: io.Folder, which: Int) -> List<ShapeKey> {
  var all = List<ShapeKey>()
  drain(folder, part(which), keys => all.extend(keys))
  all.sorted()
}

test "a partition gives back what it was given, on any budget" (budget: u8, steps: List<Step>) {
  folder = io.Folder.open_or_create("spill")
  var model = List.filled(3, List<ShapeKey>())
  with Store = Ledger.new(budget) {
    for step in steps + [:drain(0), :drain(1), :drain(2)] {
      match step {
        :put(which, keys) => {
          put(folder, part(which), keys)
          model[which].extend(keys)
        }
        :drain(which) => {
          expect Store.key_count(part(which)) == model[which].size
          expect drained(folder, which) == model[which].sorted()
          model[which].clear()
        }
      }
    }
  }

  expect folder.list_names().is_empty()
}

test "a block spills only if it doesn't fit, and taking one makes room" {
  var ledger = Ledger.new(3 * key_bytes)
  expect ledger.add(part(0), [1, 2]) is none
  expect ledger.add(part(1), [3, 4]) == Overflow { offset: 0, keys: [3, 4] }
  expect ledger.add(part(1), [5]) is none
  expect ledger.add(part(1), [6]) == Overflow { offset: 24, keys: [6] }
  expect ledger.take_block(part(0)) == [1, 2]
  expect ledger.add(part(1), [7, 8]) is none
  expect ledger.held_bytes == 3 * key_bytes and ledger.total_spilled() == 40
}

test "threads that fill one partition at the same time lose nothing" {
  folder = io.Folder.open_or_create("spill")
  with Store = Ledger.new(2 * key_bytes) {
    simulate(only: [], () => cores.each(3, thread => {
      for i in 0..3 { put(folder, part(0), [u64(3 * thread + i + 1)]) }
    }))

    expect drained(folder, 0) == [1, 2, 3, 4, 5, 6, 7, 8, 9]
  }
}
