// Keeps the keys of every partition, in memory up to a budget and on disk beyond it. All threads
// share one ledger, and read and write the files outside its lock.
import io
import tasks
import ./block { Block }
import ./partition { Partition, max_split_bits }
import ./spill

pub locked port Store = Ledger { add, key_count, take_block, close, total_spilled }

type Contents { blocks: List<Block> = [], spilled_bytes: Size = 0, key_count: Size = 0 }

// A block that there's no room for, and the place that's been reserved for it in its file.
pub data Overflow { offset: Size, keys: Block }

pub type Ledger {
  budget_bytes: Size,
  held_bytes: Size = 0,
  spilled_bytes: Size = 0,
  partitions: Map<Partition, Contents> = Map(),
}
  // The keys that are in memory never exceed the budget.
  claim @held_bytes <= @budget_bytes
  claim @held_bytes == @partitions.values().sum(contents => bytes_in_memory(contents))

spec fn bytes_in_memory(contents: Contents) -> Int { contents.blocks.sum(keys => keys.size) }

pub fn Ledger.new(budget_bytes: Size) -> Ledger {
  claim result.budget_bytes == budget_bytes and result.partitions.size == 0

  Ledger { budget_bytes }
}

// An eighth of the budget is kept for the parts of a partition that's being split. They're read
// again at once, so it would be a waste to send them to disk.
fn room_for(to: Partition, budget_bytes: Size) -> Size {
  claim 7 * budget_bytes <= 8 * result and result <= budget_bytes

  if to.depth > max_split_bits { budget_bytes } else { budget_bytes - budget_bytes / 8 }
}

// Keeps the block if the budget allows. Otherwise the caller has to write it.
pub fn Ledger.add(edit self, to: Partition, take keys: Block) -> Overflow? {
  claim @budget_bytes == old @budget_bytes
  claim (result is none) == (old @held_bytes + (old keys).size <= room_for(to, @budget_bytes))

  // The block is kept whole, or handed back whole with a place that no other block has.
  spec before = (old @partitions).get(to) else Contents {}
  claim @partitions.get(to) is some(after) and match result {
    none =>
      after.blocks == before.blocks + [old keys] and after.spilled_bytes == before.spilled_bytes
    some(overflow) => overflow.keys == old keys
      and overflow.offset == before.spilled_bytes
      and after.spilled_bytes == overflow.offset + overflow.keys.size
      and after.blocks == before.blocks
  }

  edit contents = @partitions.get_or_insert(to, Contents {})
  contents.key_count += block.tail_count(keys, to.tail_bits())
  if keys.size <= room_for(to, @budget_bytes) - @held_bytes {
    @held_bytes += keys.size
    contents.blocks.push(keys)
    return none
  }

  offset = contents.spilled_bytes
  contents.spilled_bytes += keys.size
  @spilled_bytes += keys.size
  Overflow { offset, keys }
}

// Returns how many keys the partition was given, counting duplicates.
pub fn Ledger.key_count(self, source: Partition) -> Size {
  @partitions.get(source)?.key_count else 0
}

// Removes one of the partition's blocks from memory, which frees its share of the budget.
pub fn Ledger.take_block(edit self, source: Partition) -> Block? {
  claim @budget_bytes == old @budget_bytes

  edit contents = @partitions.get(source) else return none
  keys = try contents.blocks.pop()
  @held_bytes -= keys.size
  keys
}

// Forgets a partition whose blocks have been taken, and returns the length of its file.
pub fn Ledger.close(edit self, source: Partition) -> Size {
  claim @budget_bytes == old @budget_bytes

  contents = @partitions.swap_remove(source) else return 0
  if not contents.blocks.is_empty() { panic("a partition is emptied before it's closed") }
  contents.spilled_bytes
}

// Returns the bytes that have been sent to disk since the run began.
pub fn Ledger.total_spilled(self) -> Size { @spilled_bytes }

// The run was told to stop, or another thread failed.
pub data Canceled {}

// All long work puts or drains a block every few milliseconds, so that's where it looks.
fn stop_if_canceled() {
  if not tasks.yield_now() { fail Canceled {} }
}

pub fn put(folder: io.Folder, to: Partition, take keys: Block) {
  stop_if_canceled()
  Overflow { offset, keys: spilled } = Store.add(to, keys) else return
  spill.write_block(folder, to, offset, spilled)
}

// Passes on all of a partition's blocks, and frees its memory and its file. Every `put` to it has
// to have returned.
pub fn drain<E>(folder: io.Folder, source: Partition, visit: fn([u8]) fails E) {
  while Store.take_block(source) is some(keys) {
    stop_if_canceled()
    visit(keys)
  }

  length = Store.close(source)
  if length > 0 {
    spill.consume(folder, source, length, keys => {
      stop_if_canceled()
      visit(keys)
    })
  }
}
