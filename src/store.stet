// Keeps the keys of every partition, in memory up to a budget and on disk beyond it. All threads
// share one ledger, and read and write the files outside its lock. A run that has no spill folder
// fails if its keys outgrow the budget.
import io
import ./block { Block }
import ./partition { Partition, max_split_bits }
import ./spill
import ./stopping { stop_if_canceled }

pub locked port Store = Ledger { add, key_count, take_block, close, total_spilled }

type Contents {
  blocks: List<Block> = [],
  spilled_bytes: Size = 0,
  key_count: Size = 0,
  // The rest of the blocks that the partition was given.
  spilled: ProofOnly<List<Block>> = proof_only([]),
  taken: ProofOnly<List<Block>> = proof_only([]),
}

// A block that there's no room for, and the place that's been reserved for it in its file.
pub data Overflow { offset: Size, keys: Block }

// There's no room for a block, and the run can't spill.
pub data OverBudget {}

pub type Ledger {
  budget_bytes: Size,
  can_spill: Bool,
  held_bytes: Size = 0,
  spilled_bytes: Size = 0,
  partitions: Map<Partition, Contents> = Map(),
}
  // The keys that are in memory never exceed the budget.
  claim @held_bytes <= @budget_bytes
  claim @held_bytes == @partitions.values().sum(contents => bytes_in_memory(contents))
  // A partition's count covers every block that it was given, and its file those that spilled.
  claim every source, contents in @partitions { adds_up(contents, source) }
  // A ledger that can't spill has sent nothing to disk.
  claim @can_spill or @spilled_bytes == 0

spec fn adds_up(contents: Contents, source: Partition) -> Bool {
  contents.spilled_bytes == contents.spilled.sum(keys => keys.size)
    and contents.key_count
      == keys_in(contents.blocks, source)
        + keys_in(contents.spilled, source)
        + keys_in(contents.taken, source)
}

spec fn keys_in(blocks: [Block], source: Partition) -> Int {
  blocks.sum(keys => block.tails_of(keys, source).size)
}

spec fn Ledger.contents(self, source: Partition) -> Contents {
  @partitions.get(source) else Contents {}
}

spec fn changes_only(source: Partition, before: Ledger, after: Ledger) -> Bool {
  after.budget_bytes == before.budget_bytes
    and after.can_spill == before.can_spill
    and every other: Partition {
      other == source or after.partitions.get(other) == before.partitions.get(other)
    }
}

spec fn bytes_in_memory(contents: Contents) -> Int { contents.blocks.sum(keys => keys.size) }

pub fn Ledger.new(budget_bytes: Size, can_spill: Bool = true) -> Ledger {
  claim result.budget_bytes == budget_bytes and result.partitions.size == 0
  claim result.can_spill == can_spill

  Ledger { budget_bytes, can_spill }
}

// An eighth of the budget is kept for the parts of a partition that's being split. They're read
// again at once, so it would be a waste to send them to disk. A run that can't spill keeps nothing
// back, since it would only fail sooner.
fn room_for(to: Partition, budget_bytes: Size, can_spill: Bool) -> Size {
  claim 7 * budget_bytes <= 8 * result and result <= budget_bytes

  if to.depth > max_split_bits or not can_spill {
    budget_bytes
  } else {
    budget_bytes - budget_bytes / 8
  }
}

// Keeps the block if the budget allows. Otherwise the caller has to write it, if the run can spill.
pub fn Ledger.add(edit self, to: Partition, take keys: Block) -> Overflow? fails OverBudget {
  claim changes_only(to, old self, self)
  spec needed = old @held_bytes + (old keys).size
  claim fails == (not @can_spill and needed > @budget_bytes)
  claim if fails { identical(self, old self) }
  claim if succeeds {
    (result is none) == (needed <= room_for(to, @budget_bytes, @can_spill))
  }

  // The block is kept whole, or handed back whole with a place that no other block has.
  spec before = (old self).contents(to)
  claim if succeeds {
    @partitions.get(to) is some(after) and after.taken == before.taken and match result {
      none => after.blocks == before.blocks + [old keys]
        and after.spilled_bytes == before.spilled_bytes
        and after.spilled == before.spilled
      some(overflow) => overflow.keys == old keys
        and overflow.offset == before.spilled_bytes
        and after.spilled_bytes == overflow.offset + overflow.keys.size
        and after.blocks == before.blocks
        and after.spilled == before.spilled + [old keys]
    }
  }

  claim if succeeds {
    @contents(to).key_count == before.key_count + block.tails_of(old keys, to).size
  }

  fits = keys.size <= room_for(to, @budget_bytes, @can_spill) - @held_bytes
  if not fits and not @can_spill { fail OverBudget {} }

  edit contents = @partitions.get_or_insert(to, Contents {})
  contents.key_count += block.tail_count(keys, to.tail_bits())
  if fits {
    @held_bytes += keys.size
    contents.blocks.push(keys)
    return none
  }

  offset = contents.spilled_bytes
  contents.spilled_bytes += keys.size
  contents.spilled = proof_only(contents.spilled + [keys])
  @spilled_bytes += keys.size
  Overflow { offset, keys }
}

// Returns how many keys the partition was given, counting duplicates.
pub fn Ledger.key_count(self, source: Partition) -> Size {
  spec contents = @contents(source)
  claim result == keys_in(contents.blocks + contents.spilled + contents.taken, source)

  @partitions.get(source)?.key_count else 0
}

// Removes one of the partition's blocks from memory, which frees its share of the budget.
pub fn Ledger.take_block(edit self, source: Partition) -> Block? {
  claim changes_only(source, old self, self)

  // The block that's returned is the only one that goes, and there's one as long as any is left.
  spec before = (old self).contents(source)
  claim result == before.blocks.last()
  claim if result is none { @contents(source) == before }
  claim if result is some(keys) {
    after = @contents(source)
    after.blocks + [keys] == before.blocks
      and after.taken == before.taken + [keys]
      and after.spilled == before.spilled
  }

  edit contents = @partitions.get(source) else return none
  keys = try contents.blocks.pop()
  contents.taken = proof_only(contents.taken + [keys])
  @held_bytes -= keys.size
  keys
}

// Forgets a partition whose blocks have been taken, and returns the length of its file.
pub fn Ledger.close(edit self, source: Partition) -> Size {
  claim changes_only(source, old self, self) and not @partitions.has(source)

  // No block is forgotten in memory, and the length covers every block that spilled.
  spec before = (old self).contents(source)
  claim before.blocks.is_empty() and result == before.spilled.sum(keys => keys.size)

  contents = @partitions.swap_remove(source) else return 0
  if not contents.blocks.is_empty() { panic("a partition is emptied before it's closed") }
  contents.spilled_bytes
}

// Returns the bytes that have been sent to disk since the run began.
pub fn Ledger.total_spilled(self) -> Size { @spilled_bytes }

pub fn put(folder: read io.Folder?, to: Partition, take keys: Block) {
  // The block goes to the ledger once, and if that hands it back, to its place in the file.
  claim Store.add.calls.size <= 1
  claim before Store.add(whose, given) { whose == to and given == keys }
  claim before spill.write_block(_, whose, offset, given) {
    whose == to
      and last Store.add returned some(overflow)
      and overflow.offset == offset
      and overflow.keys == given
  }

  claim if succeeds { Store.add returned none or spill.write_block returned _ }
  claim if folder is none { spill.write_block never called }

  stop_if_canceled()
  Overflow { offset, keys: spilled } = Store.add(to, keys) else return
  spill.write_block(spill_folder(folder), to, offset, spilled)
}

// Passes on all of a partition's blocks, and frees its memory and its file. Every `put` to it has
// to have returned.
pub fn drain<E>(folder: read io.Folder?, source: Partition, visit: fn([u8]) fails E) {
  claim before Store.take_block(whose) { whose == source }
  claim before Store.close(whose) { whose == source and last Store.take_block returned none }

  claim if succeeds { spill.consume never failed }

  // Every block that leaves memory is passed on, and so is the whole file.
  claim if succeeds {
    after Store.take_block(_) returned taken {
      if taken is some(keys) { pass_on(keys) returned _ }
    }
  }

  claim if succeeds {
    any Store.close(_) returned length {
      length == 0 or spill.consume(_, source, length) returned _
    }
  }

  claim if succeeds {
    after spill.checked_size(bytes) returned checked {
      if checked is some(size) {
        any pass_on(keys) returned _ { keys.size == size and keys.is_prefix_of(bytes) }
      }
    }
  }

  // Nothing from the file is passed on until it has passed its check.
  claim before pass_on(keys) {
    (last Store.take_block returned some(taken) and keys == taken)
      or (last spill.checked_size(bytes) returned some(size)
        and keys.size == size
        and keys.is_prefix_of(bytes))
  }

  while Store.take_block(source) is some(keys) { pass_on(keys, visit) }

  length = Store.close(source)
  if length > 0 {
    spill.consume(spill_folder(folder), source, length, keys => pass_on(keys, visit))
  }
}

fn spill_folder(folder: read io.Folder?) -> read io.Folder {
  folder else panic("a run that has no spill folder spills nothing")
}

fn pass_on<E>(keys: [u8], visit: fn([u8]) fails E) {
  stop_if_canceled()
  visit(keys)
}
