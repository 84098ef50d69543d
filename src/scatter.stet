// Sends one thread's keys to the parts of a partition.
//
// Writing each key straight to its part's block would touch a different page every time. So keys
// gather in write-combining buffers of one cache line, which all fit in the L1 cache, and move to
// a block a line at a time. A full block goes to the store.
import io
import ./key_table
import ./packing { ShapeKey }
import ./partition { Part, Partition, SplitBits, hash_bits, max_parts }
import ./spill { max_block_keys }
import ./store

const line_keys = 8

type Filled = u8 where it < line_keys

// It has to be finished, or the keys in its buffers would be lost.
pub unique type Scatter {
  folder: read io.Folder,
  whole: Partition,
  pub readonly bits: SplitBits,
  lines: [[ShapeKey; line_keys]; max_parts] = [[0; line_keys]; max_parts],
  filled: [Filled; max_parts] = [0; max_parts],
  blocks: List<List<ShapeKey>>,
} where whole.depth + bits <= hash_bits

pub fn Scatter.new(folder: io.Folder, whole: Partition, bits: SplitBits) -> Scatter {
  require whole.depth + bits <= hash_bits

  Scatter { folder, whole, bits, blocks: List.filled(1 << bits, List<ShapeKey>()) }
}

pub inline fn Scatter.add(edit self, key: ShapeKey) {
  part = @whole.part_of(key_table.hash(key), @bits)
  at = @filled[part]
  @lines[part][at] = key
  @filled[part] = (at + 1) % line_keys
  if at == line_keys - 1 { @flush_line(part) }
}

pub fn Scatter.add_all(edit self, keys: [ShapeKey]) {
  for key in keys { @add(key) }
}

// Sends the keys that are still in its buffers.
pub fn Scatter.finish(take self) {
  for part, block in @blocks {
    // This copy has no spare capacity, which the budget wouldn't count.
    rest = block + @lines[part][..@filled[part]]
    if not rest.is_empty() { store.put(@folder, @whole.part(@bits, part), rest) }
  }
}

fn Scatter.flush_line(edit self, part: Part) {
  edit block = @blocks[part]
  if block.is_empty() { block.reserve(max_block_keys) }
  block.extend(@lines[part])
  if block.size == max_block_keys {
    store.put(@folder, @whole.part(@bits, part), replace(edit block, []))
  }
}
