// Sends one thread's keys to the parts of a partition.
//
// Writing each key straight to its part's block would touch a different page every time. So keys
// gather in small write-combining buffers, whose open ends all fit in the L1 cache, and move to a
// block a bufferful at a time. A full block goes to the store.
import io
import ./block { Width, header_bytes }
import ./packing { ShapeKey }
import ./partition { Part, Partition, SplitBits, Tail, max_parts }
import ./store

// A buffer holds a whole number of tails of any width, and a block a whole number of buffers.
const buffer_bytes = 420

// A tail is written as eight bytes, so there's room to spare between buffers.
const buffer_stride = 512

// It has to be finished, or the keys in its buffers would be lost.
pub unique type Scatter {
  folder: read io.Folder,
  whole: Partition,
  pub readonly bits: SplitBits,
  buffers: List<u8>,
  // Where each part's next tail goes in `buffers`.
  ends: [u32; max_parts],
  blocks: List<List<u8>>,
}

pub fn Scatter.new(folder: io.Folder, whole: Partition, bits: SplitBits) -> Scatter {
  require bits <= whole.tail_bits()

  var ends = [u32(0); max_parts]
  for part in 0..max_parts { ends[part] = u32(buffer_stride * part) }
  Scatter {
    folder,
    whole,
    bits,
    buffers: List.filled(buffer_stride << bits, u8(0)),
    ends,
    blocks: List.filled(1 << bits, List<u8>()),
  }
}

// Only for a partition that has all the shapes of its size.
pub simd fn Scatter.add_keys(edit self, keys: [ShapeKey]) {
  require @whole.depth == 0

  hasher = partition.hasher(@whole.cubes)
  (shift, width) = @part_layout()
  for key in keys { @add(hasher.hash(key), shift, width) }
}

// Takes a block of the partition that's being split.
pub simd fn Scatter.add_block(edit self, tails: [u8]) {
  (shift, width) = @part_layout()
  block.each_tail(tails, @whole.tail_bits(), tail => @add(tail, shift, width))
}

// Sends the keys that are still in its buffers.
pub fn Scatter.finish(take self) {
  for part, begun in @blocks {
    buffered = @buffers[buffer_stride * part..@ends[part]]
    if begun.is_empty() and buffered.is_empty() { continue }

    // This copy has no spare capacity, which the budget wouldn't count.
    var rest = List<u8>()
    rest.reserve(max(begun.size, header_bytes) + buffered.size)
    if begun.is_empty() { rest.grow_by(header_bytes, 0) } else { rest.extend(begun) }
    rest.extend(buffered)
    store.put(@folder, @whole.part(@bits, part), rest)
  }
}

type Shift = Int where 0 <= it < 64

// Returns how many bits a part's tails have, and how many bytes.
inline fn Scatter.part_layout(self) -> (Shift, Width) {
  tail_bits = @whole.tail_bits() - @bits
  (tail_bits, block.tail_width(tail_bits))
}

inline fn Scatter.add(edit self, tail: Tail, shift: Shift, width: Width) {
  part = Int(tail >> shift)
  at = Int(@ends[part])
  @buffers.store_le64(at, tail)
  @ends[part] = u32.wrap(at + width)
  if (at + width) % buffer_stride == buffer_bytes { @flush(part) }
}

fn Scatter.flush(edit self, part: Part) {
  start = buffer_stride * part
  @ends[part] = u32(start)
  edit open = @blocks[part]
  if open.is_empty() {
    open.reserve(block.max_bytes)
    open.grow_by(header_bytes, 0)
  }

  open.extend(@buffers[start..start + buffer_bytes])
  if open.size == block.max_bytes {
    store.put(@folder, @whole.part(@bits, part), replace(edit open, []))
  }
}
