// Sends one thread's keys to the parts of a partition.
//
// Writing each key straight to its part's block would touch a different page every time. So keys
// gather in small write-combining buffers, whose open ends all fit in the L1 cache, and move to a
// block a bufferful at a time. A full block goes to the store.
import io
import ./block { header_bytes }
import ./packing { ShapeKey }
import ./partition { Part, Partition, SplitBits, Tail, max_parts }
import ./store

// A part's bytes go through its buffer as a stream, which starts with room for a block's header.
// A tail is written as eight bytes, and may run past the end, so there's room to spare after it.
const buffer_bytes = 256
const buffer_stride = buffer_bytes + 8

type Filled = u16 where it < buffer_bytes

// It has to be finished, or the keys in its buffers would be lost.
pub unique type Scatter {
  folder: read io.Folder,
  whole: Partition,
  pub readonly bits: SplitBits,
  buffers: Box<[u8; max_parts * buffer_stride]>,
  filled: [Filled; max_parts] = [header_bytes; max_parts],
  blocks: List<List<u8>>,
}

pub fn Scatter.new(folder: io.Folder, whole: Partition, bits: SplitBits) -> Scatter {
  require bits <= whole.tail_bits()

  Scatter {
    folder,
    whole,
    bits,
    buffers: Box.of([u8(0); max_parts * buffer_stride]),
    blocks: List.filled(1 << bits, List<u8>()),
  }
}

// Only for the first split of all the shapes of a size. That takes a whole byte, so the bits above
// a hash needn't be cleared.
pub simd fn Scatter.add_keys(edit self, keys: [ShapeKey]) {
  require @whole.depth == 0, @bits == 8

  multiplier = partition.hasher(@whole.cubes).multiplier
  @add_each(keys, key => key *% multiplier)
}

// Takes a block of the partition that's being split.
pub fn Scatter.add_block(edit self, bytes: [u8]) {
  count = block.tail_count(bytes, @whole.tail_bits())
  var run = block.empty_run, done: Size = 0
  while done < count {
    size = block.read_run(bytes, @whole.tail_bits(), done, edit run)
    @add_tails(run[..size])
    done += size
  }
}

simd fn Scatter.add_tails(edit self, tails: [Tail]) { @add_each(tails, tail => tail) }

// Sends the keys that are still in its buffers.
pub fn Scatter.finish(take self) {
  for part, begun in @blocks {
    buffered = @buffers[buffer_stride * part..][..@filled[part]]
    if begun.size + buffered.size == header_bytes { continue }

    // This copy has no spare capacity, which the budget wouldn't count.
    rest = begun + buffered
    store.put(@folder, @whole.part(@bits, part), rest)
  }
}

type Shift = Int where 0 <= it < 64

inline fn Scatter.add_each(edit self, items: [u64], tail_of: fn(u64) -> Tail) {
  shift: Shift = @whole.tail_bits() - @bits
  width = block.tail_width(shift)
  for item in items {
    tail = tail_of(item)
    part = Int(u8.wrap(tail >> shift))
    at = Int(@filled[part])
    @buffers.store_le64(buffer_stride * part + at, tail)
    if at + width < buffer_bytes {
      @filled[part] = u16(at + width)
    } else {
      @flush(part, at + width - buffer_bytes)
    }
  }
}

// Moves a full buffer to its block, and keeps the bytes that ran past its end. A block ends with a
// whole tail, so then there are none. The lines that will be written next time are fetched early.
inline fn Scatter.flush(edit self, part: Part, past_end: Int) {
  edit buffer = @buffers[buffer_stride * part..][..buffer_stride]
  edit open = @blocks[part]
  if open.is_empty() { open.reserve(block.max_bytes) }
  open.extend(buffer[..buffer_bytes])
  for line in 0..buffer_bytes / 64 { open.prefetch(open.size + 63 + 64 * line) }
  buffer.store_le64(0, buffer.load_le64(buffer_bytes))
  @filled[part] = u16(past_end)
  if open.size == block.max_bytes { @send(part) }
}

fn Scatter.send(edit self, part: Part) {
  @filled[part] = header_bytes
  store.put(@folder, @whole.part(@bits, part), replace(edit @blocks[part], []))
}
