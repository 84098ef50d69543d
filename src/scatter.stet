// Sends one thread's keys to the parts of a partition.
//
// Writing each key straight to its part's block would touch a different page every time. So keys
// gather in small write-combining buffers, whose open ends all fit in the L1 cache, and move to a
// block a bufferful at a time. A full block goes to the store.
part proofs/scatter

import io
import ./block { Block, TailBits, Width, header_bytes, tail_width, tails_in }
import ./packing { ShapeKey }
import ./partition { Part, Partition, SplitBits, Tail, low_bits, max_parts }
import ./store

// A part's bytes go through its buffer as a stream, which starts with room for a block's header.
// A tail is written as eight bytes, and may run past the end, so there's room to spare after it.
const buffer_bytes = 256
const buffer_stride = buffer_bytes + 8

type Filled = u16 where it < buffer_bytes

// It has to be finished, or the keys in its buffers would be lost.
pub unique type Scatter {
  folder: read io.Folder?,
  whole: Partition,
  pub readonly bits: SplitBits,
  // How much of a tail is left in a part.
  kept_bits: TailBits,
  buffers: Box<[u8; max_parts * buffer_stride]>,
  filled: [Filled; max_parts] = [header_bytes; max_parts],
  blocks: List<List<u8>>,
  // Each part's tails that have gone to the store.
  sent: ProofOnly<List<List<Tail>>>,
}
  claim @whole.depth + @bits + @kept_bits == partition.hasher(@whole.cubes).bits
  claim @blocks.size == 1 << @bits and @blocks.size <= max_parts and @sent.size == @blocks.size
  claim every part, open in @blocks { is_open(open.size, @filled[part], tail_width(@kept_bits)) }

// Whether a block and its buffer have a header and whole tails between them, and room for more.
spec fn is_open(block_bytes: Int, filled: Int, width: Width) -> Bool {
  block_bytes % buffer_bytes == 0
    and block_bytes < block.max_bytes
    and block_bytes + filled >= header_bytes
    and (block_bytes + filled - header_bytes) % width == 0
}

// A part's open block, with the first bytes of its buffer.
spec fn Scatter.stream(self, part: Int, buffered: Int) -> [u8] {
  require 0 <= part < min(@blocks.size, max_parts), 0 <= buffered <= buffer_stride

  @blocks[part] + @buffers[buffer_stride * part..buffer_stride * part + buffered]
}

spec fn tails_in_stream(stream: [u8], tail_bits: TailBits) -> [Tail] {
  opaque

  if stream.size < 8 { [] } else { tails_in(stream[8..], tail_bits) }
}

// All of a part's tails: those that were sent, and those that its bytes still hold.
pub spec fn Scatter.tails_of(self, part: Int) -> [Tail] {
  if not (0 <= part < min(min(@blocks.size, @sent.size), max_parts)) { return [] }
  @sent[part] + tails_in_stream(@stream(part, @filled[part]), @kept_bits)
}

// What's left of the tails that begin with the part's number.
pub spec fn share_of(tails: [Tail], part: Int, kept_bits: TailBits) -> [Tail] {
  last = tails.last() else return []
  share_of(tails[..tails.size - 1], part, kept_bits) + share_of_one(last, part, kept_bits)
}

spec fn share_of_one(tail: Tail, part: Int, kept_bits: TailBits) -> [Tail] {
  if part_of(tail, kept_bits) == part { [tail & low_bits(kept_bits)] } else { [] }
}

inline fn part_of(tail: Tail, kept_bits: TailBits) -> Part { Int(u8.wrap(tail >> kept_bits)) }

// Whether every one of the tails has a part, and each part has gained just its share.
spec fn has_taken(before: Scatter, after: Scatter, tails: [Tail]) -> Bool {
  is_same_split(before, after)
    and (every tail in tails { part_of(tail, after.kept_bits) < 1 << after.bits })
    and every part in 0..max_parts {
      after.tails_of(part) == before.tails_of(part) + share_of(tails, part, after.kept_bits)
    }
}

spec fn is_same_split(a: Scatter, b: Scatter) -> Bool {
  a.whole == b.whole and a.bits == b.bits and a.kept_bits == b.kept_bits
}

pub fn Scatter.new(folder: read io.Folder?, whole: Partition, bits: SplitBits) -> Scatter {
  require bits <= whole.tail_bits()
  claim result.whole == whole and result.bits == bits
  claim every part in 0..max_parts { result.tails_of(part).size == 0 }

  Scatter {
    folder,
    whole,
    bits,
    kept_bits: whole.tail_bits() - bits,
    buffers: Box.of([u8(0); max_parts * buffer_stride]),
    blocks: List.filled(1 << bits, List<u8>()),
    sent: proof_only(range_list(0, 1 << bits).map(_ => List<Tail>())),
  }
}

// Only for the first split of all the shapes of a size. That takes a whole byte, so the bits above
// a hash needn't be cleared.
pub simd fn Scatter.add_keys(edit self, keys: [ShapeKey]) {
  require @whole.depth == 0, @bits == 8
  spec hashing = partition.hasher(old @whole.cubes)
  spec hashes = keys.map(key => hashing.hash(key))
  claim if succeeds { has_taken(old self, self, hashes) }

  multiplier = partition.hasher(@whole.cubes).multiplier
  (kept_bits, width) = (@kept_bits, tail_width(@kept_bits))
  for i, key in keys {
    invariant has_taken(old self, self, hashes[..i])

    @add(key *% multiplier, kept_bits, width)
    proof high_bits_are_ignored(key *% multiplier, kept_bits)
    prove hashes[i] == (key *% multiplier) & low_bits(kept_bits + 8)
  }
}

// Takes a block of the partition that's being split.
pub fn Scatter.add_block(edit self, bytes: [u8]) {
  require bytes.size >= header_bytes
  spec given = block.tails_of(bytes, old @whole)
  claim if succeeds { has_taken(old self, self, given) }

  tail_bits: TailBits = @bits + @kept_bits
  count = block.tail_count(bytes, tail_bits)
  var run = block.empty_run, done: Size = 0
  while done < count {
    invariant done <= count and has_taken(old self, self, given[..done])

    size = block.read_run(bytes, tail_bits, done, edit run)
    prove every tail in given { part_of(tail, @kept_bits) < 1 << @bits } by {
      a_tail_has_a_part(tail, @bits, @kept_bits)
    }

    spec before = self
    @add_tails(run[..size])
    proof more_are_taken(old self, before, self, given[..done], run[..size])
    done += size
  }
}

simd fn Scatter.add_tails(edit self, tails: [Tail]) {
  proved require every tail in tails { part_of(tail, @kept_bits) < 1 << @bits }
  claim if succeeds { has_taken(old self, self, tails) }

  (kept_bits, width) = (@kept_bits, tail_width(@kept_bits))
  for tail in tails { @add(tail, kept_bits, width) }
}

// Sends the keys that are still in its buffers.
pub fn Scatter.finish(take self) {
  claim if succeeds { Scatter.send_rest returned _ }

  @send_rest()
}

fn Scatter.send_rest(edit self) {
  // Every tail that was taken has now been sent, just once.
  claim if succeeds {
    is_same_split(old self, self)
      and every part, sent in @sent { sent == (old self).tails_of(part) }
  }

  for part in 0..1 << @bits {
    invariant every done in 0..part { @sent[done] == (old self).tails_of(done) }
    invariant every left in part..@blocks.size { @tails_of(left) == (old self).tails_of(left) }

    buffered = @buffers[buffer_stride * part..][..@filled[part]]
    if @blocks[part].size + buffered.size == header_bytes { continue }

    // This copy has no spare capacity, which the budget wouldn't count.
    rest = @blocks[part] + buffered
    @send(part, rest)
  }
}

// The caller reads the tails' size once, outside its loop.
inline fn Scatter.add(edit self, tail: Tail, kept_bits: TailBits, width: Width) {
  proved require kept_bits == @kept_bits and width == tail_width(kept_bits)
  proved require part_of(tail, kept_bits) < 1 << @bits
  claim if succeeds { has_taken_one(old self, self, tail) }

  part = part_of(tail, kept_bits)
  at = Int(@filled[part])
  @write(part, at, tail)
  if at + width < buffer_bytes {
    @filled[part] = u16(at + width)
  } else {
    @flush(part, at + width - buffer_bytes)
  }
}

// Writes a tail after those in the part's buffer, where it doesn't count yet.
inline fn Scatter.write(edit self, part: Part, at: Size, tail: Tail) {
  proved require part < @blocks.size and at == @filled[part]
  spec end = at + tail_width(old @kept_bits)
  claim is_same_split(old self, self) and @blocks == old @blocks and @filled == old @filled
  claim is_open(@blocks[part].size, end, tail_width(@kept_bits))
  claim every other in 0..max_parts { @tails_of(other) == (old self).tails_of(other) }
  claim @sent[part] + tails_in_stream(@stream(part, end), @kept_bits)
    == (old self).tails_of(part) + [tail & low_bits(@kept_bits)]

  @buffers.store_le64(buffer_stride * part + at, tail)

  proof a_stream_gains_a_tail(@stream(part, at), tail, @kept_bits)
}

// Moves a full buffer to its block, and keeps the bytes that ran past its end. A block ends with a
// whole tail, so then there are none. The lines that will be written next time are fetched early.
inline fn Scatter.flush(edit self, part: Part, past_end: Int) {
  proved require part < @blocks.size and 0 <= past_end < tail_width(@kept_bits)
  proved require is_open(@blocks[part].size, buffer_bytes + past_end, tail_width(@kept_bits))
  spec stream = (old self).stream(part, buffer_bytes + past_end)
  claim is_same_split(old self, self)
  claim if succeeds {
    @tails_of(part) == (old @sent)[part] + tails_in_stream(stream, @kept_bits)
  }

  claim if succeeds {
    every other in 0..max_parts {
      other == part or @tails_of(other) == (old self).tails_of(other)
    }
  }

  move_buffer(edit @buffers[buffer_stride * part..][..buffer_stride], edit @blocks[part])
  @filled[part] = u16(past_end)

  // The bytes have moved, but the part's stream is the same.
  prove @stream(part, past_end) == stream

  if @blocks[part].size == block.max_bytes {
    prove past_end == 0 by { cases tail_width(@kept_bits) }
    @filled[part] = header_bytes
    full = replace(edit @blocks[part], [])
    prove full == stream and @tails_of(part) == @sent[part]
    @send(part, full)
  }
}

inline fn move_buffer(edit buffer: [u8], edit open: List<u8>) {
  proved require buffer.size == buffer_stride
  claim open == old open + (old buffer)[..buffer_bytes]
  claim every i in 0..8 { buffer[i] == (old buffer)[buffer_bytes + i] }

  if open.is_empty() { open.reserve(block.max_bytes) }
  open.extend(buffer[..buffer_bytes])
  for line in 0..buffer_bytes / 64 { open.prefetch(open.size + 63 + 64 * line) }
  buffer.store_le64(0, buffer.load_le64(buffer_bytes))
}

// This is the only place where tails come to count as sent.
fn Scatter.send(edit self, part: Part, take full: Block) {
  proved require part < @blocks.size
  claim is_same_split(old self, self)
  claim @blocks == old @blocks and @filled == old @filled and @buffers == old @buffers
  claim store.put.calls.size <= 1
  claim before store.put(_, to, given) {
    to == (old @whole).part(old @bits, part) and given == full
  }

  claim if succeeds {
    store.put returned _
      and @sent
        == (old @sent).with_item_at(part, (old @sent)[part] + tails_in_stream(full, @kept_bits))
  }

  @sent = proof_only(@sent.with_item_at(part, @sent[part] + tails_in_stream(full, @kept_bits)))
  store.put(@folder, @whole.part(@bits, part), full)
}
