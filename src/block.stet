// A block is a run of one partition's tails, each in as few whole bytes as they need. It's the same
// in memory as in a spill file, and begins with room for the header that it gets there.
part proofs/block

import ./partition { Partition, Tail, low_bits }

pub const header_bytes = 8

// A full block is a whole number of pages, which makes it cheaper to write. What's left after its
// header is a whole number of tails, of any width.
pub const max_bytes = 32_768

pub type Block = List<u8> where header_bytes < it.size <= max_bytes

// The first split takes a byte off every hash.
pub type TailBits = Int where 0 <= it <= 56
pub type Width = Int where 1 <= it <= 7

pub fn tail_width(tail_bits: TailBits) -> Width { max(tail_bits.ceil_div(8), 1) }

pub fn tail_count(block: [u8], tail_bits: TailBits) -> Size {
  require block.size >= header_bytes
  claim result == tails_in(block[8..], tail_bits).size

  (block.size - header_bytes) / tail_width(tail_bits)
}

// The tails that some bytes hold. Bits above a tail's own mean nothing.
pub spec fn tail_at(bytes: [u8], index: Int, tail_bits: TailBits) -> Tail {
  opaque

  claim result <= low_bits(tail_bits)

  width = tail_width(tail_bits)
  at = index * width
  if at < 0 or at + width > bytes.size { return 0 }
  u64.wrap(little_endian(bytes[at..at + width])) & low_bits(tail_bits)
}

pub spec fn tails_in(bytes: [u8], tail_bits: TailBits) -> [Tail] {
  opaque

  claim result.size == bytes.size / tail_width(tail_bits)
  claim every i in 0..result.size { result[i] == tail_at(bytes, i, tail_bits) }

  range_list(0, bytes.size / tail_width(tail_bits)).map(i => tail_at(bytes, i, tail_bits))
}

// The tails in one of a partition's blocks.
pub spec fn tails_of(block: [u8], source: Partition) -> [Tail] {
  tail_bits = partition.hasher(source.cubes).bits - source.depth
  if 0 <= tail_bits <= 56 and block.size >= 8 { tails_in(block[8..], tail_bits) } else { [] }
}

// The bytes that a tail is written as.
pub spec fn bytes_of(tail: Tail, tail_bits: TailBits) -> [u8] {
  tail.le_bytes()[..tail_width(tail_bits)]
}

// Few enough tails to stay in the L1 cache.
const run_size = 512

pub type Run = [Tail; run_size]
pub const empty_run: Run = [0; run_size]

// Reads as many of the block's tails as fit, from `first` on, and returns how many that is.
pub inline fn read_run(block: [u8], tail_bits: TailBits, first: Size, edit run: Run) -> Size {
  require block.size >= header_bytes
  spec all = tails_in(block[8..], tail_bits)
  proved require first < all.size
  claim 0 < result <= run.size and first + result <= all.size
  claim run[..result] == all[first..first + result]

  (bytes, width) = (block[header_bytes..], tail_width(tail_bits))
  size = min(run_size, tail_count(block, tail_bits) - first)
  decode(bytes[first * width..(first + size) * width], tail_bits, edit run[..size])
  size
}

// Spreads eight tails at a time over a vector's lanes, while there's a whole vector to load.
simd fn decode(bytes: [u8], tail_bits: TailBits, edit tails: [Tail]) {
  proved require tails.size == bytes.size / tail_width(tail_bits)
  claim tails == tails_in(bytes, tail_bits)

  (width, mask) = (tail_width(tail_bits), low_bits(tail_bits))
  var sources = [u8(0); 64], done: Size = 0
  for k in 0..64 { sources[k] = u8(k / 8) *% u8(width) +% u8(k % 8) }

  while done * width + 64 <= bytes.size {
    invariant every i in 0..done { tails[i] == tail_at(bytes, i, tail_bits) }

    var packed = [u8(0); 64], spread = [u8(0); 64]
    packed.copy_from(bytes[done * width..done * width + 64])
    for k in 0..64 { spread[k] = packed[sources[k] & 63] }
    prove every k in 0..8 {
      spread.load_le64(8 * k) & mask == tail_at(bytes, done + k, tail_bits)
    } by {
      a_lane_holds_a_tail(bytes, tail_bits, done, spread, k)
    }

    edit eight = tails[done..done + 8]
    for k in 0..8 { eight[k] = spread.load_le64(8 * k) & mask }
    done += 8
  }

  for i in done..tails.size {
    proof a_padded_load_holds_a_tail(bytes, tail_bits, i)
    tails[i] = bytes[i * width..].load_le64_padded() & mask
  }
}
