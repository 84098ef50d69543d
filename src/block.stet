// A block is a run of one partition's tails, each in as few whole bytes as they need. It's the same
// in memory as in a spill file, and begins with room for the header that it gets there.
import ./partition { BitCount, Tail, low_bits }

pub const header_bytes = 8

// A full block is a whole number of pages, which makes it cheaper to write. What's left after its
// header is a whole number of tails, of any width.
pub const max_bytes = 32_768

pub type Block = List<u8> where header_bytes < it.size <= max_bytes

// The first split takes a byte off every hash.
pub type Width = Int where 1 <= it <= 7

pub fn tail_width(tail_bits: BitCount) -> Width { max(tail_bits.ceil_div(8), 1) }

pub fn tail_count(block: [u8], tail_bits: BitCount) -> Size {
  (block.size - header_bytes) / tail_width(tail_bits)
}

// Few enough tails to stay in the L1 cache.
const run_size = 512

// Passes on the block's tails, a run at a time.
pub inline fn each_run<E>(block: [u8], tail_bits: BitCount, visit: fn([Tail]) fails E) {
  width = tail_width(tail_bits)
  var run = [u64(0); run_size]
  for bytes in block[header_bytes..].chunks(run_size * width) {
    edit tails = run[..bytes.size / width]
    decode(bytes, tail_bits, edit tails)
    visit(tails)
  }
}

// Spreads eight tails at a time over a vector's lanes, while there's a whole vector to load.
simd fn decode(bytes: [u8], tail_bits: BitCount, edit tails: [Tail]) {
  (width, mask) = (tail_width(tail_bits), low_bits(tail_bits))
  var sources = [u8(0); 64], done: Size = 0
  for k in 0..64 { sources[k] = u8(k / 8) *% u8(width) +% u8(k % 8) }
  while done * width + 64 <= bytes.size {
    var packed = [u8(0); 64], spread = [u8(0); 64]
    packed.copy_from(bytes[done * width..done * width + 64])
    for k in 0..64 { spread[k] = packed[sources[k] & 63] }
    edit eight = tails[done..done + 8]
    for k in 0..8 { eight[k] = spread.load_le64(8 * k) & mask }
    done += 8
  }

  for i in done..tails.size { tails[i] = bytes[i * width..].load_le64_padded() & mask }
}
