// A block is a run of one partition's tails, each in as few whole bytes as they need. It's the same
// in memory as in a spill file, and begins with room for the header that it gets there.
import ./partition { BitCount, Tail, low_bits }

pub const header_bytes = 8

// A full block is a whole number of pages, which makes it cheaper to write. What's left after its
// header is a whole number of tails, of any width.
pub const max_bytes = 32_768

pub type Block = List<u8> where header_bytes < it.size <= max_bytes

// The first split takes a byte off every hash.
pub type Width = Int where 1 <= it <= 7

pub fn tail_width(tail_bits: BitCount) -> Width { max(tail_bits.ceil_div(8), 1) }

pub fn tail_count(block: [u8], tail_bits: BitCount) -> Size {
  (block.size - header_bytes) / tail_width(tail_bits)
}

// A tail is loaded along with the bytes before it, of which the header ensures there are enough.
pub inline fn each_tail<E>(block: [u8], tail_bits: BitCount, visit: fn(Tail) fails E) {
  width = tail_width(tail_bits)
  (shift, mask) = (64 - 8 * width, low_bits(tail_bits))
  var at: Size = width
  while at + 8 <= block.size {
    visit((block.load_le64(at) >> shift) & mask)
    at += width
  }
}
