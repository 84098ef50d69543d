// Why a block's bytes give back the tails that were put in them.
part of block

// A tail that's written after some others is read after them, and they're read as before.
pub proof fn a_tail_reads_back(bytes: [u8], tail: Tail, tail_bits: TailBits) {
  require bytes.size % tail_width(tail_bits) == 0
  claim tails_in(bytes + bytes_of(tail, tail_bits), tail_bits)
    == tails_in(bytes, tail_bits) + [tail & low_bits(tail_bits)]

  written = bytes_of(tail, tail_bits)
  a_word_holds_a_tail(written, tail_bits, 0, tail)
}

pub proof fn all_tails_read_back(tails: [Tail], tail_bits: TailBits) {
  decreases tails.size

  spec bytes = tails.flat_map(tail => bytes_of(tail, tail_bits))
  claim bytes.size == tails.size * tail_width(tail_bits)
  claim tails_in(bytes, tail_bits) == tails.map(tail => tail & low_bits(tail_bits))

  if tails.size == 0 { return }
  (others, last) = (tails[..tails.size - 1], tails[tails.size - 1])
  all_tails_read_back(others, tail_bits)
  before = others.flat_map(tail => bytes_of(tail, tail_bits))
  a_tail_reads_back(before, last, tail_bits)
}

// It doesn't matter what follows a tail's bytes in the word that they're loaded into.
proof fn a_word_holds_a_tail(bytes: [u8], tail_bits: TailBits, index: Int, word: u64) {
  spec width = tail_width(tail_bits)
  spec at = index * width

  require 0 <= at, at + width <= bytes.size
  require every j in 0..width { u8.wrap(word >> (8 * j)) == bytes[at + j] }

  claim word & low_bits(tail_bits) == tail_at(bytes, index, tail_bits)

  low_bytes_of_a_word(bytes[at..at + width], word)
  prove word & low_bits(8 * width) & low_bits(tail_bits) == word & low_bits(tail_bits)
}

proof fn low_bytes_of_a_word(bytes: [u8], word: u64) {
  require bytes.size < 8, every j in 0..bytes.size { u8.wrap(word >> (8 * j)) == bytes[j] }
  decreases bytes.size
  claim little_endian(bytes) == word & low_bits(8 * bytes.size)

  if bytes.size == 0 { return }
  low_bytes_of_a_word(bytes[1..], word >> 8)
}

proof fn a_lane_holds_a_tail(
  bytes: [u8],
  tail_bits: TailBits,
  done: Size,
  spread: [u8; 64],
  lane: Int,
) {
  spec width = tail_width(tail_bits)

  require 0 <= lane < 8, done * width + 64 <= bytes.size
  require every k in 0..64 { spread[k] == bytes[done * width + k / 8 * width + k % 8] }

  claim spread.load_le64(8 * lane) & low_bits(tail_bits) == tail_at(bytes, done + lane, tail_bits)

  word = spread.load_le64(8 * lane)
  a_word_holds_a_tail(bytes, tail_bits, done + lane, word)
}

proof fn a_padded_load_holds_a_tail(bytes: [u8], tail_bits: TailBits, index: Int) {
  spec width = tail_width(tail_bits)

  require 0 <= index < bytes.size / width

  claim bytes[index * width..].load_le64_padded() & low_bits(tail_bits)
    == tail_at(bytes, index, tail_bits)

  a_word_holds_a_tail(bytes, tail_bits, index, bytes[index * width..].load_le64_padded())
}
