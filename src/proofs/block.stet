// Why a block's bytes give back the tails that were put in them.
part of block

// A tail that's written after some others is read after them, and they're read as before.
pub proof fn a_tail_reads_back(bytes: [u8], tail: Tail, tail_bits: TailBits) {
  require bytes.size % tail_width(tail_bits) == 0
  claim tails_in(bytes + bytes_of(tail, tail_bits), tail_bits)
    == tails_in(bytes, tail_bits) + [tail & low_bits(tail_bits)]

  written = bytes_of(tail, tail_bits)
  tails_join(bytes, written, tail_bits)
  a_word_holds_a_tail(written, tail_bits, 0, tail)
  prove tails_in(written, tail_bits) == [tail & low_bits(tail_bits)]
}

pub proof fn all_tails_read_back(tails: [Tail], tail_bits: TailBits) {
  decreases tails.size

  spec bytes = tails.flat_map(tail => bytes_of(tail, tail_bits))
  claim bytes.size == tails.size * tail_width(tail_bits)
  claim tails_in(bytes, tail_bits) == tails.map(tail => tail & low_bits(tail_bits))

  if tails.size == 0 { return }
  (others, last) = (tails[..tails.size - 1], tails[tails.size - 1])
  all_tails_read_back(others, tail_bits)
  before = others.flat_map(tail => bytes_of(tail, tail_bits))
  prove bytes == before + bytes_of(last, tail_bits)
  a_tail_reads_back(before, last, tail_bits)
}

proof fn a_run_is_part_of_the_whole(bytes: [u8], tail_bits: TailBits, first: Size, size: Size) {
  spec width = tail_width(tail_bits)

  require first + size <= bytes.size / width

  spec (start, end) = (first * width, (first + size) * width)
  claim 0 <= start <= end <= bytes.size and (end - start) / width == size
  claim tails_in(bytes[start..end], tail_bits) == tails_in(bytes, tail_bits)[first..first + size]

  prove 0 <= start <= end <= bytes.size by { cases width }
  index_splits(first, 0, width)
  index_splits(size, 0, width)
  prove bytes == bytes[..start] + (bytes[start..end] + bytes[end..])
  tails_join(bytes[..start], bytes[start..end] + bytes[end..], tail_bits)
  tails_join(bytes[start..end], bytes[end..], tail_bits)
}

pub proof fn tails_join(a: [u8], b: [u8], tail_bits: TailBits) {
  require a.size % tail_width(tail_bits) == 0
  claim tails_in(a + b, tail_bits) == tails_in(a, tail_bits) + tails_in(b, tail_bits)

  width = tail_width(tail_bits)
  count = a.size / width
  prove (a + b).size / width == count + b.size / width by { cases width }
  prove every i in 0..(a + b).size / width {
    tail_at(a + b, i, tail_bits)
      == if i < count { tail_at(a, i, tail_bits) } else { tail_at(b, i - count, tail_bits) }
  } by {
    a_tail_is_in_one_piece(a, b, tail_bits, count, i)
  }
}

proof fn a_tail_is_in_one_piece(a: [u8], b: [u8], tail_bits: TailBits, count: Int, i: Int) {
  spec width = tail_width(tail_bits)

  require a.size == count * width, 0 <= i < (a.size + b.size) / width

  claim tail_at(a + b, i, tail_bits)
    == if i < count { tail_at(a, i, tail_bits) } else { tail_at(b, i - count, tail_bits) }

  at = i * width
  prove 0 <= at and at + width <= a.size + b.size by { cases width }
  if i < count {
    mul_monotonic(i + 1, count, width)
    prove (a + b)[at..at + width] == a[at..at + width]
  } else {
    mul_monotonic(count, i, width)
    prove (a + b)[at..at + width] == b[(i - count) * width..(i - count) * width + width]
  }
}

// It doesn't matter what follows a tail's bytes in the word that they're loaded into.
proof fn a_word_holds_a_tail(bytes: [u8], tail_bits: TailBits, index: Int, word: u64) {
  spec width = tail_width(tail_bits)
  spec at = index * width

  require 0 <= at, at + width <= bytes.size
  require every j in 0..width { u8.wrap(word >> (8 * j)) == bytes[at + j] }

  claim word & low_bits(tail_bits) == tail_at(bytes, index, tail_bits)

  low_bytes_of_a_word(bytes[at..at + width], word)
  prove word & low_bits(8 * width) & low_bits(tail_bits) == word & low_bits(tail_bits)
}

proof fn low_bytes_of_a_word(bytes: [u8], word: u64) {
  require bytes.size < 8, every j in 0..bytes.size { u8.wrap(word >> (8 * j)) == bytes[j] }
  decreases bytes.size
  claim little_endian(bytes) == word & low_bits(8 * bytes.size)

  if bytes.size == 0 { return }
  prove every j in 0..7 { (word >> 8) >> (8 * j) == word >> (8 * (j + 1)) }
  low_bytes_of_a_word(bytes[1..], word >> 8)
  prove word & low_bits(8 * bytes.size)
      == u8.wrap(word) + 256 * ((word >> 8) & low_bits(8 * (bytes.size - 1))) by {
    cases bytes.size
  }
}

proof fn a_lane_holds_a_tail(
  bytes: [u8],
  tail_bits: TailBits,
  done: Size,
  spread: [u8; 64],
  lane: Int,
) {
  spec width = tail_width(tail_bits)

  require 0 <= lane < 8, done * width + 64 <= bytes.size
  require every k in 0..64 { spread[k] == bytes[done * width + k / 8 * width + k % 8] }

  claim spread.load_le64(8 * lane) & low_bits(tail_bits) == tail_at(bytes, done + lane, tail_bits)

  word = spread.load_le64(8 * lane)
  prove every j in 0..8 { u8.wrap(word >> (8 * j)) == spread[8 * lane + j] }
  prove every j in 0..8 { spread[8 * lane + j] == bytes[(done + lane) * width + j] }
  a_word_holds_a_tail(bytes, tail_bits, done + lane, word)
}

proof fn a_padded_load_holds_a_tail(bytes: [u8], tail_bits: TailBits, index: Int) {
  spec width = tail_width(tail_bits)

  require 0 <= index < bytes.size / width

  claim bytes[index * width..].load_le64_padded() & low_bits(tail_bits)
    == tail_at(bytes, index, tail_bits)

  prove 0 <= index * width and index * width + width <= bytes.size by { cases width }
  a_word_holds_a_tail(bytes, tail_bits, index, bytes[index * width..].load_le64_padded())
}
