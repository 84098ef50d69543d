// Steps in the proof that the buffers lose no tail.
part of scatter

spec fn has_taken_one(before: Scatter, after: Scatter, tail: Tail) -> Bool {
  is_same_split(before, after) and every part in 0..max_parts {
    after.tails_of(part) == before.tails_of(part) + share_of_one(tail, part, after.kept_bits)
  }
}

proof fn more_are_taken(first: Scatter, before: Scatter, after: Scatter, a: [Tail], b: [Tail]) {
  require has_taken(first, before, a), has_taken(before, after, b)
  claim has_taken(first, after, a + b)

  prove every part in 0..max_parts {
    share_of(a + b, part, after.kept_bits)
      == share_of(a, part, after.kept_bits) + share_of(b, part, after.kept_bits)
  } by {
    shares_join(a, b, part, after.kept_bits)
  }
}

proof fn shares_join(a: [Tail], b: [Tail], part: Int, kept_bits: TailBits) {
  decreases b.size
  claim share_of(a + b, part, kept_bits)
    == share_of(a, part, kept_bits) + share_of(b, part, kept_bits)

  if b.size == 0 { return }
  shares_join(a, b[..b.size - 1], part, kept_bits)
}

proof fn high_bits_are_ignored(product: u64, kept_bits: TailBits) {
  spec hash = product & low_bits(kept_bits + 8)
  claim part_of(hash, kept_bits) == part_of(product, kept_bits)
  claim hash & low_bits(kept_bits) == product & low_bits(kept_bits)
}

proof fn a_tail_has_a_part(tail: Tail, bits: SplitBits, kept_bits: TailBits) {
  require tail <= low_bits(bits + kept_bits)
  claim part_of(tail, kept_bits) == tail >> kept_bits and part_of(tail, kept_bits) < 1 << bits
}

proof fn a_stream_gains_a_tail(stream: [u8], tail: Tail, tail_bits: TailBits) {
  spec width = tail_width(tail_bits)

  require stream.size >= 8, (stream.size - 8) % width == 0

  claim (stream.size + width - 8) % width == 0
  claim tails_in_stream(stream + block.bytes_of(tail, tail_bits), tail_bits)
    == tails_in_stream(stream, tail_bits) + [tail & low_bits(tail_bits)]

  block.a_tail_reads_back(stream[8..], tail, tail_bits)
}
