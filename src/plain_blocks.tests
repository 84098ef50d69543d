// Makes and reads blocks a byte at a time, for tests.
import ./block

fn width(tail_bits: Int) -> Int { max((tail_bits + 7) / 8, 1) }

pub fn block_of(tails: [u64], tail_bits: Int) -> List<u8> {
  var bytes = List.filled(8, u8(0))
  for tail in tails { bytes.extend(tail.le_bytes()[..width(tail_bits)]) }
  bytes
}

pub fn blocks_of(tails: [u64], tail_bits: Int) -> List<List<u8>> {
  tails.chunks((block.max_bytes - 8) / width(tail_bits)).map(run => block_of(run, tail_bits))
}

pub fn tails_of(bytes: [u8], tail_bits: Int) -> List<u64> {
  bytes[8..].chunks(width(tail_bits)).map(tail => tail.load_le64_padded() % (1 << tail_bits))
}
