// Why comparing tails is comparing whole keys.
part of partition

// The build tries every size's hasher.
const are_hashers_sound: Bool = every cubes in 1..max_cubes + 1 { is_sound(cubes) }

fn is_sound(cubes: Cubes) -> Bool {
  Hasher { bits, multiplier, inverse } = hasher(cubes)
  multiplier *% inverse == 1 and bits >= 8 and packing.largest_key(cubes) <= low_bits(bits)
}

// Every key fits its hash's bits, and its hash gives it back.
pub proof fn a_hash_can_be_undone(cubes: Cubes, key: ShapeKey) {
  require key <= packing.largest_key(cubes)

  spec hashing = hasher(cubes)
  claim key < 1 << hashing.bits
  claim hashing.key(hashing.hash(key)) == key

  prove are_hashers_sound
  low_bits_of_product(key *% hashing.multiplier, hashing.inverse, hashing.bits)
  multiplying_is_undone(key, hashing.multiplier, hashing.inverse)
}

proof fn multiplying_is_undone(key: u64, multiplier: u64, inverse: u64) {
  require multiplier *% inverse == 1
  claim key *% multiplier *% inverse == key
}

// A product's low bits depend only on its factors' low bits.
proof fn low_bits_of_product(a: u64, b: u64, count: BitCount) {
  claim ((a & low_bits(count)) *% b) & low_bits(count) == (a *% b) & low_bits(count)

  low = a & low_bits(count)
  masking_is_a_remainder(a, count)
  wrapping_keeps_low_bits(a, b, count)
  wrapping_keeps_low_bits(low, b, count)
  remainder_of_product(a, b, 1 << count)
}

proof fn masking_is_a_remainder(a: u64, count: BitCount) {
  claim Int(a & low_bits(count)) == Int(a) % (1 << count)
}

proof fn wrapping_keeps_low_bits(a: u64, b: u64, count: BitCount) {
  claim Int((a *% b) & low_bits(count)) == Int(a) * Int(b) % (1 << count)

  masking_is_a_remainder(a *% b, count)
  remainder_of_wrapped(Int(a) * Int(b), count)
}

proof fn remainder_of_wrapped(n: Int, count: BitCount) {
  require n >= 0
  claim n % (1 << 64) % (1 << count) == n % (1 << count)
}

proof fn remainder_of_product(a: Int, b: Int, modulus: Int) {
  require a >= 0, b >= 0, modulus > 0
  claim a % modulus * b % modulus == a * b % modulus
}

// A key's first tail is its whole hash. These two say that whatever is left of that, after any
// number of splits, stands for the same key. So keys with equal tails in one partition are equal.
pub proof fn a_first_tail_stands_for_its_key(cubes: Cubes, key: ShapeKey) {
  require key <= packing.largest_key(cubes)

  spec (whole, tail) = (Partition.whole(cubes), hasher(cubes).hash(key))
  claim whole.can_hold(tail) and whole.key_of(tail) == key

  a_hash_can_be_undone(cubes, key)
}

pub proof fn a_split_keeps_the_key(whole: Partition, bits: SplitBits, tail: Tail) {
  require whole.can_hold(tail), bits <= whole.tail_bits()

  spec rest = whole.tail_bits() - bits
  claim tail >> rest < 1 << bits
  spec part = whole.part(bits, Int(tail >> rest))
  claim part.tail_bits() == rest and part.can_hold(tail & low_bits(rest))
  claim part.key_of(tail & low_bits(rest)) == whole.key_of(tail)

  a_prefix_fits(whole.prefix, whole.depth, bits, tail >> rest)
  moving_bits_to_the_prefix(whole.prefix, tail, bits, rest)
}

proof fn a_prefix_fits(prefix: u64, depth: BitCount, bits: SplitBits, part: u64) {
  require depth + bits <= 64, prefix <= low_bits(depth), part < 1 << bits
  claim prefix << bits == prefix <<% bits
  claim (prefix <<% bits) | part <= low_bits(depth + bits)
}

proof fn moving_bits_to_the_prefix(prefix: u64, tail: Tail, bits: SplitBits, rest: BitCount) {
  require bits + rest <= 64
  claim (((prefix <<% bits) | (tail >> rest)) <<% rest) | (tail & low_bits(rest))
    == if bits + rest == 64 { tail } else { (prefix <<% (bits + rest)) | tail } by bits
}
