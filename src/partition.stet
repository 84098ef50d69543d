// Which keys belong together. Equal keys have equal hashes, so they always share a partition.
//
// A hash has as many bits as its key, and can be undone, so it stands for the whole key. All of a
// partition's hashes begin with the same bits, so only the rest is stored, which is called a tail.
part proofs/partition

import ./packing { ShapeKey }
import ./shape { Cubes, max_cubes }

// A partition is split at most 256 ways at once, so that a buffer for each part fits in the cache.
pub const max_split_bits = 8
pub const max_parts = 1 << max_split_bits

pub type SplitBits = Int where 1 <= it <= max_split_bits
pub type Part = Int where 0 <= it < max_parts
pub type BitCount = Int where 0 <= it <= 64

pub type Tail = u64

// Hashes keys of one size, by multiplying them by an odd number, modulo a power of two.
pub data Hasher { bits: BitCount, multiplier: u64, inverse: u64 }

const hashers: List<Hasher> = List.filled_by(max_cubes, i => make_hasher(i + 1))

pub fn hasher(cubes: Cubes) -> Hasher { hashers[cubes - 1] }

// The modulus over the golden ratio spreads keys that are close together as evenly as can be.
fn make_hasher(cubes: Cubes) -> Hasher {
  bits = max(packing.largest_key(cubes).bit_width(), max_split_bits)
  multiplier = (u64(0x9e37_79b9_7f4a_7c15) >> (64 - bits)) | 1

  // Each of Newton's steps doubles the number of bits that are right.
  var inverse: u64 = 1
  for _ in 0..6 { inverse *%= 2 -% multiplier *% inverse }
  Hasher { bits, multiplier, inverse }
}

pub inline fn Hasher.hash(self, key: ShapeKey) -> u64 { (key *% @multiplier) & low_bits(@bits) }

pub inline fn Hasher.key(self, hash: u64) -> ShapeKey { (hash *% @inverse) & low_bits(@bits) }

pub inline fn low_bits(count: BitCount) -> u64 {
  if count == 64 { u64.max_value() } else { (1 << count) - 1 }
}

// The shapes of one size whose hashes begin with `prefix`, which is `depth` bits long.
pub data Partition { cubes: Cubes, depth: BitCount, prefix: u64 }

pub fn Partition.whole(cubes: Cubes) -> Partition { Partition { cubes, depth: 0, prefix: 0 } }

pub fn Partition.tail_bits(self) -> BitCount { hasher(@cubes).bits - @depth }

// Returns the part whose tails come of this partition's tails that begin with that number.
pub fn Partition.part(self, bits: SplitBits, part: Part) -> Partition {
  require bits <= @tail_bits(), part < 1 << bits

  Partition { cubes: @cubes, depth: @depth + bits, prefix: (@prefix << bits) | u64(part) }
}

pub spec fn Partition.can_hold(self, tail: Tail) -> Bool {
  @depth <= hasher(@cubes).bits and @prefix <= low_bits(@depth) and tail <= low_bits(@tail_bits())
}

// The hash and the key that one of the partition's tails stands for.
spec fn Partition.hash_of(self, tail: Tail) -> u64 {
  if @tail_bits() == 64 { tail } else { (@prefix <<% @tail_bits()) | tail }
}

pub spec fn Partition.key_of(self, tail: Tail) -> ShapeKey { hasher(@cubes).key(@hash_of(tail)) }

// Turns tails of this partition, which has to be part of a whole, back into keys.
pub simd fn Partition.restore_keys(self, tails: [Tail], edit keys: [ShapeKey]) {
  require keys.size == tails.size
  claim every i, tail in tails { keys[i] == @key_of(tail) }

  (hashing, head) = (hasher(@cubes), @prefix << @tail_bits())
  for i, tail in tails { keys[i] = hashing.key(head | tail) }
}

const keys_at_once = 2048

// Passes on the keys that the tails stand for, a few at a time.
pub fn Partition.with_keys<E>(self, tails: [Tail], visit: fn([ShapeKey]) fails E) {
  var keys = [u64(0); keys_at_once]
  for some_tails in tails.chunks(keys_at_once) {
    @restore_keys(some_tails, edit keys[..some_tails.size])
    visit(keys[..some_tails.size])
  }
}

pub fn Partition.file_name(self) -> Text { "{@cubes}-{@depth}-{@prefix.hex(1)}.keys" }
