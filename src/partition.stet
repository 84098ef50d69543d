// Which keys belong together. Equal keys have equal hashes, so they always share a partition.
import ./shape { Cubes }

pub const hash_bits = 64

// A partition is split at most 256 ways at once, so that a buffer for each part fits in the cache.
pub const max_split_bits = 8
pub const max_parts = 1 << max_split_bits

pub type SplitBits = Int where 1 <= it <= max_split_bits
pub type Part = Int where 0 <= it < max_parts
type Depth = Int where 0 <= it <= hash_bits

// The shapes of one size whose hashes begin with `prefix`, which is `depth` bits long.
pub data Partition { cubes: Cubes, depth: Depth, prefix: u64 }

pub fn Partition.whole(cubes: Cubes) -> Partition { Partition { cubes, depth: 0, prefix: 0 } }

// Says which part a key of this partition goes to, by the next bits of its hash.
pub inline fn Partition.part_of(self, hash: u64, bits: SplitBits) -> Part {
  require @depth + bits <= hash_bits

  Int((hash <<% @depth) >> (hash_bits - bits))
}

pub fn Partition.part(self, bits: SplitBits, part: Part) -> Partition {
  require @depth + bits <= hash_bits, part < 1 << bits

  Partition { cubes: @cubes, depth: @depth + bits, prefix: (@prefix << bits) | u64(part) }
}

pub fn Partition.file_name(self) -> Text { "{@cubes}-{@depth}-{@prefix.hex(1)}.keys" }
