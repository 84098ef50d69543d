// Spill files. A partition has at most one, which is a run of blocks:
//
//     checksum: u32, number of keys: u32, keys: u64 each, all little-endian
//
// The checksum is a CRC-32 of the file's name, the block's offset and the rest of the block, so a
// good block in the wrong place is refused too. A file's length is remembered in memory, which
// catches one that was cut between blocks. Nothing is synced, since no file outlives its run.
import crc
import io
import ./packing { ShapeKey }
import ./partition { Partition }

pub const key_bytes = 8
pub const max_block_keys = 4096
const checksum_bytes = 4
const header_bytes = 8

pub type Block = List<ShapeKey> where 1 <= it.size <= max_block_keys

pub table Damage | message: Str {
  truncated      | "is truncated"
  too_long       | "is longer than what was written to it"
  bad_block      | "has a damaged block"
}

pub data Damaged { file: Text, damage: Damage }

pub fn block_bytes(keys: Size) -> Size {
  require keys <= max_block_keys

  header_bytes + key_bytes * keys
}

// Threads may write to one file at once, each at an offset of its own. The file is opened for each
// block, so that thousands of partitions don't use up the descriptors.
pub fn write_block(folder: io.Folder, to: Partition, offset: Size, keys: Block) {
  name = to.file_name()
  file = folder.open_to_write(name, durable: false)
  file.write_at(offset, encode(keys, place_checksum(name, offset)))
  file.close()
}

// Passes on the blocks of a file that was given `length` bytes, checking each one first, and then
// removes the file.
pub fn consume<E>(
  folder: io.Folder,
  source: Partition,
  length: Size,
  visit: fn([ShapeKey]) fails E,
) {
  name = source.file_name()
  file = folder.open(name)
  found = file.size()
  if found < length { fail Damaged { file: file.name, damage: :truncated } }
  if found > length { fail Damaged { file: file.name, damage: :too_long } }

  var buffer = List.filled(block_bytes(max_block_keys), u8(0)), offset: Size = 0
  while offset < length {
    wanted = min(buffer.size, length - offset)
    if file.read_at(offset, edit buffer[..wanted]) < wanted {
      fail Damaged { file: file.name, damage: :truncated }
    }

    keys = decode(buffer[..wanted], place_checksum(name, offset))
      else fail Damaged { file: file.name, damage: :bad_block }
    visit(keys)
    offset += block_bytes(keys.size)
  }

  folder.remove(name, durable: false)
}

fn place_checksum(name: Str, offset: Size) -> u32 {
  crc.crc32(crc.crc32(0, name), u64(offset).le_bytes())
}

// Whether the bytes begin with a block of these keys, whose checksum is right for its place.
spec fn starts_with_block(bytes: [u8], keys: [ShapeKey], place: u32) -> Bool {
  1 <= keys.size <= 4096
    and 8 + 8 * keys.size <= bytes.size
    and bytes.load_le32(0) == crc.crc32_of(place, bytes[4..8 + 8 * keys.size])
    and Int(bytes.load_le32(4)) == keys.size
    and every i in 0..keys.size { bytes.load_le64(8 + 8 * i) == keys[i] }
}

fn encode(keys: Block, place: u32) -> List<u8> {
  claim starts_with_block(result, keys, place) and result.size == 8 + 8 * keys.size

  var bytes = List.filled(block_bytes(keys.size), u8(0))
  bytes.store_le32(checksum_bytes, u32(keys.size))
  for i, key in keys {
    invariant Int(bytes.load_le32(4)) == keys.size
    invariant every j in 0..i { bytes.load_le64(8 + 8 * j) == keys[j] }

    bytes.store_le64(header_bytes + key_bytes * i, key)
  }

  bytes.store_le32(0, crc.crc32(place, bytes[checksum_bytes..]))
  bytes
}

// Reads the block at the start of the bytes. Returns none if it's damaged.
fn decode(bytes: [u8], place: u32) -> Block? {
  claim never panics
  claim if result is some(keys) { starts_with_block(bytes, keys, place) }

  count = Int(try bytes.le32(checksum_bytes))
  if not (1 <= count <= max_block_keys) or block_bytes(count) > bytes.size { return none }
  end = block_bytes(count)
  if crc.crc32(place, bytes[checksum_bytes..end]) != bytes.load_le32(0) { return none }
  bytes[header_bytes..end].load_le64s(key => key)
}

pub proof fn a_block_reads_back(keys: Block, place: u32) {
  claim decode(encode(keys, place), place) == keys
}

// Bytes 4 to 7 are left out. They say how much the checksum covers, so there it's only very likely
// to notice.
pub proof fn a_changed_byte_is_refused(bytes: [u8], keys: Block, place: u32, at: Size, byte: u8) {
  require starts_with_block(bytes, keys, place)
  require at < 4 or 8 <= at < 8 + 8 * keys.size, byte != bytes[at]
  claim decode(bytes.with_item_at(at, byte), place) is none

  if at >= 8 {
    crc.crc32_shows_change(place, bytes[4..8 + 8 * keys.size], at - 4, byte)
  }
}
