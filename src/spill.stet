// Spill files. A partition has at most one, which is a run of blocks:
//
//     checksum: u32, the block's size: u32, tails (see block.stet), all little-endian
//
// The checksum is a CRC-32 of the file's name, the block's offset and the rest of the block, so a
// good block in the wrong place is refused too. A file's length is remembered in memory, which
// catches one that was cut between blocks. Nothing is synced, since no file outlives its run.
import crc
import io
import ./block { Block, TailBits, header_bytes }
import ./partition { Partition, Tail }

const checksum_bytes = 4

pub table Damage | message: Str {
  truncated      | "is truncated"
  too_long       | "is longer than what was written to it"
  bad_block      | "has a damaged block"
}

pub data Damaged { file: Text, damage: Damage }

// Threads may write to one file at once, each at an offset of its own. The file is opened for each
// block, so that thousands of partitions don't use up the descriptors.
pub fn write_block(folder: io.Folder, to: Partition, offset: Size, take tails: Block) {
  claim before io.File.write_at(_, at, bytes) { at == offset and bytes[8..] == tails[8..] }
  claim if succeeds { io.File.write_at returned _ and io.File.close returned _ }

  name = to.file_name()
  file = folder.open_to_write(name, durable: false)
  file.write_at(offset, seal(tails, place_checksum(name, offset)))
  file.close()
}

// Passes on the blocks of a file that was given `length` bytes, checking each one first, and then
// removes the file.
pub fn consume<E>(folder: io.Folder, source: Partition, length: Size, visit: fn([u8]) fails E) {
  // It only succeeds if the file has that length, and good blocks make up all of it.
  claim if succeeds {
    any io.File.size(_) returned found { found == length }
  }

  claim if succeeds {
    checked_size never returned none and checked_bytes() == length
  }

  name = source.file_name()
  file = folder.open(name)
  found = file.size()
  if found < length { fail Damaged { file: file.name, damage: :truncated } }
  if found > length { fail Damaged { file: file.name, damage: :too_long } }

  var buffer = List.filled(min(block.max_bytes, length), u8(0)), offset: Size = 0
  while offset < length {
    invariant checked_size never returned none and checked_bytes() == offset <= length

    wanted = min(buffer.size, length - offset)
    if file.read_at(offset, edit buffer[..wanted]) < wanted {
      fail Damaged { file: file.name, damage: :truncated }
    }

    size = checked_size(buffer[..wanted], place_checksum(name, offset))
      else fail Damaged { file: file.name, damage: :bad_block }
    visit(buffer[..size])
    offset += size
  }

  folder.remove(name, durable: false)
}

// How many bytes have passed their check so far.
spec fn checked_bytes() -> Int {
  checked_size.calls.sum(call => if call.result is some(some(size)) { size } else { 0 })
}

fn place_checksum(name: Str, offset: Size) -> u32 {
  crc.crc32(crc.crc32(0, name), u64(offset).le_bytes())
}

// Whether the bytes begin with a block of this size, whose checksum is right for its place.
spec fn starts_with_block(bytes: [u8], size: Int, place: u32) -> Bool {
  8 < size <= 32_768
    and size <= bytes.size
    and bytes.load_le32(0) == crc.crc32_of(place, bytes[4..size])
    and Int(bytes.load_le32(4)) == size
}

// Fills in the block's header.
fn seal(take tails: Block, place: u32) -> List<u8> {
  claim result.size == (old tails).size and result[8..] == (old tails)[8..]
  claim starts_with_block(result, result.size, place)

  var bytes: List<u8> = tails
  bytes.store_le32(checksum_bytes, u32(bytes.size))
  bytes.store_le32(0, crc.crc32(place, bytes[checksum_bytes..]))
  bytes
}

// Returns the size of the block at the start of the bytes, or none if it's damaged.
fn checked_size(bytes: [u8], place: u32) -> Size? {
  claim never panics
  claim if result is some(size) { starts_with_block(bytes, size, place) }

  size = Int(try bytes.le32(checksum_bytes))
  if not (header_bytes < size <= block.max_bytes) or size > bytes.size { return none }
  if crc.crc32(place, bytes[checksum_bytes..size]) != bytes.load_le32(0) { return none }
  size
}

pub proof fn a_block_reads_back(tails: Block, place: u32) {
  claim checked_size(seal(tails, place), place) == tails.size
}

// Tails that are put in a block come back from what's written to the file, and then checked.
pub proof fn its_tails_read_back(bytes: Block, tails: [Tail], tail_bits: TailBits, place: u32) {
  require bytes[8..] == tails.flat_map(tail => block.bytes_of(tail, tail_bits))
  require every tail in tails { tail < 1 << tail_bits }

  spec written = seal(bytes, place)
  claim checked_size(written, place) is some(size)
    and block.tails_in(written[8..size], tail_bits) == tails

  block.all_tails_read_back(tails, tail_bits)
  prove every tail in tails { tail & partition.low_bits(tail_bits) == tail }
}

// Bytes 4 to 7 are left out. They say how much the checksum covers, so there it's only very likely
// to notice.
pub proof fn a_changed_byte_is_refused(bytes: [u8], size: Size, place: u32, at: Size, byte: u8) {
  require starts_with_block(bytes, size, place)
  require at < 4 or 8 <= at < size, byte != bytes[at]
  claim checked_size(bytes.with_item_at(at, byte), place) is none

  if at >= 8 { crc.crc32_shows_change(place, bytes[4..size], at - 4, byte) }
}
