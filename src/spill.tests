import system { FakeDisk }
import ./plain_blocks

with Fs, Disk, FileInfo, FileControl = FakeDisk.new()

const sample = Partition { cubes: 9, depth: 8, prefix: 0xa7 }
const sample_path = "spill/9-8-a7.keys"
const sample_block_bytes = header_bytes + 2 * 7
const sample_bytes = 3 * sample_block_bytes

fn folder() -> io.Folder { io.Folder.open_or_create("spill") }

fn write_sample() {
  for i in 0..3 {
    write_block(
      folder(),
      sample,
      i * sample_block_bytes,
      plain_blocks.block_of([u64(i + 1), u64.max_value()], 56),
    )
  }
}

// Returns what the blocks hold, without their headers.
fn read_all(source: Partition, length: Size) -> List<u8> {
  var all = List<u8>()
  consume(folder(), source, length, bytes => all.extend(bytes[header_bytes..]))
  all
}

test "blocks come back in order, whichever was written first" (blocks: List<Block>) {
  if blocks.is_empty() { return }
  length = blocks.sum(bytes => bytes.size)
  var offset = length
  for bytes in reverse blocks {
    offset -= bytes.size
    write_block(folder(), sample, offset, bytes)
  }

  expect read_all(sample, length) == blocks.flat_map(bytes => copy bytes[header_bytes..])
  expect not io.exists(sample_path)
}

test "the largest block comes back" {
  (small, large) = (plain_blocks.block_of([7], 8), List.filled_by(block.max_bytes, i => u8.wrap(i)))
  write_block(folder(), sample, 0, small)
  write_block(folder(), sample, small.size, large)
  expect read_all(sample, small.size + large.size) == [7] + large[header_bytes..]
}

test "a file that's cut anywhere is refused" {
  write_sample()
  io.open_to_write(sample_path).resize(each(0..sample_bytes))
  expect read_all(sample, sample_bytes) fails Damaged { damage: :truncated, .. }
}

test "a file that's cut while it's being read is refused" {
  write_sample()
  expect consume(
    folder(),
    sample,
    sample_bytes,
    _ => io.open_to_write(sample_path).resize(30),
  ) fails Damaged { damage: :truncated, .. }
}

test "a file that has grown, or is gone, is refused" {
  write_sample()
  io.open_to_write(sample_path).add([0])
  expect read_all(sample, sample_bytes) fails Damaged { damage: :too_long, .. }
  io.remove(sample_path)
  expect read_all(sample, sample_bytes) fails io.Error { reason: :missing, .. }
}

test "any flipped bit is noticed before its block's keys are used" {
  write_sample()
  good = io.read(sample_path)
  for bit in 0..8 * sample_bytes {
    var bytes = copy good, used = 0
    bytes[bit / 8] ^= 1 << (bit % 8)
    io.save(sample_path, bytes, durable: false)
    expect consume(folder(), sample, sample_bytes, _ => { used += 1 }) fails Damaged {
      damage: :bad_block,
      ..,
    }

    expect used == bit / 8 / sample_block_bytes
  }
}

test "a block that's zeroed, repeated or out of order is refused" {
  write_sample()
  blocks = io.read(sample_path).chunks(sample_block_bytes).map(block => copy block)
  second = each(List.filled(sample_block_bytes, u8(0)), blocks[0], blocks[2])
  io.save(sample_path, concat([blocks[0], second, blocks[2]]))
  expect read_all(sample, sample_bytes) fails Damaged { damage: :bad_block, .. }
}

test "another partition's file is refused" {
  write_sample()
  other = Partition { ..sample, prefix: 0xa8 }
  folder().rename(sample.file_name(), other.file_name())
  expect read_all(other, sample_bytes) fails Damaged { damage: :bad_block, .. }
}
