import system { FakeDisk }

with Fs, Disk, FileInfo, FileControl = FakeDisk.new()

const sample = Partition { cubes: 9, depth: 8, prefix: 0xa7 }
const sample_path = "spill/9-8-a7.keys"
const sample_bytes = 3 * block_bytes(2)

fn folder() -> io.Folder { io.Folder.open_or_create("spill") }

fn write_sample() {
  for i in 0..3 {
    write_block(folder(), sample, i * block_bytes(2), [u64(i + 1), u64.max_value()])
  }
}

fn read_all(source: Partition, length: Size) -> List<ShapeKey> {
  var all = List<ShapeKey>()
  consume(folder(), source, length, keys => all.extend(keys))
  all
}

test "blocks come back in order, whichever was written first" (blocks: List<Block>) {
  if blocks.is_empty() { return }
  length = blocks.sum(block => block_bytes(block.size))
  var offset = length
  for block in reverse blocks {
    offset -= block_bytes(block.size)
    write_block(folder(), sample, offset, block)
  }

  expect read_all(sample, length) == blocks.flat_map(block => copy block[..])
  expect not io.exists(sample_path)
}

test "the largest block comes back" {
  keys = List.filled_by(max_block_keys, i => u64(i + 1))
  write_block(folder(), sample, 0, [7])
  write_block(folder(), sample, block_bytes(1), keys)
  expect read_all(sample, block_bytes(1) + block_bytes(keys.size)) == [7] + keys
}

test "a file that's cut anywhere is refused" {
  write_sample()
  io.open_to_write(sample_path).resize(each(0..sample_bytes))
  expect read_all(sample, sample_bytes) fails Damaged { damage: :truncated, .. }
}

test "a file that's cut while it's being read is refused" {
  write_sample()
  expect consume(
    folder(),
    sample,
    sample_bytes,
    _ => io.open_to_write(sample_path).resize(30),
  ) fails Damaged { damage: :truncated, .. }
}

test "a file that has grown, or is gone, is refused" {
  write_sample()
  io.open_to_write(sample_path).add([0])
  expect read_all(sample, sample_bytes) fails Damaged { damage: :too_long, .. }
  io.remove(sample_path)
  expect read_all(sample, sample_bytes) fails io.Error { reason: :missing, .. }
}

test "any flipped bit is noticed before its block's keys are used" {
  write_sample()
  good = io.read(sample_path)
  for bit in 0..8 * sample_bytes {
    var bytes = copy good, used = 0
    bytes[bit / 8] ^= 1 << (bit % 8)
    io.save(sample_path, bytes, durable: false)
    expect consume(folder(), sample, sample_bytes, _ => { used += 1 }) fails Damaged {
      damage: :bad_block,
      ..,
    }

    expect used == bit / 8 / block_bytes(2)
  }
}

test "a block that's zeroed, repeated or out of order is refused" {
  write_sample()
  blocks = io.read(sample_path).chunks(block_bytes(2)).map(block => copy block)
  second = each(List.filled(block_bytes(2), u8(0)), blocks[0], blocks[2])
  io.save(sample_path, concat([blocks[0], second, blocks[2]]))
  expect read_all(sample, sample_bytes) fails Damaged { damage: :bad_block, .. }
}

test "another partition's file is refused" {
  write_sample()
  other = Partition { ..sample, prefix: 0xa8 }
  folder().rename(sample.file_name(), other.file_name())
  expect read_all(other, sample_bytes) fails Damaged { damage: :bad_block, .. }
}
