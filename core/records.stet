// The log's format. A commit is one or more blocks of records, and counts only if it's all there.
//
// A block starts with four little-endian u64s: its checksum, its half's generation, its number of
// records, and 1 if it ends a commit. Each checksum is seeded with the one before, so a block
// that's left from an earlier attempt doesn't pass for part of a later one.

import xxh
import ./layout { Layout, record_size }

pub data ExtentRecord {
  file: u32,
  file_block: Size,
  device_block: Size,
  count: Size,
  is_written: Bool,
}

// Blocks that a file has given back.
pub data HoleRecord { file: u32, file_block: Size, count: Size }

// `file` gives a file's length, and creates it if need be.
pub type Record = file(u32, Size) | extent(ExtentRecord) | removal(u32) | hole(HoleRecord)

// How far one half of the log has been written or read.
pub data Position { generation: u64, blocks_used: Int = 0, checksum: u64 = 0 }

pub fn blocks_needed(record_count: Size, layout: Layout) -> Int {
  max(1, record_count.ceil_div(layout.records_per_block()))
}

// Returns a commit's blocks, and moves the position past them.
pub fn encode_commit(records: [Record], layout: Layout, edit position: Position) -> List<u8> {
  claim position.blocks_used > old position.blocks_used
  claim result.size == (position.blocks_used - old position.blocks_used) * layout.block_size

  count = blocks_needed(records.size, layout)
  var blocks = List.filled(count * layout.block_size, u8(0))
  for index in 0..count {
    edit block = blocks.chunk(index, layout.block_size)
    held = records.chunk_up_to(index, layout.records_per_block())
    block.store_le64(8, position.generation)
    block.store_le64(16, u64(held.size))
    block.store_le64(24, if index == count - 1 { 1 } else { 0 })
    for i, record in held { block.chunk(i + 1, record_size).copy_from(encode(record)) }

    position.checksum = xxh.xxh64(block[8..], position.checksum)
    position.blocks_used += 1
    block.store_le64(0, position.checksum)
  }

  blocks
}

// A block has the right checksum, but holds something that was never written by this package.
pub data Malformed {}

// Reads one half of the log, a block at a time.
pub type Reader {
  pub readonly position: Position = Position { generation: 0 },
  records: List<Record> = [],
  committed: Size? = none,  // How many of the records are in whole commits, if there's been one.
}

pub fn Reader.new() -> Reader { Reader {} }

// Returns false if the log ended before this block.
pub fn Reader.push(edit self, block: [u8]) -> Bool fails Malformed {
  require block.size >= record_size

  claim if succeeds {
    @position.blocks_used == old @position.blocks_used + if result { 1 } else { 0 }
  }

  checksum = xxh.xxh64(block[8..], @position.checksum)
  if block.load_le64(0) != checksum { return false }

  count = block.load_le64(16)
  generation = block.load_le64(8)
  if count >= u64(block.size / record_size) or generation >= 1 << 63 { fail Malformed {} }
  for i in 1..=Int(count) {
    @records.push(decode(block.chunk(i, record_size)) else fail Malformed {})
  }

  if block.load_le64(24) != 0 { @committed = @records.size }
  @position = Position { generation, blocks_used: @position.blocks_used + 1, checksum }

  true
}

// Returns the records of the whole commits, or none if there wasn't one.
pub fn Reader.committed_records(self) -> [Record]? { @records[..try @committed] }

// A record is its kind and its file as u32s, and then up to three u64s.
fn encode(record: Record) -> [u8; record_size] {
  claim decode(result) == record

  (kind, file, first, second, third) = match record {
    :file(file, length) => (1, file, length, 0, 0)
    :removal(file) => (4, file, 0, 0, 0)
    :hole(hole) => (5, hole.file, hole.file_block, 0, hole.count)
    :extent(extent) => (
      if extent.is_written { 3 } else { 2 },
      extent.file,
      extent.file_block,
      extent.device_block,
      extent.count,
    )
  }

  var bytes = [u8(0); record_size]
  bytes.store_le32(0, u32(kind))
  bytes.store_le32(4, file)
  bytes.store_le64(8, u64(first))
  bytes.store_le64(16, u64(second))
  bytes.store_le64(24, u64(third))
  bytes
}

fn decode(bytes: [u8]) -> Record? {
  require bytes.size == record_size

  (kind, file) = (bytes.load_le32(0), bytes.load_le32(4))
  first = try Size.of(bytes.load_le64(8))
  match kind {
    1 => :file(file, first)
    2 | 3 => :extent(ExtentRecord {
      file,
      file_block: first,
      device_block: try Size.of(bytes.load_le64(16)),
      count: try Size.of(bytes.load_le64(24)),
      is_written: kind == 3,
    })
    4 => :removal(file)
    5 => :hole(HoleRecord { file, file_block: first, count: try Size.of(bytes.load_le64(24)) })
    else => none
  }
}
