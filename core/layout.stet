// Where things are on the device. Block 0 describes the volume, then come the two halves of the
// log, and the rest holds the files' data.

import xxh
import ../device { Geometry }
import ./span { Span }

// A log block is a header and then records, all of this size.
pub const record_size = 32

const magic = "directio"
const description_size = 32

// Each half of the log can describe the whole volume, even with an extent for every block. So a
// sync never runs out of room.
pub type Layout {
  pub readonly block_size: Size,
  pub readonly block_count: Size,
  pub readonly max_files: u32,
  pub readonly half_size: Size,
} where block_size >= 2 * record_size
  claim @data_blocks().start < @data_blocks().end
  claim @half_size * @records_per_block() >= @max_files + @data_blocks().end - @data_blocks().start

// Returns none if the blocks are too small for the log, or too few to leave any for data.
pub fn Layout.plan(geometry: Geometry, max_files: u32) -> Layout? {
  block_size = try Size.of(geometry.block_size)
  block_count = try Size.of(geometry.block_count)
  if block_size < 2 * record_size or block_count < 4 { return none }

  // Each block that's added to a half holds more records, and also leaves two fewer to describe.
  per_block = block_size / record_size - 1
  half_size = (max_files + block_count - 1).ceil_div(per_block + 2)
  if 1 + 2 * half_size >= block_count { return none }
  Layout { block_size, block_count, max_files, half_size }
}

pub fn Layout.records_per_block(self) -> Int { @block_size / record_size - 1 }

pub fn Layout.half(self, is_second: Bool) -> Span {
  claim 1 <= result.start and result.end <= @data_blocks().start
  claim result.end - result.start == @half_size

  start = if is_second { 1 + @half_size } else { 1 }
  Span { start, end: start + @half_size }
}

pub fn Layout.data_blocks(self) -> Span { Span { start: 1 + 2 * @half_size, end: @block_count } }

pub fn Layout.first_block(self) -> List<u8> {
  var block = copy magic.bytes
  block.put_le64(u64(@block_size))
  block.put_le64(u64(@block_count))
  block.put_le64(@max_files)
  block.put_le64(xxh.xxh64(block[..description_size]))
  block.grow_to(@block_size, 0)
  block
}

// Returns none unless this is the first block of a volume that was made for a device of this shape.
pub fn Layout.from_first_block(block: [u8], geometry: Geometry) -> Layout? {
  layout = try Layout.plan(geometry, try block.le32(24))
  if layout.first_block() == block { layout } else { none }
}

// Returns the shape that a volume was made for, or none if this isn't the start of a volume. The
// description fits in the smallest block, so it's found whatever size the blocks are now.
pub fn formatted_geometry(block: [u8]) -> Geometry? {
  checksum = try block.le64(description_size)
  if not block.starts_with(magic) or checksum != xxh.xxh64(block[..description_size]) {
    return none
  }

  Geometry {
    block_size: try Size.of(block.load_le64(8)),
    block_count: try Size.of(block.load_le64(16)),
  }
}
