// What a request asks for, and how its bytes fall on a file's blocks.

import ./catalog { Catalog }
import ./file { FileId }
import ./outcome { RequestId }
import ./span { Span }

pub type Kind = read | write | punch | truncate

// A request for the bytes from `start` up to `end`. For a truncate, those are the ones to zero.
pub data Access { id: RequestId, kind: Kind, file: FileId, start: Int, end: Int }

// Some of the bytes are in this block.
pub spec fn Access.touches(self, block: Int, block_size: Int) -> Bool {
  block * block_size < @end and @start < (block + 1) * block_size
}

// All of these blocks' bytes are in the range.
pub spec fn Access.has_whole(self, blocks: Span, block_size: Int) -> Bool {
  @start <= blocks.start * block_size and blocks.end * block_size <= @end
}

pub fn Access.covers(self, blocks: Span, block_size: Int) -> Bool {
  claim result == @has_whole(blocks, block_size)

  @start <= blocks.start * block_size and blocks.end * block_size <= @end
}

// Returns as much of the start of these blocks as can be one piece. A punch's partly covered blocks
// are pieces by themselves, so that its whole blocks never wait for their commands.
pub fn Access.first_part(self, blocks: Span, block_size: Int) -> Span {
  require block_size > 0, 0 <= blocks.start < blocks.end

  claim result.start == blocks.start < result.end <= blocks.end
  claim @kind is :read | :write or result.end == result.start + 1 or @has_whole(result, block_size)

  if @kind is :read | :write { return blocks }

  first = Span { ..blocks, end: blocks.start + 1 }
  if not @covers(first, block_size) { return first }
  Span { ..blocks, end: min(blocks.end, @end / block_size) }
}

// Whether any of these bytes is in the block that byte number `length` falls in, or a later one.
pub fn reaches(start: Int, end: Int, length: Int, block_size: Int) -> Bool {
  require block_size > 0

  claim result == has_byte_from(start, end, length, block_size)

  start < end and (end - 1) / block_size >= length / block_size
}

pub spec fn has_byte_from(start: Int, end: Int, length: Int, block_size: Int) -> Bool {
  opaque
  block_size > 0 and any at in start..end { at / block_size >= length / block_size }
}

pub proof fn last_byte_decides(start: Int, end: Int, length: Int, block_size: Int) {
  require block_size > 0

  claim has_byte_from(start, end, length, block_size)
    == (start < end and (end - 1) / block_size >= length / block_size)
  claim has_byte_from(start, end, length, block_size) or start >= end or end <= length
}

// Whether this is a punch or a truncate that drops the whole of this block.
pub spec fn Access.drops(self, file: FileId, block: Int, block_size: Int) -> Bool {
  @file == file
    and @start <= block * block_size
    and (@kind is :truncate or (@kind is :punch and (block + 1) * block_size <= @end))
}

// This block is now a hole, or is unwritten where it was.
pub spec fn is_cleared(was: Catalog, now: Catalog, file: FileId, block: Int) -> Bool {
  now.placement(file, block) is not some(placement)
    or (not placement.is_written and was.placement(file, block)?.shift == placement.shift)
}

// No block has changed, unless one of these requests drops it and it has been cleared.
pub spec fn keeps_blocks(by: [Access], was: Catalog, now: Catalog, block_size: Int) -> Bool {
  every file: FileId {
    every block: Int {
      now.placement(file, block) == was.placement(file, block)
        or (is_cleared(was, now, file, block)
          and by.any(access => access.drops(file, block, block_size)))
    }
  }
}

// No file has gone or become damaged. One only gets shorter or loses its damage if one of these
// requests truncates it, and then it's no shorter than that asks.
pub spec fn keeps_lengths(by: [Access], was: Catalog, now: Catalog) -> Bool {
  every file: FileId {
    (was.length(file) is not some(earlier)
        or (now.length(file) is some(length)
          and (length >= earlier
            or by.any(access => access.truncates(file) and length >= access.start))))
      and (now.damaged.has(file) == was.damaged.has(file)
        or (was.damaged.has(file) and by.any(access => access.truncates(file))))
  }
}

pub spec fn Access.truncates(self, file: FileId) -> Bool { @kind is :truncate and @file == file }

// The catalog has only changed as these requests may change it without a reply from the device.
pub spec fn may_change(by: [Access], was: Catalog, now: Catalog, block_size: Int) -> Bool {
  opaque
  keeps_blocks(by, was, now, block_size) and keeps_lengths(by, was, now)
}

pub proof fn changes_add_up(
  by: [Access],
  next: [Access],
  was: Catalog,
  then: Catalog,
  now: Catalog,
  block_size: Int,
) {
  require may_change(by, was, then, block_size), may_change(next, then, now, block_size)
  require every access in next { by.has(access) }

  claim may_change(by, was, now, block_size)
}
